import random
import ../plans

// The least trust that any route from each place to this one adds up to.
fn Scene.least_trust(self, to: Place) -> List<Int> {
  var least = List.filled(@house.plan.rooms.size + 1, 1 << 40)
  least[to] = 0
  for _ in @house.plan.rooms {
    for index, ends in @house.plan.doorways {
      step = @house.sensors[index].trust(@now)
      least[ends.from] = min(least[ends.from], least[ends.to] + step)
      least[ends.to] = min(least[ends.to], least[ends.from] + step)
    }
  }

  least
}

// The same plan, and a shed that can only be reached from outside.
fn with_shed(house: Plan) -> Plan {
  shed = plan.Room { name: "shed" }
  door = plan.DoorwayEntry { name: "shed-door", from: "shed", to: "outside" }
  doorways = house.doorways.map(doorway => {
    (from, to) = house.ends_of(doorway)
    plan.DoorwayEntry { name: doorway.name, from, to }
  })

  plan.of(plan.PlanFile { rooms: house.rooms + [shed], doorways: doorways + [door] })
}

// ## Which route a repair takes

test "a room that goes below zero is made up at once, from the nearest place that has people" {
  var scene = Scene()
  scene.cross("front", 5)
  scene.cross("study-door", 2)
  expect scene.rooms() == [3, 0, 0, 2]
  expect scene.pending() == ["2 hall>landing stairs"]
}

test "a repair goes through empty rooms, as far as the outside" {
  var scene = Scene()
  scene.cross("study-door", 0, 1)
  scene.cross("stairs", 0, 1)
  scene.cross("front", 0, 1)
  expect scene.rooms() == [0, 0, 0, 0]
  expect scene.pending()
    == ["1 outside>hall front", "1 hall>landing stairs", "1 landing>study study-door"]
}

test "a silent sensor is the least trusted" {
  var scene = Scene()
  scene.cross("back", 0, 4)
  for _ in 0..3 { scene.hear_from_all(except: "passage") }
  scene.cross("front", 0, 1)
  expect scene.rooms() == [0, 3, 0, 0]
  expect scene.pending() == ["1 kitchen>hall passage"]
}

test "between equally trusted doorways, people come from outside" {
  var scene = Scene()
  scene.cross("stairs", 2)
  expect scene.rooms() == [0, 0, 2, 0]
  expect scene.pending() == ["2 outside>hall front"]
}

test "between equally trusted doorways, a room with a limit keeps its people" {
  var scene = Scene()
  scene.cross("front", 4)
  scene.cross("stairs", 3)
  scene.cross("study-door", 3)
  scene.cross("stairs", 0, 1)
  expect scene.rooms() == [1, 0, 0, 3]
}

test "someone who was missed on the way into a dead end is found in the room before it" {
  var scene = Scene()
  scene.cross("front", 1)
  scene.cross("stairs", 1)
  scene.cross("study-door", 0, 1)
  scene.hear_from_all()
  expect scene.rooms() == [0, 0, 1, 0] and scene.recorded == ["1 landing>study study-door"]
}

test "a repair goes by trust, and on a tie prefers the outside and then a room with no limit" (
  seed: u32,
) {
  var rng = random.new(seed)
  for _ in 0..20 {
    var scene = Scene.on(plans.random_plan(edit rng))
    rooms = copy scene.house.plan.rooms
    for doorway in scene.doorways() {
      if rng.below(2) == 0 { scene.hear(doorway, nobody, after: 0s) }
    }

    short = rng.below(rooms.size)
    had = List.filled_by(rooms.size, room => if room == short { -1 } else { rng.below(2) })
    for room, people in had { scene.house.tally.move(rooms.size, room, people) }

    least = scene.least_trust(short)
    var best = (least[rooms.size], 0), chosen = best
    for room, shown in scene.rooms() {
      source = (least[room], if rooms[room].limit is none { 1 } else { 2 })
      if had[room] > 0 and source < best { best = source }
      if shown < had[room] { chosen = source }
    }

    expect chosen == best
  }
}

test "however long a route is, caution only breaks a tie in trust" {
  rooms = List.filled_by(plan.max_rooms, n => plan.Room { name: plans.name_of("r{n}"), limit: 4 })
  places = rooms.map(room => room.name) + [plans.name_of("outside")]
  ring = List.filled_by(places.size, n => plan.DoorwayEntry {
    name: plans.name_of("d{n}"),
    from: places[n],
    to: places[(n + 1) % places.size],
  })

  // The first room's door to the outside has the least trust that a sensor which is heard can have.
  // The other way round is through every room, and all of those sensors are silent.
  now = Moment.epoch()
  var house = House(plan.of(plan.PlanFile { rooms, doorways: ring }))
  house.sensors[rooms.size].add_check(5000)
  _ = house.hear(rooms.size, Crossings { forward: 0, backward: 1, follows_gap: false }, now)
  expect house.sensors[rooms.size].trust(now) == 1
  expect house.estimate(now).pending.size == rooms.size
}

// ## Witnesses, whom no repair takes

test "a repair never sends back the people whose leaving showed the shortfall" {
  var scene = Scene()
  for _ in 0..3 { scene.cross("stairs", 1) }
  for _ in 0..2 { scene.cross("study-door", 1) }
  expect scene.rooms() == [0, 0, 1, 2]
  scene.hear_from_all()
  expect scene.rooms() == [0, 0, 1, 2] and scene.recorded == ["3 outside>hall front"]
}

test "a repair doesn't send those people back once a guide has counted them, either" {
  var scene = Scene()
  for doorway in ["stairs", "study-door"] { scene.distrust(doorway, 5) }
  scene.cross("stairs", 2)
  scene.count("landing", 2)
  scene.cross("study-door", 2)
  expect scene.rooms() == [0, 0, 0, 2]
}

test "a party that was missed on its way in is shown wherever it goes, counted or not" (seed: u32) {
  var rng = random.new(seed)
  var scene = Scene.random(edit rng)
  rooms = copy scene.house.plan.rooms
  people = u8(1 + rng.below(5))
  var place = rng.below(rooms.size)
  for _ in 0..12 {
    place = scene.walk(scene.random_doorway(place, edit rng), place, people)
    if place == scene.house.plan.outside() { return }
    expect scene.rooms()[place] == people
    if rng.below(2) == 0 { scene.count(rooms[place].name, people) }
  }
}

test "when lost totals move a shortfall next door, its repair doesn't send the same people back" {
  var scene = Scene()
  for doorway in ["stairs", "study-door"] { scene.distrust(doorway, 5) }
  scene.cross("study-door", 3)
  scene.cross("stairs", 3, follows_gap: true)  // The front door missed them.
  expect scene.rooms() == [0, 0, 0, 3] and scene.pending() == ["3 outside>hall front"]
}

test "someone whose lost totals make a room short is taken to be whoever has gone on since" {
  var scene = upstairs(1, 0)
  scene.cross("stairs", 0, 1)  // This one had been in the study, and was missed going in.
  scene.cross("study-door", 0, 1, follows_gap: true)
  expect scene.rooms() == [1, 0, 0, 0] and scene.pending() == ["1 landing>study study-door"]
}

// ## When witnesses are let go

test "once a head count has ended a shortfall, a later repair may take the people who made it" {
  var scene = Scene()
  scene.distrust("stairs", 5)
  scene.cross("stairs", 2)
  scene.count("hall", 0)
  scene.cross("stairs", 1)
  expect scene.pending() == ["1 landing>hall stairs"]
}

test "people whom lost totals have explained may be repaired, while the rest are still missing" {
  var scene = Scene()
  scene.cross("stairs", 5)
  scene.cross("front", 3, follows_gap: true)
  scene.cross("study-door", 0, 3)
  expect scene.rooms() == [0, 0, 5, 0]
}

test "whatever happens in a house, a repair that's pending in its shed makes no difference" (
  seed: u32,
) {
  days = [u8(0), 1].map(from_shed => {
    var rng = random.new(seed), shown = List<List<Int>>()
    house = plans.random_plan(edit rng)
    var scene = Scene.on(with_shed(house))
    scene.cross("shed-door", from_shed)
    for _ in 0..40 {
      doorway = house.doorways[rng.below(house.doorways.size)].name
      match rng.below(10) {
        0 => scene.count(house.rooms[rng.below(house.rooms.size)].name, rng.below(9))
        1..=3 => scene.hear_from_all(except: "shed-door")
        else => scene.cross(doorway, u8(rng.below(6)), u8(rng.below(6)), rng.below(4) == 0)
      }

      shown.push(scene.rooms())
    }

    shown
  })

  expect days[0] == days[1]
}

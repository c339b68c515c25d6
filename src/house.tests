import random
import ./plans { mansion }

// ## Houses

// A house, a clock and the repairs that have been recorded.
type Scene { house: House, now: Moment = Moment.from_seconds(1000), recorded: List<Text> = [] }

// None of its sensors has been heard yet.
fn Scene.on(floor_plan: Plan) -> Scene { Scene { house: House(floor_plan) } }

// The mansion, with every sensor just heard from.
fn Scene.new() -> Scene {
  var scene = Scene.on(mansion())
  scene.hear_from_all()
  scene
}

// A house on a generated plan, whose sensors are trusted to all degrees.
fn Scene.random(edit rng: random.Rng) -> Scene {
  var scene = Scene.on(plans.random_plan(edit rng))
  for edit sensor in scene.house.sensors { sensor.add_check(rng.below(4)) }
  scene.hear_from_all()
  scene
}

// A generated house with people in some of its rooms, and with no sensor silent.
fn Scene.occupied(edit rng: random.Rng) -> Scene {
  var scene = Scene.random(edit rng)
  outside = scene.house.plan.outside()
  for room in 0..outside {
    scene.house.tally.move(outside, room, rng.below(2) * rng.below(6))
  }

  scene.hear_from(scene.shuffled_doorways(edit rng))
  scene
}

// People come in, and are seen to go up to these two rooms.
fn upstairs(landing: u8, study: u8) -> Scene {
  var scene = Scene()
  for doorway in ["front", "stairs"] { scene.cross(doorway, landing + study) }
  scene.cross("study-door", study)
  scene
}

// The mansion with a cellar, and with its rooms and doorways in another order.
fn with_cellar(front: Str = "front outside hall") -> Plan {
  plans.plan_of("cellar study landing kitchen hall", [
    "trapdoor kitchen cellar",
    "study-door landing study",
    "stairs hall landing",
    "back kitchen outside",
    "passage hall kitchen",
    front,
  ])
}

// Gives a doorway's sensor a closing check at which it miscounted this many.
fn Scene.distrust(edit self, doorway: Str, miscount: Int) {
  index = @doorway(doorway)
  @house.sensors[index].add_check(miscount)
}

// Puts people in a room, with no report and no repair.
fn Scene.put_in(edit self, room: Str, people: Int) {
  @house.tally.move(@house.plan.outside(), @room(room), people)
}

// ## Rooms and doorways

fn Scene.room(self, name: Str) -> Size {
  @house.plan.find_room(name) else panic("the plan has that room")
}

fn Scene.doorway(self, name: Str) -> Size {
  @house.plan.find_doorway(name) else panic("the plan has that doorway")
}

fn Scene.doorways(self, except: Str = "") -> List<Text> {
  @house.plan.doorways.map(doorway => "{doorway.name}").filter(name => name != except)
}

fn Scene.shuffled_doorways(self, edit rng: random.Rng) -> List<Text> {
  var doorways = @doorways()
  rng.shuffle(edit doorways)
  doorways
}

fn Scene.random_doorway(self, place: Place, edit rng: random.Rng) -> Size {
  doorways = @house.plan.doorways_of(place)
  doorways[rng.below(doorways.size)]
}

// Some place, and one of its doorways.
fn Scene.random_exit(self, edit rng: random.Rng) -> (Place, Size) {
  place = rng.below(@house.plan.rooms.size + 1)
  (place, @random_doorway(place, edit rng))
}

// The name of some place next to this room. If that's the outside, a count names no neighbor.
fn Scene.random_neighbor(self, room: Size, edit rng: random.Rng) -> Text {
  @house.plan.name_of(@house.plan.doorways[@random_doorway(room, edit rng)].beyond(room))
}

// ## What sensors and guides do

// The usual time between two reports, after which neither can have overtaken the other.
const interval = 3s

const nobody = Crossings { forward: 0, backward: 0, follows_gap: false }

fn Scene.hear(edit self, doorway: Str, crossings: Crossings, after: Duration) {
  @now += after
  @recorded += @house.hear(@doorway(doorway), crossings, @now).map(describe)
}

fn Scene.cross(
  edit self,
  doorway: Str,
  forward: u8,
  backward: u8 = 0,
  follows_gap: Bool = false,
  after: Duration = interval,
) {
  @hear(doorway, Crossings { forward, backward, follows_gap }, after)
}

// A doorway reports that people have gone through it from this side. Returns where they are now.
fn Scene.walk(edit self, doorway: Size, from: Place, people: u8) -> Place {
  ends = copy @house.plan.doorways[doorway]
  if ends.from == from { @cross(ends.name, people) } else { @cross(ends.name, 0, people) }
  if ends.from == from { ends.to } else { ends.from }
}

// After the usual interval, these sensors report in turn, with nobody new but those in their `lost`
// totals.
fn Scene.hear_from(
  edit self,
  doorways: [Text],
  lost: Map<Text, Crossings> = Map(),
  apart: Duration = 0s,
) {
  for turn, doorway in doorways {
    @hear(doorway, lost.get(doorway) else nobody, after: if turn == 0 { interval } else { apart })
  }
}

fn Scene.hear_from_all(edit self, except: Str = "") {
  @hear_from(@doorways(except), apart: interval)
}

fn Scene.count(edit self, room: Str, people: repairs.Heads, neighbor: Str = "") {
  count = HeadCount { guide: "ann", at: @now, people }
  @recorded += @house.count(@room(room), count, @house.plan.find_room(neighbor)).map(describe)
}

// A guide closes the house, and the sensors report before the check.
fn Scene.close(edit self, silent: Str = "") {
  emptied = @now
  @hear_from_all(except: silent)
  @recorded += @house.close("ann", emptied, @now).map(describe)
}

// ## What guides are shown

// The hall, the kitchen, the landing and the study.
fn Scene.rooms(self) -> List<Int> { @house.estimate(@now).rooms }

fn Scene.people_in(self, room: Str) -> Int { @rooms()[@room(room)] }

fn Scene.pending(self) -> List<Text> { @house.estimate(@now).pending.map(describe) }

fn describe(repair: Repair) -> Text {
  cause = match repair.against {
    :doorway(name) => "{name}"
    :head_count(count) => "count {count.people}"
  }

  "{repair.people} {repair.from}>{repair.to} {cause}"
}

// The rooms that pending repairs have taken people from.
fn Scene.lenders(self) -> List<Size> {
  var found = List<Size>()
  for room, people in @rooms() {
    if people < @house.tally.rooms[room] { found.push(room) }
  }

  found
}

// Each sensor's miscounts, for front, passage, back, stairs and study-door.
fn Scene.miscounts(self) -> List<List<Int>> {
  @house.sensors.map(sensor => sensor.checks.map(check => check.miscount))
}

// ## Tests

test "a room that goes below zero is made up at once, from the nearest place that has people" {
  var scene = Scene()
  scene.cross("front", 5)
  scene.cross("study-door", 2)
  expect scene.rooms() == [3, 0, 0, 2]
  expect scene.pending() == ["2 hall>landing stairs"]
}

test "a repair goes through empty rooms, as far as the outside" {
  var scene = Scene()
  scene.cross("study-door", 0, 1)
  scene.cross("stairs", 0, 1)
  scene.cross("front", 0, 1)
  expect scene.rooms() == [0, 0, 0, 0]
  expect scene.pending()
    == ["1 outside>hall front", "1 hall>landing stairs", "1 landing>study study-door"]
}

test "between equally trusted doorways, people come from outside" {
  var scene = Scene()
  scene.cross("stairs", 2)
  expect scene.rooms() == [0, 0, 2, 0]
  expect scene.pending() == ["2 outside>hall front"]
}

test "a silent sensor is the least trusted" {
  var scene = Scene()
  scene.cross("back", 0, 4)
  for _ in 0..3 { scene.hear_from_all(except: "passage") }
  scene.cross("front", 0, 1)
  expect scene.rooms() == [0, 3, 0, 0]
  expect scene.pending() == ["1 kitchen>hall passage"]
}

test "a repair is withdrawn when the lost totals arrive, so nobody is counted twice" {
  var scene = Scene()
  scene.cross("stairs", 2)
  scene.cross("front", 3, follows_gap: true)
  expect scene.rooms() == [1, 0, 2, 0] and scene.pending().is_empty()
}

test "people who arrive after a shortfall don't fill it" {
  var scene = Scene()
  scene.cross("stairs", 2)
  scene.cross("front", 3)
  expect scene.rooms() == [3, 0, 2, 0]
}

test "a datagram with no gap before it is new people once it's over two seconds late" {
  var scene = Scene()
  scene.cross("stairs", 2)
  (delay, hall) = each((1999ms, 0), (2001ms, 2))
  scene.cross("front", 2, after: delay)
  expect scene.rooms() == [hall, 0, 2, 0]
}

test "a repair becomes permanent when all of the room's sensors have reported again" {
  var scene = Scene()
  scene.cross("stairs", 2)
  scene.hear_from_all(except: "passage")
  expect scene.recorded.is_empty()
  scene.cross("passage", 0)
  expect scene.recorded == ["2 outside>hall front"] and scene.pending().is_empty()
  expect scene.rooms() == [0, 0, 2, 0]
}

test "a sensor that restarts before every report still confirms a shortfall, one report later" {
  var scene = Scene()
  scene.cross("stairs", 2)
  scene.hear_from_all(except: "front")
  restart = Crossings { ..nobody, begins_run: true }
  scene.hear("front", restart, after: 10s)
  expect scene.recorded.is_empty()
  scene.hear("front", restart, after: 10s)
  expect scene.recorded == ["2 outside>hall front"]
}

test "only the part that late totals leave unexplained is recorded" {
  var scene = Scene()
  scene.cross("stairs", 3)
  scene.cross("front", 2, follows_gap: true)
  scene.hear_from_all()
  expect scene.recorded == ["1 outside>hall front"]
}

test "settling one room leaves another's shortfall pending" {
  var scene = Scene()
  scene.cross("back", 1)
  scene.cross("study-door", 1)
  scene.hear_from_all(except: "stairs")
  expect scene.recorded == ["1 outside>kitchen back"]
  expect scene.pending() == ["1 outside>hall front", "1 hall>landing stairs"]
}

test "a sensor that's cut off for a while leaves no repair behind" {
  var scene = Scene()
  for _ in 0..5 {
    scene.cross("stairs", 2)
    scene.hear_from_all(except: "front")
  }

  expect scene.rooms() == [0, 0, 10, 0]
  scene.cross("front", 12, follows_gap: true)
  scene.hear_from_all()
  expect scene.rooms() == [2, 0, 10, 0] and scene.recorded.is_empty()
}

test "a repair never sends back the people whose leaving showed the shortfall" {
  var scene = Scene()
  for _ in 0..3 { scene.cross("stairs", 1) }
  for _ in 0..2 { scene.cross("study-door", 1) }
  expect scene.rooms() == [0, 0, 1, 2]
  scene.hear_from_all()
  expect scene.rooms() == [0, 0, 1, 2] and scene.recorded == ["3 outside>hall front"]
}

test "a repair doesn't send those people back once a guide has counted them, either" {
  var scene = Scene()
  for doorway in ["stairs", "study-door"] { scene.distrust(doorway, 5) }
  scene.cross("stairs", 2)
  scene.count("landing", 2)
  scene.cross("study-door", 2)
  expect scene.rooms() == [0, 0, 0, 2]
}

test "once a head count has ended a shortfall, a later repair may take the people who made it" {
  var scene = Scene()
  scene.distrust("stairs", 5)
  scene.cross("stairs", 2)
  scene.count("hall", 0)
  scene.cross("stairs", 1)
  expect scene.pending() == ["1 landing>hall stairs"]
}

test "a party that was missed on its way in is shown wherever it goes, counted or not" (seed: u32) {
  var rng = random.new(seed)
  var scene = Scene.random(edit rng)
  rooms = copy scene.house.plan.rooms
  people = u8(1 + rng.below(5))
  var place = rng.below(rooms.size)
  for _ in 0..12 {
    place = scene.walk(scene.random_doorway(place, edit rng), place, people)
    if place == scene.house.plan.outside() { return }
    expect scene.rooms()[place] == people
    if rng.below(2) == 0 { scene.count(rooms[place].name, people) }
  }
}

test "between equally trusted doorways, a room with a limit keeps its people" {
  var scene = Scene()
  scene.cross("front", 4)
  scene.cross("stairs", 3)
  scene.cross("study-door", 3)
  scene.cross("stairs", 0, 1)
  expect scene.rooms() == [1, 0, 0, 3]
}

test "someone who was missed on the way into a dead end is found in the room before it" {
  var scene = Scene()
  scene.cross("front", 1)
  scene.cross("stairs", 1)
  scene.cross("study-door", 0, 1)
  scene.hear_from_all()
  expect scene.rooms() == [0, 0, 1, 0] and scene.recorded == ["1 landing>study study-door"]
}

test "however long a route is, caution only breaks a tie in trust" {
  rooms = List.filled_by(plan.max_rooms, n => plan.Room { name: plans.name_of("r{n}"), limit: 4 })
  places = rooms.map(room => room.name) + [plans.name_of("outside")]
  ring = List.filled_by(places.size, n => plan.DoorwayEntry {
    name: plans.name_of("d{n}"),
    from: places[n],
    to: places[(n + 1) % places.size],
  })

  // The first room's door to the outside has the least trust that a sensor which is heard can have.
  // The other way round is through every room, and all of those sensors are silent.
  now = Moment.epoch()
  var house = House(plan.of(plan.PlanFile { rooms, doorways: ring }))
  house.sensors[rooms.size].add_check(5000)
  _ = house.hear(rooms.size, Crossings { forward: 0, backward: 1, follows_gap: false }, now)
  expect house.sensors[rooms.size].trust(now) == 1
  expect house.estimate(now).pending.size == rooms.size
}

// ## Head counts that name a neighbor

// ## Several faults at once

// The least trust that any route from each place to this one adds up to.
fn Scene.least_trust(self, to: Place) -> List<Int> {
  var least = List.filled(@house.plan.rooms.size + 1, 1 << 40)
  least[to] = 0
  for _ in @house.plan.rooms {
    for index, ends in @house.plan.doorways {
      step = @house.sensors[index].trust(@now)
      least[ends.from] = min(least[ends.from], least[ends.to] + step)
      least[ends.to] = min(least[ends.to], least[ends.from] + step)
    }
  }

  least
}

test "a repair goes by trust, and on a tie prefers the outside and then a room with no limit" (
  seed: u32,
) {
  var rng = random.new(seed)
  for _ in 0..20 {
    var scene = Scene.on(plans.random_plan(edit rng))
    rooms = copy scene.house.plan.rooms
    for doorway in scene.doorways() {
      if rng.below(2) == 0 { scene.hear(doorway, nobody, after: 0s) }
    }

    short = rng.below(rooms.size)
    had = List.filled_by(rooms.size, room => if room == short { -1 } else { rng.below(2) })
    for room, people in had { scene.house.tally.move(rooms.size, room, people) }

    least = scene.least_trust(short)
    var best = (least[rooms.size], 0), chosen = best
    for room, shown in scene.rooms() {
      source = (least[room], if rooms[room].limit is none { 1 } else { 2 })
      if had[room] > 0 and source < best { best = source }
      if shown < had[room] { chosen = source }
    }

    expect chosen == best
  }
}

// The same plan, and a shed that can only be reached from outside.
fn with_shed(house: Plan) -> Plan {
  shed = plan.Room { name: "shed" }
  door = plan.DoorwayEntry { name: "shed-door", from: "shed", to: "outside" }
  doorways = house.doorways.map(doorway => {
    (from, to) = house.ends_of(doorway)
    plan.DoorwayEntry { name: doorway.name, from, to }
  })

  plan.of(plan.PlanFile { rooms: house.rooms + [shed], doorways: doorways + [door] })
}

test "whatever happens in a house, a repair that's pending in its shed makes no difference" (
  seed: u32,
) {
  days = [u8(0), 1].map(from_shed => {
    var rng = random.new(seed), shown = List<List<Int>>()
    house = plans.random_plan(edit rng)
    var scene = Scene.on(with_shed(house))
    scene.cross("shed-door", from_shed)
    for _ in 0..40 {
      doorway = house.doorways[rng.below(house.doorways.size)].name
      match rng.below(10) {
        0 => scene.count(house.rooms[rng.below(house.rooms.size)].name, rng.below(9))
        1..=3 => scene.hear_from_all(except: "shed-door")
        else => scene.cross(doorway, u8(rng.below(6)), u8(rng.below(6)), rng.below(4) == 0)
      }

      shown.push(scene.rooms())
    }

    shown
  })

  expect days[0] == days[1]
}

test "when lost totals move a shortfall next door, its repair doesn't send the same people back" {
  var scene = Scene()
  for doorway in ["stairs", "study-door"] { scene.distrust(doorway, 5) }
  scene.cross("study-door", 3)
  scene.cross("stairs", 3, follows_gap: true)  // The front door missed them.
  expect scene.rooms() == [0, 0, 0, 3] and scene.pending() == ["3 outside>hall front"]
}

test "people whom lost totals have explained may be repaired, while the rest are still missing" {
  var scene = Scene()
  scene.cross("stairs", 5)
  scene.cross("front", 3, follows_gap: true)
  scene.cross("study-door", 0, 3)
  expect scene.rooms() == [0, 0, 5, 0]
}

test "if just one doorway is used, its room shows all who have gone in since it was last empty" (
  seed: u32,
) {
  var rng = random.new(seed)
  var scene = Scene.random(edit rng)
  house = copy scene.house.plan
  room = rng.below(house.rooms.size)
  ends = house.doorways[scene.random_doorway(room, edit rng)]
  scene.house.tally.move(house.outside(), ends.beyond(room), 1000)

  var people = 0
  for _ in 0..30 {
    (entered, left) = (u8(rng.below(4)), u8(rng.below(5)))
    (forward, backward) = if ends.to == room { (entered, left) } else { (left, entered) }
    delay = interval - 1s * rng.below(4)
    scene.cross(ends.name, forward, backward, follows_gap: rng.below(2) == 0, after: delay)
    people = max(people + entered - left, 0)
    expect scene.rooms()[room] == people

    match rng.below(10) {
      0 => scene.count(house.rooms[room].name, people)
      1 => scene.count(house.rooms[room].name, people, house.name_of(ends.beyond(room)))
      2 => scene.hear_from_all()
      else => {}
    }
  }
}

test "people who go in may explain those who left by another doorway, though not by their own" {
  var scene = Scene()
  scene.cross("stairs", 2)
  scene.cross("front", 0, 1)
  scene.cross("front", 5, follows_gap: true)
  expect scene.rooms() == [3, 0, 2, 0]
}

test "people who go in may be those whose leaving by another doorway overtook them" {
  var scene = Scene()
  scene.cross("front", 1)
  counted = each("", "hall", "landing")
  if counted == "landing" { scene.count("landing", 1, "hall") } else { scene.cross("stairs", 1) }
  if counted == "hall" { scene.count("hall", 0) }
  (delay, hall) = each((999ms, 0), (1s, 1))
  scene.cross("front", 0, 1, after: delay)
  scene.cross("front", 1, after: delay)
  expect scene.rooms() == [hall, 0, 1, 0]
}

// The totals that make good a lost datagram, in which people went through a doorway from this side.
fn Scene.late_totals(self, doorway: Size, from: Place, people: u8) -> Crossings {
  forward = if @house.plan.doorways[doorway].from == from { people } else { 0 }
  Crossings { forward, backward: people - forward, follows_gap: true }
}

// A party walks into two copies of a house, and one of them loses a datagram.
fn expect_loss_to_be_made_good(edit rng: random.Rng, is_lender_confirmed: Bool) {
  var whole = Scene.occupied(edit rng)
  var lossy = copy whole, lost = Map<Text, Crossings>()
  people = u8(1 + rng.below(5))
  (missed_step, lost_step) = (rng.below(3), rng.below(4))
  var place = whole.house.plan.outside(), visited = Set.of([place])
  for step in 0..5 {
    onward = whole.house.plan.doorways_of(place).filter(doorway => {
      not visited.has(whole.house.plan.doorways[doorway].beyond(place))
    })

    doorway = rng.choice(onward) else break
    if step != missed_step {
      _ = whole.walk(doorway, place, people)
      if step == lost_step {
        lost[whole.house.plan.doorways[doorway].name] = whole.late_totals(doorway, place, people)
      } else {
        _ = lossy.walk(doorway, place, people)
      }
    }

    place = whole.house.plan.doorways[doorway].beyond(place)
    visited.add(place)
  }

  if is_lender_confirmed {
    room = rng.choice(lossy.lenders().filter(lender => whole.lenders().has(lender))) else return
    (name, heads) = (whole.house.plan.name_of(room), whole.rooms()[room])
    if lossy.rooms()[room] != heads { return }
    whole.count(name, heads)
    lossy.count(name, heads)
  }

  order = whole.shuffled_doorways(edit rng)
  lossy.hear_from(order, lost)
  lossy.hear_from(order)
  whole.hear_from(order)
  expect lossy.rooms() == whole.rooms() and lossy.pending().is_empty()
}

test "if one door misses a party, a datagram that's lost at another changes nothing in the end" (
  seed: u32,
  is_lender_confirmed: Bool,
) {
  var rng = random.new(seed)
  for _ in 0..20 { expect_loss_to_be_made_good(edit rng, is_lender_confirmed) }
}

test "a repair waits for a sensor that could change its route, until that falls silent" {
  var scene = Scene()
  scene.cross("front", 2)
  scene.cross("study-door", 2)
  for _ in 0..9 { scene.hear_from(scene.doorways(except: "front")) }
  expect scene.recorded.is_empty()
  scene.hear_from(scene.doorways(except: "front"))
  expect scene.recorded == ["2 outside>hall front", "2 hall>landing stairs"]
}

test "a repair doesn't wait for a sensor that's beyond where its people come from" {
  var scene = Scene()
  scene.cross("front", 2)
  scene.cross("study-door", 2)
  scene.hear_from(scene.doorways(except: "back"))
  expect scene.recorded == ["2 hall>landing stairs"]
}

test "someone whose lost totals make a room short is taken to be whoever has gone on since" {
  var scene = upstairs(1, 0)
  scene.cross("stairs", 0, 1)  // This one had been in the study, and was missed going in.
  scene.cross("study-door", 0, 1, follows_gap: true)
  expect scene.rooms() == [1, 0, 0, 0] and scene.pending() == ["1 landing>study study-door"]
}

// ## Head counts while a repair is pending

test "a repair waits for a sensor that its witnesses may have gone on by" {
  ring = ["in outside a", "ab a b", "bc b c", "cd c d", "de d e", "ea e a"]
  var scene = Scene.on(plans.plan_of("a b c d e", ring))
  scene.distrust("ea", 3)
  scene.put_in("d", 5)
  scene.hear_from(scene.doorways())
  for doorway in ["ab", "bc", "de"] { scene.cross(doorway, 1) }
  scene.hear_from(scene.doorways(except: "cd"))
  scene.cross("cd", 1, follows_gap: true)
  expect scene.rooms() == [0, 0, 0, 5, 1] and scene.recorded == ["1 outside>a in"]
}

test "people who go in explain those who overtook them first, and leave the rest for the next" {
  var scene = Scene()
  scene.cross("front", 1)
  scene.cross("passage", 1)
  for (doorway, forward, backward) in [
    ("front", u8(0), u8(1)),
    ("stairs", 1, 0),
    ("front", 1, 0),
    ("front", 1, 0),
  ] {
    scene.cross(doorway, forward, backward, after: 600ms)
  }

  expect scene.rooms() == [0, 1, 1, 0] and scene.pending().is_empty()
}

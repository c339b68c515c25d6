import random
import ./plans { mansion }

// ## Houses

// A house, a clock and the repairs that have been recorded.
type Scene { house: House, now: Moment = Moment.from_seconds(1000), recorded: List<Text> = [] }

// None of its sensors has been heard yet.
fn Scene.on(floor_plan: Plan) -> Scene { Scene { house: House(floor_plan) } }

// The mansion, with every sensor just heard from.
fn Scene.new() -> Scene {
  var scene = Scene.on(mansion())
  scene.hear_from_all()
  scene
}

// A house on a generated plan, whose sensors are trusted to all degrees.
fn Scene.random(edit rng: random.Rng) -> Scene {
  var scene = Scene.on(plans.random_plan(edit rng))
  for edit sensor in scene.house.sensors { sensor.add_check(rng.below(4)) }
  scene.hear_from_all()
  scene
}

// A generated house with people in some of its rooms, and with no sensor silent.
fn Scene.occupied(edit rng: random.Rng) -> Scene {
  var scene = Scene.random(edit rng)
  outside = scene.house.plan.outside()
  for room in 0..outside {
    scene.house.tally.move(outside, room, rng.below(2) * rng.below(6))
  }

  scene.hear_from(scene.shuffled_doorways(edit rng))
  scene
}

// People come in, and are seen to go up to these two rooms.
fn upstairs(landing: u8, study: u8) -> Scene {
  var scene = Scene()
  for doorway in ["front", "stairs"] { scene.cross(doorway, landing + study) }
  scene.cross("study-door", study)
  scene
}

// The mansion with a cellar, and with its rooms and doorways in another order.
fn with_cellar(front: Str = "front outside hall") -> Plan {
  plans.plan_of("cellar study landing kitchen hall", [
    "trapdoor kitchen cellar",
    "study-door landing study",
    "stairs hall landing",
    "back kitchen outside",
    "passage hall kitchen",
    front,
  ])
}

// Gives a doorway's sensor a closing check at which it miscounted this many.
fn Scene.distrust(edit self, doorway: Str, miscount: Int) {
  index = @doorway(doorway)
  @house.sensors[index].add_check(miscount)
}

// Puts people in a room, with no report and no repair.
fn Scene.put_in(edit self, room: Str, people: Int) {
  @house.tally.move(@house.plan.outside(), @room(room), people)
}

// ## Rooms and doorways

fn Scene.room(self, name: Str) -> Size {
  @house.plan.find_room(name) else panic("the plan has that room")
}

fn Scene.doorway(self, name: Str) -> Size {
  @house.plan.find_doorway(name) else panic("the plan has that doorway")
}

fn Scene.doorways(self, except: Str = "") -> List<Text> {
  @house.plan.doorways.map(doorway => "{doorway.name}").filter(name => name != except)
}

fn Scene.shuffled_doorways(self, edit rng: random.Rng) -> List<Text> {
  var doorways = @doorways()
  rng.shuffle(edit doorways)
  doorways
}

fn Scene.random_doorway(self, place: Place, edit rng: random.Rng) -> Size {
  doorways = @house.plan.doorways_of(place)
  doorways[rng.below(doorways.size)]
}

// Some place, and one of its doorways.
fn Scene.random_exit(self, edit rng: random.Rng) -> (Place, Size) {
  place = rng.below(@house.plan.rooms.size + 1)
  (place, @random_doorway(place, edit rng))
}

// The name of some place next to this room. If that's the outside, a count names no neighbor.
fn Scene.random_neighbor(self, room: Size, edit rng: random.Rng) -> Text {
  @house.plan.name_of(@house.plan.doorways[@random_doorway(room, edit rng)].beyond(room))
}

// ## What sensors and guides do

// The usual time between two reports, after which neither can have overtaken the other.
const interval = 3s

const nobody = Crossings { forward: 0, backward: 0, follows_gap: false }

fn Scene.hear(edit self, doorway: Str, crossings: Crossings, after: Duration) {
  @now += after
  @recorded += @house.hear(@doorway(doorway), crossings, @now).map(describe)
}

fn Scene.cross(
  edit self,
  doorway: Str,
  forward: u8,
  backward: u8 = 0,
  follows_gap: Bool = false,
  after: Duration = interval,
) {
  @hear(doorway, Crossings { forward, backward, follows_gap }, after)
}

// A doorway reports that people have gone through it from this side. Returns where they are now.
fn Scene.walk(edit self, doorway: Size, from: Place, people: u8) -> Place {
  ends = copy @house.plan.doorways[doorway]
  if ends.from == from { @cross(ends.name, people) } else { @cross(ends.name, 0, people) }
  if ends.from == from { ends.to } else { ends.from }
}

// After the usual interval, these sensors report in turn, with nobody new but those in their `lost`
// totals.
fn Scene.hear_from(
  edit self,
  doorways: [Text],
  lost: Map<Text, Crossings> = Map(),
  apart: Duration = 0s,
) {
  for turn, doorway in doorways {
    @hear(doorway, lost.get(doorway) else nobody, after: if turn == 0 { interval } else { apart })
  }
}

fn Scene.hear_from_all(edit self, except: Str = "") {
  @hear_from(@doorways(except), apart: interval)
}

fn Scene.count(edit self, room: Str, people: repairs.Heads, neighbor: Str = "") {
  count = HeadCount { guide: "ann", at: @now, people }
  @recorded += @house.count(@room(room), count, @house.plan.find_room(neighbor)).map(describe)
}

// A guide closes the house, and the sensors report before the check.
fn Scene.close(edit self, silent: Str = "") {
  emptied = @now
  @hear_from_all(except: silent)
  @recorded += @house.close("ann", emptied, @now).map(describe)
}

// ## What guides are shown

// The hall, the kitchen, the landing and the study.
fn Scene.rooms(self) -> List<Int> { @house.estimate(@now).rooms }

fn Scene.people_in(self, room: Str) -> Int { @rooms()[@room(room)] }

fn Scene.pending(self) -> List<Text> { @house.estimate(@now).pending.map(describe) }

fn describe(repair: Repair) -> Text {
  cause = match repair.against {
    :doorway(name) => "{name}"
    :head_count(count) => "count {count.people}"
  }

  "{repair.people} {repair.from}>{repair.to} {cause}"
}

// The rooms that pending repairs have taken people from.
fn Scene.lenders(self) -> List<Size> {
  var found = List<Size>()
  for room, people in @rooms() {
    if people < @house.tally.rooms[room] { found.push(room) }
  }

  found
}

// Each sensor's miscounts, for front, passage, back, stairs and study-door.
fn Scene.miscounts(self) -> List<List<Int>> {
  @house.sensors.map(sensor => sensor.checks.map(check => check.miscount))
}

// ## Tests

test "a room that goes below zero is made up at once, from the nearest place that has people" {
  var scene = Scene()
  scene.cross("front", 5)
  scene.cross("study-door", 2)
  expect scene.rooms() == [3, 0, 0, 2]
  expect scene.pending() == ["2 hall>landing stairs"]
}

test "a repair goes through empty rooms, as far as the outside" {
  var scene = Scene()
  scene.cross("study-door", 0, 1)
  scene.cross("stairs", 0, 1)
  scene.cross("front", 0, 1)
  expect scene.rooms() == [0, 0, 0, 0]
  expect scene.pending()
    == ["1 outside>hall front", "1 hall>landing stairs", "1 landing>study study-door"]
}

test "between equally trusted doorways, people come from outside" {
  var scene = Scene()
  scene.cross("stairs", 2)
  expect scene.rooms() == [0, 0, 2, 0]
  expect scene.pending() == ["2 outside>hall front"]
}

test "a silent sensor is the least trusted" {
  var scene = Scene()
  scene.cross("back", 0, 4)
  for _ in 0..3 { scene.hear_from_all(except: "passage") }
  scene.cross("front", 0, 1)
  expect scene.rooms() == [0, 3, 0, 0]
  expect scene.pending() == ["1 kitchen>hall passage"]
}

test "a repair is withdrawn when the lost totals arrive, so nobody is counted twice" {
  var scene = Scene()
  scene.cross("stairs", 2)
  scene.cross("front", 3, follows_gap: true)
  expect scene.rooms() == [1, 0, 2, 0] and scene.pending().is_empty()
}

test "people who arrive after a shortfall don't fill it" {
  var scene = Scene()
  scene.cross("stairs", 2)
  scene.cross("front", 3)
  expect scene.rooms() == [3, 0, 2, 0]
}

test "a datagram with no gap before it is new people once it's over two seconds late" {
  var scene = Scene()
  scene.cross("stairs", 2)
  (delay, hall) = each((1999ms, 0), (2001ms, 2))
  scene.cross("front", 2, after: delay)
  expect scene.rooms() == [hall, 0, 2, 0]
}

test "a repair becomes permanent when all of the room's sensors have reported again" {
  var scene = Scene()
  scene.cross("stairs", 2)
  scene.hear_from_all(except: "passage")
  expect scene.recorded.is_empty()
  scene.cross("passage", 0)
  expect scene.recorded == ["2 outside>hall front"] and scene.pending().is_empty()
  expect scene.rooms() == [0, 0, 2, 0]
}

test "a sensor that restarts before every report still confirms a shortfall, one report later" {
  var scene = Scene()
  scene.cross("stairs", 2)
  scene.hear_from_all(except: "front")
  restart = Crossings { ..nobody, begins_run: true }
  scene.hear("front", restart, after: 10s)
  expect scene.recorded.is_empty()
  scene.hear("front", restart, after: 10s)
  expect scene.recorded == ["2 outside>hall front"]
}

test "only the part that late totals leave unexplained is recorded" {
  var scene = Scene()
  scene.cross("stairs", 3)
  scene.cross("front", 2, follows_gap: true)
  scene.hear_from_all()
  expect scene.recorded == ["1 outside>hall front"]
}

test "settling one room leaves another's shortfall pending" {
  var scene = Scene()
  scene.cross("back", 1)
  scene.cross("study-door", 1)
  scene.hear_from_all(except: "stairs")
  expect scene.recorded == ["1 outside>kitchen back"]
  expect scene.pending() == ["1 outside>hall front", "1 hall>landing stairs"]
}

test "a sensor that's cut off for a while leaves no repair behind" {
  var scene = Scene()
  for _ in 0..5 {
    scene.cross("stairs", 2)
    scene.hear_from_all(except: "front")
  }

  expect scene.rooms() == [0, 0, 10, 0]
  scene.cross("front", 12, follows_gap: true)
  scene.hear_from_all()
  expect scene.rooms() == [2, 0, 10, 0] and scene.recorded.is_empty()
}

test "a repair never sends back the people whose leaving showed the shortfall" {
  var scene = Scene()
  for _ in 0..3 { scene.cross("stairs", 1) }
  for _ in 0..2 { scene.cross("study-door", 1) }
  expect scene.rooms() == [0, 0, 1, 2]
  scene.hear_from_all()
  expect scene.rooms() == [0, 0, 1, 2] and scene.recorded == ["3 outside>hall front"]
}

test "a repair doesn't send those people back once a guide has counted them, either" {
  var scene = Scene()
  for doorway in ["stairs", "study-door"] { scene.distrust(doorway, 5) }
  scene.cross("stairs", 2)
  scene.count("landing", 2)
  scene.cross("study-door", 2)
  expect scene.rooms() == [0, 0, 0, 2]
}

test "once a head count has ended a shortfall, a later repair may take the people who made it" {
  var scene = Scene()
  scene.distrust("stairs", 5)
  scene.cross("stairs", 2)
  scene.count("hall", 0)
  scene.cross("stairs", 1)
  expect scene.pending() == ["1 landing>hall stairs"]
}

test "a party that was missed on its way in is shown wherever it goes, counted or not" (seed: u32) {
  var rng = random.new(seed)
  var scene = Scene.random(edit rng)
  rooms = copy scene.house.plan.rooms
  people = u8(1 + rng.below(5))
  var place = rng.below(rooms.size)
  for _ in 0..12 {
    place = scene.walk(scene.random_doorway(place, edit rng), place, people)
    if place == scene.house.plan.outside() { return }
    expect scene.rooms()[place] == people
    if rng.below(2) == 0 { scene.count(rooms[place].name, people) }
  }
}

test "between equally trusted doorways, a room with a limit keeps its people" {
  var scene = Scene()
  scene.cross("front", 4)
  scene.cross("stairs", 3)
  scene.cross("study-door", 3)
  scene.cross("stairs", 0, 1)
  expect scene.rooms() == [1, 0, 0, 3]
}

test "someone who was missed on the way into a dead end is found in the room before it" {
  var scene = Scene()
  scene.cross("front", 1)
  scene.cross("stairs", 1)
  scene.cross("study-door", 0, 1)
  scene.hear_from_all()
  expect scene.rooms() == [0, 0, 1, 0] and scene.recorded == ["1 landing>study study-door"]
}

test "a head count sets its own room and no other, and the difference is recorded against it" {
  var scene = Scene()
  scene.cross("front", 5)
  scene.count("study", 2)
  scene.count("hall", 4)
  scene.count("kitchen", 0)
  expect scene.rooms() == [4, 0, 0, 2]
  expect scene.recorded == ["2 outside>study count 2", "1 hall>outside count 4"]
}

test "a head count takes the place of its room's pending repair" {
  var scene = Scene()
  scene.cross("stairs", 2)
  scene.count("hall", 1)
  scene.hear_from_all()
  expect scene.rooms() == [1, 0, 2, 0] and scene.recorded == ["3 outside>hall count 1"]
}

test "a repair passes through a counted room and takes nobody, even once its doors have been used" {
  var scene = Scene()
  scene.count("hall", 3)
  scene.hear_from_all()
  scene.cross("study-door", 1)
  scene.hear_from_all()
  expect scene.rooms() == [3, 0, 0, 1]

  scene.cross("front", 1)
  scene.cross("study-door", 1)
  expect scene.rooms() == [4, 0, 0, 1] and scene.pending() == ["1 study>landing study-door"]
}

test "a repair that was pending when a room was counted never lowers it afterward" {
  var scene = Scene()
  scene.distrust("study-door", 3)
  for doorway in ["front", "stairs", "study-door"] { scene.cross(doorway, 5) }
  scene.cross("stairs", 0, 3)
  expect scene.pending() == ["3 study>landing study-door"]

  scene.count("study", 5)  // That guess was wrong.
  for doorway in ["front", "stairs"] { scene.cross(doorway, 1) }
  scene.cross("study-door", 1)
  expect scene.people_in("study") == 6
  scene.hear_from_all()
  expect scene.people_in("study") == 6
  expect scene.recorded == ["3 outside>study count 5", "3 study>landing study-door"]
}

test "a room that was counted during one shortfall gives nobody to a later one either" {
  var scene = Scene()
  scene.cross("front", 5)
  scene.cross("back", 1)
  scene.count("hall", 5)
  scene.cross("front", 1)
  scene.cross("study-door", 2)
  scene.hear_from_all(except: "passage")
  expect scene.recorded == ["2 outside>hall front", "2 hall>landing stairs"]

  // The kitchen's shortfall ends, and its next one is later than the count too.
  scene.cross("passage", each(u8(0), 1), follows_gap: true)
  scene.distrust("passage", 3)
  scene.cross("back", 1)
  expect scene.pending() == ["1 outside>kitchen back"]
}

test "a repair that can't use a counted room takes the least trusted route that's left" {
  var scene = Scene()
  for doorway in ["passage", "study-door"] { scene.distrust(doorway, 5) }
  scene.cross("back", 0, 2)
  scene.count("study", 4)
  scene.cross("stairs", 0, 1)
  expect scene.pending() == ["1 kitchen>hall passage", "1 hall>landing stairs"]
}

test "whatever went wrong before a head count, its room follows its own doorways afterward" (
  seed: u32,
) {
  var rng = random.new(seed)
  var scene = Scene.random(edit rng)
  for _ in 0..rng.below(12) {
    (from, doorway) = scene.random_exit(edit rng)
    _ = scene.walk(doorway, from, u8(rng.below(6)))
  }

  room = rng.below(scene.house.plan.rooms.size)
  var people = rng.below(9)
  scene.count(copy scene.house.plan.rooms[room].name, people)

  // From now on nobody goes missing, since people only leave the rooms that are known to have them.
  for _ in 0..30 {
    (from, doorway) = scene.random_exit(edit rng)
    walkers = if from != scene.house.plan.outside() and scene.house.own(from) <= 0 { 0 } else { 1 }
    to = scene.walk(doorway, from, u8(walkers))
    if from == room { people -= walkers }
    if to == room { people += walkers }
    expect scene.rooms()[room] == people
  }
}

test "whatever goes wrong after a head count, its room follows its own doorways until closing" (
  seed: u32,
) {
  var rng = random.new(seed)
  var scene = Scene.random(edit rng)
  rooms = copy scene.house.plan.rooms

  // What each counted room should show. People leave any room, whether it has them or not.
  var counted = Map<Size, Int>()
  for _ in 0..60 {
    match rng.below(20) {
      0 => {
        scene.close()
        counted.clear()
      }
      1..=2 => scene.hear_from_all()
      3..=5 => {
        room = rng.below(rooms.size)
        people = rng.below(9)
        scene.count(rooms[room].name, people)
        counted[room] = people
      }
      else => {
        (from, doorway) = scene.random_exit(edit rng)
        walkers = u8(rng.below(6))
        to = scene.walk(doorway, from, walkers)
        if edit counted.get(from) is some(people) { people = max(people - walkers, 0) }
        if edit counted.get(to) is some(people) { people += walkers }
      }
    }

    shown = scene.rooms()
    for room, people in counted { expect shown[room] == people }
  }
}

test "people that a guide has counted aren't counted again when their lost totals arrive" {
  var scene = Scene()
  scene.count("hall", 3)
  scene.cross("front", 4, follows_gap: true)
  expect scene.people_in("hall") == 4
  expect scene.recorded == ["3 outside>hall count 3", "3 hall>outside count 3"]
}

test "people that a guide found gone don't leave again when their lost totals arrive" {
  var scene = Scene()
  scene.cross("front", 6)
  scene.count("hall", 4)
  scene.count("hall", 1)
  scene.cross("stairs", 5, follows_gap: true)
  expect scene.rooms() == [1, 0, 5, 0]
}

test "the same late people don't explain both a head count and a shortfall" {
  var scene = Scene()
  scene.count("hall", 3)    // The front door's datagrams for these three are lost.
  scene.cross("stairs", 5)  // Two more were missed on their way in.
  scene.cross("back", 0, 2)
  scene.cross("passage", 0, 2)
  expect scene.people_in("hall") == 2
  scene.cross("front", 3, follows_gap: true)
  expect scene.people_in("hall") == 2
}

test "people who come after a head count are added to it" {
  var scene = Scene()
  scene.count("hall", 3)
  scene.cross("front", 1)
  scene.cross("front", 2, follows_gap: true)
  expect scene.people_in("hall") == 6
}

test "however long a route is, caution only breaks a tie in trust" {
  rooms = List.filled_by(plan.max_rooms, n => plan.Room { name: plans.name_of("r{n}"), limit: 4 })
  places = rooms.map(room => room.name) + [plans.name_of("outside")]
  ring = List.filled_by(places.size, n => plan.DoorwayEntry {
    name: plans.name_of("d{n}"),
    from: places[n],
    to: places[(n + 1) % places.size],
  })

  // The first room's door to the outside has the least trust that a sensor which is heard can have.
  // The other way round is through every room, and all of those sensors are silent.
  now = Moment.epoch()
  var house = House(plan.of(plan.PlanFile { rooms, doorways: ring }))
  house.sensors[rooms.size].add_check(5000)
  _ = house.hear(rooms.size, Crossings { forward: 0, backward: 1, follows_gap: false }, now)
  expect house.sensors[rooms.size].trust(now) == 1
  expect house.estimate(now).pending.size == rooms.size
}

// ## Head counts that name a neighbor

test "a neighbor gives no more than it has, and the rest come from outside" {
  var scene = upstairs(1, 3)
  scene.count("study", 6, "landing")
  scene.hear_from_all()
  expect scene.rooms() == [0, 0, 0, 6]
  expect scene.recorded == ["1 landing>study count 6", "2 outside>study count 6"]
}

test "a neighbor that still shows its own count, or a closing's zero, neither gives nor takes" {
  var scene = upstairs(4, 0)
  landing = each(4, 0)
  if landing == 0 { scene.close() } else { scene.count("landing", 4) }
  scene.cross("front", 3)
  (hall, repair) = each((5, "2 outside>hall count 5"), (1, "2 hall>outside count 1"))
  scene.count("hall", hall, "landing")
  expect scene.rooms() == [hall, 0, landing, 0] and scene.recorded.last() == repair
}

test "a counted neighbor whose doors have been used takes people, and gives nobody" {
  var scene = upstairs(4, 2)
  scene.count("landing", 4)
  scene.cross("study-door", 1)
  for people in [5, 4] { scene.count("study", people, "landing") }
  expect scene.rooms() == [0, 0, 4, 4]
  expect scene.recorded == ["2 outside>study count 5", "1 study>landing count 4"]
}

test "people who are sent to a neighbor that's short take the place of its pending repair" {
  var scene = Scene()
  scene.count("study", 5)
  scene.cross("stairs", 0, 3)
  study = each(1, 2, 3)
  scene.count("study", study, "landing")
  expect scene.pending().is_empty() == (study < 3)
  scene.hear_from_all()
  expect scene.rooms() == [3, 0, max(2 - study, 0), study]
}

test "a neighbor isn't sent again the people that its pending repair had taken from the room" {
  var scene = upstairs(0, 5)
  scene.cross("stairs", 0, 3)
  expect scene.pending() == ["3 study>landing study-door"]
  study = each(1, 2, 3)
  scene.count("study", study, "landing")
  expect scene.pending() == ["3 study>landing study-door"]
  scene.hear_from_all()
  expect scene.rooms() == [3, 0, max(2 - study, 0), study]
}

test "a shortfall that lost totals would explain ends, whoever a count sends to that room" {
  var scene = Scene()
  scene.cross("passage", 0, 2)  // These two make the kitchen short.
  scene.cross("study-door", 1)  // The datagram for this one's way up is lost.
  scene.count("hall", 1, "landing")
  scene.cross("stairs", 1, follows_gap: true)
  expect scene.rooms() == [1, 0, 0, 1] and scene.pending() == ["2 outside>kitchen back"]
}

test "a neighbor that's short gives the people who have come since" {
  var scene = Scene()
  scene.cross("passage", 2)
  scene.cross("front", 3)
  scene.count("landing", 4, "hall")
  scene.hear_from_all()
  expect scene.rooms() == [0, 2, 4, 0]
  expect scene.recorded
    == ["3 hall>landing count 4", "1 outside>landing count 4", "2 outside>hall front"]
}

test "a neighbor gives the people that another room's pending repair had taken" {
  var scene = Scene()
  for doorway in ["front", "study-door"] { scene.cross(doorway, 2) }
  scene.count("kitchen", 2, "hall")
  expect scene.rooms() == [0, 2, 0, 2] and scene.recorded == ["2 hall>kitchen count 2"]
  expect scene.pending() == ["2 outside>hall front", "2 hall>landing stairs"]
}

test "a count of a short room doesn't take back from its neighbor the people who made it short" {
  var scene = upstairs(1, 0)
  scene.cross("study-door", 0, 3)
  scene.count("study", 0, "landing")
  expect scene.rooms() == [0, 0, 3, 0] and scene.pending().is_empty()
  expect scene.recorded == ["1 landing>study count 0", "2 outside>study count 0"]
}

test "the people who made a room short may be counted in the next one that they go to" {
  var scene = Scene()
  scene.cross("stairs", 2)
  scene.count("study", 2, "landing")
  expect scene.rooms() == [0, 0, 0, 2] and scene.pending() == ["2 outside>hall front"]
}

test "lost totals give a neighbor back the people that a count took, however often it's repeated" {
  var scene = upstairs(3, 3)
  scene.count("study", 5, "landing")
  for _ in 0..each(0, 1) { scene.count("study", 5, each("", "landing")) }
  scene.cross("study-door", 2, follows_gap: true)
  expect scene.rooms() == [0, 0, 1, 5] and scene.pending().is_empty()
  scene.hear_from_all()
  expect scene.recorded == ["2 landing>study count 5", "2 study>landing count 5"]
}

test "people that a count sent to a neighbor don't arrive again, even if it's protected" {
  var scene = upstairs(7, 0)
  if each(false, true) { scene.count("landing", 7) }
  scene.cross("study-door", 6)
  scene.count("study", 1, "landing")
  scene.cross("study-door", 0, 5, follows_gap: true)
  expect scene.rooms() == [0, 0, 6, 1]
  expect scene.recorded == ["5 study>landing count 1", "5 landing>study count 1"]
}

test "lost totals take back the counts on both sides that stood in for them" {
  var scene = upstairs(1, 6)
  scene.count("landing", 6)
  scene.cross("stairs", 0, 1)
  scene.count("study", 1, "landing")
  scene.cross("study-door", 0, 5, follows_gap: true)
  expect scene.rooms() == [1, 0, 5, 1]
}

test "each doorway's lost totals take back the part of a count that came that way" {
  var scene = upstairs(4, 0)
  scene.cross("back", 0, 4)
  for (people, neighbor) in [(1, "landing"), (3, "kitchen"), (6, "")] {
    scene.count("hall", people, neighbor)
  }

  (doorway, forward, backward, repair) = each(
    ("stairs", u8(0), u8(1), "1 hall>landing count 6"),
    ("passage", 0, 2, "2 hall>kitchen count 6"),
    ("front", 3, 0, "3 hall>outside count 6"),
  )
  scene.cross(doorway, forward, backward, follows_gap: true)
  expect scene.rooms() == [6, 2, 3, 0] and scene.recorded[3..] == [repair]
}

test "people who were counted through a room, from one neighbor to another, only go once" {
  var scene = upstairs(4, 0)
  scene.count("hall", 2, "landing")
  scene.count("hall", 0, "kitchen")
  scene.cross("stairs", 0, 2, follows_gap: true)
  expect scene.rooms() == [0, 2, 2, 0]
  scene.cross("passage", 2, follows_gap: true)
  expect scene.rooms() == [0, 2, 2, 0] and scene.pending().is_empty()
}

test "a neighbor's part and the outside's don't cancel, and each waits for its own totals" {
  var scene = upstairs(2, 1)
  scene.count("study", 2)
  scene.count("study", 1, "landing")
  scene.cross("study-door", 1, after: 0s)
  scene.count("study", 1, "landing")
  scene.cross("study-door", 0, 1, follows_gap: true)
  expect scene.rooms() == [0, 0, 2, 1]
}

test "a neighbor gets its people back if lost totals show that they came another way" {
  var scene = upstairs(4, 0)
  scene.count("hall", 2, "landing")
  scene.cross("front", 2, follows_gap: true)
  expect scene.rooms() == [2, 0, 4, 0]
  expect scene.recorded == ["2 landing>hall count 2", "2 hall>landing count 2"]
}

test "a neighbor that a wrong count left short isn't repaired once its people are given back" {
  var scene = Scene()
  scene.cross("stairs", 2)  // The front door is cut off.
  scene.cross("stairs", 0, 2)
  scene.count("kitchen", 2, "hall")  // These two came in at the back.
  scene.cross("stairs", 2)
  scene.cross("back", 0, 2, follows_gap: true)
  scene.cross("front", 2, follows_gap: true)
  scene.hear_from_all()
  expect scene.rooms() == [0, 2, 2, 0]
  expect scene.recorded == ["2 hall>kitchen count 2", "2 kitchen>hall count 2"]
}

test "if lost totals show that people left another way, only a protected neighbor keeps them" {
  var scene = Scene()
  is_protected = each(false, true)
  if is_protected { scene.count("landing", 0) }
  scene.cross("front", 3)
  scene.cross("stairs", 1)
  scene.count("hall", 0, "landing")
  scene.cross("front", 0, 2, follows_gap: true)
  expect scene.rooms() == [0, 0, if is_protected { 3 } else { 1 }, 0]
}

test "counting again doesn't send a protected neighbor the people that it had to keep" {
  var scene = Scene()
  scene.count("landing", 0)
  scene.cross("front", 4)
  scene.cross("stairs", 1)
  scene.count("hall", 2, "landing")              // The datagram for one more on the stairs is lost.
  scene.cross("front", 0, 1, follows_gap: true)  // This one left after the count.
  scene.count("hall", 1, "landing")
  scene.cross("stairs", 1, follows_gap: true)
  expect scene.rooms() == [1, 0, 2, 0]
}

test "the same late people don't explain both a count and its neighbor's shortfall" {
  var scene = upstairs(0, 5)
  scene.count("study", 2, "landing")
  scene.cross("stairs", 0, 5)  // Two more were missed on their way up.
  scene.cross("stairs", 2)
  expect scene.people_in("landing") == 2
  scene.cross("study-door", 0, 3, follows_gap: true)
  expect scene.people_in("landing") == 2
}

test "a neighbor that's counted before the lost totals come still shows its count after them" {
  var scene = upstairs(4, 3)
  (study, forward, backward) = each((5, u8(2), u8(0)), (1, 0, 2))
  scene.count("study", study, "landing")
  scene.count("landing", 7 - study)
  scene.cross("study-door", forward, backward, follows_gap: true)
  expect scene.rooms() == [0, 0, 7 - study, study]
  expect scene.recorded[1..].map(repair => repair.contains("outside")) == [true, true]
}

test "totals that come after a closing leave a count's room and its neighbor empty" {
  var scene = upstairs(4, 3)
  (room, neighbor) = each(("study", "landing"), ("landing", "study"))
  scene.count(room, if room == "study" { 5 } else { 2 }, neighbor)
  scene.cross("stairs", 0, 7)
  scene.cross("front", 0, 7)
  scene.close(silent: "study-door")
  scene.cross("study-door", 2, 5, follows_gap: true)
  expect scene.rooms() == [0, 0, 0, 0] and scene.pending().is_empty()
}

// ## Several faults at once

// The least trust that any route from each place to this one adds up to.
fn Scene.least_trust(self, to: Place) -> List<Int> {
  var least = List.filled(@house.plan.rooms.size + 1, 1 << 40)
  least[to] = 0
  for _ in @house.plan.rooms {
    for index, ends in @house.plan.doorways {
      step = @house.sensors[index].trust(@now)
      least[ends.from] = min(least[ends.from], least[ends.to] + step)
      least[ends.to] = min(least[ends.to], least[ends.from] + step)
    }
  }

  least
}

test "a repair goes by trust, and on a tie prefers the outside and then a room with no limit" (
  seed: u32,
) {
  var rng = random.new(seed)
  for _ in 0..20 {
    var scene = Scene.on(plans.random_plan(edit rng))
    rooms = copy scene.house.plan.rooms
    for doorway in scene.doorways() {
      if rng.below(2) == 0 { scene.hear(doorway, nobody, after: 0s) }
    }

    short = rng.below(rooms.size)
    had = List.filled_by(rooms.size, room => if room == short { -1 } else { rng.below(2) })
    for room, people in had { scene.house.tally.move(rooms.size, room, people) }

    least = scene.least_trust(short)
    var best = (least[rooms.size], 0), chosen = best
    for room, shown in scene.rooms() {
      source = (least[room], if rooms[room].limit is none { 1 } else { 2 })
      if had[room] > 0 and source < best { best = source }
      if shown < had[room] { chosen = source }
    }

    expect chosen == best
  }
}

// The same plan, and a shed that can only be reached from outside.
fn with_shed(house: Plan) -> Plan {
  shed = plan.Room { name: "shed" }
  door = plan.DoorwayEntry { name: "shed-door", from: "shed", to: "outside" }
  doorways = house.doorways.map(doorway => {
    (from, to) = house.ends_of(doorway)
    plan.DoorwayEntry { name: doorway.name, from, to }
  })

  plan.of(plan.PlanFile { rooms: house.rooms + [shed], doorways: doorways + [door] })
}

test "whatever happens in a house, a repair that's pending in its shed makes no difference" (
  seed: u32,
) {
  days = [u8(0), 1].map(from_shed => {
    var rng = random.new(seed), shown = List<List<Int>>()
    house = plans.random_plan(edit rng)
    var scene = Scene.on(with_shed(house))
    scene.cross("shed-door", from_shed)
    for _ in 0..40 {
      doorway = house.doorways[rng.below(house.doorways.size)].name
      match rng.below(10) {
        0 => scene.count(house.rooms[rng.below(house.rooms.size)].name, rng.below(9))
        1..=3 => scene.hear_from_all(except: "shed-door")
        else => scene.cross(doorway, u8(rng.below(6)), u8(rng.below(6)), rng.below(4) == 0)
      }

      shown.push(scene.rooms())
    }

    shown
  })

  expect days[0] == days[1]
}

test "when lost totals move a shortfall next door, its repair doesn't send the same people back" {
  var scene = Scene()
  for doorway in ["stairs", "study-door"] { scene.distrust(doorway, 5) }
  scene.cross("study-door", 3)
  scene.cross("stairs", 3, follows_gap: true)  // The front door missed them.
  expect scene.rooms() == [0, 0, 0, 3] and scene.pending() == ["3 outside>hall front"]
}

test "people whom lost totals have explained may be repaired, while the rest are still missing" {
  var scene = Scene()
  scene.cross("stairs", 5)
  scene.cross("front", 3, follows_gap: true)
  scene.cross("study-door", 0, 3)
  expect scene.rooms() == [0, 0, 5, 0]
}

test "if just one doorway is used, its room shows all who have gone in since it was last empty" (
  seed: u32,
) {
  var rng = random.new(seed)
  var scene = Scene.random(edit rng)
  house = copy scene.house.plan
  room = rng.below(house.rooms.size)
  ends = house.doorways[scene.random_doorway(room, edit rng)]
  scene.house.tally.move(house.outside(), ends.beyond(room), 1000)

  var people = 0
  for _ in 0..30 {
    (entered, left) = (u8(rng.below(4)), u8(rng.below(5)))
    (forward, backward) = if ends.to == room { (entered, left) } else { (left, entered) }
    delay = interval - 1s * rng.below(4)
    scene.cross(ends.name, forward, backward, follows_gap: rng.below(2) == 0, after: delay)
    people = max(people + entered - left, 0)
    expect scene.rooms()[room] == people

    match rng.below(10) {
      0 => scene.count(house.rooms[room].name, people)
      1 => scene.count(house.rooms[room].name, people, house.name_of(ends.beyond(room)))
      2 => scene.hear_from_all()
      else => {}
    }
  }
}

test "people who go in may explain those who left by another doorway, though not by their own" {
  var scene = Scene()
  scene.cross("stairs", 2)
  scene.cross("front", 0, 1)
  scene.cross("front", 5, follows_gap: true)
  expect scene.rooms() == [3, 0, 2, 0]
}

test "people who go in may be those whose leaving by another doorway overtook them" {
  var scene = Scene()
  scene.cross("front", 1)
  counted = each("", "hall", "landing")
  if counted == "landing" { scene.count("landing", 1, "hall") } else { scene.cross("stairs", 1) }
  if counted == "hall" { scene.count("hall", 0) }
  (delay, hall) = each((999ms, 0), (1s, 1))
  scene.cross("front", 0, 1, after: delay)
  scene.cross("front", 1, after: delay)
  expect scene.rooms() == [hall, 0, 1, 0]
}

// The totals that make good a lost datagram, in which people went through a doorway from this side.
fn Scene.late_totals(self, doorway: Size, from: Place, people: u8) -> Crossings {
  forward = if @house.plan.doorways[doorway].from == from { people } else { 0 }
  Crossings { forward, backward: people - forward, follows_gap: true }
}

// A party walks into two copies of a house, and one of them loses a datagram.
fn expect_loss_to_be_made_good(edit rng: random.Rng, is_lender_confirmed: Bool) {
  var whole = Scene.occupied(edit rng)
  var lossy = copy whole, lost = Map<Text, Crossings>()
  people = u8(1 + rng.below(5))
  (missed_step, lost_step) = (rng.below(3), rng.below(4))
  var place = whole.house.plan.outside(), visited = Set.of([place])
  for step in 0..5 {
    onward = whole.house.plan.doorways_of(place).filter(doorway => {
      not visited.has(whole.house.plan.doorways[doorway].beyond(place))
    })

    doorway = rng.choice(onward) else break
    if step != missed_step {
      _ = whole.walk(doorway, place, people)
      if step == lost_step {
        lost[whole.house.plan.doorways[doorway].name] = whole.late_totals(doorway, place, people)
      } else {
        _ = lossy.walk(doorway, place, people)
      }
    }

    place = whole.house.plan.doorways[doorway].beyond(place)
    visited.add(place)
  }

  if is_lender_confirmed {
    room = rng.choice(lossy.lenders().filter(lender => whole.lenders().has(lender))) else return
    (name, heads) = (whole.house.plan.name_of(room), whole.rooms()[room])
    if lossy.rooms()[room] != heads { return }
    whole.count(name, heads)
    lossy.count(name, heads)
  }

  order = whole.shuffled_doorways(edit rng)
  lossy.hear_from(order, lost)
  lossy.hear_from(order)
  whole.hear_from(order)
  expect lossy.rooms() == whole.rooms() and lossy.pending().is_empty()
}

test "if one door misses a party, a datagram that's lost at another changes nothing in the end" (
  seed: u32,
  is_lender_confirmed: Bool,
) {
  var rng = random.new(seed)
  for _ in 0..20 { expect_loss_to_be_made_good(edit rng, is_lender_confirmed) }
}

test "a repair waits for a sensor that could change its route, until that falls silent" {
  var scene = Scene()
  scene.cross("front", 2)
  scene.cross("study-door", 2)
  for _ in 0..9 { scene.hear_from(scene.doorways(except: "front")) }
  expect scene.recorded.is_empty()
  scene.hear_from(scene.doorways(except: "front"))
  expect scene.recorded == ["2 outside>hall front", "2 hall>landing stairs"]
}

test "a repair doesn't wait for a sensor that's beyond where its people come from" {
  var scene = Scene()
  scene.cross("front", 2)
  scene.cross("study-door", 2)
  scene.hear_from(scene.doorways(except: "back"))
  expect scene.recorded == ["2 hall>landing stairs"]
}

test "someone whose lost totals make a room short is taken to be whoever has gone on since" {
  var scene = upstairs(1, 0)
  scene.cross("stairs", 0, 1)  // This one had been in the study, and was missed going in.
  scene.cross("study-door", 0, 1, follows_gap: true)
  expect scene.rooms() == [1, 0, 0, 0] and scene.pending() == ["1 landing>study study-door"]
}

// ## Head counts while a repair is pending

test "whatever has happened, confirming a room that isn't short leaves every room as it was" (
  seed: u32,
) {
  var rng = random.new(seed)
  var scene = if each(true, false) {
    Scene.random(edit rng)
  } else {
    Scene.on(plans.random_plan(edit rng))
  }

  house = copy scene.house.plan
  for _ in 0..40 {
    counted = rng.below(house.rooms.size)
    doorway = house.doorways[rng.below(house.doorways.size)].name
    match rng.below(20) {
      0 => scene.close()
      1 => scene.hear_from_all(except: doorway)
      2..=4 => scene.count(
        house.rooms[counted].name,
        rng.below(9),
        scene.random_neighbor(counted, edit rng),
      )
      else => scene.cross(doorway, u8(rng.below(6)), u8(rng.below(6)), rng.below(4) == 0)
    }

    shown = scene.rooms()
    for room, people in shown {
      if scene.house.missing(room) > 0 { continue }
      var confirmed = copy scene
      confirmed.count(house.rooms[room].name, people, scene.random_neighbor(room, edit rng))
      expect confirmed.rooms() == shown
    }
  }
}

test "counting a room that a pending repair has taken from is as if that had been recorded" (
  seed: u32,
) {
  var rng = random.new(seed)
  for _ in 0..20 {
    var early = Scene.occupied(edit rng)
    (short, doorway) = early.random_exit(edit rng)
    _ = early.walk(doorway, short, u8(rng.below(9)))
    room = rng.choice(early.lenders()) else continue
    order = early.shuffled_doorways(edit rng)
    var late = copy early
    late.hear_from(order)

    (name, people) = (early.house.plan.name_of(room), rng.below(9))
    neighbor = early.random_neighbor(room, edit rng)
    early.count(name, people, neighbor)
    late.count(name, people, neighbor)
    expect early.rooms() == late.rooms()
    early.hear_from(order)
    expect early.rooms() == late.rooms() and early.pending().is_empty()
  }
}

// The stairs haven't reported two of the five in the study, so the hall shows 1 and not 3.
fn two_taken_from_hall() -> Scene {
  var scene = Scene()
  for (doorway, people) in [("front", u8(6)), ("stairs", 3), ("study-door", 5)] {
    scene.cross(doorway, people)
  }

  scene
}

test "a repair keeps the people that it had from a counted room, whichever sensor then dies" {
  var scene = two_taken_from_hall()
  scene.count("hall", 1)
  dead = each("front", "stairs", "study-door", "back")
  for _ in 0..4 {
    scene.hear_from_all(except: dead)
    expect scene.rooms() == [1, 0, 0, 5]
  }
}

test "someone who leaves a counted room by another doorway isn't one of those that it lent" {
  var scene = two_taken_from_hall()
  scene.count("hall", 1)
  scene.cross("front", 0, 1, follows_gap: true)
  scene.hear_from_all()
  expect scene.rooms() == [0, 0, 0, 5] and scene.recorded == ["2 hall>landing stairs"]
}

test "a count holds when lost totals bring the people that its room had lent" {
  var scene = two_taken_from_hall()
  hall = each(0..5)
  for _ in 0..each(1, 2) { scene.count("hall", hall) }
  scene.cross("stairs", 2, follows_gap: true)
  expect scene.rooms() == [hall, 0, 0, 5] and scene.pending().is_empty()
  scene.hear_from_all()
  expect scene.rooms() == [hall, 0, 0, 5]
}

test "a count holds when lost totals show that the borrower's people came from elsewhere" {
  var scene = upstairs(0, 4)
  scene.cross("front", 3)
  scene.cross("stairs", 0, 2)
  hall = each(3, 5)
  scene.count("hall", hall)
  scene.cross("front", 1)
  scene.cross("study-door", 0, 2, follows_gap: true)
  scene.hear_from_all()
  expect scene.rooms() == [hall + 1, 0, 0, 2] and scene.pending().is_empty()
}

test "new people who were taken for those that a room lent aren't left in it, once that's shown" {
  var scene = upstairs(0, 4)
  scene.cross("front", 3)
  scene.cross("stairs", 0, 2)
  scene.count("hall", 5)
  scene.cross("stairs", 2, follows_gap: true)  // These two went up after the count.
  scene.cross("study-door", 0, 2, follows_gap: true)
  expect scene.rooms() == [3, 0, 2, 2] and scene.pending().is_empty()
}

test "counting the room that borrowed leaves the lender and both neighbors as they were" {
  var scene = two_taken_from_hall()
  scene.cross("back", 0, 2)
  scene.count("hall", 2, "kitchen")
  scene.count("landing", 0, each("", "study", "hall"))
  expect scene.rooms() == [2, 1, 0, 5] and scene.pending().is_empty()
  scene.cross("stairs", each(u8(0), 2), follows_gap: true)
  scene.hear_from_all()
  expect scene.rooms() == [2, 1, 0, 5]
}

test "a closing ends a room's loans, so the layout can change" {
  var scene = two_taken_from_hall()
  scene.count("hall", 1)
  scene.close(silent: "stairs")
  expect scene.rooms() == [0, 0, 0, 0] and scene.house.adopt(with_cellar())
}

test "a lender doesn't keep the people whom lost totals show to have gone through it" {
  var scene = Scene()
  scene.cross("front", 1)
  scene.cross("study-door", 4)  // The front door's datagram is lost, and the stairs miss them.
  scene.count("hall", 1)
  scene.cross("front", 4, follows_gap: true)
  scene.hear_from_all()
  expect scene.rooms() == [1, 0, 0, 4]
}

test "a count that made up for a wrong loan is taken back, once lost totals move the repair" {
  var scene = upstairs(0, 4)
  scene.cross("study-door", 1)  // The front door's datagram is lost, and the stairs miss this one.
  scene.count("study", 5)
  scene.cross("front", 1, follows_gap: true)
  scene.hear_from_all()
  expect scene.rooms() == [0, 0, 0, 5]
}

test "a repair waits for a sensor that its witnesses may have gone on by" {
  ring = ["in outside a", "ab a b", "bc b c", "cd c d", "de d e", "ea e a"]
  var scene = Scene.on(plans.plan_of("a b c d e", ring))
  scene.distrust("ea", 3)
  scene.put_in("d", 5)
  scene.hear_from(scene.doorways())
  for doorway in ["ab", "bc", "de"] { scene.cross(doorway, 1) }
  scene.hear_from(scene.doorways(except: "cd"))
  scene.cross("cd", 1, follows_gap: true)
  expect scene.rooms() == [0, 0, 0, 5, 1] and scene.recorded == ["1 outside>a in"]
}

test "people who go in explain those who overtook them first, and leave the rest for the next" {
  var scene = Scene()
  scene.cross("front", 1)
  scene.cross("passage", 1)
  for (doorway, forward, backward) in [
    ("front", u8(0), u8(1)),
    ("stairs", 1, 0),
    ("front", 1, 0),
    ("front", 1, 0),
  ] {
    scene.cross(doorway, forward, backward, after: 600ms)
  }

  expect scene.rooms() == [0, 1, 1, 0] and scene.pending().is_empty()
}

test "the rest of a repair doesn't take the people whom its lender's count sends next door" {
  doorways = ["out hall outside", "a near hall", "b middle hall", "c far hall", "d far near"]
  var scene = Scene.on(plans.plan_of("hall near middle far", doorways))
  for (doorway, miscount) in [("out", 0), ("a", 9), ("b", 3), ("c", 1)] {
    scene.distrust(doorway, miscount)
  }

  scene.put_in("middle", 1)
  scene.put_in("far", 3)
  scene.hear_from_all()
  scene.cross("out", 2)
  scene.count("far", 0, "near")
  expect scene.rooms() == [0, 2, 0, 0]
}

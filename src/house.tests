// The helpers that the tests in house/ share.
import random
import ./plans { mansion }

// ## Houses

// A house, a clock and the repairs that have been recorded.
type Scene { house: House, now: Moment = Moment.from_seconds(1000), recorded: List<Text> = [] }

// None of its sensors has been heard yet.
fn Scene.on(floor_plan: Plan) -> Scene { Scene { house: House(floor_plan) } }

// The mansion, with every sensor just heard from.
fn Scene.new() -> Scene {
  var scene = Scene.on(mansion())
  scene.hear_from_all()
  scene
}

// A house on a generated plan, whose sensors are trusted to all degrees.
fn Scene.random(edit rng: random.Rng) -> Scene {
  var scene = Scene.on(plans.random_plan(edit rng))
  for edit sensor in scene.house.sensors { sensor.add_check(rng.below(4)) }
  scene.hear_from_all()
  scene
}

// A generated house with people in some of its rooms, and with no sensor silent.
fn Scene.occupied(edit rng: random.Rng) -> Scene {
  var scene = Scene.random(edit rng)
  outside = scene.house.plan.outside()
  for room in 0..outside {
    scene.house.tally.move(outside, room, rng.below(2) * rng.below(6))
  }

  scene.hear_from(scene.shuffled_doorways(edit rng))
  scene
}

// People come in, and are seen to go up to these two rooms.
fn upstairs(landing: u8, study: u8) -> Scene {
  var scene = Scene()
  for doorway in ["front", "stairs"] { scene.cross(doorway, landing + study) }
  scene.cross("study-door", study)
  scene
}

// The mansion with a cellar, and with its rooms and doorways in another order.
fn with_cellar(front: Str = "front outside hall") -> Plan {
  plans.plan_of("cellar study landing kitchen hall", [
    "trapdoor kitchen cellar",
    "study-door landing study",
    "stairs hall landing",
    "back kitchen outside",
    "passage hall kitchen",
    front,
  ])
}

// Gives a doorway's sensor a closing check at which it miscounted this many.
fn Scene.distrust(edit self, doorway: Str, miscount: Int) {
  index = @doorway(doorway)
  @house.sensors[index].add_check(miscount)
}

// Puts people in a room, with no report and no repair.
fn Scene.put_in(edit self, room: Str, people: Int) {
  @house.tally.move(@house.plan.outside(), @room(room), people)
}

// ## Rooms and doorways

fn Scene.room(self, name: Str) -> Size {
  @house.plan.find_room(name) else panic("the plan has that room")
}

fn Scene.doorway(self, name: Str) -> Size {
  @house.plan.find_doorway(name) else panic("the plan has that doorway")
}

fn Scene.doorways(self, except: Str = "") -> List<Text> {
  @house.plan.doorways.map(doorway => "{doorway.name}").filter(name => name != except)
}

fn Scene.shuffled_doorways(self, edit rng: random.Rng) -> List<Text> {
  var doorways = @doorways()
  rng.shuffle(edit doorways)
  doorways
}

fn Scene.random_doorway(self, place: Place, edit rng: random.Rng) -> Size {
  doorways = @house.plan.doorways_of(place)
  doorways[rng.below(doorways.size)]
}

// Some place, and one of its doorways.
fn Scene.random_exit(self, edit rng: random.Rng) -> (Place, Size) {
  place = rng.below(@house.plan.rooms.size + 1)
  (place, @random_doorway(place, edit rng))
}

// The name of some place next to this room. If that's the outside, a count names no neighbor.
fn Scene.random_neighbor(self, room: Size, edit rng: random.Rng) -> Text {
  @house.plan.name_of(@house.plan.doorways[@random_doorway(room, edit rng)].beyond(room))
}

// ## What sensors and guides do

// The usual time between two reports, after which neither can have overtaken the other.
const interval = 3s

const nobody = Crossings { forward: 0, backward: 0, follows_gap: false }

fn Scene.hear(edit self, doorway: Str, crossings: Crossings, after: Duration) {
  @now += after
  @recorded += @house.hear(@doorway(doorway), crossings, @now).map(describe)
}

fn Scene.cross(
  edit self,
  doorway: Str,
  forward: u8,
  backward: u8 = 0,
  follows_gap: Bool = false,
  after: Duration = interval,
) {
  @hear(doorway, Crossings { forward, backward, follows_gap }, after)
}

// A doorway reports that people have gone through it from this side. Returns where they are now.
fn Scene.walk(edit self, doorway: Size, from: Place, people: u8) -> Place {
  ends = copy @house.plan.doorways[doorway]
  if ends.from == from { @cross(ends.name, people) } else { @cross(ends.name, 0, people) }
  if ends.from == from { ends.to } else { ends.from }
}

// After the usual interval, these sensors report in turn, with nobody new but those in their `lost`
// totals.
fn Scene.hear_from(
  edit self,
  doorways: [Text],
  lost: Map<Text, Crossings> = Map(),
  apart: Duration = 0s,
) {
  for turn, doorway in doorways {
    @hear(doorway, lost.get(doorway) else nobody, after: if turn == 0 { interval } else { apart })
  }
}

fn Scene.hear_from_all(edit self, except: Str = "") {
  @hear_from(@doorways(except), apart: interval)
}

fn Scene.count(edit self, room: Str, people: repairs.Heads, neighbor: Str = "") {
  count = HeadCount { guide: "ann", at: @now, people }
  @recorded += @house.count(@room(room), count, @house.plan.find_room(neighbor)).map(describe)
}

// A guide closes the house, and the sensors report before the check.
fn Scene.close(edit self, silent: Str = "") {
  emptied = @now
  @hear_from_all(except: silent)
  @recorded += @house.close("ann", emptied, @now).map(describe)
}

// ## What guides are shown

// The hall, the kitchen, the landing and the study.
fn Scene.rooms(self) -> List<Int> { @house.estimate(@now).rooms }

fn Scene.people_in(self, room: Str) -> Int { @rooms()[@room(room)] }

fn Scene.pending(self) -> List<Text> { @house.estimate(@now).pending.map(describe) }

fn describe(repair: Repair) -> Text {
  cause = match repair.against {
    :doorway(name) => "{name}"
    :head_count(count) => "count {count.people}"
  }

  "{repair.people} {repair.from}>{repair.to} {cause}"
}

// The rooms that pending repairs have taken people from.
fn Scene.lenders(self) -> List<Size> {
  var found = List<Size>()
  for room, people in @rooms() {
    if people < @house.tally.rooms[room] { found.push(room) }
  }

  found
}

// Each sensor's miscounts, for front, passage, back, stairs and study-door.
fn Scene.miscounts(self) -> List<List<Int>> {
  @house.sensors.map(sensor => sensor.checks.map(check => check.miscount))
}

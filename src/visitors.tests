// Whole days in a house. Simulated visitors walk about, their sensors may miss them, and the
// network loses, repeats and delays datagrams. The server's view is compared with where they are.
import random
import server/saved_state
import ./plan { Plan }
import ./plans { mansion, random_plan }
import ./readings { Reading, Report }
import ./repairs { HeadCount, Heads }
import ./state { State }
import ./trust

// Chances are in thousandths. Each doorway has its own chance of missing someone.
data Conditions { loss: Int, misses: List<Int> }

data InFlight { arrives: Moment, doorway: Size, report: Report }

type World {
  plan: Plan,
  conditions: Conditions,
  rng: random.Rng,
  now: Moment = Moment.from_seconds(1000),
  people: List<Int>,  // where they really are, with the outside last
  runs: List<Int>,
  totals: List<Reading>,
  network: List<InFlight> = [],
  state: State = State(),

  // The most crossings that have reached the server, from each doorway's sensor in each run.
  delivered: Map<(Size, Int), Int> = Map(),

  // What a guide counted in each room, if none of its doorways has reported anyone since.
  counted: List<Int?>,

  // Each room that has been counted, and whether another's count has named it since.
  is_named_since: Map<Text, Bool> = Map(),
}

fn World.new(plan: Plan, seed: u32, take conditions: Conditions) -> World {
  var world = World {
    plan,
    conditions,
    rng: random.new(seed),
    people: List.filled(plan.rooms.size + 1, 0),
    runs: List.filled(plan.doorways.size, 1),
    totals: List.filled(plan.doorways.size, Reading {}),
    counted: List.filled_by(plan.rooms.size, _ => none),
  }

  expect world.state.adopt(plan, world.now)
  world
}

fn plan_for(seed: u32) -> Plan {
  var rng = random.new(seed)
  random_plan(edit rng)
}

fn World.happens(edit self, chance: Int) -> Bool { @rng.below(1000) < chance }

// Changes the state as the store would, with its rules.
fn World.change(edit self, apply: fn(edit State)) {
  before = copy @state
  apply(edit @state)
  var tx = saved_state.fake_tx("", @now)
  saved_state.run_rules(before, @state, edit tx)
  expect tx.broken_rule is none
}

// A sensor sends its totals. Each copy that gets through takes up to 1.5 seconds.
fn World.send(edit self, doorway: Size) {
  @totals[doorway].sequence += 1
  report = Report {
    doorway: @plan.doorways[doorway].name,
    run: @runs[doorway],
    reading: @totals[doorway],
  }

  for _ in 0..if @happens(100) { 2 } else { 1 } {
    if @happens(@conditions.loss) { continue }
    @network.push(InFlight { arrives: @now + 500ms * @rng.below(4), doorway, report })
  }
}

// A sensor sends its last totals of one run, and at once begins another. If those totals are lost,
// nothing can make them good, and it's as if the sensor had missed the people in them.
fn World.restart_a_sensor(edit self, may_lose_last: Bool) {
  doorway = @rng.below(@totals.size)
  loss = @conditions.loss
  if not may_lose_last { @conditions.loss = 0 }
  @send(doorway)
  @conditions.loss = loss

  @runs[doorway] = @rng.below(1 << 40)
  @totals[doorway] = Reading {}
  @send(doorway)
}

fn World.deliver(edit self, sent: InFlight) {
  now = @now
  @change(state => { _ = state.hear(sent.report, now) })

  key = (sent.doorway, sent.report.run)
  crossings = sent.report.reading.forward + sent.report.reading.backward
  if crossings <= (@delivered.get(key) else 0) { return }
  @delivered[key] = crossings
  ends = @plan.doorways[sent.doorway]
  for place in [ends.from, ends.to] {
    if place != @plan.outside() { @counted[place] = none }
  }
}

// Half a second passes, in which each sensor may be due for its ten-second report.
fn World.tick(edit self) {
  for doorway in 0..@totals.size {
    if (@now.ms() / 500 + 3 * doorway) % 20 == 0 { @send(doorway) }
  }

  now = @now
  for sent in @network.filter(sent => sent.arrives <= now) { @deliver(sent) }
  @network.retain(sent => sent.arrives > now)
  @now += 500ms
}

fn World.cross(edit self, doorway: Size, is_forward: Bool) {
  ends = @plan.doorways[doorway]
  (from, to) = if is_forward { (ends.from, ends.to) } else { (ends.to, ends.from) }
  if from != @plan.outside() and @people[from] == 0 { return }
  @people[from] -= 1
  @people[to] += 1
  if @happens(@conditions.misses[doorway]) { return }
  if is_forward { @totals[doorway].forward += 1 } else { @totals[doorway].backward += 1 }
  @send(doorway)
}

// Someone tries a doorway at random, and then up to four seconds pass.
fn World.wander(edit self) {
  @cross(@rng.below(@totals.size), @happens(500))
  for _ in 0..@rng.below(9) { @tick() }

  estimate = @state.house.estimate(@now)
  expect estimate.rooms.all(people => people >= 0) and estimate.rooms.sum() == estimate.total
  for room, count in @counted { expect count is none or count == estimate.rooms[room] }

  // The pending repairs are all that lies between the saved tally and what's shown.
  var replayed = copy @state.house.tally.rooms
  for repair in estimate.pending {
    if @plan.find_room(repair.from) is some(room) { replayed[room] -= repair.people }
    if @plan.find_room(repair.to) is some(room) { replayed[room] += repair.people }
  }

  expect replayed == estimate.rooms
}

// Half of the time, it's one that a pending repair has taken people from, if there is one.
fn World.choose_a_room(edit self) -> Size {
  for room, people in @shown() {
    if people < @state.house.tally.rooms[room] and @happens(500) { return room }
  }

  @rng.below(@plan.rooms.size)
}

// A guide counts a room correctly, and sees that count at once.
fn World.count_a_room(edit self) { @count(@choose_a_room(), none) }

// The guide counts one side of a doorway, and names the other, whether or not anyone came that way.
fn World.count_beside(edit self, doorway: Size) {
  ends = @plan.doorways[doorway]
  if ends.touches(@plan.outside()) { return }
  room = if @happens(500) { ends.from } else { ends.to }
  @count(room, @plan.name_of(ends.beyond(room)))
}

// The guide counts a room, and names a neighbor if all of the room's unreported crossings were to
// or from that one.
fn World.count_and_name_rightly(edit self) {
  room = @choose_a_room()

  // It may have been sent people whom its last count included, and nobody saw those leave.
  if @is_named_since.get(@plan.rooms[room].name) == true { return @count(room, none) }
  places = @plan.doorways_of(room).filter_map(doorway => {
    crossings = @totals[doorway].forward + @totals[doorway].backward
    if crossings == (@delivered.get((doorway, @runs[doorway])) else 0) { return none }
    some(@plan.doorways[doorway].beyond(room))
  })

  [place] = Set.of(places).keys()[..] else return
  if place != @plan.outside() { @count(room, @plan.name_of(place)) }
}

fn World.count(edit self, room: Size, neighbor: Text?) {
  name = copy @plan.rooms[room].name
  count = HeadCount { guide: "ann", at: @now, people: Heads(@people[room]) }
  @change(state => { _ = state.take_head_count(name, count, neighbor) })
  @counted[room] = count.people
  @is_named_since[name] = false
  if neighbor is some(other) and @is_named_since.has(other) { @is_named_since[other] = true }
  expect @shown()[room] == @people[room]
}

// Nobody moves, and every sensor's totals get through.
fn World.catch_up(edit self) {
  loss = replace(edit @conditions.loss, 0)
  for _ in 0..60 { @tick() }
  @conditions.loss = loss
}

fn World.shown(self) -> List<Int> { @state.house.estimate(@now).rooms }

// Each room, with the doorway and the direction of its shortest way out. The farthest comes first.
fn ways_out(plan: Plan) -> List<(Size, Size, Bool)> {
  var reached: List<Size> = [plan.outside()], ways = List<(Size, Size, Bool)>()
  while ways.size < plan.rooms.size {
    var farther = List<(Size, Size, Bool)>()
    for room in 0..plan.rooms.size {
      if reached.has(room) { continue }
      doorway = plan.doorways.find_where(ends => {
        ends.touches(room) and (reached.has(ends.from) or reached.has(ends.to))
      }) else continue

      farther.push((room, doorway, plan.doorways[doorway].from == room))
    }

    reached += farther.map(way => way.0)
    ways = farther + ways
  }

  ways
}

fn World.try_to_close(edit self) -> Bool {
  closing = @state.begin_closing("ann", @now)
  @catch_up()
  now = @now
  var has_closed = false
  @change(state => { has_closed = state.close(closing, now) })
  has_closed
}

fn World.go_home_and_close(edit self) {
  for (room, doorway, is_forward) in ways_out(@plan) {
    while @people[room] > 0 {
      @cross(doorway, is_forward)
      @tick()
    }
  }

  // Late totals may have someone coming in, and then the guide has to close a second time.
  if not @try_to_close() { expect @try_to_close() }
  for edit count in @counted { count = 0 }
  expect @shown() == List.filled(@plan.rooms.size, 0)
}

type Loss = Int where 0 <= it <= 1000

test "good sensors on a bad network end with every room exact, and nothing held against them" (
  seed: u32,
  loss: Loss,
  are_rooms_counted: Bool,
  do_sensors_restart: Bool,
) {
  plan = each(mansion(), plan_for(seed))
  var world = World(plan, seed, Conditions { loss, misses: List.filled(plan.doorways.size, 0) })
  for _ in 0..60 {
    world.wander()
    if are_rooms_counted and world.happens(100) { world.count_a_room() }
    if do_sensors_restart and world.happens(300) { world.restart_a_sensor(may_lose_last: false) }
  }

  world.catch_up()
  expect world.shown() == world.people[..plan.rooms.size]
  expect world.state.house.estimate(world.now).pending.is_empty()
  expect world.state.entries.all().values().all(entry => entry.repair.against is :head_count(_))

  world.go_home_and_close()
  expect world.state.house.sensors.all(sensor => sensor.miscounted() == 0)
}

test "good sensors end with every room exact, when guides name the right neighbors" (
  seed: u32,
  loss: Loss,
) {
  plan = each(mansion(), plan_for(seed))
  var world = World(plan, seed, Conditions { loss, misses: List.filled(plan.doorways.size, 0) })
  first_count = world.rng.below(40)
  for step in 0..50 {
    world.wander()
    if step < first_count { continue }
    world.count_and_name_rightly()
    if world.happens(50) { world.count_a_room() }
  }

  world.catch_up()
  expect world.shown() == world.people[..plan.rooms.size]
  expect world.state.entries.all().values().all(entry => entry.repair.against is :head_count(_))
}

test "the rules hold however bad the sensors and the network are" (
  seed: u32,
  loss: Loss,
  misses: [Loss; 10],
) {
  plan = each(mansion(), plan_for(seed))
  var world = World(plan, seed, Conditions { loss, misses: misses.map(chance => Int(chance)) })
  for _ in 0..60 {
    world.wander()
    if world.happens(50) { world.count_a_room() }
    if world.happens(100) { world.count_beside(world.rng.below(plan.doorways.size)) }
    if world.happens(50) { world.restart_a_sensor(may_lose_last: true) }
  }

  world.go_home_and_close()
}

test "a closing that every sensor reported to is a clean start, whatever is lost after it" (
  seed: u32,
  misses: [Loss; 10],
  loss: Loss,
) {
  plan = each(mansion(), plan_for(seed))
  var world = World(plan, seed, Conditions { loss: 0, misses: misses.map(chance => Int(chance)) })
  for _ in 0..30 { world.wander() }
  world.go_home_and_close()
  recorded = world.state.entries.size()

  world.conditions = Conditions { loss, misses: List.filled(plan.doorways.size, 0) }
  for _ in 0..30 { world.wander() }
  world.catch_up()
  expect world.shown() == world.people[..plan.rooms.size]
  expect world.state.entries.size() == recorded
}

test "after a week, the sensor that misses one person in five is the suspect" {
  faulty = each(0..5)
  var misses = List.filled(5, 3)
  misses[faulty] = 200
  seed = each(u32(1), 2, 3)
  var world = World(mansion(), seed, Conditions { loss: 50, misses })
  for _ in 0..7 {
    for _ in 0..500 { world.wander() }
    world.go_home_and_close()
  }

  expect trust.suspects(world.state.house.sensors) == [faulty]
  consistently_wrong =
    world.state.house.sensors.map(sensor => sensor.verdict() is :consistently_wrong)

  // In one of these weeks the back door is out by just two on four days, which its loop's
  // allowances cover. That leaves two days on which it's wrong.
  is_let_pass = (faulty, seed) == (2, 2)
  if is_let_pass { expect world.state.house.sensors[faulty].wrong_checks() == 2 }
  expect consistently_wrong == List.filled_by(5, doorway => doorway == faulty and not is_let_pass)
}

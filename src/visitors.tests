// Whole days in the mansion. Simulated visitors walk about, their sensors may miss them, and the
// network loses, repeats and delays datagrams. The server's view is compared with where they are.
import random
import server/saved_state
import ./plan { Plan }
import ./plans { mansion }
import ./readings { Reading, Report }
import ./repairs { HeadCount, Heads }
import ./state { State }
import ./trust

// Chances are in thousandths.
data Conditions { loss: Int = 0, misses: List<Int> = [0, 0, 0, 0, 0] }

data InFlight { arrives: Moment, report: Report }

type World {
  conditions: Conditions,
  rng: random.Rng,
  now: Moment = Moment.from_seconds(1000),
  people: List<Int> = [0, 0, 0, 0, 0],  // where they really are, with the outside last
  totals: List<Reading> = List.filled(5, Reading {}),
  network: List<InFlight> = [],
  state: State = State(),
}

const floor_plan: Plan = mansion()
const outside = 4

fn World.new(seed: u32, take conditions: Conditions) -> World {
  var world = World { conditions, rng: random.new(seed) }
  expect world.state.adopt(floor_plan)
  world
}

fn World.happens(edit self, chance: Int) -> Bool { @rng.below(1000) < chance }

// Changes the state as the store would, with its rules.
fn World.change(edit self, apply: fn(edit State)) {
  before = copy @state
  apply(edit @state)
  var tx = saved_state.fake_tx("", @now)
  saved_state.run_rules(before, @state, edit tx)
  expect tx.broken_rule is none
}

// A sensor sends its totals. Each copy that gets through takes up to 1.5 seconds.
fn World.send(edit self, doorway: Size) {
  @totals[doorway].sequence += 1
  report = Report { doorway: floor_plan.doorways[doorway].name, run: 1, reading: @totals[doorway] }
  for _ in 0..if @happens(100) { 2 } else { 1 } {
    if @happens(@conditions.loss) { continue }
    @network.push(InFlight { arrives: @now + 500ms * @rng.below(4), report })
  }
}

// Half a second passes, in which each sensor may be due for its ten-second report.
fn World.tick(edit self) {
  for doorway in 0..5 {
    if (@now.ms() / 500 + 3 * doorway) % 20 == 0 { @send(doorway) }
  }

  now = @now
  for sent in @network.filter(sent => sent.arrives <= now) {
    @change(state => { _ = state.hear(sent.report, now) })
  }

  @network.retain(sent => sent.arrives > now)
  @now += 500ms
}

fn World.cross(edit self, doorway: Size, is_forward: Bool) {
  ends = floor_plan.doorways[doorway]
  (from, to) = if is_forward { (ends.from, ends.to) } else { (ends.to, ends.from) }
  if from != outside and @people[from] == 0 { return }
  @people[from] -= 1
  @people[to] += 1
  if @happens(@conditions.misses[doorway]) { return }
  if is_forward { @totals[doorway].forward += 1 } else { @totals[doorway].backward += 1 }
  @send(doorway)
}

// Someone tries a doorway at random, and then up to four seconds pass.
fn World.wander(edit self) {
  @cross(@rng.below(5), @happens(500))
  for _ in 0..@rng.below(9) { @tick() }

  estimate = @state.house.estimate(@now)
  expect estimate.rooms.all(people => people >= 0) and estimate.rooms.sum() == estimate.total

  // The pending repairs are all that lies between the saved tally and what's shown.
  var replayed = copy @state.house.tally.rooms
  for repair in estimate.pending {
    if floor_plan.find_room(repair.from) is some(room) { replayed[room] -= repair.people }
    if floor_plan.find_room(repair.to) is some(room) { replayed[room] += repair.people }
  }

  expect replayed == estimate.rooms
}

// A guide counts a room correctly, and sees that count at once.
fn World.count_a_room(edit self) {
  room = @rng.below(4)
  count = HeadCount { guide: "ann", at: @now, people: Heads(@people[room]) }
  @change(state => {
    _ = state.take_head_count(floor_plan.rooms[room].name, count)
  })

  expect @shown()[room] == @people[room]
}

// Nobody moves, and every sensor's totals get through.
fn World.catch_up(edit self) {
  loss = replace(edit @conditions.loss, 0)
  for _ in 0..60 { @tick() }
  @conditions.loss = loss
}

fn World.shown(self) -> List<Int> { @state.house.estimate(@now).rooms }

fn World.go_home_and_close(edit self) {
  for (room, doorway, is_forward) in [(3, 4, false), (2, 3, false), (0, 0, false), (1, 2, true)] {
    while @people[room] > 0 {
      @cross(doorway, is_forward)
      @tick()
    }
  }

  emptied = @now
  @catch_up()
  now = @now
  @change(state => state.close("ann", emptied, now))
  expect @shown() == [0, 0, 0, 0]
}

type Loss = Int where 0 <= it <= 1000

test "good sensors on a bad network end with every room exact, and nothing held against them" (
  seed: u32,
  loss: Loss,
  are_rooms_counted: Bool,
) {
  var world = World(seed, Conditions { loss })
  for _ in 0..60 {
    world.wander()
    if are_rooms_counted and world.happens(100) { world.count_a_room() }
  }

  world.catch_up()
  expect world.shown() == world.people[..outside]
  expect world.state.house.estimate(world.now).pending.is_empty()
  expect world.state.entries.all().values().all(entry => entry.repair.against is :head_count(_))

  world.go_home_and_close()
  expect world.state.house.sensors.all(sensor => sensor.miscounted() == 0)
}

test "the rules hold however bad the sensors and the network are" (
  seed: u32,
  loss: Loss,
  misses: [Loss; 5],
) {
  var world = World(seed, Conditions { loss, misses: misses.map(chance => Int(chance)) })
  for _ in 0..60 {
    world.wander()
    if world.happens(50) { world.count_a_room() }
  }

  world.go_home_and_close()
}

test "after a week, the sensor that misses one person in five is the suspect" {
  faulty = each(0..5)
  var misses = List.filled(5, 3)
  misses[faulty] = 200
  var world = World(each(u32(1), 2, 3), Conditions { loss: 50, misses })
  for _ in 0..7 {
    for _ in 0..500 { world.wander() }
    world.go_home_and_close()
  }

  expect trust.suspects(world.state.house.sensors) == [faulty]
  consistently_wrong =
    world.state.house.sensors.map(sensor => sensor.verdict() is :consistently_wrong)
  expect consistently_wrong == List.filled_by(5, doorway => doorway == faulty)
}

// What's known about the house right now, and the rules for changing it. Nothing here waits.
import server/store
import ./doubts { Doubt, Traffic }
import ./plan { Doorway, Place, Plan }
import ./readings { Crossings }
import ./repairs { Repair }
import ./routes
import ./tally { Tally }
import ./trust { Sensor }

// What's known about a room besides its count. A shortfall is the people who have left it without
// having been seen to enter.
data RoomState { shortfall: Doubt? = none }

// The tally is the sensors' totals plus the recorded repairs. Guides are shown `estimate` instead.
pub type House {
  pub readonly plan: Plan,
  pub readonly tally: Tally,
  pub readonly sensors: List<Sensor>,
  rooms: List<RoomState>,
}
  claim @tally.rooms.size == @plan.rooms.size and @rooms.size == @plan.rooms.size
  claim @sensors.size == @plan.doorways.size

pub House is store.Row

pub fn House.new(plan: Plan) -> House {
  House {
    plan,
    tally: Tally(plan.rooms.size),
    sensors: List.filled(plan.doorways.size, Sensor()),
    rooms: List.filled(plan.rooms.size, RoomState {}),
  }
}

// ## Estimates

pub data Estimate { rooms: List<Int>, total: Int, pending: List<Repair> }

// Repairs the shortfalls that late totals may yet explain. That's worked out afresh each time, and
// never saved, so there's nothing to undo when those totals come.
pub fn House.estimate(self, now: Moment) -> Estimate {
  // **No room shows fewer than zero people, and the rooms add up to the house total.**
  claim result.rooms.size == @plan.rooms.size
  claim every people in result.rooms { people >= 0 }
  claim result.rooms.sum() == result.total

  var tally = copy @tally
  pending = @repair(edit tally, List.filled_by(@rooms.size, room => @floor(room)), now)
  Estimate { rooms: tally.rooms, total: tally.total, pending }
}

// The fewest people that a room may be shown to have.
fn House.floor(self, room: Size) -> Int {
  shortfall = @rooms[room].shortfall else return 0
  max(@tally.rooms[room] + shortfall.people, 0)
}

// Brings each room up to its floor, along the least trusted doorways.
fn House.repair(self, edit tally: Tally, floors: [Int], now: Moment) -> List<Repair> {
  require tally.rooms.size == @rooms.size, floors.size == @rooms.size
  claim tally.rooms.size == @rooms.size
  claim every room in 0..@rooms.size { tally.rooms[room] >= floors[room] }

  // The outside can give everyone who's needed.
  needed = List.filled_by(floors.size, room => max(floors[room] - tally.rooms[room], 0)).sum()
  outside_floor = tally.people_in(@plan.outside()) - needed

  costs = List.filled_by(@sensors.size, doorway => @repair_cost(doorway, now))
  repairs.of_moves(@plan, routes.fill(edit tally, @plan, floors + [outside_floor], costs))
}

// On a tie, people come from outside, since taking them from a room could hide a crowd there.
fn House.repair_cost(self, doorway: Size, now: Moment) -> routes.Cost {
  is_indoors = not @plan.doorways[doorway].touches(@plan.outside())
  2 * @sensors[doorway].trust(now) + if is_indoors { 1 } else { 0 }
}

// ## Sensors' reports

// Counts the people who are new in a report from a doorway's sensor.
pub fn House.hear(edit self, doorway: Size, crossings: Crossings, now: Moment) {
  Doorway { from, to, .. } = @plan.doorways[doorway]
  Crossings { forward, backward, follows_gap } = crossings
  @sensors[doorway].hear(now)
  @tally.move(from, to, forward - backward)
  @review(from, Traffic { doorway, entered: backward, left: forward, follows_gap }, now)
  @review(to, Traffic { doorway, entered: forward, left: backward, follows_gap }, now)
}

// Brings a place's doubts up to date with a report that the tally already includes.
fn House.review(edit self, place: Place, traffic: Traffic, now: Moment) {
  if place == @plan.outside() { return }

  edit room = @rooms[place]
  if edit room.shortfall is some(doubt) {
    _ = doubt.hear(traffic, now)
    if doubt.people == 0 { room.shortfall = none }
  }

  // A deeper shortfall starts the wait again, since more totals may have been lost meanwhile.
  missing = -@tally.rooms[place]
  if missing > (room.shortfall?.people else 0) {
    room.shortfall = Doubt(missing, @plan.doorways_of(place), now)
  }
}

// What's known about the house right now, and the rules for changing it. Nothing here waits.
part house/estimates, house/reports, house/settling, house/counts, house/lending
part house/closings, house/layouts, house/versions, proofs/house

import server/store
import ./closing
import ./doubts { Doubt, LateCrossings, Traffic }
import ./exits { RecentExits, UnseenExits }
import ./loans { Loans }
import ./open_counts { part_of, OpenCount, Share }
import ./plan { Doorway, Name, Place, Plan }
import ./readings { Crossings }
import ./repair_costs
import ./repairs { HeadCount, Repair }
import ./routes
import ./shortfalls { Shortfall }
import ./tally { Tally }
import ./trust { Sensor }
import ./witnesses { Party, Witnesses }

// What's known about a room besides its count.
data RoomState {
  shortfall: Shortfall? = none,
  recent_exits: RecentExits = RecentExits(),

  // Whether a guide has counted it since anyone last went in or out.
  is_anchored: Bool = false,

  // Whether a guide has counted it since the last closing. That may have corrected the very miss
  // that later makes another room short, so it gives nobody to a repair.
  is_protected: Bool = false,

  open_count: OpenCount? = none,
  loans: Loans? = none,
}

// The tally is the sensors' totals plus the recorded repairs. Guides are shown `estimate` instead.
pub type House {
  pub readonly plan: Plan,
  pub readonly tally: Tally,
  pub readonly sensors: List<Sensor>,
  rooms: List<RoomState>,
  witnesses: Witnesses = Witnesses(),
}
  claim @tally.rooms.size == @plan.rooms.size and @rooms.size == @plan.rooms.size
  claim @sensors.size == @plan.doorways.size

pub House is store.Row {
  version = 3
  fn upgrade(take old: HouseV2) -> House { old.upgraded() }
}

pub fn House.new(plan: Plan) -> House {
  House {
    plan,
    tally: Tally(plan.rooms.size),
    sensors: List.filled(plan.doorways.size, Sensor()),
    rooms: List.filled(plan.rooms.size, RoomState {}),
  }
}

// What a guide counted in a room, if none of its doorways has reported anyone since.
pub spec fn House.counted(self, room: Int) -> Int? {
  state = try @rooms.get(room)
  people = @exact_saved_less_lent(room)
  if state.is_anchored and state.shortfall is none and people >= 0 { people } else { none }
}

pub spec fn House.is_protected(self, room: Int) -> Bool { @rooms.get(room)?.is_protected == true }

// ## A room's people
//
// A room's *saved count* is its entry in the tally. Pending repairs will bring it the people that
// it's missing, and take those that it has lent. They may also take any that are above its minimum.

// How many people a place is short of.
fn House.missing(self, place: Place) -> Int { @rooms.get(place)?.shortfall?.people else 0 }

// How many people a room's loans come to (loans.stet).
fn House.lent(self, room: Size) -> Int { @rooms[room].loans?.people else 0 }

// What a place's saved count will be once its own pending repair is recorded.
spec fn House.saved_plus_missing(self, place: Int) -> Int {
  @tally.held(place) + (@rooms.get(place)?.shortfall?.people else 0)
}

// What a room's saved count will be once its loans are recorded. It's this that a head count sets.
pub fn House.saved_less_lent(self, room: Size) -> Int { @tally.rooms[room] - @lent(room) }

// The same for claims, in which it mustn't overflow.
spec fn House.exact_saved_less_lent(self, room: Int) -> Int {
  @tally.held(room) - (@rooms.get(room)?.loans?.people else 0)
}

// The fewest people that a room may be shown to have.
fn House.minimum(self, room: Size) -> Int {
  count = @saved_less_lent(room)
  state = @rooms[room]
  kept = if state.is_protected or state.is_anchored {
    count
  } else {
    min(@witnesses.people_in(room), count)
  }

  made_up = if state.shortfall is some(shortfall) { count + shortfall.people } else { 0 }
  max(max(kept, made_up), 0)
}

// The most that other rooms' repairs may take from a room.
fn House.available_to_repairs(self, room: Size) -> Int {
  max(@saved_less_lent(room) - @minimum(room), 0)
}

// The most that a room's head count may take from a neighbor. That keeps the people whose leaving
// made the room short, but unlike a repair, the count may take other rooms' witnesses.
fn House.available_to_count(self, neighbor: Size, room: Size) -> Int {
  state = @rooms[neighbor]
  if state.is_protected { return 0 }
  kept = min(@witnesses.people_in(neighbor), @missing(room))
  people = max(@tally.rooms[neighbor] + (state.shortfall?.people else 0), 0)
  people - part_of(people, kept)
}

// ## What changes leave alone

// Whether every room that showed just what a guide counted still does, except perhaps one.
spec fn counted_rooms_stay_exact(before: House, after: House, except: Int?) -> Bool {
  after.rooms.size == before.rooms.size and every room in 0..before.rooms.size {
    room == except or before.counted(room) is none or after.counted(room) == before.counted(room)
  }
}

// Whether just the same rooms are protected.
spec fn keeps_protection(before: House, after: House) -> Bool {
  every room in 0..before.rooms.size { after.is_protected(room) == before.is_protected(room) }
}

// Whether these repairs are all that lies between two tallies.
spec fn is_repaired(plan: Plan, before: Tally, after: Tally, made: [Repair]) -> Bool {
  every index, room in plan.rooms {
    after.held(index) == before.held(index) + repairs.gain(made, room.name)
  }
}

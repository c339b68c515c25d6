// What's known about the house right now, and the rules for changing it. Nothing here waits.
part house/counts, house/lending, house/closings, house/layouts, house/versions, proofs/house

import server/store
import ./closing
import ./doubts { Doubt, Traffic }
import ./exits { RecentExits, UnseenExits }
import ./loans { Loans }
import ./plan { Doorway, Name, Place, Plan }
import ./readings { Crossings }
import ./repairs { HeadCount, Repair }
import ./routes
import ./tally { Tally }
import ./trust { Sensor }
import ./witnesses { Party, Witnesses }

// What's known about a room besides its count.
data RoomState {
  // The people who have left it without having been seen to enter.
  shortfall: Doubt? = none,

  recent_exits: RecentExits = RecentExits(),

  // Whether a guide has counted it since anyone last went in or out.
  is_anchored: Bool = false,

  // Whether a guide has counted it since the last closing. That may have corrected the very miss
  // that later makes another room short, so it gives nobody to a repair.
  is_protected: Bool = false,

  open_count: OpenCount? = none,
  loans: Loans? = none,
}

// A head count that may include people whose crossings haven't been reported yet.
data OpenCount {
  count: HeadCount,
  doubt: Doubt,                      // Its people are the outside's part of the repair.
  shares: Map<Name, Share> = Map(),  // the part of each neighbor that a guide has named
}

// The people that it has added to its room, from all places.
fn OpenCount.added(self) -> Int {
  max(@doubt.people, 0)
    + @shares.values().sum(share => max(share.in_doubt, 0) + max(share.stranded, 0))
}

// The people that a room's head counts have brought from a neighbor, or sent there if below zero.
data Share {
  in_doubt: Int = 0,

  // Another doorway's totals have explained these, but the neighbor had to keep them, so the
  // outside stood in for it.
  stranded: Int = 0,

  // Whether the neighbor had borrowed from the room. Its repair is then as good as recorded, so
  // the people that it was sent didn't take that repair's place.
  is_borrower: Bool = false,
}

fn Share.people(self) -> Int { @in_doubt + @stranded }

// The tally is the sensors' totals plus the recorded repairs. Guides are shown `estimate` instead.
pub type House {
  pub readonly plan: Plan,
  pub readonly tally: Tally,
  pub readonly sensors: List<Sensor>,
  rooms: List<RoomState>,
  witnesses: Witnesses = Witnesses(),
}
  claim @tally.rooms.size == @plan.rooms.size and @rooms.size == @plan.rooms.size
  claim @sensors.size == @plan.doorways.size

pub House is store.Row {
  version = 3
  fn upgrade(take old: HouseV2) -> House { old.upgraded() }
}

pub fn House.new(plan: Plan) -> House {
  House {
    plan,
    tally: Tally(plan.rooms.size),
    sensors: List.filled(plan.doorways.size, Sensor()),
    rooms: List.filled(plan.rooms.size, RoomState {}),
  }
}

// What a guide counted in a room, if none of its doorways has reported anyone since.
pub spec fn House.counted(self, room: Int) -> Int? {
  state = try @rooms.get(room)
  people = @unlent(room)
  if state.is_anchored and state.shortfall is none and people >= 0 { people } else { none }
}

pub spec fn House.is_protected(self, room: Int) -> Bool { @rooms.get(room)?.is_protected == true }

// Whether every room that was as a guide counted it still is, except perhaps one.
spec fn keeps_counts(before: House, after: House, except: Int) -> Bool {
  after.rooms.size == before.rooms.size and every room in 0..before.rooms.size {
    room == except or before.counted(room) is none or after.counted(room) == before.counted(room)
  }
}

// Whether just the same rooms are protected.
spec fn keeps_protection(before: House, after: House) -> Bool {
  every room in 0..before.rooms.size { after.is_protected(room) == before.is_protected(room) }
}

// Whether a room's own head count stands as it did.
spec fn keeps_own_count(before: RoomState, after: RoomState) -> Bool {
  after.is_anchored == before.is_anchored
    and after.is_protected == before.is_protected
    and identical(after.open_count, before.open_count)
    and identical(after.loans, before.loans)
}

// Whether another room's repair has left this one as its own head count requires.
spec fn spares(before: House, after: House, room: Size) -> Bool {
  (was, state) = (before.rooms[room], after.rooms[room])
  keeps_own_count(was, state)
    and (not was.is_protected or after.tally.rooms[room] >= before.tally.rooms[room])
    and (not was.is_anchored or keeps_people(before, after, room))
}

spec fn keeps_people(before: House, after: House, room: Size) -> Bool {
  after.tally.rooms[room] == before.tally.rooms[room]
    and after.rooms[room].shortfall == before.rooms[room].shortfall
}

// Whether these repairs are all that lies between two tallies.
spec fn is_repaired(plan: Plan, before: Tally, after: Tally, made: [Repair]) -> Bool {
  every index, room in plan.rooms {
    after.held(index) == before.held(index) + repairs.gain(made, room.name)
  }
}

// ## Estimates

pub data Estimate { rooms: List<Int>, total: Int, pending: List<Repair> }

// Repairs the shortfalls that late totals may yet explain. Apart from counted rooms' loans, that's
// worked out afresh each time, so there's nothing to undo when those totals come.
pub fn House.estimate(self, now: Moment) -> Estimate {
  // **No room shows fewer than zero people, and the rooms add up to the house total.**
  claim result.rooms.size == @plan.rooms.size
  claim every people in result.rooms { people >= 0 }
  claim result.rooms.sum() == result.total

  // **A counted room shows exactly what the guide counted,** whatever is pending elsewhere.
  claim every room in 0..@rooms.size {
    if @counted(room) is some(people) { result.rooms[room] == people }
  }

  // **No pending repair lowers a room that a guide has counted since the last closing.** It shows
  // its saved count, less its loans, with whatever its own shortfall adds.
  claim every room in 0..@rooms.size {
    if @is_protected(room) {
      result.rooms[room] == max(max(@tally.rooms[room], @believed(room)) - @lent(room), 0)
    }
  }

  // The pending repairs are all that it adds to the saved counts, and each is against its doorway.
  claim every index, room in @plan.rooms {
    result.rooms[index] == @tally.rooms[index] + repairs.gain(result.pending, room.name)
  }

  claim every repair in result.pending { repair.is_against_its_doorway(@plan) }

  // While no room is short, each shows just what its sensors and the recorded repairs say.
  spec is_none_short = every room, state in @rooms {
    state.shortfall is none and state.loans is none and @tally.rooms[room] >= 0
  }

  claim if is_none_short { result.rooms == @tally.rooms }

  floors = List.filled_by(@rooms.size, room => @floor(room))
  var tally = copy @tally
  pending = @move_lent(edit tally) + @repair(edit tally, floors, now)
  Estimate { rooms: tally.rooms, total: tally.total, pending }
}

// The fewest people that a room may be shown to have.
fn House.floor(self, room: Size) -> Int {
  count = @own(room)
  state = @rooms[room]
  kept = if state.is_protected or state.is_anchored {
    count
  } else {
    min(@witnesses.people_in(room), count)
  }

  made_up = if state.shortfall is some(doubt) { count + doubt.people } else { 0 }
  max(max(kept, made_up), 0)
}

// The people that a repair may take from a room.
fn House.free(self, room: Size) -> Int { max(@own(room) - @floor(room), 0) }

// Brings each room up to its floor, along the least trusted doorways.
fn House.repair(self, edit tally: Tally, floors: [Int], now: Moment) -> List<Repair> {
  require tally.rooms.size == @rooms.size, floors.size == @rooms.size
  claim tally.rooms.size == @rooms.size
  claim every room, floor in floors {
    floor <= tally.rooms[room] <= max(floor, (old tally).rooms[room])
  }

  claim is_repaired(@plan, old tally, tally, result)
  claim every repair in result { repair.is_against_its_doorway(@plan) }
  claim if every room in 0..@rooms.size { (old tally).rooms[room] >= floors[room] } {
    tally == old tally
  }

  repairs.of_moves(@plan, @route(edit tally, floors, now))
}

// The same, but it returns how many were moved forward through each doorway.
fn House.route(self, edit tally: Tally, floors: [Int], now: Moment) -> List<Int> {
  require tally.rooms.size == @rooms.size, floors.size == @rooms.size

  // The outside can give everyone who's needed.
  needed = List.filled_by(floors.size, room => max(floors[room] - tally.rooms[room], 0)).sum()
  outside_floor = tally.people_in(@plan.outside()) - needed

  costs = List.filled_by(@sensors.size, doorway => @repair_cost(doorway, now))
  var tolls = Map<Place, routes.Cost>()
  for room in 0..@rooms.size { tolls[room] = source_weight * @caution(room) + room }
  routes.fill(edit tally, @plan, floors + [outside_floor], costs, tolls: tolls)
}

// Trust decides. A tie goes by the caution of the place that gives the people, and then by all the
// caution on the route, which meets each room at most twice. The plan's order comes last, so that
// no tie is left for a count of some other room to tip.
const route_weight = plan.max_rooms
const source_weight = (2 * 2 * plan.max_rooms + 1) * route_weight
const trust_weight = 3 * source_weight

fn House.repair_cost(self, doorway: Size, now: Moment) -> routes.Cost {
  Doorway { from, to, .. } = @plan.doorways[doorway]
  trust_weight * @sensors[doorway].trust(now) + route_weight * (@caution(from) + @caution(to))
}

// Taking people from a room could hide a crowd there, which matters most if it has a limit.
fn House.caution(self, place: Place) -> Int {
  if place == @plan.outside() { 0 } else if @plan.rooms[place].limit is none { 1 } else { 2 }
}

// ## Sensors' reports

// Counts the people who are new in a report from a doorway's sensor. Returns the repairs that this
// has made permanent, for the caller to record.
pub fn House.hear(
  edit self,
  doorway: Size,
  crossings: Crossings,
  now: Moment,
  run_number: Int = 0,
) -> List<Repair> {
  require doorway < @plan.doorways.size
  claim @plan == old @plan

  // **A report moves just its own people,** between its doorway's two places. Any other change to a
  // room is in the repairs that are returned, and there are none unless some room was in doubt.
  spec ends = (old @plan).doorways[doorway]
  claim every index, room in @plan.rooms {
    @tally.rooms[index]
      == (old @tally).rooms[index]
        + ends.gain(index, crossings.forward - crossings.backward)
        + repairs.gain(result, room.name)
  }

  claim result.is_empty()
    or (old self).is_in_doubt(ends.from)
    or (old self).is_in_doubt(ends.to)
    or not (old self).has_no_loans()
    or (old self).is_any_due()

  // **Each repair is against its own cause:** a doorway that it goes through, or the head count of
  // a room on either side of this one, or of a room with loans.
  claim every repair in result {
    repair.is_against_its_doorway(@plan)
      or (old self).is_against_open_count(repair, ends.from)
      or (old self).is_against_open_count(repair, ends.to)
      or (old self).is_against_a_lender(repair)
  }

  // The sensor's account takes just what it reported. Repairs are in no sensor's account.
  claim every index, sensor in @sensors {
    was = (old @sensors)[index]
    if index == doorway {
      sensor.net_forward == was.net_forward + crossings.forward - crossings.backward
        and sensor.crossings == was.crossings + crossings.forward + crossings.backward
        and sensor.checks == was.checks
    } else {
      sensor == was
    }
  }

  // **A head count holds** through any report, unless that has someone at one of the room's
  // doorways.
  claim every room in 0..@rooms.size {
    if not ends.touches(room) or crossings.forward + crossings.backward == 0 {
      (old self).counted(room) is none or @counted(room) == (old self).counted(room)
    }
  }

  // **No recorded repair of a shortfall lowers a room that a guide has counted since the last
  // closing.** Only late totals can, by taking back the room's own head count. `is_settling` covers
  // a room with loans.
  claim keeps_protection(old self, self)
  claim every index, room in @plan.rooms {
    if @is_protected(index) and (old @rooms)[index].loans is none {
      repairs.gain_by_doorways(result, room.name) >= 0
    }
  }

  // **Nor does taking back another room's head count.** Unless its own is waiting for this report,
  // a protected room loses no more than those who are reported to have left it.
  claim every room in 0..@rooms.size {
    left = (if ends.from == room { crossings.forward } else { 0 })
      + (if ends.to == room { crossings.backward } else { 0 })
    if @is_protected(room)
        and (old @rooms)[room].loans is none
        and (not ends.touches(room) or (old @rooms)[room].open_count is none) {
      @tally.rooms[room] >= (old @tally).rooms[room] - left
    }
  }

  Doorway { from, to, .. } = @plan.doorways[doorway]
  Crossings { forward, backward, follows_gap, .. } = crossings
  earlier_lag = @sensors[doorway].lag(now)
  @sensors[doorway].hear(crossings, now)
  lag = @sensors[doorway].lag(now)
  age = if follows_gap { earlier_lag } else { 0s }
  traffic = Traffic { doorway, entered: forward, left: backward, follows_gap, age, lag, run_number }
  lenders_showed = @lenders_floors()
  @tally.move(from, to, forward - backward)

  // A head count has already moved any witnesses among the people that it stood in for.
  moved = forward
    - backward
    - @repeated(to, traffic, now).people()
    + @repeated(from, traffic.reversed(), now).people()
  (from_missed, to_missed) = (@missing(from), @missing(to))
  var made = @review(from, to, traffic, now)
  @follow_witnesses(doorway, to, max(moved, 0), to_missed, age, now)
  @follow_witnesses(doorway, from, max(-moved, 0), from_missed, age, now)
  made += @review_loans(traffic, lenders_showed, now)
  made + @settle_all(from, to, earlier_lag, now)
}

// Whether a place was short or has been counted, and is waiting to see what late totals explain.
spec fn House.is_in_doubt(self, place: Int) -> Bool {
  @rooms.get(place) is some(room) and (room.shortfall is not none or room.open_count is not none)
}

// Whether a place has a shortfall that no late totals can explain.
spec fn House.is_due(self, place: Int) -> Bool {
  @rooms.get(place) is some(room) and room.shortfall is some(doubt) and doubt.is_settled()
}

// A place's count, with the people that its own pending repair will bring.
spec fn House.believed(self, place: Int) -> Int {
  @tally.held(place) + (@rooms.get(place)?.shortfall?.people else 0)
}

// How many people a place is short of.
fn House.missing(self, place: Place) -> Int { @rooms.get(place)?.shortfall?.people else 0 }

// Follows reported people through a doorway into a place, which was short of `was_missing` until
// then. They crossed as long ago as `age`, so they're taken to be among those who have left since.
fn House.follow_witnesses(
  edit self,
  doorway: Size,
  to: Place,
  people: Int,
  was_missing: Int,
  age: Duration,
  now: Moment,
) {
  claim identical(self, House { ..old self, witnesses: @witnesses })

  var explained = max(was_missing - @missing(to), 0)
  var followed = @move_witnesses(@plan.doorways[doorway].beyond(to), to, people, explained)
  var place = to, time = age
  while followed > 0 and place != @plan.outside() {
    (exit, group) = @rooms[place].recent_exits.first_within(time, doorway, now) else return
    next = @plan.doorways[exit].beyond(place)
    followed = @witnesses.move(place, next, min(followed, group.people - explained))
    (place, time, explained) = (next, now - group.at, 0)
  }
}

// Moves the witnesses among these people, once they've ended a place's shortfall or explained that
// much of it. Returns how many witnesses that leaves in the place.
fn House.move_witnesses(
  edit self,
  from: Place,
  to: Place,
  people: Int,
  explained: Int = 0,
) -> ignorable Int {
  claim identical(self, House { ..old self, witnesses: @witnesses })

  // Whoever comes in from outside is someone new.
  var moving = if from == @plan.outside() { 0 } else { people }

  // Those who have explained a shortfall had already gone on, to where its witnesses are.
  dismissed = if @missing(to) == 0 {
    @witnesses.dismiss(to)
  } else {
    @witnesses.dismiss(to, explained)
  }

  for party in dismissed {
    gone_on = min(moving, party.people)
    @witnesses.move(from, party.place, gone_on)
    moving -= gone_on
  }

  @witnesses.move(from, to, moving)
}

// Brings the doubts on both sides of a doorway up to date with a report that the tally already
// includes. `traffic` is as `to` sees it.
fn House.review(edit self, from: Place, to: Place, traffic: Traffic, now: Moment) -> List<Repair> {
  require @plan.doorways[traffic.doorway].from == from, @plan.doorways[traffic.doorway].to == to
  claim @plan == old @plan and @sensors == old @sensors
  claim is_repaired(@plan, old @tally, @tally, result)
  claim every repair in result {
    (old self).is_against_open_count(repair, from) or (old self).is_against_open_count(repair, to)
  }

  claim every room in @plan.rooms { repairs.gain_by_doorways(result, room.name) == 0 }
  claim if not (old self).is_in_doubt(from) and not (old self).is_in_doubt(to) {
    result.is_empty() and every room in 0..@rooms.size { @is_due(room) == (old self).is_due(room) }
  }

  // **Nobody is lost to late totals.** What was guessed for a room is taken back no further than
  // the people who are reported to have entered it. Nor is what a count next door sent to it.
  claim to == @plan.outside()
    or @believed(to)
      >= (old self).believed(to) - traffic.entered - min((old self).sent(from, to), traffic.entered)
  claim from == @plan.outside()
    or @believed(from)
      >= (old self).believed(from) - traffic.left - min((old self).sent(to, from), traffic.left)

  claim every room in 0..@rooms.size {
    if (room != from and room != to) or traffic.entered + traffic.left == 0 {
      (old self).counted(room) is none or @counted(room) == (old self).counted(room)
    }
  }

  claim keeps_protection(old self, self)
  claim every room in 0..@rooms.size {
    entered =
      (if room == to { traffic.entered } else { 0 }) + (if room == from { traffic.left } else { 0 })
    if @is_protected(room)
        and ((room != from and room != to) or (old @rooms)[room].open_count is none) {
      @tally.rooms[room] >= (old @tally).rooms[room] - entered
    }
  }

  claim every room, state in @rooms {
    was = (old @rooms)[room]
    (state.loans is none) == (was.loans is none)
      and (was.loans is none or state.open_count?.count == was.open_count?.count)
  }

  // Either head count may change both places, so the shortfalls come last.
  in_from = @tally.people_in(from) - @sent_to_borrower(to, traffic, now)
  in_to = @tally.people_in(to) - @sent_to_borrower(from, traffic.reversed(), now)
  made = @review_head_count(from, traffic.reversed(), now) + @review_head_count(to, traffic, now)
  @review_shortfall(from, traffic.reversed(), in_from - @tally.people_in(from), now)
  @review_shortfall(to, traffic, in_to - @tally.people_in(to), now)
  made
}

// Head counts have just taken back `lost` of the place's people.
fn House.review_shortfall(edit self, place: Place, traffic: Traffic, lost: Int, now: Moment) {
  claim keeps_counts(old self, self, -1)

  if place == @plan.outside() { return }
  was_missing = @missing(place)
  edit room = @rooms[place]
  room.recent_exits.add(traffic.run(), traffic.left, now)
  if edit room.shortfall is some(doubt) {
    // Whoever has explained a head count can't explain the shortfall too.
    admitted = doubt.admit(was_missing, traffic.without(part_of(traffic.entered, lost)), now)
    _ = doubt.hear(admitted, now)
    if doubt.people == 0 { room.shortfall = none }
  }

  if edit room.loans is some(loans) {
    loans.recall(loans.people - @tally.rooms[place] - (room.shortfall?.people else 0))
  }

  // A deeper shortfall starts the wait again, since more totals may have been lost meanwhile.
  missing = (room.loans?.people else 0) - @tally.rooms[place]
  newly_missing = missing - (room.shortfall?.people else 0)
  if newly_missing > 0 {
    @witnesses.add(Party { short: place, place, people: missing - was_missing })
    var unseen = room.shortfall?.unseen else UnseenExits()
    others = room.recent_exits.overtaking(traffic.run(), now)
    unseen.add(traffic.run(), min(newly_missing, traffic.left), missing, others)
    room.shortfall = Doubt(missing, @plan.doorways_of(place), now, unseen)
  }
}

// Whether a change just records these repairs against their doorways, and **lowers no protected
// room.** It may take out of one's saved count those whom it had lent, and so didn't show.
spec fn is_settling(before: House, after: House, made: [Repair]) -> Bool {
  after.plan == before.plan
    and after.sensors == before.sensors
    and keeps_counts(before, after, -1)
    and keeps_protection(before, after)
    and is_repaired(before.plan, before.tally, after.tally, made)
    and (every repair in made { repair.is_against_its_doorway(before.plan) })
    and every room, was in before.rooms {
      (not was.is_protected or after.unlent(room) >= before.unlent(room))
        and (after.rooms[room].loans is none) == (was.loans is none)
    }
}

spec fn House.is_any_due(self) -> Bool {
  any room in 0..@rooms.size { @is_due(room) }
}

// Settles the places on both sides of a doorway, and then any room whose repair may have been
// waiting for its sensor, which was behind by `lag`.
fn House.settle_all(edit self, from: Place, to: Place, lag: Duration, now: Moment) -> List<Repair> {
  claim is_settling(old self, self, result)
  claim every room in @plan.rooms {
    repairs.gain_by_doorways(result, room.name) == repairs.gain(result, room.name)
  }

  claim result.is_empty() or (old self).is_any_due()

  var made = @settle(from, now) + @settle(to, now)
  for room in 0..@rooms.size {
    invariant is_settling(old self, self, made)
    invariant (old self).is_any_due() or (made.is_empty() and identical(self, old self))

    was_waiting = @rooms[room].shortfall?.may_be_owed(lag, now) else false
    if was_waiting and room != from and room != to { made += @settle(room, now) }
  }

  made
}

// Repairs a place's shortfall for good, once no late totals can explain it or change its route.
fn House.settle(edit self, place: Place, now: Moment) -> List<Repair> {
  require place <= @rooms.size
  claim is_settling(old self, self, result)
  claim if not (old self).is_due(place) { result.is_empty() and identical(self, old self) }

  if place == @plan.outside() { return [] }
  if @rooms[place].shortfall is not some(doubt) or not doubt.is_settled() { return [] }

  // A counted room's people can't be given back afterward, so a loan waits for every sensor.
  var made = List<Repair>()
  if @borrowed(place) > 0 {
    if not @behind(doubt, now).is_empty() { return [] }
    @rooms[place].shortfall = doubt.without(@borrowed(place))
    made = @record_loans_to(place)
  }

  // Other rooms that are short stay that way, until their own sensors have reported.
  floors = List.filled_by(@rooms.size, room => {
    floor = @floor(room) + @lent(room)
    if room == place { floor } else { min(floor, @tally.rooms[room]) }
  })

  if @may_reroute(place, floors, now) { return made }

  var tally = copy @tally
  made += @repair(edit tally, floors, now)
  @tally = tally
  @rooms[place].shortfall = none
  _ = @witnesses.dismiss(place)
  made
}

// Whether late totals could change where a short room's people are taken from. That's so if a room
// whose count isn't yet certain would give some, supposing that it had enough.
fn House.may_reroute(self, short: Size, floors: [Int], now: Moment) -> Bool {
  doubt = @rooms[short].shortfall else return false

  // Late totals could end another shortfall and let its witnesses go, or take witnesses anywhere.
  behind = @behind(doubt, now)
  var unsure = copy behind
  for party in @witnesses.parties {
    if behind.has(party.short) { _ = unsure.add(party.place) }
  }

  if @witnesses.parties.any(party => party.place != @plan.outside() and behind.has(party.place)) {
    for room in 0..@rooms.size { _ = unsure.add(room) }
  }

  unsure.retain(place => place != short and @rooms.get(place)?.is_protected == false)
  if unsure.is_empty() { return false }

  var tally = copy @tally
  for room in unsure { tally.move(@plan.outside(), room, doubt.people) }
  _ = @repair(edit tally, floors, now)
  unsure.any(room => tally.rooms[room] < @tally.rooms[room] + doubt.people)
}

// The places with a sensor that may still have crossings from before a doubt. A silent one isn't
// waited for, since it may be dead.
fn House.behind(self, doubt: Doubt, now: Moment) -> Set<Place> {
  var places = Set<Place>()
  for index, sensor in @sensors {
    if not sensor.is_silent(now) and doubt.may_be_owed(sensor.lag(now), now) {
      places.extend([@plan.doorways[index].from, @plan.doorways[index].to])
    }
  }

  places
}

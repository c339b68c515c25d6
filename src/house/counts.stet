// How a head count makes its repair, and how late totals take that back.
part of house

// A room's latest head count, for as long as late totals may take back some of its repair.
pub fn House.open_count(self, room: Size) -> HeadCount? { @rooms[room].open_count?.count }

// Whether that count, or an earlier one whose late totals it waits for, named this neighbor.
pub fn House.has_named(self, room: Size, neighbor: Name) -> Bool {
  @rooms[room].open_count is some(open) and open.shares.has(neighbor)
}

// Whether nothing can take back any more of this count of the room. Withdrawing a loan could.
fn RoomState.is_done_with(self, open: OpenCount) -> Bool {
  open.doubt.is_settled() and @loans is none
}

spec fn House.is_against_open_count(self, repair: Repair, place: Int) -> Bool {
  @rooms.get(place) is some(room)
    and room.open_count is some(open)
    and repair.is_against_count(open.count, @plan, place)
}

// ## Making a count's repair

// Takes a guide's head count, as if any pending repair that has taken people from its room had been
// recorded first. Returns the repairs, if any, for the caller to record.
pub fn House.count(
  edit self,
  room: Size,
  count: HeadCount,
  neighbor: Size? = none,
) -> List<Repair> {
  require room < @plan.rooms.size
  proved require if neighbor is some(other) {
    other < @plan.rooms.size and @plan.are_neighbors(room, other)
  }

  claim @plan == old @plan and @sensors == old @sensors
  claim is_repaired(@plan, old @tally, @tally, result)
  claim @counted(room) == count.people and counted_rooms_stay_exact(old self, self, except: room)
  claim every other in 0..@rooms.size {
    @is_protected(other) == (other == room or (old self).is_protected(other))
  }

  // It lowers no other protected room's saved count, except by ending that room's loans.
  claim every other, was in old @rooms {
    other == room
      or not was.is_protected
      or was.loans is not none
      or @tally.rooms[other] >= (old @tally).rooms[other]
  }

  // Each repair is against this count, or the one that a room with loans has open.
  claim every repair in result {
    repair.is_against_count(count, @plan, room)
      or (old self).is_against_open_count(repair, room)
      or (old self).is_against_a_lender(repair)
  }

  claim if (old self).has_no_loans() and @has_no_loans() {
    takes_difference(old self, self, room, neighbor, 0)
  }

  spare = @available_to_repairs(room)
  name = neighbor.map(other => @plan.name_of(other))
  if spare > 0 { @lend(Map.of_pairs([(room, spare)]), count.at, name) }
  if edit @rooms[room].loans is some(loans) { loans.forget_gone() }

  // The neighbor doesn't replace what the room had borrowed, or give a lender more than it shows.
  var from_outside = @borrowed(room)
  if neighbor is some(other) and @lent(room) > 0 {
    shown = @estimate(count.at).rooms[other]
    from_outside = max(from_outside, count.people - @saved_less_lent(room) - shown)
  }

  var made = @write_off_loans_to(room)
  made += @anchor(room, count, [], neighbor, from_outside)
  made + @trim_loans()
}

// Whether the difference that a count made to a room, less `from_outside`, came from the neighbor
// as far as it could, and changed no other room.
spec fn takes_difference(
  before: House,
  after: House,
  room: Size,
  neighbor: Size?,
  from_outside: Int,
) -> Bool {
  keeps_others = every other in 0..before.rooms.size {
    other == room or other == neighbor or after.tally.rooms[other] == before.tally.rooms[other]
  }

  named = neighbor else return keeps_others
  wanted = after.tally.rooms[room] - before.tally.rooms[room] - from_outside
  given = before.tally.rooms[named] - after.tally.rooms[named]

  // **A neighbor gives or takes no more than the difference,** and gives nobody whom it hasn't got.
  // If it's protected, it gives nobody at all.
  is_within = min(wanted, 0) <= given <= max(min(wanted, before.saved_plus_missing(named)), 0)
    and (given <= 0 or not before.is_protected(named))

  // **It covers all of the difference,** if nothing stands in its way.
  is_covered = given == wanted or not before.can_cover(named, room, wanted)
  keeps_others and is_within and is_covered
}

// Whether a neighbor is free to give a room this many people, or to take them if it's below zero.
spec fn House.can_cover(self, neighbor: Size, room: Size, people: Int) -> Bool {
  (own, other) = (@rooms[room], @rooms[neighbor])
  is_stranded = own.open_count is some(open)
    and open.shares.get(@plan.rooms[neighbor].name) is some(share)
    and share.stranded != 0
  can_give = not other.is_protected
    and people
      <= @saved_plus_missing(neighbor)
        - if own.shortfall is none { 0 } else { max(@witnesses.people_in(neighbor), 0) }
  not other.is_anchored and not is_stranded and (people <= 0 or can_give)
}

// Sets a room to what a guide counted there. It waits for late totals from its doorways, except
// those in `caught_up`. Returns the repairs, if any, for the caller to record.
//
// The difference comes from the neighbor that the guide named, as far as it can. The rest comes
// from outside, since a wrong guess at another room could hide a crowd there. So do the first
// `from_outside` people.
fn House.anchor(
  edit self,
  room: Size,
  count: HeadCount,
  caught_up: [Size] = [],
  neighbor: Size? = none,
  from_outside: Int = 0,
) -> List<Repair> {
  require room < @plan.rooms.size
  proved require if neighbor is some(other) {
    other < @plan.rooms.size and @plan.are_neighbors(room, other)
  }

  // **Head counts.** A head count sets its own room's count. It's in no sensor's account.
  claim @plan == old @plan and @sensors == old @sensors
  claim @counted(room) == count.people and counted_rooms_stay_exact(old self, self, except: room)
  claim @is_protected(room)
  claim takes_difference(old self, self, room, neighbor, from_outside)

  // The difference is returned, as repairs against this count.
  claim is_repaired(@plan, old @tally, @tally, result)
  claim every repair in result { repair.is_against_count(count, @plan, room) }
  claim every repair in result {
    repair.joins(@plan.rooms[room].name, plan.outside_name)
      or (neighbor is some(other) and repair.joins(@plan.rooms[room].name, @plan.rooms[other].name))
  }

  claim @open_count(room) == count
  claim every index, other in @rooms { identical(other.loans, (old @rooms)[index].loans) }
  claim every index, other in @rooms {
    was = (old @rooms)[index]
    index == room
      or (other.is_protected == was.is_protected
        and other.is_anchored == was.is_anchored
        and other.open_count?.count == was.open_count?.count
        and other.open_count?.doubt == was.open_count?.doubt
        and (other.open_count?.from_outside == was.open_count?.from_outside
          or (old self).has_named(index, @plan.rooms[room].name))
        and (index == neighbor or other.shortfall == was.shortfall))
  }

  difference = count.people - @saved_less_lent(room) - from_outside
  var made = List<Repair>(), already_there = 0
  var shares = @rooms[room].open_count?.shares else Map()
  if neighbor is some(other) {
    // People who are stranded there mustn't be sent again.
    edit share = shares.get_or_insert(@plan.rooms[other].name, Share {})
    already_there = part_of(share.stranded, difference)
    is_borrower = @has_lent(room, other)
    was_free = @available_to_repairs(other)
    given = @bring(other, room, difference - already_there, is_borrower)
    @keep_from_borrower(room, other, @available_to_repairs(other) - was_free)
    share = Share {
      in_doubt: share.in_doubt + given + already_there,
      stranded: share.stranded - already_there,
      is_borrower: share.is_borrower or is_borrower,
    }

    @rooms[other].recent_exits.add(none, max(given, 0), count.at)
    made = repairs.of_head_count(@plan, other, room, given, count)
  }

  rest = count.people - @saved_less_lent(room)
  made += @move_for(count, @plan.outside(), room, rest)

  // Totals that an earlier count was waiting for are late for this one too.
  earlier = if @rooms[room].open_count is some(open) and not @rooms[room].is_done_with(open) {
    open.from_outside
  } else {
    0
  }

  in_doubt = rest - already_there + earlier - @end_shares_of(room)
  awaited = @plan.doorways_of(room).filter(doorway => not caught_up.has(doorway))
  var unseen = @rooms[room].open_count?.doubt.unseen else UnseenExits()
  if @rooms[room].shortfall is some(shortfall) { unseen.add_all(shortfall.doubt.unseen) }
  doubt = Doubt(awaited, count.at, unseen)
  open_count = OpenCount { count, doubt, from_outside: in_doubt, shares }
  edit state = @rooms[room]
  state = RoomState { ..state, shortfall: none, is_anchored: true, is_protected: true, open_count }
  _ = @witnesses.dismiss(room)
  @witnesses.move(room, @plan.outside(), @witnesses.people_in(room) - count.people)
  made
}

// Stops other rooms' late totals from changing a room that has just been counted. Returns the
// people that it had given to their counts, whom its own count now has to wait for.
fn House.end_shares_of(edit self, room: Size) -> Int {
  claim @plan == old @plan and @tally == old @tally and @sensors == old @sensors
  claim every index, other in @rooms {
    was = (old @rooms)[index]
    identical(other, RoomState { ..was, open_count: other.open_count })
      and other.open_count?.count == was.open_count?.count
      and other.open_count?.doubt == was.open_count?.doubt
      and (other.open_count?.from_outside == was.open_count?.from_outside
        or (old self).has_named(index, @plan.rooms[room].name))
  }

  name = @plan.rooms[room].name
  var given = 0
  for edit other in @rooms {
    edit open = other.open_count else continue
    share = open.shares.swap_remove(name) else continue
    open.from_outside += share.in_doubt
    given += share.people()
  }

  given
}

// ## Taking it back

// Takes back as much of a head count's repair as these late totals would count a second time.
fn House.review_head_count(edit self, room: Place, traffic: Traffic, now: Moment) -> List<Repair> {
  require @plan.doorways[traffic.doorway].touches(room)
  claim @plan == old @plan and @sensors == old @sensors
  claim is_repaired(@plan, old @tally, @tally, result)
  claim every repair in result { (old self).is_against_open_count(repair, room) }
  claim if (old @rooms).get(room)?.open_count is none { result.is_empty() and @tally == old @tally }

  spec far_side = (old @plan).doorways[traffic.doorway].beyond(room)
  spec is_idle = traffic.entered + traffic.left == 0
  claim every index, state in @rooms {
    was = (old @rooms)[index]
    lost = (old @tally).rooms[index] - @tally.rooms[index]
    if index == room {
      state.is_protected == was.is_protected
        and state.shortfall == was.shortfall
        and (state.loans is none) == (was.loans is none)
        and (was.loans is none or state.open_count?.count == was.open_count?.count)
        and lost <= traffic.entered
        and (not is_idle
          or (lost == 0
            and @lent(room) == (old self).lent(room)
            and state.is_anchored == was.is_anchored))
    } else if index == far_side {
      has_same_count_records(was, state)
        and state.shortfall == was.shortfall
        and lost <= min((old self).sent(room, index), traffic.left)
        and (not is_idle or lost == 0)
    } else {
      is_unharmed_by_other_count(old self, self, index)
    }
  }

  if room == @plan.outside() { return [] }
  if traffic.entered > 0 or traffic.left > 0 { @rooms[room].is_anchored = false }
  var open = @rooms[room].open_count else return []
  var late = open.doubt.hear(open.added(), traffic, now)
  left_earlier = late.left
  had = @tally.rooms[room]

  // The neighbor on the other side has been given this report too, so its share comes first.
  beyond = @plan.doorways[traffic.doorway].beyond(room)
  repeated = @repeated(room, traffic, now)
  var made = @move_for(open.count, beyond, room, -repeated.people())
  if edit open.shares.get(@plan.name_of(beyond)) is some(share) {
    share.in_doubt -= late.explain(repeated.in_doubt)
    share.stranded -= repeated.stranded
  }

  // So do the people that it has lent that way.
  repaid = if edit @rooms[room].loans is some(loans) {
    loans.repay(late.left, beyond, traffic.age, now)
  } else {
    0
  }

  // The outside's part comes next, and then those of the other neighbors.
  late.left -= repaid
  explained = late.explain(open.from_outside)
  open.from_outside -= explained
  made += @move_for(open.count, @plan.outside(), room, repeated.stranded - explained)
  made += @review_other_shares(room, beyond, edit open, late)
  if edit @rooms[room].loans is some(loans) {
    loans.add_maybe_gone(left_earlier - repaid + had - @tally.rooms[room])
  }

  @rooms[room].open_count = if @rooms[room].is_done_with(open) { none } else { open }
  made
}

// The people that a place's open count has sent to a neighbor.
spec fn House.sent(self, place: Int, neighbor: Int) -> Int {
  open = @rooms.get(place)?.open_count else return 0
  other = @plan.rooms.get(neighbor) else return 0
  share = open.shares.get(other.name) else return 0
  max(-share.in_doubt, 0) + max(-share.stranded, 0)
}

// The people in this report whom a place's head count has already moved to or from the doorway's
// other side.
fn House.repeated(self, place: Place, traffic: Traffic, now: Moment) -> Share {
  open = @rooms.get(place)?.open_count else return Share {}
  beyond = @plan.rooms.get(@plan.doorways[traffic.doorway].beyond(place)) else return Share {}
  share = open.shares.get(beyond.name) else return Share {}
  share.repeated_by(open.doubt.late_crossings(open.added(), traffic, now))
}

// Those of them that it sent to a room that had borrowed from it. They didn't reduce that room's
// shortfall then, so they may still explain it.
fn House.sent_to_borrower(self, place: Place, traffic: Traffic, now: Moment) -> Int {
  repeated = @repeated(place, traffic, now)
  if repeated.is_borrower { max(-repeated.people(), 0) } else { 0 }
}

// Takes back what these late totals explain of the shares of neighbors other than `beyond`.
fn House.review_other_shares(
  edit self,
  room: Size,
  beyond: Place,
  edit open: OpenCount,
  late: LateCrossings,
) -> List<Repair> {
  require room < @rooms.size, beyond <= @rooms.size, beyond != room
  claim @plan == old @plan and @sensors == old @sensors
  claim is_repaired(@plan, old @tally, @tally, result)
  claim every repair in result { repair.is_against_count(open.count, @plan, room) }
  claim -late.left <= (old @tally).rooms[room] - @tally.rooms[room] <= late.entered
  claim only_trades_people_with(old self, self, room)
  claim beyond == @plan.outside() or has_same_people(old self, self, beyond)

  var made = List<Repair>(), unused = late
  for name, share in copy open.shares {
    invariant @tally.held(room) - unused.entered + unused.left
      == (old @tally).held(room) - late.entered + late.left

    if name == @plan.name_of(beyond) { continue }
    due = unused.explain(share.in_doubt)
    (undone, kept) = @undo_share(open.count, room, name, due)
    made += undone
    open.shares[name] = Share {
      ..share,
      in_doubt: share.in_doubt - due,
      stranded: share.stranded + kept,
    }
  }

  made
}

// Sends people back from a counted room to a neighbor, or fetches them if `people` is below zero.
// Returns the repairs, and how many of the people the outside had to stand in for.
fn House.undo_share(
  edit self,
  count: HeadCount,
  room: Size,
  name: Name,
  people: Int,
) -> (List<Repair>, Int) {
  require room < @rooms.size
  claim @plan == old @plan and @sensors == old @sensors
  claim is_repaired(@plan, old @tally, @tally, result.0)
  claim every repair in result.0 { repair.is_against_count(count, @plan, room) }
  claim @tally.rooms[room] == (old @tally).rooms[room] - people
  claim only_trades_people_with(old self, self, room)
  claim every index, other in @plan.rooms {
    index == room or other.name == name or has_same_people(old self, self, index)
  }

  // The layout may have changed since it was named.
  if @plan.find_room(name) is some(neighbor) and @plan.are_neighbors(room, neighbor) {
    brought = @bring(neighbor, room, -people)
    made = repairs.of_head_count(@plan, neighbor, room, brought, count)
    return (made + @move_for(count, @plan.outside(), room, -people - brought), people + brought)
  }

  (@move_for(count, @plan.outside(), room, -people), people)
}

// ## Moving people for a count

// Whether a change only moves people to or from this room, and harms no other.
spec fn only_trades_people_with(before: House, after: House, room: Size) -> Bool {
  after.rooms.size == before.rooms.size and every index, was in before.rooms {
    if index == room {
      has_same_count_records(was, after.rooms[index])
        and after.rooms[index].shortfall == was.shortfall
    } else {
      is_unharmed_by_other_count(before, after, index)
    }
  }
}

// Whether a room has lost nobody if it's protected, and gained nobody either if it's anchored.
spec fn is_unharmed_by_other_count(before: House, after: House, room: Size) -> Bool {
  (was, state) = (before.rooms[room], after.rooms[room])
  has_same_count_records(was, state)
    and (not was.is_protected or after.tally.rooms[room] >= before.tally.rooms[room])
    and (not was.is_anchored or has_same_people(before, after, room))
}

// Whether all that a head count notes about a room is the same, whatever its people have done.
spec fn has_same_count_records(before: RoomState, after: RoomState) -> Bool {
  after.is_anchored == before.is_anchored
    and after.is_protected == before.is_protected
    and identical(after.open_count, before.open_count)
    and identical(after.loans, before.loans)
}

spec fn has_same_people(before: House, after: House, room: Size) -> Bool {
  after.tally.rooms[room] == before.tally.rooms[room]
    and after.rooms[room].shortfall == before.rooms[room].shortfall
}

// Moves people to a counted room, or from it if `people` is below zero, and returns that repair.
fn House.move_for(
  edit self,
  count: HeadCount,
  from: Place,
  room: Size,
  people: Int,
) -> List<Repair> {
  @tally.move(from, room, people)
  repairs.of_head_count(@plan, from, room, people, count)
}

// Brings people to a counted room from its neighbor, or sends them there if `wanted` is below zero,
// as far as the neighbor allows. Returns how many it brought.
//
// If the neighbor is short, those that it's sent are the people whom it wasn't seen to get,
// unless it has borrowed from this room.
fn House.bring(
  edit self,
  neighbor: Size,
  room: Size,
  wanted: Int,
  is_borrower: Bool = false,
) -> Int {
  require neighbor < @rooms.size, room < @rooms.size, neighbor != room
  claim @plan == old @plan and @sensors == old @sensors and @tally.total == (old @tally).total
  claim min(wanted, 0) <= result <= max(min(wanted, (old self).saved_plus_missing(neighbor)), 0)
  claim if (old self).can_cover(neighbor, room, wanted) { result == wanted }
  claim @tally.rooms[room] == (old @tally).rooms[room] + result
  claim @tally.rooms[neighbor] == (old @tally).rooms[neighbor] - result
  claim only_trades_people_with(old self, self, room)
  claim every index in 0..@rooms.size {
    index == room or index == neighbor or has_same_people(old self, self, index)
  }

  if @rooms[neighbor].is_anchored { return 0 }
  people = min(wanted, @available_to_count(neighbor, room))
  @tally.move(neighbor, room, people)
  if people >= 0 {
    @move_witnesses(neighbor, room, people)
  } else {
    if not is_borrower {
      @rooms[neighbor].shortfall = @rooms[neighbor].shortfall?.without(-people)
    }

    @move_witnesses(room, neighbor, -people)
  }

  people
}

// As many of `people` as a share covers, which is none if they go the other way.
fn part_of(share: Int, people: Int) -> Int { people.clamp(min(share, 0), max(share, 0)) }

// How a head count makes its repair, and how late totals take that back.
part of house

// A room's latest head count, for as long as late totals may take back some of its repair.
pub fn House.open_count(self, room: Size) -> HeadCount? { @rooms[room].open_count?.count }

// Whether that count, or an earlier one whose late totals it waits for, named this neighbor.
pub fn House.has_named(self, room: Size, neighbor: Name) -> Bool {
  @rooms[room].open_count is some(open) and open.shares.has(neighbor)
}

// Whether nothing can take back any more of this count of the room. Withdrawing a loan could.
fn RoomState.is_done_with(self, open: OpenCount) -> Bool {
  open.doubt.is_settled() and @loans is none
}

spec fn House.is_against_open_count(self, repair: Repair, place: Int) -> Bool {
  @rooms.get(place) is some(room)
    and room.open_count is some(open)
    and repair.is_against_count(open.count, @plan, place)
}

// ## Making a count's repair

// Takes a guide's head count, as if any pending repair that has taken people from its room had been
// recorded first. Returns the repairs, if any, for the caller to record.
pub fn House.count(
  edit self,
  room: Size,
  count: HeadCount,
  neighbor: Size? = none,
) -> List<Repair> {
  require room < @plan.rooms.size
  proved require if neighbor is some(other) {
    other < @plan.rooms.size and @plan.are_neighbors(room, other)
  }

  claim @plan == old @plan and @sensors == old @sensors
  claim is_repaired(@plan, old @tally, @tally, result)
  claim @counted(room) == count.people and counted_rooms_stay_exact(old self, self, except: room)
  claim every other in 0..@rooms.size {
    @is_protected(other) == (other == room or (old self).is_protected(other))
  }

  // It lowers no other protected room's saved count, except by ending that room's loans.
  claim every other, was in old @rooms {
    other == room
      or not was.is_protected
      or was.loans is not none
      or @tally.rooms[other] >= (old @tally).rooms[other]
  }

  // Each repair is against this count, or the one that a room with loans has open.
  claim every repair in result {
    repair.is_against_count(count, @plan, room)
      or (old self).is_against_open_count(repair, room)
      or (old self).is_against_a_lender(repair)
  }

  claim if (old self).has_no_loans() and @has_no_loans() {
    takes_difference(old self, self, room, neighbor, 0)
  }

  @lend_for_count(room, neighbor, count.at)
  reserved = @reserved_for_outside(room, count, neighbor)
  var made = @withdraw_loans_to(room)
  made += @repair_and_protect(room, count, neighbor, reserved)
  made + @withdraw_unneeded_loans()
}

// Brings a room to a guide's count. The difference comes from the neighbor that the guide named, as
// far as it can, apart from the people who are `reserved` for the outside to give.
fn House.repair_and_protect(
  edit self,
  room: Size,
  count: HeadCount,
  neighbor: Size?,
  reserved: Int,
) -> List<Repair> {
  require room < @plan.rooms.size
  proved require if neighbor is some(other) {
    other < @plan.rooms.size and @plan.are_neighbors(room, other)
  }

  // **Head counts.** A head count sets its own room's count. It's in no sensor's account.
  claim @plan == old @plan and @sensors == old @sensors
  claim @counted(room) == count.people and counted_rooms_stay_exact(old self, self, except: room)
  claim @is_protected(room)
  claim takes_difference(old self, self, room, neighbor, reserved)

  // The difference is returned, as repairs against this count.
  claim is_repaired(@plan, old @tally, @tally, result)
  claim every repair in result { repair.is_against_count(count, @plan, room) }
  claim every repair in result {
    repair.joins(@plan.rooms[room].name, plan.outside_name)
      or (neighbor is some(other) and repair.joins(@plan.rooms[room].name, @plan.rooms[other].name))
  }

  claim @open_count(room) == count
  claim every index, other in @rooms { identical(other.loans, (old @rooms)[index].loans) }
  claim every index, other in @rooms {
    was = (old @rooms)[index]
    index == room
      or (other.is_protected == was.is_protected
        and other.is_anchored == was.is_anchored
        and other.open_count?.count == was.open_count?.count
        and other.open_count?.doubt == was.open_count?.doubt
        and (other.open_count?.from_outside == was.open_count?.from_outside
          or (old self).has_named(index, @plan.rooms[room].name))
        and (index == neighbor or other.shortfall == was.shortfall))
  }

  var open = @rooms[room].next_count(count, @plan.doorways_of(room)), made = List<Repair>()
  if neighbor is some(other) {
    made = @bring_share(edit open, other, room, count.people - @saved_less_lent(room) - reserved)
  }

  made += @anchor(room, open)
  @rooms[room].is_protected = true
  made
}

// Whether the difference that a count made to a room, less those `reserved`, came from the neighbor
// as far as it could, and changed no other room.
spec fn takes_difference(
  before: House,
  after: House,
  room: Size,
  neighbor: Size?,
  reserved: Int,
) -> Bool {
  keeps_others = every other in 0..before.rooms.size {
    other == room or other == neighbor or after.tally.rooms[other] == before.tally.rooms[other]
  }

  named = neighbor else return keeps_others
  wanted = after.tally.rooms[room] - before.tally.rooms[room] - reserved
  given = before.tally.rooms[named] - after.tally.rooms[named]

  // **A neighbor gives or takes no more than the difference,** and gives nobody whom it hasn't got.
  // If it's protected, it gives nobody at all.
  is_within = min(wanted, 0) <= given <= max(min(wanted, before.saved_plus_missing(named)), 0)
    and (given <= 0 or not before.is_protected(named))

  // **It covers all of the difference,** if nothing stands in its way.
  is_covered = given == wanted or not before.can_cover(named, room, wanted)
  keeps_others and is_within and is_covered
}

// Whether a neighbor is free to give a room this many people, or to take them if it's below zero.
spec fn House.can_cover(self, neighbor: Size, room: Size, people: Int) -> Bool {
  (own, other) = (@rooms[room], @rooms[neighbor])
  is_stranded = own.open_count is some(open)
    and open.shares.get(@plan.rooms[neighbor].name) is some(share)
    and share.stranded != 0
  can_give = not other.is_protected
    and people
      <= @saved_plus_missing(neighbor)
        - if own.shortfall is none { 0 } else { max(@witnesses.people_in(neighbor), 0) }
  not other.is_anchored and not is_stranded and (people <= 0 or can_give)
}

// Opens a count that waits for these doorways. Totals that an earlier count was waiting for are
// late for this one too, so it takes over that one's repair.
fn RoomState.next_count(self, count: HeadCount, take awaited: List<Size>) -> OpenCount {
  var unseen = @open_count?.doubt.unseen else UnseenExits()
  if @shortfall is some(shortfall) { unseen.add_all(shortfall.doubt.unseen) }
  doubt = Doubt(awaited, count.at, unseen)
  earlier = @open_count else return OpenCount { count, doubt }
  from_outside = if @is_done_with(earlier) { 0 } else { earlier.from_outside }
  OpenCount { count, doubt, from_outside, shares: earlier.shares }
}

// Has a neighbor cover what it can of a count's `difference`, and adds that to its share.
fn House.bring_share(
  edit self,
  edit open: OpenCount,
  neighbor: Size,
  room: Size,
  difference: Int,
) -> List<Repair> {
  name = @plan.name_of(neighbor)
  wanted = difference - open.reuse_stranded(name, difference)
  is_borrower = @has_lent(room, neighbor)
  was_available = @available_to_repairs(neighbor)
  given = @bring(neighbor, room, wanted, is_borrower)
  open.shares.get_or_insert(name, Share {}).add(given, is_borrower)
  @keep_from_borrower(room, neighbor, @available_to_repairs(neighbor) - was_available)
  @rooms[neighbor].recent_exits.add(none, max(given, 0), open.count.at)
  repairs.of_head_count(@plan, neighbor, room, given, open.count)
}

// Sets a room to its count, which may be a guide's or a closing's, in place of any shortfall. The
// difference comes from outside, since a wrong guess at another room could hide a crowd there.
fn House.anchor(edit self, room: Size, take open: OpenCount) -> List<Repair> {
  require room < @rooms.size
  claim @counted(room) == (old open).count.people and @open_count(room) == (old open).count
  claim counted_rooms_stay_exact(old self, self, except: room) and keeps_protection(old self, self)

  people = open.count.people
  made = @bring_from_outside(edit open, room, people - @saved_less_lent(room))
  open.from_outside -= @end_shares_of(room)
  edit state = @rooms[room]
  state = RoomState { ..state, shortfall: none, is_anchored: true, open_count: open }
  _ = @witnesses.dismiss(room)
  @witnesses.move(room, @plan.outside(), @witnesses.people_in(room) - people)
  made
}

// Stops other rooms' late totals from changing a room that has just been counted. Returns the
// people that it had given to their counts, whom its own count now has to wait for.
fn House.end_shares_of(edit self, room: Size) -> Int {
  claim @plan == old @plan and @tally == old @tally and @sensors == old @sensors
  claim every index, other in @rooms {
    was = (old @rooms)[index]
    identical(other, RoomState { ..was, open_count: other.open_count })
      and other.open_count?.count == was.open_count?.count
      and other.open_count?.doubt == was.open_count?.doubt
      and (other.open_count?.from_outside == was.open_count?.from_outside
        or (old self).has_named(index, @plan.rooms[room].name))
  }

  name = @plan.rooms[room].name
  var given = 0
  for edit other in @rooms {
    edit open = other.open_count else continue
    share = open.shares.swap_remove(name) else continue
    open.from_outside += share.in_doubt
    given += share.people()
  }

  given
}

// ## Taking it back

// Takes back as much of a head count's repair as these late totals would count a second time.
fn House.take_back_count(edit self, room: Place, traffic: Traffic, now: Moment) -> List<Repair> {
  require @plan.doorways[traffic.doorway].touches(room)
  claim @plan == old @plan and @sensors == old @sensors
  claim is_repaired(@plan, old @tally, @tally, result)
  claim every repair in result { (old self).is_against_open_count(repair, room) }
  claim if (old @rooms).get(room)?.open_count is none { result.is_empty() and @tally == old @tally }

  spec far_side = (old @plan).doorways[traffic.doorway].beyond(room)
  spec is_idle = traffic.entered + traffic.left == 0
  claim every index, state in @rooms {
    was = (old @rooms)[index]
    lost = (old @tally).rooms[index] - @tally.rooms[index]
    if index == room {
      state.is_protected == was.is_protected
        and state.shortfall == was.shortfall
        and (state.loans is none) == (was.loans is none)
        and (was.loans is none or state.open_count?.count == was.open_count?.count)
        and lost <= traffic.entered
        and (not is_idle
          or (lost == 0
            and @lent(room) == (old self).lent(room)
            and state.is_anchored == was.is_anchored))
    } else if index == far_side {
      has_same_count_records(was, state)
        and state.shortfall == was.shortfall
        and lost <= min((old self).sent(room, index), traffic.left)
        and (not is_idle or lost == 0)
    } else {
      is_unharmed_by_other_count(old self, self, index)
    }
  }

  if room == @plan.outside() { return [] }
  if traffic.entered > 0 or traffic.left > 0 { @rooms[room].is_anchored = false }
  var open = @rooms[room].open_count else return []
  late = open.doubt.hear(open.added(), traffic, now)
  var unused = copy late

  // The neighbor on the other side has been given this report too, so its share comes first, and
  // then the people who were lent that way.
  beyond = @plan.doorways[traffic.doorway].beyond(room)
  repeated = open.take_back_repeated(@plan.name_of(beyond), edit unused)
  var made = @move_for(open.count, beyond, room, -repeated.people())
  if edit @rooms[room].loans is some(loans) {
    loans.withdraw_reported(edit unused, beyond, traffic.age, now)
  }

  // The outside's part comes next, and then those of the other neighbors.
  explained = open.take_back_outside_part(edit unused)
  made += @move_for(open.count, @plan.outside(), room, repeated.stranded - explained)
  made += @take_back_other_shares(edit open, room, beyond, edit unused)

  if edit @rooms[room].loans is some(loans) { loans.add_unmatched_exits(late, unused) }
  @rooms[room].open_count = if @rooms[room].is_done_with(open) { none } else { open }
  made
}

// The people that a place's open count has sent to a neighbor.
spec fn House.sent(self, place: Int, neighbor: Int) -> Int {
  open = @rooms.get(place)?.open_count else return 0
  other = @plan.rooms.get(neighbor) else return 0
  share = open.shares.get(other.name) else return 0
  max(-share.in_doubt, 0) + max(-share.stranded, 0)
}

// The people in this report whom a place's head count has already moved to or from the doorway's
// other side.
fn House.repeated(self, place: Place, traffic: Traffic, now: Moment) -> Share {
  open = @rooms.get(place)?.open_count else return Share {}
  beyond = @plan.rooms.get(@plan.doorways[traffic.doorway].beyond(place)) else return Share {}
  share = open.shares.get(beyond.name) else return Share {}
  share.repeated_by(open.doubt.late_crossings(open.added(), traffic, now))
}

// Those of them that it sent to a room that had borrowed from it. They didn't reduce that room's
// shortfall then, so they may still explain it.
fn House.sent_to_borrower(self, place: Place, traffic: Traffic, now: Moment) -> Int {
  repeated = @repeated(place, traffic, now)
  if repeated.is_borrower { max(-repeated.people(), 0) } else { 0 }
}

// Takes back what late crossings explain of the shares of neighbors other than `beyond`.
fn House.take_back_other_shares(
  edit self,
  edit open: OpenCount,
  room: Size,
  beyond: Place,
  edit late: LateCrossings,
) -> List<Repair> {
  require room < @rooms.size, beyond <= @rooms.size, beyond != room
  claim @plan == old @plan and @sensors == old @sensors
  claim is_repaired(@plan, old @tally, @tally, result)
  claim every repair in result { repair.is_against_count(open.count, @plan, room) }
  claim -(old late).left <= (old @tally).rooms[room] - @tally.rooms[room] <= (old late).entered
  claim only_trades_people_with(old self, self, room)
  claim beyond == @plan.outside() or has_same_people(old self, self, beyond)

  var made = List<Repair>()
  for name, share in copy open.shares {
    invariant @tally.held(room) - late.entered + late.left
      == (old @tally).held(room) - (old late).entered + (old late).left

    if name == @plan.name_of(beyond) { continue }
    made += @take_back_share(edit open, room, name, late.explain(share.in_doubt))
  }

  made
}

// Takes back this much of a neighbor's share. Any that it can't return or receive are stranded.
fn House.take_back_share(
  edit self,
  edit open: OpenCount,
  room: Size,
  name: Name,
  people: Int,
) -> List<Repair> {
  (made, stranded) = @return_to_neighbor(open.count, room, name, people)
  edit share = open.shares[name]
  share.in_doubt -= people
  share.stranded += stranded
  made
}

// ## Moving people for a count

// Moves people to a counted room, or from it if `people` is below zero, and returns that repair.
fn House.move_for(
  edit self,
  count: HeadCount,
  from: Place,
  room: Size,
  people: Int,
) -> List<Repair> {
  @tally.move(from, room, people)
  repairs.of_head_count(@plan, from, room, people, count)
}

// The same from outside, and it adds them to the outside's part of the count.
fn House.bring_from_outside(
  edit self,
  edit open: OpenCount,
  room: Size,
  people: Int,
) -> List<Repair> {
  open.from_outside += people
  @move_for(open.count, @plan.outside(), room, people)
}

// Brings people to a counted room from its neighbor, or sends them there if `wanted` is below zero,
// as far as the neighbor allows. Returns how many it brought.
//
// If the neighbor is short, those that it's sent are the people whom it wasn't seen to get,
// unless it has borrowed from this room.
fn House.bring(
  edit self,
  neighbor: Size,
  room: Size,
  wanted: Int,
  is_borrower: Bool = false,
) -> Int {
  require neighbor < @rooms.size, room < @rooms.size, neighbor != room
  claim @plan == old @plan and @sensors == old @sensors and @tally.total == (old @tally).total
  claim min(wanted, 0) <= result <= max(min(wanted, (old self).saved_plus_missing(neighbor)), 0)
  claim if (old self).can_cover(neighbor, room, wanted) { result == wanted }
  claim @tally.rooms[room] == (old @tally).rooms[room] + result
  claim @tally.rooms[neighbor] == (old @tally).rooms[neighbor] - result
  claim only_trades_people_with(old self, self, room)
  claim every index in 0..@rooms.size {
    index == room or index == neighbor or has_same_people(old self, self, index)
  }

  if @rooms[neighbor].is_anchored { return 0 }
  people = min(wanted, @available_to_count(neighbor, room))
  @tally.move(neighbor, room, people)
  if people >= 0 {
    @move_witnesses(neighbor, room, people)
  } else {
    if not is_borrower {
      @rooms[neighbor].shortfall = @rooms[neighbor].shortfall?.without(-people)
    }

    @move_witnesses(room, neighbor, -people)
  }

  people
}

// Sends people back from a counted room to a neighbor, or fetches them if `people` is below zero.
// Returns the repairs, and how many of the people the outside had to stand in for.
fn House.return_to_neighbor(
  edit self,
  count: HeadCount,
  room: Size,
  name: Name,
  people: Int,
) -> (List<Repair>, Int) {
  require room < @rooms.size
  claim @plan == old @plan and @sensors == old @sensors
  claim is_repaired(@plan, old @tally, @tally, result.0)
  claim every repair in result.0 { repair.is_against_count(count, @plan, room) }
  claim @tally.rooms[room] == (old @tally).rooms[room] - people
  claim only_trades_people_with(old self, self, room)
  claim every index, other in @plan.rooms {
    index == room or other.name == name or has_same_people(old self, self, index)
  }

  // The layout may have changed since it was named.
  if @plan.find_room(name) is some(neighbor) and @plan.are_neighbors(room, neighbor) {
    brought = @bring(neighbor, room, -people)
    made = repairs.of_head_count(@plan, neighbor, room, brought, count)
    return (made + @move_for(count, @plan.outside(), room, -people - brought), people + brought)
  }

  (@move_for(count, @plan.outside(), room, -people), people)
}

// Whether a change only moves people to or from this room, and harms no other.
spec fn only_trades_people_with(before: House, after: House, room: Size) -> Bool {
  after.rooms.size == before.rooms.size and every index, was in before.rooms {
    if index == room {
      has_same_count_records(was, after.rooms[index])
        and after.rooms[index].shortfall == was.shortfall
    } else {
      is_unharmed_by_other_count(before, after, index)
    }
  }
}

// Whether a room has lost nobody if it's protected, and gained nobody either if it's anchored.
spec fn is_unharmed_by_other_count(before: House, after: House, room: Size) -> Bool {
  (was, state) = (before.rooms[room], after.rooms[room])
  has_same_count_records(was, state)
    and (not was.is_protected or after.tally.rooms[room] >= before.tally.rooms[room])
    and (not was.is_anchored or has_same_people(before, after, room))
}

// Whether all that a head count notes about a room is the same, whatever its people have done.
spec fn has_same_count_records(before: RoomState, after: RoomState) -> Bool {
  after.is_anchored == before.is_anchored
    and after.is_protected == before.is_protected
    and identical(after.open_count, before.open_count)
    and identical(after.loans, before.loans)
}

spec fn has_same_people(before: House, after: House, room: Size) -> Bool {
  after.tally.rooms[room] == before.tally.rooms[room]
    and after.rooms[room].shortfall == before.rooms[room].shortfall
}

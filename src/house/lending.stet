// How the house makes, withdraws, records and forgets loans. loans.stet tells a loan's whole life.
part of house

fn House.borrowed(self, room: Size) -> Int {
  claim if @has_no_loans() { result == 0 }

  @rooms.sum(other => other.loans?.people_for(room) else 0)
}

fn House.has_lent(self, lender: Size, borrower: Size) -> Bool {
  (@rooms[lender].loans?.people_for(borrower) else 0) > 0
}

spec fn House.has_no_loans(self) -> Bool {
  every state in @rooms { state.loans is none }
}

// ## Making

// Before a room is counted, it lends whoever the pending repairs have taken from it.
fn House.lend_for_count(edit self, room: Size, neighbor: Size?, now: Moment) {
  offer = @available_to_repairs(room)
  name = neighbor.map(other => @plan.name_of(other))
  if offer > 0 { @lend(Map.of_pairs([(room, offer)]), now, name) }
  if edit @rooms[room].loans is some(loans) { loans.forget_exits() }
}

// Has each room lend what the pending repairs would take from it, up to its offer.
fn House.lend(edit self, offers: Map<Size, Int>, now: Moment, neighbor: Name? = none) {
  claim identical(self, House { ..old self, rooms: @rooms })
  claim every room, state in @rooms {
    was = (old @rooms)[room]
    identical(state, if offers.has(room) { RoomState { ..was, loans: state.loans } } else { was })
  }

  var before = copy @tally
  _ = @move_lent(edit before)
  minimums = List.filled_by(@rooms.size, room => {
    if offers.get(room) is some(offer) { before.rooms[room] - offer } else { @minimum(room) }
  })

  var after = copy before
  var moves = @route(edit after, minimums, now)
  var gains =
    List.filled_by(@rooms.size + 1, place => after.people_in(place) - before.people_in(place))
  for lender, _ in offers {
    for route in routes.taken_from(lender, @plan, edit moves, edit gains) {
      shortfall = @rooms[route.to].shortfall else panic("a repair only fills a room that's short")
      var loans = @rooms[lender].loans else Loans(neighbor)
      loans.add(route, shortfall)
      @rooms[lender].loans = loans
    }
  }
}

// The part of a count's difference that loans keep its neighbor from giving. That doesn't replace
// what the room had borrowed, or give a lender more than it shows.
fn House.reserved_for_outside(self, room: Size, count: HeadCount, neighbor: Size?) -> Int {
  claim if @has_no_loans() { result == 0 }

  borrowed = @borrowed(room)
  if neighbor is not some(other) or @lent(room) == 0 { return borrowed }
  max(borrowed, count.people - @saved_less_lent(room) - @estimate(count.at).rooms[other])
}

// A repair that's as good as recorded mustn't take the people whom its lender's count has sent next
// door, so they join its witnesses.
fn House.keep_from_borrower(edit self, lender: Size, neighbor: Size, people: Int) {
  claim identical(self, House { ..old self, witnesses: @witnesses })

  route = @rooms[lender].loans?.routes.first() else return
  @witnesses.add(Party { short: route.to, place: neighbor, people })
}

// Moves everyone who is lent, and returns those repairs.
fn House.move_lent(self, edit tally: Tally) -> List<Repair> {
  require tally == @tally
  claim tally.rooms.size == @rooms.size and is_repaired(@plan, @tally, tally, result)
  claim every repair in result { repair.is_against_its_doorway(@plan) }
  claim every room, people in tally.rooms {
    @saved_less_lent(room) <= people <= @saved_less_lent(room) + max(@missing(room), 0)
  }

  var moves = List.filled(@sensors.size, 0)
  var missing = List.filled_by(@rooms.size, room => @missing(room))
  for lender, state in @rooms {
    invariant tally.rooms.size == @rooms.size
      and missing.size == @rooms.size
      and moves.size == @sensors.size
    invariant every room, people in tally.rooms {
      people == @tally.rooms[room] + @plan.gain(room, moves)
    }

    invariant every room, people in tally.rooms {
      min(@missing(room), 0) <= missing[room] <= @missing(room)
        and people + missing[room] - @missing(room)
          == if room < lender { @saved_less_lent(room) } else { @tally.rooms[room] }
    }

    loans = state.loans else continue
    for done, route in loans.routes {
      invariant tally.rooms.size == @rooms.size
        and missing.size == @rooms.size
        and moves.size == @sensors.size
      invariant every room, people in tally.rooms {
        people == @tally.rooms[room] + @plan.gain(room, moves)
      }

      invariant every room, people in tally.rooms {
        sent = if room < lender {
          @lent(room)
        } else if room == lender {
          loans.routes[..done].sum(it => it.people)
        } else {
          0
        }

        min(@missing(room), 0) <= missing[room] <= @missing(room)
          and people + missing[room] - @missing(room) == @tally.rooms[room] - sent
      }

      missing[route.to] -= route.people
      if missing[route.to] < 0 { panic("a room borrows no more than it's short of") }
      route.follow(lender, @plan, edit tally, edit moves)
    }
  }

  repairs.of_moves(@plan, moves)
}

// ## Withdrawing

// Brings the loans up to date with a report that the shortfalls already allow for. `traffic` is as
// the doorway's `to` sees it, and `showed` has what each lender showed before it.
fn House.review_loans(
  edit self,
  traffic: Traffic,
  showed: Map<Size, Int>,
  now: Moment,
) -> List<Repair> {
  claim if (old self).has_no_loans() { result.is_empty() and identical(self, old self) }
  claim is_recorded_loan_change(old self, self, result)
  claim counted_rooms_stay_exact(old self, self, except: none)
  claim every room in @plan.rooms { repairs.gain_by_doorways(result, room.name) == 0 }

  if @rooms.all(room => room.loans is none) { return [] }

  Doorway { from, to, .. } = @plan.doorways[traffic.doorway]
  rerouted = @rerouted_loans(traffic, showed, now)
  var made = List<Repair>()
  for lender in 0..@rooms.size {
    invariant is_recorded_loan_change(old self, self, made)

    var loans = @rooms[lender].loans else continue
    if rerouted.get(lender) is some(others) { loans = others }
    loans.hear(to, traffic, from == lender, now)
    loans.hear(from, traffic.reversed(), to == lender, now)
    made += @replace_loans(lender, loans, loans.neighbor)
    prove is_recorded_loan_change(old self, self, made)
    made += @forget_finished_loans(lender)
  }

  made + @withdraw_unneeded_loans()
}

// What each room with loans shows.
fn House.lenders_minimums(self) -> Map<Size, Int> {
  var minimums = Map<Size, Int>()
  for room, state in @rooms {
    if state.loans is not none { minimums[room] = @minimum(room) }
  }

  minimums
}

// The loans as they'd be if this report's people had been known of in time, for each room whose
// loans were made without them. A room may also lend the people that the report has added to it.
fn House.rerouted_loans(
  self,
  traffic: Traffic,
  showed: Map<Size, Int>,
  now: Moment,
) -> Map<Size, Loans> {
  if not traffic.follows_gap or traffic.entered + traffic.left == 0 { return Map() }

  var draft = copy self, offers = Map<Size, Int>()
  for lender, people in showed {
    edit loans = draft.rooms[lender].loans else continue
    withdrawn = loans.withdraw(loans.people, (route, doubt) => {
      doubt.may_be_owed(traffic.age, now) or @borrowed(route.to) > @missing(route.to)
    })

    if withdrawn > 0 {
      offers[lender] = withdrawn + max(@minimum(lender) - people, 0)
    }
  }

  if not offers.is_empty() { draft.lend(offers, now) }
  Map.of_pairs(offers.filter_map((lender, _) => some((lender, try draft.rooms[lender].loans))))
}

// Withdraws whatever a room has borrowed beyond what it's now short of.
fn House.withdraw_unneeded_loans(edit self) -> List<Repair> {
  claim @has_no_loans() == (old self).has_no_loans()
  claim if (old self).has_no_loans() { result.is_empty() and identical(self, old self) }
  claim is_recorded_loan_change(old self, self, result)

  var made = List<Repair>()
  while @find_unneeded_loan() is some((lender, borrower)) {
    invariant is_recorded_loan_change(old self, self, made)
    invariant if (old self).has_no_loans() { made.is_empty() and identical(self, old self) }
    invariant @has_no_loans() == (old self).has_no_loans()

    var loans = @rooms[lender].loans else panic("a lender has loans")
    loans.withdraw(@borrowed(borrower) - @missing(borrower), (route, _) => route.to == borrower)
    made += @replace_loans(lender, loans, loans.neighbor)
  }

  made
}

// A lender, and a room that has borrowed more than it's short of.
fn House.find_unneeded_loan(self) -> (Size, Size)? {
  var missing = List.filled_by(@rooms.size, room => @missing(room))
  for lender, state in @rooms {
    loans = state.loans else continue
    for route in loans.routes {
      missing[route.to] -= route.people
      if missing[route.to] < 0 { return (lender, route.to) }
    }
  }

  none
}

// A count of a room takes the place of its pending repair, so the people lent to it go outside.
fn House.withdraw_loans_to(edit self, borrower: Size) -> List<Repair> {
  claim @has_no_loans() == (old self).has_no_loans()
  claim if (old self).has_no_loans() { result.is_empty() and identical(self, old self) }
  claim is_recorded_loan_change(old self, self, result)

  var made = List<Repair>()
  for lender in 0..@rooms.size {
    invariant is_recorded_loan_change(old self, self, made)
    invariant if (old self).has_no_loans() { made.is_empty() and identical(self, old self) }
    invariant @has_no_loans() == (old self).has_no_loans()

    var loans = @rooms[lender].loans else continue
    loans.withdraw(loans.people, (route, _) => route.to == borrower)
    made += @replace_loans(lender, loans, none)
  }

  made
}

// Replaces a room's loans. Its count showed that the people who are no longer lent aren't there, so
// they're sent away, unless they've been reported leaving.
fn House.replace_loans(
  edit self,
  lender: Size,
  take loans: Loans,
  neighbor: Name?,
) -> List<Repair> {
  require lender < @rooms.size, @rooms[lender].loans is not none
  claim is_recorded_loan_change(old self, self, result) and @rooms[lender].loans is not none

  var people = @lent(lender) - loans.people
  if not @rooms[lender].is_anchored { people -= loans.match_exits(people) }
  @rooms[lender].loans = loans
  @send_away(lender, people, neighbor)
}

// Takes people out of a lender, against its head count. Any that the count brought from outside go
// back there, and the rest go to this neighbor if they can.
fn House.send_away(edit self, lender: Size, people: Int, neighbor: Name?) -> List<Repair> {
  require lender < @rooms.size
  claim is_harmless_loan_change(old self, self, except: lender)
    and @exact_saved_less_lent(lender) == (old self).exact_saved_less_lent(lender) - people
  claim is_repaired(@plan, old @tally, @tally, result)
  claim every repair in result { (old self).is_against_open_count(repair, lender) }

  if people == 0 { return [] }
  var open = @rooms[lender].open_count else panic("a lender's count stays open")
  var made = List<Repair>(), rest = people
  if neighbor is some(name) and open.shares.has(name) {
    due = people - part_of(open.from_outside, people)
    (sent, refused) = @return_to_neighbor(open.count, lender, name, due)
    made = sent
    open.shares[name].in_doubt -= due - refused
    open.from_outside -= refused
    rest -= due
  }

  made += @bring_from_outside(edit open, lender, -rest)
  @rooms[lender].open_count = open
  made
}

// ## Recording

// Makes the loans to a room permanent, as part of its repair.
fn House.record_loans_to(edit self, borrower: Size) -> List<Repair> {
  require borrower < @rooms.size
  claim @plan == old @plan and @sensors == old @sensors
  claim is_repaired(@plan, old @tally, @tally, result)
  claim every repair in result { repair.is_against_its_doorway(@plan) }
  claim only_records_loans_to(old self, self, borrower)

  var moves = List.filled(@sensors.size, 0)
  for lender in 0..@rooms.size {
    invariant moves.size == @sensors.size and every room, people in @tally.rooms {
      people == (old @tally).rooms[room] + @plan.gain(room, moves)
    }

    loop {
      edit loans = @rooms[lender].loans else break
      route = loans.take_route_to(borrower) else break
      route.follow(lender, @plan, edit @tally, edit moves)
    }
  }

  repairs.of_moves(@plan, moves)
}

// Whether the only change is that some lent people are now in this room's saved count.
spec fn only_records_loans_to(before: House, after: House, borrower: Size) -> Bool {
  after.rooms.size == before.rooms.size and every room, was in before.rooms {
    state = after.rooms[room]
    identical(state, RoomState { ..was, loans: state.loans })
      and (state.loans is none) == (was.loans is none)
      and after.exact_saved_less_lent(room) >= before.exact_saved_less_lent(room)
      and (room == borrower
        or after.exact_saved_less_lent(room) == before.exact_saved_less_lent(room))
  }
}

// ## Forgetting

// Forgets a room's loans if they're over. If a borrower's people came from elsewhere, they were a
// wrong guess, so whatever is left of what the count added to make up for it is taken back.
fn House.forget_finished_loans(edit self, lender: Size) -> List<Repair> {
  require lender < @rooms.size
  claim is_recorded_loan_change(old self, self, result)

  if @rooms[lender].loans?.are_finished() != true { return [] }
  loans = @rooms[lender].loans.take() else return []
  if not loans.is_explained_elsewhere { return [] }

  people = if @rooms[lender].is_anchored {
    0
  } else {
    part_of(min(@added(lender), @minimum(lender)), loans.matched_exits)
  }

  @send_away(lender, people, loans.neighbor) + @offset_shares(lender)
}

// The people that a room's count has added to it, and late totals haven't taken back.
fn House.added(self, room: Size) -> Int { @rooms[room].open_count?.added() else 0 }

// Takes back each neighbor's part of a count, as far as the outside's goes the other way.
fn House.offset_shares(edit self, room: Size) -> List<Repair> {
  require room < @rooms.size
  claim is_harmless_loan_change(old self, self, except: none)
  claim is_repaired(@plan, old @tally, @tally, result)
  claim every repair in result { (old self).is_against_open_count(repair, room) }

  var open = @rooms[room].open_count else return []
  var made = List<Repair>()
  for name, share in copy open.shares {
    due = part_of(share.in_doubt, -open.from_outside)
    made += @take_back_share(edit open, room, name, due)
    made += @bring_from_outside(edit open, room, due)
  }

  @rooms[room].open_count = open
  made
}

// ## What withdrawing and forgetting leave alone

// Whether a change begins no room's loans, and leaves each room as its head count requires, except
// perhaps one lender. An anchored room shows the same, and a protected one with no loans loses
// nobody.
spec fn is_harmless_loan_change(before: House, after: House, except: Int?) -> Bool {
  after.plan == before.plan
    and after.sensors == before.sensors
    and every room, was in before.rooms {
      state = after.rooms[room]
      state.is_anchored == was.is_anchored
        and state.is_protected == was.is_protected
        and state.open_count?.count == was.open_count?.count
        and (was.loans is not none or state.loans is none)
        and (not was.is_anchored or state.shortfall == was.shortfall)
        and (room == except
          or not was.is_anchored
          or after.exact_saved_less_lent(room) == before.exact_saved_less_lent(room))
        and (room == except
          or not was.is_protected
          or was.loans is not none
          or after.tally.rooms[room] >= before.tally.rooms[room])
    }
}

// Whether a change is harmless, and is all in these repairs, which are against lenders' counts.
spec fn is_recorded_loan_change(before: House, after: House, made: [Repair]) -> Bool {
  is_harmless_loan_change(before, after, except: none)
    and is_repaired(before.plan, before.tally, after.tally, made)
    and every repair in made { before.is_against_a_lender(repair) }
}

spec fn House.is_against_a_lender(self, repair: Repair) -> Bool {
  any room, state in @rooms {
    state.loans is not none and @is_against_open_count(repair, room)
  }
}

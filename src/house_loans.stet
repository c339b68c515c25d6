// How the house makes, withdraws and records a counted room's loans.
part of house

fn House.lent(self, room: Size) -> Int { @rooms[room].loans?.people else 0 }

// A room's saved count, less the people that it has lent.
pub fn House.own(self, room: Size) -> Int { @tally.rooms[room] - @lent(room) }

fn House.borrowed(self, room: Size) -> Int {
  @rooms.sum(other => other.loans?.people_for(room) else 0)
}

fn House.has_lent(self, lender: Size, borrower: Size) -> Bool {
  (@rooms[lender].loans?.people_for(borrower) else 0) > 0
}

// The people that a room's count has added to it, and late totals haven't taken back.
fn House.added(self, room: Size) -> Int { @rooms[room].open_count?.added() else 0 }

// What each room with loans shows.
fn House.lenders_floors(self) -> Map<Size, Int> {
  var floors = Map<Size, Int>()
  for room, state in @rooms {
    if state.loans is not none { floors[room] = @floor(room) }
  }

  floors
}

// Moves everyone who is lent, and returns those repairs.
fn House.move_lent(self, edit tally: Tally) -> List<Repair> {
  var moves = List.filled(@sensors.size, 0)
  var missing = List.filled_by(@rooms.size, room => @missing(room))
  for lender, state in @rooms {
    loans = state.loans else continue
    for trip in loans.trips {
      missing[trip.to] -= trip.people
      if missing[trip.to] < 0 { panic("a room borrows no more than it's short of") }
      trip.follow(lender, @plan, edit tally, edit moves)
    }
  }

  repairs.of_moves(@plan, moves)
}

// Has each room lend what the pending repairs would take from it, up to its offer.
fn House.lend(edit self, offers: Map<Size, Int>, now: Moment, neighbor: Name? = none) {
  var before = copy @tally
  _ = @move_lent(edit before)
  floors = List.filled_by(@rooms.size, room => {
    if offers.get(room) is some(offer) { before.rooms[room] - offer } else { @floor(room) }
  })

  var after = copy before
  var moves = @route(edit after, floors, now)
  var gains =
    List.filled_by(@rooms.size + 1, place => after.people_in(place) - before.people_in(place))
  for lender, _ in offers {
    for trip in routes.trips_from(lender, @plan, edit moves, edit gains) {
      shortfall = @rooms[trip.to].shortfall else panic("a repair only fills a room that's short")
      var loans = @rooms[lender].loans else Loans(neighbor)
      loans.add(trip, shortfall)
      @rooms[lender].loans = loans
    }
  }
}

// A repair that's as good as recorded mustn't take the people whom its lender's count has sent next
// door, so they join its witnesses.
fn House.keep_from_borrower(edit self, lender: Size, neighbor: Size, people: Int) {
  claim identical(self, House { ..old self, witnesses: @witnesses })

  trip = @rooms[lender].loans?.trips.first() else return
  @witnesses.add(Party { short: trip.to, place: neighbor, people })
}

// Brings the loans up to date with a report that the shortfalls already allow for. `traffic` is as
// the doorway's `to` sees it, and `showed` has what each lender showed before it.
fn House.review_loans(
  edit self,
  traffic: Traffic,
  showed: Map<Size, Int>,
  now: Moment,
) -> List<Repair> {
  if @rooms.all(room => room.loans is none) { return [] }

  Doorway { from, to, .. } = @plan.doorways[traffic.doorway]
  rerouted = @rerouted_loans(traffic, showed, now)
  var made = List<Repair>()
  for lender in 0..@rooms.size {
    var loans = @rooms[lender].loans else continue
    if rerouted.get(lender) is some(others) { loans = others }
    loans.hear(to, traffic, from == lender, now)
    loans.hear(from, traffic.reversed(), to == lender, now)
    made += @change_loans(lender, loans)
    if @rooms[lender].loans?.are_over() == true { made += @end_loans(lender) }
  }

  made + @trim_loans()
}

// The loans as they'd be if this report's people had been known of in time, for each room whose
// loans were made without them. A room may also lend the people that the report has added to it.
fn House.rerouted_loans(
  self,
  traffic: Traffic,
  showed: Map<Size, Int>,
  now: Moment,
) -> Map<Size, Loans> {
  if not traffic.follows_gap or traffic.entered + traffic.left == 0 { return Map() }

  var draft = copy self, offers = Map<Size, Int>()
  for lender, people in showed {
    edit loans = draft.rooms[lender].loans else continue
    canceled = loans.cancel(loans.people, (trip, doubt) => {
      doubt.may_be_owed(traffic.age, now) or @borrowed(trip.to) > @missing(trip.to)
    })

    if canceled > 0 { offers[lender] = canceled + max(@floor(lender) - people, 0) }
  }

  if not offers.is_empty() { draft.lend(offers, now) }
  Map.of_pairs(offers.filter_map((lender, _) => some((lender, try draft.rooms[lender].loans))))
}

// Withdraws whatever a room has borrowed beyond what it's now short of.
fn House.trim_loans(edit self) -> List<Repair> {
  var made = List<Repair>()
  while @find_excess() is some((lender, borrower)) {
    var loans = @rooms[lender].loans else break
    loans.cancel(@borrowed(borrower) - @missing(borrower), (trip, _) => trip.to == borrower)
    made += @change_loans(lender, loans)
  }

  made
}

// A lender, and a room that has borrowed more than it's short of.
fn House.find_excess(self) -> (Size, Size)? {
  var missing = List.filled_by(@rooms.size, room => @missing(room))
  for lender, state in @rooms {
    loans = state.loans else continue
    for trip in loans.trips {
      missing[trip.to] -= trip.people
      if missing[trip.to] < 0 { return (lender, trip.to) }
    }
  }

  none
}

// Replaces a room's loans. Its count showed that the people who are no longer lent aren't there.
fn House.change_loans(edit self, lender: Size, take loans: Loans) -> List<Repair> {
  people = @withdraw(lender, loans)
  @send_away(lender, people, @rooms[lender].loans?.neighbor)
}

// Replaces a room's loans, and returns how many too many that leaves in it.
fn House.withdraw(edit self, lender: Size, take loans: Loans) -> Int {
  var people = @lent(lender) - loans.people
  if not @rooms[lender].is_anchored { people -= loans.take_gone(people) }
  @rooms[lender].loans = loans
  people
}

// Takes people out of a lender, against its head count. Any that the count brought from outside go
// back there, and the rest go to this neighbor if they can.
fn House.send_away(edit self, lender: Size, people: Int, neighbor: Name?) -> List<Repair> {
  if people == 0 { return [] }
  var open = @rooms[lender].open_count else panic("a lender's count stays open")
  var made = List<Repair>(), rest = people
  if neighbor is some(name) and open.shares.has(name) {
    due = people - part_of(open.doubt.people, people)
    (sent, refused) = @undo_share(open.count, lender, name, due)
    made = sent
    open.shares[name].in_doubt -= due - refused
    open.doubt.add(-refused)
    rest -= due
  }

  made += @move_for(open.count, @plan.outside(), lender, -rest)
  open.doubt.add(-rest)
  @rooms[lender].open_count = open
  made
}

// If a borrower's people came from elsewhere, then the loan was a wrong guess. So what the count
// added to make up for it is taken back, unless that was done when the loan was withdrawn.
fn House.end_loans(edit self, lender: Size) -> List<Repair> {
  loans = @rooms[lender].loans.take() else return []
  if not loans.is_explained_elsewhere { return [] }

  people = if @rooms[lender].is_anchored {
    0
  } else {
    part_of(min(@added(lender), @floor(lender)), loans.repaid)
  }

  @send_away(lender, people, loans.neighbor) + @offset_shares(lender)
}

// Takes back each neighbor's part of a count, as far as the outside's goes the other way.
fn House.offset_shares(edit self, room: Size) -> List<Repair> {
  var open = @rooms[room].open_count else return []
  var made = List<Repair>()
  for name, share in copy open.shares {
    due = part_of(share.in_doubt, -open.doubt.people)
    (undone, kept) = @undo_share(open.count, room, name, due)
    made += undone + @move_for(open.count, @plan.outside(), room, due)
    open.shares[name] = Share {
      ..share,
      in_doubt: share.in_doubt - due,
      stranded: share.stranded + kept,
    }

    open.doubt.add(due)
  }

  @rooms[room].open_count = open
  made
}

// A count of a room takes the place of its pending repair, so the people lent to it go outside.
fn House.write_off_loans_to(edit self, borrower: Size) -> List<Repair> {
  var made = List<Repair>()
  for lender in 0..@rooms.size {
    var loans = @rooms[lender].loans else continue
    loans.cancel(loans.people, (trip, _) => trip.to == borrower)
    people = @withdraw(lender, loans)
    made += @send_away(lender, people, none)
  }

  made
}

// Makes the loans to a room permanent, as part of its repair.
fn House.record_loans_to(edit self, borrower: Size) -> List<Repair> {
  @rooms[borrower].shortfall = @rooms[borrower].shortfall?.without(@borrowed(borrower))
  var moves = List.filled(@sensors.size, 0)
  for lender in 0..@rooms.size {
    var loans = @rooms[lender].loans else continue
    while loans.take_trip_to(borrower) is some(trip) {
      trip.follow(lender, @plan, edit @tally, edit moves)
    }

    @rooms[lender].loans = loans
  }

  repairs.of_moves(@plan, moves)
}

// What a sensor's report does to the counts, to the rooms that are short and to their witnesses.
part of house

// Counts the people who are new in a report from a doorway's sensor. Returns the repairs that this
// has made permanent, for the caller to record.
pub fn House.hear(
  edit self,
  doorway: Size,
  crossings: Crossings,
  now: Moment,
  run_number: Int = 0,
) -> List<Repair> {
  require doorway < @plan.doorways.size
  claim @plan == old @plan

  // **A report moves just its own people,** between its doorway's two places. Any other change to a
  // room is in the repairs that are returned, and there are none unless some room was in doubt.
  spec ends = (old @plan).doorways[doorway]
  claim every index, room in @plan.rooms {
    @tally.rooms[index]
      == (old @tally).rooms[index]
        + ends.gain(index, crossings.forward - crossings.backward)
        + repairs.gain(result, room.name)
  }

  claim result.is_empty()
    or (old self).is_in_doubt(ends.from)
    or (old self).is_in_doubt(ends.to)
    or not (old self).has_no_loans()
    or (old self).is_any_due()

  // **Each repair is against its own cause:** a doorway that it goes through, or the head count of
  // a room on either side of this one, or of a room with loans.
  claim every repair in result {
    repair.is_against_its_doorway(@plan)
      or (old self).is_against_open_count(repair, ends.from)
      or (old self).is_against_open_count(repair, ends.to)
      or (old self).is_against_a_lender(repair)
  }

  // The sensor's account takes just what it reported. Repairs are in no sensor's account.
  claim every index, sensor in @sensors {
    was = (old @sensors)[index]
    if index == doorway {
      sensor.net_forward == was.net_forward + crossings.forward - crossings.backward
        and sensor.crossings == was.crossings + crossings.forward + crossings.backward
        and sensor.checks == was.checks
    } else {
      sensor == was
    }
  }

  // **A head count holds** through any report, unless that has someone at one of the room's
  // doorways.
  claim every room in 0..@rooms.size {
    if not ends.touches(room) or crossings.forward + crossings.backward == 0 {
      (old self).counted(room) is none or @counted(room) == (old self).counted(room)
    }
  }

  // **No recorded repair of a shortfall lowers a room that a guide has counted since the last
  // closing.** Only late totals can, by taking back the room's own head count. `is_settling` covers
  // a room with loans.
  claim keeps_protection(old self, self)
  claim every index, room in @plan.rooms {
    if @is_protected(index) and (old @rooms)[index].loans is none {
      repairs.gain_by_doorways(result, room.name) >= 0
    }
  }

  // **Nor does taking back another room's head count.** Unless its own is waiting for this report,
  // a protected room loses no more than those who are reported to have left it.
  claim every room in 0..@rooms.size {
    left = (if ends.from == room { crossings.forward } else { 0 })
      + (if ends.to == room { crossings.backward } else { 0 })
    if @is_protected(room)
        and (old @rooms)[room].loans is none
        and (not ends.touches(room) or (old @rooms)[room].open_count is none) {
      @tally.rooms[room] >= (old @tally).rooms[room] - left
    }
  }

  Doorway { from, to, .. } = @plan.doorways[doorway]
  Crossings { forward, backward, follows_gap, .. } = crossings
  earlier_lag = @sensors[doorway].lag(now)
  @sensors[doorway].hear(crossings, now)
  lag = @sensors[doorway].lag(now)
  age = if follows_gap { earlier_lag } else { 0s }
  traffic = Traffic { doorway, entered: forward, left: backward, follows_gap, age, lag, run_number }
  lenders_showed = @lenders_minimums()
  @tally.move(from, to, forward - backward)

  // A head count has already moved any witnesses among the people that it stood in for.
  moved = forward
    - backward
    - @repeated(to, traffic, now).people()
    + @repeated(from, traffic.reversed(), now).people()
  (from_missed, to_missed) = (@missing(from), @missing(to))
  var made = @review(from, to, traffic, now)
  @follow_witnesses(doorway, to, max(moved, 0), to_missed, age, now)
  @follow_witnesses(doorway, from, max(-moved, 0), from_missed, age, now)
  made += @review_loans(traffic, lenders_showed, now)
  made + @settle_all(from, to, earlier_lag, now)
}

// Whether a place was short or has been counted, and is waiting to see what late totals explain.
spec fn House.is_in_doubt(self, place: Int) -> Bool {
  @rooms.get(place) is some(room) and (room.shortfall is not none or room.open_count is not none)
}

// Brings the doubts on both sides of a doorway up to date with a report that the tally already
// includes. `traffic` is as `to` sees it.
fn House.review(edit self, from: Place, to: Place, traffic: Traffic, now: Moment) -> List<Repair> {
  require @plan.doorways[traffic.doorway].from == from, @plan.doorways[traffic.doorway].to == to
  claim @plan == old @plan and @sensors == old @sensors
  claim is_repaired(@plan, old @tally, @tally, result)
  claim every repair in result {
    (old self).is_against_open_count(repair, from) or (old self).is_against_open_count(repair, to)
  }

  claim every room in @plan.rooms { repairs.gain_by_doorways(result, room.name) == 0 }
  claim if not (old self).is_in_doubt(from) and not (old self).is_in_doubt(to) {
    result.is_empty() and every room in 0..@rooms.size { @is_due(room) == (old self).is_due(room) }
  }

  // **Nobody is lost to late totals.** What was guessed for a room is taken back no further than
  // the people who are reported to have entered it. Nor is what a count next door sent to it.
  claim to == @plan.outside()
    or @saved_plus_missing(to)
      >= (old self).saved_plus_missing(to)
        - traffic.entered
        - min((old self).sent(from, to), traffic.entered)
  claim from == @plan.outside()
    or @saved_plus_missing(from)
      >= (old self).saved_plus_missing(from)
        - traffic.left
        - min((old self).sent(to, from), traffic.left)

  claim every room in 0..@rooms.size {
    if (room != from and room != to) or traffic.entered + traffic.left == 0 {
      (old self).counted(room) is none or @counted(room) == (old self).counted(room)
    }
  }

  claim keeps_protection(old self, self)
  claim every room in 0..@rooms.size {
    entered =
      (if room == to { traffic.entered } else { 0 }) + (if room == from { traffic.left } else { 0 })
    if @is_protected(room)
        and ((room != from and room != to) or (old @rooms)[room].open_count is none) {
      @tally.rooms[room] >= (old @tally).rooms[room] - entered
    }
  }

  claim every room, state in @rooms {
    was = (old @rooms)[room]
    (state.loans is none) == (was.loans is none)
      and (was.loans is none or state.open_count?.count == was.open_count?.count)
  }

  // Either head count may change both places, so the shortfalls come last.
  in_from = @tally.people_in(from) - @sent_to_borrower(to, traffic, now)
  in_to = @tally.people_in(to) - @sent_to_borrower(from, traffic.reversed(), now)
  made = @take_back_count(from, traffic.reversed(), now) + @take_back_count(to, traffic, now)
  @review_shortfall(from, traffic.reversed(), in_from - @tally.people_in(from), now)
  @review_shortfall(to, traffic, in_to - @tally.people_in(to), now)
  made
}

// Head counts have just taken back `lost` of the place's people.
fn House.review_shortfall(edit self, place: Place, traffic: Traffic, lost: Int, now: Moment) {
  require @plan.doorways[traffic.doorway].touches(place)
  claim counted_rooms_stay_exact(old self, self, except: none)

  // A new shortfall always waits for late totals.
  claim if (old @rooms).get(place)?.shortfall is none {
    every room in 0..@rooms.size { @is_due(room) == (old self).is_due(room) }
  }

  if place == @plan.outside() { return }
  was_missing = @missing(place)
  edit room = @rooms[place]
  room.recent_exits.add(traffic.run(), traffic.left, now)
  if edit room.shortfall is some(shortfall) {
    // Whoever has explained a head count can't explain the shortfall too.
    shortfall.hear(traffic.without(part_of(traffic.entered, lost)), now)
    if shortfall.people == 0 { room.shortfall = none }
  }

  // Exits from before a lender's count mustn't make it short, since they may be the people it lent.
  if edit room.loans is some(loans) {
    loans.withdraw_overdrawn(@tally.rooms[place] + (room.shortfall?.people else 0))
  }

  // A deeper shortfall starts the wait again, since more totals may have been lost meanwhile.
  missing = (room.loans?.people else 0) - @tally.rooms[place]
  newly_missing = missing - (room.shortfall?.people else 0)
  if newly_missing > 0 {
    @witnesses.add(Party { short: place, place, people: missing - was_missing })
    var unseen = room.shortfall?.doubt.unseen else UnseenExits()
    others = room.recent_exits.overtaking(traffic.run(), now)
    unseen.add(traffic.run(), min(newly_missing, traffic.left), missing, others)
    room.shortfall = Shortfall {
      people: missing,
      doubt: Doubt(@plan.doorways_of(place), now, unseen),
    }
  }
}

// Follows reported people through a doorway into a place, which was short of `was_missing` until
// then. They crossed as long ago as `age`, so they're taken to be among those who have left since.
fn House.follow_witnesses(
  edit self,
  doorway: Size,
  to: Place,
  people: Int,
  was_missing: Int,
  age: Duration,
  now: Moment,
) {
  claim identical(self, House { ..old self, witnesses: @witnesses })

  var explained = max(was_missing - @missing(to), 0)
  var followed = @move_witnesses(@plan.doorways[doorway].beyond(to), to, people, explained)
  var place = to, time = age
  while followed > 0 and place != @plan.outside() {
    (exit, group) = @rooms[place].recent_exits.first_within(time, doorway, now) else return
    next = @plan.doorways[exit].beyond(place)
    followed = @witnesses.move(place, next, min(followed, group.people - explained))
    (place, time, explained) = (next, now - group.at, 0)
  }
}

// Moves the witnesses among these people, once they've ended a place's shortfall or explained that
// much of it. Returns how many witnesses that leaves in the place.
fn House.move_witnesses(
  edit self,
  from: Place,
  to: Place,
  people: Int,
  explained: Int = 0,
) -> ignorable Int {
  claim identical(self, House { ..old self, witnesses: @witnesses })

  // Whoever comes in from outside is someone new.
  var moving = if from == @plan.outside() { 0 } else { people }

  // Those who have explained a shortfall had already gone on, to where its witnesses are.
  dismissed = if @missing(to) == 0 {
    @witnesses.dismiss(to)
  } else {
    @witnesses.dismiss(to, explained)
  }

  for party in dismissed {
    gone_on = min(moving, party.people)
    @witnesses.move(from, party.place, gone_on)
    moving -= gone_on
  }

  @witnesses.move(from, to, moving)
}

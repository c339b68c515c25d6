// When a short room's pending repair is recorded for good.
part of house

// Settles the places on both sides of a doorway, and then any room whose repair may have been
// waiting for its sensor, which was behind by `lag`.
fn House.settle_all(edit self, from: Place, to: Place, lag: Duration, now: Moment) -> List<Repair> {
  claim is_settling(old self, self, result)
  claim every room in @plan.rooms {
    repairs.gain_by_doorways(result, room.name) == repairs.gain(result, room.name)
  }

  claim result.is_empty() or (old self).is_any_due()

  var made = @settle(from, now) + @settle(to, now)
  for room in 0..@rooms.size {
    invariant is_settling(old self, self, made)
    invariant (old self).is_any_due() or (made.is_empty() and identical(self, old self))

    was_waiting = @rooms[room].shortfall?.doubt.may_be_owed(lag, now) else false
    if was_waiting and room != from and room != to { made += @settle(room, now) }
  }

  made
}

// Repairs a place's shortfall for good, once no late totals can explain it or change its route.
fn House.settle(edit self, place: Place, now: Moment) -> List<Repair> {
  require place <= @rooms.size
  claim is_settling(old self, self, result)
  claim if not (old self).is_due(place) { result.is_empty() and identical(self, old self) }

  if place == @plan.outside() { return [] }
  if @rooms[place].shortfall is not some(shortfall) or not shortfall.doubt.is_settled() {
    return []
  }

  // A counted room's people can't be given back afterward, so a loan waits for every sensor.
  var made = List<Repair>()
  if @borrowed(place) > 0 {
    if not @behind(shortfall.doubt, now).is_empty() { return [] }
    @rooms[place].shortfall = shortfall.without(@borrowed(place))
    made = @record_loans_to(place)
  }

  // Other rooms that are short stay that way, until their own sensors have reported.
  minimums = List.filled_by(@rooms.size, room => {
    minimum = @minimum(room) + @lent(room)
    if room == place { minimum } else { min(minimum, @tally.rooms[room]) }
  })

  if @may_reroute(place, minimums, now) { return made }

  var tally = copy @tally
  made += @repair(edit tally, minimums, now)
  @tally = tally
  @rooms[place].shortfall = none
  _ = @witnesses.dismiss(place)
  made
}

// Whether a change just records these repairs against their doorways, and **lowers no protected
// room.** It may take out of one's saved count those whom it had lent, and so didn't show.
spec fn is_settling(before: House, after: House, made: [Repair]) -> Bool {
  after.plan == before.plan
    and after.sensors == before.sensors
    and counted_rooms_stay_exact(before, after, except: none)
    and keeps_protection(before, after)
    and is_repaired(before.plan, before.tally, after.tally, made)
    and (every repair in made { repair.is_against_its_doorway(before.plan) })
    and every room, was in before.rooms {
      (not was.is_protected
          or after.exact_saved_less_lent(room) >= before.exact_saved_less_lent(room))
        and (after.rooms[room].loans is none) == (was.loans is none)
    }
}

// Whether a place has a shortfall that no late totals can explain.
spec fn House.is_due(self, place: Int) -> Bool {
  @rooms.get(place) is some(room)
    and room.shortfall is some(shortfall)
    and shortfall.doubt.is_settled()
}

spec fn House.is_any_due(self) -> Bool {
  any room in 0..@rooms.size { @is_due(room) }
}

// Whether late totals could change where a short room's people are taken from. That's so if a room
// whose count isn't yet certain would give some, supposing that it had enough.
fn House.may_reroute(self, short: Size, minimums: [Int], now: Moment) -> Bool {
  shortfall = @rooms[short].shortfall else return false

  // Late totals could end another shortfall and let its witnesses go, or take witnesses anywhere.
  behind = @behind(shortfall.doubt, now)
  var unsure = copy behind
  for party in @witnesses.parties {
    if behind.has(party.short) { _ = unsure.add(party.place) }
  }

  if @witnesses.parties.any(party => party.place != @plan.outside() and behind.has(party.place)) {
    for room in 0..@rooms.size { _ = unsure.add(room) }
  }

  unsure.retain(place => place != short and @rooms.get(place)?.is_protected == false)
  if unsure.is_empty() { return false }

  var tally = copy @tally
  for room in unsure { tally.move(@plan.outside(), room, shortfall.people) }
  _ = @repair(edit tally, minimums, now)
  unsure.any(room => tally.rooms[room] < @tally.rooms[room] + shortfall.people)
}

// The places with a sensor that may still have crossings from before a doubt. A silent one isn't
// waited for, since it may be dead.
fn House.behind(self, doubt: Doubt, now: Moment) -> Set<Place> {
  var places = Set<Place>()
  for index, sensor in @sensors {
    if not sensor.is_silent(now) and doubt.may_be_owed(sensor.lag(now), now) {
      places.extend([@plan.doorways[index].from, @plan.doorways[index].to])
    }
  }

  places
}

// How a closing judges the sensors and empties the rooms.
part of house

// Whether a sensor has sent totals that cover everything up to `until`. If it was heard later than
// `now`, that was before the clock was set back.
fn has_caught_up(sensor: Sensor, until: Moment, now: Moment) -> Bool {
  sensor.caught_up_at() is some(heard) and until + doubts.max_delay <= heard <= now
}

pub fn House.have_all_caught_up(self, until: Moment, now: Moment) -> Bool {
  @sensors.all(sensor => has_caught_up(sensor, until, now))
}

// Judges the sensors, given a guide's word that the house has been empty since `emptied`, and takes
// that as a head count of every room. Returns the repairs, for the caller to record.
pub fn House.close(edit self, guide: Str, emptied: Moment, now: Moment) -> List<Repair> {
  claim @plan == old @plan
  claim every room in 0..@rooms.size { @counted(room) == 0 and not @is_protected(room) }
  claim is_repaired(@plan, old @tally, @tally, result)
  spec count = HeadCount { guide, at: now, people: 0 }
  claim every repair in result {
    any index, room in @plan.rooms {
      repair.is_against_count(count, @plan, index) and repair.joins(room.name, plan.outside_name)
    }
  }

  // **The sensors are judged on their own accounts alone.**
  claim are_judged(@plan, old @sensors, @sensors, emptied, now)

  @check_sensors(emptied, now)
  var made = List<Repair>()
  for room in 0..@rooms.size {
    @rooms[room].loans = none
    @rooms[room].is_protected = false
    behind =
      @plan.doorways_of(room).filter(doorway => not has_caught_up(@sensors[doorway], emptied, now))
    open = @rooms[room].next_count(HeadCount { guide, at: now, people: 0 }, behind)
    made += @anchor(room, open)
  }

  made
}

// Whether the sensors are as a closing should leave them. Each that's up to date gets one more
// check, with what `find_miscounts` makes of the accounts, and starts a new account.
spec fn are_judged(
  plan: Plan,
  before: [Sensor],
  after: [Sensor],
  emptied: Moment,
  now: Moment,
) -> Bool {
  if not before.any(sensor => sensor.crossings > 0 and has_caught_up(sensor, emptied, now)) {
    return after == before
  }

  before.size == plan.doorways.size
    and after.size == before.size
    and (closing.find_miscounts(plan, accounts_of(before, emptied, now)) returns _)
    and (closing.twins_crossings(plan, accounts_of(before, emptied, now)) returns _)
    and every index, was in before {
      is_judged(
        was,
        after[index],
        closing.find_miscounts(plan, accounts_of(before, emptied, now))[index],
        closing.twins_crossings(plan, accounts_of(before, emptied, now))[index],
        emptied,
        now,
      )
    }
}

spec fn is_judged(
  was: Sensor,
  sensor: Sensor,
  miscount: Int,
  twins_crossings: Int,
  emptied: Moment,
  now: Moment,
) -> Bool {
  if has_caught_up(was, emptied, now) {
    sensor.checks.last() is some(check)
      and check.miscount == miscount
      and check.crossings == was.crossings
      and check.twins_crossings == twins_crossings
      and sensor.net_forward == 0
      and sensor.crossings == 0
  } else {
    sensor.checks == was.checks
      and sensor.net_forward == -miscount
      and sensor.crossings == was.crossings
  }
}

fn accounts_of(sensors: [Sensor], emptied: Moment, now: Moment) -> List<closing.Account> {
  sensors.map(sensor => closing.Account {
    net_forward: sensor.net_forward,
    crossings: sensor.crossings,
    is_complete: has_caught_up(sensor, emptied, now),
  })
}

fn House.check_sensors(edit self, emptied: Moment, now: Moment) {
  claim @plan == old @plan and @tally == old @tally and @rooms == old @rooms
  claim are_judged(@plan, old @sensors, @sensors, emptied, now)

  // Closing twice mustn't give every sensor a good day.
  if not @sensors.any(sensor => sensor.crossings > 0 and has_caught_up(sensor, emptied, now)) {
    return
  }

  accounts = accounts_of(@sensors, emptied, now)
  miscounts = closing.find_miscounts(@plan, accounts)
  twins_crossings = closing.twins_crossings(@plan, accounts)
  for index, miscount in miscounts {
    invariant @sensors.size == miscounts.size and every other, sensor in @sensors {
      was = (old @sensors)[other]
      if other < index {
        is_judged(was, sensor, miscounts[other], twins_crossings[other], emptied, now)
      } else {
        sensor == was
      }
    }

    edit sensor = @sensors[index]
    if accounts[index].is_complete {
      sensor.add_check(miscount, twins_crossings[index])
    } else {
      sensor.put_off_check(miscount)
    }
  }
}

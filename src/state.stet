// The saved data, and the rules that every change to it has to follow.
import server/saved_state
import server/store
import ./crowds
import ./house { House }
import ./plan { Name, Plan }
import ./readings { Crossings, Reading, Report }
import ./repairs { HeadCount, Repair }
import ./spells { EndedSpell, Ending, Spell, Spells }

pub data Entry { at: Moment, repair: Repair }

pub type State {
  pub readonly house: House = House(Plan.empty()),

  // The latest reading of each doorway's sensor, in each of its runs. An old run's is kept, so that
  // a late or replayed datagram from it isn't counted again.
  readings: store.Table<(Name, Int), Reading> = store.Table(),

  // The record of repairs, numbered from 1.
  pub readonly entries: store.Table<Int, Entry> = store.Table(),

  // How many reports have had someone new coming in from outside. It's never reset, so each closing
  // can tell whether one came while it waited.
  pub readonly arrivals: Int = 0,

  // A spell is among the open ones, until it's recorded under its number as one that has ended.
  pub readonly spells: Spells = Spells(),
  pub readonly ended_spells: store.Table<Int, EndedSpell> = store.Table(),
}

pub State is store.Tables

pub fn State.new() -> State { State {} }

pub const database = saved_state.Database<State>.new()

pub State is saved_state.Stored {
  // This runs after every change, and nothing is saved if a rule is broken.
  fn rules(before: State, after: State, edit tx: saved_state.Tx) {
    is_fixed = after.entries.all_old_rows(before.entries, _ => false)
    kept_is_fixed = tx.keeps_rule("a recorded repair is never changed or removed", is_fixed)
    proved require kept_is_fixed

    // If a reading were forgotten or set back, its people would be counted again.
    is_onward = after.readings.all_changes(before.readings, (_, was, now) => {
      now is some(later) and (was is not some(earlier) or is_after(later, earlier))
    })

    kept_is_onward = tx.keeps_rule("a saved reading is only replaced by a later one", is_onward)
    proved require kept_is_onward
    kept_arrivals = tx.keeps_rule("no arrival is forgotten", after.arrivals >= before.arrivals)
    proved require kept_arrivals
    is_final = after.ended_spells.all_old_rows(before.ended_spells, _ => false)
    kept_is_final = tx.keeps_rule("a spell that has ended is never changed or removed", is_final)
    proved require kept_is_final
    tx.guard_rule(
      "a repair is recorded against its own doorway, or its own room's head count",
      after.entries.all_changes(before.entries, (_, _, entry) => {
        entry is some(added) and is_against_its_cause(added.repair, before.house, after.house)
      }),
    )
    tx.guard_rule(
      "a room's count changes only by sensors' totals and recorded repairs",
      is_accounted_for(before, after),
    )
  }
}

fn is_after(later: Reading, earlier: Reading) -> Bool {
  later.sequence > earlier.sequence
    and later.forward >= earlier.forward
    and later.backward >= earlier.backward
}

fn is_against_its_cause(repair: Repair, before: House, after: House) -> Bool {
  match repair.against {
    :doorway(name) => {
      doorway = after.plan.doorways[after.plan.find_doorway(name) else return false]
      ends = after.plan.ends_of(doorway)
      ends == (repair.from, repair.to) or ends == (repair.to, repair.from)
    }
    :head_count(count) => {
      is_for_count(count, repair.from, repair.to, before, after)
        or is_for_count(count, repair.to, repair.from, before, after)
    }
  }
}

// Whether a count is this room's, and the other place is the outside or a neighbor that was named.
fn is_for_count(count: HeadCount, name: Name, other: Name, before: House, after: House) -> Bool {
  // Either this change sets the room to that count, or the count was waiting for late totals.
  is_new = after.plan.find_room(name) is some(room)
    and after.open_count(room) == count
    and after.saved_less_lent(room) == count.people
    and (other == plan.outside_name or after.has_named(room, other))
  is_new
    or (before.plan.find_room(name) is some(room)
      and before.open_count(room) == count
      and (other == plan.outside_name or before.has_named(room, other)))
}

// Replays the readings and the repairs that a change saved, and compares that with the new tally.
fn is_accounted_for(before: State, after: State) -> Bool {
  floor_plan = after.house.plan
  var unexplained = Map<Text, Int>()
  for index, room in floor_plan.rooms { unexplained[room.name] = after.house.tally.rooms[index] }
  for index, room in before.house.plan.rooms {
    unexplained.get_or_insert(room.name, 0) -= before.house.tally.rooms[index]
  }

  are_doorways_known = after.readings.all_changes(before.readings, (key, was, now) => {
    doorway = floor_plan.doorways[floor_plan.find_doorway(key.0) else return false]
    people = net_forward(now) - net_forward(was)
    unexplained.get_or_insert(floor_plan.name_of(doorway.from), 0) += people
    unexplained.get_or_insert(floor_plan.name_of(doorway.to), 0) -= people
    true
  })

  are_repairs_kept = after.entries.all_changes(before.entries, (_, _, entry) => {
    repair = (entry else return false).repair
    unexplained.get_or_insert(repair.from, 0) += repair.people
    unexplained.get_or_insert(repair.to, 0) -= repair.people
    true
  })

  are_doorways_known
    and are_repairs_kept
    and unexplained.all((name, people) => people == 0 or name == plan.outside_name)
}

fn net_forward(reading: Reading?) -> Int { (reading?.forward else 0) - (reading?.backward else 0) }

// What all of the recorded repairs have brought to a room, on balance.
spec fn State.repaired(self, room: Name) -> Int { @entries.sum(entry => entry.repair.gain(room)) }

// How far a room's count is from what the recorded repairs have made it. That's the sensors' part.
spec fn State.sensed(self, room: Int) -> Int {
  @house.tally.held(room)
    - if @house.plan.rooms.get(room) is some(it) { @repaired(it.name) } else { 0 }
}

fn State.record(edit self, made: [Repair], now: Moment) {
  claim every room in @house.plan.rooms {
    @repaired(room.name) == (old self).repaired(room.name) + repairs.gain(made, room.name)
  }

  for done, repair in made {
    invariant every room in @house.plan.rooms {
      @repaired(room.name) == (old self).repaired(room.name) + repairs.gain(made[..done], room.name)
    }

    @entries.insert(@entries.size() + 1, Entry { at: now, repair })
  }
}

// Takes up the operator's plan, at startup. Returns false if the house isn't empty enough for it.
pub fn State.adopt(edit self, plan: Plan, now: Moment) -> Bool {
  was = copy @house.plan
  if not @house.adopt(plan) { return false }
  @record_ended(@spells.adopt(was, plan), :plan, now)
  true
}

pub type Outcome = counted | stale | no_such_doorway | went_down

pub fn State.hear(edit self, report: Report, now: Moment) -> Outcome {
  spec run = (report.doorway, report.run)
  spec last = (old @readings).row(run) else Reading {}
  claim @house.plan == old @house.plan

  // **Lost datagrams.** A report is counted if it's later than the last one from its doorway's run,
  // however many were lost between them. Any other changes nothing.
  claim (result is :counted)
    == (@house.plan.doorways.any(doorway => doorway.name == report.doorway)
      and is_after(report.reading, last))
  claim if result is :counted {
    @readings.row(run) == report.reading and @readings.differs_only_at(old @readings, run)
  } else {
    identical(self, old self)
  }

  // **It moves just the people who are new in it,** between its doorway's two places. Any other
  // change to a room is in the record of repairs.
  spec forward = report.reading.forward - last.forward
  spec backward = report.reading.backward - last.backward
  claim every doorway in @house.plan.doorways {
    if result is :counted and doorway.name == report.doorway {
      every room in 0..@house.plan.rooms.size {
        @sensed(room) == (old self).sensed(room) + doorway.gain(room, forward - backward)
      }
    }
  }

  // **A head count holds,** unless the report has someone new at one of the room's own doorways.
  claim every room in 0..@house.plan.rooms.size {
    (old @house).counted(room) is none
      or @house.counted(room) == (old @house).counted(room)
      or (forward + backward > 0 and any doorway in @house.plan.doorways {
        doorway.name == report.doorway and (doorway.from == room or doorway.to == room)
      })
  }

  // **It's an arrival if it has someone new coming in from outside,** however many leave.
  spec outside = (old @house).plan.outside()
  spec is_inward = any doorway in (old @house).plan.doorways {
    doorway.name == report.doorway
      and ((doorway.from == outside and forward > 0) or (doorway.to == outside and backward > 0))
  }

  claim @arrivals == old @arrivals + if result is :counted and is_inward { 1 } else { 0 }

  // No report begins or ends a room's protection.
  claim every room in 0..@house.plan.rooms.size {
    @house.is_protected(room) == (old @house).is_protected(room)
  }

  doorway = @house.plan.find_doorway(report.doorway) else return :no_such_doorway
  key = (report.doorway, report.run)
  var reading = @readings.get(key) else Reading {}
  crossings = reading.advance(report.reading) else {
    return if report.reading.sequence > reading.sequence { :went_down } else { :stale }
  }

  @readings.put(key, reading)
  if has_entered(@house.plan, doorway, crossings) { @arrivals += 1 }
  @record(@house.hear(doorway, crossings, now, report.run), now)
  :counted
}

fn has_entered(floor_plan: Plan, doorway: Size, crossings: Crossings) -> Bool {
  ends = floor_plan.doorways[doorway]
  (ends.from == floor_plan.outside() and crossings.forward > 0)
    or (ends.to == floor_plan.outside() and crossings.backward > 0)
}

// Whether each reading that was saved before is still there, or a later one is.
spec fn State.follows(self, before: State) -> Bool {
  every run: (Name, Int) {
    if before.readings.row(run) is some(earlier) {
      @readings.row(run) is some(later) and (later == earlier or is_after(later, earlier))
    }
  }
}

spec fn State.has_heard(self, report: Report) -> Bool {
  not @house.plan.doorways.any(doorway => doorway.name == report.doorway)
    or not is_after(report.reading, @readings.row((report.doorway, report.run)) else Reading {})
}

pub fn State.hear_all(edit self, reports: [Report], now: Moment) -> List<Outcome> {
  claim @follows(old self) and @arrivals >= old @arrivals

  // No report in the batch is skipped: none from a doorway of the plan is later than what's saved.
  claim every report in reports { @has_heard(report) }

  reports.map(report => @hear(report, now))
}

// `shown` is what the room showed until then.
pub type CountOutcome = taken(shown: Int) | no_such_room | not_a_neighbor

pub fn State.take_head_count(
  edit self,
  name: Str,
  count: HeadCount,
  neighbor_name: Text? = none,
) -> CountOutcome {
  claim @house.plan == old @house.plan

  // It only changes the house, and adds to the record of repairs.
  claim identical(self, State { ..old self, house: @house, entries: @entries })
  claim every number: Int {
    (old @entries).row(number) is none or @entries.row(number) == (old @entries).row(number)
  }

  // Whatever it changes is in the record of repairs.
  claim every room in 0..@house.plan.rooms.size { @sensed(room) == (old self).sensed(room) }

  // The count is taken if there's such a room, and any neighbor is a room next door to it.
  // **One that's refused changes nothing.**
  spec floor_plan = (old @house).plan
  claim (result is :taken(_)) == any index, room in floor_plan.rooms {
    room.name == name
      and (neighbor_name is none or any next, other in floor_plan.rooms {
        other.name == neighbor_name and floor_plan.are_neighbors(index, next)
      })
  }

  claim result is :taken(_) or identical(self, old self)

  // **Its room is as the guide counted it,** whichever neighbor was named.
  claim every index, room in @house.plan.rooms {
    if result is :taken(_) and room.name == name {
      @house.counted(index) == count.people
    } else {
      (old @house).counted(index) is none or @house.counted(index) == (old @house).counted(index)
    }
  }

  // It protects that room, and leaves the others as they were.
  claim every index, room in @house.plan.rooms {
    @house.is_protected(index)
      == ((result is :taken(_) and room.name == name) or (old @house).is_protected(index))
  }

  room = @house.plan.find_room(name) else return :no_such_room
  var neighbor: Size? = none
  if neighbor_name is some(named) {
    other = @house.plan.find_room(named) else return :no_such_room
    if not @house.plan.are_neighbors(room, other) { return :not_a_neighbor }
    neighbor = other
  }

  shown = @house.estimate(count.at).rooms[room]
  @record(@house.count(room, count, neighbor), count.at)
  :taken(shown)
}

// A guide's word that the house is empty, with the State's `arrivals` as of then.
pub type Closing { guide: Text, pub readonly emptied: Moment, arrivals: Int }

pub fn State.begin_closing(self, guide: Str, now: Moment) -> Closing {
  Closing { guide, emptied: now, arrivals: @arrivals }
}

pub fn State.has_arrival_since(self, closing: Closing) -> Bool { @arrivals != closing.arrivals }

// Returns false if someone has come in since the closing began.
pub fn State.close(edit self, closing: Closing, now: Moment) -> Bool {
  claim @house.plan == old @house.plan and @arrivals == old @arrivals

  // **A closing is refused if there's been an arrival since it began,** and then changes nothing.
  claim result == (@arrivals == closing.arrivals)
  claim result or identical(self, old self)

  // Otherwise it counts every room as empty, and whatever that changes is in the record of repairs.
  claim every room in 0..@house.plan.rooms.size {
    if result {
      @house.counted(room) == 0
        and not @house.is_protected(room)
        and @sensed(room) == (old self).sensed(room)
    }
  }

  if @has_arrival_since(closing) { return false }
  @record(@house.close(closing.guide, closing.emptied, now), now)
  true
}

// Brings the spells up to date with what ROOMS would show, going by `clock`. That's only different
// from the store's time, `now`, just after the clock has been set back.
pub fn State.follow_spells(edit self, ending: Ending, clock: Moment, now: Moment) {
  // Spells change no count, repair or check.
  claim identical(self, State { ..old self, spells: @spells, ended_spells: @ended_spells })

  @record_ended(@spells.follow(crowds.survey(@house, clock).crowds, now), ending, now)
}

fn State.record_ended(edit self, ended: [Spell], ending: Ending, now: Moment) {
  claim identical(self, State { ..old self, ended_spells: @ended_spells })
  claim every spell in ended {
    @ended_spells.row(spell.number) == EndedSpell { spell, until: now, ending }
  }

  for spell in ended {
    @ended_spells.insert(spell.number, EndedSpell { spell, until: now, ending })
  }
}

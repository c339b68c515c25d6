// The saved data, and the rules that every change to it has to follow.
import server/saved_state
import server/store
import ./house { House }
import ./plan { Name, Plan }
import ./readings { Reading, Report }
import ./repairs { HeadCount, Repair }

pub data Entry { at: Moment, repair: Repair }

pub type State {
  pub readonly house: House = House(Plan.empty()),

  // The latest reading of each doorway's sensor, in each of its runs. An old run's is kept, so that
  // a late or replayed datagram from it isn't counted again.
  readings: store.Table<(Name, Int), Reading> = store.Table(),

  // The record of repairs, numbered from 1.
  pub readonly entries: store.Table<Int, Entry> = store.Table(),
}

pub State is store.Tables

pub fn State.new() -> State { State {} }

pub const database = saved_state.Database<State>.new()

pub State is saved_state.Stored {
  // This runs after every change, and nothing is saved if a rule is broken.
  fn rules(before: State, after: State, edit tx: saved_state.Tx) {
    is_fixed = after.entries.all_old_rows(before.entries, _ => false)
    tx.guard_rule("a recorded repair is never changed or removed", is_fixed)
    tx.guard_rule(
      "a repair is recorded against its own doorway, or its own room's head count",
      after.entries.all_changes(before.entries, (_, _, entry) => {
        entry is some(added) and is_against_its_cause(added.repair, before.house, after.house)
      }),
    )
    tx.guard_rule(
      "a room's count changes only by sensors' totals and recorded repairs",
      is_accounted_for(before, after),
    )
  }
}

fn is_against_its_cause(repair: Repair, before: House, after: House) -> Bool {
  match repair.against {
    :doorway(name) => {
      doorway = after.plan.doorways[after.plan.find_doorway(name) else return false]
      ends = after.plan.ends_of(doorway)
      ends == (repair.from, repair.to) or ends == (repair.to, repair.from)
    }
    :head_count(count) => {
      if repair.from != plan.outside_name and repair.to != plan.outside_name { return false }
      name = if repair.from == plan.outside_name { repair.to } else { repair.from }

      // Either this change sets the room to that count, or the count was waiting for late totals.
      is_new = after.plan.find_room(name) is some(room)
        and after.open_count(room) == count
        and after.tally.rooms[room] == count.people
      is_new or (before.plan.find_room(name) is some(room) and before.open_count(room) == count)
    }
  }
}

// Replays the readings and the repairs that a change saved, and compares that with the new tally.
fn is_accounted_for(before: State, after: State) -> Bool {
  floor_plan = after.house.plan
  var unexplained = Map<Text, Int>()
  for index, room in floor_plan.rooms { unexplained[room.name] = after.house.tally.rooms[index] }
  for index, room in before.house.plan.rooms {
    unexplained.get_or_insert(room.name, 0) -= before.house.tally.rooms[index]
  }

  are_doorways_known = after.readings.all_changes(before.readings, (key, was, now) => {
    doorway = floor_plan.doorways[floor_plan.find_doorway(key.0) else return false]
    people = net_forward(now) - net_forward(was)
    unexplained.get_or_insert(floor_plan.name_of(doorway.from), 0) += people
    unexplained.get_or_insert(floor_plan.name_of(doorway.to), 0) -= people
    true
  })

  are_repairs_kept = after.entries.all_changes(before.entries, (_, _, entry) => {
    repair = (entry else return false).repair
    unexplained.get_or_insert(repair.from, 0) += repair.people
    unexplained.get_or_insert(repair.to, 0) -= repair.people
    true
  })

  are_doorways_known
    and are_repairs_kept
    and unexplained.all((name, people) => people == 0 or name == plan.outside_name)
}

fn net_forward(reading: Reading?) -> Int { (reading?.forward else 0) - (reading?.backward else 0) }

fn State.record(edit self, made: [Repair], now: Moment) {
  for repair in made {
    @entries.insert(@entries.size() + 1, Entry { at: now, repair })
  }
}

// Takes up the operator's plan, at startup. Returns false if the house isn't empty enough for it.
pub fn State.adopt(edit self, plan: Plan) -> Bool { @house.adopt(plan) }

pub type Outcome = counted | stale | no_such_doorway | went_down

pub fn State.hear(edit self, report: Report, now: Moment) -> Outcome {
  doorway = @house.plan.find_doorway(report.doorway) else return :no_such_doorway
  key = (report.doorway, report.run)
  var reading = @readings.get(key) else Reading {}
  crossings = reading.advance(report.reading) else {
    return if report.reading.sequence > reading.sequence { :went_down } else { :stale }
  }

  @readings.put(key, reading)
  @record(@house.hear(doorway, crossings, now), now)
  :counted
}

// Returns what the room showed until now, or none if there's no such room.
pub fn State.take_head_count(edit self, name: Str, count: HeadCount) -> Int? {
  claim @house.plan == old @house.plan

  // The count is taken if there's such a room, and it's for that room.
  claim (result is not none) == @house.plan.rooms.any(room => room.name == name)
  claim every index, room in @house.plan.rooms {
    if room.name == name {
      @house.counted(index) == count.people
    } else {
      (old @house).counted(index) is none or @house.counted(index) == (old @house).counted(index)
    }
  }

  room = try @house.plan.find_room(name)
  shown = @house.estimate(count.at).rooms[room]
  @record(@house.anchor(room, count), count.at)
  shown
}

pub fn State.close(edit self, guide: Str, emptied: Moment, now: Moment) {
  @record(@house.close(guide, emptied, now), now)
}

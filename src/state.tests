// These tests break each rule in `State.rules` on purpose, which the server never does.
import ./plans { mansion }

const now = Moment.epoch()

fn front_report(sequence: Size, forward: u8) -> Report {
  Report { doorway: "front", run: 1, reading: Reading { sequence, forward } }
}

fn into_hall(people: u8) -> Repair {
  require people > 0

  Repair { people, from: "outside", to: "hall", against: :doorway("front") }
}

// Moves people into the hall, and saves no reading for them.
fn State.smuggle(edit self, people: u8) {
  _ = @house.hear(0, Crossings { forward: people, backward: 0, follows_gap: false }, now)
}

fn count_of(people: u8) -> HeadCount { HeadCount { guide: "ann", at: now, people } }

// Returns the rule that this edit breaks, starting from a State with a reading, a head count of the
// study and two repairs.
fn broken_by(make_edit: fn(edit State)) -> Text? {
  var before = State { house: House(mansion()) }
  _ = before.hear(front_report(1, 3), now)
  before.smuggle(1)
  before.record([into_hall(1)], now)
  _ = before.take_head_count("study", count_of(3))

  var after = copy before, tx = saved_state.fake_tx("", now)
  make_edit(edit after)
  saved_state.run_rules(before, after, edit tx)
  tx.broken_rule.map(rule => "{rule}")
}

fn is_allowed(make_edit: fn(edit State)) -> Bool { broken_by(make_edit) is none }

test "a count can't change without a reading or a repair that matches" {
  expect is_allowed(state => { _ = state.hear(front_report(2, 5), now) })
  expect not is_allowed(state => state.smuggle(2))
  expect not is_allowed(state => state.record([into_hall(2)], now))
  expect not is_allowed(state => state.readings.put(("front", 1), front_report(2, 5).reading))

  expect not is_allowed(state => state.entries.put(0, Entry { at: now, repair: into_hall(2) }))

  recorded = each(u8(1), 2, 3)
  expect (recorded == 2) == is_allowed(state => {
    state.smuggle(2)
    state.record([into_hall(recorded)], now)
  })
}

test "a recorded repair can't be changed or removed" {
  expect not is_allowed(state => state.entries.put(1, Entry { at: now, repair: into_hall(2) }))
  expect not is_allowed(state => state.entries.remove(1))
}

const wrong_cause = "a repair is recorded against its own doorway, or its own room's head count"

test "a repair can only be against a doorway that joins its two places" {
  doorway = each("front", "back", "stairs", "study-door", "trapdoor")
  expect broken_by(state => {
    state.smuggle(2)
    state.record([Repair { ..into_hall(2), against: :doorway(plans.name_of(doorway)) }], now)
  }) == if doorway == "front" { none } else { some(wrong_cause) }
}

test "a repair can't be against another room's head count, or one that nobody made" {
  count = each(count_of(3), count_of(6))
  expect broken_by(state => {
    state.smuggle(2)
    state.record([Repair { ..into_hall(2), against: :head_count(count) }], now)
  }) == wrong_cause
}

test "when two rooms are counted, each repair has to be against its own count" {
  are_swapped = each(false, true)
  expect broken_by(state => {
    var made = state.house.count(0, count_of(7)) + state.house.count(1, count_of(2))
    if are_swapped {
      made.edit_two(0, 1, (a, b) => swap(edit a.against, edit b.against))
    }

    state.record(made, now)
  }) == if are_swapped { some(wrong_cause) } else { none }
}

test "a head count's repair can't come from a room that it didn't name" {
  expect broken_by(state => {
    _ = state.house.count(0, count_of(3))
    _ = state.house.count(1, count_of(1))
    against = repairs.Cause.head_count(count_of(each(u8(1), 3)))
    state.record([Repair { people: 1, from: "hall", to: "kitchen", against }], now)
  }) == wrong_cause
}

test "a head count's repair may come from the neighbor that it named, and go back with late totals" {
  expect is_allowed(state => {
    expect state.take_head_count("landing", count_of(2), "hall") == :taken(0)
    late = Report { doorway: "stairs", run: 1, reading: Reading { sequence: 5, forward: 2 } }
    _ = state.hear(late, now + 1s)
    expect state.entries.size() == 4 and state.house.tally.rooms == [2, 0, 2, 3]
  })
}

test "late totals may take back a head count's repair, even as they end its wait" {
  expect is_allowed(state => {
    late = Report { doorway: "study-door", run: 1, reading: Reading { sequence: 5, forward: 2 } }
    _ = state.hear(late, now + 5s)
    _ = state.hear(Report { ..late, reading: Reading { sequence: 6, forward: 2 } }, now + 9s)
    expect state.entries.size() == 3 and state.house.open_count(3) is none
  })
}

test "a saved reading can't be removed or set back" {
  rule = "a saved reading is only replaced by a later one"
  expect broken_by(state => state.readings.remove(("front", 1))) == rule
  reading =
    each(Reading { sequence: 1, forward: 4, backward: 1 }, Reading { sequence: 2, forward: 2 })
  expect broken_by(state => state.readings.put(("front", 1), reading)) == rule
}

test "an arrival can't be forgotten" {
  expect broken_by(state => { state.arrivals = 0 }) == "no arrival is forgotten"
}

test "a spell that has ended can't be changed or removed" {
  var before = State { house: House(mansion()) }
  for people in [u8(5), 4] {
    _ = before.take_head_count("study", count_of(people))
    before.follow_spells(:head_count, now, now)
  }

  ended = before.ended_spells.get(1) else panic("the spell has ended")
  var after = copy before, tx = saved_state.fake_tx("", now)
  if each(false, true) {
    after.ended_spells.remove(1)
  } else {
    after.ended_spells.put(1, EndedSpell { ..ended, ending: :sensors })
  }

  saved_state.run_rules(before, after, edit tx)
  expect tx.broken_rule.map(rule => "{rule}")
    == "a spell that has ended is never changed or removed"
}

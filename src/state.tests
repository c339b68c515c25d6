// These tests break each rule in `State.rules` on purpose, which the server never does.
import ./plans { mansion }
import ./readings { Crossings }

const now = Moment.epoch()

fn front_report(sequence: Size, forward: u8) -> Report {
  Report { doorway: "front", run: 1, reading: Reading { sequence, forward } }
}

fn into_hall(people: u8) -> Repair {
  require people > 0

  Repair { people, from: "outside", to: "hall", against: :doorway("front") }
}

// Moves people into the hall, and saves no reading for them.
fn State.smuggle(edit self, people: u8) {
  _ = @house.hear(0, Crossings { forward: people, backward: 0, follows_gap: false }, now)
}

// Returns whether the rules allow this edit, starting from a State with a reading and a repair.
fn is_allowed(make_edit: fn(edit State)) -> Bool {
  var before = State { house: House(mansion()) }
  _ = before.hear(front_report(1, 3), now)
  before.smuggle(1)
  before.record([into_hall(1)], now)

  var after = copy before, tx = saved_state.fake_tx("", now)
  make_edit(edit after)
  saved_state.run_rules(before, after, edit tx)
  tx.broken_rule is none
}

test "a count can't change without a reading or a repair that matches" {
  expect is_allowed(state => { _ = state.hear(front_report(2, 5), now) })
  expect not is_allowed(state => state.smuggle(2))
  expect not is_allowed(state => state.record([into_hall(2)], now))
  expect not is_allowed(state => state.readings.put(("front", 1), front_report(2, 5).reading))

  recorded = each(u8(1), 2, 3)
  expect (recorded == 2) == is_allowed(state => {
    state.smuggle(2)
    state.record([into_hall(recorded)], now)
  })
}

test "a recorded repair can't be changed or removed" {
  expect not is_allowed(state => state.entries.put(1, Entry { at: now, repair: into_hall(2) }))
  expect not is_allowed(state => state.entries.remove(1))
}

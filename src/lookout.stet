// Keeps the alerts and the spells up to date with what the places show. It looks on a timer, since
// a sensor that falls silent can move a pending repair, and so that a report costs no estimate.
import tasks
import server/rate
import server/rules
import ./alerts
import ./crowds { Crowd }
import ./state { database, State }

// This leaves most of a second for sending and saving what a look has found.
const interval = 250ms

const complaints = rate.Rate { name: "lookout complaints", n: 5, per: 1m }

// Runs until it's canceled. A panic only loses one look. The alerts have a task of their own, so
// that they don't wait for the disk.
pub fn run() {
  _ = tasks.all(
    () => tasks.workers<Bool>(max_tasks: 1, next_look, _ => post_alerts()),
    () => tasks.workers<Bool>(max_tasks: 1, next_look, _ => record_spells()),
  )
}

fn next_look() -> tasks.Next<Bool> {
  if tasks.sleep(interval) is :woke { :ok(true) } else { :done }
}

fn look() -> List<Crowd> { crowds.survey(database.state().house, Clock.now()).crowds }

pub fn post_alerts() { alerts.post(look()) }

// If this can't be saved, the next look tries again.
pub fn record_spells() {
  claim State.hear never called and State.take_head_count never called
  claim State.close never called and State.adopt never called

  if not database.state().spells.are_behind(look()) { return }
  database.change(
    rules.no_caller(),
    (state, tx) => state.follow_spells(:sensors, Clock.now(), tx.now),
  ) catch e {
    if rate.spend(complaints, "store", 1) { Log.line("couldn't save the spells: {e}") }
  }
}

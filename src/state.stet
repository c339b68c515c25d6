// The saved data, and the rules that every change to it has to follow.
import server/saved_state
import server/store
import ./house { House }
import ./plan { Name, Plan }
import ./readings { Reading, Report }

pub type State {
  pub readonly house: House = House(Plan {}),

  // The latest reading of each doorway's sensor, in each of its runs. An old run's is kept, so that
  // a late or replayed datagram from it isn't counted again.
  readings: store.Table<(Name, Int), Reading> = store.Table(),
}

pub State is store.Tables

pub const database = saved_state.Database<State>.new()

pub State is saved_state.Stored {
  fn rules(_before: State, _after: State, edit _tx: saved_state.Tx) {}
}

// Takes up the operator's plan, at startup.
pub fn State.adopt(edit self, plan: Plan) {
  if plan != @house.plan { @house = House(plan) }
}

pub type Outcome = counted | stale | no_such_doorway | went_down

pub fn State.hear(edit self, report: Report, now: Moment) -> Outcome {
  doorway = @house.plan.find_doorway(report.doorway) else return :no_such_doorway
  key = (report.doorway, report.run)
  var reading = @readings.get(key) else Reading {}
  crossings = reading.advance(report.reading) else {
    return if report.reading.sequence > reading.sequence { :went_down } else { :stale }
  }

  @readings.put(key, reading)
  @house.hear(doorway, crossings, now)
  :counted
}

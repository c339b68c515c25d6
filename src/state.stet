// The saved data, and the rules that every change to it has to follow.
import server/saved_state
import server/store
import ./house { House }
import ./plan { Plan }

pub type State { pub readonly house: House = House(Plan {}) }
pub State is store.Tables

pub const database = saved_state.Database<State>.new()

pub State is saved_state.Stored {
  fn rules(_before: State, _after: State, edit _tx: saved_state.Tx) {}
}

// Takes up the operator's plan, at startup.
pub fn State.adopt(edit self, plan: Plan) {
  if plan != @house.plan { @house = House(plan) }
}

// What's known about the house right now, and the rules for changing it. Nothing here waits.
import server/store
import ./plan { Plan }
import ./tally { Tally }

pub type House { pub readonly plan: Plan = Plan {}, pub readonly tally: Tally = Tally(0) }
pub House is store.Row

pub fn House.new(take plan: Plan) -> House {
  tally = Tally(plan.rooms.size)
  House { plan, tally }
}

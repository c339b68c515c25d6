// What's known about the house right now, and the rules for changing it. Nothing here waits.
import server/store
import ./plan { Plan }
import ./readings { Crossings }
import ./tally { Tally }

pub type House { pub readonly plan: Plan = Plan {}, pub readonly tally: Tally = Tally(0) }
pub House is store.Row

pub fn House.new(take plan: Plan) -> House {
  tally = Tally(plan.rooms.size)
  House { plan, tally }
}

// Counts the people who are new in a report from a doorway's sensor.
pub fn House.hear(edit self, index: Size, crossings: Crossings) {
  doorway = @plan.doorways[index]
  @tally.move(doorway.from, doorway.to, crossings.forward - crossings.backward)
}

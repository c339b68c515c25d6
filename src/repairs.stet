// A repair is a move of people that no sensor reported.
import ./plan { Name, Place, Plan }

// Far more than any room holds.
pub type Heads = Int where 0 <= it <= 100_000

pub data HeadCount { guide: Text, at: Moment, people: Heads }

pub type Cause = doorway(Name) | head_count(HeadCount)

// The places are kept by name, since the record outlives a floor plan.
pub data Repair { people: Int, from: Name, to: Name, against: Cause } where people > 0

// Turns the result of `routes.fill` into a repair against each doorway that it used.
pub fn of_moves(plan: Plan, moves: [Int]) -> List<Repair> {
  var repairs = List<Repair>()
  for index, doorway in plan.doorways {
    if moves[index] == 0 { continue }
    repairs.push(between(plan, doorway.from, doorway.to, moves[index], :doorway(doorway.name)))
  }

  repairs
}

// A head count's repair is between its room and the outside. Nobody knows which other room the
// people were counted in, and a wrong guess could hide a crowd there.
pub fn of_head_count(plan: Plan, room: Size, people: Int, count: HeadCount) -> List<Repair> {
  if people == 0 {
    []
  } else {
    [between(plan, plan.outside(), room, people, :head_count(count))]
  }
}

// A number below zero moves people the other way.
fn between(plan: Plan, from: Place, to: Place, people: Int, against: Cause) -> Repair {
  require people != 0

  (source, target) = if people > 0 { (from, to) } else { (to, from) }
  Repair { people: people.abs(), from: plan.name_of(source), to: plan.name_of(target), against }
}

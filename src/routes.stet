// Moves people through the doorways to the places that are short of them, at the least cost. It's
// a minimum-cost flow, by successive shortest paths. graph's own is limited to 32-bit amounts, and
// a faulty sensor can report more than that.
import ./plan { Plan }
import ./tally { Tally }

// What it costs to move one person through a doorway, in either direction.
pub type Cost = Int where 0 <= it <= 1_000_000

// Brings every place up to its floor, with people from the places that are above theirs. The
// outside has a floor too, and there have to be enough people to go round. Returns how many were
// moved forward through each doorway, which is below zero if they were moved back.
pub fn fill(edit tally: Tally, plan: Plan, floors: [Int], costs: [Cost]) -> List<Int> {
  require tally.rooms.size == plan.rooms.size, floors.size == plan.rooms.size + 1
  require costs.size == plan.doorways.size
  claim tally.rooms.size == plan.rooms.size, result.size == plan.doorways.size
  claim every room in 0..plan.rooms.size { tally.rooms[room] >= floors[room] }

  // Nobody is moved unless some place is short.
  spec is_none_short = every place in 0..=plan.rooms.size {
    (old tally).people_in(place) >= floors[place]
  }

  claim if is_none_short { tally == old tally }

  var moves = List.filled(plan.doorways.size, 0)
  loop {
    surpluses = List.filled_by(floors.size, place => tally.people_in(place) - floors[place])
    short = surpluses.find_where(surplus => surplus < 0) else return moves
    route = cheapest_route(plan, surpluses, short, costs, moves)
    for step in route.steps {
      doorway = plan.doorways[step.doorway]
      people = route.people * step.direction
      tally.move(doorway.from, doorway.to, people)
      moves[step.doorway] += people
    }
  }
}

// The direction is 1 for forward and -1 for back.
data Step { doorway: Size, direction: Int }
data Route { steps: List<Step>, people: Int }

// The step that an edge of `Plan.network` stands for.
fn step_of(edge: Size) -> Step {
  Step { doorway: edge / 2, direction: if edge % 2 == 0 { 1 } else { -1 } }
}

// How many of the people who have been moved so far this step could send back.
fn Step.could_undo(self, moves: [Int]) -> Int { max(-@direction * moves[@doorway], 0) }

// Finds the cheapest way to bring people to `short`, and how many can come that way. Undoing an
// earlier move gets its cost back, so an early choice can't force a dearer one later.
fn cheapest_route(plan: Plan, surpluses: [Int], short: Size, costs: [Cost], moves: [Int]) -> Route {
  var sources = List<Int>()
  for place, surplus in surpluses {
    if surplus > 0 { sources.push(place) }
  }

  edge_costs = List.filled_by(2 * costs.size, edge => {
    step = step_of(edge)
    cost = i32(costs[step.doorway])
    if step.could_undo(moves) > 0 { -cost } else { cost }
  })

  // allow(slow-guard): checking the sources costs less than the search itself.
  paths = plan.network().bellman_ford(sources, edge_costs) catch _ {
    panic("the moves so far are the cheapest, so no loop can save anything")
  }

  path = paths.path(short) else panic("some place has people to spare, and all are connected")
  steps = path.edges.map(edge => step_of(edge))
  var people = min(-surpluses[short], surpluses[path.nodes[0]])
  for step in steps {
    undone = step.could_undo(moves)
    if undone > 0 and costs[step.doorway] > 0 { people = min(people, undone) }
  }

  Route { steps, people }
}

// Moves people through the doorways to the places that are short of them, at the least cost. It's
// a minimum-cost flow, by successive shortest paths. graph's own is limited to 32-bit amounts, and
// a faulty sensor can report more than that.
import ./plan { Place, Plan }
import ./tally { Tally }

// What it costs to move one person through a doorway, in either direction.
pub type Cost = Int where 0 <= it <= max_cost

// The search takes each step's price as an i32, though it adds them up as Ints. A price is a
// doorway's cost plus the difference between two tolls, so each may take up half of that range.
// With quotas it can also include the sum of all the costs, which then have to be far smaller.
const max_cost = Int(i32.max_value()) / 2

// Brings every place up to its minimum, with people from the places that are above theirs. The
// outside has a minimum too, and there have to be enough people to go round. Returns how many were
// moved forward through each doorway, which is below zero if they were moved back.
//
// If there's a way that moves no more through any doorway than its quota, it's the cheapest of
// those. `tolls` has any further cost for each person that a place gives.
pub fn fill(
  edit tally: Tally,
  plan: Plan,
  minimums: [Int],
  costs: [Cost],
  quotas: Map<Size, Int> = Map(),
  tolls: Map<Place, Cost> = Map(),
) -> List<Int> {
  require tally.rooms.size == plan.rooms.size, minimums.size == plan.rooms.size + 1
  require costs.size == plan.doorways.size

  // The places, with the outside, always hold zero between them.
  proved require minimums.sum() <= 0
  claim tally.rooms.size == plan.rooms.size, result.size == plan.doorways.size

  // A short place ends at exactly its minimum. No other place gains anyone, or goes below its own.
  claim every place, minimum in minimums {
    minimum <= tally.held(place) <= max(minimum, (old tally).held(place))
  }

  // The result is all that was done to the rooms.
  claim every room, people in tally.rooms {
    people == (old tally).rooms[room] + plan.gain(room, result)
  }

  // Nobody is moved unless some place is short.
  spec is_none_short = every place, minimum in minimums { (old tally).held(place) >= minimum }
  claim if is_none_short {
    tally == old tally and every people in result { people == 0 }
  }

  var moves = List.filled(plan.doorways.size, 0)
  loop {
    invariant every place, minimum in minimums {
      min(minimum, (old tally).held(place))
        <= tally.held(place)
        <= max(minimum, (old tally).held(place))
    }

    surpluses = List.filled_by(minimums.size, place => tally.people_in(place) - minimums[place])
    short = surpluses.find_where(surplus => surplus < 0) else return moves
    proof someone_is_spare(tally, minimums, surpluses, short)
    route = cheapest_route(plan, surpluses, short, prices_of(costs, quotas, moves), tolls)
    follow(route, plan, edit tally, edit moves)
  }
}

// If there are enough people to go round and a place is short, then another has some to spare.
proof fn someone_is_spare(tally: Tally, minimums: [Int], surpluses: [Int], short: Int) {
  require minimums.size == tally.rooms.size + 1,
    surpluses.size == minimums.size,
    minimums.sum() <= 0
  require every place, surplus in surpluses { surplus == tally.held(place) - minimums[place] }
  require 0 <= short < surpluses.size, surpluses[short] < 0
  claim any surplus in surpluses { surplus > 0 }
}

// Takes a route's people from its first place to its last, and adds their crossings to `moves`.
fn follow(route: Route, plan: Plan, edit tally: Tally, edit moves: List<Int>) {
  proved require tally.rooms.size == plan.rooms.size, moves.size == plan.doorways.size
  proved require route.is_unbroken(plan)
  claim tally.rooms.size == plan.rooms.size, moves.size == plan.doorways.size
  claim every place in 0..=plan.rooms.size {
    tally.held(place) == (old tally).held(place) + route.gain(place, route.steps.size)
  }

  claim every room, people in tally.rooms {
    people - plan.gain(room, moves) == (old tally).rooms[room] - plan.gain(room, old moves)
  }

  for taken, step in route.steps {
    invariant every place in 0..=plan.rooms.size {
      tally.held(place) == (old tally).held(place) + route.gain(place, taken)
    }

    doorway = plan.doorways[step.doorway]
    people = route.people * step.direction
    tally.move(doorway.from, doorway.to, people)
    spec before = moves
    moves[step.doorway] += people
    prove every room in 0..plan.rooms.size {
      plan.gain(room, moves) == plan.gain(room, before) + doorway.gain(room, people)
    } by {
      one_more_move(plan, room, before, moves, step.doorway)
    }
  }
}

pub proof fn one_more_move(plan: Plan, place: Int, before: [Int], after: [Int], doorway: Int) {
  require before.size == plan.doorways.size, after.size == before.size, 0 <= doorway < before.size
  require every other, people in after { other == doorway or people == before[other] }
  claim plan.gain(place, after)
    == plan.gain(place, before)
      + plan.doorways[doorway].gain(place, after[doorway] - before[doorway])
}

// Some people's way from one place to a room. `first_stop` is where its first doorway leads.
pub data Trip { people: Int, doorways: List<Size>, first_stop: Place, to: Size } where people > 0

// Finds where the people went that a place gave to a `fill`, and takes them out of its `moves`, and
// out of what each place `gains` by those.
pub fn trips_from(
  source: Place,
  plan: Plan,
  edit moves: List<Int>,
  edit gains: List<Int>,
) -> List<Trip> {
  var trips = List<Trip>()
  while gains[source] < 0 {
    var place = source, people = -gains[source], steps = List<Step>()
    while gains[place] <= 0 {
      exits = plan.doorways_of(place).map(doorway => step_from(place, plan, doorway))
      step = exits.first_where(exit => exit.direction * moves[exit.doorway] > 0)
        else panic("all who are moved end somewhere")
      people = min(people, moves[step.doorway].abs())
      place = plan.doorways[step.doorway].beyond(place)
      steps.push(step)
    }

    people = min(people, gains[place])
    for step in steps { moves[step.doorway] -= step.direction * people }
    gains[source] += people
    gains[place] -= people
    first_stop = plan.doorways[steps[0].doorway].beyond(source)
    trips.push(Trip { people, doorways: steps.map(step => step.doorway), first_stop, to: place })
  }

  trips
}

// Takes its people from `source` to its room, and adds their crossings to `moves`.
pub fn Trip.follow(self, source: Place, plan: Plan, edit tally: Tally, edit moves: List<Int>) {
  require tally.rooms.size == plan.rooms.size, moves.size == plan.doorways.size
  claim tally.rooms.size == plan.rooms.size, moves.size == plan.doorways.size
  claim every room, people in tally.rooms {
    gain = (if room == @to { @people } else { 0 }) - (if room == source { @people } else { 0 })
    people == (old tally).rooms[room] + gain
      and plan.gain(room, moves) == plan.gain(room, old moves) + gain
  }

  var route = Route { places: [source], steps: [], people: @people }
  for taken, doorway in @doorways {
    route.steps.push(step_from(route.places[taken], plan, doorway))
    route.places.push(plan.doorways[doorway].beyond(route.places[taken]))
  }

  if not route.is_unbroken(plan) or route.places[route.steps.size] != @to {
    panic("a trip leads from its source to its room")
  }

  follow(route, plan, edit tally, edit moves)
}

fn step_from(place: Place, plan: Plan, doorway: Size) -> Step {
  Step { doorway, direction: if plan.doorways[doorway].from == place { 1 } else { -1 } }
}

// The direction is 1 for forward and -1 for back.
data Step { doorway: Size, direction: Int }
data Route { places: List<Place>, steps: List<Step>, people: Int }

// Whether each step leads from one of the route's places to the next.
fn Route.is_unbroken(self, plan: Plan) -> Bool {
  @places.size == @steps.size + 1 and every index, step in @steps {
    plan.doorways.get(step.doorway) is some(doorway) and match step.direction {
      1 => doorway.from == @places[index] and doorway.to == @places[index + 1]
      -1 => doorway.to == @places[index] and doorway.from == @places[index + 1]
      else => false
    }
  }
}

// What a place has gained once the route's people have taken this many of its steps.
spec fn Route.gain(self, place: Int, taken: Int) -> Int {
  (if @places.get(taken) is some(end) and end == place { @people } else { 0 })
    - (if @places.first() is some(start) and start == place { @people } else { 0 })
}

// The step that an edge of `Plan.network` stands for.
fn step_of(edge: Size) -> Step {
  Step { doorway: edge / 2, direction: if edge % 2 == 0 { 1 } else { -1 } }
}

// What a step costs for each person, and how many can take it at that price, unless any number can.
data Price { each: Int, people: Int? }

// The price of each edge of `Plan.network`, after these moves. Undoing an earlier move gets its
// cost back, so an early choice can't force a dearer one later.
fn prices_of(costs: [Cost], quotas: Map<Size, Int>, moves: [Int]) -> List<Price> {
  // What's added for each person beyond a doorway's quota. It's more than any way round could cost.
  surcharge = costs.sum() + 1
  List.filled_by(2 * costs.size, edge => {
    step = step_of(edge)
    cost = costs[step.doorway]
    moved = step.direction * moves[step.doorway]
    match quotas.get(step.doorway) {
      some(quota) if moved < -quota => Price { each: -cost - surcharge, people: -quota - moved }
      _ if moved < 0 and cost > 0 => Price { each: -cost, people: -moved }
      some(quota) if moved < quota => Price { each: cost, people: quota - moved }
      some(_) => Price { each: cost + surcharge, people: none }
      none => Price { each: cost, people: none }
    }
  })
}

// Finds the cheapest way to bring people to `short`, and how many can come that way.
fn cheapest_route(
  plan: Plan,
  surpluses: [Int],
  short: Size,
  prices: [Price],
  tolls: Map<Place, Cost>,
) -> Route {
  // With the Plan's promise that all places are connected, this is why there's always a route.
  proved require any surplus in surpluses { surplus > 0 }
  proved require short < surpluses.size and surpluses[short] < 0
  claim result.is_unbroken(plan) and result.places[result.steps.size] == short
  claim surpluses.get(result.places[0]) is some(spare)
    and 0 < result.people <= min(spare, -surpluses[short])

  var sources = List<Int>()
  for place, surplus in surpluses {
    if surplus > 0 { sources.push(place) }
  }

  // The tolls along a route cancel, except those of its two ends, and every route ends at `short`.
  toll = List.filled_by(surpluses.size, place => tolls.get(place) else 0)
  edge_costs = List.filled_by(prices.size, edge => {
    step = step_of(edge)
    ends = plan.doorways[step.doorway]
    i32(prices[edge].each + step.direction * (toll[ends.from] - toll[ends.to]))
  })

  // allow(slow-guard): checking the sources costs less than the search itself.
  paths = plan.network().bellman_ford(sources, edge_costs) catch _ {
    panic("the moves so far are the cheapest, so no loop can save anything")
  }

  path = paths.path(short) else panic("some place has people to spare, and all are connected")
  steps = path.edges.map(edge => step_of(edge))
  var people = min(-surpluses[short], surpluses[path.nodes[0]])
  for edge in path.edges {
    if prices[edge].people is some(most) { people = min(people, most) }
  }

  // graph's search is only tested, so the proofs rest on this check of its answer.
  route = Route { places: path.nodes.map(node => Place(node)), steps, people }
  if not route.is_unbroken(plan) or route.places[steps.size] != short or people <= 0 {
    panic("the route leads from a place with people to spare to the one that's short")
  }

  route
}

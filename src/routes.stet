// Moves people through the doorways to the places that are short of them, at the least cost. It's
// a minimum-cost flow, by successive shortest paths. graph's own is limited to 32-bit amounts, and
// a faulty sensor can report more than that.
import ./plan { Place, Plan }
import ./tally { Tally }

// What it costs to move one person through a doorway, in either direction.
pub type Cost = Int where 0 <= it <= max_cost

// The search takes each step's price as an i32, though it adds them up as Ints. A price is a
// doorway's cost plus the difference between two tolls, so each may take up half of that range.
// With quotas it can also include the sum of all the costs, which then have to be far smaller.
const max_cost = Int(i32.max_value()) / 2

// Brings every place up to its minimum, with people from the places that are above theirs. The
// outside has a minimum too, and there have to be enough people to go round. Returns how many were
// moved forward through each doorway, which is below zero if they were moved back.
//
// If there's a way that moves no more through any doorway than its quota, it's the cheapest of
// those. `tolls` has any further cost for each person that a place gives.
pub fn fill(
  edit tally: Tally,
  plan: Plan,
  minimums: [Int],
  costs: [Cost],
  quotas: Map<Size, Int> = Map(),
  tolls: Map<Place, Cost> = Map(),
) -> List<Int> {
  require tally.rooms.size == plan.rooms.size, minimums.size == plan.rooms.size + 1
  require costs.size == plan.doorways.size

  // The places, with the outside, always hold zero between them.
  proved require minimums.sum() <= 0
  claim tally.rooms.size == plan.rooms.size, result.size == plan.doorways.size

  // A short place ends at exactly its minimum. No other place gains anyone, or goes below its own.
  claim every place, minimum in minimums {
    minimum <= tally.held(place) <= max(minimum, (old tally).held(place))
  }

  // The result is all that was done to the rooms.
  claim every room, people in tally.rooms {
    people == (old tally).rooms[room] + plan.gain(room, result)
  }

  // Nobody is moved unless some place is short.
  spec is_none_short = every place, minimum in minimums { (old tally).held(place) >= minimum }
  claim if is_none_short {
    tally == old tally and every people in result { people == 0 }
  }

  var moves = List.filled(plan.doorways.size, 0)
  loop {
    // A place only ever moves toward its minimum.
    invariant every place, minimum in minimums {
      min(minimum, (old tally).held(place))
        <= tally.held(place)
        <= max(minimum, (old tally).held(place))
    }

    surpluses = List.filled_by(minimums.size, place => tally.people_in(place) - minimums[place])
    short = surpluses.find_where(surplus => surplus < 0) else return moves
    proof someone_is_spare(tally, minimums, surpluses, short)
    (source, route) = cheapest_route(plan, surpluses, short, prices_of(costs, quotas, moves), tolls)
    route.follow(source, plan, edit tally, edit moves)
  }
}

// If there are enough people to go round and a place is short, then another has some to spare.
proof fn someone_is_spare(tally: Tally, minimums: [Int], surpluses: [Int], short: Int) {
  require minimums.size == tally.rooms.size + 1,
    surpluses.size == minimums.size,
    minimums.sum() <= 0
  require every place, surplus in surpluses { surplus == tally.held(place) - minimums[place] }
  require 0 <= short < surpluses.size, surpluses[short] < 0
  claim any surplus in surpluses { surplus > 0 }
}

// ## Routes

// Some people's way from a source, which is kept beside it. `first_stop` is where its first doorway
// leads.
pub data Route { people: Int, doorways: List<Size>, first_stop: Place, to: Place } where people > 0

// Takes its people from `source` to its end, and adds their crossings to `moves`.
pub fn Route.follow(self, source: Place, plan: Plan, edit tally: Tally, edit moves: List<Int>) {
  require tally.rooms.size == plan.rooms.size, moves.size == plan.doorways.size
  claim tally.rooms.size == plan.rooms.size, moves.size == plan.doorways.size
  claim has_moved(old tally, tally, @people, source, @to)
  claim every room, people in tally.rooms {
    people - plan.gain(room, moves) == (old tally).rooms[room] - plan.gain(room, old moves)
  }

  // A route comes from graph's search, which is only tested, or from saved data. So the proofs rest
  // on these checks that it's unbroken.
  var place = source
  for index in @doorways {
    invariant has_moved(old tally, tally, @people, source, place)

    doorway = plan.doorways[index]
    if not doorway.touches(place) { panic("each doorway of a route leads on from the last") }
    people = @people * doorway.direction_from(place)
    tally.move(doorway.from, doorway.to, people)
    place = doorway.beyond(place)
    spec before = moves
    moves[index] += people
    prove every room in 0..plan.rooms.size {
      plan.gain(room, moves) == plan.gain(room, before) + doorway.gain(room, people)
    } by {
      one_more_move(plan, room, before, moves, index)
    }
  }

  if place != @to { panic("a route's doorways lead to its end") }
}

// Whether the only change is that these people have gone from one place to another.
pub spec fn has_moved(before: Tally, after: Tally, people: Int, from: Int, to: Int) -> Bool {
  every place in 0..=before.rooms.size {
    after.held(place)
      == before.held(place)
        + (if place == to { people } else { 0 })
        - (if place == from { people } else { 0 })
  }
}

pub proof fn one_more_move(plan: Plan, place: Int, before: [Int], after: [Int], doorway: Int) {
  require before.size == plan.doorways.size, after.size == before.size, 0 <= doorway < before.size
  require every other, people in after { other == doorway or people == before[other] }
  claim plan.gain(place, after)
    == plan.gain(place, before)
      + plan.doorways[doorway].gain(place, after[doorway] - before[doorway])
}

// Finds where the people went that a place gave to a `fill`, and takes them out of its `moves`, and
// out of what each place `gains` by those.
pub fn taken_from(
  source: Place,
  plan: Plan,
  edit moves: List<Int>,
  edit gains: List<Int>,
) -> List<Route> {
  var found = List<Route>()
  while gains[source] < 0 {
    var place = source, people = -gains[source], doorways = List<Size>()
    while gains[place] <= 0 {
      exits = plan.doorways_of(place)
      doorway = exits.first_where(
        exit => plan.doorways[exit].direction_from(place) * moves[exit] > 0
      ) else panic("all who are moved end somewhere")
      people = min(people, moves[doorway].abs())
      place = plan.doorways[doorway].beyond(place)
      doorways.push(doorway)
    }

    people = min(people, gains[place])
    for doorway in doorways { moves[doorway] -= moves[doorway].sign() * people }
    gains[source] += people
    gains[place] -= people
    first_stop = plan.doorways[doorways[0]].beyond(source)
    found.push(Route { people, doorways, first_stop, to: place })
  }

  found
}

// ## The search

// The direction is 1 for forward and -1 for back.
data Step { doorway: Size, direction: Int }

// The step that an edge of `Plan.network` stands for.
fn step_of(edge: Size) -> Step {
  Step { doorway: edge / 2, direction: if edge % 2 == 0 { 1 } else { -1 } }
}

// What a step costs for each person, and how many can take it at that price, unless any number can.
data Price { each: Int, people: Int? }

// The price of each edge of `Plan.network`, after these moves. Undoing an earlier move gets its
// cost back, so an early choice can't force a dearer one later.
fn prices_of(costs: [Cost], quotas: Map<Size, Int>, moves: [Int]) -> List<Price> {
  // What's added for each person beyond a doorway's quota. It's more than any way round could cost.
  surcharge = costs.sum() + 1
  List.filled_by(2 * costs.size, edge => {
    step = step_of(edge)
    cost = costs[step.doorway]
    moved = step.direction * moves[step.doorway]
    match quotas.get(step.doorway) {
      some(quota) if moved < -quota => Price { each: -cost - surcharge, people: -quota - moved }
      _ if moved < 0 and cost > 0 => Price { each: -cost, people: -moved }
      some(quota) if moved < quota => Price { each: cost, people: quota - moved }
      some(_) => Price { each: cost + surcharge, people: none }
      none => Price { each: cost, people: none }
    }
  })
}

// Finds the cheapest source and route for bringing people to `short`, with as many as can come.
fn cheapest_route(
  plan: Plan,
  surpluses: [Int],
  short: Size,
  prices: [Price],
  tolls: Map<Place, Cost>,
) -> (Place, Route) {
  // With the Plan's promise that all places are connected, this is why there's always a route.
  proved require any surplus in surpluses { surplus > 0 }
  proved require short < surpluses.size and surpluses[short] < 0
  claim result.1.to == short
  claim surpluses.get(result.0) is some(spare)
    and 0 < result.1.people <= min(spare, -surpluses[short])

  var sources = List<Int>()
  for place, surplus in surpluses {
    if surplus > 0 { sources.push(place) }
  }

  // The tolls along a route cancel, except those of its two ends, and every route ends at `short`.
  toll = List.filled_by(surpluses.size, place => tolls.get(place) else 0)
  edge_costs = List.filled_by(prices.size, edge => {
    step = step_of(edge)
    ends = plan.doorways[step.doorway]
    i32(prices[edge].each + step.direction * (toll[ends.from] - toll[ends.to]))
  })

  // allow(slow-guard): checking the sources costs less than the search itself.
  paths = plan.network().bellman_ford(sources, edge_costs) catch _ {
    panic("the moves so far are the cheapest, so no loop can save anything")
  }

  path = paths.path(short) else panic("some place has people to spare, and all are connected")
  source = Place(path.nodes[0])
  var people = min(-surpluses[short], surpluses[source])
  for edge in path.edges {
    if prices[edge].people is some(most) { people = min(people, most) }
  }

  doorways = path.edges.map(edge => step_of(edge).doorway)
  (source, Route { people, doorways, first_stop: path.nodes[1], to: short })
}

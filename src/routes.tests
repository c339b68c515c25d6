import random
import ./plans { mansion, plan_of }

fn tally_of(rooms: [Int]) -> Tally {
  var tally = Tally(rooms.size)
  for room, people in rooms { tally.move(rooms.size, room, people) }
  tally
}

// The outside's minimum lets it give anyone that's needed.
const open_house = [0, 0, 0, 0, -1000]

test "a short room is filled along the cheapest way" {
  var tally = tally_of([0, 0, -2, 0])
  expect fill(edit tally, mansion(), open_house, [9, 1, 1, 5, 1]) == [0, -2, -2, 2, 0]
  expect tally.rooms == [0, 0, 0, 0] and tally.total == 0
}

test "a place gives only what it has above its minimum" {
  var tally = tally_of([0, 0, -3, 5])
  expect fill(edit tally, mansion(), [0, 0, 0, 4, -1000], [5, 5, 5, 5, 1]) == [2, 0, 0, 2, -1]
  expect tally.rooms == [0, 0, 0, 4]
}

test "a move is undone when that makes the whole cheaper" {
  corridor = plan_of("a b c", ["x outside a", "y a b", "z b c"])
  var tally = tally_of([-1, 1, -1])
  expect fill(edit tally, corridor, [0, 0, 0, -1000], [2, 1, 1]) == [1, 0, 1]
}

type Few = Int where -2 <= it <= 2
type SmallCost = Int where 0 <= it <= 4

test "no other way to empty the house is cheaper" (people: [Few; 3], drawn: [SmallCost; 5]) {
  ring = plan_of("a b c", ["v outside a", "w a b", "x b c", "y c outside", "z a c"])
  costs: List<Cost> = drawn.map(cost => Cost(cost))
  var tally = tally_of(people.map(n => Int(n)))
  moves = fill(edit tally, ring, [0, 0, 0, 0], costs)
  expect tally.rooms == [0, 0, 0]

  // Choosing what goes through v and z decides the rest.
  var ways = List<List<Int>>()
  for v in -6..=6 {
    for z in -6..=6 {
      w = people[0] + v - z
      x = people[1] + w
      ways.push([v, w, x, people[2] + x + z, z])
    }
  }

  expect ways.has(moves)
  expect ways.all(way => price(way, costs) >= price(moves, costs))
}

fn price(moves: [Int], costs: [Cost]) -> Int {
  List.filled_by(moves.size, i => moves[i].abs() * costs[i]).sum()
}

test "huge numbers take no longer than small ones" (people: [i32; 4], drawn: [SmallCost; 5]) {
  var tally = tally_of(people.map(n => Int(n) * 1000 + 1))
  _ = fill(edit tally, mansion(), [0, 0, 0, 0, 0], drawn.map(cost => Cost(cost)))
  expect tally.rooms == [0, 0, 0, 0]
}

// Whether moving one more person somehow would make the whole cheaper: round a loop, or from a
// place that still has someone to spare to one that gave someone. It's Floyd and Warshall's search.
fn could_be_cheaper(plan: Plan, moves: [Int], costs: [Cost], spare: [Int], given: [Int]) -> Bool {
  places = plan.rooms.size + 1
  var least = List.filled(places, List.filled(places, 1 << 40))
  for index, doorway in plan.doorways {
    for (from, to, step) in [(doorway.from, doorway.to, 1), (doorway.to, doorway.from, -1)] {
      extra = ((moves[index] + step).abs() - moves[index].abs()) * costs[index]
      least[from][to] = min(least[from][to], extra)
    }
  }

  for via in 0..places {
    for from in 0..places {
      for to in 0..places {
        least[from][to] = min(least[from][to], least[from][via] + least[via][to])
      }
    }
  }

  any from in 0..places {
    least[from][from] < 0
      or any to in 0..places { spare[from] > 0 and given[to] > 0 and least[from][to] < 0 }
  }
}

test "on any plan, every short place is filled, and no other way is cheaper" (seed: u32) {
  var rng = random.new(seed)
  plan = plans.random_plan(edit rng)
  costs = plan.doorways.map(_ => Cost(rng.below(5)))
  var minimums = plan.rooms.map(_ => rng.below(3))
  minimums.push(-minimums.sum() - each(0, 3, 100))
  before = tally_of(plan.rooms.map(_ => rng.below(13) - 6))

  var tally = copy before
  moves = fill(edit tally, plan, minimums, costs)
  spare = List.filled_by(minimums.size, place => tally.people_in(place) - minimums[place])
  given = List.filled_by(minimums.size, place => before.people_in(place) - tally.people_in(place))
  expect spare.all(people => people >= 0)
  expect not could_be_cheaper(plan, moves, costs, spare, given)
}

import random
import ./plans { mansion, plan_of }

fn complete(nets: [Int]) -> List<Account> {
  nets.map(net_forward => Account { net_forward, crossings: net_forward.abs(), is_complete: true })
}

// The doorways are front, passage, back, stairs and study-door. Tours come in at the front, and
// leave by the back.
fn tours(people: Int) -> List<Int> { [people, people, people, 0, 0] }

test "one sensor's miscount is found exactly, wherever it is" (people: u16, missed: i32) {
  faulty = each(0..5)
  var nets = tours(people), expected = List.filled(5, 0)
  nets[faulty] -= missed
  expected[faulty] = missed
  expect find_miscounts(mansion(), complete(nets)) == expected
}

test "two sensors' miscounts are found when one doorway can't explain both" {
  expect find_miscounts(mansion(), complete([37, 40, 40, 2, 0])) == [3, 0, 0, -2, 0]
}

test "sensors that aren't up to date explain all that they can" {
  var accounts = complete([30, 35, 40, 0, 0])
  for late in [0, 1] { accounts[late].is_complete = false }
  expect find_miscounts(mansion(), accounts) == [10, 5, 0, 0, 0]
}

test "two doorways between the same places share the blame, unless one isn't up to date" {
  porch = plan_of("hall", ["way-in outside hall", "way-out hall outside"])
  var accounts = complete([10, 7])
  expect find_miscounts(porch, accounts) == [-3, 3]
  accounts[1].is_complete = false
  expect find_miscounts(porch, accounts) == [0, 3]
}

test "on any plan, a lone miscount is laid on its doorway and its twins, and no other" (
  seed: u32,
  missed: i16,
) {
  var rng = random.new(seed)
  plan = plans.random_plan(edit rng)
  faulty = rng.below(plan.doorways.size)
  var nets = List.filled(plan.doorways.size, 0)
  nets[faulty] -= missed

  Doorway { from, to, .. } = plan.doorways[faulty]
  expected = plan.doorways.map(doorway => {
    if not doorway.touches(from) or not doorway.touches(to) { return 0 }
    if doorway.from == from { Int(missed) } else { -Int(missed) }
  })

  expect find_miscounts(plan, complete(nets)) == expected
}

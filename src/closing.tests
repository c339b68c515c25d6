import random
import ./plans { mansion, plan_of }

fn complete(nets: [Int]) -> List<Account> {
  nets.map(net_forward => Account { net_forward, crossings: net_forward.abs(), is_complete: true })
}

// The doorways are front, passage, back, stairs and study-door. Tours come in at the front, and
// leave by the back.
fn tours(people: Int) -> List<Int> { [people, people, people, 0, 0] }

test "one sensor's miscount is found exactly, unless its loop's allowances cover it" (
  people: u16,
  missed: i32,
) {
  faulty = each(0..5)
  var nets = tours(people), expected = List.filled(5, 0)
  nets[faulty] -= missed

  // What's beyond its own allowance is laid on the rest of the loop, if it's within theirs.
  beyond = max(Int(missed).abs() - let_pass(nets[faulty].abs()), 0)
  if faulty < 3 and beyond <= let_pass(people) { expected = tours(-missed.sign() * beyond) }
  expected[faulty] += missed
  expect find_miscounts(mansion(), complete(nets)) == expected
}

test "two sensors' miscounts are found when one doorway can't explain both" {
  expect find_miscounts(mansion(), complete([37, 40, 40, 2, 0])) == [3, 0, 0, -2, 0]
}

test "sensors that aren't up to date explain all that they can" {
  var accounts = complete([30, 35, 40, 0, 0])
  for late in [0, 1] { accounts[late].is_complete = false }
  expect find_miscounts(mansion(), accounts) == [10, 5, 0, 0, 0]
}

test "two doorways between the same places share the blame, unless one isn't up to date" {
  porch = plan_of("hall", ["way-in outside hall", "way-out hall outside"])
  var accounts = complete([10, 7])
  expect find_miscounts(porch, accounts) == [-3, 3]
  accounts[1].is_complete = false
  expect find_miscounts(porch, accounts) == [0, 3]
}

test "on any plan, a lone miscount is laid on its doorway and its twins, and no other" (
  seed: u32,
  missed: i16,
) {
  var rng = random.new(seed)
  plan = plans.random_plan(edit rng)
  faulty = rng.below(plan.doorways.size)
  var nets = List.filled(plan.doorways.size, 0)
  nets[faulty] -= missed

  Doorway { from, to, .. } = plan.doorways[faulty]
  expected = plan.doorways.map(doorway => {
    if not doorway.touches(from) or not doorway.touches(to) { return 0 }
    if doorway.from == from { Int(missed) } else { -Int(missed) }
  })

  expect find_miscounts(plan, complete(nets)) == expected
}

// What a check lets pass, as NOTES.md gives it.
fn let_pass(crossings: Int) -> Int {
  if crossings >= 200 { crossings / 200 } else if crossings >= 20 { 1 } else { 0 }
}

test "on any plan, misses within the allowances are explained within them, at any size" (
  seed: u32,
) {
  var rng = random.new(seed)
  plan = plans.random_plan(edit rng)
  most = each(30, 3000, 1 << 50)
  var accounts = plan.doorways.map(_ => Account {
    net_forward: 0,
    crossings: rng.below(if rng.below(2) == 0 { most } else { 500 }),
    is_complete: true,
  })

  twins = plan.doorways.map(ends => (min(ends.from, ends.to), max(ends.from, ends.to)))
  var allowed = Map<(Int, Int), Int>()
  for index, account in accounts { allowed.get_or_insert(twins[index], 0) += account.crossings }
  for pair, crossings in copy allowed {
    allowed[pair] = let_pass(crossings)
    missed = if rng.below(2) == 0 {
      let_pass(crossings)
    } else {
      rng.below(let_pass(crossings) + 1)
    }

    faulty = twins.find(pair) else panic("some doorway joins them")
    accounts[faulty].net_forward = if rng.below(2) == 0 { missed } else { -missed }
  }

  for index, miscount in find_miscounts(plan, accounts) {
    expect miscount.abs() <= allowed[twins[index]]
  }
}

test "a closing chooses as a search of every explanation would" (seed: u32) {
  // The last two are twins, and face opposite ways.
  ring = plan_of("a b c", ["v outside a", "w a b", "x b c", "y c outside", "z a c", "twin c a"])
  var rng = random.new(seed)
  accounts = List.filled_by(6, _ => Account {
    net_forward: rng.below(5) - 2,
    crossings: [5, 15, 20, 300, 400, 900][rng.below(6)],
    is_complete: rng.below(8) > 0,
  })

  // The twins are one doorway here, which is free and has no limit if either isn't up to date.
  var nets = accounts[..5].map(account => account.net_forward)
  nets[4] -= accounts[5].net_forward
  var allowed: List<Int?> = accounts[..5].map(account => {
    if account.is_complete { let_pass(account.crossings) } else { none }
  })

  are_twins_judged = accounts[4].is_complete and accounts[5].is_complete
  allowed[4] = if are_twins_judged {
    let_pass(accounts[4].crossings + accounts[5].crossings)
  } else {
    none
  }

  // The house is empty, so whoever truly came in by v left by y, after z or else after w and x.
  var ways = List<List<Int>>()
  for v in -14..=14 {
    for z in -16..=16 {
      truth = [v, v - z, v - z, v, z]
      ways.push(List.filled_by(5, index => truth[index] - nets[index]))
    }
  }

  within = ways.filter(way => every i, limit in allowed {
    limit is not some(most) or way[i].abs() <= most
  })

  choices = if within.is_empty() { ways } else { within }

  var found = find_miscounts(ring, accounts)
  twin = found.remove(5)
  if are_twins_judged { expect twin == -found[4] } else { found[4] -= twin }
  expect choices.has(found)
  expect choices.all(way => judged_miscounts(way, allowed) >= judged_miscounts(found, allowed))
}

fn judged_miscounts(way: [Int], allowed: [Int?]) -> Int {
  List.filled_by(way.size, i => if allowed[i] is none { 0 } else { way[i].abs() }).sum()
}

// The closing check. The house was empty at the last closing and is empty now, so whatever the
// sensors' totals leave in a room is a miscount at some doorway.
//
// It's given only what the sensors reported. If it also knew of repairs or trust, a sensor that was
// blamed once would get the next repairs, and be blamed for those too.
part proofs/closing

import ./plan { Doorway, Plan }
import ./routes
import ./tally { Tally }
import ./trust

// What a sensor has reported since the last closing, and whether that's up to date.
pub data Account { net_forward: Int, crossings: Int, is_complete: Bool }

// Returns how many more people went forward through each doorway than its sensor's net count says.
// It's the explanation that takes the fewest miscounts by sensors that are up to date, out of those
// that keep all of them within their allowances if there are any.
pub fn find_miscounts(plan: Plan, accounts: [Account]) -> List<Int> {
  require accounts.size == plan.doorways.size
  claim result.size == plan.doorways.size

  // **The miscounts explain all that's left in the rooms,** if twins' shared one is counted once.
  claim explains(plan, accounts, result)

  // **Nobody is blamed if the totals balance.**
  claim if is_balanced(plan, accounts) {
    every miscount in result { miscount == 0 }
  }

  allowances = allowances_of(plan, accounts)
  fewest = explain(plan, accounts, quotas: Map())
  if are_within(fewest, allowances) { return fewest }
  lenient = explain(plan, accounts, quotas_of(plan, allowances))
  if are_within(lenient, allowances) { lenient } else { fewest }
}

// What its check lets pass, for each sensor that's up to date. Twins have the same one.
fn allowances_of(plan: Plan, accounts: [Account]) -> Map<Size, Int> {
  var allowances = Map<Size, Int>()
  for index, shared in twins_crossings(plan, accounts) {
    account = accounts[index]
    if account.is_complete {
      allowances[index] = trust.allowance(account.crossings + shared)
    }
  }

  allowances
}

fn are_within(miscounts: [Int], allowances: Map<Size, Int>) -> Bool {
  allowances.all((doorway, allowance) => miscounts[doorway].abs() <= allowance)
}

// Twins share one allowance, so only the first of them gets it as a quota.
fn quotas_of(plan: Plan, allowances: Map<Size, Int>) -> Map<Size, Int> {
  var quotas = Map<Size, Int>()
  for doorway, allowance in allowances {
    is_taken =
      quotas.any((other, _) => alignment(plan.doorways[doorway], plan.doorways[other]) != 0)
    quotas[doorway] = if is_taken { 0 } else { allowance }
  }

  quotas
}

// The explanation with the fewest miscounts, which keeps to the quotas if any can.
fn explain(plan: Plan, accounts: [Account], quotas: Map<Size, Int>) -> List<Int> {
  require accounts.size == plan.doorways.size
  claim result.size == plan.doorways.size and explains(plan, accounts, result)
  claim if is_balanced(plan, accounts) {
    every miscount in result { miscount == 0 }
  }

  var tally = Tally(plan.rooms.size)
  spec nets = accounts.map(account => account.net_forward)
  for index, doorway in plan.doorways {
    invariant every room, people in tally.rooms {
      people
        == range_list(0, index).sum(done => plan.doorways[done].gain(room, nets.get(done) else 0))
    }

    tally.move(doorway.from, doorway.to, accounts[index].net_forward)
  }

  prove every room, people in tally.rooms { people == left_in(plan, accounts, room) }
  prove if is_balanced(plan, accounts) {
    every people in tally.rooms { people == 0 }
  }

  costs: List<routes.Cost> = accounts.map(account => if account.is_complete { 1 } else { 0 })
  moves = routes.fill(edit tally, plan, List.filled(plan.rooms.size + 1, 0), costs, quotas)

  // No place is below zero now, not even the outside, and they add up to zero. So all are empty.
  prove tally.held(plan.rooms.size) >= 0
  prove every room, people in tally.rooms { tally.held(room) >= 0 and people >= 0 }
  prove tally.rooms.sum() == 0
  prove every people in tally.rooms { people == 0 }

  miscounts = List.filled_by(moves.size, index => miscount_of(plan, accounts, moves, index))
  prove miscounts == blames(plan, accounts, moves, moves.size)
  prove every room in 0..plan.rooms.size {
    plan.gain(room, without_repeats(plan, accounts, miscounts)) == plan.gain(room, moves)
  } by {
    blames_add_up(plan, accounts, moves, room, moves.size)
  }

  miscounts
}

spec fn explains(plan: Plan, accounts: [Account], miscounts: [Int]) -> Bool {
  every room in 0..plan.rooms.size {
    left_in(plan, accounts, room) + plan.gain(room, without_repeats(plan, accounts, miscounts)) == 0
  }
}

// The people that the sensors' totals alone leave in a room.
pub spec fn left_in(plan: Plan, accounts: [Account], room: Int) -> Int {
  plan.gain(room, accounts.map(account => account.net_forward))
}

pub spec fn is_balanced(plan: Plan, accounts: [Account]) -> Bool {
  every room in 0..plan.rooms.size { left_in(plan, accounts, room) == 0 }
}

// Whether two doorways join the same places, and both of their sensors are up to date.
spec fn are_twins(plan: Plan, accounts: [Account], one: Int, other: Int) -> Bool {
  plan.doorways.get(one) is some(a)
    and plan.doorways.get(other) is some(b)
    and ((a.from == b.from and a.to == b.to) or (a.from == b.to and a.to == b.from))
    and accounts.get(one)?.is_complete == true
    and accounts.get(other)?.is_complete == true
}

spec fn is_repeat(plan: Plan, accounts: [Account], index: Int) -> Bool {
  any earlier in 0..index { are_twins(plan, accounts, earlier, index) }
}

spec fn without_repeats(plan: Plan, accounts: [Account], miscounts: [Int]) -> [Int] {
  range_list(0, miscounts.size)
    .map(index => if is_repeat(plan, accounts, index) { 0 } else { miscounts[index] })
}

// Nothing can tell apart two doorways that join the same places, so each gets the blame for both.
fn miscount_of(plan: Plan, accounts: [Account], moves: [Int], index: Size) -> Int {
  require index < plan.doorways.size,
    accounts.size == plan.doorways.size,
    moves.size == accounts.size
  claim result == blame(plan, accounts, moves, index, moves.size)
  claim if every people in moves { people == 0 } { result == 0 }

  if not accounts[index].is_complete { return moves[index] }

  var miscount = 0
  for other, doorway in plan.doorways {
    if accounts[other].is_complete {
      miscount += alignment(plan.doorways[index], doorway) * moves[other]
    }
  }

  miscount
}

// For each doorway, the crossings at those of its twins that are up to date.
pub fn twins_crossings(plan: Plan, accounts: [Account]) -> List<Int> {
  require accounts.size == plan.doorways.size
  claim result.size == plan.doorways.size

  List.filled_by(accounts.size, index => {
    var crossings = 0
    for other, account in accounts {
      is_twin = other != index and alignment(plan.doorways[index], plan.doorways[other]) != 0
      if is_twin and account.is_complete { crossings += account.crossings }
    }

    crossings
  })
}

// Returns 1 if two doorways join the same places the same way round, -1 if they join them the other
// way round, and otherwise 0.
fn alignment(a: Doorway, b: Doorway) -> Int {
  if (a.from, a.to) == (b.from, b.to) {
    1
  } else if (a.from, a.to) == (b.to, b.from) {
    -1
  } else {
    0
  }
}

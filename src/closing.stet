// The closing check. The house was empty at the last closing and is empty now, so whatever the
// sensors' totals leave in a room is a miscount at some doorway.
//
// It's given only what the sensors reported. If it also knew of repairs or trust, a sensor that was
// blamed once would get the next repairs, and be blamed for those too.
import ./plan { Doorway, Plan }
import ./routes
import ./tally { Tally }

// What a sensor has reported since the last closing, and whether that's up to date.
pub data Account { net_forward: Int, is_complete: Bool }

// Returns how many more people went forward through each doorway than its sensor's net count says.
// It's the explanation that takes the fewest miscounts by sensors that are up to date.
pub fn find_miscounts(plan: Plan, accounts: [Account]) -> List<Int> {
  require accounts.size == plan.doorways.size
  claim result.size == plan.doorways.size

  var tally = Tally(plan.rooms.size)
  for index, doorway in plan.doorways {
    tally.move(doorway.from, doorway.to, accounts[index].net_forward)
  }

  costs: List<routes.Cost> = accounts.map(account => if account.is_complete { 1 } else { 0 })
  moves = routes.fill(edit tally, plan, List.filled(plan.rooms.size + 1, 0), costs)

  // Nothing can tell apart two doorways that join the same places, so each gets the blame for both.
  List.filled_by(moves.size, index => {
    if not accounts[index].is_complete { return moves[index] }
    var miscount = 0
    for other, doorway in plan.doorways {
      if accounts[other].is_complete {
        miscount += alignment(plan.doorways[index], doorway) * moves[other]
      }
    }

    miscount
  })
}

// Returns 1 if two doorways join the same places the same way round, -1 if they join them the other
// way round, and otherwise 0.
fn alignment(a: Doorway, b: Doorway) -> Int {
  if (a.from, a.to) == (b.from, b.to) {
    1
  } else if (a.from, a.to) == (b.to, b.from) {
    -1
  } else {
    0
  }
}

// What guides are shown, which is the saved counts plus the pending repairs.
part of house

pub data Estimate { rooms: List<Int>, total: Int, pending: List<Repair> }

// Repairs the shortfalls that late totals may yet explain. Apart from counted rooms' loans, that's
// worked out afresh each time, so there's nothing to undo when those totals come.
pub fn House.estimate(self, now: Moment) -> Estimate {
  // **No room shows fewer than zero people, and the rooms add up to the house total.**
  claim result.rooms.size == @plan.rooms.size
  claim every people in result.rooms { people >= 0 }
  claim result.rooms.sum() == result.total

  // **A counted room shows exactly what the guide counted,** whatever is pending elsewhere.
  claim every room in 0..@rooms.size {
    if @counted(room) is some(people) { result.rooms[room] == people }
  }

  // **No pending repair lowers a room that a guide has counted since the last closing.** It shows
  // its saved count, less its loans, with whatever its own shortfall adds.
  claim every room in 0..@rooms.size {
    if @is_protected(room) {
      result.rooms[room] == max(max(@tally.rooms[room], @saved_plus_missing(room)) - @lent(room), 0)
    }
  }

  // The pending repairs are all that it adds to the saved counts, and each is against its doorway.
  claim every index, room in @plan.rooms {
    result.rooms[index] == @tally.rooms[index] + repairs.gain(result.pending, room.name)
  }

  claim every repair in result.pending { repair.is_against_its_doorway(@plan) }

  // While no room is short, each shows just what its sensors and the recorded repairs say.
  spec is_none_short = every room, state in @rooms {
    state.shortfall is none and state.loans is none and @tally.rooms[room] >= 0
  }

  claim if is_none_short { result.rooms == @tally.rooms }

  minimums = List.filled_by(@rooms.size, room => @minimum(room))
  var tally = copy @tally
  pending = @move_lent(edit tally) + @repair(edit tally, minimums, now)
  Estimate { rooms: tally.rooms, total: tally.total, pending }
}

// Brings each room up to its minimum, along the least trusted doorways.
fn House.repair(self, edit tally: Tally, minimums: [Int], now: Moment) -> List<Repair> {
  require tally.rooms.size == @rooms.size, minimums.size == @rooms.size
  claim tally.rooms.size == @rooms.size
  claim every room, minimum in minimums {
    minimum <= tally.rooms[room] <= max(minimum, (old tally).rooms[room])
  }

  claim is_repaired(@plan, old tally, tally, result)
  claim every repair in result { repair.is_against_its_doorway(@plan) }
  claim if every room in 0..@rooms.size { (old tally).rooms[room] >= minimums[room] } {
    tally == old tally
  }

  repairs.of_moves(@plan, @route(edit tally, minimums, now))
}

// The same, but it returns how many were moved forward through each doorway.
fn House.route(self, edit tally: Tally, minimums: [Int], now: Moment) -> List<Int> {
  require tally.rooms.size == @rooms.size, minimums.size == @rooms.size

  // The outside can give everyone who's needed.
  needed = List.filled_by(minimums.size, room => max(minimums[room] - tally.rooms[room], 0)).sum()
  outside_minimum = tally.people_in(@plan.outside()) - needed

  costs = List.filled_by(@sensors.size, doorway => {
    repair_costs.of_doorway(@plan, @plan.doorways[doorway], @sensors[doorway].trust(now))
  })

  var tolls = Map<Place, routes.Cost>()
  for room in 0..@rooms.size { tolls[room] = repair_costs.of_source(@plan, room) }
  routes.fill(edit tally, @plan, minimums + [outside_minimum], costs, tolls: tolls)
}

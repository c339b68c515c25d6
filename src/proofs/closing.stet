// Why giving each of several twin doorways the blame for all of them still explains the day.
part of closing

// A doorway's blame for the moves through the first `count` doorways.
spec fn blame(plan: Plan, accounts: [Account], moves: [Int], index: Int, count: Int) -> Int {
  require 0 <= index < plan.doorways.size, 0 <= count <= plan.doorways.size
  require accounts.size == plan.doorways.size, moves.size == plan.doorways.size

  if count == 0 { return 0 }
  other = count - 1
  earlier = blame(plan, accounts, moves, index, other)
  if index != other and not are_twins(plan, accounts, index, other) { return earlier }
  is_same_way = plan.doorways[index].from == plan.doorways[other].from
  if is_same_way { earlier + moves[other] } else { earlier - moves[other] }
}

spec fn blames(plan: Plan, accounts: [Account], moves: [Int], count: Int) -> [Int] {
  require 0 <= count <= plan.doorways.size
  require accounts.size == plan.doorways.size, moves.size == plan.doorways.size

  range_list(0, moves.size).map(index => blame(plan, accounts, moves, index, count))
}

// Each doorway's move is counted once, under the first of its twins.
proof fn blames_add_up(plan: Plan, accounts: [Account], moves: [Int], room: Int, count: Int) {
  require 0 <= count <= plan.doorways.size
  require accounts.size == plan.doorways.size, moves.size == plan.doorways.size
  claim plan.gain(room, without_repeats(plan, accounts, blames(plan, accounts, moves, count)))
    == range_list(0, count).sum(index => plan.doorways[index].gain(room, moves.get(index) else 0))

  if count > 0 {
    last = count - 1
    blames_add_up(plan, accounts, moves, room, last)
    first =
      range_list(0, last).find_where(index => are_twins(plan, accounts, index, last)) else last
    before = without_repeats(plan, accounts, blames(plan, accounts, moves, last))
    after = without_repeats(plan, accounts, blames(plan, accounts, moves, count))
    prove not is_repeat(plan, accounts, first)
    prove every other in 0..moves.size { other == first or after[other] == before[other] }
    prove plan.doorways[first].gain(room, after[first] - before[first])
      == plan.doorways[last].gain(room, moves[last])
    routes.one_more_move(plan, room, before, after, first)
  }
}

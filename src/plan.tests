import ./plans { mansion, plan_of }

test "a doorway's ends are rooms' indexes, and the outside comes last" {
  expect mansion().doorways[0] == Doorway { name: "front", from: 4, to: 0 }
  expect mansion().rooms[3] == Room { name: "study", limit: 4 }
}

test "a plan that makes no sense is refused" {
  expect plan_of("a a", ["d outside a"]) fails Problem.name_in_use("a")
  expect plan_of("outside", []) fails Problem.name_in_use("outside")
  expect plan_of("a", ["d outside a", "d a outside"]) fails Problem.name_in_use("d")
  expect plan_of("a", ["d outside b"]) fails Problem.no_such_room("b")
  expect plan_of("a", ["d outside a", "e a a"]) fails Problem.leads_nowhere("e")
  expect plan_of("a b c", ["d a outside", "e b c"]) fails Problem.unreachable("b")
  expect plan_of("a ".repeat(max_rooms + 1), []) fails Problem.too_large
}

test "a name is one plain word" {
  expect Name.of("blue-room-2") is not none
  expect Name.of(each("", "Blue", "blue room", "a=b", "a,b", "x".repeat(33))) is none
}

test "an area has its rooms' indexes" {
  expect mansion().areas == [Area { name: "upstairs", rooms: [2, 3], limit: 12 }]
}

import ../plans { mansion }

test "in data of the first version, a room is protected if a guide's count has left a trace" {
  now = Moment.epoch()
  var tally = Tally(4)
  for room in 1..4 { tally.move(4, room, 3) }
  waiting = OpenCount {
    count: HeadCount { guide: "ann", at: now, people: each(u8(0), 2) },
    doubt: Doubt([3], now),
    from_outside: 2,
  }

  house = HouseV1 {
    plan: mansion(),
    tally,
    sensors: List.filled(5, Sensor()),
    rooms: [
      RoomStateV1 { is_anchored: true, counted_since: [3] },
      RoomStateV1 { is_anchored: true },
      RoomStateV1 { open_count: waiting },
      RoomStateV1 {},
    ],
  }
    .upgraded()
    .upgraded()

  expect house.rooms.map(room => room.is_protected) == [false, true, waiting.count.people > 0, true]
  expect house.estimate(now).rooms == [0, 3, 3, 3] and house.open_count(2) == waiting.count
}

test "in data of the second version, each short room keeps its own witnesses, and no more" {
  now = Moment.epoch()
  var tally = Tally(4)
  for room, people in [4, -1, 2, -2] { tally.move(4, room, people) }
  house = HouseV2 {
    plan: mansion(),
    tally,
    sensors: List.filled(5, Sensor()),
    rooms: [
      RoomStateV2 { witnesses: 4 },
      RoomStateV2 { shortfall: Shortfall { people: 1, doubt: Doubt([2], now) } },
      RoomStateV2 { witnesses: 2 },
      RoomStateV2 { shortfall: Shortfall { people: 2, doubt: Doubt([4], now) } },
    ],
  }.upgraded()

  expect List.filled_by(4, room => house.witnesses.people_in(room)) == [1, 0, 2, 0]
  expect house.estimate(now).rooms == [4, 0, 2, 0]
}

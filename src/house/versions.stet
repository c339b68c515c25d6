// The house as earlier versions of the saved data have it.
part of house

// The first didn't mark protected rooms.
data RoomStateV1 {
  shortfall: Shortfall? = none,
  counted_since: List<Size> = [],  // the rooms that a guide had counted during that shortfall
  witnesses: Int = 0,
  is_anchored: Bool = false,
  open_count: OpenCount? = none,
}

type HouseV1 { plan: Plan, tally: Tally, sensors: List<Sensor>, rooms: List<RoomStateV1> }
  claim @tally.rooms.size == @plan.rooms.size and @rooms.size == @plan.rooms.size
  claim @sensors.size == @plan.doorways.size

pub HouseV1 is store.Row

// Protects each room that still has a trace of a guide's count. A closing only counts zeros.
fn HouseV1.upgraded(self) -> HouseV2 {
  rooms = List.filled_by(@rooms.size, room => {
    RoomStateV1 { shortfall, witnesses, is_anchored, open_count, .. } = @rooms[room]
    is_protected = (is_anchored and @tally.rooms[room] > 0)
      or (open_count is some(open) and open.count.people > 0)
      or @rooms.any(other => other.counted_since.has(room))
    RoomStateV2 { shortfall, witnesses, is_anchored, is_protected, open_count }
  })

  HouseV2 { plan: @plan, tally: @tally, sensors: @sensors, rooms }
}

// The second didn't say whose witnesses a room held.
data RoomStateV2 {
  shortfall: Shortfall? = none,
  witnesses: Int = 0,
  is_anchored: Bool = false,
  is_protected: Bool = false,
  open_count: OpenCount? = none,
}

type HouseV2 { plan: Plan, tally: Tally, sensors: List<Sensor>, rooms: List<RoomStateV2> }
  claim @tally.rooms.size == @plan.rooms.size and @rooms.size == @plan.rooms.size
  claim @sensors.size == @plan.doorways.size

pub HouseV2 is store.Row {
  version = 2
  fn upgrade(take old: HouseV1) -> HouseV2 { old.upgraded() }
}

// Each short room gets as many witnesses as it's short of, beginning with those next door.
fn HouseV2.upgraded(self) -> House {
  var unclaimed: List<Int> = @rooms.map(room => room.witnesses), parties = List<Party>()
  var missing: List<Int> = @rooms.map(room => room.shortfall?.people else 0)
  for is_next_door in [true, false] {
    for short in 0..@rooms.size {
      for place in 0..@rooms.size {
        people = min(missing[short], unclaimed[place])
        if people <= 0 or @plan.are_neighbors(short, place) != is_next_door { continue }
        parties.push(Party { short, place, people })
        missing[short] -= people
        unclaimed[place] -= people
      }
    }
  }

  rooms = @rooms.map(room => {
    RoomStateV2 { shortfall, is_anchored, is_protected, open_count, .. } = room
    RoomState { shortfall, is_anchored, is_protected, open_count }
  })

  House { plan: @plan, tally: @tally, sensors: @sensors, rooms, witnesses: Witnesses(parties) }
}

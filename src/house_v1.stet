// The house as the first version of the saved data has it, which didn't mark protected rooms.
part of house

data RoomStateV1 {
  shortfall: Doubt? = none,
  counted_since: List<Size> = [],  // the rooms that a guide had counted during that shortfall
  witnesses: Int = 0,
  is_anchored: Bool = false,
  open_count: OpenCount? = none,
}

type HouseV1 { plan: Plan, tally: Tally, sensors: List<Sensor>, rooms: List<RoomStateV1> }
  claim @tally.rooms.size == @plan.rooms.size and @rooms.size == @plan.rooms.size
  claim @sensors.size == @plan.doorways.size

pub HouseV1 is store.Row

// Protects each room that still has a trace of a guide's count. A closing only counts zeros.
fn HouseV1.upgraded(self) -> House {
  rooms = List.filled_by(@rooms.size, room => {
    RoomStateV1 { shortfall, witnesses, is_anchored, open_count, .. } = @rooms[room]
    is_protected = (is_anchored and @tally.rooms[room] > 0)
      or (open_count is some(open) and open.count.people > 0)
      or @rooms.any(other => other.counted_since.has(room))
    RoomState { shortfall, witnesses, is_anchored, is_protected, open_count }
  })

  House { plan: @plan, tally: @tally, sensors: @sensors, rooms }
}

// What the house keeps when it's given a new plan.
part of house

// Takes up a new plan. Limits and areas can change at any time, but the layout only while the house
// is empty, or people would be lost. Returns false, and changes nothing, if it isn't.
pub fn House.adopt(edit self, plan: Plan) -> Bool {
  claim if result { @plan == plan } else { self == old self }

  // New limits and areas change nothing else, so head counts hold across a restart.
  claim if plan.has_layout_of(old @plan) {
    result and @tally == old @tally and @rooms == old @rooms and @sensors == old @sensors
  }

  // A new layout neither loses anyone nor adds anyone.
  claim if result and not plan.has_layout_of(old @plan) {
    every people in (old @tally).rooms + @tally.rooms { people == 0 }
  }

  // A room that keeps its name keeps its protection.
  claim every index, room in @plan.rooms {
    if (old @plan).find_room(room.name) is some(was) {
      @is_protected(index) == (old self).is_protected(was)
    }
  }

  if plan.has_layout_of(@plan) {
    @plan = plan
    return true
  }

  is_empty = @tally.rooms.all(people => people == 0) and @rooms.all(room => room.shortfall is none)
  if not is_empty { return false }

  // A doorway that keeps its name keeps its sensor's checks. What the sensors have reported or owe
  // since then only balances as a whole, so it's dropped if any of it was at a doorway that's gone.
  kept = @plan.doorways_kept_in(plan)
  is_whole = every index, sensor in @sensors { sensor.net_forward == 0 or kept[index] is not none }
  sensors = plan.doorways.map(doorway => {
    known = @plan.find_doorway(doorway.name) else return Sensor()
    if is_whole and kept[known] is not none {
      @sensors[known]
    } else {
      Sensor(@sensors[known].checks)
    }
  })

  rooms = plan.rooms.map(room => {
    known = @plan.find_room(room.name) else return RoomState {}
    was = @rooms[known]
    RoomState { is_protected: was.is_protected, open_count: was.open_count_among(kept) }
  })

  self = House { ..House(plan), sensors, rooms }
  true
}

// A closing's head count goes on waiting for late totals from the doorways that are still there.
fn RoomState.open_count_among(self, kept: [Size?]) -> OpenCount? {
  open = try @open_count
  doubt = open.doubt.renumbered(kept)
  if doubt.is_settled() { none } else { OpenCount { ..open, doubt } }
}

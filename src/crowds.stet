// What guides are shown for each place. Here a place is a room or an area.
import ./house { House }
import ./plan { Name }

pub type Kind = room | area
pub type Status = ok | full | over

pub data Crowd {
  kind: Kind,
  name: Name,
  people: Int,
  limit: Size?,
  silent: List<Name>,  // the silent doorways that lead in or out
}

// A place with no limit has no status.
pub fn Crowd.status(self) -> Status? {
  limit = try @limit
  if @people > limit { :over } else if @people == limit { :full } else { :ok }
}

// The rooms come first and then the areas, each in the plan's order.
pub data Survey { total: Int, crowds: List<Crowd> }

pub fn survey(house: House, now: Moment) -> Survey {
  estimate = house.estimate(now)
  var silent = List<plan.Doorway>()
  for index, doorway in house.plan.doorways {
    if house.sensors[index].is_silent(now) { silent.push(doorway) }
  }

  var crowds = List<Crowd>()
  for index, room in house.plan.rooms {
    crowds.push(Crowd {
      kind: :room,
      name: room.name,
      people: estimate.rooms[index],
      limit: room.limit,
      silent: silent.filter(doorway => doorway.touches(index)).map(doorway => doorway.name),
    })
  }

  for area in house.plan.areas {
    crowds.push(Crowd {
      kind: :area,
      name: area.name,
      people: area.rooms.sum(room => estimate.rooms[room]),
      limit: area.limit,
      silent: at_edge(area, silent),
    })
  }

  Survey { total: estimate.total, crowds }
}

// Names those of the doorways that have just one end in the area.
fn at_edge(area: plan.Area, doorways: [plan.Doorway]) -> List<Name> {
  var is_inside = [false; plan.max_rooms + 1]
  for room in area.rooms { is_inside[room] = true }
  doorways
    .filter(doorway => is_inside[doorway.from] != is_inside[doorway.to])
    .map(doorway => doorway.name)
}

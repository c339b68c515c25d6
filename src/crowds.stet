// What guides are shown for each place. Here a place is a room or an area.
import ./house { House }
import ./plan { Name }

pub type Kind = room | area
pub type Status = ok | full | over

pub data Crowd {
  kind: Kind,
  name: Name,
  people: Int,
  limit: Size?,
  silent: List<Name>,  // the silent doorways that lead in or out
}

pub spec fn Crowd.is_over(self) -> Bool { @limit is some(limit) and @people > limit }

// A place with no limit has no status.
pub fn Crowd.status(self) -> Status? {
  claim (result == :over) == @is_over()

  limit = try @limit
  if @people > limit { :over } else if @people == limit { :full } else { :ok }
}

// The rooms come first and then the areas, each in the plan's order.
pub data Survey { total: Int, crowds: List<Crowd> }

pub fn survey(house: House, now: Moment) -> Survey {
  spec rooms = house.plan.rooms
  claim result.crowds.size == rooms.size + house.plan.areas.size
  claim every index, room in rooms {
    crowd = result.crowds[index]
    crowd.name == room.name and crowd.limit == room.limit and crowd.people >= 0
  }

  // **An area shows the sum of what its rooms show.**
  claim every index, area in house.plan.areas {
    crowd = result.crowds[rooms.size + index]
    crowd.name == area.name
      and crowd.limit == area.limit
      and crowd.people == area.rooms.sum(room => result.crowds.get(room)?.people else 0)
  }

  estimate = house.estimate(now)
  var silent = List<plan.Doorway>()
  for index, doorway in house.plan.doorways {
    if house.sensors[index].is_silent(now) { silent.push(doorway) }
  }

  var crowds = List<Crowd>()
  for index, room in house.plan.rooms {
    crowds.push(Crowd {
      kind: :room,
      name: room.name,
      people: estimate.rooms[index],
      limit: room.limit,
      silent: silent.filter(doorway => doorway.touches(index)).map(doorway => doorway.name),
    })
  }

  for done, area in house.plan.areas {
    invariant crowds.size == rooms.size + done
    invariant every room, people in estimate.rooms { crowds[room].people == people }
    invariant every index, earlier in house.plan.areas[..done] {
      crowds[rooms.size + index].people
          == earlier.rooms.sum(room => estimate.rooms.get(room) else 0)
        and earlier.rooms.all(room => room < rooms.size)
    }

    crowds.push(Crowd {
      kind: :area,
      name: area.name,
      people: area.rooms.sum(room => estimate.rooms[room]),
      limit: area.limit,
      silent: at_edge(area, silent),
    })
  }

  Survey { total: estimate.total, crowds }
}

// Names those of the doorways that have just one end in the area.
fn at_edge(area: plan.Area, doorways: [plan.Doorway]) -> List<Name> {
  var is_inside = [false; plan.max_rooms + 1]
  for room in area.rooms { is_inside[room] = true }
  doorways
    .filter(doorway => is_inside[doorway.from] != is_inside[doorway.to])
    .map(doorway => doorway.name)
}

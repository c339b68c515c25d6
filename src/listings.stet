// The lines of the replies that guides read. README.md shows each kind.
import ./house { House }

type Status = ok | full | over

fn status(people: Int, limit: Size) -> Status {
  if people > limit { :over } else if people == limit { :full } else { :ok }
}

pub fn rooms(house: House) -> List<Text> {
  var lines: List<Text> = ["house people={house.tally.total}"]
  for index, room in house.plan.rooms {
    people = house.tally.rooms[index]
    var line = "room {room.name} people={people}"
    if room.limit is some(limit) {
      line.add(" limit={limit} status={status(people, limit).name}")
    }

    lines.push(line)
  }

  lines
}

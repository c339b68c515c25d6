// The lines of the replies that guides read. README.md shows each kind.
import ./house { House }
import ./repairs { Repair }
import ./state { State }
import ./trust

const entries_per_page = 100

type Status = ok | full | over

fn status(people: Int, limit: Size) -> Status {
  if people > limit { :over } else if people == limit { :full } else { :ok }
}

pub fn rooms(house: House, now: Moment) -> List<Text> {
  estimate = house.estimate(now)
  var lines: List<Text> = ["house people={estimate.total}"]
  for index, room in house.plan.rooms {
    people = estimate.rooms[index]
    var line = "room {room.name} people={people}"
    if room.limit is some(limit) {
      line.add(" limit={limit} status={status(people, limit).name}")
    }

    silent = house.plan.doorways_of(index)
      .filter(doorway => house.sensors[doorway].is_silent(now))
      .map(doorway => "{house.plan.doorways[doorway].name}")
    if not silent.is_empty() { line.add(" silent={silent.join(",")}") }
    lines.push(line)
  }

  lines
}

pub fn sensors(house: House, now: Moment) -> List<Text> {
  doorways = house.plan.doorways
  var lines: List<Text> =
    trust.suspects(house.sensors).map(index => "suspect {doorways[index].name}")
  for index, sensor in house.sensors {
    var line = "sensor {doorways[index].name} verdict={sensor.verdict().word}"
    line.add(" wrong={sensor.wrong_checks()}/{sensor.checks.size}")
    if not sensor.checks.is_empty() {
      line.add(" miscounts={sensor.checks.map(check => "{check.miscount}").join(",")}")
    }

    line.add(" trust={sensor.trust(now)}")
    if sensor.is_silent(now) { line.add(" silent") }
    lines.push(line)
  }

  lines
}

pub fn pending(house: House, now: Moment) -> List<Text> {
  house.estimate(now).pending.map(repair => "pending {describe(repair)}")
}

pub fn entries(state: State, after: Int) -> List<Text> {
  var lines = List<Text>()
  for row in state.entries.all().after(after).limit(entries_per_page) {
    lines.push("repair {row.key()} at={row.value().at} {describe(row.value().repair)}")
  }

  lines
}

fn describe(repair: Repair) -> Text {
  cause = match repair.against {
    :doorway(name) => "doorway={name}"
    :head_count(count) => "head-count={count.people} by={count.guide} counted-at={count.at}"
  }

  "people={repair.people} from={repair.from} to={repair.to} {cause}"
}

// The lines of the replies that guides read. README.md shows each kind.
import ./crowds { Crowd }
import ./house { House }
import ./repairs { Repair }
import ./spells { Spell }
import ./state { State }
import ./trust

const entries_per_page = 100

pub fn rooms(house: House, now: Moment) -> List<Text> {
  survey = crowds.survey(house, now)
  var lines: List<Text> = ["house people={survey.total}"]
  for crowd in survey.crowds { lines.push(describe_crowd(crowd)) }
  lines
}

pub fn describe_crowd(crowd: Crowd) -> Text {
  var line = "{crowd.kind.name} {crowd.name} people={crowd.people}"
  if crowd.limit is some(limit) and crowd.status() is some(status) {
    line.add(" limit={limit} status={status.name}")
  }

  if not crowd.silent.is_empty() { line.add(" silent={crowd.silent.join(",")}") }
  line
}

pub fn sensors(house: House, now: Moment) -> List<Text> {
  doorways = house.plan.doorways
  var lines: List<Text> =
    trust.suspects(house.sensors).map(index => "suspect {doorways[index].name}")
  for index, sensor in house.sensors {
    var line = "sensor {doorways[index].name} verdict={sensor.verdict().word}"
    line.add(" wrong={sensor.wrong_checks()}/{sensor.checks.size}")
    if not sensor.checks.is_empty() {
      line.add(" miscounts={sensor.checks.map(check => "{check.miscount}").join(",")}")
    }

    line.add(" trust={sensor.trust(now)}")
    if sensor.is_silent(now) { line.add(" silent") }
    lines.push(line)
  }

  lines
}

pub fn pending(house: House, now: Moment) -> List<Text> {
  house.estimate(now).pending.map(repair => "pending {describe(repair)}")
}

pub fn entries(state: State, after: Int) -> List<Text> {
  var lines = List<Text>()
  for row in state.entries.all().after(after).limit(entries_per_page) {
    lines.push("repair {row.key()} at={row.value().at} {describe(row.value().repair)}")
  }

  lines
}

fn describe(repair: Repair) -> Text {
  cause = match repair.against {
    :doorway(name) => "doorway={name}"
    :head_count(count) => "head-count={count.people} by={count.guide} counted-at={count.at}"
  }

  "people={repair.people} from={repair.from} to={repair.to} {cause}"
}

pub fn overs(state: State, after: Int) -> List<Text> {
  open = Map.of(state.spells.open.values(), spell => (spell.number, spell))
  List.filled_by((state.spells.begun - after).clamp(0, entries_per_page), index => {
    number = after + 1 + index
    if state.ended_spells.get(number) is some(ended) {
      return "{describe_spell(ended.spell)} until={ended.until} ended={ended.ending.word}"
    }

    spell = open.get(number) else panic("a spell that hasn't ended is open")
    "{describe_spell(spell)} open"
  })
}

fn describe_spell(spell: Spell) -> Text {
  Spell { number, place, limit, peak, from } = spell
  "spell {number} place={place} limit={limit} peak={peak} from={from}"
}

// Floor plans for the other tests.
import json
import random
import ./plan { Plan, PlanFile }

//     outside --front-- hall --stairs-- landing --study-door-- study
//        |               |
//        +----back---- kitchen  (the doorway between these two is "passage")
pub const mansion_json = """
  \{
    "rooms": [
      \{"name": "hall"},
      \{"name": "kitchen"},
      \{"name": "landing", "limit": 10},
      \{"name": "study", "limit": 4}
    ],
    "doorways": [
      \{"name": "front", "from": "outside", "to": "hall"},
      \{"name": "passage", "from": "hall", "to": "kitchen"},
      \{"name": "back", "from": "kitchen", "to": "outside"},
      \{"name": "stairs", "from": "hall", "to": "landing"},
      \{"name": "study-door", "from": "landing", "to": "study"}
    ],
    "areas": [{upstairs_json}]
  }
  """

pub const upstairs_json = `{"name": "upstairs", "rooms": ["landing", "study"], "limit": 12}`

pub fn area_json(name: Str, rooms: [Str], limit: Int = 12) -> Text {
  `{"name": "` + name + `", "rooms": ` + json.encode(rooms) + `, "limit": ` + "{limit}}"
}

// The mansion, with these areas in place of its own.
pub fn json_with_areas(areas: [Text]) -> Text {
  mansion_json.replace(upstairs_json, areas.join(", "))
}

pub fn mansion() -> Plan {
  plan.of(json.decode<PlanFile>(mansion_json)) catch _ { panic("the plan is valid") }
}

// Builds a plan from its rooms' names, and a line such as "front outside hall" for each doorway.
pub fn plan_of(rooms: Str, doorways: [Str]) -> Plan {
  plan.of(PlanFile {
    rooms: rooms.words().map(word => plan.Room { name: name_of(word) }),
    doorways: doorways.map(line => {
      [name, from, to] = line.words().list()[..] else panic("a doorway has three words")
      plan.DoorwayEntry { name: name_of(name), from: name_of(from), to: name_of(to) }
    }),
  })
}

// A plan of one to six rooms, in any order. It may have loops, dead ends, several ways out, and
// several doorways between the same places, and each doorway may face either way.
pub fn random_plan(edit rng: random.Rng) -> Plan {
  rooms = List.filled_by(1 + rng.below(6), index => plan.Room {
    name: name_of("room-{index}"),
    limit: if rng.below(3) == 0 { 4 } else { none },
  })

  var places = rooms.map(room => room.name)
  rng.shuffle(edit places)
  places.insert(0, plan.outside_name)

  // Joining each room to an earlier place makes them all reachable.
  var ends = List.filled_by(rooms.size, index => (index + 1, rng.below(index + 1)))
  for _ in 0..rng.below(5) {
    later = 1 + rng.below(rooms.size)
    ends.push((later, rng.below(later)))
  }

  rng.shuffle(edit ends)
  doorways = List.filled_by(ends.size, index => {
    (a, b) = ends[index]
    (from, to) = if rng.below(2) == 0 { (a, b) } else { (b, a) }
    plan.DoorwayEntry { name: name_of("door-{index}"), from: places[from], to: places[to] }
  })

  plan.of(PlanFile { rooms, doorways }) catch _ { panic("the plan is valid") }
}

pub fn name_of(word: Str) -> plan.Name { plan.Name.of(word) else panic("the name is valid") }

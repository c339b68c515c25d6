// Floor plans for the other tests.
import json
import ./plan { Plan, PlanFile }

//     outside --front-- hall --stairs-- landing --study-door-- study
//        |               |
//        +----back---- kitchen  (the doorway between these two is "passage")
pub const mansion_json = """
  \{
    "rooms": [
      \{"name": "hall"},
      \{"name": "kitchen"},
      \{"name": "landing", "limit": 10},
      \{"name": "study", "limit": 4}
    ],
    "doorways": [
      \{"name": "front", "from": "outside", "to": "hall"},
      \{"name": "passage", "from": "hall", "to": "kitchen"},
      \{"name": "back", "from": "kitchen", "to": "outside"},
      \{"name": "stairs", "from": "hall", "to": "landing"},
      \{"name": "study-door", "from": "landing", "to": "study"}
    ]
  }
  """

pub fn mansion() -> Plan {
  plan.of(json.decode<PlanFile>(mansion_json)) catch _ { panic("the plan is valid") }
}

// Builds a plan from its rooms' names, and a line such as "front outside hall" for each doorway.
pub fn plan_of(rooms: Str, doorways: [Str]) -> Plan {
  plan.of(PlanFile {
    rooms: rooms.words().map(word => plan.Room { name: name_of(word) }),
    doorways: doorways.map(line => {
      [name, from, to] = line.words().list()[..] else panic("a doorway has three words")
      plan.DoorwayEntry { name: name_of(name), from: name_of(from), to: name_of(to) }
    }),
  })
}

pub fn name_of(word: Str) -> plan.Name { plan.Name.of(word) else panic("the name is valid") }

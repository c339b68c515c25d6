// The floor plan: the rooms, and the doorways that join them to each other and to the outside.
import graph
import json { Json }

// These are far beyond any mansion, and keep a repair quick.
pub const max_rooms = 200
pub const max_doorways = 400

pub const outside_name = "outside"

// A name is one word of the protocols.
pub type Name = Text where is_name(it), "must be 1 to 32 of a-z, 0-9 and -"

fn is_name(text: Str) -> Bool {
  1 <= text.size <= 32 and text.bytes.all(c => c is 'a'..='z' | '0'..='9' | '-')
}

// The operator's file.
pub data PlanFile is Json { rooms: List<Room>, doorways: List<DoorwayEntry> }
pub data DoorwayEntry { name: Name, from: Name, to: Name }
pub data Room { name: Name, limit: Size? = none }

// A place is a room's index, or the number after the last room's for the outside.
pub type Place = Size

// Going from `from` to `to` is the doorway's forward direction.
pub data Doorway { name: Name, from: Place, to: Place }

pub data Plan { rooms: List<Room> = [], doorways: List<Doorway> = [] }
  where doorways.all(doorway => doorway.from <= rooms.size and doorway.to <= rooms.size)

pub type Problem =
  | too_large
  | name_in_use(Name)
  | no_such_room(Name)
  | leads_nowhere(doorway: Name)
  | unreachable(room: Name)

pub Problem is Shown {
  fn text(self) -> LogLine {
    match self {
      :too_large => "a plan may have {max_rooms} rooms and {max_doorways} doorways"
      :name_in_use(name) => "the name {name} is already in use"
      :no_such_room(name) => "there's no room called {name}"
      :leads_nowhere(name) => "doorway {name} has the same place on both sides"
      :unreachable(name) => "there's no way into {name} from outside"
    }
  }
}

// Checks a file's plan. Every room has to be reachable from outside, so that a repair always has
// somewhere to take people from.
pub fn of(file: PlanFile) -> Plan fails Problem {
  if file.rooms.size > max_rooms or file.doorways.size > max_doorways { fail :too_large }

  var places = Map<Text, Place>()
  places[outside_name] = file.rooms.size
  for index, room in file.rooms {
    if places.has(room.name) { fail :name_in_use(room.name) }
    places[room.name] = index
  }

  var doorways = List<Doorway>()
  for entry in file.doorways {
    if doorways.any(other => other.name == entry.name) { fail :name_in_use(entry.name) }
    from = places.get(entry.from) else fail :no_such_room(entry.from)
    to = places.get(entry.to) else fail :no_such_room(entry.to)
    if from == to { fail :leads_nowhere(entry.name) }
    doorways.push(Doorway { name: entry.name, from, to })
  }

  plan = Plan { rooms: file.rooms, doorways }

  // allow(slow-guard): there's only one starting place to check.
  is_reached = plan.network().graph.reached([plan.outside()])
  if is_reached.find(false) is some(room) { fail :unreachable(plan.rooms[room].name) }
  plan
}

pub fn Plan.outside(self) -> Place { @rooms.size }

pub fn Plan.name_of(self, place: Place) -> Name {
  if place == @outside() { outside_name } else { @rooms[place].name }
}

pub fn Doorway.touches(self, place: Place) -> Bool { @from == place or @to == place }

pub fn Plan.doorways_of(self, place: Place) -> List<Size> {
  var found = List<Size>()
  for index, doorway in @doorways {
    if doorway.touches(place) { found.push(index) }
  }

  found
}

// Whether two plans differ in nothing but their rooms' limits.
pub fn Plan.has_layout_of(self, other: Plan) -> Bool {
  claim if result {
    @rooms.size == other.rooms.size and @doorways.size == other.doorways.size
  }

  @doorways == other.doorways
    and @rooms.map(room => room.name) == other.rooms.map(room => room.name)
}

pub fn Plan.find_room(self, name: Str) -> Size? { @rooms.find_where(room => room.name == name) }

pub fn Plan.find_doorway(self, name: Str) -> Size? {
  @doorways.find_where(doorway => doorway.name == name)
}

// For each doorway, its index in the next plan, if that has it by the same name and between the
// same places.
pub fn Plan.doorways_kept_in(self, next: Plan) -> List<Size?> {
  @doorways.map(doorway => {
    index = try next.find_doorway(doorway.name)
    if next.ends_of(next.doorways[index]) == @ends_of(doorway) { index } else { none }
  })
}

pub fn Plan.ends_of(self, doorway: Doorway) -> (Name, Name) {
  (@name_of(doorway.from), @name_of(doorway.to))
}

// The places as a graph, in which edge 2n goes forward through doorway n, and edge 2n + 1 goes
// back.
pub fn Plan.network(self) -> graph.Network {
  var edges = List<(Int, Int)>()
  for doorway in @doorways {
    edges.push((doorway.from, doorway.to))
    edges.push((doorway.to, doorway.from))
  }

  graph.Network.from_edges(@rooms.size + 1, edges) else panic("a doorway joins two places")
}

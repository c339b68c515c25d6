// The floor plan: the rooms, the doorways that join them to each other and to the outside, and the
// areas in which several rooms share a limit.
import graph
import json { Json }
import server/store

// These are far beyond any mansion, and keep a repair quick.
pub const max_rooms = 200
pub const max_doorways = 400

pub const max_areas = 50

pub const outside_name = "outside"

// A name is one word of the protocols.
pub type Name = Text where is_name(it), "must be 1 to 32 of a-z, 0-9 and -"

fn is_name(text: Str) -> Bool {
  1 <= text.size <= 32 and text.bytes.all(c => c is 'a'..='z' | '0'..='9' | '-')
}

// The operator's file.
pub data PlanFile is Json {
  rooms: List<Room>,
  doorways: List<DoorwayEntry>,
  areas: List<AreaEntry> = [],
}

pub data DoorwayEntry { name: Name, from: Name, to: Name }
pub data AreaEntry { name: Name, rooms: List<Name>, limit: Size }
pub data Room { name: Name, limit: Size? = none }

// A place is a room's index, or the number after the last room's for the outside.
pub type Place = Size

// Going from `from` to `to` is the doorway's forward direction.
pub data Doorway { name: Name, from: Place, to: Place }

// `rooms` has their indexes.
pub data Area { name: Name, rooms: List<Size>, limit: Size }

pub type Plan {
  pub readonly rooms: List<Room> = [],
  pub readonly doorways: List<Doorway> = [],
  pub readonly areas: List<Area> = [],
} where doorways.all(doorway => doorway.from <= rooms.size and doorway.to <= rooms.size)
  claim @rooms.size <= max_rooms and @doorways.size <= max_doorways

  // **Every room can be reached from outside,** so a repair has a way to it from anywhere.
  claim find_unreachable(@rooms.size, @doorways) is none

  claim every doorway in @doorways { doorway.from != doorway.to }

  // A name stands for just one place or doorway, so a recorded repair can't be misread.
  claim every room in @rooms { room.name != outside_name }
  claim has_distinct_names(@rooms, @doorways)

  // The store tests a Plan's claims at every save. It can't test these, which would be slow, and
  // they're proved from the one above.
  claim every a: Size {
    every b in a + 1..@rooms.size { @rooms[a].name != @rooms[b].name }
  }
  claim every a: Size {
    every b in a + 1..@doorways.size { @doorways[a].name != @doorways[b].name }
  }

pub Plan is store.Row

pub fn Plan.empty() -> Plan { Plan {} }

pub type Problem =
  | too_large
  | name_in_use(Name)
  | no_such_room(Name)
  | leads_nowhere(doorway: Name)
  | unreachable(room: Name)
  | too_many_areas
  | no_rooms(area: Name)
  | listed_twice(area: Name, room: Name)

pub Problem is Shown {
  fn text(self) -> LogLine {
    match self {
      :too_large => "a plan may have {max_rooms} rooms and {max_doorways} doorways"
      :name_in_use(name) => "the name {name} is already in use"
      :no_such_room(name) => "there's no room called {name}"
      :leads_nowhere(name) => "doorway {name} has the same place on both sides"
      :unreachable(name) => "there's no way into {name} from outside"
      :too_many_areas => "a plan may have {max_areas} areas"
      :no_rooms(name) => "area {name} has no rooms"
      :listed_twice(area, room) => "area {area} lists {room} twice"
    }
  }
}

// Checks a file's plan. Every room has to be reachable from outside, so that a repair always has
// somewhere to take people from.
pub fn of(file: PlanFile) -> Plan fails Problem {
  if file.rooms.size > max_rooms or file.doorways.size > max_doorways { fail :too_large }

  var places = Map<Text, Place>()
  places[outside_name] = file.rooms.size
  for index, room in file.rooms {
    invariant places.has(outside_name)
      and every done in 0..index { places.has(file.rooms[done].name) }
    invariant every later in 0..index {
      file.rooms[later].name != outside_name
        and every earlier in 0..later { file.rooms[earlier].name != file.rooms[later].name }
    }

    if places.has(room.name) { fail :name_in_use(room.name) }
    places[room.name] = index
  }

  var doorways = List<Doorway>()
  for entry in file.doorways {
    if doorways.any(other => other.name == entry.name) { fail :name_in_use(entry.name) }
    from = places.get(entry.from) else fail :no_such_room(entry.from)
    to = places.get(entry.to) else fail :no_such_room(entry.to)
    if from == to { fail :leads_nowhere(entry.name) }
    doorways.push(Doorway { name: entry.name, from, to })
  }

  if find_unreachable(file.rooms.size, doorways) is some(room) {
    fail :unreachable(file.rooms[room].name)
  }

  Plan { rooms: file.rooms, doorways, areas: areas_of(file) }
}

fn areas_of(file: PlanFile) -> List<Area> fails Problem {
  if file.areas.size > max_areas { fail :too_many_areas }

  var areas = List<Area>()
  for entry in file.areas {
    is_in_use = entry.name == outside_name
      or file.rooms.any(room => room.name == entry.name)
      or areas.any(other => other.name == entry.name)
    if is_in_use { fail :name_in_use(entry.name) }
    if entry.rooms.is_empty() { fail :no_rooms(entry.name) }

    var rooms = List<Size>()
    for name in entry.rooms {
      room = file.rooms.find_where(room => room.name == name) else fail :no_such_room(name)
      if rooms.has(room) { fail :listed_twice(entry.name, name) }
      rooms.push(room)
    }

    areas.push(Area { name: entry.name, rooms, limit: entry.limit })
  }

  areas
}

fn has_distinct_names(rooms: [Room], doorways: [Doorway]) -> Bool {
  require rooms.size <= max_rooms, doorways.size <= max_doorways
  claim never panics

  are_distinct(rooms.map(room => room.name[..]))
    and are_distinct(doorways.map(doorway => doorway.name[..]))
}

fn are_distinct(names: [Str]) -> Bool {
  require names.size <= max_doorways
  claim result == every later, name in names {
    every earlier in 0..later { names[earlier] != name }
  }

  Set.of(names).size == names.size
}

// Whether these places are on their own: no doorway leads out of them.
pub spec fn is_sealed(places: [Bool], doorways: [Doorway]) -> Bool {
  opaque
  every doorway in doorways { places.get(doorway.from) == places.get(doorway.to) }
}

// **No part of a house is cut off.** However its places are split in two, a doorway joins the
// parts.
pub proof fn no_part_is_cut_off(plan: Plan, places: List<Bool>) {
  require places.size == plan.rooms.size + 1, places.has(true), places.has(false)
  claim not is_sealed(places, plan.doorways)
}

// Returns the first room that has no way to it from outside.
fn find_unreachable(room_count: Size, doorways: [Doorway]) -> Size? {
  require room_count <= max_rooms
  require doorways.all(doorway => doorway.from <= room_count and doorway.to <= room_count)
  claim terminates
  claim never panics
  claim if result is some(room) { room < room_count }
  claim every places: List<Bool> {
    if result is none and is_sealed(places, doorways) {
      every room in 0..room_count { places.get(room) == places.get(room_count) }
    }
  }

  var is_reached = List.filled_by(room_count + 1, place => place == room_count)
  loop {
    decreases is_reached.count(it => not it)
    invariant is_reached.size == room_count + 1 and is_reached[room_count]
    invariant every places: List<Bool> {
      if is_sealed(places, doorways) {
        every room in 0..room_count {
          not is_reached[room] or places.get(room) == places.get(room_count)
        }
      }
    }

    spec unreached = is_reached.count(it => not it)
    var has_spread = false
    for doorway in doorways {
      invariant is_reached.count(it => not it) + (if has_spread { 1 } else { 0 }) <= unreached

      if is_reached[doorway.from] == is_reached[doorway.to] { continue }
      is_reached[if is_reached[doorway.from] { doorway.to } else { doorway.from }] = true
      has_spread = true
    }

    if not has_spread { return is_reached.find(false) }
  }
}

pub fn Plan.outside(self) -> Place { @rooms.size }

pub fn Plan.name_of(self, place: Place) -> Name {
  if place == @outside() { outside_name } else { @rooms[place].name }
}

pub fn Doorway.touches(self, place: Place) -> Bool { @from == place or @to == place }

// The place on the other side from this one.
pub fn Doorway.beyond(self, place: Place) -> Place {
  if @from == place { @to } else { @from }
}

// Returns 1 if those who leave this place by the doorway go forward, and -1 if they go back.
pub fn Doorway.direction_from(self, place: Place) -> Int {
  if @from == place { 1 } else { -1 }
}

// What a place gains when this many people go forward through the doorway.
pub spec fn Doorway.gain(self, place: Int, people: Int) -> Int {
  (if @to == place { people } else { 0 }) - (if @from == place { people } else { 0 })
}

// What a place gains when `moves` has how many go forward through each doorway.
pub spec fn Plan.gain(self, place: Int, moves: [Int]) -> Int {
  range_list(0, @doorways.size).sum(index => @doorways[index].gain(place, moves.get(index) else 0))
}

pub fn Plan.doorways_of(self, place: Place) -> List<Size> {
  claim every index, doorway in @doorways { result.has(index) == doorway.touches(place) }

  var found = List<Size>()
  for index, doorway in @doorways {
    if doorway.touches(place) { found.push(index) }
  }

  found
}

// Whether a doorway joins two different places, in either direction.
pub fn Plan.are_neighbors(self, a: Place, b: Place) -> Bool {
  claim result == any doorway in @doorways {
    (doorway.from == a and doorway.to == b) or (doorway.from == b and doorway.to == a)
  }

  a != b and @doorways.any(doorway => doorway.touches(a) and doorway.touches(b))
}

// Whether two plans differ in nothing but their rooms' limits and their areas.
pub fn Plan.has_layout_of(self, other: Plan) -> Bool {
  claim result
    == (@doorways == other.doorways
      and @rooms.size == other.rooms.size
      and every index, room in @rooms { room.name == other.rooms[index].name })

  @doorways == other.doorways
    and @rooms.map(room => room.name) == other.rooms.map(room => room.name)
}

pub fn Plan.find_room(self, name: Str) -> Size? { @rooms.find_where(room => room.name == name) }

// What a room's or an area's name stands for.
pub data Extent { rooms: Set<Name>, limit: Size? }

pub fn Plan.extent_of(self, name: Name) -> Extent? {
  if @find_room(name) is some(room) {
    return Extent { rooms: Set.of([name]), limit: @rooms[room].limit }
  }

  area = try @areas.first_where(area => area.name == name)
  Extent { rooms: Set.of(area.rooms.map(room => @rooms[room].name)), limit: area.limit }
}

pub fn Plan.find_doorway(self, name: Str) -> Size? {
  @doorways.find_where(doorway => doorway.name == name)
}

// For each doorway, its index in the next plan, if that has it by the same name and between the
// same places.
pub fn Plan.doorways_kept_in(self, next: Plan) -> List<Size?> {
  @doorways.map(doorway => {
    index = try next.find_doorway(doorway.name)
    if next.ends_of(next.doorways[index]) == @ends_of(doorway) { index } else { none }
  })
}

pub fn Plan.ends_of(self, doorway: Doorway) -> (Name, Name) {
  (@name_of(doorway.from), @name_of(doorway.to))
}

// The places as a graph, in which edge 2n goes forward through doorway n, and edge 2n + 1 goes
// back.
pub fn Plan.network(self) -> graph.Network {
  var edges = List<(Int, Int)>()
  for doorway in @doorways {
    edges.push((doorway.from, doorway.to))
    edges.push((doorway.to, doorway.from))
  }

  graph.Network.from_edges(@rooms.size + 1, edges) else panic("a doorway joins two places")
}

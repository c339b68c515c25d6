// A repair is a move of people that no sensor reported.
import ./plan { outside_name, Name, Place, Plan }

// Far more than any room holds.
pub type Heads = Int where 0 <= it <= 100_000

pub data HeadCount { guide: Text, at: Moment, people: Heads }

pub type Cause = doorway(Name) | head_count(HeadCount)

// The places are kept by name, since the record outlives a floor plan.
pub data Repair { people: Int, from: Name, to: Name, against: Cause } where people > 0

pub spec fn Repair.gain(self, place: Name) -> Int {
  (if @to == place { @people } else { 0 }) - (if @from == place { @people } else { 0 })
}

// What these repairs bring to a place, on balance.
pub spec fn gain(repairs: [Repair], place: Name) -> Int {
  repairs.sum(repair => repair.gain(place))
}

// The same, leaving out those that are against a head count.
pub spec fn gain_by_doorways(repairs: [Repair], place: Name) -> Int {
  repairs.sum(repair => if repair.against is :doorway(_) { repair.gain(place) } else { 0 })
}

pub spec fn Repair.joins(self, a: Str, b: Str) -> Bool {
  (@from == a and @to == b) or (@from == b and @to == a)
}

spec fn name_in(plan: Plan, place: Int) -> Str {
  if plan.rooms.get(place) is some(room) { room.name } else { outside_name }
}

// Whether it's against one of the plan's doorways, and goes between that doorway's two places.
pub spec fn Repair.is_against_its_doorway(self, plan: Plan) -> Bool {
  @against is :doorway(name) and any doorway in plan.doorways {
    doorway.name == name and @joins(name_in(plan, doorway.from), name_in(plan, doorway.to))
  }
}

// Whether it's against this head count, and goes between the counted room and either the outside or
// a room next door.
pub spec fn Repair.is_against_count(self, count: HeadCount, plan: Plan, room: Int) -> Bool {
  @against == :head_count(count)
    and (@joins(name_in(plan, room), outside_name) or any doorway in plan.doorways {
      (doorway.from == room or doorway.to == room)
        and @joins(name_in(plan, doorway.from), name_in(plan, doorway.to))
    })
}

// Turns the result of `routes.fill` into a repair against each doorway that it used.
pub fn of_moves(plan: Plan, moves: [Int]) -> List<Repair> {
  require moves.size == plan.doorways.size
  claim every repair in result { repair.is_against_its_doorway(plan) }
  claim every place, room in plan.rooms { gain(result, room.name) == plan.gain(place, moves) }

  var repairs = List<Repair>()
  for index, doorway in plan.doorways {
    invariant every place, room in plan.rooms {
      gain(repairs, room.name)
        == range_list(0, index).sum(done => plan.doorways[done].gain(place, moves.get(done) else 0))
    }

    if moves[index] == 0 { continue }
    repairs.push(between(plan, doorway.from, doorway.to, moves[index], :doorway(doorway.name)))
  }

  repairs
}

// The part of a head count's repair that brings people to its room from one place, or sends them
// there if it's below zero.
pub fn of_head_count(
  plan: Plan,
  from: Place,
  room: Size,
  people: Int,
  count: HeadCount,
) -> List<Repair> {
  require room < plan.rooms.size, from <= plan.rooms.size
  claim if from == plan.outside() or plan.are_neighbors(room, from) {
    every repair in result { repair.is_against_count(count, plan, room) }
  }

  claim every place, other in plan.rooms {
    gain(result, other.name)
      == (if place == room { people } else { 0 }) - (if place == from { people } else { 0 })
  }

  if people == 0 { [] } else { [between(plan, from, room, people, :head_count(count))] }
}

// A number below zero moves people the other way.
fn between(plan: Plan, from: Place, to: Place, people: Int, against: Cause) -> Repair {
  require people != 0, from <= plan.rooms.size, to <= plan.rooms.size
  claim result.against == against and result.joins(name_in(plan, from), name_in(plan, to))
  claim every place, room in plan.rooms {
    result.gain(room.name)
      == (if place == to { people } else { 0 }) - (if place == from { people } else { 0 })
  }

  (source, target) = if people > 0 { (from, to) } else { (to, from) }
  Repair { people: people.abs(), from: plan.name_of(source), to: plan.name_of(target), against }
}

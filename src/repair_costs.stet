// Which route a repair prefers. Routes are ranked by four measures in turn, but the search adds up
// just one cost. So the measures are packed into it like a number's digits: one unit of each weighs
// more than all of the later ones can come to.
import ./plan { max_doorways, max_rooms, Doorway, Place, Plan }
import ./routes { Cost }
import ./trust { max_trust, Trust }

// Taking people from a room could hide a crowd there, which matters most if it has a limit.
type Caution = Int where 0 <= it <= max_caution

const max_caution = 2

fn caution(plan: Plan, place: Place) -> Caution {
  room = plan.rooms.get(place) else return 0  // It's the outside.
  if room.limit is none { 1 } else { max_caution }
}

// The measures, with the one that decides first. Less is better.
pub data Rank {
  trust: Int = 0,           // of all the route's doorways
  source_caution: Int = 0,  // of the place that gives the people
  route_caution: Int = 0,   // of both sides of all its doorways

  // The giving room's index in the plan. It leaves no tie for a count of some other room to tip.
  source_order: Int = 0,
}

// A route meets a room at most twice, going in and coming out.
const max_route_caution = 2 * max_rooms * max_caution

const route_caution_weight = max_rooms
const source_caution_weight = (max_route_caution + 1) * route_caution_weight
const trust_weight = (max_caution + 1) * source_caution_weight

fn Rank.cost(self) -> Int {
  trust_weight * @trust
    + source_caution_weight * @source_caution
    + route_caution_weight * @route_caution
    + @source_order
}

// What a route pays for going through a doorway.
pub fn of_doorway(plan: Plan, doorway: Doorway, trust: Trust) -> Cost {
  // The dearest, at about 481 million, fits a Cost. This fails if `max_rooms` is raised too far.
  claim never panics

  Rank { trust, route_caution: caution(plan, doorway.from) + caution(plan, doorway.to) }.cost()
}

// What a route pays for taking its people from a room. The outside's are free.
pub fn of_source(plan: Plan, room: Size) -> Cost {
  require room < plan.rooms.size
  claim never panics

  Rank { source_caution: caution(plan, room), source_order: room }.cost()
}

spec fn Rank.is_possible(self) -> Bool {
  0 <= @trust <= max_doorways * max_trust
    and 0 <= @source_caution <= max_caution
    and 0 <= @route_caution <= max_route_caution
    and 0 <= @source_order < max_rooms
}

// The weights are large enough: a later measure only ever breaks a tie in the earlier ones.
pub proof fn costs_follow_ranks(a: Rank, b: Rank) {
  require a.is_possible(), b.is_possible()
  claim (a.cost() < b.cost())
    == ((a.trust, a.source_caution, a.route_caution, a.source_order)
      < (b.trust, b.source_caution, b.route_caution, b.source_order))
}

// A room's *loans* are the people that other rooms' pending repairs had taken from it when a guide
// counted it. Say that the hall's saved count is 3, and the landing is short of 2, whom its pending
// repair takes from the hall. A guide counts 1 there, as shown. Sending 2 outside would lose them
// twice, and recording the repair would blame stairs whose totals may just be late. So the hall
// keeps its 3, lends 2, and shows 1.
//
// This is a loan's life, and house/lending.stet follows the same order.
//
// 1. It's *made* just before the lender is counted. From then on every estimate moves its people
//    along the same route, so the rooms show what they would if it had been recorded.
// 2. It's *withdrawn*, in whole or in part, for one of these reasons:
//    - Late totals report its people going that way (`withdraw_reported`).
//    - Late totals leave the lender too few to lend (`withdraw_overdrawn`).
//    - Late totals would have given the repair another route (`House.rerouted_loans`).
//    - The borrower is no longer short of so many (`House.withdraw_unneeded_loans`).
//    - The borrower is counted (`House.withdraw_loans_to`).
//    The lender doesn't get those people back, since the guide saw that they weren't there. Each is
//    matched with an exit that has been reported, or else sent away against the lender's count.
// 3. Whatever is left of it is *recorded*, with the rest of the borrower's repair.
// 4. It's *forgotten* once no late totals can show that it was a wrong guess, or at a closing.
import server/store
import ./doubts { Doubt, LateCrossings, Traffic }
import ./plan { Name, Place }
import ./routes { Route }
import ./shortfalls { Shortfall }

pub type Loans {
  pub readonly routes: List<Route> = [],
  pub readonly people: Int = 0,
  pub readonly neighbor: Name? = none,  // the one that the count named

  // Each borrower's shortfall as it was when it borrowed, which only other places' people explain.
  shortfalls: Map<Size, Shortfall> = Map(),
  pub readonly is_explained_elsewhere: Bool = false,

  // People who may have left before the count, and so may be those that were lent. If the front
  // door's late totals have 1 leaving the hall, this is 1, and the hall shows 0. Should its loan of
  // 2 then be withdrawn, just the other person is sent away, and it shows the guide's 1 again.
  unmatched_exits: Int = 0,

  // The exits that have been taken for people who were lent. If the stairs' late totals have 2
  // going up, the loan is withdrawn and this is 2. Should the landing's 2 then turn out to have
  // come from the study, these were new people after all. It's below zero if the room has lent more
  // since its count.
  pub readonly matched_exits: Int = 0,
}
  claim @people == @routes.sum(route => route.people)

pub Loans is store.Row {
  routes as "trips"
  shortfalls as "doubts"
  unmatched_exits as "maybe_gone"
  matched_exits as "repaid"
}

pub fn Loans.new(take neighbor: Name?) -> Loans { Loans { neighbor } }

pub fn Loans.people_for(self, borrower: Size) -> Int {
  @routes.sum(route => if route.to == borrower { route.people } else { 0 })
}

// ## Making

pub fn Loans.add(edit self, route: Route, shortfall: Shortfall) {
  _ = @shortfalls.get_or_insert(route.to, shortfall)
  @routes.push(route)
  @people += route.people
}

// A further count settles how many are in the room, whenever those others left.
pub fn Loans.forget_exits(edit self) {
  @unmatched_exits = 0
  @matched_exits = 0
}

// ## Withdrawing

// Takes up to this many people off the chosen routes, and returns how many that was.
pub fn Loans.withdraw(edit self, most: Int, is_chosen: fn(Route, Doubt) -> Bool) -> ignorable Int {
  claim 0 <= result <= max(most, 0) and @people == old @people - result

  var kept = List<Route>(), withdrawn = 0
  for done, route in @routes {
    invariant kept.sum(it => it.people) + withdrawn == @routes[..done].sum(it => it.people)

    is_wanted = withdrawn < most and is_chosen(route, @shortfalls[route.to].doubt)
    people = if is_wanted { min(route.people, most - withdrawn) } else { 0 }
    if people < route.people { kept.push(Route { ..route, people: route.people - people }) }
    withdrawn += people
  }

  @routes = kept
  @people -= withdrawn
  withdrawn
}

// Takes late exits toward `beyond` for the people who were lent that way. That uses them up, unless
// they match people who were only lent after the count.
pub fn Loans.withdraw_reported(
  edit self,
  edit late: LateCrossings,
  beyond: Place,
  age: Duration,
  now: Moment,
) {
  withdrawn = @withdraw(late.left, (route, doubt) => {
    (route.first_stop == beyond or route.to == beyond) and doubt.may_be_owed(age, now)
  })

  @matched_exits += withdrawn
  late.left -= min(withdrawn, max(@matched_exits, 0))
}

// If late exits have left the room with fewer people than it has lent, they were before its count,
// and it never had those people to lend. So the loans give way, and the room doesn't go short.
pub fn Loans.withdraw_overdrawn(edit self, in_room: Int) {
  overdrawn = min(@people - in_room, @unmatched_exits)
  _ = @match_exits(@withdraw(overdrawn, (_, _) => true))
}

// Notes who else in a report may have been lent: the late exits that explained nothing, and the
// late entries that took back some of the count, and so weren't added to the room.
pub fn Loans.add_unmatched_exits(edit self, late: LateCrossings, unused: LateCrossings) {
  @unmatched_exits += unused.left + late.entered - unused.entered
}

// Matches people whose loans were withdrawn with exits, and returns how many it could. A number
// below zero is for people who are newly lent, and leaves that many more to be matched later.
pub fn Loans.match_exits(edit self, people: Int) -> Int {
  gone = min(people, @unmatched_exits)
  @unmatched_exits -= gone
  @matched_exits += gone
  gone
}

// ## Recording

pub fn Loans.take_route_to(edit self, borrower: Size) -> Route? {
  claim @people == old @people - (result?.people else 0) and (result?.to else borrower) == borrower

  route = @routes.remove(try @routes.find_where(it => it.to == borrower))
  @people -= route.people
  route
}

// ## Forgetting

// Notes whether a report brings a borrower's people from elsewhere. `traffic` is as `place` sees
// it.
pub fn Loans.hear(edit self, place: Place, traffic: Traffic, is_from_lender: Bool, now: Moment) {
  edit shortfall = @shortfalls.get(place) else return
  others = if is_from_lender { traffic.without(traffic.entered) } else { traffic }
  if shortfall.hear(others, now) > 0 { @is_explained_elsewhere = true }
}

// Whether nobody is lent, and no late totals can show any more about those who were.
pub fn Loans.are_finished(self) -> Bool {
  @people == 0
    and (@is_explained_elsewhere or @shortfalls.all((_, shortfall) => shortfall.doubt.is_settled()))
}

// A room's *loans* are the people that other rooms' pending repairs had taken from it when a guide
// counted it. Its saved count still has them, and they keep their routes, so every room shows what
// it would if those repairs had been recorded. But lost totals can still withdraw them.
import server/store
import ./doubts { Doubt, Traffic }
import ./plan { Name, Place }
import ./routes { Route }
import ./shortfalls { Shortfall }

pub type Loans {
  pub readonly routes: List<Route> = [],
  pub readonly people: Int = 0,
  pub readonly neighbor: Name? = none,  // the one that the count named

  // Each borrower's shortfall as it was when it borrowed, which only other places' people explain.
  shortfalls: Map<Size, Shortfall> = Map(),
  pub readonly is_explained_elsewhere: Bool = false,

  // People whom reports since the count have taken out of the room, or kept from being added to it,
  // though they may have crossed before the count. If so, they may be those that were lent.
  maybe_gone: Int = 0,

  // The people who were lent, and have since been taken to be such people. It's below zero if
  // the room has lent more since its count.
  pub readonly repaid: Int = 0,
}
  claim @people == @routes.sum(route => route.people)

pub Loans is store.Row {
  routes as "trips"
  shortfalls as "doubts"
}

pub fn Loans.new(take neighbor: Name?) -> Loans { Loans { neighbor } }

pub fn Loans.people_for(self, borrower: Size) -> Int {
  @routes.sum(route => if route.to == borrower { route.people } else { 0 })
}

// Whether nobody is lent, and no late totals can show any more about those who were.
pub fn Loans.are_over(self) -> Bool {
  @people == 0
    and (@is_explained_elsewhere or @shortfalls.all((_, shortfall) => shortfall.doubt.is_settled()))
}

pub fn Loans.add(edit self, route: Route, shortfall: Shortfall) {
  _ = @shortfalls.get_or_insert(route.to, shortfall)
  @routes.push(route)
  @people += route.people
}

// Takes up to this many people off the chosen routes, and returns how many that was.
pub fn Loans.cancel(edit self, most: Int, is_chosen: fn(Route, Doubt) -> Bool) -> ignorable Int {
  claim 0 <= result <= max(most, 0) and @people == old @people - result

  var kept = List<Route>(), canceled = 0
  for done, route in @routes {
    invariant kept.sum(it => it.people) + canceled == @routes[..done].sum(it => it.people)

    is_wanted = canceled < most and is_chosen(route, @shortfalls[route.to].doubt)
    people = if is_wanted { min(route.people, most - canceled) } else { 0 }
    if people < route.people { kept.push(Route { ..route, people: route.people - people }) }
    canceled += people
  }

  @routes = kept
  @people -= canceled
  canceled
}

pub fn Loans.take_route_to(edit self, borrower: Size) -> Route? {
  claim @people == old @people - (result?.people else 0) and (result?.to else borrower) == borrower

  route = @routes.remove(try @routes.find_where(it => it.to == borrower))
  @people -= route.people
  route
}

// Takes these people, who may have left for `beyond` before the count, to be the ones that were
// lent that way. Returns how many were, besides those who only came after the count.
pub fn Loans.repay(edit self, people: Int, beyond: Place, age: Duration, now: Moment) -> Int {
  repaid = @cancel(people, (route, doubt) => {
    (route.first_stop == beyond or route.to == beyond) and doubt.may_be_owed(age, now)
  })

  @repaid += repaid
  min(repaid, max(@repaid, 0))
}

pub fn Loans.add_maybe_gone(edit self, people: Int) { @maybe_gone += people }

// Returns how many of these people, who are no longer lent, are taken to have gone already. A
// number below zero is for those who are newly lent, and they may yet come back in the same way.
pub fn Loans.take_gone(edit self, people: Int) -> Int {
  gone = min(people, @maybe_gone)
  @maybe_gone -= gone
  @repaid += gone
  gone
}

// The room would be short of this many. So those who may have gone before its count did, and it
// never had them to lend.
pub fn Loans.recall(edit self, people: Int) {
  _ = @take_gone(@cancel(min(people, @maybe_gone), (_, _) => true))
}

// A further count settles how many are in the room, whenever those others left.
pub fn Loans.forget_gone(edit self) {
  @maybe_gone = 0
  @repaid = 0
}

// Notes a report, as the place at one end of its doorway sees it.
pub fn Loans.hear(edit self, place: Place, traffic: Traffic, is_from_lender: Bool, now: Moment) {
  edit shortfall = @shortfalls.get(place) else return
  others = if is_from_lender { traffic.without(traffic.entered) } else { traffic }
  if shortfall.hear(others, now) > 0 { @is_explained_elsewhere = true }
}

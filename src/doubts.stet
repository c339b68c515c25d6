// When a room's count is found to be wrong, the cause may be a sensor that miscounted, or just
// totals that haven't arrived. A doubt stays open until the room's sensors have shown which.
import server/store
import ./exits { Run, UnseenExits }

// A datagram that takes longer than this to arrive is taken for news of people who just crossed.
pub const max_delay = 2s

// One doorway's report, as a room on either side of it sees it. Just after a sensor restarts,
// its totals from as long ago as `lag` may still be to come.
pub data Traffic {
  doorway: Size,
  entered: Size,
  left: Size,
  follows_gap: Bool,
  age: Duration = 0s,  // how long ago its people may have crossed, if it follows a gap
  lag: Duration = 0s,
  run_number: Int = 0,
}

pub fn Traffic.run(self) -> Run { Run { doorway: @doorway, number: @run_number } }

// The same report, from the doorway's other side.
pub fn Traffic.reversed(self) -> Traffic { Traffic { ..self, entered: @left, left: @entered } }

// The same report, less some who entered, or who left if `people` is below zero.
pub fn Traffic.without(self, people: Int) -> Traffic {
  Traffic { ..self, entered: @entered - max(people, 0), left: @left + min(people, 0) }
}

pub type Doubt {
  since: Moment,
  pub readonly people: Int,  // how many more were in the room than its count, or fewer if below 0
  awaited: List<Size>,  // the doorways that may still have older crossings to report
  pub readonly unseen: UnseenExits = UnseenExits(),  // those of its people who have left again
}

pub Doubt is store.Row

pub fn Doubt.new(
  people: Int,
  take doorways: List<Size>,
  now: Moment,
  take unseen: UnseenExits = UnseenExits(),
) -> Doubt {
  Doubt { since: now, people, awaited: doorways, unseen }
}

// The same doubt in a new layout, where `kept` has the new index of each doorway that's still
// there.
pub fn Doubt.renumbered(self, kept: [Size?]) -> Doubt {
  Doubt {
    ..self,
    awaited: @awaited.filter_map(doorway => kept[doorway]),
    unseen: @unseen.renumbered(kept),
  }
}

pub fn Doubt.add(edit self, people: Int) { @people += people }

// What's left of a shortfall once some of its people have been found, if any is.
pub fn Doubt.without(self, found: Int) -> Doubt? {
  if found >= @people { return none }
  var rest = Doubt { ..self, people: @people - found }
  rest.unseen.explain(found, rest.people)
  rest
}

// Whether what's left of the doubt can only be a miscount.
pub fn Doubt.is_settled(self) -> Bool { @awaited.is_empty() }

// The people that late totals may yet explain.
pub fn Doubt.people_awaited(self) -> Int {
  if @is_settled() { 0 } else { @people }
}

// The same report, with no more people entering than could be among these `missing` ones.
pub fn Doubt.in_order(self, missing: Int, traffic: Traffic, now: Moment) -> Traffic {
  earlier = @unseen.before_next(traffic.run(), traffic.follows_gap, now)
  Traffic { ..traffic, entered: min(traffic.entered, max(missing - earlier, 0)) }
}

// Returns `in_order`, and notes that its people may be those who have left by other doorways.
pub fn Doubt.admit(edit self, missing: Int, traffic: Traffic, now: Moment) -> Traffic {
  admitted = @in_order(missing, traffic, now)
  found = @explained(missing, admitted, now)
  earlier = @unseen.before_next(traffic.run(), traffic.follows_gap, now)
  @unseen.explain(found, missing - found, traffic.run(), earlier)
  admitted
}

// Returns the part of `people` that this report explains, and takes that off it.
pub fn Doubt.hear(edit self, traffic: Traffic, now: Moment) -> Int {
  claim @people == old @people - result
  claim min(old @people, 0) <= result <= max(old @people, 0)
  claim -traffic.left <= result <= traffic.entered

  // Totals that come after lost ones explain all that they can.
  claim if traffic.follows_gap and (old @awaited).has(traffic.doorway) {
    @people == 0 or result == if @people > 0 { traffic.entered } else { -traffic.left }
  }

  explained = @explained(@people, traffic, now)
  @people -= explained
  if not @may_be_owed(traffic.lag, now) { @awaited.retain(doorway => doorway != traffic.doorway) }
  explained
}

// Whether a sensor that's this far behind may still have crossings from before the doubt began.
pub fn Doubt.may_be_owed(self, lag: Duration, now: Moment) -> Bool {
  @since <= now and now - @since - max_delay < lag
}

// The part of `people` that this report may have crossing before the doubt began.
pub fn Doubt.explained(self, people: Int, traffic: Traffic, now: Moment) -> Int {
  // If the clock has been set back, the report counts as sent after the doubt began.
  may_be_older = traffic.follows_gap or @since <= now < @since + max_delay
  if not may_be_older or not @awaited.has(traffic.doorway) { return 0 }
  if people > 0 { min(people, traffic.entered) } else { max(people, -traffic.left) }
}

// When a room's count is found to be wrong, the cause may be a sensor that miscounted, or just
// totals that haven't arrived. A doubt stays open until the room's sensors have shown which.
import server/store
import ./exits { Run, UnseenExits }

// A datagram that takes longer than this to arrive is taken for news of people who just crossed.
pub const max_delay = 2s

// One doorway's report, as a room on either side of it sees it. Just after a sensor restarts,
// its totals from as long ago as `lag` may still be to come.
pub data Traffic {
  doorway: Size,
  entered: Size,
  left: Size,
  follows_gap: Bool,
  age: Duration = 0s,  // how long ago its people may have crossed, if it follows a gap
  lag: Duration = 0s,
  run_number: Int = 0,
}

pub fn Traffic.run(self) -> Run { Run { doorway: @doorway, number: @run_number } }

// The same report, from the doorway's other side.
pub fn Traffic.reversed(self) -> Traffic { Traffic { ..self, entered: @left, left: @entered } }

// The same report, less some who entered, or who left if `people` is below zero.
pub fn Traffic.without(self, people: Int) -> Traffic {
  Traffic { ..self, entered: @entered - max(people, 0), left: @left + min(people, 0) }
}

// The people in a report who may have crossed before a doubt began, and haven't explained anything
// yet.
pub data LateCrossings { entered: Size = 0, left: Size = 0 }

// As many as they could be of the people that a room's count lacked, or had too many if below zero.
pub fn LateCrossings.could_explain(self, people: Int) -> Int {
  if people > 0 { min(people, @entered) } else { max(people, -@left) }
}

// The same, and it uses those crossings up, so that nobody explains two things.
pub fn LateCrossings.explain(edit self, people: Int) -> Int {
  claim min(people, 0) <= result <= max(people, 0)
  claim @entered == old @entered - max(result, 0) and @left == old @left + min(result, 0)

  // They explain all that they can.
  claim result == people or result == if people > 0 { old @entered } else { -(old @left) }

  explained = @could_explain(people)
  if explained > 0 { @entered -= explained } else { @left += explained }
  explained
}

pub type Doubt {
  since: Moment,
  awaited: List<Size>,               // the doorways that may still have older crossings to report
  pub readonly unseen: UnseenExits,  // those who had left the room without being seen to enter
}

pub Doubt is store.Row

pub fn Doubt.new(
  take doorways: List<Size>,
  now: Moment,
  take unseen: UnseenExits = UnseenExits(),
) -> Doubt {
  Doubt { since: now, awaited: doorways, unseen }
}

// The same doubt in a new layout, where `kept` has the new index of each doorway that's still
// there.
pub fn Doubt.renumbered(self, kept: [Size?]) -> Doubt {
  Doubt {
    ..self,
    awaited: @awaited.filter_map(doorway => kept[doorway]),
    unseen: @unseen.renumbered(kept),
  }
}

pub spec fn Doubt.awaits(self, doorway: Size) -> Bool { @awaited.has(doorway) }

// Whether what's left unexplained can only be a miscount.
pub fn Doubt.is_settled(self) -> Bool { @awaited.is_empty() }

// Whether a sensor that's this far behind may still have crossings from before the doubt began.
pub fn Doubt.may_be_owed(self, lag: Duration, now: Moment) -> Bool {
  @since <= now and now - @since - max_delay < lag
}

// The late crossings in a report to a room whose count lacked `missing` people. Those who enter
// can't be any that the same run had already seen leave.
pub fn Doubt.late_crossings(self, missing: Int, traffic: Traffic, now: Moment) -> LateCrossings {
  claim result.entered <= traffic.entered and result.left <= traffic.left

  // Totals that come after lost ones are all late, as far as their run's order allows.
  claim if traffic.follows_gap and @awaits(traffic.doorway) {
    result.left == traffic.left
      and (result.entered == traffic.entered
        or result.entered >= missing - @unseen.before_next(traffic.run(), true, now))
  }

  // If the clock has been set back, the report counts as sent after the doubt began.
  may_be_older = traffic.follows_gap or @since <= now < @since + max_delay
  if not may_be_older or not @awaited.has(traffic.doorway) { return LateCrossings {} }
  earlier = @unseen.before_next(traffic.run(), traffic.follows_gap, now)
  LateCrossings { entered: min(traffic.entered, max(missing - earlier, 0)), left: traffic.left }
}

// Notes a report, and returns its `late_crossings`. Its doorway is no longer awaited, unless the
// sensor is still behind.
pub fn Doubt.hear(edit self, missing: Int, traffic: Traffic, now: Moment) -> LateCrossings {
  late = @late_crossings(missing, traffic, now)
  found = late.could_explain(missing)
  earlier = @unseen.before_next(traffic.run(), traffic.follows_gap, now)
  @unseen.explain(found, missing - found, traffic.run(), earlier)
  if not @may_be_owed(traffic.lag, now) { @awaited.retain(doorway => doorway != traffic.doorway) }
  late
}

// Notes that a head count has found some people, and that `missing` are left.
pub fn Doubt.note_found(edit self, found: Int, missing: Int) { @unseen.explain(found, missing) }

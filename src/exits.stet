// The people who have left a room, by the run that reported them. A run's reports are in order, so
// those whom it sees going in can't be those whom it has already seen coming out.
import server/store
import ./doubts { max_delay }
import ./trust

pub data Run { doorway: Size, number: Int }

// People who left with less than `max_delay` between them, and when the last was reported.
pub data Group { people: Int, at: Moment }

// Whether it's too soon to tell if they left before or after the people in another run's report.
fn Group.is_fresh(self, now: Moment) -> Bool { @at <= now < @at + max_delay }

// Each run's latest group. Those whom a head count next door has taken have no run.
pub type RecentExits { runs: Map<Run?, Group> = Map() }

pub RecentExits is store.Row

pub fn RecentExits.new() -> RecentExits { RecentExits {} }

pub fn RecentExits.add(edit self, run: Run?, people: Size, now: Moment) {
  @runs.retain((_, group) => group.at <= now <= group.at + trust.silence)
  if people == 0 { return }
  ahead = if @runs.get(run) is some(group) and group.is_fresh(now) { group.people } else { 0 }
  @runs[run] = Group { people: ahead + people, at: now }
}

// All who have been reported before this run's people, but may have left after them.
pub fn RecentExits.overtaking(self, run: Run, now: Moment) -> Group {
  others = @runs.filter((other, group) => other != run and group.is_fresh(now)).values()
  Group {
    people: others.sum(group => group.people),
    at: others.map(group => group.at).max() else now,
  }
}

// The first group to have left within this time, and its doorway, which isn't `except`.
pub fn RecentExits.first_within(self, time: Duration, except: Size, now: Moment) -> (Size, Group)? {
  var first: (Size, Group)? = none
  for run, group in @runs {
    doorway = run?.doorway else continue
    if doorway == except or now - group.at >= time { continue }
    if first is not some((_, known)) or group.at < known.at { first = (doorway, group) }
  }

  first
}

// People who left without having been seen to enter. Only `certain` of them would still be missing
// without the exits that may have overtaken theirs. From `until`, a report that follows no gap is
// later than those exits too.
data Unseen { people: Int, certain: Int, until: Moment }

pub type UnseenExits { runs: Map<Run, Unseen> = Map() }

pub UnseenExits is store.Row

pub fn UnseenExits.new() -> UnseenExits { UnseenExits {} }

// A run has reported these people leaving a room, which is now short of `missing` in all.
pub fn UnseenExits.add(edit self, run: Run, people: Int, missing: Int, others: Group) {
  edit unseen = @runs.get_or_insert(run, Unseen { people: 0, certain: 0, until: others.at })
  unseen.people += people
  unseen.certain = max(unseen.certain, min(unseen.people, missing - others.people))
  unseen.until = others.at + max_delay
}

pub fn UnseenExits.add_all(edit self, later: UnseenExits) {
  for run, more in later.runs {
    @runs[run] = Unseen {
      people: more.people + (@runs.get(run)?.people else 0),
      certain: more.certain + (@runs.get(run)?.certain else 0),
      until: more.until,
    }
  }
}

// How many of them have to have left before anyone who enters in this run's next report.
pub fn UnseenExits.before_next(self, run: Run, follows_gap: Bool, now: Moment) -> Int {
  unseen = @runs.get(run) else return 0
  if follows_gap or now < unseen.until { unseen.certain } else { unseen.people }
}

// A head count or a run's late totals have found some people, and `missing` are left. Those who
// were found may be any of these, except that run's `earlier` ones.
pub fn UnseenExits.explain(
  edit self,
  found: Int,
  missing: Int,
  run: Run? = none,
  earlier: Int = 0,
) {
  for other, edit unseen in @runs {
    kept = if other == run { earlier } else { 0 }
    unseen.people = min(max(unseen.people - found, kept), missing)
    unseen.certain = min(max(unseen.certain - found, min(kept, unseen.certain)), missing)
  }
}

// The same exits in a new layout, where `kept` has the new index of each doorway that's still
// there.
pub fn UnseenExits.renumbered(self, kept: [Size?]) -> UnseenExits {
  runs =
    @runs.filter_map((run, unseen) => some((Run { ..run, doorway: try kept[run.doorway] }, unseen)))
  UnseenExits { runs: Map.of_pairs(runs) }
}

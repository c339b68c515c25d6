// The people who have left a room, by the run that reported them. A run's reports are in order, so
// those whom it sees going in can't be those whom it has already seen coming out.
import server/store
import ./doubts { max_delay }

pub data Run { doorway: Size, number: Int }

// People who left too lately to tell whether that was before or after another run's crossings.
// `until` is when a report that follows no gap has to be the later one.
pub data Recent { people: Int, until: Moment }

// Those whom a head count next door has taken have no run.
pub type RecentExits { runs: Map<Run?, Recent> = Map() }

pub RecentExits is store.Row

pub fn RecentExits.new() -> RecentExits { RecentExits {} }

pub fn RecentExits.add(edit self, run: Run?, people: Size, now: Moment) {
  @runs.retain((_, recent) => now < recent.until <= now + max_delay)
  if people == 0 { return }
  @runs[run] = Recent { people: people + (@runs.get(run)?.people else 0), until: now + max_delay }
}

pub fn RecentExits.besides(self, run: Run, now: Moment) -> Recent {
  others = @runs.filter((other, _) => other != run).values()
  Recent {
    people: others.sum(recent => recent.people),
    until: others.map(recent => recent.until).max() else now,
  }
}

// People who left without having been seen to enter. Only `certain` of them would still be missing
// if the other runs' recent exits turn out to have come later.
data Unseen { people: Int, certain: Int, until: Moment }

pub type UnseenExits { runs: Map<Run, Unseen> = Map() }

pub UnseenExits is store.Row

pub fn UnseenExits.new() -> UnseenExits { UnseenExits {} }

// A run has reported these people leaving a room, which is now short of `missing` in all.
pub fn UnseenExits.add(edit self, run: Run, people: Int, missing: Int, others: Recent) {
  edit unseen = @runs.get_or_insert(run, Unseen { people: 0, certain: 0, until: others.until })
  unseen.people += people
  unseen.certain = max(unseen.certain, min(unseen.people, missing - others.people))
  unseen.until = others.until
}

pub fn UnseenExits.add_all(edit self, later: UnseenExits) {
  for run, more in later.runs {
    @runs[run] = Unseen {
      people: more.people + (@runs.get(run)?.people else 0),
      certain: more.certain + (@runs.get(run)?.certain else 0),
      until: more.until,
    }
  }
}

// How many of them have to have left before anyone who enters in this run's next report.
pub fn UnseenExits.before_next(self, run: Run, follows_gap: Bool, now: Moment) -> Int {
  unseen = @runs.get(run) else return 0
  if follows_gap or now < unseen.until { unseen.certain } else { unseen.people }
}

// A head count or a run's late totals have found some people, and `missing` are left. Those who
// were found may be any other run's.
pub fn UnseenExits.explain(edit self, run: Run?, found: Int, missing: Int) {
  for other, edit unseen in @runs {
    theirs = if other == run { 0 } else { found }
    unseen.people = min(max(unseen.people - theirs, 0), missing)
    unseen.certain = min(max(unseen.certain - theirs, 0), missing)
  }
}

// The same exits in a new layout, where `kept` has the new index of each doorway that's still
// there.
pub fn UnseenExits.renumbered(self, kept: [Size?]) -> UnseenExits {
  runs =
    @runs.filter_map((run, unseen) => some((Run { ..run, doorway: try kept[run.doorway] }, unseen)))
  UnseenExits { runs: Map.of_pairs(runs) }
}

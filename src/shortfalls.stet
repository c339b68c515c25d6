// A room's shortfall is the people who have left it without having been seen to enter.
import server/store
import ./doubts { Doubt, Traffic }
import ./exits { UnseenExits }

pub data Shortfall { people: Int, doubt: Doubt }

// Takes off the people that a report's late crossings explain, and returns how many that was.
pub fn Shortfall.hear(edit self, traffic: Traffic, now: Moment) -> ignorable Int {
  claim @people == old @people - result
  claim min(old @people, 0) <= result <= max(old @people, 0)
  claim -traffic.left <= result <= traffic.entered

  // Totals that come after lost ones explain all that they can, which is all but their own run's
  // earlier exits.
  claim if traffic.follows_gap and (old @doubt).awaits(traffic.doorway) {
    result == traffic.entered
      or @people <= max((old @doubt).unseen.before_next(traffic.run(), true, now), 0)
  }

  var late = @doubt.hear(@people, traffic, now)
  explained = late.explain(@people)
  @people -= explained
  explained
}

// What's left once a head count has found some of its people, if any is.
pub fn Shortfall.without(self, found: Int) -> Shortfall? {
  if found >= @people { return none }
  var rest = Shortfall { ..self, people: @people - found }
  rest.doubt.note_found(found, rest.people)
  rest
}

// ## Saved forms

pub Shortfall is store.Row {
  version = 2
  fn upgrade(take old: ShortfallV1) -> Shortfall { old.upgraded() }
}

data ShortfallV1 {
  since: Moment,
  people: Int,
  awaited: List<Size>,
  unseen: UnseenExits = UnseenExits(),
}

pub ShortfallV1 is store.Row

fn ShortfallV1.upgraded(self) -> Shortfall {
  Shortfall { people: @people, doubt: Doubt(@awaited, @since, @unseen) }
}

// A spell is an unbroken time for which a room or an area showed `over`.
import server/store
import ./crowds { Crowd }
import ./plan { Name, Plan }

// The place is kept by name, since the record outlives a floor plan.
pub data Spell { number: Int, place: Name, limit: Size, peak: Int, from: Moment }

pub table Ending | word: Str {
  sensors        | "sensors"
  head_count     | "head-count"
  closing        | "closing"
  plan           | "plan"
}

pub data EndedSpell { spell: Spell, until: Moment, ending: Ending }

// The open spells, by their places' names. `begun` counts those that have ended too.
pub type Spells { pub readonly open: Map<Name, Spell> = Map(), pub readonly begun: Int = 0 }

pub Spells is store.Row

pub fn Spells.new() -> Spells { Spells {} }

// Brings the spells up to date with what every place shows. Returns those that have ended, for the
// caller to record.
pub fn Spells.follow(edit self, shown: [Crowd], now: Moment) -> List<Spell> {
  // **A place has an open spell just if it's over.**
  claim every place: Name {
    @open.has(place) == shown.any(crowd => crowd.name == place and crowd.is_over())
  }

  // **No spell is lost.** It either goes on as the same spell, or is returned as it was.
  claim every place, was in old @open {
    if @open.get(place) is some(spell) {
      spell == Spell { ..was, peak: spell.peak } and spell.peak >= was.peak
    } else {
      result.has(was)
    }
  }

  var open = Map<Name, Spell>()
  for crowd in shown {
    if crowd.status() != :over { continue }
    var spell = @open.get(crowd.name) else @begin(crowd, now)
    spell.peak = max(spell.peak, crowd.people)
    open[crowd.name] = spell
  }

  @keep(open)
}

// Ends and returns the spells whose places are gone from the next plan, or have another limit or
// other rooms there.
pub fn Spells.adopt(edit self, was: Plan, next: Plan) -> List<Spell> {
  claim every place, spell in old @open { @open.get(place) == spell or result.has(spell) }

  @keep(@open.filter((place, _) => next.extent_of(place) == was.extent_of(place)))
}

// Makes these the open spells, and returns those that this ends.
fn Spells.keep(edit self, take open: Map<Name, Spell>) -> List<Spell> {
  ended = @open.filter_map((place, spell) => if open.has(place) { none } else { some(spell) })
  @open = open
  ended
}

fn Spells.begin(edit self, crowd: Crowd, now: Moment) -> Spell {
  limit = crowd.limit else panic("a place that's over has a limit")
  @begun += 1
  Spell { number: @begun, place: crowd.name, limit, peak: crowd.people, from: now }
}

// Whether `follow` would change anything.
pub fn Spells.are_behind(self, shown: [Crowd]) -> Bool {
  var followed = copy self
  _ = followed.follow(shown, Moment.epoch())
  followed != self
}

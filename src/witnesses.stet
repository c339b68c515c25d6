// A shortfall's witnesses are the people who made it, by leaving a room that they weren't seen to
// enter. They're the evidence for it, so no repair may send them back for as long as it lasts.
import server/store
import ./plan { Place }

// Some witnesses of the room `short`, and where they are now.
pub data Party { short: Size, place: Place, people: Int }

pub type Witnesses { pub readonly parties: List<Party> = [] }  // with the earliest first

pub Witnesses is store.Row

pub fn Witnesses.new(take parties: List<Party> = []) -> Witnesses { Witnesses { parties } }

pub fn Witnesses.people_in(self, place: Place) -> Int {
  @parties.sum(party => if party.place == place { party.people } else { 0 })
}

pub fn Witnesses.add(edit self, party: Party) {
  if party.people <= 0 { return }
  for edit known in @parties {
    if known.short == party.short and known.place == party.place {
      known.people += party.people
      return
    }
  }

  @parties.push(party)
}

// Sensors can't tell people apart, so a room's witnesses are taken to be the first to leave it.
// Returns how many of these people were witnesses.
pub fn Witnesses.move(edit self, from: Place, to: Place, people: Int) -> ignorable Int {
  moved = @remove(people, party => party.place == from)
  for party in moved { @add(Party { ..party, place: to }) }
  moved.sum(party => party.people)
}

// Lets a room's witnesses go, or just this many of them, and returns them.
pub fn Witnesses.dismiss(edit self, short: Place, people: Int = Int.max_value()) -> List<Party> {
  @remove(people, party => party.short == short)
}

// Takes up to this many people out of the chosen parties, and returns them.
fn Witnesses.remove(edit self, people: Int, is_chosen: fn(Party) -> Bool) -> List<Party> {
  var removed = List<Party>(), wanted = people
  for edit party in @parties {
    if wanted <= 0 { break }
    if not is_chosen(party) { continue }
    taken = min(wanted, party.people)
    removed.push(Party { ..party, people: taken })
    party.people -= taken
    wanted -= taken
  }

  @parties.retain(party => party.people > 0)
  removed
}

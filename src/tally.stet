// How many people are in each room, and in the whole house.
import server/store
import ./plan { Place }

// A room's number can be below zero here, since it follows the sensors.
pub type Tally { pub readonly rooms: List<Int> = [], pub readonly total: Int = 0 }
  // **The rooms add up to the house total.**
  claim @rooms.sum() == @total

pub Tally is store.Row

pub fn Tally.new(room_count: Size) -> Tally { Tally { rooms: List.filled(room_count, 0) } }

// The outside counts as minus the house total, so that a move is the same wherever it goes.
pub spec fn Tally.held(self, place: Int) -> Int { @rooms.get(place) else -@total }

pub fn Tally.people_in(self, place: Place) -> Int {
  require place <= @rooms.size
  claim result == @held(place)

  if place == @rooms.size { -@total } else { @rooms[place] }
}

// A number below zero moves people the other way.
pub fn Tally.move(edit self, from: Place, to: Place, people: Int) {
  require from <= @rooms.size, to <= @rooms.size
  claim @rooms.size == old @rooms.size
  claim every place in 0..=@rooms.size {
    @held(place)
      == (old self).held(place)
        + (if place == to { people } else { 0 })
        - (if place == from { people } else { 0 })
  }

  if from == @rooms.size { @total += people } else { @rooms[from] -= people }
  if to == @rooms.size { @total -= people } else { @rooms[to] += people }
}

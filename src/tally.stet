// How many people are in each room, and in the whole house.
import server/store

// A room's number can be below zero here, since it follows the sensors.
pub type Tally { pub readonly rooms: List<Int> = [], pub readonly total: Int = 0 }
  // **The rooms add up to the house total.**
  claim @rooms.sum() == @total

pub Tally is store.Row

pub fn Tally.new(room_count: Size) -> Tally { Tally { rooms: List.filled(room_count, 0) } }

// How far each doorway's sensor is to be believed.
import server/store

// Sensors report at least every 10 seconds, so this is two reports lost and a third overdue.
pub const silence = 30s

pub type Trust = Int where 0 <= it <= 1000

pub type Sensor { pub readonly heard_at: Moment? = none }
pub Sensor is store.Row

pub fn Sensor.new() -> Sensor { Sensor {} }

pub fn Sensor.hear(edit self, now: Moment) { @heard_at = now }

pub fn Sensor.is_silent(self, now: Moment) -> Bool { now - (@heard_at else return true) > silence }

// A silent sensor is missing everyone, so it's trusted least of all.
pub fn Sensor.trust(self, now: Moment) -> Trust {
  if @is_silent(now) { 0 } else { 1000 }
}

// How far each doorway's sensor is to be believed, going by its recent closing checks.
import server/store
import ./doubts
import ./readings { Crossings }

// Sensors report at least every 10 seconds, so this is two reports lost and a third overdue.
pub const silence = 30s

const checks_kept = 7

pub const max_trust = 1000

pub type Trust = Int where 0 <= it <= max_trust

// What one closing check found of one sensor. Doorways between the same places share a miscount, so
// it's measured against those twins' crossings too.
pub data Check { crossings: Int, miscount: Int, twins_crossings: Int = 0 }

// Every sensor misses someone now and then. So one miscount in 200 crossings is let pass, and so is
// a single one, unless the doorway was hardly used.
pub fn allowance(crossings: Int) -> Int {
  if crossings < 20 { 0 } else { max(crossings / 200, 1) }
}

pub fn Check.is_wrong(self) -> Bool { @miscount.abs() > allowance(@crossings + @twins_crossings) }

// A new run's totals don't include the old run's, whose last datagrams may still be on their way.
// Until they've had time to arrive, the sensor is only as up to date as it was at `heard_before`.
data Restart { at: Moment, heard_before: Moment? }

fn Restart.is_recent(self, now: Moment) -> Bool { @at <= now < @at + doubts.max_delay }

pub type Sensor {
  pub readonly heard_at: Moment? = none,
  restart: Restart? = none,
  pub readonly checks: List<Check> = [],  // with the latest last

  // These are for the time since its last check.
  pub readonly crossings: Int = 0,
  pub readonly net_forward: Int = 0,
}

pub Sensor is store.Row

pub fn Sensor.new(take checks: List<Check> = []) -> Sensor { Sensor { checks } }

pub fn Sensor.hear(edit self, crossings: Crossings, now: Moment) {
  if @restart is some(restart) and not restart.is_recent(now) { @restart = none }
  if crossings.begins_run {
    @restart = Restart { at: now, heard_before: @caught_up_at() }
  }

  @heard_at = now
  @crossings += crossings.forward + crossings.backward
  @net_forward += crossings.forward - crossings.backward
}

// When the latest report came that has left no older totals still to arrive.
pub fn Sensor.caught_up_at(self) -> Moment? {
  if @restart is some(restart) { restart.heard_before } else { @heard_at }
}

// How long ago the people crossed whose totals may still be to come.
pub fn Sensor.lag(self, now: Moment) -> Duration {
  max(now - (@caught_up_at() else return forever), 0s)
}

// A report that seems to be from the future came before the clock was set back.
pub fn Sensor.is_silent(self, now: Moment) -> Bool {
  heard = @heard_at else return true
  not (now - silence <= heard <= now + silence)
}

pub fn Sensor.add_check(edit self, miscount: Int, twins_crossings: Int = 0) {
  @checks.push(Check { crossings: @crossings, miscount, twins_crossings })
  if @checks.size > checks_kept { _ = @checks.remove(0) }
  @crossings = 0
  @net_forward = 0
}

// Puts off judging a sensor that isn't up to date. Its late totals should bring the `missing`
// people, and the next check will count it against the sensor only if they haven't.
pub fn Sensor.put_off_check(edit self, missing: Int) { @net_forward = -missing }

pub fn Sensor.miscounted(self) -> Int { @checks.sum(check => check.miscount.abs()) }

pub fn Sensor.wrong_checks(self) -> Size { @checks.count(check => check.is_wrong()) }

// A silent sensor is missing everyone, so it's trusted least of all.
pub fn Sensor.trust(self, now: Moment) -> Trust {
  if @is_silent(now) { 0 } else { 1 + (max_trust - 1) / (1 + @miscounted()) }
}

// A sensor that's stuck misses as many going in as coming out, which the check can't see. So one
// that counted nobody is pointed out, for a guide who knows whether that doorway was used.
pub table Verdict    | word: Str {
  unchecked          | "unchecked"
  good               | "good"
  counted_nobody     | "counted-nobody"
  sometimes_wrong    | "sometimes-wrong"
  consistently_wrong | "consistently-wrong"
}

pub fn Sensor.verdict(self) -> Verdict {
  latest = @checks.last() else return :unchecked
  wrong = @wrong_checks()
  if wrong >= 3 { return :consistently_wrong }
  if latest.crossings == 0 { return :counted_nobody }
  if wrong > 0 { :sometimes_wrong } else { :good }
}

// How likely a sensor is to be miscounting, as a key to sort by. One bad day, however bad, counts
// for less than being consistently wrong.
pub fn Sensor.suspicion(self) -> (Bool, Bool, Int) {
  (@verdict() is :consistently_wrong, @wrong_checks() > 0, @miscounted())
}

// The sensor that's most likely to be miscounting, or several on a tie, or none if none has been
// wrong.
pub fn suspects(sensors: [Sensor]) -> List<Size> {
  worst = sensors.map(sensor => sensor.suspicion()).max() else return []
  var found = List<Size>()
  for index, sensor in sensors {
    if sensor.wrong_checks() > 0 and sensor.suspicion() == worst { found.push(index) }
  }

  found
}

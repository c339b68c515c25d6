// Plays the sensors for the tests that run the whole server. A test either numbers its own
// datagrams, or has `Doors` keep their totals.
import codec
import sha256
import server/scenarios { udp_connect_to, wait, write_bytes }
import ./fake_guides { begin_closing, next_reply }
import ../plans
import ../readings

pub const sensor_key = "the-key-of-the-sensors"

pub fn signed(message: Str, key: Str = sensor_key) -> Text {
  "{message} {codec.hex(sha256.hmac_bytes(key, message))}"
}

pub fn send_datagram(sender: Str, datagram: Str) {
  udp_connect_to(sender, 8091)
  expect write_bytes(sender, datagram, 100ms).bytes().is_empty()
}

pub fn report(doorway: Str, sequence: Int, forward: Int, backward: Int, run: Int = 1) {
  send_datagram(doorway, signed("TOTALS {doorway} {run} {sequence} {forward} {backward}"))
}

// These sensors' runs are under way, and have been for long enough that no older one can be heard.
pub fn begin_runs(doorways: [Str]) {
  for doorway in doorways { report(doorway, 1, 0, 0) }
  wait(2s)
}

// The mansion's sensors, with their running totals.
pub data Doors {
  totals: Map<Text, readings.Reading> = Map(),
  sent: List<(Text, readings.Reading)> = [],
}

// Every sensor reports zero, and then reports again.
pub fn Doors.new() -> Doors {
  var doors = Doors {}
  doors.report_all()
  doors.keep_reporting(3s)
  doors
}

pub fn Doors.cross(
  edit self,
  doorway: Str,
  forward: u16,
  backward: u16 = 0,
  is_lost: Bool = false,
) {
  edit totals = @totals.get_or_insert(doorway, readings.Reading {})
  totals.sequence += 1
  totals.forward += forward
  totals.backward += backward
  @sent.push((doorway, totals))
  if not is_lost {
    report(doorway, totals.sequence, totals.forward, totals.backward)
  }
}

pub fn Doors.go_up_to_study(edit self, people: u16) {
  for doorway in ["front", "stairs", "study-door"] { @cross(doorway, people) }
}

// These doorways report in turn, with 10 seconds after each. People below zero go backward.
pub fn Doors.steps(edit self, steps: [(Str, Int)]) {
  for (doorway, people) in steps {
    @cross(doorway, u16(max(people, 0)), u16(max(-people, 0)))
    @keep_reporting(10s)
  }
}

pub fn Doors.report_all(edit self, except: Str = "") {
  for doorway in plans.mansion().doorways {
    if doorway.name != except { @cross(doorway.name, 0) }
  }
}

// This much time passes. The sensors report every 5 seconds, and at its end.
pub fn Doors.keep_reporting(edit self, time: Duration, except: Str = "") {
  until = Clock.now() + time
  while Clock.now() < until {
    wait(min(5s, until - Clock.now()))
    @report_all(except)
  }
}

// Ann closes the house, and every sensor reports while she waits.
pub fn Doors.close(edit self) -> Text {
  begin_closing("ann")
  @keep_reporting(3s)
  next_reply("ann")
}

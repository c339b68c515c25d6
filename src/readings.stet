// A sensor's running totals, and what a new pair of them adds to those already counted.
import ./plan { Name }

pub type Total = Int where 0 <= it <= 4_294_967_295

// A sensor's totals as of one datagram. It numbers those from 1, so the default is for a run that
// hasn't been heard yet.
pub data Reading { sequence: Int = 0, forward: Total = 0, backward: Total = 0 } where sequence >= 0

// A run lasts from when a sensor's totals start at zero until it restarts.
pub data Report { doorway: Name, run: Int, reading: Reading }

// The people who are new in a reading. It follows a gap if earlier datagrams haven't arrived, and
// then some of them may have crossed a while ago. It begins a run if it's the first heard of one.
pub data Crossings { forward: Total, backward: Total, follows_gap: Bool, begins_run: Bool = false }

// Moves on to a later reading. It returns none for one that's repeated or overtaken, and for one
// whose totals have gone down, which no working sensor sends.
pub fn Reading.advance(edit self, next: Reading) -> Crossings? {
  // **Lost datagrams.** A later reading is always taken, however many were lost before it, and it
  // counts exactly the people who haven't been counted yet.
  claim (result is not none)
    == (next.sequence > old @sequence
      and next.forward >= old @forward
      and next.backward >= old @backward)
  claim if result is some(crossings) {
    self == next
      and old @forward + crossings.forward == next.forward
      and old @backward + crossings.backward == next.backward
  } else {
    self == old self
  }

  if next.sequence <= @sequence { return none }
  crossings = Crossings {
    forward: try Total.of(next.forward - @forward),
    backward: try Total.of(next.backward - @backward),
    follows_gap: next.sequence - @sequence > 1,
    begins_run: @sequence == 0,
  }

  self = next
  crossings
}

// Parses `TOTALS doorway run sequence forward backward`.
pub fn parse(message: [u8]) -> Report? {
  ["TOTALS", doorway, run, sequence, forward, backward] =
    (try message.utf8()).split(' ').list()[..] else return none
  Report {
    doorway: try Name.of(doorway),
    run: try run.parse_digits(10),
    reading: Reading {
      sequence: try sequence.parse_digits(10),
      forward: try Total.of(try forward.parse_digits(10)),
      backward: try Total.of(try backward.parse_digits(10)),
    },
  }
}

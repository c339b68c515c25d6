test "a message gives a doorway, a run and a reading" {
  expect parse("TOTALS front 7 3 4294967295 0") == Report {
    doorway: "front",
    run: 7,
    reading: Reading { sequence: 3, forward: 4_294_967_295, backward: 0 },
  }
}

test "a malformed message is no report" {
  message = each(
    "",
    "TOTALS front 7 3 1",
    "TOTALS front 7 3 1 0 0",
    "COUNTS front 7 3 1 0",
    "TOTALS Front 7 3 1 0",
    "TOTALS front 7 3 -1 0",
    "TOTALS front 7 3 0 4294967296",
    "TOTALS front 99999999999999999999 3 1 0",
  )
  expect parse(message) is none
}

test "a reading follows a gap only if a datagram is missing, and the first begins a run" {
  var reading = Reading {}
  expect reading.advance(Reading { sequence: 1, forward: 1 })
    == Crossings { forward: 1, backward: 0, follows_gap: false, begins_run: true }
  expect reading.advance(Reading { sequence: 3, forward: 2, backward: 1 })
    == Crossings { forward: 1, backward: 1, follows_gap: true }
}

test "whatever is lost, repeated or reordered, the people counted are the latest totals" (
  arrivals: List<u8>,
) {
  var reading = Reading {}, forward = 0, backward = 0
  for n in arrivals {
    crossings =
      reading.advance(Reading { sequence: n, forward: Int(n) * 3, backward: n / 2 }) else continue
    forward += crossings.forward
    backward += crossings.backward
  }

  latest = Int(arrivals.max() else 0)
  expect forward == latest * 3 and backward == latest / 2
}

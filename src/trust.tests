const now = Moment.epoch()

fn sensor_with(miscounts: [Int], crossings: u16 = 10) -> Sensor {
  var sensor = Sensor()
  for miscount in miscounts {
    sensor.hear(Crossings { forward: crossings, backward: 0, follows_gap: false }, now)
    sensor.add_check(miscount)
  }

  sensor
}

test "a sensor is consistently wrong if three of its last seven checks were wrong" {
  expect sensor_with([]).verdict() == :unchecked
  expect sensor_with([0, 0]).verdict() == :good
  expect sensor_with([50, 50]).verdict() == :sometimes_wrong
  expect sensor_with([1, -1, 1]).verdict() == :consistently_wrong
  expect sensor_with([1, 0, 1, 0, 1, 0, 0]).verdict() == :consistently_wrong
  expect sensor_with([1, 0, 1, 0, 1, 0, 0, 0]).verdict() == :sometimes_wrong
  expect sensor_with([9, 0, 0, 0, 0, 0, 0, 0]).verdict() == :good
  expect sensor_with([0], crossings: 0).verdict() == :counted_nobody
}

test "one miscount in 200 crossings is let pass, and a single one in 20" {
  expect sensor_with([1, 1, 1, 0, 0, 1, 0], crossings: 85).verdict() == :good
  expect sensor_with([1], crossings: 20).verdict() == :good
  expect sensor_with([1], crossings: 19).verdict() == :sometimes_wrong
  expect sensor_with([2], crossings: 400).verdict() == :good
  expect sensor_with([2], crossings: 399).verdict() == :sometimes_wrong
}

test "trust falls with each person miscounted, and is lowest for a silent sensor" {
  expect [sensor_with([0]), sensor_with([1]), sensor_with([4, -5]), sensor_with([1 << 40])].map(
    sensor => sensor.trust(now + silence)
  ) == [1000, 500, 100, 1]
  expect sensor_with([0]).trust(now + silence + 1ms) == 0
}

test "the suspect is the most consistently wrong, and a tie names both" {
  expect suspects([sensor_with([0]), sensor_with([1], crossings: 900)]).is_empty()
  expect suspects([sensor_with([2]), sensor_with([4], crossings: 900)]) == [0]
  expect suspects([sensor_with([0, 0, 40]), sensor_with([1, 1, 1])]) == [1]
  expect suspects([sensor_with([3]), sensor_with([2]), sensor_with([-3])]) == [0, 2]
}

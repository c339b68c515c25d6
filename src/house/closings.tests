import random
import ../plans

// ## Emptying the house

test "closing empties the house, and blames the sensor that missed people and not the repairs" {
  var scene = Scene()
  scene.cross("back", 0, 2)
  scene.cross("front", 0, 2)  // They weren't seen going through the passage.
  scene.hear_from_all()
  scene.close()
  expect scene.recorded == ["2 outside>hall front", "2 kitchen>outside count 0"]
  expect scene.rooms() == [0, 0, 0, 0]
  expect scene.miscounts() == [[0], [-2], [0], [0], [0]]

  // The next day, the same miss is repaired along the passage.
  scene.cross("back", 0, 2)
  scene.cross("front", 0, 2)
  expect scene.pending() == ["2 kitchen>hall passage"] and scene.rooms() == [0, 0, 0, 0]
}

test "closing again, with nobody through a doorway, isn't another check" {
  var scene = Scene()
  scene.cross("front", 1)
  for _ in 0..3 { scene.close() }
  expect scene.miscounts() == [[-1], [0], [0], [0], [0]]
}

test "a head count just after a closing doesn't reopen what the closing settled" {
  var scene = Scene()
  scene.cross("front", 3)
  scene.close()
  scene.count("hall", 0)
  scene.cross("front", 4, 4, follows_gap: true)
  expect scene.rooms() == [0, 0, 0, 0]
}

// ## Allowances

test "a quiet doorway isn't the suspect for the few people that its busy twin misses" {
  var scene = Scene.on(plans.plan_of("hall", ["front outside hall", "side outside hall"]))

  for _ in 0..3 {
    for _ in 0..5 { scene.cross("front", 200, 200) }
    scene.cross("front", 3)  // It doesn't see these three leave.
    scene.cross("side", 2, 2)
    scene.close()
  }

  expect scene.house.sensors.map(sensor => sensor.verdict()) == [:good, :good]
  expect trust.suspects(scene.house.sensors).is_empty()
}

test "if just one sensor miscounts, no other is found wrong unless it is too" (
  seed: u32,
  missed: u8,
) {
  var rng = random.new(seed)
  var scene = Scene.on(plans.random_plan(edit rng))
  doorways = copy scene.house.plan.doorways
  for doorway in doorways {
    for _ in 0..rng.below(4) { scene.cross(doorway.name, 250, 250) }
  }

  faulty = rng.below(doorways.size)
  scene.cross(doorways[faulty].name, missed % 16)
  scene.close()

  // Its twins can't be told from it, so they fare just as it does.
  Doorway { from, to, .. } = doorways[faulty]
  sensors = scene.house.sensors
  for index, doorway in doorways {
    is_twin = doorway.touches(from) and doorway.touches(to)
    expect sensors[index].wrong_checks() == if is_twin { sensors[faulty].wrong_checks() } else { 0 }
  }

  // More than one in 200 of all the day's crossings is never let pass.
  crossings = sensors.sum(sensor => sensor.checks.last()?.crossings else 0)
  if missed % 16 > max(crossings / 200, 1) { expect sensors[faulty].wrong_checks() == 1 }
}

test "if every sensor reports and is within its allowance, none is found wrong" (seed: u32) {
  var rng = random.new(seed)
  var scene = Scene.on(plans.random_plan(edit rng))
  for doorway in copy scene.house.plan.doorways {
    // For each 400 that it sees, it misses up to two.
    is_forward = rng.below(2) == 0
    for _ in 0..rng.below(4) {
      missed = u8(rng.below(2))
      (more, fewer) = (200 + missed, 200 - missed)
      if is_forward {
        scene.cross(doorway.name, more, fewer)
      } else {
        scene.cross(doorway.name, fewer, more)
      }
    }
  }

  scene.close()
  expect scene.house.sensors.all(sensor => sensor.wrong_checks() == 0)
}

// ## Silent sensors

test "a sensor that's silent at closing is blamed only if its totals never make it good" {
  var scene = Scene()
  scene.cross("front", 5)
  scene.cross("passage", 5)
  scene.close(silent: "back")
  expect scene.rooms() == [0, 0, 0, 0] and scene.miscounts() == [[0], [0], [], [0], [0]]

  late = each(u8(5), 3)
  scene.cross("back", late, follows_gap: true)
  expect scene.rooms() == [0, 0, 0, 0] and scene.pending().is_empty()
  scene.close()
  expect scene.miscounts()[scene.doorway("back")] == [5 - late]
}

test "what a silent sensor was left to explain is its own miscount at the next closing" {
  var scene = Scene()
  for doorway in ["front", "passage"] { scene.cross(doorway, 200, 202) }
  scene.close(silent: "back")
  scene.cross("back", 1, 1)
  scene.close()
  expect scene.miscounts() == [[0, 0], [0, 0], [-2], [0, 0], [0, 0]]
}

test "however the clock jumps, just the sensors that are heard afterward are trusted and judged" (
  minutes: i16,
) {
  var scene = Scene()
  scene.cross("front", 5)
  scene.cross("passage", 5)
  scene.now += 1m * (if minutes < 0 { Int(minutes) - 1 } else { Int(minutes) + 1 })
  scene.close(silent: "back")
  expect scene.miscounts() == [[0], [0], [], [0], [0]]
  expect scene.house.sensors.map(sensor => sensor.trust(scene.now)) == [1000, 1000, 0, 1000, 1000]
}

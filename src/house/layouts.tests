import ../plans

// Five people tour the house while the front door's sensor is cut off, and then it's closed.
fn closed_without_front() -> Scene {
  var scene = Scene()
  scene.cross("passage", 5)
  scene.cross("back", 5)
  scene.close(silent: "front")
  scene
}

test "the layout changes only in an empty house, and a sensor's checks follow its name" {
  annex = plans.plan_of("annex hall", ["side hall annex", "front outside hall"])
  var scene = Scene()
  scene.cross("front", 1)
  before = copy scene.house
  expect not scene.house.adopt(annex) and scene.house == before

  scene.close()
  expect scene.house.adopt(annex)
  expect scene.rooms() == [0, 0] and scene.miscounts() == [[], [-1]]
}

test "totals that come after a closing and a new layout aren't new people, or a miscount" {
  var scene = closed_without_front()
  expect scene.house.adopt(with_cellar())
  scene.cross("front", 5, follows_gap: true)
  expect scene.rooms() == [0, 0, 0, 0, 0]
  scene.close()
  expect scene.miscounts() == [[0], [0, 0], [0, 0], [0, 0], [0, 0], [0]]
}

test "a doorway that has been moved owes nothing for where it was" {
  var scene = closed_without_front()
  expect scene.house.adopt(with_cellar(front: "front outside study"))
  scene.cross("front", 2, follows_gap: true)
  expect scene.rooms() == [0, 2, 0, 0, 0]
  scene.cross("front", 0, 2)
  scene.close()
  expect scene.house.sensors.all(sensor => sensor.miscounted() == 0)
}

test "the sensors that stay aren't blamed for people who left by a doorway that's gone" {
  var scene = Scene()
  for doorway in ["front", "passage", "back"] { scene.cross(doorway, 5) }
  expect scene.house.adopt(plans.plan_of("hall kitchen", [
    "front outside hall",
    "passage hall kitchen",
  ]))
  scene.cross("front", 1, 1)
  scene.close()
  expect scene.miscounts() == [[0], [0]]
}

test "a room that's counted before a change of layout is still protected after it" {
  var scene = Scene()
  scene.count("study", 0)
  expect scene.house.adopt(with_cellar())
  for doorway in ["front", "stairs", "study-door"] { scene.cross(doorway, 4) }
  scene.cross("stairs", 0, 3)
  expect scene.rooms() == [0, 4, 0, 0, 3]
}

test "lost totals find a count's neighbor after a change of layout" {
  var scene = Scene()
  scene.cross("front", 2)
  scene.count("kitchen", 2, "hall")
  scene.cross("back", 2)
  expect scene.house.adopt(with_cellar())
  scene.cross("passage", 2, follows_gap: true)
  expect scene.rooms() == [0, 0, 0, 0, 0] and scene.pending().is_empty()
}

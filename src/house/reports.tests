import random

// ## Late totals, and new people

test "a repair is withdrawn when the lost totals arrive, so nobody is counted twice" {
  var scene = Scene()
  scene.cross("stairs", 2)
  scene.cross("front", 3, follows_gap: true)
  expect scene.rooms() == [1, 0, 2, 0] and scene.pending().is_empty()
}

test "a sensor that's cut off for a while leaves no repair behind" {
  var scene = Scene()
  for _ in 0..5 {
    scene.cross("stairs", 2)
    scene.hear_from_all(except: "front")
  }

  expect scene.rooms() == [0, 0, 10, 0]
  scene.cross("front", 12, follows_gap: true)
  scene.hear_from_all()
  expect scene.rooms() == [2, 0, 10, 0] and scene.recorded.is_empty()
}

test "people who arrive after a shortfall don't fill it" {
  var scene = Scene()
  scene.cross("stairs", 2)
  scene.cross("front", 3)
  expect scene.rooms() == [3, 0, 2, 0]
}

test "a datagram with no gap before it is new people once it's over two seconds late" {
  var scene = Scene()
  scene.cross("stairs", 2)
  (delay, hall) = each((1999ms, 0), (2001ms, 2))
  scene.cross("front", 2, after: delay)
  expect scene.rooms() == [hall, 0, 2, 0]
}

// ## The order of a run's entries and exits

test "if just one doorway is used, its room shows all who have gone in since it was last empty" (
  seed: u32,
) {
  var rng = random.new(seed)
  var scene = Scene.random(edit rng)
  house = copy scene.house.plan
  room = rng.below(house.rooms.size)
  ends = house.doorways[scene.random_doorway(room, edit rng)]
  scene.house.tally.move(house.outside(), ends.beyond(room), 1000)

  var people = 0
  for _ in 0..30 {
    (entered, left) = (u8(rng.below(4)), u8(rng.below(5)))
    (forward, backward) = if ends.to == room { (entered, left) } else { (left, entered) }
    delay = interval - 1s * rng.below(4)
    scene.cross(ends.name, forward, backward, follows_gap: rng.below(2) == 0, after: delay)
    people = max(people + entered - left, 0)
    expect scene.rooms()[room] == people

    match rng.below(10) {
      0 => scene.count(house.rooms[room].name, people)
      1 => scene.count(house.rooms[room].name, people, house.name_of(ends.beyond(room)))
      2 => scene.hear_from_all()
      else => {}
    }
  }
}

test "people who go in may explain those who left by another doorway, though not by their own" {
  var scene = Scene()
  scene.cross("stairs", 2)
  scene.cross("front", 0, 1)
  scene.cross("front", 5, follows_gap: true)
  expect scene.rooms() == [3, 0, 2, 0]
}

test "people who go in may be those whose leaving by another doorway overtook them" {
  var scene = Scene()
  scene.cross("front", 1)
  counted = each("", "hall", "landing")
  if counted == "landing" { scene.count("landing", 1, "hall") } else { scene.cross("stairs", 1) }
  if counted == "hall" { scene.count("hall", 0) }
  (delay, hall) = each((999ms, 0), (1s, 1))
  scene.cross("front", 0, 1, after: delay)
  scene.cross("front", 1, after: delay)
  expect scene.rooms() == [hall, 0, 1, 0]
}

test "people who go in explain those who overtook them first, and leave the rest for the next" {
  var scene = Scene()
  scene.cross("front", 1)
  scene.cross("passage", 1)
  for (doorway, forward, backward) in [
    ("front", u8(0), u8(1)),
    ("stairs", 1, 0),
    ("front", 1, 0),
    ("front", 1, 0),
  ] {
    scene.cross(doorway, forward, backward, after: 600ms)
  }

  expect scene.rooms() == [0, 1, 1, 0] and scene.pending().is_empty()
}

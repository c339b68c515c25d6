import random

// ## Making a count's repair

test "a head count sets its own room and no other, and the difference is recorded against it" {
  var scene = Scene()
  scene.cross("front", 5)
  scene.count("study", 2)
  scene.count("hall", 4)
  scene.count("kitchen", 0)
  expect scene.rooms() == [4, 0, 0, 2]
  expect scene.recorded == ["2 outside>study count 2", "1 hall>outside count 4"]
}

test "a head count takes the place of its room's pending repair" {
  var scene = Scene()
  scene.cross("stairs", 2)
  scene.count("hall", 1)
  scene.hear_from_all()
  expect scene.rooms() == [1, 0, 2, 0] and scene.recorded == ["3 outside>hall count 1"]
}

test "people who come after a head count are added to it" {
  var scene = Scene()
  scene.count("hall", 3)
  scene.cross("front", 1)
  scene.cross("front", 2, follows_gap: true)
  expect scene.people_in("hall") == 6
}

// ## Protection

test "a repair passes through a counted room and takes nobody, even once its doors have been used" {
  var scene = Scene()
  scene.count("hall", 3)
  scene.hear_from_all()
  scene.cross("study-door", 1)
  scene.hear_from_all()
  expect scene.rooms() == [3, 0, 0, 1]

  scene.cross("front", 1)
  scene.cross("study-door", 1)
  expect scene.rooms() == [4, 0, 0, 1] and scene.pending() == ["1 study>landing study-door"]
}

test "a repair that was pending when a room was counted never lowers it afterward" {
  var scene = Scene()
  scene.distrust("study-door", 3)
  for doorway in ["front", "stairs", "study-door"] { scene.cross(doorway, 5) }
  scene.cross("stairs", 0, 3)
  expect scene.pending() == ["3 study>landing study-door"]

  scene.count("study", 5)  // That guess was wrong.
  for doorway in ["front", "stairs"] { scene.cross(doorway, 1) }
  scene.cross("study-door", 1)
  expect scene.people_in("study") == 6
  scene.hear_from_all()
  expect scene.people_in("study") == 6
  expect scene.recorded == ["3 outside>study count 5", "3 study>landing study-door"]
}

test "a room that was counted during one shortfall gives nobody to a later one either" {
  var scene = Scene()
  scene.cross("front", 5)
  scene.cross("back", 1)
  scene.count("hall", 5)
  scene.cross("front", 1)
  scene.cross("study-door", 2)
  scene.hear_from_all(except: "passage")
  expect scene.recorded == ["2 outside>hall front", "2 hall>landing stairs"]

  // The kitchen's shortfall ends, and its next one is later than the count too.
  scene.cross("passage", each(u8(0), 1), follows_gap: true)
  scene.distrust("passage", 3)
  scene.cross("back", 1)
  expect scene.pending() == ["1 outside>kitchen back"]
}

test "a repair that can't use a counted room takes the least trusted route that's left" {
  var scene = Scene()
  for doorway in ["passage", "study-door"] { scene.distrust(doorway, 5) }
  scene.cross("back", 0, 2)
  scene.count("study", 4)
  scene.cross("stairs", 0, 1)
  expect scene.pending() == ["1 kitchen>hall passage", "1 hall>landing stairs"]
}

test "whatever went wrong before a head count, its room follows its own doorways afterward" (
  seed: u32,
) {
  var rng = random.new(seed)
  var scene = Scene.random(edit rng)
  for _ in 0..rng.below(12) {
    (from, doorway) = scene.random_exit(edit rng)
    _ = scene.walk(doorway, from, u8(rng.below(6)))
  }

  room = rng.below(scene.house.plan.rooms.size)
  var people = rng.below(9)
  scene.count(copy scene.house.plan.rooms[room].name, people)

  // From now on nobody goes missing, since people only leave the rooms that are known to have them.
  for _ in 0..30 {
    (from, doorway) = scene.random_exit(edit rng)
    walkers = if from != scene.house.plan.outside() and scene.house.saved_less_lent(from) <= 0 {
      0
    } else {
      1
    }

    to = scene.walk(doorway, from, u8(walkers))
    if from == room { people -= walkers }
    if to == room { people += walkers }
    expect scene.rooms()[room] == people
  }
}

test "whatever goes wrong after a head count, its room follows its own doorways until closing" (
  seed: u32,
) {
  var rng = random.new(seed)
  var scene = Scene.random(edit rng)
  rooms = copy scene.house.plan.rooms

  // What each counted room should show. People leave any room, whether it has them or not.
  var counted = Map<Size, Int>()
  for _ in 0..60 {
    match rng.below(20) {
      0 => {
        scene.close()
        counted.clear()
      }
      1..=2 => scene.hear_from_all()
      3..=5 => {
        room = rng.below(rooms.size)
        people = rng.below(9)
        scene.count(rooms[room].name, people)
        counted[room] = people
      }
      else => {
        (from, doorway) = scene.random_exit(edit rng)
        walkers = u8(rng.below(6))
        to = scene.walk(doorway, from, walkers)
        if edit counted.get(from) is some(people) { people = max(people - walkers, 0) }
        if edit counted.get(to) is some(people) { people += walkers }
      }
    }

    shown = scene.rooms()
    for room, people in counted { expect shown[room] == people }
  }
}

// ## What a neighbor gives and takes

test "a neighbor gives no more than it has, and the rest come from outside" {
  var scene = upstairs(1, 3)
  scene.count("study", 6, "landing")
  scene.hear_from_all()
  expect scene.rooms() == [0, 0, 0, 6]
  expect scene.recorded == ["1 landing>study count 6", "2 outside>study count 6"]
}

test "a neighbor that still shows its own count, or a closing's zero, neither gives nor takes" {
  var scene = upstairs(4, 0)
  landing = each(4, 0)
  if landing == 0 { scene.close() } else { scene.count("landing", 4) }
  scene.cross("front", 3)
  (hall, repair) = each((5, "2 outside>hall count 5"), (1, "2 hall>outside count 1"))
  scene.count("hall", hall, "landing")
  expect scene.rooms() == [hall, 0, landing, 0] and scene.recorded.last() == repair
}

test "a counted neighbor whose doors have been used takes people, and gives nobody" {
  var scene = upstairs(4, 2)
  scene.count("landing", 4)
  scene.cross("study-door", 1)
  for people in [5, 4] { scene.count("study", people, "landing") }
  expect scene.rooms() == [0, 0, 4, 4]
  expect scene.recorded == ["2 outside>study count 5", "1 study>landing count 4"]
}

test "people who are sent to a neighbor that's short take the place of its pending repair" {
  var scene = Scene()
  scene.count("study", 5)
  scene.cross("stairs", 0, 3)
  study = each(1, 2, 3)
  scene.count("study", study, "landing")
  expect scene.pending().is_empty() == (study < 3)
  scene.hear_from_all()
  expect scene.rooms() == [3, 0, max(2 - study, 0), study]
}

test "a shortfall that lost totals would explain ends, whoever a count sends to that room" {
  var scene = Scene()
  scene.cross("passage", 0, 2)  // These two make the kitchen short.
  scene.cross("study-door", 1)  // The datagram for this one's way up is lost.
  scene.count("hall", 1, "landing")
  scene.cross("stairs", 1, follows_gap: true)
  expect scene.rooms() == [1, 0, 0, 1] and scene.pending() == ["2 outside>kitchen back"]
}

test "a neighbor that's short gives the people who have come since" {
  var scene = Scene()
  scene.cross("passage", 2)
  scene.cross("front", 3)
  scene.count("landing", 4, "hall")
  scene.hear_from_all()
  expect scene.rooms() == [0, 2, 4, 0]
  expect scene.recorded
    == ["3 hall>landing count 4", "1 outside>landing count 4", "2 outside>hall front"]
}

test "a neighbor gives the people that another room's pending repair had taken" {
  var scene = Scene()
  for doorway in ["front", "study-door"] { scene.cross(doorway, 2) }
  scene.count("kitchen", 2, "hall")
  expect scene.rooms() == [0, 2, 0, 2] and scene.recorded == ["2 hall>kitchen count 2"]
  expect scene.pending() == ["2 outside>hall front", "2 hall>landing stairs"]
}

test "a count of a short room doesn't take back from its neighbor the people who made it short" {
  var scene = upstairs(1, 0)
  scene.cross("study-door", 0, 3)
  scene.count("study", 0, "landing")
  expect scene.rooms() == [0, 0, 3, 0] and scene.pending().is_empty()
  expect scene.recorded == ["1 landing>study count 0", "2 outside>study count 0"]
}

test "the people who made a room short may be counted in the next one that they go to" {
  var scene = Scene()
  scene.cross("stairs", 2)
  scene.count("study", 2, "landing")
  expect scene.rooms() == [0, 0, 0, 2] and scene.pending() == ["2 outside>hall front"]
}

// ## Late totals take back the outside's part

test "people that a guide has counted aren't counted again when their lost totals arrive" {
  var scene = Scene()
  scene.count("hall", 3)
  scene.cross("front", 4, follows_gap: true)
  expect scene.people_in("hall") == 4
  expect scene.recorded == ["3 outside>hall count 3", "3 hall>outside count 3"]
}

test "people that a guide found gone don't leave again when their lost totals arrive" {
  var scene = Scene()
  scene.cross("front", 6)
  scene.count("hall", 4)
  scene.count("hall", 1)
  scene.cross("stairs", 5, follows_gap: true)
  expect scene.rooms() == [1, 0, 5, 0]
}

test "the same late people don't explain both a head count and a shortfall" {
  var scene = Scene()
  scene.count("hall", 3)    // The front door's datagrams for these three are lost.
  scene.cross("stairs", 5)  // Two more were missed on their way in.
  scene.cross("back", 0, 2)
  scene.cross("passage", 0, 2)
  expect scene.people_in("hall") == 2
  scene.cross("front", 3, follows_gap: true)
  expect scene.people_in("hall") == 2
}

// ## Late totals take back a neighbor's part

test "lost totals give a neighbor back the people that a count took, however often it's repeated" {
  var scene = upstairs(3, 3)
  scene.count("study", 5, "landing")
  for _ in 0..each(0, 1) { scene.count("study", 5, each("", "landing")) }
  scene.cross("study-door", 2, follows_gap: true)
  expect scene.rooms() == [0, 0, 1, 5] and scene.pending().is_empty()
  scene.hear_from_all()
  expect scene.recorded == ["2 landing>study count 5", "2 study>landing count 5"]
}

test "people that a count sent to a neighbor don't arrive again, even if it's protected" {
  var scene = upstairs(7, 0)
  if each(false, true) { scene.count("landing", 7) }
  scene.cross("study-door", 6)
  scene.count("study", 1, "landing")
  scene.cross("study-door", 0, 5, follows_gap: true)
  expect scene.rooms() == [0, 0, 6, 1]
  expect scene.recorded == ["5 study>landing count 1", "5 landing>study count 1"]
}

test "lost totals take back the counts on both sides that stood in for them" {
  var scene = upstairs(1, 6)
  scene.count("landing", 6)
  scene.cross("stairs", 0, 1)
  scene.count("study", 1, "landing")
  scene.cross("study-door", 0, 5, follows_gap: true)
  expect scene.rooms() == [1, 0, 5, 1]
}

test "each doorway's lost totals take back the part of a count that came that way" {
  var scene = upstairs(4, 0)
  scene.cross("back", 0, 4)
  for (people, neighbor) in [(1, "landing"), (3, "kitchen"), (6, "")] {
    scene.count("hall", people, neighbor)
  }

  (doorway, forward, backward, repair) = each(
    ("stairs", u8(0), u8(1), "1 hall>landing count 6"),
    ("passage", 0, 2, "2 hall>kitchen count 6"),
    ("front", 3, 0, "3 hall>outside count 6"),
  )
  scene.cross(doorway, forward, backward, follows_gap: true)
  expect scene.rooms() == [6, 2, 3, 0] and scene.recorded[3..] == [repair]
}

test "people who were counted through a room, from one neighbor to another, only go once" {
  var scene = upstairs(4, 0)
  scene.count("hall", 2, "landing")
  scene.count("hall", 0, "kitchen")
  scene.cross("stairs", 0, 2, follows_gap: true)
  expect scene.rooms() == [0, 2, 2, 0]
  scene.cross("passage", 2, follows_gap: true)
  expect scene.rooms() == [0, 2, 2, 0] and scene.pending().is_empty()
}

test "a neighbor's part and the outside's don't cancel, and each waits for its own totals" {
  var scene = upstairs(2, 1)
  scene.count("study", 2)
  scene.count("study", 1, "landing")
  scene.cross("study-door", 1, after: 0s)
  scene.count("study", 1, "landing")
  scene.cross("study-door", 0, 1, follows_gap: true)
  expect scene.rooms() == [0, 0, 2, 1]
}

test "the same late people don't explain both a count and its neighbor's shortfall" {
  var scene = upstairs(0, 5)
  scene.count("study", 2, "landing")
  scene.cross("stairs", 0, 5)  // Two more were missed on their way up.
  scene.cross("stairs", 2)
  expect scene.people_in("landing") == 2
  scene.cross("study-door", 0, 3, follows_gap: true)
  expect scene.people_in("landing") == 2
}

test "a neighbor that's counted before the lost totals come still shows its count after them" {
  var scene = upstairs(4, 3)
  (study, forward, backward) = each((5, u8(2), u8(0)), (1, 0, 2))
  scene.count("study", study, "landing")
  scene.count("landing", 7 - study)
  scene.cross("study-door", forward, backward, follows_gap: true)
  expect scene.rooms() == [0, 0, 7 - study, study]
  expect scene.recorded[1..].map(repair => repair.contains("outside")) == [true, true]
}

test "totals that come after a closing leave a count's room and its neighbor empty" {
  var scene = upstairs(4, 3)
  (room, neighbor) = each(("study", "landing"), ("landing", "study"))
  scene.count(room, if room == "study" { 5 } else { 2 }, neighbor)
  scene.cross("stairs", 0, 7)
  scene.cross("front", 0, 7)
  scene.close(silent: "study-door")
  scene.cross("study-door", 2, 5, follows_gap: true)
  expect scene.rooms() == [0, 0, 0, 0] and scene.pending().is_empty()
}

// ## Late totals show that the guide named the wrong neighbor

test "a neighbor gets its people back if lost totals show that they came another way" {
  var scene = upstairs(4, 0)
  scene.count("hall", 2, "landing")
  scene.cross("front", 2, follows_gap: true)
  expect scene.rooms() == [2, 0, 4, 0]
  expect scene.recorded == ["2 landing>hall count 2", "2 hall>landing count 2"]
}

test "a neighbor that a wrong count left short isn't repaired once its people are given back" {
  var scene = Scene()
  scene.cross("stairs", 2)  // The front door is cut off.
  scene.cross("stairs", 0, 2)
  scene.count("kitchen", 2, "hall")  // These two came in at the back.
  scene.cross("stairs", 2)
  scene.cross("back", 0, 2, follows_gap: true)
  scene.cross("front", 2, follows_gap: true)
  scene.hear_from_all()
  expect scene.rooms() == [0, 2, 2, 0]
  expect scene.recorded == ["2 hall>kitchen count 2", "2 kitchen>hall count 2"]
}

test "if lost totals show that people left another way, only a protected neighbor keeps them" {
  var scene = Scene()
  is_protected = each(false, true)
  if is_protected { scene.count("landing", 0) }
  scene.cross("front", 3)
  scene.cross("stairs", 1)
  scene.count("hall", 0, "landing")
  scene.cross("front", 0, 2, follows_gap: true)
  expect scene.rooms() == [0, 0, if is_protected { 3 } else { 1 }, 0]
}

test "counting again doesn't send a protected neighbor the people that it had to keep" {
  var scene = Scene()
  scene.count("landing", 0)
  scene.cross("front", 4)
  scene.cross("stairs", 1)
  scene.count("hall", 2, "landing")              // The datagram for one more on the stairs is lost.
  scene.cross("front", 0, 1, follows_gap: true)  // This one left after the count.
  scene.count("hall", 1, "landing")
  scene.cross("stairs", 1, follows_gap: true)
  expect scene.rooms() == [1, 0, 2, 0]
}

test "people whom a neighbor had to keep are only in doubt once, when the room is counted again" {
  var scene = Scene()
  scene.count("landing", 0)
  scene.cross("front", 4)
  scene.cross("stairs", 1)
  scene.count("hall", 2, "landing")
  scene.cross("front", 0, 1, follows_gap: true)
  scene.count("hall", 1, "landing")
  scene.cross("front", 0, 2, follows_gap: true)
  expect scene.rooms() == [0, 0, 2, 0]
}

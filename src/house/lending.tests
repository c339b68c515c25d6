import random
import ../plans

// The stairs haven't reported two of the five in the study, so the hall shows 1 and not 3.
fn two_taken_from_hall() -> Scene {
  var scene = Scene()
  for (doorway, people) in [("front", u8(6)), ("stairs", 3), ("study-door", 5)] {
    scene.cross(doorway, people)
  }

  scene
}

// ## Making a loan

test "whatever has happened, confirming a room that isn't short leaves every room as it was" (
  seed: u32,
) {
  var rng = random.new(seed)
  var scene = if each(true, false) {
    Scene.random(edit rng)
  } else {
    Scene.on(plans.random_plan(edit rng))
  }

  house = copy scene.house.plan
  for _ in 0..40 {
    counted = rng.below(house.rooms.size)
    doorway = house.doorways[rng.below(house.doorways.size)].name
    match rng.below(20) {
      0 => scene.close()
      1 => scene.hear_from_all(except: doorway)
      2..=4 => scene.count(
        house.rooms[counted].name,
        rng.below(9),
        scene.random_neighbor(counted, edit rng),
      )
      else => scene.cross(doorway, u8(rng.below(6)), u8(rng.below(6)), rng.below(4) == 0)
    }

    shown = scene.rooms()
    for room, people in shown {
      if scene.house.missing(room) > 0 { continue }
      var confirmed = copy scene
      confirmed.count(house.rooms[room].name, people, scene.random_neighbor(room, edit rng))
      expect confirmed.rooms() == shown
    }
  }
}

test "counting a room that a pending repair has taken from is as if that had been recorded" (
  seed: u32,
) {
  var rng = random.new(seed)
  for _ in 0..20 {
    var early = Scene.occupied(edit rng)
    (short, doorway) = early.random_exit(edit rng)
    _ = early.walk(doorway, short, u8(rng.below(9)))
    room = rng.choice(early.lenders()) else continue
    order = early.shuffled_doorways(edit rng)
    var late = copy early
    late.hear_from(order)

    (name, people) = (early.house.plan.name_of(room), rng.below(9))
    neighbor = early.random_neighbor(room, edit rng)
    early.count(name, people, neighbor)
    late.count(name, people, neighbor)
    expect early.rooms() == late.rooms()
    early.hear_from(order)
    expect early.rooms() == late.rooms() and early.pending().is_empty()
  }
}

test "a neighbor isn't sent again the people that its pending repair had taken from the room" {
  var scene = upstairs(0, 5)
  scene.cross("stairs", 0, 3)
  expect scene.pending() == ["3 study>landing study-door"]
  study = each(1, 2, 3)
  scene.count("study", study, "landing")
  expect scene.pending() == ["3 study>landing study-door"]
  scene.hear_from_all()
  expect scene.rooms() == [3, 0, max(2 - study, 0), study]
}

test "the rest of a repair doesn't take the people whom its lender's count sends next door" {
  doorways = ["out hall outside", "a near hall", "b middle hall", "c far hall", "d far near"]
  var scene = Scene.on(plans.plan_of("hall near middle far", doorways))
  for (doorway, miscount) in [("out", 0), ("a", 9), ("b", 3), ("c", 1)] {
    scene.distrust(doorway, miscount)
  }

  scene.put_in("middle", 1)
  scene.put_in("far", 3)
  scene.hear_from_all()
  scene.cross("out", 2)
  scene.count("far", 0, "near")
  expect scene.rooms() == [0, 2, 0, 0]
}

// ## Withdrawing it

test "a count holds when lost totals bring the people that its room had lent" {
  var scene = two_taken_from_hall()
  hall = each(0..5)
  for _ in 0..each(1, 2) { scene.count("hall", hall) }
  scene.cross("stairs", 2, follows_gap: true)
  expect scene.rooms() == [hall, 0, 0, 5] and scene.pending().is_empty()
  scene.hear_from_all()
  expect scene.rooms() == [hall, 0, 0, 5]
}

test "a count holds when lost totals show that the borrower's people came from elsewhere" {
  var scene = upstairs(0, 4)
  scene.cross("front", 3)
  scene.cross("stairs", 0, 2)
  hall = each(3, 5)
  scene.count("hall", hall)
  scene.cross("front", 1)
  scene.cross("study-door", 0, 2, follows_gap: true)
  scene.hear_from_all()
  expect scene.rooms() == [hall + 1, 0, 0, 2] and scene.pending().is_empty()
}

test "a lender doesn't keep the people whom lost totals show to have gone through it" {
  var scene = Scene()
  scene.cross("front", 1)
  scene.cross("study-door", 4)  // The front door's datagram is lost, and the stairs miss them.
  scene.count("hall", 1)
  scene.cross("front", 4, follows_gap: true)
  scene.hear_from_all()
  expect scene.rooms() == [1, 0, 0, 4]
}

test "a count that made up for a wrong loan is taken back, once lost totals move the repair" {
  var scene = upstairs(0, 4)
  scene.cross("study-door", 1)  // The front door's datagram is lost, and the stairs miss this one.
  scene.count("study", 5)
  scene.cross("front", 1, follows_gap: true)
  scene.hear_from_all()
  expect scene.rooms() == [0, 0, 0, 5]
}

test "counting the room that borrowed leaves the lender and both neighbors as they were" {
  var scene = two_taken_from_hall()
  scene.cross("back", 0, 2)
  scene.count("hall", 2, "kitchen")
  scene.count("landing", 0, each("", "study", "hall"))
  expect scene.rooms() == [2, 1, 0, 5] and scene.pending().is_empty()
  scene.cross("stairs", each(u8(0), 2), follows_gap: true)
  scene.hear_from_all()
  expect scene.rooms() == [2, 1, 0, 5]
}

test "a loan that's withdrawn is matched with a late exit before anyone is sent away" {
  var scene = two_taken_from_hall()
  scene.count("hall", 1)
  scene.cross("front", 0, 1, follows_gap: true)
  expect scene.people_in("hall") == 0
  scene.count("landing", 0)
  expect scene.people_in("hall") == 1
  expect scene.recorded == ["1 hall>outside count 1", "2 outside>landing count 0"]
}

test "late exits that leave a lender too few withdraw its loan, and don't make it short" {
  var scene = two_taken_from_hall()
  scene.count("hall", 1)
  scene.cross("front", 0, 2, follows_gap: true)
  expect scene.pending() == ["1 hall>landing stairs", "1 study>landing study-door"]
}

// ## Recording it

test "a repair keeps the people that it had from a counted room, whichever sensor then dies" {
  var scene = two_taken_from_hall()
  scene.count("hall", 1)
  dead = each("front", "stairs", "study-door", "back")
  for _ in 0..4 {
    scene.hear_from_all(except: dead)
    expect scene.rooms() == [1, 0, 0, 5]
  }
}

test "someone who leaves a counted room by another doorway isn't one of those that it lent" {
  var scene = two_taken_from_hall()
  scene.count("hall", 1)
  scene.cross("front", 0, 1, follows_gap: true)
  scene.hear_from_all()
  expect scene.rooms() == [0, 0, 0, 5] and scene.recorded == ["2 hall>landing stairs"]
}

// ## Forgetting it

test "new people who were taken for those that a room lent aren't left in it, once that's shown" {
  var scene = upstairs(0, 4)
  scene.cross("front", 3)
  scene.cross("stairs", 0, 2)
  scene.count("hall", 5)
  scene.cross("stairs", 2, follows_gap: true)  // These two went up after the count.
  scene.cross("study-door", 0, 2, follows_gap: true)
  expect scene.rooms() == [3, 0, 2, 2] and scene.pending().is_empty()
}

test "a closing ends a room's loans, so the layout can change" {
  var scene = two_taken_from_hall()
  scene.count("hall", 1)
  scene.close(silent: "stairs")
  expect scene.rooms() == [0, 0, 0, 0] and scene.house.adopt(with_cellar())
}

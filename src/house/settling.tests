import random
import ../plans

// The totals that make good a lost datagram, in which people went through a doorway from this side.
fn Scene.late_totals(self, doorway: Size, from: Place, people: u8) -> Crossings {
  forward = if @house.plan.doorways[doorway].from == from { people } else { 0 }
  Crossings { forward, backward: people - forward, follows_gap: true }
}

// A party walks into two copies of a house, and one of them loses a datagram.
fn expect_loss_to_be_made_good(edit rng: random.Rng, is_lender_confirmed: Bool) {
  var whole = Scene.occupied(edit rng)
  var lossy = copy whole, lost = Map<Text, Crossings>()
  people = u8(1 + rng.below(5))
  (missed_step, lost_step) = (rng.below(3), rng.below(4))
  var place = whole.house.plan.outside(), visited = Set.of([place])
  for step in 0..5 {
    onward = whole.house.plan.doorways_of(place).filter(doorway => {
      not visited.has(whole.house.plan.doorways[doorway].beyond(place))
    })

    doorway = rng.choice(onward) else break
    if step != missed_step {
      _ = whole.walk(doorway, place, people)
      if step == lost_step {
        lost[whole.house.plan.doorways[doorway].name] = whole.late_totals(doorway, place, people)
      } else {
        _ = lossy.walk(doorway, place, people)
      }
    }

    place = whole.house.plan.doorways[doorway].beyond(place)
    visited.add(place)
  }

  if is_lender_confirmed {
    room = rng.choice(lossy.lenders().filter(lender => whole.lenders().has(lender))) else return
    (name, heads) = (whole.house.plan.name_of(room), whole.rooms()[room])
    if lossy.rooms()[room] != heads { return }
    whole.count(name, heads)
    lossy.count(name, heads)
  }

  order = whole.shuffled_doorways(edit rng)
  lossy.hear_from(order, lost)
  lossy.hear_from(order)
  whole.hear_from(order)
  expect lossy.rooms() == whole.rooms() and lossy.pending().is_empty()
}

// ## Waiting for the room's own sensors

test "a repair becomes permanent when all of the room's sensors have reported again" {
  var scene = Scene()
  scene.cross("stairs", 2)
  scene.hear_from_all(except: "passage")
  expect scene.recorded.is_empty()
  scene.cross("passage", 0)
  expect scene.recorded == ["2 outside>hall front"] and scene.pending().is_empty()
  expect scene.rooms() == [0, 0, 2, 0]
}

test "a sensor that restarts before every report still confirms a shortfall, one report later" {
  var scene = Scene()
  scene.cross("stairs", 2)
  scene.hear_from_all(except: "front")
  restart = Crossings { ..nobody, begins_run: true }
  scene.hear("front", restart, after: 10s)
  expect scene.recorded.is_empty()
  scene.hear("front", restart, after: 10s)
  expect scene.recorded == ["2 outside>hall front"]
}

test "only the part that late totals leave unexplained is recorded" {
  var scene = Scene()
  scene.cross("stairs", 3)
  scene.cross("front", 2, follows_gap: true)
  scene.hear_from_all()
  expect scene.recorded == ["1 outside>hall front"]
}

test "settling one room leaves another's shortfall pending" {
  var scene = Scene()
  scene.cross("back", 1)
  scene.cross("study-door", 1)
  scene.hear_from_all(except: "stairs")
  expect scene.recorded == ["1 outside>kitchen back"]
  expect scene.pending() == ["1 outside>hall front", "1 hall>landing stairs"]
}

// ## Waiting for sensors that could change the route

test "a repair waits for a sensor that could change its route, until that falls silent" {
  var scene = Scene()
  scene.cross("front", 2)
  scene.cross("study-door", 2)
  for _ in 0..9 { scene.hear_from(scene.doorways(except: "front")) }
  expect scene.recorded.is_empty()
  scene.hear_from(scene.doorways(except: "front"))
  expect scene.recorded == ["2 outside>hall front", "2 hall>landing stairs"]
}

test "a repair waits for a sensor that its witnesses may have gone on by" {
  ring = ["in outside a", "ab a b", "bc b c", "cd c d", "de d e", "ea e a"]
  var scene = Scene.on(plans.plan_of("a b c d e", ring))
  scene.distrust("ea", 3)
  scene.put_in("d", 5)
  scene.hear_from(scene.doorways())
  for doorway in ["ab", "bc", "de"] { scene.cross(doorway, 1) }
  scene.hear_from(scene.doorways(except: "cd"))
  scene.cross("cd", 1, follows_gap: true)
  expect scene.rooms() == [0, 0, 0, 5, 1] and scene.recorded == ["1 outside>a in"]
}

test "a repair doesn't wait for a sensor that's beyond where its people come from" {
  var scene = Scene()
  scene.cross("front", 2)
  scene.cross("study-door", 2)
  scene.hear_from(scene.doorways(except: "back"))
  expect scene.recorded == ["2 hall>landing stairs"]
}

test "if one door misses a party, a datagram that's lost at another changes nothing in the end" (
  seed: u32,
  is_lender_confirmed: Bool,
) {
  var rng = random.new(seed)
  for _ in 0..20 { expect_loss_to_be_made_good(edit rng, is_lender_confirmed) }
}

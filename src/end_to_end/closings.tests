// What CLOSE does, on the whole server.
import random
import tasks
import server/scenarios { close, wait }
import ../main { restart_after_power_loss, with_server }
import ./fake_guides {
  are_all_unchecked, begin_closing, findings, next_reply, people, repairs, send, sign_in,
}
import ./fake_sensors { begin_runs, report, Doors }
import ../plans

with scenarios

// The front door and the passage each report this many, and the back door one each way. Returns the
// reply to that day's closing.
fn Doors.busy_day(edit self, forward: u16, backward: u16) -> Text {
  for doorway in ["front", "passage"] { @cross(doorway, forward, backward) }
  @cross("back", 1, 1)
  @keep_reporting(3s)
  @close()
}

// ## Waiting for the sensors

test "closing waits for the sensors, so a lost datagram isn't taken for a miscount" {
  with_server(() => {
    begin_runs(["passage", "back", "study-door"])
    report("front", 1, 4, 0)
    report("stairs", 1, 4, 0)
    report("stairs", 2, 4, 3)
    (reply, _) = tasks.all(
      () => send("ann", "CLOSE"),
      () => {
        wait(5s)
        report("front", 3, 4, 4)
        report("stairs", 3, 4, 3)
        for doorway in ["passage", "back", "study-door"] { report(doorway, 2, 0, 0) }
      },
    )
    expect reply == """
      OK 6
      suspect stairs
      sensor front verdict=good wrong=0/1 miscounts=0 trust=1000
      sensor passage verdict=counted-nobody wrong=0/1 miscounts=0 trust=1000
      sensor back verdict=counted-nobody wrong=0/1 miscounts=0 trust=1000
      sensor stairs verdict=sometimes-wrong wrong=1/1 miscounts=-1 trust=500
      sensor study-door verdict=counted-nobody wrong=0/1 miscounts=0 trust=1000
      """
    expect send("ann", "SENSORS") == reply
    expect people() == [0, 0, 0, 0, 0]
  })
}

test "closing doesn't blame a sensor for totals that its new run has overtaken" {
  with_server(() => {
    begin_runs(["passage", "back", "stairs", "study-door"])
    report("front", 1, 4, 0)
    (reply, _) = tasks.all(
      () => send("ann", "CLOSE"),
      () => {
        wait(5s)
        for doorway in ["passage", "back", "stairs", "study-door"] { report(doorway, 2, 0, 0) }
        report("front", 1, 0, 0, run: 2)
        wait(1s)
        report("front", 6, 4, 4)
        wait(9s)
        report("front", 2, 0, 0, run: 2)
      },
    )
    expect reply.contains("sensor front verdict=good wrong=0/1 miscounts=0 ")
  })
}

test "closing gives up on silent sensors, and names them" {
  with_server(() => {
    report("front", 1, 4, 0)
    expect send("ann", "CLOSE").contains("sensor front verdict=unchecked wrong=0/0 trust=0 silent")
    expect people() == [0, 0, 0, 0, 0]
    expect repairs() == ["repair 1 people=4 from=hall to=outside head-count=0 by=ann"]
  })
}

test "a sensor that died before the clock was set back is silent, and isn't judged" {
  with_server(() => {
    others: List<Str> = ["passage", "back", "stairs", "study-door"]
    begin_runs(others + ["front"])
    report("front", 2, 4, 0)
    scenarios.move_clock(-1h)
    wait(1m)
    for doorway in others { report(doorway, 2, 0, 0) }
    expect send("ann", "ROOMS").contains("room hall people=4 silent=front\n")
    expect send("ann", "CLOSE").contains("sensor front verdict=unchecked")
  })
}

test "the people that a closing took out don't come back when the server has been off overnight" {
  with_server(() => {
    others = ["passage", "back", "stairs", "study-door"]
    begin_runs(others)
    report("front", 1, 5, 2)  // It doesn't see the other three leave.
    _ = tasks.all(
      () => send("ann", "CLOSE"),
      () => {
        wait(5s)
        report("front", 2, 5, 2)
        for doorway in others { report(doorway, 2, 0, 0) }
      },
    )

    restart_after_power_loss()
    wait(1m)
    report("front", 4000, 9, 6)  // Four cleaners have come and gone.
    expect people() == [0, 0, 0, 0, 0]
    expect repairs() == ["repair 1 people=3 from=hall to=outside head-count=0 by=ann"]
  })
}

// ## Allowances

test "a quiet door isn't blamed for two busy doors' ordinary misses" {
  with_server(() => {
    var doors = Doors()
    for _ in 0..2 { _ = doors.busy_day(998, 1000) }
    expect doors.busy_day(998, 1000) == """
      OK 5
      sensor front verdict=good wrong=0/3 miscounts=2,2,2 trust=143
      sensor passage verdict=good wrong=0/3 miscounts=2,2,2 trust=143
      sensor back verdict=good wrong=0/3 miscounts=0,0,0 trust=1000
      sensor stairs verdict=counted-nobody wrong=0/3 miscounts=0,0,0 trust=1000
      sensor study-door verdict=counted-nobody wrong=0/3 miscounts=0,0,0 trust=1000
      """
  })
}

test "busy doors explain as much as their allowance, and beyond it the fewest miscounts win" {
  (backward, expected) = each((u16(1010), "10 10 0 0 0"), (1011, "back 0 0 -11 0 0"))
  with_server(() => {
    var doors = Doors()
    expect findings(doors.busy_day(1000, backward)) == expected
  })
}

// ## People who come in meanwhile

test "people who come in while a closing waits stay, and the guide can close again later" {
  with_server(() => {
    var doors = Doors()
    doors.cross("front", 5)
    doors.cross("front", 0, 5)
    doors.keep_reporting(3s)
    begin_closing("ann")
    wait(3s)
    doors.cross("front", 2)
    doors.report_all()
    expect next_reply("ann") == "ERR entered"
    expect people() == [2, 2, 0, 0, 0] and are_all_unchecked() and repairs().is_empty()

    doors.cross("front", 0, 2)
    doors.keep_reporting(3s)
    expect doors.close()
      .starts_with("OK 5\nsensor front verdict=good wrong=0/1 miscounts=0 trust=1000\n")
  })
}

test "a closing is refused even if the person who came in has left again" {
  with_server(() => {
    var doors = Doors()
    begin_closing("ann")
    wait(1s)
    doors.cross("back", 0, 1)
    doors.cross("back", 1)
    doors.keep_reporting(3s)
    expect next_reply("ann") == "ERR entered" and are_all_unchecked()
  })
}

test "people who leave while a closing waits don't stop it" {
  with_server(() => {
    var doors = Doors()
    for doorway in ["front", "stairs"] { doors.cross(doorway, 1) }
    doors.keep_reporting(3s)
    begin_closing("ann")
    wait(1s)
    for doorway in ["stairs", "front"] { doors.cross(doorway, 0, 1) }
    doors.keep_reporting(3s)
    expect findings(next_reply("ann")) == "0 0 0 0 0" and people() == [0, 0, 0, 0, 0]
  })
}

test "a closing is refused just when a report in its wait has someone coming in" (seed: u32) {
  with_server(() => {
    var rng = random.new(seed), doors = Doors()
    var names = plans.mansion().doorways.map(doorway => doorway.name)
    doors.go_up_to_study(2)
    doors.keep_reporting(3s)

    // One sensor's datagrams are lost until the one that ends the wait. Some crossings are from
    // before the closing, so their totals are just late.
    rng.shuffle(edit names)
    begins_at = rng.below(3)
    var has_entered = false
    for step in 0..4 {
      if step == begins_at { begin_closing("ann") }
      name = names[rng.below(5)]
      (forward, backward) = (u16(rng.below(2)), u16(rng.below(2)))
      is_lost = step < begins_at or name == names[4] or rng.below(3) == 0
      doors.cross(name, forward, backward, is_lost)
      has_entered =
        has_entered or (name == "front" and forward > 0) or (name == "back" and backward > 0)
      wait(1s * rng.below(4))
    }

    wait(3s)
    for name in names { doors.cross(name, 0) }
    reply = next_reply("ann")
    if has_entered {
      expect reply == "ERR entered" and are_all_unchecked()
      expect repairs().all(repair => not repair.contains("head-count"))
    } else {
      expect reply.starts_with("OK") and not are_all_unchecked() and people() == [0, 0, 0, 0, 0]
    }
  })
}

test "a closing is refused without waiting for silent sensors, and a repeat isn't someone new" {
  with_server(() => {
    report("front", 1, 1, 1)
    begin_closing("ann")
    report("front", 2, 2, 2)
    expect next_reply("ann") == "ERR entered"

    begin_closing("ann")
    for sequence in [1, 2, 3] {
      report("front", sequence, min(sequence, 2), min(sequence, 2))
    }

    expect next_reply("ann", 1m).starts_with("OK")
  })
}

test "of two closings at once, just the one that began before someone came in is refused" {
  with_server(() => {
    sign_in("bob")
    var doors = Doors()
    begin_closing("ann")
    doors.cross("front", 1, 1)
    begin_closing("bob")
    doors.keep_reporting(3s)
    expect next_reply("ann") == "ERR entered" and findings(next_reply("bob")) == "0 0 0 0 0"
  })
}

test "someone who comes in just as a closing ends is shown, whichever is first" {
  with_server(() => {
    var doors = Doors()
    begin_closing("ann")
    wait(3s)
    for doorway in ["front", "passage", "back", "stairs"] { doors.cross(doorway, 0) }
    delay = 50ms * each(0..7)
    _ = simulate(
      only: [],
      () => tasks.all(
        () => report("study-door", 3, 0, 0),
        () => {
          wait(delay)
          report("front", 4, 1, 0)
        },
      ),
    )
    reply = next_reply("ann")
    expect reply == "ERR entered" or reply.starts_with("OK 5")
    expect people() == [1, 1, 0, 0, 0] and are_all_unchecked()
  })
}

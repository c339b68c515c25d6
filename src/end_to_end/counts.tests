// What COUNT does, on the whole server.
import tasks
import server/scenarios { wait }
import ../main { restart_after_power_loss, start_again, with_server }
import ./fake_guides {
  begin_closing, next_reply, number_in, overs, people, repairs, send, sign_in, unread, upstairs,
}
import ./fake_sensors { report, Doors }
import ../plans

with scenarios

// Seven people are upstairs, and the study's door misses two of the five who go in.
fn count_two_from_landing() -> Doors {
  var doors = Doors()
  doors.steps([("front", 7), ("stairs", 7), ("study-door", 3)])
  expect send("ann", "COUNT study 5 landing") == "OK was=3"
  expect people() == [7, 0, 0, 2, 5] and upstairs() == 7
  expect repairs() == ["repair 1 people=2 from=landing to=study head-count=5 by=ann"]
  doors.keep_reporting(10s)
  doors
}

fn all_listings() -> List<Text> {
  ["ROOMS", "REPAIRS", "OVERS"].map(request => send("ann", request))
}

fn report_and_count() -> Text {
  report("front", 1, 2, 0)
  send("ann", "COUNT study 3")
}

// Totals get no reply, so a power failure may lose the latest. The sensor's next make them good.
fn expect_to_outlast_power_loss(reply: Str) {
  report("front", 2, 3, 0)
  restart_after_power_loss()
  report("front", 3, 3, 0)
  was_saved = people() == [6, 3, 0, 0, 3] and repairs().size == 1
  was_dropped = people() == [3, 3, 0, 0, 0] and repairs().is_empty()
  expect was_saved or (was_dropped and reply != "OK was=0")
}

// ## Recording a count

test "a head count is recorded under the guide's name" {
  with_server(() => {
    report("front", 1, 5, 0)
    expect send("ann", "COUNT hall 7") == "OK was=5"
    expect people() == [7, 7, 0, 0, 0]
    expect repairs() == ["repair 1 people=2 from=outside to=hall head-count=7 by=ann"]
  })
}

test "the record is listed 100 repairs at a time" {
  with_server(() => {
    for n in 1..=101 { expect send("ann", "COUNT hall {n}") == "OK was={n - 1}" }
    expect repairs().size == 100
    expect repairs("REPAIRS 100")
      == ["repair 101 people=1 from=outside to=hall head-count=101 by=ann"]
  })
}

test "when two guides count a room as sensors report, each change sees the one before" {
  with_server(() => {
    sign_in("bob")
    (ann, bob, _, _) = simulate(
      only: [],
      () => tasks.all(
        () => send("ann", "COUNT study 3"),
        () => send("bob", "COUNT study 4"),
        () => report("front", 1, 2, 0),
        () => report("back", 1, 0, 1),
      ),
    )
    ann_was_first = ann == "OK was=0" and bob == "OK was=3" and people() == [7, 2, 1, 0, 4]
    bob_was_first = bob == "OK was=0" and ann == "OK was=4" and people() == [6, 2, 1, 0, 3]
    expect ann_was_first or bob_was_first
  })
}

// This runs many times, each with a different fault: a crash, a power loss or a bad disk.
test "whatever fails, a confirmed head count is kept with its repair, and totals count once" {
  with_server(() => expect_to_outlast_power_loss(simulate(report_and_count)))
}

test "totals that were still being written when the power failed are made good by the next" {
  with_server(() => {
    reply = simulate(
      replay: "random_fault(step, 1), random_fault(step, 2), random_fault(step, 4), order(3731895648), dice(396103)",
      report_and_count,
    )
    expect_to_outlast_power_loss(reply)
  })
}

// ## Protection

test "a repair doesn't hide a crowd that a guide counted, even after a restart" {
  with_server(() => {
    var doors = Doors()
    doors.go_up_to_study(7)  // Three of them then leave the study unseen.
    doors.keep_reporting(3s)
    expect send("ann", "COUNT study 4") == "OK was=7"
    doors.keep_reporting(3s)
    doors.go_up_to_study(1)
    if each(false, true) { restart_after_power_loss() }
    doors.cross("stairs", 0, 3)
    expect people() == [8, 3, 0, 0, 5]
    expect send("ann", "ROOMS").contains("study people=5 limit=4 status=over")
    expect send("ann", "PENDING") == """
      OK 2
      pending people=3 from=outside to=hall doorway=front
      pending people=3 from=hall to=landing doorway=stairs
      """

    doors.keep_reporting(3s)
    expect people() == [8, 3, 0, 0, 5]
    expect repairs() == [
      "repair 1 people=3 from=study to=outside head-count=4 by=ann",
      "repair 2 people=3 from=outside to=hall doorway=front",
      "repair 3 people=3 from=hall to=landing doorway=stairs",
    ]
  })
}

test "after a closing, a repair may take people from a room that was counted before it" {
  with_server(() => {
    var doors = Doors()
    expect send("ann", "COUNT study 0") == "OK was=0"
    expect doors.close().starts_with("OK")
    doors.keep_reporting(3s)
    doors.go_up_to_study(4)
    doors.cross("stairs", 0, 3)
    expect people() == [4, 3, 0, 0, 1]
    expect send("ann", "PENDING")
      == "OK 1\npending people=3 from=study to=landing doorway=study-door"
  })
}

test "a refused closing doesn't end a counted room's protection" {
  with_server(() => {
    var doors = Doors()
    expect send("ann", "COUNT study 0") == "OK was=0"
    doors.keep_reporting(3s)
    begin_closing("ann")
    doors.go_up_to_study(4)
    expect next_reply("ann") == "ERR entered"
    doors.cross("stairs", 0, 3)
    expect people() == [7, 3, 0, 0, 4]
  })
}

test "a neighbor that was named isn't protected" {
  with_server(() => {
    var doors = Doors()
    doors.steps([("front", 5), ("stairs", 5), ("study-door", 1)])
    expect send("ann", "COUNT study 2 landing") == "OK was=1"
    expect people()[3] == 3
    doors.keep_reporting(10s)
    doors.cross("study-door", 0, 3)
    expect people() == [5, 0, 0, 5, 0]
    doors.keep_reporting(10s)
    expect repairs("REPAIRS 1") == ["repair 2 people=1 from=landing to=study doorway=study-door"]
  })
}

// ## Naming a neighbor

test "a count that names a neighbor keeps its floor right, outlasts a crash and excuses no sensor" {
  with_server(() => {
    var doors = count_two_from_landing()
    before = all_listings()
    scenarios.kill()
    start_again()
    expect all_listings() == before

    doors.steps([("study-door", -5), ("stairs", -7), ("front", -7)])
    expect people() == [0, 0, 0, 0, 0] and send("ann", "PENDING") == "OK 0" and repairs().size == 1
    reply = doors.close().lines().map(line => "{line}")
    expect reply[..2] == ["OK 6", "suspect study-door"]
    expect reply.filter_map(line => number_in(line, "miscounts")) == [0, 0, 0, 0, 2]
  })
}

test "a count that moves a crowd next door alerts both rooms, and ends one spell for another" {
  with_server(() => {
    var doors = Doors()
    doors.steps([("front", 12), ("stairs", 6), ("study-door", 6), ("stairs", 6)])
    sign_in("bob")
    expect send("bob", "WATCH").starts_with("OK 3")
    doors.keep_reporting(10s)
    expect send("ann", "COUNT study 1 landing") == "OK was=6"
    expect repairs() == ["repair 1 people=5 from=study to=landing head-count=1 by=ann"]
    expect unread("bob") == [
      "ALERT room landing people=11 limit=10 status=over",
      "ALERT room study people=1 limit=4 status=ok",
    ]
    doors.keep_reporting(10s)
    expect unread("bob").is_empty() and people() == [12, 0, 0, 11, 1] and upstairs() == 12
    expect overs() == [
      "spell 1 place=study limit=4 peak=6 ended=head-count",
      "spell 2 place=landing limit=10 peak=11 open",
    ]
  })
}

test "a neighbor may be on either side of a doorway, and a later count doesn't inherit it" {
  with_server(() => {
    var doors = Doors()
    doors.steps([("front", 9), ("stairs", 4)])
    for was in [5, 6] {
      expect send("ann", "COUNT hall 6 landing") == "OK was={was}"
      expect people() == [9, 6, 0, 3, 0] and upstairs() == 3 and repairs().size == 1
      doors.keep_reporting(10s)
    }

    expect send("ann", "COUNT hall 7") == "OK was=6"
    expect people() == [10, 7, 0, 3, 0]
    expect repairs("REPAIRS 1") == ["repair 2 people=1 from=outside to=hall head-count=7 by=ann"]
  })
}

test "a count with a wrong neighbor is refused, and changes nothing" {
  with_server(() => {
    _ = count_two_from_landing()
    before = all_listings()
    for words in ["study 1 attic", "study 1 upstairs", "hall 1 outside", "attic 1 landing"] {
      expect send("ann", "COUNT {words}") == "ERR missing"
    }

    for words in [
      "study 1 hall",
      "study 1 study",
      "study x attic",
      "study 100001 landing",
      "study 1 landing hall",
    ] {
      expect send("ann", "COUNT {words}") == "ERR bad"
    }

    expect all_listings() == before
  })
}

test "lost totals undo a named repair at both ends, even after a power failure" {
  with_server(() => {
    var doors = Doors()
    doors.steps([("front", 7), ("stairs", 7), ("study-door", 3)])
    doors.cross("study-door", 2, is_lost: true)
    expect send("ann", "COUNT study 5 landing") == "OK was=3"
    restart_after_power_loss()
    doors.keep_reporting(10s)
    expect people() == [7, 0, 0, 2, 5]
    expect repairs("REPAIRS 1") == ["repair 2 people=2 from=study to=landing head-count=5 by=ann"]
  })
}

test "when two guides name the same neighbor at once, it only gives its people once" {
  with_server(() => {
    sign_in("bob")
    for doorway in ["front", "stairs"] { report(doorway, 1, 3, 0) }
    replies = simulate(
      only: [],
      () => tasks.all(
        () => send("ann", "COUNT study 2 landing"),
        () => send("bob", "COUNT hall 2 landing"),
      ),
    )
    expect replies == ("OK was=0", "OK was=0")
    expect people() == [4, 2, 0, 0, 2] and repairs().size == 3
  })
}

// ## Counting while a repair is pending

test "confirming what the hall shows while a repair is pending leaves the study's alarm on" {
  is_lost = each(false, true)
  with_server(() => {
    var doors = Doors()
    doors.cross("front", 6)
    doors.cross("stairs", 3)
    if is_lost { doors.cross("stairs", 2, is_lost: true) }
    doors.cross("study-door", 5)
    wait(1s)
    expect send("ann", "COUNT hall 1") == "OK was=1"
    if each(false, true) { restart_after_power_loss() }
    for _ in 0..2 {
      expect people() == [6, 1, 0, 0, 5] and overs() == ["spell 1 place=study limit=4 peak=5 open"]
      doors.keep_reporting(10s)
    }

    expect send("ann", "PENDING") == "OK 0"
    expect repairs().join("")
      == if is_lost { "" } else { "repair 1 people=2 from=hall to=landing doorway=stairs" }
  })
}

test "while a repair is pending, a neighbor gives the difference from what the room showed" {
  is_lost = each(false, true)
  hall = each(6, 3)
  with_server(() => {
    var doors = Doors()
    doors.steps([("front", 10), ("passage", 2)])
    if is_lost { doors.cross("stairs", 3, is_lost: true) }
    doors.cross("study-door", 3)
    wait(1s)
    expect send("ann", "COUNT hall {hall} kitchen") == "OK was=5"
    for _ in 0..2 {
      expect people() == [10, hall, 7 - hall, 0, 3]
      doors.keep_reporting(10s)
    }
  })
}

test "a counted room that had lent nobody keeps the people whom lost totals bring into it" {
  with_server(() => {
    var doors = Doors()
    doors.cross("front", 5, is_lost: true)
    doors.cross("study-door", 5)
    wait(1s)
    expect send("ann", "COUNT hall 0") == "OK was=0" and people() == [5, 0, 0, 0, 5]
    doors.keep_reporting(10s)
    expect people() == [10, 5, 0, 0, 5] and send("ann", "PENDING") == "OK 0"
    expect repairs() == [
      "repair 1 people=5 from=outside to=hall doorway=front",
      "repair 2 people=5 from=hall to=landing doorway=stairs",
    ]
  })
}

test "a loan outlasts a dead sensor, a crash and a new limit, until lost totals withdraw it" {
  with_server(() => {
    var doors = Doors()
    doors.cross("front", 6)
    doors.cross("stairs", 3)
    doors.cross("stairs", 2, is_lost: true)
    doors.cross("study-door", 5)
    wait(1s)
    expect send("ann", "COUNT hall 1") == "OK was=1"
    doors.keep_reporting(35s, except: "stairs")

    scenarios.kill()
    scenarios.write_file("plan.json", plans.mansion_json.replace(`"limit": 4`, `"limit": 5`))
    start_again()
    doors.keep_reporting(10s, except: "stairs")
    expect people() == [6, 1, 0, 0, 5]
    expect send("ann", "PENDING") == "OK 1\npending people=2 from=hall to=landing doorway=stairs"
    expect overs() == ["spell 1 place=study limit=4 peak=5 ended=plan"]

    doors.keep_reporting(10s)
    expect people() == [6, 1, 0, 0, 5] and send("ann", "PENDING") == "OK 0" and repairs().is_empty()
  })
}

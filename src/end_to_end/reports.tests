// What the server makes of the sensors' totals, when they're lost, late or wrong.
import server/scenarios { set_disk_fault, wait }
import ../main { restart_after_power_loss, with_server }
import ./fake_guides { overs, people, repairs, send }
import ./fake_sensors { begin_runs, report, Doors }

with scenarios

// ## Running totals

test "people move through the plan, and a room's status follows its limit" {
  with_server(() => {
    report("front", 1, 20, 2)
    report("stairs", 1, 15, 0)
    report("study-door", 1, 6, 1)
    expect people() == [18, 3, 0, 10, 5]
    rooms = send("ann", "ROOMS")
    expect rooms.contains("landing people=10 limit=10 status=full")
    expect rooms.contains("study people=5 limit=4 status=over")
  })
}

test "a new house is empty, and a room names those of its sensors that are silent" {
  with_server(() => {
    report("back", 1, 0, 0)
    wait(31s)
    for doorway in ["front", "stairs", "study-door"] { report(doorway, 1, 0, 0) }
    expect send("ann", "ROOMS") == """
      OK 6
      house people=0
      room hall people=0 silent=passage
      room kitchen people=0 silent=passage,back
      room landing people=0 limit=10 status=ok
      room study people=0 limit=4 status=ok
      area upstairs people=0 limit=12 status=ok
      """
  })
}

test "a lost, repeated or overtaken datagram changes nothing in the end" {
  with_server(() => {
    for sequence in [1, 4, 4, 2] { report("front", sequence, sequence, 0) }
    expect people() == [4, 4, 0, 0, 0]
  })
}

test "counts survive a power failure, and aren't counted again after it" {
  with_server(() => {
    report("front", 1, 3, 0)
    restart_after_power_loss()
    expect people()[0] == 3
    report("front", 2, 4, 0)
    expect people()[0] == 4
  })
}

test "totals that a full disk couldn't take are made good by the next" {
  with_server(() => {
    set_disk_fault(:full)
    report("front", 1, 3, 0)
    expect people()[0] == 0
    set_disk_fault(:ok)
    report("front", 2, 4, 0)
    expect people()[0] == 4
  })
}

// ## Sensors that restart

test "a sensor that restarts counts from zero in a new run, and its old run still adds up" {
  with_server(() => {
    report("front", 5, 5, 0, run: 90)
    report("front", 1, 1, 0, run: 3)
    report("front", 5, 5, 0, run: 90)
    expect people()[0] == 6
    report("front", 6, 6, 0, run: 90)
    expect people()[0] == 7
  })
}

test "totals that a sensor's new run has overtaken aren't counted on top of a repair" {
  with_server(() => {
    begin_runs(if each(true, false) { ["passage", "front"] } else { ["passage"] })
    report("stairs", 1, 2, 0)  // The front door's datagrams for these two are lost.
    wait(10s)
    report("stairs", 2, 2, 0)
    report("passage", 2, 0, 0)
    for sequence in 1..=each(1, 2) { report("front", sequence, 0, 0, run: 2) }
    report("front", 4, 2, 0)
    expect people() == [2, 0, 0, 2, 0] and repairs().is_empty()
  })
}

test "an old run's late totals explain the people whom the new run saw coming out" {
  with_server(() => {
    begin_runs(["front"])
    report("front", 1, 0, 2, run: 2)
    report("front", 2, 2, 0)
    expect people() == [0, 0, 0, 0, 0] and send("ann", "PENDING") == "OK 0"
  })
}

// ## Repairs

test "a repair for a lost datagram is pending until the next totals make it good" {
  with_server(() => {
    report("stairs", 1, 2, 0)
    expect people() == [2, 0, 0, 2, 0]
    expect send("ann", "PENDING") == "OK 1\npending people=2 from=outside to=hall doorway=front"
    wait(10s)
    report("front", 3, 2, 0)
    expect people() == [2, 0, 0, 2, 0]
    expect send("ann", "PENDING") == "OK 0"
  })
}

test "a miscount is recorded against a doorway, and the record survives a power failure" {
  with_server(() => {
    begin_runs(["front", "passage"])
    report("stairs", 1, 2, 0)
    wait(10s)
    for doorway in ["front", "passage"] { report(doorway, 2, 0, 0) }
    report("stairs", 2, 2, 0)
    restart_after_power_loss()
    expect repairs() == ["repair 1 people=2 from=outside to=hall doorway=front"]
    expect repairs("REPAIRS 1").is_empty()
    expect send("ann", "PENDING") == "OK 0" and people() == [2, 0, 0, 2, 0]
  })
}

test "a datagram that's lost at the front door is made good, though the stairs have miscounted" {
  (earlier, missed) = each((u16(4), u16(1)), (0, 5))
  with_server(() => {
    var doors = Doors()
    doors.go_up_to_study(earlier)
    doors.keep_reporting(10s)
    doors.cross("front", missed, is_lost: true)
    doors.cross("study-door", missed)
    doors.keep_reporting(3s, except: "front")
    wait(3s)
    doors.cross("front", 0)
    doors.keep_reporting(10s)
    expect people() == [5, 0, 0, 0, 5] and send("ann", "PENDING") == "OK 0"
    expect overs() == ["spell 1 place=study limit=4 peak=5 open"]
    expect repairs() == ["repair 1 people={missed} from=hall to=landing doorway=stairs"]
  })
}

test "while the stairs are silent, a repair comes from outside and not from the study's crowd" {
  is_hall_counted = each(true, false)
  with_server(() => {
    var doors = Doors()
    doors.go_up_to_study(if is_hall_counted { 3 } else { 5 })
    doors.keep_reporting(10s)
    if is_hall_counted {
      expect send("ann", "COUNT hall 0") == "OK was=0"
      doors.keep_reporting(35s, except: "stairs")
      for doorway in ["front", "study-door"] { doors.cross(doorway, 3) }
      expect people() == [9, 3, 0, 0, 6]
    } else {
      doors.cross("stairs", 0, 3)
      doors.keep_reporting(35s, except: "stairs")
      expect people() == [8, 3, 0, 0, 5]
    }

    expect send("ann", "ROOMS").contains("limit=4 status=over")
    expect send("ann", "PENDING") == """
      OK 2
      pending people=3 from=outside to=hall doorway=front
      pending people=3 from=hall to=landing doorway=stairs
      """
  })
}

test "a repair that's pending in the kitchen doesn't double the people upstairs" {
  with_server(() => {
    var doors = Doors()
    doors.keep_reporting(35s, except: "back")
    doors.cross("passage", 0, 1)
    for (doorway, forward, backward) in [
      ("front", u16(0), u16(1)),
      ("stairs", 6, 0),
      ("study-door", 0, 6),
    ] {
      doors.cross(doorway, forward, backward)
      doors.keep_reporting(10s, except: "back")
    }

    expect people() == [6, 0, 0, 6, 0] and overs().is_empty()
    expect send("ann", "PENDING") == "OK 1\npending people=1 from=outside to=kitchen doorway=back"
    expect repairs() == [
      "repair 1 people=6 from=outside to=hall doorway=front",
      "repair 2 people=6 from=landing to=study doorway=study-door",
    ]
  })
}

test "people who go into the study don't cancel a miss that its door had already shown" {
  (missed, is_idle_lost) = each((3, true), (1, false))
  with_server(() => {
    var doors = Doors()
    doors.steps([("front", 8), ("stairs", 8)])
    for _ in 0..missed { doors.cross("study-door", 0, 1) }
    if is_idle_lost {
      wait(3s)
      doors.cross("study-door", 0, is_lost: true)
      wait(3s)
      for _ in 0..5 { doors.cross("study-door", 1) }
    } else {
      wait(1s)
      doors.cross("study-door", 5)
    }

    doors.keep_reporting(10s)
    expect people() == [8, 0, 0, 3, 5]
    expect send("ann", "ROOMS").contains("study people=5 limit=4 status=over")
    expect repairs() == ["repair 1 people={missed} from=landing to=study doorway=study-door"]
  })
}

// ## Known limits

test "people who came in by a dead door are counted twice if a second door misses them" {
  with_server(() => {
    var doors = Doors()
    doors.keep_reporting(35s, except: "front")
    doors.cross("stairs", 2)
    doors.keep_reporting(10s, except: "front")
    doors.cross("study-door", 0, 2)
    doors.keep_reporting(10s, except: "front")
    expect people() == [4, 0, 0, 4, 0]
    expect send("ann", "PENDING") == "OK 1\npending people=2 from=outside to=hall doorway=front"
  })
}

test "a party that turns back before its lost totals come may be shown in another room" {
  is_lost = each(true, false)
  with_server(() => {
    var doors = Doors()
    doors.steps([("front", 2)])
    doors.cross("study-door", 2, is_lost: is_lost)  // The stairs missed them.
    wait(3s)
    doors.steps([("study-door", -2)])
    expect send("ann", "PENDING") == "OK 0"
    if is_lost {
      expect people() == [2, 2, 0, 0, 0] and repairs().is_empty()
    } else {
      expect people() == [2, 0, 0, 2, 0]
      expect repairs() == ["repair 1 people=2 from=hall to=landing doorway=stairs"]
    }
  })
}

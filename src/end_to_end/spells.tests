// What OVERS lists.
import server/scenarios { send_sigterm, wait }
import ../main { refused_start, restart_after_power_loss, restart_on, start_again, with_server }
import ./fake_guides { count_a_crowd, overs, people, send, time_in }
import ./fake_sensors { report, Doors }
import ../plans

with scenarios

// ## Beginning and ending

test "a spell is recorded while nobody looks, with the times at which it began and ended" {
  with_server(() => {
    var doors = Doors()
    began = Clock.now()
    doors.go_up_to_study(6)
    wait(10s)
    ended = Clock.now()
    doors.cross("study-door", 0, 2)
    wait(10s)
    expect overs() == ["spell 1 place=study limit=4 peak=6 ended=sensors"]
    reply = send("ann", "OVERS")
    expect began <= time_in(reply, "from") <= began + 1s
    expect ended <= time_in(reply, "until") <= ended + 1s
  })
}

test "a head count is only credited with the spells that it ends, however soon it comes" {
  with_server(() => {
    var doors = Doors()
    wait(50ms * each(0..5))
    doors.go_up_to_study(6)
    expect send("ann", "COUNT study 5") == "OK was=6"
    doors.keep_reporting(3s)
    doors.cross("study-door", 0, 1)
    expect send("ann", "COUNT study 4") == "OK was=4"
    expect overs() == ["spell 1 place=study limit=4 peak=6 ended=sensors"]
  })
}

test "a closing ends every spell, and they stay in the record" {
  with_server(() => {
    var doors = Doors()
    doors.go_up_to_study(13)
    expect doors.close().starts_with("OK")
    restart_after_power_loss()
    expect overs() == [
      "spell 1 place=study limit=4 peak=13 ended=closing",
      "spell 2 place=upstairs limit=12 peak=13 ended=closing",
    ]
  })
}

test "spells are listed 100 at a time, whether they're open or have ended" {
  with_server(() => {
    expect send("ann", "COUNT landing 11") == "OK was=0"
    for _ in 0..100 {
      for count in [2, 0] { expect send("ann", "COUNT study {count}").starts_with("OK") }
    }

    page = overs()
    expect page.size == 100 and page[0] == "spell 1 place=landing limit=10 peak=11 open"
    expect overs("OVERS 100") == ["spell 101 place=upstairs limit=12 peak=13 ended=head-count"]
    for after in [101, 102, Int.max_value()] { expect send("ann", "OVERS {after}") == "OK 0" }
  })
}

// This runs many times, each with a different fault: a crash, a power loss or a bad disk.
test "whatever fails, a room has one open spell just if it's over, and earlier ones stay" {
  with_server(() => {
    for count in [6, 0] { expect send("ann", "COUNT study {count}").starts_with("OK") }
    before = send("ann", "OVERS")
    reply = simulate(() => {
      report("study-door", 1, 5, 0)
      wait(1s)
      send("ann", "COUNT study 4")
    })

    restart_after_power_loss()
    is_over = people()[4] > 4
    if reply == "OK was=5" {  // Otherwise the count was lost, or came before the report.
      expect overs("OVERS 1") == ["spell 2 place=study limit=4 peak=5 ended=head-count"]
    }

    expect send("ann", "OVERS").lines()[1] == before.lines()[1]
    expect overs().count(spell => spell.ends_with(" open")) == if is_over { 1 } else { 0 }
  })
}

// ## New plans

test "a new plan ends an area's spell if it changes its name, its limit or its rooms" {
  (area, successor) = each(
    (plans.area_json("top", ["landing", "study"]), "top limit=12"),
    (plans.area_json("upstairs", ["landing", "study"], limit: 11), "upstairs limit=11"),
    (plans.area_json("upstairs", ["landing", "study", "hall"]), "upstairs limit=12"),
  )

  with_server(() => {
    count_a_crowd("ann")
    restart_on(plans.json_with_areas([area]))
    expect overs() == [
      "spell 1 place=study limit=4 peak=5 open",
      "spell 2 place=upstairs limit=12 peak=13 ended=plan",
      "spell 3 place={successor} peak=13 open",
    ]
  })
}

test "a new plan that only adds an area, or reorders one's rooms, ends no spell" {
  with_server(() => {
    count_a_crowd("ann")
    before = send("ann", "OVERS")
    restart_on(plans.json_with_areas([
      plans.area_json("hallway", ["hall"]),
      plans.area_json("upstairs", ["study", "landing"]),
    ]))
    expect send("ann", "OVERS") == before
  })
}

test "a room's spell ends if its limit is taken away" {
  with_server(() => {
    count_a_crowd("ann")
    restart_on(plans.mansion_json.replace(`, "limit": 4`, ""))
    expect overs() == [
      "spell 1 place=study limit=4 peak=5 ended=plan",
      "spell 2 place=upstairs limit=12 peak=13 open",
    ]
  })
}

test "a layout that's refused ends no spell" {
  with_server(() => {
    count_a_crowd("ann")
    before = send("ann", "OVERS")
    send_sigterm()
    _ = refused_start(plans.mansion_json.replace(`"study"`, `"library"`))
    scenarios.write_file("plan.json", plans.mansion_json)
    start_again()
    expect send("ann", "OVERS") == before
  })
}

// What a guide is sent after WATCH.
import random
import tasks
import server/scenarios { close, set_disk_fault, wait, write_bytes }
import ../main { restart_on, start_again, with_server, with_watcher }
import ./fake_guides {
  are_all_unchecked, begin_closing, count_a_crowd, next_reply, number_in, overs, people, send,
  sign_in, time_in, unread,
}
import ./fake_sensors { report, Doors }
import ../plans

with scenarios

// Checks what ann is sent within a second. Then every sensor reports, and she's sent no more.
fn Doors.expect_alerts(edit self, lines: [Str]) {
  expect unread("ann") == lines.map(line => "ALERT {line}")
  @report_all()
  wait(1s)
  expect unread("ann").is_empty()
}

// The last line that a watcher was sent for each place, without its people.
type Screen { lines: Map<Text, Text> = Map() }

fn Screen.show(edit self, line: Str) {
  words = line.words().list()
  shown = words.filter(word => not word.starts_with("people=")).join(" ")
  expect @lines.get(words[1]) != shown
  @lines[words[1]] = shown
}

fn screen_of(listing: Str) -> Screen {
  var screen = Screen {}
  for line in listing.lines().filter(line => line.contains(" limit=")) { screen.show(line) }
  screen
}

// ## Alerts, and the spells that go with them

test "a watcher is told when a status changes, and a second WATCH doubles nothing" {
  with_watcher(doors => {
    for (doorway, people) in [("front", u16(13)), ("stairs", 9), ("study-door", 3)] {
      doors.cross(doorway, people)
    }

    doors.expect_alerts([])
    doors.cross("stairs", 3)
    doors.expect_alerts(["area upstairs people=12 limit=12 status=full"])
    expect send("ann", "WATCH") == """
      OK 3
      room landing people=9 limit=10 status=ok
      room study people=3 limit=4 status=ok
      area upstairs people=12 limit=12 status=full
      """

    doors.cross("stairs", 1)
    doors.expect_alerts([
      "room landing people=10 limit=10 status=full",
      "area upstairs people=13 limit=12 status=over",
    ])
    expect overs() == ["spell 1 place=upstairs limit=12 peak=13 open"]
    doors.cross("stairs", 0, 2)
    doors.expect_alerts([
      "room landing people=8 limit=10 status=ok",
      "area upstairs people=11 limit=12 status=ok",
    ])
    expect overs() == ["spell 1 place=upstairs limit=12 peak=13 ended=sensors"]
  })
}

test "a WATCH just after a change lists it, and no alert follows" {
  with_watcher(doors => {
    wait(50ms * each(0..5))
    expect write_bytes("ann", "COUNT study 5\nWATCH\n", 1s)
      .bytes()
      .ends_with("people=5 limit=4 status=over\narea upstairs people=5 limit=12 status=ok\n")
    doors.expect_alerts([])
  })
}

test "more people in a room that's over raise its peak with no alert, and a head count ends it" {
  with_watcher(doors => {
    for doorway in ["front", "stairs"] { doors.cross(doorway, 7) }
    doors.cross("study-door", 5)
    doors.expect_alerts(["room study people=5 limit=4 status=over"])
    doors.cross("study-door", 1)
    doors.expect_alerts([])
    expect send("bob", "COUNT study 4") == "OK was=6"
    doors.expect_alerts(["room study people=4 limit=4 status=full"])
    expect overs() == ["spell 1 place=study limit=4 peak=6 ended=head-count"]
    expect send("ann", "OVERS 1") == "OK 0"
  })
}

test "a room with a limit of 0 is full while it's empty, and over with one person" {
  with_server(() => {
    restart_on(plans.mansion_json.replace(`"name": "kitchen"`, `"name": "kitchen", "limit": 0`))
    var doors = Doors()
    expect send("ann", "WATCH").lines()[1] == "room kitchen people=0 limit=0 status=full"
    expect overs().is_empty()
    doors.cross("back", 0, 1)
    doors.expect_alerts(["room kitchen people=1 limit=0 status=over"])
    expect overs() == ["spell 1 place=kitchen limit=0 peak=1 open"]
  })
}

test "a false alarm stays in the record, and repeated datagrams raise no other" {
  with_watcher(doors => {
    doors.cross("front", 11)
    doors.cross("stairs", 8)
    doors.cross("study-door", 3, is_lost: true)
    doors.cross("stairs", 3)
    expect unread("ann") == ["ALERT room landing people=11 limit=10 status=over"]
    wait(2s)
    doors.cross("study-door", 0)
    doors.expect_alerts(["room landing people=8 limit=10 status=ok"])

    for (doorway, totals) in doors.sent {
      report(doorway, totals.sequence, totals.forward, totals.backward)
    }

    doors.expect_alerts([])
    expect overs() == ["spell 1 place=landing limit=10 peak=11 ended=sensors"]
  })
}

test "open spells outlast a crash, until a new plan ends them" {
  with_watcher(doors => {
    count_a_crowd("bob")
    doors.expect_alerts([
      "room study people=5 limit=4 status=over",
      "area upstairs people=13 limit=12 status=over",
    ])
    expect overs()
      == ["spell 1 place=study limit=4 peak=5 open", "spell 2 place=upstairs limit=12 peak=13 open"]

    before = send("ann", "OVERS")
    scenarios.kill()
    start_again()
    expect send("ann", "OVERS") == before

    restart_on(plans.json_with_areas([]).replace(`"limit": 4`, `"limit": 3`))
    expect people() == [13, 0, 0, 8, 5]
    expect overs() == [
      "spell 1 place=study limit=4 peak=5 ended=plan",
      "spell 2 place=upstairs limit=12 peak=13 ended=plan",
      "spell 3 place=study limit=3 peak=5 open",
    ]
  })
}

test "whatever happens, watchers and spells agree with ROOMS within a second" (seed: u32) {
  set_time_limit(120s)
  with_server(() => {
    var rng = random.new(seed), doors = Doors {}, ended = List<Text>()
    restart_on(plans.json_with_areas([
      plans.area_json("upstairs", ["study", "landing"], limit: 6),
      plans.area_json("ends", ["kitchen", "study"], limit: 3),
    ]))
    watchers: List<Str> = ["bob", "bob's tablet"]
    var screens = watchers.map(watcher => {
      expect send(watcher, "LOGIN token-for-guide-bob") == "OK bob"
      screen_of(send(watcher, "WATCH"))
    })

    plan = plans.mansion()
    for _ in 0..12 {
      doorway = plan.doorways[rng.below(5)].name
      count = "COUNT {plan.rooms[rng.below(4)].name} {rng.below(8)}"
      (forward, backward, is_lost) = (u16(rng.below(7)), u16(rng.below(7)), rng.below(4) == 0)
      match rng.below(8) {
        0 => wait(1s * rng.below(35))
        1 => expect send("ann", "CLOSE").starts_with("OK")
        2 | 3 => {
          _ = tasks.all(() => doors.cross(doorway, forward, backward), () => send("ann", count))
        }
        else => doors.cross(doorway, forward, backward, is_lost)
      }

      rooms = send("ann", "ROOMS")
      shown = rooms.lines().filter_map(line => number_in(line, "people"))
      expect shown[5] == shown[3] + shown[4] and shown[6] == shown[2] + shown[4]

      wait(700ms)
      for index, watcher in watchers {
        for line in next_reply(watcher, 100ms).lines().filter(line => line != "ALIVE") {
          screens[index].show(line.strip_prefix("ALERT ") else panic("it's an alert"))
        }
      }

      spells = send("ann", "OVERS").lines()[1..].map(line => "{line}")
      expect ended.all(spell => spells.has(spell))
      ended = spells.filter(spell => not spell.ends_with(" open"))

      // A sensor may have fallen silent meanwhile, and what shows now hasn't for a second yet.
      if send("ann", "ROOMS") != rooms { continue }
      expect screens.all(screen => screen == screen_of(rooms))
      for line in rooms.lines()[2..] {
        place = " place={line.words().list()[1]} "
        open = spells.filter(spell => spell.contains(place) and spell.ends_with(" open"))
        expect open.size == line.count("status=over")
        expect open.all(spell => {
          (number_in(spell, "peak") else 0) >= (number_in(line, "people") else 0)
        })
      }
    }
  })
}

// ## Silence

test "a crowd that shows when a sensor falls silent is alerted and recorded, with no report" {
  are_connected = each(true, false)
  with_watcher(doors => {
    doors.go_up_to_study(5)
    doors.expect_alerts(["room study people=5 limit=4 status=over"])
    wait(50ms * each(0..5))
    began = Clock.now()
    doors.cross("front", 0)
    doors.cross("stairs", 0, 3)
    expect unread("ann") == ["ALERT room study people=2 limit=4 status=ok"]
    for second in [5, 15, 25] {
      wait(began + 1s * second - Clock.now())
      for doorway in ["front", "passage", "back", "study-door"] { doors.cross(doorway, 0) }
      if second == 5 and not are_connected {
        for guide in ["ann", "bob"] { close(guide) }
      }
    }

    wait(began + 31s - Clock.now())
    if are_connected {
      expect unread("ann") == [
        "ALERT room landing people=0 limit=10 status=ok silent=stairs",
        "ALERT room study people=5 limit=4 status=over",
        "ALERT area upstairs people=5 limit=12 status=ok silent=stairs",
      ]
    } else {
      wait(9s)
      for guide in ["ann", "bob"] { sign_in(guide) }
    }

    expect overs() == [
      "spell 1 place=study limit=4 peak=5 ended=sensors",
      "spell 2 place=study limit=4 peak=5 open",
    ]
    expect began + 29s <= time_in(send("ann", "OVERS 1"), "from") <= began + 32s
  })
}

test "a watcher is told of a silent sensor, and only other guides are dropped for silence" {
  with_watcher(doors => {
    doors.keep_reporting(30s)
    expect unread("ann") == ["ALIVE"]
    doors.keep_reporting(31s, except: "study-door")
    expect unread("ann").filter(line => line != "ALIVE") == [
      "ALERT room landing people=0 limit=10 status=ok silent=study-door",
      "ALERT room study people=0 limit=4 status=ok silent=study-door",
    ]
    doors.cross("study-door", 0)
    doors.expect_alerts([
      "room landing people=0 limit=10 status=ok",
      "room study people=0 limit=4 status=ok",
    ])

    wait(2h)
    expect unread("ann").last() == "ALIVE"
    expect send("ann", "PENDING") == "OK 0"
    expect write_bytes("bob", "", 1s).is_closed()
  })
}

test "a watcher is sent ALIVE after 30 seconds of being sent nothing" {
  with_watcher(doors => {
    for round in 0..4 {
      doors.keep_reporting(if round == 0 { 28s } else { 27500ms })
      expect unread("ann").is_empty()
      if round == 1 {
        expect send("ann", "PENDING") == "OK 0"
      } else if round == 2 {
        expect send("bob", "COUNT study 4") == "OK was=0"
        expect unread("ann") == ["ALERT room study people=4 limit=4 status=full"]
      } else {
        expect next_reply("ann", 3s) == "ALIVE"
      }
    }
  })
}

// ## Nothing holds up an alert

test "a watcher's closing doesn't hold up its alerts, and only ends a spell if it goes through" {
  with_watcher(doors => {
    for doorway in ["front", "stairs"] { doors.cross(doorway, 5) }
    doors.keep_reporting(3s)
    begin_closing("ann")
    wait(1s)
    doors.cross("study-door", 5)
    expect unread("ann") == ["ALERT room study people=5 limit=4 status=over"]
    doors.cross("front", 1)
    expect unread("ann") == ["ERR entered"]
    expect overs() == ["spell 1 place=study limit=4 peak=5 open"]

    doors.keep_reporting(3s)
    begin_closing("bob")
    doors.keep_reporting(3s)
    expect next_reply("bob").starts_with("OK")
    doors.expect_alerts(["room study people=0 limit=4 status=ok"])
    expect overs() == ["spell 1 place=study limit=4 peak=5 ended=closing"]
  })
}

test "a watcher's closing goes through even if the watcher has gone" {
  with_watcher(doors => {
    doors.cross("front", 5)
    begin_closing("ann")
    close("ann")
    for doorway in ["stairs", "study-door"] { doors.cross(doorway, 5) }
    wait(1s)
    doors.cross("study-door", 0, 5)
    doors.keep_reporting(3s)
    wait(1s)
    sign_in("ann")
    expect people() == [0, 0, 0, 0, 0] and not are_all_unchecked()
  })
}

test "alerts don't wait for a slow or full disk, even while the watcher's own count does" {
  with_watcher(doors => {
    doors.keep_reporting(26s, except: "study-door")
    expect send("ann", "PENDING") == "OK 0"
    fault = each(scenarios.DiskFault.slow(8s), :full)
    set_disk_fault(fault)
    expect write_bytes("ann", "COUNT hall 1\n", 100ms).bytes()
      == if fault is :full { "ERR down\n" } else { "" }
    wait(4s)
    expect unread("ann") == [
      "ALERT room landing people=0 limit=10 status=ok silent=study-door",
      "ALERT room study people=0 limit=4 status=ok silent=study-door",
    ]
    if fault is :slow(_) { expect next_reply("ann", 10s) == "OK was=0" }
    set_disk_fault(:ok)
  })
}

test "a watcher that stops reading holds up nobody, and is dropped in the end" {
  with_server(() => {
    areas = List.filled_by(50, n => plans.area_json("area-{n}", ["study"], limit: 4))
    restart_on(plans.json_with_areas(areas))
    sign_in("bob")
    for guide in ["ann", "bob"] { expect send(guide, "WATCH").starts_with("OK 52") }
    var doors = Doors {}
    for turn in 0..80 {
      if turn % 2 == 0 { doors.go_up_to_study(5) } else { doors.cross("study-door", 0, 5) }
      status = if turn % 2 == 0 { "over" } else { "ok" }
      lines = unread("ann")
      expect lines.count(line => line.starts_with("ALERT area") and line.contains("={status}"))
        == 50
    }

    wait(2m)
    expect scenarios.write_bytes_until("bob", "", 1m, reply => reply.is_closed()).is_closed()
  })
}

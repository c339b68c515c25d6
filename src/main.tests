// Runs the real main on a simulated network, disk and clock. The tests of starting and stopping are
// here, and the rest are in end_to_end/.
import server/scenarios { checkpoint, close, power_loss, send_sigterm, start, write_bytes }
import ./end_to_end/fake_guides { begin_closing, people, send, sign_in, unread }
import ./end_to_end/fake_sensors { report, sensor_key, Doors }
import ./plans

with scenarios

const command_line = "--plan plan.json --sensors 127.0.0.1:8091 --guides 127.0.0.1:8090"

// Runs the server on the sample plan, with ann signed in.
pub fn with_server(scenario: fn()) {
  secrets = "GUIDE_TOKENS=ann:token-for-guide-ann,bob:token-for-guide-bob SENSOR_KEY={sensor_key}"
  scenarios.run(
    main,
    settings: "{command_line} {secrets}".words().list(),
    files: [("plan.json", plans.mansion_json)],
    () => {
      sign_in("ann")
      scenario()
    },
  )
}

// Ann watches. Bob has signed in, and doesn't.
pub fn with_watcher(scenario: fn(edit Doors)) {
  with_server(() => {
    sign_in("bob")
    var doors = Doors()
    expect send("ann", "WATCH") == """
      OK 3
      room landing people=0 limit=10 status=ok
      room study people=0 limit=4 status=ok
      area upstairs people=0 limit=12 status=ok
      """

    scenario(edit doors)
    expect unread("ann").is_empty() and unread("bob").is_empty()
  })
}

// Starts the server that has stopped, and signs ann in again.
pub fn start_again() {
  start([])
  close("ann")
  sign_in("ann")
}

pub fn restart_after_power_loss() {
  power_loss()
  start_again()
}

pub fn restart_on(plan_json: Str) {
  scenarios.write_file("plan.json", plan_json)
  restart_after_power_loss()
}

// Expects the server to refuse this plan or `NAME=value` setting. Returns what it complains of.
pub fn refused_start(plan_json: Str = plans.mansion_json, setting: Str = "") -> Text {
  scenarios.write_file("plan.json", plan_json)
  ended = scenarios.run_command("{setting} {command_line}")
  expect ended.exit_code == 2
  ended.stderr
}

// ## Starting

test "a new limit is taken up at a restart, with the people still in their rooms" {
  with_server(() => {
    expect send("ann", "COUNT study 3") == "OK was=0"
    scenarios.write_file("plan.json", plans.mansion_json.replace(`"limit": 4`, `"limit": 2`))
    restart_after_power_loss()
    expect send("ann", "ROOMS").contains("study people=3 limit=2 status=over")
  })
}

test "the server doesn't start on a wrong plan, or on a new layout while people are inside" {
  with_server(() => {
    expect send("ann", "COUNT study 3") == "OK was=0"
    send_sigterm()
    for (contents, complaint) in [
      (plans.mansion_json.replace(`"study"`, `"library"`), "the layout can't change"),
      (plans.mansion_json.replace(`"to": "study"`, `"to": "attic"`), "no room called"),
      (plans.mansion_json.replace(`"limit": 4`, `"limt": 4`), "limt"),
    ] {
      expect refused_start(contents).contains(complaint)
    }
  })
}

test "the server doesn't start on a short key or a guide's bad name, and doesn't print the secret" {
  with_server(() => {
    send_sigterm()
    for (setting, secret, complaint) in [
      ("SENSOR_KEY=", "fifteen-letters", "at least 16 bytes"),
      ("GUIDE_TOKENS=Ann:", "token-for-guide-ann", "each name in GUIDE_TOKENS"),
    ] {
      printed = refused_start(setting: "{setting}{secret}")
      expect printed.contains(complaint) and not printed.contains(secret)
    }
  })
}

test "a second server doesn't start on the same data, and the first goes on counting" {
  with_server(() => {
    var doors = Doors()
    doors.cross("front", 3)
    on_other_ports = command_line.replace(":809", ":819")
    expect scenarios.run_command(on_other_ports).exit_code == 3
    doors.cross("front", 1)
    expect people() == [4, 4, 0, 0, 0]
  })
}

// ## Stopping

test "a shutdown doesn't wait for an idle guide" {
  with_server(() => {
    since = checkpoint()
    send_sigterm()
    expect since.exit_codes() == [0] and checkpoint().at - since.at < 1000
  })
}

test "a shutdown doesn't wait for a closing, which then changes nothing" {
  with_server(() => {
    report("front", 1, 4, 0)
    expect write_bytes("ann", "CLOSE\n", 1s).bytes().is_empty()
    since = checkpoint()
    send_sigterm()
    expect since.exit_codes() == [0] and checkpoint().at - since.at < 5000
    start_again()
    expect people()[0] == 4
  })
}

test "a shutdown doesn't wait for a watcher" {
  with_watcher(_ => {
    since = checkpoint()
    send_sigterm()
    expect since.exit_codes() == [0] and checkpoint().at - since.at < 1000
  })
}

test "a shutdown doesn't wait for a watcher's closing" {
  with_watcher(_ => {
    begin_closing("ann")
    since = checkpoint()
    send_sigterm()
    expect since.exit_codes() == [0] and checkpoint().at - since.at < 5000
    _ = unread("ann")
  })
}

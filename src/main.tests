// These tests run the real main on a simulated network, disk and clock.
import server/scenarios { checkpoint, send_sigterm, write_bytes }
import ./plans

with scenarios

fn with_server(scenario: fn()) {
  scenarios.run(
    main,
    settings: [
      "--plan",
      "plan.json",
      "--guides",
      "127.0.0.1:8090",
      "GUIDE_TOKENS=ann:token-for-guide-ann,bob:token-for-guide-bob",
    ],
    files: [("plan.json", plans.mansion_json)],
    () => {
      sign_in("ann")
      scenario()
    },
  )
}

// Sends a request on the named connection, which stays open. Returns the reply, which is empty if
// there wasn't one.
fn send(connection: Str, request: Str) -> Text {
  write_bytes(connection, "{request}\n", 1m).bytes().utf8_lossy().trim_end()
}

// Signs in on a new connection, which has the guide's name.
fn sign_in(guide: Str) {
  expect send(guide, "LOGIN token-for-guide-{guide}") == "OK {guide}"
}

test "a stranger is turned away before any command runs" {
  with_server(() => {
    reply = write_bytes("stranger", "{each("LOGIN guess", "LOGIN", "ROOMS", "")}\nROOMS\n", 1s)
    expect reply.bytes() == "ERR denied\n"
    expect reply.is_closed()
  })
}

test "a new house is empty" {
  with_server(() => {
    expect send("ann", "ROOMS") == """
      OK 5
      house people=0
      room hall people=0
      room kitchen people=0
      room landing people=0 limit=10 status=ok
      room study people=0 limit=4 status=ok
      """
  })
}

test "a line that isn't a command closes the connection, and the lines after it aren't run" {
  with_server(() => {
    reply = write_bytes("ann", "{each("HELLO", "x".repeat(600))}\nROOMS\n", 1s)
    expect reply.bytes() == "ERR unknown\n"
    expect reply.is_closed()
  })
}

test "a shutdown doesn't wait for an idle guide" {
  with_server(() => {
    since = checkpoint()
    send_sigterm()
    expect since.exit_codes() == [0] and checkpoint().at - since.at < 1000
  })
}

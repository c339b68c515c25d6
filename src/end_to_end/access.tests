// Strangers, and requests or datagrams that are wrong, change nothing.
import server/scenarios { checkpoint, close, wait, write_bytes }
import ../main { with_server }
import ./fake_guides { people, send }
import ./fake_sensors { report, send_datagram, sensor_key, signed, Doors }

with scenarios

test "a stranger is turned away before any command runs" {
  with_server(() => {
    reply = write_bytes(
      "stranger",
      "{each("LOGIN guess", "LOGIN", "ROOMS", "OVERS", "WATCH", "")}\nROOMS\n",
      1s,
    )
    expect reply.bytes() == "ERR denied\n"
    expect reply.is_closed()
  })
}

test "a stranger with nearly the right secret learns nothing, and changes no count" {
  with_server(() => {
    since = checkpoint()
    people_before = each(0, 7)
    expect send("ann", "COUNT study {people_before}") == "OK was=0"
    for first in [
      "COUNT study 1",
      "CLOSE",
      "LOGIN ann",
      "LOGIN token-for-guide-an",
      "LOGIN token-for-guide-ann1",
      "LOGIN ann:token-for-guide-ann",
      "LOGIN {sensor_key}",
    ] {
      expect write_bytes("stranger", "{first}\nCOUNT study 1\nROOMS\n", 1s).bytes()
        == "ERR denied\n"
      close("stranger")
    }

    right = signed("TOTALS study-door 1 1 1 0")
    for datagram in [
      right.first_bytes(right.size - 2),
      "{right}00",
      signed("TOTALS study-door 1 1 1 0", key: "token-for-guide-ann"),
    ] {
      send_datagram("sensor", datagram)
    }

    wait(1m)
    expect people() == [people_before, 0, 0, 0, people_before]
    expect since.was_logged("without the right signature")
    for secret in ["token-for-guide", sensor_key, right.last_bytes(64).first_bytes(16)] {
      expect not since.was_logged(secret)
    }
  })
}

test "a forged, malformed or impossible report changes nothing" {
  with_server(() => {
    report("front", 1, 3, 0)
    for datagram in [
      "TOTALS front 1 2 9 0",
      "TOTALS front 1 2 9 0 ",
      signed("TOTALS front 1 2 9 0", key: "a-key-of-a-stranger"),
      signed("TOTALS front 1 2 3 0").replace(" 3 0 ", " 9 0 "),
      signed("TOTALS front 1 2 9"),
      signed("TOTALS cellar 1 2 9 0"),
      signed("TOTALS front 1 2 2 1"),
      "x".repeat(1000),
    ] {
      send_datagram("stranger", datagram)
    }

    expect people() == [3, 3, 0, 0, 0]
    report("front", 2, 4, 0)
    expect people() == [4, 4, 0, 0, 0]
  })
}

test "a command with wrong arguments is refused, and the connection stays open" {
  with_server(() => {
    for request in [
      "ROOMS hall", "REPAIRS -1", "REPAIRS 1 2", "COUNT hall", "COUNT hall -1", "COUNT hall 100001",
      "OVERS x", "OVERS 1 2", "OVERS -1", "WATCH study",
    ] {
      expect send("ann", request) == "ERR bad"
    }

    expect send("ann", "COUNT {each("cellar", "outside", "upstairs")} 1") == "ERR missing"
  })
}

test "a request may have leading zeros and a carriage return, but no sign or wrong case" {
  with_server(() => {
    _ = Doors()
    for (request, reply) in [
      ("COUNT study 100000", "OK was=0"),
      ("COUNT study 007", "OK was=100000"),
      ("COUNT study +1", "ERR bad"),
      ("COUNT Study 1", "ERR missing"),
      ("COUNT study 2\r", "OK was=7"),
    ] {
      expect send("ann", request) == reply
    }

    last = write_bytes("ann", "rooms\n", 1s)
    expect last.bytes() == "ERR unknown\n" and last.is_closed()
  })
}

test "a line that isn't a command closes the connection, and the lines after it aren't run" {
  with_server(() => {
    reply = write_bytes("ann", "{each("HELLO", "x".repeat(600))}\nROOMS\n", 1s)
    expect reply.bytes() == "ERR unknown\n"
    expect reply.is_closed()
  })
}

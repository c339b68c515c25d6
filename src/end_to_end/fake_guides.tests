// Plays the guides for the tests that run the whole server. Ann asks, unless another is named.
import time
import server/scenarios { wait, write_bytes }

// ## Requests

// Sends a request on the named connection, which stays open. Returns the reply, which is empty if
// there wasn't one.
pub fn send(connection: Str, request: Str) -> Text {
  write_bytes(connection, "{request}\n", 1m).bytes().utf8_lossy().trim_end()
}

// Signs in on a new connection, which has the guide's name.
pub fn sign_in(guide: Str) {
  expect send(guide, "LOGIN token-for-guide-{guide}") == "OK {guide}"
}

pub fn begin_closing(guide: Str) {
  expect write_bytes(guide, "CLOSE\n", 100ms).bytes().is_empty()
}

// Spell 1 is then the study's, and spell 2 is upstairs's.
pub fn count_a_crowd(guide: Str) {
  expect send(guide, "COUNT study 5") == "OK was=0"
  expect send(guide, "COUNT landing 8") == "OK was=0"
}

pub fn next_reply(guide: Str, patience: Duration = 1s) -> Text {
  write_bytes(guide, "", patience).bytes().utf8_lossy().trim_end()
}

// The lines that a guide has been sent, up to a second from now.
pub fn unread(guide: Str) -> List<Text> {
  wait(800ms)
  next_reply(guide, 100ms).lines().map(line => "{line}")
}

// ## Listings

// The house total, and then the hall, the kitchen, the landing and the study.
pub fn people() -> List<Int> {
  send("ann", "ROOMS")
    .lines()
    .filter(line => not line.starts_with("area "))
    .filter_map(line => number_in(line, "people"))
}

pub fn upstairs() -> Int? { number_in(try send("ann", "ROOMS").lines().last(), "people") }

// The record of repairs, without the times.
pub fn repairs(request: Str = "REPAIRS") -> List<Text> {
  send("ann", request).lines()[1..].map(line => {
    line.words().filter(word => not word.contains("at=")).join(" ")
  })
}

// The spells, without their times.
pub fn overs(request: Str = "OVERS", guide: Str = "ann") -> List<Text> {
  send(guide, request).lines()[1..].map(line => {
    line.words()
      .filter(word => not word.starts_with("from=") and not word.starts_with("until="))
      .join(" ")
  })
}

pub fn are_all_unchecked() -> Bool { send("ann", "SENSORS").count("verdict=unchecked") == 5 }

// The suspects in a closing's reply, and then each sensor's miscounts.
pub fn findings(reply: Str) -> Text {
  reply.lines()
    .filter_map(line => {
      line.strip_prefix("suspect ")
        else line.words().filter_map(it => it.strip_prefix("miscounts=")).first()
    })
    .join(" ")
}

pub fn number_in(line: Str, field: Str) -> Int? {
  line.words().filter_map(word => (try word.strip_prefix("{field}=")).to_int()).first()
}

pub fn time_in(line: Str, field: Str) -> Moment {
  word = line.words().filter_map(word => word.strip_prefix("{field}=")).first()
    else panic("the line has that field")
  time.parse(word) else panic("it's a time")
}

// Parses a guide's line into a request. README.md lists them.
import ./repairs { Heads }

pub type Request =
  | rooms
  | sensors
  | pending
  | repairs(after: Int)
  | overs(after: Int)
  | count(room: Text, people: Heads, neighbor: Text?)
  | close
  | watch

// Why a request was refused. The guide gets "ERR" and the case's name.
pub type Refusal =
  | unknown  // There's no such command.
  | bad      // Its arguments are wrong.
  | missing  // There's no such room.
  | entered  // Someone came in while the closing waited.
  | down     // The change couldn't be saved, or it isn't known whether it was.

pub fn parse(line: Str) -> Request fails Refusal {
  match line.words().list()[..] {
    ["ROOMS"] => :rooms
    ["SENSORS"] => :sensors
    ["PENDING"] => :pending
    ["REPAIRS"] => :repairs(0)
    ["REPAIRS", after] => :repairs(parse_number(after))
    ["OVERS"] => :overs(0)
    ["OVERS", after] => :overs(parse_number(after))
    ["COUNT", room, people] => :count(room, parse_heads(people), none)
    ["COUNT", room, people, neighbor] => :count(room, parse_heads(people), neighbor)
    ["CLOSE"] => :close
    ["WATCH"] => :watch
    ["ROOMS" | "SENSORS" | "COUNT" | "CLOSE" | "PENDING" | "REPAIRS" | "OVERS" | "WATCH", ..] => {
      fail :bad
    }
    else => fail :unknown
  }
}

fn parse_heads(word: Str) -> Heads { Heads.of(parse_number(word)) else fail Refusal.bad }

fn parse_number(word: Str) -> Int { word.parse_digits(10) else fail Refusal.bad }

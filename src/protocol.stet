// Parses a guide's line into a request. README.md lists them.

pub type Request = rooms | pending | repairs(after: Int)

// Why a request was refused. The guide gets "ERR" and the case's name.
pub type Refusal =
  | unknown  // There's no such command.
  | bad      // Its arguments are wrong.

pub fn parse(line: Str) -> Request fails Refusal {
  match line.words().list()[..] {
    ["ROOMS"] => :rooms
    ["PENDING"] => :pending
    ["REPAIRS"] => :repairs(0)
    ["REPAIRS", after] => :repairs(after.parse_digits(10) else fail :bad)
    ["ROOMS" | "PENDING" | "REPAIRS", ..] => fail :bad
    else => fail :unknown
  }
}

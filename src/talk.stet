// Handles one guide's connection: it reads each line, parses it, and sends the reply.
import net
import tasks
import server/auth_throttle
import server/config
import server/listener
import server/rules
import ./alerts { Watcher }
import ./doubts
import ./listings
import ./lookout
import ./protocol { Refusal }
import ./repairs { HeadCount, Heads }
import ./spells { Ending }
import ./state { database, Closing, State }
import ./trust

const max_line_size = 512

pub const options: listener.Options = listener.Options {
  idle_timeout: 1h,
  request_read_timeout: 30s,
  shutdown_timeout: 4s,
}

pub fn handle_connection(edit connection: listener.Connection, tokens: config.Tokens) {
  guide = sign_in(edit connection, tokens) else return
  connection.send("OK {guide}\n")
  var watcher: Watcher? = none
  loop {
    line = if edit watcher is some(watching) {
      read_while_watching(edit connection, edit watching)
    } else {
      read_request(edit connection)
    }

    connection.flush()  // Earlier replies mustn't be held up by a request that waits.
    reply = respond(guide, line, edit connection, edit watcher) catch Refusal(refusal) {
      // The client may be speaking another protocol, so its later lines mustn't run as commands.
      if refusal is :unknown { return connection.send("ERR unknown\n") }
      "ERR {refusal.name}"
    }

    connection.send("{reply}\n")
    if edit watcher is some(watching) { watching.note_sent() }
  }
}

fn respond(
  guide: Str,
  line: Str,
  edit connection: listener.Connection,
  edit watcher: Watcher?,
) -> Text {
  match protocol.parse(line) {
    :rooms => listing(listings.rooms(database.state().house, Clock.now()))
    :sensors => listing(listings.sensors(database.state().house, Clock.now()))
    :pending => listing(listings.pending(database.state().house, Clock.now()))
    :repairs(after) => listing(listings.entries(database.state(), after))
    :watch => {
      lookout.post_alerts()  // The listing mustn't be older than ROOMS, nor newer than the board.
      fresh = Watcher()
      watcher = fresh
      listing(fresh.lines())
    }
    :overs(after) => while_alerting(edit connection, edit watcher, () => overs(after))
    :count(room, people, neighbor) => {
      while_alerting(edit connection, edit watcher, () => count(guide, room, people, neighbor))
    }
    :close => while_alerting(edit connection, edit watcher, () => close(guide))
  }
}

type Answer = reply(Text) | refused(Refusal)

// Runs a request that may wait for the sensors or the disk. A watcher gets its alerts meanwhile.
fn while_alerting(
  edit connection: listener.Connection,
  edit watcher: Watcher?,
  request: concurrent fn() -> Text fails Refusal,
) -> Text {
  edit watching = watcher else return request()
  (failure, answer) = tasks.race(
    () => watching.send_until_canceled(edit connection),
    () => Answer.reply(request()) catch refusal { Answer.refused(refusal) },
  )
  if failure is some(reason) { fail reason }
  match answer {
    :reply(text) => text
    :refused(refusal) => fail refusal
  }
}

fn overs(after: Int) -> Text {
  lookout.record_spells()  // A crowd that the guide has just been shown is then listed.
  listing(listings.overs(database.state(), after))
}

fn count(guide: Str, room: Str, people: Heads, neighbor: Text?) -> Text {
  outcome = change(:head_count, (state, now) => {
    state.take_head_count(room, HeadCount { guide, at: now, people }, neighbor)
  })

  match outcome {
    :taken(shown) => "OK was={shown}"
    :no_such_room => fail Refusal.missing
    :not_a_neighbor => fail Refusal.bad
  }
}

fn close(guide: Str) -> Text {
  closing = database.state().begin_closing(guide, Clock.now())
  wait_for_sensors(closing)
  checks = change(:closing, (state, now) => {
    if state.close(closing, now) { some(listings.sensors(state.house, now)) } else { none }
  })

  listing(checks else fail Refusal.entered)
}

// The last visitors' datagrams may have been lost, which mustn't be taken for a miscount. This
// waits until each sensor has either reported again or counts as silent, or someone has come in.
fn wait_for_sensors(closing: Closing) {
  deadline = Clock.monotonic() + doubts.max_delay + trust.silence
  while Clock.monotonic() <= deadline {
    if database.state().has_arrival_since(closing) { return }
    if database.state().house.have_all_caught_up(closing.emptied, Clock.now()) { return }
    if tasks.sleep(250ms) is not :woke { fail Refusal.down }
  }
}

// Runs `apply` on a draft of the State, and waits until its edits are on disk. The spells that it
// ends get `ending`, so they first catch up with what the sensors have done since the last look.
fn change<T: Copy + Owned>(
  ending: Ending,
  apply: pure fn(edit State, Moment) -> T uses nothing,
) -> T {
  database.change(rules.no_caller(), (state, tx) => {
    clock = Clock.now()
    state.follow_spells(:sensors, clock, tx.now)
    outcome = apply(edit state, tx.now)
    state.follow_spells(ending, clock, tx.now)
    outcome
  }) catch e {
    Log.line("couldn't save a guide's change: {e}")
    fail Refusal.down
  }
}

fn read_request(edit connection: listener.Connection) -> Text {
  connection.mark_idle()  // A shutdown doesn't wait for a connection that is between requests.
  connection.read_line(max_line_size).utf8_lossy()
}

// Sends alerts until a request has come.
fn read_while_watching(edit connection: listener.Connection, edit watcher: Watcher) -> Text {
  connection.idle_timeout = forever
  loop {
    watcher.send_due(edit connection)
    connection.mark_idle()
    line =
      connection.read_line_or(max_line_size, alerts.posted, () => watcher.is_due()) else continue
    return line.utf8_lossy()
  }
}

// Reads the first line, and returns the guide's name. Otherwise it sends a refusal.
fn sign_in(edit connection: listener.Connection, tokens: config.Tokens) -> Text? {
  outcome = match read_request(edit connection).words().list()[..] {
    ["LOGIN", token] => auth_throttle.verify_token_text(connection.socket, token, tokens)
    else => :invalid
  }

  match outcome {
    :valid(guide) => return guide
    :invalid => connection.send("ERR denied\n")
    :try_later => connection.send("ERR busy\n")
  }

  none
}

fn listing(lines: [Text]) -> Text {
  var reply = "OK {lines.size}"
  for line in lines { reply.add("\n{line}") }
  reply
}

// The listener calls this whenever a connection ends, unless handle_connection returned normally.
pub fn send_goodbye(socket: net.Conn, reason: listener.EndReason) {
  match reason {
    :full => _ = Net.write(socket, "ERR busy\n")
    :too_long => _ = Net.write(socket, "ERR unknown\n")
    :draining | :idle | :stopped(_) | :closed | :aborted => {}
  }
}

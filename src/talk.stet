// Handles one guide's connection: it reads each line, parses it, and sends the reply.
import net
import server/listener
import ./listings
import ./state { database }

const max_line_size = 512

pub const options: listener.Options = listener.Options {
  idle_timeout: 1h,
  request_read_timeout: 30s,
  shutdown_timeout: 4s,
}

pub fn handle_connection(edit connection: listener.Connection) {
  loop {
    connection.mark_idle()  // A shutdown doesn't wait for a connection that is between requests.
    match connection.read_line(max_line_size).utf8_lossy().words().list()[..] {
      ["ROOMS"] => connection.send("{listing(listings.rooms(database.state().house))}\n")

      // The client may be speaking another protocol, so its later lines mustn't run as commands.
      else => return connection.send("ERR unknown\n")
    }
  }
}

fn listing(lines: [Text]) -> Text {
  var reply = "OK {lines.size}"
  for line in lines { reply.add("\n{line}") }
  reply
}

// The listener calls this whenever a connection ends, unless handle_connection returned normally.
pub fn send_goodbye(socket: net.Conn, reason: listener.EndReason) {
  match reason {
    :full => _ = Net.write(socket, "ERR busy\n")
    :too_long => _ = Net.write(socket, "ERR unknown\n")
    :draining | :idle | :stopped(_) | :closed | :aborted => {}
  }
}

// Receives the sensors' datagrams. Nothing is sent back, and whatever can't be saved is dropped,
// since each sensor's next totals make it good.
import codec
import keys
import net
import tasks
import server/rate
import server/rules
import ./readings { Report }
import ./state { database }

const max_datagram_size = 256
const max_batch_size = 100

// Anyone can send datagrams, so they mustn't be able to fill the log.
const complaints = rate.Rate { name: "sensor complaints", n: 5, per: 1m }

type Batch = List<List<u8>>

// Runs until it's canceled, or the socket fails. A panic only loses one batch.
pub fn collect(socket: net.Socket, key: keys.Key) {
  tasks.workers<Batch>(max_tasks: 1, () => next_batch(socket), batch => save(batch, key))
}

// Takes the datagrams that are waiting, so that they share one write to the disk.
fn next_batch(socket: net.Socket) -> tasks.Next<Batch> {
  var first = List<u8>()
  match Udp.receive(socket, edit first, max_datagram_size) {
    :ok(_, _) => {}
    :refused | :timed_out => return :not_yet
    :closed | :canceled | :malformed => return :done
  }

  var batch: Batch = [first]
  while batch.size < max_batch_size {
    var datagram = List<u8>()
    :ok(_, _) = Udp.receive_now(socket, edit datagram, max_datagram_size) else break
    batch.push(datagram)
  }

  :ok(batch)
}

fn save(batch: Batch, key: keys.Key) {
  claim before state.State.hear(_, report, _) {
    any open(_, _) returned opened { opened == report }
  }

  claim state.State.take_head_count never called and state.State.close never called
  claim state.State.adopt never called

  reports = batch.filter_map(datagram => open(datagram, key) catch e {
    complain("key", "couldn't check a signature: {e}")
    none
  })

  if reports.is_empty() { return }

  outcomes = database.change(
    rules.no_caller(),
    (state, tx) => state.hear_all(reports, tx.now),
  ) catch e {
    return complain("store", "couldn't save the sensors' totals: {e}")
  }

  for index, outcome in outcomes {
    doorway = reports[index].doorway
    match outcome {
      :counted | :stale => {}
      :no_such_doorway => complain(doorway, "the plan has no doorway called {doorway}")
      :went_down => complain(doorway, "the totals of {doorway} went down within one run")
    }
  }
}

// A datagram is a message, a space, and the message's HMAC-SHA-256 in hex.
fn open(datagram: [u8], key: keys.Key) -> Report? {
  // A report is read from just the bytes whose signature was found to be right.
  claim if succeeds and result is some(report) {
    any keys.verify(used, signed, _) returned verified {
      verified is not none and identical(used, key) and readings.parse(signed) == report
    }
  }

  (message, rest) = datagram.trim_end().cut_last(' ')
  signature = rest.map(hex => codec.from_hex(hex))
  if signature is not some(some(mac)) or keys.verify(key, message, mac) is none {
    complain("signature", "dropped a datagram without the right signature")
    return none
  }

  report = readings.parse(message)
  if report is none {
    complain("syntax", "dropped a signed datagram that isn't a report")
  }

  report
}

fn complain(topic: Str, line: LogLine) {
  if rate.spend(complaints, topic, 1) { Log.line(line) }
}

// Tells watchers when a place's status or silent doorways change. They share one board, and each
// one's own task sends what's new to it, so a watcher that stops reading holds nobody up.
import tasks
import server/listener
import ./crowds { Crowd }
import ./listings

const alive_after = 30s

// What the places that have a limit show. The number only goes up when there's an alert to send.
type Edition { number: Int = 0, crowds: Frozen<List<Crowd>> = Frozen.of([]) }

pub type Latest { edition: Edition = Edition {} }

pub shared port Board = Latest { post, current, number }

pub fn Latest.new() -> Latest { Latest {} }

// Every post wakes the watchers, even with no news, so that they see when ALIVE is due.
pub const posted = tasks.Notify.new()

fn Latest.post(edit self, take edition: Edition) {
  @edition = edition
  posted.wake_all()
}

fn Latest.current(self) -> Edition { @edition }

fn Latest.number(self) -> Int { @edition.number }

// Puts what every place shows on the board.
pub fn post(shown: [Crowd]) {
  was = Board.current()
  crowds = shown.filter(crowd => crowd.limit is not none)
  number = was.number + if news(was.crowds, crowds).is_empty() { 0 } else { 1 }
  Board.post(Edition { number, crowds: Frozen.of(crowds) })
}

// The places that need an alert. The plan doesn't change while the server runs, so each place keeps
// its position.
fn news(told: [Crowd], shown: [Crowd]) -> List<Crowd> {
  // **A place that has become over is never left out.**
  claim every index, crowd in shown {
    if crowd.is_over() and not (told.get(index) is some(was) and was.is_over()) {
      result.has(crowd)
    }
  }

  var found = List<Crowd>()
  for index, crowd in shown {
    is_told =
      told.get(index) is some(was) and was.status() == crowd.status() and was.silent == crowd.silent
    if not is_told { found.push(crowd) }
  }

  found
}

// What a guide who has sent WATCH was last told, and when it was last sent anything.
pub type Watcher { told: Edition, sent_at: MonotonicTime }

pub fn Watcher.new() -> Watcher {
  Watcher { told: Board.current(), sent_at: Clock.monotonic() }
}

pub fn Watcher.lines(self) -> List<Text> {
  @told.crowds.map(crowd => listings.describe_crowd(crowd))
}

pub fn Watcher.note_sent(edit self) { @sent_at = Clock.monotonic() }

fn Watcher.needs_alive(self) -> Bool { Clock.monotonic() >= @sent_at + alive_after }

pub fn Watcher.is_due(self) -> Bool { Board.number() != @told.number or @needs_alive() }

pub fn Watcher.send_due(edit self, edit connection: listener.Connection) {
  if not @is_due() { return }
  latest = Board.current()
  var lines = ""
  for crowd in news(@told.crowds, latest.crowds) {
    lines.add("ALERT {listings.describe_crowd(crowd)}\n")
  }

  @told = latest
  if lines.is_empty() and not @needs_alive() { return }
  connection.send(if lines.is_empty() { "ALIVE\n" } else { lines })
  connection.flush()
  @note_sent()
}

// Goes on sending what's due until this task is canceled. It doesn't end any sooner if a send
// fails, since that would cancel the request that it runs beside, and returns the failure then.
pub fn Watcher.send_until_canceled(
  edit self,
  edit connection: listener.Connection,
) -> listener.EndReason? {
  while posted.wait_until(forever, () => @is_due()) and not tasks.is_canceled() {
    // A send that was canceled partway would leave half of a line.
    as_cleanup(() => @send_due(edit connection)) catch reason {
      _ = tasks.sleep(forever)
      return reason
    }
  }

  none
}

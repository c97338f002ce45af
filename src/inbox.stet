// Hands over a signed-in caller's lines one at a time, within the limits on a line's size and time.
import net
import tasks
import server/listener
import ./connections { Connections, Key }
import ./intake

pub const max_line_size = 4_096

// How long a line may take to arrive, once the server is waiting for the rest of it.
pub const max_line_time = 60s

// Keeps a backlog among the Connections, until the connection ends.
pub unique type Inbox { pub readonly key: Key } cleanup Connections.close(key)

pub fn Inbox.new(owner: Str) -> Inbox { Inbox { key: Connections.open(owner) } }

// Waits for the line to answer next.
pub fn Inbox.next_line(self, edit connection: listener.Connection) -> Text {
  _ = tasks.yield_now()  // A long run of lines mustn't hold up other callers.
  var deadline = Clock.monotonic() + connection.idle_timeout, has_begun = false
  loop {
    size = connection.buffered_size()
    if size > 0 { intake.receive(@key, connection.read_some(size)) }

    (sent, is_whole) = Connections.next_line(@key)
    line = sent.strip_suffix("\r") else sent
    if line.size > max_line_size { give_up(edit connection, :too_long) }
    if is_whole { return line.utf8_lossy() }

    if sent.is_empty() {
      connection.mark_idle()  // A shutdown doesn't wait for a connection that is between requests.
    } else if not has_begun {
      has_begun = true
      deadline = Clock.monotonic() + max_line_time
    }

    @wait_for_input(edit connection, deadline - Clock.monotonic())
  }
}

// A roll call ends the wait too.
fn Inbox.wait_for_input(self, edit connection: listener.Connection, timeout: Duration) {
  if Net.peek(connection.socket) is not :quiet { return connection.fill_buffer() }
  Connections.note_quiet(@key)
  roll_call = @key.roll_call()
  outcome = connection.wait_for_input_or(roll_call, timeout, () => Connections.is_called(@key))
  if outcome is :timed_out { give_up(edit connection, :idle) }
}

// The listener would reset a connection that seemed to be in the middle of a reply.
fn give_up(edit connection: listener.Connection, reason: listener.EndReason) {
  connection.mark_idle()
  fail reason
}

pub fn Inbox.note_answered(self) { Connections.note_answered(@key) }

// Reads a signed-in caller's lines as they arrive, even while an earlier one is being answered.
import net
import tasks
import server/listener
import ./backlog { Backlog }

pub const max_line_size = 4_096

// How long a line may take to arrive, once the server is waiting for the rest of it.
pub const max_line_time = 60s

const read_size = 4_096

// One connection's backlog, which goes when the connection ends.
pub unique type Inbox { id: Int } cleanup Backlogs.close(id)

pub fn Inbox.new() -> Inbox { Inbox { id: Backlogs.open() } }

// Waits for the line to answer next.
pub fn Inbox.next_line(self, edit connection: listener.Connection) -> Text {
  _ = tasks.yield_now()  // A long run of lines mustn't hold up other callers.
  var deadline = Clock.monotonic() + connection.idle_timeout, has_begun = false
  loop {
    @take_buffered(edit connection)
    (sent, is_whole) = Backlogs.next_line(@id)
    line = sent.strip_suffix("\r") else sent
    if line.size > max_line_size { give_up(edit connection, :too_long) }
    if is_whole { return line.utf8_lossy() }

    if sent.is_empty() {
      connection.mark_idle()  // A shutdown doesn't wait for a connection that is between requests.
    } else if not has_begun {
      has_begun = true
      deadline = Clock.monotonic() + max_line_time
    }

    outcome = connection.wait_for_input_or(never_woken, deadline - Clock.monotonic(), () => false)
    if outcome is :timed_out { give_up(edit connection, :idle) }
  }
}

const never_woken = tasks.Notify.new()

fn Inbox.take_buffered(self, edit connection: listener.Connection) {
  size = connection.buffered_size()
  if size > 0 { Backlogs.add(@id, connection.read_some(size)) }
}

// The listener would reset a connection that seemed to be in the middle of a reply.
fn give_up(edit connection: listener.Connection, reason: listener.EndReason) {
  connection.mark_idle()
  fail reason
}

// Run this while a line is being answered. It only returns once it's canceled.
pub fn Inbox.read_ahead(self, socket: net.ConnId) {
  while not Backlogs.is_full(@id) {
    var bytes = List<u8>()
    :ok(_) = Net.read(socket, edit bytes, read_size) else break
    Backlogs.add(@id, bytes)
  }

  _ = tasks.sleep(forever)
}

pub fn Inbox.note_answered(self) { Backlogs.note_answered(@id) }

pub shared port Backlogs = Connections { open, close, add, next_line, note_answered, is_full }

default Backlogs = Connections {}

type Connections { backlogs: Map<Int, Backlog> = Map(), last_id: Int = 0 }

fn Connections.open(edit self) -> Int {
  @last_id += 1
  @backlogs[@last_id] = Backlog()
  @last_id
}

fn Connections.close(edit self, id: Int) { @backlogs.swap_remove(id) }

fn Connections.backlog(self, id: Int) -> edit Backlog {
  @backlogs.get(id) else panic("an inbox has its backlog until it's dropped")
}

fn Connections.add(edit self, id: Int, bytes: [u8]) { @backlog(id).add(bytes) }

// As much of the next line as has been read, and whether that's all of it.
fn Connections.next_line(self, id: Int) -> (List<u8>, Bool) {
  backlog = @backlog(id)
  if backlog.next_line() is some(line) { (line, true) } else { (backlog.partial_line, false) }
}

fn Connections.note_answered(edit self, id: Int) { @backlog(id).note_answered() }

fn Connections.is_full(self, id: Int) -> Bool { @backlog(id).is_full() }

// Reads a signed-in caller's lines as they arrive, even while an earlier one is being answered. So
// a BOOKINGS can tell which changes came before it, on all of its researcher's connections.
import net
import tasks
import server/listener
import ./backlog { Backlog, Lines, Tick }
import ./newcomers
import ./protocol

pub const max_line_size = 4_096

// How long a line may take to arrive, once the server is waiting for the rest of it.
pub const max_line_time = 60s

const read_size = 4_096

// Each researcher has one of each. A roll call follows every BOOKINGS that's read, and asks each of
// their connections to read all that has reached it. Progress is whatever may end a listing's wait.
const roll_calls = tasks.Notify.new()
const progress = tasks.Notify.new()

// Connections are numbered in the order that they sign in.
data Key { owner: Text, number: Int }

// One connection's backlog, which goes when the connection ends.
pub unique type Inbox { key: Key } cleanup Backlogs.close(key)

pub fn Inbox.new(owner: Str) -> Inbox { Inbox { key: Backlogs.open(owner) } }

// Waits for the line to answer next.
pub fn Inbox.next_line(self, edit connection: listener.Connection) -> Text {
  _ = tasks.yield_now()  // A long run of lines mustn't hold up other callers.
  var deadline = Clock.monotonic() + connection.idle_timeout, has_begun = false
  loop {
    size = connection.buffered_size()
    if size > 0 { @receive(connection.read_some(size)) }

    (sent, is_whole) = Backlogs.next_line(@key)
    line = sent.strip_suffix("\r") else sent
    if line.size > max_line_size { give_up(edit connection, :too_long) }
    if is_whole { return line.utf8_lossy() }

    if sent.is_empty() {
      connection.mark_idle()  // A shutdown doesn't wait for a connection that is between requests.
    } else if not has_begun {
      has_begun = true
      deadline = Clock.monotonic() + max_line_time
    }

    @wait_for_input(edit connection, deadline - Clock.monotonic())
  }
}

// A roll call ends the wait too.
fn Inbox.wait_for_input(self, edit connection: listener.Connection, timeout: Duration) {
  if Net.peek(connection.socket) is not :quiet { return connection.fill_buffer() }
  Backlogs.note_quiet(@key)
  roll_call = roll_calls.derive_from_text(@key.owner)
  outcome = connection.wait_for_input_or(roll_call, timeout, () => Backlogs.is_called(@key))
  if outcome is :timed_out { give_up(edit connection, :idle) }
}

// The listener would reset a connection that seemed to be in the middle of a reply.
fn give_up(edit connection: listener.Connection, reason: listener.EndReason) {
  connection.mark_idle()
  fail reason
}

// Run this while a line is being answered. It only returns once it's canceled.
pub fn Inbox.read_ahead(self, socket: net.ConnId) {
  roll_call = roll_calls.derive_from_text(@key.owner)
  while not tasks.is_canceled() {
    if Net.peek(socket) is :quiet { Backlogs.note_quiet(@key) }
    if Backlogs.is_full(@key) {
      _ = roll_call.wait()
      continue
    }

    var bytes = List<u8>()
    outcome = tasks.cancel_on_wake(roll_call, () => Net.read(socket, edit bytes, read_size))
    @receive(bytes)
    if outcome is :closed | :malformed {
      Backlogs.note_quiet(@key)
      _ = roll_call.wait()
    }
  }
}

// The lines are parsed here, since a panic in one of the port's methods would end the server.
fn Inbox.receive(self, bytes: [u8]) {
  whole = Backlogs.complete_lines(@key, bytes) else return
  var end: Size = 0, changes_end: Size = 0, has_listing = false
  for line in whole.split('\n') {
    end += line.size + 1
    request = protocol.parse(line.utf8_lossy()) catch _ { continue }
    if request.is_change() { changes_end = end }
    if request is :bookings { has_listing = true }
  }

  Backlogs.add(@key, Lines { bytes: whole, changes_end, has_listing, read_time: Clock.monotonic() })
}

// Call this for a BOOKINGS. It waits until every change that came before it on the researcher's
// other connections has been answered or dropped, and returns false if the deadline comes first.
pub fn Inbox.wait_for_earlier_changes(self, deadline: MonotonicTime) -> Bool {
  newcomers.wait_for_lull(Backlogs.read_time(@key))
  newest = Backlogs.note_listing(@key)
  changed = progress.derive_from_text(@key.owner)
  changed.wait_until(deadline - Clock.monotonic(), () => not Backlogs.waits(@key, newest))
}

pub fn Inbox.note_answered(self) { Backlogs.note_answered(@key) }

pub shared port Backlogs = Connections {
  open,
  close,
  complete_lines,
  add,
  note_quiet,
  is_called,
  is_full,
  next_line,
  read_time,
  note_listing,
  waits,
  note_answered,
}

default Backlogs = Connections {}

type Researcher { backlogs: Map<Int, Backlog> = Map(), roll_call_tick: Tick = 0 }

type Connections {
  researchers: Map<Text, Researcher> = Map(),
  last_number: Int = 0,
  last_tick: Tick = 0,
}

fn Connections.researcher(self, key: Key) -> edit Researcher {
  @researchers.get(key.owner) else panic("a researcher who has signed in is remembered")
}

fn Connections.backlog(self, key: Key) -> edit Backlog {
  @researcher(key).backlogs.get(key.number) else panic("an inbox has a backlog until it's dropped")
}

fn Connections.open(edit self, owner: Str) -> Key {
  @last_number += 1
  @researchers.get_or_insert(owner, Researcher {}).backlogs.put(@last_number, Backlog())
  Key { owner, number: @last_number }
}

fn Connections.close(edit self, key: Key) {
  @researcher(key).backlogs.swap_remove(key.number)
  wake(progress, key)
}

fn Connections.complete_lines(edit self, key: Key, bytes: [u8]) -> List<u8>? {
  wake(progress, key)  // Even part of a line can fill a backlog, which lets its listing go ahead.
  @backlog(key).complete_lines(bytes)
}

fn Connections.add(edit self, key: Key, take lines: Lines) {
  @last_tick += 1
  if lines.has_listing {
    @researcher(key).roll_call_tick = @last_tick
    wake(roll_calls, key)
  }

  @backlog(key).add(lines, @last_tick)
  wake(progress, key)
}

fn Connections.note_quiet(edit self, key: Key) {
  if @is_called(key) { wake(progress, key) }
  @backlog(key).note_quiet(@last_tick)
}

// Whether the connection has yet to answer the last roll call.
fn Connections.is_called(self, key: Key) -> Bool {
  @backlog(key).quiet_tick < @researcher(key).roll_call_tick
}

fn Connections.is_full(self, key: Key) -> Bool { @backlog(key).is_full() }

// As much of the next line as has been read, and whether that's all of it.
fn Connections.next_line(self, key: Key) -> (List<u8>, Bool) {
  backlog = @backlog(key)
  if backlog.next_line() is some(line) { (line, true) } else { (backlog.partial_line, false) }
}

fn Connections.read_time(self, key: Key) -> MonotonicTime { @backlog(key).read_time() }

// Returns the number of the newest connection.
fn Connections.note_listing(edit self, key: Key) -> Int {
  @backlog(key).note_listing()
  wake(progress, key)
  @last_number
}

// Connections after `newest` are left out, or a stream of them could keep a listing waiting.
fn Connections.waits(self, key: Key, newest: Int) -> Bool {
  own = @backlog(key)
  @researcher(key).backlogs.any((number, other) => {
    number != key.number and number <= newest and own.waits_for(other)
  })
}

fn Connections.note_answered(edit self, key: Key) {
  @backlog(key).note_answered()
  wake(progress, key)
}

fn wake(kind: tasks.Notify, key: Key) { kind.derive_from_text(key.owner).wake_all() }

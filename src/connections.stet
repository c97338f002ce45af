// Holds the backlog of every connection that has signed in, so that a BOOKINGS can see those of its
// researcher's other connections.
import tasks
import ./backlog { Backlog, Lines, Tick }

// Connections are numbered in the order that they sign in.
pub type Key { owner: Text, number: Int }

const roll_calls = tasks.Notify.new()
const progress_reports = tasks.Notify.new()

// A roll call follows every BOOKINGS that's read, and asks each of its researcher's connections to
// read all that has reached it.
pub fn Key.roll_call(self) -> tasks.Notify { roll_calls.derive_from_text(@owner) }

// Progress is whatever may end the wait of one of this researcher's listings.
pub fn Key.progress(self) -> tasks.Notify { progress_reports.derive_from_text(@owner) }

pub shared port Connections = ConnectionsState {
  open,
  close,
  complete_lines,
  add,
  note_quiet,
  is_called,
  is_full,
  next_line,
  read_time,
  note_listing,
  waits,
  note_answered,
}

default Connections = ConnectionsState {}

type Researcher { backlogs: Map<Int, Backlog> = Map(), roll_call_tick: Tick = 0 }

type ConnectionsState {
  researchers: Map<Text, Researcher> = Map(),
  last_number: Int = 0,
  last_tick: Tick = 0,
}

fn ConnectionsState.researcher(self, key: Key) -> edit Researcher {
  @researchers.get(key.owner) else panic("a researcher who has signed in is remembered")
}

fn ConnectionsState.backlog(self, key: Key) -> edit Backlog {
  @researcher(key).backlogs.get(key.number) else panic("an inbox has a backlog until it's dropped")
}

fn ConnectionsState.open(edit self, owner: Str) -> Key {
  @last_number += 1
  @researchers.get_or_insert(owner, Researcher {}).backlogs.put(@last_number, Backlog())
  Key { owner, number: @last_number }
}

fn ConnectionsState.close(edit self, key: Key) {
  @researcher(key).backlogs.swap_remove(key.number)
  key.progress().wake_all()
}

fn ConnectionsState.complete_lines(edit self, key: Key, bytes: [u8]) -> List<u8>? {
  // Even part of a line can fill a backlog, which lets its listing go ahead.
  key.progress().wake_all()
  @backlog(key).complete_lines(bytes)
}

fn ConnectionsState.add(edit self, key: Key, take lines: Lines) {
  @last_tick += 1
  if lines.has_listing {
    @researcher(key).roll_call_tick = @last_tick
    key.roll_call().wake_all()
  }

  @backlog(key).add(lines, @last_tick)
  key.progress().wake_all()
}

fn ConnectionsState.note_quiet(edit self, key: Key) {
  if @is_called(key) { key.progress().wake_all() }
  @backlog(key).note_quiet(@last_tick)
}

// Whether the connection has yet to answer the last roll call.
fn ConnectionsState.is_called(self, key: Key) -> Bool {
  @backlog(key).quiet_tick < @researcher(key).roll_call_tick
}

fn ConnectionsState.is_full(self, key: Key) -> Bool { @backlog(key).is_full() }

// As much of the next line as has been read, and whether that's all of it.
fn ConnectionsState.next_line(self, key: Key) -> (List<u8>, Bool) {
  backlog = @backlog(key)
  if backlog.next_line() is some(line) { (line, true) } else { (backlog.partial_line, false) }
}

fn ConnectionsState.read_time(self, key: Key) -> MonotonicTime { @backlog(key).read_time() }

// Returns the number of the newest connection.
fn ConnectionsState.note_listing(edit self, key: Key) -> Int {
  @backlog(key).note_listing()
  key.progress().wake_all()
  @last_number
}

// Connections after `newest` are left out, or a stream of them could keep a listing waiting.
fn ConnectionsState.waits(self, key: Key, newest: Int) -> Bool {
  own = @backlog(key)
  @researcher(key).backlogs.any((number, other) => {
    number != key.number and number <= newest and own.waits_for(other)
  })
}

fn ConnectionsState.note_answered(edit self, key: Key) {
  @backlog(key).note_answered()
  key.progress().wake_all()
}

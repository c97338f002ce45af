// What has been read from one connection and not yet answered, and which of that a BOOKINGS has to
// wait for. turns.stet has the whole of a listing's wait.
must only panic explicitly

// Reading ahead stops once a backlog takes up this much memory.
pub const max_size = 64 << 10

// What a batch takes up besides its lines.
const batch_overhead = 128

// Puts the reads of all connections in order. It's a count of those so far, and not a time.
pub type Tick = Int

// Whole lines that were read together, each with its newline.
pub data Lines {
  bytes: List<u8>,
  changes_end: Size,  // No line from here on asks for a change.
  has_listing: Bool,
  read_time: MonotonicTime,
}

// The lines arrived after `quiet_tick`, and by `read_tick`.
//
// When two listings have to be put in order, they go by `burst_tick`, the connection's first read
// after `quiet_tick`. Lines that arrived together can take several reads, with other connections'
// reads in between, so by `read_tick` they could seem to be later than lines that came after them.
type Batch { lines: Lines, quiet_tick: Tick, burst_tick: Tick, read_tick: Tick, answered: Size = 0 }
  where answered <= lines.bytes.size

// The first line that hasn't been answered, without its newline.
fn Batch.next_line(self) -> [u8] {
  rest = @lines.bytes[@answered..]
  size = rest.find('\n') else panic("each line has its newline")
  rest[..size]
}

fn Batch.has_change(self) -> Bool { @answered < @lines.changes_end }

pub type Backlog {
  batches: Deque<Batch> = Deque(),
  pub readonly partial_line: List<u8> = [],
  pub readonly quiet_tick: Tick = 0,  // When the socket was last found to hold nothing more.
  burst_tick: Tick? = none,           // The first read since then.
  is_listing: Bool = false,           // Whether the line that's being answered is a BOOKINGS.
}

pub fn Backlog.new() -> Backlog { Backlog {} }

// Returns the lines that these bytes complete, for `add`, and keeps the rest.
pub fn Backlog.complete_lines(edit self, bytes: [u8]) -> List<u8>? {
  (ended, some(rest)) = bytes.cut_last('\n') else {
    @partial_line.extend(bytes)
    return none
  }

  concat([replace(edit @partial_line, rest), ended, "\n"])
}

pub fn Backlog.add(edit self, take lines: Lines, tick: Tick) {
  burst_tick = @burst_tick else tick
  @burst_tick = burst_tick
  @batches.push_back(Batch { lines, quiet_tick: @quiet_tick, burst_tick, read_tick: tick })
}

// Call this when all that has arrived has been added.
pub fn Backlog.note_quiet(edit self, tick: Tick) {
  @quiet_tick = tick
  @burst_tick = none
}

// The line to answer next. It stays in the backlog until `note_answered`.
pub fn Backlog.next_line(self) -> List<u8>? { (try @batches.first()).next_line() }

// When the line that's being answered was read.
pub fn Backlog.read_time(self) -> MonotonicTime {
  (@batches.first() else panic("a line is in the backlog while it's answered")).lines.read_time
}

pub fn Backlog.note_listing(edit self) { @is_listing = true }

pub fn Backlog.note_answered(edit self) {
  var batch = @batches.pop_front() else panic("a line is in the backlog while it's answered")
  batch.answered += batch.next_line().size + 1
  if batch.answered < batch.lines.bytes.size { @batches.push_front(batch) }
  @is_listing = false
}

pub fn Backlog.is_full(self) -> Bool {
  var size = @partial_line.size
  for batch in @batches {
    if size >= max_size { break }
    size += batch.lines.bytes.size + batch_overhead
  }

  size >= max_size
}

// Whether this connection is at a BOOKINGS that has to wait for another of its researcher's.
pub fn Backlog.waits_for(self, other: Backlog) -> Bool {
  listing = @listing() else return false
  other.may_change_before(listing.read_tick) and not @goes_ahead_of(other)
}

// The batch of the BOOKINGS that's being answered.
fn Backlog.listing(self) -> read Batch? {
  if @is_listing { @batches.first() } else { none }
}

// Whether a change that may have arrived before that tick is still to be answered.
fn Backlog.may_change_before(self, tick: Tick) -> Bool {
  @quiet_tick < tick or @batches.any(batch => batch.has_change() and batch.quiet_tick < tick)
}

// Listings with changes behind them could wait for each other forever, so the earlier goes first.
// A full backlog counts as having a change. It reads nothing more until its listing is answered, so
// the other listing can't learn whether there's one in its socket, and waits as if there were.
fn Backlog.goes_ahead_of(self, other: Backlog) -> Bool {
  mine = @listing() else return false
  theirs = other.listing() else return false
  mine.burst_tick < theirs.burst_tick and (@is_full() or @batches.any(batch => batch.has_change()))
}

// What has been read from one connection, and not yet answered.
must only panic explicitly

// Reading ahead stops once a backlog takes up this much memory.
pub const max_size = 64 << 10

// What a batch takes up besides its lines.
const batch_overhead = 128

// Whole lines that were read together, each with its newline.
type Batch { lines: List<u8>, answered: Size = 0 } where answered <= lines.size

// The first line that hasn't been answered, without its newline.
fn Batch.next_line(self) -> [u8] { @lines[@answered..].cut('\n').0 }

pub type Backlog { batches: Deque<Batch> = Deque(), pub readonly partial_line: List<u8> = [] }

pub fn Backlog.new() -> Backlog { Backlog {} }

pub fn Backlog.add(edit self, bytes: [u8]) {
  (ended, some(rest)) = bytes.cut_last('\n') else return @partial_line.extend(bytes)
  @batches.push_back(Batch { lines: concat([@partial_line, ended, "\n"]) })
  @partial_line = rest
}

// The line to answer next. It stays in the backlog until `note_answered`.
pub fn Backlog.next_line(self) -> List<u8>? { (try @batches.first()).next_line() }

pub fn Backlog.note_answered(edit self) {
  var batch = @batches.pop_front() else panic("the line that was answered is in the backlog")
  batch.answered += batch.next_line().size + 1
  if batch.answered < batch.lines.size { @batches.push_front(batch) }
}

pub fn Backlog.is_full(self) -> Bool {
  var size = @partial_line.size
  for batch in @batches { size += batch.lines.size + batch_overhead }

  size >= max_size
}

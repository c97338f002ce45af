fn Backlog.receive(edit self, bytes: [u8], tick: Tick = 1, changes_end: Size = 0) {
  whole = @complete_lines(bytes) else return
  @add(Lines { bytes: whole, changes_end, has_listing: false, read_time: Clock.monotonic() }, tick)
}

test "a backlog gives back the lines that were sent, however they were split" (
  reads: List<List<u8>>,
) {
  var backlog = Backlog(), sent = List<u8>(), answered = List<u8>()
  for read in reads {
    bytes = read.map(byte => if byte % 4 == 0 { u8('\n') } else { byte })
    sent.extend(bytes)
    backlog.receive(bytes)
  }

  while backlog.next_line() is some(line) {
    expect not line.has('\n')
    answered.extend(line)
    answered.push('\n')
    backlog.note_answered()
  }

  expect answered + backlog.partial_line == sent and not backlog.partial_line.has('\n')
}

test "a backlog fills up, whether its bytes come together or one at a time" {
  var backlog = Backlog()
  (bytes, reads) = each(("x".repeat(4_096), 16), ("\n".repeat(4_096), 16), ("\n", 509))
  for _ in 0..reads {
    expect not backlog.is_full()
    backlog.receive(bytes)
  }

  expect backlog.is_full()
}

// A connection whose socket was empty at `quiet_tick`, and then gave these requests at `read_tick`.
// It's at the first of them, and has been found empty again at tick 9.
fn connection(requests: [Str], quiet_tick: Tick, read_tick: Tick) -> Backlog {
  var backlog = Backlog()
  backlog.note_quiet(quiet_tick)
  for request in requests {
    backlog.receive("{request}\n", read_tick, if request == "change" { 7 } else { 0 })
  }

  backlog.note_quiet(9)
  if requests.first() == "list" { backlog.note_listing() }
  backlog
}

// Whether a listing that was read at tick 5 waits for the other connection.
fn waits(own: Str, other: Str, quiet_tick: Tick, read_tick: Tick) -> Bool {
  theirs = connection(other.words().list(), quiet_tick, read_tick)
  connection(own.words().list(), 0, 5).waits_for(theirs)
}

test waits {
  "list", "sooner change", 0, 4        => true
  "list", "sooner list", 0, 4          => false
  "list", "change", 4, 6               => true
  "list", "change", 5, 6               => false
  "list", "list change", 0, 6          => true
  "list change", "list change", 0, 4   => true
  "list change", "list change", 0, 6   => false
  "list change", "sooner change", 0, 6 => true
}

test "a listing waits for a connection until all that had reached it has been read" {
  var other = Backlog()
  quiet_tick = each(4, 5)
  other.note_quiet(quiet_tick)
  expect connection(["list"], 0, 5).waits_for(other) == (quiet_tick == 4)
}

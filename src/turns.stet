// Says when a request may run. A researcher's requests take turns, whichever connections they came
// on.
//
// A BOOKINGS waits for more than its turn. It's how a caller who got no reply learns what became of
// a change, so no earlier change may be made after it. It goes through five steps, and gets ERR
// busy if it can't:
// 1. It waits for a lull in new connections, since one that hasn't signed in yet could be the same
//    researcher's (newcomers.stet).
// 2. It waits for the researcher's other connections to answer the roll call that began when it was
//    read (connections.stet). Each does that by reading all that has reached it into its backlog,
//    even while it's busy with an earlier request (intake.stet).
// 3. It waits until the changes in those backlogs that may have come before it have been answered
//    or dropped. If two listings would wait for each other, the first to be read goes ahead
//    (Backlog.waits_for).
// 4. It waits for its turn. That comes after the other waits, since those changes need turns too.
// 5. It's refused if a change of its researcher's may or may not have been saved (doubts.stet).
import error
import server/slots
import ./connections { Connections, Key }
import ./doubts
import ./newcomers
import ./protocol { Request }
import ./refusal { Refusal }

// How long a request may wait in all, before it's refused.
const max_wait = 30s

// Calls `work` once the owner's request on this connection may run, and returns its reply.
pub fn run(
  owner: Str,
  key: Key,
  request: Request,
  work: fn() -> Text fails Refusal | error.Error,
) -> Text {
  deadline = Clock.monotonic() + max_wait
  match request {
    :bookings => run_listing(owner, key, deadline, work)
    _ if request.is_change() => in_turn(owner, deadline, () => doubts.watch(owner, work))
    else => in_turn(owner, deadline, work)
  }
}

fn run_listing(
  owner: Str,
  key: Key,
  deadline: MonotonicTime,
  list: fn() -> Text fails Refusal | error.Error,
) -> Text {
  if not wait_for_earlier_changes(key, deadline) { fail Refusal.busy }

  in_turn(owner, deadline, () => {
    if doubts.remain_for(owner, deadline - Clock.monotonic()) { fail Refusal.busy }
    list()
  })
}

// Takes the first three steps, and returns false if the deadline comes first.
fn wait_for_earlier_changes(key: Key, deadline: MonotonicTime) -> Bool {
  newcomers.wait_for_lull(Connections.read_time(key))
  newest = Connections.note_listing(key)
  progress = key.progress()
  progress.wait_until(deadline - Clock.monotonic(), () => not Connections.waits(key, newest))
}

fn in_turn(
  owner: Str,
  deadline: MonotonicTime,
  work: fn() -> Text fails Refusal | error.Error,
) -> Text {
  slots.run_when_free(owner, () => 1, deadline - Clock.monotonic(), work) else fail Refusal.busy
}

// Lets a BOOKINGS wait for the connections that the listener is still taking in, since any of them
// may turn out to be the same researcher's. The listener doesn't say whether more are in line, but
// it starts them about a millisecond apart.
import tasks

// A lull is this many sleeps of a millisecond with no arrival. One longer sleep wouldn't do, since
// the whole server may have been held up for it.
const lull_sleeps = 4

// A steady stream of connections delays a listing by this much at most.
const max_wait = 250ms

pub shared port Arrivals = ArrivalCount { add, since_lull, note_lull }

default Arrivals = ArrivalCount {}

type ArrivalCount { count: Size = 0 }

fn ArrivalCount.add(edit self) { @count += 1 }

fn ArrivalCount.since_lull(self) -> Size { @count }

fn ArrivalCount.note_lull(edit self) { @count = 0 }

pub fn note_arrival() { Arrivals.add() }

// Call this with the time when the BOOKINGS was read.
pub fn wait_for_lull(read_time: MonotonicTime) {
  _ = tasks.sleep(0s)  // The listener may not have had its turn yet.
  var calm_sleeps = 0
  while Arrivals.since_lull() > 0 and Clock.monotonic() < read_time + max_wait {
    before = Arrivals.since_lull()
    if tasks.sleep(1ms) is not :woke { return }
    calm_sleeps = if Arrivals.since_lull() == before { calm_sleeps + 1 } else { 0 }
    if calm_sleeps == lull_sleeps { Arrivals.note_lull() }
  }
}

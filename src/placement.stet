// Fits a run into gaps, whole or in pieces.
import ./plan { Slot }
import ./routes
import ./units { Minute, RestartTime, RunningTime }

// The earliest place for a run in one piece. In a tie, the gap that's listed first wins.
pub fn whole(gaps: [Slot], running_time: RunningTime) -> Slot? {
  claim if result is some(piece) {
    piece.end - piece.start == running_time and piece.is_within(gaps)
  }

  claim every gap in gaps {
    if gap.length() >= running_time { result is some(piece) and piece.start <= gap.start }
  }

  long_enough = gaps.filter(gap => gap.length() >= running_time)
  first = try long_enough.min_by(gap => gap.start)
  Slot { ..first, end: first.start + running_time }
}

// The longest gap that opens before the whole run could start, counting only the time from `from`.
pub fn longest_earlier_gap(gaps: [Slot], running_time: RunningTime, from: Int) -> Slot? {
  claim if result is some(found) { found.is_within(gaps) and found.start >= from }

  whole_start = whole(gaps, running_time)?.start
  earlier = gaps.filter_map(gap => {
    start = max(gap.start, from)
    is_earlier = whole_start is not some(minute) or start < minute
    if is_earlier and start < gap.end { Slot { ..gap, start } } else { none }
  })

  earlier.min_by(gap => (-gap.length(), gap.start))
}

// Whether each piece has time to restart and then do some work, and the work adds up to the run.
pub spec fn is_division(pieces: [Slot], running_time: Int, restart: Int) -> Bool {
  (every piece in pieces { piece.end - piece.start > restart })
    and pieces.sum(piece => piece.end - piece.start) == running_time + pieces.size * restart
}

// Whether each piece lies within a gap, and ends by the time that the next starts.
pub spec fn are_placed_in(pieces: [Slot], gaps: [Slot]) -> Bool {
  (every piece in pieces { piece.is_within(gaps) })
    and every i in 1..pieces.size { pieces[i - 1].end <= pieces[i].start }
}

// The soonest way to finish in two pieces, in three, and so on up to `max_pieces`. A way is left
// out unless it finishes sooner than those with fewer pieces, including the whole run.
pub fn divided(
  gaps: [Slot],
  running_time: RunningTime,
  restart: RestartTime,
  max_pieces: Size,
) -> List<List<Slot>> {
  claim every pieces in result {
    2 <= pieces.size <= max_pieces and is_division(pieces, running_time, restart)
  }

  claim every pieces in result { are_placed_in(pieces, gaps) }

  var divisions = List<List<Slot>>(), soonest = whole(gaps, running_time)?.end
  for route in routes.fastest(gaps, running_time, restart, max_pieces) {
    pieces = lay_out(route, running_time, restart) else panic("a route has room for its run")
    finish = pieces[pieces.size - 1].end
    if pieces.size < 2 or (soonest is some(earlier) and earlier <= finish) { continue }
    soonest = finish
    divisions.push(pieces)
  }

  divisions
}

// Runs in each gap in turn, until the work is done. Returns none if the gaps run out first.
fn lay_out(route: [Slot], running_time: RunningTime, restart: RestartTime) -> List<Slot>? {
  claim if result is some(pieces) {
    1 <= pieces.size <= route.size and is_division(pieces, running_time, restart)
  }

  claim if result is some(pieces) { are_placed_in(pieces, route) }

  var pieces = List<Slot>(), left: Int = running_time, paused_at: Minute = 0
  for at, gap in route {
    invariant left > 0 and pieces.size <= at and is_division(pieces, running_time - left, restart)
    invariant are_placed_in(pieces, route) and every piece in pieces { piece.end <= paused_at }

    start = max(gap.start, paused_at)
    work = min(left, gap.end - start - restart)
    if work <= 0 { continue }
    paused_at = start + restart + work
    pieces.push(Slot { machine: gap.machine, start, end: paused_at })
    left -= work
    if left == 0 { return pieces }
  }

  none
}

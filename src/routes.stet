// Chooses which gaps a divided run should use. A route is those gaps, in order.
//
// Starting a piece a minute earlier gains a minute of work, and costs the pieces before it at most
// a minute. So it's enough to consider pieces that start as their gap opens. Round n then finds the
// most work that n pieces can do before each gap opens, from the results of round n - 1.
import ./plan { Slot }
import ./units { RestartTime, RunningTime }

// The minutes of work that can be done before a gap opens, and the last gap that this uses.
data Progress { work: Int = 0, last_gap: Size? = none }

// The route that finishes soonest with at most one piece, then with at most two, and so on. A limit
// that's too low to finish at all has no route, and the list ends once more pieces can't help.
pub fn fastest(
  gaps: [Slot],
  running_time: RunningTime,
  restart: RestartTime,
  max_pieces: Size,
) -> List<List<Slot>> {
  claim every route in result { route.size <= max_pieces and are_among(route, gaps) }

  usable = outermost(gaps.filter(gap => gap.length() > restart))
  var found = List<List<Slot>>(), rounds = List<List<Progress>>()
  for done in 0..max_pieces {
    invariant rounds.size == done
      and every route in found { route.size <= done and are_among(route, usable) }

    var round = List.filled(usable.size, Progress {})
    if rounds.last() is some(previous) {
      round = with_another_piece(usable[..previous.size], previous, restart)
      if round == previous { break }
    }

    final_gap = first_to_finish(usable, round, running_time + restart)

    // More pieces can only finish sooner, so later rounds needn't look past this gap.
    if final_gap is some(at) { round.truncate(at + 1) }
    rounds.push(round)
    if final_gap is some(at) { found.push(route_to(at, usable, rounds)) }
  }

  found
}

spec fn are_among(chosen: [Slot], gaps: [Slot]) -> Bool {
  every gap in chosen { gaps.has(gap) }
}

// Drops each gap whose time lies within another's. The rest are in order of both start and end.
fn outermost(take gaps: List<Slot>) -> List<Slot> {
  claim are_among(result, old gaps)

  gaps.sort_by(gap => (gap.start, -gap.end))
  var kept = List<Slot>()
  for gap in take gaps {
    if kept.last() is some(latest) and gap.end <= latest.end { continue }
    kept.push(gap)
  }

  kept
}

fn with_another_piece(gaps: [Slot], previous: [Progress], restart: RestartTime) -> List<Progress> {
  var round = List<Progress>(), best = Progress {}, source: Size = 0
  for gap in gaps {
    // Try a piece in each gap that has closed since the last one opened, and in the first that's
    // still open. A gap that opened after that one can't do better.
    loop {
      paused_at = min(gaps[source].end, gap.start)
      work = previous[source].work + paused_at - gaps[source].start - restart
      if work > best.work { best = Progress { work, last_gap: source } }
      if gaps[source].end > gap.start { break }
      source += 1
    }

    round.push(best)
  }

  round
}

// The first gap that's long enough for what's left of `needed` minutes.
fn first_to_finish(gaps: [Slot], round: [Progress], needed: Int) -> Size? {
  for at, progress in round {
    if progress.work + gaps[at].length() >= needed { return at }
  }

  none
}

fn route_to(final_gap: Size, gaps: [Slot], rounds: [List<Progress>]) -> List<Slot> {
  claim result.size <= rounds.size and are_among(result, gaps)

  var route = List<Slot>(), at = final_gap
  for round in reverse rounds {
    route.push(gaps[at])
    at = round[at].last_gap else break
  }

  route.reverse()
  route
}

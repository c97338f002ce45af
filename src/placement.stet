// Fits a run into gaps.
import ./plan { Slot }
import ./units { RunningTime }

// The earliest place for a run in one piece. In a tie, the gap that's listed first wins.
pub fn whole(gaps: [Slot], running_time: RunningTime) -> Slot? {
  claim if result is some(piece) {
    piece.end - piece.start == running_time and any gap in gaps { gap.contains(piece) }
  }

  claim every gap in gaps {
    if gap.length() >= running_time { result is some(piece) and piece.start <= gap.start }
  }

  long_enough = gaps.filter(gap => gap.length() >= running_time)
  first = try long_enough.min_by(gap => gap.start)
  Slot { ..first, end: first.start + running_time }
}

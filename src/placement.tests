import sim

fn slot(machine: Str, start: Minute, end: Minute) -> Slot { Slot { machine, start, end } }

test "each piece gets its restart time, including the first" {
  gaps = [slot("oak", 0, 30), slot("oak", 100, 999)]
  expect divided(gaps, 60, 5, 16) == [[slot("oak", 0, 30), slot("oak", 100, 140)]]
}

test "a run isn't divided unless that finishes it sooner" {
  expect divided([slot("oak", 0, 10), slot("oak", 100, 999)], 60, 5, 16).is_empty()
  expect divided([slot("oak", 0, 11), slot("oak", 100, 999)], 60, 5, 16).size == 1
  expect divided([slot("oak", 0, 60), slot("oak", 61, 999)], 60, 5, 16).is_empty()
  expect divided([], 60, 5, 16).is_empty()
}

test "a run moves to another machine, but is never on two at once" {
  gaps = [slot("elm", 20, 70), slot("oak", 0, 40)]
  expect divided(gaps, 60, 5, 16) == [[slot("oak", 0, 40), slot("elm", 40, 70)]]
}

test "with few pieces allowed, an early gap is passed over for a longer one" {
  (short, long) = (slot("oak", 0, 10), slot("oak", 20, 60))
  expect divided([short, long, slot("oak", 100, 999)], 60, 1, 3)
    == [[long, slot("oak", 100, 122)], [short, long, slot("oak", 100, 113)]]
}

const horizon = 60

// The soonest finish with at most `count` pieces, found by trying every start and end of each.
fn soonest_finish(gaps: [Slot], running_time: Int, restart: Int, count: Int) -> Int? {
  var work_by = List.filled(horizon + 1, 0)
  for _ in 0..count {
    before = copy work_by
    for end in 1..=horizon {
      work_by[end] = max(work_by[end], work_by[end - 1])
      for gap in gaps {
        if end > gap.end { continue }
        for start in gap.start..end {
          work_by[end] = max(work_by[end], before[start] + end - start - restart)
        }
      }
    }
  }

  var finishes =
    gaps.filter(gap => gap.end - gap.start >= running_time).map(gap => gap.start + running_time)
  if work_by.find_where(work => work >= running_time) is some(minute) { finishes.push(minute) }
  finishes.min()
}

test "the divisions are in the gaps, and as soon as a search of every minute finds" (count: u8) {
  for _ in 0..10 {
    gaps = List.filled_by(count % 14, i => {
      start = Sim.below(horizon - 12)
      slot("machine-{i}", start, start + 1 + Sim.below(12))
    })

    (running_time, restart, max_pieces) = (1 + Sim.below(25), Sim.below(4), 1 + Sim.below(6))

    var expected = List<(Int, Minute)>()
    for limit in 2..=max_pieces {
      finish = soonest_finish(gaps, running_time, restart, limit) else continue
      if soonest_finish(gaps, running_time, restart, limit - 1) != finish {
        expected.push((limit, finish))
      }
    }

    divisions = divided(gaps, running_time, restart, max_pieces)
    expect divisions.map(pieces => (pieces.size, pieces[pieces.size - 1].end)) == expected
    for pieces in divisions {
      for i, piece in pieces {
        expect i == 0 or pieces[i - 1].end <= piece.start
        expect gaps.any(
          gap => gap.machine == piece.machine and gap.start <= piece.start and piece.end <= gap.end
        )
      }
    }
  }
}

test "a shorter run is pointed to the longest gap that's earlier" {
  gaps = [slot("oak", 0, 30), slot("elm", 40, 65), slot("oak", 100, 200), slot("elm", 100, 150)]
  expect longest_earlier_gap(gaps, 60, 5) == slot("oak", 5, 30)
  expect longest_earlier_gap(gaps, 60, 6) == slot("elm", 40, 65)
  expect longest_earlier_gap(gaps, 30, 5) is none
  expect longest_earlier_gap(gaps, 101, 5) == slot("oak", 100, 200)
}

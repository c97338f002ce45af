import sim
import ./samples { any_demand, any_plan, is_free, lab, oak, plan_on, spare }

fn gaps_on_oak(plans: [Plan], demand: Demand) -> List<(Int, Int)> {
  Timeline(oak, plans).gaps(demand, 0, 100).map(gap => (gap.start, gap.end))
}

test "a smaller job finds longer gaps" {
  plans = [plan_on("oak", 4, 30, 60), plan_on("oak", 2, 10, 40), plan_on("elm", 4, 0, 100)]
  expect gaps_on_oak(plans, Demand { processors: 2, memory: 1024 }) == [(0, 100)]
  expect gaps_on_oak(plans, Demand { processors: 4, memory: 1024 }) == [(0, 30), (40, 100)]
  expect gaps_on_oak(plans, Demand { processors: 8, memory: 1024 }) == [(0, 10), (60, 100)]
  expect gaps_on_oak(plans, Demand { processors: 9, memory: 1024 }).is_empty()
  expect gaps_on_oak(plans, Demand { processors: 1, memory: 2049 }) == [(0, 30), (40, 100)]
}

test "a booking that starts as another ends doesn't split a gap" {
  plans = [plan_on("oak", 4, 30, 60), plan_on("oak", 4, 0, 30)]
  expect gaps_on_oak(plans, Demand { processors: 4, memory: 1024 }) == [(0, 100)]
}

test "the gaps are all the free minutes, and no two of them touch" (count: u8) {
  plans = List.filled_by(count % 16, _ => any_plan())
  (demand, from, until) = (any_demand(), Sim.below(30), Sim.below(70))
  gaps = Timeline(oak, plans).gaps(demand, from, until)
  for minute in 0..80 {
    expect gaps.any(gap => gap.start <= minute < gap.end)
      == (from <= minute < until and is_free(oak, plans, demand, minute))
  }

  for i in 1..gaps.size { expect gaps[i - 1].end < gaps[i].start }
}

test "a missing machine matters until its last piece ends" {
  expect overbooked_machine(lab, [plan_on("yew", 1, 0, 10)], 9) == "yew"
  expect overbooked_machine(lab, [plan_on("yew", 1, 0, 10)], 10) is none
}

test "a machine is overfilled exactly when some minute to come is" (count: u8) {
  (plans, now) = (List.filled_by(count % 16, _ => any_plan()), Sim.below(40))
  is_over = any minute in now..80 {
    spare(oak, plans, minute).0 < 0 or spare(oak, plans, minute).1 < 0
  }

  expect Timeline(oak, plans).is_overfilled(now) == is_over
}

test "machines come in order of their processors, and then of their memory" {
  expect of_each_machine(lab, []).map(timeline => timeline.machine.name) == ["ash", "elm", "oak"]
}

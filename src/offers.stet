// Works out what to offer for a job, given what's already booked.
import ./cluster { Cluster }
import ./job { Job, JobSize }
import ./placement
import ./plan { Plan, Slot }
import ./timeline
import ./units { Minute, Processors }

// An earlier gap that one size of the job would fit, if the caller shortened its run.
pub data Opening { processors: Processors, gap: Slot }

// The offers for one job, soonest finish first.
pub type Quote { pub readonly offers: List<Plan>, pub readonly openings: List<Opening> }
  // No offer is shown if another finishes sooner while using fewer processor hours.
  claim every offer in @offers {
    every other in @offers {
      other.finish() >= offer.finish() or other.processor_minutes() >= offer.processor_minutes()
    }
  }

// No offer starts before `from`. Openings start `thinking_minutes` later still, so that they
// haven't shrunk by the time the caller asks for one.
pub fn quote(
  cluster: Cluster,
  booked: [Plan],
  job: Job,
  from: Minute,
  thinking_minutes: Size = 0,
) -> Quote {
  claim every offer in result.offers { job.is_done_by(offer) }

  timelines = timeline.of_each_machine(cluster, booked)
  var candidates = List<Plan>(), openings = List<Opening>()
  for size in job.sizes {
    invariant every plan in candidates { job.is_done_by(plan) }

    gaps =
      timelines.flat_map(each => each.gaps(job.demand_at(size), max(from, job.after), job.deadline))
    candidates.append(plans_at(job, size, gaps))
    if placement.longest_earlier_gap(gaps, size.running_time, from + thinking_minutes)
        is some(gap) {
      openings.push(Opening { processors: size.processors, gap })
    }
  }

  candidates.sort_by(plan => (plan.finish(), plan.processor_minutes()))
  Quote { offers: unbeaten(candidates), openings }
}

fn plans_at(job: Job, size: JobSize, gaps: [Slot]) -> List<Plan> {
  claim if job.sizes.has(size) {
    every plan in result { job.is_done_by(plan) }
  }

  demand = job.demand_at(size)
  var plans = List<Plan>()
  if job.restart is some(restart) {
    divisions = placement.divided(gaps, size.running_time, restart, job.max_pieces)
    for pieces in divisions { plans.push(Plan { demand, pieces }) }
  }

  if placement.whole(gaps, size.running_time) is some(piece) {
    plans.push(Plan { demand, pieces: [piece] })
  }

  plans
}

fn unbeaten(plans: [Plan]) -> List<Plan> {
  plans.filter(plan => not plans.any(other => beats(other, plan)))
}

fn beats(plan: Plan, other: Plan) -> Bool {
  plan.finish() < other.finish() and plan.processor_minutes() < other.processor_minutes()
}

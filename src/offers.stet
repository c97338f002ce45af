// Works out what to offer for a job, given what's already booked.
import ./cluster { Cluster }
import ./job { Job, JobSize }
import ./placement
import ./plan { Demand, Plan, Slot }
import ./timeline { Timeline }
import ./units { Minute, Processors }

// An earlier gap that one size of the job would fit, if the caller shortened its run.
pub data Opening { processors: Processors, gap: Slot }

// The offers for one job, soonest finish first.
pub type Quote { pub readonly offers: List<Plan>, pub readonly openings: List<Opening> }
  // No offer is shown if another finishes sooner while using fewer processor hours.
  claim every offer in @offers {
    every other in @offers {
      other.finish() >= offer.finish() or other.processor_minutes() >= offer.processor_minutes()
    }
  }

// No offer starts before `from`. Openings start `thinking_minutes` later still, so that they
// haven't shrunk by the time the caller asks for one.
pub fn quote(
  cluster: Cluster,
  booked: [Plan],
  job: Job,
  from: Minute,
  thinking_minutes: Size = 0,
) -> Quote {
  claim every offer in result.offers { job.is_done_by(offer) }

  // Every offer and every opening is in room that's free, at times that the caller can use.
  claim every offer in result.offers {
    every piece in offer.pieces {
      is_usable(cluster, booked, job, from, offer.demand.processors, piece)
    }
  }

  claim every opening in result.openings {
    is_usable(cluster, booked, job, from + thinking_minutes, opening.processors, opening.gap)
  }

  // Wherever a size could run whole, there's an offer that's no later and no dearer.
  claim every size in job.sizes {
    matches_whole_runs(size, cluster, booked, job, from, result.offers)
  }

  timelines = timeline.of_each_machine(cluster, booked)
  var candidates = List<Plan>(), openings = List<Opening>()
  for at, size in job.sizes {
    invariant every done in job.sizes[..at] {
      matches_whole_runs(done, cluster, booked, job, from, candidates)
    }

    invariant every plan in candidates { job.is_done_by(plan) }
    invariant every plan in candidates {
      every piece in plan.pieces {
        is_usable(cluster, booked, job, from, plan.demand.processors, piece)
      }
    }

    invariant every opening in openings {
      is_usable(cluster, booked, job, from + thinking_minutes, opening.processors, opening.gap)
    }

    gaps = gaps_at(job, size, timelines, from)
    prove every slot: Slot {
      slot.is_within(gaps) == is_usable(cluster, booked, job, from, size.processors, slot)
    }

    candidates.append(plans_at(job, size, gaps))
    if placement.longest_earlier_gap(gaps, size.running_time, from + thinking_minutes)
        is some(gap) {
      openings.push(Opening { processors: size.processors, gap })
    }
  }

  candidates.sort_by(plan => (plan.finish(), plan.processor_minutes()))
  Quote { offers: unbeaten(candidates), openings }
}

// Whether the job could run in this slot, on this many processors.
spec fn is_usable(
  cluster: Cluster,
  booked: [Plan],
  job: Job,
  from: Int,
  processors: Processors,
  slot: Slot,
) -> Bool {
  job.allows(slot, from)
    and timeline.is_free_slot(cluster, booked, slot, Demand { processors, memory: job.memory })
}

// Whether each way to run this size in one piece is matched or bettered by one of the plans.
spec fn matches_whole_runs(
  size: JobSize,
  cluster: Cluster,
  booked: [Plan],
  job: Job,
  from: Int,
  plans: [Plan],
) -> Bool {
  every slot: Slot {
    if slot.end - slot.start == size.running_time
        and is_usable(cluster, booked, job, from, size.processors, slot) {
      has_as_good(plans, slot.end, size.processors * size.running_time)
    }
  }
}

spec fn has_as_good(plans: [Plan], finish: Int, processor_minutes: Int) -> Bool {
  any plan in plans {
    plan.finish() <= finish and plan.processor_minutes() <= processor_minutes
  }
}

fn gaps_at(job: Job, size: JobSize, timelines: [Timeline], from: Minute) -> List<Slot> {
  claim every slot: Slot {
    slot.is_within(result)
      == (job.allows(slot, from)
        and any each in timelines { each.is_gap(slot, job.demand_at(size)) })
  }

  timelines.flat_map(each => each.gaps(job.demand_at(size), max(from, job.after), job.deadline))
}

fn plans_at(job: Job, size: JobSize, gaps: [Slot]) -> List<Plan> {
  claim if job.sizes.has(size) {
    every plan in result { job.is_done_by(plan) }
  }

  claim every plan in result {
    plan.demand == job.demand_at(size) and placement.are_placed_in(plan.pieces, gaps)
  }

  claim every gap in gaps {
    if gap.end - gap.start >= size.running_time {
      has_as_good(result, gap.start + size.running_time, size.processors * size.running_time)
    }
  }

  demand = job.demand_at(size)
  var plans = List<Plan>()
  if job.restart is some(restart) {
    divisions = placement.divided(gaps, size.running_time, restart, job.max_pieces)
    for pieces in divisions { plans.push(Plan { demand, pieces }) }
  }

  if placement.whole(gaps, size.running_time) is some(piece) {
    plans.push(Plan { demand, pieces: [piece] })
  }

  plans
}

fn unbeaten(plans: [Plan]) -> List<Plan> {
  claim every plan in result {
    plans.has(plan) and every other in plans { not beats(other, plan) }
  }

  claim every plan in plans { has_as_good(result, plan.finish(), plan.processor_minutes()) }

  kept = plans.filter(plan => not plans.any(other => beats(other, plan)))
  prove every plan in plans { has_as_good(kept, plan.finish(), plan.processor_minutes()) } by {
    winner_is_kept(plans, kept, plan)
  }

  kept
}

// Each plan in a chain of those that beat one another finishes sooner, so the chain has an end.
proof fn winner_is_kept(plans: [Plan], kept: [Plan], plan: Plan) {
  require plans.has(plan)
  require every each in plans {
    kept.has(each) or any other in plans { beats(other, each) }
  }

  claim has_as_good(kept, plan.finish(), plan.processor_minutes())
  decreases plan.finish()

  if plans.first_where(other => beats(other, plan)) is some(better) {
    winner_is_kept(plans, kept, better)
  }
}

fn beats(plan: Plan, other: Plan) -> Bool {
  plan.finish() < other.finish() and plan.processor_minutes() < other.processor_minutes()
}

// What a caller asks for.
import ./plan { Demand, Plan }
import ./units { Megabytes, Processors, RunningTime }

pub const max_sizes = 16

// How long the whole job takes on this many processors.
pub data JobSize { processors: Processors, running_time: RunningTime }

pub data Job { memory: Megabytes, sizes: List<JobSize> }

pub fn Job.demand_at(self, size: JobSize) -> Demand {
  Demand { processors: size.processors, memory: @memory }
}

// Whether the plan does the whole job, at one of its sizes.
pub spec fn Job.is_done_by(self, plan: Plan) -> Bool {
  plan.demand.memory == @memory and any size in @sizes {
    plan.demand.processors == size.processors
      and plan.pieces.sum(piece => piece.end - piece.start) == size.running_time
  }
}

// What a caller asks for.
import ./plan { Demand, Plan }
import ./refusal { Refusal }
import ./units { Megabytes, Processors, RunningTime }

pub const max_sizes = 16

// How long the whole job takes on this many processors.
pub data JobSize { processors: Processors, running_time: RunningTime }

pub data Job { memory: Megabytes, sizes: List<JobSize> }

// One thing that a caller says about a job.
pub type Term = memory(Megabytes) | sizes(List<JobSize>)

pub fn Job.from_terms(terms: [Term]) -> Job {
  some(:memory(memory)) = terms.first_where(term => term is :memory(_)) else fail Refusal.incomplete
  job = Job { memory, sizes: [] }.refined(terms)
  if job.sizes.is_empty() { fail Refusal.incomplete }
  job
}

// The same job, with these terms in place of those that it had.
pub fn Job.refined(self, terms: [Term]) -> Job {
  var job = self
  for term in terms {
    match term {
      :memory(memory) => job.memory = memory
      :sizes(sizes) => job.sizes = sizes
    }
  }

  job
}

pub fn Job.demand_at(self, size: JobSize) -> Demand {
  Demand { processors: size.processors, memory: @memory }
}

// Whether the plan does the whole job, at one of its sizes.
pub spec fn Job.is_done_by(self, plan: Plan) -> Bool {
  plan.demand.memory == @memory and any size in @sizes {
    plan.demand.processors == size.processors
      and plan.pieces.sum(piece => piece.end - piece.start) == size.running_time
  }
}

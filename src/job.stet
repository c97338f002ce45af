// What a caller asks for.
import ./plan { Demand, Plan, Slot }
import ./refusal { Refusal }
import ./units { last_minute, Megabytes, Minute, Processors, RestartTime, RunningTime }

pub const max_sizes = 16
const piece_limit = 16

pub type PieceCount = Int where 1 <= it <= piece_limit

// How long the whole job takes on this many processors.
pub data JobSize { processors: Processors, running_time: RunningTime }

pub data Job {
  memory: Megabytes,
  sizes: List<JobSize>,
  restart: RestartTime? = none,  // This is none if the job can't pause.
  max_pieces: PieceCount = piece_limit,
  after: Minute = 0,               // It mustn't start before this,
  deadline: Minute = last_minute,  // or finish after this.
}

// One thing that a caller says about a job.
pub type Term =
  | memory(Megabytes)
  | sizes(List<JobSize>)
  | restart(RestartTime?)
  | pieces(PieceCount)
  | after(Minute)
  | deadline(Minute)

pub fn Job.from_terms(terms: [Term]) -> Job {
  some(:memory(memory)) = terms.first_where(term => term is :memory(_)) else fail Refusal.incomplete
  job = Job { memory, sizes: [] }.refined(terms)
  if job.sizes.is_empty() { fail Refusal.incomplete }
  job
}

// The same job, with these terms in place of those that it had.
pub fn Job.refined(self, terms: [Term]) -> Job {
  var job = self
  for term in terms {
    match term {
      :memory(memory) => job.memory = memory
      :sizes(sizes) => job.sizes = sizes
      :restart(restart) => job.restart = restart
      :pieces(count) => job.max_pieces = count
      :after(minute) => job.after = minute
      :deadline(minute) => job.deadline = minute
    }
  }

  job
}

// The same job at just the size that's booked, which takes this much longer.
pub fn Job.extended(self, processors: Processors, extra: RunningTime) -> Job {
  claim result.extends(self, processors, extra)

  booked = @sizes.first_where(size => size.processors == processors)
    else panic("a booking has one of its job's sizes")
  Job { ..self, sizes: [JobSize { processors, running_time: booked.running_time + extra }] }
}

// Whether it has only the other job's size on these processors, with `extra` minutes added, and
// nothing else differs.
pub fn Job.extends(self, shorter: Job, processors: Processors, extra: Int) -> Bool {
  [only] = @sizes else return false
  self == Job { ..shorter, sizes: @sizes }
    and only.processors == processors
    and shorter.sizes.any(size => {
      size.processors == processors and only.running_time - size.running_time == extra
    })
}

pub fn Job.demand_at(self, size: JobSize) -> Demand {
  Demand { processors: size.processors, memory: @memory }
}

// Whether the slot keeps to the caller's times, and doesn't start before `from`.
pub spec fn Job.allows(self, slot: Slot, from: Int) -> Bool {
  from <= slot.start and @after <= slot.start and slot.end <= @deadline
}

// Whether the plan does the whole job, at one of its sizes.
pub spec fn Job.is_done_by(self, plan: Plan) -> Bool {
  plan.demand.memory == @memory and any size in @sizes {
    plan.demand.processors == size.processors and @has_time_in(plan.pieces, size.running_time)
  }
}

// An extended booking still has all the time that its terms ask for, restarts included.
pub proof fn extension_keeps_job_done(job: Job, plan: Plan, longer_job: Job, longer: Plan) {
  require job.is_done_by(plan) and longer.extends(plan)
  require longer_job.extends(job, plan.demand.processors, longer.finish() - plan.finish())
  require every size in job.sizes {
    every other in job.sizes { size.processors != other.processors or size == other }
  }

  claim longer_job.is_done_by(longer)
}

// A job is divided only if it can pause, and is then allowed its restart time for each piece.
spec fn Job.has_time_in(self, pieces: [Slot], running_time: Int) -> Bool {
  total = pieces.sum(piece => piece.end - piece.start)
  if pieces.size == 1 { return total == running_time }
  restart = @restart else return false
  pieces.size <= @max_pieces
    and total == running_time + pieces.size * restart
    and every piece in pieces { piece.end - piece.start > restart }
}

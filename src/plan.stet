// Where and when a job runs. An offer proposes a plan, and a booking promises one.
import ./units { last_minute, Megabytes, Minute, Processors, RunningTime }

// The time on one machine from `start` up to, but not including, `end`.
pub data Slot { machine: Text, start: Minute, end: Minute } where start < end

pub fn Slot.length(self) -> Int { @end - @start }

pub spec fn Slot.covers(self, machine: Str, minute: Int) -> Bool {
  @machine == machine and @start <= minute < @end
}

pub spec fn Slot.contains(self, other: Slot) -> Bool {
  @machine == other.machine and @start <= other.start and other.end <= @end
}

pub spec fn Slot.is_within(self, gaps: [Slot]) -> Bool {
  any gap in gaps { gap.contains(self) }
}

pub type Resource = processors | memory

// What a job occupies while it runs.
pub data Demand { processors: Processors, memory: Megabytes }

pub spec fn Demand.amount(self, resource: Resource) -> Int {
  match resource {
    :processors => @processors
    :memory => @memory
  }
}

pub data Plan { demand: Demand, pieces: List<Slot> }
  where pieces.size > 0 and every i in 1..pieces.size { pieces[i - 1].end <= pieces[i].start }

pub fn Plan.start(self) -> Minute {
  claim every piece in @pieces { result <= piece.start }
  claim any piece in @pieces { result == piece.start }

  @pieces[0].start
}

pub fn Plan.finish(self) -> Minute {
  claim every piece in @pieces { piece.end <= result }
  claim any piece in @pieces { piece.end == result }

  @pieces[@pieces.size - 1].end
}

pub fn Plan.has_ended(self, now: Minute) -> Bool {
  claim result == every piece in @pieces { piece.end <= now }

  @finish() <= now
}

// The same plan, ending this much later. It's none if that would be after the year 9999.
pub fn Plan.extended(self, extra: RunningTime) -> Plan? {
  claim match result {
    some(longer) => longer.extends(self) and longer.finish() == @finish() + extra
    none => @finish() + extra > last_minute
  }

  end = try Minute.of(@finish() + extra)
  last = @pieces.size - 1
  var pieces = @pieces
  pieces[last] = Slot { ..pieces[last], end }
  Plan { ..self, pieces }
}

// Whether its last piece ends later than the other plan's, and nothing else differs.
pub fn Plan.extends(self, shorter: Plan) -> Bool {
  // The promised start doesn't move, no promised time is lost, and none is gained before the end.
  claim if result {
    @start() == shorter.start()
      and (every piece in shorter.pieces { piece.is_within(@pieces) })
      and every piece in @pieces {
        every minute in piece.start..min(piece.end, shorter.finish()) {
          any promised in shorter.pieces { promised.covers(piece.machine, minute) }
        }
      }
  }

  last = @pieces.size - 1
  @demand == shorter.demand
    and @pieces.size == shorter.pieces.size
    and @pieces[..last] == shorter.pieces[..last]
    and @pieces[last].machine == shorter.pieces[last].machine
    and @pieces[last].start == shorter.pieces[last].start
    and @finish() > shorter.finish()
}

pub fn Plan.processor_minutes(self) -> Int {
  claim result == @demand.processors * @pieces.sum(piece => piece.end - piece.start)
  claim never panics

  proof lengths_fit_before_end(@pieces, @pieces.size)
  @demand.processors * @pieces.sum(piece => piece.length())
}

proof fn lengths_fit_before_end(pieces: [Slot], count: Int) {
  require 0 < count <= pieces.size
  require every i in 1..pieces.size { pieces[i - 1].end <= pieces[i].start }
  claim pieces[..count].sum(piece => piece.end - piece.start) <= pieces[count - 1].end
}

// How much of a machine's resource this plan occupies in one minute.
pub spec fn Plan.load(self, machine: Str, resource: Resource, minute: Int) -> Int {
  claim result >= 0

  @pieces.sum(piece => if piece.covers(machine, minute) { @demand.amount(resource) } else { 0 })
}

pub spec fn total_load(plans: [Plan], machine: Str, resource: Resource, minute: Int) -> Int {
  plans.sum(plan => plan.load(machine, resource, minute))
}

// A plan's pieces don't overlap, so it occupies its demand once or not at all.
pub proof fn occupies_once(plan: Plan, machine: Str, resource: Resource, minute: Int) {
  claim plan.load(machine, resource, minute)
    == if plan.pieces.any(piece => piece.covers(machine, minute)) {
      plan.demand.amount(resource)
    } else {
      0
    }
}

pub proof fn all_end_in_time(plans: [Plan], machine: Str, resource: Resource) {
  claim total_load(plans, machine, resource, last_minute) == 0
}

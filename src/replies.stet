// The text of the server's replies. Each ends with one line that begins with OK or ERR.
import ./cluster { Cluster }
import ./job { Job }
import ./negotiation { Negotiation }
import ./notation { duration_text, hours_text, memory_text, time_text }
import ./offers { Opening }
import ./plan { Demand, Plan, Slot }
import ./refusal { Refusal }
import ./state { BookingId }
import ./units { last_minute }

pub fn refused(refusal: Refusal) -> Text { "ERR {refusal.name} {refusal.advice}\n" }

pub fn offers(negotiation: Negotiation) -> Text {
  var lines = ""
  for i, plan in negotiation.offers {
    lines += plan_lines("OFFER {negotiation.first_number + i}", plan)
  }

  lines
}

// What comes before the offers for moving a booking.
pub fn moving(id: BookingId, current: Plan, job: Job) -> Text {
  plan_lines("CURRENT {id}", current) + terms(job)
}

// All six terms, as JOB would take them.
fn terms(job: Job) -> Text {
  sizes = job.sizes.map(size => "{size.processors}:{duration_text(size.running_time)}").join(",")
  restart = job.restart.map(duration_text) else "never"
  after = if job.after == 0 { "any" } else { time_text(job.after) }
  deadline = if job.deadline == last_minute { "any" } else { time_text(job.deadline) }
  "TERMS memory={memory_text(job.memory)} sizes={sizes} restart={restart}"
    + " pieces={job.max_pieces} after={after} by={deadline}\n"
}

pub fn openings(found: [Opening]) -> Text {
  var lines = ""
  for Opening { processors, gap } in found {
    lines += "GAP processors={processors} length={duration_text(gap.length())} {slot_text(gap)}\n"
  }

  lines
}

// Names the sizes that no amount of waiting would find room for.
pub fn oversized(cluster: Cluster, job: Job) -> Text {
  demands = job.sizes.map(size => job.demand_at(size))
  too_big = demands.filter(demand => not cluster.machines.any(machine => machine.can_hold(demand)))
  too_big.map(demand => "TOO-BIG {demand_text(demand)}\n").join("")
}

pub fn booked(id: BookingId, plan: Plan, replaces: BookingId?) -> Text {
  ending = replaces.map(old_id => " replaces={old_id}") else ""
  plan_lines("BOOKING {id}", plan) + "OK booking={id}{ending}\n"
}

pub fn extended(id: BookingId, plan: Plan) -> Text {
  plan_lines("BOOKING {id}", plan) + "OK extended={id}\n"
}

pub fn bookings(owned: [(BookingId, Plan)]) -> Text {
  listing = owned.map(((id, plan)) => plan_lines("BOOKING {id}", plan)).join("")
  "{listing}OK bookings={owned.size}\n"
}

pub fn sooner(found: [(BookingId, Plan)], checked: Int) -> Text {
  listing = found.map(((id, offer)) => first_line("SOONER {id}", offer)).join("")
  "{listing}OK sooner={found.size} checked={checked}\n"
}

fn plan_lines(heading: Str, plan: Plan) -> Text {
  var lines = first_line(heading, plan)
  for piece in plan.pieces { lines += "  PIECE {slot_text(piece)}\n" }

  lines
}

fn first_line(heading: Str, plan: Plan) -> Text {
  "{heading} finish={time_text(plan.finish())} {demand_text(plan.demand)}"
    + " processor-hours={hours_text(plan.processor_minutes())}\n"
}

fn demand_text(demand: Demand) -> Text {
  "processors={demand.processors} memory={memory_text(demand.memory)}"
}

fn slot_text(slot: Slot) -> Text {
  "machine={slot.machine} start={time_text(slot.start)} end={time_text(slot.end)}"
}

// The text of the server's replies. Each ends with one line that begins with OK or ERR.
import ./notation { hours_text, memory_text, time_text }
import ./plan { Plan }
import ./refusal { Refusal }
import ./state { BookingId }

pub fn refused(refusal: Refusal) -> Text { "ERR {refusal.name} {refusal.advice}\n" }

pub fn bookings(owned: [(BookingId, Plan)]) -> Text {
  listing = owned.map(((id, plan)) => plan_lines("BOOKING {id}", plan)).join("")
  "{listing}OK bookings={owned.size}\n"
}

fn plan_lines(heading: Str, plan: Plan) -> Text {
  var lines = "{heading} finish={time_text(plan.finish())} processors={plan.demand.processors}"
  lines += " memory={memory_text(plan.demand.memory)}"
  lines += " processor-hours={hours_text(plan.processor_minutes())}\n"
  for piece in plan.pieces {
    lines += "  PIECE machine={piece.machine}"
    lines += " start={time_text(piece.start)} end={time_text(piece.end)}\n"
  }

  lines
}

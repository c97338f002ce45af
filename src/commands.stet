// Carries out a caller's requests, against the clock and the saved bookings.
import cores
import ./cluster { Cluster }
import ./job { Job }
import ./negotiation { Negotiation }
import ./offers
import ./protocol { Request }
import ./refusal { Refusal }
import ./replies
import ./state { database }
import ./units { clock_minute }

// What the operator set when starting the server.
pub data Lab { cluster: Cluster }

// Returns the reply.
pub fn run(lab: Lab, caller: Str, edit negotiation: Negotiation, request: Request) -> Text {
  match request {
    :job(job) => make_offers(lab, edit negotiation, job)
    :bookings => replies.bookings(database.state().bookings_of(caller, clock_minute(Clock.now())))
  }
}

fn make_offers(lab: Lab, edit negotiation: Negotiation, job: Job) -> Text {
  from = clock_minute(Clock.now().round_up(1m))
  booked = database.state().plans()
  quote = cores.compute(() => offers.quote(lab.cluster, booked, job, from)) else fail Refusal.busy
  negotiation.propose(quote)
  replies.offers(negotiation)
    + replies.oversized(lab.cluster, job)
    + "OK offers={quote.offers.size}\n"
}

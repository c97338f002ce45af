// Carries out a caller's requests, against the clock and the saved bookings.
import cores
import server/auth { VerifiedUser }
import server/rules
import ./cluster { Cluster }
import ./job { Job }
import ./negotiation { Negotiation }
import ./offers
import ./protocol { Request }
import ./refusal { Refusal }
import ./replies
import ./state { BookingId, database }
import ./units { clock_minute, Minute }

// What the operator set when starting the server.
pub data Lab { cluster: Cluster, lapse: Duration }

// An offer that's made at `now` may be accepted just before it lapses, so it can't start sooner.
fn Lab.earliest_start(self, now: Moment) -> Minute { clock_minute((now + @lapse).round_up(1m)) }

// Returns the reply.
pub fn run(
  lab: Lab,
  caller: VerifiedUser,
  edit negotiation: Negotiation,
  request: Request,
) -> Text {
  match request {
    :job(job) => bargain(lab, edit negotiation, job)
    :refine(terms) => {
      job = negotiation.job else fail Refusal.job
      bargain(lab, edit negotiation, job.refined(terms))
    }
    :accept(number) => accept(lab, caller, edit negotiation, number)
    :abandon => {
      negotiation.end()
      "OK abandoned\n"
    }
    :bookings =>
      replies.bookings(database.state().bookings_of(caller.user, clock_minute(Clock.now())))
    :cancel(id) => {
      database.change(
        rules.verified_user(caller),
        (state, tx) => state.cancel(tx.user_id, BookingId(id)),
      )
      "OK canceled\n"
    }
  }
}

fn bargain(lab: Lab, edit negotiation: Negotiation, job: Job) -> Text {
  listing = make_offers(lab, edit negotiation, job)
  "{listing}OK offers={negotiation.offers.size}\n"
}

// Starts a new round, and returns the lines that describe it.
fn make_offers(lab: Lab, edit negotiation: Negotiation, job: Job) -> Text {
  from = lab.earliest_start(Clock.now())
  thinking_minutes = lab.lapse.ms().ceil_div(60_000)
  booked = database.state().plans()
  quote = cores.compute(() => offers.quote(lab.cluster, booked, job, from, thinking_minutes))
    else fail Refusal.busy
  negotiation.propose(job, quote)
  replies.offers(negotiation)
    + replies.openings(quote.openings)
    + replies.oversized(lab.cluster, job)
}

fn accept(lab: Lab, caller: VerifiedUser, edit negotiation: Negotiation, number: Int) -> Text {
  plan = negotiation.offer(number)
  id = database.change(rules.verified_user(caller), (state, tx) => {
    now = clock_minute(tx.now)
    state.forget_ended(now)
    state.book(tx.user_id, plan, now)
  }) catch Refusal(refusal) {
    if refusal is not (:taken | :late) { fail refusal }

    // The caller never gets different times without agreeing to them, so they choose again.
    job = negotiation.job else panic("an open offer has a job")
    return make_offers(lab, edit negotiation, job) + replies.refused(refusal)
  }

  negotiation.end()
  replies.booked(id, plan)
}

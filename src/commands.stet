// Carries out a caller's requests, against the clock and the saved bookings.
import cores
import server/auth { VerifiedUser }
import server/rules
import server/saved_state
import ./cluster { Cluster }
import ./job { Job }
import ./negotiation { Negotiation }
import ./offers
import ./protocol { Request }
import ./refusal { Refusal }
import ./replies
import ./state { BookingId, database, State }
import ./units { clock_minute, Minute }

// What the operator set when starting the server.
pub data Lab { cluster: Cluster, lapse: Duration }

// An offer that's made at `now` may be accepted just before it lapses, so it can't start sooner.
fn Lab.earliest_start(self, now: Moment) -> Minute {
  claim now + @lapse <= Moment.from_seconds(result * 60) < now + @lapse + 1m

  clock_minute((now + @lapse).round_up(1m))
}

// Returns the reply.
pub fn run(
  lab: Lab,
  caller: VerifiedUser,
  edit negotiation: Negotiation,
  request: Request,
) -> Text {
  // Only ACCEPT books, and it books the offer that's open under its number, with its terms.
  claim before State.book(_, _, plan, job, _) {
    request is :accept(number)
      and (old negotiation).open_offer(number) == plan
      and (old negotiation).job == job
  }

  // Bookings that have ended get their chance to make way for it.
  claim before State.book(_, owner, _, _, now) { State.free_a_place(owner: owner, now: now) called }

  // Only CANCEL cancels, and it cancels the booking that it names.
  claim before State.cancel(_, _, id, _) { request is :cancel(named) and Int(id) == named }

  // Only ACCEPT and CANCEL make a change. They make just one, which is made for the caller.
  claim before saved_state.Database.change { request is :accept(_) | :cancel(_) }
  claim saved_state.Database.change.calls.size <= 1
  claim before rules.verified_user(who) { who.user == caller.user }
  claim never uses rules.no_caller

  // Only the caller's bookings are listed, as they stand now.
  claim before State.bookings_of(_, owner, minute) {
    owner == caller.user and any Clock.now returned now { minute == clock_minute(now) }
  }

  // Offers are for the job that the caller described, with any refinements.
  claim before make_offers(_, _, job) {
    match request {
      :job(described) => job == described
      :refine(terms) => (old negotiation).job is some(earlier) and earlier.refined(terms) == job
      else => (old negotiation).job == job
    }
  }

  // An open offer always gets as far as the store.
  claim if request is :accept(number) and (old negotiation).open_offer(number) is not none {
    saved_state.Database.change called
  }

  // A booking is confirmed only once it's saved, and as it was offered.
  claim if succeeds and request is :accept(number) {
    not saved_state.Database.change returned _ or any replies.booked(_, plan) returned reply {
      result == reply and (old negotiation).open_offer(number) == plan
    }
  }

  claim before replies.booked(id, plan) {
    saved_state.Database<State>.change<BookingId> returned id and State.book(plan: plan) returned _
  }

  // A number never comes to mean another offer.
  claim identical(negotiation, old negotiation) or negotiation.has_withdrawn(old negotiation)

  // Offers end when they're replaced or abandoned, or when one of them is booked.
  claim if succeeds and request is :job(_) | :refine(_) | :abandon | :accept(_) {
    negotiation.has_withdrawn(old negotiation)
  }

  claim if request is :accept(_) and saved_state.Database.change returned _ {
    negotiation.has_withdrawn(old negotiation) and negotiation.offers.is_empty()
  }

  // No offer is opened without being shown.
  claim identical(negotiation, old negotiation)
    or negotiation.offers.is_empty()
    or (succeeds and result.starts_with(replies.offers(negotiation)))

  match request {
    :job(job) => bargain(lab, edit negotiation, job)
    :refine(terms) => {
      job = negotiation.job else fail Refusal.job
      bargain(lab, edit negotiation, job.refined(terms))
    }
    :accept(number) => accept(lab, caller, edit negotiation, number)
    :abandon => {
      negotiation.end()
      "OK abandoned\n"
    }
    :bookings =>
      replies.bookings(database.state().bookings_of(caller.user, clock_minute(Clock.now())))
    :cancel(id) => {
      database.change(
        rules.verified_user(caller),
        (state, tx) => state.cancel(tx.user_id, BookingId(id), clock_minute(tx.now)),
      )
      "OK canceled\n"
    }
  }
}

fn bargain(lab: Lab, edit negotiation: Negotiation, job: Job) -> Text {
  listing = make_offers(lab, edit negotiation, job)
  "{listing}OK offers={negotiation.offers.size}\n"
}

// Starts a new round, and returns the lines that describe it.
fn make_offers(lab: Lab, edit negotiation: Negotiation, job: Job) -> Text {
  // The offers are this job's quote, among the saved bookings.
  claim before offers.quote(cluster, booked, quoted, _, _) {
    cluster == lab.cluster and quoted == job and State.plans returned booked
  }

  claim before offers.quote(_, _, _, start, _) {
    any Clock.now returned now { start == lab.earliest_start(now) }
  }

  claim if succeeds {
    any offers.quote returned made { negotiation.offers == made.offers }
  }

  from = lab.earliest_start(Clock.now())
  thinking_minutes = lab.lapse.ms().ceil_div(60_000)
  booked = database.state().plans()
  quote = cores.compute(() => offers.quote(lab.cluster, booked, job, from, thinking_minutes))
    else fail Refusal.busy
  negotiation.propose(job, quote)
  replies.offers(negotiation)
    + replies.openings(quote.openings)
    + replies.oversized(lab.cluster, job)
}

fn accept(lab: Lab, caller: VerifiedUser, edit negotiation: Negotiation, number: Int) -> Text {
  plan = negotiation.offer(number)
  job = negotiation.job else panic("an open offer has a job")
  id = database.change(rules.verified_user(caller), (state, tx) => {
    // Only State.book refuses an offer, and it's told the time of this change.
    claim succeeds or State.book failed _
    claim before State.book(_, _, _, _, minute) { minute == clock_minute((old tx).now) }

    now = clock_minute(tx.now)
    state.free_a_place(tx.user_id, now)
    state.book(tx.user_id, plan, job, now)
  }) catch Refusal(refusal) {
    if refusal is not (:taken | :late) { fail refusal }

    // The caller never gets different times without agreeing to them, so they choose again.
    return make_offers(lab, edit negotiation, job) + replies.refused(refusal)
  }

  negotiation.end()
  replies.booked(id, plan)
}

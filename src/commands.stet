// Carries out a caller's requests, against the clock and the saved bookings.
import cores
import error
import server/auth { VerifiedUser }
import server/rules
import server/saved_state
import ./cluster { Cluster }
import ./job { Job }
import ./negotiation { Goal, Negotiation }
import ./offers { Quote }
import ./plan { Plan }
import ./protocol { Request }
import ./refusal { Refusal }
import ./replies
import ./state { BookingId, database, State }
import ./units { clock_minute, Minute, RunningTime }

// The most bookings that one SOONER checks.
const max_checked = 100

// What the operator set when starting the server.
pub data Lab { cluster: Cluster, lapse: Duration }

// An offer that's made at `now` may be accepted just before it lapses, so it can't start sooner.
fn Lab.earliest_start(self, now: Moment) -> Minute {
  claim now + @lapse <= Moment.from_seconds(result * 60) < now + @lapse + 1m

  clock_minute((now + @lapse).round_up(1m))
}

// Returns the reply.
pub fn run(
  lab: Lab,
  caller: VerifiedUser,
  edit negotiation: Negotiation,
  request: Request,
) -> Text {
  // Only ACCEPT, EXTEND and CANCEL make a change, and a listing waits for each of those. They make
  // just one, which is made for the caller.
  claim before saved_state.Database.change { request is :accept(_) | :extend(_, _) | :cancel(_) }
  claim before saved_state.Database.change { request.is_change() }
  claim saved_state.Database.change.calls.size <= 1
  claim before rules.verified_user(who) { who.user == caller.user }
  claim never uses rules.no_caller

  // Only ACCEPT accepts, only EXTEND extends and only CANCEL cancels, and each does so to what it
  // names. `accept` and `extend` have the claims on how they do it.
  claim before accept(_, _, given, number) {
    request == :accept(number) and identical(given, old negotiation)
  }

  claim before extend(_, id, extra) { request == :extend(Int(id), extra) }
  claim before State.cancel(_, _, id, _) { request == :cancel(Int(id)) }
  claim if request is :accept(_) { accept called and (fails or accept returned result) }
  claim if request is :extend(_, _) { extend called and (fails or extend returned result) }

  // Only the caller's bookings are listed, as they stand now.
  claim before State.bookings_of(_, owner, minute) { owner == caller.user and is_now(minute) }

  // The rest are about offers. They're only made for the goal that the request asks for, and no
  // other is remembered.
  spec earlier = old negotiation.goal
  claim before make_offers(_, _, _, goal) { asks_for(request, goal, caller.user, earlier) }
  claim if negotiation.goal is some(goal) {
    if succeeds { asks_for(request, goal, caller.user, earlier) } else { earlier == goal }
  }

  // None is opened without being shown, and a number never comes to mean another.
  claim identical(negotiation, old negotiation) or negotiation.has_withdrawn(old negotiation)
  claim identical(negotiation, old negotiation)
    or negotiation.offers.is_empty()
    or (succeeds and result.starts_with(replies.offers(negotiation)))
    or (succeeds and negotiation.is_moving() and result.contains(replies.offers(negotiation)))

  // SOONER and EXTEND leave them open, and so does a MOVE that's refused.
  claim if request is :sooner | :extend(_, _) or (fails and request is :move(_, _)) {
    identical(negotiation, old negotiation)
  }

  // They end when they're replaced or abandoned, when one is booked, or when a move is refused
  // because its booking was extended.
  claim if succeeds and request is :job(_) | :move(_, _) | :refine(_) | :abandon | :accept(_) {
    negotiation.has_withdrawn(old negotiation)
  }

  claim if request is :accept(_) and saved_state.Database.change returned _ {
    negotiation.has_withdrawn(old negotiation) and negotiation.offers.is_empty()
  }

  claim if fails Refusal(refusal) and refusal is :changed and request is :refine(_) | :accept(_) {
    negotiation.goal is none and negotiation.has_withdrawn(old negotiation)
  }

  match request {
    :job(job) => bargain(lab, caller, edit negotiation, Goal { job })
    :move(number, terms) => {
      now = clock_minute(Clock.now())
      (original, job) = database.state().begin_move(caller.user, BookingId(number), terms, now)
      bargain(lab, caller, edit negotiation, Goal { job, replaces: original })
    }
    :refine(terms) => go_on(edit negotiation, (edit ongoing, goal) => {
      bargain(lab, caller, edit ongoing, Goal { ..goal, job: goal.job.refined(terms) })
    })
    :accept(number) => accept(lab, caller, edit negotiation, number)
    :abandon => {
      negotiation.end()
      "OK abandoned\n"
    }
    :bookings =>
      replies.bookings(database.state().bookings_of(caller.user, clock_minute(Clock.now())))
    :sooner => find_sooner(lab, caller)
    :extend(id, extra) => extend(caller, BookingId(id), extra)
    :cancel(id) => {
      database.change(
        rules.verified_user(caller),
        (state, tx) => state.cancel(tx.user_id, BookingId(id), clock_minute(tx.now)),
      )
      "OK canceled\n"
    }
  }
}

// Whether the clock has been read, and gave this minute.
spec fn is_now(minute: Int) -> Bool {
  any Clock.now returned now { minute == clock_minute(now) }
}

// Whether the request asks for this goal, when the one before it was `earlier`. So a booking is
// only being moved if MOVE named it and no JOB has come since, and it's remembered as MOVE found
// it.
spec fn asks_for(request: Request, goal: Goal, user: Str, earlier: Goal?) -> Bool {
  match request {
    :job(described) => goal.job == described and goal.replaces is none
    :move(named, terms) => any State.begin_move(_, owner, id, given, _) returned found {
      owner == user
        and Int(id) == named
        and given == terms
        and found.0.id == id
        and goal.replaces == found.0
        and goal.job == found.1
    }
    :refine(terms) =>
      earlier is some(was) and goal.job == was.job.refined(terms) and goal.replaces == was.replaces
    else => earlier == goal
  }
}

// Takes a step toward the goal that's under way, as REFINE and ACCEPT do. A move is over if the
// step finds that its booking has gone, begun or been extended.
fn go_on(
  edit negotiation: Negotiation,
  step: fn(edit Negotiation, Goal) -> Text fails Refusal | error.Error,
) -> Text {
  goal = negotiation.goal else fail Refusal.job
  step(edit negotiation, goal) catch Refusal(refusal) {
    if refusal is :missing | :begun | :changed { negotiation.end() }
    fail refusal
  }
}

fn bargain(lab: Lab, caller: VerifiedUser, edit negotiation: Negotiation, goal: Goal) -> Text {
  listing = make_offers(lab, caller, edit negotiation, goal)
  "{listing}OK offers={negotiation.offers.size}\n"
}

// Starts a new round, and returns the lines that describe it.
fn make_offers(lab: Lab, caller: VerifiedUser, edit negotiation: Negotiation, goal: Goal) -> Text {
  // The offers are this job's quote, among the saved bookings apart from any that it replaces.
  claim before offers.quote(cluster, booked, quoted, _, _) {
    cluster == lab.cluster and quoted == goal.job and match goal.replaces {
      some(original) => State.plans_without(owner: caller.user, id: original.id) returned booked
      none => State.plans returned booked and State.plans_without never called
    }
  }

  // The booking that's shown beside them is that one, and it's the caller's and hasn't begun or
  // been extended.
  claim before replies.moving(id, current, shown) {
    goal.replaces is some(original)
      and original.id == id
      and original.plan == current
      and shown == goal.job
      and any State.check_move(_, owner, checked, minute) returned _ {
        owner == caller.user and checked == original and is_now(minute)
      }
  }

  claim before offers.quote(_, _, _, start, _) {
    any Clock.now returned now { start == lab.earliest_start(now) }
  }

  claim if succeeds and goal.replaces is not none { replies.moving called }
  claim if succeeds { negotiation.goal == goal }
  claim if succeeds {
    any offers.quote returned made { negotiation.offers == made.offers }
  }

  job = goal.job
  now = Clock.now()
  saved = database.state()
  (heading, booked) = if goal.replaces is some(original) {
    saved.check_move(caller.user, original, clock_minute(now))
    (replies.moving(original.id, original.plan, job), saved.plans_without(caller.user, original.id))
  } else {
    ("", saved.plans())
  }

  quote = lab.quote(booked, job, now)
  negotiation.propose(goal, quote)
  heading
    + replies.offers(negotiation)
    + replies.openings(quote.openings)
    + replies.oversized(lab.cluster, job)
}

// Reports the bookings whose move would have a first offer that finishes sooner.
fn find_sooner(lab: Lab, caller: VerifiedUser) -> Text {
  // Only the caller's bookings are checked, as they stand now.
  claim before State.next_to_begin(_, owner, minute, limit) {
    owner == caller.user and limit == 100 and is_now(minute)
  }

  // Others may book meanwhile, but every booking is judged against the same calendar and time.
  now = Clock.now()
  saved = database.state()
  checked = saved.next_to_begin(caller.user, clock_minute(now), max_checked)
  var found = List<(BookingId, Plan)>()
  for (id, current, job) in checked {
    quote = lab.quote(saved.plans_without(caller.user, id), job, now)
    if quote.offers.first() is some(offer) and offer.finish() < current.finish() {
      found.push((id, offer))
    }
  }

  replies.sooner(found, checked.size)
}

fn Lab.quote(self, booked: [Plan], job: Job, now: Moment) -> Quote {
  from = @earliest_start(now)
  thinking_minutes = @lapse.ms().ceil_div(60_000)
  cores.compute(() => offers.quote(@cluster, booked, job, from, thinking_minutes))
    else fail Refusal.busy
}

fn accept(lab: Lab, caller: VerifiedUser, edit negotiation: Negotiation, number: Int) -> Text {
  // It books the offer that's open under this number, with its terms.
  spec offer = (old negotiation).open_offer(number)
  claim before State.book(_, _, plan, job, _) {
    offer == plan and (old negotiation).goal == Goal { job }
  }

  // The same goes for a move, and the booking that it replaces is the one that the offer was for.
  claim before State.move(_, _, original, plan, job, _) {
    offer == plan and (old negotiation).goal == Goal { job, replaces: original }
  }

  // Bookings that have ended get their chance to make way for a new one, but not for a move.
  claim before State.book(_, owner, _, _, now) { State.free_a_place(owner: owner, now: now) called }
  claim if (old negotiation).is_moving() { State.free_a_place never called }

  // An open offer always gets as far as the store, and any other is refused.
  claim if offer is none { fails } else { saved_state.Database.change called }

  // A booking is confirmed only once it's saved, and as it was offered.
  claim if succeeds {
    not saved_state.Database.change returned _
      or any replies.booked(_, plan, _) returned reply { result == reply and offer == plan }
  }

  claim before replies.booked(id, plan, replaces) {
    saved_state.Database<State>.change<BookingId> returned id and match replaces {
      some(old_id) => any State.move(_, _, original, moved, _, _) returned _ {
        original.id == old_id and moved == plan
      }
      none => State.book(plan: plan) returned _
    }
  }

  plan = negotiation.offer(number)
  go_on(edit negotiation, (edit ongoing, goal) => book(lab, caller, edit ongoing, goal, plan))
}

fn book(
  lab: Lab,
  caller: VerifiedUser,
  edit negotiation: Negotiation,
  goal: Goal,
  plan: Plan,
) -> Text {
  id = database.change(rules.verified_user(caller), (state, tx) => {
    // Only State.book or State.move refuses an offer, and it's told the time of this change.
    claim succeeds or State.book failed _ or State.move failed _
    claim before State.book(_, _, _, _, minute) { minute == clock_minute((old tx).now) }
    claim before State.move(_, _, _, _, _, minute) { minute == clock_minute((old tx).now) }

    now = clock_minute(tx.now)
    if goal.replaces is some(original) {
      return state.move(tx.user_id, original, plan, goal.job, now)
    }

    state.free_a_place(tx.user_id, now)
    state.book(tx.user_id, plan, goal.job, now)
  }) catch Refusal(refusal) {
    if refusal is not (:taken | :late) { fail refusal }

    // The caller never gets different times without agreeing to them, so they choose again.
    return make_offers(lab, caller, edit negotiation, goal) + replies.refused(refusal)
  }

  negotiation.end()
  replies.booked(id, plan, goal.replaces?.id)
}

fn extend(caller: VerifiedUser, id: BookingId, extra: RunningTime) -> Text {
  // It always gets as far as the store, and extends this booking by this much.
  claim saved_state.Database.change called
  claim before State.extend(_, _, extended, added, _) { extended == id and added == extra }

  // It's confirmed only once it's saved, and as saved.
  claim if succeeds { replies.extended returned result }
  claim before replies.extended(shown, plan) {
    saved_state.Database<State>.change<Plan> returned plan and State.extend(id: shown) returned plan
  }

  longer = database.change(rules.verified_user(caller), (state, tx) => {
    // Only State.extend refuses it, and it's told whose change this is, and when.
    claim succeeds or State.extend failed _
    claim before State.extend(_, owner, _, _, minute) {
      owner == (old tx).user_id and minute == clock_minute((old tx).now)
    }

    state.extend(tx.user_id, id, extra, clock_minute(tx.now))
  })

  replies.extended(id, longer)
}

// How many bookings may be kept, and which one makes way when a quota is full.
part of state

// Quotas on the bookings that haven't ended.
const max_bookings = 10_000
const max_bookings_each = 1_000

// Fails if the owner has no place for another booking.
fn State.check_quotas(self, owner: Str) {
  if @bookings.count_under(owner) >= max_bookings_each { fail Refusal.quota }
  if @bookings.size() >= max_bookings { fail Refusal.full }
}

fn State.is_at_a_quota(self, owner: Str) -> Bool {
  @bookings.count_under(owner) >= max_bookings_each or @bookings.size() >= max_bookings
}

// Forgets one booking that has ended, if a quota leaves no place for the owner's next. They're kept
// until then, since a clock that's ahead makes promises seem to have ended.
pub fn State.free_a_place(edit self, owner: Str, now: Minute) {
  claim every key: Key {
    @bookings.row(key) == (old @bookings).row(key)
      or (@bookings.row(key) is none
        and (old self).is_first_to_go(key)
        and (old @bookings).row(key) is some(plan)
        and every piece in plan.pieces { piece.end <= now })
  }

  claim every key: Key {
    if @bookings.row(key) == (old @bookings).row(key) {
      @terms.row(key) == (old @terms).row(key)
    } else {
      @terms.row(key) is none
    }
  }

  claim @adds_no_load_to(old self)

  if @first_to_go(owner) is some((key, plan)) and plan.has_ended(now) { @remove(key) }
}

// The booking that finishes first, among those that count toward a quota which stops this owner.
fn State.first_to_go(self, owner: Str) -> (Key, Plan)? {
  claim if result is some((key, plan)) { @bookings.row(key) == plan and @is_first_to_go(key) }

  if @bookings.count_under(owner) >= max_bookings_each {
    owned = @bookings.all().under(owner).to_list()
    prove every id: BookingId {
      if @bookings.row((owner, id)) is some(plan) { owned.has(((owner, id), plan)) }
    }

    return first_to_finish(owned)
  }

  if @bookings.size() >= max_bookings { first_to_finish(@bookings.all().to_list()) } else { none }
}

fn first_to_finish(bookings: [(Key, Plan)]) -> (Key, Plan)? {
  claim if result is some(first) {
    bookings.has(first) and every (_, plan) in bookings { first.1.finish() <= plan.finish() }
  }

  bookings.min_by(((_, plan)) => plan.finish())
}

// Whether this booking finishes first among those that fill a quota. This doesn't depend on the
// clock: if the booking hasn't really ended, then the quota is full of others that haven't.
spec fn State.is_first_to_go(self, key: Key) -> Bool {
  plan = @bookings.row(key) else return false
  is_server_full = @bookings.count_in(:all) >= 10_000
  is_owner_full = @bookings.count_in(:under(key.0)) >= 1_000
  (is_server_full and every other: Key { @outlasts(other, plan) })
    or (is_owner_full and every id: BookingId { @outlasts((key.0, id), plan) })
}

spec fn State.outlasts(self, key: Key, plan: Plan) -> Bool {
  @bookings.row(key) is not some(other) or plan.finish() <= other.finish()
}

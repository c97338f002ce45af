// The rules that every saved change keeps, whichever code makes it. In each function below, self is
// the state after the change.
part of state

pub State is saved_state.Stored {
  fn rules(before: State, after: State, edit tx: saved_state.Tx) {
    now = clock_minute(tx.now)
    alters_fairly = after.alters_fairly(before, tx.user_id, now)
    terms_follow = after.has_terms_in_step(before)
    removes_fairly = after.removes_fairly(before, tx.user_id, now)
    adds_fairly = after.adds_fairly(before, tx.user_id, now)
    keeps_cluster = after.keeps_cluster(before)

    // These five only read the rows that changed, so the store can afford to check them as it runs.
    tx.guard_rule("a booking is altered only when its owner extends it", alters_fairly)
    tx.guard_rule("terms come, go and grow with their booking", terms_follow)
    tx.guard_rule("a booking stays until it's given up, or ended and in the way", removes_fairly)
    tx.guard_rule("a new booking is the caller's own, and hasn't begun", adds_fairly)
    tx.guard_rule("the cluster never changes once it's set", keeps_cluster)

    // Only tests skip the proofs, so that they can break a rule on purpose (package.stet).
    if not tx.skips_proof {
      // Three of the five are also proved, whatever was saved before.
      proved require removes_fairly
      proved require adds_fairly
      proved require keeps_cluster

      // The other two need counted ids. Without them, a new booking could get the id of one that
      // the same change removes, and would look like an alteration of it.
      proved require if before.has_counted_ids() { alters_fairly and terms_follow }
      proved require if before.has_counted_ids() { after.has_counted_ids() }

      // Checking these would mean reading every booking again, so they're only proved.
      proved require after.overfills_nothing_since(before)
      proved require after.machines() == before.machines() or after.fits_cluster_from(now)
      proved require after.adds_only_on_listed_machines(before)
      proved require after.loses_no_promise(before, tx.user_id, now)
    }
  }
}

fn State.alters_fairly(self, before: State, user: Str, now: Minute) -> Bool {
  @bookings.all_changes(before.bookings, ((owner, _), was, plan) => {
    (some(shorter), some(longer)) = (was, plan) else return true
    longer.extends(shorter) and owner == user and not shorter.has_ended(now)
  })
}

fn State.has_terms_in_step(self, before: State) -> Bool {
  follow_bookings = @bookings.all_changes(before.bookings, (key, was, plan) => {
    (some(shorter), some(longer)) = (was, plan) else return @terms.has(key) == (plan is not none)
    job = before.terms.get(key) else return not @terms.has(key)
    @terms.get(key) is some(kept)
      and kept.extends(job, longer.demand.processors, longer.finish() - shorter.finish())
  })

  never_change_alone =
    @terms.all_changes(before.terms, (key, _, _) => @bookings.get(key) != before.bookings.get(key))
  follow_bookings and never_change_alone
}

fn State.removes_fairly(self, before: State, user: Str, now: Minute) -> Bool {
  adds_none = @bookings.all_changes(before.bookings, (_, was, _) => was is not none)
  @bookings.all_changes(before.bookings, (key, was, kept) => {
    (some(plan), none) = (was, kept) else return true
    is_replaced = plan.start() > now
      and @bookings.size() == before.bookings.size()
      and @bookings.all_changes(before.bookings, (other, had, _) => had is none or other == key)
    is_given_up = key.0 == user and (adds_none or is_replaced)
    is_given_up or (plan.has_ended(now) and before.is_at_a_quota(key.0))
  })
}

// The user is "" in a change that's made for nobody.
fn State.adds_fairly(self, before: State, user: Str, now: Minute) -> Bool {
  @bookings.all_changes(before.bookings, ((owner, _), was, added) => {
    (none, some(plan)) = (was, added) else return true
    owner == user and owner != "" and plan.start() > now
  })
}

fn State.keeps_cluster(self, before: State) -> Bool {
  before.setup.get(only_row) is not some(cluster) or @setup.get(only_row) == cluster
}

// No booking has an id that's still to be given out.
spec fn State.has_counted_ids(self) -> Bool {
  every key: Key { @bookings.row(key) is none or Int(key.1) <= @last_id }
}

pub proof fn new_state_has_counted_ids() { claim State {}.has_counted_ids() }

spec fn State.adds_only_on_listed_machines(self, before: State) -> Bool {
  every key: Key {
    if before.bookings.row(key) is none and @bookings.row(key) is some(added) {
      every piece in added.pieces { is_listed(piece.machine, @machines()) }
    }
  }
}

// A booking goes only if its owner cancels or moves it, or it finishes first in a full quota.
spec fn State.loses_no_promise(self, before: State, user: Str, now: Int) -> Bool {
  every key: Key {
    if before.bookings.row(key) is not none and @bookings.row(key) is none {
      (key.0 == user and (@adds_no_booking_to(before) or @is_move_of(key, before, now)))
        or before.is_first_to_go(key)
    }
  }
}

spec fn State.adds_no_booking_to(self, before: State) -> Bool {
  every key: Key {
    @bookings.row(key) is none or before.bookings.row(key) is not none
  }
}

// Whether one new booking has taken the place of this one, which hadn't begun, and no other has
// gone.
spec fn State.is_move_of(self, key: Key, before: State, now: Int) -> Bool {
  before.bookings.row(key) is some(plan)
    and plan.start() > now
    and @bookings.count_in(:all) == before.bookings.count_in(:all)
    and every other: Key {
      other == key or before.bookings.row(other) is none or @bookings.row(other) is not none
    }
}

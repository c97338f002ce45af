// The saved bookings. Only this module can change them.
import server/saved_state
import server/store
import ./cluster { Cluster }
import ./plan { occupies_once, Plan, Resource, total_load }
import ./refusal { Refusal }
import ./timeline
import ./units { clock_minute, Minute }

// Quotas on the bookings that haven't ended.
const max_bookings = 10_000
const max_bookings_each = 1_000

pub type BookingId = distinct Int

// A booking's owner, and its id.
type Key = (Text, BookingId)

pub type State { bookings: store.Table<Key, Plan> = store.Table(), last_id: Int = 0 }

pub State is store.Tables

pub const database = saved_state.Database<State>.new()

pub State is saved_state.Stored {
  fn rules(before: State, after: State, edit tx: saved_state.Tx) {
    now = clock_minute(tx.now)
    bookings = after.bookings

    none_moved = bookings.all_changes(
      before.bookings,
      (_, was, plan) => was is none or plan is none or was == plan,
    )
    tx.guard_rule("a booking is never moved", none_moved)
    if not tx.skips_proof {
      proved require if before.has_counted_ids() { none_moved and after.has_counted_ids() }
    }

    fairly_removed = bookings.all_changes(
      before.bookings,
      ((owner, _), was, _) => was is not some(plan) or owner == tx.user_id or plan.has_ended(now),
    )
    kept_fairly_removed =
      tx.keeps_rule("only its owner removes a booking that hasn't ended", fairly_removed)
    proved require kept_fairly_removed

    // The user is "" in a change that's made for nobody.
    fairly_added = bookings.all_changes(before.bookings, ((owner, _), _, added) => {
      added is not some(plan) or (owner == tx.user_id and owner != "" and plan.start() > now)
    })

    kept_fairly_added =
      tx.keeps_rule("a new booking is the caller's own, and hasn't begun", fairly_added)
    proved require kept_fairly_added
  }
}

// No booking has an id that's still to be given out.
spec fn State.has_counted_ids(self) -> Bool {
  every key: Key { @bookings.row(key) is none or Int(key.1) <= @last_id }
}

pub proof fn new_state_has_counted_ids() { claim State {}.has_counted_ids() }

// The owner's bookings that haven't ended, oldest first.
pub fn State.bookings_of(self, owner: Str, now: Minute) -> List<(BookingId, Plan)> {
  owned = @bookings.all().under(owner).to_list()
  owned.filter_map(((key, plan)) => if plan.has_ended(now) { none } else { (key.1, plan) })
}

pub fn State.plans(self) -> List<Plan> {
  claim every machine: Text {
    every resource: Resource {
      every minute: Minute {
        total_load(result, machine, resource, minute) == @load(machine, resource, minute)
      }
    }
  }

  @bookings.all().values()
}

// How much of a machine's resource is booked in one minute.
pub spec fn State.load(self, machine: Str, resource: Resource, minute: Int) -> Int {
  @bookings.entries().sum(((_, plan)) => plan.load(machine, resource, minute))
}

// Whether each piece is on one of the cluster's machines, and wouldn't overfill it.
pub spec fn State.has_room_for(self, cluster: Cluster, plan: Plan) -> Bool {
  every piece in plan.pieces {
    any machine in cluster.machines {
      machine.name == piece.machine and every resource: Resource {
        every minute in piece.start..piece.end {
          @load(machine.name, resource, minute) + plan.demand.amount(resource)
            <= machine.capacity(resource)
        }
      }
    }
  }
}

pub fn State.book(edit self, cluster: Cluster, owner: Str, plan: Plan, now: Minute) -> BookingId {
  require owner != ""

  // Nothing that was promised is moved or removed.
  claim every key: Key {
    if (old @bookings).row(key) is some(promised) { @bookings.row(key) == promised }
  }

  // No machine is overfilled, in any minute.
  claim every machine in cluster.machines {
    every resource: Resource {
      every minute: Minute {
        @load(machine.name, resource, minute)
          <= max(machine.capacity(resource), (old self).load(machine.name, resource, minute))
      }
    }
  }

  // The one new booking is this plan, which is in the future and on the cluster's machines.
  claim if succeeds {
    @bookings.row((owner, result)) == plan
      and @bookings.differs_only_at(old @bookings, (owner, result))
      and old @last_id < Int(result) <= @last_id
      and plan.start() > now
      and every piece in plan.pieces {
        any machine in cluster.machines { machine.name == piece.machine }
      }
  }

  claim if fails { identical(self, old self) }

  // It's refused only for a reason that's true, so a plan that fits is booked.
  claim if plan.start() <= now {
    fails :late
  } else if (old @bookings).count_in(:under(owner)) >= 1_000 {
    fails :quota
  } else if (old @bookings).count_in(:all) >= 10_000 {
    fails :full
  } else if (old self).has_room_for(cluster, plan) {
    succeeds
  } else {
    fails :taken
  }

  if plan.start() <= now { fail Refusal.late }
  if @bookings.count_under(owner) >= max_bookings_each { fail Refusal.quota }
  if @bookings.size() >= max_bookings { fail Refusal.full }
  if not timeline.has_room_for(cluster, @plans(), plan) { fail Refusal.taken }
  prove every machine in cluster.machines {
    every resource: Resource {
      every minute: Minute {
        plan.load(machine.name, resource, minute) == 0
          or @load(machine.name, resource, minute) + plan.load(machine.name, resource, minute)
            <= machine.capacity(resource)
      }
    }
  } by {
    occupies_once(plan, machine.name, resource, minute)
  }

  @last_id += 1
  id = BookingId(@last_id)
  @bookings.insert((owner, id), plan)
  id
}

// The other bookings keep their times, even if they could now start sooner.
pub fn State.cancel(edit self, owner: Str, id: BookingId) {
  claim succeeds == ((old @bookings).row((owner, id)) is not none)
  claim @bookings.row((owner, id)) is none and @bookings.differs_only_at(old @bookings, (owner, id))

  if not @bookings.has((owner, id)) { fail Refusal.missing }
  @bookings.remove((owner, id))
}

pub fn State.forget_ended(edit self, now: Minute) {
  claim every key: Key {
    @bookings.row(key) == (old @bookings).row(key)
      or (@bookings.row(key) is none
        and (old @bookings).row(key) is some(plan)
        and every piece in plan.pieces { piece.end <= now })
  }

  for key in @bookings.all().keys() {
    if @bookings.get(key) is some(plan) and plan.has_ended(now) { @bookings.remove(key) }
  }
}

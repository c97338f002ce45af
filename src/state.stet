// The saved bookings, and the operations on them. Only this module can change them. Its parts have
// the rules that every saved change keeps, the quotas, and the spec functions on load.
import server/saved_state
import server/store
import ./cluster { Cluster, is_listed, Machine }
import ./job { Job, Term }
import ./plan { occupies_once, Plan, Resource, Slot, total_load }
import ./refusal { Refusal }
import ./timeline
import ./units { clock_minute, last_minute, Minute, RunningTime }

part state/rules, state/quotas, state/load

pub type BookingId = distinct Int

// A booking's owner, and its id.
type Key = (Text, BookingId)

// The cluster is here so that the store's rules can see it. It's read from its file at each start,
// so it's the only row of a table that isn't saved.
pub type State {
  bookings: store.Table<Key, Plan> = store.Table(),
  // The terms that each booking's offer was made for, with any extensions. Those saved before terms
  // were kept have none.
  terms: store.Table<Key, Job> = store.Table(),
  last_id: Int = 0,
  setup: store.Table<Int, Cluster, store.Unsaved> = store.Table(),
}

const only_row = 0

// A booking as it stood when a move of it began. The move's terms are for this much time.
pub data Original { id: BookingId, plan: Plan }

// A machine that's missing, or too small for its bookings.
pub data Overbooked { machine: Text }

pub State is store.Tables

pub const database = saved_state.Database<State>.new()

// There are none until the cluster is set, so nothing can be booked before then.
pub spec fn State.machines(self) -> [Machine] {
  cluster = @setup.row(only_row) else return []
  cluster.machines
}

// Call this once, at startup.
pub fn State.set_cluster(edit self, cluster: Cluster, now: Minute) {
  claim if succeeds { @machines() == cluster.machines and @fits_cluster_from(now) }

  if timeline.overbooked_machine(cluster, @plans(), now) is some(machine) {
    fail Overbooked { machine }
  }

  @setup.insert(only_row, cluster)
}

// The owner's bookings that haven't ended, oldest first.
pub fn State.bookings_of(self, owner: Str, now: Minute) -> List<(BookingId, Plan)> {
  claim every (id, plan) in result {
    @bookings.row((owner, id)) == plan and not plan.has_ended(now)
  }

  claim every id: BookingId {
    if @bookings.row((owner, id)) is some(plan) and not plan.has_ended(now) {
      result.has((id, plan))
    }
  }

  owned = @bookings.all().under(owner).to_list()
  owned.filter_map(((key, plan)) => if plan.has_ended(now) { none } else { (key.1, plan) })
}

// Up to `limit` of the owner's bookings that have terms and haven't begun. Those that start first
// are chosen, and they're returned oldest first.
pub fn State.next_to_begin(
  self,
  owner: Str,
  now: Minute,
  limit: Size,
) -> List<(BookingId, Plan, Job)> {
  claim result.size <= limit
  claim every (id, plan, job) in result {
    @bookings.row((owner, id)) == plan and @terms.row((owner, id)) == job and plan.start() > now
  }

  var waiting = @bookings_of(owner, now).filter_map(((id, plan)) => {
    job = try @terms.get((owner, id))
    if plan.start() > now { (id, plan, job) } else { none }
  })

  waiting.sort_by(((id, plan, _)) => (plan.start(), Int(id)))
  waiting.truncate(limit)
  waiting.sort_by(((id, _, _)) => Int(id))
  waiting
}

pub fn State.plans(self) -> List<Plan> {
  claim every machine: Text {
    every resource: Resource {
      every minute: Minute {
        total_load(result, machine, resource, minute) == @load(machine, resource, minute)
      }
    }
  }

  @bookings.all().values()
}

pub fn State.book(edit self, owner: Str, plan: Plan, job: Job, now: Minute) -> BookingId {
  require owner != ""

  // Nothing that was promised is moved or removed.
  claim every key: Key {
    if (old @bookings).row(key) is some(promised) { @bookings.row(key) == promised }
  }

  // No machine is overfilled, in any minute.
  claim @overfills_nothing_since(old self)

  // The one new booking is this plan, which is in the future and on the cluster's machines.
  claim if succeeds {
    @bookings.row((owner, result)) == plan
      and @bookings.differs_only_at(old @bookings, (owner, result))
      and old @last_id < Int(result) <= @last_id
      and plan.start() > now
      and every piece in plan.pieces { is_listed(piece.machine, @machines()) }
  }

  claim if succeeds {
    (old @bookings).row((owner, result)) is none
      and @terms.row((owner, result)) == job
      and @terms.differs_only_at(old @terms, (owner, result))
  }

  claim if fails { identical(self, old self) }

  // It's refused only for a reason that's true, so a plan that fits is booked.
  claim if plan.start() <= now {
    fails :late
  } else if (old @bookings).count_in(:under(owner)) >= 1_000 {
    fails :quota
  } else if (old @bookings).count_in(:all) >= 10_000 {
    fails :full
  } else if (old self).has_room_for(plan) {
    succeeds
  } else {
    fails :taken
  }

  if plan.start() <= now { fail Refusal.late }
  @check_quotas(owner)
  if not @can_take(plan) { fail Refusal.taken }
  @add(owner, plan, job)
}

// To its owner, a booking that has ended is missing.
fn State.unended_booking(self, key: Key, now: Minute) -> Plan {
  plan = @bookings.get(key) else fail Refusal.missing
  if plan.has_ended(now) { fail Refusal.missing }
  plan
}

// The booking that this owner may move.
fn State.movable(self, owner: Str, id: BookingId, now: Minute) -> Plan {
  claim match @bookings.row((owner, id)) {
    none => fails :missing
    some(plan) if plan.finish() <= now => fails :missing
    some(plan) if plan.start() <= now => fails :begun
    some(plan) => succeeds and result == plan
  }

  plan = @unended_booking((owner, id), now)
  if plan.start() <= now { fail Refusal.begun }
  plan
}

// Returns the booking, and the job that its move bargains over: the booking's own, if it has one,
// with the terms that are given.
pub fn State.begin_move(
  self,
  owner: Str,
  id: BookingId,
  given: [Term],
  now: Minute,
) -> (Original, Job) {
  claim if succeeds {
    result.0.id == id and @bookings.row((owner, id)) == result.0.plan
  }

  claim if @terms.row((owner, id)) is some(job) and State.movable returned _ {
    succeeds and result.1 == job.refined(given)
  }

  original = Original { id, plan: @movable(owner, id, now) }
  job = @terms.get((owner, id)) else return (original, Job.from_terms(given))
  (original, job.refined(given))
}

// Fails if the move is over. Only an extension alters a booking, and it can't be undone, so one
// that's the same as it was hasn't been extended.
pub fn State.check_move(self, owner: Str, original: Original, now: Minute) {
  claim match @bookings.row((owner, original.id)) {
    none => fails :missing
    some(plan) if plan.finish() <= now => fails :missing
    some(plan) if plan.start() <= now => fails :begun
    some(plan) if plan != original.plan => fails :changed
    some(_) => succeeds
  }

  if @movable(owner, original.id, now) != original.plan { fail Refusal.changed }
}

// What would be booked if this booking were canceled.
pub fn State.plans_without(self, owner: Str, id: BookingId) -> List<Plan> {
  claim if @bookings.row((owner, id)) is some(plan) {
    every machine: Text {
      every resource: Resource {
        every minute: Minute {
          total_load(result, machine, resource, minute)
            == @load(machine, resource, minute) - plan.load(machine, resource, minute)
        }
      }
    }
  }

  @without(owner, id).plans()
}

// This is private, or a change could use it to drop a booking without `cancel` or `move`.
fn State.without(self, owner: Str, id: BookingId) -> State {
  claim result.bookings.row((owner, id)) is none
  claim result.bookings.differs_only_at(@bookings, (owner, id))
  claim result.machines() == @machines()
  claim if @bookings.row((owner, id)) is some(plan) { @has_load_of(result, plan) }

  var rest = copy self
  rest.remove((owner, id))
  rest
}

// Books the plan in place of the original. That leaves as many as before, so no quota applies.
pub fn State.move(
  edit self,
  owner: Str,
  original: Original,
  plan: Plan,
  job: Job,
  now: Minute,
) -> BookingId {
  require owner != ""

  // The owner is left with exactly one of the two bookings, and no other changes.
  claim if fails { identical(self, old self) }
  claim if succeeds {
    (old @bookings).row((owner, result)) is none
      and @bookings.row((owner, result)) == plan
      and @terms.row((owner, result)) == job
      and @bookings.row((owner, original.id)) is none
      and @terms.row((owner, original.id)) is none
      and @bookings.count_in(:all) == (old @bookings).count_in(:all)
      and old @last_id < Int(result) <= @last_id
  }

  claim if succeeds {
    every key: Key {
      key == (owner, original.id)
        or key == (owner, result)
        or (@bookings.row(key) == (old @bookings).row(key)
          and @terms.row(key) == (old @terms).row(key))
    }
  }

  claim @overfills_nothing_since(old self)

  // It's refused only for a reason that's true, and the first of these is given. Because of
  // :changed, no time that the booking has gained since the move began is given up.
  claim match (old @bookings).row((owner, original.id)) {
    none => fails :missing
    some(current) if current.finish() <= now => fails :missing
    some(current) if current.start() <= now => fails :begun
    some(current) if current != original.plan => fails :changed
    some(_) if plan.start() <= now => fails :late
    some(_) if (old self).without(owner, original.id).has_room_for(plan) => succeeds
    some(_) => fails :taken
  }

  @check_move(owner, original, now)
  if plan.start() <= now { fail Refusal.late }
  if not @without(owner, original.id).can_take(plan) { fail Refusal.taken }

  // Adding comes first, so that the new booking can never be given the old one's number.
  new_id = @add(owner, plan, job)
  @remove((owner, original.id))
  new_id
}

// Makes the booking's last piece end this much later, and returns the booking as it then is. That
// leaves as many as before, so no quota applies.
pub fn State.extend(edit self, owner: Str, id: BookingId, extra: RunningTime, now: Minute) -> Plan {
  // It grows by exactly that much, or not at all.
  claim if fails { identical(self, old self) }
  claim if succeeds {
    (old @bookings).row((owner, id)) is some(current)
      and result.extends(current)
      and result.finish() == current.finish() + extra
      and @bookings.row((owner, id)) == result
  }

  // Its terms gain the same time, if it has any.
  claim if succeeds {
    match (old @terms).row((owner, id)) {
      none => @terms.row((owner, id)) is none
      some(job) =>
        @terms.row((owner, id)) is some(kept) and kept.extends(job, result.demand.processors, extra)
    }
  }

  // Nobody else pays for it.
  claim @bookings.differs_only_at(old @bookings, (owner, id))
  claim @terms.differs_only_at(old @terms, (owner, id))
  claim @overfills_nothing_since(old self)

  // It's refused only for a reason that's true, and the first of these is given.
  claim match (old @bookings).row((owner, id)) {
    none => fails :missing
    some(current) if current.finish() <= now => fails :missing
    some(current) if current.finish() + extra > last_minute => fails :length
    some(current) if (old self).has_room_after(current, extra) => succeeds
    some(_) => fails :room
  }

  key: Key = (owner, id)
  plan = @unended_booking(key, now)
  longer = plan.extended(extra) else fail Refusal.length

  // Only the added time needs room. The rest is promised, even if it's past and the machine has
  // since been shrunk.
  added = Slot { ..longer.pieces[longer.pieces.size - 1], start: plan.finish() }
  if not @can_take(Plan { demand: plan.demand, pieces: [added] }) { fail Refusal.room }

  @bookings.put(key, longer)
  if @terms.get(key) is some(job) { @terms.put(key, job.extended(plan.demand.processors, extra)) }
  longer
}

fn State.can_take(self, plan: Plan) -> Bool {
  claim result == @has_room_for(plan)
  claim if result {
    every machine in @machines() {
      every resource: Resource {
        every minute: Minute {
          plan.load(machine.name, resource, minute) == 0
            or @load(machine.name, resource, minute) + plan.load(machine.name, resource, minute)
              <= machine.capacity(resource)
        }
      }
    }
  }

  cluster = @setup.get(only_row) else panic("the cluster is set at startup")
  booked = @plans()
  if not timeline.has_room_for(cluster, booked, plan) { return false }

  // A name belongs to just one machine.
  prove every machine in cluster.machines {
    every piece in plan.pieces { timeline.fits_beside(booked, machine, piece, plan.demand) }
  } by {
    prove cluster.find(machine.name) == machine
  }

  prove every machine in @machines() {
    every resource: Resource {
      every minute: Minute {
        plan.load(machine.name, resource, minute) == 0
          or @load(machine.name, resource, minute) + plan.load(machine.name, resource, minute)
            <= machine.capacity(resource)
      }
    }
  } by {
    occupies_once(plan, machine.name, resource, minute)
  }

  true
}

fn State.add(edit self, owner: Str, plan: Plan, job: Job) -> BookingId {
  claim @has_load_of(old self, plan)

  @last_id += 1
  id = BookingId(@last_id)
  @bookings.insert((owner, id), plan)
  @terms.insert((owner, id), job)
  id
}

fn State.remove(edit self, key: Key) {
  claim if (old @bookings).row(key) is some(plan) { (old self).has_load_of(self, plan) }

  @bookings.remove(key)
  @terms.remove(key)
}

// The other bookings keep their times, even if they could now start sooner.
pub fn State.cancel(edit self, owner: Str, id: BookingId, now: Minute) {
  claim succeeds == ((old @bookings).row((owner, id)) is some(plan) and not plan.has_ended(now))
  claim if succeeds { @bookings.row((owner, id)) is none } else { identical(self, old self) }
  claim @bookings.differs_only_at(old @bookings, (owner, id))
  claim @adds_no_load_to(old self)

  _ = @unended_booking((owner, id), now)
  @remove((owner, id))
}

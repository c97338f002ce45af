import sim
import ./job { JobSize }
import ./samples { any_plan, lab, plan_on, spare }

const small_job = Job { memory: 1024, sizes: [JobSize { processors: 1, running_time: 10 }] }

// Adds a booking and its terms, without any checks.
fn State.plant(edit self, key: Key, plan: Plan) {
  @bookings.insert(key, plan)
  @terms.insert(key, small_job)
}

fn empty_lab() -> State {
  var state = State {}
  state.set_cluster(lab, 0)
  state
}

test "a researcher sees their own bookings, until they end" {
  var state = empty_lab()
  state.bookings.insert(("ann", BookingId(1)), plan_on("oak", 4, 0, 60))
  state.bookings.insert(("anna", BookingId(2)), plan_on("oak", 2, 0, 60))
  expect state.bookings_of("ann", 59) == [(BookingId(1), plan_on("oak", 4, 0, 60))]
  expect state.bookings_of("ann", 60).is_empty()
}

const anns: Key = ("ann", BookingId(1))

// The terms of Ann's booking, if it ended at `end`.
fn terms_until(end: Minute) -> Job {
  Job { ..small_job, sizes: [JobSize { processors: 4, running_time: end - 10 }] }
}

// Ann has oak from 10 to 60.
fn with_anns_booking() -> State {
  var state = State { ..empty_lab(), last_id: 1 }
  state.bookings.insert(anns, plan_on("oak", 4, 10, 60))
  state.terms.insert(anns, terms_until(60))
  state
}

// The rule that a user's change to this state breaks, if it's made at `now`.
fn State.broken_rule(self, user: Str, now: Minute, change: fn(edit State)) -> Text? {
  var after = copy self, tx = saved_state.fake_tx(user, Moment.from_seconds(now * 60))
  change(edit after)
  saved_state.run_rules(self, after, edit tx)
  tx.broken_rule.map(rule => "{rule}")
}

const alteration_rule = "a booking is altered only when its owner extends it"
const terms_rule = "terms come, go and grow with their booking"

test "the store refuses a change that shifts a booking" {
  expect with_anns_booking().broken_rule(
    each("ann", "bob", ""),
    0,
    (edit state) => state.bookings.put(anns, plan_on("oak", 4, 11, 61)),
  ) == alteration_rule
}

// The user changes when Ann's booking ends, and gives it the terms for ending at `terms_end`.
fn rule_against_extending(user: Str, now: Minute, end: Minute, terms_end: Minute?) -> Text? {
  with_anns_booking().broken_rule(user, now, (edit state) => {
    state.bookings.put(anns, plan_on("oak", 4, 10, end))
    match terms_end {
      some(minute) => state.terms.put(anns, terms_until(minute))
      none => state.terms.remove(anns)
    }
  })
}

test rule_against_extending {
  "ann", 0, 70, 70   => none
  "ann", 59, 61, 61  => none
  "ann", 60, 70, 70  => alteration_rule
  "bob", 0, 70, 70   => alteration_rule
  "", 0, 70, 70      => alteration_rule
  "ann", 0, 59, 59   => alteration_rule
  "ann", 0, 70, 60   => terms_rule
  "ann", 0, 70, 71   => terms_rule
  "ann", 0, 60, 70   => terms_rule
  "ann", 0, 70, none => terms_rule
}

test "the store lets a booking without terms be extended, but not gain any that way" {
  var before = with_anns_booking()
  before.terms.remove(anns)
  gains_terms = each(false, true)
  broken = before.broken_rule("ann", 0, (edit state) => {
    state.bookings.put(anns, plan_on("oak", 4, 10, 70))
    if gains_terms { state.terms.insert(anns, terms_until(70)) }
  })

  expect broken == if gains_terms { terms_rule } else { none }
}

const removal_rule = "a booking stays until it's given up, or ended and in the way"

fn rule_against_removing(user: Str, now: Minute) -> Text? {
  with_anns_booking().broken_rule(user, now, (edit state) => state.remove(anns))
}

test rule_against_removing {
  "ann", 59 => none
  "bob", 59 => removal_rule
  "", 59    => removal_rule
  "bob", 60 => removal_rule
}

// The user removes Ann's booking, and adds this many of their own.
fn rule_against_replacing(user: Str, now: Minute, added: Int) -> Text? {
  with_anns_booking().broken_rule(user, now, (edit state) => {
    state.remove(anns)
    for i in 0..added {
      state.plant((user, BookingId(2 + i)), plan_on("oak", 4, 11, 61))
    }
  })
}

test rule_against_replacing {
  "ann", 9, 1  => none
  "ann", 10, 1 => removal_rule
  "ann", 9, 2  => removal_rule
  "bob", 9, 1  => removal_rule
}

test "the store refuses a change that books, and removes two of its caller's promises" {
  expect with_full_quotas(1).broken_rule("user0", 0, (edit state) => {
    for id in 0..2 { state.remove(("user0", BookingId(id))) }
    for i in 0..each(1, 2) {
      state.plant(("user0", BookingId(1_001 + i)), plan_on("oak", 1, 1, 2))
    }
  }) == removal_rule
}

fn rule_against_adding(user: Str, owner: Str, now: Minute) -> Text? {
  with_anns_booking().broken_rule(
    user,
    now,
    (edit state) => state.plant((owner, BookingId(2)), plan_on("elm", 4, 10, 60)),
  )
}

test rule_against_adding {
  "bob", "bob", 9  => none
  "bob", "bob", 10 => "a new booking is the caller's own, and hasn't begun"
  "bob", "ann", 9  => "a new booking is the caller's own, and hasn't begun"
  "", "", 9        => "a new booking is the caller's own, and hasn't begun"
}

test "the store keeps a booking's terms for as long as the booking, and as they were" {
  other: Key = ("ann", BookingId(2))
  expect with_anns_booking().broken_rule("ann", 0, (edit state) => match each(0..5) {
    0 => state.terms.put(anns, Job { ..terms_until(60), after: 1 })
    1 => state.terms.remove(anns)
    2 => state.bookings.remove(anns)
    3 => state.terms.insert(other, small_job)
    else => state.bookings.insert(other, plan_on("elm", 4, 10, 60))
  }) == terms_rule
}

test "the store refuses a change to the cluster" {
  rule = "the cluster never changes once it's set"
  expect with_anns_booking().broken_rule("", 0, (edit state) => state.setup.remove(only_row))
    == rule
  expect with_anns_booking()
      .broken_rule("", 0, (edit state) => state.setup.put(only_row, Cluster { machines: [] }))
    == rule
}

test "a machine can be filled exactly, and no further" {
  var state = empty_lab()
  expect state.book("ann", plan_on("oak", 5, 10, 20), small_job, 0) == BookingId(1)
  expect state.book("bob", plan_on("oak", 4, 19, 30), small_job, 0) fails :taken
  expect state.book("bob", plan_on("oak", 4, 1, 30), small_job, 0) fails :taken
  expect state.book("bob", plan_on("oak", 3, 1, 30), small_job, 0) == BookingId(2)
  expect state.book("bob", plan_on("oak", 5, 20, 30), small_job, 0) == BookingId(3)
}

test "a plan is refused if it has begun, or if its machine doesn't exist" {
  var state = empty_lab()
  expect state.book("ann", plan_on("oak", 1, 10, 20), small_job, 10) fails :late
  expect state.book("ann", plan_on("yew", 1, 10, 20), small_job, 9) fails :taken
}

// Looks at every minute that a plan from `any_plan` could reach, even once it's extended.
fn overfills_nothing(plans: [Plan]) -> Bool {
  for machine in lab.machines {
    for minute in 0..70 {
      (processors, memory) = spare(machine, plans, minute)
      if processors < 0 or memory < 0 { return false }
    }
  }

  true
}

test "a plan is booked exactly when it overfills no machine" (count: u8) {
  var state = empty_lab()
  for _ in 0..count % 24 {
    plan = any_plan()
    with_plan = state.plans() + [plan]
    fits = plan.start() > 0 and overfills_nothing(with_plan)
    _ = state.book("ann", plan, small_job, 0) catch _ {}
    expect (state.plans() == with_plan) == fits
  }
}

// A state in which each of these researchers has used their quota, with bookings that end at 2.
fn with_full_quotas(researchers: Int) -> State {
  var state = State { ..empty_lab(), last_id: researchers * 1_000 }
  for id in 0..researchers * 1_000 {
    state.plant(("user{id / 1_000}", BookingId(id)), plan_on("elm", 1, 1, 2))
  }

  state
}

test "one researcher's quota doesn't stop another, until the server is full" {
  var state = with_full_quotas(1)
  expect state.book("user0", plan_on("oak", 1, 10, 20), small_job, 0) fails :quota
  expect state.book("ann", plan_on("oak", 1, 10, 20), small_job, 0) == BookingId(1_001)

  state = with_full_quotas(10)
  expect state.book("ann", plan_on("oak", 1, 10, 20), small_job, 0) fails :full
}

test "bookings that have ended stop counting toward a quota" {
  (owner, researchers) = each(("user0", 1), ("user0", 10), ("ann", 10))
  var state = with_full_quotas(researchers)
  state.free_a_place(owner, 1)
  expect state.plans().size == researchers * 1_000
  state.free_a_place(owner, 2)
  expect state.book(owner, plan_on("oak", 1, 10, 20), small_job, 2)
    == BookingId(researchers * 1_000 + 1)
}

test "a clock that's ahead costs no promise while a booking that has really ended can go" {
  (owner, researchers) = each(("user0", 1), ("ann", 10))
  var state = with_full_quotas(researchers)
  for id in [0, 999] {
    state.bookings.put(("user0", BookingId(id)), plan_on("oak", 1, 10, 20))
  }

  state.free_a_place(owner, 1_000_000)
  expect state.plans().size == researchers * 1_000 - 1
  expect state.bookings_of("user0", 5).size == 2
}

test "the store lets an ended booking go once a quota is full" {
  now = each(1, 2)
  key: Key = ("user0", BookingId(0))
  broken = with_full_quotas(1).broken_rule("bob", now, (edit state) => state.remove(key))
  expect (broken is none) == (now == 2)
}

// Ann has all of oak from 10 to 20 and from 30 to 40, in one booking, and Bob has it from 50 to 60.
fn before_a_move() -> State {
  var state = empty_lab()
  first = plan_on("oak", 8, 10, 20)
  divided = Plan { ..first, pieces: first.pieces + plan_on("oak", 8, 30, 40).pieces }
  _ = state.book("ann", divided, small_job, 0)
  _ = state.book("bob", plan_on("oak", 8, 50, 60), small_job, 0)
  state
}

fn State.original(self, owner: Str, id: Int) -> Original {
  plan = @bookings.get((owner, BookingId(id))) else panic("there's no such booking")
  Original { id: BookingId(id), plan }
}

test "a move may use the booking's own room, and replaces it and its terms" {
  var state = before_a_move()
  (plan, job) = (plan_on("oak", 8, 15, 50), Job { ..small_job, after: 15 })
  expect state.move("ann", state.original("ann", 1), plan, job, 9) == BookingId(3)
  expect state.plans() == [plan, plan_on("oak", 8, 50, 60)]
  expect state.terms.all().to_list()
    == [(("ann", BookingId(3)), job), (("bob", BookingId(2)), small_job)]
}

// Why booking 1 can't be moved to half an hour of oak from `start`.
fn refusal_of_move(owner: Str, start: Minute, now: Minute) -> Refusal? {
  var state = before_a_move()
  _ = state.move(
    owner,
    state.original("ann", 1),
    plan_on("oak", 8, start, start + 30),
    small_job,
    now,
  ) catch refusal {
    expect state.plans() == before_a_move().plans()
    return refusal
  }

  none
}

test refusal_of_move {
  "ann", 20, 9  => none
  "ann", 21, 9  => :taken
  "ann", 9, 9   => :late
  "ann", 60, 10 => :begun
  "ann", 21, 25 => :begun
  "ann", 21, 39 => :begun
  "ann", 21, 40 => :missing
  "bob", 60, 9  => :missing
}

test "a move needs no place under either quota" {
  researchers = each(1, 10)
  var state = with_full_quotas(researchers)
  _ = state.move("user0", state.original("user0", 0), plan_on("oak", 1, 10, 20), small_job, 0)
  expect state.plans().size == researchers * 1_000
}

test "a booking is moved exactly when the plan could be booked after canceling it" (count: u8) {
  var state = empty_lab()
  for _ in 0..count % 24 {
    _ = state.book("ann", any_plan(), small_job, 0) catch _ {}
  }

  for (id, current) in state.bookings_of("ann", 0) {
    plan = any_plan()
    var expected = copy state
    expected.cancel("ann", id, 0)
    _ = expected.book("ann", plan, small_job, 0) catch _ { expected = copy state }
    _ = state.move("ann", Original { id, plan: current }, plan, small_job, 0) catch _ {}
    expect state.bookings_of("ann", 0) == expected.bookings_of("ann", 0)
  }
}

// Terms for all of this plan's time, at its size.
fn terms_for(plan: Plan) -> Job {
  running_time = plan.pieces.sum(piece => piece.length())
  sizes: List<JobSize> = [JobSize { processors: plan.demand.processors, running_time }]
  Job { memory: plan.demand.memory, sizes, restart: 0 }
}

// Ann has half of oak from 10 to 20 and all of elm from 30 to 40, in one booking. Bob has one of
// elm's processors from 50 to 60.
fn before_an_extension() -> State {
  var state = empty_lab()
  first = plan_on("oak", 4, 10, 20)
  divided = Plan { ..first, pieces: first.pieces + plan_on("elm", 4, 30, 40).pieces }
  for (owner, plan) in [("ann", divided), ("bob", plan_on("elm", 1, 50, 60))] {
    _ = state.book(owner, plan, terms_for(plan), 0)
  }

  state
}

// Why booking 1 can't be extended.
fn refusal_of_extension(owner: Str, extra: RunningTime, now: Minute) -> Refusal? {
  var state = before_an_extension()
  _ = state.extend(owner, BookingId(1), extra, now) catch refusal {
    expect state.plans() == before_an_extension().plans()
    expect state.terms.all().to_list() == before_an_extension().terms.all().to_list()
    return refusal
  }

  none
}

test refusal_of_extension {
  "ann", 10, 0               => none
  "ann", 10, 25              => none
  "ann", 10, 39              => none
  "ann", 11, 0               => :room
  "ann", 100, 0              => :room
  "ann", last_minute - 40, 0 => :room
  "ann", last_minute - 39, 0 => :length
  "ann", last_minute, 40     => :missing
  "bob", last_minute, 0      => :missing
}

test "a booking is extended exactly when that overfills no machine" (count: u8) {
  var state = empty_lab()
  for _ in 0..count % 24 {
    plan = any_plan()
    _ = state.book("ann", plan, terms_for(plan), 0) catch _ {}
  }

  for at, (id, plan) in state.bookings_of("ann", 0) {
    extra = 1 + Sim.below(10)
    var pieces = plan.pieces
    last = pieces.pop() else panic("a plan has a piece")
    before = state.plans()
    var wanted = copy before
    wanted[at] = Plan { ..plan, pieces: pieces + [Slot { ..last, end: last.end + extra }] }
    fits = overfills_nothing(wanted)

    _ = state.extend("ann", id, extra, 0) catch :room {}
    expect state.plans() == if fits { wanted } else { before }
    expect state.terms.all().values() == state.plans().map(terms_for)
  }
}

test "an extension needs no room in the past, on a machine that has since been shrunk or removed" {
  var state = State { last_id: 1 }
  first = plan_on(each("elm", "yew"), 8, 10, 20)
  state.bookings.insert(anns, Plan {
    ..first,
    pieces: first.pieces + plan_on("oak", 8, 30, 40).pieces,
  })

  state.set_cluster(lab, 25)
  expect state.extend("ann", BookingId(1), 5, 25).finish() == 45
}

test "an extension needs no place under either quota" {
  researchers = each(1, 10)
  var state = with_full_quotas(researchers)
  expect state.extend("user0", BookingId(0), 5, 0) == plan_on("elm", 1, 1, 7)
  expect state.plans().size == researchers * 1_000
}

test "the next to begin are chosen by start and then by number, among those that have terms" {
  var state = empty_lab()
  for i, start in [10, 40, 30, 30, 20, 5] {
    state.plant(("ann", BookingId(i + 1)), plan_on("oak", 1, start, 100 - start))
  }

  state.terms.remove(("ann", BookingId(1)))
  state.plant(("anna", BookingId(7)), plan_on("oak", 1, 10, 20))
  chosen = [1, 2, 3, 100].map(limit => state.next_to_begin("ann", 5, limit).map(row => Int(row.0)))
  expect chosen == [[5], [3, 5], [3, 4, 5], [2, 3, 4, 5]]
}

import ./samples { plan_on }

test "a researcher sees their own bookings, until they end" {
  var state = State {}
  state.bookings.insert(("ann", BookingId(1)), plan_on("oak", 4, 0, 60))
  state.bookings.insert(("anna", BookingId(2)), plan_on("oak", 2, 0, 60))
  expect state.bookings_of("ann", 59) == [(BookingId(1), plan_on("oak", 4, 0, 60))]
  expect state.bookings_of("ann", 60).is_empty()
}

test "the store refuses a change that moves a booking" {
  var before = State {}
  before.bookings.insert(("ann", BookingId(1)), plan_on("oak", 4, 0, 60))
  var after = copy before, tx = saved_state.fake_tx("", Moment.epoch())
  after.bookings.put(("ann", BookingId(1)), plan_on("oak", 4, 1, 61))
  saved_state.run_rules(before, after, edit tx)
  expect tx.broken_rule is not none
}

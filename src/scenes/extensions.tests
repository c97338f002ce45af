// EXTEND. What it does to a move that's under way is in ended_moves.tests.
import server/scenarios { set_disk_fault, write_bytes }
import ./helpers {
  accept_first, all_of_oak, ask_for_oak, book, book_oak_for_ann, booking_numbers, last_line, log_in,
  missing, no_room, pieces, race, restart_for, send, set_clock, undated, usual_terms, with_server,
}

with scenarios

// Each of the next five functions goes on from the one before, on 2030-03-01.
fn extend_twice_and_lose_power() {
  for name in ["ann", "bob"] { log_in(name) }

  expect book("ann", "sizes=64:4h,16:17h") == "OK booking=1"
  expect send("ann", "EXTEND 1 30m").lines() == [
    "BOOKING 1 finish=2030-03-01T04:30Z processors=64 memory=100G processor-hours=288.00",
    "  PIECE machine=oak start=2030-03-01T00:00Z end=2030-03-01T04:30Z",
    "OK extended=1",
  ]
  until_six: List<Text> = [
    "BOOKING 1 finish=06:00Z processors=64 memory=100G processor-hours=384.00",
    "  PIECE machine=oak start=00:00Z end=06:00Z",
  ]
  expect undated(send("ann", "extend 1 1h30m")) == until_six + ["OK extended=1"]
  restart_for(["ann", "bob"])
  expect undated(send("ann", "BOOKINGS")) == until_six + ["OK bookings=1"]
}

fn find_the_extra_time_counted() {
  expect undated(send("ann", "MOVE 1"))[2..] == [
    "TERMS memory=100G sizes=64:6h restart=never pieces=16 after=00:00Z by=any",
    "OFFER 1 finish=06:00Z processors=64 memory=100G processor-hours=384.00",
    "  PIECE machine=oak start=00:00Z end=06:00Z",
    "OK offers=1",
  ]
  expect send("ann", "ABANDON") == "OK abandoned"
  expect send("ann", "SOONER") == "OK sooner=0 checked=1"
  expect undated(send("bob", "JOB {usual_terms} sizes=64:2h"))[1..]
    == ["  PIECE machine=oak start=06:00Z end=08:00Z", "OK offers=1"]
}

fn extend_a_divided_job_past_its_deadline() {
  bobs = send("bob", "JOB memory=100G sizes=64:2h after=2030-03-01T08:00Z")
  expect undated(accept_first("bob", bobs))[1..]
    == ["  PIECE machine=oak start=08:00Z end=10:00Z", "OK booking=2"]
  anns = send("ann", "JOB {usual_terms} sizes=64:3h restart=10m by=2030-03-01T11:20Z")
  expect undated(accept_first("ann", anns)) == [
    "BOOKING 3 finish=11:20Z processors=64 memory=100G processor-hours=213.33",
    "  PIECE machine=oak start=06:00Z end=08:00Z",
    "  PIECE machine=oak start=10:00Z end=11:20Z",
    "OK booking=3",
  ]
  expect undated(send("ann", "EXTEND 3 40m")) == [
    "BOOKING 3 finish=12:00Z processors=64 memory=100G processor-hours=256.00",
    "  PIECE machine=oak start=06:00Z end=08:00Z",
    "  PIECE machine=oak start=10:00Z end=12:00Z",
    "OK extended=3",
  ]
  moving = send("ann", "MOVE 3")
  expect undated(moving)[3]
    == "TERMS memory=100G sizes=64:3h40m restart=10m pieces=16 after=00:00Z by=11:20Z"
  expect last_line(moving) == "OK offers=0"
}

fn make_mistakes_in_extending() {
  listed = send("ann", "BOOKINGS")
  for line in ["EXTEND", "EXTEND x 1h"] { expect send("ann", line).starts_with("ERR number ") }
  for rest in ["3", "3 0m", "3 30", "3 1h 1h", "99 soon", "3 2920000d"] {
    expect send("ann", "EXTEND {rest}").starts_with("ERR length ")
  }

  expect send("ann", "EXTEND 99 1h") == missing and send("bob", "EXTEND 3 1h") == missing
  expect send("bob", "EXTEND 3 2920000d") == missing
  expect send("ann", "BOOKINGS") == listed
}

fn extend_while_an_offer_is_open() {
  offered = send("ann", "JOB {usual_terms} sizes=16:1h")
  expect undated(offered)[1] == "  PIECE machine=elm start=00:00Z end=01:00Z"
  expect send("ann", "EXTEND 3 1m").starts_with("BOOKING 3 finish=2030-03-01T12:01Z ")
  expect send("ann", "EXTEND 3").starts_with("ERR length ")
  expect send("ann", "EXTEND 99 1h") == missing
  expect last_line(accept_first("ann", offered)) == "OK booking=4"
}

test "a booking is given more time, which its terms and everyone's offers then allow for" {
  with_server(() => {
    extend_twice_and_lose_power()
    find_the_extra_time_counted()
    extend_a_divided_job_past_its_deadline()
    make_mistakes_in_extending()
    extend_while_an_offer_is_open()
  })
}

test "a running booking can be extended until it ends" {
  with_server(() => {
    book_oak_for_ann()
    set_clock("2027-03-01T09:59:00Z")
    expect pieces(send("ann", "EXTEND 1 15m")) == ["oak start=09:00Z end=10:15Z"]
    set_clock("2027-03-01T10:14:00Z")
    expect pieces(send("ann", "BOOKINGS")) == ["oak start=09:00Z end=10:15Z"]
    set_clock("2027-03-01T10:15:00Z")
    expect send("ann", "EXTEND 1 15m") == missing
  })
}

test "a booking can be extended to the last minute of the year 9999" {
  with_server(() => {
    book_oak_for_ann()
    expect send("ann", "EXTEND 1 2912018d14h").starts_with("ERR length ")
    expect pieces(send("ann", "EXTEND 1 2912018d13h59m"))
      == ["oak start=09:00Z end=9999-12-31T23:59Z"]
    expect send("ann", "EXTEND 1 1m").starts_with("ERR length ")
    expect send("ann", "MOVE 1").contains(" sizes=64:2912018d14h59m ")
  })
}

test "an extension stops short of the next booking, even its owner's, and moves nobody" {
  with_server(() => {
    book_oak_for_ann()
    next = each("bob", "ann-second")
    log_in(next)

    // This needs just one processor, but too much memory for elm.
    offered = send(next, "JOB memory=200G sizes=1:1h after=2027-03-01T10:30Z")
    expect pieces(accept_first(next, offered)) == ["oak start=10:30Z end=11:30Z"]
    listed = [send("ann", "BOOKINGS"), send(next, "BOOKINGS")]
    expect send("ann", "EXTEND 1 {each("31m", "1d")}") == no_room
    expect [send("ann", "BOOKINGS"), send(next, "BOOKINGS")] == listed
    expect send("ann", "MOVE 1").contains(" sizes=64:1h ")

    expect pieces(send("ann", "EXTEND 1 30m")) == ["oak start=09:00Z end=10:30Z"]
    expect send("ann", "EXTEND 1 1m") == no_room
    expect pieces(send(next, "BOOKINGS")).last() == "oak start=10:30Z end=11:30Z"
  })
}

test "an extension shares its machine while there's memory for both" {
  with_server(() => {
    for name in ["ann", "bob"] { log_in(name) }

    expect book("ann", "sizes=32:1h") == "OK booking=1"
    (memory, reply) = each(("412G", "OK extended=1"), ("413G", no_room))
    offered = send("bob", "JOB memory={memory} sizes=32:1h after=2030-03-01T01:00Z")
    expect last_line(accept_first("bob", offered)) == "OK booking=2"
    expect last_line(send("ann", "EXTEND 1 3h")) == reply
  })
}

test "an extension may take the room of its owner's open offer, which is then refused as taken" {
  with_server(() => {
    book_oak_for_ann()
    expect pieces(send("ann", all_of_oak)) == ["oak start=10:00Z end=11:00Z"]
    expect last_line(send("ann", "EXTEND 1 5m")) == "OK extended=1"
    reply = send("ann", "ACCEPT 2")
    expect last_line(reply).starts_with("ERR taken ")
    expect pieces(reply) == ["oak start=10:05Z end=11:05Z"]
  })
}

test "when an extension and another's job race for the same room, one gets it" {
  with_server(() => {
    book_oak_for_ann()
    ask_for_oak("bob")
    requests = [("ann", "EXTEND 1 30m"), ("bob", "ACCEPT 1")]
    replies = race(requests)
    if replies[0] == no_room {
      expect last_line(replies[1]) == "OK booking=2"
      expect pieces(send("ann", "BOOKINGS")) == ["oak start=09:00Z end=10:00Z"]
    } else {
      expect last_line(replies[1]).starts_with("ERR taken ") and booking_numbers("bob").is_empty()
      expect pieces(send("ann", "BOOKINGS")) == ["oak start=09:00Z end=10:30Z"]
    }
  })
}

test "extensions of one booking that are sent at once all count" {
  with_server(() => {
    book_oak_for_ann()
    requests = [("ann-0", "EXTEND 1 1m"), ("ann-1", "EXTEND 1 2m"), ("ann-2", "EXTEND 1 4m")]
    for (connection, _) in requests { log_in(connection) }

    replies = race(requests)
    expect replies.all(reply => last_line(reply) == "OK extended=1")
    expect pieces(send("ann", "BOOKINGS")) == ["oak start=09:00Z end=10:07Z"]
    expect send("ann", "MOVE 1").contains(" sizes=64:1h7m ")
  })
}

test "an extension that can't be saved leaves the booking as it was" {
  with_server(() => {
    book_oak_for_ann()
    set_disk_fault(:full)
    reply = write_bytes("ann", "EXTEND 1 1h\n", 10s)
    expect reply.bytes().starts_with("ERR down ") and reply.is_closed()
    log_in("ann-later")
    expect pieces(send("ann-later", "BOOKINGS")) == ["oak start=09:00Z end=10:00Z"]
  })
}

test "whatever fails, a booking and its terms grow together or not at all, and stay if confirmed" {
  with_server(() => {
    book_oak_for_ann()
    reply = simulate(() => send("ann", "EXTEND 1 1h"))

    set_clock("2027-03-01T08:57:30Z")
    log_in("ann-later")
    shown = send("ann-later", "MOVE 1")
    hours = if reply.contains("BOOKING 1") or shown.contains(" sizes=64:2h ") { 2 } else { 1 }
    expect pieces(shown)[0] == "oak start=09:00Z end={9 + hours}:00Z"
    expect shown.contains(" sizes=64:{hours}h ")
  })
}

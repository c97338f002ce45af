// MOVE and SOONER.
import sim
import server/scenarios { move_clock, set_disk_fault, wait }
import ./helpers {
  accept_first, all_of_oak, ask_for_oak, begun, book, book_oak_for_ann, book_with_gaps,
  booking_numbers, last_line, log_in, missing, pieces, plans_in, race, restart_for, send, set_clock,
  undated, usual_terms, with_server,
}

with scenarios

// Each of the next five functions goes on from the one before, on 2030-03-01.
fn offer_a_move_into_freed_room() {
  for name in ["ann", "bob"] { log_in(name) }

  expect book("bob", "sizes=64:2h") == "OK booking=1"
  expect book("ann", "sizes=64:4h") == "OK booking=2"
  expect book("bob", "sizes=64:10h") == "OK booking=3"
  expect send("ann", "SOONER") == "OK sooner=0 checked=1"
  expect send("bob", "CANCEL 1") == "OK canceled"
  restart_for(["ann", "bob"])

  expect send("ann", "SOONER").lines() == [
    "SOONER 2 finish=2030-03-01T04:00Z processors=64 memory=100G processor-hours=256.00",
    "OK sooner=1 checked=1",
  ]
  expect send("ann", "MOVE 2").lines() == [
    "CURRENT 2 finish=2030-03-01T06:00Z processors=64 memory=100G processor-hours=256.00",
    "  PIECE machine=oak start=2030-03-01T02:00Z end=2030-03-01T06:00Z",
    "TERMS memory=100G sizes=64:4h restart=never pieces=16 after=2030-03-01T00:00Z by=any",
    "OFFER 1 finish=2030-03-01T04:00Z processors=64 memory=100G processor-hours=256.00",
    "  PIECE machine=oak start=2030-03-01T00:00Z end=2030-03-01T04:00Z",
    "OK offers=1",
  ]
}

fn accept_the_move() {
  expect undated(send("bob", "JOB {usual_terms} sizes=64:3h"))[1..] == [
    "  PIECE machine=oak start=16:00Z end=19:00Z",
    "GAP processors=64 length=2h machine=oak start=00:00Z end=02:00Z",
    "OK offers=1",
  ]
  expect send("bob", "SOONER") == "OK sooner=0 checked=1"
  expect last_line(send("ann", "SOONER")) == "OK sooner=1 checked=1"
  expect undated(send("ann", "ACCEPT 1")) == [
    "BOOKING 4 finish=04:00Z processors=64 memory=100G processor-hours=256.00",
    "  PIECE machine=oak start=00:00Z end=04:00Z",
    "OK booking=4 replaces=2",
  ]
  expect booking_numbers("ann") == [4]
  expect send("ann", "CANCEL 2").starts_with("ERR missing ")
  expect undated(send("bob", "BOOKINGS"))[1] == "  PIECE machine=oak start=06:00Z end=16:00Z"
  expect send("bob", "SOONER").starts_with("SOONER 3 finish=2030-03-01T14:00Z ")
}

fn lose_the_room_and_abandon() {
  as_booked = send("ann", "BOOKINGS")
  beginning: List<Text> = [
    "CURRENT 4 finish=04:00Z processors=64 memory=100G processor-hours=256.00",
    "  PIECE machine=oak start=00:00Z end=04:00Z",
    "TERMS memory=100G sizes=64:4h,16:15h restart=never pieces=16 after=00:00Z by=any",
  ]
  expect undated(send("ann", "MOVE 4 sizes=64:4h,16:15h"))
    == beginning + [
      "OFFER 2 finish=04:00Z processors=64 memory=100G processor-hours=256.00",
      "  PIECE machine=oak start=00:00Z end=04:00Z",
      "OFFER 3 finish=15:00Z processors=16 memory=100G processor-hours=240.00",
      "  PIECE machine=elm start=00:00Z end=15:00Z",
      "OK offers=2",
    ]
  expect book("bob", "sizes=16:1h") == "OK booking=5"
  expect undated(send("ann", "ACCEPT 3"))
    == beginning + [
      "OFFER 4 finish=04:00Z processors=64 memory=100G processor-hours=256.00",
      "  PIECE machine=oak start=00:00Z end=04:00Z",
      "OFFER 5 finish=16:00Z processors=16 memory=100G processor-hours=240.00",
      "  PIECE machine=elm start=01:00Z end=16:00Z",
      "GAP processors=16 length=6h machine=oak start=00:00Z end=06:00Z",
      "ERR taken that offer's room has been booked",
    ]
  expect send("ann", "ABANDON") == "OK abandoned"
  expect send("ann", "BOOKINGS") == as_booked
  expect send("ann", "MOVE 4").contains(" sizes=64:4h ")
}

fn move_on_two_connections() {
  log_in("ann-second")
  for connection in ["ann", "ann-second"] {
    expect undated(send(connection, "MOVE 4 after=2030-03-01T03:00Z"))[4]
      == "  PIECE machine=oak start=16:00Z end=20:00Z"
  }

  refined = send("ann", "REFINE restart=10m")
  expect undated(refined)[2..] == [
    "TERMS memory=100G sizes=64:4h restart=10m pieces=16 after=03:00Z by=any",
    "OFFER 8 finish=17:20Z processors=64 memory=100G processor-hours=277.33",
    "  PIECE machine=oak start=03:00Z end=06:00Z",
    "  PIECE machine=oak start=16:00Z end=17:20Z",
    "OFFER 9 finish=20:00Z processors=64 memory=100G processor-hours=256.00",
    "  PIECE machine=oak start=16:00Z end=20:00Z",
    "GAP processors=64 length=3h machine=oak start=03:00Z end=06:00Z",
    "OK offers=2",
  ]
  expect last_line(accept_first("ann", refined)) == "OK booking=6 replaces=4"
  expect send("ann-second", "ACCEPT 1") == missing
  expect send("ann-second", "REFINE").starts_with("ERR job ")
  expect booking_numbers("ann") == [6]
  expect send("ann", "MOVE 6").contains(" restart=10m pieces=16 after=2030-03-01T03:00Z ")
}

fn make_mistakes_and_start_afresh() {
  expect send("bob", "MOVE 6") == missing and send("bob", "MOVE 99") == missing
  offered = send("ann", "MOVE 6")
  expect send("ann", "MOVE").starts_with("ERR number ")
  expect send("ann", "MOVE 6 pieces=0").starts_with("ERR pieces ")
  expect send("ann", "MOVE 3") == missing
  expect last_line(accept_first("ann", offered)) == "OK booking=7 replaces=6"

  expect send("ann", "MOVE 7").starts_with("CURRENT 7 ")
  expect book("ann", "sizes=16:1h") == "OK booking=8"
  expect booking_numbers("ann") == [7, 8]
}

test "a booking is bargained over again, and stands until an offer for moving it is accepted" {
  with_server(() => {
    offer_a_move_into_freed_room()
    accept_the_move()
    lose_the_room_and_abandon()
    move_on_two_connections()
    make_mistakes_and_start_afresh()
  })
}

test "a move is offered exactly what its terms would be once the booking is canceled" (pick: u8) {
  with_server(() => {
    id = book_with_gaps()[pick % 5]
    for connection in ["ann-move", "ann-job"] { log_in(connection) }

    given = sim.one_of(["", "restart=never", "sizes=16:2h,65:1h", "by=2027-03-01T15:00Z pieces=2"])
    (_, some(rest)) =
      send("ann-move", "MOVE {id} {given}").cut_text("\nTERMS ") else panic("no TERMS")
    (terms, answer) = rest.cut('\n')
    expect send("ann", "CANCEL {id}") == "OK canceled"
    expect answer == send("ann-job", "JOB {terms}")
  })
}

test "a move goes on after its offers lapse, or their start passes" {
  with_server(() => {
    log_in("ann")
    expect book("ann", "sizes=64:1h") == "OK booking=1"
    beginning = send("ann", "MOVE 1 after=any").lines()[..3].join("\n")

    has_lapsed = each(false, true)
    if has_lapsed { wait(5m) } else { move_clock(5m) }
    var reply = send("ann", "ACCEPT 2")
    expect last_line(reply).starts_with(if has_lapsed { "ERR lapsed " } else { "ERR late " })
    if has_lapsed { reply = send("ann", "REFINE") }

    expect reply.starts_with("{beginning}\nOFFER 3 finish=2027-03-01T10:05Z ")
    expect last_line(send("ann", "ACCEPT 3")) == "OK booking=2 replaces=1"
  })
}

test "another MOVE ends the one before, and only the booking that it names is replaced" {
  with_server(() => {
    log_in("ann")
    for id in 1..=2 { expect book("ann", "sizes=64:{id}h") == "OK booking={id}" }

    expect send("ann", "MOVE 1").contains("\nOFFER 3 ")
    expect send("ann", "MOVE 2").contains("\nOFFER 4 ")
    expect send("ann", "ACCEPT 3").starts_with("ERR lapsed ")
    expect send("ann", "JOB memory=1G").starts_with("ERR incomplete ")
    expect last_line(send("ann", "ACCEPT 4")) == "OK booking=3 replaces=2"
    expect booking_numbers("ann") == [1, 3]
  })
}

test "a move is over once its booking begins, ends or goes" {
  with_server(() => {
    book_oak_for_ann()
    log_in("ann-later")
    set_clock("2027-03-01T08:59:00Z")

    // The first of these offers will be late, too.
    after = each("any", "2027-03-02T09:00Z")
    expect last_line(send("ann", "MOVE 1 after={after}")) == "OK offers=1"
    (moment, refusal) =
      each(("09:00", begun), ("09:59", begun), ("10:00", missing), ("09:05", missing))
    set_clock("2027-03-01T{moment}:00Z")
    if moment == "09:05" { expect send("ann-later", "CANCEL 1") == "OK canceled" }
    listed = send("ann", "BOOKINGS")

    // None of these ends it.
    expect send("ann", "MOVE 1") == refusal
    expect send("ann", "SOONER") == "OK sooner=0 checked=0"
    expect send("ann", "REFINE pieces=0").starts_with("ERR pieces ")
    expect send("ann", "ACCEPT 1").starts_with("ERR lapsed ")
    expect send("ann", "ACCEPT 3") == missing

    expect send("ann", each("ACCEPT 2", "REFINE")) == refusal
    expect send("ann", "ACCEPT 2").starts_with("ERR lapsed ")
    expect send("ann", "REFINE").starts_with("ERR job ")
    expect send("ann", "BOOKINGS") == listed
  })
}

test "a divided booking can't be moved between its pieces" {
  with_server(() => {
    log_in("bob")
    _ = send("bob", "{all_of_oak} after=2027-03-01T10:00Z")
    expect last_line(send("bob", "ACCEPT 1")) == "OK booking=1"
    log_in("ann")
    _ = send("ann", "JOB memory=1G sizes=64:2h restart=0m")
    expect pieces(send("ann", "ACCEPT 1"))
      == ["oak start=09:00Z end=10:00Z", "oak start=11:00Z end=12:00Z"]
    expect send("ann", "MOVE 2 after=2027-03-02T09:00Z").contains(" restart=0m ")

    set_clock("2027-03-01T10:30:00Z")
    expect send("ann", "ACCEPT 3") == begun and send("ann", "MOVE 2") == begun
    expect send("ann", "SOONER") == "OK sooner=0 checked=0"
    set_clock("2027-03-01T12:00:00Z")
    expect send("ann", "MOVE 2") == missing
  })
}

test "when a researcher's moves and a CANCEL race for one booking, just one of them gets it" {
  with_server(() => {
    book_oak_for_ann()
    requests = [
      ("ann-0", "ACCEPT 1"),
      ("ann-1", "ACCEPT 1"),
      ("ann-2", each("ACCEPT 1", "CANCEL 1")),
    ]
    for i, (connection, _) in requests {
      log_in(connection)
      expect last_line(send(connection, "MOVE 1 after=2027-03-0{2 + i}T09:00Z")) == "OK offers=1"
    }

    replies = race(requests)
    [winner] = replies.filter(reply => reply != missing) else panic("just one gets it: {replies}")
    expect last_line(winner) is "OK booking=2 replaces=1" | "OK canceled"
    expect plans_in(send("ann", "BOOKINGS"), "BOOKING") == plans_in(winner, "BOOKING")
  })
}

test "when a move and another's job race for the same room, the loser keeps what they had" {
  with_server(() => {
    book_oak_for_ann()
    _ = send("ann", "MOVE 1 after=2027-03-01T10:00Z")
    ask_for_oak("bob")
    requests = [("ann", "ACCEPT 2"), ("bob", "ACCEPT 1")]
    replies = race(requests)
    expect replies.count(reply => last_line(reply).starts_with("ERR taken ")) == 1
    has_moved = last_line(replies[0]) == "OK booking=2 replaces=1"
    expect booking_numbers("ann") == [if has_moved { 2 } else { 1 }]
    expect booking_numbers("bob").is_empty() == has_moved
  })
}

test "a move that can't be saved leaves the booking as it was" {
  with_server(() => {
    book_oak_for_ann()
    _ = send("ann", "MOVE 1 sizes=64:2h")
    set_disk_fault(:full)
    expect send("ann", "ACCEPT 2").starts_with("ERR down ")
    log_in("ann-later")
    expect booking_numbers("ann-later") == [1]
  })
}

test "whatever fails, a move leaves exactly one of the two bookings, with its own terms" {
  with_server(() => {
    book_oak_for_ann()
    _ = send("ann", "MOVE 1 sizes=64:2h")
    reply = simulate(() => send("ann", "ACCEPT 2"))

    set_clock("2027-03-01T08:57:30Z")
    log_in("ann-later")
    [id] = booking_numbers("ann-later") else panic("there's exactly one booking")
    expect id == 2 or (id == 1 and not reply.contains("BOOKING 2"))
    shown = send("ann-later", "MOVE {id}")
    expect pieces(shown)[0] == "oak start=09:00Z end={9 + id}:00Z"
    expect shown.contains(" sizes=64:{id}h ")
  })
}

test "SOONER shows each first offer of a plain MOVE that would finish sooner" (minutes: u8) {
  with_server(() => {
    ids = book_with_gaps()
    set_clock("2027-03-01T09:00:00Z")
    move_clock(1m * Int(minutes))
    reported = send("ann", "SOONER")

    var lines = "", checked = 0
    for id in ids {
      reply = send("ann", "MOVE {id}")
      current = plans_in(reply, "CURRENT").get(id) else continue
      checked += 1
      (offer, _) = plans_in(reply, "OFFER").values()[0].cut_text(" PIECE")
      if offer.cut(' ').0 < current.cut(' ').0 { lines += "SOONER {id} {offer}\n" }
    }

    expect reported == "{lines}OK sooner={lines.count("\n")} checked={checked}"
  })
}

test "SOONER counts a booking whose move would get no offer" {
  with_server(() => {
    log_in("ann")
    _ = send("ann", "{all_of_oak} by=2027-03-01T10:00Z")
    expect last_line(send("ann", "ACCEPT 1")) == "OK booking=1"
    set_clock("2027-03-01T08:59:00Z")
    expect last_line(send("ann", "MOVE 1")) == "OK offers=0"
    expect send("ann", "SOONER") == "OK sooner=0 checked=1"
  })
}

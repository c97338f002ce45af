// ACCEPT and CANCEL, bookings that end, and the quotas.
import server/scenarios { power_loss, set_disk_fault, start, write_bytes }
import ./helpers {
  accept_first, all_of_oak, ask_for_oak, book_oak_for_ann, last_line, log_in, pieces, race, send,
  set_clock, with_server,
}

with scenarios

test "an accepted offer is booked as shown, once, and survives a power failure" {
  with_server(() => {
    log_in("ann")
    shown = send("ann", "JOB memory=100G sizes=16:20h,64:6h").lines()[2..4].join("\n")
    booking = shown.replace("OFFER 2", "BOOKING 1")
    expect send("ann", "ACCEPT 2") == "{booking}\nOK booking=1"
    expect send("ann", "ACCEPT 2").starts_with("ERR lapsed ")
    expect send("ann", "ACCEPT 1").starts_with("ERR lapsed ")

    power_loss()
    start([])
    log_in("ann-later")
    log_in("bob")
    expect send("ann-later", "BOOKINGS") == "{booking}\nOK bookings=1"
    expect send("bob", "BOOKINGS") == "OK bookings=0"
  })
}

test "a saved booking is confirmed without waiting for the requests behind it" {
  with_server(() => {
    ask_for_oak("ann")
    set_disk_fault(:slow(2s))
    reply = write_bytes("ann", "ACCEPT 1\n{all_of_oak}\nACCEPT 2\n", 3s)
    expect reply.bytes().contains("OK booking=1\n")
  })
}

test "a caller who is beaten to the room gets new offers, and no booking" {
  with_server(() => {
    ask_for_oak("ann")
    ask_for_oak("bob")
    expect last_line(send("bob", "ACCEPT 1")) == "OK booking=1"
    reply = send("ann", "ACCEPT 1")
    expect reply.starts_with("OFFER 2 ") and last_line(reply).starts_with("ERR taken ")
    expect send("ann", "BOOKINGS") == "OK bookings=0"
    expect pieces(send("ann", "ACCEPT 2")) == ["oak start=10:00Z end=11:00Z"]
  })
}

test "when three callers accept the same room at once, one gets it" {
  with_server(() => {
    names = ["ann", "bob", "cy"]
    for name in names { ask_for_oak(name) }
    replies = race(names.map(name => (name, "ACCEPT 1"))).map(reply => last_line(reply))
    expect replies.count(reply => reply == "OK booking=1") == 1
    expect replies.count(reply => reply.starts_with("ERR taken ")) == 2
  })
}

test "a booking that can't be saved isn't promised" {
  with_server(() => {
    ask_for_oak("ann")
    set_disk_fault(:full)
    reply = write_bytes("ann", "ACCEPT 1\n", 10s)
    expect reply.bytes().starts_with("ERR down ") and reply.is_closed()
    log_in("ann-later")
    expect send("ann-later", "BOOKINGS") == "OK bookings=0"
  })
}

test "whatever fails, a promise is kept and its room isn't offered again" {
  with_server(() => {
    ask_for_oak("ann")
    reply = simulate(() => send("ann", "ACCEPT 1"))

    set_clock("2027-03-01T08:57:30Z")
    log_in("ann-later")
    saved = pieces(send("ann-later", "BOOKINGS"))
    offered = pieces(send("ann-later", all_of_oak))
    first_hour: List<Text> = ["oak start=09:00Z end=10:00Z"]
    was_saved = saved == first_hour and offered == ["oak start=10:00Z end=11:00Z"]
    was_dropped = saved.is_empty() and offered == first_hour
    expect was_saved or (was_dropped and not reply.contains("BOOKING 1"))
  })
}

test "only its owner can cancel a booking, which frees its room and moves nobody" {
  with_server(() => {
    for name in ["ann", "bob"] {
      ask_for_oak(name)
      expect last_line(send(name, "ACCEPT 1")).starts_with("OK booking=")
    }

    expect send("bob", "CANCEL 1").starts_with("ERR missing ")
    expect send("ann", "CANCEL 1") == "OK canceled"
    expect send("ann", "CANCEL 1").starts_with("ERR missing ")
    expect pieces(send("bob", "BOOKINGS")) == ["oak start=10:00Z end=11:00Z"]
    expect pieces(send("ann", all_of_oak)) == ["oak start=09:00Z end=10:00Z"]
    expect last_line(send("ann", "ACCEPT 2")) == "OK booking=3"
  })
}

test "a running job keeps its room, and is forgotten once it has ended" {
  with_server(() => {
    book_oak_for_ann()
    set_clock("2027-03-01T09:30:00Z")
    ask_for_oak("bob")
    expect pieces(send("bob", "ACCEPT 1")) == ["oak start=10:00Z end=11:00Z"]
    expect last_line(send("ann", "BOOKINGS")) == "OK bookings=1"

    set_clock("2027-03-01T10:00:00Z")
    ask_for_oak("cy")
    expect last_line(send("cy", "ACCEPT 1")) == "OK booking=3"
    expect send("ann", "CANCEL 1").starts_with("ERR missing ")
  })
}

test "a promise outlasts a booking that's made while the clock is far ahead" {
  with_server(() => {
    ask_for_oak("ann")
    promised = pieces(send("ann", "ACCEPT 1"))

    set_clock("2028-03-01T09:00:00Z")
    name = each("bob", "ann-later")
    ask_for_oak(name)
    expect last_line(send(name, "ACCEPT 1")) == "OK booking=2"

    set_clock("2027-03-01T08:57:30Z")
    expect pieces(send("ann", "BOOKINGS")).first() == promised[0]
    expect pieces(send(name, all_of_oak)) == ["oak start=10:00Z end=11:00Z"]
  })
}

// Ann books each of oak's next 1,000 hours, and is refused offer 1001.
fn fill_anns_quota() {
  log_in("ann")
  for batch in 0..10 {
    lines = List.filled_by(100, i => "{all_of_oak}\nACCEPT {batch * 100 + i + 1}")
    expect last_line(send("ann", lines.join("\n"))) == "OK booking={batch * 100 + 100}"
  }

  _ = send("ann", all_of_oak)
  expect send("ann", "ACCEPT 1001").starts_with("ERR quota ")
}

test "a researcher at their quota can book again as their bookings end" {
  set_time_limit(120s)
  with_server(() => {
    fill_anns_quota()
    set_clock("2027-03-01T10:00:00Z")
    expect last_line(send("ann", "ACCEPT 1001")) == "OK booking=1001"
    _ = send("ann", all_of_oak)
    expect send("ann", "ACCEPT 1002").starts_with("ERR quota ")
  })
}

test "a researcher at their quota can move or extend a booking, and no ended one makes way for it" {
  set_time_limit(120s)
  with_server(() => {
    fill_anns_quota()
    expect last_line(accept_first("ann", send("ann", "MOVE 500"))) == "OK booking=1001 replaces=500"
    expect send("ann", "SOONER") == "OK sooner=0 checked=100"
    expect last_line(send("ann", "EXTEND 1000 1h")) == "OK extended=1000"

    set_clock("2027-03-01T10:00:00Z")
    expect last_line(accept_first("ann", send("ann", "MOVE 501"))) == "OK booking=1002 replaces=501"
    expect last_line(send("ann", "EXTEND 1000 1h")) == "OK extended=1000"
    set_clock("2027-03-01T08:57:30Z")
    expect last_line(send("ann", "BOOKINGS")) == "OK bookings=1000"
  })
}

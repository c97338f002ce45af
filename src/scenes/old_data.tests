// Bookings that were saved before their terms were kept.
import server/scenarios
import ./helpers {
  accept_first, all_of_oak, begun, booking_numbers, changed, last_line, log_in, restart_for, send,
  set_clock, undated, with_server,
}

with scenarios

// The last build that kept no terms wrote these, and most of the journal's padding was cut off. Bob
// booked oak and canceled, which left Ann's booking 2 from 02:00 to 06:00 on 2030-03-01.
const before_terms = embed "../../test/before-terms/"

test "bookings that were saved without terms are listed, keep their room and can be canceled" {
  with_server(saved: before_terms, () => {
    log_in("ann")
    expect send("ann", "BOOKINGS").lines() == [
      "BOOKING 2 finish=2030-03-01T06:00Z processors=64 memory=100G processor-hours=256.00",
      "  PIECE machine=oak start=2030-03-01T02:00Z end=2030-03-01T06:00Z",
      "OK bookings=1",
    ]
    expect send("ann", "{all_of_oak} after=2030-03-01T02:00Z").contains("start=2030-03-01T06:00Z")
    expect last_line(send("ann", "ACCEPT 1")) == "OK booking=3"
    expect send("ann", "CANCEL 2") == "OK canceled"
  })
}

test "a booking without terms is moved by giving them, and then has them" {
  with_server(saved: before_terms, () => {
    log_in("ann")
    expect send("ann", "MOVE 2 {each("", "memory=100G", "sizes=64:4h")}")
      .starts_with("ERR incomplete ")
    expect send("ann", "SOONER") == "OK sooner=0 checked=0"
    offered = send("ann", "MOVE 2 memory=100G sizes=64:4h")
    terms = "\nTERMS memory=100G sizes=64:4h restart=never pieces=16 after=any by=any\n"
    expect offered.starts_with("CURRENT 2 ") and offered.contains(terms)
    expect last_line(accept_first("ann", offered)) == "OK booking=3 replaces=2"
    restart_for(["ann"])
    expect booking_numbers("ann") == [3] and send("ann", "MOVE 3").contains(terms)
    expect send("ann", "SOONER") == "OK sooner=0 checked=1"
  })
}

test "a booking without terms that has begun is refused as begun, and not as incomplete" {
  with_server(saved: before_terms, () => {
    set_clock("2030-03-01T02:00:00Z")
    log_in("ann")
    expect send("ann", "MOVE 2") == begun
  })
}

test "a booking without terms can be extended, and still has none" {
  with_server(saved: before_terms, () => {
    log_in("ann")
    expect undated(send("ann", "EXTEND 2 1h"))[1..]
      == ["  PIECE machine=oak start=02:00Z end=07:00Z", "OK extended=2"]
    expect send("ann", "MOVE 2").starts_with("ERR incomplete ")
  })
}

test "extending a booking without terms ends its move too" {
  with_server(saved: before_terms, () => {
    log_in("ann")
    _ = send("ann", "MOVE 2 memory=100G sizes=64:4h")
    expect last_line(send("ann", "EXTEND 2 1h")) == "OK extended=2"
    expect send("ann", each("ACCEPT 1", "REFINE")) == changed
  })
}

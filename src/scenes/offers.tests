// JOB, REFINE and ABANDON, and how long offers stay open.
import server/scenarios { wait }
import ./helpers {
  accept_first, all_of_oak, ask_for_oak, book_oak_far_ahead, booking_numbers, last_line, log_in,
  pieces, plans_in, send, set_clock, undated, usual_terms, with_server,
}

with scenarios

test "a job is answered with an offer for each size that fits" {
  with_server(() => {
    log_in("ann")
    expect send("ann", "JOB memory=100G sizes=16:20h,64:6h,128:4h").lines() == [
      "OFFER 1 finish=2027-03-01T15:00Z processors=64 memory=100G processor-hours=384.00",
      "  PIECE machine=oak start=2027-03-01T09:00Z end=2027-03-01T15:00Z",
      "OFFER 2 finish=2027-03-02T05:00Z processors=16 memory=100G processor-hours=320.00",
      "  PIECE machine=elm start=2027-03-01T09:00Z end=2027-03-02T05:00Z",
      "TOO-BIG processors=128 memory=100G",
      "OK offers=2",
    ]
  })
}

test "refining changes just the terms that it names" {
  with_server(() => {
    ask_for_oak("bob")
    expect pieces(send("bob", "REFINE after=2027-03-01T12:00Z")) == ["oak start=12:00Z end=13:00Z"]
    expect last_line(send("bob", "ACCEPT 2")) == "OK booking=1"

    log_in("ann")
    whole: Text = "oak start=13:00Z end=17:00Z"
    divided: List<Text> = ["oak start=09:00Z end=12:00Z", "oak start=13:00Z end=14:20Z"]
    expect pieces(send("ann", "JOB memory=1G sizes=64:4h")) == [whole]
    expect send("ann", "REFINE by=2027-03-01T15:00Z").lines() == [
      "GAP processors=64 length=2h58m machine=oak start=2027-03-01T09:02Z end=2027-03-01T12:00Z",
      "OK offers=0",
    ]
    expect pieces(send("ann", "REFINE restart=10m")) == divided
    expect pieces(send("ann", "REFINE by=any")) == divided + [whole]
    expect pieces(send("ann", "ACCEPT 3")) == divided
    expect pieces(send("bob", "BOOKINGS")) == ["oak start=12:00Z end=13:00Z"]
  })
}

test "a run that's shortened to an earlier gap fits it, even after some thought" {
  with_server(() => {
    log_in("bob")
    _ = send("bob", "JOB memory=1G sizes=64:3d after=2027-03-01T12:00Z")
    expect last_line(send("bob", "ACCEPT 1")) == "OK booking=1"

    log_in("ann")
    reply = send("ann", "JOB memory=1G sizes=64:4h")
    expect pieces(reply) == ["oak start=2027-03-04T12:00Z end=2027-03-04T16:00Z"]
    expect reply.lines()[2]
      == "GAP processors=64 length=2h58m machine=oak start=2027-03-01T09:02Z end=2027-03-01T12:00Z"

    wait(119s)
    expect pieces(send("ann", "REFINE sizes=64:2h58m")) == ["oak start=09:02Z end=12:00Z"]
  })
}

test "a job can be refined after its offers lapse, but not once it's accepted or abandoned" {
  with_server(() => {
    ask_for_oak("ann")
    wait(5m)
    expect pieces(send("ann", "REFINE")) == ["oak start=09:05Z end=10:05Z"]
    expect last_line(send("ann", each("ACCEPT 2", "ABANDON"))).starts_with("OK ")
    expect send("ann", "REFINE").starts_with("ERR job ")
  })
}

test "an offer that was abandoned or replaced books nothing" {
  with_server(() => {
    ask_for_oak("ann")
    expect last_line(send("ann", each("ABANDON", "REFINE", all_of_oak))).starts_with("OK ")
    expect send("ann", "ACCEPT 1").starts_with("ERR lapsed ")
    expect send("ann", "BOOKINGS") == "OK bookings=0"
  })
}

test "a mistake leaves the offers open, and nobody else can accept them" {
  with_server(() => {
    ask_for_oak("ann")
    log_in("bob")
    expect send("bob", "ACCEPT 1").starts_with("ERR missing ")
    expect send("ann", "ACCEPT 0").starts_with("ERR missing ")
    expect send("ann", "ACCEPT 2").starts_with("ERR missing ")
    expect send("ann", "ACCEPT first").starts_with("ERR number ")
    expect send("ann", "JOB memory=lots").starts_with("ERR memory ")
    expect last_line(send("ann", "ACCEPT 1")) == "OK booking=1"
  })
}

test "offers lapse after two minutes of silence, and no sooner" {
  with_server(() => {
    ask_for_oak("ann")
    wait(120s)
    expect send("ann", "BOOKINGS") == "OK bookings=0"
    expect send("ann", "ACCEPT 1").starts_with("ERR lapsed ")

    set_clock("2027-03-01T09:59:59Z")
    ask_for_oak("bob")
    wait(119s)
    expect last_line(send("bob", "ACCEPT 1")) == "OK booking=1"
  })
}

test "talking keeps an offer open, but not past its start" {
  with_server(() => {
    ask_for_oak("ann")
    wait(100s)
    expect send("ann", "BOOKINGS") == "OK bookings=0"
    is_late = each(false, true)
    wait(if is_late { 75s } else { 65s })
    expect last_line(send("ann", "ACCEPT 1"))
      .starts_with(if is_late { "ERR late " } else { "OK booking=1" })
  })
}

test "talking on another connection doesn't keep an offer open" {
  with_server(flags: ["--lapse", "2s"], () => {
    book_oak_far_ahead()
    log_in("ann-second")
    expect plans_in(send("ann", "JOB {usual_terms} sizes=16:1h"), "OFFER").keys() == [1]
    for _ in 0..3 {
      wait(1s)
      expect booking_numbers("ann-second") == [1]
    }

    expect send("ann", "ACCEPT 1").starts_with("ERR lapsed ")
    expect undated(send("ann", "REFINE")) == [
      "OFFER 2 finish=01:00Z processors=16 memory=100G processor-hours=16.00",
      "  PIECE machine=elm start=00:00Z end=01:00Z",
      "OK offers=1",
    ]
    expect last_line(send("ann", "ACCEPT 2")) == "OK booking=2"
  })
}

test "an offer starts a lapse period away, and a gap two" {
  with_server(flags: ["--lapse", "10m"], () => {
    log_in("bob")
    bobs = send("bob", "{all_of_oak} after=2027-03-01T12:00Z")
    expect pieces(accept_first("bob", bobs)) == ["oak start=12:00Z end=13:00Z"]

    log_in("ann")
    reply = send("ann", "JOB memory=100G sizes=64:4h")
    expect pieces(reply) == ["oak start=13:00Z end=17:00Z"]
    expect reply.lines()[2..] == [
      "GAP processors=64 length=2h42m machine=oak start=2027-03-01T09:18Z end=2027-03-01T12:00Z",
      "OK offers=1",
    ]
    expect pieces(send("ann", "REFINE sizes=64:1h")) == ["oak start=09:08Z end=10:08Z"]
  })
}

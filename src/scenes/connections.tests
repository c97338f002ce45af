// Signing in, and the limits on lines and connections.
import server/scenarios {
  close, send_sigterm, set_disk_fault, start, wait, write_bytes, write_bytes_until,
}
import ./helpers {
  all_of_oak, book_oak_far_ahead, book_oak_for_ann, booking_numbers, last_line, log_in, plans_in,
  send, set_clock, tokens, with_server,
}

with scenarios

test "a researcher signs in, survives a typing mistake, and leaves" {
  with_server(() => {
    log_in("ann")
    expect send("ann", "BOKINGS")
      == "ERR unknown the commands are JOB, REFINE, ACCEPT, ABANDON, BOOKINGS, SOONER, MOVE, EXTEND, CANCEL and QUIT"
    expect send("ann", "bookings\r") == "OK bookings=0"
    reply = write_bytes("ann", "QUIT\n", 1s)
    expect reply.bytes() == "OK bye\n" and reply.is_closed()
  })
}

test "a line that's nearly a request leaves the caller signed in, with their offers open" {
  with_server(() => {
    book_oak_far_ahead()
    expect plans_in(send("ann", "MOVE 1"), "OFFER").keys() == [1]
    for line in ["LOGIN bob-0123456789abcdef", "", "QUIT now", "BOOKINGS 1", "ABANDON 1"] {
      reply = write_bytes("ann", "{line}\n", 1s)
      expect reply.bytes().starts_with("ERR unknown ") and not reply.is_closed()
    }

    expect last_line(send("ann", "ACCEPT 1")) == "OK booking=2 replaces=1"
    expect send("ann", "ABANDON") == "OK abandoned"
    expect booking_numbers("ann") == [2]
  })
}

test "nothing is answered without a good token" {
  with_server(() => {
    reply = write_bytes("stranger", "{each("LOGIN guess", "BOOKINGS", "")}\nBOOKINGS\n", 1s)
    expect reply.bytes() == "ERR login begin with LOGIN and your token\n" and reply.is_closed()
  })
}

test "a sign-in lasts as long as its connection" {
  with_server(() => {
    log_in("ann")
    for _ in 0..8 {
      wait(15m, jumps: 2)
      expect send("ann", "BOOKINGS") == "OK bookings=0"
    }

    set_clock("2028-03-01T09:00:00Z")
    expect last_line(send("ann", all_of_oak)) == "OK offers=1"
    expect last_line(send("ann", "ACCEPT 1")) == "OK booking=1"
    expect send("ann", "CANCEL 1") == "OK canceled"
  })
}

test "a researcher whose name is nearly another's has bookings of their own" {
  with_server(() => {
    name = each("Ann", "anna", "ann.lee")
    send_sigterm()
    start(["{tokens},{name}:other-0123456789abcdef"])
    book_oak_for_ann()

    expect send("other", "LOGIN other-0123456789abcdef") == "OK hello {name}"
    expect last_line(send("other", all_of_oak)) == "OK offers=1"
    expect last_line(send("other", "ACCEPT 1")) == "OK booking=2"
    expect plans_in(send("other", "BOOKINGS"), "BOOKING").keys() == [2]
    expect send("other", "CANCEL 1").starts_with("ERR missing ")
    expect send("other", "CANCEL 2") == "OK canceled"
  })
}

test "a researcher may have 64 connections, and gets one back however it ends" {
  with_server(() => {
    for i in 0..64 { log_in("ann-{i}") }

    refused = write_bytes("ann-extra", "LOGIN ann-0123456789abcdef\n", 1s)
    expect refused.bytes().starts_with("ERR busy ") and refused.is_closed()
    log_in("bob")

    match each(0..4) {
      0 => _ = send("ann-0", "QUIT")
      1 => _ = send("ann-0", "x".repeat(5_000))
      2 => close("ann-0")
      else => wait(17m, jumps: 2)
    }

    log_in("ann-later")
  })
}

test "a line that's too long closes the connection" {
  with_server(() => {
    log_in("ann")
    reply = write_bytes("ann", "{"x".repeat(5_000)}\n", 1s)
    expect reply.bytes() == "ERR long that line is too long\n" and reply.is_closed()
  })
}

test "a line may have 4,096 bytes, wherever it's split, even behind a slow request" {
  with_server(() => {
    book_oak_for_ann()
    set_disk_fault(:slow(each(1ms, 2s)))
    size = each(4_096, 4_097)
    line = "BOOKINGS".pad_end(size) + each("\n", "\r\n")
    at = each(1, 4_096, line.size - 1)
    first = write_bytes("ann", "EXTEND 1 1m\n{line[..at]}", 1s)
    var replies = first.bytes().utf8_lossy()
    if not first.is_closed() {
      rest = write_bytes_until("ann", line[at..], 5s, reply => reply.is_closed())
      replies += rest.bytes().utf8_lossy()
    }

    expect replies.contains("OK extended=1\n")
    expect last_line(replies).starts_with(if size == 4_096 { "OK bookings=1" } else { "ERR long " })
  })
}

test "a line has a minute to arrive, and a silent caller has 17" {
  with_server(() => {
    log_in("ann")
    wait(16m, jumps: 2)
    if each(false, true) {
      for part in ["BOOK", "INGS"] { expect not write_bytes("ann", part, 29s).is_closed() }
    } else {
      expect not write_bytes("ann", "", 58s).is_closed()
    }

    reply = write_bytes("ann", "", 4s)
    expect reply.bytes().is_empty() and reply.is_closed()
  })
}

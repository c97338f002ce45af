// BOOKINGS is the last word on the requests that came before it.
import sim
import tasks
import time
import server/scenarios { close, set_disk_fault, wait, write_bytes, write_bytes_until }
import ./helpers {
  all_of_oak, ask_for_oak, book_oak_and_elm, book_oak_far_ahead, book_oak_for_ann, cut_last_end,
  finishes, last_line, log_in, plans_in, send, usual_terms, with_server,
}

with scenarios

test "a caller who gives up on a slow ACCEPT finds the booking when they check" {
  with_server(() => {
    ask_for_oak("ann")
    set_disk_fault(:slow(8s))
    expect write_bytes("ann", "ACCEPT 1\n", 2s).bytes().is_empty()
    close("ann")
    log_in("ann-later")
    expect last_line(send("ann-later", "BOOKINGS")) == "OK bookings=1"
  })
}

test "whatever became of an unanswered request, the next listing is the last word on it" {
  with_server(() => {
    book_oak_for_ann()
    expect last_line(send("ann", all_of_oak)) == "OK offers=1"
    log_in("ann-later")
    ask_for_oak("bob")

    // Her change may have to wait behind Bob's, which takes the room that she was offered.
    set_disk_fault(:slow(each(300ms, 4s)))
    if each(false, true) { _ = write_bytes("bob", "ACCEPT 1\n", 10ms) }
    _ = write_bytes("ann", "{each("ACCEPT 2", "EXTEND 1 5m", "CANCEL 1")}\n", 10ms)
    if each(false, true) { close("ann") }

    listed = send("ann-later", "BOOKINGS")
    expect last_line(listed).starts_with("OK bookings=")
    wait(20s)
    expect send("ann-later", "BOOKINGS") == listed
  })
}

test "a listing is the last word on a change that was sent behind another" {
  with_server(() => {
    book_oak_and_elm()
    expect last_line(send("ann", "JOB {usual_terms} sizes=64:2h")) == "OK offers=1"
    set_disk_fault(:slow(3s))
    second = each("EXTEND 1 30m", "CANCEL 1", "ACCEPT 1")
    if each(false, true) {
      _ = write_bytes("ann", "EXTEND 2 30m\n{second}\n", 1s)
    } else {
      for line in ["EXTEND 2 30m", second] { _ = write_bytes("ann", "{line}\n", 500ms) }
    }

    if each(false, true) { close("ann") }
    log_in("ann-later")
    listed = send("ann-later", "BOOKINGS")
    expect finishes(listed).has("01:30Z")
    wait(20s)
    expect send("ann-later", "BOOKINGS") == listed
  })
}

// Fails unless the listing comes within a second.
fn finishes_at_once(connection: Str) -> List<Text> {
  finishes(write_bytes(connection, "BOOKINGS\n", 1s).bytes().utf8_lossy())
}

test "a change behind a QUIT is never made, and holds up no listing" {
  with_server(() => {
    book_oak_far_ahead()
    reply = write_bytes("ann", "QUIT\nEXTEND 1 30m\n", 1s)
    expect reply.bytes() == "OK bye\n" and reply.is_closed()
    log_in("ann-later")
    expect finishes_at_once("ann-later") == ["04:00Z"]
  })
}

test "part of a line holds up no listing, and is run once the rest arrives" {
  with_server(() => {
    book_oak_far_ahead()
    expect write_bytes("ann", "EXTEND 1 3", 100ms).bytes().is_empty()
    log_in("ann-second")
    expect finishes_at_once("ann-second") == ["04:00Z"]
    expect last_line(send("ann", "0m")) == "OK extended=1"
    expect finishes_at_once("ann-second") == ["04:30Z"]
  })
}

test "while a change is stuck, its owner isn't given a listing, but others are" {
  with_server(() => {
    ask_for_oak("ann")
    log_in("ann-later")
    log_in("bob")
    set_disk_fault(:slow(40s))
    _ = write_bytes("ann", "ACCEPT 1\n", 1s)
    expect send("bob", "BOOKINGS") == "OK bookings=0"
    expect write_bytes("ann-later", "BOOKINGS\n", 31s).bytes().starts_with("ERR busy ")
    set_disk_fault(:ok)
    expect write_bytes("ann", "", 60s).bytes().ends_with("OK booking=1\n")
    expect last_line(send("ann-later", "BOOKINGS")) == "OK bookings=1"
  })
}

test "a caller who stops reading holds up only their own listings, and only if a change is waiting" {
  with_server(() => {
    book_oak_and_elm()
    for connection in ["ann-later", "bob"] { log_in(connection) }

    // The replies to these are more than the network holds, and come after she has stopped reading.
    set_disk_fault(:slow(1s))
    last = each("EXTEND 1 30m", "SOONER")
    _ = write_bytes("ann", "EXTEND 2 30m\n{"BOOKINGS\n".repeat(600)}{last}\n", 10ms)
    wait(2s)
    expect write_bytes("bob", "BOOKINGS\n", 100ms).bytes() == "OK bookings=0\n"
    if last == "SOONER" {
      expect finishes(send("ann-later", "BOOKINGS")) == ["04:00Z", "01:30Z"]
      return
    }

    expect write_bytes("ann-later", "BOOKINGS\n", 29s).bytes().is_empty()
    expect write_bytes("ann-later", "", 2s).bytes().starts_with("ERR busy ")
    _ = write_bytes_until("ann", "", 10s, reply => reply.bytes().ends_with("OK extended=1\n"))
    expect finishes(send("ann-later", "BOOKINGS")) == ["04:30Z", "01:30Z"]
  })
}

test "connections that each send listings and changes at the same instant all get their replies" {
  with_server(() => {
    book_oak_for_ann()
    names: List<Text> = ["ann-0", "ann-1", "ann-2"]
    for name in names { log_in(name) }

    lines = "BOOKINGS\nEXTEND 1 1m\n".repeat(2)
    for replies in simulate(only: [], () => tasks.map(names, name => {
      write_bytes_until(name, lines, 10s, reply => reply.bytes().utf8_lossy().count("OK ") == 4)
    })) {
      endings =
        replies.bytes().utf8_lossy().lines().filter(line => line.starts_with("OK ")).join(" ")
      expect endings == "OK bookings=1 OK extended=1 OK bookings=1 OK extended=1"
    }
  })
}

type Step = extend | list | other | send_lines | send_and_leave | pause
type Steps = List<Step> where it.size <= 20

// Each EXTEND adds a different power of two minutes to Ann's booking, so a listing shows just which
// of them have been made.
data UnsentRequest { step: Step, adds_minutes: Int = 0 }

// `asked_before` is the minutes that all the earlier requests asked for, on every connection.
data SentRequest { step: Step, asked_before: Int }

// One of Ann's connections.
data Pipeline {
  name: Text,
  unsent: List<UnsentRequest> = [],
  sent: List<SentRequest> = [],
  received: Text = "",
}

fn Pipeline.send_lines(edit self, edit asked: Int) {
  var lines = ""
  for UnsentRequest { step, adds_minutes } in @unsent {
    lines += match step {
      :extend => "EXTEND 1 {adds_minutes}m\n"
      :list => "BOOKINGS\n"
      else => "{sim.one_of(["SOONER", "CANCEL 9", "BOKINGS"])}\n"
    }

    @sent.push(SentRequest { step, asked_before: asked })
    asked += adds_minutes
  }

  @unsent.clear()
  @received += write_bytes(@name, lines, 10ms).bytes().utf8_lossy()
}

fn minutes_added(listing: Str) -> Int {
  expect last_line(listing) == "OK bookings=1"
  (_, end) = cut_last_end(plans_in(listing, "BOOKING").values()[0])
  (end - (time.parse("2027-03-01T10:00:00Z") else panic("that isn't a time"))).seconds() / 60
}

// Every request has its reply, in order, and each listing has all that was to come of those before.
fn Pipeline.check_replies(self, made: Int) {
  var replies: List<Text> = [""]
  for line in @received.lines() {
    replies[replies.size - 1] += "{line}\n"
    if line.starts_with("OK ") or line.starts_with("ERR ") { replies.push("") }
  }

  expect replies.size == @sent.size + 1
  for i, SentRequest { step, asked_before } in @sent {
    if step is :extend { expect last_line(replies[i]) == "OK extended=1" }
    if step is :list {
      expect (minutes_added(replies[i]) & asked_before) == (made & asked_before)
    }
  }
}

test "however requests overlap, each listing is the last word on all before it" (steps: Steps) {
  with_server(() => {
    book_oak_for_ann()
    var pipelines = List.filled_by(3, i => Pipeline { name: "ann-{i}" }), asked = 0
    for pipeline in pipelines { log_in(pipeline.name) }

    set_disk_fault(:slow(600ms), optional: true)
    for i, step in steps {
      edit pipeline = pipelines[Sim.below(3)]
      match step {
        :extend | :list | :other => {
          adds_minutes = if step is :extend { 1 << i } else { 0 }
          pipeline.unsent.push(UnsentRequest { step, adds_minutes })
          if Sim.below(2) == 0 { pipeline.send_lines(edit asked) }
        }
        :send_lines => pipeline.send_lines(edit asked)
        :send_and_leave => {
          pipeline.send_lines(edit asked)
          close(pipeline.name)
          pipeline = Pipeline { name: pipeline.name }
          log_in(pipeline.name)
        }
        :pause => wait(400ms)
      }
    }

    for edit pipeline in pipelines {
      pipeline.unsent.push(UnsentRequest { step: :list })
      pipeline.send_lines(edit asked)
    }

    wait(20s)
    made = minutes_added(send("ann", "BOOKINGS"))
    for edit pipeline in pipelines {
      pipeline.send_lines(edit asked)
      pipeline.check_replies(made)
    }
  })
}

// These tests run the real main on a simulated network, disk and clock.
import sim
import tasks
import time
import server/scenarios {
  checkpoint, close, kill, run_command, send_sigterm, set_disk_fault, start, wait, write_bytes,
  write_bytes_until, write_file,
}
import ./scenes/helpers {
  accept_first, all_of_oak, any_job, ask_for_oak, book, book_oak_and_elm, book_oak_for_ann, busy,
  changed, cluster_file, cut_last_end, finishes, last_line, log_in, missing, no_room, oak, pieces,
  plans_in, restart_for, send, set_clock, usual_terms, with_server,
}

with scenarios

test "a shutdown answers the requests that have arrived" {
  with_server(() => {
    book_oak_for_ann()
    set_disk_fault(:slow(500ms))
    for _ in 0..2 { _ = write_bytes("ann", "EXTEND 1 1m\n", 100ms) }

    send_sigterm()
    expect write_bytes("ann", "", 1s).bytes().utf8_lossy().count("OK extended=1") == 2
  })
}

test "a shutdown doesn't wait for an idle caller" {
  with_server(() => {
    log_in("ann")
    since = checkpoint()
    send_sigterm()
    expect since.exit_codes() == [0]
    expect checkpoint().at - since.at < 1000
  })
}

test "a caller who gives up on a slow ACCEPT finds the booking when they check" {
  with_server(() => {
    ask_for_oak("ann")
    set_disk_fault(:slow(8s))
    expect write_bytes("ann", "ACCEPT 1\n", 2s).bytes().is_empty()
    close("ann")
    log_in("ann-later")
    expect last_line(send("ann-later", "BOOKINGS")) == "OK bookings=1"
  })
}

test "whatever became of an unanswered request, the next listing is the last word on it" {
  with_server(() => {
    book_oak_for_ann()
    expect last_line(send("ann", all_of_oak)) == "OK offers=1"
    log_in("ann-later")
    ask_for_oak("bob")

    // Her change may have to wait behind Bob's, which takes the room that she was offered.
    set_disk_fault(:slow(each(300ms, 4s)))
    if each(false, true) { _ = write_bytes("bob", "ACCEPT 1\n", 10ms) }
    _ = write_bytes("ann", "{each("ACCEPT 2", "EXTEND 1 5m", "CANCEL 1")}\n", 10ms)
    if each(false, true) { close("ann") }

    listed = send("ann-later", "BOOKINGS")
    expect last_line(listed).starts_with("OK bookings=")
    wait(20s)
    expect send("ann-later", "BOOKINGS") == listed
  })
}

test "while a change is stuck, its owner isn't given a listing, but others are" {
  with_server(() => {
    ask_for_oak("ann")
    log_in("ann-later")
    log_in("bob")
    set_disk_fault(:slow(40s))
    _ = write_bytes("ann", "ACCEPT 1\n", 1s)
    expect send("bob", "BOOKINGS") == "OK bookings=0"
    expect write_bytes("ann-later", "BOOKINGS\n", 31s).bytes().starts_with("ERR busy ")
    set_disk_fault(:ok)
    expect write_bytes("ann", "", 60s).bytes().ends_with("OK booking=1\n")
    expect last_line(send("ann-later", "BOOKINGS")) == "OK bookings=1"
  })
}

test "a departed researcher's bookings stay, until a new token under their name cancels them" {
  with_server(() => {
    book_oak_for_ann()
    send_sigterm()
    start(["TOKENS=bob:bob-0123456789abcdef"])
    log_in("bob")
    expect pieces(send("bob", all_of_oak)) == ["oak start=10:00Z end=11:00Z"]

    send_sigterm()
    start(["TOKENS=ann:operator-0123456789abcdef"])
    expect send("operator", "LOGIN operator-0123456789abcdef") == "OK hello ann"
    expect plans_in(send("operator", "BOOKINGS"), "BOOKING").keys() == [1]
    expect send("operator", "CANCEL 1") == "OK canceled"
    expect pieces(send("operator", all_of_oak)) == ["oak start=09:00Z end=10:00Z"]
  })
}

test "the server won't start on a cluster that can't keep its promises" {
  with_server(() => {
    book_oak_for_ann()
    send_sigterm()

    write_file("cluster.json", cluster_file([
      each(oak.replace("64", "63"), oak.replace("oak", "yew")),
    ]))
    refused = run_command("--listen 127.0.0.1:8090 --cluster cluster.json")
    expect refused.exit_code == 2 and refused.stderr.contains("too small for its bookings")

    write_file("cluster.json", cluster_file([oak]))
    start([])
    log_in("ann-later")
    expect last_line(send("ann-later", "BOOKINGS")) == "OK bookings=1"
  })
}

test "a fast clock lets a shrunken cluster through, until a restart once it's right" {
  with_server(() => {
    book_oak_for_ann()
    set_clock("2031-03-01T09:00:00Z")
    send_sigterm()
    write_file("cluster.json", cluster_file([oak.replace("64", "32")]))
    start([])

    set_clock("2027-03-01T08:57:30Z")
    log_in("ann-later")
    expect send("ann-later", "BOOKINGS").contains(" processors=64 ")
    send_sigterm()
    expect run_command("--listen 127.0.0.1:8090 --cluster cluster.json").exit_code == 2
  })
}

test "the server starts on a full disk, and still lists bookings" {
  with_server(() => {
    book_oak_for_ann()
    send_sigterm()
    set_disk_fault(:full)
    start([])
    ask_for_oak("ann-later")
    expect last_line(send("ann-later", "BOOKINGS")) == "OK bookings=1"
    expect send("ann-later", "ACCEPT 1").starts_with("ERR down ")
  })
}

test "a listing is the last word on a change that was sent behind another" {
  with_server(() => {
    book_oak_and_elm()
    expect last_line(send("ann", "JOB {usual_terms} sizes=64:2h")) == "OK offers=1"
    set_disk_fault(:slow(3s))
    second = each("EXTEND 1 30m", "CANCEL 1", "ACCEPT 1")
    if each(false, true) {
      _ = write_bytes("ann", "EXTEND 2 30m\n{second}\n", 1s)
    } else {
      for line in ["EXTEND 2 30m", second] { _ = write_bytes("ann", "{line}\n", 500ms) }
    }

    if each(false, true) { close("ann") }
    log_in("ann-later")
    listed = send("ann-later", "BOOKINGS")
    expect finishes(listed).has("01:30Z")
    wait(20s)
    expect send("ann-later", "BOOKINGS") == listed
  })
}

test "a caller who stops reading holds up only their own listings, and only if a change is waiting" {
  with_server(() => {
    book_oak_and_elm()
    for connection in ["ann-later", "bob"] { log_in(connection) }

    // The replies to these are more than the network holds, and come after she has stopped reading.
    set_disk_fault(:slow(1s))
    last = each("EXTEND 1 30m", "SOONER")
    _ = write_bytes("ann", "EXTEND 2 30m\n{"BOOKINGS\n".repeat(600)}{last}\n", 10ms)
    wait(2s)
    expect write_bytes("bob", "BOOKINGS\n", 100ms).bytes() == "OK bookings=0\n"
    if last == "SOONER" {
      expect finishes(send("ann-later", "BOOKINGS")) == ["04:00Z", "01:30Z"]
      return
    }

    expect write_bytes("ann-later", "BOOKINGS\n", 29s).bytes().is_empty()
    expect write_bytes("ann-later", "", 2s).bytes().starts_with("ERR busy ")
    _ = write_bytes_until("ann", "", 10s, reply => reply.bytes().ends_with("OK extended=1\n"))
    expect finishes(send("ann-later", "BOOKINGS")) == ["04:30Z", "01:30Z"]
  })
}

test "connections that each send listings and changes at the same instant all get their replies" {
  with_server(() => {
    book_oak_for_ann()
    names: List<Text> = ["ann-0", "ann-1", "ann-2"]
    for name in names { log_in(name) }

    lines = "BOOKINGS\nEXTEND 1 1m\n".repeat(2)
    for replies in simulate(only: [], () => tasks.map(names, name => {
      write_bytes_until(name, lines, 10s, reply => reply.bytes().utf8_lossy().count("OK ") == 4)
    })) {
      endings =
        replies.bytes().utf8_lossy().lines().filter(line => line.starts_with("OK ")).join(" ")
      expect endings == "OK bookings=1 OK extended=1 OK bookings=1 OK extended=1"
    }
  })
}

type Step = extend | list | other | send_lines | send_and_leave | pause
type Steps = List<Step> where it.size <= 20

// Each EXTEND adds a different power of two minutes to Ann's booking, so a listing shows just which
// of them have been made.
data UnsentRequest { step: Step, adds_minutes: Int = 0 }

// `asked_before` is the minutes that all the earlier requests asked for, on every connection.
data SentRequest { step: Step, asked_before: Int }

// One of Ann's connections.
data Pipeline {
  name: Text,
  unsent: List<UnsentRequest> = [],
  sent: List<SentRequest> = [],
  received: Text = "",
}

fn Pipeline.send_lines(edit self, edit asked: Int) {
  var lines = ""
  for UnsentRequest { step, adds_minutes } in @unsent {
    lines += match step {
      :extend => "EXTEND 1 {adds_minutes}m\n"
      :list => "BOOKINGS\n"
      else => "{sim.one_of(["SOONER", "CANCEL 9", "BOKINGS"])}\n"
    }

    @sent.push(SentRequest { step, asked_before: asked })
    asked += adds_minutes
  }

  @unsent.clear()
  @received += write_bytes(@name, lines, 10ms).bytes().utf8_lossy()
}

// Every request has its reply, in order, and each listing has all that was to come of those before.
fn Pipeline.check_replies(self, made: Int) {
  var replies: List<Text> = [""]
  for line in @received.lines() {
    replies[replies.size - 1] += "{line}\n"
    if line.starts_with("OK ") or line.starts_with("ERR ") { replies.push("") }
  }

  expect replies.size == @sent.size + 1
  for i, SentRequest { step, asked_before } in @sent {
    if step is :extend { expect last_line(replies[i]) == "OK extended=1" }
    if step is :list {
      expect (minutes_added(replies[i]) & asked_before) == (made & asked_before)
    }
  }
}

fn minutes_added(listing: Str) -> Int {
  expect last_line(listing) == "OK bookings=1"
  (_, end) = cut_last_end(plans_in(listing, "BOOKING").values()[0])
  (end - (time.parse("2027-03-01T10:00:00Z") else panic("that isn't a time"))).seconds() / 60
}

test "however requests overlap, each listing is the last word on all before it" (steps: Steps) {
  with_server(() => {
    book_oak_for_ann()
    var pipelines = List.filled_by(3, i => Pipeline { name: "ann-{i}" }), asked = 0
    for pipeline in pipelines { log_in(pipeline.name) }

    set_disk_fault(:slow(600ms), optional: true)
    for i, step in steps {
      edit pipeline = pipelines[Sim.below(3)]
      match step {
        :extend | :list | :other => {
          adds_minutes = if step is :extend { 1 << i } else { 0 }
          pipeline.unsent.push(UnsentRequest { step, adds_minutes })
          if Sim.below(2) == 0 { pipeline.send_lines(edit asked) }
        }
        :send_lines => pipeline.send_lines(edit asked)
        :send_and_leave => {
          pipeline.send_lines(edit asked)
          close(pipeline.name)
          pipeline = Pipeline { name: pipeline.name }
          log_in(pipeline.name)
        }
        :pause => wait(400ms)
      }
    }

    for edit pipeline in pipelines {
      pipeline.unsent.push(UnsentRequest { step: :list })
      pipeline.send_lines(edit asked)
    }

    wait(20s)
    made = minutes_added(send("ann", "BOOKINGS"))
    for edit pipeline in pipelines {
      pipeline.send_lines(edit asked)
      pipeline.check_replies(made)
    }
  })
}

// Ann's EXTEND meets a sync that fails, and she connects again.
fn leave_an_extension_in_doubt() {
  book_oak_and_elm()
  set_disk_fault(:error)
  reply = write_bytes("ann", "EXTEND 1 30m\n", 10s)
  expect reply.bytes().starts_with("ERR down ") and reply.is_closed()
  log_in("ann")
}

test "while a change is in doubt, its owner gets no listing until a restart, but others do" {
  with_server(() => {
    leave_an_extension_in_doubt()
    log_in("bob")
    for _ in 0..3 {
      expect send("ann", "BOOKINGS") == busy
      expect send("bob", "BOOKINGS") == "OK bookings=0"
      wait(20s)
    }

    kill()
    set_disk_fault(:ok)
    start([])
    log_in("ann-later")
    listed = send("ann-later", "BOOKINGS")
    expect finishes(listed).size == 2
    restart_for(["ann"])
    expect send("ann", "BOOKINGS") == listed
  })
}

test "once the disk recovers, a change that was in doubt is listed as it will stay" {
  with_server(() => {
    leave_an_extension_in_doubt()
    set_disk_fault(:ok)
    wait(5s)
    listed = send("ann", "BOOKINGS")
    expect finishes(listed).size == 2
    restart_for(["ann"])
    expect send("ann", "BOOKINGS") == listed
  })
}

test "a doubt that the disk has got over doesn't come back when another's change is in doubt" {
  with_server(() => {
    leave_an_extension_in_doubt()
    log_in("bob")
    set_disk_fault(:ok)
    if each(false, true) { wait(5s) } else { expect book("bob", "sizes=1:1h") == "OK booking=3" }
    set_disk_fault(:error)
    expect book("bob", "sizes=1:1h").starts_with("ERR down ")
    log_in("bob")
    expect send("bob", "BOOKINGS") == busy
    expect finishes(send("ann", "BOOKINGS")) == ["04:00Z", "01:00Z"]
  })
}

test "when two changes meet a failing disk at once, each owner's listing is refused or stands" {
  with_server(() => {
    book_oak_and_elm()
    ask_for_oak("bob")
    for name in ["ann-later", "bob-later"] { log_in(name) }

    set_disk_fault(:error)
    requests = [("ann", "EXTEND 1 30m"), ("bob", "ACCEPT 1")]
    replies = simulate(only: [], () => tasks.map(requests, ((name, line)) => {
      expect send(name, line).starts_with("ERR down ")
      send("{name}-later", "BOOKINGS")
    }))

    expect replies.has(busy)

    set_disk_fault(:ok)
    restart_for(["ann-later", "bob-later"])
    for i, (name, _) in requests {
      expect replies[i] == busy or replies[i] == send("{name}-later", "BOOKINGS")
    }
  })
}

type Mishap = change | fail_a_sync | fill_the_disk | mend_the_disk | list | restart
type Mishaps = List<Mishap> where it.size <= 12

// Asks for a change that the store would allow, on a new connection. Returns whether it was saved.
fn try_a_change(name: Str, own_booking: Int) -> Bool {
  connection = "{name}-change"
  log_in(connection)
  reply = if Sim.below(2) == 0 {
    last_line(send(connection, "EXTEND {own_booking} 1m"))
  } else {
    last_line(accept_first(connection, send(connection, "JOB memory=1G sizes=1:1m")))
  }

  close(connection)
  expect reply.starts_with("OK ") or reply.starts_with("ERR down ")
  reply.starts_with("OK ")
}

test "whatever the disk does, a listing is refused just while its researcher has a change in doubt" (
  steps: Mishaps,
) {
  with_server(() => {
    names: List<Text> = ["ann", "bob"]
    for i, name in names {
      log_in(name)
      expect book(name, "sizes=1:1h") == "OK booking={i + 1}"
    }

    // The store refuses changes after a failed sync, so only the one that met it is in doubt.
    var in_doubt: Int? = none, listed: List<Text?> = [none, none]
    for step in steps + [:list, :restart, :list] {
      at = Sim.below(2)
      match step {
        :change | :fail_a_sync | :fill_the_disk if in_doubt is not none =>
          expect not try_a_change(names[at], at + 1)
        :change => {
          expect try_a_change(names[at], at + 1)
          listed[at] = none
        }
        :fail_a_sync => {
          set_disk_fault(:error)
          expect not try_a_change(names[at], at + 1)
          in_doubt = at
          listed[at] = none
        }
        :fill_the_disk => {
          set_disk_fault(:full)
          expect not try_a_change(names[at], at + 1)
          expect last_line(send(names[at], "BOOKINGS")).starts_with("OK bookings=")
          set_disk_fault(:ok)
          wait(5s)
        }
        :mend_the_disk | :restart => {
          set_disk_fault(:ok)
          if step is :restart { restart_for(names) } else { wait(5s) }
          in_doubt = none
        }
        :list => for i, name in names {
          reply = send(name, "BOOKINGS")
          expect (reply == busy) == (in_doubt == i)
          if reply == busy { continue }
          expect reply == (listed[i] else reply)
          listed[i] = reply
        }
      }
    }
  })
}

// What a researcher has been told. Each offer and booking is its text, without its heading.
data Researcher {
  name: Text,
  open: Map<Int, Text> = Map(),
  last_number: Int = 0,
  promised: Map<Int, Text> = Map(),
  moving: Int? = none,  // The booking that the open offers are for moving.
  has_extended_it: Bool = false,
}

// The reply's offers, if any, replace those that were open, and have new numbers.
fn Researcher.note_round(edit self, reply: Str) {
  @open = plans_in(reply, "OFFER")
  for number, _ in @open {
    expect number > @last_number
    @last_number = number
  }
}

// Sends a JOB or an ABANDON.
fn Researcher.start_afresh(edit self, request: Str) {
  @note_round(send(@name, request))
  @moving = none
}

fn Researcher.ask_to_move(edit self, id: Int) {
  reply = send(@name, "MOVE {id} after=2027-03-01T{10 + Sim.below(3)}:00Z")
  current = @promised.get(id) else {
    expect reply == missing
    return
  }

  expect plans_in(reply, "CURRENT") == Map.of_pairs([(id, current)])
  @note_round(reply)
  @moving = id
  @has_extended_it = false
}

fn Researcher.accept(edit self, number: Int) {
  reply = send(@name, "ACCEPT {number}")
  shown = @open.get(number) else {
    expect reply.starts_with(if number <= @last_number { "ERR lapsed " } else { "ERR missing " })
    return
  }

  if @moving is some(id) and not @promised.has(id) {
    expect reply == missing
  } else if @moving is not none and @has_extended_it {
    expect reply == changed
  } else if not last_line(reply).starts_with("ERR taken ") {
    if @moving is some(id) { @promised.swap_remove(id) }
    booked = plans_in(reply, "BOOKING")
    expect booked.values() == [shown]
    for id, plan in booked { expect @promised.put(id, plan) is none }
  }

  @note_round(reply)
}

fn Researcher.extend(edit self, id: Int) {
  minutes = 1 + Sim.below(90)
  reply = send(@name, "EXTEND {id} {minutes}m")
  current = @promised.get(id) else {
    expect reply == missing
    return
  }

  if reply == no_room { return }
  expect last_line(reply) == "OK extended={id}"
  longer = plans_in(reply, "BOOKING").values()[0]
  (kept, end) = cut_last_end(current)
  expect cut_last_end(longer) == (kept, end + 1m * minutes)
  @promised[id] = longer
  if @moving == id { @has_extended_it = true }
}

fn Researcher.cancel(edit self, id: Int) {
  is_own = @promised.swap_remove(id) is not none
  expect send(@name, "CANCEL {id}").starts_with(if is_own { "OK canceled" } else { "ERR missing " })
}

type Action =
  | ask
  | ask_to_move
  | move_at_once
  | accept
  | accept_any_number
  | abandon
  | extend
  | cancel
  | fall_silent
  | lose_power

type Actions = List<Action> where it.size <= 24

test "whatever two researchers do, each has just what they were shown and promised" (
  actions: Actions,
) {
  with_server(() => {
    var both = [Researcher { name: "ann" }, Researcher { name: "bob" }]
    for one in both { log_in(one.name) }

    for action in actions {
      // They both have offers to begin with, so that they compete for the same room.
      for edit one in both {
        if one.open.is_empty() and action is :accept { one.start_afresh(any_job()) }
      }

      edit one = both[Sim.below(2)]
      match action {
        :ask => one.start_afresh(any_job())
        :ask_to_move => one.ask_to_move(1 + Sim.below(3))
        :move_at_once => if not one.promised.is_empty() {
          one.ask_to_move(sim.one_of(one.promised.keys()))
          one.accept(sim.one_of(one.open.keys()))
        }
        :accept => one.accept(sim.one_of(one.open.keys()))
        :accept_any_number => one.accept(1 + Sim.below(one.last_number + 1))
        :abandon => one.start_afresh("ABANDON")
        :extend => one.extend(1 + Sim.below(3))
        :cancel => one.cancel(1 + Sim.below(3))
        :fall_silent => {
          wait(2m, jumps: 2)
          for edit silent in both { silent.open.clear() }
        }
        :lose_power => {
          restart_for(both.map(cut_off => cut_off.name))
          for edit cut_off in both {
            cut_off = Researcher { name: cut_off.name, promised: cut_off.promised }
          }
        }
      }

      for owner in both {
        expect plans_in(send(owner.name, "BOOKINGS"), "BOOKING") == owner.promised
      }
    }
  })
}

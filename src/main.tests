// These tests run the real main on a simulated network, disk and clock.
import sim
import server/scenarios {
  checkpoint, run_command, send_sigterm, set_disk_fault, start, wait, write_bytes, write_file,
}
import ./scenes/helpers {
  all_of_oak, any_job, ask_for_oak, book_oak_for_ann, changed, cluster_file, cut_last_end,
  last_line, log_in, missing, no_room, oak, pieces, plans_in, restart_for, send, set_clock,
  with_server,
}

with scenarios

test "a shutdown answers the requests that have arrived" {
  with_server(() => {
    book_oak_for_ann()
    set_disk_fault(:slow(500ms))
    for _ in 0..2 { _ = write_bytes("ann", "EXTEND 1 1m\n", 100ms) }

    send_sigterm()
    expect write_bytes("ann", "", 1s).bytes().utf8_lossy().count("OK extended=1") == 2
  })
}

test "a shutdown doesn't wait for an idle caller" {
  with_server(() => {
    log_in("ann")
    since = checkpoint()
    send_sigterm()
    expect since.exit_codes() == [0]
    expect checkpoint().at - since.at < 1000
  })
}

test "a departed researcher's bookings stay, until a new token under their name cancels them" {
  with_server(() => {
    book_oak_for_ann()
    send_sigterm()
    start(["TOKENS=bob:bob-0123456789abcdef"])
    log_in("bob")
    expect pieces(send("bob", all_of_oak)) == ["oak start=10:00Z end=11:00Z"]

    send_sigterm()
    start(["TOKENS=ann:operator-0123456789abcdef"])
    expect send("operator", "LOGIN operator-0123456789abcdef") == "OK hello ann"
    expect plans_in(send("operator", "BOOKINGS"), "BOOKING").keys() == [1]
    expect send("operator", "CANCEL 1") == "OK canceled"
    expect pieces(send("operator", all_of_oak)) == ["oak start=09:00Z end=10:00Z"]
  })
}

test "the server won't start on a cluster that can't keep its promises" {
  with_server(() => {
    book_oak_for_ann()
    send_sigterm()

    write_file("cluster.json", cluster_file([
      each(oak.replace("64", "63"), oak.replace("oak", "yew")),
    ]))
    refused = run_command("--listen 127.0.0.1:8090 --cluster cluster.json")
    expect refused.exit_code == 2 and refused.stderr.contains("too small for its bookings")

    write_file("cluster.json", cluster_file([oak]))
    start([])
    log_in("ann-later")
    expect last_line(send("ann-later", "BOOKINGS")) == "OK bookings=1"
  })
}

test "a fast clock lets a shrunken cluster through, until a restart once it's right" {
  with_server(() => {
    book_oak_for_ann()
    set_clock("2031-03-01T09:00:00Z")
    send_sigterm()
    write_file("cluster.json", cluster_file([oak.replace("64", "32")]))
    start([])

    set_clock("2027-03-01T08:57:30Z")
    log_in("ann-later")
    expect send("ann-later", "BOOKINGS").contains(" processors=64 ")
    send_sigterm()
    expect run_command("--listen 127.0.0.1:8090 --cluster cluster.json").exit_code == 2
  })
}

test "the server starts on a full disk, and still lists bookings" {
  with_server(() => {
    book_oak_for_ann()
    send_sigterm()
    set_disk_fault(:full)
    start([])
    ask_for_oak("ann-later")
    expect last_line(send("ann-later", "BOOKINGS")) == "OK bookings=1"
    expect send("ann-later", "ACCEPT 1").starts_with("ERR down ")
  })
}

// What a researcher has been told. Each offer and booking is its text, without its heading.
data Researcher {
  name: Text,
  open: Map<Int, Text> = Map(),
  last_number: Int = 0,
  promised: Map<Int, Text> = Map(),
  moving: Int? = none,  // The booking that the open offers are for moving.
  has_extended_it: Bool = false,
}

// The reply's offers, if any, replace those that were open, and have new numbers.
fn Researcher.note_round(edit self, reply: Str) {
  @open = plans_in(reply, "OFFER")
  for number, _ in @open {
    expect number > @last_number
    @last_number = number
  }
}

// Sends a JOB or an ABANDON.
fn Researcher.start_afresh(edit self, request: Str) {
  @note_round(send(@name, request))
  @moving = none
}

fn Researcher.ask_to_move(edit self, id: Int) {
  reply = send(@name, "MOVE {id} after=2027-03-01T{10 + Sim.below(3)}:00Z")
  current = @promised.get(id) else {
    expect reply == missing
    return
  }

  expect plans_in(reply, "CURRENT") == Map.of_pairs([(id, current)])
  @note_round(reply)
  @moving = id
  @has_extended_it = false
}

fn Researcher.accept(edit self, number: Int) {
  reply = send(@name, "ACCEPT {number}")
  shown = @open.get(number) else {
    expect reply.starts_with(if number <= @last_number { "ERR lapsed " } else { "ERR missing " })
    return
  }

  if @moving is some(id) and not @promised.has(id) {
    expect reply == missing
  } else if @moving is not none and @has_extended_it {
    expect reply == changed
  } else if not last_line(reply).starts_with("ERR taken ") {
    if @moving is some(id) { @promised.swap_remove(id) }
    booked = plans_in(reply, "BOOKING")
    expect booked.values() == [shown]
    for id, plan in booked { expect @promised.put(id, plan) is none }
  }

  @note_round(reply)
}

fn Researcher.extend(edit self, id: Int) {
  minutes = 1 + Sim.below(90)
  reply = send(@name, "EXTEND {id} {minutes}m")
  current = @promised.get(id) else {
    expect reply == missing
    return
  }

  if reply == no_room { return }
  expect last_line(reply) == "OK extended={id}"
  longer = plans_in(reply, "BOOKING").values()[0]
  (kept, end) = cut_last_end(current)
  expect cut_last_end(longer) == (kept, end + 1m * minutes)
  @promised[id] = longer
  if @moving == id { @has_extended_it = true }
}

fn Researcher.cancel(edit self, id: Int) {
  is_own = @promised.swap_remove(id) is not none
  expect send(@name, "CANCEL {id}").starts_with(if is_own { "OK canceled" } else { "ERR missing " })
}

type Action =
  | ask
  | ask_to_move
  | move_at_once
  | accept
  | accept_any_number
  | abandon
  | extend
  | cancel
  | fall_silent
  | lose_power

type Actions = List<Action> where it.size <= 24

test "whatever two researchers do, each has just what they were shown and promised" (
  actions: Actions,
) {
  with_server(() => {
    var both = [Researcher { name: "ann" }, Researcher { name: "bob" }]
    for one in both { log_in(one.name) }

    for action in actions {
      // They both have offers to begin with, so that they compete for the same room.
      for edit one in both {
        if one.open.is_empty() and action is :accept { one.start_afresh(any_job()) }
      }

      edit one = both[Sim.below(2)]
      match action {
        :ask => one.start_afresh(any_job())
        :ask_to_move => one.ask_to_move(1 + Sim.below(3))
        :move_at_once => if not one.promised.is_empty() {
          one.ask_to_move(sim.one_of(one.promised.keys()))
          one.accept(sim.one_of(one.open.keys()))
        }
        :accept => one.accept(sim.one_of(one.open.keys()))
        :accept_any_number => one.accept(1 + Sim.below(one.last_number + 1))
        :abandon => one.start_afresh("ABANDON")
        :extend => one.extend(1 + Sim.below(3))
        :cancel => one.cancel(1 + Sim.below(3))
        :fall_silent => {
          wait(2m, jumps: 2)
          for edit silent in both { silent.open.clear() }
        }
        :lose_power => {
          restart_for(both.map(cut_off => cut_off.name))
          for edit cut_off in both {
            cut_off = Researcher { name: cut_off.name, promised: cut_off.promised }
          }
        }
      }

      for owner in both {
        expect plans_in(send(owner.name, "BOOKINGS"), "BOOKING") == owner.promised
      }
    }
  })
}

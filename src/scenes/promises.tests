// Two researchers do anything at all, and a model keeps track of what each has been told.
import sim
import server/scenarios { wait }
import ./helpers {
  any_job, changed, cut_last_end, last_line, log_in, missing, no_room, plans_in, restart_for, send,
  with_server,
}

with scenarios

// What a researcher has been told. Each offer and booking is its text, without its heading.
data Researcher {
  name: Text,
  open: Map<Int, Text> = Map(),
  last_number: Int = 0,
  promised: Map<Int, Text> = Map(),
  moving: Int? = none,  // The booking that the open offers are for moving.
  has_extended_it: Bool = false,
}

// The reply's offers, if any, replace those that were open, and have new numbers.
fn Researcher.note_round(edit self, reply: Str) {
  @open = plans_in(reply, "OFFER")
  for number, _ in @open {
    expect number > @last_number
    @last_number = number
  }
}

// Sends a JOB or an ABANDON.
fn Researcher.start_afresh(edit self, request: Str) {
  @note_round(send(@name, request))
  @moving = none
}

fn Researcher.ask_to_move(edit self, id: Int) {
  reply = send(@name, "MOVE {id} after=2027-03-01T{10 + Sim.below(3)}:00Z")
  current = @promised.get(id) else {
    expect reply == missing
    return
  }

  expect plans_in(reply, "CURRENT") == Map.of_pairs([(id, current)])
  @note_round(reply)
  @moving = id
  @has_extended_it = false
}

fn Researcher.accept(edit self, number: Int) {
  reply = send(@name, "ACCEPT {number}")
  shown = @open.get(number) else {
    expect reply.starts_with(if number <= @last_number { "ERR lapsed " } else { "ERR missing " })
    return
  }

  if @moving is some(id) and not @promised.has(id) {
    expect reply == missing
  } else if @moving is not none and @has_extended_it {
    expect reply == changed
  } else if not last_line(reply).starts_with("ERR taken ") {
    if @moving is some(id) { @promised.swap_remove(id) }
    booked = plans_in(reply, "BOOKING")
    expect booked.values() == [shown]
    for id, plan in booked { expect @promised.put(id, plan) is none }
  }

  @note_round(reply)
}

fn Researcher.extend(edit self, id: Int) {
  minutes = 1 + Sim.below(90)
  reply = send(@name, "EXTEND {id} {minutes}m")
  current = @promised.get(id) else {
    expect reply == missing
    return
  }

  if reply == no_room { return }
  expect last_line(reply) == "OK extended={id}"
  longer = plans_in(reply, "BOOKING").values()[0]
  (kept, end) = cut_last_end(current)
  expect cut_last_end(longer) == (kept, end + 1m * minutes)
  @promised[id] = longer
  if @moving == id { @has_extended_it = true }
}

fn Researcher.cancel(edit self, id: Int) {
  is_own = @promised.swap_remove(id) is not none
  expect send(@name, "CANCEL {id}").starts_with(if is_own { "OK canceled" } else { "ERR missing " })
}

type Action =
  | ask
  | ask_to_move
  | move_at_once
  | accept
  | accept_any_number
  | abandon
  | extend
  | cancel
  | fall_silent
  | lose_power

type Actions = List<Action> where it.size <= 24

test "whatever two researchers do, each has just what they were shown and promised" (
  actions: Actions,
) {
  with_server(() => {
    var both = [Researcher { name: "ann" }, Researcher { name: "bob" }]
    for one in both { log_in(one.name) }

    for action in actions {
      // They both have offers to begin with, so that they compete for the same room.
      for edit one in both {
        if one.open.is_empty() and action is :accept { one.start_afresh(any_job()) }
      }

      edit one = both[Sim.below(2)]
      match action {
        :ask => one.start_afresh(any_job())
        :ask_to_move => one.ask_to_move(1 + Sim.below(3))
        :move_at_once => if not one.promised.is_empty() {
          one.ask_to_move(sim.one_of(one.promised.keys()))
          one.accept(sim.one_of(one.open.keys()))
        }
        :accept => one.accept(sim.one_of(one.open.keys()))
        :accept_any_number => one.accept(1 + Sim.below(one.last_number + 1))
        :abandon => one.start_afresh("ABANDON")
        :extend => one.extend(1 + Sim.below(3))
        :cancel => one.cancel(1 + Sim.below(3))
        :fall_silent => {
          wait(2m, jumps: 2)
          for edit silent in both { silent.open.clear() }
        }
        :lose_power => {
          restart_for(both.map(cut_off => cut_off.name))
          for edit cut_off in both {
            cut_off = Researcher { name: cut_off.name, promised: cut_off.promised }
          }
        }
      }

      for owner in both {
        expect plans_in(send(owner.name, "BOOKINGS"), "BOOKING") == owner.promised
      }
    }
  })
}

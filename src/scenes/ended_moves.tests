// Extending a booking ends every move of it that's under way.
import sim
import server/scenarios { move_clock, wait }
import ./helpers {
  accept_first, ask_for_oak, begun, book, book_oak_and_elm, book_oak_far_ahead, changed, finishes,
  last_line, log_in, missing, no_room, plans_in, race, send, set_clock, undated, with_server,
}

with scenarios

test "extending a booking ends its move, and a new move has the extra time" {
  with_server(() => {
    book_oak_and_elm()
    log_in("ann-second")
    expect undated(send("ann", "MOVE 1"))[3].starts_with("OFFER 1 finish=04:00Z ")
    expect last_line(send(each("ann", "ann-second"), "EXTEND 1 2h")) == "OK extended=1"
    expect send("ann", "ACCEPT 1") == changed
    expect finishes(send("ann", "BOOKINGS")) == ["06:00Z", "01:00Z"]
    expect send("ann", "REFINE").starts_with("ERR job ")
    expect send("ann", "ACCEPT 1").starts_with("ERR lapsed ")

    expect undated(send("ann", "MOVE 1"))[2..5] == [
      "TERMS memory=100G sizes=64:6h restart=never pieces=16 after=00:00Z by=any",
      "OFFER 2 finish=06:00Z processors=64 memory=100G processor-hours=384.00",
      "  PIECE machine=oak start=00:00Z end=06:00Z",
    ]
    expect last_line(send("ann", "EXTEND 2 30m")) == "OK extended=2"
    expect send("ann", "EXTEND 1 0m").starts_with("ERR length ")
    expect send("ann", "EXTEND 1 2920000d").starts_with("ERR length ")
    expect send("ann", "EXTEND 99 1h") == missing
    expect last_line(send("ann", "ACCEPT 2")) == "OK booking=3 replaces=1"
    expect send("ann", "EXTEND 1 30m") == missing
  })
}

test "an extension that finds no room doesn't end a move" {
  with_server(() => {
    book_oak_far_ahead()
    log_in("bob")
    expect book("bob", "sizes=64:1h") == "OK booking=2"
    expect plans_in(send("ann", "MOVE 1 after=2030-03-02T00:00Z"), "OFFER").keys() == [1]
    expect send("ann", "EXTEND 1 1m") == no_room
    expect undated(send("ann", "ACCEPT 1"), "2030-03-02")[1..]
      == ["  PIECE machine=oak start=00:00Z end=04:00Z", "OK booking=3 replaces=1"]
  })
}

test "a move can't be refined once its booking is extended, even after a lapse" {
  with_server(() => {
    book_oak_and_elm()
    _ = send("ann", "MOVE 1")
    expect last_line(send("ann", "EXTEND 1 2h")) == "OK extended=1"
    if each(false, true) {
      wait(5m)
      expect send("ann", "ACCEPT 1").starts_with("ERR lapsed ")
    }

    refusal = each(changed, missing, begun)
    if refusal == missing { expect send("ann", "CANCEL 1") == "OK canceled" }
    if refusal == begun { set_clock("2030-03-01T00:00:00Z") }
    expect send("ann", "REFINE pieces=0").starts_with("ERR pieces ")
    expect send("ann", "REFINE after=2030-03-02T00:00Z") == refusal
    expect send("ann", "REFINE").starts_with("ERR job ")
  })
}

test "the offer of a move that's over is refused as changed, and not as late or taken" {
  with_server(() => {
    book_oak_and_elm()
    _ = send("ann", "MOVE 1 after=any")
    expect last_line(send("ann", "EXTEND 1 2h")) == "OK extended=1"
    if each(false, true) {
      move_clock(5m)
    } else {
      ask_for_oak("bob")
      expect last_line(send("bob", "ACCEPT 1")) == "OK booking=3"
    }

    expect send("ann", "ACCEPT 1") == changed
  })
}

test "when an extension races a move of its booking, just one succeeds" {
  with_server(() => {
    book_oak_and_elm()
    log_in("ann-second")
    _ = send("ann", "MOVE 1")
    var requests = [("ann", "ACCEPT 1"), ("ann-second", "EXTEND 1 2h")]
    if each(false, true) { requests.reverse() }
    replies = race(requests)
    endings = replies.map(reply => last_line(reply)).sorted()
    listed = finishes(send("ann", "BOOKINGS"))
    expect (endings == [changed, "OK extended=1"] and listed == ["06:00Z", "01:00Z"])
      or (endings == [missing, "OK booking=3 replaces=1"] and listed == ["01:00Z", "04:00Z"])
  })
}

type Haggle = move | refine | accept | extend | fall_silent
type Haggles = List<Haggle> where it.size <= 24

test "however a researcher moves and extends a booking, it keeps all the time that was confirmed" (
  steps: Haggles,
) {
  with_server(() => {
    names: List<Text> = ["ann-0", "ann-1"]
    for name in names { log_in(name) }

    expect book("ann-0", "sizes=64:1h") == "OK booking=1"
    var id = 1, hours = 1, offered = names.map(name => send(name, "MOVE 1"))
    for step in steps {
      at = Sim.below(2)
      match step {
        :move => offered[at] = send(names[at], "MOVE {id}")
        :refine => offered[at] = send(names[at], "REFINE")
        :accept => if offered[at].contains("\nOFFER ") {
          if accept_first(names[at], offered[at]).starts_with("BOOKING ") { id += 1 }
        }
        :extend => {
          expect last_line(send(names[at], "EXTEND {id} 1h")) == "OK extended={id}"
          hours += 1
        }
        :fall_silent => wait(2m, jumps: 2)
      }

      for name in names {
        listed = send(name, "BOOKINGS")
        expect listed.starts_with("BOOKING {id} ") and last_line(listed) == "OK bookings=1"
        expect listed.contains(" processor-hours={64 * hours}.00\n")
      }
    }
  })
}

// BOOKINGS is refused while a change of its researcher's may or may not have been saved.
import sim
import tasks
import server/scenarios { close, kill, set_disk_fault, start, wait, write_bytes }
import ./helpers {
  accept_first, ask_for_oak, book, book_oak_and_elm, busy, finishes, last_line, log_in, restart_for,
  send, with_server,
}

with scenarios

// Ann's EXTEND meets a sync that fails, and she connects again.
fn leave_an_extension_in_doubt() {
  book_oak_and_elm()
  set_disk_fault(:error)
  reply = write_bytes("ann", "EXTEND 1 30m\n", 10s)
  expect reply.bytes().starts_with("ERR down ") and reply.is_closed()
  log_in("ann")
}

test "while a change is in doubt, its owner gets no listing until a restart, but others do" {
  with_server(() => {
    leave_an_extension_in_doubt()
    log_in("bob")
    for _ in 0..3 {
      expect send("ann", "BOOKINGS") == busy
      expect send("bob", "BOOKINGS") == "OK bookings=0"
      wait(20s)
    }

    kill()
    set_disk_fault(:ok)
    start([])
    log_in("ann-later")
    listed = send("ann-later", "BOOKINGS")
    expect finishes(listed).size == 2
    restart_for(["ann"])
    expect send("ann", "BOOKINGS") == listed
  })
}

test "once the disk recovers, a change that was in doubt is listed as it will stay" {
  with_server(() => {
    leave_an_extension_in_doubt()
    set_disk_fault(:ok)
    wait(5s)
    listed = send("ann", "BOOKINGS")
    expect finishes(listed).size == 2
    restart_for(["ann"])
    expect send("ann", "BOOKINGS") == listed
  })
}

test "a doubt that the disk has got over doesn't come back when another's change is in doubt" {
  with_server(() => {
    leave_an_extension_in_doubt()
    log_in("bob")
    set_disk_fault(:ok)
    if each(false, true) { wait(5s) } else { expect book("bob", "sizes=1:1h") == "OK booking=3" }
    set_disk_fault(:error)
    expect book("bob", "sizes=1:1h").starts_with("ERR down ")
    log_in("bob")
    expect send("bob", "BOOKINGS") == busy
    expect finishes(send("ann", "BOOKINGS")) == ["04:00Z", "01:00Z"]
  })
}

test "when two changes meet a failing disk at once, each owner's listing is refused or stands" {
  with_server(() => {
    book_oak_and_elm()
    ask_for_oak("bob")
    for name in ["ann-later", "bob-later"] { log_in(name) }

    set_disk_fault(:error)
    requests = [("ann", "EXTEND 1 30m"), ("bob", "ACCEPT 1")]
    replies = simulate(only: [], () => tasks.map(requests, ((name, line)) => {
      expect send(name, line).starts_with("ERR down ")
      send("{name}-later", "BOOKINGS")
    }))

    expect replies.has(busy)

    set_disk_fault(:ok)
    restart_for(["ann-later", "bob-later"])
    for i, (name, _) in requests {
      expect replies[i] == busy or replies[i] == send("{name}-later", "BOOKINGS")
    }
  })
}

type Mishap = change | fail_a_sync | fill_the_disk | mend_the_disk | list | restart
type Mishaps = List<Mishap> where it.size <= 12

// Asks for a change that the store would allow, on a new connection. Returns whether it was saved.
fn try_a_change(name: Str, own_booking: Int) -> Bool {
  connection = "{name}-change"
  log_in(connection)
  reply = if Sim.below(2) == 0 {
    last_line(send(connection, "EXTEND {own_booking} 1m"))
  } else {
    last_line(accept_first(connection, send(connection, "JOB memory=1G sizes=1:1m")))
  }

  close(connection)
  expect reply.starts_with("OK ") or reply.starts_with("ERR down ")
  reply.starts_with("OK ")
}

test "whatever the disk does, a listing is refused just while its researcher has a change in doubt" (
  steps: Mishaps,
) {
  with_server(() => {
    names: List<Text> = ["ann", "bob"]
    for i, name in names {
      log_in(name)
      expect book(name, "sizes=1:1h") == "OK booking={i + 1}"
    }

    // The store refuses changes after a failed sync, so only the one that met it is in doubt.
    var in_doubt: Int? = none, listed: List<Text?> = [none, none]
    for step in steps + [:list, :restart, :list] {
      at = Sim.below(2)
      match step {
        :change | :fail_a_sync | :fill_the_disk if in_doubt is not none =>
          expect not try_a_change(names[at], at + 1)
        :change => {
          expect try_a_change(names[at], at + 1)
          listed[at] = none
        }
        :fail_a_sync => {
          set_disk_fault(:error)
          expect not try_a_change(names[at], at + 1)
          in_doubt = at
          listed[at] = none
        }
        :fill_the_disk => {
          set_disk_fault(:full)
          expect not try_a_change(names[at], at + 1)
          expect last_line(send(names[at], "BOOKINGS")).starts_with("OK bookings=")
          set_disk_fault(:ok)
          wait(5s)
        }
        :mend_the_disk | :restart => {
          set_disk_fault(:ok)
          if step is :restart { restart_for(names) } else { wait(5s) }
          in_doubt = none
        }
        :list => for i, name in names {
          reply = send(name, "BOOKINGS")
          expect (reply == busy) == (in_doubt == i)
          if reply == busy { continue }
          expect reply == (listed[i] else reply)
          listed[i] = reply
        }
      }
    }
  })
}

// Reads a caller's lines as they arrive, even while an earlier one is being answered, and notes
// which of them are changes or listings.
import net
import tasks
import ./backlog { Lines }
import ./connections { Connections, Key }
import ./protocol

const read_size = 4_096

// Adds the bytes to the connection's backlog. The lines are parsed here, since a panic in one of
// the port's methods would end the server.
pub fn receive(key: Key, bytes: [u8]) {
  whole = Connections.complete_lines(key, bytes) else return
  var end: Size = 0, changes_end: Size = 0, has_listing = false
  for line in whole.split('\n') {
    end += line.size + 1
    request = protocol.parse(line.utf8_lossy()) catch _ { continue }
    if request.is_change() { changes_end = end }
    if request is :bookings { has_listing = true }
  }

  Connections.add(key, Lines {
    bytes: whole,
    changes_end,
    has_listing,
    read_time: Clock.monotonic(),
  })
}

// Run this while a line is being answered. It only returns once it's canceled.
pub fn read_ahead(key: Key, socket: net.ConnId) {
  roll_call = key.roll_call()
  while not tasks.is_canceled() {
    if Net.peek(socket) is :quiet { Connections.note_quiet(key) }
    if Connections.is_full(key) {
      _ = roll_call.wait()
      continue
    }

    var bytes = List<u8>()
    outcome = tasks.cancel_on_wake(roll_call, () => Net.read(socket, edit bytes, read_size))
    receive(key, bytes)
    if outcome is :closed | :malformed {
      Connections.note_quiet(key)
      _ = roll_call.wait()
    }
  }
}

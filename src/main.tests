// These tests run the real main on a simulated network, disk and clock.
import server/scenarios { checkpoint, send_sigterm, write_bytes }

with scenarios

const tokens = "TOKENS=ann:ann-0123456789abcdef,bob:bob-0123456789abcdef,cy:cy-0123456789abcdef"

fn with_server(scenario: fn()) {
  scenarios.run(main, settings: [tokens, "--listen", "127.0.0.1:8090"], scenario)
}

// Sends a line on the named connection, which stays open. The reply is empty if there wasn't one.
fn send(connection: Str, line: Str) -> Text {
  write_bytes(connection, "{line}\n", 10s).bytes().utf8_lossy().trim_end()
}

// Opens a connection that's named after the researcher.
fn log_in(name: Str) {
  expect send(name, "LOGIN {name}-0123456789abcdef") == "OK hello {name}"
}

test "a researcher signs in, survives a typing mistake, and leaves" {
  with_server(() => {
    log_in("ann")
    expect send("ann", "BOKINGS").starts_with("ERR unknown ")
    expect send("ann", "bookings\r") == "OK bookings=0"
    reply = write_bytes("ann", "QUIT\n", 1s)
    expect reply.bytes() == "OK bye\n" and reply.is_closed()
  })
}

test "nothing is answered without a good token" {
  with_server(() => {
    reply = write_bytes("stranger", "{each("LOGIN guess", "BOOKINGS", "")}\nBOOKINGS\n", 1s)
    expect reply.bytes() == "ERR login begin with LOGIN and your token\n" and reply.is_closed()
  })
}

test "a line that's too long closes the connection" {
  with_server(() => {
    log_in("ann")
    reply = write_bytes("ann", "{"x".repeat(5_000)}\n", 1s)
    expect reply.bytes() == "ERR long that line is too long\n" and reply.is_closed()
  })
}

test "a shutdown doesn't wait for an idle caller" {
  with_server(() => {
    log_in("ann")
    since = checkpoint()
    send_sigterm()
    expect since.exit_codes() == [0]
    expect checkpoint().at - since.at < 1000
  })
}

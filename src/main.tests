// These tests run the real main on a simulated network, disk and clock.
import time
import server/scenarios { checkpoint, move_clock, send_sigterm, write_bytes }

with scenarios

const tokens = "TOKENS=ann:ann-0123456789abcdef,bob:bob-0123456789abcdef,cy:cy-0123456789abcdef"

const oak = `{"name":"oak","processors":64,"memory_gb":512}`
const elm = `{"name":"elm","processors":16,"memory_gb":128}`

fn cluster_file(machines: [Str]) -> Text { `{"machines":[` + machines.join(",") + "]}" }

fn with_server(scenario: fn()) {
  cluster = cluster_file([oak, elm])
  scenarios.run(
    main,
    settings: [tokens, "--listen", "127.0.0.1:8090", "--cluster", "cluster.json"],
    files: [("cluster.json", cluster.bytes)],
    () => {
      set_clock("2027-03-01T08:59:10Z")  // The first offers then start at 09:00.
      scenario()
    },
  )
}

fn set_clock(timestamp: Str) {
  target = time.parse(timestamp) else panic("that isn't a timestamp")
  move_clock(target - Moment.from_ms(checkpoint().at))
}

// Sends a line on the named connection, which stays open. The reply is empty if there wasn't one.
fn send(connection: Str, line: Str) -> Text {
  write_bytes(connection, "{line}\n", 10s).bytes().utf8_lossy().trim_end()
}

// Opens a connection that's named after the researcher.
fn log_in(name: Str) {
  expect send(name, "LOGIN {name}-0123456789abcdef") == "OK hello {name}"
}

test "a researcher signs in, survives a typing mistake, and leaves" {
  with_server(() => {
    log_in("ann")
    expect send("ann", "BOKINGS").starts_with("ERR unknown ")
    expect send("ann", "bookings\r") == "OK bookings=0"
    reply = write_bytes("ann", "QUIT\n", 1s)
    expect reply.bytes() == "OK bye\n" and reply.is_closed()
  })
}

test "nothing is answered without a good token" {
  with_server(() => {
    reply = write_bytes("stranger", "{each("LOGIN guess", "BOOKINGS", "")}\nBOOKINGS\n", 1s)
    expect reply.bytes() == "ERR login begin with LOGIN and your token\n" and reply.is_closed()
  })
}

test "a line that's too long closes the connection" {
  with_server(() => {
    log_in("ann")
    reply = write_bytes("ann", "{"x".repeat(5_000)}\n", 1s)
    expect reply.bytes() == "ERR long that line is too long\n" and reply.is_closed()
  })
}

test "a shutdown doesn't wait for an idle caller" {
  with_server(() => {
    log_in("ann")
    since = checkpoint()
    send_sigterm()
    expect since.exit_codes() == [0]
    expect checkpoint().at - since.at < 1000
  })
}

test "a job is answered with an offer for each size that fits" {
  with_server(() => {
    log_in("ann")
    expect send("ann", "JOB memory=100G sizes=16:20h,64:6h,128:4h").lines() == [
      "OFFER 1 finish=2027-03-01T15:00Z processors=64 memory=100G processor-hours=384.00",
      "  PIECE machine=oak start=2027-03-01T09:00Z end=2027-03-01T15:00Z",
      "OFFER 2 finish=2027-03-02T05:00Z processors=16 memory=100G processor-hours=320.00",
      "  PIECE machine=elm start=2027-03-01T09:00Z end=2027-03-02T05:00Z",
      "TOO-BIG processors=128 memory=100G",
      "OK offers=2",
    ]
  })
}

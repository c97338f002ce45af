// What the scenes share. A scene runs the real main on a simulated network, disk and clock.
import sim
import tasks
import time
import server/scenarios { checkpoint, close, move_clock, power_loss, start, write_bytes }
import ../main

// ---- The server ----

pub const tokens = "TOKENS=ann:ann-0123456789abcdef,bob:bob-0123456789abcdef,cy:cy-0123456789abcdef"

pub const oak = `{"name":"oak","processors":64,"memory_gb":512}`
const elm = `{"name":"elm","processors":16,"memory_gb":128}`

pub fn cluster_file(machines: [Str]) -> Text { `{"machines":[` + machines.join(",") + "]}" }

// The server gets these extra flags, and finds the saved files in its data folder.
pub fn with_server(flags: [Str] = [], saved: [(Str, [u8])] = [], scenario: fn()) {
  cluster = cluster_file([oak, elm])
  paths = saved.map(((name, _)) => "data/{name}")
  var files: List<(Str, [u8])> = [("cluster.json", cluster.bytes)]
  for i, (_, contents) in saved { files.push((paths[i], contents)) }

  var settings: List<Str> = [tokens, "--listen", "127.0.0.1:8090", "--cluster", "cluster.json"]
  settings.extend(flags)
  scenarios.run(main.main, settings: settings, files: files, () => {
    set_clock("2027-03-01T08:57:10Z")  // The first offers then start at 09:00.
    scenario()
  })
}

pub fn set_clock(timestamp: Str) {
  target = time.parse(timestamp) else panic("that isn't a timestamp")
  move_clock(target - Moment.from_ms(checkpoint().at))
}

// Cuts the power, starts the server again, and signs these connections back in.
pub fn restart_for(connections: [Str]) {
  power_loss()
  start([])
  for connection in connections { reconnect(connection) }
}

// ---- Reading replies ----

pub const missing = "ERR missing you have nothing with that number"
pub const begun = "ERR begun that booking has begun, so it can't be moved"

pub const changed =
  "ERR changed that booking has been extended since its move began, so send MOVE again"

pub const no_room = "ERR room that booking's machine has no room for all of the extra time"
pub const busy = "ERR busy try again later"

// The day that a scene begins on, and one that's too far off for the time of day to matter.
const today = "2027-03-01"
const far_day = "2030-03-01"

pub fn last_line(reply: Str) -> Text { reply.lines().last() else "" }

// A reply's lines, without the date of any time that's on this day.
pub fn undated(reply: Str, day: Str = far_day) -> List<Text> {
  reply.replace("{day}T", "").lines().map(line => "{line}")
}

// The machines and times in a reply, without today's date.
pub fn pieces(reply: Str) -> List<Text> {
  undated(reply, today).filter_map(line => "{try line.strip_prefix("  PIECE machine=")}")
}

// When each booking in a listing ends, without the far day's date.
pub fn finishes(listing: Str) -> List<Text> {
  expect last_line(listing).starts_with("OK bookings=")
  undated(listing).filter_map(line => "{(try line.cut_text(" finish=").1).cut(' ').0}")
}

// The plans that a reply lists under this heading, by their numbers.
pub fn plans_in(reply: Str, heading: Str) -> Map<Int, Text> {
  var plans = Map<Int, Text>()
  one_to_a_line = reply.replace("\n  PIECE", " PIECE")
  for line in one_to_a_line.lines() {
    numbered = line.strip_prefix("{heading} ") else continue
    (number, some(plan)) = numbered.cut(' ') else panic("a plan follows its number")
    plans[number.to_int() else panic("a number follows the heading")] = plan
  }

  plans
}

// The text of a plan's pieces up to the last one's end, and that end.
pub fn cut_last_end(plan: Str) -> (Text, Moment) {
  (_, some(all_pieces)) = plan.cut_text(" PIECE") else panic("a plan has a piece")
  (kept, some(end)) = all_pieces.cut_last('=') else panic("a piece has an end")
  (kept, time.parse(end.replace("Z", ":00Z")) else panic("that isn't a time"))
}

// ---- Sending requests ----

// Sends a line on the named connection, which stays open. The reply is empty if there wasn't one.
pub fn send(connection: Str, line: Str) -> Text {
  write_bytes(connection, "{line}\n", 10s).bytes().utf8_lossy().trim_end()
}

// Sends each line on its connection at the same time, in many orders, and returns the replies.
pub fn race(requests: [(Str, Str)]) -> List<Text> {
  simulate(only: [], () => tasks.map(requests, ((connection, line)) => send(connection, line)))
}

// Opens a connection. Its name is the researcher's, or that with a suffix, as in "ann-later".
pub fn log_in(connection: Str) {
  (name, _) = connection.cut('-')
  expect send(connection, "LOGIN {name}-0123456789abcdef") == "OK hello {name}"
}

fn reconnect(connection: Str) {
  close(connection)
  log_in(connection)
}

// Accepts the reply's first offer.
pub fn accept_first(connection: Str, reply: Str) -> Text {
  send(connection, "ACCEPT {plans_in(reply, "OFFER").keys()[0]}")
}

pub fn booking_numbers(connection: Str) -> List<Int> {
  plans_in(send(connection, "BOOKINGS"), "BOOKING").keys()
}

// ---- Jobs and bookings to begin with ----

pub const all_of_oak = "JOB memory=1G sizes=64:1h"

// Signs the researcher in, and gets them an offer of the whole of oak for an hour.
pub fn ask_for_oak(name: Str) {
  log_in(name)
  expect last_line(send(name, all_of_oak)) == "OK offers=1"
}

// Ann's booking 1 is the whole of oak from 09:00 to 10:00.
pub fn book_oak_for_ann() {
  ask_for_oak("ann")
  expect last_line(send("ann", "ACCEPT 1")) == "OK booking=1"
}

pub const usual_terms = "memory=100G after=2030-03-01T00:00Z"

// Books the first offer for a job on the far day, and returns the last line of the reply.
pub fn book(connection: Str, terms: Str) -> Text {
  last_line(accept_first(connection, send(connection, "JOB {usual_terms} {terms}")))
}

// Ann has oak until 04:00 on the far day as booking 1, and has connected afresh.
pub fn book_oak_far_ahead() {
  log_in("ann")
  expect book("ann", "sizes=64:4h") == "OK booking=1"
  reconnect("ann")
}

// The same, and she has elm until 01:00 as booking 2.
pub fn book_oak_and_elm() {
  book_oak_far_ahead()
  expect book("ann", "sizes=16:1h") == "OK booking=2"
  reconnect("ann")
}

pub fn any_job() -> Text {
  hours = 1 + Sim.below(3)
  "JOB memory=1G sizes=64:{hours}h,16:{3 * hours}h restart=5m after=2027-03-01T{10 + Sim.below(3)}:00Z"
}

// Ann makes eight bookings of any shape, and cancels three to leave gaps. Returns the others.
pub fn book_with_gaps() -> List<Int> {
  log_in("ann")
  for _ in 0..8 {
    offered = plans_in(send("ann", any_job()), "OFFER")
    expect last_line(send("ann", "ACCEPT {sim.one_of(offered.keys())}")).starts_with("OK ")
  }

  for _ in 0..3 {
    expect send("ann", "CANCEL {sim.one_of(booking_numbers("ann"))}") == "OK canceled"
  }

  booking_numbers("ann")
}

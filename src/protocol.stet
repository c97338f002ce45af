// Turns a caller's line into a request.
import ./job { Job, JobSize, max_sizes, PieceCount, Term }
import ./notation { parse_duration, parse_memory, parse_number, parse_time }
import ./refusal { Refusal }
import ./units { last_minute, Processors, RestartTime, RunningTime }

pub type Request =
  | job(Job)
  | move(Int, List<Term>)
  | refine(List<Term>)
  | accept(Int)
  | abandon
  | bookings
  | sooner
  | extend(Int, RunningTime)
  | cancel(Int)

pub fn Request.is_change(self) -> Bool { self is :accept(_) | :extend(_, _) | :cancel(_) }

// Returns the token, if this line is a LOGIN.
pub fn parse_login(line: Str) -> Text? {
  [verb, token] = line.words().list() else return none
  if verb.equals_no_case_ascii("LOGIN") { token } else { none }
}

pub fn is_quit(line: Str) -> Bool { line.trim().equals_no_case_ascii("QUIT") }

pub fn parse(line: Str) -> Request {
  lowered = line.lower_ascii()
  words = lowered.words().list()
  match words {
    ["job", ..] => :job(Job.from_terms(parse_terms(words[1..])))
    ["move"] => fail Refusal.number
    ["move", ..] => :move(parse_only_number(words[1..2]), parse_terms(words[2..]))
    ["refine", ..] => :refine(parse_terms(words[1..]))
    ["accept", ..] => :accept(parse_only_number(words[1..]))
    ["abandon"] => :abandon
    ["bookings"] => :bookings
    ["sooner"] => :sooner
    ["extend"] => fail Refusal.number
    ["extend", ..] => :extend(parse_only_number(words[1..2]), parse_only_length(words[2..]))
    ["cancel", ..] => :cancel(parse_only_number(words[1..]))
    else => fail Refusal.unknown
  }
}

fn parse_only_number(words: [Str]) -> Int {
  [word] = words else fail Refusal.number
  parse_number(word) else fail Refusal.number
}

fn parse_only_length(words: [Str]) -> RunningTime {
  [word] = words else fail Refusal.length
  parse_running_time(word) else fail Refusal.length
}

fn parse_terms(words: [Str]) -> List<Term> {
  var terms = List<Term>(), names = Set<Text>()
  for word in words {
    (name, some(value)) = word.cut('=') else fail Refusal.terms
    if not names.add(name) { fail Refusal.terms }
    terms.push(parse_term(name, value))
  }

  terms
}

fn parse_term(name: Str, value: Str) -> Term {
  match name {
    "memory" => :memory(parse_memory(value) else fail Refusal.memory)
    "sizes" => :sizes(parse_sizes(value) else fail Refusal.sizes)
    "restart" if value == "never" => :restart(none)
    "restart" => :restart(parse_restart(value) else fail Refusal.restart)
    "pieces" => :pieces(parse_piece_count(value) else fail Refusal.pieces)
    "after" if value == "any" => :after(0)
    "after" => :after(parse_time(value) else fail Refusal.time)
    "by" if value == "any" => :deadline(last_minute)
    "by" => :deadline(parse_time(value) else fail Refusal.time)
    else => fail Refusal.terms
  }
}

fn parse_running_time(text: Str) -> RunningTime? { RunningTime.of(try parse_duration(text)) }

fn parse_restart(text: Str) -> RestartTime? { RestartTime.of(try parse_duration(text)) }

fn parse_piece_count(text: Str) -> PieceCount? { PieceCount.of(try parse_number(text)) }

// Reads a list such as "16:20h,64:6h".
fn parse_sizes(text: Str) -> List<JobSize>? {
  var sizes = List<JobSize>()
  for entry in text.split(',') {
    (count, duration) = entry.cut(':')
    processors = try Processors.of(try parse_number(count))
    running_time = try parse_running_time(try duration)
    if sizes.size == max_sizes or sizes.any(size => size.processors == processors) { return none }
    sizes.push(JobSize { processors, running_time })
  }

  sizes
}

// Turns a caller's line into a request.
import ./refusal { Refusal }

pub type Request = bookings | quit

// Returns the token, if this line is a LOGIN.
pub fn parse_login(line: Str) -> Text? {
  [verb, token] = line.words().list() else return none
  if verb.equals_no_case_ascii("LOGIN") { token } else { none }
}

pub fn parse(line: Str) -> Request {
  match line.lower_ascii().words().list() {
    ["bookings"] => :bookings
    ["quit"] => :quit
    else => fail Refusal.unknown
  }
}

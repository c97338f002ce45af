// How the protocol reads and writes times and amounts.
import time
import ./units { Megabytes, Minute }

const minutes_per_unit: [(Str, Int); 3] = [("d", 24 * 60), ("h", 60), ("m", 1)]
const megabytes_per_unit: [(Str, Int); 3] = [("t", 1 << 20), ("g", 1 << 10), ("m", 1)]

// Reads a length of time such as "2d" or "1h30m", as a number of minutes.
pub fn parse_duration(text: Str) -> Int? { parse_amount(text, minutes_per_unit) }

// Reads an amount of memory such as "500M" or "64G".
pub fn parse_memory(text: Str) -> Megabytes? {
  Megabytes.of(try parse_amount(text, megabytes_per_unit))
}

// Reads one or more numbers, each followed by its unit, with the larger units first.
fn parse_amount(text: Str, scales: [(Str, Int)]) -> Int? {
  if text.is_empty() { return none }
  lowered = text.lower_ascii()
  var rest: Str = lowered, total = 0
  for (unit, scale) in scales {
    (digits, some(after)) = rest.cut_text(unit) else continue
    count = try parse_number(digits)
    total = try total.checked_add(try count.checked_mul(scale))
    rest = after
  }

  if rest.is_empty() { total } else { none }
}

pub fn parse_number(text: Str) -> Int? { Int.of(try text.parse_digits(10)) }

// Reads an RFC 3339 time that has no seconds, such as 2027-03-01T09:00Z or 2027-03-01T10:00+01:00.
pub fn parse_time(text: Str) -> Minute? {
  date_and_time = text.first_bytes("yyyy-mm-ddThh:mm".size)
  zone = text.trim_prefix(date_and_time)
  if zone.starts_with(".") { return none }  // This would pass for a fraction of the seconds below.
  units.minute_of(try time.parse("{date_and_time}:00{zone}"))
}

pub fn time_text(minute: Minute) -> Text {
  "{time.format(Moment.from_seconds(minute * 60)).trim_suffix(":00.000Z")}Z"
}

pub fn duration_text(minutes: Int) -> Text {
  require minutes >= 0

  if minutes == 0 { return "0m" }
  var text = "", left = minutes
  for (unit, scale) in minutes_per_unit {
    if left >= scale { text += "{left / scale}{unit}" }
    left %= scale
  }

  text
}

pub fn memory_text(memory: Megabytes) -> Text {
  if memory % 1024 == 0 { "{memory / 1024}G" } else { "{memory}M" }
}

// Two decimal places are enough to tell any two numbers of minutes apart.
pub fn hours_text(minutes: Int) -> Text {
  hundredths = (minutes % 60 * 100 + 30) / 60
  "{minutes / 60}.{hundredths.zero_pad(2)}"
}

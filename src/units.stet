// The quantities that jobs and machines are described in. Each range is checked once, where a value
// is read. The spec gives no limits, so these are only meant to be generous.

// The last minute of the year 9999, which is the last that RFC 3339 can write.
pub const last_minute = 4_223_371_679

pub type Minute = Int where 0 <= it <= last_minute       // A time, counted from the start of 1970.
pub type RunningTime = Int where 1 <= it <= last_minute  // In minutes.
pub type RestartTime = Int where 0 <= it <= last_minute  // In minutes.
pub type Processors = Int where 1 <= it <= 1_000_000
pub type Megabytes = Int where 1 <= it <= 1 << 30

// The minute that `moment` falls in.
pub fn minute_of(moment: Moment) -> Minute? { Minute.of(moment.seconds().floor_div(60)) }

// The same for a reading of the server's own clock.
pub fn clock_minute(now: Moment) -> Minute {
  claim result * 60 <= now.seconds() < result * 60 + 60

  minute_of(now) else panic("the clock is outside the years 1970 to 9999")
}

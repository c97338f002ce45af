// How the protocol writes times and amounts.
import time
import ./units { Megabytes, Minute }

pub fn time_text(minute: Minute) -> Text {
  "{time.format(Moment.from_seconds(minute * 60)).trim_suffix(":00.000Z")}Z"
}

pub fn memory_text(memory: Megabytes) -> Text {
  if memory % 1024 == 0 { "{memory / 1024}G" } else { "{memory}M" }
}

// Two decimal places are enough to tell any two numbers of minutes apart.
pub fn hours_text(minutes: Int) -> Text {
  hundredths = (minutes % 60 * 100 + 30) / 60
  "{minutes / 60}.{hundredths.zero_pad(2)}"
}

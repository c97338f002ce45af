// Where and when a job runs. An offer proposes a plan, and a booking promises one.
import ./units { Megabytes, Minute, Processors }

// The time on one machine from `start` up to, but not including, `end`.
pub data Slot { machine: Text, start: Minute, end: Minute } where start < end

pub fn Slot.length(self) -> Int { @end - @start }

// What a job occupies while it runs.
pub data Demand { processors: Processors, memory: Megabytes }

pub data Plan { demand: Demand, pieces: List<Slot> }
  where pieces.size > 0 and every i in 1..pieces.size { pieces[i - 1].end <= pieces[i].start }

pub fn Plan.start(self) -> Minute { @pieces[0].start }

pub fn Plan.finish(self) -> Minute { @pieces[@pieces.size - 1].end }

pub fn Plan.has_ended(self, now: Minute) -> Bool { @finish() <= now }

pub fn Plan.processor_minutes(self) -> Int {
  @demand.processors * @pieces.sum(piece => piece.length())
}

// Values that the tests of several modules share.
import ./plan { Demand, Plan, Slot }
import ./units { Minute, Processors }

// A plan of one piece, which needs a gigabyte.
pub fn plan_on(machine: Str, processors: Processors, start: Minute, end: Minute) -> Plan {
  Plan { demand: Demand { processors, memory: 1024 }, pieces: [Slot { machine, start, end }] }
}

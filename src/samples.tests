// Values that the tests of several modules share, and a slow model of a machine's room.
import sim
import ./cluster { Cluster, Machine }
import ./plan { Demand, Plan, Slot }
import ./units { Minute, Processors }

pub const oak = Machine { name: "oak", processors: 8, memory_gb: 4 }
pub const elm = Machine { name: "elm", processors: 4, memory_gb: 8 }
pub const ash = Machine { name: "ash", processors: 4, memory_gb: 4 }
pub const lab = Cluster { machines: [oak, elm, ash] }

// A plan of one piece, which needs a gigabyte.
pub fn plan_on(machine: Str, processors: Processors, start: Minute, end: Minute) -> Plan {
  Plan { demand: Demand { processors, memory: 1024 }, pieces: [Slot { machine, start, end }] }
}

pub fn any_demand() -> Demand {
  Demand { processors: 1 + Sim.below(8), memory: 1024 * (1 + Sim.below(4)) }
}

// A plan of one or two short pieces in the first hour, which may not fit the lab.
pub fn any_plan() -> Plan {
  var pieces = List<Slot>(), start = Sim.below(40)
  for _ in 0..=Sim.below(2) {
    end = start + 1 + Sim.below(8)
    pieces.push(Slot { machine: lab.machines[Sim.below(3)].name, start, end })
    start = end + Sim.below(3)
  }

  Plan { demand: any_demand(), pieces }
}

// The processors and megabytes that are left in one minute, found by looking at every piece.
pub fn spare(machine: Machine, plans: [Plan], minute: Int) -> (Int, Int) {
  var processors: Int = machine.processors, memory: Int = machine.memory_gb * 1024
  for plan in plans {
    for piece in plan.pieces {
      if piece.machine == machine.name and piece.start <= minute < piece.end {
        processors -= plan.demand.processors
        memory -= plan.demand.memory
      }
    }
  }

  (processors, memory)
}

pub fn is_free(machine: Machine, plans: [Plan], demand: Demand, minute: Int) -> Bool {
  (processors, memory) = spare(machine, plans, minute)
  demand.processors <= processors and demand.memory <= memory
}

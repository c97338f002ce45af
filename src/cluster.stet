// The lab's machines, as the operator's file lists them.
import json { Json }
import ./plan { Demand, Resource }
import ./units { Processors }

pub type MachineName = Text
  where is_word(it), "must be letters, digits, dots, dashes or underscores"

type Gigabytes = Int where 1 <= it <= 1 << 20

pub data Machine { name: MachineName, processors: Processors, memory_gb: Gigabytes }

pub data Cluster is Json { machines: List<Machine> }
  where has_distinct_names(machines), "must give each machine a different name"

// A name goes into replies as it is, so it can't have a space or a line break.
fn is_word(text: Str) -> Bool {
  text.size > 0 and text.bytes.all(c => c.is_letter() or c.is_digit() or c is '.' | '-' | '_')
}

fn has_distinct_names(machines: [Machine]) -> Bool {
  machines.all(machine => machines.count(other => other.name == machine.name) == 1)
}

pub spec fn is_listed(name: Str, machines: [Machine]) -> Bool {
  any machine in machines { machine.name == name }
}

pub fn Cluster.find(self, name: Str) -> read Machine? {
  claim if result is some(found) { found.name == name and @machines.has(found) }
  claim every machine in @machines {
    if machine.name == name { result is some(found) and found == machine }
  }

  @machines.first_where(machine => machine.name == name)
}

pub fn Machine.capacity(self, resource: Resource) -> Int {
  match resource {
    :processors => @processors
    :memory => @memory_gb * 1024
  }
}

// Whether there's room for the demand when the machine is idle.
pub fn Machine.can_hold(self, demand: Demand) -> Bool {
  demand.processors <= @capacity(:processors) and demand.memory <= @capacity(:memory)
}

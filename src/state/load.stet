// The words that claims use for how full the machines are. None of this runs. It looks at every
// minute by itself, and shares nothing with the timelines that the code finds room in.
part of state

// How much of a machine's resource is booked in one minute.
pub spec fn State.load(self, machine: Str, resource: Resource, minute: Int) -> Int {
  @bookings.entries().sum(((_, plan)) => plan.load(machine, resource, minute))
}

// Whether each piece is on one of the cluster's machines, and wouldn't overfill it.
pub spec fn State.has_room_for(self, plan: Plan) -> Bool {
  every piece in plan.pieces {
    any machine in @machines() {
      machine.name == piece.machine and every resource: Resource {
        every minute in piece.start..piece.end {
          @load(machine.name, resource, minute) + plan.demand.amount(resource)
            <= machine.capacity(resource)
        }
      }
    }
  }
}

// Whether the machine of the plan's last piece could go on running it for this much longer.
spec fn State.has_room_after(self, plan: Plan, extra: Int) -> Bool {
  any machine in @machines() {
    machine.name == plan.pieces[plan.pieces.size - 1].machine and every resource: Resource {
      every minute in plan.finish()..plan.finish() + extra {
        @load(machine.name, resource, minute) + plan.demand.amount(resource)
          <= machine.capacity(resource)
      }
    }
  }
}

// No machine's load has risen past its capacity. It may have been past it already, in a minute
// before the operator shrank the machine.
spec fn State.overfills_nothing_since(self, before: State) -> Bool {
  every machine in @machines() {
    every resource: Resource {
      every minute: Minute {
        @load(machine.name, resource, minute)
          <= max(machine.capacity(resource), before.load(machine.name, resource, minute))
      }
    }
  }
}

// From `now` on, every piece is on one of the cluster's machines, and none of those is overfilled.
spec fn State.fits_cluster_from(self, now: Int) -> Bool {
  (every (_, plan) in @bookings.entries() {
    every piece in plan.pieces { piece.end <= now or is_listed(piece.machine, @machines()) }
  })
    and every machine in @machines() {
      every resource: Resource {
        every minute: Minute {
          minute < now or @load(machine.name, resource, minute) <= machine.capacity(resource)
        }
      }
    }
}

spec fn State.adds_no_load_to(self, before: State) -> Bool {
  every machine: Text {
    every resource: Resource {
      every minute: Minute {
        @load(machine, resource, minute) <= before.load(machine, resource, minute)
      }
    }
  }
}

// Whether the load is always that of the other state and the plan together.
spec fn State.has_load_of(self, other: State, plan: Plan) -> Bool {
  every machine: Text {
    every resource: Resource {
      every minute: Minute {
        @load(machine, resource, minute)
          == other.load(machine, resource, minute) + plan.load(machine, resource, minute)
      }
    }
  }
}

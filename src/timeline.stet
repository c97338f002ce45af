// How one machine's load rises and falls, and where that leaves gaps.
import ./cluster { Cluster, is_listed, Machine }
import ./plan { all_end_in_time, Demand, Plan, Resource, Slot, total_load }
import ./units { last_minute, Minute }

// From the minute `at` on, the load is greater by these amounts, which may be negative.
data Change { at: Minute, processors: Int, memory: Int }

spec fn Change.amount(self, resource: Resource) -> Int {
  match resource {
    :processors => @processors
    :memory => @memory
  }
}

spec fn load_from(changes: [Change], resource: Resource, minute: Int) -> Int {
  changes.sum(change => if change.at <= minute { change.amount(resource) } else { 0 })
}

pub type Timeline { pub readonly machine: Machine, changes: List<Change> }
  claim every i in 0..@changes.size {
    every j in 0..i { @changes[j].at <= @changes[i].at }
  }

pub spec fn Timeline.load(self, resource: Resource, minute: Int) -> Int {
  load_from(@changes, resource, minute)
}

pub spec fn Timeline.has_room(self, demand: Demand, minute: Int) -> Bool {
  @load(:processors, minute) + demand.processors <= @machine.capacity(:processors)
    and @load(:memory, minute) + demand.memory <= @machine.capacity(:memory)
}

// Whether its load is always what these plans put on its machine.
pub spec fn Timeline.follows(self, plans: [Plan]) -> Bool {
  every resource: Resource {
    every minute: Minute {
      @load(resource, minute) == total_load(plans, @machine.name, resource, minute)
    }
  }
}

pub fn Timeline.new(machine: Machine, plans: [Plan]) -> Timeline {
  claim result.machine == machine and result.follows(plans)

  var changes = List<Change>()
  for plan in plans { add_changes(edit changes, machine.name, plan) }

  changes.sort_by_int(change => change.at)
  Timeline { machine, changes }
}

// The smallest machines come first, so that a tie leaves the larger ones free.
pub fn of_each_machine(cluster: Cluster, booked: [Plan]) -> List<Timeline> {
  // Each machine has a timeline, whose load is all that's booked on it.
  claim every machine in cluster.machines {
    any timeline in result { timeline.machine == machine }
  }

  claim every timeline in result {
    cluster.machines.has(timeline.machine) and timeline.follows(booked)
  }

  // Each timeline is given just its own pieces, so that it doesn't search all the others.
  var by_machine = Map<Text, List<Plan>>()
  for at, plan in booked {
    invariant every machine: Text {
      every resource: Resource {
        every minute: Minute {
          filed_load(by_machine, machine, resource, minute)
            == total_load(booked[..at], machine, resource, minute)
        }
      }
    }

    file_pieces(edit by_machine, plan)
  }

  smallest_first = cluster.machines.sorted_by(machine => (machine.processors, machine.memory_gb))
  smallest_first.map(machine => Timeline(machine, by_machine.get(machine.name) else []))
}

// Files each piece under its machine, as a plan of its own.
fn file_pieces(edit by_machine: Map<Text, List<Plan>>, plan: Plan) {
  claim every machine: Text {
    every resource: Resource {
      every minute: Minute {
        filed_load(by_machine, machine, resource, minute)
          == filed_load(old by_machine, machine, resource, minute)
            + plan.load(machine, resource, minute)
      }
    }
  }

  for at, piece in plan.pieces {
    invariant every machine: Text {
      every resource: Resource {
        every minute: Minute {
          filed_load(by_machine, machine, resource, minute)
            == filed_load(old by_machine, machine, resource, minute)
              + plan.pieces[..at].sum(done => if done.covers(machine, minute) {
                plan.demand.amount(resource)
              } else {
                0
              })
        }
      }
    }

    by_machine.get_or_insert(piece.machine, []).push(Plan { demand: plan.demand, pieces: [piece] })
  }
}

spec fn filed_load(
  by_machine: Map<Text, List<Plan>>,
  machine: Str,
  resource: Resource,
  minute: Int,
) -> Int {
  plans = by_machine.get(machine) else return 0
  total_load(plans, machine, resource, minute)
}

fn add_changes(edit changes: List<Change>, machine: Str, plan: Plan) {
  claim every resource: Resource {
    every minute: Minute {
      load_from(changes, resource, minute)
        == load_from(old changes, resource, minute) + plan.load(machine, resource, minute)
    }
  }

  Demand { processors, memory } = plan.demand
  for at, piece in plan.pieces {
    invariant every resource: Resource {
      every minute: Minute {
        load_from(changes, resource, minute)
          == load_from(old changes, resource, minute)
            + plan.pieces[..at].sum(done => if done.covers(machine, minute) {
              plan.demand.amount(resource)
            } else {
              0
            })
      }
    }

    if piece.machine != machine { continue }
    changes.push(Change { at: piece.start, processors, memory })
    changes.push(Change { at: piece.end, processors: -processors, memory: -memory })
  }
}

// The stretches between `from` and `until` in which the machine has room for the demand, in order.
pub fn Timeline.gaps(self, demand: Demand, from: Minute, until: Minute) -> List<Slot> {
  claim every gap in result {
    @is_gap(gap, demand) and from <= gap.start and gap.end <= until
  }

  // No room is missed, or split between two gaps.
  claim every slot: Slot {
    if @is_gap(slot, demand) and from <= slot.start and slot.end <= until { slot.is_within(result) }
  }

  var gaps = List<Slot>(), processors = 0, memory = 0

  // The sweep has reached `reached`, and there has been room since `opened`.
  var opened: Minute = from, reached: Minute = from
  for i in 0..=@changes.size {
    invariant from <= opened <= reached and (opened == reached or reached <= until)
    invariant reached >= until or every j in 0..i { @changes[j].at <= reached }
    invariant every minute in opened..reached { @has_room(demand, minute) }
    invariant every slot: Slot {
      if @is_gap(slot, demand) and from <= slot.start < opened { slot.is_within(gaps) }
    }

    // The totals cover the changes before this one, so they're the load until it happens.
    invariant processors == @changes[..i].sum(change => change.amount(:processors))
      and memory == @changes[..i].sum(change => change.amount(:memory))

    steady_until: Minute = if i < @changes.size { min(@changes[i].at, until) } else { until }
    if reached < steady_until {
      prove every minute in reached..steady_until {
        @load(:processors, minute) == processors and @load(:memory, minute) == memory
      } by {
        load_between_changes(@changes, i, :processors, minute)
        load_between_changes(@changes, i, :memory, minute)
      }

      if processors + demand.processors > @machine.capacity(:processors)
          or memory + demand.memory > @machine.capacity(:memory) {
        // This stretch has no room, so no free slot overlaps it.
        prove every slot: Slot {
          if @is_gap(slot, demand) { slot.end <= reached or steady_until <= slot.start }
        }

        if opened < reached {
          gaps.push(Slot { machine: @machine.name, start: opened, end: reached })
        }

        opened = steady_until
      }

      reached = steady_until
    }

    if i < @changes.size {
      processors += @changes[i].processors
      memory += @changes[i].memory
    }
  }

  if opened < reached {
    gaps.push(Slot { machine: @machine.name, start: opened, end: reached })
  }

  gaps
}

// Whether the cluster has room for this plan beside those that are booked.
pub fn has_room_for(cluster: Cluster, booked: [Plan], plan: Plan) -> Bool {
  claim result == fits(cluster, booked, plan)

  for piece in plan.pieces {
    host = cluster.find(piece.machine) else return false
    if not Timeline(host, booked).gaps(plan.demand, piece.start, piece.end).has(piece) {
      return false
    }
  }

  true
}

// The name of a machine that's missing, or too small for what's booked on it from `now` on. That
// happens only if the operator has changed the cluster.
pub fn overbooked_machine(cluster: Cluster, booked: [Plan], now: Minute) -> Text? {
  claim if result is none {
    every plan in booked {
      every piece in plan.pieces {
        piece.end <= now or is_listed(piece.machine, cluster.machines)
      }
    }
  }

  claim if result is none {
    every machine in cluster.machines {
      every resource: Resource {
        every minute: Minute {
          minute < now
            or total_load(booked, machine.name, resource, minute) <= machine.capacity(resource)
        }
      }
    }
  }

  for plan in booked {
    for piece in plan.pieces {
      if piece.end > now and cluster.find(piece.machine) is none { return piece.machine }
    }
  }

  timelines = of_each_machine(cluster, booked)
  prove every timeline in timelines {
    every resource: Resource { timeline.load(resource, last_minute) == 0 }
  } by {
    all_end_in_time(booked, timeline.machine.name, resource)
  }

  overfilled = try timelines.first_where(timeline => timeline.is_overfilled(now))
  overfilled.machine.name
}

fn Timeline.is_overfilled(self, from: Minute) -> Bool {
  // The load after the last change isn't looked at, since every piece has ended by then.
  claim if not result and @is_within_capacity(last_minute) {
    every minute: Minute { minute < from or @is_within_capacity(minute) }
  }

  var processors = 0, memory = 0, reached = from
  for i, change in @changes {
    invariant from <= reached and every j in 0..i { @changes[j].at <= reached }
    invariant every minute in from..reached { @is_within_capacity(minute) }

    // As in `gaps`, the totals are the load until this change happens.
    invariant processors == @changes[..i].sum(done => done.amount(:processors))
      and memory == @changes[..i].sum(done => done.amount(:memory))

    prove every minute in reached..change.at {
      @load(:processors, minute) == processors and @load(:memory, minute) == memory
    } by {
      load_between_changes(@changes, i, :processors, minute)
      load_between_changes(@changes, i, :memory, minute)
    }

    is_over = processors > @machine.capacity(:processors) or memory > @machine.capacity(:memory)
    if is_over and reached < change.at { return true }
    reached = max(reached, change.at)
    processors += change.processors
    memory += change.memory
  }

  false
}

spec fn Timeline.is_within_capacity(self, minute: Int) -> Bool {
  every resource: Resource { @load(resource, minute) <= @machine.capacity(resource) }
}

// Whether each piece is on one of the cluster's machines, which has room for it throughout.
pub spec fn fits(cluster: Cluster, booked: [Plan], plan: Plan) -> Bool {
  every piece in plan.pieces { is_free_slot(cluster, booked, piece, plan.demand) }
}

pub spec fn is_free_slot(cluster: Cluster, booked: [Plan], slot: Slot, demand: Demand) -> Bool {
  any machine in cluster.machines {
    machine.name == slot.machine and fits_beside(booked, machine, slot, demand)
  }
}

pub spec fn fits_beside(booked: [Plan], machine: Machine, piece: Slot, demand: Demand) -> Bool {
  every resource: Resource {
    every minute: Minute {
      if piece.covers(machine.name, minute) {
        total_load(booked, machine.name, resource, minute) + demand.amount(resource)
          <= machine.capacity(resource)
      }
    }
  }
}

pub spec fn Timeline.is_gap(self, slot: Slot, demand: Demand) -> Bool {
  slot.machine == @machine.name
    and every minute in slot.start..slot.end { @has_room(demand, minute) }
}

// Between two changes, the load is the sum of those that have passed.
proof fn load_between_changes(changes: [Change], passed: Int, resource: Resource, minute: Int) {
  require 0 <= passed <= changes.size
  require every i, change in changes { (change.at <= minute) == (i < passed) }
  claim load_from(changes, resource, minute)
    == changes[..passed].sum(change => change.amount(resource))
}

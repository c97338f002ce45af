import sim
import ./samples { any_plan, is_free, lab, plan_on }
import ./units { last_minute, Processors, RunningTime }

fn job_of(sizes: [(Processors, RunningTime)]) -> Job {
  Job {
    memory: 1024,
    sizes: sizes.map(((processors, running_time)) => JobSize { processors, running_time }),
  }
}

test "fewer processors start now, while the large size has to wait" {
  booked = [plan_on("oak", 8, 0, 100)]
  expect quote(lab, booked, job_of([(8, 10), (4, 25)]), 0).offers
    == [plan_on("ash", 4, 0, 25), plan_on("oak", 8, 100, 110)]
}

test "an offer that's both later and dearer is hidden, but one that ties on either is shown" {
  booked = [plan_on("oak", 8, 0, 100)]
  expect quote(lab, booked, job_of([(8, 10), (4, 19)]), 0).offers == [plan_on("ash", 4, 0, 19)]
  expect quote(lab, booked, job_of([(8, 10), (4, 20)]), 0).offers.size == 2
  expect quote(lab, booked, job_of([(8, 10), (4, 110)]), 0).offers.size == 2
}

test "a run that exactly fits a gap goes ahead of a booking, and a longer one waits" {
  booked = [plan_on("oak", 8, 30, 100)]
  expect quote(lab, booked, job_of([(8, 30)]), 0).offers == [plan_on("oak", 8, 0, 30)]
  expect quote(lab, booked, job_of([(8, 31)]), 0).offers == [plan_on("oak", 8, 100, 131)]
}

test "memory decides the machine, and a size that fits none isn't offered" {
  job = Job { ..job_of([(8, 10), (4, 25)]), memory: 5_000 }
  expect quote(lab, [], job, 0).offers.map(offer => offer.pieces[0].machine) == ["elm"]
}

test "nothing is offered past the end of the calendar" {
  expect quote(lab, [], job_of([(1, 10)]), last_minute - 10).offers.size == 1
  expect quote(lab, [], job_of([(1, 11)]), last_minute - 10).offers.is_empty()
}

test "a job that can pause is offered a sooner finish in pieces, beside the cheaper whole run" {
  booked = [plan_on("oak", 8, 30, 100)]
  job = Job { ..job_of([(8, 60)]), restart: 5 }
  shown = quote(lab, booked, job, 0).offers
  expect shown.map(offer => (offer.pieces.size, offer.finish(), offer.processor_minutes()))
    == [(2, 140, 8 * 70), (1, 160, 8 * 60)]
  expect quote(lab, booked, Job { ..job, max_pieces: 1 }, 0).offers == shown[1..]
}

fn any_job() -> Job {
  Job {
    memory: 1024 * (1 + Sim.below(4)),
    sizes: [2, 4, 7].map(processors => JobSize {
      processors,
      running_time: 60 / processors + Sim.below(6),
    }),
    restart: if Sim.below(3) == 0 { none } else { Sim.below(3) },
  }
}

fn is_free_throughout(booked: [Plan], plan: Plan) -> Bool {
  plan.pieces.all(piece => {
    machine = lab.find(piece.machine) else return false
    every minute in piece.start..piece.end { is_free(machine, booked, plan.demand, minute) }
  })
}

test "every offer fits, and no whole run that fits is better than them all" (count: u8) {
  booked = List.filled_by(count % 24, _ => any_plan())
  (job, from) = (any_job(), Sim.below(20))
  shown = quote(lab, booked, job, from).offers
  expect shown.map(offer => offer.finish()).is_sorted()
  for offer in shown {
    expect offer.start() >= from and is_free_throughout(booked, offer)
  }

  for size in job.sizes {
    for machine in lab.machines {
      for start in from..60 {
        piece = Slot { machine: machine.name, start, end: start + size.running_time }
        if not is_free_throughout(booked, Plan { demand: job.demand_at(size), pieces: [piece] }) {
          continue
        }

        cost = size.processors * size.running_time
        expect shown.any(offer => offer.finish() <= piece.end and offer.processor_minutes() <= cost)
        break
      }
    }
  }
}

test "offers keep within the times that the caller gives" {
  job = Job { ..job_of([(8, 10), (2, 30)]), after: 50, deadline: 80 }
  expect quote(lab, [], job, 0).offers == [plan_on("oak", 8, 50, 60), plan_on("ash", 2, 50, 80)]
  expect quote(lab, [], job, 51).offers == [plan_on("oak", 8, 51, 61)]
  expect quote(lab, [], Job { ..job, deadline: 40, restart: 0 }, 0).offers.is_empty()
}

test "the largest job is placed among as many pieces as the server can hold" {
  set_time_limit(120s)

  // These leave oak free for ten minutes in every twenty.
  booked = List.filled_by(10_000, i => Plan {
    demand: plan.Demand { processors: 16, memory: 1 },
    pieces: List.filled_by(16, j => {
      start = (i * 16 + j) * 20
      Slot { machine: "oak", start, end: start + 10 }
    }),
  })

  one_machine = Cluster { machines: [cluster.Machine { ..samples.oak, processors: 16 }] }
  sizes = List.filled_by(16, i => JobSize { processors: i + 1, running_time: 160 + i })
  shown = quote(one_machine, booked, Job { memory: 1, sizes, restart: 0 }, 0).offers
  expect shown.map(offer => (offer.pieces.size, offer.finish())).first() == (16, 320)
  expect timeline.has_room_for(one_machine, booked, shown[0])
}

import ./samples { lab, plan_on }
import ./units { Processors, RunningTime }

fn job_of(sizes: [(Processors, RunningTime)]) -> Job {
  Job {
    memory: 1024,
    sizes: sizes.map(((processors, running_time)) => JobSize { processors, running_time }),
  }
}

test "fewer processors start now, while the large size has to wait" {
  booked = [plan_on("oak", 8, 0, 100)]
  expect quote(lab, booked, job_of([(8, 10), (4, 25)]), 0).offers
    == [plan_on("ash", 4, 0, 25), plan_on("oak", 8, 100, 110)]
}

test "an offer that's both later and dearer is hidden, but one that ties on either is shown" {
  booked = [plan_on("oak", 8, 0, 100)]
  expect quote(lab, booked, job_of([(8, 10), (4, 19)]), 0).offers == [plan_on("ash", 4, 0, 19)]
  expect quote(lab, booked, job_of([(8, 10), (4, 20)]), 0).offers.size == 2
  expect quote(lab, booked, job_of([(8, 10), (4, 110)]), 0).offers.size == 2
}

test "a run that exactly fits a gap goes ahead of a booking, and a longer one waits" {
  booked = [plan_on("oak", 8, 30, 100)]
  expect quote(lab, booked, job_of([(8, 30)]), 0).offers == [plan_on("oak", 8, 0, 30)]
  expect quote(lab, booked, job_of([(8, 31)]), 0).offers == [plan_on("oak", 8, 100, 131)]
}

test "memory decides the machine, and a size that fits none isn't offered" {
  job = Job { ..job_of([(8, 10), (4, 25)]), memory: 5_000 }
  expect quote(lab, [], job, 0).offers.map(offer => offer.pieces[0].machine) == ["elm"]
}

test "nothing is offered past the end of the calendar" {
  expect quote(lab, [], job_of([(1, 10)]), last_minute - 10).offers.size == 1
  expect quote(lab, [], job_of([(1, 11)]), last_minute - 10).offers.is_empty()
}

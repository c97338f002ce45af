const wide = JobSize { processors: 64, running_time: 240 }
const narrow = JobSize { processors: 16, running_time: 1_020 }

const two_sizes = Job {
  memory: 1024,
  sizes: [wide, narrow],
  restart: 10,
  max_pieces: 3,
  after: 5,
  deadline: 2_000,
}

const longer = Job { ..two_sizes, sizes: [JobSize { processors: 16, running_time: 1_050 }] }

expect two_sizes.extended(16, 30) == longer

test "extended terms have just the booked size, with the time added, and are otherwise the same" {
  expect longer.extends(two_sizes, 16, 30)
  expect not longer.extends(two_sizes, 16, 29)
  expect not longer.extends(two_sizes, 64, 810)
  expect not Job { ..longer, sizes: longer.sizes + [wide] }.extends(two_sizes, 16, 30)
  expect not Job { ..longer, deadline: 2_030 }.extends(two_sizes, 16, 30)
}

const demand = Demand { processors: 4, memory: 1024 }
const first = Slot { machine: "oak", start: 10, end: 20 }
const second = Slot { machine: "elm", start: 30, end: 40 }
const divided = Plan { demand, pieces: [first, second] }

expect divided.extended(5) == Plan { demand, pieces: [first, Slot { ..second, end: 45 }] }

test "a plan can be extended to the last minute of the year 9999, and no further" {
  expect divided.extended(last_minute - 40)?.finish() == last_minute
  expect divided.extended(each(last_minute - 39, last_minute)) is none
}

test "an extension changes only the last piece's end, and makes it later" {
  later = Slot { ..second, end: 45 }
  expect Plan { demand, pieces: [first, later] }.extends(divided)
  expect not each(
    divided,
    Plan { demand, pieces: [first, Slot { ..second, end: 39 }] },
    Plan { demand, pieces: [first, Slot { ..later, start: 31 }] },
    Plan { demand, pieces: [first, Slot { ..later, machine: "oak" }] },
    Plan { demand, pieces: [Slot { ..first, end: 21 }, later] },
    Plan { demand, pieces: [later] },
    Plan { demand, pieces: [first, second, Slot { ..second, start: 40, end: 45 }] },
    Plan { demand: Demand { ..demand, memory: 1025 }, pieces: [first, later] },
  ).extends(divided)
}

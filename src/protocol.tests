test "a job's terms may come in any order and either case" {
  sizes: List<JobSize> = [
    JobSize { processors: 8, running_time: 90 },
    JobSize { processors: 4, running_time: 1_440 },
  ]
  expect parse("job  SIZES=8:1h30m,4:1d memory=2G") == :job(Job { memory: 2_048, sizes })
}

test "a job that's badly described is told which term to mend" {
  expect parse("JOB {each("", "memory=1G", "sizes=1:1h")}") fails :incomplete
  expect parse("JOB sizes=1:1h memory={each("", "1", "0G", "-1G", "1025T")}") fails :memory
  expect parse(
    "JOB memory=1G sizes={each("", "4", "0:1h", "4:0m", "4:1h,", "4:1h,4:2h")}"
  ) fails :sizes
  expect parse("JOB memory=1G sizes=1:1h {each("soon", "color=red", "memory=2G")}") fails :terms
}

test "a job may have sixteen sizes" {
  sixteen = List.filled_by(16, i => "{i + 1}:1h").join(",")
  expect parse("JOB memory=1G sizes={sixteen}") is :job(_)
  expect parse("JOB memory=1G sizes={sixteen},17:1h") fails :sizes
}

test "a job pauses only if it gives a restart time" {
  line = "JOB memory=1G sizes=1:1h"
  expect parse("{line} {each("", "restart=never")}") is :job(Job { restart: none, .. })
  expect parse("{line} restart=0m pieces=3") is :job(Job { restart: some(0), max_pieces: 3, .. })
  expect parse("{line} restart=10") fails :restart
  expect parse("{line} pieces={each(0, 17)}") fails :pieces
}

expect parse("REFINE after=any by=1970-01-01T01:00Z") == :refine([:after(0), :deadline(60)])
expect parse("REFINE after=tomorrow") fails :time
expect parse("REFINE after=2027-03-01T09:00.9Z") fails :time

test "MOVE takes a number, which is looked at before its terms" {
  expect parse("move 2") == :move(2, [])
  expect parse("MOVE 2 pieces=3 after=any") == :move(2, [:pieces(3), :after(0)])
  expect parse("MOVE {each("", "pieces=3", "two pieces=0", "-2")}") fails :number
  expect parse("MOVE 2 pieces=0") fails :pieces
  expect parse("MOVE 2 3") fails :terms
}

test "EXTEND takes a number, which is looked at before its one length of time" {
  expect parse("extend 2 1D1h30M") == :extend(2, 1_530)
  expect parse("EXTEND {each("", "30m", "x 1h", "-2 1h", "two soon")}") fails :number
  expect parse(
    "EXTEND 2 {each("", "0m", "0d0h", "30", "-1h", "30m1h", "1h 30m", "1h by=any")}"
  ) fails :length
  expect parse(
    "EXTEND 2 {each("9999999d", "9223372036854775807m", "{"9".repeat(30)}d")}"
  ) fails :length
}

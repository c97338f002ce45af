fn read(machines: [Str]) -> Cluster? {
  json.try_decode<Cluster>(`{"machines":[` + machines.join(",") + "]}")
}

const oak = `{"name":"oak","processors":8,"memory_gb":2}`

test "a machine holds up to its processors and its memory" {
  cluster = read([oak]) else panic("the file is valid")
  machine = cluster.find("oak") else panic("oak is listed")
  expect machine.can_hold(Demand { processors: 8, memory: 2048 })
  expect not machine.can_hold(Demand { processors: 9, memory: 2048 })
  expect not machine.can_hold(Demand { processors: 8, memory: 2049 })
}

test "a file with a repeated name, a name with a space or an empty machine is refused" {
  expect read([oak, oak]) is none
  expect read([oak.replace("oak", "old oak")]) is none
  expect read([oak.replace("8", "0")]) is none
}

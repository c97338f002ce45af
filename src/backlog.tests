test "a backlog gives back the lines that were sent, however they were split" (
  reads: List<List<u8>>,
) {
  var backlog = Backlog(), sent = List<u8>(), answered = List<u8>()
  for read in reads {
    bytes = read.map(byte => if byte % 4 == 0 { u8('\n') } else { byte })
    sent.extend(bytes)
    backlog.add(bytes)
  }

  while backlog.next_line() is some(line) {
    expect not line.has('\n')
    answered.extend(line)
    answered.push('\n')
    backlog.note_answered()
  }

  expect answered + backlog.partial_line == sent and not backlog.partial_line.has('\n')
}

test "a backlog fills up, whether its bytes come together or one at a time" {
  var backlog = Backlog()
  (bytes, reads) = each(("x".repeat(4_096), 16), ("\n".repeat(4_096), 16), ("\n", 509))
  for _ in 0..reads {
    expect not backlog.is_full()
    backlog.add(bytes)
  }

  expect backlog.is_full()
}

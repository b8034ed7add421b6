test "every message arrives intact and nothing leaks, at any size of block" {
  report = run(message_count: 3000, block_size: each(17, 256, 1000))
  expect report.delivered == 3000 and report.garbled == 0 and report.leaked == 0
}

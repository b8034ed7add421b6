test "every message arrives intact and nothing leaks, however small the pool" (seed: Int) {
  report = run(message_count: 60, loss: each(10, 50), block_count: each(32, 200), seed)
  expect report.delivered == 60 and report.garbled == 0
  expect report.leaked_blocks == 0 and report.leaked_links == 0
}

test "a pool that keeps running dry only slows the messages down" {
  report = run(message_count: 2000, loss: 20, block_count: 32, seed: 1)
  expect report.frames_without_room > 0 and report.peak_blocks == 32
  expect report.delivered == 2000 and report.garbled == 0 and report.leaked_blocks == 0
}

test "retries write only headers and checksums" {
  report = run(message_count: 300, loss: 40, block_count: 8192, seed: 1)

  // No frame has more than 11 bytes of its own, and each payload was written once.
  expect report.bytes_written <= report.payload_bytes + 11 * report.frames_sent
  expect report.bytes_sent > 3 * report.bytes_written
}

test "a message that differs at all counts as garbled" {
  var pool = Pool.new(2, 2, 2)
  message = pool.create("over")
  expect reads_as(pool, message, "over")
  expect not reads_as(pool, message, each("", "ove", "oven", "overt"))
  pool.release(message)
}

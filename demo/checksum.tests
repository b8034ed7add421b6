import random

test "the checksum is std's CRC-32, however a message is cut into views" (seed: Int) {
  var rng = random.new(seed), pool = Pool.new(each(1..=18), 64, 64)
  bytes = rng.bytes(rng.below(48))
  message = pool.create(bytes, headroom: rng.below(pool.block_size()))
  expect of_message(pool, message) == crc.crc32(0, bytes)
  expect of_message(pool, message, prefix: "to") == crc.crc32(crc.crc32(0, "to"), bytes)
  pool.release(message)
}

test "a checksum can be mended after a flipped bit, if the table reaches that far back" {
  bytes_after = each(0..=256)
  var rng = random.new(bytes_after), bytes = rng.bytes(2 + bytes_after)
  before = crc.crc32(0, bytes)
  bytes[1] ^= 1
  expected = if bytes_after < 256 { crc.crc32(0, bytes) } else { none }
  expect after_flip(before, bytes_after) == expected
}

import random

test "the checksum is std's CRC-32, however a message is cut into views" (seed: Int) {
  var rng = random.new(seed), pool = Pool.new(each(1..=18), 64, 64)
  bytes = rng.bytes(rng.below(48))
  message = pool.create(bytes, headroom: rng.below(pool.block_size()))
  expect of_message(pool, message) == crc.crc32(0, bytes)
  pool.release(message)
}

// Messages of megabytes and gigabytes.

import radiobuf { Pool }
import ./helpers { free, must_hold, must_split_front }

test "a message may fill a pool of megabytes, in more links than 16 bits could count" {
  var pool = Pool.new(32, 1 << 17, (1 << 18) + 1)
  payload = List.filled_by(4 << 20, at => u8(at % 251))
  var message = pool.create(payload)
  var held = must_hold(edit pool, message)
  front = must_split_front(edit pool, edit message, (2 << 20) + 5)
  expect free(pool) == (0, 0)
  expect pool.prepend(edit held, "x") fails :blocks

  pool.release(held)
  pool.join(edit message, front)
  expect pool.to_list(message) == payload[(2 << 20) + 5..] + payload[..(2 << 20) + 5]
  pool.release(message)
  expect pool.free_blocks() == 1 << 17
}

test "a message may have more than 4 GiB, in many views of one block" {
  mebibyte = 1 << 20
  var pool = Pool.new(mebibyte, 1, 8193)
  var message = pool.create(List.filled_by(mebibyte, at => u8(at % 251)))
  for _ in 0..13 { pool.join(edit message, must_hold(edit pool, message)) }

  expect message.size == 8 << 30 and pool.peek<2>(message, (5 << 30) + 250) == [250, 0]
  var front = must_split_front(edit pool, edit message, (5 << 30) + 7)
  expect message.size == (3 << 30) - 7 and pool.peek<2>(message) == [7, 8]
  pool.drop_front(edit front, (5 << 30) + 4)
  expect pool.to_list(front) == [4, 5, 6]
  pool.join(edit front, message)
  pool.drop_back(edit front, front.size - 5)
  expect pool.to_list(front) == [4, 5, 6, 7, 8] and pool.free_links() == 8192
  pool.release(front)
}

// Each call's walk passes more links than 16 bits could count, or stops megabytes into one link.
test "megabytes can be read, dropped, split and joined, in tiny blocks or in one" {
  size = 3 << 20
  count = size - 1001
  block_size = each(32, 2 * size)
  payload = List.filled_by(size, at => u8(at % 251))
  var pool = Pool.new(block_size, 2 * size / block_size, 1 << 18)
  var message = pool.create(payload)
  expect pool.peek<2>(message, count) == [payload[count], payload[count + 1]]

  pool.drop_back(edit message, count)
  expect pool.to_list(message) == payload[..size - count]
  expect pool.append(edit message, payload[size - count..]) succeeds
  pool.drop_front(edit message, count)
  expect pool.to_list(message) == payload[count..]
  expect pool.prepend(edit message, payload[..count]) succeeds

  var front = must_split_front(edit pool, edit message, count - 1)
  pool.join(edit front, message)
  var copied = List.filled(count, u8(0))
  pool.copy_to(front, size - count, edit copied)
  expect copied == payload[size - count..] and pool.to_list(front) == payload
  pool.release(front)
  expect pool.free_blocks() == 2 * size / block_size and pool.free_links() == 1 << 18
}

// Each walk passes more links than 16 bits could count, or stops megabytes into one link.
test "megabytes can be overwritten and edited, in tiny blocks or in one" {
  (size, at, count) = (3 << 20, (1 << 20) + 21, (1 << 20) + 1001)
  block_size = each(16, 2 * size)
  payload = List.filled_by(count, position => u8(position % 251))
  var pool = Pool.new(block_size, 3 * size.ceil_div(block_size), 1 << 20)
  zeros = pool.blank(size)
  var written = must_hold(edit pool, zeros)
  expect pool.overwrite(edit written, at, payload) succeeds
  var edited = must_hold(edit pool, written)
  expect pool.edit_bytes(edit edited, at, count, (edit slice) => {
    for edit byte in slice { byte += 1 }
  }) succeeds

  (front, back) = (List.filled(at, u8(0)), List.filled(size - at - count, u8(0)))
  expect pool.to_list(zeros) == List.filled(size, u8(0))
  expect pool.to_list(written) == front + payload + back
  expect pool.to_list(edited) == front + payload.map(byte => byte + 1) + back
  expect pool.bytes_written() == 2 * count
  pool.release(zeros)
  pool.release(written)
  pool.release(edited)
  expect free(pool) == (3 * size.ceil_div(block_size), 1 << 20)
}

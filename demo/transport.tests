import random

test "a long message crosses a bad link in order, even as the segment numbers wrap" {
  var pool = Pool.new(256, 100, 400), mesh = Mesh.new(each(0, 30), 1)
  var sender = Sender.new(), receiver = Receiver.new(pool), rng = random.new(1)
  sender.first_number = 0xffff_fffd
  receiver.next_number = 0xffff_fffd

  payload = rng.bytes(each(0, 200, 201, 2000))
  sender.begin(pool.create(payload, headroom) catch _ { panic("no room") })
  while not sender.is_ready() { expect sender.cut_segment(edit pool) succeeds }

  var delivered = List<List<u8>>()
  for _ in 0..100 {
    sender.transmit(edit pool, edit mesh)
    mesh.relay(edit pool)
    receiver.receive_segments(edit pool, edit mesh)
    mesh.relay(edit pool)
    sender.receive_acks(edit pool, edit mesh)
    if receiver.next_message(edit pool) is some(message) {
      delivered.push(pool.to_list(message))
      pool.release(message)
    }
  }

  expect delivered == [payload] and sender.window.is_empty()
  expect pool.free_blocks() == 100 and pool.free_links() == 400
  sender.close(edit pool)
  receiver.close(edit pool)
  mesh.close(edit pool)
}

test "a segment that can't be given its header goes back into its message" {
  var pool = Pool.new(256, 1, 4), sender = Sender.new(), rng = random.new(1)
  payload = rng.bytes(240)
  sender.begin(pool.create(payload, headroom) catch _ { panic("no room") })
  expect sender.cut_segment(edit pool) fails :blocks
  expect sender.uncut is some(message) and pool.to_list(message) == payload
  expect sender.window.is_empty() and pool.free_links() == 3
  sender.close(edit pool)
}

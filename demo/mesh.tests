// Sends "over" to the field station `count` times, and returns all that arrives there in a round.
fn Mesh.carry(edit self, edit pool: Pool, count: Int, headroom: Size) -> List<Text> {
  for _ in 0..count {
    packet = pool.create("over", headroom) catch _ { panic("no room") }
    @send(edit pool, packet, :field)
  }

  @relay(edit pool)

  var heard = List<Text>()
  loop {
    packet = @receive(edit pool, :field) else return heard
    heard.push(pool.to_list(packet).utf8_lossy())
    pool.release(packet)
  }
}

test "a packet with room around it crosses the relay in its one block" {
  var pool = Pool.new(16, 1, 1), mesh = Mesh.new(0, 1)
  expect mesh.carry(edit pool, 1, header_size) == ["over"]
  expect mesh.frames_sent() == 2 and mesh.bytes_sent() == 20
  mesh.close(edit pool)
}

test "a packet that can't be given a header is dropped" {
  var pool = Pool.new(16, 1, 1), mesh = Mesh.new(0, 1)
  expect mesh.carry(edit pool, 1, 0) == []
  expect mesh.frames_without_room == 1 and pool.free_blocks() == 1
  mesh.close(edit pool)
}

test "a bad channel loses and damages frames, but what arrives is intact" {
  var pool = Pool.new(16, 1000, 1000), mesh = Mesh.new(40, 1)
  heard = mesh.carry(edit pool, 200, header_size)
  expect 0 < heard.size < 200 and heard.all(text => text == "over") and mesh.damaged_frames > 0
  mesh.close(edit pool)
  expect pool.free_blocks() == 1000 and pool.free_links() == 1000
}

test "the relay's checksum is right for any size of packet and any number of hops" {
  var pool = Pool.new(256, 8, 8), mesh = Mesh.new(0, 1)
  payload = "x".repeat(each(0, 1, 255, 256, 1000))
  header = Header { destination: :field, hops_left: each(1, 2, 3, 255) }
  packet = pool.create(payload) catch _ { panic("no room") }
  sum = checksum.of_message(pool, packet, prefix: header.bytes())
  frame = mesh.frame(edit pool, packet, header, sum) else panic("no room")
  mesh.to_relay.transmit(edit pool, frame)
  mesh.relay(edit pool)

  heard = mesh.receive(edit pool, :field) else panic("the frame was refused")
  expect pool.to_list(heard) == payload.bytes
  pool.release(heard)
  mesh.close(edit pool)
}

// Carries made-up messages from a base station to a field station, and checks each as it arrives.

import radiobuf { Message, Pool }
import random
import ./air { LossPercent }
import ./mesh { Mesh }
import ./transport { Receiver, Sender }

pub const block_size = 256
const max_message_size = 1000

// A block is cut into at most three segments, which both stations may hold. With eight links to a
// block, what they hold can never leave the frames in the air without any.
const links_per_block = 8

// The sender takes on no more while only this many blocks are free. If it held the whole pool, none
// would be left for the header of a retry, and so nothing would ever be released.
const reserved_blocks = 16

// The least is the reserve, and as much again for messages. The most is what links can be numbered.
pub type BlockCount = Int where 2 * reserved_blocks <= it < (1 << 32) / links_per_block

pub data Report {
  delivered: Int = 0,
  garbled: Int = 0,
  payload_bytes: Int = 0,
  bytes_written: Int = 0,
  bytes_sent: Int = 0,
  frames_sent: Int = 0,
  damaged_frames: Int = 0,
  frames_without_room: Int = 0,
  peak_blocks: Int = 0,
  leaked_blocks: Int = 0,
  leaked_links: Int = 0,
}

// Makes up messages, which are stretches of noise. A copy makes the same ones again, so the field
// station can tell what it should hear.
type Script { noise: [u8], rng: random.Rng }

// Most messages fit in one segment.
fn Script.next(edit self) -> [u8] {
  size = @rng.between(0, if @rng.below(5) == 0 { max_message_size } else { 120 })
  start = @rng.below(@noise.size - size)
  @noise[start..start + size]
}

pub fn run(message_count: Size, loss: LossPercent, block_count: BlockCount, seed: Int) -> Report {
  var pool = Pool.new(block_size, block_count, block_count * links_per_block)
  var mesh = Mesh.new(loss, seed), sender = Sender.new(), receiver = Receiver.new(pool)
  var rng = random.new(seed)
  noise = rng.bytes(1 << 16)
  var spoken = Script { noise, rng }, expected = copy spoken
  var report = Report {}, unsent = message_count

  while report.delivered < message_count {
    fill_window(edit pool, edit sender, edit spoken, edit unsent)
    sender.transmit(edit pool, edit mesh)
    report.peak_blocks = max(report.peak_blocks, block_count - pool.free_blocks())
    mesh.relay(edit pool)
    receiver.receive_segments(edit pool, edit mesh)
    mesh.relay(edit pool)
    sender.receive_acks(edit pool, edit mesh)
    loop {
      message = receiver.next_message(edit pool) else break
      report.delivered += 1
      report.payload_bytes += message.size
      if not reads_as(pool, message, expected.next()) { report.garbled += 1 }
      pool.release(message)
    }
  }

  report.bytes_written = pool.bytes_written()
  report.bytes_sent = mesh.bytes_sent()
  report.frames_sent = mesh.frames_sent()
  report.damaged_frames = mesh.damaged_frames
  report.frames_without_room = mesh.frames_without_room

  sender.close(edit pool)
  receiver.close(edit pool)
  mesh.close(edit pool)
  report.leaked_blocks = block_count - pool.free_blocks()
  report.leaked_links = block_count * links_per_block - pool.free_links()
  report
}

// Gives the sender messages to cut up, until its window is full or the pool is down to its reserve.
fn fill_window(edit pool: Pool, edit sender: Sender, edit script: Script, edit unsent: Size) {
  while pool.free_blocks() > reserved_blocks and not sender.is_window_full() {
    if sender.is_ready() {
      if unsent == 0 { return }
      unsent -= 1
      message = pool.create(script.next(), transport.headroom) catch _ {
        panic("the reserve is larger than any message")
      }

      sender.begin(message)
    }

    // If there's no room, it's tried again in the next round.
    sender.cut_segment(edit pool) catch _ { return }
  }
}

fn reads_as(pool: Pool, message: Message, expected: [u8]) -> Bool {
  var rest = expected
  for view in pool.views(message) { rest = rest.strip_prefix(view) else return false }
  rest.is_empty()
}

// A protocol stack with a window, retries and late acknowledgments, and as little else as it can
// have, so that most of its time is the package's. Its pool is large enough never to run dry.

import radiobuf { Message, Pool }
import random

const headroom = 16
const max_segment_payload = 200
const window_size = 2048

// A lost sending is made again once this many more segments have been cut.
const retry_delay = 16

// A block has to be larger than the headroom, and blocks of any of these sizes fill 4 MB or more.
pub type BlockSize = Int where headroom < it <= 1 << 16

pub data Report {
  delivered: Int = 0,
  garbled: Int = 0,
  sendings: Int = 0,
  views_sent: Int = 0,
  bytes_sent: Int = 0,
  bytes_written: Int = 0,
  leaked: Int = 0,
}

// Makes up messages. A copy makes the same ones again, so the far end knows what it should hear.
type Script { noise: [u8], rng: random.Rng }

fn Script.next(edit self) -> [u8] {
  size = if @rng.below(5) == 0 { @rng.between(200, 1500) } else { @rng.between(16, 160) }
  start = @rng.below(@noise.size - size)
  @noise[start..start + size]
}

data Retry { number: Int, due: Int }

type Stack {
  rng: random.Rng,
  // Both of these rings have a segment at its number modulo their size.
  window: List<Message?>,
  early: List<Message?>,
  retries: Deque<Retry>,
  transmitter: List<u8>,
  // The segments that the far end has joined so far, of its next message.
  partial: Message,
  expected: Script,
  next_to_cut: Int = 0,
  next_to_join: Int = 0,
  report: Report = Report {},
}

pub fn run(message_count: Size, block_size: BlockSize) -> Report {
  block_count = max(16_384, (4 << 20) / block_size)
  link_count = 4 * block_count
  var pool = Pool.new(block_size, block_count, link_count), rng = random.new(1)
  noise = rng.bytes(1 << 16)
  var script = Script { noise, rng }
  var stack = Stack {
    rng: random.new(2),
    window: empty_ring(),
    early: empty_ring(),
    retries: Deque(),
    transmitter: List.filled(256, u8(0)),
    partial: pool.empty(),
    expected: copy script,
  }

  for _ in 0..message_count { stack.submit(edit pool, script.next()) }
  while stack.retries.pop_front() is some(retry) { stack.send(edit pool, retry.number) }

  Stack { window, early, partial, report, .. } = take stack
  for segment in take window { release_if_any(edit pool, segment) }
  for segment in take early { release_if_any(edit pool, segment) }
  pool.release(partial)
  leaked = block_count - pool.free_blocks() + link_count - pool.free_links()
  Report { ..report, bytes_written: pool.bytes_written(), leaked }
}

// Cuts a message into segments, and sends each.
fn Stack.submit(edit self, edit pool: Pool, payload: [u8]) {
  var message = pool.create(payload, headroom) catch _ { panic("the pool is large enough") }
  while message.size > 0 {
    var segment = pool.split_front(edit message, min(message.size, max_segment_payload)) catch _ {
      panic("the pool is large enough")
    }

    number = @next_to_cut
    var header = [u8(0); 5]
    header.store_be32(0, u32.wrap(number))
    header[4] = u8(Int(message.size == 0))
    pool.prepend(edit segment, header) catch _ { panic("the pool is large enough") }

    @acknowledge(edit pool, number - window_size)
    release_if_any(edit pool, replace(edit @window[number % window_size], segment))
    @next_to_cut += 1
    @send(edit pool, number)
    while @retries.first() is some(retry) and retry.due <= number {
      lost = retry.number
      @retries.pop_front()
      @send(edit pool, lost)
    }
  }

  pool.release(message)
}

// Lets go of the oldest segment, and one time in four, first of a later one that has arrived.
fn Stack.acknowledge(edit self, edit pool: Pool, oldest: Int) {
  if oldest < 0 { return }
  if @rng.below(4) == 0 {
    later = oldest + @rng.below(64)
    if later < @next_to_join {
      release_if_any(edit pool, @window[later % window_size].take())
    }
  }

  release_if_any(edit pool, @window[oldest % window_size].take())
}

fn Stack.send(edit self, edit pool: Pool, number: Int) {
  segment = @window[number % window_size] else panic("a segment is kept until it has arrived")
  var frame = pool.hold(segment) catch _ { panic("the pool is large enough") }
  var route = [u8(0); 6]
  route.store_be32(2, u32.wrap(@report.sendings))
  {
    pool.prepend(edit frame, route)
    pool.prepend(edit frame, [u8(7), u8(1)])
    pool.append(edit frame, u32(frame.size).be_bytes())
  } catch _ {
    panic("the pool is large enough")
  }

  var sent = 0
  for view in pool.views(frame) {
    @transmitter[sent..sent + view.size].copy_from(view)
    sent += view.size
    @report.views_sent += 1
  }

  @report.sendings += 1
  @report.bytes_sent += sent
  if @rng.below(5) == 0 {
    pool.release(frame)
    @retries.push_back(Retry { number, due: @next_to_cut + retry_delay })
  } else {
    @receive(edit pool, frame)
  }
}

fn Stack.receive(edit self, edit pool: Pool, take frame: Message) {
  trailer = pool.peek<4>(frame, frame.size - 4) else panic("every frame is whole")
  pool.drop_back(edit frame, 4)
  if trailer.load_be32(0) != frame.size { @report.garbled += 1 }

  link = pool.peek<2>(frame) else panic("every frame is whole")
  pool.drop_front(edit frame, 2)
  route = pool.peek<6>(frame) else panic("every frame is whole")
  pool.drop_front(edit frame, 6)
  if link[0] != 7 or route.load_be32(2) != u32.wrap(@report.sendings - 1) { @report.garbled += 1 }

  number = pool.peek<4>(frame) else panic("every frame is whole")
  release_if_any(edit pool, replace(edit @early[number.load_be32(0) % window_size], frame))
  loop {
    var segment = @early[@next_to_join % window_size].take() else return
    @next_to_join += 1
    header = pool.peek<5>(segment) else panic("every frame is whole")
    pool.drop_front(edit segment, 5)
    pool.join(edit @partial, segment)
    if header[4] == 1 { @deliver(edit pool) }
  }
}

fn Stack.deliver(edit self, edit pool: Pool) {
  message = replace(edit @partial, pool.empty())
  @report.delivered += 1
  if not reads_as(pool, message, @expected.next()) { @report.garbled += 1 }
  pool.release(message)
}

fn reads_as(pool: Pool, message: Message, expected: [u8]) -> Bool {
  var rest = expected
  for view in pool.views(message) { rest = rest.strip_prefix(view) else return false }
  rest.is_empty()
}

fn release_if_any(edit pool: Pool, take message: Message?) {
  if take message is some(present) { pool.release(present) }
}

fn empty_ring() -> List<Message?> {
  var ring = List<Message?>()
  for _ in 0..window_size { ring.push(none) }
  ring
}

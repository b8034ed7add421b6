// Delivers messages once each and in order, by cutting them into numbered segments and sending
// each again in every round until it's acknowledged.
//
// A segment is a 32-bit number, a byte that's 1 if it ends its message, and then its part of the
// message. An acknowledgment is just the number.

import radiobuf { Exhausted, Message, Pool }
import ./mesh as lower { Mesh }

pub const max_segment_payload = 200
const header_size = 5
const ack_size = 4

// Enough for the headers of every layer.
pub const headroom = header_size + lower.header_size

// How far the sender may run ahead of its oldest unacknowledged segment.
const window_size = 1024

// A segment is the same each time that it's sent, so its frame's checksum is worked out just once.
type Segment { packet: Message, checksum: u32 }

pub type Sender {
  // What's left of the message that's being cut up.
  uncut: Message?,
  // The segments from first_number on, with none in place of each that has been acknowledged.
  window: Deque<Segment?>,
  first_number: u32 = 0,
}

pub fn Sender.new() -> Sender { Sender { uncut: none, window: Deque() } }

pub fn Sender.is_ready(self) -> Bool { @uncut is none }
pub fn Sender.is_window_full(self) -> Bool { @window.size == window_size }

pub fn Sender.begin(edit self, take message: Message) {
  require @is_ready()

  if replace(edit @uncut, message) is not none { panic("a ready sender has no message") }
}

// Moves the next segment of the current message into the window. A failure changes nothing.
pub fn Sender.cut_segment(edit self, edit pool: Pool) fails Exhausted {
  require not @is_window_full()

  edit rest = @uncut else return
  var segment = pool.split_front(edit rest, min(rest.size, max_segment_payload))
  is_last = rest.size == 0

  var header = [u8(0); header_size]
  header.store_be32(0, @first_number +% u32(@window.size))
  header[4] = u8(Int(is_last))
  pool.prepend(edit segment, header) catch reason {
    swap(edit rest, edit segment)
    pool.join(edit rest, segment)
    fail reason
  }

  checksum = lower.checksum_for(pool, segment, :field)
  @window.push_back(Segment { packet: segment, checksum })
  if is_last { release_if_any(edit pool, @uncut.take()) }
}

// Sends a hold of each unacknowledged segment, oldest first, for as long as the pool has links.
pub fn Sender.transmit(self, edit pool: Pool, edit mesh: Mesh) {
  for at in 0..@window.size {
    segment = @window[at] else continue
    packet = pool.hold(segment.packet) catch _ { return }
    mesh.send_summed(edit pool, packet, :field, segment.checksum)
  }
}

pub fn Sender.receive_acks(edit self, edit pool: Pool, edit mesh: Mesh) {
  loop {
    packet = mesh.receive(edit pool, :base) else break
    ack = pool.peek<ack_size>(packet)
    pool.release(packet)

    // The numbers wrap, so an echo of an old acknowledgment lands far outside the window.
    at = (ack else continue).load_be32(0) -% @first_number
    if at < @window.size { release_segment(edit pool, @window[at].take()) }
  }

  while not @window.is_empty() and @window[0] is none {
    release_segment(edit pool, @window.remove(0))
    @first_number +%= 1
  }
}

pub fn Sender.close(take self, edit pool: Pool) {
  Sender { uncut, window, .. } = take self
  release_if_any(edit pool, uncut)
  for segment in take window.into_list() { release_segment(edit pool, segment) }
}

pub type Receiver {
  // The segments that have been joined so far, of the next message to deliver.
  partial: Message,
  // The segments from next_number on, with none in place of each that hasn't arrived.
  early: Deque<Message?>,
  next_number: u32 = 0,
}

pub fn Receiver.new(pool: Pool) -> Receiver { Receiver { partial: pool.empty(), early: Deque() } }

// Keeps each segment that's new. It acknowledges old ones too, as the first answer may be lost.
pub fn Receiver.receive_segments(edit self, edit pool: Pool, edit mesh: Mesh) {
  loop {
    var segment = mesh.receive(edit pool, :field) else return
    number = pool.peek<ack_size>(segment) else {
      pool.release(segment)
      continue
    }

    at = number.load_be32(0) -% @next_number
    if at < window_size and segment.size >= header_size {
      while @early.size <= at { @early.push_back(none) }
      release_if_any(edit pool, replace(edit @early[at], segment))
    } else {
      pool.release(segment)
    }

    // If there's no room for an answer, the sender will ask again.
    ack = pool.create(number, lower.header_size) catch _ { continue }
    mesh.send(edit pool, ack, :base)
  }
}

// Returns the next whole message, if all its segments have arrived.
pub fn Receiver.next_message(edit self, edit pool: Pool) -> Message? {
  while not @early.is_empty() and @early[0] is not none {
    var segment = @early.remove(0) else panic("the loop has just tested for a segment")
    @next_number +%= 1
    header = pool.peek<header_size>(segment) else panic("only whole segments are kept")
    pool.drop_front(edit segment, header_size)
    pool.join(edit @partial, segment)
    if header[4] == 1 { return replace(edit @partial, pool.empty()) }
  }

  none
}

pub fn Receiver.close(take self, edit pool: Pool) {
  Receiver { partial, early, .. } = take self
  pool.release(partial)
  for segment in take early.into_list() { release_if_any(edit pool, segment) }
}

fn release_if_any(edit pool: Pool, take message: Message?) {
  if take message is some(present) { pool.release(present) }
}

fn release_segment(edit pool: Pool, take segment: Segment?) {
  if take segment is some(Segment { packet, .. }) { pool.release(packet) }
}

// The two lower layers, and the relay that joins two radios that can't hear each other.
//
// A frame is a mesh header (the destination, and how many more hops it may take), then a packet,
// and then the link layer's CRC-32 of both.

import radiobuf { Message, Pool }
import random
import ./air { Air, LossPercent }
import ./checksum

pub const header_size = 2
const checksum_size = 4

pub type Station = base | field

// There's a channel to each station, and one to the relay between them.
pub type Mesh {
  to_base: Air,
  to_field: Air,
  to_relay: Air,
  pub readonly damaged_frames: Int = 0,
  pub readonly frames_without_room: Int = 0,
}

data Header { destination: Station, hops_left: u8 }
data Heard { header: Header, checksum: u32 }

fn Header.first(destination: Station) -> Header { Header { destination, hops_left: 1 } }

fn Header.bytes(self) -> [u8; header_size] { u16(Int(@destination) * 256 + @hops_left).be_bytes() }

// Returns the checksum that a packet's frame will have, for a sender that may send it many times.
pub inline fn checksum_for(pool: Pool, packet: Message, destination: Station) -> u32 {
  checksum.of_message(pool, packet, prefix: Header.first(destination).bytes())
}

pub fn Mesh.new(loss: LossPercent, seed: Int) -> Mesh {
  Mesh {
    to_base: Air.new(loss, random.stream(seed, 0)),
    to_field: Air.new(loss, random.stream(seed, 1)),
    to_relay: Air.new(loss, random.stream(seed, 2)),
  }
}

// Sends a packet on its way, with no promise that it arrives.
pub fn Mesh.send(edit self, edit pool: Pool, take packet: Message, destination: Station) {
  sum = checksum_for(pool, packet, destination)
  @send_summed(edit pool, packet, destination, sum)
}

// Does the same, given the packet's `checksum_for` that destination.
pub inline fn Mesh.send_summed(
  edit self,
  edit pool: Pool,
  take packet: Message,
  destination: Station,
  sum: u32,
) {
  if @frame(edit pool, packet, Header.first(destination), sum) is some(frame) {
    @to_relay.transmit(edit pool, frame)
  }
}

// Passes on all that the relay has heard, each under a new header and checksum.
pub fn Mesh.relay(edit self, edit pool: Pool) {
  loop {
    var packet = @to_relay.receive() else return
    if @unframe(edit pool, edit packet) is some(heard) and heard.header.hops_left > 0 {
      onward = Header { ..heard.header, hops_left: heard.header.hops_left - 1 }

      // Counting down from an odd number flips one bit, so the packet needn't be read again.
      is_flip = heard.header.hops_left % 2 == 1
      mended = if is_flip { checksum.after_flip(heard.checksum, packet.size) } else { none }
      sum = mended else checksum.of_message(pool, packet, prefix: onward.bytes())
      frame = @frame(edit pool, packet, onward, sum) else continue
      @air_to(onward.destination).transmit(edit pool, frame)
    } else {
      pool.release(packet)
    }
  }
}

// Returns the next packet that reached a station intact, or none when this round is over.
pub fn Mesh.receive(edit self, edit pool: Pool, station: Station) -> Message? {
  loop {
    var packet = try @air_to(station).receive()
    if @unframe(edit pool, edit packet) is not none { return packet }
    pool.release(packet)
  }
}

pub fn Mesh.frames_sent(self) -> Int {
  @to_base.frames_sent + @to_field.frames_sent + @to_relay.frames_sent
}

pub fn Mesh.bytes_sent(self) -> Int {
  @to_base.bytes_sent + @to_field.bytes_sent + @to_relay.bytes_sent
}

pub fn Mesh.close(take self, edit pool: Pool) {
  Mesh { to_base, to_field, to_relay, .. } = take self
  to_base.close(edit pool)
  to_field.close(edit pool)
  to_relay.close(edit pool)
}

fn Mesh.air_to(self, station: Station) -> edit Air {
  match station {
    :base => @to_base
    :field => @to_field
  }
}

// Makes a frame of a packet. If the pool is dry, the packet is dropped, as the air might have done.
inline fn Mesh.frame(
  edit self,
  edit pool: Pool,
  take packet: Message,
  header: Header,
  sum: u32,
) -> Message? {
  {
    pool.prepend(edit packet, header.bytes())
    pool.append(edit packet, sum.be_bytes())
  } catch _ {
    @frames_without_room += 1
    pool.release(packet)
    return none
  }

  packet
}

// Strips a frame down to its packet and returns the rest, or returns none if it's damaged.
inline fn Mesh.unframe(edit self, edit pool: Pool, edit frame: Message) -> Heard? {
  sum = strip_checksum(edit pool, edit frame) else {
    @damaged_frames += 1
    return none
  }

  [destination, hops_left] = try pool.peek<header_size>(frame)
  pool.drop_front(edit frame, header_size)
  Heard {
    header: Header { destination: try Station.all.get(destination), hops_left },
    checksum: sum,
  }
}

// Returns the checksum that the frame ended with, if it was the right one.
inline fn strip_checksum(edit pool: Pool, edit frame: Message) -> u32? {
  sum = (try pool.peek<checksum_size>(frame, frame.size - checksum_size)).load_be32(0)
  pool.drop_back(edit frame, checksum_size)
  if sum == checksum.of_message(pool, frame) { sum } else { none }
}

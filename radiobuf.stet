// A fixed pool of reference-counted blocks, for a protocol stack that doesn't copy its payloads.
//
// A Message is a chain of links, each of which views part of a block. Any number of links may view
// a block, and it's written to only while just one does.

pub module

import hint
import ./blocks { Blocks }
import ./links { Link, LinkId, Links }

// Blocks, links and the bytes of a block are numbered in 32 bits, which keeps a link to 24 bytes.
pub type Capacity = Int where 1 <= it < 1 << 32

// The id is random, and lets a pool refuse another pool's messages.
pub unique type Pool { id: Int, blocks: Blocks, links: Links }

// A handle to some bytes in a pool. It can't be copied or dropped, so the compiler sees to it that
// each message is released exactly once. Using it with any pool but its own panics.
pub unique type Message {
  pool_id: Int,
  // No link is empty. So an empty message has none, and its head and tail mean nothing.
  head: LinkId = LinkId(0),
  tail: LinkId = LinkId(0),
  pub readonly link_count: Size = 0,
  pub readonly size: Size = 0,
} must finish

// What the pool had too few of. The call that fails with this has changed nothing.
pub type Exhausted = blocks | links

Exhausted is Shown {
  fn text(self) -> Text { "the pool has too few free {@name}" }
}

// Allocates all the memory that the pool will ever use. A message takes a link for each block that
// it views, so a pool needs a few times as many links as blocks if its messages share them.
pub fn Pool.new(block_size: Capacity, block_count: Capacity, link_count: Capacity) -> Pool
    uses Random {
  Pool {
    id: Random.below(Int.max_value()),
    blocks: Blocks.new(u32(block_size), u32(block_count)),
    links: Links.new(u32(link_count)),
  }
}

pub fn Pool.block_size(self) -> Size { @blocks.block_size }
pub fn Pool.free_blocks(self) -> Size { @blocks.free_count + @links.parked_count }
pub fn Pool.free_links(self) -> Size { @links.free_count() }

// How many bytes have ever been copied into the pool's blocks.
pub fn Pool.bytes_written(self) -> Int { @blocks.bytes_written }

pub fn Pool.owns(self, message: Message) -> Bool { message.pool_id == @id }

// Returns a message of no bytes, which takes nothing from the pool.
pub fn Pool.empty(self) -> Message { Message { pool_id: @id } }

// Copies a payload into the pool, and leaves `headroom` bytes in front of it for headers.
pub fn Pool.create(edit self, payload: [u8], headroom: Size = 0) -> Message fails Exhausted {
  require headroom < @block_size()
  tested claim fails == not (old self).has_room_for(payload.size, headroom)
  tested claim if fails { identical(self, old self) }
  claim never allocates

  if payload.is_empty() { return @empty() }

  count = (headroom + payload.size).ceil_div(@block_size())
  @stock_blocks(count)

  part = payload.first_items(@block_size() - headroom)
  head = @fill_block(headroom, part)
  var tail = head, rest = payload[part.size..]
  while not rest.is_empty() {
    next_part = rest.first_items(@block_size())
    id = @fill_block(0, next_part)
    @links.connect(tail, id)
    tail = id
    rest = rest[next_part.size..]
  }

  Message { pool_id: @id, head, tail, link_count: count, size: payload.size }
}

// Lets go of a message. Each block that nothing else holds returns to the pool.
pub fn Pool.release(edit self, take message: Message) {
  require @owns(message)
  tested claim @blocks.bytes == old @blocks.bytes
  claim never allocates

  Message { head, link_count, .. } = take message
  var id = head
  for _ in 0..link_count { id = @release_link(id).next }
}

// Returns a second message with the same bytes, in the same blocks. From then on, nothing that's
// done to one affects the other. To retransmit a message, keep it, and send a hold of it each time.
pub fn Pool.hold(edit self, message: Message) -> Message fails Exhausted {
  require @owns(message)
  tested claim fails == (message.link_count > old @free_links())
  tested claim if fails { identical(self, old self) }
  tested claim @blocks.bytes == old @blocks.bytes
  claim never allocates

  if message.link_count == 0 { return @empty() }
  @stock_links(message.link_count)

  var source = @links.at(message.head)
  head = @share(source)
  var tail = head
  for _ in 1..message.link_count {
    source = @links.at(source.next)
    id = @share(source)
    @links.connect(tail, id)
    tail = id
  }

  Message { pool_id: @id, head, tail, link_count: message.link_count, size: message.size }
}

// How large a header can go in front of a message without a fresh block. There's no room in a
// block that's shared, since another holder may view those bytes.
pub fn Pool.headroom(self, message: Message) -> Size {
  require @owns(message)

  if message.link_count == 0 { return 0 }
  first = @links.at(message.head)
  if @blocks.is_shared(first.block) { 0 } else { first.start - @blocks.start_of(first.block) }
}

// Puts a header in front of a message: in its headroom if all of it fits there, and otherwise at
// the very end of fresh blocks, which leaves headroom for the next layer.
pub fn Pool.prepend(edit self, edit message: Message, header: [u8]) fails Exhausted {
  require @owns(message)
  tested claim fails
    == (header.size > (old self).headroom(old message)
      and not (old self).has_room_for(header.size, 0))
  tested claim if fails {
    identical(self, old self) and identical(message, old message)
  }

  claim never allocates

  if header.is_empty() { return }

  room = @headroom(message)
  if header.size <= room {
    edit first = @links.at(message.head)
    first.start = @blocks.write(first.block, room - header.size, header)
    first.size += u32(header.size)
    message.size += header.size
  } else {
    front = @create(header, headroom: header.size.round_up(@block_size()) - header.size)
    body = replace(edit message, front)
    @join(edit message, body)
  }
}

// Discards the first `count` bytes of a message, such as a header that has been read.
pub fn Pool.drop_front(edit self, edit message: Message, count: Size) {
  require @owns(message), count <= message.size
  tested claim @blocks.bytes == old @blocks.bytes
  claim never allocates

  message.size -= count
  var remaining = count
  while remaining > 0 {
    edit first = @links.at(message.head)
    if remaining < first.size {
      first.start += remaining
      first.size -= u32(remaining)
      return
    }

    remaining -= first.size
    message.head = @release_link(message.head).next
    message.link_count -= 1
  }
}

// How large a trailer can go after a message without a fresh block.
pub fn Pool.tailroom(self, message: Message) -> Size {
  require @owns(message)

  if message.link_count == 0 { return 0 }
  last = @links.at(message.tail)
  if @blocks.is_shared(last.block) { return 0 }
  @blocks.start_of(last.block) + @block_size() - last.end()
}

// Puts a trailer, such as a checksum, after a message: in its tailroom if all of it fits there, and
// otherwise in fresh blocks.
pub fn Pool.append(edit self, edit message: Message, trailer: [u8]) fails Exhausted {
  require @owns(message)
  tested claim fails
    == (trailer.size > (old self).tailroom(old message)
      and not (old self).has_room_for(trailer.size, 0))
  tested claim if fails {
    identical(self, old self) and identical(message, old message)
  }

  claim never allocates

  if trailer.is_empty() { return }

  room = @tailroom(message)
  if trailer.size <= room {
    edit last = @links.at(message.tail)
    _ = @blocks.write(last.block, @blocks.block_size - room, trailer)
    last.size += u32(trailer.size)
    message.size += trailer.size
  } else {
    back = @create(trailer)
    @join(edit message, back)
  }
}

// Discards the last `count` bytes of a message.
pub fn Pool.drop_back(edit self, edit message: Message, count: Size) {
  require @owns(message), count <= message.size
  tested claim @blocks.bytes == old @blocks.bytes
  claim never allocates

  message.size -= count
  var remaining = count
  while remaining > 0 {
    edit last = @links.at(message.tail)
    if remaining < last.size {
      last.size -= u32(remaining)
      return
    }

    remaining -= last.size
    message.tail = @release_link(message.tail).previous
    message.link_count -= 1
  }
}

// Takes the first `count` bytes off a message, and returns them as a message of their own. That
// needs a free link if the cut falls inside one.
pub fn Pool.split_front(edit self, edit message: Message, count: Size) -> Message fails Exhausted {
  require @owns(message), count <= message.size
  tested claim if fails { old @free_links() == 0 }
  tested claim if fails {
    identical(self, old self) and identical(message, old message)
  }

  tested claim @blocks.bytes == old @blocks.bytes
  claim never allocates

  if count == 0 { return @empty() }
  if count == message.size { return replace(edit message, @empty()) }

  cut = find_cut(@links, message, count)
  link = @links.at(cut.link)
  var rest = link.next, links_gone = cut.link_count
  if cut.kept < link.size {
    @stock_links(1)
    rest = @share(Link { ..link, start: link.start + cut.kept, size: link.size - cut.kept })
    @links.at(cut.link).size = cut.kept
    if message.tail == cut.link { message.tail = rest } else { @links.connect(rest, link.next) }
    links_gone -= 1
  }

  head = replace(edit message.head, rest)
  message.link_count -= links_gone
  message.size -= count
  Message { pool_id: @id, head, tail: cut.link, link_count: cut.link_count, size: count }
}

// Moves all of `back` to the end of `front`. Views that meet inside a block become one link, so
// joining the halves of a split gives back the link that it took.
pub fn Pool.join(edit self, edit front: Message, take back: Message) {
  require @owns(front), @owns(back)
  tested claim @blocks.bytes == old @blocks.bytes
  claim never allocates

  if front.link_count == 0 {
    Message { .. } = replace(edit front, back)
    return
  }

  Message { head, tail, link_count, size, .. } = take back
  if link_count == 0 { return }

  first = @links.at(head)
  edit last = @links.at(front.tail)
  front.size += size
  if last.block == first.block and last.end() == first.start {
    last.size += first.size
    _ = @release_link(head)
    if link_count > 1 {
      @links.connect(front.tail, first.next)
      front.tail = tail
    }

    front.link_count += link_count - 1
  } else {
    @links.connect(front.tail, head)
    front.tail = tail
    front.link_count += link_count
  }
}

// Goes through a message's bytes where they lie, with a slice for each link. None is empty.
pub fn Pool.views(self, message: Message) -> Views {
  from self
  require @owns(message)

  Views { pool: self, link: message.head, remaining: message.link_count }
}

pub type Views { pool: read Pool, link: LinkId, remaining: Size }

pub Views is Iterator {
  fn next(edit self) -> [u8]? {
    if @remaining == 0 { return none }
    link = @pool.links.at(@link)
    @link = link.next
    @remaining -= 1
    @pool.blocks.bytes[link.start..link.end()]
  }
}

// Returns the n bytes from position `at` on, or none if the message doesn't have them all. It's for
// reading a header, which may lie across several links.
pub fn Pool.peek<n>(self, message: Message, at: Int = 0) -> [u8; n]? {
  require @owns(message)
  claim never allocates

  if not 0 <= at <= message.size - n { return none }
  var bytes = [u8(0); n]
  @copy_to(message, at, edit bytes)
  bytes
}

// Fills `target` with a message's bytes from position `at` on.
pub fn Pool.copy_to(self, message: Message, at: Size, edit target: [u8]) {
  require @owns(message), at + target.size <= message.size
  claim never allocates

  var skip = at, filled = 0
  for view in @views(message) {
    if filled == target.size { return }
    if skip >= view.size {
      skip -= view.size
      continue
    }

    part = view[skip..].first_items(target.size - filled)
    target[filled..filled + part.size].copy_from(part)
    filled += part.size
    skip = 0
  }
}

// Copies a whole message to a new list, on the heap.
pub fn Pool.to_list(self, message: Message) -> List<u8> {
  var bytes = List<u8>()
  bytes.reserve(message.size)
  for view in @views(message) { bytes.extend(view) }
  bytes
}

// A place in a message: the link that has the byte before it, how many of that link's bytes are
// before it, and how many links there are up to and including that one.
data Cut { link: LinkId, kept: u32, link_count: Size }

// Finds the place that follows a message's first `count` bytes.
fn find_cut(links: Links, message: Message, count: Size) -> Cut {
  require 0 < count <= message.size

  var id = message.head, remaining = count
  for link_count in 1..=message.link_count {
    link = links.at(id)
    if remaining <= link.size { return Cut { link: id, kept: u32(remaining), link_count } }
    remaining -= link.size
    id = link.next
  }

  panic("a message's size is the sum of its links' sizes")
}

// Copies bytes into the block of a parked link, and returns that link, which now views them.
inline fn Pool.fill_block(edit self, offset: Size, source: [u8]) -> LinkId {
  id = @links.pop_parked()
  edit link = @links.at(id)
  link.start = @blocks.write(link.block, offset, source)
  link.size = u32(source.size)
  id
}

// Gives a bare link the same view as `source`, and returns it.
inline fn Pool.share(edit self, source: Link) -> LinkId {
  id = @links.pop_bare()
  edit link = @links.at(id)
  (link.start, link.size, link.block) = (source.start, source.size, source.block)
  @blocks.add_holder(source.block)
  id
}

// Frees a link, and its block too if nothing else holds that. Returns the link as it was.
inline fn Pool.release_link(edit self, id: LinkId) -> Link {
  link = @links.at(id)
  if @blocks.is_shared(link.block) {
    @blocks.remove_holder(link.block)
    @links.push_bare(id)
  } else {
    @links.push_parked(id)
  }

  link
}

// Makes sure that `count` links are parked, for `fill_block`. A failure changes nothing.
inline fn Pool.stock_blocks(edit self, count: Int) fails Exhausted {
  if count > @links.parked_count { @park_links(count) }
}

// Makes sure that `count` links are bare, for `share`. A failure changes nothing.
inline fn Pool.stock_links(edit self, count: Int) fails Exhausted {
  if count > @links.bare_count { @bare_links(count) }
}

// This and `bare_links` only run when the pool is busier than it has been, or short of links.
fn Pool.park_links(edit self, count: Int) fails Exhausted {
  hint.no_inline()
  if count > @free_blocks() { fail :blocks }
  if count > @free_links() { fail :links }

  while @links.parked_count < count {
    id = if @links.untouched_count > 0 { @links.pop_untouched() } else { @links.pop_bare() }
    @links.at(id).block = @blocks.acquire()
    @links.push_parked(id)
  }
}

fn Pool.bare_links(edit self, count: Int) fails Exhausted {
  hint.no_inline()
  if count > @free_links() { fail :links }

  while @links.bare_count < count {
    if @links.untouched_count > 0 {
      @links.push_bare(@links.pop_untouched())
    } else {
      id = @links.pop_parked()
      @blocks.remove_holder(@links.at(id).block)
      @links.push_bare(id)
    }
  }
}

// Whether the free blocks that have a free link to go with them can hold these bytes.
spec fn Pool.has_room_for(self, size: Int, headroom: Int) -> Bool {
  size == 0 or headroom + size <= min(@free_blocks(), @free_links()) * @block_size()
}

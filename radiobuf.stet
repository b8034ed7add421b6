// A fixed pool of reference-counted blocks, for a protocol stack that doesn't copy its payloads.
//
// A Message is a chain of links, each of which views part of a block. Any number of links may view
// a block, and it's written to only while just one does.

pub module

import ./blocks { Blocks }
import ./links { Link, LinkId, Links }

// Blocks, links and the bytes of a block are numbered in 32 bits, which keeps a link to 16 bytes.
pub type Capacity = Int where 1 <= it < 1 << 32

// The id is random, and lets a pool refuse another pool's messages.
pub unique type Pool { id: Int, blocks: Blocks, links: Links }

// A handle to some bytes in a pool. It can't be copied or dropped, so the compiler sees to it that
// each message is released exactly once. Using it with any pool but its own panics.
pub unique type Message {
  pool_id: Int,
  // No link is empty. So an empty message has none, and its head and tail mean nothing.
  head: LinkId = LinkId(0),
  tail: LinkId = LinkId(0),
  pub readonly link_count: Size = 0,
  pub readonly size: Size = 0,
} must finish

// What the pool had too few of. The call that fails with this has changed nothing.
pub type Exhausted = blocks | links

Exhausted is Shown {
  fn text(self) -> Text { "the pool has too few free {@name}" }
}

// Allocates all the memory that the pool will ever use. A message takes a link for each block that
// it views, so a pool needs a few times as many links as blocks if its messages share them.
pub fn Pool.new(block_size: Capacity, block_count: Capacity, link_count: Capacity) -> Pool
    uses Random {
  Pool {
    id: Random.below(Int.max_value()),
    blocks: Blocks.new(u32(block_size), u32(block_count)),
    links: Links.new(u32(link_count)),
  }
}

pub fn Pool.block_size(self) -> Size { @blocks.block_size }
pub fn Pool.free_blocks(self) -> Size { @blocks.free_count }
pub fn Pool.free_links(self) -> Size { @links.free_count }

// How many bytes have ever been copied into the pool's blocks.
pub fn Pool.bytes_written(self) -> Int { @blocks.bytes_written }

pub fn Pool.owns(self, message: Message) -> Bool { message.pool_id == @id }

// Returns a message of no bytes, which takes nothing from the pool.
pub fn Pool.empty(self) -> Message { Message { pool_id: @id } }

// Copies a payload into the pool, and leaves `headroom` bytes in front of it for headers.
pub fn Pool.create(edit self, payload: [u8], headroom: Size = 0) -> Message fails Exhausted {
  require headroom < @block_size()
  claim fails == not (old self).has_room_for(payload.size, headroom)
  claim if fails { identical(self, old self) }
  claim never allocates

  count = if payload.is_empty() { 0 } else { (headroom + payload.size).ceil_div(@block_size()) }
  if count > @free_blocks() { fail :blocks }
  if count > @free_links() { fail :links }

  var message = @empty(), rest = payload, start = u32(headroom)
  for _ in 0..count {
    part = rest.first_items(@block_size() - start)
    block = @blocks.acquire()
    @blocks.write(block, start, part)
    push_link(edit @links, edit message, Link { block, start, end: start + u32(part.size) })
    rest = rest[part.size..]
    start = 0
  }

  message
}

// Lets go of a message. Each block that nothing else holds returns to the pool.
pub fn Pool.release(edit self, take message: Message) {
  require @owns(message)
  claim @blocks.bytes == old @blocks.bytes
  claim never allocates

  Message { head, link_count, .. } = take message
  _ = @release_links(head, link_count)
}

// Returns a second message with the same bytes, in the same blocks. From then on, nothing that's
// done to one affects the other. To retransmit a message, keep it, and send a hold of it each time.
pub fn Pool.hold(edit self, message: Message) -> Message fails Exhausted {
  require @owns(message)
  claim fails == (message.link_count > old @free_links())
  claim if fails { identical(self, old self) }
  claim @blocks.bytes == old @blocks.bytes
  claim never allocates

  if message.link_count > @free_links() { fail :links }

  var held = @empty(), id = message.head
  for _ in 0..message.link_count {
    link = @links.at(id)
    id = link.next
    @blocks.add_holder(link.block)
    push_link(edit @links, edit held, link)
  }

  held
}

// How large a header can go in front of a message without a fresh block. There's no room in a
// block that's shared, since another holder may view those bytes.
pub fn Pool.headroom(self, message: Message) -> Size {
  require @owns(message)

  if message.link_count == 0 { return 0 }
  first = @links.at(message.head)
  if @blocks.is_shared(first.block) { 0 } else { first.start }
}

// Puts a header in front of a message: in its headroom if all of it fits there, and otherwise at
// the very end of fresh blocks, which leaves headroom for the next layer.
pub fn Pool.prepend(edit self, edit message: Message, header: [u8]) fails Exhausted {
  require @owns(message)
  claim fails
    == (header.size > (old self).headroom(old message)
      and not (old self).has_room_for(header.size, 0))
  claim if fails {
    identical(self, old self) and identical(message, old message)
  }

  claim never allocates

  if header.is_empty() { return }
  if header.size <= @headroom(message) {
    edit first = @links.at(message.head)
    first.start -= u32(header.size)
    @blocks.write(first.block, first.start, header)
    message.size += header.size
  } else {
    front = @create(header, headroom: header.size.round_up(@block_size()) - header.size)
    body = replace(edit message, front)
    @join(edit message, body)
  }
}

// Discards the first `count` bytes of a message, such as a header that has been read.
pub fn Pool.drop_front(edit self, edit message: Message, count: Size) {
  require @owns(message), count <= message.size
  claim @blocks.bytes == old @blocks.bytes
  claim never allocates

  if count == 0 { return }

  cut = find_cut(@links, message, count)
  edit link = @links.at(cut.link)
  links_gone = if cut.offset == link.end { cut.link_count } else { cut.link_count - 1 }
  link.start = cut.offset
  message.head = @release_links(message.head, links_gone)
  message.link_count -= links_gone
  message.size -= count
}

// How large a trailer can go after a message without a fresh block.
pub fn Pool.tailroom(self, message: Message) -> Size {
  require @owns(message)

  if message.link_count == 0 { return 0 }
  last = @links.at(message.tail)
  if @blocks.is_shared(last.block) { 0 } else { @block_size() - last.end }
}

// Puts a trailer, such as a checksum, after a message: in its tailroom if all of it fits there, and
// otherwise in fresh blocks.
pub fn Pool.append(edit self, edit message: Message, trailer: [u8]) fails Exhausted {
  require @owns(message)
  claim fails
    == (trailer.size > (old self).tailroom(old message)
      and not (old self).has_room_for(trailer.size, 0))
  claim if fails {
    identical(self, old self) and identical(message, old message)
  }

  claim never allocates

  if trailer.is_empty() { return }
  if trailer.size <= @tailroom(message) {
    edit last = @links.at(message.tail)
    @blocks.write(last.block, last.end, trailer)
    last.end += u32(trailer.size)
    message.size += trailer.size
  } else {
    back = @create(trailer)
    @join(edit message, back)
  }
}

// Discards the last `count` bytes of a message.
pub fn Pool.drop_back(edit self, edit message: Message, count: Size) {
  require @owns(message), count <= message.size
  claim @blocks.bytes == old @blocks.bytes
  claim never allocates

  if count == message.size {
    @release(replace(edit message, @empty()))
    return
  }

  cut = find_cut(@links, message, message.size - count)
  @links.at(cut.link).end = cut.offset
  _ = @release_links(@links.at(cut.link).next, message.link_count - cut.link_count)
  message.tail = cut.link
  message.link_count = cut.link_count
  message.size -= count
}

// Takes the first `count` bytes off a message, and returns them as a message of their own. That
// needs a free link if the cut falls inside one.
pub fn Pool.split_front(edit self, edit message: Message, count: Size) -> Message fails Exhausted {
  require @owns(message), count <= message.size
  claim if fails { old @free_links() == 0 }
  claim if fails {
    identical(self, old self) and identical(message, old message)
  }

  claim @blocks.bytes == old @blocks.bytes
  claim never allocates

  if count == 0 { return @empty() }

  cut = find_cut(@links, message, count)
  link = @links.at(cut.link)
  var rest = link.next, links_gone = cut.link_count
  if cut.offset < link.end {
    if @free_links() == 0 { fail :links }
    @blocks.add_holder(link.block)
    rest = @links.add(Link { ..link, start: cut.offset })
    @links.at(cut.link).end = cut.offset
    if message.tail == cut.link { message.tail = rest }
    links_gone -= 1
  }

  head = replace(edit message.head, rest)
  message.link_count -= links_gone
  message.size -= count
  Message { pool_id: @id, head, tail: cut.link, link_count: cut.link_count, size: count }
}

// Moves all of `back` to the end of `front`. Views that meet inside a block become one link, so
// joining the halves of a split gives back the link that it took.
pub fn Pool.join(edit self, edit front: Message, take back: Message) {
  require @owns(front), @owns(back)
  claim @blocks.bytes == old @blocks.bytes
  claim never allocates

  if front.link_count == 0 {
    Message { .. } = replace(edit front, back)
    return
  }

  Message { head, tail, link_count, size, .. } = take back
  if link_count == 0 { return }

  first = @links.at(head)
  edit last = @links.at(front.tail)
  front.size += size
  if last.block == first.block and last.end == first.start {
    last.end = first.end
    last.next = first.next
    _ = @release_links(head, 1)
    if link_count > 1 { front.tail = tail }
    front.link_count += link_count - 1
  } else {
    last.next = head
    front.tail = tail
    front.link_count += link_count
  }
}

// Goes through a message's bytes where they lie, with a slice for each link. None is empty.
pub fn Pool.views(self, message: Message) -> Views {
  from self
  require @owns(message)

  Views { pool: self, link: message.head, remaining: message.link_count }
}

pub type Views { pool: read Pool, link: LinkId, remaining: Size }

pub Views is Iterator {
  fn next(edit self) -> [u8]? {
    if @remaining == 0 { return none }
    link = @pool.links.at(@link)
    @link = link.next
    @remaining -= 1
    @pool.blocks.read(link.block, link.start, link.end)
  }
}

// Returns the n bytes from position `at` on, or none if the message doesn't have them all. It's for
// reading a header, which may lie across several links.
pub fn Pool.peek<n>(self, message: Message, at: Int = 0) -> [u8; n]? {
  require @owns(message)
  claim never allocates

  if not 0 <= at <= message.size - n { return none }
  var bytes = [u8(0); n]
  @copy_to(message, at, edit bytes)
  bytes
}

// Fills `target` with a message's bytes from position `at` on.
pub fn Pool.copy_to(self, message: Message, at: Size, edit target: [u8]) {
  require @owns(message), at + target.size <= message.size
  claim never allocates

  var skip = at, filled = 0
  for view in @views(message) {
    if filled == target.size { return }
    if skip >= view.size {
      skip -= view.size
      continue
    }

    part = view[skip..].first_items(target.size - filled)
    target[filled..filled + part.size].copy_from(part)
    filled += part.size
    skip = 0
  }
}

// Copies a whole message to a new list, on the heap.
pub fn Pool.to_list(self, message: Message) -> List<u8> {
  var bytes = List<u8>()
  bytes.reserve(message.size)
  for view in @views(message) { bytes.extend(view) }
  bytes
}

// Adds a link to the end of a message. The caller has to count it among its block's holders.
fn push_link(edit links: Links, edit message: Message, link: Link) {
  id = links.add(link)
  if message.link_count == 0 { message.head = id } else { links.at(message.tail).next = id }
  message.tail = id
  message.link_count += 1
  message.size += link.size()
}

// A place in a message: the link that has the byte before it, where it is in that link's block, and
// how many links there are up to and including that one.
data Cut { link: LinkId, offset: u32, link_count: Size }

// Finds the place that follows a message's first `count` bytes.
fn find_cut(links: Links, message: Message, count: Size) -> Cut {
  require 0 < count <= message.size

  var id = message.head, remaining = count
  for link_count in 1..=message.link_count {
    link = links.at(id)
    if remaining <= link.size() {
      return Cut { link: id, offset: link.start + u32(remaining), link_count }
    }

    remaining -= link.size()
    id = link.next
  }

  panic("a message's size is the sum of its links' sizes")
}

// Releases `count` links of a chain, from `first` on, and returns the link that followed them.
fn Pool.release_links(edit self, first: LinkId, count: Int) -> LinkId {
  var id = first
  for _ in 0..count {
    link = @links.remove(id)
    @blocks.remove_holder(link.block)
    id = link.next
  }

  id
}

// Whether the free blocks that have a free link to go with them can hold these bytes.
spec fn Pool.has_room_for(self, size: Int, headroom: Int) -> Bool {
  size == 0 or headroom + size <= min(@free_blocks(), @free_links()) * @block_size()
}

// A fixed pool of reference-counted blocks, for a protocol stack that doesn't copy its payloads.
//
// A Message is a chain of links, each of which views part of a block. Any number of links may view
// a block, and it's written to only while just one does.
//
// This file has the public types and calls, and its parts have their helpers.
//
// The calls that a stack makes on every frame are `inline`, so that a header's size is a constant
// in them. Each of those handles the usual cases itself, and leaves the rest to a plain helper.
// Those helpers take link ids and not a Message, which lets the caller keep the Message in
// registers.
//
// The claims are in the terms of rules.stet. Many suppose that the pool is sound and has the
// messages that it's given, which they call `is_proper`. proved.stet shows that it always is.

pub module

part filling, freeing, pieces, reading, rules, sharing, stocking
part proofs/chains, proofs/messages, proofs/pieces, proofs/places, proofs/pool, proofs/secrets

// A caller may ask this of its whole program, so each loop here is bounded by links or bytes.
must terminate

import clock
import hint
import ./blocks { BlockId, Blocks, Loan }
import ./links {
  Link, LinkId, Links, count_covers_holders, count_has_holders, follow_finds, has_no_repeats,
  recount, recount_copies, same_counts, taken_link_edited, taken_link_is_counted,
}
import ./payload { Payload }

// Blocks, links and the bytes of a block are numbered in 32 bits, which keeps a link to 24 bytes.
pub type Capacity = Int where 1 <= it < 1 << 32

// The id is random, and lets a pool refuse another pool's messages.
pub unique type Pool { id: Int, blocks: Blocks, links: Links }

// A handle to some bytes in a pool. It can't be copied or dropped, so the compiler sees to it that
// each message is released exactly once. Using it with any pool but its own panics.
pub unique type Message {
  pool_id: Int,
  // No link is empty. So an empty message has none, and its head and tail mean nothing.
  head: LinkId = LinkId(0),
  tail: LinkId = LinkId(0),
  pub readonly link_count: Size = 0,
  pub readonly size: Size = 0,
} must finish

// What the pool had too few of. The call that fails with this has changed nothing.
pub type Exhausted = blocks | links

Exhausted is Shown {
  fn text(self) -> Text { "the pool has too few free {@name}" }
}

// Allocates all the memory that the pool will ever use. A message takes a link for each block that
// it views, so a pool needs a few times as many links as blocks if its messages share them.
pub fn Pool.new(block_size: Capacity, block_count: Capacity, link_count: Capacity) -> Pool
    uses Random {
  claim result.has_just([])
  claim result.block_size() == block_size
    and result.block_count() == block_count
    and result.link_count() == link_count
  claim result.blocks_wiped() == 0 and every block: BlockId { not result.is_secret(block) }

  Pool {
    id: clock.random_id(Int.max_value()),
    blocks: Blocks.new(u32(block_size), u32(block_count)),
    links: Links.new(u32(link_count)),
  }
}

pub fn Pool.block_size(self) -> Size { @blocks.block_size }

pub fn Pool.free_blocks(self) -> Size {
  // A block is free exactly when no message views it.
  claim if @is_sound() {
    result == range_list(0, @blocks.states.size).count(at => not @is_viewed(BlockId(u32.wrap(at))))
  }

  proof if @is_sound() { count_unviewed_blocks(self) }
  @blocks.free_count + @links.parked_count
}

pub fn Pool.free_links(self) -> Size { @links.free_count() }

// How many bytes have ever been copied into the pool's blocks.
pub fn Pool.bytes_written(self) -> Int { @blocks.bytes_written }

// How many times a block has been zeroed because it was secret, whichever call let go of it.
pub fn Pool.blocks_wiped(self) -> Int { @blocks.zeroed_count }

pub fn Pool.owns(self, message: Message) -> Bool { message.pool_id == @id }

// Returns a message of no bytes, which takes nothing from the pool.
pub fn Pool.empty(self) -> Message {
  claim @is_made_of(result, []) and @chain(result) == [] and @bytes_of(result) == []

  Message { pool_id: @id }
}

// Copies a payload into the pool, and leaves `headroom` bytes in front of it for headers.
pub inline fn Pool.create(edit self, payload: [u8], headroom: Size = 0) -> Message fails Exhausted {
  require headroom < @block_size()
  claim fails == not (old self).has_room_for(payload.size, headroom)
  claim if fails reason { reason == (old self).shortage(headroom + payload.size) }
  claim if succeeds { @bytes_written() == old @bytes_written() + payload.size }
  claim if fails { identical(self, old self) }
  claim if succeeds and (old self).is_sound() { @has_made(old self, result, payload) }
  claim if succeeds and (old self).is_sound() and payload.size > 0 { @is_packed(result, headroom) }
  claim never allocates

  if payload.is_empty() {
    @empty()
  } else if @has_block_ready(headroom + payload.size) {
    @create_in_block(payload, headroom)
  } else {
    @create_chain(payload, headroom)
  }
}

// Makes a message of zeros, for a driver to fill. It lies as a payload of that size would.
pub fn Pool.blank(edit self, size: Size, headroom: Size = 0) -> Message fails Exhausted {
  require headroom < @block_size()
  claim fails == not (old self).has_room_for(size, headroom)
  claim if fails reason { reason == (old self).shortage(headroom + size) }
  claim @bytes_written() == old @bytes_written()
  claim if fails { identical(self, old self) }
  claim if succeeds and (old self).is_sound() {
    @has_made(old self, result, repeated_byte(0, size))
  }

  claim if succeeds and (old self).is_sound() and size > 0 { @is_packed(result, headroom) }
  claim never allocates

  if size == 0 { @empty() } else { @fill_chain(:zeros(size), headroom) }
}

// Lets go of a message. Each block that nothing else holds returns to the pool.
pub inline fn Pool.release(edit self, take message: Message) {
  require @owns(message)
  claim if (old self).has(old message) {
    @has_exchanged(old self, (old self).chain(old message), [])
  }

  claim if (old self).has(old message) { @has_changed_only_freed_secrets(old self) }
  claim never allocates

  Message { head, link_count, .. } = take message
  if link_count == 1 {
    @release_link(head)
  } else if link_count > 1 {
    @release_links(head, link_count)
  }
}

// Makes each block that a message now lies in *secret*. The whole of a secret block is zeroed when
// its last holder lets go, by any call, and a block that a change moves its bytes to is secret too.
pub fn Pool.declare_secret(edit self, message: Message) {
  spec is_proper = (old self).has(message)
  spec ids = (old self).chain(message)

  require @owns(message)
  claim if is_proper { @has_exchanged(old self, [], []) }
  claim if is_proper { @has_declared(old self, message) }
  claim never allocates

  var id = message.head
  for done in 0..message.link_count {
    invariant if is_proper { @has_declared_links(old self, ids[..done]) }
    invariant if is_proper { @is_sound() and (done == ids.size or id == ids[done]) }

    proof if is_proper {
      bytes_up_to(self, ids, done)
      count_covers_holders(@links, id)
    }

    @blocks.make_secret(@links.at(id).block)
    id = @links.at(id).next
  }
}

// Declares a message secret and releases it, so each block that nothing else holds is zeroed now.
pub fn Pool.wipe(edit self, take message: Message) {
  spec is_proper = (old self).has(old message)

  require @owns(message)
  claim if is_proper { @has_exchanged(old self, (old self).chain(old message), []) }

  claim if is_proper { @has_zeroed_every_freed_secret(old self, [old message]) }
  claim @bytes_written() == old @bytes_written()
  claim never allocates

  @declare_secret(message)
  proof if is_proper { message_kept(old self, self, [], [], message) }
  spec declared = self
  @release(message)
  proof if is_proper {
    freed_secrets_zeroed(old self, declared, self, [old message])
  }
}

// Returns a second message with the same bytes, in the same blocks. From then on, nothing that's
// done to one affects the other. To retransmit a message, keep it, and send a hold of it each time.
pub inline fn Pool.hold(edit self, message: Message) -> Message fails Exhausted {
  require @owns(message)
  claim fails == (message.link_count > old @free_links())
  claim if succeeds { result.link_count == message.link_count }
  claim never fails :blocks
  claim if fails { identical(self, old self) }
  claim if succeeds and (old self).has(message) {
    @has_made(old self, result, (old self).bytes_of(message))
  }

  claim @blocks.bytes == old @blocks.bytes
  claim never allocates

  if message.link_count == 0 { return @empty() }

  (head, tail) = @share_links(message.head, message.link_count)
  Message { pool_id: @id, head, tail, link_count: message.link_count, size: message.size }
}

// How large a header can go in front of a message without a fresh block. There's no room in a
// block that's shared, since another holder may view those bytes.
pub fn Pool.headroom(self, message: Message) -> Size {
  require @owns(message)
  claim if @has(message) {
    result
      == if message.size > 0 and @is_alone(message.head) { @offset_of(message.head) } else { 0 }
  }

  proof if @has(message) and message.link_count > 0 { alone_is_one(self, message.head) }

  @room_in_front(message)
}

// Puts a header in front of a message: in its headroom if all of it fits there, and otherwise at
// the very end of fresh blocks, which leaves headroom for the next layer.
pub inline fn Pool.prepend(edit self, edit message: Message, header: [u8]) fails Exhausted {
  spec is_proper = (old self).has(old message)

  require @owns(message)
  claim if succeeds and is_proper {
    @has_rewritten(old self, old message, message, header + (old self).bytes_of(old message))
  }

  claim if succeeds and is_proper {
    @has_placed_header(old self, old message, message, header.size)
  }

  claim if succeeds and is_proper { @has_moved_no_bytes(old self) }
  claim fails
    == (header.size > (old self).headroom(old message)
      and not (old self).has_room_for(header.size, 0))
  claim if fails reason { reason == (old self).shortage(header.size) }
  claim if succeeds { @bytes_written() == old @bytes_written() + header.size }
  claim if fails {
    identical(self, old self) and identical(message, old message)
  }

  claim never allocates

  if header.is_empty() { return }

  room = @room_in_front(message)
  if header.size <= room {
    edit first = @links.at(message.head)
    first.start = @blocks.write(first.block, room - header.size, header)
    first.size += u32(header.size)
    message.size += header.size
    proof if is_proper {
      chain_resized(old self, self, (old self).chain(old message), 0)
    }
  } else if @has_block_ready(header.size) {
    front = @create_in_block(header, headroom: @block_size() - header.size)
    @attach_front(edit message, front, proof_only(old self))
  } else {
    front = @create_chain(header, headroom: header.size.round_up(@block_size()) - header.size)
    prove if is_proper {
      @room_before(front.head) == front.link_count * @block_size() - header.size
    }

    @attach_front(edit message, front, proof_only(old self))
  }
}

// Discards the first `count` bytes of a message, such as a header that has been read.
pub inline fn Pool.drop_front(edit self, edit message: Message, count: Size) {
  spec is_proper = (old self).has(old message)
  spec ids = (old self).chain(old message)

  require @owns(message), count <= message.size
  claim if is_proper {
    @has_rewritten(old self, old message, message, (old self).bytes_of(old message)[count..])
  }

  claim if is_proper { @has_changed_only_freed_secrets(old self) }
  claim never allocates

  if message.link_count == 0 { return }

  proof if is_proper { first_link(self, ids) }
  message.size -= count
  head = message.head
  edit first = @links.at(head)
  if count < first.size {
    first.skip(count)
    proof if is_proper { chain_resized(old self, self, ids, 0) }
  } else if count == first.size {
    message.head = first.next
    message.link_count -= 1
    @release_link(head)
    proof if is_proper { first_link_freed(old self, self, ids) }
  } else {
    (rest, links_gone) = @drop_links_front(head, message.link_count, count)
    message.head = rest
    message.link_count -= links_gone
    proof if is_proper { follow_finds(@links, rest, ids[links_gone..]) }
  }
}

// How large a trailer can go after a message without a fresh block.
pub fn Pool.tailroom(self, message: Message) -> Size {
  require @owns(message)
  claim if @has(message) {
    behind = @block_size() - @offset_of(message.tail) - @link(message.tail).size
    result == if message.size > 0 and @is_alone(message.tail) { behind } else { 0 }
  }

  proof if @has(message) and message.link_count > 0 { alone_is_one(self, message.tail) }

  @room_behind(message)
}

// Puts a trailer, such as a checksum, after a message: in its tailroom if all of it fits there, and
// otherwise in fresh blocks.
pub inline fn Pool.append(edit self, edit message: Message, trailer: [u8]) fails Exhausted {
  spec is_proper = (old self).has(old message)

  require @owns(message)
  claim if succeeds and is_proper {
    @has_rewritten(old self, old message, message, (old self).bytes_of(old message) + trailer)
  }

  claim if succeeds and is_proper {
    @has_placed_trailer(old self, old message, message, trailer.size)
  }

  claim if succeeds and is_proper { @has_moved_no_bytes(old self) }
  claim fails
    == (trailer.size > (old self).tailroom(old message)
      and not (old self).has_room_for(trailer.size, 0))
  claim if fails reason { reason == (old self).shortage(trailer.size) }
  claim if succeeds { @bytes_written() == old @bytes_written() + trailer.size }
  claim if fails {
    identical(self, old self) and identical(message, old message)
  }

  claim never allocates

  if trailer.is_empty() { return }

  room = @room_behind(message)
  if trailer.size <= room {
    edit last = @links.at(message.tail)
    _ = @blocks.write(last.block, @blocks.block_size - room, trailer)
    last.size += u32(trailer.size)
    message.size += trailer.size
    proof if is_proper {
      chain_resized(old self, self, (old self).chain(old message), message.link_count - 1)
    }
  } else if @has_block_ready(trailer.size) {
    back = @create_in_block(trailer, headroom: 0)
    @attach_back(edit message, back, proof_only(old self))
  } else {
    back = @create_chain(trailer, headroom: 0)
    @attach_back(edit message, back, proof_only(old self))
  }
}

// Discards the last `count` bytes of a message.
pub inline fn Pool.drop_back(edit self, edit message: Message, count: Size) {
  spec is_proper = (old self).has(old message)
  spec ids = (old self).chain(old message)

  require @owns(message), count <= message.size
  claim if is_proper {
    kept = (old self).bytes_of(old message)[..old message.size - count]
    @has_rewritten(old self, old message, message, kept)
  }

  claim if is_proper { @has_changed_only_freed_secrets(old self) }
  claim never allocates

  if message.link_count == 0 { return }

  proof if is_proper { last_link(self, ids) }
  message.size -= count
  tail = message.tail
  edit last = @links.at(tail)
  if count < last.size {
    last.size -= u32(count)
    proof if is_proper { chain_resized(old self, self, ids, ids.size - 1) }
  } else if count == last.size {
    message.tail = last.previous
    message.link_count -= 1
    @release_link(tail)
    proof if is_proper { last_link_freed(old self, self, ids) }
  } else {
    (rest, links_gone) = @drop_links_back(tail, message.link_count, count, proof_only(ids))
    message.tail = rest
    message.link_count -= links_gone
    proof if is_proper {
      follow_finds(@links, message.head, ids[..message.link_count])
    }
  }
}

// Takes the first `count` bytes off a message, and returns them as a message of their own. That
// needs a free link if the cut falls inside one.
pub inline fn Pool.split_front(edit self, edit message: Message, count: Size) -> Message
    fails Exhausted {
  spec is_proper = (old self).has(old message)
  spec ids = (old self).chain(old message)

  require @owns(message), count <= message.size
  claim if succeeds and is_proper { @has_split(old self, old message, count, result, message) }
  claim if succeeds and is_proper {
    result.link_count + message.link_count
      == ids.size + Int(not (old self).is_between_links(old message, count))
  }

  claim if fails { old @free_links() == 0 }
  claim if is_proper {
    fails == (old @free_links() == 0 and not (old self).is_between_links(old message, count))
  }

  claim never fails :blocks
  claim if fails {
    identical(self, old self) and identical(message, old message)
  }

  claim @blocks.bytes == old @blocks.bytes
  claim never allocates

  proof if is_proper { ends_are_between_links(self, message) }
  if count == 0 { return @empty() }

  head = message.head
  if count == message.size {
    link_count = replace(edit message.link_count, 0)
    message.size = 0
    return Message { pool_id: @id, head, tail: message.tail, link_count, size: count }
  }

  // This finds the link that has the last of those bytes, and how many of them it has.
  var tail = head, link_count: Size = 1, kept: Size = count
  while kept > @links.at(tail).size {
    invariant link_count > 0 and kept > 0
    invariant if is_proper {
      link_count <= ids.size
        and tail == ids[link_count - 1]
        and @bytes_in(ids[..link_count - 1]).size + kept == count
    }

    proof if is_proper { bytes_up_to(self, ids, link_count - 1) }
    if link_count >= message.link_count { panic("a message's size is the sum of its links' sizes") }
    kept -= @links.at(tail).size
    tail = @links.at(tail).next
    link_count += 1
  }

  proof if is_proper {
    bytes_up_to(self, ids, link_count - 1)
    cut_in_link(self, old message, link_count - 1, kept)
  }

  next = @links.at(tail).next
  if kept == @links.at(tail).size {
    message.head = next
    message.link_count -= link_count
    proof if is_proper {
      chain_cut(self, ids, link_count)
      chain_is_followed(self, head, ids[..link_count])
      chain_is_followed(self, next, ids[link_count..])
    }
  } else {
    rest = @split_link(tail, kept)
    spec split = self
    message.head = rest
    if message.tail == tail { message.tail = rest } else { @links.connect(rest, next) }
    message.link_count -= link_count - 1
    proof if is_proper {
      chain_split(old self, split, self, ids, link_count - 1, kept, rest)
      chain_is_followed(self, head, ids[..link_count])
      chain_is_followed(self, rest, [rest] + ids[link_count..])
    }
  }

  message.size -= count
  Message { pool_id: @id, head, tail, link_count, size: count }
}

// Moves all of `back` to the end of `front`. Views that meet inside a block become one link, so
// joining the halves of a split gives back the link that it took.
pub inline fn Pool.join(edit self, edit front: Message, take back: Message) {
  spec is_proper = (old self).has_both(old front, old back)
  spec a = (old self).chain(old front)
  spec b = (old self).chain(old back)

  require @owns(front), @owns(back)
  claim if is_proper { @has_joined(old self, old front, old back, front) }
  claim if is_proper {
    front.link_count == a.size + b.size - Int((old self).meet_in_a_block(old front, old back))
  }

  claim @blocks.bytes == old @blocks.bytes
  claim never allocates

  Message { head, tail, link_count, size, .. } = take back
  if front.link_count == 0 {
    (front.head, front.tail, front.link_count, front.size) = (head, tail, link_count, size)
    return
  }

  if link_count == 0 { return }

  front.size += size
  block = @links.at(head).block
  start = @links.at(head).start
  if @links.at(front.tail).block == block and @links.at(front.tail).end() == start {
    more = @links.at(head).size
    @links.at(front.tail).size += more
    spec grown = self
    proof if is_proper {
      // The two views that meet are these links', so the grown one has the bytes of both.
      last_link(old self, a)
      first_link(old self, b)
      link_resized(old self, self, front.tail)
    }

    if link_count > 1 {
      @links.connect(front.tail, @links.at(head).next)
      front.tail = tail
      front.link_count += link_count - 1
    }

    spec connected = self
    proof if is_proper and link_count > 1 { views_unchanged(grown, self) }
    proof if is_proper { count_covers_holders(@links, head) }

    @release_shared_link(head, block)
    proof if is_proper {
      chains_merged(old self, grown, connected, self, a, b)
      follow_finds(@links, front.head, a + b[1..])
    }
  } else {
    @links.connect(front.tail, head)
    front.tail = tail
    front.link_count += link_count
    proof if is_proper { chains_connected(old self, self, a, b) }
  }
}

// Replaces a message's bytes from position `at` on. Those in shared blocks go to fresh ones.
pub fn Pool.overwrite(edit self, edit message: Message, at: Size, bytes: [u8]) fails Exhausted {
  spec is_proper = (old self).has(old message)
  spec places = (old self).places_of(old message)
  spec end = at + bytes.size

  require @owns(message), at + bytes.size <= message.size
  claim if succeeds and is_proper {
    @has_changed(old self, old message, message, at, end) and @bytes_of(message)[at..end] == bytes
  }

  claim if succeeds { @bytes_written() == old @bytes_written() + bytes.size }
  claim if succeeds and is_proper { (old self).allows_move(places, @places_of(message), at, end) }
  claim if succeeds and is_proper {
    @secrecy_follows_change(old self, old message, message, at, end)
  }

  claim if is_proper {
    shortage = (old self).shortage_to_change(old message, at, end)
    if fails reason { shortage == reason } else { shortage is none }
  }

  claim if fails {
    identical(self, old self) and identical(message, old message)
  }

  claim never allocates

  proof if is_proper { each_byte_has_a_place(self, @chain(message)) }
  if bytes.is_empty() { return }

  @unshare(edit message, at, bytes.size, keeps_bytes: false)
  @write_range(message, at, bytes)
}

// Hands `change` the `count` bytes from position `at` on, in order, as a slice for each link. None
// is empty. Those in shared blocks are first copied to fresh ones.
pub fn Pool.edit_bytes(
  edit self,
  edit message: Message,
  at: Size,
  count: Size,
  change: fn(edit [u8]),
) fails Exhausted {
  spec is_proper = (old self).has(old message)
  spec places = (old self).places_of(old message)
  spec end = at + count

  require @owns(message), at + count <= message.size
  claim if succeeds and is_proper { @has_changed(old self, old message, message, at, end) }
  claim if succeeds and is_proper { (old self).allows_move(places, @places_of(message), at, end) }
  claim if succeeds and is_proper {
    @secrecy_follows_change(old self, old message, message, at, end)
  }

  claim if succeeds and is_proper {
    @bytes_written() == old @bytes_written() + moved_count(places, @places_of(message), at, end)
  }

  claim if is_proper {
    shortage = (old self).shortage_to_change(old message, at, end)
    if fails reason { shortage == reason } else { shortage is none }
  }

  claim if fails {
    identical(self, old self) and identical(message, old message)
  }

  // `lend_range` says what `change` is handed, and what becomes of it.
  claim Pool.lend_range.calls.size == Int(succeeds and count > 0) except [change]
  claim before Pool.lend_range(pool, lent, start, size, _) {
    start == at
      and size == count
      and if is_proper {
        pool.has(lent) and pool.bytes_of(lent) == (old self).bytes_of(old message)
      }
  } except [change]

  proof if is_proper { each_byte_has_a_place(self, @chain(message)) }
  if count == 0 { return }

  @unshare(edit message, at, count, keeps_bytes: true)
  _ = @lend_range(message, at, count, change)
}

// Goes through a message's bytes where they lie, with a slice for each link. None is empty.
pub inline fn Pool.views(self, message: Message) -> Views {
  from self
  require @owns(message)
  claim if @has(message) {
    result.is_proper() and result.bytes_left() == @bytes_of(message)
  }

  Views { pool: self, link: message.head, remaining: message.link_count }
}

pub type Views { pool: read Pool, link: LinkId, remaining: Size }

pub Views is Iterator {
  inline fn next(edit self) -> [u8]? {
    claim if (old self).is_proper() {
      @is_proper()
        and if result is some(view) {
          view.size > 0 and (old self).bytes_left() == view + @bytes_left()
        } else {
          (old self).bytes_left() == []
        }
    }

    if @remaining == 0 { return none }
    proof if @is_proper() { views_step(self) }
    link = @pool.links.at(@link)
    @link = link.next
    @remaining -= 1
    @pool.blocks.read(link.start, link.size)
  }
}

// Returns the n bytes from position `at` on, or none if the message doesn't have them all. It's for
// reading a header, which may lie across several links.
pub inline fn Pool.peek<n>(self, message: Message, at: Int = 0) -> [u8; n]? {
  require @owns(message)
  claim (result is not none) == (0 <= at <= message.size - n)
  claim if @has(message) and result is some(found) { found[..] == @bytes_of(message)[at..at + n] }
  claim never allocates

  if not 0 <= at <= message.size - n { return none }
  var bytes = [u8(0); n]
  if n > 0 and @locate(message, at, n) is some(start) {
    copy_by_words<n>(@blocks.read(start, n), edit bytes)
  } else {
    @copy_out(message.head, message.link_count, at, edit bytes)
  }

  bytes
}

// Fills `target` with a message's bytes from position `at` on.
pub fn Pool.copy_to(self, message: Message, at: Size, edit target: [u8]) {
  require @owns(message), at + target.size <= message.size
  claim if @has(message) { target == @bytes_of(message)[at..at + target.size] }
  claim never allocates

  @copy_out(message.head, message.link_count, at, edit target)
}

// Copies a whole message to a new list, on the heap.
pub fn Pool.to_list(self, message: Message) -> List<u8> {
  claim if @has(message) { result == @bytes_of(message) }

  var bytes = List<u8>()
  bytes.reserve(message.size)
  for view in @views(message) {
    invariant if @has(message) {
      _rest.is_proper() and bytes + _rest.bytes_left() == @bytes_of(message)
    }

    bytes.extend(view)
  }

  bytes
}

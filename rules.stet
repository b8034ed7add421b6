// The terms in which radiobuf.stet states its claims. None of this is compiled.

part of radiobuf

// A link is *used* while it's part of a message.
spec fn Pool.is_used(self, id: LinkId) -> Bool { @links.role(id) == :taken }
spec fn Pool.link(self, id: LinkId) -> Link { @links.link(id) }

// How many links hold this link's block.
spec fn Pool.holders_of(self, id: LinkId) -> Int { @blocks.holder_count(@link(id).block) }

// The bytes that a link views.
spec fn Pool.view(self, id: LinkId) -> [u8] {
  Link { start, size, .. } = @link(id)
  if start + size <= @blocks.bytes.size { @blocks.bytes[start..start + size] } else { [] }
}

// What's true of a pool between calls:
// - Its stacks of free links are in order.
// - Each block's count is the number of links that hold it, whether they're used or parked.
// - A parked link is its block's only holder, and that block isn't secret.
// - A used link views some bytes of its own block, and no others.
spec fn Pool.is_sound(self) -> Bool {
  opaque
  @links.is_sound()
    and @blocks.states.size < 1 << 32
    and (every block: BlockId { @blocks.holder_count(block) == @links.holder_count(block) })
    and (every id: LinkId {
      if @links.role(id) == :parked { @holders_of(id) == 1 and not @is_secret(@link(id).block) }
    })
    and every id: LinkId {
      if @is_used(id) { @lies_in_its_block(@link(id)) }
    }
}

spec fn Pool.lies_in_its_block(self, link: Link) -> Bool {
  link.size > 0
    and link.start + link.size <= @blocks.bytes.size
    and @blocks.contains(link.block, link.start, link.start + link.size)
}

// Whether all that has changed since `before` is that the links in `given`, which were used, have
// been exchanged for those in `gotten`. A link that's in both may have been edited. Every other
// used link is as it was, and views the same bytes.
spec fn Pool.has_exchanged(self, before: Pool, given: [LinkId], gotten: [LinkId]) -> Bool {
  @is_sound()
    and @has_shape_of(before)
    and @free_links() + gotten.size == before.free_links() + given.size
    and every id: LinkId {
      if before.is_used(id) and not given.has(id) {
        @is_used(id)
          and not gotten.has(id)
          and @link(id) == before.link(id)
          and @view(id) == before.view(id)
      } else {
        @is_used(id) == gotten.has(id)
      }
    }
}

spec fn Pool.has_shape_of(self, before: Pool) -> Bool {
  @id == before.id
    and @blocks.block_size == before.blocks.block_size
    and @blocks.states.size == before.blocks.states.size
    and @links.capacity() == before.links.capacity()
}

// The links of a message, and the bytes that they view.
spec fn Pool.chain(self, message: Message) -> [LinkId] {
  @links.follow(message.head, message.link_count)
}

spec fn Pool.bytes_of(self, message: Message) -> [u8] { @bytes_in(@chain(message)) }

spec fn Pool.bytes_in(self, ids: [LinkId]) -> [u8] {
  opaque
  ids.flat_map(id => @view(id))
}

// Whether the pool is sound, and a message is a whole chain of its used links, of the right size.
internal spec fn Pool.has(self, message: Message) -> Bool {
  @is_sound() and @is_made_of(message, @chain(message))
}

spec fn Pool.is_made_of(self, message: Message, ids: [LinkId]) -> Bool {
  message.pool_id == @id
    and @is_chain(ids)
    and message.link_count == ids.size
    and message.size == @bytes_in(ids).size
    and (ids.size == 0 or (message.head == ids[0] and message.tail == ids[ids.size - 1]))
}

// Whether these are different used links, each of which is tied both ways to the one before it.
spec fn Pool.is_chain(self, ids: [LinkId]) -> Bool {
  opaque
  has_no_repeats(ids) and (every id in ids { @is_used(id) }) and every i in 1..ids.size {
    @link(ids[i - 1]).next == ids[i] and @link(ids[i]).previous == ids[i - 1]
  }
}

// Whether a message has been made of links that were free, and has these bytes.
spec fn Pool.has_made(self, before: Pool, message: Message, bytes: [u8]) -> Bool {
  @has(message) and @bytes_of(message) == bytes and @has_exchanged(before, [], @chain(message))
}

// Whether a message has been edited to have these bytes, at no cost to any link but its own.
spec fn Pool.has_rewritten(self, before: Pool, was: Message, now: Message, bytes: [u8]) -> Bool {
  @has(now) and @bytes_of(now) == bytes and @has_exchanged(before, before.chain(was), @chain(now))
}

// Whether a message has kept its size and all its bytes outside a range, at no cost to any link but
// its own.
spec fn Pool.has_changed(
  self,
  before: Pool,
  was: Message,
  now: Message,
  at: Int,
  end: Int,
) -> Bool {
  @has(now)
    and @has_exchanged(before, before.chain(was), @chain(now))
    and agree_outside(@bytes_of(now), before.bytes_of(was), at, end)
}

spec fn agree_outside<T: Exact>(a: [T], b: [T], at: Int, end: Int) -> Bool {
  a.size == b.size and every i in 0..a.size { at <= i < end or identical(a[i], b[i]) }
}

spec fn are_apart(a: [LinkId], b: [LinkId]) -> Bool {
  every id in a { not b.has(id) }
}

// Whether the pool has two messages, and they have no link in common.
spec fn Pool.has_both(self, a: Message, b: Message) -> Bool {
  @has(a) and @has(b) and are_apart(@chain(a), @chain(b))
}

// Whether two messages have been made into one, at no cost to any link but theirs.
spec fn Pool.has_joined(self, before: Pool, front: Message, back: Message, whole: Message) -> Bool {
  @has(whole)
    and @bytes_of(whole) == before.bytes_of(front) + before.bytes_of(back)
    and @has_exchanged(before, before.chain(front) + before.chain(back), @chain(whole))
}

// Whether a message has been cut in two after `count` bytes, at no cost to any link but its own.
spec fn Pool.has_split(
  self,
  before: Pool,
  whole: Message,
  count: Int,
  front: Message,
  back: Message,
) -> Bool {
  @has_both(front, back)
    and front.size == count
    and @bytes_of(front) + @bytes_of(back) == before.bytes_of(whole)
    and @has_exchanged(before, before.chain(whole), @chain(front) + @chain(back))
}

spec fn Pool.views_block(self, id: LinkId, block: BlockId) -> Bool {
  @is_used(id) and @link(id).block == block
}

spec fn Pool.is_viewed(self, block: BlockId) -> Bool {
  any id: LinkId { @views_block(id, block) }
}

// The terms from here to `is_zeroed` are about secrets. *Declaring* a message makes its blocks
// *secret*, and a secret block is *zeroed* as it's freed. To *wipe* a message is to declare it and
// release it. `blocks_wiped()` counts the blocks that have been zeroed, with or without a wipe.
internal spec fn Pool.is_secret(self, block: BlockId) -> Bool { @blocks.is_listed_as_secret(block) }

// Whether each block has kept its bytes and its secrecy, unless it was secret, and is now free,
// zeroed and counted. This is what each step of letting go claims, and it adds up over a loop.
spec fn Pool.has_changed_only_freed_secrets(self, before: Pool) -> Bool {
  opaque
  @blocks_wiped() + @blocks.secret_count() == before.blocks_wiped() + before.blocks.secret_count()
    and every block: BlockId {
      if @is_secret(block) == before.is_secret(block) {
        @blocks.contents(block) == before.blocks.contents(block)
      } else {
        before.is_secret(block) and not @is_viewed(block) and @is_zeroed(block)
      }
    }
}

// Whether a block is secret already, or would be once these messages were declared.
spec fn Pool.is_secret_if_declared(self, block: BlockId, declared: [Message]) -> Bool {
  @is_secret(block) or @is_viewed_by(declared, Int(block))
}

// Whether just the blocks that a message lies in have been made secret, and no link, byte or count
// has changed.
internal spec fn Pool.has_declared(self, before: Pool, message: Message) -> Bool {
  identical(@links, before.links)
    and @blocks.bytes == before.blocks.bytes
    and @free_blocks() == before.free_blocks()
    and @bytes_written() == before.bytes_written()
    and @blocks_wiped() == before.blocks_wiped()
    and every block: BlockId {
      @is_secret(block) == before.is_secret_if_declared(block, [message])
        and @blocks.holder_count(block) == before.blocks.holder_count(block)
    }
}

// Whether every secret block that's now free has been zeroed and counted, and every other block has
// kept its bytes and its secrecy. The blocks of the `declared` messages count as having been
// secret.
internal spec fn Pool.has_zeroed_every_freed_secret(
  self,
  before: Pool,
  declared: [Message],
) -> Bool {
  opaque
  freed = range_list(0, @block_count()).count(
    at => before.is_secret_if_declared(BlockId(u32.wrap(at)), declared)
      and not @is_viewed(BlockId(u32.wrap(at)))
  )
  @blocks_wiped() == before.blocks_wiped() + freed and every block: BlockId {
    if before.is_secret_if_declared(block, declared) and not @is_viewed(block) {
      @is_zeroed(block) and not @is_secret(block)
    } else {
      @blocks.contents(block) == before.blocks.contents(block)
        and @is_secret(block) == before.is_secret_if_declared(block, declared)
    }
  }
}

// Whether no block has been made secret or zeroed.
internal spec fn Pool.has_same_secret_blocks(self, before: Pool) -> Bool {
  opaque

  claim if result { @has_lost_no_secret_blocks(before) }

  @blocks_wiped() == before.blocks_wiped()
    and every block: BlockId { @is_secret(block) == before.is_secret(block) }
}

internal spec fn Pool.has_lost_no_secret_blocks(self, before: Pool) -> Bool {
  every block: BlockId { @is_secret(block) or not before.is_secret(block) }
}

// Whether each byte that lay at `from`, and now lies at `to`, is in a secret block just if it was,
// and no block's secrecy has changed but to cover a byte of the range.
spec fn Pool.secrecy_follows_bytes(
  self,
  before: Pool,
  from: [Place],
  to: [Place],
  at: Int,
  end: Int,
) -> Bool {
  opaque
  to.size == from.size
    and 0 <= at <= end <= to.size
    and (every i in 0..to.size { @is_secret(to[i].block) == before.is_secret(from[i].block) })
    and every block: BlockId {
      @is_secret(block) == before.is_secret(block)
        or (@is_secret(block) and any i in at..end { to[i].block == block })
    }
}

// Whether a change to a range has zeroed no block, and has made secret just the blocks that it
// moved secret bytes to.
internal spec fn Pool.secrecy_follows_change(
  self,
  before: Pool,
  was: Message,
  now: Message,
  at: Int,
  end: Int,
) -> Bool {
  @blocks_wiped() == before.blocks_wiped()
    and @secrecy_follows_bytes(before, before.places_of(was), @places_of(now), at, end)
}

internal spec fn Pool.is_zeroed(self, block: BlockId) -> Bool {
  @blocks.contents(block) == repeated_byte(0, @block_size())
}

// Whether no other link of any message views this link's block.
spec fn Pool.is_alone(self, id: LinkId) -> Bool {
  every other: LinkId { other == id or not @views_block(other, @link(id).block) }
}

// How many of its block's bytes come before a link's view.
spec fn Pool.offset_of(self, id: LinkId) -> Int {
  @link(id).start - Int(@link(id).block) * @block_size()
}

// How many bytes could be written in place on each side of a link's view. At a message's ends,
// these are its headroom and its tailroom.
spec fn Pool.room_before(self, id: LinkId) -> Int {
  if @holders_of(id) == 1 { @offset_of(id) } else { 0 }
}

spec fn Pool.room_after(self, id: LinkId) -> Int {
  behind = @block_size() - @offset_of(id) - @link(id).size
  if @holders_of(id) == 1 { behind } else { 0 }
}

// Whether a message has this headroom, and fills each of its blocks from there until its bytes end.
spec fn Pool.is_packed(self, message: Message, headroom: Int) -> Bool {
  @room_before(message.head) == headroom
    and message.link_count == (headroom + message.size).ceil_div(max(@block_size(), 1))
    and headroom + message.size + @room_after(message.tail) == message.link_count * @block_size()
}

// Whether a header has gone into the headroom if it fitted there, and otherwise at the very end of
// as few fresh links as could hold it.
spec fn Pool.has_placed_header(self, before: Pool, was: Message, now: Message, size: Int) -> Bool {
  room = if was.size > 0 { before.room_before(was.head) } else { 0 }
  fresh = now.link_count - was.link_count
  if size <= room {
    fresh == 0 and (now.size == 0 or @room_before(now.head) == room - size)
  } else {
    @room_before(now.head) == fresh * @block_size() - size
  }
}

// The same for a trailer, which goes at the very start of its fresh links.
spec fn Pool.has_placed_trailer(self, before: Pool, was: Message, now: Message, size: Int) -> Bool {
  room = if was.size > 0 { before.room_after(was.tail) } else { 0 }
  fresh = now.link_count - was.link_count
  if size <= room {
    fresh == 0 and (now.size == 0 or @room_after(now.tail) == room - size)
  } else {
    @room_after(now.tail) == fresh * @block_size() - size
  }
}

// Whether each link that was used still views all the places that it did, so that no payload has
// been shifted to make room.
spec fn Pool.has_moved_no_bytes(self, before: Pool) -> Bool {
  every id: LinkId {
    if before.is_used(id) {
      (was, now) = (before.link(id), @link(id))
      @is_used(id) and now.start <= was.start and now.start + now.size >= was.start + was.size
    }
  }
}

// Whether one message's first byte comes right after another's last, in the same block.
spec fn Pool.meet_in_a_block(self, front: Message, back: Message) -> Bool {
  front.size > 0
    and back.size > 0
    and @link(front.tail).block == @link(back.head).block
    and @offset_of(front.tail) + @link(front.tail).size == @offset_of(back.head)
}

// Whether the first `count` bytes of a message are just those of some whole links.
spec fn Pool.is_between_links(self, message: Message, count: Int) -> Bool {
  ids = @chain(message)
  any taken in 0..=ids.size { @bytes_in(ids[..taken]).size == count }
}

// Whether the free blocks that have a free link to go with them can hold these bytes.
spec fn Pool.has_room_for(self, size: Int, headroom: Int) -> Bool {
  size == 0 or headroom + size <= min(@free_blocks(), @free_links()) * @block_size()
}

// What a call that can't put this many bytes in fresh blocks is short of.
spec fn Pool.shortage(self, size: Int) -> Exhausted {
  if size > @free_blocks() * @block_size() { :blocks } else { :links }
}

// How many of a message's links come before this one.
spec fn Pool.index_of(self, message: Message, id: LinkId) -> Int {
  opaque

  claim 0 <= result <= @chain(message).size
  claim if @chain(message).has(id) {
    result < @chain(message).size and @chain(message)[result] == id
  }

  @chain(message).find(id) else 0
}

// How many of its bytes do.
spec fn Pool.position_of(self, message: Message, id: LinkId) -> Int {
  @bytes_in(@chain(message)[..@index_of(message, id)]).size
}

// Whether a link has some of a range's bytes, in a block that another link views too.
spec fn Pool.has_shared_piece(self, message: Message, id: LinkId, at: Int, end: Int) -> Bool {
  start = @position_of(message, id)
  max(at, start) < min(end, start + @link(id).size) and not @is_alone(id)
}

// How many of a range's two ends fall strictly inside a link, if it has a shared piece.
spec fn Pool.cuts_in(self, message: Message, id: LinkId, at: Int, end: Int) -> Int {
  if not @has_shared_piece(message, id, at, end) { return 0 }
  start = @position_of(message, id)
  Int(start < at) + Int(end < start + @link(id).size)
}

spec fn Pool.blocks_to_change(self, message: Message, at: Int, end: Int) -> Int {
  opaque

  claim result >= 0 and (at < end or result == 0)

  @chain(message).count(id => @has_shared_piece(message, id, at, end))
}

spec fn Pool.links_to_change(self, message: Message, at: Int, end: Int) -> Int {
  opaque

  claim result >= 0 and (at < end or result == 0)

  @chain(message).sum(id => @cuts_in(message, id, at, end))
}

// What a change to a range would be short of, if anything.
spec fn Pool.shortage_to_change(self, message: Message, at: Int, end: Int) -> Exhausted? {
  if @blocks_to_change(message, at, end) > @free_blocks() { return :blocks }
  if @links_to_change(message, at, end) > @free_links() { :links } else { none }
}

// Where a byte lies.
spec data Place { block: BlockId, offset: Int }

spec fn Pool.places_at(self, id: LinkId) -> [Place] {
  opaque

  claim result.size == @link(id).size
  claim every i in 0..result.size {
    result[i] == Place { block: @link(id).block, offset: @offset_of(id) + i }
  }

  range_list(0, @link(id).size)
    .map(i => Place { block: @link(id).block, offset: @offset_of(id) + i })
}

spec fn Pool.places_in(self, ids: [LinkId]) -> [Place] {
  opaque
  ids.flat_map(id => @places_at(id))
}

spec fn Pool.places_of(self, message: Message) -> [Place] { @places_in(@chain(message)) }

// Whether each byte that lay at `from` in this pool has kept its offset, and its block too unless
// it's in the range and that block is shared.
spec fn Pool.allows_move(self, from: [Place], to: [Place], at: Int, end: Int) -> Bool {
  to.size == from.size and every i in 0..from.size {
    to[i] == from[i]
      or (to[i].offset == from[i].offset
        and at <= i < end
        and @blocks.holder_count(from[i].block) > 1)
  }
}

spec fn moved_count(from: [Place], to: [Place], at: Int, end: Int) -> Int {
  opaque

  claim at < end or result == 0

  range_list(at, end).count(i => to.get(i) != from.get(i))
}

// Whether these slices, none of them empty, held `was` in order, and were left holding `now`.
spec fn are_loans_of(loans: [Loan], was: [u8], now: [u8]) -> Bool {
  loans.flat_map(loan => loan.handed) == was
    and loans.flat_map(loan => loan.returned) == now
    and every loan in loans { loan.handed.size > 0 }
}

spec fn Views.chain(self) -> [LinkId] { @pool.links.follow(@link, @remaining) }
spec fn Views.is_proper(self) -> Bool { @pool.is_sound() and @pool.is_chain(@chain()) }
spec fn Views.bytes_left(self) -> [u8] { @pool.bytes_in(@chain()) }

// Whether these are all of the pool's messages: each used link is in just one of them, and every
// other link is free.
internal spec fn Pool.has_just(self, messages: [Message]) -> Bool {
  @is_sound()
    and (every message in messages { @has(message) })
    and (every j in 0..messages.size {
      every i in 0..j { are_apart(@chain(messages[i]), @chain(messages[j])) }
    })
    and (every id: LinkId {
      if @is_used(id) {
        any message in messages { @chain(message).has(id) }
      }
    })
    and @free_links() + messages.sum(message => message.link_count) == @link_count()
}

internal spec fn Pool.bytes_of_each(self, messages: [Message]) -> [[u8]] {
  messages.map(message => @bytes_of(message))
}

// Whether any of these messages has bytes in the block with this number.
internal spec fn Pool.is_viewed_by(self, messages: [Message], block: Int) -> Bool {
  any message in messages {
    any id in @chain(message) { Int(@link(id).block) == block }
  }
}

internal spec fn Pool.block_count(self) -> Int { @blocks.states.size }
internal spec fn Pool.link_count(self) -> Int { @links.capacity() }

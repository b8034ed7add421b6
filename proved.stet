// Proves that the pool's rules hold after any series of calls, and not just across one.
//
// radiobuf.stet's claims suppose that the pool is sound and that it has the messages that it's
// given. A Caller shows that both are always so. It stands for any program: it has a pool, and all
// the messages that the pool has made and not taken back, since none can be copied or dropped.
// Each method makes one real call on the last message or two, and `choose` can put any one last.

import ./blocks { BlockId }
import ./radiobuf {
  Capacity, Exhausted, Message, Pool, last_messages_exchanged, secret_block_is_viewed,
  freed_secrets_zeroed, messages_exchanged, viewed_by_messages,
}

pub unique type Caller { pool: Pool, messages: List<Message> }
  // Each used link is in just one of these messages, and the rest are what `free_links` counts.
  claim @pool.has_just(@messages)
  // The pool never grows or shrinks.
  claim every method {
    @pool.block_size() == old @pool.block_size()
      and @pool.block_count() == old @pool.block_count()
      and @pool.link_count() == old @pool.link_count()
  }

  // These each say which blocks they make secret or zero. No other call does either.
  claim every method except [
    declare_secret,
    wipe,
    release,
    drop_front,
    drop_back,
    overwrite,
    edit_bytes,
  ] { @pool.has_same_secret_blocks(old @pool) }

// The bytes of each message.
spec fn Caller.contents(self) -> [[u8]] { @pool.bytes_of_each(@messages) }

pub fn Caller.new(block_size: Capacity, block_count: Capacity, link_count: Capacity) -> Caller
    uses Random {
  claim result.contents() == []
  claim result.pool.free_blocks() == block_count and result.pool.free_links() == link_count

  Caller { pool: Pool.new(block_size, block_count, link_count), messages: [] }
}

pub fn Caller.choose(edit self, which: Size) {
  spec was = (old self).contents()

  require which < @messages.size
  claim @contents() == was.without(which) + [was[which]]

  message = @messages.remove(which)
  @messages.push(message)
}

pub fn Caller.read(self, which: Size) -> List<u8> {
  require which < @messages.size
  claim result == @contents()[which] and result.size == @messages[which].size
  claim never panics

  @pool.to_list(@messages[which])
}

pub fn Caller.copy_to(self, which: Size, at: Size, edit target: [u8]) {
  require which < @messages.size, at + target.size <= @messages[which].size
  claim never panics

  @pool.copy_to(@messages[which], at, edit target)
}

// The claims on when `prepend` and `append` fail suppose that these two calls return.
pub fn Caller.room(self, which: Size) -> (Size, Size) {
  require which < @messages.size
  claim never panics

  (@pool.headroom(@messages[which]), @pool.tailroom(@messages[which]))
}

pub fn Caller.empty(edit self) {
  claim @contents() == (old self).contents() + [[]]

  message = @pool.empty()
  @messages.push(message)
}

pub fn Caller.create(edit self, payload: [u8], headroom: Size) fails Exhausted {
  require headroom < @pool.block_size()
  claim @contents() == (old self).contents() + if succeeds { [payload] } else { [] }

  message = @pool.create(payload, headroom)
  proof messages_exchanged(old @pool, @pool, @messages, [], [message])
  @messages.push(message)
}

pub fn Caller.blank(edit self, size: Size, headroom: Size) fails Exhausted {
  require headroom < @pool.block_size()
  claim @contents() == (old self).contents() + if succeeds { [repeated_byte(0, size)] } else { [] }

  message = @pool.blank(size, headroom)
  proof messages_exchanged(old @pool, @pool, @messages, [], [message])
  @messages.push(message)
}

pub fn Caller.hold(edit self) fails Exhausted {
  spec was = (old self).contents()

  require @messages.size >= 1
  claim @contents() == was + if succeeds { [was[was.size - 1]] } else { [] }

  message = @pool.hold(@messages[@messages.size - 1])
  proof messages_exchanged(old @pool, @pool, @messages, [], [message])
  @messages.push(message)
}

pub fn Caller.release(edit self) {
  spec was = (old self).contents()

  require @messages.size >= 1
  claim @contents() == was[..was.size - 1]
  claim @pool.has_zeroed_every_freed_secret(old @pool, [])
  claim never panics

  @pool.release(@messages.remove(@messages.size - 1))
  proof messages_exchanged(old @pool, @pool, @messages, (old @messages)[@messages.size..], [])
  proof freed_secrets_zeroed(old @pool, old @pool, @pool, [])
}

pub fn Caller.declare_secret(edit self) {
  require @messages.size >= 1
  claim @contents() == (old self).contents()
  claim @pool.has_declared(old @pool, @messages[@messages.size - 1])
  claim @pool.has_lost_no_secret_blocks(old @pool)

  @pool.declare_secret(@messages[@messages.size - 1])
  proof messages_exchanged(old @pool, @pool, @messages, [], [])
}

pub fn Caller.wipe(edit self) {
  spec was = (old self).contents()

  require @messages.size >= 1
  claim @contents() == was[..was.size - 1]
  claim @pool.has_zeroed_every_freed_secret(old @pool, [(old @messages)[was.size - 1]])

  @pool.wipe(@messages.remove(@messages.size - 1))
  proof messages_exchanged(old @pool, @pool, @messages, (old @messages)[@messages.size..], [])
}

pub fn Caller.prepend(edit self, header: [u8]) fails Exhausted {
  spec was = (old self).contents()
  spec last = was.size - 1

  require @messages.size >= 1
  claim @contents() == if succeeds { was[..last] + [header + was[last]] } else { was }

  @pool.prepend(edit @messages[@messages.size - 1], header)
  proof last_messages_exchanged(old @pool, @pool, old @messages, @messages, last)
}

pub fn Caller.append(edit self, trailer: [u8]) fails Exhausted {
  spec was = (old self).contents()
  spec last = was.size - 1

  require @messages.size >= 1
  claim @contents() == if succeeds { was[..last] + [was[last] + trailer] } else { was }

  @pool.append(edit @messages[@messages.size - 1], trailer)
  proof last_messages_exchanged(old @pool, @pool, old @messages, @messages, last)
}

pub fn Caller.drop_front(edit self, count: Size) {
  spec was = (old self).contents()
  spec last = was.size - 1

  require @messages.size >= 1, count <= @messages[@messages.size - 1].size
  claim @contents() == was[..last] + [was[last][count..]]
  claim @pool.has_zeroed_every_freed_secret(old @pool, [])
  claim never panics

  @pool.drop_front(edit @messages[@messages.size - 1], count)
  proof last_messages_exchanged(old @pool, @pool, old @messages, @messages, last)
  proof freed_secrets_zeroed(old @pool, old @pool, @pool, [])
}

pub fn Caller.drop_back(edit self, count: Size) {
  spec was = (old self).contents()
  spec last = was.size - 1

  require @messages.size >= 1, count <= @messages[@messages.size - 1].size
  claim @contents() == was[..last] + [was[last][..was[last].size - count]]
  claim @pool.has_zeroed_every_freed_secret(old @pool, [])
  claim never panics

  // Without this step, the search doesn't find the proof that the call never panics.
  prove @pool.has(@messages[@messages.size - 1])
  @pool.drop_back(edit @messages[@messages.size - 1], count)
  proof last_messages_exchanged(old @pool, @pool, old @messages, @messages, last)
  proof freed_secrets_zeroed(old @pool, old @pool, @pool, [])
}

pub fn Caller.split_front(edit self, count: Size) fails Exhausted {
  spec was = (old self).contents()
  spec last = was.size - 1

  require @messages.size >= 1, count <= @messages[@messages.size - 1].size
  claim @contents()
    == if succeeds { was[..last] + [was[last][count..], was[last][..count]] } else { was }

  front = @pool.split_front(edit @messages[@messages.size - 1], count)
  @messages.push(front)
  proof last_messages_exchanged(old @pool, @pool, old @messages, @messages, last)
}

pub fn Caller.join(edit self) {
  spec was = (old self).contents()
  spec front = was.size - 2

  require @messages.size >= 2
  claim @contents() == was[..front] + [was[front] + was[front + 1]]

  back = @messages.remove(@messages.size - 1)
  @pool.join(edit @messages[@messages.size - 1], back)
  proof last_messages_exchanged(old @pool, @pool, old @messages, @messages, front)
}

pub fn Caller.overwrite(edit self, at: Size, bytes: [u8]) fails Exhausted {
  spec was = (old self).contents()
  spec last = was.size - 1

  require @messages.size >= 1, at + bytes.size <= @messages[@messages.size - 1].size
  claim @contents()
    == if succeeds {
      was[..last] + [was[last][..at] + bytes + was[last][at + bytes.size..]]
    } else {
      was
    }

  claim if succeeds {
    @pool.secrecy_follows_change(
      old @pool,
      (old @messages)[last],
      @messages[last],
      at,
      at + bytes.size,
    )
  } else {
    @pool.has_same_secret_blocks(old @pool)
  }

  claim @pool.has_lost_no_secret_blocks(old @pool)

  @pool.overwrite(edit @messages[@messages.size - 1], at, bytes)
  proof last_messages_exchanged(old @pool, @pool, old @messages, @messages, last)
}

// Whatever `change` does, it changes no other byte of this message or any other.
pub fn Caller.edit_bytes(edit self, at: Size, count: Size, change: fn(edit [u8])) fails Exhausted {
  spec was = (old self).contents()
  spec last = was.size - 1

  require @messages.size >= 1, at + count <= @messages[@messages.size - 1].size
  claim if fails {
    @contents() == was
  } else {
    edited = @contents()[last][at..at + count]
    @contents() == was[..last] + [was[last][..at] + edited + was[last][at + count..]]
  }

  claim if succeeds {
    @pool.secrecy_follows_change(old @pool, (old @messages)[last], @messages[last], at, at + count)
  } else {
    @pool.has_same_secret_blocks(old @pool)
  }

  claim @pool.has_lost_no_secret_blocks(old @pool)

  @pool.edit_bytes(edit @messages[@messages.size - 1], at, count, change)
  proof last_messages_exchanged(old @pool, @pool, old @messages, @messages, last)
}

// A block is free exactly when no message has a byte in it: never sooner, and never later.
pub proof fn blocks_return_with_their_last_holder(caller: Caller) {
  spec pool = caller.pool

  claim pool.free_blocks() == range_list(0, pool.block_count())
    .count(block => not pool.is_viewed_by(caller.messages, block))

  viewed_by_messages(pool, caller.messages)
}

// A secret block comes back to the pool holding nothing but zeros, whether a declaration, a wipe or
// a move made it secret. Each call above meets the first condition, so the block is secret, and in
// a message, until it's zeroed.
pub proof fn secret_blocks_return_as_zeros(
  before: Caller,
  after: Caller,
  declared: [Message],
  block: BlockId,
) {
  require after.pool.has_zeroed_every_freed_secret(before.pool, declared)
    or (declared.size == 0 and after.pool.has_lost_no_secret_blocks(before.pool))
  require before.pool.is_viewed_by(declared, Int(block)) or before.pool.is_secret(block)

  claim if after.pool.is_viewed_by(after.messages, Int(block)) {
    after.pool.is_secret(block)
  } else {
    after.pool.is_zeroed(block)
  }

  secret_block_is_viewed(after.pool, block)
}

// Once every message has been released, the whole pool is free again.
pub proof fn nothing_leaks(caller: Caller) {
  spec pool = caller.pool

  require caller.messages.size == 0

  claim pool.free_blocks() == pool.block_count() and pool.free_links() == pool.link_count()

  blocks_return_with_their_last_holder(caller)
}

// A generic function is proved for the sizes that it's called with, so this calls `peek` with each
// size of up to eight bytes, and some larger ones.
pub fn peek_at_many_sizes(pool: Pool, message: Message, at: Int) {
  _ = pool.peek<0>(message, at)
  _ = pool.peek<1>(message, at)
  _ = pool.peek<2>(message, at)
  _ = pool.peek<3>(message, at)
  _ = pool.peek<4>(message, at)
  _ = pool.peek<5>(message, at)
  _ = pool.peek<6>(message, at)
  _ = pool.peek<7>(message, at)
  _ = pool.peek<8>(message, at)
  _ = pool.peek<12>(message, at)
  _ = pool.peek<16>(message, at)
  _ = pool.peek<255>(message, at)
}

// `edit_bytes` can't make this claim itself, since that would forbid a caller's code to allocate.
pub fn edit_without_allocating(edit pool: Pool, edit message: Message, at: Size, count: Size)
    fails Exhausted {
  claim never allocates

  pool.edit_bytes(edit message, at, count, (edit slice) => slice.reverse())
}

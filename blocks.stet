// The pool's memory: blocks of one size, each with a count of its holders.
//
// A block that's made *secret* stays so until it has been zeroed, as its last holder lets go.

pub type BlockId = distinct u32

// A block's state is its count of holders, less `secret_offset` if it's secret, so a release
// learns both from one load. With secrecy in a list of its own, ordinary traffic was 3% slower.
const secret_offset = 1 << 32

pub type State = Int where -secret_offset < it < secret_offset

pub type Blocks {
  pub readonly block_size: u32,
  pub readonly bytes: List<u8>,
  pub readonly states: List<State>,
  // The first free_count items are a stack of the free blocks. The block that was freed last is
  // reused first, since it's the likeliest to be in the cache.
  free: List<BlockId>,
  pub readonly free_count: Size,
  pub readonly bytes_written: Int = 0,
  pub readonly zeroed_count: Int = 0,
  // For proofs, this lists whether each block is secret, so that a call that only changes counts
  // plainly leaves that alone.
  secrecy: ProofOnly<List<Bool>>,
} where bytes.size == states.size * block_size
  claim @secrecy.size == @states.size and every at, state in @states { @secrecy[at] == (state < 0) }
  // There's room to count each secret block, so letting go of one can't panic.
  claim @zeroed_count + @secrecy.count(is_secret => is_secret) <= Int.max_value()
  // The stack has each block that has no holders, just once, and no other block.
  claim @free.size == @states.size and @free_count <= @free.size
  claim every at in 0..@free_count {
    Int(@free[at]) < @states.size and @states[Int(@free[at])] == 0
  }

  claim every at in 0..@free_count {
    every earlier in 0..at { @free[earlier] != @free[at] }
  }

  claim @free_count == @states.count(state => state == 0)

pub fn Blocks.new(block_size: u32, count: u32) -> Blocks {
  Blocks {
    block_size,
    bytes: List.filled(Int(block_size) * count, u8(0)),
    states: List.filled(count, State(0)),
    free: List.filled_by(count, index => BlockId(u32(index))),
    free_count: count,
    secrecy: proof_only(range_list(0, count).map(_ => false)),
  }
}

// Returns a block that was free, and that now has one holder.
pub fn Blocks.acquire(edit self) -> BlockId {
  require @free_count > 0
  claim (old @states)[Int(result)] == 0 and has_changed_by(old @states, @states, result, 1)

  @free_count -= 1
  block = @free[@free_count]
  @states[Int(block)] = 1
  block
}

pub fn Blocks.add_holder(edit self, block: BlockId) {
  require 0 < @holders(block) < u32.max_value()
  claim has_changed_by(old @states, @states, block, 1)

  @states[Int(block)] += 1
}

// A secret block can't lose its last holder until it has been zeroed.
pub fn Blocks.remove_holder(edit self, block: BlockId) {
  require Int(block) < @states.size, @is_held_and_not_secret(block) or @is_shared(block)
  claim has_changed_by(old @states, @states, block, -1)
  claim never panics

  is_last = @is_writable_and_not_secret(block)
  @states[Int(block)] -= 1
  if is_last {
    @free[@free_count] = block
    @free_count += 1
  }
}

// The code reads a state only through the functions from here to `is_shared_and_not_secret`.
//
// `secret_offset` is 2^32, so subtracting it leaves a state's low 32 bits as they were. Those bits
// are therefore the count even when the state is negative.
inline fn Blocks.holders(self, block: BlockId) -> u32 { u32.wrap(@states[Int(block)]) }

pub inline fn Blocks.is_shared(self, block: BlockId) -> Bool { @holders(block) > 1 }
pub inline fn Blocks.is_writable(self, block: BlockId) -> Bool { @holders(block) == 1 }
pub inline fn Blocks.is_secret(self, block: BlockId) -> Bool { @states[Int(block)] < 0 }

// Releasing makes these three tests, so each is a single comparison of the whole state. Written as
// their claims are, they make the benchmark run up to 2% more instructions.
inline fn Blocks.is_held_and_not_secret(self, block: BlockId) -> Bool {
  claim result == (@holders(block) > 0 and not @is_secret(block))

  @states[Int(block)] > 0
}

inline fn Blocks.is_writable_and_not_secret(self, block: BlockId) -> Bool {
  claim result == (@is_writable(block) and not @is_secret(block))

  @states[Int(block)] == 1
}

pub inline fn Blocks.is_shared_and_not_secret(self, block: BlockId) -> Bool {
  claim result == (@is_shared(block) and not @is_secret(block))

  @states[Int(block)] > 1
}

// The bound on `zeroed_count` leaves room to count every block once more. It's tested here so that
// the count can't overflow in `zero_secret`, since a release or a drop must never panic. It would
// take nearly 2^63 zeroings to reach it.
pub fn Blocks.make_secret(edit self, block: BlockId) {
  require @holders(block) > 0, @zeroed_count <= Int.max_value() - @states.size
  claim every other: BlockId {
    @holder_count(other) == (old self).holder_count(other)
      and @is_listed_as_secret(other) == (other == block or (old self).is_listed_as_secret(other))
  }

  if not @is_secret(block) { @states[Int(block)] -= secret_offset }
  @secrecy = proof_only(@secrecy.with_item_at(Int(block), true))
}

// Zeros the whole of a secret block, for its last holder.
pub inline fn Blocks.zero_secret(edit self, block: BlockId) {
  require @is_secret(block), @is_writable(block)
  claim never panics
  claim @secret_count() == (old self).secret_count() - 1
  claim @differs_only_in(old self, block)
  claim every other: BlockId {
    @holder_count(other) == (old self).holder_count(other)
      and @is_listed_as_secret(other) == (other != block and (old self).is_listed_as_secret(other))
  }

  claim @contents(block) == repeated_byte(0, @block_size)
  claim every other: BlockId {
    other == block or @contents(other) == (old self).contents(other)
  }

  _ = @clear(block, 0, @block_size)
  @states[Int(block)] = 1
  @secrecy = proof_only(@secrecy.with_item_at(Int(block), false))
  @zeroed_count += 1
}

pub inline fn Blocks.read(self, start: Int, size: Size) -> [u8] {
  require 0 <= start, start + size <= @bytes.size

  @bytes[start..start + size]
}

// Where a block begins among all the pool's bytes.
pub inline fn Blocks.start_of(self, block: BlockId) -> Int { Int(block) * @block_size }

// Each call that changes a block's bytes refuses a block that's shared. This one returns where they
// now are among all the pool's bytes.
pub inline fn Blocks.write(edit self, block: BlockId, offset: Size, source: [u8]) -> Size {
  require @is_writable(block), source.size <= Int(@block_size) - offset
  claim result == Int(block) * @block_size + offset
  claim @has_written(old self, block, result, result + source.size)
    and @bytes[result..result + source.size] == source

  start = @start_of(block) + offset
  @bytes[start..start + source.size].copy_from(source)
  @bytes_written += source.size
  start
}

// Does as `write` would with `size` zeros, but doesn't count them as written.
pub inline fn Blocks.clear(edit self, block: BlockId, offset: Size, size: Size) -> Size {
  require @is_writable(block), size <= Int(@block_size) - offset
  claim result == Int(block) * @block_size + offset
  claim @has_written(old self, block, result, result + size)
    and @bytes[result..result + size] == repeated_byte(0, size)

  start = @start_of(block) + offset
  @bytes[start..start + size].fill(0)
  start
}

// Does as `write` would with `size` of the pool's own bytes, from position `from` on.
pub inline fn Blocks.copy_in(edit self, block: BlockId, offset: Size, from: Size, size: Size) {
  spec to = Int(block) * old @block_size + offset

  require @is_writable(block), size <= Int(@block_size) - offset, from + size <= @bytes.size
  claim @has_written(old self, block, to, to + size)
    and @bytes[to..to + size] == (old @bytes)[from..from + size]

  @bytes.copy_items(from, @start_of(block) + offset, size)
  @bytes_written += size
}

// For proofs, what a slice held when it was handed to a caller's code, and when that returned.
pub spec data Loan { handed: List<u8>, returned: List<u8> }

// Lets `change` edit some of a block's bytes, which doesn't count as writing them.
pub inline fn Blocks.lend(
  edit self,
  block: BlockId,
  offset: Size,
  size: Size,
  change: fn(edit [u8]),
) -> ProofOnly<Loan> {
  spec at = Int(block) * old @block_size + offset

  require @is_writable(block), size <= Int(@block_size) - offset
  claim @has_written(old self, block, at, at + size)
    and result.handed == (old @bytes)[at..at + size]
    and result.returned == @bytes[at..at + size]

  start = @start_of(block) + offset
  edit slice = @bytes[start..start + size]
  spec handed = slice
  change(edit slice)
  proof_only(Loan { handed, returned: slice })
}

// Whether no byte has changed outside a range of the pool's bytes, which is inside this block.
pub spec fn Blocks.has_written(self, before: Blocks, block: BlockId, start: Int, end: Int) -> Bool {
  @bytes.size == before.bytes.size
    and @contains(block, start, end)
    and 0 <= start <= end <= @bytes.size
    and (every at in 0..@bytes.size { start <= at < end or @bytes[at] == before.bytes[at] })
    and @differs_only_in(before, block)
}

// Whether one block's count of holders has changed by `change`, and no other state has changed.
spec fn has_changed_by(before: [State], after: [State], block: BlockId, change: Int) -> Bool {
  after.size == before.size and every at, state in before {
    after[at] == state + if at == Int(block) { change } else { 0 }
  }
}

pub spec fn Blocks.holder_count(self, block: BlockId) -> Int {
  u32.wrap(@states.get(Int(block)) else 0)
}

pub spec fn Blocks.is_listed_as_secret(self, block: BlockId) -> Bool {
  @secrecy.get(Int(block)) else false
}

pub spec fn Blocks.secret_count(self) -> Int { @secrecy.count(is_secret => is_secret) }

// All of a block's bytes, whether or not anything views them.
pub spec fn Blocks.contents(self, block: BlockId) -> [u8] { chunk(@bytes, @block_size, Int(block)) }

spec fn chunk(bytes: [u8], size: Int, index: Int) -> [u8] {
  opaque
  start = index * size
  if 0 <= start <= start + size <= bytes.size { bytes[start..start + size] } else { [] }
}

// Whether a range of the pool's bytes is inside a block.
pub spec fn Blocks.contains(self, block: BlockId, start: Int, end: Int) -> Bool {
  Int(block) < @states.size
    and Int(block) * @block_size <= start <= end <= Int(block) * @block_size + @block_size
}

// Whether every other block has the bytes that it had.
pub spec fn Blocks.differs_only_in(self, before: Blocks, block: BlockId) -> Bool {
  opaque
  @block_size == before.block_size
    and @bytes.size == before.bytes.size
    and every at in 0..@bytes.size {
      0 <= at - Int(block) * @block_size < @block_size or @bytes[at] == before.bytes[at]
    }
}

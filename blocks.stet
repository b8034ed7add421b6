// The pool's memory: blocks of one size, each with a count of its holders.

pub type BlockId = distinct u32

pub type Blocks {
  pub readonly block_size: u32,
  pub readonly bytes: List<u8>,
  pub readonly holders: List<u32>,
  // The first free_count items are a stack of the free blocks. The block that was freed last is
  // reused first, since it's the likeliest to be in the cache.
  free: List<BlockId>,
  pub readonly free_count: Size,
  pub readonly bytes_written: Int = 0,
} where bytes.size == holders.size * block_size
  // The stack has each block that has no holders, just once, and no other block.
  claim @free.size == @holders.size and @free_count <= @free.size
  claim every at in 0..@free_count {
    Int(@free[at]) < @holders.size and @holders[Int(@free[at])] == 0
  }

  claim every at in 0..@free_count {
    every earlier in 0..at { @free[earlier] != @free[at] }
  }

  claim @free_count == @holders.count(count => count == 0)

pub fn Blocks.new(block_size: u32, count: u32) -> Blocks {
  Blocks {
    block_size,
    bytes: List.filled(Int(block_size) * count, u8(0)),
    holders: List.filled(count, u32(0)),
    free: List.filled_by(count, index => BlockId(u32(index))),
    free_count: count,
  }
}

// Returns a block that was free, and that now has one holder.
pub fn Blocks.acquire(edit self) -> BlockId {
  require @free_count > 0
  claim (old @holders)[Int(result)] == 0 and has_changed_by(old @holders, @holders, result, 1)

  @free_count -= 1
  block = @free[@free_count]
  @holders[Int(block)] = 1
  block
}

pub fn Blocks.add_holder(edit self, block: BlockId) {
  require @holders[Int(block)] > 0
  claim has_changed_by(old @holders, @holders, block, 1)

  @holders[Int(block)] += 1
}

pub fn Blocks.remove_holder(edit self, block: BlockId) {
  require @holders[Int(block)] > 0
  claim has_changed_by(old @holders, @holders, block, -1)

  @holders[Int(block)] -= 1
  if @holders[Int(block)] == 0 {
    @free[@free_count] = block
    @free_count += 1
  }
}

pub inline fn Blocks.is_shared(self, block: BlockId) -> Bool { @holders[Int(block)] > 1 }
pub inline fn Blocks.is_writable(self, block: BlockId) -> Bool { @holders[Int(block)] == 1 }

pub inline fn Blocks.read(self, start: Int, size: Size) -> [u8] {
  require 0 <= start, start + size <= @bytes.size

  @bytes[start..start + size]
}

// Where a block begins among all the pool's bytes.
pub inline fn Blocks.start_of(self, block: BlockId) -> Int { Int(block) * @block_size }

// Each call that changes a block's bytes refuses a block that's shared. This one returns where they
// now are among all the pool's bytes.
pub inline fn Blocks.write(edit self, block: BlockId, offset: Size, source: [u8]) -> Size {
  require @holders[Int(block)] == 1, source.size <= Int(@block_size) - offset
  claim result == Int(block) * @block_size + offset
  claim @has_written(old self, block, result, result + source.size)
    and @bytes[result..result + source.size] == source

  start = @start_of(block) + offset
  @bytes[start..start + source.size].copy_from(source)
  @bytes_written += source.size
  start
}

// Does as `write` would with `size` zeros, but doesn't count them as written.
pub inline fn Blocks.clear(edit self, block: BlockId, offset: Size, size: Size) -> Size {
  require @holders[Int(block)] == 1, size <= Int(@block_size) - offset
  claim result == Int(block) * @block_size + offset
  claim @has_written(old self, block, result, result + size)
    and @bytes[result..result + size] == repeated_byte(0, size)

  start = @start_of(block) + offset
  @bytes[start..start + size].fill(0)
  start
}

// Does as `write` would with `size` of the pool's own bytes, from position `from` on.
pub inline fn Blocks.copy_in(edit self, block: BlockId, offset: Size, from: Size, size: Size) {
  spec to = Int(block) * old @block_size + offset

  require @holders[Int(block)] == 1, size <= Int(@block_size) - offset, from + size <= @bytes.size
  claim @has_written(old self, block, to, to + size)
    and @bytes[to..to + size] == (old @bytes)[from..from + size]

  @bytes.copy_items(from, @start_of(block) + offset, size)
  @bytes_written += size
}

// For proofs, what a slice held when it was handed to a caller's code, and when that returned.
pub spec data Loan { handed: List<u8>, returned: List<u8> }

// Lets `change` edit some of a block's bytes, which doesn't count as writing them.
pub inline fn Blocks.lend(
  edit self,
  block: BlockId,
  offset: Size,
  size: Size,
  change: fn(edit [u8]),
) -> ProofOnly<Loan> {
  spec at = Int(block) * old @block_size + offset

  require @holders[Int(block)] == 1, size <= Int(@block_size) - offset
  claim @has_written(old self, block, at, at + size)
    and result.handed == (old @bytes)[at..at + size]
    and result.returned == @bytes[at..at + size]

  start = @start_of(block) + offset
  edit slice = @bytes[start..start + size]
  spec handed = slice
  change(edit slice)
  proof_only(Loan { handed, returned: slice })
}

// Whether no byte has changed outside a range of the pool's bytes, which is inside this block.
pub spec fn Blocks.has_written(self, before: Blocks, block: BlockId, start: Int, end: Int) -> Bool {
  @bytes.size == before.bytes.size
    and @contains(block, start, end)
    and 0 <= start <= end <= @bytes.size
    and (every at in 0..@bytes.size { start <= at < end or @bytes[at] == before.bytes[at] })
    and @differs_only_in(before, block)
}

// Whether one block's count of holders has changed by `change`, and no other's has.
spec fn has_changed_by(before: [u32], after: [u32], block: BlockId, change: Int) -> Bool {
  after.size == before.size and every at, count in before {
    after[at] == count + if at == Int(block) { change } else { 0 }
  }
}

pub spec fn Blocks.holder_count(self, block: BlockId) -> Int { @holders.get(Int(block)) else 0 }

// Whether a range of the pool's bytes is inside a block.
pub spec fn Blocks.contains(self, block: BlockId, start: Int, end: Int) -> Bool {
  Int(block) < @holders.size
    and Int(block) * @block_size <= start <= end <= Int(block) * @block_size + @block_size
}

// Whether every other block has the bytes that it had.
pub spec fn Blocks.differs_only_in(self, before: Blocks, block: BlockId) -> Bool {
  opaque
  @block_size == before.block_size
    and @bytes.size == before.bytes.size
    and every at in 0..@bytes.size {
      0 <= at - Int(block) * @block_size < @block_size or @bytes[at] == before.bytes[at]
    }
}

// The pool's memory: blocks of one size, each with a count of its holders.

pub type BlockId = distinct u32

pub type Blocks {
  pub readonly block_size: u32,
  pub readonly bytes: List<u8>,
  pub readonly holders: List<u32>,
  // The first free_count items are a stack of the free blocks. The block that was freed last is
  // reused first, since it's the likeliest to be in the cache.
  free: List<BlockId>,
  pub readonly free_count: Size,
  pub readonly bytes_written: Int = 0,
}

pub fn Blocks.new(block_size: u32, count: u32) -> Blocks {
  Blocks {
    block_size,
    bytes: List.filled(Int(block_size) * count, u8(0)),
    holders: List.filled(count, u32(0)),
    free: List.filled_by(count, index => BlockId(u32(index))),
    free_count: count,
  }
}

// Returns a block that was free, and that now has one holder.
pub fn Blocks.acquire(edit self) -> BlockId {
  require @free_count > 0

  @free_count -= 1
  block = @free[@free_count]
  @holders[Int(block)] = 1
  block
}

pub fn Blocks.add_holder(edit self, block: BlockId) {
  require @holders[Int(block)] > 0

  @holders[Int(block)] += 1
}

pub fn Blocks.remove_holder(edit self, block: BlockId) {
  require @holders[Int(block)] > 0

  @holders[Int(block)] -= 1
  if @holders[Int(block)] == 0 {
    @free[@free_count] = block
    @free_count += 1
  }
}

pub fn Blocks.is_shared(self, block: BlockId) -> Bool { @holders[Int(block)] > 1 }

pub fn Blocks.read(self, block: BlockId, start: u32, end: u32) -> [u8] {
  require start <= end <= @block_size

  base = Int(block) * @block_size
  @bytes[base + start..base + end]
}

// This is the only way to change a block's bytes, and it refuses a block that's shared.
pub fn Blocks.write(edit self, block: BlockId, start: u32, source: [u8]) {
  require @holders[Int(block)] == 1, source.size <= Int(@block_size) - start

  at = Int(block) * @block_size + start
  @bytes[at..at + source.size].copy_from(source)
  @bytes_written += source.size
}

// Why a marked block is zeroed, and counted, exactly as it comes back to the pool.

part of radiobuf

// Whether the blocks of these links have been marked, and no others.
spec fn Pool.has_marked(self, before: Pool, ids: [LinkId]) -> Bool {
  every block: BlockId {
    @has_mark(block) == (before.has_mark(block) or any id in ids { before.link(id).block == block })
  }
}

// A marked block has a holder, which isn't a parked link.
internal proof fn marked_block_is_viewed(pool: Pool, block: BlockId) {
  require pool.is_sound()
  claim if pool.has_mark(block) { pool.is_viewed(block) }

  count_has_holders(pool.links, block)
}

// Some messages' blocks are marked, and then links are freed.
internal proof fn marked_blocks_wiped(before: Pool, marked: Pool, after: Pool, wiped: [Message]) {
  require after.is_sound(), after.has_shape_of(marked), after.has_only_wiped(marked)
  require marked.blocks_wiped() == before.blocks_wiped()
  require every block: BlockId {
    marked.has_mark(block) == before.is_secret(block, wiped)
      and marked.blocks.contents(block) == before.blocks.contents(block)
  }

  claim after.has_wiped(before, wiped)

  prove every block: BlockId {
    after.has_mark(block) == (before.is_secret(block, wiped) and after.is_viewed(block))
  } by {
    marked_block_is_viewed(after, block)
  }

  count_marks(marked)
  count_marks(after)
  prove every at in 0..after.block_count() {
    block = BlockId(u32.wrap(at))
    Int(marked.has_mark(block))
      == Int(after.has_mark(block))
        + Int(before.is_secret(block, wiped) and not after.is_viewed(block))
  }
}

proof fn count_marks(pool: Pool) {
  require pool.block_count() < 1 << 32
  claim pool.blocks.marked_count()
    == range_list(0, pool.block_count()).count(at => pool.has_mark(BlockId(u32.wrap(at))))
}

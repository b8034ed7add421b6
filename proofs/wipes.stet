// Why a marked block is zeroed, and counted, exactly as it comes back to the pool.

part of radiobuf

// Whether the blocks of these links have been marked, and no others.
spec fn Pool.has_marked(self, before: Pool, ids: [LinkId]) -> Bool {
  every block: BlockId {
    @has_mark(block) == (before.has_mark(block) or any id in ids { before.link(id).block == block })
  }
}

// A marked block has a holder, which isn't a parked link.
internal proof fn marked_block_is_viewed(pool: Pool, block: BlockId) {
  require pool.is_sound()
  claim if pool.has_mark(block) { pool.is_viewed(block) }

  count_has_holders(pool.links, block)
}

// Some messages' blocks are marked, and then links are freed.
internal proof fn marked_blocks_wiped(before: Pool, marked: Pool, after: Pool, wiped: [Message]) {
  require after.is_sound(), after.has_shape_of(marked), after.has_only_wiped(marked)
  require marked.blocks_wiped() == before.blocks_wiped()
  require every block: BlockId {
    marked.has_mark(block) == before.is_secret(block, wiped)
      and marked.blocks.contents(block) == before.blocks.contents(block)
  }

  claim after.has_wiped(before, wiped)

  prove every block: BlockId {
    after.has_mark(block) == (before.is_secret(block, wiped) and after.is_viewed(block))
  } by {
    marked_block_is_viewed(after, block)
  }

  count_marks(marked)
  count_marks(after)
  prove every at in 0..after.block_count() {
    block = BlockId(u32.wrap(at))
    Int(marked.has_mark(block))
      == Int(after.has_mark(block))
        + Int(before.is_secret(block, wiped) and not after.is_viewed(block))
  }
}

proof fn count_marks(pool: Pool) {
  require pool.block_count() < 1 << 32
  claim pool.blocks.marked_count()
    == range_list(0, pool.block_count()).count(at => pool.has_mark(BlockId(u32.wrap(at))))
}

// Whether a link has moved to a block that was free, which has taken the mark of the one it left.
spec fn Pool.has_carried_mark(self, before: Pool, id: LinkId) -> Bool {
  fresh = @link(id).block
  not before.is_viewed(fresh) and every block: BlockId {
    @has_mark(block) == before.has_mark(if block == fresh { before.link(id).block } else { block })
  }
}

// No other byte lay in a link's fresh block, so only that link's bytes are under its mark.
proof fn mark_carried(before: Pool, after: Pool, message: Message, id: LinkId) {
  spec at = before.position_of(message, id)
  spec end = at + before.link(id).size
  spec from = before.places_of(message)
  spec to = after.places_of(message)

  require before.has(message), before.chain(message).has(id), after.has_refilled(before, id)
  require after.has_carried_mark(before, id)

  claim after.has_carried_marks(before, from, to, at, end)

  link_in_message(before, message, id)
  link_changed(before, after, message, id)
  places_are_viewed(before, before.chain(message))
  marked_block_is_viewed(before, after.link(id).block)
  prove to[at].block == after.link(id).block
}

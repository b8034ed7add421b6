// Why a pool stays sound as its links change, one at a time.

part of radiobuf

// Whether every link but one is as it was.
spec fn Pool.differs_only_at(self, before: Pool, id: LinkId) -> Bool {
  @links.is_sound() and @has_shape_of(before) and @links.differs_only_at(before.links, id)
}

// A pool stays sound if one link changes, and the counts change with it.
proof fn one_link_changed(before: Pool, after: Pool, id: LinkId) {
  require before.is_sound(), after.differs_only_at(before, id)
  require every block: BlockId {
    after.blocks.holder_count(block) - Int(after.links.holds(id, block))
      == before.blocks.holder_count(block) - Int(before.links.holds(id, block))
  }

  require if after.is_used(id) { after.lies_in_its_block(after.link(id)) }
  require if after.links.role(id) == :parked {
    after.holders_of(id) == 1 and not after.is_secret(after.link(id).block)
  }

  // No block that had a holder has been made secret.
  require every block: BlockId {
    before.is_secret(block) or not after.is_secret(block) or before.blocks.holder_count(block) == 0
  }

  // It hasn't become a holder of a parked block.
  require every other: LinkId {
    if other != id and before.links.role(other) == :parked {
      not after.links.holds(id, before.link(other).block)
        or before.links.holds(id, before.link(other).block)
    }
  }

  claim after.is_sound()

  recount(before.links, after.links, id)
  count_covers_holders(before.links, id)
}

// A write to a block that just one link holds changes no other link's bytes.
proof fn write_is_private(before: Pool, after: Pool, id: LinkId) {
  spec block = before.link(id).block

  require before.is_sound(), after.differs_only_at(before, id), before.links.holds(id, block)
  require before.holders_of(id) == 1
  require after.blocks.differs_only_in(before.blocks, block)

  claim every other: LinkId {
    if other != id and before.is_used(other) { after.view(other) == before.view(other) }
  }

  count_covers_holders(before.links, id)
}

// No link holds a block whose count is zero, so a write to it changes no link's bytes.
proof fn free_block_is_private(before: Pool, after: Pool, id: LinkId, block: BlockId) {
  require before.is_sound(),
    after.differs_only_at(before, id),
    before.blocks.holder_count(block) == 0
  require after.blocks.bytes == before.blocks.bytes
    or after.blocks.differs_only_in(before.blocks, block)

  claim every other: LinkId {
    if other != id and before.is_used(other) { after.view(other) == before.view(other) }
  } by {
    count_covers_holders(before.links, other)
  }
}

spec fn Pool.has_connected(self, before: Pool, first: LinkId, second: LinkId) -> Bool {
  @id == before.id
    and identical(@blocks, before.blocks)
    and @links.has_connected(before.links, first, second)
}

// A pool's soundness and bytes don't depend on how its used links are chained.
proof fn views_unchanged(before: Pool, after: Pool) {
  require before.is_sound(), after.links.is_sound(), identical(after.blocks, before.blocks)
  require after.links.has_views_of(before.links)
  claim after.is_sound() and every id: LinkId { after.view(id) == before.view(id) }

  same_counts(before.links, after.links)
}

// Whether one link's view has been moved within its block, which may have been written to if the
// link is its only holder.
spec fn Pool.has_resized(self, before: Pool, id: LinkId) -> Bool {
  was = before.link(id)
  @has_shape_of(before)
    and @links.has_edited(before.links, id)
    and @link(id) == Link { ..was, start: @link(id).start, size: @link(id).size }
    and @lies_in_its_block(@link(id))
    and @blocks.states == before.blocks.states
    and (@blocks.bytes == before.blocks.bytes
      or (before.holders_of(id) == 1 and @blocks.differs_only_in(before.blocks, was.block)))
}

proof fn link_resized(before: Pool, after: Pool, id: LinkId) {
  require before.is_sound(), before.is_used(id), after.has_resized(before, id)
  claim after.has_exchanged(before, [id], [id])

  one_link_changed(before, after, id)
  if after.blocks.bytes != before.blocks.bytes { write_is_private(before, after, id) }
}

// What it takes to free a link without a panic.
spec fn Pool.can_free(self, id: LinkId) -> Bool {
  @is_sound()
    and @is_used(id)
    and Int(id) < @link_count()
    and @free_links() < u32.max_value()
    and Int(@link(id).block) < @block_count()
    and @holders_of(id) > 0
}

proof fn link_can_be_freed(pool: Pool, id: LinkId) {
  require pool.is_sound(), pool.is_used(id)
  claim pool.can_free(id)

  taken_link_is_counted(pool.links, id)
  count_covers_holders(pool.links, id)
}

// A used link is alone in its block exactly when that block's count is one.
proof fn alone_is_one(pool: Pool, id: LinkId) {
  require pool.is_sound(), pool.is_used(id)
  claim pool.is_alone(id) == (pool.holders_of(id) == 1)

  count_covers_holders(pool.links, id)
  count_has_holders(pool.links, pool.link(id).block)
}

spec fn Pool.parked_blocks(self) -> [Int] { @links.parked_links().map(id => Int(@link(id).block)) }

// Each block is just one of these: viewed by messages, parked, or held by nothing.
proof fn block_has_one_state(pool: Pool, block: BlockId) {
  require pool.is_sound()
  claim Int(pool.is_viewed(block))
      + Int(pool.parked_blocks().has(Int(block)))
      + Int(pool.blocks.holder_count(block) == 0)
    == 1

  ids = pool.links.parked_links()
  count_has_holders(pool.links, block)
  prove every id: LinkId {
    if pool.links.holds(id, block) { pool.blocks.holder_count(block) > 0 }
  } by {
    count_covers_holders(pool.links, id)
  }

  prove pool.parked_blocks().has(Int(block)) == any id in ids { pool.link(id).block == block }
  if ids.first_where(id => pool.link(id).block == block) is some(parked) {
    count_covers_holders(pool.links, parked)
  }
}

// The blocks that no message views are those with a count of zero, and one for each parked link.
proof fn count_unviewed_blocks(pool: Pool) {
  spec all = range_list(0, pool.blocks.states.size)

  require pool.is_sound()

  claim all.count(at => not pool.is_viewed(BlockId(u32.wrap(at))))
    == pool.blocks.free_count + pool.links.parked_count

  ids = pool.links.parked_links()
  parked = pool.parked_blocks()
  prove every j in 0..ids.size {
    every i in 0..j { parked[i] != parked[j] }
  } by {
    count_covers_holders(pool.links, ids[j])
  }

  count_members(parked, all.size)
  prove every at in 0..all.size {
    Int(not pool.is_viewed(BlockId(u32.wrap(at))))
      == Int(pool.blocks.states[at] == 0) + Int(parked.has(at))
  } by {
    block_has_one_state(pool, BlockId(u32.wrap(at)))
  }

  prove all.count(at => pool.blocks.states[at] == 0)
    == pool.blocks.states.count(count => count == 0)
}

// A range has as many members of a list as that has items, if they're all different and inside it.
proof fn count_members(items: [Int], end: Int) {
  require every item in items { 0 <= item < end }
  require every j in 0..items.size {
    every i in 0..j { items[i] != items[j] }
  }

  decreases items.size
  claim range_list(0, end).count(at => items.has(at)) == items.size

  if items.size > 0 {
    rest = items[1..]
    count_members(rest, end)
    count_differs_at(range_list(0, end), items[0], at => rest.has(at), at => items.has(at))
  }
}

// Why a pool stays sound as its links change, one at a time.

part of radiobuf

// Whether every link but one is as it was.
spec fn Pool.differs_only_at(self, before: Pool, id: LinkId) -> Bool {
  @links.is_sound() and @has_shape_of(before) and @links.differs_only_at(before.links, id)
}

// A pool stays sound if one link changes, and the counts change with it.
proof fn one_link_changed(before: Pool, after: Pool, id: LinkId) {
  require before.is_sound(), after.differs_only_at(before, id)
  require every block: BlockId {
    after.blocks.holder_count(block) - Int(after.links.holds(id, block))
      == before.blocks.holder_count(block) - Int(before.links.holds(id, block))
  }

  require if after.is_used(id) { after.lies_in_its_block(after.link(id)) }
  require if after.links.role(id) == :parked {
    after.blocks.holder_count(after.link(id).block) == 1
  }

  // It hasn't become a holder of a parked block.
  require every other: LinkId {
    if other != id and before.links.role(other) == :parked {
      not after.links.holds(id, before.link(other).block)
        or before.links.holds(id, before.link(other).block)
    }
  }

  claim after.is_sound()

  recount(before.links, after.links, id)
  count_covers_holders(before.links, id)
}

// A write to a block that just one link holds changes no other link's bytes.
proof fn write_is_private(before: Pool, after: Pool, id: LinkId) {
  spec block = before.link(id).block

  require before.is_sound(), after.differs_only_at(before, id), before.links.holds(id, block)
  require before.blocks.holder_count(block) == 1
  require after.blocks.differs_only_in(before.blocks, block)

  claim every other: LinkId {
    if other != id and before.is_used(other) { after.view(other) == before.view(other) }
  }

  count_covers_holders(before.links, id)
  prove every other: LinkId {
    if other != id and before.is_used(other) { after.view(other) == before.view(other) }
  } by {
    prove before.link(other).block != block
    link = before.link(other)
    other_blocks_are_kept(
      before.blocks,
      after.blocks,
      block,
      link.block,
      link.start,
      link.start + link.size,
    )
  }
}

spec fn Pool.has_connected(self, before: Pool, first: LinkId, second: LinkId) -> Bool {
  @id == before.id
    and identical(@blocks, before.blocks)
    and @links.has_connected(before.links, first, second)
}

// A pool's soundness and bytes don't depend on how its used links are chained.
proof fn views_unchanged(before: Pool, after: Pool) {
  require before.is_sound(), after.links.is_sound(), identical(after.blocks, before.blocks)
  require after.links.has_views_of(before.links)
  claim after.is_sound() and every id: LinkId { after.view(id) == before.view(id) }

  same_counts(before.links, after.links)
}

// Whether one link's view has been moved within its block, which may have been written to if the
// link is its only holder.
spec fn Pool.has_resized(self, before: Pool, id: LinkId) -> Bool {
  was = before.link(id)
  @has_shape_of(before)
    and @links.has_edited(before.links, id)
    and @link(id) == Link { ..was, start: @link(id).start, size: @link(id).size }
    and @lies_in_its_block(@link(id))
    and @blocks.holders == before.blocks.holders
    and (@blocks.bytes == before.blocks.bytes
      or (before.blocks.holder_count(was.block) == 1
        and @blocks.differs_only_in(before.blocks, was.block)))
}

proof fn link_resized(before: Pool, after: Pool, id: LinkId) {
  require before.is_sound(), before.is_used(id), after.has_resized(before, id)
  claim after.has_exchanged(before, [id], [id])

  taken_link_edited(before.links, after.links, id)
  one_link_changed(before, after, id)
  if after.blocks.bytes != before.blocks.bytes { write_is_private(before, after, id) }
}

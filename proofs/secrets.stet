// Why a secret block is zeroed, and counted, exactly as it comes back to the pool.

part of radiobuf

// Whether the blocks of these links have been made secret, and no others.
spec fn Pool.has_declared_links(self, before: Pool, ids: [LinkId]) -> Bool {
  every block: BlockId {
    @is_secret(block)
      == (before.is_secret(block) or any id in ids { before.link(id).block == block })
  }
}

// A secret block has a holder, which isn't a parked link.
internal proof fn secret_block_is_viewed(pool: Pool, block: BlockId) {
  require pool.is_sound()
  claim if pool.is_secret(block) { pool.is_viewed(block) }

  count_has_holders(pool.links, block)
}

// Some messages are declared, which gives the pool `between`, and then links are freed.
internal proof fn freed_secrets_zeroed(
  before: Pool,
  between: Pool,
  after: Pool,
  declared: [Message],
) {
  require after.is_sound(),
    after.has_shape_of(between),
    after.has_changed_only_freed_secrets(between)
  require between.blocks_wiped() == before.blocks_wiped()
  require every block: BlockId {
    between.is_secret(block) == before.is_secret_if_declared(block, declared)
      and between.blocks.contents(block) == before.blocks.contents(block)
  }

  claim after.has_zeroed_every_freed_secret(before, declared)

  prove every block: BlockId {
    after.is_secret(block)
      == (before.is_secret_if_declared(block, declared) and after.is_viewed(block))
  } by {
    // A block that's still secret has a holder, so none was freed without being zeroed.
    secret_block_is_viewed(after, block)
  }

  count_secret_blocks(between)
  count_secret_blocks(after)
}

proof fn count_secret_blocks(pool: Pool) {
  require pool.block_count() < 1 << 32
  claim pool.blocks.secret_count()
    == range_list(0, pool.block_count()).count(at => pool.is_secret(BlockId(u32.wrap(at))))
}

// Whether a link has moved to a block that was free, and is now as secret as the one it left.
spec fn Pool.secrecy_follows_link(self, before: Pool, id: LinkId) -> Bool {
  fresh = @link(id).block
  not before.is_viewed(fresh) and every block: BlockId {
    @is_secret(block)
      == before.is_secret(if block == fresh { before.link(id).block } else { block })
  }
}

// No other byte lay in a link's fresh block, so that block's secrecy covers only the link's bytes.
proof fn bytes_follow_their_link(before: Pool, after: Pool, message: Message, id: LinkId) {
  spec at = before.position_of(message, id)
  spec end = at + before.link(id).size
  spec from = before.places_of(message)
  spec to = after.places_of(message)

  require before.has(message), before.chain(message).has(id), after.has_refilled(before, id)
  require after.secrecy_follows_link(before, id)

  claim after.secrecy_follows_bytes(before, from, to, at, end)

  link_in_message(before, message, id)
  link_changed(before, after, message, id)
  places_are_viewed(before, before.chain(message))
  secret_block_is_viewed(before, after.link(id).block)
  prove to[at].block == after.link(id).block
}

// How changes to the pieces of a range add up to a change to a message.

part of radiobuf

spec fn Pool.has_link_at(self, message: Message, id: LinkId, at: Int, size: Int) -> Bool {
  @chain(message).has(id) and @position_of(message, id) == at and @link(id).size == size
}

// Whether a span is the bytes of a message that come just before position `end`.
spec fn Pool.has_span(self, message: Message, span: Span, end: Int) -> Bool {
  end <= message.size
    and if span.size > 0 {
      @chain(message).has(span.link)
        and span.skip < @link(span.link).size
        and @position_of(message, span.link) + span.skip + span.size == end
    }
}

proof fn index_is(pool: Pool, message: Message, index: Int) {
  require pool.has(message), 0 <= index < message.link_count
  claim pool.index_of(message, pool.chain(message)[index]) == index
}

// What a walk along a range learns at each link.
proof fn link_in_message(pool: Pool, message: Message, id: LinkId) {
  spec at = pool.position_of(message, id)
  spec end = at + pool.link(id).size
  spec next = pool.link(id).next

  require pool.has(message), pool.chain(message).has(id)

  claim pool.is_used(id)
    and at < end <= message.size
    and pool.bytes_of(message)[at..end] == pool.view(id)
  claim if end < message.size {
    pool.chain(message).has(next)
      and pool.link(next).size > 0
      and pool.position_of(message, next) == end
  }

  index = pool.index_of(message, id)
  bytes_up_to(pool, pool.chain(message), index)
  if end < message.size { index_is(pool, message, index + 1) }
}

// Whether all that has changed is which bytes one link views, and not how many.
spec fn Pool.has_refilled(self, before: Pool, id: LinkId) -> Bool {
  @has_exchanged(before, [id], [id])
    and @link(id) == Link { ..before.link(id), start: @link(id).start, block: @link(id).block }
}

proof fn link_changed(before: Pool, after: Pool, message: Message, id: LinkId) {
  spec ids = before.chain(message)
  spec at = before.position_of(message, id)
  spec end = at + before.link(id).size

  require before.has(message), ids.has(id), after.has_refilled(before, id)

  claim after.has_changed(before, message, message, at, end) and after.chain(message) == ids
  claim after.position_of(message, id) == at
  claim end <= message.size and after.bytes_of(message)[at..end] == after.view(id)
  claim agree_outside(after.places_of(message), before.places_of(message), at, end)
  claim before.places_of(message).size == message.size
    and after.places_of(message).size == message.size
    and before.places_of(message)[at..end] == before.places_at(id)
    and after.places_of(message)[at..end] == after.places_at(id)

  index = before.index_of(message, id)
  prove after.is_chain(ids)
  chain_is_followed(after, message.head, ids)
  chain_of_one(before, id)
  chain_of_one(after, id)
  same_views(before, ids[..index], after, ids[..index])
  same_views(before, ids[index + 1..], after, ids[index + 1..])
  bytes_around(before, ids, index)
  bytes_around(after, ids, index)
  same_places(before, after, ids[..index])
  same_places(before, after, ids[index + 1..])
  places_around(before, ids, index)
  places_around(after, ids, index)
  index_is(after, message, index)
}

// A write to where a span's first piece lies changes just those bytes of the message.
proof fn piece_written(before: Pool, after: Pool, message: Message, span: Span, end: Int) {
  spec link = before.link(span.link)
  spec size = min(link.size - span.skip, span.size)
  spec start = link.start + span.skip
  spec at = end - span.size

  require before.has(message), before.has_span(message, span, end), span.size > 0
  require after.has_shape_of(before), identical(after.links, before.links)
  require after.blocks.states == before.blocks.states, before.holders_of(span.link) == 1
  require after.blocks.has_written(before.blocks, link.block, start, start + size)

  claim after.has_changed(before, message, message, at, at + size)
  claim before.bytes_of(message)[at..at + size] == before.blocks.bytes[start..start + size]
  claim after.bytes_of(message)[at..at + size] == after.blocks.bytes[start..start + size]
  claim after.places_of(message) == before.places_of(message)
  claim after.has_span(message, Span { link: link.next, skip: 0, size: span.size - size }, end)

  link_in_message(before, message, span.link)
  link_resized(before, after, span.link)
  link_changed(before, after, message, span.link)
  same_places(before, after, before.chain(message))
  link_in_message(after, message, span.link)
}

// A message that's cut inside a link, and tied together again there, has the bytes that it had.
proof fn cut_mended(
  before: Pool,
  cut: Pool,
  after: Pool,
  was: Message,
  now: Message,
  index: Int,
  kept: Int,
  rest: LinkId,
) {
  spec ids = before.chain(was)
  spec at = before.bytes_in(ids[..index]).size
  spec front = ids[..index + 1]
  spec back = [rest] + ids[index + 1..]

  require before.has(was), 0 <= index < ids.size, cut.link(ids[index]).size == kept
  require cut.has_cut(before, ids, at + kept, front, back),
    after.has_connected(cut, ids[index], rest)
  require now.pool_id == was.pool_id, now.head == was.head, now.tail == back[back.size - 1]
  require now.size == was.size, now.link_count == was.link_count + 1

  claim after.chain(now) == front + back
    and after.has_rewritten(before, was, now, before.bytes_of(was))
  claim after.position_of(now, ids[index]) == at and after.position_of(now, rest) == at + kept

  chains_connected(cut, after, front, back)
  prove after.chain(now) == front + back
  index_is(after, now, index)
  index_is(after, now, index + 1)
  views_unchanged(cut, after)
  same_views(cut, front, after, after.chain(now)[..index + 1])
  bytes_up_to(after, after.chain(now), index)
}

// Whether each link that was alone in its block still is, and views the same places.
spec fn Pool.has_kept_unshared(self, before: Pool) -> Bool {
  every id: LinkId {
    if before.is_used(id) and before.holders_of(id) == 1 {
      @is_used(id) and @link(id).has_view_of(before.link(id)) and @holders_of(id) == 1
    }
  }
}

// Whether a walk would find each used link but this one as it was, and none of them newly shared.
spec fn Pool.has_touched_only(self, before: Pool, id: LinkId) -> Bool {
  @has_kept_unshared(before) and every other: LinkId {
    if other != id and before.is_used(other) { @has_left_alone(before, other) }
  }
}

spec fn Pool.has_left_alone(self, before: Pool, id: LinkId) -> Bool {
  @is_used(id) and @link(id).has_view_of(before.link(id)) and @link(id).next == before.link(id).next
}

// Whether the links that a span has yet to pass are as they were.
spec fn Pool.has_left_ahead(self, before: Pool, was: Message, span: Span, end: Int) -> Bool {
  before.has_span(was, span, end)
    and if span.size > 0 {
      every id in before.chain(was) {
        if before.position_of(was, id) >= before.position_of(was, span.link) {
          @has_left_alone(before, id)
        }
      }
    }
}

// What happens among the free links doesn't change which used ones are shared.
proof fn sharing_kept(before: Pool, after: Pool) {
  require before.is_sound(), after.has_exchanged(before, [], [])
  claim after.has_kept_unshared(before)

  prove every id: LinkId {
    if before.is_used(id) and before.holders_of(id) == 1 { after.holders_of(id) == 1 }
  } by {
    alone_is_one(before, id)
    alone_is_one(after, id)
  }
}

// No two links of a message have a position in common.
proof fn links_are_in_order(pool: Pool, message: Message, first: Int, second: Int) {
  spec ids = pool.chain(message)

  require pool.has(message), 0 <= first < second < ids.size

  claim pool.position_of(message, ids[first]) + pool.link(ids[first]).size
    <= pool.position_of(message, ids[second])

  index_is(pool, message, first)
  bytes_up_to(pool, ids, first)
}

// A span needs what its first piece does, and what the rest of it does.
proof fn piece_counted(pool: Pool, message: Message, span: Span, end: Int) {
  spec link = pool.link(span.link)
  spec at = end - span.size
  spec later = at + min(link.size - span.skip, span.size)
  spec is_shared = pool.holders_of(span.link) > 1
  spec cuts = if is_shared {
    Int(span.skip > 0) + Int(span.skip + span.size < link.size)
  } else {
    0
  }

  require pool.has(message), pool.has_span(message, span, end), span.size > 0

  claim pool.holders_of(span.link) >= 1
  claim pool.blocks_to_change(message, at, end)
    == Int(is_shared) + pool.blocks_to_change(message, later, end)
  claim pool.links_to_change(message, at, end) == cuts + pool.links_to_change(message, later, end)
  claim pool.has_span(message, Span { link: link.next, skip: 0, size: end - later }, end)

  ids = pool.chain(message)
  index = pool.index_of(message, span.link)
  link_in_message(pool, message, span.link)
  alone_is_one(pool, span.link)
  count_covers_holders(pool.links, span.link)
  prove every i, id in ids {
    i == index
      or (pool.has_shared_piece(message, id, at, end)
          == pool.has_shared_piece(message, id, later, end)
        and pool.cuts_in(message, id, at, end) == pool.cuts_in(message, id, later, end))
  } by {
    if i != index {
      links_are_in_order(pool, message, min(i, index), max(i, index))
    }
  }

  count_differs_at(
    ids,
    index,
    id => pool.has_shared_piece(message, id, at, end),
    id => pool.has_shared_piece(message, id, later, end),
  )
  sum_differs_at(
    ids,
    index,
    id => pool.cuts_in(message, id, at, end),
    id => pool.cuts_in(message, id, later, end),
  )
}

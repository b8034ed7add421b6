// Lemmas about where a message's bytes lie.

part of radiobuf

proof fn same_places(before: Pool, after: Pool, ids: [LinkId]) {
  require after.has_shape_of(before),
    every id in ids { after.link(id).has_view_of(before.link(id)) }
  claim after.places_in(ids) == before.places_in(ids)

  flat_map_same(ids, id => before.places_at(id), ids, id => after.places_at(id))
}

proof fn each_byte_has_a_place(pool: Pool, ids: [LinkId]) {
  require pool.is_sound(), pool.is_chain(ids)
  decreases ids.size
  claim pool.places_in(ids).size == pool.bytes_in(ids).size

  if ids.size > 0 {
    first_link(pool, ids)
    chain_cut(pool, ids, 1)
    each_byte_has_a_place(pool, ids[1..])
  }
}

proof fn places_are_viewed(pool: Pool, ids: [LinkId]) {
  require pool.is_sound(), pool.is_chain(ids)
  decreases ids.size
  claim every place in pool.places_in(ids) { pool.is_viewed(place.block) }

  if ids.size > 0 {
    chain_cut(pool, ids, 1)
    places_are_viewed(pool, ids[1..])
    prove pool.places_in(ids) == pool.places_at(ids[0]) + pool.places_in(ids[1..])
  }
}

proof fn places_around(pool: Pool, ids: [LinkId], index: Int) {
  require pool.is_sound(), pool.is_chain(ids), 0 <= index < ids.size
  claim pool.places_in(ids)
    == pool.places_in(ids[..index]) + pool.places_at(ids[index]) + pool.places_in(ids[index + 1..])
  claim pool.places_in(ids).size == pool.bytes_in(ids).size
  claim pool.places_in(ids[..index]).size == pool.bytes_in(ids[..index]).size

  chain_cut(pool, ids, index)
  each_byte_has_a_place(pool, ids)
}

// Whether two links, one after the other, view just the places that the first one did.
spec fn Pool.has_divided_view(self, before: Pool, id: LinkId, rest: LinkId) -> Bool {
  (whole, front, back) = (before.link(id), @link(id), @link(rest))
  front.block == whole.block
    and back.block == whole.block
    and front.start == whole.start
    and back.start == front.start + front.size
    and front.size + back.size == whole.size
}

// Cutting a link in two moves no byte.
proof fn places_cut(before: Pool, after: Pool, ids: [LinkId], index: Int, rest: LinkId) {
  require before.is_sound(), before.is_chain(ids), 0 <= index < ids.size, after.has_shape_of(before)
  require after.has_divided_view(before, ids[index], rest)
  require every i, id in ids { i == index or after.link(id).has_view_of(before.link(id)) }
  claim after.places_in(ids[..index + 1] + ([rest] + ids[index + 1..])) == before.places_in(ids)

  same_places(before, after, ids[..index])
  same_places(before, after, ids[index + 1..])
  places_around(before, ids, index)
  prove after.places_at(ids[index]) + after.places_at(rest) == before.places_at(ids[index])
}

// Whether just the bytes of a range have moved, each from this block to the same offset of another.
spec fn has_left_block(from: [Place], to: [Place], block: BlockId, at: Int, end: Int) -> Bool {
  agree_outside(to, from, at, end) and 0 <= at < end <= from.size and every i in at..end {
    from[i].block == block and to[i].block != block and to[i].offset == from[i].offset
  }
}

// The moves up to `start`, and any of the piece from there to `end`, are those up to `end`.
proof fn moves_add_up(
  pool: Pool,
  from: [Place],
  earlier: [Place],
  to: [Place],
  at: Int,
  start: Int,
  end: Int,
) {
  require 0 <= at <= start < end <= from.size, pool.allows_move(from, earlier, at, start)
  require to == earlier
    or (has_left_block(earlier, to, earlier[start].block, start, end)
      and pool.blocks.holder_count(earlier[start].block) > 1)

  claim pool.allows_move(from, to, at, end)
  claim moved_count(from, to, at, end)
    == moved_count(from, earlier, at, start)
      + if to[start] == earlier[start] { 0 } else { end - start }

  count_same(
    range_list(at, start),
    i => to.get(i) != from.get(i),
    i => earlier.get(i) != from.get(i),
  )
  prove moved_count(from, to, at, end)
    == moved_count(from, to, at, start) + moved_count(from, to, start, end)
}

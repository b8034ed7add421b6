// How edits to links add up to edits to chains and their bytes.

part of radiobuf

proof fn same_views(before: Pool, a: [LinkId], after: Pool, b: [LinkId]) {
  require a.size == b.size, every i in 0..a.size { after.view(b[i]) == before.view(a[i]) }
  claim after.bytes_in(b) == before.bytes_in(a)

  flat_map_same(a, id => before.view(id), b, id => after.view(id))
}

proof fn chain_is_followed(pool: Pool, head: LinkId, ids: [LinkId]) {
  require pool.is_chain(ids), ids.size == 0 or ids[0] == head
  claim pool.links.follow(head, ids.size) == ids

  follow_finds(pool.links, head, ids)
}

// A chain that has no part in an exchange is as it was.
proof fn chain_kept(before: Pool, after: Pool, given: [LinkId], gotten: [LinkId], ids: [LinkId]) {
  require after.has_exchanged(before, given, gotten), before.is_chain(ids), are_apart(ids, given)
  claim after.is_chain(ids)
    and after.bytes_in(ids) == before.bytes_in(ids)
    and are_apart(ids, gotten)

  same_views(before, ids, after, ids)
}

proof fn chain_of_one(pool: Pool, id: LinkId) {
  require pool.is_sound(), pool.is_used(id)
  claim pool.is_chain([id]) and pool.bytes_in([id]) == pool.view(id)
  claim pool.view(id).size == pool.link(id).size > 0
}

// Connecting the ends of two chains makes one of them.
proof fn chains_connected(before: Pool, after: Pool, a: [LinkId], b: [LinkId]) {
  require a.size > 0, b.size > 0, before.is_chain(a), before.is_chain(b), are_apart(a, b)
  require before.is_sound(), after.has_connected(before, a[a.size - 1], b[0])
  claim after.has_exchanged(before, a + b, a + b) and after.is_chain(a + b)
  claim after.bytes_in(a + b) == before.bytes_in(a) + before.bytes_in(b)
  claim after.links.follow(a[0], a.size + b.size) == a + b

  views_unchanged(before, after)
  same_views(before, a + b, after, a + b)
  follow_finds(after.links, a[0], a + b)
}

// A copy of a chain has the same bytes.
proof fn chain_copied(before: Pool, after: Pool, sources: [LinkId], copies: [LinkId]) {
  require before.is_sound(), before.is_chain(sources), after.has_shape_of(before)
  require after.blocks.bytes == before.blocks.bytes
  require every block: BlockId { after.is_secret(block) == before.is_secret(block) }

  require after.links.has_copied(before.links, sources, copies)
  require every block: BlockId {
    after.blocks.holder_count(block)
      == before.blocks.holder_count(block) + before.links.count_in(sources, block)
  }

  claim after.has_exchanged(before, [], copies) and after.is_chain(copies)
  claim after.bytes_in(copies) == before.bytes_in(sources)

  recount_copies(before.links, after.links, sources, copies)
  prove every id: LinkId {
    if before.links.role(id) == :parked {
      before.links.count_in(sources, before.link(id).block) == 0
    }
  } by {
    count_covers_holders(before.links, id)
  }

  prove after.is_sound()
  same_views(before, sources, after, copies)
}

// A chain's bytes are those before a link, then its own, and then those after it.
proof fn bytes_around(pool: Pool, ids: [LinkId], at: Int) {
  require 0 <= at < ids.size
  claim pool.bytes_in(ids)
    == pool.bytes_in(ids[..at]) + pool.view(ids[at]) + pool.bytes_in(ids[at + 1..])
}

// Resizing one of a chain's links changes just that link's bytes.
proof fn chain_resized(before: Pool, after: Pool, ids: [LinkId], at: Int) {
  spec front = before.bytes_in(ids[..at])
  spec back = before.bytes_in(ids[at + 1..])

  require 0 <= at < ids.size,
    before.is_sound(),
    before.is_chain(ids),
    after.has_resized(before, ids[at])

  claim after.has_exchanged(before, ids, ids) and after.is_chain(ids)
  claim after.links.follow(ids[0], ids.size) == ids
  claim before.bytes_in(ids) == front + before.view(ids[at]) + back
  claim after.bytes_in(ids) == front + after.view(ids[at]) + back

  link_resized(before, after, ids[at])
  same_views(before, ids[..at], after, ids[..at])
  same_views(before, ids[at + 1..], after, ids[at + 1..])
  bytes_around(before, ids, at)
  follow_finds(after.links, ids[0], ids)
}

// A message that has no part in an exchange is as it was.
proof fn message_kept(
  before: Pool,
  after: Pool,
  given: [LinkId],
  gotten: [LinkId],
  message: Message,
) {
  spec ids = before.chain(message)

  require after.has_exchanged(before, given, gotten), before.has(message), are_apart(ids, given)

  claim after.has(message) and after.chain(message) == ids and are_apart(ids, gotten)
  claim after.bytes_of(message) == before.bytes_of(message)

  chain_kept(before, after, given, gotten, ids)
  follow_finds(after.links, message.head, ids)
}

// A chain can be cut in two anywhere.
proof fn chain_cut(pool: Pool, ids: [LinkId], at: Int) {
  require pool.is_chain(ids), 0 <= at <= ids.size
  claim pool.is_chain(ids[..at]) and pool.is_chain(ids[at..]) and are_apart(ids[..at], ids[at..])
  claim pool.bytes_in(ids) == pool.bytes_in(ids[..at]) + pool.bytes_in(ids[at..])
}

// Whether all that's left of the chain `ids` is `rest`, which has these bytes.
spec fn Pool.has_left(self, before: Pool, ids: [LinkId], rest: [LinkId], bytes: [u8]) -> Bool {
  @has_exchanged(before, ids, rest) and @is_chain(rest) and @bytes_in(rest) == bytes
}

// These two say what's at each end of a chain.
proof fn first_link(pool: Pool, ids: [LinkId]) {
  require pool.is_sound(), pool.is_chain(ids), ids.size > 0
  claim pool.is_used(ids[0]) and pool.view(ids[0]).size == pool.link(ids[0]).size > 0
  claim pool.bytes_in(ids) == pool.view(ids[0]) + pool.bytes_in(ids[1..])
  claim ids.size == 1 or pool.link(ids[0]).next == ids[1]
}

proof fn last_link(pool: Pool, ids: [LinkId]) {
  spec last = ids.size - 1

  require pool.is_sound(), pool.is_chain(ids), ids.size > 0

  claim pool.is_used(ids[last]) and pool.view(ids[last]).size == pool.link(ids[last]).size > 0
  claim pool.bytes_in(ids) == pool.bytes_in(ids[..last]) + pool.view(ids[last])
  claim last == 0 or pool.link(ids[last]).previous == ids[last - 1]
}

proof fn first_link_freed(before: Pool, after: Pool, ids: [LinkId]) {
  require ids.size > 0,
    before.is_sound(),
    before.is_chain(ids),
    after.has_exchanged(before, [ids[0]], [])
  claim after.has_left(before, ids, ids[1..], before.bytes_in(ids)[before.link(ids[0]).size..])
  claim after.links.follow(before.link(ids[0]).next, ids.size - 1) == ids[1..]

  first_link(before, ids)
  chain_kept(before, after, [ids[0]], [], ids[1..])
  follow_finds(after.links, before.link(ids[0]).next, ids[1..])
}

proof fn last_link_freed(before: Pool, after: Pool, ids: [LinkId]) {
  spec last = ids.size - 1
  spec bytes = before.bytes_in(ids)

  require ids.size > 0,
    before.is_sound(),
    before.is_chain(ids),
    after.has_exchanged(before, [ids[last]], [])

  claim after.has_left(before, ids, ids[..last], bytes[..bytes.size - before.link(ids[last]).size])
  claim after.links.follow(ids[0], last) == ids[..last]

  last_link(before, ids)
  chain_kept(before, after, [ids[last]], [], ids[..last])
  follow_finds(after.links, ids[0], ids[..last])
}

// Whether the chain `ids` has become two, the first of which has `count` bytes.
spec fn Pool.has_cut(
  self,
  before: Pool,
  ids: [LinkId],
  count: Int,
  front: [LinkId],
  back: [LinkId],
) -> Bool {
  @has_exchanged(before, ids, front + back)
    and @is_chain(front)
    and @is_chain(back)
    and are_apart(front, back)
    and @bytes_in(front).size == count
    and @bytes_in(front) + @bytes_in(back) == before.bytes_in(ids)
}

// Whether a link has given all but the first `kept` bytes of its view to one that was free.
spec fn Pool.has_split_link(self, before: Pool, id: LinkId, kept: Int, rest: LinkId) -> Bool {
  @has_exchanged(before, [id], [id, rest])
    and rest != id
    and @link(id).previous == before.link(id).previous
    and @view(id).size == kept
    and @view(id) + @view(rest) == before.view(id)
}

// Once a link is split, its chain is in three pieces: up to it, the new link, and those after it.
// They're two as soon as the last two pieces are connected.
proof fn chain_split(
  before: Pool,
  split: Pool,
  after: Pool,
  ids: [LinkId],
  at: Int,
  kept: Int,
  rest: LinkId,
) {
  spec front = ids[..at + 1]
  spec later = ids[at + 1..]

  require 0 <= at < ids.size,
    before.is_chain(ids),
    split.has_split_link(before, ids[at], kept, rest)
  require if later.size == 0 {
    identical(after, split)
  } else {
    after.has_connected(split, rest, later[0])
  }

  claim after.has_cut(before, ids, before.bytes_in(ids[..at]).size + kept, front, [rest] + later)

  chain_cut(before, ids, at + 1)
  chain_kept(before, split, [ids[at]], [ids[at], rest], later)
  same_views(before, ids[..at], split, ids[..at])
  bytes_around(before, ids, at)
  chain_of_one(split, rest)
  prove split.is_chain(front)
  prove split.bytes_in(front) == before.bytes_in(ids[..at]) + split.view(ids[at])
  prove split.has_exchanged(before, ids, front + ([rest] + later))
  prove are_apart(front, [rest] + later)
  if later.size > 0 {
    chains_connected(split, after, [rest], later)
    chain_kept(split, after, [rest] + later, [rest] + later, front)
  }
}

// Whether the chains `a` and `b` have become the one chain `whole`.
spec fn Pool.has_merged(self, before: Pool, a: [LinkId], b: [LinkId], whole: [LinkId]) -> Bool {
  @has_left(before, a + b, whole, before.bytes_in(a) + before.bytes_in(b))
}

// The last link of `a` grows over the first of `b`, is connected to the rest, and that one is
// freed.
proof fn chains_merged(
  before: Pool,
  grown: Pool,
  connected: Pool,
  after: Pool,
  a: [LinkId],
  b: [LinkId],
) {
  spec last = a[a.size - 1]

  require a.size > 0,
    b.size > 0,
    before.is_sound(),
    before.is_chain(a),
    before.is_chain(b),
    are_apart(a, b)
  require grown.has_resized(before, last), grown.view(last) == before.view(last) + before.view(b[0])
  require if b.size == 1 {
    identical(connected, grown)
  } else {
    connected.has_connected(grown, last, b[1])
  }

  require after.has_exchanged(connected, [b[0]], [])

  claim after.has_merged(before, a, b, a + b[1..])

  chain_resized(before, grown, a, a.size - 1)
  first_link(before, b)
  chain_cut(before, b, 1)
  chain_kept(before, grown, a, a, b[1..])
  prove grown.bytes_in(a) == before.bytes_in(a) + before.view(b[0])
  if b.size > 1 { chains_connected(grown, connected, a, b[1..]) }
  prove connected.has_exchanged(before, a + b[1..], a + b[1..])
  chain_kept(connected, after, [b[0]], [], a + b[1..])
}

// What a walk along a chain learns at each link.
proof fn bytes_up_to(pool: Pool, ids: [LinkId], at: Int) {
  require pool.is_sound(), pool.is_chain(ids), 0 <= at < ids.size
  claim pool.is_used(ids[at]) and pool.view(ids[at]).size == pool.link(ids[at]).size > 0
  claim pool.bytes_in(ids[..at + 1]) == pool.bytes_in(ids[..at]) + pool.view(ids[at])
  claim pool.bytes_in(ids) == pool.bytes_in(ids[..at + 1]) + pool.bytes_in(ids[at + 1..])
  claim if at + 1 < ids.size {
    pool.link(ids[at]).next == ids[at + 1] and ids[at] != ids[ids.size - 1]
  } else {
    pool.bytes_in(ids[..at + 1]) == pool.bytes_in(ids)
  }
}

proof fn ends_are_between_links(pool: Pool, message: Message) {
  spec ids = pool.chain(message)

  require pool.has(message)

  claim pool.is_between_links(message, 0) and pool.is_between_links(message, message.size)

  prove pool.bytes_in(ids[..0]).size == 0 and pool.bytes_in(ids[..ids.size]).size == message.size
}

// A cut after some of a link's bytes is between links only if those are all of its bytes.
proof fn cut_in_link(pool: Pool, message: Message, at: Int, kept: Int) {
  spec ids = pool.chain(message)
  spec count = pool.bytes_in(ids[..at]).size + kept

  require pool.has(message), 0 <= at < ids.size, 0 < kept <= pool.link(ids[at]).size

  claim pool.is_between_links(message, count) == (kept == pool.link(ids[at]).size)

  bytes_up_to(pool, ids, at)
  prove every taken in 0..=ids.size {
    pool.bytes_in(ids[..taken]).size <= pool.bytes_in(ids[..at]).size
      or pool.bytes_in(ids[..taken]).size >= pool.bytes_in(ids[..at + 1]).size
  } by {
    if taken > at { prefix_is_no_larger(pool, ids, at + 1, taken) }
  }
}

proof fn prefix_is_no_larger(pool: Pool, ids: [LinkId], fewer: Int, more: Int) {
  require 0 <= fewer <= more <= ids.size
  claim pool.bytes_in(ids[..fewer]).size <= pool.bytes_in(ids[..more]).size
}

proof fn views_step(views: Views) {
  spec ids = views.chain()
  spec pool = views.pool

  require views.is_proper(), views.remaining > 0

  claim pool.links.follow(pool.link(views.link).next, ids.size - 1) == ids[1..]
    and pool.is_chain(ids[1..])
  claim pool.view(views.link).size > 0
    and views.bytes_left() == pool.view(views.link) + pool.bytes_in(ids[1..])
}

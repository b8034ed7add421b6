// Lemmas about the stacks of free links, and about counting the links that hold a block.

part of links

// A change to one link changes a count by just that link.
pub proof fn recount(before: Links, after: Links, id: LinkId) {
  require before.is_sound(), after.differs_only_at(before, id)
  claim every block: BlockId {
    after.holder_count(block) - Int(after.holds(id, block))
      == before.holder_count(block) - Int(before.holds(id, block))
  } by {
    all = range_list(0, before.slots.size)
    if Int(id) < all.size {
      count_differs_at(
        all,
        Int(id),
        at => before.holds(LinkId(u32.wrap(at)), block),
        at => after.holds(LinkId(u32.wrap(at)), block),
      )
    }
  }
}

// A link's block has a count of at least one, and of at least two if another link holds it too.
pub proof fn count_covers_holders(links: Links, id: LinkId) {
  spec block = links.link(id).block

  require links.is_sound()

  claim if links.holds(id, block) { links.holder_count(block) >= 1 }
  claim every other: LinkId {
    if other != id and links.holds(id, block) and links.holds(other, block) {
      links.holder_count(block) >= 2
    }
  }

  all = range_list(0, links.slots.size)
  if links.holds(id, block) {
    prove every other: LinkId {
      if links.holds(other, block) { all[Int(other)] == Int(other) }
    }
  }
}

// Whether all that differs is what's in one slot, as after an edit through `at`.
pub spec fn Links.has_edited(self, before: Links, id: LinkId) -> Bool {
  Int(id) < before.slots.size
    and identical(self, Links { ..before, slots: before.slots.with_item_at(Int(id), @link(id)) })
}

// The stacks don't depend on what's in a taken link.
pub proof fn taken_link_edited(before: Links, after: Links, id: LinkId) {
  require before.is_sound(), before.role(id) == :taken, after.has_edited(before, id)
  claim after.is_sound() and after.differs_only_at(before, id) and after.role(id) == :taken
}

pub proof fn follow_finds(links: Links, first: LinkId, ids: [LinkId]) {
  require ids.size == 0 or ids[0] == first
  require every i in 1..ids.size { links.link(ids[i - 1]).next == ids[i] }
  decreases ids.size
  claim links.follow(first, ids.size) == ids

  if ids.size > 0 { follow_finds(links, links.link(first).next, ids[1..]) }
}

pub proof fn same_counts(before: Links, after: Links) {
  require after.has_views_of(before)
  claim every block: BlockId { after.holder_count(block) == before.holder_count(block) } by {
    count_same(
      range_list(0, before.slots.size),
      at => before.holds(LinkId(u32.wrap(at)), block),
      at => after.holds(LinkId(u32.wrap(at)), block),
    )
  }
}

spec fn Links.holders_outside(self, ids: [LinkId], block: BlockId) -> Int {
  range_list(0, @slots.size)
    .count(at => @holds(LinkId(u32.wrap(at)), block) and not ids.has(LinkId(u32.wrap(at))))
}

proof fn count_in_and_outside(links: Links, ids: [LinkId], block: BlockId) {
  require links.is_sound(), has_no_repeats(ids), every id in ids { links.role(id) == :taken }
  decreases ids.size
  claim links.holder_count(block) == links.holders_outside(ids, block) + links.count_in(ids, block)

  all = range_list(0, links.slots.size)
  if ids.size > 0 {
    rest = ids[1..]
    count_in_and_outside(links, rest, block)
    count_differs_at(
      all,
      Int(ids[0]),
      at => links.holds(LinkId(u32.wrap(at)), block) and not rest.has(LinkId(u32.wrap(at))),
      at => links.holds(LinkId(u32.wrap(at)), block) and not ids.has(LinkId(u32.wrap(at))),
    )
  }
}

// Copying a chain adds its links to the counts.
pub proof fn recount_copies(before: Links, after: Links, sources: [LinkId], copies: [LinkId]) {
  require after.has_copied(before, sources, copies)
  claim every block: BlockId {
    after.holder_count(block) == before.holder_count(block) + before.count_in(sources, block)
  } by {
    count_in_and_outside(after, copies, block)
    count_same(
      range_list(0, before.slots.size),
      at => before.holds(LinkId(u32.wrap(at)), block),
      at => after.holds(LinkId(u32.wrap(at)), block) and not copies.has(LinkId(u32.wrap(at))),
    )
    prove after.count_in(copies, block) == before.count_in(sources, block)
  }
}

// A count of at least one has a holder, and a count of at least two has another besides any link.
pub proof fn count_has_holders(links: Links, block: BlockId) {
  require links.is_sound()
  claim if links.holder_count(block) != 0 {
    any id: LinkId { links.holds(id, block) }
  }

  claim every id: LinkId {
    if links.holds(id, block) and links.holder_count(block) != 1 {
      any other: LinkId { other != id and links.holds(other, block) }
    }
  }
}

// While a link is taken, not all of them are free, so freeing it can't overflow a count.
pub proof fn taken_link_is_counted(links: Links, id: LinkId) {
  require links.is_sound(), links.role(id) == :taken
  claim Int(id) < links.capacity() and links.free_count() < links.capacity() < 1 << 32

  touched = [id] + links.parked + links.bare
  pigeonhole_in_range(touched, each => Int(each), 0, links.slots.size - links.untouched_count)
}

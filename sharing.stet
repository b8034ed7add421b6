// How a hold or a split gives a block more links.

part of radiobuf

// Returns the first and last links of a new chain with the same views as `count` from `first` on.
fn Pool.share_links(edit self, first: LinkId, count: Size) -> (LinkId, LinkId) fails Exhausted {
  spec sources = (old @links).follow(first, count)
  spec is_proper = (old self).is_sound() and (old self).is_chain(sources)

  require count > 0
  claim if succeeds and is_proper {
    copies = @links.follow(result.0, count)
    @has_exchanged(old self, [], copies)
      and @is_chain(copies)
      and result.1 == copies[count - 1]
      and @bytes_in(copies) == (old self).bytes_in(sources)
  }

  @stock_links(count)
  spec stocked = self
  proof if is_proper {
    chain_kept(old self, stocked, [], [], sources)
    follow_finds(@links, first, sources)
  }

  ends = @links.copy_chain(first, count, edit @blocks)
  proof if is_proper {
    chain_copied(stocked, self, sources, stocked.links.next_bare(count))
    follow_finds(@links, ends.0, stocked.links.next_bare(count))
  }

  ends
}

// Moves all but the first `kept` bytes of a link's view to a free link, and returns that.
inline fn Pool.split_link(edit self, id: LinkId, kept: Size) -> LinkId fails Exhausted {
  spec is_proper = (old self).is_sound() and (old self).is_used(id) and kept > 0

  require kept < @links.at(id).size
  claim fails == (old @free_links() == 0)
  claim never fails :blocks
  claim if fails { identical(self, old self) }
  claim if succeeds and is_proper { @has_split_link(old self, id, kept, result) }
  claim if succeeds and is_proper and (old self).holders_of(id) > 1 { @has_kept_unshared(old self) }
  claim if succeeds and is_proper { @holders_of(id) > 1 and @holders_of(result) > 1 }
  claim if succeeds and is_proper { @has_divided_view(old self, id, result) }
  claim if is_proper { @free_blocks() == old @free_blocks() }

  @stock_links(1)
  spec stocked = self
  Link { start, size, block, .. } = @links.at(id)
  @links.at(id).size = u32(kept)
  spec shortened = self
  rest = @links.pop_bare()
  spec popped = @links
  edit link = @links.at(rest)
  (link.start, link.size, link.block) = (start + kept, size - u32(kept), block)
  @blocks.add_holder(block)
  proof if is_proper {
    sharing_kept(old self, stocked)
    link_resized(stocked, shortened, id)
    taken_link_edited(popped, @links, rest)
    count_covers_holders(shortened.links, id)
    one_link_changed(shortened, self, rest)
  }

  rest
}

// How free links are turned into the kind that a call needs. links.stet describes the kinds.

part of radiobuf

// Makes sure that `count` links are bare. A failure changes nothing.
inline fn Pool.stock_links(edit self, count: Int) fails Exhausted {
  if count > @links.bare_count { @bare_links(count) }
}

// This and `bare_links` only run when the pool is busier than it has been, or short of links.
fn Pool.park_links(edit self, count: Int) fails Exhausted {
  claim if (old self).is_sound() { @has_exchanged(old self, [], []) }

  if count > @free_blocks() { fail :blocks }
  if count > @free_links() { fail :links }

  while @links.parked_count < count {
    invariant if (old self).is_sound() { @has_exchanged(old self, [], []) }

    spec before = self
    id = if @links.untouched_count > 0 { @links.pop_untouched() } else { @links.pop_bare() }
    spec popped = @links
    @links.at(id).block = @blocks.acquire()
    proof if before.is_sound() { taken_link_edited(popped, @links, id) }
    @links.push_parked(id)
    proof if before.is_sound() { one_link_changed(before, self, id) }
  }
}

fn Pool.bare_links(edit self, count: Int) fails Exhausted {
  claim if (old self).is_sound() { @has_exchanged(old self, [], []) }
  claim if (old self).is_sound() { @free_blocks() == old @free_blocks() }

  if count > @free_links() { fail :links }

  while @links.bare_count < count {
    invariant if (old self).is_sound() { @free_blocks() == old @free_blocks() }
    invariant if (old self).is_sound() { @has_exchanged(old self, [], []) }

    spec before = self
    if @links.untouched_count > 0 {
      id = @links.pop_untouched()
      @links.push_bare(id)
      proof if before.is_sound() { one_link_changed(before, self, id) }
    } else {
      @unpark_link()
    }
  }
}

// Parts a parked link from its block. Both stay free.
inline fn Pool.unpark_link(edit self) {
  claim if (old self).is_sound() { @has_exchanged(old self, [], []) }

  id = @links.pop_parked()
  @blocks.remove_holder(@links.at(id).block)
  @links.push_bare(id)
  proof if (old self).is_sound() { one_link_changed(old self, self, id) }
}

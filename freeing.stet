// How links are freed, and each block with the last of its links.
//
// Each function here that looks up a link first proves `can_free` of it. That's for proved.stet's
// claims that releasing and dropping never panic. A loop can't leave the step to `release_link`,
// since it reads the link before it makes that call.

part of radiobuf

// Frees a link, and its block too if nothing else holds that.
inline fn Pool.release_link(edit self, id: LinkId) {
  spec is_proper = (old self).is_sound() and (old self).is_used(id)

  claim if is_proper { @has_exchanged(old self, [id], []) }
  claim if is_proper { @has_changed_only_freed_secrets(old self) }

  prove if is_proper { @can_free(id) } by { link_can_be_freed(self, id) }
  block = @links.at(id).block
  if @blocks.is_shared_and_not_secret(block) {
    @release_shared_link(id, block)
  } else if not @blocks.is_secret(block) {
    @links.push_parked(id)
  } else {
    // This hint saves ordinary traffic 3% of its instructions in the demo, and 1% in the benchmark.
    hint.cold_path()
    @release_secret_link(id, block)
  }

  proof if is_proper {
    count_covers_holders((old self).links, id)
    one_link_changed(old self, self, id)
  }
}

inline fn Pool.release_shared_link(edit self, id: LinkId, block: BlockId) {
  spec is_proper =
    (old self).is_sound() and (old self).views_block(id, block) and (old self).holders_of(id) > 1

  claim if is_proper { @has_exchanged(old self, [id], []) }

  @blocks.remove_holder(block)
  @links.push_bare(id)
  proof if is_proper { one_link_changed(old self, self, id) }
}

inline fn Pool.release_secret_link(edit self, id: LinkId, block: BlockId) {
  if @blocks.is_shared(block) {
    @release_shared_link(id, block)
  } else {
    @blocks.zero_secret(block)
    @links.push_parked(id)
  }
}

fn Pool.release_links(edit self, first: LinkId, count: Size) {
  spec ids = (old @links).follow(first, count)
  spec is_proper = (old self).is_sound() and (old self).is_chain(ids)

  claim if is_proper { @has_exchanged(old self, ids, []) }
  claim if is_proper { @has_changed_only_freed_secrets(old self) }

  var id = first
  for done in 0..count {
    invariant if is_proper { @has_changed_only_freed_secrets(old self) }
    invariant if is_proper {
      @has_exchanged(old self, ids[..done], []) and (done == count or id == ids[done])
    }

    prove if is_proper { @can_free(id) } by { link_can_be_freed(self, id) }
    @release_link(replace(edit id, @links.at(id).next))
  }
}

// Drops a chain's first `count` bytes, and returns the link after them and how many links it freed.
fn Pool.drop_links_front(edit self, head: LinkId, link_count: Size, count: Size) -> (LinkId, Int) {
  spec ids = (old @links).follow(head, link_count)
  spec bytes = (old self).bytes_in(ids)
  spec is_proper = (old self).is_sound() and (old self).is_chain(ids) and count <= bytes.size

  claim 0 <= result.1 <= link_count
  claim if is_proper { @has_changed_only_freed_secrets(old self) }
  claim if is_proper {
    @has_left(old self, ids, ids[result.1..], bytes[count..])
      and (result.1 == link_count or result.0 == ids[result.1])
  }

  var id = head, remaining: Size = count
  for links_gone in 0..link_count {
    invariant remaining <= count
    invariant if is_proper { @has_changed_only_freed_secrets(old self) }
    invariant if is_proper {
      @has_left(old self, ids, ids[links_gone..], bytes[count - remaining..])
        and (links_gone == link_count or id == ids[links_gone])
    }

    spec before = self
    proof if is_proper { first_link(self, ids[links_gone..]) }
    prove if is_proper { @can_free(id) } by { link_can_be_freed(self, id) }
    if remaining < @links.at(id).size {
      @links.at(id).skip(remaining)
      proof if is_proper { chain_resized(before, self, ids[links_gone..], 0) }
      return (id, links_gone)
    }

    remaining -= @links.at(id).size
    @release_link(replace(edit id, @links.at(id).next))
    proof if is_proper { first_link_freed(before, self, ids[links_gone..]) }
  }

  (id, link_count)
}

// Drops a chain's last `count` bytes, and returns the link before them and how many links it freed.
fn Pool.drop_links_back(
  edit self,
  tail: LinkId,
  link_count: Size,
  count: Size,
  ids: ProofOnly<List<LinkId>>,
) -> (LinkId, Int) {
  spec bytes = (old self).bytes_in(ids)
  spec is_proper = (old self).is_sound()
    and (old self).is_chain(ids)
    and count <= bytes.size
    and ids.size == link_count
    and ids.last() == tail

  claim 0 <= result.1 <= link_count
  claim if is_proper { @has_changed_only_freed_secrets(old self) }
  claim if is_proper {
    kept = link_count - result.1
    @has_left(old self, ids, ids[..kept], bytes[..bytes.size - count])
      and (kept == 0 or result.0 == ids[kept - 1])
  }

  var id = tail, remaining: Size = count
  for links_gone in 0..link_count {
    spec kept = link_count - links_gone

    invariant if is_proper { @has_changed_only_freed_secrets(old self) }
    invariant if is_proper {
      @has_left(old self, ids, ids[..kept], bytes[..bytes.size - count + remaining])
        and (kept == 0 or id == ids[kept - 1])
    }

    spec before = self
    proof if is_proper { last_link(self, ids[..kept]) }
    prove if is_proper { @can_free(id) } by { link_can_be_freed(self, id) }
    if remaining < @links.at(id).size {
      @links.at(id).size -= u32(remaining)
      proof if is_proper { chain_resized(before, self, ids[..kept], kept - 1) }
      return (id, links_gone)
    }

    remaining -= @links.at(id).size
    @release_link(replace(edit id, @links.at(id).previous))
    proof if is_proper { last_link_freed(before, self, ids[..kept]) }
  }

  (id, link_count)
}

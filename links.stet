// The pool's links, from which messages are chained.
//
// No chain has an end marker. Whoever owns one knows how many links it has, and its first link's
// `previous` and its last link's `next` mean nothing.

part proofs/links

import ./blocks { BlockId, Blocks }

pub type LinkId = distinct u32

// A view of `size` bytes of a block, which counts as one of the block's holders. It has their place
// among all the pool's bytes, so that reading them takes no multiplication.
pub data Link {
  start: Size = 0,
  size: u32 = 0,
  block: BlockId = BlockId(0),
  next: LinkId = LinkId(0),
  previous: LinkId = LinkId(0),
}

pub fn Link.end(self) -> Int { @start + @size }

pub inline fn Link.skip(edit self, count: Size) {
  require count < @size

  @start += count
  @size -= u32(count)
}

// A free link is of one of three kinds:
// - A *parked* link was its block's last holder, and has kept the block, so that one pop gives the
//   next header or payload both. To the pool's users that block is free.
// - A *bare* link has no block.
// - An *untouched* link has never been used. These are the last slots, and their memory hasn't been
//   written to, so the system hasn't had to supply it.
pub type Links {
  slots: List<Link>,
  // The parked links and the bare ones are each a stack, chained by `next`.
  first_parked: LinkId = LinkId(0),
  pub readonly parked_count: u32 = 0,
  first_bare: LinkId = LinkId(0),
  pub readonly bare_count: u32 = 0,
  pub readonly untouched_count: u32,
  // For proofs, these list the links of each stack, from its top.
  parked: ProofOnly<List<LinkId>> = proof_only([]),
  bare: ProofOnly<List<LinkId>> = proof_only([]),
}

pub fn Links.new(count: u32) -> Links {
  claim result.is_sound() and result.capacity() == count and result.free_count() == count
  claim every id: LinkId { result.role(id) == :untouched }

  Links { slots: List.filled(count, Link {}), untouched_count: count }
}

pub fn Links.free_count(self) -> Size { Int(@parked_count) + @bare_count + @untouched_count }

pub fn Links.at(self, id: LinkId) -> edit Link { @slots[Int(id)] }

pub inline fn Links.connect(edit self, first: LinkId, second: LinkId) {
  claim if (old self).is_sound()
      and (old self).role(first) == :taken
      and (old self).role(second) == :taken {
    @has_connected(old self, first, second)
  }

  @at(first).next = second
  @at(second).previous = first
}

// Returns a link that's the only holder of its block. Its other fields are the caller's to set.
pub inline fn Links.pop_parked(edit self) -> LinkId {
  require @parked_count > 0
  claim if (old self).is_sound() { @has_moved(old self, result, :parked, :taken) }

  @parked = proof_only(below_top(@parked))
  @parked_count -= 1
  id = @first_parked
  @first_parked = @at(id).next
  id
}

pub inline fn Links.push_parked(edit self, id: LinkId) {
  claim if (old self).is_sound() and (old self).role(id) == :taken {
    @has_moved(old self, id, :taken, :parked)
  }

  @parked = proof_only([id] + @parked)
  @at(id).next = @first_parked
  @first_parked = id
  @parked_count += 1
}

// Returns a link whose fields are all the caller's to set.
pub inline fn Links.pop_bare(edit self) -> LinkId {
  require @bare_count > 0
  claim if (old self).is_sound() { @has_moved(old self, result, :bare, :taken) }

  @bare = proof_only(below_top(@bare))
  @bare_count -= 1
  id = @first_bare
  @first_bare = @at(id).next
  id
}

pub inline fn Links.push_bare(edit self, id: LinkId) {
  claim if (old self).is_sound() and (old self).role(id) == :taken {
    @has_moved(old self, id, :taken, :bare)
  }

  @bare = proof_only([id] + @bare)
  @at(id).next = @first_bare
  @first_bare = id
  @bare_count += 1
}

// Copies a chain of `count` links into bare ones, each of which becomes a holder of its block, and
// returns the copy's first and last links.
pub inline fn Links.copy_chain(
  edit self,
  first: LinkId,
  count: Size,
  edit blocks: Blocks,
) -> (LinkId, LinkId) {
  spec sources = (old self).follow(first, count)
  spec copies = (old self).next_bare(count)
  spec is_proper = (old self).is_sound() and every id in sources { (old self).role(id) == :taken }

  require 0 < count <= @bare_count
  claim if is_proper {
    @has_copied(old self, sources, copies) and result == (copies[0], copies[count - 1])
  }

  claim if is_proper {
    every block: BlockId {
      blocks.holder_count(block)
        == (old blocks).holder_count(block) + (old self).count_in(sources, block)
    }
  }

  // The bare links already have each other as their `next`.
  @bare_count -= u32(count)
  head = @first_bare
  var source = first, id = head, previous = head, remaining: Size = count
  loop {
    spec done = count - remaining

    invariant 0 < remaining <= count and @slots.size == old @slots.size
    invariant if is_proper {
      source == sources[done] and id == copies[done] and (done == 0 or previous == copies[done - 1])
    }

    invariant if is_proper { @has_filled(old self, sources[..done], copies[..done]) }
    invariant if is_proper {
      every block: BlockId {
        blocks.holder_count(block)
          == (old blocks).holder_count(block) + (old self).count_in(sources[..done], block)
      }
    }

    Link { start, size, block, next, .. } = @at(source)
    edit link = @at(id)
    (link.start, link.size, link.block, link.previous) = (start, size, block, previous)
    (source, previous, id) = (next, id, link.next)
    blocks.add_holder(block)
    if remaining <= 1 { break }
    remaining -= 1
  }

  @first_bare = id
  @bare = proof_only(@bare[min(count, @bare.size)..])
  (head, previous)
}

pub fn Links.pop_untouched(edit self) -> LinkId {
  require @untouched_count > 0
  claim if (old self).is_sound() { @has_moved(old self, result, :untouched, :taken) }

  id = LinkId(u32(@slots.size - @untouched_count))
  @untouched_count -= 1
  id
}

// The rest of this file is for claims. A link that isn't free is *taken*.
pub type Role = untouched | bare | parked | taken

pub spec fn Links.capacity(self) -> Int { @slots.size }
pub spec fn Links.link(self, id: LinkId) -> Link { @slots.get(Int(id)) else Link {} }

pub spec fn Links.role(self, id: LinkId) -> Role {
  if Int(id) >= @slots.size - @untouched_count { return :untouched }
  if @parked.has(id) { :parked } else if @bare.has(id) { :bare } else { :taken }
}

// Whether the two stacks are chained properly, and no link is in them twice, or in both.
pub spec fn Links.is_sound(self) -> Bool {
  opaque
  @untouched_count <= @slots.size < 1 << 32
    and @is_stack(@parked, @first_parked, @parked_count)
    and @is_stack(@bare, @first_bare, @bare_count)
    and every id in @bare { not @parked.has(id) }
}

spec fn Links.is_stack(self, ids: [LinkId], top: LinkId, count: Int) -> Bool {
  ids.size == count
    and (count == 0 or ids[0] == top)
    and has_no_repeats(ids)
    and (every id in ids { Int(id) < @slots.size - @untouched_count })
    and every i in 1..ids.size { @link(ids[i - 1]).next == ids[i] }
}

pub spec fn has_no_repeats(ids: [LinkId]) -> Bool {
  every j in 0..ids.size {
    every i in 0..j { ids[i] != ids[j] }
  }
}

spec fn below_top(stack: [LinkId]) -> [LinkId] { stack[min(1, stack.size)..] }

// The first `count` links that `next` leads through.
pub spec fn Links.follow(self, first: LinkId, count: Int) -> [LinkId] {
  opaque

  decreases count
  claim result.size == max(count, 0) and (count <= 0 or result[0] == first)
  claim every i in 1..result.size { @link(result[i - 1]).next == result[i] }

  if count <= 0 { [] } else { [first] + @follow(@link(first).next, count - 1) }
}

// Whether one link has changed its role, and nothing else has changed but its `next`.
pub spec fn Links.has_moved(self, before: Links, id: LinkId, from: Role, to: Role) -> Bool {
  @is_sound()
    and @differs_only_at(before, id)
    and before.role(id) == from
    and @role(id) == to
    and @link(id).has_view_of(before.link(id))
}

pub spec fn Links.differs_only_at(self, before: Links, id: LinkId) -> Bool {
  @capacity() == before.capacity() and every other: LinkId {
    other == id or (@role(other) == before.role(other) and @link(other) == before.link(other))
  }
}

// Whether two links have been tied together, and nothing else has changed.
pub spec fn Links.has_connected(self, before: Links, first: LinkId, second: LinkId) -> Bool {
  @is_sound()
    and @has_views_of(before)
    and @free_count() == before.free_count()
    and every id: LinkId {
      @link(id).next == (if id == first { second } else { before.link(id).next })
        and @link(id).previous == (if id == second { first } else { before.link(id).previous })
    }
}

pub spec fn Links.has_views_of(self, other: Links) -> Bool {
  @capacity() == other.capacity() and every id: LinkId {
    @role(id) == other.role(id) and @link(id).has_view_of(other.link(id))
  }
}

pub spec fn Link.has_view_of(self, other: Link) -> Bool {
  @start == other.start and @size == other.size and @block == other.block
}

pub spec fn Links.holds(self, id: LinkId, block: BlockId) -> Bool {
  @role(id) is :parked | :taken and @link(id).block == block
}

pub spec fn Links.holder_count(self, block: BlockId) -> Int {
  opaque
  range_list(0, @slots.size).count(at => @holds(LinkId(u32.wrap(at)), block))
}

pub spec fn Links.count_in(self, ids: [LinkId], block: BlockId) -> Int {
  ids.count(id => @link(id).block == block)
}

pub spec fn Links.parked_links(self) -> [LinkId] {
  claim if @is_sound() {
    result.size == @parked_count
      and has_no_repeats(result)
      and every id: LinkId { result.has(id) == (@role(id) == :parked) }
  }

  @parked
}

// The links that the next `count` pops would give.
pub spec fn Links.next_bare(self, count: Int) -> [LinkId] {
  @bare[..min(max(count, 0), @bare.size)]
}

// Whether some bare links have been taken, and are now a chain with the same views as `sources`.
pub spec fn Links.has_copied(self, before: Links, sources: [LinkId], copies: [LinkId]) -> Bool {
  @is_sound()
    and @capacity() == before.capacity()
    and @free_count() + copies.size == before.free_count()
    and has_no_repeats(copies)
    and @has_filled(before, sources, copies)
    and (every i in 1..copies.size { before.link(copies[i - 1]).next == copies[i] })
    and every id: LinkId {
      if copies.has(id) {
        before.role(id) == :bare and @role(id) == :taken
      } else {
        @role(id) == before.role(id)
      }
    }
}

spec fn Links.has_filled(self, before: Links, sources: [LinkId], copies: [LinkId]) -> Bool {
  copies.size == sources.size
    and (every i in 0..copies.size { @link(copies[i]).has_view_of(before.link(sources[i])) })
    and (every i in 1..copies.size { @link(copies[i]).previous == copies[i - 1] })
    and every id: LinkId {
      @link(id).next == before.link(id).next and (copies.has(id) or @link(id) == before.link(id))
    }
}

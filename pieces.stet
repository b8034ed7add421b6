// How a range of a message is changed. A *piece* is the part of the range that
// lies in one link.

part of radiobuf

// What a walk has left of a range: `size` bytes, which begin `skip` bytes into a link's view.
type Span { link: LinkId, skip: Size, size: Size }

// What it takes to move the shared pieces of a range.
type Needs { blocks: Size = 0, links: Size = 0 }

// The range mustn't be empty.
fn Pool.find_span(self, message: Message, at: Size, size: Size) -> Span {
  spec is_proper = @has(message) and at + size <= message.size
  spec ids = @chain(message)

  claim result.size == size
  claim if is_proper { @has_span(message, result, at + size) }

  var link = message.head, skip: Size = at
  for done in 0..message.link_count {
    invariant if is_proper {
      @bytes_in(ids[..done]).size + skip == at and (done == ids.size or link == ids[done])
    }

    proof if is_proper { bytes_up_to(self, ids, done) }

    if skip < @links.at(link).size { return Span { link, skip, size } }
    skip -= @links.at(link).size
    link = @links.at(link).next
  }

  panic("a message's size is the sum of its links' sizes")
}

// These four are about a span's first piece.
inline fn Pool.piece_size(self, span: Span) -> Size {
  require span.skip < @links.at(span.link).size

  min(@links.at(span.link).size - span.skip, span.size)
}

inline fn Pool.piece_offset(self, span: Span) -> Size {
  link = @links.at(span.link)
  link.start - @blocks.start_of(link.block) + span.skip
}

inline fn Pool.is_piece_shared(self, span: Span) -> Bool {
  @blocks.is_shared(@links.at(span.link).block)
}

inline fn Pool.after_piece(self, span: Span) -> Span {
  Span { link: @links.at(span.link).next, skip: 0, size: span.size - @piece_size(span) }
}

// Leaves each piece of a range as its block's only viewer. Without `keeps_bytes`, a piece that
// moves has whatever its fresh block held, so the caller has to write all of the range.
fn Pool.unshare(edit self, edit message: Message, at: Size, size: Size, keeps_bytes: Bool)
    fails Exhausted {
  spec is_proper = (old self).has(old message) and at + size <= old message.size
  spec places = (old self).places_of(old message)
  spec end = at + size

  claim if succeeds and is_proper { @has_changed(old self, old message, message, at, end) }
  claim if succeeds and is_proper and keeps_bytes {
    @bytes_of(message) == (old self).bytes_of(old message)
  }

  claim if not keeps_bytes { @bytes_written() == old @bytes_written() }
  claim if succeeds and is_proper { (old self).allows_move(places, @places_of(message), at, end) }
  claim if succeeds and is_proper {
    @secrecy_follows_bytes(old self, places, @places_of(message), at, end)
  }

  claim if succeeds and is_proper and keeps_bytes {
    @bytes_written() == old @bytes_written() + moved_count(places, @places_of(message), at, end)
  }

  claim if is_proper {
    shortage = (old self).shortage_to_change(old message, at, end)
    if fails reason { shortage == reason } else { shortage is none }
  }

  claim if fails {
    identical(self, old self) and identical(message, old message)
  }

  needs = @needs_of(message, at, size)
  if needs.blocks > @free_blocks() { fail :blocks }
  if needs.links > @free_links() { fail :links }
  proof if is_proper { each_byte_has_a_place(self, @chain(message)) }

  // A piece may have stopped being shared by its turn, and then it stays.
  var span = @find_span(message, at, size)
  while span.size > 0 {
    invariant span.size <= size and (keeps_bytes or @bytes_written() == old @bytes_written())
    invariant if is_proper {
      @has_changed(old self, old message, message, at, end) and @has_span(message, span, end)
    }

    // This is why an edit's code is never shown what a fresh block held before.
    invariant if is_proper and keeps_bytes {
      @bytes_of(message) == (old self).bytes_of(old message)
    }

    invariant if is_proper { @has_left_ahead(old self, old message, span, end) }
    invariant if is_proper { @has_kept_unshared(old self) }

    invariant if is_proper {
      (old self).allows_move(places, @places_of(message), at, end - span.size)
    }

    invariant if is_proper {
      @secrecy_follows_bytes(old self, places, @places_of(message), at, end - span.size)
    }

    invariant if is_proper and keeps_bytes {
      @bytes_written()
        == old @bytes_written() + moved_count(places, @places_of(message), at, end - span.size)
    }

    // The pool never runs out partway.
    invariant if is_proper {
      (old self).blocks_to_change(old message, end - span.size, end) <= @free_blocks()
        and (old self).links_to_change(old message, end - span.size, end) <= @free_links()
    }

    spec earlier = @places_of(message)
    spec start = end - span.size
    proof if is_proper {
      piece_counted(old self, old message, span, end)
      link_in_message(old self, old message, span.link)
    }

    if @is_piece_shared(span) { @move_piece(edit message, edit span, keeps_bytes) }
    proof if is_proper { link_in_message(self, message, span.link) }
    span = @after_piece(span)
    proof if is_proper {
      moves_add_up(old self, places, earlier, @places_of(message), at, start, end - span.size)
    }
  }
}

fn Pool.needs_of(self, message: Message, at: Size, size: Size) -> Needs {
  spec end = at + size
  spec is_proper = @has(message) and end <= message.size
  spec blocks = @blocks_to_change(message, at, end)
  spec links = @links_to_change(message, at, end)

  claim if is_proper { result.blocks == blocks and result.links == links }

  var span = @find_span(message, at, size), needs = Needs {}
  while span.size > 0 {
    invariant if is_proper {
      @has_span(message, span, end)
        and needs.blocks + @blocks_to_change(message, end - span.size, end) == blocks
        and needs.links + @links_to_change(message, end - span.size, end) == links
    }

    proof if is_proper { piece_counted(self, message, span, end) }
    if @is_piece_shared(span) {
      needs.blocks += 1
      needs.links += Int(span.skip > 0) + Int(span.skip + span.size < @links.at(span.link).size)
    }

    span = @after_piece(span)
  }

  needs
}

// Gives a span's first piece a link and a block of its own.
fn Pool.move_piece(edit self, edit message: Message, edit span: Span, keeps_bytes: Bool) {
  spec at = (old self).position_of(old message, old span.link) + old span.skip
  spec end = at + old span.size
  spec is_proper = (old self).has(old message)
    and (old self).has_span(old message, old span, end)
    and old span.size > 0
    and (old self).holders_of(old span.link) > 1

  claim span.size == old span.size and (keeps_bytes or @bytes_written() == old @bytes_written())
  claim if is_proper {
    @has_changed(old self, old message, message, at, end) and @has_span(message, span, end)
  }

  claim if is_proper and keeps_bytes { @bytes_of(message) == (old self).bytes_of(old message) }

  claim if is_proper { @has_touched_only(old self, old span.link) }
  claim if is_proper {
    was = (old self).link(old span.link)
    @free_blocks() == old @free_blocks() - 1
      and @free_links()
        == old @free_links() - Int(old span.skip > 0) - Int(old span.skip + span.size < was.size)
      and span.skip == 0
      and @link(span.link).size == min(was.size - old span.skip, span.size)
      and (@link(span.link).size == span.size or @link(span.link).next == was.next)
  }

  claim if is_proper {
    size = Int(@link(span.link).size)
    has_left_block(
      (old self).places_of(old message),
      @places_of(message),
      (old self).link(old span.link).block,
      at,
      at + size,
    ) and (not keeps_bytes or @bytes_written() == old @bytes_written() + size)
  }

  claim if is_proper {
    @secrecy_follows_bytes(
      old self,
      (old self).places_of(old message),
      @places_of(message),
      at,
      at + @link(span.link).size,
    )
  }

  if span.skip > 0 {
    span.link = @cut_link(edit message, span.link, span.skip)
    span.skip = 0
  }

  if span.size < @links.at(span.link).size { _ = @cut_link(edit message, span.link, span.size) }
  spec cut = self
  proof if is_proper { link_in_message(self, message, span.link) }
  prove if is_proper { @places_of(message) == (old self).places_of(old message) }
  @move_link(span.link, keeps_bytes)
  proof if is_proper {
    link_changed(cut, self, message, span.link)
    bytes_follow_their_link(cut, self, message, span.link)
  }
}

// Makes two links of one, which both stay in the message, and returns the second.
fn Pool.cut_link(edit self, edit message: Message, id: LinkId, kept: Size) -> LinkId {
  spec is_proper =
    (old self).has(old message) and (old self).chain(old message).has(id) and kept > 0
  spec at = (old self).position_of(old message, id)

  claim if is_proper {
    @has_rewritten(old self, old message, message, (old self).bytes_of(old message))
  }

  claim if is_proper {
    @has_link_at(message, id, at, kept)
      and @has_link_at(message, result, at + kept, (old self).link(id).size - kept)
  }

  claim if is_proper {
    @holders_of(id) > 1 and @holders_of(result) > 1 and not (old self).is_used(result)
  }

  claim if is_proper and (old self).holders_of(id) > 1 { @has_touched_only(old self, id) }
  claim if is_proper {
    @free_blocks() == old @free_blocks() and @free_links() == old @free_links() - 1
  }

  claim if is_proper and at + (old self).link(id).size < message.size {
    @link(result).next == (old self).link(id).next
  }

  claim if is_proper { @places_of(message) == (old self).places_of(old message) }
  claim if is_proper {
    @link(id).block == @link(result).block and @link(id).block == (old self).link(id).block
  }

  proof if is_proper { link_in_message(self, message, id) }
  next = @links.at(id).next
  rest = @split_link(id, kept) catch _ { panic("the links that a change needs were counted") }
  spec split = self
  if message.tail == id { message.tail = rest } else { @links.connect(rest, next) }
  spec cut = self
  @links.connect(id, rest)
  message.link_count += 1
  proof if is_proper {
    ids = (old self).chain(old message)
    index = (old self).index_of(old message, id)
    bytes_up_to(old self, ids, index)
    chain_split(old self, split, cut, ids, index, kept, rest)
    prove @links.has_views_of(split.links)
    prove every other: LinkId {
      other == id or other == rest or @link(other).next == split.link(other).next
    }

    cut_mended(old self, cut, self, old message, message, index, kept, rest)
    places_cut(old self, self, ids, index, rest)
  }

  rest
}

// Moves a link's view from a shared block to the same offset of a fresh one, which is secret if
// that one is.
fn Pool.move_link(edit self, id: LinkId, keeps_bytes: Bool) {
  spec is_proper =
    (old self).is_sound() and (old self).is_used(id) and (old self).holders_of(id) > 1

  claim if is_proper {
    @has_refilled(old self, id) and @has_touched_only(old self, id)
  }

  claim if is_proper { @free_blocks() == old @free_blocks() - 1 }
  claim if is_proper {
    @offset_of(id) == (old self).offset_of(id) and @link(id).block != (old self).link(id).block
  }

  claim if is_proper and keeps_bytes { @bytes_written() == old @bytes_written() + @link(id).size }
  claim if is_proper and keeps_bytes { @view(id) == (old self).view(id) }
  claim if is_proper { @secrecy_follows_link(old self, id) }

  // A parked block goes first, or a run of changes would come to touch all of the pool's memory.
  if @links.parked_count > 0 { @unpark_link() }

  spec stocked = self
  Link { start, size, block, .. } = @links.at(id)
  offset = start - @blocks.start_of(block)
  fresh = @blocks.acquire()
  if @blocks.is_secret(block) { @blocks.make_secret(fresh) }
  if keeps_bytes { @blocks.copy_in(fresh, offset, start, size) }
  @blocks.remove_holder(block)
  edit link = @links.at(id)
  (link.start, link.block) = (@blocks.start_of(fresh) + offset, fresh)
  proof if is_proper {
    taken_link_edited(stocked.links, @links, id)
    one_link_changed(stocked, self, id)
    free_block_is_private(stocked, self, id, fresh)
    block_has_one_state(stocked, fresh)
  }
}

// These two change a range that's no longer shared.
fn Pool.write_range(edit self, message: Message, at: Size, bytes: [u8]) {
  spec end = at + bytes.size
  spec is_proper = (old self).has(message) and end <= message.size

  claim if is_proper {
    @has_changed(old self, message, message, at, end) and @bytes_of(message)[at..end] == bytes
  }

  claim @bytes_written() == old @bytes_written() + bytes.size
  claim if is_proper { @places_of(message) == (old self).places_of(message) }

  var span = @find_span(message, at, bytes.size)
  while span.size > 0 {
    invariant span.size <= bytes.size
      and @bytes_written() + span.size == old @bytes_written() + bytes.size
    invariant if is_proper {
      @has_changed(old self, message, message, at, end - span.size)
        and @has_span(message, span, end)
        and @bytes_of(message)[at..end - span.size] == bytes[..bytes.size - span.size]
    }

    spec before = self
    part = bytes[bytes.size - span.size..][..@piece_size(span)]
    _ = @blocks.write(@links.at(span.link).block, @piece_offset(span), part)
    proof if is_proper { piece_written(before, self, message, span, end) }
    span = @after_piece(span)
  }
}

fn Pool.lend_range(
  edit self,
  message: Message,
  at: Size,
  size: Size,
  change: fn(edit [u8]),
) -> ProofOnly<List<Loan>> {
  spec end = at + size
  spec is_proper = (old self).has(message) and end <= message.size
  spec was = (old self).bytes_of(message)

  claim if is_proper {
    @has_changed(old self, message, message, at, end)
      and are_loans_of(result, was[at..end], @bytes_of(message)[at..end])
  }

  claim if is_proper { @places_of(message) == (old self).places_of(message) }

  var span = @find_span(message, at, size)
  spec var loans: [Loan] = []
  while span.size > 0 {
    spec done = end - span.size

    invariant span.size <= size
    invariant if is_proper {
      @has_changed(old self, message, message, at, done)
        and @has_span(message, span, end)
        and are_loans_of(loans, was[at..done], @bytes_of(message)[at..done])
    }

    invariant if is_proper { @places_of(message) == (old self).places_of(message) }

    spec before = self
    loan = @blocks.lend(@links.at(span.link).block, @piece_offset(span), @piece_size(span), change)
    proof if is_proper { piece_written(before, self, message, span, end) }
    span = @after_piece(span)
    proof if is_proper {
      prove was[at..end - span.size] == was[at..done] + loan.handed
      prove @bytes_of(message)[at..end - span.size]
        == before.bytes_of(message)[at..done] + loan.returned
    }

    spec loans = loans + [loan]
  }

  proof_only(loans)
}

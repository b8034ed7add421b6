// How a range of a message is made ready to be changed. A *piece* is the part of the range that
// lies in one link.

part of radiobuf

// What a walk has left of a range: `size` bytes, which begin `skip` bytes into a link's view.
type Span { link: LinkId, skip: Size, size: Size }

// What it takes to move the shared pieces of a range.
type Needs { blocks: Size = 0, links: Size = 0 }

// The range mustn't be empty.
fn Pool.find_span(self, message: Message, at: Size, size: Size) -> Span {
  var link = message.head, skip: Size = at
  for _ in 0..message.link_count {
    if skip < @links.at(link).size { return Span { link, skip, size } }
    skip -= @links.at(link).size
    link = @links.at(link).next
  }

  panic("a message's size is the sum of its links' sizes")
}

// These four are about a span's first piece.
inline fn Pool.piece_size(self, span: Span) -> Size {
  require span.skip < @links.at(span.link).size

  min(@links.at(span.link).size - span.skip, span.size)
}

inline fn Pool.piece_offset(self, span: Span) -> Size {
  link = @links.at(span.link)
  link.start - @blocks.start_of(link.block) + span.skip
}

inline fn Pool.is_piece_shared(self, span: Span) -> Bool {
  @blocks.is_shared(@links.at(span.link).block)
}

inline fn Pool.after_piece(self, span: Span) -> Span {
  Span { link: @links.at(span.link).next, skip: 0, size: span.size - @piece_size(span) }
}

// Leaves each piece of a range as its block's only viewer. Without `keeps_bytes`, a piece that
// moves has whatever its fresh block held, so the caller has to write all of the range.
fn Pool.unshare(edit self, edit message: Message, at: Size, size: Size, keeps_bytes: Bool)
    fails Exhausted {
  var span = @find_span(message, at, size)
  needs = @needs_of(span)
  if needs.blocks > @free_blocks() { fail :blocks }
  @stock_links(needs.links)

  // A piece may have stopped being shared by its turn, and then it stays.
  while span.size > 0 {
    if @is_piece_shared(span) { @move_piece(edit message, edit span, keeps_bytes) }
    span = @after_piece(span)
  }
}

fn Pool.needs_of(self, whole: Span) -> Needs {
  var span = whole, needs = Needs {}
  while span.size > 0 {
    if @is_piece_shared(span) {
      needs.blocks += 1
      needs.links += Int(span.skip > 0) + Int(span.skip + span.size < @links.at(span.link).size)
    }

    span = @after_piece(span)
  }

  needs
}

// Gives a span's first piece a link and a block of its own.
fn Pool.move_piece(edit self, edit message: Message, edit span: Span, keeps_bytes: Bool) {
  if span.skip > 0 {
    span.link = @cut_link(edit message, span.link, span.skip)
    span.skip = 0
  }

  if span.size < @links.at(span.link).size { _ = @cut_link(edit message, span.link, span.size) }
  @move_link(span.link, keeps_bytes)
}

// Makes two links of one, which both stay in the message, and returns the second.
fn Pool.cut_link(edit self, edit message: Message, id: LinkId, kept: Size) -> LinkId {
  next = @links.at(id).next
  rest = @split_link(id, kept) catch _ { panic("the links that a change needs were counted") }
  if message.tail == id { message.tail = rest } else { @links.connect(rest, next) }
  @links.connect(id, rest)
  message.link_count += 1
  rest
}

// Moves a link's view from a shared block to the same offset of a fresh one.
fn Pool.move_link(edit self, id: LinkId, keeps_bytes: Bool) {
  // A parked block goes first, or a run of changes would come to touch all of the pool's memory.
  if @links.parked_count > 0 { @unpark_link() }

  Link { start, size, block, .. } = @links.at(id)
  offset = start - @blocks.start_of(block)
  fresh = @blocks.acquire()
  if keeps_bytes { @blocks.copy_in(fresh, offset, start, size) }
  @blocks.remove_holder(block)
  edit link = @links.at(id)
  (link.start, link.block) = (@blocks.start_of(fresh) + offset, fresh)
}

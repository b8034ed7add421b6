// How payloads, headers and trailers get into blocks, and onto a message.

part of radiobuf

// Whether `create_in_block` can take this many bytes right away.
inline fn Pool.has_block_ready(self, size: Int) -> Bool {
  size <= @block_size() and @links.parked_count > 0
}

inline fn Pool.create_in_block(edit self, payload: [u8], headroom: Size) -> Message {
  spec is_proper = (old self).is_sound() and payload.size > 0

  claim if is_proper { @has_made(old self, result, payload) }
  claim if is_proper { @is_packed(result, headroom) }

  id = @fill_block(headroom, :given(payload))
  proof if is_proper { chain_of_one(self, id) }

  Message { pool_id: @id, head: id, tail: id, link_count: 1, size: payload.size }
}

// Does the work of `create` for a payload that may need several blocks. This isn't inlined, so that
// `create`, `prepend` and `append` don't put a copy of `fill_chain`'s loop in each of their
// callers.
fn Pool.create_chain(edit self, payload: [u8], headroom: Size) -> Message fails Exhausted {
  @fill_chain(:given(payload), headroom)
}

// This is inlined so that its loop needn't ask which kind of payload it has.
inline fn Pool.fill_chain(edit self, payload: Payload, headroom: Size) -> Message fails Exhausted {
  spec is_proper = (old self).is_sound()

  require headroom < @block_size(), payload.size() > 0
  claim fails == not (old self).has_room_for(payload.size(), headroom)
  claim if fails reason { reason == (old self).shortage(headroom + payload.size()) }
  claim if succeeds {
    @bytes_written() == old @bytes_written() + payload.written_size()
  }

  claim if fails { identical(self, old self) }
  claim if succeeds and is_proper { @has_made(old self, result, payload.bytes()) }
  claim if succeeds and is_proper { @is_packed(result, headroom) }

  count = (headroom + payload.size()).ceil_div(@block_size())
  if count > @links.parked_count { @park_links(count) }

  (part, later) = payload.cut(@block_size() - headroom)
  head = @fill_block(headroom, part)
  var tail = head, rest = later
  spec var ids: [LinkId] = [head]
  while rest.size() > 0 {
    invariant @bytes_written() + rest.written_size()
      == old @bytes_written() + payload.written_size()
    invariant ids.size > 0 and ids[0] == head and ids[ids.size - 1] == tail
    invariant count == ids.size + rest.size().ceil_div(@block_size())
    invariant if is_proper {
      @has_exchanged(old self, [], ids)
        and @is_chain(ids)
        and @bytes_in(ids) + rest.bytes() == payload.bytes()
    }

    invariant if is_proper { @room_before(head) == headroom }
    invariant if is_proper {
      @room_after(tail) == ids.size * @block_size() - headroom - (payload.size() - rest.size())
        and (rest.size() == 0 or @room_after(tail) == 0)
    }

    spec before = self
    (next_part, next_rest) = rest.cut(@block_size())
    id = @fill_block(0, next_part)
    spec filled = self
    @links.connect(tail, id)
    proof if is_proper {
      chain_kept(before, filled, [], [id], ids)
      chain_of_one(filled, id)
      chains_connected(filled, self, ids, [id])
    }

    spec ids = ids + [id]
    tail = id
    rest = next_rest
  }

  proof if is_proper { follow_finds(@links, head, ids) }
  Message { pool_id: @id, head, tail, link_count: count, size: payload.size() }
}

// Copies bytes into the block of a parked link, and returns that link, which now views them.
inline fn Pool.fill_block(edit self, offset: Size, source: Payload) -> LinkId {
  spec is_proper = (old self).is_sound() and source.size() > 0

  claim if is_proper {
    @has_exchanged(old self, [], [result]) and @view(result) == source.bytes()
  }

  claim if is_proper {
    @room_before(result) == offset and @room_after(result) == @block_size() - offset - source.size()
  }

  id = @links.pop_parked()
  spec popped = @links
  edit link = @links.at(id)
  link.start = match source {
    :given(bytes) => @blocks.write(link.block, offset, bytes)
    :zeros(size) => @blocks.clear(link.block, offset, size)
  }

  link.size = u32(source.size())
  proof if is_proper {
    taken_link_edited(popped, @links, id)
    one_link_changed(old self, self, id)
    write_is_private(old self, self, id)
  }

  id
}

inline fn Pool.room_in_front(self, message: Message) -> Int {
  if message.link_count == 0 { return 0 }
  first = @links.at(message.head)
  if @blocks.is_writable(first.block) { first.start - @blocks.start_of(first.block) } else { 0 }
}

inline fn Pool.room_behind(self, message: Message) -> Int {
  if message.link_count == 0 { return 0 }
  last = @links.at(message.tail)
  if not @blocks.is_writable(last.block) { return 0 }
  @blocks.start_of(last.block) + @block_size() - last.end()
}

// These two chain on a message that isn't empty, and whose views don't meet the other's. It was
// made by the call that found the pool as `before`.
inline fn Pool.attach_front(
  edit self,
  edit message: Message,
  take front: Message,
  before: ProofOnly<Pool>,
) {
  spec header = (old self).bytes_of(old front)
  spec is_proper =
    before.has(old message) and (old self).has_made(before, old front, header) and header.size > 0

  claim if is_proper {
    @has_rewritten(before, old message, message, header + before.bytes_of(old message))
      and @links.has_views_of(old @links)
  }

  proof if is_proper { message_kept(before, self, [], @chain(front), message) }
  Message { head, tail, link_count, size, .. } = take front
  if message.link_count == 0 { message.tail = tail } else { @links.connect(tail, message.head) }
  message.head = head
  message.link_count += link_count
  message.size += size
  proof if is_proper and old message.link_count > 0 {
    chains_connected(old self, self, (old self).chain(old front), (old self).chain(old message))
  }
}

inline fn Pool.attach_back(
  edit self,
  edit message: Message,
  take back: Message,
  before: ProofOnly<Pool>,
) {
  spec trailer = (old self).bytes_of(old back)
  spec is_proper =
    before.has(old message) and (old self).has_made(before, old back, trailer) and trailer.size > 0

  claim if is_proper {
    @has_rewritten(before, old message, message, before.bytes_of(old message) + trailer)
      and @links.has_views_of(old @links)
  }

  proof if is_proper { message_kept(before, self, [], @chain(back), message) }
  Message { head, tail, link_count, size, .. } = take back
  if message.link_count == 0 { message.head = head } else { @links.connect(message.tail, head) }
  message.tail = tail
  message.link_count += link_count
  message.size += size
  proof if is_proper and old message.link_count > 0 {
    chains_connected(old self, self, (old self).chain(old message), (old self).chain(old back))
  }
}

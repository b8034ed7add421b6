// How bytes are found in a message, and copied out of it.

part of radiobuf

// Says where some of a message's bytes lie, if they're all in its last link, as a trailer usually
// is, or all in its first.
inline fn Pool.locate(self, message: Message, at: Int, size: Size) -> Int? {
  spec is_proper = @has(message) and size > 0 and 0 <= at <= message.size - size

  claim if is_proper and result is some(start) {
    0 <= start <= @blocks.bytes.size - size
      and @blocks.bytes[start..start + size] == @bytes_of(message)[at..at + size]
  }

  proof if is_proper { first_link(self, @chain(message)) }

  if at > 0 {
    last = @links.at(message.tail)
    from_end = message.size - at
    if from_end <= last.size { return last.end() - from_end }
  }

  first = @links.at(message.head)
  if at + size <= first.size { first.start + at } else { none }
}

// `copy_from` would fill so small an array a byte at a time, and then a caller that loaded a number
// from it would have to wait for those stores to reach the cache.
inline fn copy_by_words<n>(source: [u8], edit target: [u8; n]) {
  require source.size == n
  claim target[..] == source

  for word in 0..n / 4 { target.store_le32(4 * word, source.load_le32(4 * word)) }
  if n % 4 >= 2 { target.store_le16(n - n % 4, source.load_le16(n - n % 4)) }
  if n % 2 == 1 { target[n - 1] = source[n - 1] }
}

fn Pool.copy_out(self, head: LinkId, link_count: Size, at: Size, edit target: [u8]) {
  spec ids = @links.follow(head, link_count)
  spec bytes = @bytes_in(ids)
  spec is_proper = @is_sound() and @is_chain(ids) and at + old target.size <= bytes.size

  claim if is_proper { target == bytes[at..at + target.size] }

  var id = head, skip = at, filled = 0
  for done in 0..link_count {
    invariant if is_proper { target[..filled] == bytes[at..at + filled] }
    invariant if is_proper and filled < target.size {
      @bytes_in(ids[..done]).size + skip == at + filled and (done == link_count or id == ids[done])
    }

    if filled == target.size { return }
    proof if is_proper { bytes_up_to(self, ids, done) }
    link = @links.at(id)
    id = link.next
    if skip >= link.size {
      skip -= link.size
      continue
    }

    part = @blocks.read(link.start, link.size)[skip..].first_items(target.size - filled)
    target[filled..filled + part.size].copy_from(part)
    filled += part.size
    skip = 0
  }
}

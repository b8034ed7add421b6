// The pool's links, from which messages are chained.
//
// No chain has an end marker. Whoever owns one knows how many links it has, and the last link's
// `next` means nothing.

import ./blocks { BlockId }

pub type LinkId = distinct u32

// A view of the bytes start..end of a block, which counts as one of the block's holders.
pub data Link { block: BlockId, start: u32, end: u32, next: LinkId = LinkId(0) }

pub fn Link.size(self) -> Int { Int(@end) - @start }

// The free links form a chain too, which begins at first_free.
pub type Links { slots: List<Link>, first_free: LinkId, pub readonly free_count: Size }

pub fn Links.new(count: u32) -> Links {
  slots = List.filled_by(count, index => {
    Link { block: BlockId(0), start: 0, end: 0, next: LinkId(u32(index + 1)) }
  })

  Links { slots, first_free: LinkId(0), free_count: count }
}

pub fn Links.at(self, id: LinkId) -> edit Link { @slots[Int(id)] }

// Stores a link in a slot that was free.
pub fn Links.add(edit self, link: Link) -> LinkId {
  require @free_count > 0

  id = @first_free
  @first_free = @at(id).next
  @free_count -= 1
  @slots[Int(id)] = link
  id
}

// Frees a link's slot, and returns what was in it.
pub fn Links.remove(edit self, id: LinkId) -> Link {
  link = @slots[Int(id)]
  @at(id).next = @first_free
  @first_free = id
  @free_count += 1
  link
}

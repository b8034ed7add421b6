// The helpers that the tests in this folder share.

import radiobuf { Message, Pool }

// Returns a pool whose blocks have eight bytes.
pub fn new_pool(blocks: Int = 8, links: Int = 16) -> Pool { Pool.new(8, blocks, links) }

// Shows a message with a bar between its links.
pub fn layout(pool: Pool, message: Message) -> Text {
  pool.views(message).map(view => view.utf8_lossy()).join("|")
}

// The numbers of free blocks and of free links.
pub fn free(pool: Pool) -> (Int, Int) { (pool.free_blocks(), pool.free_links()) }

// `expect` can't drop a message, so this is how a test sees whether a payload fits.
pub fn create_and_release(edit pool: Pool, payload: [u8], headroom: Size = 0) {
  pool.release(pool.create(payload, headroom))
}

// A test that has a message can't pass a failure on, since it would lose that message. So the
// `must_` calls panic instead. They take any Int, which leaves the pool to refuse a bad one.
pub fn no_room() -> never { panic("no room") }

pub fn must_create(edit pool: Pool, payload: [u8], headroom: Int = 0) -> Message {
  pool.create(payload, headroom) catch _ { no_room() }
}

pub fn must_blank(edit pool: Pool, size: Int, headroom: Int = 0) -> Message {
  pool.blank(size, headroom) catch _ { no_room() }
}

pub fn must_hold(edit pool: Pool, message: Message) -> Message {
  pool.hold(message) catch _ { no_room() }
}

pub fn must_split_front(edit pool: Pool, edit message: Message, count: Int) -> Message {
  pool.split_front(edit message, count) catch _ { no_room() }
}

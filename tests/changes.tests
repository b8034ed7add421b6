// Examples of changing a message's bytes where they lie. Unless a test says otherwise, blocks have
// eight bytes.

import radiobuf { Exhausted, Message, Pool }

fn new_pool(blocks: Int = 8, links: Int = 16) -> Pool { Pool.new(8, blocks, links) }

// Shows a message with a bar between its links.
fn layout(pool: Pool, message: Message) -> Text {
  pool.views(message).map(view => view.utf8_lossy()).join("|")
}

// The numbers of free blocks and of free links.
fn free(pool: Pool) -> (Int, Int) { (pool.free_blocks(), pool.free_links()) }

// Creates a message with two bytes of headroom, and returns it and a hold of it.
fn create_and_hold(edit pool: Pool, text: Str = "ABCDEFGHIJ") -> (Message, Message) {
  message = pool.create(text, headroom: 2) catch _ { panic("no room") }
  held = pool.hold(message) catch _ { panic("no room") }
  (message, held)
}

test "bytes that aren't shared are overwritten where they lie, even in a dry pool" {
  var pool = new_pool(blocks: 2, links: 2), message = pool.create("ABCDEFGHIJ", headroom: 2)
  expect free(pool) == (0, 0)
  expect pool.overwrite(edit message, 4, "wxyz") succeeds
  expect layout(pool, message) == "ABCDwx|yzIJ" and pool.bytes_written() == 14
  pool.release(message)
}

test "overwriting the middle of a shared link moves just that piece" {
  var pool = new_pool()
  var (message, held) = create_and_hold(edit pool)
  expect pool.overwrite(edit held, 2, "xy") succeeds
  expect layout(pool, held) == "AB|xy|EF|GHIJ" and layout(pool, message) == "ABCDEF|GHIJ"
  expect free(pool) == (5, 10) and pool.bytes_written() == 12
  pool.release(message)
  expect free(pool) == (5, 12)
  pool.release(held)
  expect free(pool) == (8, 16)
}

test "an overwrite may take the last of the pool's blocks and links" {
  var pool = new_pool(blocks: 4, links: 6)
  var (message, held) = create_and_hold(edit pool)
  expect pool.overwrite(edit held, 4, "wxyz") succeeds
  expect layout(pool, held) == "ABCD|wx|yz|IJ" and free(pool) == (0, 0)
  pool.release(message)
  pool.release(held)
}

test "a change that's short of blocks or links changes nothing" {
  (blocks, links, reason) =
    each((8, 5, Exhausted.links), (3, 16, Exhausted.blocks), (3, 4, Exhausted.blocks))
  var pool = new_pool(blocks, links), refusals = List<Exhausted>()
  var (message, held) = create_and_hold(edit pool)
  pool.overwrite(edit held, 4, "wxyz") catch refusal { refusals.push(refusal) }
  expect refusals == [reason]
  expect layout(pool, held) == "ABCDEF|GHIJ" and layout(pool, message) == "ABCDEF|GHIJ"
  expect free(pool) == (blocks - 2, links - 4) and pool.bytes_written() == 10
  pool.release(message)
  pool.release(held)
}

test "overwriting whole links takes no free link" {
  var pool = new_pool(blocks: 4, links: 4)
  var (message, held) = create_and_hold(edit pool)
  expect pool.overwrite(edit held, 0, "0123456789") succeeds
  expect layout(pool, held) == "012345|6789" and layout(pool, message) == "ABCDEF|GHIJ"
  pool.release(message)
  pool.release(held)
}

test "an empty range takes nothing, even inside a shared link or at the very end" {
  at = each(0, 3, 10)
  var pool = new_pool(blocks: 2, links: 4)
  var (message, held) = create_and_hold(edit pool)
  expect pool.overwrite(edit held, at, "") succeeds
  expect layout(pool, held) == "ABCDEF|GHIJ" and free(pool) == (0, 0)
  pool.release(message)
  pool.release(held)
}

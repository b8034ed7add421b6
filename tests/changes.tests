// Examples of changing a message's bytes where they lie. Unless a test says otherwise, blocks have
// eight bytes.

import radiobuf { Exhausted, Message, Pool }
import ./helpers { free, layout, must_create, must_hold, must_split_front, new_pool, no_room }

// Creates a message with two bytes of headroom, and returns it and a hold of it.
fn create_and_hold(edit pool: Pool, text: Str = "ABCDEFGHIJ") -> (Message, Message) {
  message = must_create(edit pool, text, headroom: 2)
  held = must_hold(edit pool, message)
  (message, held)
}

// Edits a message to have `text` from position `at` on, and returns the slices that it was handed.
fn edit_to(edit pool: Pool, edit message: Message, at: Size, text: Str) -> List<Text> {
  var handed = List<Text>(), done = 0
  pool.edit_bytes(edit message, at, text.size, (edit slice) => {
    handed.push(slice.utf8_lossy())
    slice.copy_from(text.bytes[done..done + slice.size])
    done += slice.size
  }) catch _ {
    no_room()
  }

  handed
}

test "bytes that aren't shared are overwritten where they lie, even in a dry pool" {
  var pool = new_pool(blocks: 2, links: 2), message = pool.create("ABCDEFGHIJ", headroom: 2)
  expect free(pool) == (0, 0)
  expect pool.overwrite(edit message, 4, "wxyz") succeeds
  expect layout(pool, message) == "ABCDwx|yzIJ" and pool.bytes_written() == 14
  pool.release(message)
}

test "overwriting the middle of a shared link moves just that piece" {
  var pool = new_pool()
  var (message, held) = create_and_hold(edit pool)
  expect pool.overwrite(edit held, 2, "xy") succeeds
  expect layout(pool, held) == "AB|xy|EF|GHIJ" and layout(pool, message) == "ABCDEF|GHIJ"
  expect free(pool) == (5, 10) and pool.bytes_written() == 12
  pool.release(message)
  expect free(pool) == (5, 12)
  pool.release(held)
  expect free(pool) == (8, 16)
}

test "an overwrite may take the last of the pool's blocks and links" {
  var pool = new_pool(blocks: 4, links: 6)
  var (message, held) = create_and_hold(edit pool)
  expect pool.overwrite(edit held, 4, "wxyz") succeeds
  expect layout(pool, held) == "ABCD|wx|yz|IJ" and free(pool) == (0, 0)
  pool.release(message)
  pool.release(held)
}

test "a change that's short of blocks or links changes nothing" {
  (blocks, links, reason) =
    each((8, 5, Exhausted.links), (3, 16, Exhausted.blocks), (3, 4, Exhausted.blocks))
  var pool = new_pool(blocks, links), refusals = List<Exhausted>()
  var (message, held) = create_and_hold(edit pool)
  pool.overwrite(edit held, 4, "wxyz") catch refusal { refusals.push(refusal) }
  var calls = 0
  pool.edit_bytes(edit held, 4, 4, (edit _slice) => calls += 1) catch refusal {
    refusals.push(refusal)
  }

  expect refusals == [reason, reason] and calls == 0
  expect layout(pool, held) == "ABCDEF|GHIJ" and layout(pool, message) == "ABCDEF|GHIJ"
  expect free(pool) == (blocks - 2, links - 4) and pool.bytes_written() == 10
  pool.release(message)
  pool.release(held)
}

test "overwriting whole links takes no free link" {
  var pool = new_pool(blocks: 4, links: 4)
  var (message, held) = create_and_hold(edit pool)
  expect pool.overwrite(edit held, 0, "0123456789") succeeds
  expect layout(pool, held) == "012345|6789" and layout(pool, message) == "ABCDEF|GHIJ"
  pool.release(message)
  pool.release(held)
}

test "an empty range takes nothing, even inside a shared link or at the very end" {
  at = each(0, 3, 10)
  var pool = new_pool(blocks: 2, links: 4)
  var (message, held) = create_and_hold(edit pool)
  expect pool.overwrite(edit held, at, "") succeeds
  expect edit_to(edit pool, edit held, at, "").is_empty()
  expect layout(pool, held) == "ABCDEF|GHIJ" and free(pool) == (0, 0)
  pool.release(message)
  pool.release(held)
}

test "a hold that's wholly edited has room for a header and a trailer again" {
  var pool = new_pool()
  var (message, held) = create_and_hold(edit pool, "hello")
  expect edit_to(edit pool, edit held, 0, "HELLO") == ["hello"]
  expect layout(pool, message) == "hello" and layout(pool, held) == "HELLO"
  expect pool.headroom(message) == 2 and pool.tailroom(message) == 1
  expect pool.headroom(held) == 2 and pool.tailroom(held) == 1 and pool.bytes_written() == 10
  expect pool.prepend(edit held, "#1") succeeds
  expect pool.append(edit held, "!") succeeds
  expect layout(pool, held) == "#1HELLO!" and free(pool) == (6, 14)
  pool.release(message)
  pool.release(held)
}

test "an edit copies its shared piece, and not its other one" {
  var pool = new_pool()
  var (message, held) = create_and_hold(edit pool, "ABCDEF")
  expect pool.prepend(edit held, "123") succeeds
  expect edit_to(edit pool, edit held, 1, "xxxx") == ["23", "AB"]
  expect layout(pool, held) == "1xx|xx|CDEF" and layout(pool, message) == "ABCDEF"
  expect free(pool) == (5, 12) and pool.bytes_written() == 11
  pool.release(message)
  pool.release(held)
}

test "two views of the same bytes are edited apart, and the second stays where it lies" {
  var pool = new_pool(), handed = List<Text>(), step = u8(0)
  var (message, held) = create_and_hold(edit pool, "ab")
  pool.join(edit message, held)
  expect pool.edit_bytes(edit message, 0, 4, (edit slice) => {
    handed.push(slice.utf8_lossy())
    for edit byte in slice {
      step += 1
      byte += step
    }
  }) succeeds

  expect handed == ["ab", "ab"] and layout(pool, message) == "bd|df"
  expect free(pool) == (6, 14) and pool.bytes_written() == 4
  pool.release(message)
}

test "a change needs enough to move every piece that's shared as it begins" {
  var pool = new_pool(blocks: 2), message = pool.create("abcdefgh")
  front = must_split_front(edit pool, edit message, 4)
  pool.join(edit message, front)
  expect layout(pool, message) == "efgh|abcd"
  expect pool.overwrite(edit message, 0, "12345678") fails :blocks
  expect layout(pool, message) == "efgh|abcd"
  expect free(pool) == (1, 14) and pool.bytes_written() == 8
  expect pool.overwrite(edit message, 0, "1234") succeeds
  expect pool.overwrite(edit message, 4, "5678") succeeds
  expect layout(pool, message) == "1234|5678"
  expect free(pool) == (0, 14) and pool.bytes_written() == 16
  pool.release(message)
}

test "a driver can receive into a blank, and drop what it didn't fill" {
  var pool = new_pool(blocks: 2, links: 2)
  pool.release(pool.create("S".repeat(16)))
  var message = pool.blank(12, headroom: 2)
  expect edit_to(edit pool, edit message, 0, "hello") == ["\0".repeat(5)]
  pool.drop_back(edit message, 7)
  expect layout(pool, message) == "hello" and pool.headroom(message) == 2
  expect free(pool) == (1, 1) and pool.bytes_written() == 16
  pool.release(message)
}

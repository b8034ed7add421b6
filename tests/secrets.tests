// Which blocks are zeroed, and when. `remains` shows what's left in a pool's memory.

import radiobuf { Message, Pool, remains }
import ./helpers {
  create_and_release, free, layout, must_blank, must_create, must_hold, must_split_front, new_pool,
}

// A wipe zeros the whole of each block that its message lies in.

test "wiping a message zeros its blocks and frees them" {
  var pool = new_pool()
  pool.wipe(pool.create("ABCDEFGHIJ", headroom: 2))
  expect remains(pool) == "" and pool.blocks_wiped() == 2
  expect free(pool) == (8, 16) and pool.bytes_written() == 10
}

test "a wipe zeros the bytes that were dropped from a block's ends" {
  var pool = new_pool(), message = pool.create("KEY:abcd")
  pool.drop_front(edit message, 4)
  pool.drop_back(edit message, 2)
  expect layout(pool, message) == "ab" and remains(pool) == "KEY:abcd"
  pool.wipe(message)
  expect remains(pool) == "" and pool.blocks_wiped() == 1
}

test "a wipe zeros a header's block too, and no other message's" {
  var pool = new_pool(), message = pool.create("ABCDEFGHIJ", headroom: 2)
  other = must_create(edit pool, "hello")
  expect pool.prepend(edit message, "123") succeeds
  expect layout(pool, message) == "123|ABCDEF|GHIJ"
  pool.wipe(message)
  expect pool.blocks_wiped() == 3 and remains(pool) == "hello"
  expect free(pool) == (7, 15) and pool.bytes_written() == 18
  pool.release(other)
}

test "a wipe zeros whatever was written in place, and counts a blank's blocks only then" {
  var pool = new_pool(), message = pool.create("hello", headroom: 2)
  expect pool.prepend(edit message, "#1") succeeds
  expect pool.append(edit message, "!") succeeds
  expect pool.edit_bytes(edit message, 0, 8, (edit slice) => {
    for edit byte in slice { byte = byte.upper_ascii() }
  }) succeeds

  expect layout(pool, message) == "#1HELLO!"
  pool.join(edit message, must_blank(edit pool, 12))
  expect pool.blocks_wiped() == 0
  pool.wipe(message)
  expect pool.blocks_wiped() == 3 and remains(pool) == "" and pool.bytes_written() == 8
}

test "a wipe works in a dry pool, and its blocks' next use is an ordinary one" {
  var pool = new_pool(blocks: 2, links: 2)
  message = pool.create("ABCDEFGHIJ", headroom: 2)
  expect free(pool) == (0, 0)
  pool.wipe(message)
  expect free(pool) == (2, 2)
  next = pool.create("0123456789abcdef")
  expect layout(pool, next) == "01234567|89abcdef"
  pool.release(next)
  expect pool.blocks_wiped() == 2 and pool.bytes_written() == 26
}

// A declared message's blocks are zeroed by whichever call lets go of them.

test "a block that's dropped from a declared secret is zeroed" {
  var pool = new_pool(), key = pool.create("KEY:abcd12345678")
  pool.declare_secret(key)
  expect layout(pool, key) == "KEY:abcd|12345678" and pool.blocks_wiped() == 0
  expect free(pool) == (6, 14) and pool.bytes_written() == 16
  pool.drop_front(edit key, 8)
  expect remains(pool) == "12345678" and pool.blocks_wiped() == 1
  pool.wipe(key)
  expect remains(pool) == "" and pool.blocks_wiped() == 2
}

test "a secret can be declared, and part of it discarded, in a dry pool" {
  var pool = new_pool(blocks: 2, links: 2), key = pool.create("KEY:abcd12345678")
  expect free(pool) == (0, 0)
  pool.declare_secret(key)
  pool.drop_front(edit key, 11)
  expect layout(pool, key) == "45678" and remains(pool) == "12345678"
  expect pool.blocks_wiped() == 1 and free(pool) == (1, 1)
  pool.release(key)
  expect remains(pool) == "" and pool.blocks_wiped() == 2
}

test "a declared blank that a driver fills is zeroed, with no bytes counted as written" {
  var pool = new_pool(), message = pool.blank(12, headroom: 2)
  pool.declare_secret(message)
  expect pool.edit_bytes(edit message, 0, 5, (edit slice) => slice.copy_from("hello")) succeeds
  pool.drop_back(edit message, 7)
  expect layout(pool, message) == "hello" and pool.blocks_wiped() == 1 and free(pool) == (7, 15)
  pool.release(message)
  expect remains(pool) == "" and pool.blocks_wiped() == 2 and pool.bytes_written() == 0
}

// A shared block waits for its last holder.

type LettingGo = release | wipe | drop_front | drop_back

test "a wiped message's shared blocks are zeroed once, however their last holder lets go" {
  var pool = new_pool()
  message = pool.create("ABCDEFGHIJ", headroom: 2)
  var held = must_hold(edit pool, message)
  pool.wipe(message)
  expect layout(pool, held) == "ABCDEF|GHIJ" and pool.blocks_wiped() == 0 and free(pool) == (6, 14)

  (how, count) = (each(LettingGo.all), each(1, 5, 10))
  while held.size > 0 {
    match how {
      :release => pool.release(replace(edit held, pool.empty()))
      :wipe => pool.wipe(replace(edit held, pool.empty()))
      :drop_front => pool.drop_front(edit held, count)
      :drop_back => pool.drop_back(edit held, count)
    }
  }

  expect remains(pool) == "" and pool.blocks_wiped() == 2
  expect free(pool) == (8, 16) and pool.bytes_written() == 10
  pool.release(held)
}

test "the half of a split that outlives a wipe can write in place, and is zeroed in the end" {
  var pool = new_pool(), back = pool.create("ABCDEFGHIJ", headroom: 2)
  pool.wipe(must_split_front(edit pool, edit back, 8))
  expect remains(pool) == "GHIJ" and pool.blocks_wiped() == 1
  expect pool.headroom(back) == 2 and pool.tailroom(back) == 4
  expect pool.prepend(edit back, "<") succeeds
  expect pool.append(edit back, ">") succeeds
  expect pool.overwrite(edit back, 1, "i") succeeds
  expect layout(pool, back) == "<iJ>" and free(pool) == (7, 15)

  var front = must_split_front(edit pool, edit back, 2)
  pool.join(edit front, back)
  expect layout(pool, front) == "<iJ>" and pool.blocks_wiped() == 1
  pool.release(front)
  expect remains(pool) == "" and pool.blocks_wiped() == 2
}

test "a block that a message shares only with itself is zeroed at once, and counted once" {
  var pool = new_pool(), message = pool.create("ABCDEFGHIJ", headroom: 2)
  pool.join(edit message, must_hold(edit pool, message))
  pool.wipe(message)
  expect remains(pool) == "" and pool.blocks_wiped() == 2 and free(pool) == (8, 16)
}

// A change that moves a piece out of a secret block makes the fresh block secret.

fn write_nothing(edit _slice: [u8]) {}

// Creates KEY:abcd, wipes it without declaring it, and returns two holds that outlive it.
fn holds_of_wiped_key(edit pool: Pool) -> (Message, Message) {
  key = must_create(edit pool, "KEY:abcd")
  first = must_hold(edit pool, key)
  second = must_hold(edit pool, key)
  pool.wipe(key)
  (first, second)
}

test "a held secret that's overwritten leaves neither its old bytes nor its new ones" {
  var pool = new_pool(), key = pool.create("KEY:abcd12345678")
  pool.declare_secret(key)
  held = must_hold(edit pool, key)
  expect pool.overwrite(edit key, 0, "x".repeat(16)) succeeds
  pool.wipe(key)
  expect layout(pool, held) == "KEY:abcd|12345678" and pool.blocks_wiped() == 2
  pool.release(held)
  expect remains(pool) == "" and pool.blocks_wiped() == 4 and pool.bytes_written() == 32
}

test "the copies that edits make of a secret are zeroed, however many moves away" {
  var pool = new_pool()
  key = pool.create("KEY:abcd12345678")
  pool.declare_secret(key)
  var first = must_hold(edit pool, key)
  expect pool.edit_bytes(edit first, 0, 16, write_nothing) succeeds
  var second = must_hold(edit pool, first)
  expect pool.edit_bytes(edit second, 0, 16, write_nothing) succeeds
  pool.release(first)
  pool.release(second)
  expect remains(pool) == "KEY:abcd12345678" and pool.blocks_wiped() == 4
  expect layout(pool, key) == "KEY:abcd|12345678"
  pool.wipe(key)
  expect remains(pool) == "" and pool.blocks_wiped() == 6 and pool.bytes_written() == 48
}

test "a change across a secret block and an ordinary one makes just one fresh block secret" {
  var pool = new_pool(), message = pool.create("KEY:abcd")
  pool.declare_secret(message)
  pool.join(edit message, must_create(edit pool, "12345678"))
  var held = must_hold(edit pool, message)
  expect pool.overwrite(edit held, 6, "wxyz") succeeds
  expect layout(pool, held) == "KEY:ab|wx|yz|345678"
  pool.release(held)
  expect pool.blocks_wiped() == 1
  pool.release(message)
  expect remains(pool) == "yz12345678" and pool.blocks_wiped() == 2
}

test "a wipe covers the block that a piece moves out of, and the one that it moves to" {
  var pool = new_pool()
  message = pool.create("ABCDEFGHIJ", headroom: 2)
  kept = must_hold(edit pool, message)
  var changed = must_hold(edit pool, message)
  pool.wipe(message)
  expect pool.overwrite(edit changed, 6, "wxyz") succeeds
  pool.release(kept)
  expect layout(pool, changed) == "ABCDEF|wxyz" and pool.blocks_wiped() == 1
  pool.release(changed)
  expect remains(pool) == "" and pool.blocks_wiped() == 3
}

test "the copy that an edit makes of a wiped message's bytes is zeroed" {
  var pool = new_pool()
  var (first, second) = holds_of_wiped_key(edit pool)
  expect pool.edit_bytes(edit first, 2, 4, write_nothing) succeeds
  expect layout(pool, first) == "KE|Y:ab|cd"
  pool.release(first)
  expect remains(pool) == "KEY:abcd" and pool.blocks_wiped() == 1
  pool.release(second)
  expect remains(pool) == "" and pool.blocks_wiped() == 2
}

test "a change that fails makes nothing secret" {
  var pool = new_pool(blocks: 1, links: 16)
  var (first, second) = holds_of_wiped_key(edit pool)
  expect pool.edit_bytes(edit first, 2, 4, write_nothing) fails :blocks
  pool.release(first)
  pool.release(second)
  expect remains(pool) == "" and pool.blocks_wiped() == 1
}

// No other block is zeroed.

test "a wipe doesn't cover a block whose bytes had all been dropped" {
  var pool = new_pool(), message = pool.create("ABCDEFGHIJ", headroom: 2)
  pool.drop_back(edit message, 4)
  pool.wipe(message)
  expect pool.blocks_wiped() == 1 and free(pool) == (8, 16) and remains(pool) == "GHIJ"
}

test "a block that's dropped from an undeclared secret isn't zeroed" {
  var pool = new_pool(), key = pool.create("KEY:abcd12345678")
  pool.drop_front(edit key, 8)
  pool.wipe(key)
  expect remains(pool) == "KEY:abcd" and pool.blocks_wiped() == 1
}

test "declaring a hold covers just the blocks that it still lies in" {
  var pool = new_pool()
  key = pool.create("KEY:abcd12345678")
  var held = must_hold(edit pool, key)
  pool.drop_front(edit held, 8)
  pool.declare_secret(held)
  pool.release(held)
  expect pool.blocks_wiped() == 0
  pool.release(key)
  expect remains(pool) == "KEY:abcd" and pool.blocks_wiped() == 1
}

test "declaring covers no block that's added later, nor a block's next use" {
  var pool = new_pool(), key = pool.create("KEY:abcd12345678")
  pool.declare_secret(key)
  pool.declare_secret(key)
  expect pool.prepend(edit key, "#1") succeeds
  pool.join(edit key, must_create(edit pool, "hello"))
  expect layout(pool, key) == "#1|KEY:abcd|12345678|hello"
  pool.release(key)
  expect remains(pool) == "hello#1" and pool.blocks_wiped() == 2
  create_and_release(edit pool, "z".repeat(64))
  expect remains(pool) == "z".repeat(64) and pool.blocks_wiped() == 2
}

test "wiping an empty message zeros nothing, even if its last link has gone to another" {
  var pool = new_pool(), emptied = pool.create("over")
  pool.drop_back(edit emptied, 4)
  other = must_create(edit pool, "hello")
  pool.wipe(emptied)
  pool.wipe(pool.empty())
  pool.release(other)
  expect pool.blocks_wiped() == 0 and remains(pool) == "hello"
}

test "declaring an empty message does nothing, even if its last link has gone to another" {
  var pool = new_pool(), message = pool.create(each("", "over"))
  pool.drop_back(edit message, message.size)
  other = must_create(edit pool, "hello")
  pool.declare_secret(message)
  expect pool.append(edit message, "ab") succeeds
  pool.release(message)
  pool.release(other)
  expect remains(pool) == "abhello" and pool.blocks_wiped() == 0
}

// No series of calls leaves a declared secret behind.

// The calls that can spread a secret's bytes or let go of them. All but the first two are made on
// the first message, and their numbers are taken modulo what there is.
type Handling =
  | create_declared(size: u8)
  | create_ordinary(size: u8)
  | turn_to_next
  | hold
  | release
  | drop_front(count: u8)
  | drop_back(count: u8)
  | split_front(count: u8)
  | join_next
  | overwrite(at: u8, count: u8)
  | edit_bytes(at: u8, count: u8)

// A secret's bytes are all K, and no other byte is.
fn handle(edit pool: Pool, edit messages: List<Message>, handling: Handling) {
  var message = if messages.is_empty() { pool.empty() } else { messages.remove(0) }
  places = message.size + 1
  {
    match handling {
      :create_declared(size) => {
        secret = pool.create("K".repeat(size % 12))
        pool.declare_secret(secret)
        messages.push(secret)
      }
      :create_ordinary(size) => messages.push(pool.create("o".repeat(size % 12)))
      :turn_to_next => messages.push(replace(edit message, pool.empty()))
      :hold => messages.push(pool.hold(message))
      :release => pool.release(replace(edit message, pool.empty()))
      :drop_front(count) => pool.drop_front(edit message, count % places)
      :drop_back(count) => pool.drop_back(edit message, count % places)
      :split_front(count) => messages.push(pool.split_front(edit message, count % places))
      :join_next => if not messages.is_empty() { pool.join(edit message, messages.remove(0)) }
      :overwrite(at, count) => {
        size = count % places
        pool.overwrite(edit message, at % (places - size), "o".repeat(size))
      }
      :edit_bytes(at, count) => {
        size = count % places
        pool.edit_bytes(edit message, at % (places - size), size, write_nothing)
      }
    }
  } catch _ {}  // A call that runs out mustn't leave a secret behind either.

  if message.size > 0 { messages.insert(0, message) } else { pool.release(message) }
}

test "whatever is done with declared secrets, letting go of everything leaves none of their bytes" (
  handlings: List<Handling>,
) {
  var pool = Pool.new(4, 8, 16), messages = List<Message>()
  handle(edit pool, edit messages, :create_declared(10))
  for handling in handlings { handle(edit pool, edit messages, handling) }
  for message in take messages { pool.release(message) }
  expect not remains(pool).has('K')
}

// Making, holding, splitting, joining and reading messages.

import radiobuf { Message, Pool }
import ./helpers {
  create_and_release, free, layout, must_create, must_hold, must_split_front, new_pool,
}

test "a payload is spread over as many blocks as it needs, after its headroom" {
  var pool = new_pool(blocks: 4)
  message = pool.create("meet at the old bridge", headroom: 3)
  expect layout(pool, message) == "meet |at the o|ld bridg|e"
  expect pool.to_list(message) == "meet at the old bridge".bytes
  expect message.size == 22 and message.link_count == 4
  expect free(pool) == (0, 12)
  pool.release(message)
  expect free(pool) == (4, 16)
}

test "an empty message takes nothing from the pool" {
  var pool = new_pool(blocks: 4)
  message = pool.create("", headroom: 7)
  expect pool.to_list(message).is_empty() and free(pool) == (4, 16)
  pool.release(message)
}

test "a payload that doesn't fit takes nothing from the pool" {
  var pool = new_pool(blocks: 4, links: 3)
  expect create_and_release(edit pool, "x".repeat(32), headroom: 1) fails :blocks
  expect create_and_release(edit pool, "x".repeat(25)) fails :links
  expect free(pool) == (4, 3) and pool.bytes_written() == 0
  expect create_and_release(edit pool, "x".repeat(24)) succeeds
}

fn blank_and_release(edit pool: Pool, size: Size, headroom: Size = 0) {
  pool.release(pool.blank(size, headroom))
}

test "a blank is all zeros, whatever its blocks held before" {
  var pool = new_pool(blocks: 2, links: 2)
  create_and_release(edit pool, "S".repeat(16))
  expect blank_and_release(edit pool, 15, headroom: 2) fails :blocks
  message = pool.blank(12, headroom: 2)
  expect pool.views(message).map(view => copy view) == List.filled(2, List.filled(6, u8(0)))
  expect pool.headroom(message) == 2 and pool.bytes_written() == 16
  pool.release(message)
}

test "a blank that doesn't fit takes nothing from the pool, however large it is" {
  var pool = new_pool(blocks: 4, links: 3)
  expect blank_and_release(edit pool, 1 << 56, headroom: 7) fails :blocks
  expect blank_and_release(edit pool, 25) fails :links
  expect free(pool) == (4, 3)
}

test "blocks return to the pool when their last holder lets go" {
  var pool = new_pool(blocks: 4)
  first = pool.create("say again, over")
  second = must_hold(edit pool, first)
  expect pool.free_blocks() == 2 and pool.bytes_written() == 15
  pool.release(first)
  expect pool.free_blocks() == 2

  // If the blocks had been freed, this would overwrite them.
  expect create_and_release(edit pool, "x".repeat(16)) succeeds
  expect layout(pool, second) == "say agai|n, over"
  pool.release(second)
  expect free(pool) == (4, 16)
}

fn hold_and_release(edit pool: Pool, message: Message) { pool.release(pool.hold(message)) }

test "a hold that's one link short holds nothing" {
  var pool = new_pool(blocks: 4, links: 3)
  message = pool.create("say again, over")
  expect hold_and_release(edit pool, message) fails :links
  expect pool.free_links() == 1
  pool.release(message)
  expect pool.free_blocks() == 4
}

test "a message can be split anywhere, and joining the halves undoes it" {
  count = each(0..=15)
  var pool = new_pool(blocks: 4), message = pool.create("say again, over")
  var front = must_split_front(edit pool, edit message, count)
  expect pool.to_list(front) == "say again, over".bytes[..count]
  expect pool.to_list(message) == "say again, over".bytes[count..]
  pool.join(edit front, message)
  expect layout(pool, front) == "say agai|n, over"
  expect free(pool) == (2, 14) and pool.bytes_written() == 15
  pool.release(front)
  expect free(pool) == (4, 16)
}

test "a message that was split and joined again can be dropped from the back, across the join" {
  text = "meet at the old bridge"
  var pool = new_pool(blocks: 4), message = pool.create(text)
  var front = must_split_front(edit pool, edit message, each(0..=text.size))
  pool.join(edit front, message)
  for size in reverse 0..text.size {
    pool.drop_back(edit front, 1)
    expect pool.to_list(front) == text.bytes[..size] and pool.free_blocks() == 4 - size.ceil_div(8)
  }

  pool.release(front)
}

test "the halves of a split share only the block that was cut" {
  var pool = new_pool(blocks: 4), message = pool.create("meet at the old bridge")
  front = must_split_front(edit pool, edit message, 11)
  pool.release(front)
  expect pool.free_blocks() == 2 and layout(pool, message) == " old |bridge"
  pool.release(message)
}

fn discard_by_split(edit pool: Pool, edit message: Message, count: Size) {
  pool.release(pool.split_front(edit message, count))
}

test "with no free links, a message can be split only between two links" {
  var pool = new_pool(blocks: 4, links: 2), message = pool.create("say again, over")
  expect discard_by_split(edit pool, edit message, 3) fails :links
  expect layout(pool, message) == "say agai|n, over"
  expect discard_by_split(edit pool, edit message, 8) succeeds
  expect layout(pool, message) == "n, over"
  pool.release(message)
}

test "links that kept their blocks give them up to a hold, and can then have them back" {
  var pool = new_pool(blocks: 4, links: 4)
  for _ in 0..3 {
    expect create_and_release(edit pool, "x".repeat(32)) succeeds
    var message = must_create(edit pool, "hi ")
    for _ in 0..2 { pool.join(edit message, must_hold(edit pool, message)) }

    expect layout(pool, message) == "hi |hi |hi |hi "
    expect free(pool) == (3, 0)
    pool.release(message)
  }
}

test "a message can be joined to a hold of itself" {
  var pool = new_pool(blocks: 4), message = pool.create("mayday ")
  for _ in 0..2 { pool.join(edit message, must_hold(edit pool, message)) }

  expect layout(pool, message) == "mayday |mayday |mayday |mayday " and pool.free_blocks() == 3
  pool.release(message)
  expect pool.free_blocks() == 4
}

test "peek reads across links, and finds nothing outside the message" {
  var pool = new_pool(blocks: 4)
  message = pool.create("say again, over")
  expect pool.peek<4>(message, 6) == ['a', 'i', 'n', ',']
  expect pool.peek<4>(message, 11) == ['o', 'v', 'e', 'r']
  expect [-1, 12, Int.max_value()].all(at => pool.peek<4>(message, at) is none)
  expect pool.peek<16>(message) is none
  pool.release(message)
}

fn expect_peeks<n>(pool: Pool, message: Message, text: Str) {
  for at in -1..=text.size + 1 {
    expect pool.peek<n>(message, at).map(bytes => bytes.list())
      == text.bytes.slice(at, at + n).map(bytes => bytes.list())
  }
}

test "a peek of any size finds its bytes in the first link, the last, or neither" {
  text = each("", "over", "meet at the old bridge at ten tonight, over")
  var pool = Pool.new(16, 4, 4)
  message = pool.create(text, headroom: 3)
  expect_peeks<0>(pool, message, text)
  expect_peeks<3>(pool, message, text)
  expect_peeks<5>(pool, message, text)
  expect_peeks<6>(pool, message, text)
  expect_peeks<11>(pool, message, text)
  pool.release(message)
}

test "a large peek finds its bytes too, whatever is left over after its whole words" {
  text = List.filled_by(200, number => "{number}").join(" ")
  var pool = Pool.new(each(7, 300, 1000), 100, 100)
  message = pool.create(text, headroom: 3)
  expect_peeks<20>(pool, message, text)
  expect_peeks<41>(pool, message, text)
  expect_peeks<130>(pool, message, text)
  expect_peeks<259>(pool, message, text)
  pool.release(message)
}

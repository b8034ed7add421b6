import ./tests/helpers {
  create_and_release, free, layout, must_create, must_hold, must_split_front, new_pool,
}

test "a payload is spread over as many blocks as it needs, after its headroom" {
  var pool = new_pool(blocks: 4)
  message = pool.create("meet at the old bridge", headroom: 3)
  expect layout(pool, message) == "meet |at the o|ld bridg|e"
  expect pool.to_list(message) == "meet at the old bridge".bytes
  expect message.size == 22 and message.link_count == 4
  expect free(pool) == (0, 12)
  pool.release(message)
  expect free(pool) == (4, 16)
}

test "an empty message takes nothing from the pool" {
  var pool = new_pool(blocks: 4)
  message = pool.create("", headroom: 7)
  expect pool.to_list(message).is_empty() and free(pool) == (4, 16)
  pool.release(message)
}

test "a payload that doesn't fit takes nothing from the pool" {
  var pool = new_pool(blocks: 4, links: 3)
  expect create_and_release(edit pool, "x".repeat(32), headroom: 1) fails :blocks
  expect create_and_release(edit pool, "x".repeat(25)) fails :links
  expect free(pool) == (4, 3) and pool.bytes_written() == 0
  expect create_and_release(edit pool, "x".repeat(24)) succeeds
}

test "blocks return to the pool when their last holder lets go" {
  var pool = new_pool(blocks: 4)
  first = pool.create("say again, over")
  second = must_hold(edit pool, first)
  expect pool.free_blocks() == 2 and pool.bytes_written() == 15
  pool.release(first)
  expect pool.free_blocks() == 2

  // If the blocks had been freed, this would overwrite them.
  expect create_and_release(edit pool, "x".repeat(16)) succeeds
  expect layout(pool, second) == "say agai|n, over"
  pool.release(second)
  expect free(pool) == (4, 16)
}

fn Pool.hold_and_release(edit self, message: Message) { @release(@hold(message)) }

test "a hold that's one link short holds nothing" {
  var pool = new_pool(blocks: 4, links: 3)
  message = pool.create("say again, over")
  expect pool.hold_and_release(message) fails :links
  expect pool.free_links() == 1
  pool.release(message)
  expect pool.free_blocks() == 4
}

test "a message can be split anywhere, and joining the halves undoes it" {
  count = each(0..=15)
  var pool = new_pool(blocks: 4), message = pool.create("say again, over")
  var front = must_split_front(edit pool, edit message, count)
  expect pool.to_list(front) == "say again, over".bytes[..count]
  expect pool.to_list(message) == "say again, over".bytes[count..]
  pool.join(edit front, message)
  expect layout(pool, front) == "say agai|n, over"
  expect free(pool) == (2, 14) and pool.bytes_written() == 15
  pool.release(front)
  expect free(pool) == (4, 16)
}

test "a message that was split and joined again can be dropped from the back, across the join" {
  text = "meet at the old bridge"
  var pool = new_pool(blocks: 4), message = pool.create(text)
  var front = must_split_front(edit pool, edit message, each(0..=text.size))
  pool.join(edit front, message)
  for size in reverse 0..text.size {
    pool.drop_back(edit front, 1)
    expect pool.to_list(front) == text.bytes[..size] and pool.free_blocks() == 4 - size.ceil_div(8)
  }

  pool.release(front)
}

test "the halves of a split share only the block that was cut" {
  var pool = new_pool(blocks: 4), message = pool.create("meet at the old bridge")
  front = must_split_front(edit pool, edit message, 11)
  pool.release(front)
  expect pool.free_blocks() == 2 and layout(pool, message) == " old |bridge"
  pool.release(message)
}

fn Pool.discard_by_split(edit self, edit message: Message, count: Size) {
  @release(@split_front(edit message, count))
}

test "with no free links, a message can be split only between two links" {
  var pool = new_pool(blocks: 4, links: 2), message = pool.create("say again, over")
  expect pool.discard_by_split(edit message, 3) fails :links
  expect layout(pool, message) == "say agai|n, over"
  expect pool.discard_by_split(edit message, 8) succeeds
  expect layout(pool, message) == "n, over"
  pool.release(message)
}

test "links that kept their blocks give them up to a hold, and can then have them back" {
  var pool = new_pool(blocks: 4, links: 4)
  for _ in 0..3 {
    expect create_and_release(edit pool, "x".repeat(32)) succeeds
    var message = must_create(edit pool, "hi ")
    for _ in 0..2 { pool.join(edit message, must_hold(edit pool, message)) }

    expect layout(pool, message) == "hi |hi |hi |hi "
    expect free(pool) == (3, 0)
    pool.release(message)
  }
}

test "a message can be joined to a hold of itself" {
  var pool = new_pool(blocks: 4), message = pool.create("mayday ")
  for _ in 0..2 { pool.join(edit message, must_hold(edit pool, message)) }

  expect layout(pool, message) == "mayday |mayday |mayday |mayday " and pool.free_blocks() == 3
  pool.release(message)
  expect pool.free_blocks() == 4
}

test "headers go into the headroom until it's used up, and then into a fresh link" {
  var pool = new_pool(blocks: 4), message = pool.create("over", headroom: 4)
  expect pool.prepend(edit message, "ccc") succeeds
  expect layout(pool, message) == "cccover" and pool.headroom(message) == 1
  expect pool.prepend(edit message, "bb") succeeds
  expect pool.prepend(edit message, "aaaaaa") succeeds
  expect layout(pool, message) == "aaaaaabb|cccover" and pool.free_blocks() == 2
  pool.release(message)
}

test "a header may be larger than a block" {
  var pool = new_pool(blocks: 4), message = pool.create("over")
  expect pool.prepend(edit message, "0123456789") succeeds
  expect layout(pool, message) == "01|23456789|over" and pool.headroom(message) == 6
  pool.release(message)
}

test "shared headroom isn't used until the other holders have let go" {
  var pool = new_pool(blocks: 4), kept = pool.create("over", headroom: 4)
  var sent = must_hold(edit pool, kept)
  expect pool.prepend(edit sent, "1:") succeeds
  expect layout(pool, sent) == "1:|over" and layout(pool, kept) == "over"
  pool.release(sent)
  expect pool.prepend(edit kept, "2:") succeeds
  expect layout(pool, kept) == "2:over"
  pool.release(kept)
}

test "replacing a header doesn't overwrite it for another holder" {
  var pool = new_pool(blocks: 4), kept = pool.create("1:over")
  var relayed = must_hold(edit pool, kept)
  pool.drop_front(edit relayed, 2)
  expect pool.prepend(edit relayed, "2:") succeeds
  expect layout(pool, kept) == "1:over" and layout(pool, relayed) == "2:|over"
  pool.release(kept)
  pool.release(relayed)
}

test "a header that needs more than the pool has leaves the message as it was" {
  var pool = new_pool(blocks: 4), message = pool.create("meet at the old bridge", headroom: 2)
  expect pool.prepend(edit message, "123456789") fails :blocks
  expect layout(pool, message) == "meet a|t the ol|d bridge" and pool.free_blocks() == 1
  pool.release(message)
}

test "dropping bytes from the front frees each block as it's passed" {
  count = each(0..=16)
  var pool = new_pool(blocks: 4), message = pool.create("say again, over!")
  pool.drop_front(edit message, count)
  expect pool.to_list(message) == "say again, over!".bytes[count..]
  expect pool.free_blocks() == 2 + count / 8
  pool.release(message)
}

test "peek reads across links, and finds nothing outside the message" {
  var pool = new_pool(blocks: 4)
  message = pool.create("say again, over")
  expect pool.peek<4>(message, 6) == ['a', 'i', 'n', ',']
  expect pool.peek<4>(message, 11) == ['o', 'v', 'e', 'r']
  expect [-1, 12, Int.max_value()].all(at => pool.peek<4>(message, at) is none)
  expect pool.peek<16>(message) is none
  pool.release(message)
}

fn Pool.expect_peeks<n>(self, message: Message, text: Str) {
  for at in -1..=text.size + 1 {
    expect @peek<n>(message, at).map(bytes => bytes.list())
      == text.bytes.slice(at, at + n).map(bytes => bytes.list())
  }
}

test "a peek of any size finds its bytes in the first link, the last, or neither" {
  text = each("", "over", "meet at the old bridge at ten tonight, over")
  var pool = Pool.new(16, 4, 4)
  message = pool.create(text, headroom: 3)
  pool.expect_peeks<0>(message, text)
  pool.expect_peeks<3>(message, text)
  pool.expect_peeks<5>(message, text)
  pool.expect_peeks<6>(message, text)
  pool.expect_peeks<11>(message, text)
  pool.release(message)
}

test "a large peek finds its bytes too, whatever is left over after its whole words" {
  text = List.filled_by(200, number => "{number}").join(" ")
  var pool = Pool.new(each(7, 300, 1000), 100, 100)
  message = pool.create(text, headroom: 3)
  pool.expect_peeks<20>(message, text)
  pool.expect_peeks<41>(message, text)
  pool.expect_peeks<130>(message, text)
  pool.expect_peeks<259>(message, text)
  pool.release(message)
}

test "trailers go into the tailroom until it's used up, and then into a fresh link" {
  var pool = new_pool(blocks: 4), message = pool.create("over")
  expect pool.append(edit message, "aaa") succeeds
  expect pool.tailroom(message) == 1
  expect pool.append(edit message, "bb") succeeds
  expect layout(pool, message) == "overaaa|bb"
  expect pool.append(edit message, "x".repeat(17)) fails :blocks
  expect layout(pool, message) == "overaaa|bb" and pool.free_blocks() == 2
  pool.release(message)
}

test "the halves of a split can't write over each other" {
  var pool = new_pool(blocks: 4), back = pool.create("leftover")
  var front = must_split_front(edit pool, edit back, 4)
  expect pool.append(edit front, "!") succeeds
  expect pool.prepend(edit back, "?") succeeds
  expect layout(pool, front) == "left|!" and layout(pool, back) == "?|over"
  pool.release(front)
  pool.release(back)
}

test "dropping bytes from the back frees each block as it's passed" {
  count = each(0..=16)
  var pool = new_pool(blocks: 4), message = pool.create("say again, over!")
  pool.drop_back(edit message, count)
  expect pool.to_list(message) == "say again, over!".bytes[..16 - count]
  expect pool.free_blocks() == 2 + count / 8
  pool.release(message)
}

test "dropped bytes become room again, except while their block is shared" {
  var pool = new_pool(), message = pool.create("abcdefgh")
  pool.drop_front(edit message, 3)
  pool.drop_back(edit message, 2)
  expect pool.headroom(message) == 3 and pool.tailroom(message) == 2
  held = must_hold(edit pool, message)
  expect pool.headroom(message) == 0 and pool.tailroom(message) == 0
  pool.release(held)
  expect pool.headroom(message) == 3 and pool.tailroom(message) == 2
  expect pool.prepend(edit message, "123") succeeds
  expect pool.append(edit message, "45") succeeds
  expect layout(pool, message) == "123def45"
  expect free(pool) == (7, 15) and pool.bytes_written() == 13
  pool.release(message)
}

test "a header goes at the end of an empty message's fresh block, and a trailer at its start" {
  var pool = new_pool(), front = pool.empty(), back = pool.empty()
  expect pool.prepend(edit front, "ab") succeeds
  expect pool.headroom(front) == 6 and pool.tailroom(front) == 0
  expect pool.append(edit back, "cd") succeeds
  expect pool.headroom(back) == 0 and pool.tailroom(back) == 6
  pool.join(edit front, back)
  expect layout(pool, front) == "ab|cd" and free(pool) == (6, 14)
  expect pool.headroom(front) == 6 and pool.tailroom(front) == 6
  pool.release(front)
}

test "a trailer may be larger than a block, and then none of it goes into the tailroom" {
  var pool = new_pool(), message = pool.create("over")
  expect pool.append(edit message, "0123456789") succeeds
  expect layout(pool, message) == "over|01234567|89" and pool.tailroom(message) == 6
  expect free(pool) == (5, 13) and pool.bytes_written() == 14
  pool.release(message)
}

test "a message may fill a pool of megabytes, in more links than 16 bits could count" {
  var pool = Pool.new(32, 1 << 17, (1 << 18) + 1)
  payload = List.filled_by(4 << 20, at => u8(at % 251))
  var message = pool.create(payload)
  var held = must_hold(edit pool, message)
  front = must_split_front(edit pool, edit message, (2 << 20) + 5)
  expect free(pool) == (0, 0)
  expect pool.prepend(edit held, "x") fails :blocks

  pool.release(held)
  pool.join(edit message, front)
  expect pool.to_list(message) == payload[(2 << 20) + 5..] + payload[..(2 << 20) + 5]
  pool.release(message)
  expect pool.free_blocks() == 1 << 17
}

test "a message may have more than 4 GiB, in many views of one block" {
  mebibyte = 1 << 20
  var pool = Pool.new(mebibyte, 1, 8193)
  var message = pool.create(List.filled_by(mebibyte, at => u8(at % 251)))
  for _ in 0..13 { pool.join(edit message, must_hold(edit pool, message)) }

  expect message.size == 8 << 30 and pool.peek<2>(message, (5 << 30) + 250) == [250, 0]
  var front = must_split_front(edit pool, edit message, (5 << 30) + 7)
  expect message.size == (3 << 30) - 7 and pool.peek<2>(message) == [7, 8]
  pool.drop_front(edit front, (5 << 30) + 4)
  expect pool.to_list(front) == [4, 5, 6]
  pool.join(edit front, message)
  pool.drop_back(edit front, front.size - 5)
  expect pool.to_list(front) == [4, 5, 6, 7, 8] and pool.free_links() == 8192
  pool.release(front)
}

// Each call's walk passes more links than 16 bits could count, or stops megabytes into one link.
test "megabytes can be read, dropped, split and joined, in tiny blocks or in one" {
  size = 3 << 20
  count = size - 1001
  block_size = each(32, 2 * size)
  payload = List.filled_by(size, at => u8(at % 251))
  var pool = Pool.new(block_size, 2 * size / block_size, 1 << 18)
  var message = pool.create(payload)
  expect pool.peek<2>(message, count) == [payload[count], payload[count + 1]]

  pool.drop_back(edit message, count)
  expect pool.to_list(message) == payload[..size - count]
  expect pool.append(edit message, payload[size - count..]) succeeds
  pool.drop_front(edit message, count)
  expect pool.to_list(message) == payload[count..]
  expect pool.prepend(edit message, payload[..count]) succeeds

  var front = must_split_front(edit pool, edit message, count - 1)
  pool.join(edit front, message)
  var copied = List.filled(count, u8(0))
  pool.copy_to(front, size - count, edit copied)
  expect copied == payload[size - count..] and pool.to_list(front) == payload
  pool.release(front)
  expect pool.free_blocks() == 2 * size / block_size and pool.free_links() == 1 << 18
}

fn Pool.blank_and_release(edit self, size: Size, headroom: Size = 0) {
  @release(@blank(size, headroom))
}

test "a blank is all zeros, whatever its blocks held before" {
  var pool = new_pool(blocks: 2, links: 2)
  create_and_release(edit pool, "S".repeat(16))
  expect pool.blank_and_release(15, headroom: 2) fails :blocks
  message = pool.blank(12, headroom: 2)
  expect pool.views(message).map(view => copy view) == List.filled(2, List.filled(6, u8(0)))
  expect pool.headroom(message) == 2 and pool.bytes_written() == 16
  pool.release(message)
}

test "a blank that doesn't fit takes nothing from the pool, however large it is" {
  var pool = new_pool(blocks: 4, links: 3)
  expect pool.blank_and_release(1 << 56, headroom: 7) fails :blocks
  expect pool.blank_and_release(25) fails :links
  expect free(pool) == (4, 3)
}

// No public call shows what a free block holds, so the tests of secrets look at the pool's memory.
// This is all of it but its zeros.
pub fn remains(pool: Pool) -> Text { pool.blocks.bytes.filter(byte => byte != 0).utf8_lossy() }

// Adding headers and trailers at a message's ends, and dropping bytes from them.

import ./helpers { free, layout, must_hold, must_split_front, new_pool }

test "headers go into the headroom until it's used up, and then into a fresh link" {
  var pool = new_pool(blocks: 4), message = pool.create("over", headroom: 4)
  expect pool.prepend(edit message, "ccc") succeeds
  expect layout(pool, message) == "cccover" and pool.headroom(message) == 1
  expect pool.prepend(edit message, "bb") succeeds
  expect pool.prepend(edit message, "aaaaaa") succeeds
  expect layout(pool, message) == "aaaaaabb|cccover" and pool.free_blocks() == 2
  pool.release(message)
}

test "a header may be larger than a block" {
  var pool = new_pool(blocks: 4), message = pool.create("over")
  expect pool.prepend(edit message, "0123456789") succeeds
  expect layout(pool, message) == "01|23456789|over" and pool.headroom(message) == 6
  pool.release(message)
}

test "shared headroom isn't used until the other holders have let go" {
  var pool = new_pool(blocks: 4), kept = pool.create("over", headroom: 4)
  var sent = must_hold(edit pool, kept)
  expect pool.prepend(edit sent, "1:") succeeds
  expect layout(pool, sent) == "1:|over" and layout(pool, kept) == "over"
  pool.release(sent)
  expect pool.prepend(edit kept, "2:") succeeds
  expect layout(pool, kept) == "2:over"
  pool.release(kept)
}

test "replacing a header doesn't overwrite it for another holder" {
  var pool = new_pool(blocks: 4), kept = pool.create("1:over")
  var relayed = must_hold(edit pool, kept)
  pool.drop_front(edit relayed, 2)
  expect pool.prepend(edit relayed, "2:") succeeds
  expect layout(pool, kept) == "1:over" and layout(pool, relayed) == "2:|over"
  pool.release(kept)
  pool.release(relayed)
}

test "a header that needs more than the pool has leaves the message as it was" {
  var pool = new_pool(blocks: 4), message = pool.create("meet at the old bridge", headroom: 2)
  expect pool.prepend(edit message, "123456789") fails :blocks
  expect layout(pool, message) == "meet a|t the ol|d bridge" and pool.free_blocks() == 1
  pool.release(message)
}

test "trailers go into the tailroom until it's used up, and then into a fresh link" {
  var pool = new_pool(blocks: 4), message = pool.create("over")
  expect pool.append(edit message, "aaa") succeeds
  expect pool.tailroom(message) == 1
  expect pool.append(edit message, "bb") succeeds
  expect layout(pool, message) == "overaaa|bb"
  expect pool.append(edit message, "x".repeat(17)) fails :blocks
  expect layout(pool, message) == "overaaa|bb" and pool.free_blocks() == 2
  pool.release(message)
}

test "a trailer may be larger than a block, and then none of it goes into the tailroom" {
  var pool = new_pool(), message = pool.create("over")
  expect pool.append(edit message, "0123456789") succeeds
  expect layout(pool, message) == "over|01234567|89" and pool.tailroom(message) == 6
  expect free(pool) == (5, 13) and pool.bytes_written() == 14
  pool.release(message)
}

test "a header goes at the end of an empty message's fresh block, and a trailer at its start" {
  var pool = new_pool(), front = pool.empty(), back = pool.empty()
  expect pool.prepend(edit front, "ab") succeeds
  expect pool.headroom(front) == 6 and pool.tailroom(front) == 0
  expect pool.append(edit back, "cd") succeeds
  expect pool.headroom(back) == 0 and pool.tailroom(back) == 6
  pool.join(edit front, back)
  expect layout(pool, front) == "ab|cd" and free(pool) == (6, 14)
  expect pool.headroom(front) == 6 and pool.tailroom(front) == 6
  pool.release(front)
}

test "the halves of a split can't write over each other" {
  var pool = new_pool(blocks: 4), back = pool.create("leftover")
  var front = must_split_front(edit pool, edit back, 4)
  expect pool.append(edit front, "!") succeeds
  expect pool.prepend(edit back, "?") succeeds
  expect layout(pool, front) == "left|!" and layout(pool, back) == "?|over"
  pool.release(front)
  pool.release(back)
}

test "dropping bytes from the front frees each block as it's passed" {
  count = each(0..=16)
  var pool = new_pool(blocks: 4), message = pool.create("say again, over!")
  pool.drop_front(edit message, count)
  expect pool.to_list(message) == "say again, over!".bytes[count..]
  expect pool.free_blocks() == 2 + count / 8
  pool.release(message)
}

test "dropping bytes from the back frees each block as it's passed" {
  count = each(0..=16)
  var pool = new_pool(blocks: 4), message = pool.create("say again, over!")
  pool.drop_back(edit message, count)
  expect pool.to_list(message) == "say again, over!".bytes[..16 - count]
  expect pool.free_blocks() == 2 + count / 8
  pool.release(message)
}

test "dropped bytes become room again, except while their block is shared" {
  var pool = new_pool(), message = pool.create("abcdefgh")
  pool.drop_front(edit message, 3)
  pool.drop_back(edit message, 2)
  expect pool.headroom(message) == 3 and pool.tailroom(message) == 2
  held = must_hold(edit pool, message)
  expect pool.headroom(message) == 0 and pool.tailroom(message) == 0
  pool.release(held)
  expect pool.headroom(message) == 3 and pool.tailroom(message) == 2
  expect pool.prepend(edit message, "123") succeeds
  expect pool.append(edit message, "45") succeeds
  expect layout(pool, message) == "123def45"
  expect free(pool) == (7, 15) and pool.bytes_written() == 13
  pool.release(message)
}

// Each mistake that README.md says is a panic has to be refused by a `require`, before the call can
// harm the pool. Each test also makes the nearest call that's allowed.

import radiobuf { Message, Pool }
import runtime
import sim
import tasks
import ./helpers { must_blank, must_create, must_hold, must_split_front, new_pool, no_room }

// Returns the kind of panic that stopped a call, or none if it returned.
fn panic_of(call: concurrent fn()) -> Text? {
  sim.allow_panics(1)
  tasks.isolated(() => call()) catch _ { return runtime.last_stop()?.kind }
  none
}

// The texts take no link, one link, and several.
const texts = ["", "over", "meet at the old bridge"]

type CountedCall = drop_front | drop_back | split_front | copy_first | copy_none_at

fn call_with_count(call: CountedCall, text: Str, count: Int) {
  var pool = new_pool(), message = must_create(edit pool, text)
  var target = List.filled(if call == :copy_first { count } else { 0 }, u8(0))
  match call {
    :drop_front => pool.drop_front(edit message, count)
    :drop_back => pool.drop_back(edit message, count)
    :split_front => pool.release(must_split_front(edit pool, edit message, count))
    :copy_first => pool.copy_to(message, 0, edit target)
    :copy_none_at => pool.copy_to(message, count, edit target)
  }

  pool.release(message)
}

test "a count beyond a message's size panics" {
  (call, text) = (each(CountedCall.all), each(texts))
  expect panic_of(() => call_with_count(call, text, text.size)) is none
  expect panic_of(() => call_with_count(call, text, text.size + 1)) == "Requires"
}

test "a negative count panics" {
  call = each(CountedCall.drop_front, :drop_back, :split_front, :copy_none_at)
  expect panic_of(() => call_with_count(call, "over", -1)) == "Where"
}

type Change = overwrite | edit_bytes

fn cross_out(edit slice: [u8]) { slice.fill('x') }

// The message is held in a dry pool, so a range that's allowed may fail, but mustn't panic.
fn change_range(change: Change, at: Int, size: Int) {
  var pool = new_pool(blocks: 2, links: 4)
  message = must_create(edit pool, "ABCDEFGHIJ", headroom: 2)
  var held = must_hold(edit pool, message)
  match change {
    :overwrite => pool.overwrite(edit held, at, "x".repeat(size)) catch _ {}
    :edit_bytes => pool.edit_bytes(edit held, at, size, cross_out) catch _ {}
  }

  pool.release(held)
  pool.release(message)
}

test "changing a range that isn't all inside the message panics" {
  change = each(Change.all)
  for (at, size) in [(8, 2), (10, 0), (0, 10)] {
    expect panic_of(() => change_range(change, at, size)) is none
    expect panic_of(() => change_range(change, at + 1, size)) == "Requires"
    expect panic_of(() => change_range(change, at, size + 1)) == "Requires"
    expect panic_of(() => change_range(change, -1, size)) == "Where"
  }
}

test "editing a negative count of bytes panics" {
  expect panic_of(() => change_range(:edit_bytes, 4, -1)) == "Where"
}

type Call =
  | release
  | wipe
  | declare_secret
  | hold
  | prepend
  | append
  | drop_front
  | drop_back
  | split_front
  | join_as_front
  | join_as_back
  | overwrite
  | edit_bytes
  | views
  | peek
  | copy_to
  | to_list
  | headroom
  | tailroom

// Makes a call that would do no harm to a message of the pool's own, and returns what's left of it.
fn call_with_message(call: Call, edit pool: Pool, take message: Message) -> Message? {
  var nothing = List<u8>()
  match call {
    :release => {
      pool.release(message)
      return none
    }
    :wipe => {
      pool.wipe(message)
      return none
    }
    :declare_secret => pool.declare_secret(message)
    :hold => pool.release(must_hold(edit pool, message))
    :prepend => pool.prepend(edit message, "") catch _ { no_room() }
    :append => pool.append(edit message, "") catch _ { no_room() }
    :drop_front => pool.drop_front(edit message, 0)
    :drop_back => pool.drop_back(edit message, 0)
    :split_front => pool.release(must_split_front(edit pool, edit message, 0))
    :join_as_front => pool.join(edit message, pool.empty())
    :join_as_back => {
      var front = pool.empty()
      pool.join(edit front, message)
      pool.release(front)
      return none
    }
    :overwrite => pool.overwrite(edit message, 0, "") catch _ { no_room() }
    :edit_bytes => pool.edit_bytes(edit message, 0, 0, cross_out) catch _ { no_room() }
    :views => _ = pool.views(message)
    :peek => _ = pool.peek<1>(message)
    :copy_to => pool.copy_to(message, 0, edit nothing)
    :to_list => _ = pool.to_list(message)
    :headroom => _ = pool.headroom(message)
    :tailroom => _ = pool.tailroom(message)
  }

  message
}

// The two pools have the same message in the same links, so only their ids tell them apart.
fn call_on_either_pool(call: Call, text: Str, is_own_pool: Bool) {
  var pool = new_pool(), other = new_pool()
  message = must_create(edit pool, text)
  twin = must_create(edit other, text)
  left = if is_own_pool {
    call_with_message(call, edit pool, message)
  } else {
    call_with_message(call, edit other, message)
  }

  if take left is some(rest) { pool.release(rest) }
  other.release(twin)
}

test "every call that's given another pool's message panics" {
  (call, text) = (each(Call.all), each(texts))
  expect panic_of(() => call_on_either_pool(call, text, is_own_pool: true)) is none
  expect panic_of(() => call_on_either_pool(call, text, is_own_pool: false)) == "Requires"
}

test "owns tells a pool's messages from another's, without a panic" {
  var pool = new_pool()
  message = must_create(edit pool, each(texts))
  expect pool.owns(message) and not new_pool().owns(message)
  pool.release(message)
}

// In a test with parameters, as a caller's may be, Stet generates the answers of `Random` too.
test "each of several pools owns only its own messages, in a generated test" (count: u8) {
  var pools = List<Pool>()
  for _ in 0..count % 8 { pools.push(new_pool()) }
  for maker in 0..pools.size {
    message = pools[maker].empty()
    for asked in 0..pools.size { expect pools[asked].owns(message) == (asked == maker) }
    pools[maker].release(message)
  }
}

fn create_with_headroom(text: Str, headroom: Size) {
  var pool = new_pool()
  pool.release(must_create(edit pool, text, headroom))
}

test "headroom of a whole block panics" {
  text = each(texts)
  expect panic_of(() => create_with_headroom(text, 7)) is none
  expect panic_of(() => create_with_headroom(text, 8)) == "Requires"
}

fn make_blank(size: Int, headroom: Int) {
  var pool = new_pool()
  pool.release(must_blank(edit pool, size, headroom))
}

test "a blank panics for a whole block of headroom, or a negative size" {
  size = each(0, 4, 22)
  expect panic_of(() => make_blank(size, 7)) is none
  expect panic_of(() => make_blank(size, 8)) == "Requires"
  expect panic_of(() => make_blank(-1, 0)) == "Where"
}

fn create_pool(sizes: [Int; 3]) { _ = Pool.new(sizes[0], sizes[1], sizes[2]) }

test "a pool with a size or a count outside its limits panics" {
  var sizes = [1, 1, 1]
  expect panic_of(() => create_pool(sizes)) is none
  sizes[each(0..3)] = each(0, 1 << 32)
  expect panic_of(() => create_pool(sizes)) == "Where"
}

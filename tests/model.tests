// Compares the package, as its users see it, with a plain version that has no links and no counts.
//
// There a message is a list of bytes, each of which remembers where it was put. A block is in use
// if any message has a byte in it, and a link is a run of bytes that lie side by side.

import radiobuf { Exhausted, Message, Pool }
import random

data Byte { value: u8, block: Int, offset: Int }

// A block's number is never reused, so nothing here can be overwritten.
type Model {
  block_size: Int,
  block_count: Int,
  link_count: Int,
  // Each payload, header and trailer is smaller than this.
  write_limit: Int,
  messages: List<List<Byte>>,
  next_block: Int = 0,
  bytes_written: Int = 0,
  // Each block that a message lay in as it was declared secret or wiped, and each that a piece
  // moved to from one of these.
  secret_blocks: Set<Int> = Set(),
  // The slices that the latest step handed to the caller's code.
  handed: List<List<u8>> = [],
}

fn starts_run(bytes: [Byte], at: Int) -> Bool {
  at == 0 or bytes[at].block != bytes[at - 1].block or bytes[at].offset != bytes[at - 1].offset + 1
}

// Returns the first byte of each run.
fn run_starts(bytes: [Byte]) -> List<Byte> {
  var starts = List<Byte>()
  for at, byte in bytes {
    if starts_run(bytes, at) { starts.push(byte) }
  }

  starts
}

// Returns the block of every link.
fn Model.viewed_blocks(self) -> List<Int> {
  @messages.flat_map(bytes => run_starts(bytes).map(byte => byte.block))
}

fn Model.free_blocks(self) -> Int { @block_count - Set.of(@viewed_blocks()).size }
fn Model.free_links(self) -> Int { @link_count - @viewed_blocks().size }
fn Model.is_shared(self, block: Int) -> Bool { @viewed_blocks().count(each => each == block) > 1 }

fn Model.blocks_wiped(self) -> Int { @secret_blocks.difference(Set.of(@viewed_blocks())).size }

fn Model.headroom(self, bytes: [Byte]) -> Int {
  if bytes.first() is some(byte) and not @is_shared(byte.block) { byte.offset } else { 0 }
}

fn Model.tailroom(self, bytes: [Byte]) -> Int {
  last = bytes.last() else return 0
  if @is_shared(last.block) { 0 } else { @block_size - last.offset - 1 }
}

fn Model.place(edit self, values: [u8], block: Int, offset: Int) -> List<Byte> {
  @bytes_written += values.size
  List.filled_by(values.size, at => Byte {
    value: values[at],
    block: block + (offset + at) / @block_size,
    offset: (offset + at) % @block_size,
  })
}

fn Model.place_in_fresh_blocks(edit self, values: [u8], offset: Int) -> List<Byte> {
  block = @next_block
  @next_block += values.size
  @place(values, block, offset)
}

fn Model.declare_secret(edit self, which: Int) {
  @secret_blocks.extend(run_starts(@messages[which]).map(byte => byte.block))
}

// Returns where each piece of a range starts and ends.
fn Model.pieces(self, which: Int, at: Int, size: Int) -> List<(Int, Int)> {
  var pieces = List<(Int, Int)>()
  for position in at..at + size {
    if position == at or starts_run(@messages[which], position) {
      pieces.push((position, position))
    }

    pieces[pieces.size - 1].1 += 1
  }

  pieces
}

fn Model.move_to_fresh_block(edit self, which: Int, start: Int, end: Int) {
  if @secret_blocks.has(@messages[which][start].block) { @secret_blocks.add(@next_block) }
  for position in start..end { @messages[which][position].block = @next_block }
  @next_block += 1
}

// Moves each piece that's still shared when its turn comes, and returns how many bytes moved.
fn Model.move_shared(edit self, which: Int, at: Int, size: Int) -> Int {
  var moved = 0
  for (start, end) in @pieces(which, at, size) {
    if @is_shared(@messages[which][start].block) {
      @move_to_fresh_block(which, start, end)
      moved += end - start
    }
  }

  moved
}

// Each step adds the messages that it makes to the end of the list. Its numbers may be too large,
// and are taken modulo what there is.
type Step =
  | create(size: Amount, headroom: Amount)
  | blank(size: Amount, headroom: Amount)
  | release(which: Amount)
  | declare_secret(which: Amount)
  | wipe(which: Amount)
  | hold(which: Amount)
  | prepend(which: Amount, size: Amount)
  | append(which: Amount, size: Amount)
  | drop_front(which: Amount, count: Amount)
  | drop_back(which: Amount, count: Amount)
  | split_front(which: Amount, count: Amount)
  | join(which: Amount, back: Amount)
  | overwrite(which: Amount, at: Amount, size: Amount)
  | edit_bytes(which: Amount, at: Amount, size: Amount)

type Amount = Int where 0 <= it < 1 << 32
type Few = Int where 1 <= it <= 24

// Takes a step as though the pool had no limits. `fresh` has the bytes for it to put in.
fn Model.apply(edit self, step: Step, fresh: [u8]) {
  match step {
    :create(size, headroom) => {
      bytes = @place_in_fresh_blocks(fresh[..size], headroom)
      @messages.push(bytes)
    }
    :blank(size, headroom) => {
      bytes = @place_in_fresh_blocks(List.filled(size, u8(0)), headroom)
      @bytes_written -= size
      @messages.push(bytes)
    }
    :release(which) => @messages.remove(which)
    :declare_secret(which) => @declare_secret(which)
    :wipe(which) => {
      @declare_secret(which)
      @messages.remove(which)
    }
    :hold(which) => @messages.push(copy @messages[which])
    :prepend(which, size) => {
      first = copy @messages[which].first()
      header = if first is some(byte) and size <= byte.offset and not @is_shared(byte.block) {
        @place(fresh[..size], byte.block, byte.offset - size)
      } else {
        @place_in_fresh_blocks(fresh[..size], (-size).floor_mod(@block_size))
      }

      @messages[which] = header + @messages[which]
    }
    :append(which, size) => {
      last = copy @messages[which].last()
      trailer = if last is some(byte)
          and byte.offset + size < @block_size
          and not @is_shared(byte.block) {
        @place(fresh[..size], byte.block, byte.offset + 1)
      } else {
        @place_in_fresh_blocks(fresh[..size], 0)
      }

      @messages[which].append(trailer)
    }
    :drop_front(which, count) => @messages[which].remove_range(0, count)
    :drop_back(which, count) => @messages[which].truncate(@messages[which].size - count)
    :split_front(which, count) => {
      @messages.push(copy @messages[which][..count])
      @messages[which].remove_range(0, count)
    }
    :join(which, back) => {
      bytes = @messages.remove(back)
      @messages[which].append(bytes)
    }
    :overwrite(which, at, size) => {
      _ = @move_shared(which, at, size)
      @bytes_written += size
      for done in 0..size { @messages[which][at + done].value = fresh[done] }
    }
    :edit_bytes(which, at, size) => {
      for (start, end) in @pieces(which, at, size) {
        @handed.push(@messages[which][start..end].map(byte => byte.value))
      }

      moved = @move_shared(which, at, size)
      @bytes_written += moved
      for done in 0..size { @messages[which][at + done].value ^= fresh[done] }
    }
  }
}

fn Model.shortage(self) -> Exhausted? {
  if @free_blocks() < 0 { :blocks } else if @free_links() < 0 { :links } else { none }
}

// What the pool would be short of if every piece of a range that's shared now were to move.
fn Model.shortage_to_move(self, which: Int, at: Int, size: Int) -> Exhausted? {
  var after = copy self
  for (start, end) in @pieces(which, at, size) {
    if @is_shared(@messages[which][start].block) { after.move_to_fresh_block(which, start, end) }
  }

  // A block that its last viewer leaves comes free too late to count.
  if after.next_block - @next_block > @free_blocks() { :blocks } else { after.shortage() }
}

// A step is refused exactly if the pool couldn't hold what it would move, or what it would leave.
fn Model.attempt(edit self, step: Step, fresh: [u8]) -> Exhausted? {
  @handed.clear()
  if step is :overwrite(which, at, size) | :edit_bytes(which, at, size)
      and @shortage_to_move(which, at, size) is some(reason) {
    return reason
  }

  var after = copy self
  after.apply(step, fresh)
  if after.shortage() is some(reason) { return reason }
  self = after
  none
}

// Brings a step's numbers into range, or returns none if there are too few messages for it.
fn Model.in_range(self, step: Step) -> Step? {
  total = @messages.size
  if total == 0 and step is not :create(_, _) | :blank(_, _) { return none }
  match step {
    :create(size, headroom) => :create(size % @write_limit, headroom % @block_size)
    :blank(size, headroom) => :blank(size % @write_limit, headroom % @block_size)
    :release(which) => :release(which % total)
    :declare_secret(which) => :declare_secret(which % total)
    :wipe(which) => :wipe(which % total)
    :hold(which) => :hold(which % total)
    :prepend(which, size) => :prepend(which % total, size % @write_limit)
    :append(which, size) => :append(which % total, size % @write_limit)
    :drop_front(which, count) => :drop_front(which % total, @count_in(which % total, count))
    :drop_back(which, count) => :drop_back(which % total, @count_in(which % total, count))
    :split_front(which, count) => :split_front(which % total, @count_in(which % total, count))
    :join(which, back) => if total < 2 { none } else { :join(which % (total - 1), back % total) }
    :overwrite(which, at, size) => {
      (start, count) = @range_in(which % total, at, size)
      :overwrite(which % total, start, count)
    }
    :edit_bytes(which, at, size) => {
      (start, count) = @range_in(which % total, at, size)
      :edit_bytes(which % total, start, count)
    }
  }
}

fn Model.count_in(self, which: Int, count: Amount) -> Amount { count % (@messages[which].size + 1) }

fn Model.range_in(self, which: Int, at: Amount, size: Amount) -> (Amount, Amount) {
  count = @count_in(which, size % @write_limit)
  (at % (@messages[which].size - count + 1), count)
}

fn apply(
  edit pool: Pool,
  edit messages: List<Message>,
  step: Step,
  fresh: [u8],
  edit handed: List<List<u8>>,
) {
  match step {
    :create(size, headroom) => messages.push(pool.create(fresh[..size], headroom))
    :blank(size, headroom) => messages.push(pool.blank(size, headroom))
    :release(which) => pool.release(messages.remove(which))
    :declare_secret(which) => pool.declare_secret(messages[which])
    :wipe(which) => pool.wipe(messages.remove(which))
    :hold(which) => {
      held = pool.hold(messages[which])
      messages.push(held)
    }
    :prepend(which, size) => pool.prepend(edit messages[which], fresh[..size])
    :append(which, size) => pool.append(edit messages[which], fresh[..size])
    :drop_front(which, count) => pool.drop_front(edit messages[which], count)
    :drop_back(which, count) => pool.drop_back(edit messages[which], count)
    :split_front(which, count) => {
      front = pool.split_front(edit messages[which], count)
      messages.push(front)
    }
    :join(which, back) => {
      message = messages.remove(back)
      pool.join(edit messages[which], message)
    }
    :overwrite(which, at, size) => pool.overwrite(edit messages[which], at, fresh[..size])
    :edit_bytes(which, at, size) => {
      var done = 0
      pool.edit_bytes(edit messages[which], at, size, (edit slice) => {
        handed.push(copy slice)
        for edit byte in slice {
          byte ^= fresh[done]
          done += 1
        }
      })
    }
  }
}

fn attempt(
  edit pool: Pool,
  edit messages: List<Message>,
  step: Step,
  fresh: [u8],
  edit handed: List<List<u8>>,
) -> Exhausted? {
  apply(edit pool, edit messages, step, fresh, edit handed) catch reason { return reason }
  none
}

fn expect_agreement(pool: Pool, messages: [Message], model: Model) {
  expect pool.free_blocks() == model.free_blocks() and pool.free_links() == model.free_links()
  expect pool.bytes_written() == model.bytes_written and messages.size == model.messages.size
  expect pool.blocks_wiped() == model.blocks_wiped()
  for which, bytes in model.messages {
    values = bytes.map(byte => byte.value)
    expect pool.to_list(messages[which]) == values and messages[which].size == values.size
    expect messages[which].link_count == run_starts(bytes).size
    expect view_starts(pool, messages[which], bytes) == run_starts(bytes)
    expect pool.headroom(messages[which]) == model.headroom(bytes)
    expect pool.tailroom(messages[which]) == model.tailroom(bytes)

    at = values.size / 3
    var middle = List.filled(at, u8(0))
    pool.copy_to(messages[which], at, edit middle)
    expect middle == values[at..2 * at]
    for start in [0, 1, at, values.size - 3, values.size - 2, values.size - 1] {
      peeked = pool.peek<2>(messages[which], start)
      expect peeked.map(pair => pair.load_be16(0)) == values.be16(start)
    }

    for start in -1..=values.size {
      expect pool.peek<1>(messages[which], start).map(one => one[0]) == values.get(start)
      peeked = pool.peek<4>(messages[which], start)
      expect peeked.map(four => four.load_be32(0)) == values.be32(start)
    }
  }
}

// Returns those of the plain version's bytes at which one of the message's views begins.
fn view_starts(pool: Pool, message: Message, bytes: [Byte]) -> List<Byte> {
  var starts = List<Byte>(), at = 0
  for view in pool.views(message) {
    starts.push(bytes[at])
    at += view.size
  }

  starts
}

// Runs the steps on both versions, compares everything after each, and returns the refusals.
fn compare(
  block_size: Int,
  block_count: Int,
  link_count: Int,
  steps: [Step],
  write_limit: Int = 24,
) -> List<Exhausted> {
  var pool = Pool.new(block_size, block_count, link_count), messages = List<Message>()
  var model = Model { block_size, block_count, link_count, write_limit, messages: [] }
  var rng = random.new(1), refusals = List<Exhausted>()
  for drawn in steps {
    step = model.in_range(drawn) else continue
    fresh = rng.bytes(write_limit)
    var handed = List<List<u8>>()
    refusal = attempt(edit pool, edit messages, step, fresh, edit handed)
    expect refusal == model.attempt(step, fresh)
    expect handed == model.handed
    expect_agreement(pool, messages, model)
    if refusal is some(reason) { refusals.push(reason) }
  }

  for message in take messages { pool.release(message) }
  expect pool.free_blocks() == block_count and pool.free_links() == link_count
  expect pool.blocks_wiped() == model.secret_blocks.size
  refusals
}

test "any steps on any small pool agree with the plain version" (
  block_size: Few,
  block_count: Few,
  link_count: Few,
  steps: List<Step>,
) {
  _ = compare(block_size, block_count, link_count, steps)
}

// Random steps seldom leave a message as the only one that views a block, and twice over.
test "every change of a message that shares its blocks with itself agrees with the plain version" {
  (block_count, link_count, size) = (each(2..=6), each(4..=6), each(0..=10))
  at = each(0..=10 - size)
  for change in [Step.overwrite(0, at, size), Step.edit_bytes(0, at, size)] {
    _ = compare(block_size: 3, block_count, link_count, [
      :create(5, 1),
      :hold(0),
      :join(0, 1),
      change,
    ])
  }
}

fn random_step(edit rng: random.Rng) -> Step {
  which = rng.below(24)
  amount = rng.below(if rng.chance(0.7) { 5 } else { 24 })
  step_of(edit rng, which, payload_size: rng.below(24), amount)
}

fn step_of(edit rng: random.Rng, which: Amount, payload_size: Amount, amount: Amount) -> Step {
  match rng.below(15) {
    0 => :create(payload_size, amount)
    1 => :release(which)
    2 => :wipe(which)
    3 => :hold(which)
    4 => :prepend(which, amount)
    5 => :append(which, amount)
    6 => :drop_front(which, amount)
    7 => :drop_back(which, amount)
    8 => :split_front(which, amount)
    9 => :blank(payload_size, amount)
    10 => :overwrite(which, amount, payload_size)
    11 => :edit_bytes(which, amount, payload_size)
    12 => :declare_secret(which)
    else => :join(which, rng.below(24))
  }
}

// Generated lists are short, so this is what reuses each block and link many times.
test "a long run that often dries the pool agrees with the plain version" {
  var rng = random.new(each(0..4))
  steps = List.filled_by(3000, _ => random_step(edit rng))
  refusals = compare(block_size: each(1, 3, 8), block_count: 6, link_count: 8, steps)
  expect refusals.has(:blocks) and refusals.has(:links)
}

test "a long run agrees whether it's blocks or links that are plentiful" {
  var rng = random.new(each(0..2))
  steps = List.filled_by(2000, _ => random_step(edit rng))
  (block_count, link_count) = each((3, 20), (20, 5), (30, 30))
  _ = compare(block_size: each(5, 23), block_count, link_count, steps)
}

// Returns an amount that's small, or about a whole number of blocks, or anything up to three.
fn amount_near_blocks(edit rng: random.Rng, block_size: Int) -> Amount {
  match rng.below(3) {
    0 => rng.below(9)
    1 => rng.between(1, 2) * block_size + rng.between(-2, 2)
    else => rng.below(3 * block_size)
  }
}

test "large blocks and writes, past what 8 and 16 bits can count, agree with the plain version" {
  (block_size, step_count) = each((255, 600), (256, 600), (1500, 300), (65_537, 40))
  var rng = random.new(block_size)
  steps = List.filled_by(step_count, _ => {
    payload_size = amount_near_blocks(edit rng, block_size)
    amount = amount_near_blocks(edit rng, block_size)
    step_of(edit rng, which: rng.below(24), payload_size, amount)
  })

  _ = compare(block_size, block_count: 8, link_count: 12, steps, write_limit: 3 * block_size)
}

// The writes are small, and near the ends of blocks, so these pools take almost no real memory. In
// the first, a block has its 2^32nd byte in the middle of such writes. Zeroing would touch all of a
// block, so blocks of gigabytes are never made secret.
test "a pool of more than 4 GiB agrees with the plain version" {
  (block_size, block_count) = each(((1 << 30) + 2, 5), ((1 << 32) - 1, 2), (1 << 16, 65_538))
  var rng = random.new(block_count)
  steps = List.filled_by(1500, _ => match random_step(edit rng) {
    :create(size, gap) if rng.chance(0.5) => Step.create(size, block_size - 1 - gap)
    :blank(size, gap) if rng.chance(0.5) => Step.blank(size, block_size - 1 - gap)
    :wipe(which) | :declare_secret(which) if block_size > 1 << 16 => Step.release(which)
    step => step
  })

  _ = compare(block_size, block_count, link_count: 12, steps)
}

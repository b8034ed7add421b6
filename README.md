# radiobuf
A fixed pool of reference-counted, chainable buffers for a protocol stack, written in Stet. A payload is copied in once. After that, each layer can add a header, split the message, join it or hold it for retransmission, and only views and counts change. Its bytes can be changed where they lie, which copies only those that are shared.

## Using it
Add the package to your program with `stet add PATH/TO/radiobuf mesh/radiobuf`. In package.stet, put the indented line `may use Random` below its entry, since each pool draws a random id to tell its messages from another's.

```stet
import mesh/radiobuf { Message, Pool }

// Sends a hold of the message under a header of its own. The message stays as it is.
fn transmit(edit pool: Pool, message: Message, attempt: Int) {
  var frame = pool.hold(message)
  pool.prepend(edit frame, "try {attempt}: ") catch reason {
    pool.release(frame)
    fail reason
  }

  // A driver would hand these slices to its transmitter.
  Console.print(pool.views(frame).map(view => view.utf8_lossy()).join("|"))
  pool.release(frame)
}

fn main() {
  var pool = Pool.new(block_size: 256, block_count: 1024, link_count: 4096)
  var message = pool.create("meet at the bridge", headroom: 16)
  {
    pool.prepend(edit message, "[ch 7] ")  // This fits in the headroom.
    for attempt in 1..=2 { transmit(edit pool, message, attempt) }
  } catch reason {
    Log.line("not sent: {reason}")
  }

  pool.release(message)
}
```
```text
try 1: |[ch 7] meet at the bridge
try 2: |[ch 7] meet at the bridge
```

A `Message` is a chain of *links*, each of which views part of a *block*. It can't be copied or dropped, so a program that forgets to release one, even on the way out of a failure, or uses one after releasing or wiping it, doesn't compile. You can keep messages in records, optionals, Lists and Deques.

| Call on a `Pool` | What it does | What it may run out of |
|-|-|-|
| `create(payload, headroom: 0)` | Copies a payload in. The headroom has to be less than a block. | blocks, links |
| `blank(size, headroom: 0)` | Makes a message of zeros, which lies as a payload of that size would. | blocks, links |
| `empty()` | Returns a message of no bytes, to join others to. | |
| `hold(message)` | Returns a second message that shares the first one's blocks. | links |
| `release(message)` | Lets go of a message. | |
| `declare_secret(message)` | Has each of its blocks zeroed as it returns to the pool. You go on using the message. | |
| `wipe(message)` | Declares a message secret, and lets go of it. | |
| `prepend(edit message, header)`, `append(edit message, trailer)` | Writes into the room at that end, or into a fresh link if that's shared or too small. | blocks, links |
| `drop_front(edit message, count)`, `drop_back(edit message, count)` | Discards bytes from one end. | |
| `split_front(edit message, count)` | Takes off the first bytes, as a message of their own. | a link |
| `join(edit front, back)` | Moves all of `back` to the end of `front`. | |
| `overwrite(edit message, at, bytes)` | Replaces the bytes from position `at` on. | blocks, links |
| `edit_bytes(edit message, at, count, change)` | Hands `change` those bytes as writable slices. | blocks, links |
| `views(message)` | Goes through the bytes where they lie, as slices. | |
| `peek<n>(message, at: 0)` | Returns n bytes as an array, or none if they aren't all there. | |
| `copy_to(message, at, edit target)`, `to_list(message)` | Copies bytes out. | |
| `headroom(message)`, `tailroom(message)`, `owns(message)` | Says how much fits in place at that end, or whether the message is this pool's. | |
| `block_size()`, `free_blocks()`, `free_links()`, `bytes_written()`, `blocks_wiped()` | Describes the pool. | |

- A call that runs out fails with `Exhausted`, which is `:blocks` or `:links`, and changes nothing.
- A count beyond `message.size`, or a range that isn't all inside the message, panics, so test a length that came off the air first. So does passing a message to another pool, or asking for a whole block of headroom.
- A message can't grow past 2^56 bytes, which takes millions of views of a huge block, and a call that would make it do so panics.
- A pool takes `block_size + 12` bytes for each block and 24 for each link, and `Pool.new` stops the program if it can't have them. Apart from 4 bytes a block, what it has never needed is left untouched, so most of a roomy pool takes no real memory. After `new`, no call's time depends on the pool's size, only on the links that it passes and the bytes that it copies, zeros or hands over. Those links may be all that come before a position: see "Long messages".
- Keep a few blocks and links in reserve. If held messages take the whole pool, a retry has nowhere to put its header. demo/simulation.stet shows one way.

## Changing bytes
`edit_bytes` hands your code a range as writable slices that hold its present bytes: in order, each byte once, and none empty. Your code can keep state between slices. It can't keep a slice, use the pool or fail. This program encrypts each retry differently, and the message that it holds stays plain.

```stet
import codec
import mesh/radiobuf { Message, Pool }

// A toy stream cipher, which is no real protection. Its key runs on from one slice to the next.
fn encrypt(edit pool: Pool, edit frame: Message, attempt: Int) {
  var key = u8(attempt)
  pool.edit_bytes(edit frame, 0, frame.size, (edit slice) => {
    for edit byte in slice {
      key = key *% 77 +% 41
      byte ^= key
    }
  })
}

fn transmit(edit pool: Pool, message: Message, attempt: Int) {
  var frame = pool.hold(message)
  {
    encrypt(edit pool, edit frame, attempt)
    pool.prepend(edit frame, [u8(attempt)])  // The frame now has headroom of its own.
  } catch reason {
    pool.release(frame)
    fail reason
  }

  Console.print(pool.views(frame).map(view => codec.hex(view)).join("|"))
  pool.release(frame)
}

fn main() {
  var pool = Pool.new(block_size: 8, block_count: 16, link_count: 64)
  message = pool.create("meet at ten", headroom: 1)
  for attempt in 1..=2 {
    transmit(edit pool, message, attempt) catch reason { Log.line("not sent: {reason}") }
  }

  Console.print(pool.to_list(message).utf8_lossy())
  pool.release(message)
}
```
```text
011bc20149a22224|193afa92
02aeb5dcba3f1d01|7a4f8d9f
meet at ten
```

For `overwrite` and `edit_bytes`, a *piece* is the part of the range that lies in one link.
- A piece whose block isn't shared changes where it lies, even in a dry pool.
- A piece whose block is shared moves to the same offset of a fresh block. Bytes outside the range stay put, so each end of the range that falls strictly inside a shared link takes one more link.
- **Encrypt before you split.** A block is shared whenever another link views any of it, even other bytes, as the two halves of a split do.
- Where a message shares a block only with itself, a piece that's left as the block's only viewer **stays** where it lies. But sharing is judged as the call begins, so the call still fails unless the pool has enough to move that piece too.
- A call that fails has handed your code nothing. An empty range, even at the very end, takes nothing.
- `bytes_written()` grows by the range's size for `overwrite`, by the bytes that moved for `edit_bytes`, and not at all for `blank`.

To receive without a buffer of its own, a driver makes a `blank`, fills it by `edit_bytes`, and drops what it didn't fill by `drop_back`.

## Long messages
**A call with a position may pass every link before it.** That's so of `peek`, `copy_to`, `overwrite` and `edit_bytes`, and of the cut in `split_front`. So going through a message by position takes time that grows with the square of its size: in blocks of 256 bytes, peeking at each word of 4 MiB takes about 25 seconds. One pass takes milliseconds.
- To read, loop over `views`. For fields that may lie across links, take a hold, and peek and drop at its front. The hold needs a free link for each of the message's.
- To edit, call `edit_bytes` once for the whole range, and keep your position between slices. To replace a range, call `overwrite` once.

```stet
import mesh/radiobuf { Message, Pool }

fn sum_of_words(edit pool: Pool, message: Message) -> Int {
  var rest = pool.hold(message), sum = 0
  while pool.peek<4>(rest) is some(word) {
    sum += word.load_be32(0)
    pool.drop_front(edit rest, 4)
  }

  pool.release(rest)
  sum
}

fn set_each_word_to_one(edit pool: Pool, edit message: Message) {
  var position = 0
  pool.edit_bytes(edit message, 0, message.size, (edit slice) => {
    for edit byte in slice {
      byte = if position % 4 == 3 { 1 } else { 0 }
      position += 1
    }
  })
}

fn main() {
  var pool = Pool.new(block_size: 256, block_count: 20_000, link_count: 40_000)
  var message = pool.blank(4 << 20, headroom: 1)
  {
    set_each_word_to_one(edit pool, edit message)
    Console.print("{sum_of_words(edit pool, message)}")
  } catch reason {
    Log.line("not summed: {reason}")
  }

  pool.release(message)
}
```
```text
1048576
```

## Secrets
A released message's bytes stay in the pool until something overwrites them. So **call `declare_secret` on a key or a plain text as soon as you make it,** and then use it as you would any message.

```stet
import mesh/radiobuf { Pool }

fn main() {
  var pool = Pool.new(block_size: 8, block_count: 8, link_count: 16)
  var key = pool.create("KEY:abcd12345678")
  pool.declare_secret(key)

  pool.drop_front(edit key, 8)  // This lets go of the first block.
  Console.print("wiped after the drop: {pool.blocks_wiped()}")
  pool.release(key)
  Console.print("wiped after the release: {pool.blocks_wiped()}")
}
```
```text
wiped after the drop: 1
wiped after the release: 2
```

- Each block that a message lies in as you declare or wipe it becomes *secret*. So does the fresh block whenever an overwrite or an edit, of any message, moves a piece out of a secret block. No other block does.
- When a secret block's last holder lets go, by any call, all of it is zeroed, headroom and tailroom too. Its next use is an ordinary one.
- `blocks_wiped()` starts at 0, and counts a block once when it's zeroed in this way. A blank's zeros don't count, and zeroing adds nothing to `bytes_written()`.
- Declaring changes no byte, room or count, and its time depends only on the message's links. Doing it twice is the same as once. A wipe frees just what `release` would. Neither can fail, even in a dry pool.

These limits remain:
- **A block waits for its last holder.** Until then all of it stays in memory, even bytes that you've dropped, or that only a wiped message had. A hold or the other half of a split keeps it waiting, so let go of those too.
- **Declaring doesn't reach back.** It misses a block that the message has already let go of, as when you dropped or split off all its bytes there or a change moved them, and a copy that changing a hold has already made. So does a wipe, which is why wiping alone isn't enough.
- **It doesn't cover blocks that are added later.** A header or a trailer in a fresh block, or a message that's joined on, is covered only once you declare or wipe the whole. An empty message has no block, so declaring it does nothing.
- **It doesn't follow the copies that you make.** The payload that you gave `create`, and whatever you read out or an edit's code keeps, are yours to erase. If you put those bytes in another message, declare that too.

## The demo
demo/ is a small walkie-talkie stack. It cuts messages into numbered segments, holds them until they're acknowledged, and sends them through a relay under a mesh header and a CRC. Each hop loses, cuts short, repeats and reorders frames, and every message is checked as it arrives.

    stet build demo/main.stet -o tmp/demo
    tmp/demo
    tmp/demo --blocks 32 --loss 30 --messages 100000

The first run carries 3 million messages in 24 million frames, from a pool of 3.7 MB, in about 2.5 seconds on one core of our test machine. The second keeps running its pool dry. `--help` lists the options.

demo/main.counts is a profile, which makes the demo about 5% faster. After a large change, take it again:

    stet build demo/main.stet --profile -- sh -c 'tmp/main --messages 500000 && tmp/main --messages 20000 --blocks 32 --loss 30'

## The benchmark
bench/ passes 20 million messages through a stack with a window of 2,048 segments, three headers and a trailer, and loses one sending in five. That takes 7 to 8 seconds on the same machine.

    stet build bench/main.stet -o tmp/bench
    tmp/bench

Each program keeps under 2 MB in memory, or 3 to 5 MB in a run where Linux backs part of the pool with huge pages.

## What's proved, and what's tested
These rules are proved for a pool of any size, after any series of calls that don't panic.

Bytes and blocks:
- **A message reads back as the bytes put into it, whatever happens to others.** Each call leaves just the bytes and the size that the table above says, and every other message keeps its own. `views`, `copy_to`, `to_list` and `peek` give those bytes. `peek<n>` is proved for n from 0 to 8, 12, 16 and 255.
- **A block is free exactly when no message has a byte in it.** `free_blocks()` counts those blocks, and `free_links()` counts the links that are in no message. So once every message is released, the whole pool is free.
- The pool never grows. `peek`, `copy_to` and the calls that change the pool never allocate, though the code that you give `edit_bytes` may.
- Holding, splitting, joining and declaring change no byte in any block. Nor do dropping, releasing and wiping, except to zero a secret block as it comes back.
- `create`, `prepend`, `append` and `overwrite` add the size of what they're given to `bytes_written()`. `edit_bytes` adds the number of bytes that moved. `blank`, `declare_secret` and `wipe` add nothing.

Changing:
- **`overwrite` and `edit_bytes` alter just their range of their message,** whatever your code does in an edit.
- **They move only those bytes of the range that were in shared blocks,** each to the same offset of another block.
- The slices that an edit makes for your code hold the range's present bytes, in order and each once, and none is empty. Calling your code with them is only tested.

Secrets:
- **A secret block comes back to the pool as all zeros,** whichever call lets go of it last.
- **The blocks that become secret are just those that a message lies in as it's declared or wiped, and those that a change moves bytes to from a secret block,** however many moves away. "Secrets" above says what that leaves out.
- Declaring changes no message's bytes or room, and none of the pool's counts. A wipe frees the same blocks and links as a release.
- `blocks_wiped()` starts at 0, and grows by one as each secret block comes back, and at no other time.

Room and links:
- `headroom` and `tailroom` are all of the block's bytes beyond that end of the message, or zero if any other link views that block.
- `create` and `blank` leave just the headroom that you ask for, unless the message is empty, and use as few links as they then can.
- A header or trailer that fits in place goes there. Otherwise it takes as few fresh blocks as could hold it, with a header at their very end and a trailer at their start. Either way, the message's other bytes stay where they lie.
- `hold` takes a link for each of the message's. `split_front` takes one only if it cuts inside a link, and `join` gives one back exactly when the two messages meet inside a block.

Running out:
- **A call that fails leaves the pool and the message exactly as they were.**
- `create`, `blank`, `prepend` and `append` need a free link for each fresh block. They fail exactly when too few blocks are free (`:blocks`), or else too few links (`:links`).
- `hold` fails exactly when fewer links are free than the message has. `split_front` fails exactly when the cut is inside a link and none is free. Both fail with `:links`.
- `overwrite` and `edit_bytes` need a free block for each shared piece, and a free link for each end of the range that's strictly inside a shared link. They fail exactly when they're short of blocks (`:blocks`), or else of links (`:links`), and never run out partway.

It's also proved that `release`, `drop_front`, `drop_back`, `copy_to`, `to_list`, `headroom` and `tailroom` never panic, given the pool's own message and a count or a range that's inside it. `to_list` may still run out of memory.

radiobuf.stet has the claims about one call, in terms that rules.stet defines. proved.stet carries them through any series of calls, so **a new call that edits a pool or a message needs a method there,** which test/every_call.sh checks. The lemmas are in proofs/.

The proofs stop at two things that they take as given. One is that a message can't be copied, forged or dropped, nor a pool copied, nor an edit's slice kept, which the compiler checks, and test/misuse.sh tries. The other is that two pools have different ids. Those are random 63-bit numbers, so a fake `Random` mustn't give two pools the same `bytes`.

Checked on every call: a block is written to only while its count is one, a message is used with its own pool, and counts and positions are in range. tests/panics.tests tries each of a caller's mistakes on each call.

Only tested:
- That `declare_secret`, `wipe` and the remaining calls don't panic when they're used as this page says.
- That `edit_bytes` calls your code just once with each slice, keeps what it leaves there, and doesn't call it at all if the edit fails.
- Just how many blocks and links a change takes, and that a shared piece stays where it lies if the change has already moved all the others out of its block.
- That two pools get different ids.
- `peek<n>` for any other n.
- The demo, the benchmark, and this page's programs, which test/readme.sh runs.

What this page says of time and of real memory was only measured by hand.

tests/model.tests compares the package's answers, after each of thousands of random steps, with a plain version that has no links or counts. Its blocks are from 1 byte to 4 GiB, its writes up to 192 KiB, and its pools up to 8 GiB, of which it touches very little.

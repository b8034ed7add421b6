# radiobuf
radiobuf is a Stet package for people who write a protocol stack, such as a walkie-talkie mesh's. It keeps your messages in a pool of memory that never grows. You copy a payload in once. After that, each layer can add a header, split the message, join it to another or hold it for retransmission, and the payload isn't copied again.

It makes three promises, and all three are proved:
1. **A message always reads back as the bytes that you put into it,** whatever happens to other messages that share its memory.
2. **A block of memory returns to the pool exactly when its last holder lets go,** never sooner and never later.
3. **If the pool runs dry, the call fails and leaves your message as it was.**

## Getting started
Run `stet add PATH/TO/radiobuf mesh/radiobuf` in your program's folder. Each pool draws a random id to tell its messages from another pool's, so you also have to put the indented line `may use Random` below the new `package mesh/radiobuf` line in package.stet.

This program makes a message, gives it a header, and sends it twice without copying it. Save it as src/main.stet, and `stet run` prints the two lines below it.

```stet
import mesh/radiobuf { Message, Pool }

// Sends a hold of the message under a header of its own. The message stays as it is.
fn transmit(edit pool: Pool, message: Message, attempt: Int) {
  var frame = pool.hold(message)
  pool.prepend(edit frame, "try {attempt}: ") catch reason {
    pool.release(frame)
    fail reason
  }

  // A driver would hand these slices to its transmitter.
  Console.print(pool.views(frame).map(view => view.utf8_lossy()).join("|"))
  pool.release(frame)
}

fn main() {
  var pool = Pool.new(block_size: 256, block_count: 1024, link_count: 4096)
  var message = pool.create("meet at the bridge", headroom: 16)
  {
    pool.prepend(edit message, "[ch 7] ")  // This fits in the headroom.
    for attempt in 1..=2 { transmit(edit pool, message, attempt) }
  } catch reason {
    Log.line("not sent: {reason}")
  }

  pool.release(message)
}
```
```text
try 1: |[ch 7] meet at the bridge
try 2: |[ch 7] meet at the bridge
```

The pool's memory is divided into *blocks* of one size. A `Message` is a chain of *links*, each of which views part of a block, and the bar in that output shows where one link ends. A block is *shared* while more than one link views it. The unused bytes of a block just before a message are its *headroom*, and those just after it are its *tailroom*.

You have to release each message exactly once. A program that forgets to, even on the way out of a failure, doesn't compile. Nor does one that copies a message, or uses one after releasing or wiping it. You can keep messages in records, optionals, Lists and Deques.

## The calls
| Call on a `Pool` | What it does | What it may run out of |
|-|-|-|
| `create(payload, headroom: 0)` | Copies a payload in. The headroom has to be less than a block. | blocks, links |
| `blank(size, headroom: 0)` | Makes a message of zeros, which lies as a payload of that size would. | blocks, links |
| `empty()` | Returns a message of no bytes, to join others to. | |
| `hold(message)` | Returns a second message that shares the first one's blocks. | links |
| `release(message)` | Lets go of a message. | |
| `declare_secret(message)` | Has each of the message's blocks zeroed as it returns to the pool. You go on using the message. | |
| `wipe(message)` | Declares a message secret, and lets go of it. | |
| `prepend(edit message, header)`, `append(edit message, trailer)` | Writes into the room at that end, or into a fresh link if that's shared or too small. | blocks, links |
| `drop_front(edit message, count)`, `drop_back(edit message, count)` | Discards bytes from one end. | |
| `split_front(edit message, count)` | Takes off the first bytes, as a message of their own. | a link |
| `join(edit front, back)` | Moves all of `back` to the end of `front`. | |
| `overwrite(edit message, at, bytes)` | Replaces the bytes from position `at` on. | blocks, links |
| `edit_bytes(edit message, at, count, change)` | Hands `change` those bytes as writable slices. | blocks, links |
| `views(message)` | Goes through the bytes where they lie, as slices. | |
| `peek<n>(message, at: 0)` | Returns n bytes as an array, or none if they aren't all there. | |
| `copy_to(message, at, edit target)`, `to_list(message)` | Copies bytes out. | |
| `headroom(message)`, `tailroom(message)`, `owns(message)` | Says how much fits in place at that end, or whether the message is this pool's. | |
| `block_size()`, `free_blocks()`, `free_links()`, `bytes_written()`, `blocks_wiped()` | Describes the pool. | |

### Running out
A call that runs out fails with `Exhausted`, and changes nothing. The failure is `:blocks` if too few blocks are free, and otherwise `:links`.
- `create`, `blank`, `prepend` and `append` need a free link for each fresh block.
- `hold` needs a link for each of the message's, and `split_front` needs one only if it cuts inside a link. `join` gives one back when the two messages meet inside a block.
- `overwrite` and `edit_bytes` need a free block for each shared link that their range touches, and a free link for each end of the range that's strictly inside a shared link.

Keep a few blocks and links in reserve. If held messages take the whole pool, a retry has nowhere to put its header. demo/simulation.stet shows one way to do that.

### Where bytes go
- `create` and `blank` leave just the headroom that you ask for, and use as few links as they then can. An empty message is the exception, since it has no block and so no room.
- `headroom` and `tailroom` count all of the block's bytes beyond that end of the message, but are zero while that block is shared.
- A header or a trailer goes into that room if all of it fits. Otherwise all of it goes into as few fresh blocks as can hold it, with a header at their very end and a trailer at their start. Either way, the message's other bytes stay where they lie.
- `create`, `prepend`, `append` and `overwrite` add the size of what you give them to `bytes_written()`. `edit_bytes` adds the number of bytes that it had to move, and `blank` adds nothing.

### Mistakes and limits
- A call panics if its count is beyond `message.size`, or its range isn't all inside the message. So test a length that came off the air before you use it.
- A call also panics if you give it another pool's message, ask for a whole block of headroom, or would make a message grow past 2^56 bytes.
- A pool takes `block_size + 12` bytes for each block and 24 for each link, and `Pool.new` stops the program if it can't have them. Apart from 4 bytes a block, what the pool has never needed is left untouched, so most of a roomy pool takes no real memory.
- After `new`, no call's time depends on the pool's size. It depends only on the links that the call passes, and on the bytes that it copies, zeros or hands over. See the warning under "Long messages".

## Changing bytes
`edit_bytes` hands your code a range as writable slices that hold its present bytes: in order, each byte once, and none empty. Your code can keep state between slices. It can't keep a slice, use the pool or fail. This program encrypts each retry differently, and the message that it holds stays plain.

```stet
import codec
import mesh/radiobuf { Message, Pool }

// A toy stream cipher, which is no real protection. Its key runs on from one slice to the next.
fn encrypt(edit pool: Pool, edit frame: Message, attempt: Int) {
  var key = u8(attempt)
  pool.edit_bytes(edit frame, 0, frame.size, (edit slice) => {
    for edit byte in slice {
      key = key *% 77 +% 41
      byte ^= key
    }
  })
}

fn transmit(edit pool: Pool, message: Message, attempt: Int) {
  var frame = pool.hold(message)
  {
    encrypt(edit pool, edit frame, attempt)
    pool.prepend(edit frame, [u8(attempt)])  // The frame now has headroom of its own.
  } catch reason {
    pool.release(frame)
    fail reason
  }

  Console.print(pool.views(frame).map(view => codec.hex(view)).join("|"))
  pool.release(frame)
}

fn main() {
  var pool = Pool.new(block_size: 8, block_count: 16, link_count: 64)
  message = pool.create("meet at ten", headroom: 1)
  for attempt in 1..=2 {
    transmit(edit pool, message, attempt) catch reason { Log.line("not sent: {reason}") }
  }

  Console.print(pool.to_list(message).utf8_lossy())
  pool.release(message)
}
```
```text
011bc20149a22224|193afa92
02aeb5dcba3f1d01|7a4f8d9f
meet at ten
```

For `overwrite` and `edit_bytes`, a *piece* is the part of the range that lies in one link.
- A piece whose block isn't shared changes where it lies, even in a dry pool.
- A piece whose block is shared moves to the same offset of a fresh block. The bytes outside the range stay where they are.
- **Encrypt before you split.** A block is shared whenever another link views any of it, even other bytes, as the two halves of a split do.
- Where a message shares a block only with itself, a piece that's left as the block's only viewer stays where it lies. But sharing is judged as the call begins, so the call still fails unless the pool has enough to move that piece too.
- A call that fails has handed your code nothing. An empty range takes nothing from the pool, even at the very end of the message.

To receive without a buffer of its own, a driver makes a `blank`, fills it by `edit_bytes`, and drops what it didn't fill by `drop_back`.

## Long messages
**A call with a position may pass every link before it.** That's so of `peek`, `copy_to`, `overwrite` and `edit_bytes`, and of the cut in `split_front`. So going through a message by position takes time that grows with the square of its size: in blocks of 256 bytes, peeking at each word of 4 MiB takes about 25 seconds. One pass takes milliseconds.
- To read, loop over `views`. For fields that may lie across links, take a hold, and peek and drop at its front. The hold needs a free link for each of the message's.
- To edit, call `edit_bytes` once for the whole range, and keep your position between slices. To replace a range, call `overwrite` once.

```stet
import mesh/radiobuf { Message, Pool }

fn sum_of_words(edit pool: Pool, message: Message) -> Int {
  var rest = pool.hold(message), sum = 0
  while pool.peek<4>(rest) is some(word) {
    sum += word.load_be32(0)
    pool.drop_front(edit rest, 4)
  }

  pool.release(rest)
  sum
}

fn set_each_word_to_one(edit pool: Pool, edit message: Message) {
  var position = 0
  pool.edit_bytes(edit message, 0, message.size, (edit slice) => {
    for edit byte in slice {
      byte = if position % 4 == 3 { 1 } else { 0 }
      position += 1
    }
  })
}

fn main() {
  var pool = Pool.new(block_size: 256, block_count: 20_000, link_count: 40_000)
  var message = pool.blank(4 << 20, headroom: 1)
  {
    set_each_word_to_one(edit pool, edit message)
    Console.print("{sum_of_words(edit pool, message)}")
  } catch reason {
    Log.line("not summed: {reason}")
  }

  pool.release(message)
}
```
```text
1048576
```

## Secrets
A released message's bytes stay in the pool until something overwrites them. So **call `declare_secret` on a key or a plain text as soon as you make it,** and then use it as you would any message.

```stet
import mesh/radiobuf { Pool }

fn main() {
  var pool = Pool.new(block_size: 8, block_count: 8, link_count: 16)
  var key = pool.create("KEY:abcd12345678")
  pool.declare_secret(key)

  pool.drop_front(edit key, 8)  // This lets go of the first block.
  Console.print("wiped after the drop: {pool.blocks_wiped()}")
  pool.release(key)
  Console.print("wiped after the release: {pool.blocks_wiped()}")
}
```
```text
wiped after the drop: 1
wiped after the release: 2
```

- Each block that a message lies in as you declare or wipe it becomes *secret*. So does the fresh block whenever an overwrite or an edit, of any message, moves a piece out of a secret block. No other block does.
- When a secret block's last holder lets go, by any call, all of it is zeroed, headroom and tailroom too. Its next use is an ordinary one.
- `blocks_wiped()` starts at 0, and counts a block once when it's zeroed in this way. A blank's zeros don't count, and zeroing adds nothing to `bytes_written()`.
- Declaring changes no byte, room or count, and its time depends only on the message's links. Doing it twice is the same as once. A wipe frees just what `release` would. Neither can fail, even in a dry pool.

These limits remain:
- **A block waits for its last holder.** Until then all of it stays in memory, even bytes that you've dropped, or that only a wiped message had. A hold or the other half of a split keeps it waiting, so let go of those too.
- **Declaring doesn't reach back.** It misses a block that the message has already let go of, as when you dropped or split off all its bytes there or a change moved them, and a copy that changing a hold has already made. So does a wipe, which is why wiping alone isn't enough.
- **It doesn't cover blocks that are added later.** A header or a trailer in a fresh block, or a message that's joined on, is covered only once you declare or wipe the whole. An empty message has no block, so declaring it does nothing.
- **It doesn't follow the copies that you make.** The payload that you gave `create`, and whatever you read out or an edit's code keeps, are yours to erase. If you put those bytes in another message, declare that too.

## What's proved, and what's only tested
The three promises are proved for a pool of any size, after any series of calls that don't panic.
1. **A message reads back as its bytes.** Each call leaves just the bytes that the table of calls says, and every other message keeps its own. That holds whatever your code does in an edit. `views`, `copy_to`, `to_list` and `peek` give those bytes.
2. **A block is free exactly when no message has a byte in it.** `free_blocks()` counts those blocks, and once every message is released, all the blocks and links are free.
3. **A call that fails leaves the pool and the message exactly as they were.** It fails just when the pool has less than "Running out" says that it needs.

These rules are proved in the same way:
- The pool never grows. `peek`, `copy_to` and the calls that change the pool never allocate, though the code that you give `edit_bytes` may.
- Holding, splitting and joining write nothing to any block. A change moves only those bytes of its range that were in shared blocks.
- A secret block comes back to the pool as all zeros, whichever call lets go of it last. Just the blocks that "Secrets" names become secret, and `blocks_wiped()` counts each as it comes back.
- `release`, `drop_front`, `drop_back`, `copy_to`, `to_list`, `headroom` and `tailroom` never panic, given the pool's own message and a count or a range that's inside it. `to_list` may still run out of memory.
- Headers, trailers and payloads are placed and counted as "Where bytes go" says.

The proofs take two things as given. The first is that a message can't be copied, forged or dropped, nor a pool copied, nor an edit's slice kept. The compiler checks that, and test/misuse.sh tries it. The second is that two pools have different ids. Those are random 63-bit numbers, so your `Random`, real or fake, mustn't give two pools the same `bytes`.

Every call checks as it runs that it writes to no shared block, that a message is used with its own pool, and that counts and positions are in range.

These things are only tested:
- `declare_secret`, `wipe` and the other calls that aren't listed above don't panic when they're used as this page says.
- `edit_bytes` calls your code just once with each slice, keeps what it leaves there, and doesn't call it at all if the edit fails. It's proved that those slices hold the range's bytes, in order.
- A change takes only as many blocks and links as its moves need, and a piece that's left as its block's only viewer stays where it lies.
- `peek<n>` gives the right bytes for any n. That's proved only for n from 0 to 8, 12, 16 and 255.
- Two pools get different ids.
- The demo, the benchmark and the programs on this page work.

What this page says of time and of real memory was only measured by hand.

## The demo
demo/ is a small walkie-talkie stack. It cuts messages into numbered segments, holds them until they're acknowledged, and sends them through a relay under a mesh header and a CRC. Each hop loses, cuts short, repeats and reorders frames, and every message is checked as it arrives.

    stet build demo/main.stet -o tmp/demo
    tmp/demo
    tmp/demo --blocks 32 --loss 30 --messages 100000

The first run carries 3 million messages in 24 million frames, from a pool of 3.7 MB, in about 2.5 seconds on one core of our test machine. The second keeps running its pool dry. `--help` lists the options.

demo/main.counts is a profile, which makes the demo about 5% faster. After a large change, take it again:

    stet build demo/main.stet --profile -- sh -c 'tmp/main --messages 500000 && tmp/main --messages 20000 --blocks 32 --loss 30'

## The benchmark
bench/ passes 20 million messages through a stack with a window of 2,048 segments, three headers and a trailer, and loses one sending in five. That takes 7 to 8 seconds on the same machine.

    stet build bench/main.stet -o tmp/bench
    tmp/bench

Each program keeps under 2 MB in memory, or 3 to 5 MB in a run where Linux backs part of the pool with huge pages.

## Working on the package
Run `stet test --scripts` after an edit, and `stet prove --thorough` before you finish. NOTES.md lists the rules that a change has to keep.

| Where | What's there |
|-|-|
| radiobuf.stet | The public types and calls, each with its claims. |
| filling.stet, reading.stet, sharing.stet, freeing.stet, stocking.stet | The helpers of those calls, with a file for each job. |
| pieces.stet | The helpers of `overwrite` and `edit_bytes`. |
| blocks.stet, links.stet, payload.stet | The pool's blocks, its links, and what a fresh chain is filled with. |
| rules.stet | The terms that the claims use. Their lemmas are in proofs/. |
| proved.stet | The proof that the claims hold through any series of calls. |
| tests/ | The tests, with a file for each subject. |
| test/ | Scripts that run the demo, the benchmark, this page's programs and programs that mustn't compile. |

**A new call that edits a pool or a message needs a method in proved.stet,** which test/every_call.sh checks.

tests/model.tests compares the package's answers, after each of thousands of random steps, with a plain version that has no links or counts. Its blocks are from 1 byte to 4 GiB, its writes up to 192 KiB, and its pools up to 8 GiB, of which it touches very little.

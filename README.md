# radiobuf
A fixed pool of reference-counted, chainable buffers for a protocol stack, written in Stet. A payload is copied in once. After that, each layer can add a header, split the message, join it or hold it for retransmission, and only views and counts change.

## Using it
Add the package to your program with `stet add PATH/TO/radiobuf mesh/radiobuf`. In package.stet, put the indented line `may use Random` below its entry, since each pool draws a random id to tell its messages from another's.

```stet
import mesh/radiobuf { Message, Pool }

// Sends a hold of the message under a header of its own. The message stays as it is.
fn transmit(edit pool: Pool, message: Message, attempt: Int) {
  var frame = pool.hold(message)
  pool.prepend(edit frame, "try {attempt}: ") catch reason {
    pool.release(frame)
    fail reason
  }

  // A driver would hand these slices to its transmitter.
  Console.print(pool.views(frame).map(view => view.utf8_lossy()).join("|"))
  pool.release(frame)
}

fn main() {
  var pool = Pool.new(block_size: 256, block_count: 1024, link_count: 4096)
  var message = pool.create("meet at the bridge", headroom: 16)
  {
    pool.prepend(edit message, "[ch 7] ")  // This fits in the headroom.
    for attempt in 1..=2 { transmit(edit pool, message, attempt) }
  } catch reason {
    Log.line("not sent: {reason}")
  }

  pool.release(message)
}
```
```text
try 1: |[ch 7] meet at the bridge
try 2: |[ch 7] meet at the bridge
```

A `Message` is a chain of *links*, each of which views part of a *block*. It can't be copied or dropped, so a program that forgets to release one, even on the way out of a failure, or uses one after releasing it, doesn't compile. You can keep messages in records, optionals, Lists and Deques.

| Call on a `Pool` | What it does | What it may run out of |
|-|-|-|
| `create(payload, headroom: 0)` | Copies a payload in. The headroom has to be less than a block. | blocks, links |
| `empty()` | Returns a message of no bytes, to join others to. | |
| `hold(message)` | Returns a second message that shares the first one's blocks. | links |
| `release(message)` | Lets go of a message. | |
| `prepend(edit message, header)`, `append(edit message, trailer)` | Writes into the room at that end, or into a fresh link if that's shared or too small. | blocks, links |
| `drop_front(edit message, count)`, `drop_back(edit message, count)` | Discards bytes from one end. | |
| `split_front(edit message, count)` | Takes off the first bytes, as a message of their own. | a link |
| `join(edit front, back)` | Moves all of `back` to the end of `front`. | |
| `views(message)` | Goes through the bytes where they lie, as slices. | |
| `peek<n>(message, at: 0)` | Returns n bytes as an array, or none if they aren't all there. | |
| `copy_to(message, at, edit target)`, `to_list(message)` | Copies bytes out. | |
| `headroom(message)`, `tailroom(message)`, `owns(message)` | Says how much fits in place at that end, or whether the message is this pool's. | |
| `block_size()`, `free_blocks()`, `free_links()`, `bytes_written()` | Describes the pool. | |

- A call that runs out fails with `Exhausted`, which is `:blocks` or `:links`, and changes nothing.
- A count beyond `message.size` panics, so test a length that came off the air first. So does passing a message to another pool.
- A pool takes `block_size + 8` bytes for each block and 24 for each link. Blocks and links that it has never needed are left untouched, so most of a roomy pool takes no real memory. No call's time depends on the pool's size, only on the links that it passes and the bytes that it copies.
- Keep a few blocks and links in reserve. If held messages take the whole pool, a retry has nowhere to put its header. demo/simulation.stet shows one way.

## The demo
demo/ is a small walkie-talkie stack. It cuts messages into numbered segments, holds them until they're acknowledged, and sends them through a relay under a mesh header and a CRC. Each hop loses, cuts short, repeats and reorders frames, and every message is checked as it arrives.

    stet build demo/main.stet -o tmp/demo
    tmp/demo
    tmp/demo --blocks 32 --loss 30 --messages 100000

The first run carries 3 million messages in 24 million frames, from a pool of about 3 MB, in about 2.5 seconds on one core of our test machine. The second keeps running its pool dry. `--help` lists the options.

demo/main.counts is a profile, which makes the demo about 5% faster. After a large change, take it again:

    stet build demo/main.stet --profile -- sh -c 'tmp/main --messages 500000 && tmp/main --messages 20000 --blocks 32 --loss 30'

## The benchmark
bench/ passes 20 million messages through a stack with a window of 2,048 segments, three headers and a trailer, and loses one sending in five. That takes 7 to 8 seconds on the same machine.

    stet build bench/main.stet -o tmp/bench
    tmp/bench

Each program keeps under 2 MB in memory, or 3 to 5 MB in a run where Linux backs part of the pool with huge pages.

## What's proved, and what's tested
Proved, for calls that don't panic:
- A call that fails leaves the pool and the message exactly as they were.
- `create`, `prepend`, `append` and `hold` fail exactly when `free_blocks()` or `free_links()` is too few, and `split_front` fails only if no link is free. Those two counts, and the room that they find at each end of a message, are only tested.
- Holding, splitting, joining, dropping and releasing change no byte in any block.
- Those calls, and `create`, `prepend`, `append`, `peek` and `copy_to`, never allocate, so the pool never grows.
- The store of unheld blocks has exactly those whose count of holders is zero, and hands out no other. A released block usually isn't put there, but stays *parked* with its last link, ready for the next header or payload. That parked blocks belong to no message, and that each count equals the links that hold the block, is only tested.
- A write to one block changes no other.

Checked on every call: a block is written to only while its count is one, a message is used with its own pool, and counts and positions are in range.

Only tested: that every message reads back as the bytes put into it, and that blocks and links come back exactly when their last holder lets go. tests/model.tests compares all that after each of thousands of random steps with a plain version that has no links or counts. The demo and the benchmark are only tested too.

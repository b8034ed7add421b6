# Reviews

## 2027-01-06, at 94c918b
**No bug found.**

### What I tried
- A million random calls of an optimized build, in 3,600 small pools that often ran dry, against a
  model of my own. After each I compared the failure, every message's slices and room, an edit's
  slices and the four counts. In a copy that could show the pool's raw bytes, the same run checked
  the zeroing of 74,000 wiped blocks.
- A program that adds the package as README.md says, whose memory I then searched for a secret. None
  was left after a wipe, even in a dry pool, but for the gaps below.
- The same wipes in pools of 8 to 20 million blocks, which took the same time. A message of 10
  million links, split, joined, held, edited and wiped in a second. A change and a wipe in blocks of
  2^32 - 1 bytes. `peek` at the least and greatest Int.
- Over 20 ways to drop, copy or forge a message, or misuse a view. None compiled.
- The demo at 150 mixes of pool size, loss and seed, and at its options' limits. The benchmark at
  nine more block sizes. Nothing was garbled, leaked or stuck.

### Gaps for the owner to decide
README.md or NOTES.md names the first three. Each case has blocks of 256 bytes, and a secret of 512.
1. **Changing a held secret takes it out of a wipe's reach.** Hold it, overwrite all of the original,
   wipe the original, and release the hold. The pool is all free and `blocks_wiped()` is 2, just as
   after a good wipe, yet all 512 bytes are still in memory. A self-test that reads the count can't
   tell. Wiping every hold avoids it. Is that enough?
2. **A shared block keeps its secret for as long as anything else holds it.** Split off the first
   byte, keep it, and wipe the rest. 256 bytes stay in memory until that byte is let go of, which for
   a segment that's never acknowledged may be never. This is the open question in NOTES.md.
3. **A block that was dropped isn't wiped.** Drop the first 256 bytes and wipe the rest, and those
   256 stay. The ticket allows this, but it's what a reader that drops as it parses would do.
4. **README.md's way round that can fail.** It says to split off the part and wipe it too. With no
   free link, a split at byte 300 fails with `:links`, so then only the whole secret can be wiped.

### Gaps in the checks
Neither hides a bug today.
- No claim says that an edit's code is called just once for each slice. With `change` called twice in
  `Blocks.lend`, the claims of `lend`, `lend_range` and both `edit_bytes` were still proved. Five
  tests in tests/changes.tests caught it.
- tests/model.tests compares `blocks_wiped()` only at the end of a run, and never calls its own
  `Model.blocks_wiped`. When the count grows is proved, though, and my model compared it at each step.

## 2027-01-06, at 043cc35
**No bug found.** This review looked where the one above didn't.

### What I tried
- `stet release` of a caller that makes nearly every call, plain, under `must terminate` and under
  `must wipe memory`, with sizes of `peek` that aren't proved. A smaller caller under
  `must only panic explicitly`. All were released, and ran.
- Whether the optimizer leaves out a wipe when the pool is dropped straight afterwards. In three
  sizes of pool, a release's memory had no trace of a wiped secret, though it had a released one.
- The demo and the benchmark as JavaScript and as Wasm. Their counts match the native build's.
- 200 tasks that share one pool through a port, keep messages across waits, often find it dry, and
  are then all canceled. Nothing was garbled or leaked.
- About 50 ways to lose a message in a List, a Deque, a generic function, or a record or a call whose
  second `create` fails. None compiled. Sorting a List of messages lost none.
- README.md's figures for memory. After a million holds, changes and wipes, a pool of 20 million
  blocks and 100 million links took 80 MB, which is its 4 bytes a block.
- Ordinary traffic before and after wiping was added (c331001). The demo runs 1.5% more instructions
  and the benchmark 0.9% more. This machine was too noisy to show whether that costs any time.

### Gaps for the owner to decide
README.md allows each of these. The four above are still open.
1. **Going through a long message by position takes quadratic time.** With 4 MiB in blocks of 256,
   `peek<4>` of each word takes 32 s, `edit_bytes` of each 16 bytes 24 s, and `copy_to` of each 64
   bytes 2 s. In blocks of 64, the peeks take 127 s. Yet in blocks of 256, peeking and dropping at
   the front of a hold reads the same words in 6 ms. I don't call it a bug, since a radio's messages
   are short, and README.md says that a call's time depends on "the links that it passes". But it
   doesn't say that those include all the links before `at`. Will a message ever be that long?
2. **A hold that's edited keeps a copy of a secret, even if the edit changes nothing.** In blocks of
   256, hold a secret of 512 bytes, pass all of the hold to an `edit_bytes` that writes nothing,
   release the hold, and wipe the original. `blocks_wiped()` is 2, and all 512 bytes are still in
   memory. Wiping the hold too leaves none. This mirrors the first gap above.
3. **If `Random` repeats itself, pools take each other's messages without a panic.** Make two pools
   under a `Random` whose `bytes` are always 7s, with "hello" in one and "KEY:abcd" in the other.
   Given "hello" by mistake, the second pool reads it as "KEY:abcd", and wiping it there zeros the
   live key. README.md warns of a fake, but a radio whose source of randomness is stuck would do it too.
4. **A change can fail in a pool that has room for it.** In a pool of 2 blocks of 8 and 16 links,
   create "abcdefgh", split it at 4, and join the halves the other way round. Overwriting all 8 bytes
   fails with `:blocks`, but overwriting one half and then the other succeeds.

demo/main.counts now matches only 71 of its 93 functions. Taking it again saves under 0.1% of the
demo's instructions.

# Reviews

## 2027-01-06, at 94c918b
**No bug found.**

### What I tried
- A million random calls of an optimized build, in 3,600 small pools that often ran dry, against a
  model of my own. After each I compared the failure, every message's slices and room, an edit's
  slices and the four counts. In a copy that could show the pool's raw bytes, the same run checked
  the zeroing of 74,000 wiped blocks.
- A program that adds the package as README.md says, whose memory I then searched for a secret. None
  was left after a wipe, even in a dry pool, but for the gaps below.
- The same wipes in pools of 8 to 20 million blocks, which took the same time. A message of 10
  million links, split, joined, held, edited and wiped in a second. A change and a wipe in blocks of
  2^32 - 1 bytes. `peek` at the least and greatest Int.
- Over 20 ways to drop, copy or forge a message, or misuse a view. None compiled.
- The demo at 150 mixes of pool size, loss and seed, and at its options' limits. The benchmark at
  nine more block sizes. Nothing was garbled, leaked or stuck.

### Gaps for the owner to decide
README.md or NOTES.md names the first three. Each case has blocks of 256 bytes, and a secret of 512.
1. **Changing a held secret takes it out of a wipe's reach.** Hold it, overwrite all of the original,
   wipe the original, and release the hold. The pool is all free and `blocks_wiped()` is 2, just as
   after a good wipe, yet all 512 bytes are still in memory. A self-test that reads the count can't
   tell. Wiping every hold avoids it. Is that enough?
2. **A shared block keeps its secret for as long as anything else holds it.** Split off the first
   byte, keep it, and wipe the rest. 256 bytes stay in memory until that byte is let go of, which for
   a segment that's never acknowledged may be never. This is the open question in NOTES.md.
3. **A block that was dropped isn't wiped.** Drop the first 256 bytes and wipe the rest, and those
   256 stay. The ticket allows this, but it's what a reader that drops as it parses would do.
4. **README.md's way round that can fail.** It says to split off the part and wipe it too. With no
   free link, a split at byte 300 fails with `:links`, so then only the whole secret can be wiped.

### Gaps in the checks
Neither hides a bug today.
- No claim says that an edit's code is called just once for each slice. With `change` called twice in
  `Blocks.lend`, the claims of `lend`, `lend_range` and both `edit_bytes` were still proved. Five
  tests in tests/changes.tests caught it.
- tests/model.tests compares `blocks_wiped()` only at the end of a run, and never calls its own
  `Model.blocks_wiped`. When the count grows is proved, though, and my model compared it at each step.

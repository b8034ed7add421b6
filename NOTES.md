# Notes

## Open questions about the spec
- **When is headroom "shared"?** Here it's whenever any other link views the same block, even one
  that views other bytes of it, as the two halves of a split do. That may spend a block that a finer
  rule would save, but it can never overwrite anyone's bytes.
- **Should a pool's id be random?** It is, so a caller has to grant `Random`, and two pools whose fake
  of it gives the same bytes accept each other's messages. A caller could pass an id in place of
  that, but could then repeat one in a real program too.
- **Should a size that's too large be a failure?** A pool that doesn't fit in memory stops the
  program, and a message of more than 2^56 bytes panics. Otherwise every `new` and `join` would have
  a failure to handle.

## Rules that must always hold
1. A message reads back as the bytes that I put into it, whatever happens to others that share its
   blocks.
2. A block returns to the pool exactly when its last holder lets go: never sooner, and never later.
3. If the pool runs dry, my call fails, and my message and the pool are as they were.
4. My payload is copied once, into the pool. Headers, splits, joins and retries never copy it again.
5. The pool never grows.
6. I can't lose a message by accident, release it twice, or use it once it's released.
7. A pool refuses another pool's message.

## Other rules that a user would notice
- A header or trailer that doesn't wholly fit in place goes wholly into fresh blocks, so one that's
  no larger than a block is never in two pieces.
- A header in a fresh block goes at its very end, and the rest of that block becomes headroom.
- Bytes that are dropped from an end of a message become room again, once their block isn't shared.
- An empty message has no block, and so no headroom, whatever `create` was asked for.
- Joining two views that meet inside a block makes them one link.
- If blocks and links are both too few, the failure is `:blocks`.
- A block's size, and the numbers of blocks and of links, are each from 1 to 2^32 - 1.

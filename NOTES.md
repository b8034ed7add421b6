# Notes

## Open questions about the spec
None.

## Rules that must always hold
1. A message reads back as the bytes that I put into it, whatever happens to others that share its
   blocks.
2. A block returns to the pool exactly when its last holder lets go: never sooner, and never later.
3. If the pool runs dry, my call fails, and my message and the pool are as they were. An edit that
   fails has handed my code nothing.
4. My payload is copied once, into the pool. Headers, splits, joins and retries never copy it again.
   The one exception is a change, which copies nothing but the shared bytes that I asked to change.
5. The pool never grows.
6. I can't lose a message by accident, release it twice, or use it once it's released or wiped.
7. A pool refuses another pool's message.
8. Changing a range changes just those bytes of that message. Every other message reads as before.
9. I'm never shown bytes that aren't my message's: an edit can't reach outside its range or keep a
   slice, and a blank is all zeros, whatever its blocks held before.
10. A secret block comes back to the pool holding nothing but zeros, and so does each block that a
    change moved its pieces to, however many moves away. Declaring or wiping a message makes the
    blocks that it lies in secret.
11. Declaring changes nothing that any message reads, and every block still returns exactly when its
    last holder lets go.

## Other rules that a user would notice
- A header or trailer that doesn't wholly fit in place goes wholly into fresh blocks, so one that's
  no larger than a block is never in two pieces.
- A header in a fresh block goes at its very end, and the rest of that block becomes headroom.
- Bytes that are dropped from an end of a message become room again, once their block isn't shared.
- An empty message has no block, and so no headroom, whatever `create` was asked for.
- Joining two views that meet inside a block makes them one link.
- If blocks and links are both too few, the failure is `:blocks`.
- A block's size, and the numbers of blocks and of links, are each from 1 to 2^32 - 1.
- An overwrite or an edit goes from the front of its range to the back. So where a message shares a
  block only with itself, it's the last piece in that block that may be left to stay.
- A shared piece moves even if its new bytes are the same as its old ones.
- A block is zeroed and counted once as it comes back, however many secret messages or links lay in
  it, and even if it held only zeros.

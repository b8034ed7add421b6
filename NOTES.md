# Notes

## Open questions about the spec
None.

## Rules that must always hold
1. A message reads back as the bytes that I put into it, whatever happens to others that share its
   blocks. Changing a range changes just those bytes of that message, and declaring a secret changes
   none.
2. A block, secret or not, returns to the pool exactly when its last holder lets go: never sooner,
   and never later.
3. If the pool runs dry, my call fails, and my message and the pool are as they were. An edit that
   fails has handed my code nothing.
4. My payload is copied once, into the pool. Headers, splits, joins and retries never copy it again.
   The one exception is a change, which copies nothing but the shared bytes that I asked to change.
5. The pool never grows.
6. I can't lose a message by accident, release it twice, or use it once it's released or wiped.
7. A pool refuses another pool's message.
8. I'm never shown bytes that aren't my message's: an edit can't reach outside its range or keep a
   slice, and a blank is all zeros, whatever its blocks held before.
9. A secret block comes back to the pool holding nothing but zeros, and so does each block that a
   change moved its pieces to, however many moves away. Declaring or wiping a message makes the
   blocks that it lies in secret.

## Other rules that a user would notice
- A block's size, and the numbers of blocks and of links, are each from 1 to 2^32 - 1.
- Bytes that are dropped from an end of a message become room again, once their block isn't shared.
- An overwrite or an edit goes from the front of its range to the back. So where a message shares a
  block only with itself, it's the last piece in that block that may be left to stay.
- A shared piece moves even if its new bytes are the same as its old ones.
- A secret block is zeroed and counted as it comes back even if it held only zeros.

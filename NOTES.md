# Notes

## Open questions about the spec
- **When is headroom "shared"?** Here it's whenever any other link views the same block, even one
  that views other bytes of it, as the two halves of a split do. That may spend a block that a finer
  rule would save, but it can never overwrite anyone's bytes.

## Rules that must always hold
1. A message reads back as the bytes that I put into it, whatever happens to others that share its
   blocks.
2. A block returns to the pool exactly when its last holder lets go: never sooner, and never later.
3. If the pool runs dry, my call fails, and my message and the pool are as they were.
4. My payload is copied once, into the pool. Headers, splits, joins and retries never copy it again.
5. The pool never grows.
6. I can't lose a message by accident, release it twice, or use it once it's released.

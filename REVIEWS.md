# Reviews

## 2027-01-08, at 80cef02 (after `join`)
**No bug was found.**

### What I tried
- 1.8 million random steps through a built importer, compared after each with a new model that was
  written from the rules: every offset, every block's bytes, the audit and `usage`. They used every
  call, in 15 heaps of 1 to 65,536 bytes, 12 of which aren't proved capacities. Sizes were at each
  change of header, at just what was free, and up to 2^56. Contents looked like headers, and tables
  were shuffled and had empty slots. About 194,000 steps were joins, of which 11,000 were refused.
- The places and holes in the ticket's eight cases, and joining 65,536 empty blocks from either end
  (2 ms).
- About 25 ways to copy, forge or reuse a handle, or to keep contents across a change, as through
  `NoRoomToJoin`, a closure, a constant, `..`, JSON or a private module. None of those compiles.
- A user's own claim about `join` at 1,000 bytes. It's proved, and it's refused when a copy of the
  package has a slip at just that capacity, as README.md says.
- The stack, in C libraries at 2,048 and 65,536 bytes. Making a heap needs no second copy of it, and
  a join took at most 320 bytes. The benchmark's times are near or below those in README.md.

### Named gaps that could hurt a user, for the owner to decide
All three are in README.md or NOTES.md, so I don't count them as bugs.

1. **A stale or stray handle can change a live block, with no panic.** In a `TinyHeap<64>`, allocate
   4 bytes, start over with `heap = TinyHeap<64>()`, allocate 4 again and write "mine". Writing
   "oops" through the old handle makes the new block read "oops". `join` has the same gap: if the
   first block holds "tiny" and the second handle is another heap's, at the same offset, the join
   succeeds and the block holds "tinytiny".
2. **`catch _` on a refused join loses the second block for good, and compiles.** In 2,048 bytes,
   allocate 700, 0, 700 and 0, and join the two large blocks with `catch _`. After freeing every
   handle that's left, 702 bytes are still taken, and the largest allocation is 701 and not 2,046.
   It bears on the open question in NOTES.md.
3. **One call that packs can take seconds in the largest heap.** With 65,536 slots and nearly as
   many blocks, `pack` took 1.8 s and `resize_making_room` 3.8 s. At 2,048 bytes it's under 4 ms.

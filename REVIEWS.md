# Reviews

## 2027-01-08, at 80cef02 (after `join`)
**No bug was found.**

### What I tried
- 1.8 million random steps through a built importer, compared after each with a new model that was
  written from the rules: every offset, every block's bytes, the audit and `usage`. They used every
  call, in 15 heaps of 1 to 65,536 bytes, 12 of which aren't proved capacities. Sizes were at each
  change of header, at just what was free, and up to 2^56. Contents looked like headers, and tables
  were shuffled and had empty slots. About 194,000 steps were joins, of which 11,000 were refused.
- The places and holes in the ticket's eight cases, and joining 65,536 empty blocks from either end
  (2 ms).
- About 25 ways to copy, forge or reuse a handle, or to keep contents across a change, as through
  `NoRoomToJoin`, a closure, a constant, `..`, JSON or a private module. None of those compiles.
- A user's own claim about `join` at 1,000 bytes. It's proved, and it's refused when a copy of the
  package has a slip at just that capacity, as README.md says.
- The stack, in C libraries at 2,048 and 65,536 bytes. Making a heap needs no second copy of it, and
  a join took at most 320 bytes. The benchmark's times are near or below those in README.md.

### Named gaps that could hurt a user, for the owner to decide
All three are in README.md or NOTES.md, so I don't count them as bugs.

1. **A stale or stray handle can change a live block, with no panic.** In a `TinyHeap<64>`, allocate
   4 bytes, start over with `heap = TinyHeap<64>()`, allocate 4 again and write "mine". Writing
   "oops" through the old handle makes the new block read "oops". `join` has the same gap: if the
   first block holds "tiny" and the second handle is another heap's, at the same offset, the join
   succeeds and the block holds "tinytiny".
2. **`catch _` on a refused join loses the second block for good, and compiles.** In 2,048 bytes,
   allocate 700, 0, 700 and 0, and join the two large blocks with `catch _`. After freeing every
   handle that's left, 702 bytes are still taken, and the largest allocation is 701 and not 2,046.
   It bears on the open question in NOTES.md.
3. **One call that packs can take seconds in the largest heap.** With 65,536 slots and nearly as
   many blocks, `pack` took 1.8 s and `resize_making_room` 3.8 s. At 2,048 bytes it's under 4 ms.

## 2027-01-08, at 3afdd5f (a second look, at what the first left out)
**No bug was found.**

### What I tried
- Other builds: JavaScript, Wasm and C without its library (`--freestanding`). Each ran 420,000
  random calls in heaps of 61, 2,048 and 65,536 bytes, lending slices of one table, and matched a
  new model's answers, offsets and bytes. The first two matched its audit too. A freestanding
  release for aarch64 passes, and needs 544 bytes for its own frames, but I couldn't run it.
- Stray handles, at random: 1.2 million runs that kept their handles across two restarts of the
  heap, two thirds of them in builds that keep every guard. None hung or went out of range, and the
  only panic was the documented one.
- The ticket's "the old calls keep their speed". At 2,048 bytes, the old benchmark's loads run the
  same number of instructions before and after `join`, to within 4 in 532 million.
- Slow patterns at 65,536 bytes. Growing and shrinking by ones takes 2 ms, and joining 32,768
  fragments in each of four orders at most 7 ms. Filling the heap above a one-byte hole takes 0.9 s.
- About 45 small callers. Copying a handle through `copy_from`, `fill`, `+`, `map`, `[x; n]` or
  `Frozen` doesn't compile, nor does moving a block in the middle of a write to it. Empty tables
  work. A capacity of 0 or 65,537 compiles, and panics where the heap is made.

### For the owner to decide
The first three are more cases of gaps that README.md names. The last two are traps for a caller, in
which the heap does what it's told.

1. **A stale handle in a lent table moves a pinned block, with no panic.** In a `TinyHeap<64>`, keep
   the handle of a block at 5, and start over. Allocate two blocks of 4, write "mine" in the second,
   and free the first. `pack` with just the stale handle answers 1. Allocate 4 and write "oops", and
   the handle that was never lent reads "oops".
2. **Each `NoRoom` that passes through a function loses its blocks for good.** In 2,048 bytes, a
   function allocates 700 and then 1,400, and its caller catches the refusal. After two tries, 1,404
   bytes are taken with no handle left, and the largest allocation is 642.
3. **A refusal can take as long as packing.** In 65,536 pinned empty blocks, with a table of as many
   empty slots, `resize_making_room` is refused after 5 s, even for a size of 2^56. At 2,048 it's
   5 ms.
4. **README.md's example of joining prints part of a message as if it were whole, if a join is
   refused.** Make its last fragment "join", and allocate an empty block after each of the two
   fragments. It prints "fragm", says nothing of the refusal, and exits with 0. Callers may copy it.
5. **Removing the second handle from a list inside the call can change which block is first.** With
   a list of blocks that hold "aaaa", "bbbb" and "cccc", `heap.join(edit list[1], list.remove(0))`
   compiles and makes "ccccaaaa", since Stet looks up `list[1]` after the removal.

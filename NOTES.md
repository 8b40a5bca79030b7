# Notes

## Open questions
- **Should a heap recognize its own handles?** It doesn't now. If two heaps each have a block at the
  same offset, one's handle silently reads, overwrites or frees the other's block. So does a handle
  that's kept after `heap = TinyHeap<2048>()`. A `Block<capacity>` type would cost no memory, but
  would only tell heaps of different sizes apart. Catching the rest takes an id in each heap and each
  handle, which costs bytes, and which the user would have to supply.
- **Should dropping a handle be a compile error?** Now it leaks the block, even when the drop comes
  from an uncaught `NoRoom`. A function that allocates 100 bytes and is then refused 2,000 fills two
  kilobytes in 20 tries. `must finish` on `Block` would stop that, but each call that can fail while
  a handle is held would need a `catch`, even in README.md's example.
- **How large can a heap be?** SPEC.md only names two kilobytes. The user picks any size from 1 to
  65,536 bytes, which is as far as a two-byte handle reaches.
- **What is the "maximum-sized block" when no block fills the heap exactly?** A header grows by a
  byte at two sizes, so no block takes exactly 245 or 2,294 bytes. In a heap or a hole of that
  length, the largest block keeps its shortest header, and the odd byte stays free as a hole.

## Rules that always hold
These assume that I use each handle with the heap that it came from.

1. My block's bytes never change unless I write them. A resize keeps all that still fit, even when
   the block moves or its header changes length.
2. No byte is lost. Each one belongs to a header, to contents that I asked for, or to a hole that I
   can use, and the audit shows which.
3. Once I've freed everything, I can allocate the largest block again.
4. Each block has the shortest header that describes it.
5. A resize uses the space on both sides of my block before it looks anywhere else.
6. I'm refused only if there's no room, and a refusal leaves all my blocks as they were.
7. The heap needs no memory from any other allocator, even for an audit. It takes two bytes beyond
   its capacity, and a handle takes two.
8. No call panics or hangs.
9. A double free or a use after free doesn't compile.

## Other rules
- A resize to size 0 keeps the block, which then takes one byte. Only `free` gives it up.
- A block that slides left goes to the very start of the hole before it, so what's left is one hole.
- A block that shrinks keeps its offset.
- No call moves another block to make room. "No room" means that no one stretch is long enough, even
  if the free bytes add up to more.
- The audit shows neighboring holes as one, whether or not a search has merged them yet.
- Contents aren't aligned.

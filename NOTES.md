# Notes

## Rules that always hold
These assume that I use each handle with the heap that it came from, and lend it only to that heap.

1. My block's bytes never change unless I write them. A resize keeps all that still fit, even when
   the block moves or its header changes length.
2. No byte is lost. Each one belongs to a header, to contents that I asked for, or to a hole that I
   can use, and the audit shows which.
3. Once I've freed everything, I can allocate the largest block again.
4. Each block has the shortest header that describes it.
5. A resize uses the space on both sides of my block before it looks anywhere else.
6. I'm refused only if there's no room, and a refusal leaves every block and handle as it was. A
   refused join gives me the second handle back.
7. The heap needs no memory from any other allocator, even for an audit, and no scratch memory that
   grows with the heap or a table. It takes two bytes beyond its capacity, and a handle takes two.
8. No call panics or hangs.
9. A double free or a use after free doesn't compile. Nor does joining a block to itself, or using
   the second handle after a join.
10. A block whose handle I don't lend is pinned. It never moves or changes, unless it's one that I'm
    resizing or joining.
11. Each handle that I lend stays in its slot, and still leads to its own block, with the same size
    and bytes.
12. If I lend every block's handle, I'm refused only when the heap's free bytes add up to too few.
13. A joined block holds exactly the first block's bytes and then the second's, and no other block
    moves or changes.
14. Two blocks that touch can always be joined, in either order, even in a full heap.
15. If all the free bytes add up to too few, a call that makes room is refused after a few walks
    over the headers, however long my table is.

## Other rules
- A heap has 1 to 65,536 bytes, which is as far as a two-byte handle reaches.
- No block takes exactly 245 or 2,294 bytes. In a heap or a hole of that length, the largest block
  keeps its shortest header, and the odd byte stays a hole.
- A heap needn't recognize its own handles, lent ones included, since that would cost bytes. But a
  join of two handles with one offset always panics, even if it would have had no room.
- Dropping a handle is legal, since some blocks are kept for good. Its block is then pinned.
- A resize to size 0 keeps the block, which then takes one byte. Only `free` gives it up, or
  a join in which it's the second block.
- A block that slides left goes to the very start of the hole before it, so what's left is one hole.
- A block that shrinks keeps its offset.
- `allocate` and `resize` move no other block. For them, "no room" means that no one stretch is long
  enough, even if the free bytes add up to more.
- Pinned blocks and the heap's ends divide it into bays. Packing a bay sets its blocks end to end
  from its start, in their present order, and leaves its free bytes as one hole at its end.
- A pack does that to every bay, can't fail, and answers how many blocks changed offset.
- An allocation that makes room does what `allocate` would, if that would succeed. Otherwise it
  packs just the lowest bay with enough free bytes, and puts the block right after that bay's
  blocks.
- A resize that makes room counts its block as lent, and does the first of these that works:
  1. what `resize` would;
  2. packing the block's own bay, with the block at its new size, so that later blocks may move up;
  3. packing the lowest other bay with enough free bytes, and moving the block to right after that
     bay's blocks.
- For those two calls, "no room" means that no one bay will do.
- A join frees its second block, and puts the joined block where `resize` would put the first at
  that size, if the second had been freed just before. It packs nothing. Either size may be 0.
- The audit shows neighboring holes as one, whether or not a search has merged them yet.
- Contents aren't aligned.

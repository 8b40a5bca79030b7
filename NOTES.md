# Notes

## Rules that always hold
These assume that I use each handle with the heap that it came from, and lend it only to that heap.

1. No call harms my blocks. Their sizes and bytes change only as I ask, even when a block moves or
   its header changes length. A resize keeps all the bytes that still fit, and a joined block holds
   exactly the first block's bytes and then the second's.
2. A block moves only if I resize it, join it or lend its handle. Each handle that I lend stays in
   its slot, and still leads to its own block.
3. No byte is lost. Each one belongs to a header, to contents that I asked for, or to a hole that I
   can use, and the audit shows which. So once I've freed everything, I can allocate the largest
   block again.
4. Each block has the shortest header that describes it.
5. A resize uses the space on both sides of my block before it looks anywhere else.
6. I'm refused only if there's no room. Two blocks that touch always have room to be joined, in
   either order, even in a full heap. If I lend every block's handle, there's no room only when the
   free bytes add up to too few. A refusal leaves every block and handle as it was, and a refused
   join gives me the second handle back.
7. No call panics or hangs. If all the free bytes add up to too few, a call that makes room is
   refused after a few walks over the headers, however long my table is.
8. The heap needs no memory from any other allocator, even for an audit, and no scratch memory that
   grows with the heap or a table. It takes two bytes beyond its capacity, and a handle takes two.
9. A double free or a use after free doesn't compile. Nor does joining a block to itself, or using
   the second handle after a join.

## Other rules
- No block takes exactly 245 or 2,294 bytes. In a heap or a hole of that length, the largest block
  keeps its shortest header, and the odd byte stays a hole.
- A block of size 0 is still a block, which takes one byte, and may be either one of a join. So a
  resize to 0 keeps the block. Only `free` gives it up, or a join in which it's the second block.
- A block that shrinks keeps its offset.
- Contents aren't aligned.

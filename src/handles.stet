// Handles, which only this package can make, and the tables in which a user lends them.
import ./extent { Extent }
import ./header

// The handle of an allocated block. It can't be copied, so a block can't be freed twice or used
// once it's freed. Nothing ties it to its heap, so use it only with the one that it came from, and
// not with a new one in the same variable. Dropping it doesn't free its block.
pub unique type Block {
  // Where the block's header is, as the audit reports it. Resizing or lending may change this.
  pub readonly offset: u16,
}

// This isn't a method, since importers could call one.
pub fn to(offset: u16) -> Block { Block { offset } }

// Finds the slot whose handle leads to this offset. A table is in any order, and there's no memory
// to index it in, so this may read all of it.
pub fn find(lent: [Block?], offset: Size) -> Size? {
  claim if result is some(slot) { slot < lent.size and offset_at(lent, slot) == offset }
  claim if result is none {
    every slot in 0..lent.size { offset_at(lent, slot) != offset }
  }

  lent.find_where(slot => offset_in(slot) == offset)
}

// Comparing this takes no branch on whether the slot is empty. With one, a large table whose empty
// slots are scattered was six times slower to search.
fn offset_in(slot: Block?) -> Int {
  if slot is some(block) { block.offset } else { -1 }
}

// Updates the handles of these blocks, which have moved together to start at `to`.
pub fn shift(edit lent: [Block?], blocks: Extent, to: Size) {
  require to + blocks.length() <= header.max_memory

  claim every slot in 0..lent.size {
    from = offset_at(old lent, slot)
    offset_at(lent, slot)
      == if blocks.start <= from < blocks.end { to + (from - blocks.start) } else { from }
  }

  for edit slot in lent {
    if edit slot is some(block) and blocks.start <= block.offset < blocks.end {
      block.offset = u16(to + (block.offset - blocks.start))
    }
  }
}

// The offset that a slot's handle leads to, or -1 if it has none. This is only for claims.
pub spec fn offset_at(lent: [Block?], slot: Int) -> Int {
  if 0 <= slot < lent.size and lent[slot] is some(block) { block.offset } else { -1 }
}

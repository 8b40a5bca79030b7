// The terms that the claims in tinyheap.stet are written in, and two lemmas. A user's own claims
// and proofs can use them too. None of this is compiled.
part of tinyheap

// Blocks and holes cover the heap with no gap or overlap, and a search would miss none of the
// holes. This can't be a claim on the type, since another heap's handle can break it.
pub spec fn TinyHeap.is_valid<capacity>(self) -> Bool {
  layout.only_blocks(@memory, 0, @search_start.value())
}

pub spec fn TinyHeap.has_block<capacity>(self, offset: Int) -> Bool {
  layout.is_block(@memory, offset)
}

pub spec fn TinyHeap.is_empty<capacity>(self) -> Bool {
  every offset in 0..capacity { not @has_block(offset) }
}

pub spec fn TinyHeap.owns<capacity>(self, block: Block) -> Bool {
  @is_valid() and @has_block(block.offset)
}

pub spec fn TinyHeap.contents<capacity>(self, offset: Int) -> [u8] {
  format.contents(@memory, offset)
}

// Whether start..end is inside the heap, and overlaps no block.
pub spec fn TinyHeap.is_free<capacity>(self, start: Int, end: Int) -> Bool {
  layout.is_free(@memory, start, end)
}

// Whether a block of this size could start here, without overlapping another or the heap's end.
pub spec fn TinyHeap.has_room<capacity>(self, offset: Int, size: Int) -> Bool {
  @is_free(offset, offset + format.shortest_span(size))
}

// The same, if the block at `block` weren't there.
pub spec fn TinyHeap.has_room_without<capacity>(self, block: Int, offset: Int, size: Int) -> Bool {
  layout.is_free_without(@memory, block, none, offset, offset + format.shortest_span(size))
}

// Whether `resize` would choose this place. A block stays where it is if it can. Failing that, it
// slides to the start of the free space before it, and failing that, it takes the lowest place that
// fits.
pub spec fn TinyHeap.resizes_to<capacity>(self, from: Int, to: Int, size: Int) -> Bool {
  layout.goes_to(@memory, from, none, to, format.shortest_span(size))
}

// Whether a block of this size could start here, if neither of these blocks were there.
pub spec fn TinyHeap.has_room_without_both<capacity>(
  self,
  first: Int,
  second: Int,
  offset: Int,
  size: Int,
) -> Bool {
  layout.is_free_without(@memory, first, second, offset, offset + format.shortest_span(size))
}

// Whether `join` would choose this place. `joining_is_like_resizing` ties it to `resizes_to`.
pub spec fn TinyHeap.joins_to<capacity>(self, first: Int, second: Int, to: Int, size: Int) -> Bool {
  layout.goes_to(@memory, first, second, to, format.shortest_span(size))
}

// Whether one of these blocks ends where the other starts.
pub spec fn TinyHeap.touch<capacity>(self, one: Int, other: Int) -> Bool {
  format.end_of(@memory, one) == other or format.end_of(@memory, other) == one
}

// Whether both heaps have a block here, with the same size and contents, or neither has one.
pub spec fn TinyHeap.same_block<capacity>(self, other: TinyHeap<capacity>, offset: Int) -> Bool {
  layout.same_block(other.memory, @memory, offset)
}

// How many bytes belong to no block.
pub spec fn TinyHeap.free_bytes<capacity>(self) -> Int {
  capacity - layout.block_bytes(@memory, capacity)
}

// Whether each handle in the table leads to a block of this heap, and no two to the same one.
pub spec fn TinyHeap.can_lend<capacity>(self, lent: [Block?]) -> Bool {
  @is_valid() and loans.is_fair(@memory, lent)
}

pub spec fn TinyHeap.is_pinned<capacity>(self, lent: [Block?], offset: Int) -> Bool {
  loans.is_pinned(@memory, lent, offset)
}

// Whether each slot still leads to its own block, with the same size and contents, or is still
// empty.
pub spec fn TinyHeap.kept_lent<capacity>(
  self,
  lent: [Block?],
  was: TinyHeap<capacity>,
  was_lent: [Block?],
) -> Bool {
  @is_valid() and loans.keeps_lent(was.memory, was_lent, @memory, lent)
}

// Whether both heaps have a pinned block here, with the same size and contents, or neither has one.
pub spec fn TinyHeap.same_pinned<capacity>(
  self,
  lent: [Block?],
  was: TinyHeap<capacity>,
  was_lent: [Block?],
  offset: Int,
) -> Bool {
  loans.same_pinned(was.memory, was_lent, @memory, lent, offset)
}

// Whether `rest` is what remains of this heap's audit, from this offset on.
pub spec fn TinyHeap.continues_audit<capacity>(self, rest: Audit, offset: Int) -> Bool {
  rest.is_at(@memory, offset)
}

// Whether two heaps are the same, apart from this block's contents.
pub spec fn TinyHeap.only_differs_inside<capacity>(
  self,
  other: TinyHeap<capacity>,
  block: Block,
) -> Bool {
  start = format.header_end(other.memory, block.offset)
  end = format.end_of(other.memory, block.offset)
  @search_start == other.search_start and format.same_outside(other.memory, @memory, start, end)
}

// A join goes where `resize` would put the first block just after the second was freed, and is
// refused when that would be. `freed` is any heap that `free` could leave.
pub proof fn joining_is_like_resizing<capacity>(
  heap: TinyHeap<capacity>,
  freed: TinyHeap<capacity>,
  first: Int,
  second: Int,
  size: Int,
) {
  require not freed.has_block(second)
  require every at in 0..capacity { at == second or freed.same_block(heap, at) }

  claim every to in 0..capacity {
    heap.joins_to(first, second, to, size) == freed.resizes_to(first, to, size)
  }

  claim every at in 0..capacity {
    heap.has_room_without_both(first, second, at, size) == freed.has_room_without(first, at, size)
  }

  layout.freeing_frees_its_span(heap.memory, freed.memory, second, first)
}

// A proof can cite this after a write through `bytes`.
pub proof fn writing_is_harmless<capacity>(
  before: TinyHeap<capacity>,
  after: TinyHeap<capacity>,
  block: Block,
) {
  require before.owns(block), after.only_differs_inside(before, block)

  claim after.owns(block)
  claim every at in 0..capacity { at == block.offset or after.same_block(before, at) }

  layout.writing_contents(before.memory, after.memory, block.offset)
}

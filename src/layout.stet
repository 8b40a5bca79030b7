// What a heap's memory holds as a whole, for claims to use. None of this is compiled.
//
// A block's contents can look like headers, so a byte only counts as one if a walk from the start
// of memory lands on it.
import ./format { contents, end_of, has_hole_tag, header_end, same_outside, shortest_span }

// Whether a walk over the headers that starts at `from` lands on `to`.
spec fn leads_to(memory: [u8], from: Int, to: Int) -> Bool {
  decreases to - from

  if from >= to { return from == to }
  end_of(memory, from) <= to and leads_to(memory, end_of(memory, from), to)
}

// Whether a block or a hole starts here, or the last one ends here.
pub spec fn is_boundary(memory: [u8], at: Int) -> Bool {
  opaque

  claim if at <= 0 { result == (at == 0) }

  leads_to(memory, 0, at)
}

// Whether the blocks and holes cover memory exactly, each starting where the one before it ends.
pub spec fn is_tiled(memory: [u8]) -> Bool { is_boundary(memory, memory.size) }

pub spec fn is_block(memory: [u8], at: Int) -> Bool {
  at < memory.size and is_boundary(memory, at) and not has_hole_tag(memory, at)
}

pub spec fn is_hole(memory: [u8], at: Int) -> Bool {
  at < memory.size and is_boundary(memory, at) and has_hole_tag(memory, at)
}

// Whether start..end is made of whole regions, in memory that's tiled.
pub spec fn is_stretch(memory: [u8], start: Int, end: Int) -> Bool {
  is_tiled(memory)
    and is_boundary(memory, start)
    and is_boundary(memory, end)
    and start <= end <= memory.size
}

pub spec fn only_blocks(memory: [u8], start: Int, end: Int) -> Bool {
  is_stretch(memory, start, end) and every at in start..end { not is_hole(memory, at) }
}

pub spec fn only_holes(memory: [u8], start: Int, end: Int) -> Bool {
  is_stretch(memory, start, end) and every at in start..end { not is_block(memory, at) }
}

// Whether start..end is empty, or is a single hole.
pub spec fn is_one_hole(memory: [u8], start: Int, end: Int) -> Bool {
  start == end or (is_hole(memory, start) and end_of(memory, start) == end)
}

// Whether no hole that starts before `end` is followed directly by another.
pub spec fn is_merged(memory: [u8], end: Int) -> Bool {
  every at in 0..end {
    not (is_hole(memory, at) and is_hole(memory, end_of(memory, at)))
  }
}

// Whether start..end is inside memory, and would overlap no block if these ones were freed. A
// resize leaves out one block, and a join two. This doesn't look at the holes, so a byte that the
// allocator had lost track of would count as free.
pub spec fn is_free_without(memory: [u8], one: Int?, other: Int?, start: Int, end: Int) -> Bool {
  0 <= start <= end <= memory.size and every at in 0..end {
    if at != one and at != other and is_block(memory, at) { end_of(memory, at) <= start }
  }
}

pub spec fn is_free(memory: [u8], start: Int, end: Int) -> Bool {
  is_free_without(memory, none, none, start, end)
}

// Whether `to` is the place for a block that's to take this span, with any `freed` block left out.
// It stays where it is if it can. Failing that, it slides to the start of the free space before it,
// and failing that, it takes the lowest place that fits.
pub spec fn goes_to(memory: [u8], block: Int, freed: Int?, to: Int, span: Int) -> Bool {
  if is_free_without(memory, block, freed, block, block + span) {
    to == block
  } else if any at in 0..block {
    is_free_without(memory, freed, none, at, block)
      and is_free_without(memory, block, freed, at, at + span)
  } {
    is_free_without(memory, freed, none, to, block)
      and not is_free_without(memory, freed, none, to - 1, block)
  } else {
    is_free_without(memory, freed, none, to, to + span)
      and every at in 0..to { not is_free_without(memory, freed, none, at, at + span) }
  }
}

// How many bytes the blocks that start before `end` take, with their headers.
pub spec fn block_bytes(memory: [u8], end: Int) -> Int {
  opaque

  if end <= 0 { return 0 }
  at = end - 1
  block_bytes(memory, at) + if is_block(memory, at) { end_of(memory, at) - at } else { 0 }
}

// Whether both memories have the same block here, or neither has one.
pub spec fn same_block(before: [u8], after: [u8], at: Int) -> Bool {
  is_block(after, at) == is_block(before, at)
    and if is_block(before, at) {
      end_of(after, at) == end_of(before, at) and contents(after, at) == contents(before, at)
    }
}

pub spec fn same_blocks(before: [u8], after: [u8]) -> Bool {
  after.size == before.size and every at in 0..before.size { same_block(before, after, at) }
}

pub spec fn same_regions_outside(before: [u8], after: [u8], start: Int, end: Int) -> Bool {
  every at in 0..before.size {
    start <= at < end
      or (same_block(before, after, at) and is_hole(after, at) == is_hole(before, at))
  }
}

// Whether the bytes that were in from..end are now at `to`.
pub spec fn is_copy(before: [u8], after: [u8], from: Int, end: Int, to: Int) -> Bool {
  0 <= from <= end <= before.size
    and 0 <= to
    and to + (end - from) <= after.size
    and after[to..to + (end - from)] == before[from..end]
}

// Whether just the blocks that were in from..end are now at `to`, with the same contents.
pub spec fn moves_blocks(before: [u8], after: [u8], from: Int, end: Int, to: Int) -> Bool {
  (every at in from..end {
    if is_block(before, at) {
      is_block(after, to + (at - from))
        and contents(after, to + (at - from)) == contents(before, at)
    }
  })
    and every at in to..to + (end - from) {
      if is_block(after, at) { is_block(before, from + (at - to)) }
    }
}

// A region ends at a boundary, and has none inside it.
pub proof fn next_boundary(memory: [u8], at: Int) {
  about is_boundary(memory, at), end_of(memory, at)

  require is_boundary(memory, at)

  claim is_boundary(memory, end_of(memory, at))

  claim every inside in at + 1..end_of(memory, at) { not is_boundary(memory, inside) } by {
    walk_goes_on(memory, 0, at, inside)
  }
}

pub proof fn holes_are_free(memory: [u8], start: Int, end: Int) {
  about only_holes(memory, start, end)

  require only_holes(memory, start, end)

  claim is_free(memory, start, end)
}

pub proof fn same_blocks_leave_same_space(before: [u8], after: [u8], span: Int) {
  require same_blocks(before, after)

  claim every at in 0..before.size {
    is_free(before, at, at + span) == is_free(after, at, at + span)
  }
}

pub proof fn freeing_frees_its_span(before: [u8], after: [u8], freed: Int, other: Int) {
  require after.size == before.size, not is_block(after, freed)
  require every at in 0..before.size { at == freed or same_block(before, after, at) }

  claim every start: Int {
    every end: Int {
      is_free(after, start, end) == is_free_without(before, freed, none, start, end)
    }
  }

  claim every start: Int {
    every end: Int {
      is_free_without(after, other, none, start, end)
        == is_free_without(before, other, freed, start, end)
    }
  }
}

// No free space starts among blocks that have no hole between them.
pub proof fn blocks_leave_no_gap(memory: [u8], start: Int, end: Int, span: Int) {
  require only_blocks(memory, start, end), span >= 1
  decreases end - start

  claim every at in start..end { not is_free(memory, at, at + span) }

  if start < end {
    blocks_leave_no_gap(memory, end_of(memory, start), end, span)
  }
}

pub proof fn own_span_is_room(memory: [u8], block: Int, size: Int) {
  require is_tiled(memory), is_block(memory, block), size >= 0

  claim if size <= contents(memory, block).size {
    is_free_without(memory, block, none, block, block + shortest_span(size))
  }
}

// If a span fits nowhere that touches a block, it doesn't fit lower in the free space before it
// either.
pub proof fn no_room_by_sliding(memory: [u8], block: Int, freed: Int?, span: Int) {
  require span >= 1
  require every at in block - span..=block {
    not is_free_without(memory, block, freed, at, at + span)
  }

  claim every at in 0..block {
    not (is_free_without(memory, freed, none, at, block)
      and is_free_without(memory, block, freed, at, at + span))
  }
}

// What passing one block or hole does to the count of block bytes.
pub proof fn counting_a_region(memory: [u8], at: Int) {
  require is_boundary(memory, at), at < memory.size

  spec end = end_of(memory, at)

  claim block_bytes(memory, end)
    == block_bytes(memory, at) + if is_block(memory, at) { end - at } else { 0 }
}

// Passing bytes at which no block starts leaves the count as it was.
pub proof fn counting_no_block(memory: [u8], start: Int, end: Int) {
  require 0 <= start <= end, every at in start..end { not is_block(memory, at) }
  decreases end - start

  claim block_bytes(memory, end) == block_bytes(memory, start)

  if start < end { counting_no_block(memory, start, end - 1) }
}

// No stretch has more free bytes than the whole of memory.
pub proof fn free_bytes_of_part(memory: [u8], start: Int, end: Int) {
  require is_stretch(memory, start, end)

  claim end - start - (block_bytes(memory, end) - block_bytes(memory, start))
    <= memory.size - block_bytes(memory, memory.size)

  blocks_fit(memory, 0, start)
  blocks_fit(memory, end, memory.size)
}

// The blocks in a stretch take no more bytes than it has.
proof fn blocks_fit(memory: [u8], start: Int, end: Int) {
  require is_stretch(memory, start, end)
  decreases end - start

  claim block_bytes(memory, end) - block_bytes(memory, start) <= end - start

  if start < end {
    counting_a_region(memory, start)
    blocks_fit(memory, end_of(memory, start), end)
  }
}

// Nearly every change to the layout writes one or two regions over a stretch. That leaves memory
// tiled, and each region outside the stretch as it was.
pub proof fn rewriting_a_stretch(before: [u8], after: [u8], start: Int, end: Int) {
  require is_stretch(before, start, end), same_outside(before, after, start, end)
  require end_of(after, start) == end or end_of(after, end_of(after, start)) == end

  claim is_stretch(after, start, end)
  claim every at in start + 1..end { is_boundary(after, at) == (at == end_of(after, start)) }
  claim same_regions_outside(before, after, start, end)

  // No region straddles an end of the stretch, so each one outside it keeps all of its bytes.
  prove every at in 0..before.size {
    if is_boundary(before, at) and not (start <= at < end) { reads_the_same(before, after, at) }
  }

  same_walk(before, after, 0, start)
  same_walk(before, after, end, before.size)
}

// The other change writes one region, then a copy of the regions in from..from_end, and perhaps one
// more.
pub proof fn rewriting_around_a_copy(
  before: [u8],
  after: [u8],
  start: Int,
  end: Int,
  from: Int,
  from_end: Int,
) {
  spec to = end_of(after, start)
  spec to_end = to + (from_end - from)

  require is_stretch(before, start, end), same_outside(before, after, start, end)
  require is_stretch(before, from, from_end),
    to_end <= end,
    is_copy(before, after, from, from_end, to)
  require to_end == end or end_of(after, to_end) == end

  claim is_stretch(after, start, end) and is_boundary(after, to_end)
  claim moves_blocks(before, after, from, from_end, to)
  claim same_regions_outside(before, after, start, end)

  prove every at in 0..before.size {
    if is_boundary(before, at) and not (start <= at < end) { reads_the_same(before, after, at) }
  }

  same_walk(before, after, 0, start)
  copied_walk(before, after, from, from_end, to)
  same_walk(before, after, end, before.size)
}

// Whatever is written in a block, even if it looks like a header, the layout stays the same.
pub proof fn writing_contents(before: [u8], after: [u8], block: Int) {
  require is_tiled(before), is_block(before, block)
  require same_outside(before, after, header_end(before, block), end_of(before, block))

  claim is_tiled(after) and is_block(after, block)
  claim same_regions_outside(before, after, block, block + 1)

  rewriting_a_stretch(before, after, block, end_of(before, block))
}

proof fn walk_goes_on(memory: [u8], from: Int, via: Int, to: Int) {
  require leads_to(memory, from, via), via <= to
  decreases via - from

  claim leads_to(memory, from, to) == leads_to(memory, via, to)

  if from < via { walk_goes_on(memory, end_of(memory, from), via, to) }
}

proof fn same_walk(before: [u8], after: [u8], from: Int, to: Int) {
  require is_boundary(before, from), is_boundary(after, from), is_boundary(before, to), from <= to
  require every at in from..to {
    if is_boundary(before, at) { end_of(after, at) == end_of(before, at) }
  }

  decreases to - from

  claim every at in from..=to { is_boundary(after, at) == is_boundary(before, at) }

  if from < to { same_walk(before, after, end_of(before, from), to) }
}

proof fn copied_walk(before: [u8], after: [u8], from: Int, end: Int, to: Int) {
  require is_boundary(before, from), is_boundary(before, end), is_boundary(after, to)
  require is_copy(before, after, from, end, to)
  decreases end - from

  claim is_boundary(after, to + (end - from)) and moves_blocks(before, after, from, end, to)

  if from < end {
    next = end_of(before, from)
    copied_region(before, after, from, to)
    copied_walk(before, after, next, end, to + (next - from))
  }
}

proof fn copied_region(before: [u8], after: [u8], from: Int, to: Int) {
  require is_copy(before, after, from, end_of(before, from), to)

  claim has_hole_tag(after, to) == has_hole_tag(before, from)
  claim end_of(after, to) == to + (end_of(before, from) - from)
  claim contents(after, to) == contents(before, from)
}

spec fn reads_the_same(before: [u8], after: [u8], at: Int) -> Bool {
  has_hole_tag(after, at) == has_hole_tag(before, at)
    and end_of(after, at) == end_of(before, at)
    and contents(after, at) == contents(before, at)
}

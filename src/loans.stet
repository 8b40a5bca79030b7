// What a table of lent handles means for a heap's memory, for claims to use. None of this is
// compiled.
import ./format { contents, end_of, shortest_span }
import ./handles { Block, offset_at }
import ./layout { is_block, is_boundary, is_free, is_tiled, same_block, same_blocks }

// Whether memory is tiled, and each handle in the table leads to a block of its own.
pub spec fn is_fair(memory: [u8], lent: [Block?]) -> Bool {
  is_tiled(memory)
    and (every slot in 0..lent.size {
      offset_at(lent, slot) < 0 or is_block(memory, offset_at(lent, slot))
    })
    and every j in 0..lent.size {
      every i in 0..j {
        offset_at(lent, i) < 0 or offset_at(lent, i) != offset_at(lent, j)
      }
    }
}

pub spec fn is_pinned(memory: [u8], lent: [Block?], at: Int) -> Bool {
  is_block(memory, at) and every slot in 0..lent.size { offset_at(lent, slot) != at }
}

// Whether both have a pinned block here, with the same size and contents, or neither has one.
pub spec fn same_pinned(
  before: [u8],
  was_lent: [Block?],
  after: [u8],
  lent: [Block?],
  at: Int,
) -> Bool {
  is_pinned(after, lent, at) == is_pinned(before, was_lent, at)
    and if is_pinned(before, was_lent, at) { same_block(before, after, at) }
}

// Whether each slot that was empty still is, and each other one leads to a block of its own with
// the size and contents that its block had.
pub spec fn keeps_lent(before: [u8], was_lent: [Block?], after: [u8], lent: [Block?]) -> Bool {
  is_fair(after, lent) and lent.size == was_lent.size and every slot in 0..lent.size {
    (from, to) = (offset_at(was_lent, slot), offset_at(lent, slot))
    (to < 0) == (from < 0) and (from < 0 or contents(after, to) == contents(before, from))
  }
}

// Whether a change did no more than move lent blocks.
pub spec fn only_moves_lent(before: [u8], was_lent: [Block?], after: [u8], lent: [Block?]) -> Bool {
  keeps_lent(before, was_lent, after, lent)
    and every at in 0..before.size { same_pinned(before, was_lent, after, lent, at) }
}

// How many bytes the blocks that start before `end` take, with their headers.
pub spec fn block_bytes(memory: [u8], end: Int) -> Int {
  opaque

  if end <= 0 { return 0 }
  at = end - 1
  block_bytes(memory, at) + if is_block(memory, at) { end_of(memory, at) - at } else { 0 }
}

// Where the last pinned block that starts before `at` ends, or 0 if there's none.
pub spec fn bay_start(memory: [u8], lent: [Block?], at: Int) -> Int {
  opaque

  if at <= 0 { return 0 }
  if is_pinned(memory, lent, at - 1) {
    end_of(memory, at - 1)
  } else {
    bay_start(memory, lent, at - 1)
  }
}

pub spec fn is_bay_end(memory: [u8], lent: [Block?], at: Int) -> Bool {
  at == memory.size or is_pinned(memory, lent, at)
}

// Where the blocks that come before `at` in its bay would end, if they were set end to end from the
// bay's start. Packing puts a block that's at `at` there.
pub spec fn packed_end(memory: [u8], lent: [Block?], at: Int) -> Int {
  start = bay_start(memory, lent, at)
  start + block_bytes(memory, at) - block_bytes(memory, start)
}

// Whether a bay ends here whose free bytes add up to a block of this size and its header.
pub spec fn bay_has_room(memory: [u8], lent: [Block?], end: Int, size: Int) -> Bool {
  is_bay_end(memory, lent, end) and shortest_span(size) <= end - packed_end(memory, lent, end)
}

// Where the lowest bay that has room for this size ends.
pub spec fn lowest_bay_end(memory: [u8], lent: [Block?], size: Int) -> Int? {
  opaque

  claim if result is some(end) {
    0 <= end <= memory.size and bay_has_room(memory, lent, end, size)
  }

  claim every end in 0..(result else memory.size + 1) { not bay_has_room(memory, lent, end, size) }

  range_list(0, memory.size + 1).find_where(end => bay_has_room(memory, lent, end, size))
}

// Whether the handles in start..end have gone to where packing puts them, and no other has changed.
pub spec fn packs(before: [u8], was_lent: [Block?], lent: [Block?], start: Int, end: Int) -> Bool {
  lent.size == was_lent.size and every slot in 0..lent.size {
    from = offset_at(was_lent, slot)
    offset_at(lent, slot)
      == if start <= from < end { packed_end(before, was_lent, from) } else { from }
  }
}

pub spec fn count_moved(was_lent: [Block?], lent: [Block?]) -> Int {
  range_list(0, lent.size).count(slot => offset_at(lent, slot) != offset_at(was_lent, slot))
}

// What passing one block or hole does to a bay's start and to the count of block bytes.
pub proof fn passing_a_region(memory: [u8], lent: [Block?], at: Int) {
  require is_boundary(memory, at), at < memory.size

  spec end = end_of(memory, at)

  claim bay_start(memory, lent, end)
    == if is_pinned(memory, lent, at) { end } else { bay_start(memory, lent, at) }
  claim block_bytes(memory, end)
    == block_bytes(memory, at) + if is_block(memory, at) { end - at } else { 0 }

  passing_no_block(memory, lent, at + 1, end)
}

// A search that's refused merges holes, which changes nothing about the bays.
pub proof fn same_blocks_make_same_bays(before: [u8], after: [u8], lent: [Block?], size: Int) {
  require same_blocks(before, after)

  claim every at in 0..=before.size {
    bay_start(after, lent, at) == bay_start(before, lent, at)
      and block_bytes(after, at) == block_bytes(before, at)
  } by {
    same_up_to(before, after, lent, at)
  }

  claim every at in 0..=before.size {
    packed_end(after, lent, at) == packed_end(before, lent, at)
  } by {
    same_up_to(before, after, lent, at)
    same_up_to(before, after, lent, bay_start(before, lent, at))
  }

  claim lowest_bay_end(after, lent, size) == lowest_bay_end(before, lent, size)
}

proof fn same_up_to(before: [u8], after: [u8], lent: [Block?], at: Int) {
  require same_blocks(before, after)
  decreases at

  claim bay_start(after, lent, at) == bay_start(before, lent, at)
  claim block_bytes(after, at) == block_bytes(before, at)

  if at > 0 { same_up_to(before, after, lent, at - 1) }
}

// With nothing pinned, the whole of memory is one bay.
pub proof fn one_bay(memory: [u8], lent: [Block?], spared: Int) {
  require every at in 0..memory.size { at == spared or not is_pinned(memory, lent, at) }

  claim every at in 0..=min(spared, memory.size) { bay_start(memory, lent, at) == 0 }
  claim block_bytes(memory, 0) == 0
}

// If no block before this one is lent, packing takes it to the start of the free space before it.
pub proof fn packing_alone(memory: [u8], lent: [Block?], block: Int) {
  require is_tiled(memory), is_block(memory, block)
  require every at in 0..block { is_block(memory, at) == is_pinned(memory, lent, at) }

  spec to = packed_end(memory, lent, block)

  claim is_free(memory, to, block) and not is_free(memory, to - 1, block)

  start_of_bay(memory, lent, block, block)
  passing_no_block(memory, lent, bay_start(memory, lent, block), block)
}

// A bay starts at the start of memory or at the end of a pinned block, and has none inside it.
proof fn start_of_bay(memory: [u8], lent: [Block?], at: Int, boundary: Int) {
  require 0 <= at <= boundary, is_boundary(memory, boundary)
  decreases at

  spec start = bay_start(memory, lent, at)

  claim 0 <= start <= boundary and not is_free(memory, start - 1, start)
  claim every other in 0..at {
    if is_pinned(memory, lent, other) { end_of(memory, other) <= start }
  }

  if at > 0 { start_of_bay(memory, lent, at - 1, boundary) }
}

proof fn passing_no_block(memory: [u8], lent: [Block?], start: Int, end: Int) {
  require 0 <= start <= end, every at in start..end { not is_block(memory, at) }
  decreases end - start

  claim bay_start(memory, lent, end) == bay_start(memory, lent, start)
  claim block_bytes(memory, end) == block_bytes(memory, start)

  if start < end { passing_no_block(memory, lent, start, end - 1) }
}

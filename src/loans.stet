// What a table of lent handles means for a heap's memory, for claims to use. None of this is
// compiled.
import ./format { contents, end_of, growth, is_resized, shortest_span }
import ./handles { Block, offset_at }
import ./layout {
  block_bytes, is_block, is_boundary, is_free, is_stretch, is_tiled, same_block, same_blocks,
}

// Whether memory is tiled, and each handle in the table leads to a block of its own.
pub spec fn is_fair(memory: [u8], lent: [Block?]) -> Bool {
  is_tiled(memory)
    and (every slot in 0..lent.size {
      offset_at(lent, slot) < 0 or is_block(memory, offset_at(lent, slot))
    })
    and every j in 0..lent.size {
      every i in 0..j {
        offset_at(lent, i) < 0 or offset_at(lent, i) != offset_at(lent, j)
      }
    }
}

pub spec fn is_pinned(memory: [u8], lent: [Block?], at: Int) -> Bool {
  is_block(memory, at) and every slot in 0..lent.size { offset_at(lent, slot) != at }
}

// Whether both have a pinned block here, with the same size and contents, or neither has one.
pub spec fn same_pinned(
  before: [u8],
  was_lent: [Block?],
  after: [u8],
  lent: [Block?],
  at: Int,
) -> Bool {
  is_pinned(after, lent, at) == is_pinned(before, was_lent, at)
    and if is_pinned(before, was_lent, at) { same_block(before, after, at) }
}

// Whether each slot that was empty still is, and each other one leads to a block of its own with
// the size and contents that its block had.
pub spec fn keeps_lent(before: [u8], was_lent: [Block?], after: [u8], lent: [Block?]) -> Bool {
  is_fair(after, lent) and lent.size == was_lent.size and every slot in 0..lent.size {
    (from, to) = (offset_at(was_lent, slot), offset_at(lent, slot))
    (to < 0) == (from < 0) and (from < 0 or contents(after, to) == contents(before, from))
  }
}

// Whether a change did no more than move lent blocks.
pub spec fn only_moves_lent(before: [u8], was_lent: [Block?], after: [u8], lent: [Block?]) -> Bool {
  keeps_lent(before, was_lent, after, lent)
    and every at in 0..before.size { same_pinned(before, was_lent, after, lent, at) }
}

// Whether a change moved lent blocks, took the block at `from` to `to` with a new size, and did no
// more. That block isn't in the table.
pub spec fn only_resizes(
  before: [u8],
  was_lent: [Block?],
  after: [u8],
  lent: [Block?],
  from: Int,
  to: Int,
  size: Int,
) -> Bool {
  keeps_lent(before, was_lent, after, lent)
    and is_pinned(after, lent, to)
    and is_resized(contents(before, from), contents(after, to), size)
    and (to == from or not (is_pinned(after, lent, from) or is_pinned(before, was_lent, to)))
    and every at in 0..before.size {
      at == from or at == to or same_pinned(before, was_lent, after, lent, at)
    }
}

// Where the last pinned block that starts before `at` ends, or 0 if there's none.
pub spec fn bay_start(memory: [u8], lent: [Block?], at: Int) -> Int {
  opaque

  claim result >= 0

  if at <= 0 { return 0 }
  if is_pinned(memory, lent, at - 1) {
    end_of(memory, at - 1)
  } else {
    bay_start(memory, lent, at - 1)
  }
}

pub spec fn is_bay_end(memory: [u8], lent: [Block?], at: Int) -> Bool {
  at == memory.size or is_pinned(memory, lent, at)
}

// Where the blocks that come before `at` in its bay would end, if they were set end to end from the
// bay's start. Packing puts a block that's at `at` there.
pub spec fn packed_end(memory: [u8], lent: [Block?], at: Int) -> Int {
  start = bay_start(memory, lent, at)
  start + block_bytes(memory, at) - block_bytes(memory, start)
}

// Whether a bay ends here whose free bytes add up to a block of this size and its header.
pub spec fn bay_has_room(memory: [u8], lent: [Block?], end: Int, size: Int) -> Bool {
  is_bay_end(memory, lent, end) and shortest_span(size) <= end - packed_end(memory, lent, end)
}

// Where the lowest bay that has room for this size ends.
pub spec fn lowest_bay_end(memory: [u8], lent: [Block?], size: Int) -> Int? {
  opaque

  claim if result is some(end) {
    0 <= end <= memory.size and bay_has_room(memory, lent, end, size)
  }

  claim every end in 0..(result else memory.size + 1) { not bay_has_room(memory, lent, end, size) }

  range_list(0, memory.size + 1).find_where(end => bay_has_room(memory, lent, end, size))
}

// Whether the handles in start..end have gone to where packing puts them, and no other has changed.
pub spec fn packs(before: [u8], was_lent: [Block?], lent: [Block?], start: Int, end: Int) -> Bool {
  lent.size == was_lent.size and every slot in 0..lent.size {
    from = offset_at(was_lent, slot)
    offset_at(lent, slot)
      == if start <= from < end { packed_end(before, was_lent, from) } else { from }
  }
}

// Where a block's bay ends, if the block counts as lent.
pub spec fn own_bay_end(memory: [u8], lent: [Block?], block: Int) -> Int {
  opaque

  decreases memory.size - block

  claim if block < memory.size {
    block < result <= memory.size and is_bay_end(memory, lent, result)
  }

  claim every at in block + 1..result { not is_pinned(memory, lent, at) }

  if block + 1 >= memory.size or is_pinned(memory, lent, block + 1) { return block + 1 }
  own_bay_end(memory, lent, block + 1)
}

// Whether the free bytes of a block's own bay cover its growth.
pub spec fn own_bay_has_room(memory: [u8], lent: [Block?], block: Int, size: Int) -> Bool {
  (start, end) = (bay_start(memory, lent, block), own_bay_end(memory, lent, block))
  growth(memory, block, size)
    <= end - start - (block_bytes(memory, end) - block_bytes(memory, start))
}

// Whether the handles in a block's own bay have gone to where packing puts them, with the block at
// this size, and no other has changed.
pub spec fn packs_around(
  before: [u8],
  was_lent: [Block?],
  lent: [Block?],
  block: Int,
  size: Int,
) -> Bool {
  opaque

  (start, end) = (bay_start(before, was_lent, block), own_bay_end(before, was_lent, block))
  lent.size == was_lent.size and every slot in 0..lent.size {
    from = offset_at(was_lent, slot)
    packed = start + block_bytes(before, from) - block_bytes(before, start)
    offset_at(lent, slot)
      == if from < start or from >= end {
        from
      } else if from < block {
        packed
      } else {
        packed + growth(before, block, size)
      }
  }
}

pub spec fn count_moved(was_lent: [Block?], lent: [Block?]) -> Int {
  range_list(0, lent.size).count(slot => offset_at(lent, slot) != offset_at(was_lent, slot))
}

// Two changes that only move lent blocks make one such change.
pub proof fn moving_more(
  first: [u8],
  first_lent: [Block?],
  second: [u8],
  second_lent: [Block?],
  third: [u8],
  third_lent: [Block?],
) {
  require second.size == first.size, only_moves_lent(first, first_lent, second, second_lent)
  require only_moves_lent(second, second_lent, third, third_lent)

  claim only_moves_lent(first, first_lent, third, third_lent)
}

// What passing one block or hole does to a bay's start.
pub proof fn passing_a_region(memory: [u8], lent: [Block?], at: Int) {
  require is_boundary(memory, at), at < memory.size

  spec end = end_of(memory, at)

  claim bay_start(memory, lent, end)
    == if is_pinned(memory, lent, at) { end } else { bay_start(memory, lent, at) }
}

// A search that's refused merges holes, which changes nothing about the bays.
pub proof fn same_blocks_make_same_bays(before: [u8], after: [u8], lent: [Block?], size: Int) {
  require same_blocks(before, after)

  claim every at in 0..=before.size {
    bay_start(after, lent, at) == bay_start(before, lent, at)
      and block_bytes(after, at) == block_bytes(before, at)
  }

  claim every at in 0..=before.size { packed_end(after, lent, at) == packed_end(before, lent, at) }

  claim lowest_bay_end(after, lent, size) == lowest_bay_end(before, lent, size)
}

// So a resize that follows it has the same choices, and gives the table the same offsets.
pub proof fn same_blocks_resize_the_same(
  before: [u8],
  after: [u8],
  was_lent: [Block?],
  lent: [Block?],
  block: Int,
  size: Int,
) {
  require same_blocks(before, after), is_block(before, block)

  claim own_bay_end(after, was_lent, block) == own_bay_end(before, was_lent, block)
  claim own_bay_has_room(after, was_lent, block, size)
    == own_bay_has_room(before, was_lent, block, size)
  claim if packs_around(after, was_lent, lent, block, size) {
    packs_around(before, was_lent, lent, block, size)
  }

  claim if lowest_bay_end(before, was_lent, size) is some(end)
      and packs(after, was_lent, lent, bay_start(after, was_lent, end), end) {
    packs(before, was_lent, lent, bay_start(before, was_lent, end), end)
  }

  same_blocks_make_same_bays(before, after, was_lent, size)
}

// With nothing pinned, the whole of memory is one bay.
pub proof fn one_bay(memory: [u8], lent: [Block?], spared: Int) {
  require every at in 0..memory.size { at == spared or not is_pinned(memory, lent, at) }

  claim every at in 0..=min(spared, memory.size) { bay_start(memory, lent, at) == 0 }
  claim block_bytes(memory, 0) == 0
}

// A block that fits in a bay needs no more than all the free bytes.
pub proof fn no_bay_has_more_room(memory: [u8], lent: [Block?], size: Int) {
  require is_tiled(memory)

  claim if lowest_bay_end(memory, lent, size) is not none {
    shortest_span(size) <= memory.size - block_bytes(memory, memory.size)
  }

  if lowest_bay_end(memory, lent, size) is some(end) {
    start_of_bay(memory, lent, end, end)
    layout.free_bytes_of_part(memory, bay_start(memory, lent, end), end)
  }
}

// Nor does a block that grows in its own bay.
pub proof fn own_bay_has_no_more_room(memory: [u8], lent: [Block?], block: Int, size: Int) {
  require is_tiled(memory), is_block(memory, block)

  claim if own_bay_has_room(memory, lent, block, size) {
    growth(memory, block, size) <= memory.size - block_bytes(memory, memory.size)
  }

  layout.free_bytes_of_part(
    memory,
    bay_start(memory, lent, block),
    own_bay_end(memory, lent, block),
  )
}

// Between two boundaries with no pinned block between them, the bay is the same, and the blocks
// take no more bytes than there are.
pub proof fn within_a_bay(memory: [u8], lent: [Block?], start: Int, end: Int) {
  require is_boundary(memory, start), is_boundary(memory, end), start <= end <= memory.size
  require every at in start..end { not is_pinned(memory, lent, at) }
  decreases end - start

  claim every at in start..=end {
    if is_boundary(memory, at) {
      bay_start(memory, lent, at) == bay_start(memory, lent, start)
        and 0 <= block_bytes(memory, at) - block_bytes(memory, start) <= at - start
    }
  }

  if start < end {
    passing_a_region(memory, lent, start)
    layout.counting_a_region(memory, start)
    within_a_bay(memory, lent, end_of(memory, start), end)
  }
}

// If no block before this one is lent, packing takes it to the start of the free space before it.
pub proof fn packing_alone(memory: [u8], lent: [Block?], block: Int) {
  require is_tiled(memory), is_block(memory, block)
  require every at in 0..block { is_block(memory, at) == is_pinned(memory, lent, at) }

  spec to = packed_end(memory, lent, block)

  claim is_free(memory, to, block) and not is_free(memory, to - 1, block)

  start_of_bay(memory, lent, block, block)
  layout.counting_no_block(memory, bay_start(memory, lent, block), block)
}

// A bay starts at the start of memory or at the end of a pinned block, and has none inside it.
proof fn start_of_bay(memory: [u8], lent: [Block?], at: Int, boundary: Int) {
  require 0 <= at <= boundary, is_boundary(memory, boundary)
  decreases at

  spec start = bay_start(memory, lent, at)

  claim 0 <= start <= boundary and not is_free(memory, start - 1, start)
  claim is_boundary(memory, start)
  claim every other in 0..at {
    if is_pinned(memory, lent, other) { end_of(memory, other) <= start }
  }

  if at > 0 { start_of_bay(memory, lent, at - 1, boundary) }
}

// Finds room for a block in a heap's memory, and lays the block out there. A *room* is an extent
// that a block may take, and it starts and ends where a block or a hole does.
import ./extent { Extent }
import ./format { contents, end_of, has_hole_tag, is_resized, same_outside, shortest_span, size_at }
import ./header
import ./layout {
  is_block, is_free, is_free_without, is_hole, is_merged, is_one_hole, is_stretch, is_tiled,
  only_blocks, only_holes, moves_blocks, same_block, same_blocks, same_regions_outside,
}

// The room for a block's new size. An adjacent one includes the block's old span. The room alone
// doesn't say which it is, since a stray handle may lead into a distant one.
pub data Place { room: Extent, is_adjacent: Bool }

// Returns where the first hole in start..end is, or `end` if there's none.
pub fn skip_blocks(memory: [u8], start: Size, end: Size) -> Size {
  require start <= end <= memory.size

  claim start <= result <= memory.size
  claim result >= end or header.is_hole(memory, result)
  claim if is_stretch(memory, start, end) { result <= end and only_blocks(memory, start, result) }
  claim before header.wrong_heap() { not is_stretch(memory, start, end) }

  var at = start
  while at < end and not header.is_hole(memory, at) {
    invariant if is_stretch(memory, start, end) { at <= end and only_blocks(memory, start, at) }

    at += header.block_span(memory, at)
  }

  at
}

// Returns where the first hole is, or where the last block is if there's none.
pub fn best_search_start(memory: [u8]) -> Size {
  require memory.size >= 1

  claim result < memory.size
  claim if is_tiled(memory) { only_blocks(memory, 0, result) }
  claim before header.wrong_heap() { not is_tiled(memory) }

  var at = 0
  while not header.is_hole(memory, at) and at + header.block_span(memory, at) < memory.size {
    at += header.block_span(memory, at)
  }

  at
}

// Returns where the first block from `start` on is, or the end of memory if there's none.
pub fn skip_holes(memory: [u8], start: Size) -> Size {
  require start <= memory.size

  claim start <= result <= memory.size
  claim result == memory.size or not header.is_hole(memory, result)
  claim if is_stretch(memory, start, memory.size) { only_holes(memory, start, result) }
  claim before header.wrong_heap() { not is_stretch(memory, start, memory.size) }

  var at = start
  while at < memory.size and header.is_hole(memory, at) {
    invariant if is_stretch(memory, start, memory.size) { only_holes(memory, start, at) }

    at += header.hole_span(memory, at)
  }

  at
}

// Finds the first hole that fits a block of this size, and merges the neighboring holes that it
// passes. Those in the room that it returns are merged when a block is placed there.
pub fn first_fit(edit memory: [u8], first_hole: Size, size: Size) -> Extent? {
  require memory.size <= header.max_memory
  require first_hole >= memory.size or header.is_hole(memory, first_hole)

  spec is_valid = only_blocks(old memory, 0, first_hole)
  spec span = shortest_span(size)

  claim if result is some(room) { room.end <= memory.size and room.fits(size) }
  claim if is_valid and result is some(room) {
    only_holes(memory, room.start, room.end) and is_free(old memory, room.start, room.end)
  }

  claim if is_valid {
    every at in 0..(result?.start else memory.size) { not is_free(old memory, at, at + span) }
  }

  claim if is_valid {
    only_blocks(memory, 0, first_hole) and same_blocks(old memory, memory)
  }

  claim if is_valid { is_merged(memory, result?.start else memory.size) }
  claim before header.wrong_heap() { not is_valid }

  proof if is_valid { layout.blocks_leave_no_gap(memory, 0, first_hole, span) }
  var start = first_hole
  while start < memory.size {
    invariant if is_valid { is_stretch(memory, first_hole, start) }
    invariant if is_valid {
      only_blocks(memory, 0, first_hole) and same_blocks(old memory, memory)
    }

    // The block fits nowhere that the search has passed, so the first room that fits is the lowest.
    invariant if is_valid {
      every at in 0..start { not is_free(old memory, at, at + span) }
    }

    invariant if is_valid { is_merged(memory, start) }
    decreases memory.size - start

    room = Extent { start, end: skip_holes(memory, start) }
    if room.fits(size) { return room }
    merge_holes(edit memory, room)
    start = skip_blocks(memory, room.end, memory.size)
    proof if is_valid {
      layout.blocks_leave_no_gap(memory, room.end, start, span)
      layout.same_blocks_leave_same_space(old memory, memory, span)
    }
  }

  none
}

pub fn merge_holes(edit memory: [u8], room: Extent) {
  require room.start < room.end <= memory.size <= header.max_memory

  spec is_valid = only_holes(old memory, room.start, room.end)

  claim has_hole_tag(memory, room.start) and end_of(memory, room.start) == room.end
  claim same_outside(old memory, memory, room.start, room.end)
  claim if is_valid {
    is_stretch(memory, room.start, room.end) and same_blocks(old memory, memory)
  }

  claim if is_valid {
    same_regions_outside(old memory, memory, room.start, room.end)
  }

  header.write_hole(edit memory, room.start, room.end - room.start)
  proof if is_valid {
    layout.rewriting_a_stretch(old memory, memory, room.start, room.end)
  }
}

// Finds room for a block's new size in its own span and the free space beside it. The span of a
// `freed` block counts as free. The space before the block is only taken if it's needed, since
// finding it takes a walk, and using it moves the contents.
pub fn adjacent_fit(
  memory: [u8],
  search_start: Size,
  block: Size,
  freed: Size?,
  size: Size,
) -> Extent? {
  spec is_valid = only_blocks(memory, 0, search_start)
    and is_block(memory, block)
    and if freed is some(other) { other != block and is_block(memory, other) }
  spec span = shortest_span(size)

  claim if result is some(room) { room.end <= memory.size and room.fits(size) }
  claim if is_valid and result is some(room) {
    room.has(block)
      and is_stretch(memory, room.start, room.end)
      and is_free_without(memory, block, freed, room.start, room.end)
  }

  claim if is_valid and result is some(room) {
    if is_free_without(memory, block, freed, block, block + span) {
      room.start == block
    } else {
      is_free_without(memory, freed, none, room.start, block)
        and not is_free_without(memory, freed, none, room.start - 1, block)
    }
  }

  claim if is_valid and result is none {
    every at in block - span..=end_of(memory, block) {
      not is_free_without(memory, block, freed, at, at + span)
    }
  }

  claim before header.wrong_heap() { not is_valid }

  next = end_of_holes_after(memory, block)
  end = if next == freed { end_of_holes_after(memory, next) } else { next }
  in_place = Extent { start: block, end }
  if in_place.fits(size) { return in_place }

  lowest = if freed is some(other) and end_of_holes_after(memory, other) == block {
    other
  } else {
    block
  }

  both_sides = Extent { start: start_of_holes_before(memory, search_start, lowest), end }
  if both_sides.fits(size) { both_sides } else { none }
}

// Returns the lowest room that would fit this size if a block were freed. `found` is the lowest
// that fits as things are.
pub fn lowest_fit_without(
  memory: [u8],
  search_start: Size,
  block: Size,
  size: Size,
  found: Extent?,
) -> Extent? {
  spec span = shortest_span(size)
  spec is_valid = only_blocks(memory, 0, search_start)
    and is_block(memory, block)
    and (if found is some(room) { only_holes(memory, room.start, room.end) })
    and every at in 0..(found?.start else memory.size) { not is_free(memory, at, at + span) }

  claim result == found or (result is some(room) and room.end <= memory.size and room.fits(size))
  claim if is_valid and result is some(room) {
    is_stretch(memory, room.start, room.end)
      and is_free_without(memory, block, none, room.start, room.end)
  }

  claim if is_valid {
    every at in 0..(result?.start else memory.size) {
      not is_free_without(memory, block, none, at, at + span)
    }
  }

  claim before header.wrong_heap() { not is_valid }

  end = end_of_holes_after(memory, block)
  freed = Extent { start: start_of_holes_before(memory, search_start, block), end }
  if found is some(room) and room.start < freed.start { return room }
  if freed.fits(size) { freed } else { found }
}

// Returns the block's own end if there's no hole just after it.
fn end_of_holes_after(memory: [u8], block: Size) -> Size {
  spec is_valid = is_tiled(memory) and is_block(memory, block)

  claim block < result <= memory.size
  claim if is_valid {
    only_holes(memory, end_of(memory, block), result)
      and (result == memory.size or is_block(memory, result))
  }

  claim before header.wrong_heap() { not is_valid }

  skip_holes(memory, block + header.block_span(memory, block))
}

// Returns the block's own offset if there's no hole just before it. Headers only lead forward, so
// this walks up from `search_start`, which no hole comes before.
fn start_of_holes_before(memory: [u8], search_start: Size, block: Size) -> Size {
  require block <= memory.size

  spec is_valid = only_blocks(memory, 0, search_start) and is_block(memory, block)

  claim result <= block
  claim if is_valid {
    only_holes(memory, result, block) and not is_free(memory, result - 1, result)
  }

  claim before header.wrong_heap() { not is_valid }

  proof if is_valid { layout.blocks_leave_no_gap(memory, 0, search_start, 1) }
  var at = search_start
  while at < block {
    invariant if is_valid { at == search_start or (at < block and is_block(memory, at)) }
    decreases block - at

    start = skip_blocks(memory, at, block)
    proof if is_valid { layout.blocks_leave_no_gap(memory, at, start, 1) }
    at = skip_holes(memory, start)
    if at == block { return start }
  }

  block
}

// Puts a block at the start of a room, and makes a hole of what's left, however short. The first
// `kept` bytes of its contents are already in place, and the rest become zeros.
pub fn place_block(edit memory: [u8], room: Extent, size: Size, kept: Size = 0) {
  require room.end <= memory.size <= header.max_memory, room.fits(size), kept <= size

  spec start = room.start + header.length_for(size)

  claim holds_block(memory, room, size)
  claim every i in start..start + size {
    memory[i] == if i < start + kept { (old memory)[i] } else { 0 }
  }

  claim same_outside(old memory, memory, room.start, room.end)
  claim if is_stretch(old memory, room.start, room.end) { fills_room(old memory, memory, room) }
  claim never panics

  end = room.start + header.span_for(size)
  header.write_block(edit memory, room.start, size)
  memory[end - size + kept..end].fill(0)
  if end < room.end { header.write_hole(edit memory, end, room.end - end) }
  proof if is_stretch(old memory, room.start, room.end) {
    layout.rewriting_a_stretch(old memory, memory, room.start, room.end)
  }
}

// Gives a block a new size at the start of a room, which may overlap the block.
pub fn move_block(edit memory: [u8], block: Size, room: Extent, size: Size) {
  require room.end <= memory.size <= header.max_memory, room.fits(size)

  claim holds_block(memory, room, size)
  claim is_resized(contents(old memory, block), contents(memory, room.start), size)
  claim same_outside(old memory, memory, room.start, room.end)
  claim if is_stretch(old memory, room.start, room.end) { fills_room(old memory, memory, room) }
  claim never panics except [header.wrong_heap]
  claim before header.wrong_heap() {
    has_hole_tag(old memory, block) or end_of(old memory, block) > old memory.size
  }

  old_size = header.block_size(memory, block)
  kept = min(old_size, size)
  source = block + header.length_for(old_size)
  target = room.start + header.length_for(size)

  // The contents go first, since the new header or the leftover hole's may land where they were.
  if source != target { memory.copy_items(source, target, kept) }
  place_block(edit memory, room, size, kept)
  proof if is_stretch(old memory, room.start, room.end) {
    layout.rewriting_a_stretch(old memory, memory, room.start, room.end)
  }
}

// Gives a block a new size in a place, and frees any old span that it leaves behind.
pub fn resize_block(edit memory: [u8], block: Size, place: Place, size: Size) {
  require place.room.end <= memory.size <= header.max_memory, place.room.fits(size)

  spec room = place.room
  spec is_valid = is_block(old memory, block)
    and is_stretch(old memory, room.start, room.end)
    and place.is_adjacent == room.has(block)

  claim if is_valid { is_tiled(memory) and is_block(memory, room.start) }
  claim if is_valid {
    is_resized(contents(old memory, block), contents(memory, room.start), size)
  }

  claim if is_valid {
    every at in 0..memory.size {
      if room.start <= at < room.end {
        is_block(memory, at) == (at == room.start)
      } else if at == block {
        is_hole(memory, at)
      } else {
        same_block(old memory, memory, at) and is_hole(memory, at) == is_hole(old memory, at)
      }
    }
  }

  claim before header.wrong_heap() { not is_valid }

  move_block(edit memory, block, place.room, size)
  if not place.is_adjacent { vacate(edit memory, block) }
}

// Moves a block down to the start of the free space before it, which becomes one hole after it.
pub fn slide_down(edit memory: [u8], block: Size, to: Size) {
  require to < block, memory.size <= header.max_memory

  spec end = end_of(old memory, block)
  spec is_valid = is_block(old memory, block) and only_holes(old memory, to, block)

  claim contents(memory, to) == contents(old memory, block)
  claim end_of(memory, to) == to + (end - block)
  claim same_outside(old memory, memory, to, end)
  claim if is_valid { fills_room(old memory, memory, Extent { start: to, end }) }
  claim if is_valid { is_one_hole(memory, to + (end - block), end) }
  claim before header.wrong_heap() { not is_valid }

  size = header.block_size(memory, block)
  move_block(edit memory, block, Extent { start: to, end: block + header.span_for(size) }, size)
}

// Gives a block a new size at the start of a room that holds it and the blocks that follow it with
// no gap. Those move up or down to follow it still, and what's left becomes one hole.
pub fn move_with_followers(
  edit memory: [u8],
  block: Size,
  followers: Extent,
  room: Extent,
  size: Size,
) {
  require followers.end <= room.end <= memory.size <= header.max_memory
  require header.span_for(size) + followers.length() <= room.end - room.start

  spec block_end = room.start + shortest_span(size)
  spec last_end = block_end + followers.length()
  spec is_valid = is_stretch(old memory, room.start, room.end)
    and is_stretch(old memory, followers.start, followers.end)
    and is_block(old memory, block)
    and end_of(old memory, block) == followers.start

  claim if is_valid {
    is_tiled(memory) and is_block(memory, room.start) and end_of(memory, room.start) == block_end
  }

  claim if is_valid {
    is_resized(contents(old memory, block), contents(memory, room.start), size)
  }

  claim if is_valid {
    moves_blocks(old memory, memory, followers.start, followers.end, block_end)
  }

  claim if is_valid { is_one_hole(memory, last_end, room.end) }
  claim if is_valid {
    same_regions_outside(old memory, memory, room.start, room.end)
  }

  claim before header.wrong_heap() { not is_valid }

  to = room.start + header.span_for(size)
  length = followers.length()

  // Whichever would be overwritten has to go first.
  if to > followers.start { memory.copy_items(followers.start, to, length) }
  move_block(edit memory, block, Extent { start: room.start, end: to }, size)
  if to < followers.start { memory.copy_items(followers.start, to, length) }
  if to + length < room.end {
    header.write_hole(edit memory, to + length, room.end - to - length)
  }

  proof if is_valid {
    layout.rewriting_around_a_copy(
      old memory,
      memory,
      room.start,
      room.end,
      followers.start,
      followers.end,
    )
  }
}

// Turns a block into a hole of the same span.
pub fn vacate(edit memory: [u8], block: Size) {
  require memory.size <= header.max_memory

  spec end = end_of(old memory, block)

  claim has_hole_tag(memory, block) and end_of(memory, block) == end
  claim same_outside(old memory, memory, block, end)
  claim if is_tiled(old memory) and is_block(old memory, block) {
    is_tiled(memory)
      and is_hole(memory, block)
      and same_regions_outside(old memory, memory, block, block + 1)
  }

  header.write_hole(edit memory, block, header.block_span(memory, block))
  proof if is_tiled(old memory) and is_block(old memory, block) {
    layout.rewriting_a_stretch(old memory, memory, block, end)
  }
}

// Whether a room has a block of exactly this size, and then one hole with all that's left, if any
// is.
pub spec fn holds_block(memory: [u8], room: Extent, size: Int) -> Bool {
  end = room.start + shortest_span(size)
  not has_hole_tag(memory, room.start)
    and size_at(memory, room.start) == size
    and end_of(memory, room.start) == end
    and (end == room.end or (has_hole_tag(memory, end) and end_of(memory, end) == room.end))
}

// Whether a change left memory tiled, with just one block in a room, and all else as it was.
pub spec fn fills_room(before: [u8], after: [u8], room: Extent) -> Bool {
  is_tiled(after)
    and is_block(after, room.start)
    and (every at in room.start + 1..room.end { not is_block(after, at) })
    and same_regions_outside(before, after, room.start, room.end)
}

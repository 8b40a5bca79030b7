// Finds room for a block in a heap's memory, and lays the block out there.
import ./format { contents, end_of, has_hole_tag, is_resized, same_outside, shortest_span, size_at }
import ./header
import ./layout { is_block, is_hole, is_tiled, same_block }

// A stretch of memory that a block may take. It starts and ends where a block or a hole does.
pub data Room { start: Size, end: Size } where start <= end

pub fn Room.fits(self, size: Size) -> Bool { header.span_for(size) <= @end - @start }

// Returns where the first hole in start..end is, or `end` if there's none.
pub fn skip_blocks(memory: [u8], start: Size, end: Size) -> Size {
  require start <= end <= memory.size

  claim start <= result <= memory.size
  claim result >= end or header.is_hole(memory, result)

  var at = start
  while at < end and not header.is_hole(memory, at) { at += header.block_span(memory, at) }

  at
}

// Returns where the first block from `start` on is, or the end of memory if there's none.
pub fn skip_holes(memory: [u8], start: Size) -> Size {
  require start <= memory.size

  claim start <= result <= memory.size
  claim result == memory.size or not header.is_hole(memory, result)

  var at = start
  while at < memory.size and header.is_hole(memory, at) { at += header.hole_span(memory, at) }
  at
}

// Finds the first hole that fits a block of this size, and merges the neighboring holes that it
// passes. Those in the room that it returns are merged when a block is placed there.
pub fn first_fit(edit memory: [u8], first_hole: Size, size: Size) -> Room? {
  require memory.size <= header.max_memory
  require first_hole >= memory.size or header.is_hole(memory, first_hole)

  claim if result is some(room) { room.end <= memory.size and room.fits(size) }

  var start = first_hole
  while start < memory.size {
    decreases memory.size - start

    room = Room { start, end: skip_holes(memory, start) }
    if room.fits(size) { return room }
    header.write_hole(edit memory, start, room.end - start)
    start = skip_blocks(memory, room.end, memory.size)
  }

  none
}

// Finds room for a block's new size in its own span and the holes beside it. The hole before it is
// only taken if it's needed, since finding it takes a walk, and using it moves the contents.
pub fn adjacent_fit(memory: [u8], search_start: Size, block: Size, size: Size) -> Room? {
  claim if result is some(room) { room.end <= memory.size and room.fits(size) }

  end = skip_holes(memory, block + header.block_span(memory, block))
  in_place = Room { start: block, end }
  if in_place.fits(size) { return in_place }

  both_sides = Room { start: start_of_holes_before(memory, search_start, block), end }
  if both_sides.fits(size) { both_sides } else { none }
}

// Returns the block's own offset if there's no hole just before it. Headers only lead forward, so
// this walks up from `search_start`, which no hole comes before.
fn start_of_holes_before(memory: [u8], search_start: Size, block: Size) -> Size {
  require block <= memory.size

  claim result <= block

  var at = search_start
  while at < block {
    decreases block - at

    start = skip_blocks(memory, at, block)
    at = skip_holes(memory, start)
    if at == block { return start }
  }

  block
}

// Puts a block at the start of a room, and makes a hole of what's left, however short. The first
// `kept` bytes of its contents are already in place, and the rest become zeros.
pub fn place_block(edit memory: [u8], room: Room, size: Size, kept: Size = 0) {
  require room.end <= memory.size <= header.max_memory, room.fits(size), kept <= size

  spec start = room.start + header.length_for(size)

  claim holds_block(memory, room, size)
  claim every i in start..start + size {
    memory[i] == if i < start + kept { (old memory)[i] } else { 0 }
  }

  claim same_outside(old memory, memory, room.start, room.end)
  claim never panics

  end = room.start + header.span_for(size)
  header.write_block(edit memory, room.start, size)
  memory[end - size + kept..end].fill(0)
  if end < room.end { header.write_hole(edit memory, end, room.end - end) }
}

// Gives a block a new size at the start of a room, which may overlap the block.
pub fn move_block(edit memory: [u8], block: Size, room: Room, size: Size) {
  require room.end <= memory.size <= header.max_memory, room.fits(size)

  claim holds_block(memory, room, size)
  claim is_resized(contents(old memory, block), contents(memory, room.start), size)
  claim same_outside(old memory, memory, room.start, room.end)
  claim never panics except [header.wrong_heap]
  claim before header.wrong_heap() {
    has_hole_tag(old memory, block) or end_of(old memory, block) > old memory.size
  }

  old_size = header.block_size(memory, block)
  kept = min(old_size, size)
  source = block + header.length_for(old_size)
  target = room.start + header.length_for(size)

  // The contents go first, since the new header or the leftover hole's may land where they were.
  if source != target { memory.copy_items(source, target, kept) }
  place_block(edit memory, room, size, kept)
}

// Turns a block into a hole of the same span.
pub fn vacate(edit memory: [u8], block: Size) {
  require memory.size <= header.max_memory

  spec end = end_of(old memory, block)

  claim has_hole_tag(memory, block) and end_of(memory, block) == end
  claim same_outside(old memory, memory, block, end)
  claim if is_tiled(old memory) and is_block(old memory, block) {
    is_tiled(memory) and is_hole(memory, block) and every at in 0..memory.size {
      at == block
        or (same_block(old memory, memory, at) and is_hole(memory, at) == is_hole(old memory, at))
    }
  }

  header.write_hole(edit memory, block, header.block_span(memory, block))
  proof if is_tiled(old memory) and is_block(old memory, block) {
    layout.rewriting_a_stretch(old memory, memory, block, end)
  }
}

// Whether a room has a block of exactly this size, and then one hole with all that's left, if any
// is.
pub spec fn holds_block(memory: [u8], room: Room, size: Int) -> Bool {
  end = room.start + shortest_span(size)
  not has_hole_tag(memory, room.start)
    and size_at(memory, room.start) == size
    and end_of(memory, room.start) == end
    and (end == room.end or (has_hole_tag(memory, end) and end_of(memory, end) == room.end))
}

// Finds room for a block in a heap's memory, and lays the block out there.
import ./header { Length }

// A stretch of memory that a block may take. It starts and ends where a block or a hole does.
pub data Room { start: Size, end: Size } where start <= end

pub fn Room.fits(self, size: Size) -> Bool { header.span_for(size) <= @end - @start }

// Returns where the first hole from `start` on is, or the end of memory if there's none.
pub fn skip_blocks(memory: [u8], start: Size) -> Size {
  var at = start
  while at < memory.size and not header.is_hole(memory, at) { at += header.block_span(memory, at) }

  at
}

// Returns where the first block from `start` on is, or the end of memory if there's none.
pub fn skip_holes(memory: [u8], start: Size) -> Size {
  var at = start
  while at < memory.size and header.is_hole(memory, at) { at += header.hole_span(memory, at) }
  at
}

// Finds the first hole that fits a block of this size, and merges the neighboring holes that it
// passes.
pub fn first_fit(edit memory: [u8], first_hole: Size, size: Size) -> Room? {
  var start = first_hole
  while start < memory.size {
    room = Room { start, end: skip_holes(memory, start) }
    if room.fits(size) { return room }
    header.write_hole(edit memory, start, room.end - start)
    start = skip_blocks(memory, room.end)
  }

  none
}

// Puts a block of zeros at the start of a room, and makes a hole of what's left, however short.
pub fn place_block(edit memory: [u8], room: Room, size: Size) {
  require room.end <= memory.size <= header.max_memory, room.fits(size)

  end = room.start + header.span_for(size)
  header.write_block(edit memory, room.start, size)
  memory[end - size..end].fill(0)
  if end < room.end { header.write_hole(edit memory, end, room.end - end) }
}

// Turns a block into a hole of the same span.
pub fn vacate(edit memory: [u8], block: Size) {
  header.write_hole(edit memory, block, header.block_span(memory, block))
}

// Moves the blocks whose handles are lent. Every other block is *pinned*, and those and the ends of
// memory divide it into *bays*.
import ./handles { Block }
import ./header
import ./rooms { Room }

// Packs the bays in start..end, and returns how many blocks moved.
pub fn pack(edit memory: [u8], edit lent: [Block?], start: Size, end: Size) -> Size {
  require start <= end <= memory.size <= header.max_memory

  // The free bytes that have been passed in this bay are one hole, from `next` to `at`.
  var next = start, at = start, moved = 0
  while at < end {
    if header.is_hole(memory, at) {
      at += header.hole_span(memory, at)
      rooms.merge_holes(edit memory, Room { start: next, end: at })
      continue
    }

    span = header.block_span(memory, at)
    if next < at and handles.find(lent, at) is some(slot) {
      rooms.slide_down(edit memory, at, next)
      lent[slot] = handles.to(u16(next))
      moved += 1
      next += span
    } else {
      next = at + span
    }

    at += span
  }

  moved
}

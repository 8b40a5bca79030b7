// Moves the blocks whose handles are lent. Every other block is *pinned*, and those and the ends of
// memory divide it into *bays*.
import ./format { contents, end_of, same_outside }
import ./handles { Block, offset_at }
import ./header
import ./layout {
  is_block, is_boundary, is_one_hole, is_stretch, is_tiled, only_holes, same_regions_outside,
}
import ./loans {
  bay_start, count_moved, is_bay_end, is_fair, is_pinned, bay_has_room, lowest_bay_end,
  only_moves_lent, packed_end, packs,
}
import ./rooms { Room }

// `end` is where a pinned block starts, or the end of memory. `free` adds up the bay's holes.
type Bay { start: Size, end: Size, free: Size } where start + free <= end

// Packs the bays in start..end, and returns how many blocks moved.
pub fn pack(edit memory: [u8], edit lent: [Block?], start: Size, end: Size) -> Size {
  require start <= end <= memory.size <= header.max_memory

  spec before = old memory
  spec was_lent = old lent
  spec is_valid = is_fair(before, was_lent)
    and is_stretch(before, start, end)
    and bay_start(before, was_lent, start) == start

  claim if is_valid { only_moves_lent(before, was_lent, memory, lent) }
  claim if is_valid { packs(before, was_lent, lent, start, end) }
  claim if is_valid { result == count_moved(was_lent, lent) }
  claim if is_valid {
    every at in start..=end {
      if at == end or is_pinned(before, was_lent, at) {
        is_one_hole(memory, packed_end(before, was_lent, at), at)
      }
    }
  }

  claim before header.wrong_heap() { not is_valid }

  // The free bytes that have been passed in this bay are one hole, from `next` to `at`.
  var next = start, at = start, moved = 0
  while at < end {
    invariant start <= next <= at <= memory.size and moved <= at
    invariant if is_valid {
      at <= end and is_boundary(before, at) and next == packed_end(before, was_lent, at)
    }

    invariant if is_valid {
      is_stretch(memory, next, at) and is_one_hole(memory, next, at)
    }

    invariant if is_valid {
      same_outside(before, memory, start, at) and same_regions_outside(before, memory, start, at)
    }

    invariant if is_valid { only_moves_lent(before, was_lent, memory, lent) }
    invariant if is_valid { packs(before, was_lent, lent, start, at) }
    invariant if is_valid {
      every slot in 0..lent.size { offset_at(lent, slot) <= offset_at(was_lent, slot) }
    }

    invariant if is_valid { moved == count_moved(was_lent, lent) }
    invariant if is_valid {
      every pinned in start..at {
        if is_pinned(before, was_lent, pinned) {
          pinned < next and is_one_hole(memory, packed_end(before, was_lent, pinned), pinned)
        }
      }
    }

    decreases memory.size - at

    proof if is_valid { loans.passing_a_region(before, was_lent, at) }
    if header.is_hole(memory, at) {
      at += header.hole_span(memory, at)
      rooms.merge_holes(edit memory, Room { start: next, end: at })
      continue
    }

    span = header.block_span(memory, at)
    if next < at and handles.find(lent, at) is some(slot) {
      rooms.slide_down(edit memory, at, next)
      lent[slot] = handles.to(u16(next))
      moved += 1
      next += span
    } else {
      next = at + span
    }

    at += span
  }

  moved
}

// Packs the lowest bay whose free bytes would hold a block of this size, and returns its hole. If
// there's no such bay, nothing changes.
pub fn make_room(edit memory: [u8], edit lent: [Block?], size: Size) -> Room? {
  require memory.size <= header.max_memory

  spec before = old memory
  spec was_lent = old lent
  spec is_valid = is_fair(before, was_lent)

  claim if result is some(room) { room.end <= memory.size and room.fits(size) }
  claim if result is none { memory == before and identical(lent, was_lent) }
  claim if is_valid { result?.end == lowest_bay_end(before, was_lent, size) }
  claim if is_valid { only_moves_lent(before, was_lent, memory, lent) }
  claim if is_valid and result is some(room) {
    packs(before, was_lent, lent, bay_start(before, was_lent, room.end), room.end)
      and room.start == packed_end(before, was_lent, room.end)
      and only_holes(memory, room.start, room.end)
  }

  claim before header.wrong_heap() { not is_valid }

  bay = try lowest_bay(memory, lent, size)
  _ = pack(edit memory, edit lent, bay.start, bay.end)
  Room { start: bay.end - bay.free, end: bay.end }
}

// Gives a block that isn't in the table a new size, in its own bay if that will do, or else in the
// lowest that will. Returns its new offset, or none if nothing has changed.
pub fn resize(edit memory: [u8], edit lent: [Block?], block: Size, size: Size) -> Size? {
  require memory.size <= header.max_memory

  claim if result is some(offset) { offset < memory.size }

  // To the table the block looks pinned, so its own bay is the two on either side of it.
  below = bay_before(memory, lent, block)
  above = bay_after(memory, lent, block)
  room = Room { start: block - below.free, end: above.end }
  if header.span_for(size) <= below.free + (above.start - block) + above.free {
    _ = pack(edit memory, edit lent, below.start, above.end)
    followers = Room { start: above.start, end: above.end - above.free }
    rooms.move_with_followers(edit memory, block, followers, room, size)
    handles.shift(edit lent, followers, room.start + header.span_for(size))
    return room.start
  }

  // Neither of those two has enough, so this finds another.
  distant = try make_room(edit memory, edit lent, size)
  rooms.move_block(edit memory, block, distant, size)
  rooms.vacate(edit memory, block)
  distant.start
}

fn lowest_bay(memory: [u8], lent: [Block?], size: Size) -> Bay? {
  claim if result is some(bay) { bay.end <= memory.size and header.span_for(size) <= bay.free }
  claim if is_tiled(memory) { result?.end == lowest_bay_end(memory, lent, size) }
  claim if is_tiled(memory) and result is some(bay) { describes(bay, memory, lent) }
  claim before header.wrong_heap() { not is_tiled(memory) }

  var bay = bay_from(memory, lent, 0)
  while bay.free < header.span_for(size) {
    invariant bay.end <= memory.size and if is_tiled(memory) { describes(bay, memory, lent) }
    invariant if is_tiled(memory) {
      every end in 0..bay.end { not bay_has_room(memory, lent, end, size) }
    }

    decreases memory.size - bay.end

    if bay.end == memory.size { return none }
    bay = bay_after(memory, lent, bay.end)
  }

  bay
}

fn bay_before(memory: [u8], lent: [Block?], pinned: Size) -> Bay {
  claim result.end == pinned

  var bay = bay_from(memory, lent, 0)
  while bay.end < pinned {
    decreases pinned - bay.end

    bay = bay_after(memory, lent, bay.end)
  }

  if bay.end != pinned { header.wrong_heap() }
  bay
}

fn bay_after(memory: [u8], lent: [Block?], pinned: Size) -> Bay {
  spec is_valid = is_tiled(memory) and is_pinned(memory, lent, pinned)

  claim result.start == end_of(memory, pinned) and result.end <= memory.size
  claim pinned < result.start
  claim if is_valid { describes(result, memory, lent) }
  claim before header.wrong_heap() { not is_valid }

  proof if is_valid { loans.passing_a_region(memory, lent, pinned) }
  bay_from(memory, lent, pinned + header.block_span(memory, pinned))
}

fn bay_from(memory: [u8], lent: [Block?], start: Size) -> Bay {
  require start <= memory.size

  spec is_valid = is_stretch(memory, start, memory.size) and bay_start(memory, lent, start) == start

  claim result.start == start and result.end <= memory.size
  claim if is_valid { describes(result, memory, lent) }
  claim before header.wrong_heap() { not is_valid }

  var end = start, free = 0
  while end < memory.size {
    invariant if is_valid { is_part_of_bay(memory, lent, start, end, free) }

    proof if is_valid { loans.passing_a_region(memory, lent, end) }
    if header.is_hole(memory, end) {
      span = header.hole_span(memory, end)
      free += span
      end += span
    } else if handles.find(lent, end) is not none {
      end += header.block_span(memory, end)
    } else {
      break
    }
  }

  Bay { start, end, free }
}

// Whether this is really one of the bays, and has that many free bytes.
spec fn describes(bay: Bay, memory: [u8], lent: [Block?]) -> Bool {
  is_bay_end(memory, lent, bay.end) and is_part_of_bay(memory, lent, bay.start, bay.end, bay.free)
}

// Whether a bay starts at `start`, and goes on at least to `end`, with that many free bytes so far.
spec fn is_part_of_bay(memory: [u8], lent: [Block?], start: Int, end: Int, free: Int) -> Bool {
  is_stretch(memory, start, end)
    and bay_start(memory, lent, start) == start
    and bay_start(memory, lent, end) == start
    and (every at in start..end { not is_pinned(memory, lent, at) })
    and free == end - packed_end(memory, lent, end)
}

// Moves the blocks whose handles are lent. Every other block is *pinned*, and those and the ends of
// memory divide it into *bays*.
import ./extent { Extent }
import ./format { contents, end_of, same_outside }
import ./handles { Block, offset_at }
import ./header
import ./layout {
  block_bytes, is_block, is_boundary, is_one_hole, is_stretch, is_tiled, only_holes,
  same_regions_outside,
}
import ./loans {
  bay_has_room, bay_start, count_moved, is_bay_end, is_fair, is_pinned, lowest_bay_end,
  only_moves_lent, only_resizes, own_bay_has_room, packed_end, packs, packs_around,
}
import ./rooms

// `end` is where a pinned block starts, or the end of memory. `free` adds up the bay's holes.
type Bay { start: Size, end: Size, free: Size } where start + free <= end

// Packs the bays in start..end, and returns how many blocks moved.
pub fn pack(edit memory: [u8], edit lent: [Block?], start: Size, end: Size) -> Size {
  require start <= end <= memory.size <= header.max_memory

  spec before = old memory
  spec was_lent = old lent
  spec is_valid = is_fair(before, was_lent)
    and is_stretch(before, start, end)
    and bay_start(before, was_lent, start) == start

  claim if is_valid { only_moves_lent(before, was_lent, memory, lent) }
  claim if is_valid { packs(before, was_lent, lent, start, end) }
  claim if is_valid { result == count_moved(was_lent, lent) }
  claim if is_valid {
    every at in start..=end {
      if at == end or is_pinned(before, was_lent, at) {
        is_one_hole(memory, packed_end(before, was_lent, at), at)
      }
    }
  }

  claim before header.wrong_heap() { not is_valid }

  // The free bytes that have been passed in this bay are one hole, from `next` to `at`.
  var next = start, at = start, moved = 0
  while at < end {
    // Nothing from `at` on has changed, so the walk reads the old layout. A handle only ever goes
    // down, so one that's been updated is never taken for a later block's.
    invariant start <= next <= at <= memory.size and moved <= at
    invariant if is_valid {
      at <= end and is_boundary(before, at) and next == packed_end(before, was_lent, at)
    }

    invariant if is_valid {
      is_stretch(memory, next, at) and is_one_hole(memory, next, at)
    }

    invariant if is_valid {
      same_outside(before, memory, start, at) and same_regions_outside(before, memory, start, at)
    }

    invariant if is_valid { only_moves_lent(before, was_lent, memory, lent) }
    invariant if is_valid { packs(before, was_lent, lent, start, at) }
    invariant if is_valid {
      every slot in 0..lent.size { offset_at(lent, slot) <= offset_at(was_lent, slot) }
    }

    invariant if is_valid { moved == count_moved(was_lent, lent) }
    invariant if is_valid {
      every pinned in start..at {
        if is_pinned(before, was_lent, pinned) {
          pinned < next and is_one_hole(memory, packed_end(before, was_lent, pinned), pinned)
        }
      }
    }

    decreases memory.size - at

    proof if is_valid {
      loans.passing_a_region(before, was_lent, at)
      layout.counting_a_region(before, at)
    }

    spec memory_so_far = memory
    spec lent_so_far = lent
    if header.is_hole(memory, at) {
      at += header.hole_span(memory, at)
      rooms.merge_holes(edit memory, Extent { start: next, end: at })

      // Citing this keeps this proof quick.
      proof if is_valid {
        loans.moving_more(before, was_lent, memory_so_far, lent, memory, lent)
      }

      continue
    }

    span = header.block_span(memory, at)
    if next < at and handles.find(lent, at) is some(slot) {
      slide_down(edit memory, edit lent, slot, at, next)

      // So does citing it here.
      proof if is_valid {
        loans.moving_more(before, was_lent, memory_so_far, lent_so_far, memory, lent)
      }

      moved += 1
      next += span
    } else {
      next = at + span
    }

    at += span
  }

  moved
}

// Does what `rooms.slide_down` does, and updates the block's handle, which is in this slot.
fn slide_down(edit memory: [u8], edit lent: [Block?], slot: Size, block: Size, to: Size) {
  require slot < lent.size, to < block < memory.size <= header.max_memory

  spec before = old memory
  spec was_lent = old lent
  spec end = end_of(before, block)
  spec is_valid = is_fair(before, was_lent)
    and offset_at(was_lent, slot) == block
    and only_holes(before, to, block)

  claim every other in 0..lent.size {
    offset_at(lent, other) == if other == slot { to } else { offset_at(was_lent, other) }
  }

  claim if is_valid { only_moves_lent(before, was_lent, memory, lent) }
  claim if is_valid { is_one_hole(memory, to + (end - block), end) }
  claim if is_valid {
    same_outside(before, memory, to, end) and same_regions_outside(before, memory, to, end)
  }

  claim before header.wrong_heap() { not is_valid }

  rooms.slide_down(edit memory, block, to)
  lent[slot] = handles.to(u16(to))
}

// Packs the lowest bay whose free bytes would hold a block of this size, and returns its hole. If
// there's no such bay, nothing changes.
pub fn make_room(edit memory: [u8], edit lent: [Block?], size: Size) -> Extent? {
  require memory.size <= header.max_memory

  spec before = old memory
  spec was_lent = old lent
  spec is_valid = is_fair(before, was_lent)

  claim if result is some(room) { room.end <= memory.size and room.fits(size) }
  claim if result is none { memory == before and identical(lent, was_lent) }
  claim if is_valid { result?.end == lowest_bay_end(before, was_lent, size) }
  claim if is_valid { only_moves_lent(before, was_lent, memory, lent) }
  claim if is_valid and result is some(room) {
    packs(before, was_lent, lent, bay_start(before, was_lent, room.end), room.end)
      and room.start == packed_end(before, was_lent, room.end)
      and only_holes(memory, room.start, room.end)
  }

  claim before header.wrong_heap() { not is_valid }

  bay = try lowest_bay(memory, lent, size)
  _ = pack(edit memory, edit lent, bay.start, bay.end)
  Extent { start: bay.end - bay.free, end: bay.end }
}

// Gives a block that isn't in the table a new size, in its own bay if that will do, or else in the
// lowest that will. Returns its new offset, or none if nothing has changed.
pub fn resize(edit memory: [u8], edit lent: [Block?], block: Size, size: Size) -> Size? {
  require memory.size <= header.max_memory

  spec before = old memory
  spec was_lent = old lent
  spec is_valid = is_fair(before, was_lent) and is_pinned(before, was_lent, block)
  spec stays = own_bay_has_room(before, was_lent, block, size)
  spec other_end = lowest_bay_end(before, was_lent, size)

  claim if result is some(offset) { offset < memory.size }
  claim if result is none { memory == before and identical(lent, was_lent) }
  claim if is_valid { (result is none) == (not stays and other_end is none) }
  claim if is_valid and result is some(offset) {
    only_resizes(before, was_lent, memory, lent, block, offset, size)
  }

  claim if is_valid and stays {
    result == packed_end(before, was_lent, block)
      and packs_around(before, was_lent, lent, block, size)
  }

  claim if is_valid and not stays and other_end is some(end) {
    result == packed_end(before, was_lent, end)
      and packs(before, was_lent, lent, bay_start(before, was_lent, end), end)
      and end != block
      and end != loans.own_bay_end(before, was_lent, block)
  }

  claim before header.wrong_heap() { not is_valid }

  // To the table the block looks pinned, so its own bay is the two on either side of it.
  below = bay_before(memory, lent, block)
  above = bay_after(memory, lent, block)
  proof if is_valid { layout.counting_a_region(memory, block) }
  if header.span_for(size) <= below.free + (above.start - block) + above.free {
    return resize_between(edit memory, edit lent, below, above, size)
  }

  // Neither of those two has enough, so this finds another.
  distant = try make_room(edit memory, edit lent, size)
  move_away(edit memory, lent, block, distant, size)
  distant.start
}

// Packs the bays on either side of a block as one, with the block at a new size, and returns its
// new offset.
fn resize_between(
  edit memory: [u8],
  edit lent: [Block?],
  below: Bay,
  above: Bay,
  size: Size,
) -> Size {
  require below.end <= above.start, above.end <= memory.size <= header.max_memory
  require header.span_for(size) <= below.free + (above.start - below.end) + above.free

  spec before = old memory
  spec was_lent = old lent
  spec is_valid = is_fair(before, was_lent)
    and describes(below, before, was_lent)
    and describes(above, before, was_lent)
    and above.start == end_of(before, below.end)

  claim result == below.end - below.free
  claim if is_valid {
    only_resizes(before, was_lent, memory, lent, below.end, result, size)
  }

  claim if is_valid { packs_around(before, was_lent, lent, below.end, size) }
  claim before header.wrong_heap() { not is_valid }

  proof if is_valid {
    layout.counting_a_region(memory, below.end)
    loans.within_a_bay(memory, lent, below.start, below.end)
    loans.within_a_bay(memory, lent, above.start, above.end)
  }

  prove if is_valid { above.end == loans.own_bay_end(memory, lent, below.end) }
  _ = pack(edit memory, edit lent, below.start, above.end)
  room = Extent { start: below.end - below.free, end: above.end }
  followers = Extent { start: above.start, end: above.end - above.free }
  prove if is_valid {
    only_holes(memory, room.start, below.end) and only_holes(memory, followers.end, room.end)
  }

  // The followers are just the blocks of the bay above, and each bay is packed from its own start.
  prove if is_valid {
    every slot in 0..lent.size {
      (from, to) = (offset_at(was_lent, slot), offset_at(lent, slot))
      if above.start <= from < above.end {
        followers.start <= to < followers.end
          and to == above.start + block_bytes(before, from) - block_bytes(before, above.start)
      } else if below.start <= from < below.end {
        to < below.end
          and to == below.start + block_bytes(before, from) - block_bytes(before, below.start)
      } else {
        to == from and not (below.start <= from < above.end)
      }
    }
  }

  move_with_followers(edit memory, edit lent, below.end, followers, room, size)
  room.start
}

// Does what `rooms.move_with_followers` does, and updates the followers' handles.
fn move_with_followers(
  edit memory: [u8],
  edit lent: [Block?],
  block: Size,
  followers: Extent,
  room: Extent,
  size: Size,
) {
  require followers.end <= room.end <= memory.size <= header.max_memory
  require header.span_for(size) + followers.length() <= room.end - room.start

  spec before = old memory
  spec was_lent = old lent
  spec is_valid = is_fair(before, was_lent)
    and is_pinned(before, was_lent, block)
    and end_of(before, block) == followers.start
    and only_holes(before, room.start, block)
    and only_holes(before, followers.end, room.end)
    and every at in followers.start..followers.end { not is_pinned(before, was_lent, at) }

  claim if is_valid {
    only_resizes(before, was_lent, memory, lent, block, room.start, size)
  }

  claim every slot in 0..lent.size {
    from = offset_at(was_lent, slot)
    offset_at(lent, slot)
      == if followers.start <= from < followers.end {
        room.start + header.span_for(size) + (from - followers.start)
      } else {
        from
      }
  }

  claim before header.wrong_heap() { not is_valid }

  rooms.move_with_followers(edit memory, block, followers, room, size)
  handles.shift(edit lent, followers, room.start + header.span_for(size))
}

// Gives a block a new size in a hole, and makes a hole of its old place.
fn move_away(edit memory: [u8], lent: [Block?], block: Size, room: Extent, size: Size) {
  require room.end <= memory.size <= header.max_memory, room.fits(size)

  spec is_valid = is_fair(old memory, lent)
    and is_pinned(old memory, lent, block)
    and only_holes(old memory, room.start, room.end)

  claim if is_valid {
    only_resizes(old memory, lent, memory, lent, block, room.start, size)
  }

  claim before header.wrong_heap() { not is_valid }

  rooms.move_block(edit memory, block, room, size)
  rooms.vacate(edit memory, block)
}

fn lowest_bay(memory: [u8], lent: [Block?], size: Size) -> Bay? {
  claim if result is some(bay) { bay.end <= memory.size and header.span_for(size) <= bay.free }
  claim if is_tiled(memory) { result?.end == lowest_bay_end(memory, lent, size) }
  claim if is_tiled(memory) and result is some(bay) { describes(bay, memory, lent) }
  claim before header.wrong_heap() { not is_tiled(memory) }

  var bay = bay_from(memory, lent, 0)
  while bay.free < header.span_for(size) {
    invariant bay.end <= memory.size and if is_tiled(memory) { describes(bay, memory, lent) }
    invariant if is_tiled(memory) {
      every end in 0..bay.end { not bay_has_room(memory, lent, end, size) }
    }

    decreases memory.size - bay.end

    if bay.end == memory.size { return none }
    bay = bay_after(memory, lent, bay.end)
  }

  bay
}

fn bay_before(memory: [u8], lent: [Block?], pinned: Size) -> Bay {
  spec is_valid = is_tiled(memory) and is_pinned(memory, lent, pinned)

  claim result.end == pinned
  claim if is_valid { describes(result, memory, lent) }
  claim before header.wrong_heap() { not is_valid }

  var bay = bay_from(memory, lent, 0)
  while bay.end < pinned {
    invariant if is_valid { bay.end <= pinned and describes(bay, memory, lent) }
    decreases pinned - bay.end

    bay = bay_after(memory, lent, bay.end)
  }

  if bay.end != pinned { header.wrong_heap() }
  bay
}

fn bay_after(memory: [u8], lent: [Block?], pinned: Size) -> Bay {
  spec is_valid = is_tiled(memory) and is_pinned(memory, lent, pinned)

  claim result.start == end_of(memory, pinned) and result.end <= memory.size
  claim pinned < result.start
  claim if is_valid { describes(result, memory, lent) }
  claim before header.wrong_heap() { not is_valid }

  proof if is_valid { loans.passing_a_region(memory, lent, pinned) }
  bay_from(memory, lent, pinned + header.block_span(memory, pinned))
}

fn bay_from(memory: [u8], lent: [Block?], start: Size) -> Bay {
  require start <= memory.size

  spec is_valid = is_stretch(memory, start, memory.size) and bay_start(memory, lent, start) == start

  claim result.start == start and result.end <= memory.size
  claim if is_valid { describes(result, memory, lent) }
  claim before header.wrong_heap() { not is_valid }

  var end = start, free = 0
  while end < memory.size {
    invariant if is_valid { is_part_of_bay(memory, lent, start, end, free) }

    proof if is_valid {
      loans.passing_a_region(memory, lent, end)
      layout.counting_a_region(memory, end)
    }

    if header.is_hole(memory, end) {
      span = header.hole_span(memory, end)
      free += span
      end += span
    } else if handles.find(lent, end) is not none {
      end += header.block_span(memory, end)
    } else {
      break
    }
  }

  Bay { start, end, free }
}

// Whether this is really one of the bays, and has that many free bytes.
spec fn describes(bay: Bay, memory: [u8], lent: [Block?]) -> Bool {
  is_bay_end(memory, lent, bay.end) and is_part_of_bay(memory, lent, bay.start, bay.end, bay.free)
}

// Whether a bay starts at `start`, and goes on at least to `end`, with that many free bytes so far.
spec fn is_part_of_bay(memory: [u8], lent: [Block?], start: Int, end: Int, free: Int) -> Bool {
  is_stretch(memory, start, end)
    and bay_start(memory, lent, start) == start
    and bay_start(memory, lent, end) == start
    and (every at in start..end { not is_pinned(memory, lent, at) })
    and free == end - packed_end(memory, lent, end)
}

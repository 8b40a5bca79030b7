// Lays two blocks out as one.
//
// The second block's span counts as free, but it can't be made a hole until its contents have
// moved, since a hole's header would overwrite them.
import ./extent { Extent }
import ./format { contents, end_of, same_outside, shortest_span, size_at }
import ./header
import ./layout { is_block, is_copy, is_free_without, is_hole, is_stretch, is_tiled, same_block }
import ./rooms { fills_room }

pub fn joined_size(memory: [u8], first: Size, second: Size) -> Size {
  claim result == size_at(memory, first) + size_at(memory, second)
  claim result == contents(memory, first).size + contents(memory, second).size
  claim before header.wrong_heap() {
    not (is_tiled(memory) and are_two_blocks(memory, first, second))
  }

  header.block_size(memory, first) + header.block_size(memory, second)
}

// Makes two blocks one, at the start of a room that may hold either of them, or both.
pub fn join_blocks(edit memory: [u8], first: Size, second: Size, room: Extent) {
  require room.end <= memory.size <= header.max_memory

  spec is_valid = can_join_in(old memory, first, second, room)

  claim if is_valid { is_tiled(memory) and is_block(memory, room.start) }
  claim if is_valid {
    contents(memory, room.start) == contents(old memory, first) + contents(old memory, second)
  }

  claim if is_valid {
    every at in 0..memory.size {
      if room.start <= at < room.end {
        is_block(memory, at) == (at == room.start)
      } else if at == first or at == second {
        is_hole(memory, at)
      } else {
        same_block(old memory, memory, at) and is_hole(memory, at) == is_hole(old memory, at)
      }
    }
  }

  claim before header.wrong_heap() { not is_valid }

  place_joined(edit memory, first, second, room)
  if not room.has(first) { rooms.vacate(edit memory, first) }
  if not room.has(second) { rooms.vacate(edit memory, second) }
}

// Writes the joined block in its room, and changes nothing outside it.
fn place_joined(edit memory: [u8], first: Size, second: Size, room: Extent) {
  require room.end <= memory.size <= header.max_memory

  spec is_valid = can_join_in(old memory, first, second, room)

  claim room.start < room.end
  claim if is_valid { fills_room(old memory, memory, room) }
  claim if is_valid {
    contents(memory, room.start) == contents(old memory, first) + contents(old memory, second)
  }

  claim before header.wrong_heap() { not is_valid }

  head = contents_of(memory, first)
  tail = contents_of(memory, second)
  size = head.length() + tail.length()

  // A stray handle may lead into a hole, where the search for the room has changed what it reads.
  if not room.fits(size) { header.wrong_heap() }

  // The contents go first, since any of the new headers may land where they were.
  concatenate(edit memory, head, tail, room.start + header.length_for(size))
  rooms.place_block(edit memory, room, size, kept: size)
  proof if is_valid {
    layout.rewriting_a_stretch(old memory, memory, room.start, room.end)
  }
}

// Where a block's contents are.
fn contents_of(memory: [u8], block: Size) -> Extent {
  size = header.block_size(memory, block)
  Extent { start: block + header.length_for(size), end: block + header.span_for(size) }
}

// Puts the bytes of two extents end to end at `to`, which may overlap both, using no scratch
// memory.
fn concatenate(edit memory: [u8], head: Extent, tail: Extent, to: Size) {
  require head.end <= memory.size, tail.end <= memory.size
  require to + head.length() + tail.length() <= memory.size

  spec end = to + head.length() + tail.length()
  spec are_apart = head.end <= tail.start or tail.end <= head.start

  claim if are_apart { is_copy(old memory, memory, head.start, head.end, to) }
  claim if are_apart {
    is_copy(old memory, memory, tail.start, tail.end, to + head.length())
  }

  // It only writes outside to..end if that overlaps both extents, and then only in those.
  claim if to < tail.end <= head.start < end {
    same_outside(old memory, memory, min(to, tail.start), max(end, head.end))
  } else {
    same_outside(old memory, memory, to, end)
  }

  seam = to + head.length()
  if seam <= tail.start or tail.end <= to {
    move_bytes(edit memory, head, to)
    move_bytes(edit memory, tail, seam)
  } else if head.start < tail.end or seam + tail.length() <= head.start {
    // The head would land on the tail, so the tail goes first.
    move_bytes(edit memory, tail, seam)
    move_bytes(edit memory, head, to)
  } else {
    // The tail is the lower of the two, and neither can go first, so they trade places.
    memory[tail.start..head.end].rotate_left(head.start - tail.start)
    memory.copy_items(tail.start, to, head.length() + tail.length())
  }
}

fn move_bytes(edit memory: [u8], bytes: Extent, to: Size) {
  require bytes.end <= memory.size, to + bytes.length() <= memory.size

  if bytes.start != to { memory.copy_items(bytes.start, to, bytes.length()) }
}

spec fn are_two_blocks(memory: [u8], first: Int, second: Int) -> Bool {
  first != second and is_block(memory, first) and is_block(memory, second)
}

pub spec fn can_join_in(memory: [u8], first: Int, second: Int, room: Extent) -> Bool {
  are_two_blocks(memory, first, second)
    and is_stretch(memory, room.start, room.end)
    and shortest_span(size_at(memory, first) + size_at(memory, second)) <= room.end - room.start
}

// The joined block's header is never longer than the two that it replaces.
pub proof fn touching_blocks_have_room(memory: [u8], first: Int, second: Int) {
  require is_tiled(memory), are_two_blocks(memory, first, second)

  spec start = min(first, second)
  spec span = shortest_span(size_at(memory, first) + size_at(memory, second))

  claim if end_of(memory, first) == second or end_of(memory, second) == first {
    is_free_without(memory, first, second, start, start + span)
  }
}

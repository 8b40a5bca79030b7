// Finds room for two blocks that are to become one, and lays the joined block out there.
//
// The second block's span counts as free, but it can't be made a hole until its contents have
// moved, since a hole's header would overwrite them.
import ./header
import ./rooms { Room }

// Finds room for the joined block in the first block's span and the free space beside it, as
// `rooms.adjacent_fit` would if the second were a hole.
pub fn adjacent_fit(
  memory: [u8],
  search_start: Size,
  first: Size,
  second: Size,
  size: Size,
) -> Room? {
  claim if result is some(room) { room.end <= memory.size and room.fits(size) }

  after_first = rooms.end_of_holes_after(memory, first)
  end = if after_first == second { rooms.end_of_holes_after(memory, second) } else { after_first }
  in_place = Room { start: first, end }
  if in_place.fits(size) { return in_place }

  lowest = if rooms.end_of_holes_after(memory, second) == first { second } else { first }
  both_sides = Room { start: rooms.start_of_holes_before(memory, search_start, lowest), end }
  if both_sides.fits(size) { both_sides } else { none }
}

// Returns the lowest room that would fit this size if a block were freed. `found` is the lowest
// that fits as things are.
pub fn lowest_fit_without(
  memory: [u8],
  search_start: Size,
  block: Size,
  size: Size,
  found: Room?,
) -> Room? {
  end = rooms.end_of_holes_after(memory, block)
  freed = Room { start: rooms.start_of_holes_before(memory, search_start, block), end }
  if found is some(room) and room.start < freed.start { return room }
  if freed.fits(size) { freed } else { found }
}

// Makes two blocks one, at the start of a room that may hold either of them, or both.
pub fn join_blocks(edit memory: [u8], first: Size, second: Size, room: Room) {
  require room.end <= memory.size <= header.max_memory

  head = contents_of(memory, first)
  tail = contents_of(memory, second)
  size = head.length() + tail.length()

  // A stray handle may lead into a hole, where the search for the room has changed what it reads.
  if not room.fits(size) { header.wrong_heap() }

  // The contents go first, since any of the new headers may land where they were.
  concatenate(edit memory, head, tail, room.start + header.length_for(size))
  rooms.place_block(edit memory, room, size, kept: size)
  if not room.has(first) { rooms.vacate(edit memory, first) }
  if not room.has(second) { rooms.vacate(edit memory, second) }
}

// Where a block's contents are.
type Run { start: Size, end: Size } where start <= end

fn Run.length(self) -> Size { @end - @start }

fn contents_of(memory: [u8], block: Size) -> Run {
  size = header.block_size(memory, block)
  Run { start: block + header.length_for(size), end: block + header.span_for(size) }
}

// Puts two runs of bytes end to end at `to`, which may overlap both, using no scratch memory.
fn concatenate(edit memory: [u8], head: Run, tail: Run, to: Size) {
  require head.end <= memory.size, tail.end <= memory.size
  require to + head.length() + tail.length() <= memory.size

  seam = to + head.length()
  if seam <= tail.start or tail.end <= to {
    move_run(edit memory, head, to)
    move_run(edit memory, tail, seam)
  } else if head.start <= tail.start or seam + tail.length() <= head.start {
    // The head would land on the tail, so the tail goes first.
    move_run(edit memory, tail, seam)
    move_run(edit memory, head, to)
  } else {
    // The tail is the lower of the two, and neither can go first, so they trade places.
    memory[tail.start..head.end].rotate_left(head.start - tail.start)
    memory.copy_items(tail.start, to, head.length() + tail.length())
  }
}

fn move_run(edit memory: [u8], run: Run, to: Size) {
  require run.end <= memory.size, to + run.length() <= memory.size

  if run.start != to { memory.copy_items(run.start, to, run.length()) }
}

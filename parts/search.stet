// How the calls in tinyheap.stet choose a place for a block, and keep `search_start` up to date.
part of tinyheap

// Finds the lowest room that fits this size, and merges the holes that it passes.
fn TinyHeap.search<capacity>(edit self, size: Size) -> Extent? {
  spec was = old self

  claim if result is some(room) { room.end <= capacity and room.fits(size) }
  claim if was.is_valid() { @is_valid() and layout.same_blocks(was.memory, @memory) }
  claim if was.is_valid() and result is some(room) {
    layout.only_holes(@memory, room.start, room.end) and was.is_free(room.start, room.end)
  }

  claim if was.is_valid() {
    every at in 0..(result?.start else capacity) { not was.has_room(at, size) }
  }

  claim if was.is_valid() { layout.is_merged(@memory, result?.start else capacity) }
  claim before header.wrong_heap() { not was.is_valid() }

  first_hole = rooms.skip_blocks(@memory, @search_start.value(), capacity)
  if first_hole < capacity { @search_start = unaligned(u16(first_hole)) }
  rooms.first_fit(edit @memory, first_hole, size)
}

// Decides where a block goes at a new size. A join passes its second block as `freed`, so that its
// span counts as free. This is inline so that a resize doesn't pay for the tests of `freed`.
inline fn TinyHeap.find_place<capacity>(
  edit self,
  block: Size,
  freed: Size?,
  size: Size,
) -> Place? {
  spec was = old self
  spec span = format.shortest_span(size)
  spec is_fair = was.is_valid()
    and was.has_block(block)
    and if freed is some(other) { other != block and was.has_block(other) }

  claim if result is some(place) { place.room.end <= capacity and place.room.fits(size) }
  claim if is_fair { @is_valid() and layout.same_blocks(was.memory, @memory) }
  claim if is_fair and result is some(Place { room, is_adjacent }) {
    layout.is_stretch(@memory, room.start, room.end)
      and layout.is_free_without(was.memory, block, freed, room.start, room.end)
      and is_adjacent == room.has(block)
  }

  claim if is_fair and result is some(place) {
    layout.goes_to(was.memory, block, freed, place.room.start, span)
  }

  claim if is_fair and result is none {
    every at in 0..capacity {
      not layout.is_free_without(was.memory, block, freed, at, at + span)
    }
  }

  claim before header.wrong_heap() { not is_fair }

  adjacent = rooms.adjacent_fit(@memory, @search_start.value(), block, freed, size)
  proof if is_fair and adjacent is none { layout.no_room_by_sliding(@memory, block, freed, span) }
  room = adjacent else try @search_without(freed, size)
  Place { room, is_adjacent: adjacent is not none }
}

// Finds the room that `search` would if any `freed` block were a hole, and leaves that block as it
// is.
fn TinyHeap.search_without<capacity>(edit self, freed: Size?, size: Size) -> Extent? {
  spec was = old self
  spec span = format.shortest_span(size)
  spec is_fair = was.is_valid() and if freed is some(block) { was.has_block(block) }

  claim if result is some(room) { room.end <= capacity and room.fits(size) }
  claim if is_fair { @is_valid() and layout.same_blocks(was.memory, @memory) }
  claim if is_fair and result is some(room) {
    layout.is_stretch(@memory, room.start, room.end)
      and layout.is_free_without(was.memory, freed, none, room.start, room.end)
  }

  claim if is_fair {
    every at in 0..(result?.start else capacity) {
      not layout.is_free_without(was.memory, freed, none, at, at + span)
    }
  }

  claim before header.wrong_heap() { not is_fair }

  found = @search(size)
  block = freed else return found
  rooms.lowest_fit_without(@memory, @search_start.value(), block, size, found)
}

// Each call that frees, resizes or joins a block ends with this. A search mustn't start above a
// hole that the block has left. Even growing in place needs it, since the block may now cover the
// old `search_start`.
fn TinyHeap.lower_search_start<capacity>(edit self, old_offset: u16) {
  spec lowest = min((old self).search_start.value(), old_offset)

  claim @memory == old @memory and if layout.only_blocks(@memory, 0, lowest) { @is_valid() }

  @search_start = unaligned(min(@search_start.value(), old_offset))
}

// Packing fills the holes at the bottom, so this spares later searches a walk over those blocks.
fn TinyHeap.reset_search_start<capacity>(edit self) {
  claim @memory == old @memory and if layout.is_tiled(@memory) { @is_valid() }
  claim before header.wrong_heap() { not layout.is_tiled(old @memory) }

  @search_start = unaligned(u16(rooms.best_search_start(@memory)))
}

// A u16 has to be aligned, which would cost a heap of an odd capacity a byte of padding.
type UnalignedOffset { bytes: [u8; 2] }

fn unaligned(offset: u16) -> UnalignedOffset {
  claim result.value() == offset

  UnalignedOffset { bytes: offset.le_bytes() }
}

fn UnalignedOffset.value(self) -> u16 { @bytes.load_le16(0) }

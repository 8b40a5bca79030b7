// An allocator for boards with so little memory that every byte counts.
//
// A block of up to 243 bytes costs one byte more than its contents, and any other that fits in two
// kilobytes costs two. Nothing is rounded or aligned.
//
// The everyday calls come first: `new`, `allocate`, `bytes`, `free`, `resize`, `join`, `audit` and
// `usage`. After them come the four that may move the blocks whose handles you lend: `pack`,
// `pack_one`, `allocate_making_room` and `resize_making_room`.
//
// Each call's comment says what it does, and its claims say that exactly, in the terms of
// parts/terms.stet. Most are about a *fair* call. That's one in which every handle leads to a
// different block of this heap, and the heap is still valid, as it is until it's given another
// heap's handle. It takes two claims to rule out a panic: `wrong_heap` is the only one, and a fair
// call never reaches it.

pub module

must only panic explicitly

import ./src/audit
import ./src/bays
import ./src/extent { Extent }
import ./src/format
import ./src/handles
import ./src/header
import ./src/joins
import ./src/layout
import ./src/loans
import ./src/rooms { Place }

part parts/search, parts/terms

pub type Audit = audit.Audit
pub type Block = handles.Block
pub type Region = audit.Region
pub type RegionKind = audit.RegionKind
pub type Usage = audit.Usage

// The most bytes that a heap can have.
pub const max_capacity = header.max_memory

// A heap of `capacity` bytes, which are stored in the value itself.
pub unique type TinyHeap<capacity> {
  memory: [u8; capacity],

  // A block or a hole starts here, and there are no holes before it. This saves each search a walk
  // over the blocks that are packed at the bottom.
  search_start: UnalignedOffset = unaligned(0),
} where search_start.value() < capacity <= max_capacity

// No stretch of free space could hold a block of this size.
pub data NoRoom { size: Size }

NoRoom is Shown {
  fn text(self) -> LogLine { "the heap has no room for a block of size {@size}" }
}

// No stretch of free space could hold a joined block of this size. The second block is still
// allocated, so this gives its handle back.
pub data NoRoomToJoin { size: Size, second: Block }

NoRoomToJoin is Shown {
  fn text(self) -> LogLine { "the heap has no room for a joined block of size {@size}" }
}

// Makes an empty heap, as in `TinyHeap<2048>()`.
pub fn TinyHeap.new<capacity>() -> TinyHeap<capacity> {
  require 1 <= capacity <= max_capacity

  claim result.is_valid() and result.is_empty()
  claim never panics

  var memory = [u8(0); capacity]
  header.write_hole(edit memory, 0, capacity)
  TinyHeap { memory }
}

// Allocates a block of `size` zeros, in the lowest hole that fits it.
pub fn TinyHeap.allocate<capacity>(edit self, size: Size) -> Block fails NoRoom {
  spec was = old self

  claim if was.is_valid() { @is_valid() }

  // It's refused only if the block fits nowhere, and then no block changes.
  claim if was.is_valid() and fails {
    every at in 0..capacity { not was.has_room(at, size) }
  }

  claim if was.is_valid() and fails {
    every at in 0..capacity { @same_block(was, at) }
  }

  // Otherwise it takes the lowest place that overlaps no block, and changes no other.
  claim if was.is_valid() and succeeds {
    was.has_room(result.offset, size)
      and every at in 0..result.offset { not was.has_room(at, size) }
  }

  claim if was.is_valid() and succeeds {
    @owns(result) and format.is_resized([], @contents(result.offset), size)
  }

  claim if was.is_valid() and succeeds {
    every at in 0..capacity { at == result.offset or @same_block(was, at) }
  }

  // The search merges all the neighboring holes that it passes.
  claim if was.is_valid() {
    layout.is_merged(@memory, if succeeds { result.offset } else { capacity })
  }

  claim never panics except [header.wrong_heap]
  claim before header.wrong_heap() { not was.is_valid() }

  room = @search(size) else fail NoRoom { size }
  rooms.place_block(edit @memory, room, size)
  handles.to(u16(room.start))
}

// A block's contents, which can be changed in place if the heap can be.
pub fn TinyHeap.bytes<capacity>(self, block: Block) -> edit [u8] {
  size = header.block_size(@memory, block.offset)
  start = Int(block.offset) + header.length_for(size)
  @memory[start..start + size]
}

// Turns a block into a hole, in constant time. A later search merges it with its neighbors.
pub fn TinyHeap.free<capacity>(edit self, take block: Block) {
  spec is_fair = (old self).owns(old block)

  claim if is_fair { @is_valid() and not @has_block(block.offset) }
  claim if is_fair {
    every at in 0..capacity { at == block.offset or @same_block(old self, at) }
  }

  claim never panics except [header.wrong_heap]
  claim before header.wrong_heap() { not is_fair }

  rooms.vacate(edit @memory, block.offset)
  @lower_search_start(block.offset)
}

// Changes a block's size, and updates its handle if it moves. The contents are cut short or padded
// with zeros. The block uses the hole after it, then the one before it as well, and only then the
// lowest hole that fits. If this fails, the block is as it was.
pub fn TinyHeap.resize<capacity>(edit self, edit block: Block, size: Size) fails NoRoom {
  spec was = old self
  spec from = old block.offset
  spec is_fair = was.owns(old block)

  claim if is_fair { @owns(block) }

  // Giving memory back always works, even in a full heap.
  claim if is_fair and size <= was.contents(from).size { succeeds and block.offset == from }

  // It's refused only if the new size fits nowhere, even with the block's own bytes, and then no
  // block changes.
  claim if is_fair and fails {
    every at in 0..capacity { not was.has_room_without(from, at, size) }
  }

  claim if is_fair and fails {
    block.offset == from and every at in 0..capacity { @same_block(was, at) }
  }

  // Otherwise the block keeps its contents, leaves nothing behind, and harms no other.
  claim if is_fair and succeeds {
    format.is_resized(was.contents(from), @contents(block.offset), size)
  }

  claim if is_fair and succeeds { block.offset == from or not @has_block(from) }
  claim if is_fair and succeeds { was.has_room_without(from, block.offset, size) }
  claim if is_fair and succeeds {
    every at in 0..capacity { at == from or at == block.offset or @same_block(was, at) }
  }

  claim if is_fair and succeeds { was.resizes_to(from, block.offset, size) }

  claim never panics except [header.wrong_heap]
  claim before header.wrong_heap() { not is_fair }

  proof if is_fair { layout.own_span_is_room(@memory, from, size) }
  place = @find_place(block.offset, none, size) else fail NoRoom { size }
  spec lowest = min(@search_start.value(), from)
  prove if is_fair {
    lowest <= place.room.start and layout.only_blocks(@memory, 0, lowest)
  }

  rooms.resize_block(edit @memory, block.offset, place, size)
  prove if is_fair { layout.only_blocks(@memory, 0, lowest) }
  @lower_search_start(block.offset)
  block = handles.to(u16(place.room.start))
}

// Adds the second block's bytes to the end of the first, and frees the second. The joined block
// goes where `resize` would put the first if the second were already free, and the first handle is
// updated if it moves. If this fails, both blocks are as they were, and the failure holds the
// second handle.
pub fn TinyHeap.join<capacity>(edit self, edit first: Block, take second: Block)
    fails NoRoomToJoin {
  spec was = old self
  spec from = old first.offset
  spec other = old second.offset
  spec is_fair = was.owns(old first) and was.owns(old second) and from != other
  spec joined = was.contents(from) + was.contents(other)

  // Wherever the handles came from, a call that doesn't panic was given two different offsets.
  claim from != other

  // The joined block has just the bytes of the two, leaves nothing behind, and harms no other.
  claim if is_fair { @owns(first) }
  claim if is_fair and succeeds { @contents(first.offset) == joined }
  claim if is_fair and succeeds {
    was.has_room_without_both(from, other, first.offset, joined.size)
  }

  claim if is_fair and succeeds {
    every at in 0..capacity {
      if at == from or at == other or at == first.offset {
        @has_block(at) == (at == first.offset)
      } else {
        @same_block(was, at)
      }
    }
  }

  claim if is_fair and succeeds { was.joins_to(from, other, first.offset, joined.size) }

  // Two blocks that touch can always be joined, even in a full heap.
  claim if is_fair and was.touch(from, other) { succeeds }

  // It's refused only if the joined block fits nowhere, even with the bytes of both. Then no block
  // changes, and neither handle is lost.
  claim if is_fair and fails {
    every at in 0..capacity { not was.has_room_without_both(from, other, at, joined.size) }
  }

  claim if is_fair and fails {
    first.offset == from and every at in 0..capacity { @same_block(was, at) }
  }

  claim if is_fair and fails NoRoomToJoin(refusal) {
    refusal.second.offset == other and refusal.size == joined.size
  }

  claim never panics except [header.wrong_heap]
  claim before header.wrong_heap() { not is_fair }

  // No two of a heap's own handles have the same offset.
  if first.offset == second.offset { header.wrong_heap() }

  size = joins.joined_size(@memory, first.offset, second.offset)
  proof if is_fair { joins.touching_blocks_have_room(@memory, from, other) }
  place = @find_place(first.offset, second.offset, size) else fail NoRoomToJoin { size, second }
  room = place.room
  spec lowest = min(@search_start.value(), min(from, other))
  prove if is_fair { joins.can_join_in(@memory, from, other, room) }
  prove if is_fair { @contents(from) + @contents(other) == joined }
  prove if is_fair {
    lowest <= room.start and layout.only_blocks(@memory, 0, lowest)
  }

  joins.join_blocks(edit @memory, first.offset, second.offset, room)
  prove if is_fair { layout.only_blocks(@memory, 0, lowest) }
  @lower_search_start(min(first.offset, second.offset))
  first = handles.to(u16(room.start))
}

// A complete map of the heap, to loop over with `for`. It borrows the heap, and stores no regions.
pub fn TinyHeap.audit<capacity>(self) -> Audit {
  claim if @is_valid() { @continues_audit(result, 0) }

  audit.regions(@memory)
}

// Adds up the audit.
pub fn TinyHeap.usage<capacity>(self) -> Usage {
  claim result.content_bytes + result.header_bytes + result.free_bytes == capacity
  claim if @is_valid() { audit.counts_blocks(result, @memory, capacity) }
  claim if @is_valid() { result.free_bytes == @free_bytes() }

  // The sizes up to the largest allocation are just those that `allocate` would accept.
  claim if @is_valid() {
    every size: Size {
      (result.largest_allocation is some(largest) and size <= largest)
        == any at in 0..capacity { @has_room(at, size) }
    }
  }

  claim never panics except [header.wrong_heap]
  claim before header.wrong_heap() { not @is_valid() }

  audit.usage(@memory)
}

// Moves the lent blocks down over the holes before them, keeping their order, and returns how many
// moved. Each handle is updated in its own slot. Every other block is pinned, and those divide the
// heap into bays. Each bay's free bytes end up as one hole at its end.
pub fn TinyHeap.pack<capacity>(edit self, edit lent: [Block?]) -> Size {
  spec was = old self
  spec is_fair = was.can_lend(old lent)

  claim if is_fair { @kept_lent(lent, was, old lent) }
  claim if is_fair {
    every at in 0..capacity { @same_pinned(lent, was, old lent, at) }
  }

  // Each lent block goes where packing puts it, and what's left of each bay is one hole.
  claim if is_fair { loans.packs(was.memory, old lent, lent, 0, capacity) }
  claim if is_fair { result == loans.count_moved(old lent, lent) }
  claim if is_fair {
    every end in 0..=capacity {
      if loans.is_bay_end(was.memory, old lent, end) {
        layout.is_one_hole(@memory, loans.packed_end(was.memory, old lent, end), end)
      }
    }
  }

  claim never panics except [header.wrong_heap]
  claim before header.wrong_heap() { not is_fair }

  moved = bays.pack(edit @memory, edit lent, 0, capacity)
  @reset_search_start()
  moved
}

// Packs with just this handle lent, and returns 1 if its block moved, or else 0.
pub fn TinyHeap.pack_one<capacity>(edit self, edit block: Block) -> Size {
  spec was = old self
  spec from = old block.offset
  spec is_fair = was.owns(old block)

  // The block slides to the start of the free space before it, and no other block changes.
  claim if is_fair {
    @owns(block) and @contents(block.offset) == was.contents(from)
  }

  claim if is_fair {
    was.is_free(block.offset, from) and not was.is_free(block.offset - 1, from)
  }

  claim if is_fair {
    if block.offset == from { result == 0 } else { result == 1 and not @has_block(from) }
  }

  claim if is_fair {
    every at in 0..capacity { at == from or at == block.offset or @same_block(was, at) }
  }

  claim never panics except [header.wrong_heap]
  claim before header.wrong_heap() { not is_fair }

  var lent: [Block?; 1] = [handles.to(block.offset)]
  proof if is_fair { loans.packing_alone(@memory, lent, from) }
  moved = @pack(edit lent)
  if lent[0] is some(packed) { block = handles.to(packed.offset) }
  moved
}

// Does just what `allocate` would, if that would succeed. Otherwise it packs the lowest bay that
// has enough free bytes, and puts the block after that bay's blocks. If this fails, nothing has
// moved.
pub fn TinyHeap.allocate_making_room<capacity>(edit self, size: Size, edit lent: [Block?]) -> Block
    fails NoRoom {
  spec was = old self
  spec is_fair = was.can_lend(old lent)
  spec fits_as_is = any at in 0..capacity { was.has_room(at, size) }
  spec bay_end = loans.lowest_bay_end(was.memory, old lent, size)

  // No block is harmed, and the only new one is the block of zeros that's returned.
  claim if is_fair { @kept_lent(lent, was, old lent) }
  claim if is_fair {
    every at in 0..capacity {
      (succeeds and at == result.offset) or @same_pinned(lent, was, old lent, at)
    }
  }

  claim if is_fair and succeeds {
    @is_pinned(lent, result.offset)
      and not was.is_pinned(old lent, result.offset)
      and format.is_resized([], @contents(result.offset), size)
  }

  // It's refused only if no bay will do, and then nothing changes.
  claim if is_fair { fails == (not fits_as_is and bay_end is none) }
  claim if is_fair and fails {
    identical(lent, old lent) and every at in 0..capacity { @same_block(was, at) }
  }

  claim if is_fair and fails and every at in 0..capacity { not was.is_pinned(old lent, at) } {
    was.free_bytes() < format.shortest_span(size)
  }

  // If all the free bytes are too few, it never searches the table, which is what takes long.
  claim before handles.find(_, _) {
    if is_fair { format.shortest_span(size) <= was.free_bytes() }
  }

  // It packs nothing if the block fits as things are, and otherwise just the lowest bay that will
  // do.
  claim if is_fair and succeeds and fits_as_is {
    identical(lent, old lent)
      and was.has_room(result.offset, size)
      and every at in 0..result.offset { not was.has_room(at, size) }
  }

  claim if is_fair and succeeds and not fits_as_is and bay_end is some(end) {
    loans.packs(was.memory, old lent, lent, loans.bay_start(was.memory, old lent, end), end)
      and result.offset == loans.packed_end(was.memory, old lent, end)
  }

  claim never panics except [header.wrong_heap]
  claim before header.wrong_heap() { not is_fair }

  @allocate(size) catch refusal {
    proof if is_fair {
      loans.same_blocks_make_same_bays(was.memory, @memory, lent, size)
    }

    proof if is_fair and every at in 0..capacity { not was.is_pinned(lent, at) } {
      loans.one_bay(was.memory, lent, capacity)
    }

    // Looking for a bay searches the table for each block, so it's skipped if none could do.
    proof if is_fair { loans.no_bay_has_more_room(@memory, lent, size) }
    if @usage().free_bytes < header.span_for(size) { fail refusal }

    room = bays.make_room(edit @memory, edit lent, size) else fail refusal
    rooms.place_block(edit @memory, room, size)
    @reset_search_start()
    handles.to(u16(room.start))
  }
}

// Does just what `resize` would, if that would succeed. Otherwise the block counts as lent, and its
// own bay ends up packed with the block at its new size. If that bay has too few free bytes, it
// packs the lowest that has enough, and moves the block there. If this fails, nothing has moved.
pub fn TinyHeap.resize_making_room<capacity>(
  edit self,
  edit block: Block,
  size: Size,
  edit lent: [Block?],
) fails NoRoom {
  spec was = old self
  spec from = old block.offset
  spec is_fair = was.can_lend(old lent) and was.is_pinned(old lent, from)
  spec fits_as_is = any at in 0..capacity { was.has_room_without(from, at, size) }
  spec fits_in_own_bay = loans.own_bay_has_room(was.memory, old lent, from, size)
  spec bay_end = loans.lowest_bay_end(was.memory, old lent, size)

  // The block keeps its contents, leaves nothing behind, and harms no other.
  claim if is_fair {
    @kept_lent(lent, was, old lent) and @is_pinned(lent, block.offset)
  }

  claim if is_fair and succeeds {
    format.is_resized(was.contents(from), @contents(block.offset), size)
  }

  claim if is_fair and block.offset != from {
    not @is_pinned(lent, from) and not was.is_pinned(old lent, block.offset)
  }

  claim if is_fair {
    every at in 0..capacity {
      at == from or at == block.offset or @same_pinned(lent, was, old lent, at)
    }
  }

  // It's refused only if no bay will do, and then nothing changes.
  claim if is_fair {
    fails == (not fits_as_is and not fits_in_own_bay and bay_end is none)
  }

  claim if is_fair and fails {
    block.offset == from
      and identical(lent, old lent)
      and every at in 0..capacity { @same_block(was, at) }
  }

  claim if is_fair
      and fails
      and every at in 0..capacity { at == from or not was.is_pinned(old lent, at) } {
    was.free_bytes() < format.growth(was.memory, from, size)
  }

  // If all the free bytes are too few, it never searches the table, which is what takes long.
  claim before handles.find(_, _) {
    if is_fair { format.growth(was.memory, from, size) <= was.free_bytes() }
  }

  // It packs nothing if the block fits as things are. Failing that, it packs just the block's own
  // bay, and failing that, just the lowest other bay that will do.
  claim if is_fair and succeeds and fits_as_is {
    identical(lent, old lent) and was.resizes_to(from, block.offset, size)
  }

  claim if is_fair and not fits_as_is and fits_in_own_bay {
    loans.packs_around(was.memory, old lent, lent, from, size)
      and block.offset == loans.packed_end(was.memory, old lent, from)
  }

  claim if is_fair and not fits_as_is and not fits_in_own_bay and bay_end is some(end) {
    not (from <= end <= loans.own_bay_end(was.memory, old lent, from))
      and loans.packs(was.memory, old lent, lent, loans.bay_start(was.memory, old lent, end), end)
      and block.offset == loans.packed_end(was.memory, old lent, end)
  }

  claim never panics except [header.wrong_heap]
  claim before header.wrong_heap() { not is_fair }

  @resize(edit block, size) catch refusal {
    spec searched = @memory
    proof if is_fair {
      loans.same_blocks_make_same_bays(was.memory, searched, lent, size)
    }

    proof if is_fair and every at in 0..capacity { at == from or not was.is_pinned(lent, at) } {
      loans.one_bay(was.memory, lent, from)
    }

    // As for an allocation, this spares a hopeless call the searches of the table.
    proof if is_fair {
      loans.no_bay_has_more_room(@memory, lent, size)
      loans.own_bay_has_no_more_room(@memory, lent, from, size)
    }

    growth = header.span_for(size) - header.block_span(@memory, block.offset)
    if @usage().free_bytes < growth { fail refusal }

    resized = bays.resize(edit @memory, edit lent, block.offset, size)
    proof if is_fair {
      loans.same_blocks_resize_the_same(was.memory, searched, old lent, lent, from, size)
    }

    offset = resized else fail refusal
    @reset_search_start()
    block = handles.to(u16(offset))
  }
}

// This file is only here for its proofs. It has the rules that take several calls to state.
import ./src/format { shortest_span }
import ./src/header
import ./tinyheap { Block, NoRoom, NoRoomToJoin, Region, TinyHeap }

// Generic code is proved for each capacity that it's used with. These are the smallest, the spec's
// and the largest. What's in src/ isn't generic, so it's proved for all of them.
pub fn choose_capacities(calls: [Call], size: Size, new_size: Size) fails NoRoom | NoRoomToJoin {
  _ = whole_life(TinyHeap<1>(), calls, size)
  _ = whole_life(TinyHeap<2048>(), calls, size)
  _ = whole_life(TinyHeap<65_536>(), calls, size)

  _ = use_every_call<1>(size, new_size)
  _ = use_every_call<2048>(size, new_size)
  _ = use_every_call<65_536>(size, new_size)
}

// A generic function's claim about allocating is only checked where something calls it, so this
// makes every call that a user can.
fn use_every_call<capacity>(size: Size, new_size: Size) -> Bool fails NoRoom | NoRoomToJoin {
  claim never allocates
  claim terminates

  var heap = TinyHeap<capacity>(), block = heap.allocate(size)
  heap.bytes(block).fill(1)
  heap.resize(edit block, new_size)
  heap.join(edit block, heap.allocate(size))
  free_and_resize(edit heap, edit block, heap.allocate(size), new_size)
  var lent: [Block?; 2] = [heap.allocate(size), none]
  _ = heap.pack(edit lent)
  _ = heap.pack_one(edit block)
  lent[1] = heap.allocate_making_room(size, edit lent)
  heap.resize_making_room(edit block, size, edit lent)
  heap.free(block)
  heap.audit().any(region => region.span == heap.usage().free_bytes)
}

// Freeing the second block and resizing the first gives the place that `join` claims to choose, and
// is refused when `join` would be.
fn free_and_resize<capacity>(
  edit heap: TinyHeap<capacity>,
  edit first: Block,
  take second: Block,
  size: Size,
) fails NoRoom {
  spec was = old heap
  spec from = old first.offset
  spec other = old second.offset
  spec is_fair = was.owns(old first) and was.owns(old second) and from != other

  claim if is_fair and succeeds { was.joins_to(from, other, first.offset, size) }
  claim if is_fair {
    succeeds == any at in 0..capacity { was.has_room_without_both(from, other, at, size) }
  }

  heap.free(second)
  proof if is_fair {
    tinyheap.joining_is_like_resizing(was, heap, from, other, size)
  }

  heap.resize(edit first, size)
}

// Something that a user can do. An `index` picks one of the handles that they hold outside the
// table. They can build any table by adding and removing its last slot.
pub type Call =
  | allocate(Size)
  | free(Size)
  | resize(Size, Size)
  | join(Size, Size)
  | write(Size, List<u8>)
  | look_at(Size)
  | audit
  | add_slot(Size)
  | remove_slot
  | pack
  | pack_one(Size)
  | allocate_making_room(Size)
  | resize_making_room(Size, Size)

// Makes any calls on an empty heap, frees everything, and returns whether `size` can be allocated.
fn whole_life<capacity>(take heap: TinyHeap<capacity>, calls: [Call], size: Size) -> Bool {
  proved require heap.is_valid() and heap.is_empty()

  claim result == (shortest_span(size) <= capacity)
  claim never panics except [header.wrong_heap]
  claim before header.wrong_heap() { not (old heap).is_valid() }
  claim terminates

  var handles = List<Block>(), lent = List<Block?>()
  for call in calls {
    // This is why each handle is still good, and why no block is left once they're all freed.
    invariant are_all_handles(handles, lent, heap)

    make_call(edit heap, edit handles, edit lent, call) catch NoRoom { .. } {}
  }

  while not lent.is_empty() { remove_slot(heap, edit handles, edit lent) }
  while not handles.is_empty() { free_one(edit heap, edit handles, lent, 0) }

  prove heap.has_room(0, size) == (shortest_span(size) <= capacity)
  _ = heap.allocate(size) catch NoRoom { .. } { return false }
  true
}

fn make_call<capacity>(
  edit heap: TinyHeap<capacity>,
  edit handles: List<Block>,
  edit lent: List<Block?>,
  call: Call,
) fails NoRoom {
  proved require are_all_handles(handles, lent, heap)

  claim are_all_handles(handles, lent, heap)
    and handles.size + lent.size <= old handles.size + old lent.size + 1
  claim before header.wrong_heap() { not are_all_handles(old handles, old lent, old heap) }

  match call {
    :allocate(size) => handles.push(heap.allocate(size))
    :free(index) => if index < handles.size { free_one(edit heap, edit handles, lent, index) }
    :resize(index, size) => if index < handles.size { heap.resize(edit handles[index], size) }
    :join(first, second) => if second < handles.size and first < handles.size - 1 {
      join_two(edit heap, edit handles, lent, first, second)
    }
    :write(index, bytes) => if index < handles.size { overwrite(edit heap, handles[index], bytes) }
    :look_at(index) => if index < handles.size { _ = read_contents(heap, handles[index]) }
    :audit => _ = (list_audit(heap), heap.usage())
    :add_slot(index) => add_slot(heap, edit handles, edit lent, index)
    :remove_slot => if not lent.is_empty() { remove_slot(heap, edit handles, edit lent) }
    :pack => _ = heap.pack(edit lent)
    :pack_one(index) => if index < handles.size { _ = heap.pack_one(edit handles[index]) }
    :allocate_making_room(size) => handles.push(heap.allocate_making_room(size, edit lent))
    :resize_making_room(index, size) => if index < handles.size {
      heap.resize_making_room(edit handles[index], size, edit lent)
    }
  }
}

fn free_one<capacity>(
  edit heap: TinyHeap<capacity>,
  edit handles: List<Block>,
  lent: [Block?],
  index: Size,
) {
  require index < handles.size
  proved require are_all_handles(handles, lent, heap)

  claim are_all_handles(handles, lent, heap)
  claim handles.size == old handles.size - 1
  claim before header.wrong_heap() { not are_all_handles(old handles, lent, old heap) }

  heap.free(handles.remove(index))
}

// `first` picks among the handles that are left once the second is taken out.
fn join_two<capacity>(
  edit heap: TinyHeap<capacity>,
  edit handles: List<Block>,
  lent: [Block?],
  first: Size,
  second: Size,
) {
  require second < handles.size, first < handles.size - 1
  proved require are_all_handles(handles, lent, heap)

  claim are_all_handles(handles, lent, heap)
  claim handles.size <= old handles.size
  claim before header.wrong_heap() { not are_all_handles(old handles, lent, old heap) }

  block = handles.remove(second)
  spec rest = handles
  spec other = block.offset
  prove every handle in rest { handle.offset != other }
  heap.join(edit handles[first], block) catch refusal {
    handles.insert(second, take refusal.second)
    return
  }

  spec to = handles[first].offset
  prove to == rest[first].offset or to == other or not (old heap).has_block(to)
  prove every at in 0..capacity {
    heap.is_pinned(lent, at)
      == (at == to or (at != rest[first].offset and at != other and (old heap).is_pinned(lent, at)))
  }

  prove every i in 0..rest.size { i == first or rest[i].offset != to }
}

// The new slot is empty unless the index picks a handle.
fn add_slot<capacity>(
  heap: TinyHeap<capacity>,
  edit handles: List<Block>,
  edit lent: List<Block?>,
  index: Size,
) {
  proved require are_all_handles(handles, lent, heap)

  claim are_all_handles(handles, lent, heap)
  claim lent.size == old lent.size + 1 and handles.size <= old handles.size

  lent.push(if index < handles.size { handles.remove(index) } else { none })
}

fn remove_slot<capacity>(
  heap: TinyHeap<capacity>,
  edit handles: List<Block>,
  edit lent: List<Block?>,
) {
  require not lent.is_empty()
  proved require are_all_handles(handles, lent, heap)

  claim are_all_handles(handles, lent, heap)
  claim lent.size == old lent.size - 1 and handles.size <= old handles.size + 1

  if lent.remove(lent.size - 1) is some(handle) { handles.push(handle) }
}

// Whether a heap is valid, and its blocks match the handles in and out of the table one to one.
spec fn are_all_handles<capacity>(
  handles: [Block],
  lent: [Block?],
  heap: TinyHeap<capacity>,
) -> Bool {
  heap.can_lend(lent)
    and (every handle in handles { heap.is_pinned(lent, handle.offset) })
    and (every j in 0..handles.size {
      every i in 0..j { handles[i].offset != handles[j].offset }
    })
    and every at in 0..capacity {
      if heap.is_pinned(lent, at) {
        any handle in handles { handle.offset == at }
      }
    }
}

// `bytes` lends a place, so it can't have claims of its own.
fn read_contents<capacity>(heap: TinyHeap<capacity>, block: Block) -> [u8] {
  proved require heap.owns(block)

  claim result == heap.contents(block.offset)
  claim never panics

  heap.bytes(block)
}

// Any change that a user makes through `bytes` comes to writing some bytes of the same length.
fn overwrite<capacity>(edit heap: TinyHeap<capacity>, block: Block, bytes: [u8]) {
  proved require heap.owns(block)

  spec before = (old heap).contents(block.offset)

  claim heap.owns(block)
  claim heap.contents(block.offset) == if bytes.size == before.size { bytes } else { before }
  claim every at in 0..capacity { at == block.offset or heap.same_block(old heap, at) }
  claim never panics

  if bytes.size == heap.bytes(block).size { heap.bytes(block).copy_from(bytes) }
  proof tinyheap.writing_is_harmless(old heap, heap, block)
}

fn list_audit<capacity>(heap: TinyHeap<capacity>) -> List<Region> {
  proved require heap.is_valid()

  // The regions cover the heap in order, with no gap or overlap.
  claim end_of_last(result) == capacity and is_true_map(heap, result)

  // No block is left out.
  claim every at in 0..capacity {
    heap.has_block(at) == any region in result { region.offset == at and region.kind is :block(_) }
  }

  claim never panics except [header.wrong_heap]
  claim before header.wrong_heap() { not heap.is_valid() }

  var regions = List<Region>()
  for region in heap.audit() {
    invariant heap.continues_audit(_rest, end_of_last(regions))
      and regions.size <= end_of_last(regions)
    invariant every at in 0..end_of_last(regions) {
      if heap.has_block(at) {
        any seen in regions { seen.offset == at }
      }
    }

    regions.push(region)
  }

  regions
}

spec fn end_of_last(regions: [Region]) -> Int {
  if regions.last() is some(region) { region.offset + region.span } else { 0 }
}

// Each region starts where the one before it ends. A block is really there, with that size and the
// shortest header for it. A hole overlaps no block, and doesn't stop short of the next.
spec fn is_true_map<capacity>(heap: TinyHeap<capacity>, regions: [Region]) -> Bool {
  every index, region in regions {
    (start, end) = (region.offset, region.offset + region.span)
    start == end_of_last(regions[..index]) and start < end and match region.kind {
      :block(size) => heap.has_block(start)
        and heap.contents(start).size == size
        and region.span == shortest_span(size)
      :hole => heap.is_free(start, end) and not heap.is_free(start, end + 1)
    }
  }
}

// This file is only here for its proofs. A generic function's claim about allocating is only
// checked where something calls it, so this makes every call that a user can.
import ./src/format { shortest_span }
import ./src/header
import ./tinyheap { NoRoom, Region, TinyHeap }

pub fn use_every_call(size: Size, new_size: Size) -> Bool fails NoRoom {
  claim never allocates
  claim terminates

  var heap = TinyHeap<2048>(), block = heap.allocate(size)
  heap.bytes(block).fill(1)
  heap.resize(edit block, new_size)
  heap.free(block)
  heap.audit().any(region => region.span == heap.usage().free_bytes)
}

// Generic code is proved for each capacity that it's used with. These are the smallest, the spec's
// and the largest. What's in src/ isn't generic, so it's proved for all of them.
pub fn choose_capacities() {
  use_every_law<1>()
  use_every_law<2048>()
  use_every_law<65_536>()
}

fn use_every_law<capacity>() { _ = list_audit(TinyHeap<capacity>()) }

fn list_audit<capacity>(heap: TinyHeap<capacity>) -> List<Region> {
  proved require heap.is_valid()

  // The regions cover the heap in order, with no gap or overlap.
  claim end_of_last(result) == capacity and is_true_map(heap, result)

  // No block is left out.
  claim every at in 0..capacity {
    heap.has_block(at) == any region in result { region.offset == at and region.kind is :block(_) }
  }

  claim never panics except [header.wrong_heap]
  claim before header.wrong_heap() { false }

  var regions = List<Region>()
  for region in heap.audit() {
    invariant heap.continues_audit(_rest, end_of_last(regions))
      and regions.size <= end_of_last(regions)
    invariant is_true_map(heap, regions)
    invariant every at in 0..end_of_last(regions) {
      if heap.has_block(at) {
        any seen in regions { seen.offset == at }
      }
    }

    regions.push(region)
  }

  regions
}

spec fn end_of_last(regions: [Region]) -> Int {
  if regions.last() is some(region) { region.offset + region.span } else { 0 }
}

// Each region starts where the one before it ends. A block is really there, with that size and the
// shortest header for it. A hole overlaps no block, and doesn't stop short of the next.
spec fn is_true_map<capacity>(heap: TinyHeap<capacity>, regions: [Region]) -> Bool {
  every index, region in regions {
    (start, end) = (region.offset, region.offset + region.span)
    start == end_of_last(regions[..index]) and start < end and match region.kind {
      :block(size) => heap.has_block(start)
        and heap.contents(start).size == size
        and region.span == shortest_span(size)
      :hole => heap.is_free(start, end) and not heap.is_free(start, end + 1)
    }
  }
}

// This file is only here for its proofs. A generic function's claim about allocating is only
// checked where something calls it, so this makes every call that a user can.
import ./tinyheap { NoRoom, TinyHeap }

pub fn use_every_call(size: Size, new_size: Size) -> Bool fails NoRoom {
  claim never allocates
  claim terminates

  var heap = TinyHeap<2048>(), block = heap.allocate(size)
  heap.bytes(block).fill(1)
  heap.resize(edit block, new_size)
  heap.free(block)
  heap.audit().any(region => region.span == heap.usage().free_bytes)
}

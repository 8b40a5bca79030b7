// This file is only here for its proofs. A generic function's claim about allocating is only
// checked where something calls it, so this makes every call that a user can.
import ./tinyheap { NoRoom, TinyHeap }

pub fn use_every_call(size: Size, new_size: Size) -> Int fails NoRoom {
  claim never allocates
  claim terminates

  var heap = TinyHeap<2048>(), block = heap.allocate(size)
  heap.bytes(block).fill(1)
  heap.resize(edit block, new_size)
  heap.free(block)
  heap.audit().count() + heap.usage().blocks
}

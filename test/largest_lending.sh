#!/bin/sh
# Runs each call that's lent a table on the most blocks that a heap can hold, in an optimized build.
. test/helpers.sh

build <<'END'
import tinyheap { Block, TinyHeap }

fn main() {
  var heap = TinyHeap<65_536>(), lent = List<Block?>()
  for _ in 0..65_536 { lent.push(heap.allocate(0)) }
  lent.reverse()

  // Each call has to move nearly every block, since the hole that it needs is at the other end.
  heap.free(take_last(edit lent))
  Console.print("{heap.pack(edit lent)} moved")

  heap.free(take_last(edit lent))
  Console.print("allocated at {heap.allocate_making_room(1, edit lent).offset}")

  heap.free(lent.remove(0) else panic("the slot is empty"))
  var first = take_last(edit lent)
  heap.resize_making_room(edit first, 1, edit lent)
  Console.print("resized at {first.offset}")

  var in_place = 0
  for slot, handle in lent { in_place += Int(handle?.offset == u16(65_533 - slot)) }
  Console.print("{in_place} of {lent.size} in place, {heap.usage().free_bytes} free")
}

fn take_last(edit lent: List<Block?>) -> Block {
  lent.remove(lent.size - 1) else panic("the slot is empty")
}
END

expect_output "65535 moved
allocated at 65534
resized at 0
65532 of 65532 in place, 0 free"

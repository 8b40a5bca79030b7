#!/bin/sh
# Joins the most fragments that a heap can hold into one message, in an optimized build.
. test/helpers.sh

build <<'END'
import tinyheap { TinyHeap }

// From the top down, each fragment is below the message, so the whole message has to move.
fn assemble(from_the_top: Bool) {
  var heap = TinyHeap<65_536>(), expected = List.filled_by(32_768, i => u8(255 - i % 251))
  var fragments = List.filled_by(32_768, _ => heap.allocate(1))
  for index, fragment in fragments { heap.bytes(fragment)[0] = expected[index] }
  if from_the_top { expected.reverse() } else { fragments.reverse() }

  var message = fragments.pop() else panic("there are no fragments")
  while fragments.pop() is some(fragment) { heap.join(edit message, fragment) }
  Console.print("intact: {heap.bytes(message) == expected}, {heap.usage().free_bytes} free")
}

fn main() {
  assemble(false)
  assemble(true)
}
END

expect_output "intact: true, 32765 free
intact: true, 32765 free"

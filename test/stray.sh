#!/bin/sh
# Checks what a handle from another heap does, where the heap can tell.
. test/helpers.sh

# Runs the program on standard input, which has to panic.
expect_panic() {
  cat > "$source"
  if report=$(stet run "$source" 2>&1); then
    printf 'There was no panic in:\n%s\n%s\n' "$(cat "$source")" "$report"
    exit 1
  fi
  echo "$report"
  echo "$report" | grep -qF "a handle was used with a heap that it didn't come from"
}

# The handle doesn't point at a block.
for call in \
  'other.free(block)' \
  'other.resize_making_room(edit block, 8, edit lent)' \
  'other.join(edit block, heap.allocate(0))' \
  'block = other.allocate(4); if lent[0].take() is some(stray) { other.join(edit block, stray) }'
do
  expect_panic <<END
import tinyheap { Block, TinyHeap }

fn main() {
  var heap = TinyHeap<777>(), other = TinyHeap<777>()
  var block = heap.allocate(4), lent: [Block?; 1] = [heap.allocate(4)]
  _ = other.pack(edit lent)
  $call
}
END
done

# The other heap is still empty.
for call in 'Console.print(other.bytes(block).utf8_lossy())' 'other.resize(edit block, 8)'; do
  expect_panic <<END
import tinyheap { TinyHeap }

fn main() {
  var heap = TinyHeap<64>(), other = TinyHeap<64>(), block = heap.allocate(4)
  $call
}
END
done

# A join's two handles have one offset. At the larger size, the joined block wouldn't fit.
for size in 4 40; do
  expect_panic <<END
import tinyheap { TinyHeap }

fn main() {
  var heap = TinyHeap<64>(), other = TinyHeap<64>(), block = heap.allocate($size)
  heap.bytes(block)[..4].copy_from("tiny")
  heap.join(edit block, other.allocate($size))
  Console.print(heap.bytes(block).utf8_lossy())
}
END
done

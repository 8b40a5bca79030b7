#!/bin/sh
# Checks what a handle from another heap does, when it doesn't point at a block.
set -eu
mkdir -p tmp
trap 'rm -f tmp/stray.stet' EXIT

for call in \
  'other.free(block)' \
  'other.resize_making_room(edit block, 8, edit lent)' \
  'other.join(edit block, heap.allocate(0))' \
  'block = other.allocate(4); if lent[0].take() is some(stray) { other.join(edit block, stray) }'
do
  cat > tmp/stray.stet <<END
import tinyheap { Block, TinyHeap }

fn main() {
  var heap = TinyHeap<777>(), other = TinyHeap<777>()
  var block = heap.allocate(4), lent: [Block?; 1] = [heap.allocate(4)]
  _ = other.pack(edit lent)
  $call
}
END
  if report=$(stet run tmp/stray.stet 2>&1); then exit 1; fi
  echo "$report"
  echo "$report" | grep -qF "a handle was used with a heap that it didn't come from"
done

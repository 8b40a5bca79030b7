#!/bin/sh
# Times the calls that make room when the largest heap has no free byte, in an optimized build.
set -eu
mkdir -p tmp
trap 'rm -f tmp/quick_refusals.stet tmp/quick_refusals' EXIT

cat > tmp/quick_refusals.stet <<'END'
import tinyheap { Block, NoRoom, TinyHeap }

// A few walks over the headers take about 1 ms, and a search of the table for each block takes
// seconds. A call gets three tries, since a busy machine may hold one up.
fn check(name: Str, call: fn() fails NoRoom) {
  for _ in 0..3 {
    start = Clock.monotonic()
    call() catch _ {
      time = Clock.monotonic() - start
      Log.line("{name}: {time}")
      if time >= 100ms { continue }
      Console.print("{name}: refused quickly")
      return
    }

    panic("the call had room")
  }
}

fn with_blocks_lent() {
  var heap = TinyHeap<65_536>(), first = heap.allocate(0), lent = List<Block?>()
  for _ in 1..65_536 { lent.push(heap.allocate(0)) }
  before = heap.audit().list()

  check("lent, allocate 0", () => { _ = heap.allocate_making_room(0, edit lent) })
  check("lent, resize to 2", () => heap.resize_making_room(edit first, 2, edit lent))

  var is_same = heap.audit().list() == before and first.offset == 0
  for slot, handle in lent { is_same = is_same and handle?.offset == u16(slot + 1) }
  Console.print("nothing moved: {is_same}")
}

fn with_blocks_pinned() {
  var heap = TinyHeap<65_536>(), empty: List<Block?> = List.filled_by(65_536, _ => none)
  for _ in 1..65_536 { _ = heap.allocate(0) }
  var last = heap.allocate(0)
  before = heap.audit().list()

  for size in [1, 1 << 56] {
    check("pinned, allocate {size}", () => { _ = heap.allocate_making_room(size, edit empty) })
    check("pinned, resize to {size}", () => heap.resize_making_room(edit last, size, edit empty))
  }

  is_same = heap.audit().list() == before and last.offset == 65_535
  Console.print("nothing moved: {is_same and empty.all(slot => slot is none)}")
}

fn main() {
  with_blocks_lent()
  with_blocks_pinned()
}
END

stet build tmp/quick_refusals.stet -o tmp/quick_refusals
report=$(tmp/quick_refusals)
echo "$report"
[ "$report" = "lent, allocate 0: refused quickly
lent, resize to 2: refused quickly
nothing moved: true
pinned, allocate 1: refused quickly
pinned, resize to 1: refused quickly
pinned, allocate 72057594037927936: refused quickly
pinned, resize to 72057594037927936: refused quickly
nothing moved: true" ]

#!/bin/sh
# Times the calls that make room when the largest heap has too few free bytes, in an optimized build.
. test/helpers.sh

build <<'END'
import random
import tinyheap { Block, NoRoom, TinyHeap }

// A few walks over the headers take about 1 ms, and a search of the table for each block takes
// seconds. A call gets three tries, since a busy machine may hold one up.
fn check(name: Str, call: fn() fails NoRoom) {
  if is_quick(call) { Console.print("{name}: refused quickly") }
}

fn is_quick(call: fn() fails NoRoom) -> Bool {
  for _ in 0..3 {
    start = Clock.monotonic()
    call() catch _ {
      if Clock.monotonic() - start < 100ms { return true }
      continue
    }

    panic("the call had room")
  }

  false
}

fn with_blocks_lent() {
  var heap = TinyHeap<65_536>(), first = heap.allocate(0), lent = List<Block?>()
  for _ in 1..65_536 { lent.push(heap.allocate(0)) }
  before = heap.audit().list()

  check("lent, allocate 0", () => { _ = heap.allocate_making_room(0, edit lent) })
  check("lent, resize to 2", () => heap.resize_making_room(edit first, 2, edit lent))

  var is_same = heap.audit().list() == before and first.offset == 0
  for slot, handle in lent { is_same = is_same and handle?.offset == u16(slot + 1) }
  Console.print("nothing moved: {is_same}")
}

fn with_blocks_pinned() {
  var heap = TinyHeap<65_536>(), empty: List<Block?> = List.filled_by(65_536, _ => none)
  for _ in 1..65_536 { _ = heap.allocate(0) }
  var last = heap.allocate(0)
  before = heap.audit().list()

  for size in [1, 1 << 56] {
    check("pinned, allocate {size}", () => { _ = heap.allocate_making_room(size, edit empty) })
    check("pinned, resize to {size}", () => heap.resize_making_room(edit last, size, edit empty))
  }

  is_same = heap.audit().list() == before and last.offset == 65_535
  Console.print("nothing moved: {is_same and empty.all(slot => slot is none)}")
}

// Frees, lends and pins small blocks at random, and asks for just one byte more than is free.
fn with_random_blocks(seed: u64) {
  var heap = TinyHeap<65_536>(), rng = random.new(seed), blocks = List<Block>()
  var own = heap.allocate(243), lent: List<Block?> = List.filled_by(200_000, _ => none)
  loop { blocks.push(heap.allocate(rng.below(3)) catch _ { break }) }

  // The free bytes call for a header of one, two or three bytes, depending on the seed.
  odds_of_freeing = [1, 20, 300][Int(seed % 3)]
  for block in take blocks {
    if rng.below(1_000) < odds_of_freeing {
      heap.free(block)
    } else if rng.below(8) > 0 {
      lent.push(block)
    }
  }

  free = heap.usage().free_bytes
  (size, new_size) = (least_size_over(free), least_size_over(244 + free))
  if not is_quick(() => { _ = heap.allocate_making_room(size, edit lent) }) {
    panic("with seed {seed}, allocating {size} was slow")
  }

  if not is_quick(() => heap.resize_making_room(edit own, new_size, edit lent)) {
    panic("with seed {seed}, resizing to {new_size} was slow")
  }
}

// The smallest block that takes more than this many bytes, with its header.
fn least_size_over(span: Size) -> Size {
  if span <= 243 { span } else if span <= 2_292 { max(span - 1, 244) } else { max(span - 2, 2_292) }
}

fn main() {
  with_blocks_lent()
  with_blocks_pinned()
  for seed in 0..u64(60) { with_random_blocks(seed) }
}
END

expect_output "lent, allocate 0: refused quickly
lent, resize to 2: refused quickly
nothing moved: true
pinned, allocate 1: refused quickly
pinned, resize to 1: refused quickly
pinned, allocate 72057594037927936: refused quickly
pinned, resize to 72057594037927936: refused quickly
nothing moved: true"

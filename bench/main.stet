// Times the heap on a busy board's load, and on the layouts that make its walks longest.
import random
import tinyheap { Block, TinyHeap }

// `work` returns how many calls it made.
fn measure<E>(name: Str, work: fn() -> Int fails E) fails E {
  start = Clock.monotonic()
  calls = work()
  nanoseconds = (Clock.monotonic() - start).float_seconds() * 1e9 / F64(calls)
  Console.print("  {name.pad_end(36)}{nanoseconds.to_fixed(1).pad_start(10)} ns a call")
}

// Allocates, resizes and frees blocks of up to 31 bytes at random, in a heap that's about 70% full.
fn churn<capacity>() -> Int {
  calls = (1 << 32) / capacity
  var heap = TinyHeap<capacity>(), slots = List<Block?>(), rng = random.new(1)
  for _ in 0..capacity / 16 { slots.push(none) }
  for call in 0..calls {
    edit slot = slots[rng.below(slots.size)]
    size = rng.below(32)
    if slot is none {
      slot = heap.allocate(size) catch _ { continue }
    } else if call % 2 == 0 {
      if edit slot is some(block) {
        heap.resize(edit block, size) catch _ { continue }
      }
    } else if slot.take() is some(block) {
      heap.free(block)
    }
  }

  calls
}

fn fill_and_empty<capacity>() -> Int {
  rounds = (1 << 24) / capacity
  var heap = TinyHeap<capacity>(), blocks = List<Block>()
  for _ in 0..rounds {
    for _ in 0..capacity { blocks.push(heap.allocate(0)) }
    while blocks.pop() is some(block) { heap.free(block) }
  }

  2 * capacity * rounds
}

// Every other byte is a hole, so each search reads a header from every byte, and then fails.
fn longest_search<capacity>() -> Int {
  var heap = TinyHeap<capacity>(), blocks = List<Block>(), refusals = 0
  for _ in 0..capacity / 2 {
    blocks.push(heap.allocate(0))
    _ = heap.allocate(0)
  }

  for block in take blocks { heap.free(block) }
  for _ in 0..(1 << 26) / capacity {
    _ = heap.allocate(1) catch _ { refusals += 1 }
  }

  refusals
}

fn measure_all<capacity>() {
  Console.print("A heap of {capacity} bytes")
  measure("random allocate, resize and free", () => churn<capacity>())
  measure("fill with empty blocks, then free", () => fill_and_empty<capacity>())
  measure("the longest search", () => longest_search<capacity>())
}

fn main() {
  measure_all<2048>()
  measure_all<65_536>()
}

// Times the heap on a busy board's load, and on the layouts that make its walks longest.
import random
import tinyheap { Block, TinyHeap }

// `work` returns how many calls it made.
fn measure<E>(name: Str, work: fn() -> Int fails E) fails E {
  start = Clock.monotonic()
  calls = work()
  nanoseconds = (Clock.monotonic() - start).float_seconds() * 1e9 / F64(calls)
  Console.print("  {name.pad_end(36)}{nanoseconds.to_fixed(1).pad_start(14)} ns a call")
}

// Allocates, resizes and frees blocks of up to 31 bytes at random, in a heap that's about 70% full.
fn churn<capacity>() -> Int {
  calls = (1 << 32) / capacity
  var heap = TinyHeap<capacity>(), slots = List<Block?>(), rng = random.new(1)
  for _ in 0..capacity / 16 { slots.push(none) }
  for call in 0..calls {
    edit slot = slots[rng.below(slots.size)]
    size = rng.below(32)
    if slot is none {
      slot = heap.allocate(size) catch _ { continue }
    } else if call % 2 == 0 {
      if edit slot is some(block) {
        heap.resize(edit block, size) catch _ { continue }
      }
    } else if slot.take() is some(block) {
      heap.free(block)
    }
  }

  calls
}

fn fill_and_empty<capacity>() -> Int {
  rounds = (1 << 24) / capacity
  var heap = TinyHeap<capacity>(), blocks = List<Block>()
  for _ in 0..rounds {
    for _ in 0..capacity { blocks.push(heap.allocate(0)) }
    while blocks.pop() is some(block) { heap.free(block) }
  }

  2 * capacity * rounds
}

// Every other byte is a hole, so each search reads a header from every byte, and then fails.
fn longest_search<capacity>() -> Int {
  var heap = TinyHeap<capacity>(), blocks = List<Block>(), refusals = 0
  for _ in 0..capacity / 2 {
    blocks.push(heap.allocate(0))
    _ = heap.allocate(0)
  }

  for block in take blocks { heap.free(block) }
  for _ in 0..(1 << 26) / capacity {
    _ = heap.allocate(1) catch _ { refusals += 1 }
  }

  refusals
}

// Every other byte is a hole, and the two blocks are near the top, so each join walks to both of
// them and searches the whole heap, and is then refused.
fn longest_join_search<capacity>() -> Int {
  var heap = TinyHeap<capacity>(), blocks = List<Block>()
  for _ in 0..capacity / 2 - 4 {
    blocks.push(heap.allocate(0))
    _ = heap.allocate(0)
  }

  var first = heap.allocate(2)
  _ = heap.allocate(1)
  var second = heap.allocate(2)
  for block in take blocks { heap.free(block) }

  calls = (1 << 26) / capacity
  for _ in 0..calls {
    heap.join(edit first, second) catch refusal {
      second = take refusal.second
      continue
    }

    panic("the join had room")
  }

  calls
}

// A heap that's full of empty blocks, and a table that has a slot for each of its bytes.
type Crowd<capacity> { heap: TinyHeap<capacity>, lent: List<Block?>, last: Block }

type Fate = freed | lent | pinned

// The lent handles are in the table's last slots, so each search of it is as long as it can be.
fn Crowd.new<capacity>(fate_at: fn(Int) -> Fate) -> Crowd<capacity> {
  var heap = TinyHeap<capacity>(), lent = List<Block?>()
  blocks = List.filled_by(capacity - 1, _ => heap.allocate(0))
  last = heap.allocate(0)
  for block in take blocks {
    match fate_at(block.offset) {
      :freed => heap.free(block)
      :lent => lent.push(block)
      :pinned => {}
    }
  }

  while lent.size < capacity { lent.push(none) }
  lent.reverse()
  Crowd { heap, lent, last }
}

// Only a block with a free byte before it in its bay is looked up, and a pinned one costs a search
// of the whole table. Those searches add up to the most when half of the heap is lent blocks, and
// the other half is holes and pinned blocks by turns.
fn slowest_to_pack<capacity>() -> Crowd<capacity> {
  Crowd<capacity>(at => {
    if 0 < at <= capacity / 2 { :lent } else if at % 2 == 0 { :freed } else { :pinned }
  })
}

// One long bay has a free byte at each end, and the last block is in a full bay of its own.
fn one_long_bay<capacity>() -> Crowd<capacity> {
  Crowd<capacity>(at => {
    if at == 0 or at == capacity - 3 {
      :freed
    } else if at == capacity - 2 {
      :pinned
    } else {
      :lent
    }
  })
}

// Every other byte is a hole, so each of the walks before the refusal is as long as it can be.
fn longest_hopeless_resize<capacity>() -> Int {
  var crowd = Crowd<capacity>(at => if at % 2 == 0 { :freed } else { :lent }), refusals = 0
  for _ in 0..(1 << 26) / capacity {
    crowd.heap.resize_making_room(edit crowd.last, 1 << 56, edit crowd.lent) catch _ {
      refusals += 1
    }
  }

  refusals
}

// Each call needs a heap of its own, and those are made before the clock starts.
fn measure_packing<capacity>() {
  calls = max((1 << 28) / (capacity * capacity), 1)
  var crowds = List.filled_by(calls, _ => slowest_to_pack<capacity>())
  measure("the slowest pack", () => {
    for edit crowd in crowds { _ = crowd.heap.pack(edit crowd.lent) }
    calls
  })

  crowds = List.filled_by(calls, _ => one_long_bay<capacity>())
  measure("allocate, packing one long bay", () => {
    for edit crowd in crowds { _ = crowd.heap.allocate_making_room(1, edit crowd.lent) }
    calls
  })

  crowds = List.filled_by(calls, _ => one_long_bay<capacity>())
  measure("resize, packing one long bay", () => {
    for edit crowd in crowds {
      crowd.heap.resize_making_room(edit crowd.last, 1, edit crowd.lent)
    }

    calls
  })
}

fn measure_all<capacity>() {
  Console.print("A heap of {capacity} bytes")
  measure("random allocate, resize and free", () => churn<capacity>())
  measure("fill with empty blocks, then free", () => fill_and_empty<capacity>())
  measure("the longest search", () => longest_search<capacity>())
  measure("the longest search for a join", () => longest_join_search<capacity>())
  measure("a refusal for too few free bytes", () => longest_hopeless_resize<capacity>())
  measure_packing<capacity>()
}

fn main() {
  measure_all<2048>()
  measure_all<65_536>()
}

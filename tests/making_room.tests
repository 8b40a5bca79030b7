// Examples of the calls that are lent a table of handles.
import tinyheap { Block, NoRoom, TinyHeap }
import ./helpers { Board, Name, fragment, holes, store }

// This leaves B, D, E, G, I and K, at 5, 15, 20, 30, 40 and 50. If E isn't lent, it's pinned
// between a bay with 10 free bytes and a bay with 20.
fn half_full() -> Board { Board([:a, :c, :f, :h, :j, :l]) }

// How many of a board's slots to lend.
const without_e = 11
const with_e = 12

// Resizes a block with this many slots lent, and returns whether that worked.
fn Board.resize(edit self, name: Name, size: Size, lent: Size = without_e) -> Bool {
  var block = @take_out(name), is_resized = true
  @heap.resize_making_room(edit block, size, edit @slots[..lent]) catch refusal {
    expect refusal == NoRoom { size }
    is_resized = false
  }

  @slots[name.slot] = block
  if is_resized { @contents[name.slot].grow_to(size, 0) }
  is_resized
}

test "a pack sets each bay's blocks end to end" {
  var board = half_full()
  expect board.heap.pack(edit board.slots[..without_e]) == 5
  expect board.offsets() == [0, 5, 20, 25, 30, 35]
  expect holes(board.heap) == [(10, 10), (40, 20)]

  expect board.heap.pack(edit board.slots[..without_e]) == 0
  expect board.heap.allocate(9).offset == 10
  expect board.offsets() == [0, 5, 20, 25, 30, 35]
}

test "a table of empty slots moves nothing" {
  var board = half_full(), empty: [Block?; 3] = [none, none, none]
  expect board.heap.pack(edit empty) == 0
  expect board.offsets() == [5, 15, 20, 30, 40, 50]
}

test "a single handle can be packed" {
  var board = half_full(), block = board.take_out(:i)
  expect board.heap.pack_one(edit block) == 1
  expect board.heap.pack_one(edit block) == 0
  board.slots[Name.i.slot] = block
  expect board.offsets() == [5, 15, 20, 30, 35, 50]
}

test "a block whose handle was dropped is pinned" {
  var board = half_full()
  _ = board.take_out(:e)
  expect board.heap.pack(edit board.slots) == 5
  expect holes(board.heap) == [(10, 10), (40, 20)]
}

test "an allocation packs only the lowest bay that will do, and only if it has to" {
  (size, offset, offsets) = each(
    (4, 0, [5, 15, 20, 30, 40, 50]),
    (9, 10, [0, 5, 20, 30, 40, 50]),
    (10, 40, [5, 15, 20, 25, 30, 35]),
  )

  var board = half_full()
  block = board.heap.allocate_making_room(size, edit board.slots[..without_e])
  expect block.offset == offset and board.heap.bytes(block) == List.filled(size, u8(0))
  expect board.offsets() == offsets
}

test "an allocation that no bay can hold moves nothing" {
  (size, slots) = each((20, without_e), (30, with_e), (1 << 56, with_e))
  var board = half_full()
  expect board.heap.allocate_making_room(size, edit board.slots[..slots]) fails NoRoom { size }
  expect board.offsets() == [5, 15, 20, 30, 40, 50]
}

test "with every handle lent, an allocation can take every free byte" {
  var board = half_full()
  expect board.heap.allocate_making_room(29, edit board.slots).offset == 30
  expect board.offsets() == [0, 5, 10, 15, 20, 25] and holes(board.heap).is_empty()
}

test "512 holes of two bytes make room for one block" {
  var heap = TinyHeap<2048>(), slots = List<Block?>()
  blocks = List.filled_by(1024, _ => heap.allocate(1))
  for block in take blocks {
    if block.offset % 4 == 0 {
      heap.free(block)
    } else {
      heap.bytes(block)[0] = u8(block.offset / 4 % 256)
      slots.insert(0, block)
    }
  }

  expect heap.allocate_making_room(1023, edit slots) fails NoRoom { size: 1023 }
  for slot, handle in slots { expect handle?.offset == u16(4 * (511 - slot) + 2) }

  page = heap.allocate_making_room(1022, edit slots)
  expect page.offset == 1024
  for n in 0..512 {
    block = slots[511 - n].take() else panic("the slot is empty")
    expect block.offset == 2 * n and heap.bytes(block) == [u8(n % 256)]
    heap.free(block)
  }

  heap.free(page)
  expect heap.allocate(2046).offset == 0
}

test "a resize that needs no packing moves no other block" {
  var board = half_full()
  expect board.resize(:d, 9)
  expect board.offsets() == [5, 10, 20, 30, 40, 50]
}

test "a block grows in its own bay, and later blocks move up or down to follow it" {
  (name, size, offsets, gaps) = each(
    (Name.d, 14, [0, 5, 20, 30, 40, 50], [(25, 5), (35, 5), (45, 5), (55, 5)].list()),
    (Name.i, 20, [5, 15, 20, 25, 30, 51], [(0, 5), (10, 5), (56, 4)].list()),
    (Name.g, 24, [5, 15, 20, 25, 50, 55], [(0, 5), (10, 5)].list()),
  )

  var board = half_full()
  expect board.resize(name, size)
  expect board.offsets() == offsets and holes(board.heap) == gaps
}

test "a block that its own bay can't hold moves to another, and leaves a hole" {
  var board = half_full()
  expect board.resize(:d, 15)
  expect board.offsets() == [5, 40, 20, 25, 30, 35]
  expect holes(board.heap) == [(0, 5), (10, 10), (56, 4)]
}

test "a resize that no bay can hold moves nothing" {
  (name, size) = each((Name.g, 25), (Name.d, 20), (Name.b, 1 << 56))
  var board = half_full()
  expect not board.resize(name, size)
  expect board.offsets() == [5, 15, 20, 30, 40, 50]
}

test "a longer header counts as growth" {
  var heap = TinyHeap<2048>(), f = heap.allocate(243), g = heap.allocate(1800)
  f_contents = List.filled_by(243, i => u8(255 - i))
  g_contents = List.filled_by(1800, i => u8(i % 251))
  heap.bytes(f).copy_from(f_contents)
  heap.bytes(g).copy_from(g_contents)
  var lent: [Block?; 1] = [g]

  expect heap.resize_making_room(edit f, 245, edit lent) fails NoRoom { size: 245 }
  expect f.offset == 0 and heap.bytes(f) == f_contents and lent[0]?.offset == 244

  heap.resize_making_room(edit f, 244, edit lent)
  expect f.offset == 0 and heap.bytes(f) == f_contents + [0]
  expect lent[0] is some(moved) and moved.offset == 246 and heap.bytes(moved) == g_contents
  expect heap.audit().map(region => region.span) == [246, 1802]
}

test "an allocation is refused if it's one byte more than is free, with its header" {
  var board = Board([:a, :c])
  (regions, offsets) = (board.heap.audit().list(), board.offsets())
  expect board.heap.allocate_making_room(10, edit board.slots) fails NoRoom { size: 10 }
  expect board.heap.audit().list() == regions and board.offsets() == offsets

  expect board.heap.allocate_making_room(9, edit board.slots).offset == 50
  expect board.heap.usage().free_bytes == 0
}

test "a resize is refused if its growth is one byte more than is free" {
  var board = Board([:a, :c])
  (regions, offsets) = (board.heap.audit().list(), board.offsets())
  expect not board.resize(:l, 15, with_e)
  expect board.heap.audit().list() == regions and board.offsets() == offsets
  expect offsets.last() == 55

  expect board.resize(:l, 14, with_e)
  expect board.offsets().last() == 45 and board.heap.usage().free_bytes == 0
}

test "245 free bytes make room for a size of 243, and leave the odd byte" {
  var heap = TinyHeap<250>(), first = heap.allocate(121)
  var lent: [Block?; 1] = [store(edit heap, "tiny")]
  last = heap.allocate(122)
  heap.free(first)
  heap.free(last)
  expect heap.usage().free_bytes == 245

  expect heap.allocate_making_room(244, edit lent) fails NoRoom { size: 244 }
  expect lent[0]?.offset == 122 and holes(heap) == [(0, 122), (127, 123)]

  expect heap.allocate_making_room(243, edit lent).offset == 5 and holes(heap) == [(249, 1)]
  expect lent[0] is some(moved) and moved.offset == 0 and heap.bytes(moved) == "tiny".bytes
}

test "the longest header counts as growth too" {
  var heap = TinyHeap<2_300>(), block = store(edit heap, fragment(255, 2_291))
  var lent: [Block?; 1] = [store(edit heap, "tiny")]

  expect heap.resize_making_room(edit block, 2_293, edit lent) fails NoRoom { size: 2_293 }
  expect block.offset == 0 and lent[0]?.offset == 2_293 and holes(heap) == [(2_298, 2)]

  heap.resize_making_room(edit block, 2_292, edit lent)
  expect block.offset == 0 and heap.bytes(block) == fragment(255, 2_291) + [0]
  expect lent[0] is some(moved) and moved.offset == 2_295 and heap.bytes(moved) == "tiny".bytes
  expect heap.usage().free_bytes == 0
}

// Examples of the calls that are lent a table of handles.
import tinyheap { Block, NoRoom, TinyHeap }

// Each block's name, where it starts out, and its slot. A block holds four bytes that follow from
// its name. P's slot isn't lent unless a test says so.
table Name | start: Int | slot: Size {
  a        | 5          | 2
  b        | 15         | 4
  p        | 20         | 6
  c        | 30         | 5
  d        | 40         | 3
  e        | 50         | 0
}

fn Name.contents(self) -> List<u8> { List.filled_by(4, i => u8(0xf0 + 2 * Int(self) + i)) }

// P is pinned between a bay with 10 free bytes and a bay with 20.
type Board { heap: TinyHeap<60>, slots: List<Block?>, sizes: [Size; 6] = [4; 6] }

// How many of a board's slots to lend.
const without_p = 6
const with_p = 7

fn Board.new() -> Board {
  var heap = TinyHeap<60>(), slots: List<Block?> = List.filled_by(7, _ => none)
  blocks = List.filled_by(12, _ => heap.allocate(4))
  for block in take blocks {
    if Name.all.first_where(name => name.start == block.offset) is some(name) {
      heap.bytes(block).copy_from(name.contents())
      slots[name.slot] = block
    } else {
      heap.free(block)
    }
  }

  Board { heap, slots }
}

fn Board.take_out(edit self, name: Name) -> Block {
  @slots[name.slot].take() else panic("the slot is empty")
}

// Resizes a block with every handle but P's lent, and returns whether that worked.
fn Board.resize(edit self, name: Name, size: Size) -> Bool {
  var block = @take_out(name), is_resized = true
  @heap.resize_making_room(edit block, size, edit @slots[..without_p]) catch refusal {
    expect refusal == NoRoom { size }
    is_resized = false
  }

  @slots[name.slot] = block
  if is_resized { @sizes[Int(name)] = size }
  is_resized
}

// Checks that every block has kept its contents, and returns the offsets of A, B, P, C, D and E.
fn Board.offsets(self) -> List<Int> {
  expect @slots[1] is none
  Name.all.map(name => {
    some(block) = @slots[name.slot] else panic("the slot is empty")
    expect @heap.bytes(block) == name.contents() + List.filled(@sizes[Int(name)] - 4, u8(0))
    Int(block.offset)
  })
}

// The offset and the span of each hole.
fn Board.holes(self) -> List<(Int, Int)> {
  @heap.audit().filter(region => region.kind is :hole).map(hole => (hole.offset, hole.span))
}

test "a pack sets each bay's blocks end to end" {
  var board = Board()
  expect board.heap.pack(edit board.slots[..without_p]) == 5
  expect board.offsets() == [0, 5, 20, 25, 30, 35]
  expect board.holes() == [(10, 10), (40, 20)]

  expect board.heap.pack(edit board.slots[..without_p]) == 0
  expect board.heap.allocate(9).offset == 10
  expect board.offsets() == [0, 5, 20, 25, 30, 35]
}

test "a table of empty slots moves nothing" {
  var board = Board(), empty: [Block?; 3] = [none, none, none]
  expect board.heap.pack(edit empty) == 0
  expect board.offsets() == [5, 15, 20, 30, 40, 50]
}

test "a single handle can be packed" {
  var board = Board(), block = board.take_out(:d)
  expect board.heap.pack_one(edit block) == 1
  expect board.heap.pack_one(edit block) == 0
  board.slots[Name.d.slot] = block
  expect board.offsets() == [5, 15, 20, 30, 35, 50]
}

test "a block whose handle was dropped is pinned" {
  var board = Board()
  _ = board.take_out(:p)
  expect board.heap.pack(edit board.slots) == 5
  expect board.holes() == [(10, 10), (40, 20)]
}

test "an allocation packs only the lowest bay that will do, and only if it has to" {
  (size, offset, offsets) = each(
    (4, 0, [5, 15, 20, 30, 40, 50]),
    (9, 10, [0, 5, 20, 30, 40, 50]),
    (10, 40, [5, 15, 20, 25, 30, 35]),
  )

  var board = Board()
  block = board.heap.allocate_making_room(size, edit board.slots[..without_p])
  expect block.offset == offset and board.heap.bytes(block) == List.filled(size, u8(0))
  expect board.offsets() == offsets
}

test "an allocation that no bay can hold moves nothing" {
  (size, slots) = each((20, without_p), (30, with_p), (1 << 56, with_p))
  var board = Board()
  expect board.heap.allocate_making_room(size, edit board.slots[..slots]) fails NoRoom { size }
  expect board.offsets() == [5, 15, 20, 30, 40, 50]
}

test "with every handle lent, an allocation can take every free byte" {
  var board = Board()
  expect board.heap.allocate_making_room(29, edit board.slots).offset == 30
  expect board.offsets() == [0, 5, 10, 15, 20, 25] and board.holes().is_empty()
}

test "512 holes of two bytes make room for one block" {
  var heap = TinyHeap<2048>(), slots = List<Block?>()
  blocks = List.filled_by(1024, _ => heap.allocate(1))
  for block in take blocks {
    if block.offset % 4 == 0 {
      heap.free(block)
    } else {
      heap.bytes(block)[0] = u8(block.offset / 4 % 256)
      slots.insert(0, block)
    }
  }

  expect heap.allocate_making_room(1023, edit slots) fails NoRoom { size: 1023 }
  for slot, handle in slots { expect handle?.offset == u16(4 * (511 - slot) + 2) }

  page = heap.allocate_making_room(1022, edit slots)
  expect page.offset == 1024
  for n in 0..512 {
    block = slots[511 - n].take() else panic("the slot is empty")
    expect block.offset == 2 * n and heap.bytes(block) == [u8(n % 256)]
    heap.free(block)
  }

  heap.free(page)
  expect heap.allocate(2046).offset == 0
}

test "a resize that needs no packing moves no other block" {
  var board = Board()
  expect board.resize(:b, 9)
  expect board.offsets() == [5, 10, 20, 30, 40, 50]
}

test "a block grows in its own bay, and later blocks move up or down to follow it" {
  (name, size, offsets, holes) = each(
    (Name.b, 14, [0, 5, 20, 30, 40, 50], [(25, 5), (35, 5), (45, 5), (55, 5)].list()),
    (Name.d, 20, [5, 15, 20, 25, 30, 51], [(0, 5), (10, 5), (56, 4)].list()),
    (Name.c, 24, [5, 15, 20, 25, 50, 55], [(0, 5), (10, 5)].list()),
  )

  var board = Board()
  expect board.resize(name, size)
  expect board.offsets() == offsets and board.holes() == holes
}

test "a block that its own bay can't hold moves to another, and leaves a hole" {
  var board = Board()
  expect board.resize(:b, 15)
  expect board.offsets() == [5, 40, 20, 25, 30, 35]
  expect board.holes() == [(0, 5), (10, 10), (56, 4)]
}

test "a resize that no bay can hold moves nothing" {
  (name, size) = each((Name.c, 25), (Name.b, 20), (Name.a, 1 << 56))
  var board = Board()
  expect not board.resize(name, size)
  expect board.offsets() == [5, 15, 20, 30, 40, 50]
}

test "a longer header counts as growth" {
  var heap = TinyHeap<2048>(), f = heap.allocate(243), g = heap.allocate(1800)
  f_contents = List.filled_by(243, i => u8(255 - i))
  g_contents = List.filled_by(1800, i => u8(i % 251))
  heap.bytes(f).copy_from(f_contents)
  heap.bytes(g).copy_from(g_contents)
  var lent: [Block?; 1] = [g]

  expect heap.resize_making_room(edit f, 245, edit lent) fails NoRoom { size: 245 }
  expect f.offset == 0 and heap.bytes(f) == f_contents and lent[0]?.offset == 244

  heap.resize_making_room(edit f, 244, edit lent)
  expect f.offset == 0 and heap.bytes(f) == f_contents + [0]
  expect lent[0] is some(moved) and moved.offset == 246 and heap.bytes(moved) == g_contents
  expect heap.audit().map(region => region.span) == [246, 1802]
}

// Fills a heap of 60 with blocks of size 4, frees those at 0 and 10, and returns the other handles.
fn leave_ten_bytes(edit heap: TinyHeap<60>) -> List<Block?> {
  var slots = List<Block?>()
  blocks = List.filled_by(12, _ => heap.allocate(4))
  for block in take blocks {
    if block.offset is 0 | 10 { heap.free(block) } else { slots.push(block) }
  }

  slots
}

test "an allocation is refused if it's one byte more than is free, with its header" {
  var heap = TinyHeap<60>(), slots = leave_ten_bytes(edit heap)
  (regions, offsets) = (heap.audit().list(), slots.map(slot => slot?.offset))
  expect heap.allocate_making_room(10, edit slots) fails NoRoom { size: 10 }
  expect heap.audit().list() == regions and slots.map(slot => slot?.offset) == offsets

  expect heap.allocate_making_room(9, edit slots).offset == 50 and heap.usage().free_bytes == 0
}

test "a resize is refused if its growth is one byte more than is free" {
  var heap = TinyHeap<60>(), slots = leave_ten_bytes(edit heap)
  var last = slots.remove(slots.size - 1) else panic("the slot is empty")
  (regions, offsets) = (heap.audit().list(), slots.map(slot => slot?.offset))
  expect heap.resize_making_room(edit last, 15, edit slots) fails NoRoom { size: 15 }
  expect heap.audit().list() == regions and slots.map(slot => slot?.offset) == offsets
  expect last.offset == 55

  heap.resize_making_room(edit last, 14, edit slots)
  expect last.offset == 45 and heap.usage().free_bytes == 0
}

// What the example tests share.
import tinyheap { Block, TinyHeap }

// The offset and the span of each hole.
pub fn holes<capacity>(heap: TinyHeap<capacity>) -> List<(Int, Int)> {
  heap.audit().filter(region => region.kind is :hole).map(hole => (hole.offset, hole.span))
}

pub fn store<capacity>(edit heap: TinyHeap<capacity>, contents: [u8]) -> Block {
  block = heap.allocate(contents.size)
  heap.bytes(block).copy_from(contents)
  block
}

// Bytes that count down from `first`, so that they can be told apart, and many look like headers.
pub fn fragment(first: Int, size: Size) -> List<u8> {
  List.filled_by(size, i => u8.wrap(first - i % 251))
}

// A board's blocks start out in this order, at 0, 5, 10 and so on. Their slots are in another, so
// that no call can count on a sorted table. E's is the last, so that a test can leave it out.
pub table Name | slot: Size {
  a            | 1
  b            | 2
  c            | 6
  d            | 4
  e            | 11
  f            | 7
  g            | 5
  h            | 8
  i            | 3
  j            | 9
  k            | 0
  l            | 10
}

// A heap, a table of its handles, and what each slot's block should hold.
pub data Board { heap: TinyHeap<60>, slots: [Block?; 12], contents: List<List<u8>> }

// Fills the heap with twelve blocks of size 4, and then frees these. No two bytes of contents are
// the same, and each block's first looks like the tag of a hole or of a longer header.
pub fn Board.new(freed: [Name]) -> Board {
  var board = Board { heap: TinyHeap<60>(), slots: [none; 12], contents: List.filled(12, []) }
  for name in Name.all {
    board.slots[name.slot] = board.heap.allocate(4)
    board.write(name, List.filled_by(4, i => u8(255 - Int(name) - 12 * i)))
  }

  for name in freed { board.heap.free(board.take_out(name)) }
  board
}

pub fn Board.take_out(edit self, name: Name) -> Block {
  @slots[name.slot].take() else panic("the slot is empty")
}

pub fn Board.write(edit self, name: Name, bytes: [u8]) {
  some(block) = @slots[name.slot] else panic("the slot is empty")
  @heap.bytes(block).copy_from(bytes)
  @contents[name.slot] = copy bytes
}

// Checks that each block in the table has the right bytes, and returns their offsets, from A's on.
pub fn Board.offsets(self) -> List<Int> {
  Name.all.filter_map(name => {
    some(block) = @slots[name.slot] else return none
    expect @heap.bytes(block) == @contents[name.slot]
    Int(block.offset)
  })
}

// Examples of joining two blocks into one.
import tinyheap { Block, NoRoomToJoin, TinyHeap }
import ./helpers { Board, Name, fragment, holes, store }

// Returns where the joined block is, or none if the join is refused. Either way, it checks that
// every block has the right bytes, and that no other has moved.
fn Board.join(edit self, first: Name, second: Name) -> Int? {
  joined = @contents[first.slot] + @contents[second.slot]
  all_before = @offsets()
  var block = @take_out(first)
  other = @take_out(second)
  rest_before = @offsets()

  @heap.join(edit block, other) catch refusal {
    @slots[first.slot] = block
    @slots[second.slot] = take refusal.second
    expect refusal.size == joined.size and @offsets() == all_before
    return none
  }

  expect @heap.bytes(block) == joined and @offsets() == rest_before
  offset = Int(block.offset)
  @slots[first.slot] = block
  @contents[first.slot] = joined
  offset
}

test "two fragments of 700 bytes are joined in two kilobytes" {
  var heap = TinyHeap<2048>(), first = store(edit heap, fragment(255, 700))
  second = store(edit heap, fragment(99, 700))
  expect first.offset == 0 and second.offset == 702
  heap.join(edit first, second)
  expect first.offset == 0 and heap.bytes(first) == fragment(255, 700) + fragment(99, 700)
  expect holes(heap) == [(1_402, 646)]
}

test "a joined block can be joined again, and the headers that it saves can be allocated" {
  var board = Board([])
  board.write(:a, "tiny")
  board.write(:b, "heap")
  expect board.join(:a, :b) == 0 and holes(board.heap) == [(9, 1)]
  expect board.contents[Name.a.slot] == "tinyheap".bytes
  expect board.join(:a, :c) == 0 and holes(board.heap) == [(13, 2)]
  expect board.heap.allocate(1).offset == 13
}

test "the joined block grows into the hole after it, or slides into the one before it" {
  (freed, first) = each((Name.b, Name.a), (Name.a, Name.b))
  var board = Board([freed])
  expect board.join(first, :f) == 0 and holes(board.heap) == [(9, 1), (25, 5)]
}

test "a joined block that has to move away takes the lowest place that fits" {
  var board = Board([:c, :d, :i])
  expect board.join(:k, :h) == 10 and holes(board.heap) == [(19, 1), (35, 10), (50, 5)]
}

test "the lowest place may include the second block's own span" {
  var board = Board([:e])
  expect board.join(:b, :f) == 20 and holes(board.heap) == [(5, 5), (29, 1)]

  // The hole after the second block would do by itself, but the second's span is lower.
  board = Board([:g, :h])
  expect board.join(:b, :f) == 25 and holes(board.heap) == [(5, 5), (34, 6)]
}

test "a second block that's just below the first trades places with it" {
  var board = Board([])
  expect board.join(:c, :b) == 5 and holes(board.heap) == [(14, 1)]
}

test "a join that's refused changes nothing, and gives the second handle back" {
  var board = Board([:c, :h])
  expect board.join(:a, :e) is none and holes(board.heap) == [(10, 5), (35, 5)]
  board.heap.free(board.take_out(:f))
  expect board.join(:a, :e) == 20 and holes(board.heap) == [(0, 5), (10, 5), (29, 1), (35, 5)]
}

test "a join that was refused works after a pack" {
  var board = Board([:c, :h])
  board.write(:a, "aaaa")
  board.write(:e, "eeee")
  expect board.join(:a, :e) is none
  expect board.heap.pack(edit board.slots) == 8
  expect board.join(:a, :e) == 50 and board.contents[Name.a.slot] == "aaaaeeee".bytes
  expect holes(board.heap) == [(0, 5), (15, 5), (59, 1)]
}

test "a refusal says what size had no room" {
  var heap = TinyHeap<9>()
  refusal = NoRoomToJoin { size: 9, second: heap.allocate(4) }
  expect "{refusal}" == "the heap has no room for a joined block of size 9"
}

test "two headers of one byte become one of two, in a full heap" {
  var heap = TinyHeap<302>(), first = store(edit heap, fragment(255, 200))
  heap.join(edit first, store(edit heap, fragment(50, 100)))
  expect first.offset == 0 and heap.bytes(first) == fragment(255, 200) + fragment(50, 100)
  expect heap.usage() == tinyheap.Usage { blocks: 1, content_bytes: 300, header_bytes: 2 }
}

test "either block may be empty" {
  (head, tail) = each(("", "tiny"), ("tiny", ""))
  var heap = TinyHeap<6>(), first = store(edit heap, head)
  heap.join(edit first, store(edit heap, tail))
  expect first.offset == 0 and heap.bytes(first) == "tiny".bytes and holes(heap) == [(5, 1)]
}

test "the two halves of the largest heap are joined, and no byte is lost" {
  var heap = TinyHeap<65_536>(), first = store(edit heap, fragment(255, 32_765))
  heap.join(edit first, store(edit heap, fragment(99, 32_765)))
  expect first.offset == 0 and holes(heap) == [(65_533, 3)]
  expect heap.bytes(first) == fragment(255, 32_765) + fragment(99, 32_765)
  heap.free(first)
  expect heap.allocate(65_533).offset == 0
}

test "two blocks that touch are joined in a full heap, in either order and with any headers" {
  sizes = [0, 1, 243, 244, 2_048, 2_291, 2_292]
  (low_bytes, high_bytes) = (fragment(255, each(sizes)), fragment(99, each(sizes)))
  var heap = TinyHeap<4_590>(), low = store(edit heap, low_bytes)
  var high = store(edit heap, high_bytes)
  while heap.usage().largest_allocation is some(size) { _ = heap.allocate(size) }
  if each(true, false) {
    heap.join(edit low, high)
    expect low.offset == 0 and heap.bytes(low) == low_bytes + high_bytes
  } else {
    heap.join(edit high, low)
    expect heap.bytes(high) == high_bytes + low_bytes

    // It only slides down if it has grown.
    expect high.offset == if low_bytes.is_empty() { 1 } else { 0 }
  }
}

// "aaaa", "bbbb" and "cccc", at 0, 5 and 10.
fn three_blocks(edit heap: TinyHeap<64>) -> List<Block> {
  ["aaaa", "bbbb", "cccc"].map(text => store(edit heap, text))
}

fn listing(heap: TinyHeap<64>, list: [Block]) -> List<Text> {
  list.map(block => "{block.offset} {heap.bytes(block).utf8_lossy()}")
}

// README.md warns of this, so it has to change if Stet's order of evaluation does.
test "a removal inside the call happens before the first block is looked up" {
  var heap = TinyHeap<64>(), list = three_blocks(edit heap)
  heap.join(edit list[1], list.remove(0))
  expect listing(heap, list) == ["5 bbbb", "10 ccccaaaa"]
}

test "two items of a list are joined by removing the second, and then finding the first" {
  var heap = TinyHeap<64>(), list = three_blocks(edit heap)
  second = list.remove(0)
  heap.join(edit list[0], second)
  expect listing(heap, list) == ["0 bbbbaaaa", "10 cccc"]
}

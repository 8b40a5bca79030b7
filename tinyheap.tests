import random

test "small blocks are packed with one byte between them" {
  var heap = TinyHeap<8>()
  first = heap.allocate(2)
  second = heap.allocate(3)
  heap.bytes(first).copy_from("ab")
  heap.bytes(second)[1] = 'c'
  expect heap.memory == [2, 'a', 'b', 3, 0, 'c', 0, 0xfd]
}

test "two kilobytes hold 1,024 blocks of one byte" {
  var heap = TinyHeap<2048>()
  for count in 0..1024 { expect heap.allocate(1).offset == 2 * count }
  expect heap.allocate(0) fails NoRoom { size: 0 }
}

test "a leftover byte can hold an empty block" {
  var heap = TinyHeap<2048>()
  _ = heap.allocate(2045)
  expect heap.allocate(1) fails NoRoom { size: 1 }
  last = heap.allocate(0)
  expect last.offset == 2047 and heap.bytes(last).is_empty()
}

test "a block that's larger than the heap is refused" {
  var heap = TinyHeap<2048>()
  too_large = each(2047, 2048, 65_536, 1 << 56)
  expect heap.allocate(too_large) fails NoRoom { .. }
  expect heap.allocate(2046).offset == 0
}

test "the smallest heap holds one empty block" {
  var heap = TinyHeap<1>()
  expect heap.allocate(0).offset == 0
  expect heap.allocate(0) fails NoRoom { size: 0 }
}

test "every byte of the largest heap can be a block" {
  var heap = TinyHeap<max_capacity>()
  for offset in 0..65_536 { expect heap.allocate(0).offset == offset }
  expect heap.allocate(0) fails NoRoom { size: 0 }
}

expect "{NoRoom { size: 9 }}" == "the heap has no room for a block of size 9"

test "the lowest hole that fits is reused, and its old contents don't show" {
  var heap = TinyHeap<32>()
  small = heap.allocate(1)
  _ = heap.allocate(0)
  large = heap.allocate(6)
  _ = heap.allocate(0)
  heap.bytes(large).copy_from("secret")
  heap.free(small)
  heap.free(large)

  reused = heap.allocate(4)
  expect reused.offset == 3 and heap.bytes(reused) == [0, 0, 0, 0]
  expect heap.allocate(1).offset == 0
  expect heap.allocate(1).offset == 8
}

test "a search merges the holes that it passes" {
  var heap = TinyHeap<16>()
  first = heap.allocate(0)
  second = heap.allocate(1)
  third = heap.allocate(0)
  _ = heap.allocate(0)
  heap.free(first)
  heap.free(second)
  heap.free(third)
  expect heap.memory[..4] == [0xfd, 0xfe, 0, 0xfd]

  expect heap.allocate(4).offset == 5
  expect heap.memory[..3] == [0xff, 1, 0]  // This is one hole of four bytes.
}

test "a search doesn't walk again over the blocks that are packed at the bottom" {
  var heap = TinyHeap<2048>()
  first = heap.allocate(299)
  _ = heap.allocate(1)
  expect heap.search_start.value() == 301
  heap.free(first)
  expect heap.search_start.value() == 0
}

test "a search doesn't walk over the blocks that a pack has moved to the bottom" {
  var heap = TinyHeap<2048>(), first = heap.allocate(1), second = heap.allocate(299)
  heap.free(first)
  expect heap.pack_one(edit second) == 1 and heap.search_start.value() == 301

  _ = heap.allocate(1_742)
  _ = heap.allocate(2)
  expect heap.pack_one(edit second) == 0 and heap.search_start.value() == 2045
}

test "a pack merges the holes in each bay, even where nothing moves" {
  var heap = TinyHeap<8>(), blocks = List.filled_by(8, _ => heap.allocate(0))
  for block in take blocks {
    if block.offset != 3 { heap.free(block) }
  }

  var lent: [Block?; 0] = []
  expect heap.pack(edit lent) == 0

  // These are holes of three and four bytes.
  expect heap.memory[..7] == [0xff, 0, 0, 0, 0xff, 1, 0]
}

test "freeing everything, in any order, restores the largest block" (seed: u64) {
  var heap = TinyHeap<2048>(), blocks = List<Block>(), rng = random.new(seed)
  for _ in 0..2048 { blocks.push(heap.allocate(0)) }
  rng.shuffle(edit blocks)
  for block in take blocks { heap.free(block) }
  expect heap.allocate(2046).offset == 0
}

test "the audit covers every byte, and shows neighboring holes as one" {
  var heap = TinyHeap<2048>()
  _ = heap.allocate(243)
  first = heap.allocate(0)
  second = heap.allocate(5)
  _ = heap.allocate(244)
  heap.free(first)
  heap.free(second)

  expect heap.audit().list() == [
    Region { offset: 0, span: 244, kind: :block(243) },
    Region { offset: 244, span: 7, kind: :hole },
    Region { offset: 251, span: 246, kind: :block(244) },
    Region { offset: 497, span: 1551, kind: :hole },
  ]

  expect heap.usage() == Usage {
    blocks: 2,
    content_bytes: 487,
    header_bytes: 3,
    free_bytes: 1558,
    largest_allocation: 1549,
  }
}

test "a full heap has no largest allocation" {
  var heap = TinyHeap<max_capacity>()
  expect heap.usage().largest_allocation == 65_533
  _ = heap.allocate(65_533)
  expect heap.usage() == Usage { blocks: 1, content_bytes: 65_533, header_bytes: 3 }
}

test "where no block fills a hole exactly, the odd byte stays free" {
  var heap = TinyHeap<245>()
  expect heap.usage().largest_allocation == 243
  expect heap.allocate(244) fails NoRoom { size: 244 }
  _ = heap.allocate(243)
  expect heap.audit().last() == Region { offset: 244, span: 1, kind: :hole }
  expect heap.allocate(0).offset == 244
}

test "the odd byte stays free just before the longest header too" {
  var heap = TinyHeap<2_294>()
  expect heap.allocate(2_292) fails NoRoom { size: 2_292 }
  expect heap.allocate(2_291).offset == 0
  expect heap.audit().last() == Region { offset: 2_293, span: 1, kind: :hole }
  expect heap.allocate(0).offset == 2_293
}

// Lays out holes of these spans around a block of "abcd", with a distant hole of 20 bytes below
// them. The block's offset is 21 + before.
fn between_holes(before: Size, after: Size) -> (TinyHeap<64>, Block) {
  var heap = TinyHeap<64>()
  distant = heap.allocate(19)
  _ = heap.allocate(0)
  left = heap.allocate(before - 1)
  block = heap.allocate(4)
  right = heap.allocate(after - 1)
  _ = heap.allocate(37 - before - after)
  heap.bytes(block).copy_from("abcd")
  heap.free(distant)
  heap.free(left)
  heap.free(right)
  (heap, block)
}

test "a block grows to the right, then to the left, and only then moves away" {
  (size, offset) = each((4, 24), (6, 24), (7, 21), (9, 21), (10, 0), (19, 0))
  var (heap, block) = between_holes(3, 2)
  heap.resize(edit block, size)
  expect block.offset == offset
  expect heap.bytes(block) == concat(["abcd", List.filled(size - 4, u8(0))])
  expect heap.usage().free_bytes == 25 - (size - 4)
}

test "a block slides over one-byte holes on both sides" {
  var (heap, block) = between_holes(1, 1)
  heap.resize(edit block, 6)
  expect block.offset == 21 and heap.bytes(block) == "abcd\0\0".bytes
}

test "shrinking by one byte leaves a hole of one byte" {
  var heap = TinyHeap<5>(), block = heap.allocate(4)
  heap.bytes(block).copy_from("abcd")
  heap.resize(edit block, 3)
  expect heap.memory == [3, 'a', 'b', 'c', 0xfd]
}

test "a resize that's refused changes nothing" {
  var (heap, block) = between_holes(3, 2)
  map = heap.audit().list()
  expect heap.resize(edit block, each(20, 65_536, 1 << 56)) fails NoRoom { .. }
  expect block.offset == 24 and heap.bytes(block) == "abcd".bytes
  expect heap.audit().list() == map
}

test "contents survive each change in the header's length" {
  sizes = [0, 1, 243, 244, 2_291, 2_292, 2_293]
  (old_size, size) = (each(sizes), each(sizes))
  contents = List.filled_by(old_size, i => u8(255 - i % 251))

  // There's no room for a second copy of a long block.
  var heap = TinyHeap<2_296>(), block = heap.allocate(old_size)
  heap.bytes(block).copy_from(contents)
  heap.resize(edit block, size)
  expect block.offset == 0
  expect heap.bytes(block) == List.filled_by(size, i => if i < old_size { contents[i] } else { 0 })
}

test "a block that's resized to 0 is kept, and grows back with zeros" {
  var heap = TinyHeap<16>(), block = heap.allocate(4)
  heap.bytes(block).copy_from("abcd")
  _ = heap.allocate(2)
  heap.resize(edit block, 0)
  expect heap.audit().list() == [
    Region { offset: 0, span: 1, kind: :block(0) },
    Region { offset: 1, span: 4, kind: :hole },
    Region { offset: 5, span: 3, kind: :block(2) },
    Region { offset: 8, span: 8, kind: :hole },
  ]

  heap.resize(edit block, 4)
  expect block.offset == 0 and heap.bytes(block) == [0, 0, 0, 0]
}

test "shrinking to a shorter header frees that byte too" {
  contents = List.filled_by(244, i => u8(255 - i))
  var heap = TinyHeap<246>(), block = heap.allocate(244)
  heap.bytes(block).copy_from(contents)
  heap.resize(edit block, 243)
  expect block.offset == 0 and heap.bytes(block) == contents[..243]
  expect heap.allocate(1).offset == 244 and heap.usage().free_bytes == 0
}

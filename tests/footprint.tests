// Measures how much memory a heap and a handle take.
import bytes
import tinyheap { Block, TinyHeap }

// `memory_size` rounds up as an allocator would. Shared among this many values, that's less than a
// byte each.
const sample_size = 16_384

fn bytes_each<T: Owned>(sample: List<T>) -> Int? { (try bytes.memory_size(sample)) / sample.size }

fn heap_bytes<capacity>() -> Int? {
  bytes_each(List.filled_by(sample_size, _ => TinyHeap<capacity>()))
}

test "a heap takes two bytes beyond its capacity" {
  expect heap_bytes<2>() == 4
  expect heap_bytes<2048>() == 2050
}

test "a heap of an odd capacity isn't padded" {
  expect heap_bytes<1>() == 3
  expect heap_bytes<245>() == 247
}

test "a handle takes two bytes" {
  var heap = TinyHeap<sample_size>(), blocks = List<Block>()
  for _ in 0..sample_size { blocks.push(heap.allocate(0)) }
  expect bytes_each(blocks) == 2
}

test "an optional handle takes four bytes" {
  slots: List<Block?> = List.filled_by(sample_size, _ => none)
  expect bytes_each(slots) == 4
}

# tinyheap

An allocator for boards with about two kilobytes of memory. A block of up to 243 bytes has a one-byte
header, nothing is rounded, and even a single leftover byte is a hole that can be used again. Two
kilobytes hold 1,024 one-byte blocks, or one block of 2,046 bytes.

Add it to a program with `stet add PATH/TO/THIS/FOLDER boards/tinyheap`.

```stet
import boards/tinyheap { TinyHeap }

fn main() {
  var heap = TinyHeap<2048>()
  var name = heap.allocate(4)
  heap.bytes(name).copy_from("tiny")
  heap.resize(edit name, 8)
  heap.bytes(name)[4..].copy_from("heap")
  Console.print(heap.bytes(name).utf8_lossy())

  for region in heap.audit() { Console.print("{region.offset} {region.span} {region.kind}") }
  heap.free(name)
}
```
```text
tinyheap
0 9 block(8)
9 2039 hole
```

demo/main.stet shows a block growing into both of its neighbors:
`stet build demo/main.stet -o tmp/demo && tmp/demo`.

## Calls

| Call | What it does |
|-|-|
| `TinyHeap<capacity>()` | Makes a heap of 1 to 65,536 bytes. It holds those bytes itself, and two more that say where searches start. |
| `allocate(size)` | Returns a `Block` of zeros from the lowest hole that fits, or fails with `NoRoom`. |
| `bytes(block)` | Gives the block's contents, to read or change in place. |
| `resize(edit block, size)` | Uses the hole after the block, then the one before it as well, and only then moves away. If it fails with `NoRoom`, the block is as it was. |
| `free(block)` | Turns the block into a hole. A later search merges it with its neighbors. |
| `audit()` | Goes through every block and hole in order, without storing them. |
| `usage()` | Adds up the audit, and gives the largest size that could be allocated now. |

A `Block` is a two-byte handle that can't be copied, so freeing it twice or using it afterward doesn't
compile. Keep handles in your own variables, such as a `[Block?; 8]`, since they can't be turned into
bytes and back. Dropping one doesn't free its block. **Use a handle only with the heap that it came
from.** Another heap may panic, or silently damage its own blocks.

## Headers

| Block size | Header |
|-|-|
| 0 to 243 | 1 byte |
| 244 to 2,291 | 2 bytes |
| 2,292 to 65,533 | 3 bytes |

A hole keeps its length in its own bytes, so it costs nothing. src/header.stet has the format.

## Speed

`free` and `bytes` take constant time. `allocate` and `resize` may walk the headers. On one x86-64
core, bench/main.stet measured about this for each call:

| Load | 2,048 bytes | 65,536 bytes |
|-|-:|-:|
| Filling the heap with empty blocks, and freeing them | 4 ns | 4 ns |
| Random calls on blocks of up to 31 bytes | 150 ns | 2.7 µs |
| The longest search, with a header in every byte | 4 µs | 150 µs |

## What's proved

- Each header that's written, for a block or a hole of any length, reads back the same. The format
  has no shorter header for that block.
- Laying out a block in a stretch of memory gives it exactly the size that was asked for, makes one
  hole of all that's left, and changes no byte outside that stretch.
- Moving a block to a stretch does the same, keeps the contents that still fit, and zeroes the rest,
  even if the two overlap or the header changes length.
- Turning a block into a hole gives back its whole span, and changes no byte outside it.
- In a two-kilobyte heap, no call loops forever or uses another allocator, and that includes the audit.

## What's only tested

Choosing the stretch is only tested, and so are the rules about the whole heap: that blocks never
overlap, a resize tries adjacent space first, a call is refused only when there's no room and then
harms nothing, the audit is complete, and freeing everything restores the largest block. The tests in
tests/ compare every block and hole with a plain model after each step. They try each allocation and
resize in every layout of a seven-byte heap, and random runs in heaps of 24, 2,048 and 65,536 bytes.

Any index that isn't proved is checked at run time, so no call reaches outside the heap's bytes.

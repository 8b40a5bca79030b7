# tinyheap

An allocator for boards with about two kilobytes of memory. A block of up to 243 bytes has a one-byte
header, nothing is rounded, and even a single leftover byte is a hole that can be used again. Two
kilobytes hold 1,024 one-byte blocks, or one block of 2,046 bytes.

Add it to a program with `stet add PATH/TO/THIS/FOLDER boards/tinyheap`. The first time, that
takes about a minute.

```stet
import boards/tinyheap { TinyHeap }

fn main() {
  var heap = TinyHeap<2048>()
  var name = heap.allocate(4)
  heap.bytes(name).copy_from("tiny")
  heap.resize(edit name, 8)
  heap.bytes(name)[4..].copy_from("heap")
  Console.print(heap.bytes(name).utf8_lossy())

  for region in heap.audit() { Console.print("{region.offset} {region.span} {region.kind}") }
  heap.free(name)
}
```
```text
tinyheap
0 9 block(8)
9 2039 hole
```

demo/main.stet shows a block growing into both of its neighbors:
`stet build demo/main.stet -o tmp/demo && tmp/demo`.

## Calls

| Call | What it does |
|-|-|
| `TinyHeap<capacity>()` | Makes a heap of 1 to 65,536 bytes. It holds those bytes itself, and two more that say where searches start. |
| `allocate(size)` | Returns a `Block` of zeros from the lowest hole that fits, or fails with `NoRoom`. |
| `bytes(block)` | Gives the block's contents, to read or change in place. |
| `resize(edit block, size)` | Uses the hole after the block, then the one before it as well, and only then moves away. If it fails with `NoRoom`, the block is as it was. |
| `free(block)` | Turns the block into a hole. A later search merges it with its neighbors. |
| `join(edit first, second)` | Adds the second block's bytes to the end of the first, and frees the second (see "Joining"). If it fails with `NoRoomToJoin`, both blocks are as they were, and the failure holds the second handle. |
| `pack(edit table)` | Packs every bay (see "Making room"), and returns how many blocks moved. It can't fail. |
| `pack_one(edit block)` | The same, with just this handle lent. |
| `allocate_making_room(size, edit table)` | Does what `allocate` would, and packs a bay if that finds no room. |
| `resize_making_room(edit block, size, edit table)` | Does what `resize` would, and packs a bay if that finds no room. |
| `audit()` | Goes through every block and hole in order, without storing them. |
| `usage()` | Adds up the audit, and gives the largest size that could be allocated now. |

A `Block` is a two-byte handle that can't be copied, so freeing it twice or using it afterward doesn't
compile. Keep handles in your own variables, such as a `[Block?; 8]`, since they can't be turned into
bytes and back. A `Block?` takes four bytes.

There are two rules that the compiler doesn't check:

- **Use a handle only with the heap that it came from.** Another heap may panic, or silently read,
  overwrite or free its own blocks. That goes for lent handles too, which may make it move a block
  that's pinned. Starting over with `heap = TinyHeap<2048>()` makes another heap, so drop all the
  old handles when you do that.
- **Free a block before its handle is dropped,** or it stays allocated and pinned for as long as the
  heap lasts. A `NoRoom` that you don't catch drops your function's handles too. So if the heap
  outlives the function, catch the failure and free them. Ignoring a `NoRoomToJoin` drops the handle
  that it holds.

## Joining

`join` puts two blocks together without needing room for a second copy of either. The joined block
goes where `resize` would put the first block at that size, if the second had been freed just
before. No other block moves, and two blocks that touch can always be joined, even in a full heap.

```stet
import boards/tinyheap { Block, TinyHeap }

fn receive(edit heap: TinyHeap<20>, fragment: [u8]) -> Block {
  block = heap.allocate(fragment.size)
  heap.bytes(block).copy_from(fragment)
  block
}

fn main() -> u8 {
  // The fragments arrive out of order, and fill the heap.
  var heap = TinyHeap<20>(), fragments: [Block?; 2] = [none, none]
  fragments[0] = receive(edit heap, "ents, ")
  var message = receive(edit heap, "fragm")
  fragments[1] = receive(edit heap, "joined")

  for edit slot in fragments {
    fragment = slot.take() else panic("a fragment is missing")
    heap.join(edit message, fragment) catch refusal {
      Console.print("a join was refused: {refusal}")
      slot = take refusal.second  // Keep its handle, to try again or to free it.
      break
    }
  }

  // While any fragment is left in the table, `message` holds only the start of the message.
  is_whole = fragments.all(slot => slot is none)
  if is_whole { Console.print(heap.bytes(message).utf8_lossy()) }
  for region in heap.audit() { Console.print("{region.offset} {region.span} {region.kind}") }
  if is_whole { 0 } else { 1 }
}
```
```text
fragments, joined
0 18 block(17)
18 2 hole
```

**If both handles are in one list, don't remove the second inside the call:** Stet looks up the
first after the removal, so `heap.join(edit list[1], list.remove(0))` adds to the block that was
item 2. Remove the second beforehand, and then give the first by the index that it has now.

```stet
import boards/tinyheap { Block, TinyHeap }

fn main() {
  var heap = TinyHeap<64>(), list = List<Block>()
  for text in ["aaaa", "bbbb", "cccc"] {
    block = heap.allocate(text.size)
    heap.bytes(block).copy_from(text)
    list.push(block)
  }

  second = list.remove(0)  // "bbbb" was item 1, and is now item 0.
  heap.join(edit list[0], second) catch refusal {
    Console.print("a join was refused: {refusal}")
    list.insert(0, take refusal.second)
  }

  for block in list { Console.print("{block.offset} {heap.bytes(block).utf8_lossy()}") }
}
```
```text
0 bbbbaaaa
10 cccc
```

## Making room

Holes scatter, so `allocate` and `resize` may refuse you while much of the heap is free. To let the
heap move your blocks, *lend* it a table of their handles. That's a `[Block?]` of any length, in any
order, and it may have empty slots. Each handle is updated in its own slot.

Every other block is *pinned*, and doesn't move. The pinned blocks and the heap's ends divide it
into *bays*. To *pack* a bay is to set its blocks end to end from its start, in their present order,
so that its free bytes are one hole at its end.

```stet
import boards/tinyheap { Block, TinyHeap }

// A handle can't be resized while it's in the table that's lent, so it leaves its slot for the
// call. It has to go back after a refusal too, or it would be dropped.
fn resize_slot(edit heap: TinyHeap<2048>, edit slots: [Block?], slot: Size, size: Size) {
  var block = slots[slot].take() else panic("the slot is empty")
  heap.resize_making_room(edit block, size, edit slots) catch refusal {
    slots[slot] = block
    fail refusal
  }

  slots[slot] = block
}

fn main() {
  var heap = TinyHeap<2048>(), slots: [Block?; 8] = [none; 8]
  for edit slot in slots { slot = heap.allocate(254) }
  for slot in 0..8 by 2 {
    if slots[slot].take() is some(block) { heap.free(block) }
  }

  // Half of the heap is free, but in four holes of 256 bytes.
  slots[0] = heap.allocate(512) catch refusal {
    Console.print("{refusal}")
    heap.allocate_making_room(512, edit slots)
  }

  resize_slot(edit heap, edit slots, 1, 700)
  for region in heap.audit() { Console.print("{region.offset} {region.span} {region.kind}") }
}
```
```text
the heap has no room for a block of size 512
0 702 block(700)
702 256 block(254)
958 256 block(254)
1214 256 block(254)
1470 514 block(512)
1984 64 hole
```

You needn't try the plain call first, since each of these does. If that finds no room:

- `allocate_making_room` packs the lowest bay whose free bytes add up to the size and its header,
  and puts the block right after that bay's blocks.
- `resize_making_room` counts its block as lent. If the free bytes of its own bay cover its growth,
  that bay ends up packed with the block at its new size, so later blocks may move up. Otherwise it
  packs the lowest other bay that can hold the block, and moves the block to right after that bay's.

Only that one bay is packed. If no bay will do, the call fails with `NoRoom`, and nothing has moved.

## Headers

| Block size | Header |
|-|-|
| 0 to 243 | 1 byte |
| 244 to 2,291 | 2 bytes |
| 2,292 to 65,533 | 3 bytes |

A hole keeps its length in its own bytes, so it costs nothing. src/header.stet has the format.

## Speed

`free` and `bytes` take constant time. `allocate`, `resize` and `join` may walk the headers. On one
x86-64 core, bench/main.stet measured about this for each call:

| Load | 2,048 bytes | 65,536 bytes |
|-|-:|-:|
| Filling the heap with empty blocks, and freeing them | 4 ns | 4 ns |
| Random calls on blocks of up to 31 bytes | 150 ns | 2.7 µs |
| The longest search, with a header in every byte | 4 µs | 150 µs |
| The longest search for a `join`, in such a heap | 14 µs | 340 µs |
| The longest refusal for too few free bytes, in such a heap | 20 µs | 570 µs |
| The slowest `pack`, with a header in every byte and a table of as many slots | 2.7 ms | 2.9 s |
| `allocate_making_room`, moving nearly all of such a heap | 4.7 ms | 4.5 s |
| `resize_making_room`, moving nearly all of such a heap | 6.7 ms | 6.8 s |

There's no memory in which to index a table, so packing searches it for each block. Its time grows
with the number of blocks times the number of slots, and a longer table than those is slower still.

A call that makes room adds up the heap's free bytes before it reads the table. If they're fewer
than the size and its header, or for a resize than the block's growth, it's refused at once. If
they're enough but no one bay will do, the refusal can take as long as packing.

## What's proved

These hold after any run of calls, as long as each handle is used with its own heap. They're proved
for heaps of 1, 2,048 and 65,536 bytes. For other capacities, see "Where the proofs stop".

- **Blocks and holes cover the heap,** with no gap or overlap. Each block has exactly the size that
  was asked for, and the shortest header for it.
- **No call harms another block,** or moves one that wasn't lent. `bytes` gives exactly a block's
  contents, and whatever you write there changes no other block, even if it looks like a header.
- **`allocate` takes the lowest place that overlaps no block,** and fills it with zeros.
- **The search for the lowest place merges all the neighboring holes that it passes.** That's proved
  of `allocate`. `resize` and `join` use the same search when the space beside their block isn't
  enough, but no claim says that they do. Only speed depends on merging.
- **`resize` keeps the contents that still fit,** and pads them with zeros. The block stays where it
  is if it can, then slides to the start of the free space before it, and only then takes the lowest
  place that fits. Shrinking always works.
- **A joined block holds exactly the first block's bytes and then the second's.** It goes where
  freeing the second and resizing the first would put it, and no other block moves or changes. Any
  space that the two blocks leave behind is free. Two blocks that touch can always be joined.
- **Packing and making room never move or change a pinned block,** and each lent handle still leads
  to its own block, with the same size and bytes. `resize_making_room` keeps its block's contents as
  `resize` does.
- **Packing and making room put each block where "Making room" says,** and move no other. `pack`
  leaves each bay's free bytes as one hole, and counts the blocks that moved. A block that's
  allocated by making room is filled with zeros.
- **A call is refused only if there's no room,** which means that every place would overlap another
  block or the heap's end. A call that makes room is refused only if no bay will do either. So if
  you lend every block's handle, it's refused only when `usage` shows too few free bytes. A refusal
  leaves every block and handle as it was, and a refused join gives the second handle back.
- **A refusal for too few free bytes never looks a block up in the table,** which is what makes
  packing slow. How long the refusal takes is only tested.
- **The audit is complete and true.** It lists every block, and shows each gap as one hole. `usage`
  has the right totals, and `allocate` accepts just the sizes up to its `largest_allocation`.
- **Freeing everything restores the largest block** that the capacity allows.
- **No call uses another allocator,** even for an audit.
- **No call panics or loops forever.**

The claims are on each call in tinyheap.stet. proved.stet has those about `bytes`, the whole audit
and runs of calls.

### Where the proofs stop

- **Other capacities.** The searches, moves, joins, packing and headers in src/ are proved for every
  capacity. The calls that put those together are proved for just the three above, since Stet proves
  them for one capacity at a time. If a claim of yours relies on a call, `stet prove` in your
  project proves what it relies on for your capacity. `stet build` doesn't.
- **A negative size.** A size is a `Size`, from 0 to 2^56. Passing an `Int` that turns out to be
  outside that range panics in your own code, and isn't a `NoRoom`.
- **Another heap's handle.** Once a heap is given one, don't rely on the list above. Every index and
  sum is still proved to be in range, so no call reaches outside the heap's bytes. It's also proved
  that a join of two handles with one offset is neither made nor refused, since it panics.

## What's checked at run time

A handle has to point at what reads as a block's header, and each block or hole that's read has to
end inside the heap. A resize that looks for a bay also has to find its block by walking the
headers. A join's two handles have to have different offsets, and its blocks still have to fit the
room that its search found. Otherwise the call panics with "a handle was used with a heap that it
didn't come from". That's the one panic that `stet add` reports. It doesn't catch every such handle.

## What's only tested

- A double free, a use after free, and copying, forging or changing a handle don't compile. Nor does
  copying a heap, keeping its contents or its audit across a change, resizing a handle while it's in
  the table that's lent, joining a block to itself, or using the second handle after a join
  (test/misuse.sh).
- A heap takes two bytes beyond its capacity, a handle takes two, and an optional one four
  (tests/footprint.tests).
- A search skips the blocks that are packed at the bottom, even just after a `pack`. Only speed
  depends on that (tinyheap.tests).
- The examples print what's shown (test/readme.sh). With a shorter last fragment and empty blocks
  between the fragments, the first example of joining shows the whole message or else reports a
  refusal, and loses no handle (test/refused_join.sh).
- In a heap of 65,536 bytes with a long table, a refusal for too few free bytes takes under 0.1 s
  (test/quick_refusals.sh).
- The calls at some other capacities. tests/against_model.tests compares every block and hole with a
  plain model after each step. It tries each allocation, resize and `pack` in every layout of a
  seven-byte heap, with any blocks pinned, each join in every layout of a nine-byte heap, and random
  runs in heaps of 24, 245, 2,048, 2,294 and 65,536 bytes.

The timings above were measured by hand. Nothing checks them, or that `free` and `bytes` take
constant time. The stack was measured by hand too. A C library of the four calls that move lent
blocks needed 528 bytes for its own frames, both at 2,048 bytes with 64 slots and at 65,536 bytes
with 2,048 slots. One of `join` needed 352 bytes at the smaller size, and 368 at the larger.

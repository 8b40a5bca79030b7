# tinyheap

This package is a memory allocator for boards with about two kilobytes of memory. You give a heap a
fixed number of bytes, and allocate, resize and free blocks in it. A block of up to 243 bytes has a
one-byte header, nothing is rounded, and even a single leftover byte is a hole that can be used
again. So two kilobytes hold 1,024 one-byte blocks, or one block of 2,046 bytes.

It's proved that no call harms another block or loses a byte. "What's proved and what's tested"
below says how far that goes.

## Getting started

Add the package to a program with `stet add PATH/TO/THIS/FOLDER boards/tinyheap`. The first time,
that takes about a minute. If you have no program yet, `stet new board tool empty` makes one in the
folder board. Put this in its src/main.stet, and run it with `stet run`.

```stet
import boards/tinyheap { TinyHeap }

fn main() {
  var heap = TinyHeap<2048>()
  var name = heap.allocate(4)
  heap.bytes(name).copy_from("tiny")
  heap.resize(edit name, 8)
  heap.bytes(name)[4..].copy_from("heap")
  Console.print(heap.bytes(name).utf8_lossy())

  for region in heap.audit() { Console.print("{region.offset} {region.span} {region.kind}") }
  heap.free(name)
}
```
```text
tinyheap
0 9 block(8)
9 2039 hole
```

The last two lines are the *audit*, which is a map of the heap. Each gives where a block or a hole
starts, and how many bytes it spans with its header.

To see a block grow into both of its neighbors, run `stet run demo/main.stet` in this folder.

## Calls

| Call | What it does |
|-|-|
| `TinyHeap<capacity>()` | Makes a heap of 1 to 65,536 bytes, and panics for any other capacity. It holds those bytes itself, and two more that say where searches start. |
| `allocate(size)` | Returns a `Block` of zeros from the lowest hole that fits, or fails with `NoRoom`. |
| `bytes(block)` | Gives the block's contents, to read or change in place. |
| `resize(edit block, size)` | Uses the hole after the block, then the one before it as well, and only then moves away. If it fails with `NoRoom`, the block is as it was. |
| `free(block)` | Turns the block into a hole. A later search merges it with its neighbors. |
| `join(edit first, second)` | Adds the second block's bytes to the end of the first, and frees the second (see "Joining"). If it fails with `NoRoomToJoin`, both blocks are as they were, and the failure holds the second handle. |
| `audit()` | Goes through every block and hole in order, without storing them. |
| `usage()` | Adds up the audit, and gives the largest size that could be allocated now. |

None of those calls moves any block but the one that you're resizing or joining. Four more can move
other blocks to close the holes between them, and "Making room" has those.

A `Block` is a two-byte handle that can't be copied, so freeing it twice or using it afterward
doesn't compile. Keep handles in your own variables, such as a `[Block?; 8]`, since they can't be
turned into bytes and back. A `Block?` takes four bytes.

There are two rules that the compiler doesn't check:

- **Use a handle only with the heap that it came from.** Another heap may panic, or silently read,
  overwrite or free its own blocks. In a call that makes room, it may also move a block that had to
  stay where it was. Starting over with `heap = TinyHeap<2048>()` makes another heap, so drop all
  the old handles when you do that.
- **Free a block before its handle is dropped,** or it stays allocated, and can't be moved, for as
  long as the heap lasts. A `NoRoom` that you don't catch drops your function's handles too. So if
  the heap outlives the function, catch the failure and free them. Ignoring a `NoRoomToJoin` drops
  the handle that it holds.

## Joining

`join` puts two blocks together without needing room for a second copy of either. The joined block
goes where `resize` would put the first block at that size, if the second had been freed just
before. No other block moves, and two blocks that touch can always be joined, even in a full heap.

```stet
import boards/tinyheap { Block, TinyHeap }

fn receive(edit heap: TinyHeap<20>, fragment: [u8]) -> Block {
  block = heap.allocate(fragment.size)
  heap.bytes(block).copy_from(fragment)
  block
}

fn main() -> u8 {
  // The fragments arrive out of order, and fill the heap.
  var heap = TinyHeap<20>(), fragments: [Block?; 2] = [none, none]
  fragments[0] = receive(edit heap, "ents, ")
  var message = receive(edit heap, "fragm")
  fragments[1] = receive(edit heap, "joined")

  for edit slot in fragments {
    fragment = slot.take() else panic("a fragment is missing")
    heap.join(edit message, fragment) catch refusal {
      Console.print("a join was refused: {refusal}")
      slot = take refusal.second  // Keep its handle, to try again or to free it.
      break
    }
  }

  // While any fragment is left in the table, `message` holds only the start of the message.
  is_whole = fragments.all(slot => slot is none)
  if is_whole { Console.print(heap.bytes(message).utf8_lossy()) }
  for region in heap.audit() { Console.print("{region.offset} {region.span} {region.kind}") }
  if is_whole { 0 } else { 1 }
}
```
```text
fragments, joined
0 18 block(17)
18 2 hole
```

**If both handles are in one list, don't remove the second inside the call:** Stet looks up the
first after the removal, so `heap.join(edit list[1], list.remove(0))` adds to the block that was
item 2. Remove the second beforehand, and then give the first by the index that it has now.

```stet
import boards/tinyheap { Block, TinyHeap }

fn main() {
  var heap = TinyHeap<64>(), list = List<Block>()
  for text in ["aaaa", "bbbb", "cccc"] {
    block = heap.allocate(text.size)
    heap.bytes(block).copy_from(text)
    list.push(block)
  }

  second = list.remove(0)  // "bbbb" was item 1, and is now item 0.
  heap.join(edit list[0], second) catch refusal {
    Console.print("a join was refused: {refusal}")
    list.insert(0, take refusal.second)
  }

  for block in list { Console.print("{block.offset} {heap.bytes(block).utf8_lossy()}") }
}
```
```text
0 bbbbaaaa
10 cccc
```

## Making room

Holes scatter, so `allocate` and `resize` may refuse you while much of the heap is free. To let the
heap move your blocks, *lend* it a table of their handles. That's a `[Block?]` of any length, in any
order, and it may have empty slots. Each handle is updated in its own slot.

Every other block is *pinned*, and doesn't move. The pinned blocks and the heap's ends divide it
into *bays*. To *pack* a bay is to set its blocks end to end from its start, in their present order,
so that its free bytes are one hole at its end.

| Call | What it does |
|-|-|
| `pack(edit table)` | Packs every bay, and returns how many blocks moved. It can't fail. |
| `pack_one(edit block)` | Does the same, with just this handle lent. |
| `allocate_making_room(size, edit table)` | Does what `allocate` would, and packs a bay if that finds no room. |
| `resize_making_room(edit block, size, edit table)` | Does what `resize` would, and packs a bay if that finds no room. |

```stet
import boards/tinyheap { Block, TinyHeap }

// A handle can't be resized while it's in the table that's lent, so it leaves its slot for the
// call. It has to go back after a refusal too, or it would be dropped.
fn resize_slot(edit heap: TinyHeap<2048>, edit slots: [Block?], slot: Size, size: Size) {
  var block = slots[slot].take() else panic("the slot is empty")
  heap.resize_making_room(edit block, size, edit slots) catch refusal {
    slots[slot] = block
    fail refusal
  }

  slots[slot] = block
}

fn main() {
  var heap = TinyHeap<2048>(), slots: [Block?; 8] = [none; 8]
  for edit slot in slots { slot = heap.allocate(254) }
  for slot in 0..8 by 2 {
    if slots[slot].take() is some(block) { heap.free(block) }
  }

  // Half of the heap is free, but in four holes of 256 bytes.
  slots[0] = heap.allocate(512) catch refusal {
    Console.print("{refusal}")
    heap.allocate_making_room(512, edit slots)
  }

  resize_slot(edit heap, edit slots, 1, 700)
  for region in heap.audit() { Console.print("{region.offset} {region.span} {region.kind}") }
}
```
```text
the heap has no room for a block of size 512
0 702 block(700)
702 256 block(254)
958 256 block(254)
1214 256 block(254)
1470 514 block(512)
1984 64 hole
```

You needn't try the plain call first, since both calls that make room do. If that finds no room:

- `allocate_making_room` packs the lowest bay whose free bytes add up to the size and its header,
  and puts the block right after that bay's blocks.
- `resize_making_room` counts its block as lent. If the free bytes of its own bay cover its growth,
  that bay ends up packed with the block at its new size, so later blocks may move up. Otherwise it
  packs the lowest other bay that can hold the block, and moves the block to right after that bay's.

Only that one bay is packed. If no bay will do, the call fails with `NoRoom`, and nothing has moved.

## Headers

| Block size | Header |
|-|-|
| 0 to 243 | 1 byte |
| 244 to 2,291 | 2 bytes |
| 2,292 to 65,533 | 3 bytes |

A hole keeps its length in its own bytes, so it costs nothing. src/header.stet has the format.

## Speed and stack

`free` and `bytes` take constant time. `allocate`, `resize` and `join` may walk the headers. On one
x86-64 core, bench/main.stet measured about this for each call:

| Load | 2,048 bytes | 65,536 bytes |
|-|-:|-:|
| Filling the heap with empty blocks, and freeing them | 4 ns | 4 ns |
| Random calls on blocks of up to 31 bytes | 150 ns | 2.7 µs |
| The longest search, with a header in every byte | 4 µs | 150 µs |
| The longest search for a `join`, in such a heap | 14 µs | 340 µs |
| The longest refusal for too few free bytes, in such a heap | 20 µs | 570 µs |
| The slowest `pack`, with a header in every byte and a table of as many slots | 2.7 ms | 2.9 s |
| `allocate_making_room`, moving nearly all of such a heap | 4.7 ms | 4.5 s |
| `resize_making_room`, moving nearly all of such a heap | 6.7 ms | 6.8 s |

There's no memory in which to index a table, so packing searches it for each block. Its time grows
with the number of blocks times the number of slots, and a longer table than those is slower still.

A call that makes room adds up the heap's free bytes before it reads the table. If they're fewer
than the size and its header, or for a resize than the block's growth, it's refused at once. If
they're enough but no one bay will do, the refusal can take as long as packing.

A C library of the four calls that move lent blocks needed 512 bytes of stack for its own frames,
both at 2,048 bytes with 64 slots and at 65,536 bytes with 2,048 slots. One of `join` needed under
400 bytes at both sizes.

## What's proved and what's tested

In short, it's proved that blocks keep their contents and go where this page says, that no byte is
lost, and that no call panics, hangs or is refused while it has room. That holds after any run of
calls, in heaps of 1, 2,048 and 65,536 bytes, as long as each handle is used with its own heap. Some
other capacities, the size of a heap and the misuses that don't compile are only tested. Speed and
stack are mostly just measured.

### Proved

- Blocks and holes cover the heap with no gap or overlap. Each block has exactly the size that was
  asked for, and the shortest header for it. Freeing everything restores the largest block.
- No call harms another block, or moves one that wasn't lent. Nor does anything that you write
  through `bytes`. Each lent handle still leads to its own block, with the same size and bytes.
- A new block is all zeros. A resized one keeps the contents that still fit, and is padded with
  zeros. A joined one holds exactly the first block's bytes and then the second's.
- `allocate` takes the lowest place that fits, and merges the neighboring holes that it passes. A
  resized or joined block stays where it is if it can, then slides to the start of the free space
  before it, and only then takes the lowest place. Packing does just what "Making room" says.
- A call is refused only if every place would overlap another block or the heap's end, and a call
  that makes room only if no bay will do either. So if you lend every handle, it's refused only for
  too few free bytes. Shrinking always works, and so does joining two blocks that touch.
- A refusal leaves every block and handle as it was. One for too few free bytes never searches the
  table.
- The audit lists every block, and shows each gap as one hole. `usage` has the right totals, and
  `allocate` accepts just the sizes up to its `largest_allocation`.
- No call panics, loops forever or uses another allocator.

### Where the proofs stop

- **Other capacities.** The code in src/ is proved for every capacity, but Stet proves the calls for
  one at a time. If a claim of yours relies on a call, `stet prove` in your project proves what it
  relies on for your capacity. `stet build` doesn't.
- **A negative size.** A size is a `Size`, from 0 to 2^56. Passing an `Int` that turns out to be
  outside that range panics in your own code, and isn't a `NoRoom`.
- **Another heap's handle.** Once a heap is given one, don't rely on the list above. It's still
  proved that no call reaches outside the heap's bytes, and that a join of two handles with one
  offset panics. A call also panics if a header makes no sense or leads past the heap's end, if a
  resize can't find its block in a bay, or if a join's blocks no longer fit the room that it found.
  The message is "a handle was used with a heap that it didn't come from", and that's the one panic
  that `stet add` reports. These checks don't catch every such handle.

### Only tested

- A double free, a use after free, and copying, forging or changing a handle don't compile. Nor does
  copying a heap, keeping its contents or its audit across a change, resizing a handle while it's in
  the table that's lent, joining a block to itself, or using the second handle after a join.
- The heap matches a plain model in random runs at 24, 245, 2,048, 2,294 and 65,536 bytes. It also
  does for each allocation, resize and `pack` in every layout of seven bytes, with any blocks
  pinned, and for each join in every layout of nine.
- A heap takes two bytes beyond its capacity, a handle takes two, and an optional one four.
- A search skips the blocks that are packed at the bottom. In the largest heap, a refusal for too
  few free bytes takes under 0.1 s, even with a long table.
- The examples on this page print what's shown. The first example of joining shows the whole message
  or reports a refusal, in every layout that fits its heap, and loses no handle.

The other timings and the stack were measured by hand. Nothing checks them, or that `free` and
`bytes` take constant time. No claim says that the searches of `resize` and `join` merge holes,
though they use the same search as `allocate`, and only speed depends on it.

## Working on the package

Run these commands in this folder. A change has to pass the first two, which .ci/run runs.

| Command | What it does |
|-|-|
| `stet prove --thorough` | Proves every claim, which takes a few minutes the first time. |
| `stet test --thorough --scripts` | Runs every test, and the scripts in test/. Plain `stet test` is quicker. |
| `slow/importer.sh` | Adds the package to a new program, and checks what its author is told. It can take over a minute. |
| `stet build bench/main.stet -o tmp/bench && tmp/bench` | Measures the timings above. |

| File or folder | What it's for |
|-|-|
| tinyheap.stet | It has the twelve calls, each with its claims. Start reading here. |
| parts/search.stet | It chooses where each call puts a block. |
| parts/terms.stet | It defines the terms that the calls' claims use, and that yours can. |
| proved.stet | It has the claims about `bytes`, the whole audit and runs of calls. |
| src/header.stet | It reads and writes headers, and src/header.tests checks their bytes. |
| src/rooms.stet, src/joins.stet, src/bays.stet | They find room and lay blocks out, join two blocks, and pack bays. |
| src/audit.stet | It makes the audit, and adds it up. |
| src/handles.stet, src/extent.stet | They define a handle, and a pair of offsets. |
| src/format.stet, src/layout.stet, src/loans.stet | They say what a header, a whole heap and a lent table mean. Only claims use them, and they're kept apart from the code that they check. |
| proofs/ | It holds the proofs that took a long search. `stet prove` writes it, and you commit it. |
| tinyheap.tests, tests/ | They have the example tests, and the plain model with the runs that compare the heap to it. |
| test/ | It has the scripts that build programs, such as misuses, the largest inputs and this page's examples. |
| slow/ | It has the script that's too slow to run with every change. |
| demo/, bench/ | They hold the demo and the benchmark. |
| SPEC.md, NOTES.md, TICKET.md | They give the owner's brief, the rules that must always hold, and the latest change that was asked for. |
| package.stet, .ci/, AGENTS.md, CLAUDE.md | They give Stet's version, the checks for a change, and advice for coding agents. |

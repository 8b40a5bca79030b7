// A weather station's log grows in a two-kilobyte heap. After each step, this prints the audit.
import tinyheap { Block, TinyHeap }

type BoardHeap = TinyHeap<2048>

const first_entry = "06:00 4.5C"

fn print_map(title: Str, heap: BoardHeap, log: Block) {
  Console.print(title)
  for region in heap.audit() {
    description = match region.kind {
      :block(size) if region.offset == log.offset => "log    {region.span - size} + {size}"
      :block(size) => "block  {region.span - size} + {size}"
      :hole => "hole   {region.span}"
    }

    Console.print("{"{region.offset}".pad_start(6)}  {description}")
  }
}

fn main() {
  var heap = BoardHeap()
  packet = heap.allocate(32)
  var log = heap.allocate(243)
  reading = heap.allocate(2)
  _ = heap.allocate(16)
  heap.bytes(log)[..first_entry.size].copy_from(first_entry)
  print_map("Four blocks, as header + contents:", heap, log)

  heap.free(packet)
  heap.free(reading)
  heap.resize(edit log, 244)
  print_map("The log grows to the right, takes a longer header, and leaves one byte:", heap, log)

  heap.resize(edit log, 278)
  print_map("It slides left, and fills both holes exactly:", heap, log)

  heap.resize(edit log, 600)
  print_map("Only now does it move away:", heap, log)

  heap.resize(edit log, 2000) catch refusal { Console.print("Refused: {refusal}") }
  Console.print("The log still starts with {heap.bytes(log)[..first_entry.size].utf8_lossy()}")
}

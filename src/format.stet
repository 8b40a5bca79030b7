// What a header means, for claims to use. These definitions follow the table in header.stet, and
// share none of its code or constants. None of them is compiled.

pub spec fn has_hole_tag(memory: [u8], at: Int) -> Bool { byte_at(memory, at) >= 0xfd }

// The size that a block's header gives.
pub spec fn size_at(memory: [u8], at: Int) -> Int {
  claim result >= 0

  tag = byte_at(memory, at)
  if tag <= 0xf3 { return tag }
  if tag <= 0xfb { return 244 + (tag - 0xf4) * 256 + byte_at(memory, at + 1) }
  2_292 + number_at(memory, at + 1)
}

// Where the header of a block or a hole ends. A block's contents start there.
pub spec fn header_end(memory: [u8], at: Int) -> Int {
  tag = byte_at(memory, at)
  at + if tag == 0xfc or tag == 0xff { 3 } else if 0xf4 <= tag <= 0xfb { 2 } else { 1 }
}

// Where a block or a hole ends, going by its header.
pub spec fn end_of(memory: [u8], at: Int) -> Int {
  claim at < header_end(memory, at) <= result

  tag = byte_at(memory, at)
  if tag == 0xfd { return at + 1 }
  if tag == 0xfe { return at + 2 }
  if tag == 0xff { return at + 3 + number_at(memory, at + 1) }
  header_end(memory, at) + size_at(memory, at)
}

pub spec fn contents(memory: [u8], block: Int) -> [u8] {
  end = end_of(memory, block)
  if block >= 0 and end <= memory.size { memory[header_end(memory, block)..end] } else { [] }
}

// Whether `after` is `before`, cut short or padded with zeros to this size.
pub spec fn is_resized(before: [u8], after: [u8], size: Int) -> Bool {
  after.size == size and every i in 0..size {
    after[i] == if i < before.size { before[i] } else { 0 }
  }
}

// The fewest bytes that a block of this size can take, with its header.
pub spec fn shortest_span(size: Int) -> Int {
  size + if size <= 243 { 1 } else if size <= 2_291 { 2 } else { 3 }
}

// How many more bytes a block would take at this size, with any longer header.
pub spec fn growth(memory: [u8], block: Int, size: Int) -> Int {
  shortest_span(size) - (end_of(memory, block) - block)
}

// Whatever bytes describe a block, they're the shortest header for its size.
pub proof fn each_size_has_one_form(memory: [u8], at: Int) {
  require not has_hole_tag(memory, at)

  claim end_of(memory, at) == at + shortest_span(size_at(memory, at))
}

// Whether a change to memory left every byte outside start..end alone.
pub spec fn same_outside(before: [u8], after: [u8], start: Int, end: Int) -> Bool {
  after.size == before.size
    and every i in 0..before.size { start <= i < end or after[i] == before[i] }
}

spec fn number_at(memory: [u8], at: Int) -> Int {
  byte_at(memory, at) + 256 * byte_at(memory, at + 1)
}

spec fn byte_at(memory: [u8], at: Int) -> Int {
  if 0 <= at < memory.size { memory[at] } else { 0 }
}

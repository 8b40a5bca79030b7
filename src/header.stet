// The heap's format. Memory is a row of blocks and holes with nothing between them, and each starts
// with a header. A header's first byte is its tag:
//
//     Tag       Then       Means
//     00 to f3             a block of 0 to 243 bytes
//     f4 to fb  one byte   a block of 244 to 2,291 bytes
//     fc        two bytes  a block of 2,292 bytes or more
//     fd                   a hole of 1 byte
//     fe                   a hole of 2 bytes
//     ff        two bytes  a hole of 3 bytes or more
//
// A block's *size* counts just its contents, and a *span* counts the header too.
//
// A hole has room for its own length, so holes need only three tags, and nearly all the rest go to
// one-byte headers. Each form counts on from where the last one stopped, so there's no way to write
// a header that's longer than it has to be.
import ./format { end_of, has_hole_tag, same_outside, shortest_span, size_at }

// This is as far as a 16-bit offset reaches.
pub const max_memory = 1 << 16

const first_medium_tag = 0xf4
const long_tag = 0xfc
const one_byte_hole_tag = 0xfd
const two_byte_hole_tag = 0xfe
const long_hole_tag = 0xff

const first_medium_size = first_medium_tag
const first_long_size = first_medium_size + (long_tag - first_medium_tag) * 256
const first_long_hole_span = 3

// A number of bytes that's no more than the largest heap has.
pub type Length = Int where 0 <= it <= max_memory

// The length of the header for a block of this size.
pub fn length_for(size: Size) -> Length {
  if size < first_medium_size { 1 } else if size < first_long_size { 2 } else { 3 }
}

pub fn span_for(size: Size) -> Int {
  claim result == shortest_span(size)

  length_for(size) + size
}

// The size of the largest block that fits in a span. Just before a header grows, that leaves a
// byte.
pub fn largest_size_within(span: Size) -> Size {
  require span >= 1

  claim every size: Size { (size <= result) == (shortest_span(size) <= span) }

  if span < span_for(first_medium_size) { return min(span - 1, first_medium_size - 1) }
  if span < span_for(first_long_size) { return min(span - 2, first_long_size - 1) }
  span - 3
}

pub fn is_hole(memory: [u8], at: Size) -> Bool {
  require at < memory.size

  claim result == has_hole_tag(memory, at)

  memory[at] >= one_byte_hole_tag
}

pub fn block_size(memory: [u8], at: Size) -> Size {
  claim not has_hole_tag(memory, at) and result == size_at(memory, at)
  claim at + span_for(result) <= memory.size

  check_inside(memory, at + 1)
  if is_hole(memory, at) { wrong_heap() }
  tag = Int(memory[at])
  size = if tag < first_medium_tag {
    tag
  } else if tag < long_tag {
    check_inside(memory, at + 2)
    first_medium_size + (tag - first_medium_tag) * 256 + Int(memory[at + 1])
  } else {
    first_long_size + number_after_tag(memory, at)
  }

  check_inside(memory, at + span_for(size))
  size
}

pub fn block_span(memory: [u8], at: Size) -> Size {
  claim at + result == end_of(memory, at)
  claim at < at + result <= memory.size

  // Each step of a walk waits for this answer, so a small block's is just one addition.
  check_inside(memory, at + 1)
  tag = Int(memory[at])
  if tag >= first_medium_tag { return span_for(block_size(memory, at)) }
  check_inside(memory, at + tag + 1)
  tag + 1
}

pub fn hole_span(memory: [u8], at: Size) -> Size {
  require at < memory.size, is_hole(memory, at)

  claim at + result == end_of(memory, at)
  claim at < at + result <= memory.size

  tag = memory[at]
  if tag == one_byte_hole_tag { return 1 }
  span = if tag == two_byte_hole_tag {
    2
  } else {
    first_long_hole_span + number_after_tag(memory, at)
  }

  check_inside(memory, at + span)
  span
}

fn number_after_tag(memory: [u8], at: Size) -> Length {
  check_inside(memory, at + 3)
  memory.load_le16(at + 1)
}

fn check_inside(memory: [u8], end: Int) {
  claim end <= memory.size

  if end > memory.size { wrong_heap() }
}

// The package's only panic. A header that makes no sense, or two handles with one offset, means
// that this call or an earlier one was given another heap's handle.
pub fn wrong_heap() -> never {
  panic("a handle was used with a heap that it didn't come from")
}

pub fn write_block(edit memory: [u8], at: Size, size: Length) {
  require at + span_for(size) <= memory.size

  claim not has_hole_tag(memory, at) and size_at(memory, at) == size
  claim same_outside(old memory, memory, at, at + length_for(size))
  claim never panics

  if size < first_medium_size {
    memory[at] = u8(size)
  } else if size < first_long_size {
    excess = size - first_medium_size
    memory[at] = u8(first_medium_tag + excess / 256)
    memory[at + 1] = u8(excess % 256)
  } else {
    memory[at] = long_tag
    memory.store_le16(at + 1, u16(size - first_long_size))
  }
}

pub fn write_hole(edit memory: [u8], at: Size, span: Length) {
  require span >= 1, at + span <= memory.size

  claim has_hole_tag(memory, at) and end_of(memory, at) == at + span
  claim same_outside(old memory, memory, at, at + span)
  claim never panics

  if span == 1 {
    memory[at] = one_byte_hole_tag
  } else if span == 2 {
    memory[at] = two_byte_hole_tag
  } else {
    memory[at] = long_hole_tag
    memory.store_le16(at + 1, u16(span - first_long_hole_span))
  }
}

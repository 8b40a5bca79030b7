// Reads a map of a heap straight from its headers, without changing or storing anything.
import ./format { contents, end_of, header_end, shortest_span }
import ./header
import ./layout { block_bytes, is_block, is_free, is_stretch, is_tiled }
import ./rooms

// A block comes with the size of its contents.
pub type RegionKind = block(Size) | hole

// One entry of the map, which covers `span` bytes from `offset` on, including any header.
pub data Region { offset: Size, span: Size, kind: RegionKind }

// Goes through a heap's regions, from the lowest up. Neighboring holes count as one, whether or not
// a search has merged them yet, since that's how an allocation would find them.
pub type Audit { memory: [u8], at: Size } where at <= memory.size

pub Audit is Iterator {
  fn next(edit self) -> Region? {
    claim result is none or old @at < @at <= @memory.size
    claim @memory.size == old @memory.size and @memory == old @memory

    // Each region starts where the last one ended, and they stop only at the end of memory.
    claim (result is none) == (old @at == @memory.size)
    claim if result is some(region) { region.offset == old @at and @at == old @at + region.span }
    claim if (old self).is_valid() and result is some(region) {
      @is_valid() and describes(region, @memory)
    }

    claim before header.wrong_heap() { not (old self).is_valid() }

    if @at == @memory.size { return none }
    region = region_at(@memory, @at)
    @at += region.span
    region
  }
}

pub fn regions(memory: [u8]) -> Audit { Audit { memory, at: 0 } }

fn region_at(memory: [u8], offset: Size) -> Region {
  require offset < memory.size

  claim offset < offset + result.span <= memory.size
  claim result.offset == offset
  claim if is_stretch(memory, offset, memory.size) { describes(result, memory) }

  if header.is_hole(memory, offset) {
    return Region { offset, span: rooms.skip_holes(memory, offset) - offset, kind: :hole }
  }

  size = header.block_size(memory, offset)
  Region { offset, span: header.span_for(size), kind: :block(size) }
}

// Whether this is an audit of that memory, whose next region is the one at this offset.
pub spec fn Audit.is_at(self, memory: [u8], offset: Int) -> Bool {
  @is_valid() and @memory == memory and @at == offset
}

spec fn Audit.is_valid(self) -> Bool { is_stretch(@memory, @at, @memory.size) }

// Whether a region is a block that's really there, or free space that runs up to the next block.
spec fn describes(region: Region, memory: [u8]) -> Bool {
  (start, end) = (region.offset, region.offset + region.span)
  match region.kind {
    :block(size) => is_block(memory, start)
      and end == end_of(memory, start)
      and size == contents(memory, start).size
    :hole => is_free(memory, start, end) and (end == memory.size or is_block(memory, end))
  }
}

// The totals of an audit. The three counts of bytes add up to the heap's capacity.
pub data Usage {
  blocks: Size = 0,
  content_bytes: Size = 0,
  header_bytes: Size = 0,
  free_bytes: Size = 0,

  // The largest size that could be allocated now, or none if not even an empty block would fit.
  largest_allocation: Size? = none,
}

pub fn usage(memory: [u8]) -> Usage {
  claim result.content_bytes + result.header_bytes + result.free_bytes == memory.size
  claim if is_tiled(memory) { counts_blocks(result, memory, memory.size) }
  claim if is_tiled(memory) {
    result.free_bytes == memory.size - block_bytes(memory, memory.size)
  } by {
    block_bytes_add_up(memory, memory.size)
  }

  claim if is_tiled(memory) {
    every size: Size {
      (result.largest_allocation is some(largest) and size <= largest)
        == any at in 0..memory.size { is_free(memory, at, at + shortest_span(size)) }
    }
  }

  claim never panics except [header.wrong_heap]
  claim before header.wrong_heap() { not is_tiled(memory) }

  var totals = Usage {}, longest_hole = 0
  spec var longest_start = 0
  for region in regions(memory) {
    invariant totals.content_bytes + totals.header_bytes + totals.free_bytes == _rest.at
    invariant if is_tiled(memory) { _rest.is_valid() and counts_blocks(totals, memory, _rest.at) }
    invariant if is_tiled(memory) { is_free(memory, longest_start, longest_start + longest_hole) }
    invariant if is_tiled(memory) {
      every at in 0.._rest.at { not is_free(memory, at, at + longest_hole + 1) }
    }

    proof if is_tiled(memory) { region_adds_its_block(region, memory) }
    match region.kind {
      :block(size) => {
        totals.blocks += 1
        totals.content_bytes += size
        totals.header_bytes += region.span - size
      }
      :hole => {
        totals.free_bytes += region.span
        spec longest_start = if region.span > longest_hole { region.offset } else { longest_start }
        longest_hole = max(longest_hole, region.span)
      }
    }
  }

  if longest_hole > 0 {
    totals.largest_allocation = header.largest_size_within(longest_hole)
  }

  totals
}

// Whether the totals are those of the blocks that start before `end`.
pub spec fn counts_blocks(totals: Usage, memory: [u8], end: Int) -> Bool {
  blocks = blocks_before(memory, end)
  totals.blocks == blocks.size
    and totals.content_bytes == blocks.sum(at => contents(memory, at).size)
    and totals.header_bytes == blocks.sum(at => header_end(memory, at) - at)
}

spec fn blocks_before(memory: [u8], end: Int) -> [Int] {
  if end <= 0 { return [] }
  earlier = blocks_before(memory, end - 1)
  if is_block(memory, end - 1) { earlier + [end - 1] } else { earlier }
}

proof fn region_adds_its_block(region: Region, memory: [u8]) {
  require describes(region, memory), region.span >= 1

  spec earlier = blocks_before(memory, region.offset)

  claim blocks_before(memory, region.offset + region.span)
    == if region.kind is :hole { earlier } else { earlier + [region.offset] }

  prove every end in region.offset + 1..=region.offset + region.span {
    blocks_before(memory, end) == blocks_before(memory, region.offset + 1)
  }
}

proof fn block_bytes_add_up(memory: [u8], end: Int) {
  require is_tiled(memory), end <= memory.size
  decreases end

  spec blocks = blocks_before(memory, end)

  claim block_bytes(memory, end)
    == blocks.sum(at => contents(memory, at).size) + blocks.sum(at => header_end(memory, at) - at)

  if end > 0 { block_bytes_add_up(memory, end - 1) }
}

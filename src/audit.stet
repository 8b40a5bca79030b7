// Reads a map of a heap straight from its headers, without changing or storing anything.
import ./format { contents, end_of }
import ./header
import ./layout { is_block, is_free, is_stretch }
import ./rooms

// A block comes with the size of its contents.
pub type RegionKind = block(Size) | hole

// One entry of the map, which covers `span` bytes from `offset` on, including any header.
pub data Region { offset: Size, span: Size, kind: RegionKind }

// Goes through a heap's regions, from the lowest up. Neighboring holes count as one, whether or not
// a search has merged them yet, since that's how an allocation would find them.
pub type Audit { memory: [u8], at: Size } where at <= memory.size

pub Audit is Iterator {
  fn next(edit self) -> Region? {
    claim result is none or old @at < @at <= @memory.size
    claim @memory.size == old @memory.size and @memory == old @memory

    // Each region starts where the last one ended, and they stop only at the end of memory.
    claim (result is none) == (old @at == @memory.size)
    claim if result is some(region) { region.offset == old @at and @at == old @at + region.span }
    claim if (old self).is_valid() and result is some(region) {
      @is_valid() and describes(region, @memory)
    }

    claim before header.wrong_heap() { not (old self).is_valid() }

    if @at == @memory.size { return none }
    region = region_at(@memory, @at)
    @at += region.span
    region
  }
}

pub fn regions(memory: [u8]) -> Audit { Audit { memory, at: 0 } }

fn region_at(memory: [u8], offset: Size) -> Region {
  require offset < memory.size

  claim offset < offset + result.span <= memory.size
  claim result.offset == offset
  claim if is_stretch(memory, offset, memory.size) { describes(result, memory) }

  if header.is_hole(memory, offset) {
    return Region { offset, span: rooms.skip_holes(memory, offset) - offset, kind: :hole }
  }

  size = header.block_size(memory, offset)
  Region { offset, span: header.span_for(size), kind: :block(size) }
}

// Whether this is an audit of that memory, whose next region is the one at this offset.
pub spec fn Audit.is_at(self, memory: [u8], offset: Int) -> Bool {
  @is_valid() and @memory == memory and @at == offset
}

spec fn Audit.is_valid(self) -> Bool { is_stretch(@memory, @at, @memory.size) }

// Whether a region is a block that's really there, or free space that runs up to the next block.
spec fn describes(region: Region, memory: [u8]) -> Bool {
  (start, end) = (region.offset, region.offset + region.span)
  match region.kind {
    :block(size) => is_block(memory, start)
      and end == end_of(memory, start)
      and size == contents(memory, start).size
    :hole => is_free(memory, start, end) and (end == memory.size or is_block(memory, end))
  }
}

// The totals of an audit. The three counts of bytes add up to the heap's capacity.
pub data Usage {
  blocks: Size = 0,
  content_bytes: Size = 0,
  header_bytes: Size = 0,
  free_bytes: Size = 0,

  // The largest size that could be allocated now, or none if not even an empty block would fit.
  largest_allocation: Size? = none,
}

pub fn usage(memory: [u8]) -> Usage {
  var totals = Usage {}, longest_hole = 0
  for region in regions(memory) {
    match region.kind {
      :block(size) => {
        totals.blocks += 1
        totals.content_bytes += size
        totals.header_bytes += region.span - size
      }
      :hole => {
        totals.free_bytes += region.span
        longest_hole = max(longest_hole, region.span)
      }
    }
  }

  if longest_hole > 0 {
    totals.largest_allocation = header.largest_size_within(longest_hole)
  }

  totals
}

// Reads a map of a heap straight from its headers, without changing or storing anything.
import ./header
import ./rooms

// A block comes with the size of its contents.
pub type RegionKind = block(Size) | hole

// One entry of the map, which covers `span` bytes from `offset` on, including any header.
pub data Region { offset: Size, span: Size, kind: RegionKind }

// Goes through a heap's regions, from the lowest up. Neighboring holes count as one, whether or not
// a search has merged them yet, since that's how an allocation would find them.
pub type Audit { memory: [u8], at: Size } where at <= memory.size

pub Audit is Iterator {
  fn next(edit self) -> Region? {
    claim result is none or old @at < @at <= @memory.size
    claim @memory.size == old @memory.size

    if @at == @memory.size { return none }
    region = region_at(@memory, @at)
    @at += region.span
    region
  }
}

pub fn regions(memory: [u8]) -> Audit { Audit { memory, at: 0 } }

fn region_at(memory: [u8], offset: Size) -> Region {
  require offset < memory.size

  claim offset < offset + result.span <= memory.size

  if header.is_hole(memory, offset) {
    return Region { offset, span: rooms.skip_holes(memory, offset) - offset, kind: :hole }
  }

  size = header.block_size(memory, offset)
  Region { offset, span: header.span_for(size), kind: :block(size) }
}

// The totals of an audit. The three counts of bytes add up to the heap's capacity.
pub data Usage {
  blocks: Size = 0,
  content_bytes: Size = 0,
  header_bytes: Size = 0,
  free_bytes: Size = 0,

  // The largest size that could be allocated now, or none if not even an empty block would fit.
  largest_allocation: Size? = none,
}

pub fn usage(memory: [u8]) -> Usage {
  var totals = Usage {}, longest_hole = 0
  for region in regions(memory) {
    match region.kind {
      :block(size) => {
        totals.blocks += 1
        totals.content_bytes += size
        totals.header_bytes += region.span - size
      }
      :hole => {
        totals.free_bytes += region.span
        longest_hole = max(longest_hole, region.span)
      }
    }
  }

  if longest_hole > 0 {
    totals.largest_allocation = header.largest_size_within(longest_hole)
  }

  totals
}

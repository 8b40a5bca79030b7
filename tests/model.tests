// A slow, plain allocator that's written from the rules, and calls nothing of the package's. It has
// no headers to read and no holes to merge: a hole is whatever lies between two blocks.
import tinyheap { Region }

pub data ModelBlock { offset: Int, contents: List<u8> }

// The blocks are in the order that they were allocated in.
pub data Model { capacity: Size, blocks: List<ModelBlock> = [] }

pub fn span(size: Size) -> Int {
  size + if size <= 243 { 1 } else if size <= 2_291 { 2 } else { 3 }
}

pub fn Model.map(self) -> List<Region> {
  var regions = List<Region>(), at = 0
  for (offset, size) in @blocks.map(block => (block.offset, block.contents.size)).sorted() {
    if offset < at { panic("two blocks overlap") }
    if offset > at {
      regions.push(Region { offset: at, span: offset - at, kind: :hole })
    }

    regions.push(Region { offset, span: span(size), kind: :block(size) })
    at = offset + span(size)
  }

  if at != @capacity {
    regions.push(Region { offset: at, span: @capacity - at, kind: :hole })
  }

  regions
}

fn Model.holes(self) -> List<Region> { @map().filter(region => region.kind is :hole) }

pub fn Model.lowest_fit(self, size: Size) -> Int? {
  holes = @holes()
  holes.first_where(hole => hole.span >= span(size))?.offset
}

// Returns false if there's no room.
pub fn Model.allocate(edit self, size: Size) -> Bool {
  offset = @lowest_fit(size) else return false
  @blocks.push(ModelBlock { offset, contents: List.filled(size, u8(0)) })
  true
}

// Returns false if there's no room.
pub fn Model.resize(edit self, index: Size, size: Size) -> Bool {
  offset = @offset_after_resize(@blocks[index], size) else return false
  edit block = @blocks[index]
  block.offset = offset
  block.contents.truncate(size)
  block.contents.grow_to(size, 0)
  true
}

fn Model.offset_after_resize(self, block: ModelBlock, size: Size) -> Int? {
  holes = @holes()
  own = span(block.contents.size)
  before = holes.first_where(hole => hole.offset + hole.span == block.offset)?.span else 0
  after = holes.first_where(hole => hole.offset == block.offset + own)?.span else 0
  if span(size) <= own + after { return block.offset }
  if span(size) <= before + own + after { return block.offset - before }
  @lowest_fit(size)
}

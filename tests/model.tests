// A slow, plain allocator that's written from the rules, and calls nothing of the package's. It has
// no headers to read and no holes to merge: a hole is whatever lies between two blocks.
import tinyheap { Region }

pub data ModelBlock { offset: Int, contents: List<u8> }

// The blocks are in the order that they were allocated in.
pub data Model { capacity: Size, blocks: List<ModelBlock> = [] }

pub fn span(size: Size) -> Int {
  size + if size <= 243 { 1 } else if size <= 2_291 { 2 } else { 3 }
}

pub fn Model.map(self) -> List<Region> {
  var regions = List<Region>(), at = 0
  for (offset, size) in @blocks.map(block => (block.offset, block.contents.size)).sorted() {
    if offset < at { panic("two blocks overlap") }
    if offset > at {
      regions.push(Region { offset: at, span: offset - at, kind: :hole })
    }

    regions.push(Region { offset, span: span(size), kind: :block(size) })
    at = offset + span(size)
  }

  if at != @capacity {
    regions.push(Region { offset: at, span: @capacity - at, kind: :hole })
  }

  regions
}

fn Model.holes(self) -> List<Region> { @map().filter(region => region.kind is :hole) }

pub fn Model.lowest_fit(self, size: Size) -> Int? {
  holes = @holes()
  holes.first_where(hole => hole.span >= span(size))?.offset
}

// Returns false if there's no room.
pub fn Model.allocate(edit self, size: Size) -> Bool {
  offset = @lowest_fit(size) else return false
  @blocks.push(ModelBlock { offset, contents: List.filled(size, u8(0)) })
  true
}

// Returns false if there's no room.
pub fn Model.resize(edit self, index: Size, size: Size) -> Bool {
  offset = @offset_after_resize(@blocks[index], size) else return false
  @blocks[index].offset = offset
  @blocks[index].set_size(size)
  true
}

fn ModelBlock.set_size(edit self, size: Size) {
  @contents.truncate(size)
  @contents.grow_to(size, 0)
}

fn Model.offset_after_resize(self, block: ModelBlock, size: Size) -> Int? {
  holes = @holes()
  own = span(block.contents.size)
  before = holes.first_where(hole => hole.offset + hole.span == block.offset)?.span else 0
  after = holes.first_where(hole => hole.offset == block.offset + own)?.span else 0
  if span(size) <= own + after { return block.offset }
  if span(size) <= before + own + after { return block.offset - before }
  @lowest_fit(size)
}

// Returns false if there's no room. Otherwise the second block is gone, and later indexes go down.
pub fn Model.join(edit self, first: Size, second: Size) -> Bool {
  contents = @blocks[first].contents + @blocks[second].contents
  var freed = copy self
  _ = freed.blocks.remove(second)
  offset = freed.offset_after_resize(@blocks[first], contents.size) else return false
  @blocks[first] = ModelBlock { offset, contents }
  _ = @blocks.remove(second)
  true
}

// A bay, with the indexes of its blocks from the lowest up.
type Bay { start: Int, end: Int, members: List<Int> = [] }

// `lent` has the indexes of the blocks that may move.
fn Model.bays(self, lent: [Int]) -> List<Bay> {
  var bays = List<Bay>(), bay = Bay { start: 0, end: @capacity }
  for index in List.filled_by(@blocks.size, i => i).sorted_by(i => @blocks[i].offset) {
    block = @blocks[index]
    if lent.has(index) {
      bay.members.push(index)
    } else {
      bays.push(Bay { ..bay, end: block.offset })
      bay = Bay { start: block.offset + span(block.contents.size), end: @capacity }
    }
  }

  bays + [bay]
}

// Returns where the bay's blocks end.
fn Model.pack_bay(edit self, bay: Bay) -> Int {
  var at = bay.start
  for index in bay.members {
    @blocks[index].offset = at
    at += span(@blocks[index].contents.size)
  }

  at
}

// Returns how many blocks changed offset.
pub fn Model.pack(edit self, lent: [Int]) -> Int {
  before = @blocks.map(block => block.offset)
  for bay in @bays(lent) { _ = @pack_bay(bay) }
  lent.count(index => @blocks[index].offset != before[index])
}

fn Model.free_bytes(self, bay: Bay) -> Int {
  bay.end - bay.start - bay.members.sum(index => span(@blocks[index].contents.size))
}

pub fn Model.free_bytes_by_bay(self, lent: [Int]) -> List<Int> {
  @bays(lent).map(bay => @free_bytes(bay))
}

// Returns false if there's no room.
pub fn Model.allocate_making_room(edit self, size: Size, lent: [Int]) -> Bool {
  if @allocate(size) { return true }
  bays = @bays(lent)
  bay = bays.first_where(bay => @free_bytes(bay) >= span(size)) else return false
  offset = @pack_bay(bay)
  @blocks.push(ModelBlock { offset, contents: List.filled(size, u8(0)) })
  true
}

// Returns false if there's no room.
pub fn Model.resize_making_room(edit self, index: Size, size: Size, lent: [Int]) -> Bool {
  if @resize(index, size) { return true }
  bays = @bays(lent + [index])
  own = bays.first_where(bay => bay.members.has(index)) else panic("the block is in no bay")
  if @free_bytes(own) >= span(size) - span(@blocks[index].contents.size) {
    @blocks[index].set_size(size)
    _ = @pack_bay(own)
    return true
  }

  other = bays.first_where(bay => bay != own and @free_bytes(bay) >= span(size)) else return false
  offset = @pack_bay(other)
  @blocks[index].offset = offset
  @blocks[index].set_size(size)
  true
}

// Takes the same steps on a heap and on the model, and compares every block and hole after each.
import random
import tinyheap { Block, TinyHeap }
import ./model { Model }

// A step picks a live block by its index, counting round and round.
type Step =
  | allocate(Size)
  | free(Size)
  | resize(Size, Size)
  | join(Size, Size)
  | pack(Pins)
  | pack_one(Size)
  | allocate_making_room(Size, Pins)
  | resize_making_room(Size, Size, Pins)

// Each bit that's set pins the block with that index, counting round and round. The rest are lent.
type Pins = u64

type Trial<capacity> {
  heap: TinyHeap<capacity>,
  blocks: List<Block>,
  plain: Model,
  rng: random.Rng,
}

fn Trial.new<capacity>() -> Trial<capacity> {
  Trial { heap: TinyHeap<capacity>(), blocks: [], plain: Model { capacity }, rng: random.new(1) }
}

fn Trial.take_step<capacity>(edit self, step: Step) {
  match step {
    :allocate(size) => @allocate(size)
    :free(pick) => if not @blocks.is_empty() { @free(pick % @blocks.size) }
    :resize(pick, size) => if not @blocks.is_empty() { @resize(pick % @blocks.size, size) }
    :join(first, second) => if not @blocks.is_empty() {
      @join(first % @blocks.size, second % @blocks.size)
    }
    :pack(pins) => @pack(pins)
    :pack_one(pick) => if not @blocks.is_empty() { @pack_one(pick % @blocks.size) }
    :allocate_making_room(size, pins) => @allocate_making_room(size, pins)
    :resize_making_room(pick, size, pins) => if not @blocks.is_empty() {
      @resize_making_room(pick % @blocks.size, size, pins)
    }
  }

  @compare()
}

fn Trial.allocate<capacity>(edit self, size: Size) {
  if @plain.allocate(size) {
    @blocks.push(@heap.allocate(size))
    @scribble(@blocks.size - 1)
  } else {
    expect @heap.allocate(size) fails tinyheap.NoRoom { .. }
  }
}

fn Trial.free<capacity>(edit self, index: Size) {
  @heap.free(@blocks.remove(index))
  _ = @plain.blocks.remove(index)
}

fn Trial.resize<capacity>(edit self, index: Size, size: Size) {
  if @plain.resize(index, size) {
    @heap.resize(edit @blocks[index], size)
    @scribble(index)
  } else {
    expect @heap.resize(edit @blocks[index], size) fails tinyheap.NoRoom { .. }
  }
}

fn Trial.join<capacity>(edit self, first: Size, second: Size) {
  if first == second { return }  // Joining a block to itself doesn't compile.
  size = @size_of(first) + @size_of(second)
  has_room = @plain.join(first, second)
  block = @blocks.remove(second)
  index = if second < first { first - 1 } else { first }
  @heap.join(edit @blocks[index], block) catch refusal {
    expect not has_room and refusal.size == size
    @blocks.insert(second, take refusal.second)
    return
  }

  expect has_room
  @scribble(index)
}

fn Trial.pack<capacity>(edit self, pins: Pins) {
  lent = @unpinned(pins)
  var loan = @lend(lent)
  expect @heap.pack(edit loan.slots) == @plain.pack(lent)
  @take_back(loan)
}

fn Trial.pack_one<capacity>(edit self, index: Size) {
  expect @heap.pack_one(edit @blocks[index]) == @plain.pack([index])
}

fn Trial.allocate_making_room<capacity>(edit self, size: Size, pins: Pins) {
  lent = @unpinned(pins)
  var loan = @lend(lent)
  if @plain.allocate_making_room(size, lent) {
    loan.kept.push(@heap.allocate_making_room(size, edit loan.slots))
    @take_back(loan)
    @scribble(@blocks.size - 1)
  } else {
    expect @heap.allocate_making_room(size, edit loan.slots) fails tinyheap.NoRoom { .. }
    @take_back(loan)
  }
}

fn Trial.resize_making_room<capacity>(edit self, index: Size, size: Size, pins: Pins) {
  lent = @unpinned(pins).filter(other => other != index)
  var loan = @lend(lent)
  edit block = loan.kept[index] else panic("a handle was lost")
  if @plain.resize_making_room(index, size, lent) {
    @heap.resize_making_room(edit block, size, edit loan.slots)
    @take_back(loan)
    @scribble(index)
  } else {
    expect @heap.resize_making_room(edit block, size, edit loan.slots) fails tinyheap.NoRoom { .. }
    @take_back(loan)
  }
}

// A size that's close to what a bay has free, which is where an answer is likeliest to be wrong.
fn Trial.tight_size<capacity>(edit self, pins: Pins) -> Size {
  totals = @plain.free_bytes_by_bay(@unpinned(pins))
  max(totals[@rng.below(totals.size)] - @rng.below(5), 0)
}

fn Trial.size_of<capacity>(self, pick: Size) -> Size {
  if @blocks.is_empty() { 0 } else { @plain.blocks[pick % @blocks.size].contents.size }
}

fn Trial.unpinned<capacity>(self, pins: Pins) -> List<Int> {
  List.filled_by(@blocks.size, index => index).filter(index => ((pins >> (index % 64)) & 1) == 0)
}

// A trial's handles during a call. `slots` is the table, and `indexes` says where in `kept` each of
// its handles came from.
type Loan { kept: List<Block?>, slots: List<Block?>, indexes: List<Int?> }

// Puts these blocks' handles in a table, in a random order, with up to two empty slots.
fn Trial.lend<capacity>(edit self, lent: [Int]) -> Loan {
  var loan = Loan { kept: [], slots: [], indexes: List.filled(@rng.below(3), none) }
  while not @blocks.is_empty() { loan.kept.push(@blocks.remove(0)) }
  for index in lent { loan.indexes.push(index) }
  @rng.shuffle(edit loan.indexes)
  for entry in loan.indexes {
    loan.slots.push(if entry is some(index) { loan.kept[index].take() } else { none })
  }

  loan
}

fn Trial.take_back<capacity>(edit self, take loan: Loan) {
  var Loan { kept, slots, indexes } = take loan
  for slot, entry in indexes {
    if entry is some(index) { kept[index] = slots[slot].take() } else { expect slots[slot] is none }
  }

  for handle in take kept { @blocks.push(handle else panic("a handle was lost")) }
}

// Checks a block's contents, and then overwrites all of them.
fn Trial.scribble<capacity>(edit self, index: Size) {
  edit contents = @plain.blocks[index].contents
  expect @heap.bytes(@blocks[index]) == contents
  for edit byte in contents { byte = u8(@rng.below(256)) }
  @heap.bytes(@blocks[index]).copy_from(contents)
}

fn Trial.compare<capacity>(self) {
  expect @heap.audit().list() == @plain.map()
  for index, block in @blocks {
    expected = @plain.blocks[index]
    expect block.offset == expected.offset and @heap.bytes(block) == expected.contents
  }

  usage = @heap.usage()
  expect usage.blocks == @blocks.size
  expect usage.content_bytes == @plain.blocks.sum(block => block.contents.size)
  expect usage.free_bytes == capacity - @plain.blocks.sum(block => model.span(block.contents.size))
  expect usage.content_bytes + usage.header_bytes + usage.free_bytes == capacity
  if usage.largest_allocation is some(size) {
    expect @plain.lowest_fit(size) is not none and @plain.lowest_fit(size + 1) is none
  } else {
    expect usage.free_bytes == 0
  }
}

// Shows that nothing was lost: every free byte can be allocated, and then freeing everything brings
// back the largest block.
fn Trial.fill_and_empty<capacity>(edit self, largest_size: Size) {
  while @heap.usage().largest_allocation is some(size) { @allocate(size) }
  @compare()
  while not @blocks.is_empty() { @free(@rng.below(@blocks.size)) }
  expect @heap.usage().largest_allocation == largest_size
  expect @heap.allocate(largest_size).offset == 0
}

type SmallStep = Step where size_asked(it) <= 24

fn size_asked(step: Step) -> Size {
  match step {
    :allocate(size) | :allocate_making_room(size, _) => size
    :resize(_, size) | :resize_making_room(_, size, _) => size
    :free(_) | :join(_, _) | :pack(_) | :pack_one(_) => 0
  }
}

test "generated steps in a crowded heap" (steps: List<SmallStep>) {
  var trial = Trial<24>()
  for step in steps { trial.take_step(step) }
  trial.fill_and_empty(23)
}

test "generated steps of any size, in two kilobytes" (steps: List<Step>) {
  var trial = Trial<2048>()
  for step in steps { trial.take_step(step) }
  trial.fill_and_empty(2046)
}

// Most sizes are tiny, or close to one at which the header grows.
fn random_size(edit rng: random.Rng, capacity: Size) -> Size {
  match rng.below(8) {
    0..=2 => rng.below(4)
    3 => rng.below(40)
    4..=5 => 241 + rng.below(6)
    6 => 2_289 + rng.below(6)
    else => rng.below(capacity)
  }
}

// Pins no block, or about one in eight, or about half.
fn random_pins(edit rng: random.Rng) -> Pins {
  odds = [0, 1, 4][rng.below(3)]
  var pins: Pins = 0
  for bit in 0..64 {
    if rng.below(8) < odds { pins |= u64(1) << bit }
  }

  pins
}

// A block's neighbor is where a join is likeliest to overwrite what it still needs.
fn Trial.neighbor_of<capacity>(edit self, pick: Size) -> Size {
  if @blocks.is_empty() { return 0 }
  order = List.filled_by(@blocks.size, index => index).sorted_by(index => @blocks[index].offset)
  place = order.find(pick % @blocks.size) else panic("a block is missing")
  order[(place + [-1, 1][@rng.below(2)]).floor_mod(order.size)]
}

// Which calls a long run makes the most of.
type Mix = resizing | lending | joining

fn Trial.random_step<capacity>(edit self, mix: Mix, edit rng: random.Rng) -> Step {
  size = random_size(edit rng, capacity)
  pick = rng.below(1_000)
  match mix {
    :resizing => match rng.below(7) {
      0..=1 => :allocate(size)
      2 => :free(pick)
      else => :resize(pick, size)
    }
    :lending => {
      pins = random_pins(edit rng)
      match rng.below(16) {
        0..=3 => :free(pick)
        4 => :pack(pins)
        5 => :pack_one(pick)
        6..=7 => :allocate(size)
        8..=9 => :allocate_making_room(size, pins)
        10 => :allocate_making_room(@tight_size(pins), pins)
        11 => :resize(pick, size)
        12..=13 => :resize_making_room(pick, size, pins)
        14 => :resize_making_room(pick, @tight_size(pins), pins)
        else => :resize_making_room(pick, @size_of(pick) + @tight_size(pins) + rng.below(3), pins)
      }
    }
    :joining => match rng.below(16) {
      0..=6 => :allocate(size)
      7..=8 => :free(pick)
      9 => :resize(pick, size)
      10 => :resize_making_room(pick, size, random_pins(edit rng))
      11..=12 => :join(pick, @neighbor_of(pick))
      else => :join(pick, rng.below(1_000))
    }
  }
}

// A slow test gets only 200 seeds, so the heaps that are quick to compare make several runs of
// each.
fn churn<capacity>(mix: Mix, seed: u64, runs: Size, largest_size: Size) {
  var rng = random.new(seed)
  for _ in 0..runs {
    var trial = Trial<capacity>()
    for _ in 0..400 {
      step = trial.random_step(mix, edit rng)
      trial.take_step(step)
    }

    trial.fill_and_empty(largest_size)
  }
}

test "long runs in two kilobytes" (seed: u64) {
  churn<2048>(each(Mix.all), seed, runs: 5, largest_size: 2046)
}

test "long runs in the largest heap" (seed: u64) {
  churn<65_536>(each(Mix.all), seed, runs: 1, largest_size: 65_533)
}

test "long runs in the two heaps that no block fills exactly" (seed: u64) {
  mix = each(Mix.all)
  churn<245>(mix, seed, runs: 5, largest_size: 243)
  churn<2_294>(mix, seed, runs: 5, largest_size: 2_291)
}

// The digits of `layout`, in base 3, say whether each byte starts a block (0), starts a hole (1) or
// belongs to the region before it (2). No search has merged the holes yet.
fn laid_out<capacity>(layout: Int) -> Trial<capacity> {
  digits = List.filled_by(capacity, at => layout / 3.pow(capacity - 1 - at) % 3)
  starts = List.filled_by(capacity, at => at).filter(at => digits[at] != 2)
  var trial = Trial<capacity>()
  for index, start in starts {
    trial.allocate((starts.get(index + 1) else capacity) - start - 1)
  }

  for index, start in reverse starts {
    if digits[start] == 1 { trial.free(index) }
  }

  trial
}

test "every allocation and resize, in every layout of seven bytes" {
  // The first byte has no region before it, so its digit stops short of 2.
  for layout in 0..2 * 3.pow(6) {
    block_count = laid_out<7>(layout).blocks.size
    for size in 0..=7 {
      resizes = List.filled_by(block_count, index => Step.resize(index, size))
      for step in resizes + [Step.allocate(size)] {
        var trial = laid_out<7>(layout)
        trial.take_step(step)
        trial.fill_and_empty(6)
      }
    }
  }
}

test "every call that's lent a table, with any blocks pinned, in every layout of seven bytes" {
  for layout in 0..2 * 3.pow(6) {
    block_count = laid_out<7>(layout).blocks.size
    for pins in 0..u64(1) << block_count {
      var steps: List<Step> = [:pack(pins)]
      for size in 0..=7 {
        steps.push(:allocate_making_room(size, pins))
        for index in laid_out<7>(layout).unpinned(pins) {
          steps.push(:resize_making_room(index, size, pins))
        }
      }

      for step in steps {
        var trial = laid_out<7>(layout)
        trial.take_step(step)
        trial.fill_and_empty(6)
      }
    }
  }
}

// Seven bytes are too few for two blocks with contents to move to a hole that touches neither.
test "every join, in every layout of nine bytes" {
  for layout in 0..2 * 3.pow(8) {
    block_count = laid_out<9>(layout).blocks.size
    for first in 0..block_count {
      for second in 0..block_count {
        var trial = laid_out<9>(layout)
        trial.take_step(:join(first, second))
        trial.fill_and_empty(8)
      }
    }
  }
}

#!/bin/sh
# Checks that each misuse of a handle or a heap is refused by the compiler, and for the right reason.
. test/helpers.sh
status=0

# Checks a program that has a `heap` and a `block`, and then the lines that are given.
check() {
  {
    echo 'import tinyheap { Block, TinyHeap }'
    echo 'fn main() {'
    echo '  var heap = TinyHeap<64>(), block: Block = heap.allocate(4)'
    printf '  %s\n' "$@"
    echo '}'
  } > "$source"
  stet check "$source" 2>&1
}

# Takes the code of the error that's expected, and then the lines.
refused() {
  code=$1
  shift
  if report=$(check "$@") || ! echo "$report" | grep -q "$source:.* error: $code:"; then
    printf 'Expected %s for: %s\n%s\n' "$code" "$*" "$report"
    status=1
  fi
}

# A fair use compiles, so each refusal below comes from its own lines.
check 'heap.resize(edit block, 8)' 'heap.bytes(block)[0] = 1' 'heap.free(block)' || status=1

# A block can't be used once it's freed.
refused use-after-move 'heap.free(block)' 'heap.free(block)'
refused use-after-move 'heap.free(block)' 'heap.bytes(block)[0] = 1'
refused use-after-move 'heap.free(block)' 'heap.resize(edit block, 8)'

# A handle can't be copied, forged or pointed somewhere else.
refused unmet-trait 'heap.free(copy block)' 'heap.free(block)'
refused private-field 'heap.free(Block { offset: block.offset })'
refused private-field 'block.offset = 1' 'heap.free(block)'

# A heap can't be copied, which would give a handle two heaps, and its headers are out of reach.
refused unmet-trait 'var twin = copy heap' 'twin.free(block)'
refused use-after-move 'var twin = heap' '_ = heap.allocate(1)' 'twin.free(block)'
refused private-field 'heap.memory[0] = 1'
refused private-field 'heap.search_start = 1'

# Contents and audits can't be kept across a change to the heap.
refused borrow-conflict 'edit contents = heap.bytes(block)' 'heap.free(block)' 'contents[0] = 1'
refused borrow-conflict \
  'edit contents = heap.bytes(block)' 'heap.resize(edit block, 8)' 'contents[0] = 1'
refused borrow-conflict 'for region in heap.audit() { _ = heap.allocate(region.span) }'

# Lending can move a block, so contents can't be kept across it. Nor can a handle be resized while
# it's in the table that's lent, where it would be updated twice.
table='var lent: [Block?; 1] = [heap.allocate(1)]'
check "$table" 'heap.resize_making_room(edit block, 8, edit lent)' || status=1
refused borrow-conflict \
  "$table" 'edit contents = heap.bytes(block)' '_ = heap.pack(edit lent)' 'contents[0] = 1'
refused edit-overlap \
  "$table" 'if edit lent[0] is some(own) { heap.resize_making_room(edit own, 8, edit lent) }'

# A join uses up its second handle, even if it's refused: then the handle is in the failure. It can
# move the first block, and can't be given the same block twice.
second='second = heap.allocate(1)'
check "$second" 'heap.join(edit block, second) catch refusal { heap.free(refusal.second) }' ||
  status=1
refused use-after-move "$second" 'heap.join(edit block, second)' 'heap.free(second)'
refused use-after-move "$second" 'heap.join(edit block, second) catch _ { heap.free(second) }'
refused use-after-move 'heap.join(edit block, block)'
refused borrow-conflict \
  "$second" 'edit contents = heap.bytes(block)' 'heap.join(edit block, second)' 'contents[0] = 1'

exit $status

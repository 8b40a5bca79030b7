#!/bin/sh
# Adds the package to a new program, and checks what its author is told and what a stray handle does.
# Run it from the package's folder. With no cache it takes over a minute, since `stet add` proves.
set -eu
package=$PWD
folder=$(mktemp -d)
trap 'rm -rf "$folder"' EXIT
stet new "$folder/board" tool empty > /dev/null
cd "$folder/board"

# The one panic is all that's reported: no unproved guard, and no loop that may not terminate.
report=$(stet add "$package" boards/tinyheap 2>&1)
echo "$report"
echo "$report" | grep -qF '`boards/tinyheap` has 1 call of `panic`.'

cat > src/main.stet <<'END'
import boards/tinyheap { TinyHeap }

fn main() {
  var heap = TinyHeap<777>(), other = TinyHeap<777>()
  other.free(heap.allocate(4))
}
END
if report=$(stet run 2>&1); then exit 1; fi
echo "$report"
echo "$report" | grep -qF "a handle was used with a heap that it didn't come from"

#!/bin/sh
# Runs README.md's example of joining in a heap where a join is refused, since people copy it.
set -eu
mkdir -p tmp
trap 'rm -f tmp/refused_join.stet' EXIT

# An empty block follows each of the first two fragments, and the example also prints what it holds.
awk '
  inside && /^```/ { exit }
  inside
  /^## Joining/ { found = 1 }
  found && /^```stet/ { inside = 1 }
' README.md | sed -E '
s/import boards\//import /
s/"joined"/"join"/
/"ents, "|"fragm"/a\
  _ = heap.allocate(0)
/heap.audit/i\
  Console.print("held: {heap.bytes(message).utf8_lossy()}|")\
  for slot in fragments {\
    if slot is some(block) { Console.print("held: {heap.bytes(block).utf8_lossy()}|") }\
  }
' > tmp/refused_join.stet

status=0
report=$(stet run tmp/refused_join.stet) || status=$?
echo "$report"
[ "$report" = "a join was refused: the heap has no room for a joined block of size 11
held: fragm|
held: ents, |
held: join|
0 7 block(6)
7 1 block(0)
8 6 block(5)
14 1 block(0)
15 5 block(4)" ]
[ $status = 1 ]

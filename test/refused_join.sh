#!/bin/sh
# Runs README.md's first example of joining where a join may be refused, since people copy it.
. test/helpers.sh

# The copy's arguments are the last fragment, and how many empty blocks follow each of the other
# two. It also prints what its handles hold at the end, in the message's order.
readme_block stet 1 '## Joining' | sed -E '
s/"joined"/last/
/^fn main/a\
  [last, first_gap, second_gap] = Env.args() else panic("three arguments are needed")
/"ents, "/a\
  for _ in 0..(first_gap.to_int() else panic("not a count")) { _ = heap.allocate(0) }
/"fragm"/a\
  for _ in 0..(second_gap.to_int() else panic("not a count")) { _ = heap.allocate(0) }
/heap.audit/i\
  Console.print("held: {heap.bytes(message).utf8_lossy()}|")\
  for slot in fragments {\
    if slot is some(block) { Console.print("held: {heap.bytes(block).utf8_lossy()}|") }\
  }
' | build --dev

run() {
  status=0
  report=$("$program" "$@") || status=$?
}

# Checks that the example either shows the whole message, or else shows just the refusal and fails.
# Either way, each fragment's bytes and each block but the empty ones still have a handle.
is_honest() {
  message="fragments, $1"
  shown=$(echo "$report" | sed '/^held: /,$d')
  handles=$(echo "$report" | grep -c '^held: ')
  case "$handles $status $shown" in
    "1 0 $message") ;;
    "2 1 $refusal ${#message}") ;;
    "3 1 $refusal 11") ;;
    *) return 1 ;;
  esac
  [ "$(echo "$report" | sed -n 's/^held: //p' | tr -d '|\n')" = "$message" ] &&
    [ "$(echo "$report" | grep -c ' block(')" = $((handles + $2 + $3)) ]
}

# These are all the ways to fit the fragments and the empty blocks in the example's 20 bytes.
refusal='a join was refused: the heap has no room for a joined block of size'
outcomes='' wrong=0
for last in '' j jo joi join joine joined; do
  for first_gap in $(seq 0 $((6 - ${#last}))); do
    for second_gap in $(seq 0 $((6 - ${#last} - first_gap))); do
      run "$last" "$first_gap" "$second_gap"
      if ! is_honest "$last" "$first_gap" "$second_gap"; then
        printf 'With "%s" and gaps of %s and %s, it exits with %s after:\n%s\n' \
          "$last" "$first_gap" "$second_gap" "$status" "$report"
        wrong=$((wrong + 1))
      fi
      outcomes=$outcomes$handles
    done
  done
done
echo "$wrong of ${#outcomes} layouts went wrong"
[ $wrong = 0 ]

# In some both joins worked, in some the second was refused, and in some the first.
for handles in 1 2 3; do echo "$outcomes" | grep -q $handles; done

run join 1 1
echo "$report"
[ "$report" = "$refusal 11
held: fragm|
held: ents, |
held: join|
0 7 block(6)
7 1 block(0)
8 6 block(5)
14 1 block(0)
15 5 block(4)" ]
[ $status = 1 ]

#!/bin/sh
# Runs each program in README.md, and compares what it prints with the text that follows it there.
set -eu
mkdir -p tmp
trap 'rm -f tmp/readme_*' EXIT

awk '
  /^```stet/ { count++; file = "tmp/readme_" count ".stet"; next }
  /^```text/ { file = "tmp/readme_" count ".txt"; next }
  /^```/ { file = "" }
  file { sub(/import boards\//, "import "); print > file }
' README.md

for program in tmp/readme_*.stet; do
  stet run "$program" > tmp/readme_output
  diff "${program%.stet}.txt" tmp/readme_output
done

#!/bin/sh
# Runs each program in README.md, and compares what it prints with the text that follows it there.
. test/helpers.sh

count=$(grep -c '^```stet' README.md)
for number in $(seq "$count"); do
  readme_block stet "$number" | build --dev
  expect_output "$(readme_block text "$number")"
done

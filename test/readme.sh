#!/bin/sh
# Checks that README.md shows the files in examples/, and that its commands print what it shows.
set -eu

project=$(cd "$(dirname "$0")/.." && pwd)
readme=$project/README.md
mkdir tmp examples
cp "$PROGRAM" tmp/main
cd examples

# A block that's marked `txt NAME` is a file, and one that's marked `text` is a command's output.
awk '/^```/ { name = ($1 == "```txt") ? $2 : ""; next } name != "" { print > name }' "$readme"
diff -r "$project/examples" .

awk '/^```/ { is_output = ($0 == "```text"); next } is_output' "$readme" > ../expected
grep '^    \.\./tmp/main ' "$readme" | while read -r command; do
  code=0
  $command >> ../out 2>&1 || code=$?
  printf '%s' "$code" >> ../codes
done

diff ../expected ../out

# There's a card, a conflict, a card and a conflict.
[ "$(cat ../codes)" = 0101 ]

#!/bin/sh
# Checks that the examples print what README.md shows.
set -eu

project=$(cd "$(dirname "$0")/.." && pwd)
awk '/^```/ { is_output = ($0 == "```text"); next } is_output' "$project/README.md" > expected

cp "$project"/examples/*.txt .
"$PROGRAM" salon.txt poodle.txt bella.txt > out
code=0
"$PROGRAM" salon.txt poodle.txt bella.txt summer.txt 2>> out || code=$?
[ "$code" = 1 ]
"$PROGRAM" salon.txt poodle.txt bella.txt matted.txt >> out
code=0
"$PROGRAM" salon.txt poodle.txt bella.txt cracked.txt 2>> out || code=$?
[ "$code" = 1 ]
diff expected out

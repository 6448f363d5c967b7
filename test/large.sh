#!/bin/sh
# Runs the built program, $PROGRAM, on far more regions than any dog has.
set -eu

printf 'guard short: 3 mm\nguard long: 19 mm\nregion r0\nclip r0: short\n' > salon

# Each of 20,000 protected regions has a pass of its own, and the last pass avoids them all.
awk 'BEGIN {
  for (i = 1; i <= 20000; i++) printf "region r%d in r0\nclip r%d: long\nprotect r%d: 1 cm\n", i, i, i
}' > wide
"$PROGRAM" salon wide > out
[ "$(grep -c '\. Clip ' out)" = 20001 ]
[ "$(grep -c 'steer around' out)" = 20000 ]

# A protection holds at the bottom of 2,000 nested regions.
awk 'BEGIN { for (i = 1; i <= 2000; i++) printf "region r%d in r%d\n", i, i - 1 }' > deep
printf 'protect r2000: 1 cm\n' > protected
code=0
"$PROGRAM" salon deep protected > out 2> err || code=$?
[ "$code" = 1 ]
[ ! -s out ]
grep -q '^Conflict: "r2000"' err

printf 'leave r2000\n' >> protected
"$PROGRAM" salon deep protected > out
grep -q 'steer around r2000 (PROTECTED' out

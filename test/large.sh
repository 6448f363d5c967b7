#!/bin/sh
# Runs the built program, $PROGRAM, on far more regions than any dog has.
set -eu

printf 'guard short: 3 mm\nguard long: 19 mm\nregion r0\nclip r0: short\n' > salon

# Each of 20,000 protected regions has a pass of its own, and the last pass avoids them all.
awk 'BEGIN {
  for (i = 1; i <= 20000; i++) printf "region r%d in r0\nclip r%d: long\nprotect r%d: 1 cm\n", i, i, i
}' > wide
"$PROGRAM" salon wide > out
[ "$(grep -c '\. Clip ' out)" = 20001 ]
[ "$(grep -c 'steer around' out)" = 20000 ]

# A protection holds at the bottom of 2,000 nested regions.
awk 'BEGIN { for (i = 1; i <= 2000; i++) printf "region r%d in r%d\n", i, i - 1 }' > deep
printf 'protect r2000: 1 cm\n' > protected
code=0
"$PROGRAM" salon deep protected > out 2> err || code=$?
[ "$code" = 1 ]
[ ! -s out ]
grep -q '^Conflict: "r2000"' err

printf 'leave r2000\n' >> protected
"$PROGRAM" salon deep protected > out
grep -q 'steer around r2000 (PROTECTED' out

# Changes reach the bottom of the nest, and a shave-down still spares what's kept.
printf 'longer r0: 1\nlayer Shave\nreset r0\nclip r0: short\nkeep r1000\n' > shave
"$PROGRAM" salon deep protected shave > out
grep -q 'r999  *3 mm .* shave:4$' out
grep -q 'r1999  *19 mm .* salon:4, shave:1, shave:5$' out

# Each of the 20,000 cuts moves as far as a line can move it, and then comes back.
awk 'BEGIN { for (i = 1; i <= 99; i++) printf "guard g%d: %d mm\n", i, 19 + i }' > guards
printf 'longer r0: 99\nlayer Back\nshorter r0: 99\n' > moves
"$PROGRAM" salon guards wide moves > out
[ "$(grep -c ' 19 mm .*, moves:1, moves:3$' out)" = 20000 ]

# Each of the 20,000 cuts gets a stand-in, with 99 other guards missing too.
awk 'BEGIN { print "missing long"; for (i = 1; i <= 99; i++) printf "missing g%d\n", i }' > missing
printf 'guard spare: 25 mm\n' >> missing
"$PROGRAM" salon guards wide missing > out
[ "$(grep -c ' 25 mm .*, missing:1$' out)" = 20000 ]
[ "$(grep '^Missing' out)" = 'Missing long (19 mm): using spare (25 mm)' ]

# Each of 5,000 regions loses a guard of its own. They're announced in the order of the guards, which
# is the reverse of the regions'.
awk 'BEGIN {
  for (i = 1; i <= 5000; i++) printf "guard g%d: %d mm\nclip r%d: g%d\nmissing g%d\n", i, 19 + i, 5001 - i, i, i
}' > lost
awk 'BEGIN {
  for (i = 1; i <= 5000; i++) printf "Missing g%d (%d mm): using long (19 mm), which is SHORTER\n", i, 19 + i
}' > expected
"$PROGRAM" salon wide lost > out
grep '^Missing' out | cmp - expected

# Notes

## Rules that must always hold
1. No pass on a card cuts a protected area, or any part of it, shorter than its minimum. That
   includes a pass over a region that contains it.
2. When the instructions demand such a cut, I'm shown the lines that conflict, and get no card. When
   they don't, they aren't called a conflict.
3. A guard chosen for a specific region beats one inherited from a broader region, whichever layers
   they're in.
4. If I follow the card, each region ends at the length chosen for it, and a region that has no
   guard isn't touched.
5. Between choices for the same region, the later layer wins. But no layer can lower a minimum.
6. Passes come grouped by guard, longest first, so I put each guard on once.
7. A line that the program doesn't understand stops the card. It's never skipped or guessed at.
8. I never get a card if a file that I named has no instructions.
9. If I follow the advice of every conflict shown, in the last layer, the next run gives a card,
   whichever of the two ways I choose for each area.

## Other rules
- Every line that can't be used and every empty file is reported in one run, in order. Missing regions
  and conflicts are looked for once there are none. A file with only mistakes isn't called empty.
- A line is reported once, even if it has several mistakes. The regions that it names after a wrong
  one are ignored, so what's reported of later lines may change once it's mended.
- A protected area that only inherits too short a guard is a conflict. No guard is guessed for it.
- A choice that a later layer has replaced can't cause a conflict.
- An area is shown once for each two lines that conflict there. A part that only inherits its guard is
  left out if the region around it has a conflict with the same two lines.
- Advice gives the highest minimum that covers the area, as the card's Minimum column has it. Of equal
  minimums that are written differently, that's the innermost region's first.
- A guard or a region may be declared again, but only with the same length or the same parent.
  The card spells its name as it was first declared.
- Instructions with no regions are a mistake. With regions but no passes, the card says so.
- A pass also steers around a part that has a different guard of the same length.
- A pass stays on the card even if an earlier one has already cut its region to that length.
- A region's name can't have a comma, a colon or the word "in", and a guard's can't have a colon.
- A length is never rounded, so one that isn't a whole number of nanometers, such as `1/3 in`, is
  refused. So is `11/4 in`, which is likely a slip for `1 1/4 in`.
- A control character other than a tab is a mistake, even in a comment, since it could hide a line.

# Notes

## Rules that must always hold
1. No pass on a card cuts a protected area, or any part of it, shorter than its minimum. That
   includes a pass over a region that contains it.
2. When the instructions demand such a cut, I'm shown the lines that conflict, and get no card. When
   they don't, they aren't called a conflict.
3. Of the cuts that no `reset` has withdrawn, one chosen for a specific region beats one inherited
   from a broader region, whichever layers they're in.
4. If I follow the card, each region ends at the length chosen for it, and a region that has no
   guard isn't touched.
5. Between choices for the same region, the later layer wins. But no layer can lower a minimum, and
   no change withdraws a protection.
6. Passes come grouped by guard, longest first, so I put each guard on once.
7. A line that the program doesn't understand stops the card. It's never skipped or guessed at.
8. I never get a card if a file that I named has no instructions.
9. If I follow the advice of every conflict shown, in the last layer, the next run gives a card,
   whichever of the two ways I choose for each area.
10. A layer of only `longer` and `keep` lines leaves no region shorter than it was, and clips none
    that was uncut.
11. A layer's changes (`reset`, `longer`, `shorter` and `keep`) work from the cuts as the earlier
    layers left them, wherever they stand in the layer. Each region follows only the innermost change
    that covers it. They never alter or contradict their own layer's `clip` and `leave` lines.
12. No card has a pass with a missing guard.
13. A `missing` line alters only the regions that would end with its guard. Any other keeps its guard,
    and one that's uncut stays uncut.
14. No card comes from instructions that declare two regions, or two guards, whose names differ only by
    spaces and dashes.
15. A card announces every stand-in that it uses, and no other, and says SHORTER exactly when it is.

## Other rules
- Every line that can't be used and every empty file is reported in one run, in order. Missing regions
  and conflicts are looked for once there are none. A file with only mistakes isn't called empty.
- The name of a file that's named twice is shown without quotes, and with control characters escaped.
- A line is reported once, even if it has several mistakes. The regions that it names after a wrong
  one are ignored, so what's reported of later lines may change once it's mended.
- A protected area that only inherits too short a guard, or gets one as a stand-in, is a conflict. No
  guard is guessed for it.
- A choice that a later layer has replaced can't cause a conflict.
- An area is shown once for each `protect` line that its guard breaks. A part that only inherits its
  guard is left out if the region around it breaks the same one. A part that a change has given a
  choice of its own isn't left out.
- Advice gives the highest minimum that covers the area, as the card's Minimum column has it. Of equal
  minimums that are written differently, that's the innermost region's first.
- A guard or a region may be declared again, but only with the same length or the same parent.
  The card spells its name as it was first declared.
- A region whose name is too like another's is reported as that even if it has no parent, but a parent
  that isn't declared is reported first. If one line declares both names, it's quoted twice.
- Instructions with no regions are a mistake. With regions but no passes, the card says so.
- A pass also steers around a part that has a different guard of the same length.
- A pass stays on the card even if an earlier one has already cut its region to that length.
- A region's name can't have a comma, a colon or the word "in", and a guard's can't have a colon.
- A length is never rounded, so one that isn't a whole number of nanometers, such as `1/3 in`, is
  refused. So is `11/4 in`, which is likely a slip for `1 1/4 in`.
- A control character other than a tab is a mistake, even in a comment, since it could hide a line.
- STEPS is only digits, so `+1` and `1.0` are a wrong form, and `01` is 1.
- Two `longer` or two `shorter` lines with different STEPS are different changes. The same change twice
  for a region in one layer counts once, as the later line, which is the one that's shown or quoted.
- A `longer` or `shorter` line is a mistake if the earlier layers left a region that it names with no
  guard anywhere in it, even if its own layer clips or leaves that region. A guard that's inherited
  counts, and so does one on a part that follows another change.
- That mistake, and a move past the last guard, are looked for once there are no others, and only up to
  the first layer that has any. Its lines are reported in order, once each: for a region with no guard
  if there is one, and then for the first declared region, which is spelled as it was declared.
- A stand-in counts as the guard chosen, in rules 1 to 4 too. So only its length can conflict, and not
  the missing guard's. Such a conflict quotes the `missing` line after those of any changes.
- If any guard is missing, the conflicts end with one more line of advice: to choose guards that aren't
  missing, and to declare a new one only if none of those is long enough. Rule 9 needs both, since a
  missing guard's stand-in may be too short, and a new guard may become another area's stand-in.
- All that follows `missing` is one guard's name, commas included. A colon there is a wrong form.
- Declaring a missing guard again doesn't bring it back.
- "Every guard is missing" is looked for after the moves' mistakes, and before conflicts.

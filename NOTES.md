# Notes

## Rules that must always hold
1. No pass on a card cuts a protected area, or any part of it, shorter than its minimum, even a pass
   over a region that contains it. No layer can lower a minimum, and no change withdraws one.
2. When the instructions demand such a cut, I'm shown the lines that conflict, and get no card. When
   they don't, they aren't called a conflict.
3. If I follow all the advice that's shown, in the last layer, the next run gives a card, whichever of
   the two ways I choose for each area.
4. Of the cuts that no `reset` has withdrawn, one chosen for a specific region beats one inherited
   from a broader region, whichever layers they're in. For the same region, the later layer wins.
5. If I follow the card, each region ends at the length chosen for it, or at its stand-in's, and a
   region that has no guard isn't touched.
6. Passes come grouped by guard, longest first, so I put each guard on once.
7. Nothing is skipped or guessed at. I get no card if a line isn't understood, if a file that I named
   has no instructions, or if two regions, or two guards, have names that differ only by spaces and
   dashes.
8. A layer's changes (`reset`, `longer`, `shorter` and `keep`) work from the cuts as the earlier
   layers left them, wherever they stand in the layer. Each region follows only the innermost change
   that covers it. They never alter or contradict their own layer's `clip` and `leave` lines.
9. A layer of only `longer` and `keep` lines leaves no region shorter than it was, and clips none
   that was uncut.
10. No card has a pass with a missing guard. Only the regions that would end with one get a stand-in,
    and every other keeps its guard or stays uncut.
11. A card announces every stand-in that it uses, and no other, and says SHORTER exactly when it is.

## Other rules

### Lines
- A region's name can't have a comma, a colon or the word "in". A guard's can't have a colon, but may
  have commas, so all that follows `missing` is one name.
- A length is never rounded, so one that isn't a whole number of nanometers, such as `1/3 in`, is
  refused. So is `11/4 in`, which is likely a slip for `1 1/4 in`.
- A number of steps is only digits, so `+1` and `1.0` are a wrong form, and `01` is 1.
- A control character other than a tab is a mistake, even in a comment, since it could hide a line.
- A guard or a region may be declared again, with the same length or the same parent. That doesn't bring
  back a missing guard, and the card spells the name as it was first declared.
- Two `longer` or two `shorter` lines with different steps are different changes. The same change twice
  for a region in one layer counts once, as the later line, which is the one that's shown or quoted.
- A move needs a guard from the earlier layers in each region that it names, even if its own layer clips
  or leaves that region. A guard that's inherited counts, and so does one on a part that follows another
  change.

### Mistakes
- A run reports only the first of these kinds that it has: unusable lines and empty files, having no
  regions, moves that can't be made, every guard being missing, and conflicts.
- Every line that can't be used and every empty file is reported in one run, in order. A file with only
  mistakes isn't called empty.
- A line is reported once, even if it has several mistakes. The regions that it names after a wrong
  one are ignored, so what's reported of later lines may change once it's mended.
- A region whose name is too like another's is reported as that even if it has no parent, but a parent
  that isn't declared is reported first. If one line declares both names, it's quoted twice.
- Moves that can't be made are reported only for the first layer that has any, in the order of their
  lines. A line is reported for a region with no guard if there is one, and then for the first declared
  region, which is spelled as it was declared.
- The name of a file that's named twice is shown with its control characters escaped.

### Conflicts
- Only the guard that a region ends with can conflict, and not one that a later layer or a stand-in has
  replaced. A stand-in's conflict quotes the `missing` line after those of any changes.
- An area is shown once for each `protect` line that its guard breaks. A part that only inherits its
  guard is left out if the region around it breaks the same one. A part that a change has given a
  choice of its own isn't left out.
- Advice gives the highest minimum that covers the area, as the card's Minimum column has it. Of equal
  minimums that are written differently, that's the innermost region's first.

### The card
- If there are regions but no passes, the card says so.
- A pass also steers around a part that has a different guard of the same length.
- No pass starts directly inside a region that has its guard. But a pass stays on the card even if an
  earlier one has already cut its region to that length.
- A pass lists each area to steer around once, and none that's inside another on its list.

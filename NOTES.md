# Notes

## Open questions
- **Is it a conflict when a protected area only inherits a guard that's too short?** Say the legs
  get 6 mm, the paws are protected at 10 mm, and no line gives the paws a guard. The program could
  steer around the paws, but it would have to guess what length they should get. It takes this as a
  conflict, prints no card, and says how to settle it.
- **Does a broad instruction in a later layer beat a specific one in an earlier layer?** No, since
  the spec says that the specific one "always" wins. That goes for `leave` too, so a dog's
  `leave legs` doesn't cancel the breed's `clip paws`. Only `protect` binds a region's parts.

## Rules that must always hold
1. No pass on a card cuts a protected area, or any part of it, shorter than its minimum. That
   includes a pass over a region that contains it.
2. When the instructions demand such a cut, I'm shown the lines that conflict, and get no card. When
   they don't, they aren't called a conflict.
3. A guard chosen for a specific region beats one inherited from a broader region, whichever layers
   they're in.
4. If I follow the card, each region ends at the length chosen for it, and a region that has no
   guard isn't touched.
5. Between choices for the same region, the later layer wins. But no layer can lower a minimum.
6. Passes come grouped by guard, longest first, so I put each guard on once.
7. A line that the program doesn't understand stops the card. It's never skipped or guessed at.

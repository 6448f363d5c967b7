# Reviews

## 2027-01-06, at c55c674, after `missing` was added

**No bug found.**

### What I tried
- 12,000 random sets of layers on the built program, against a model of my own. They had every kind of
  line, tied lengths, guards declared again or late, moves and missing guards. All agreed: 6,383 cards,
  each followed pass by pass, 1,933 conflicts and 3,684 mistakes. Following each conflict's advice, by
  a random way for each area, always gave a card.
- `missing` in wrong forms, twice, after a step, on a protected area and on every guard. Odd lengths,
  from 0 mm to the largest that's read. Full-width letters, invisible characters and CR LF.
- Files cut short, joined, named twice, linked and piped, control characters in a file's name, a card
  fed back in, and output that's full or closed.
- 200,000 `missing` lines (0.2 s), 1,000 layers of moves on 50 regions (2.5 s), 100,000 regions and
  guards with half missing (42 s), and 2,000 nested protections that are all broken (780 MB). The last
  two are near what README.md says.

### For the owner to decide
README.md or NOTES.md allows each of these, but each could hurt. The files are those in examples/.
Lines go in a last file after salon.txt, poodle.txt and bella.txt, unless it says otherwise.

1. **A damaged file can lose a protection, and still give a card.** With only the first three lines of
   bella.txt, the scar is cut to 6 mm, though its minimum was 12 mm. And if a file that ends in
   `clip body: #10 // short`, with no line break, is joined to `protect body: 6 mm`, the comment swallows
   the protection, and the body is cut to 1.5 mm. Should a file need a closing line?
2. **A name that's nearly an old one makes a twin, and that now affects `missing`.** After
   `guard # 5: 6 mm` and `missing #5`, the card asks for "Guard # 5 (6 mm)". After `region ear in head`,
   `protect ear: 2 in` and `leave ear`, the ears are still cut to 1 in. Should near names be refused?
3. **A stand-in can be far shorter, with no warning.** `missing #5` takes the body from 6 mm to 1.5 mm.
   The only sign on the card is a second line number under "Chosen at". That's the ticket's rule. Should
   the card say which guard was replaced, or should there be a limit?
4. **A stand-in can stop the card though a safe guard is at hand.** `missing #1` gives the scar #5, which
   is a conflict, while #E would do. This is the open question in NOTES.md.
5. **`longer` silently loses to its own layer's `clip`.** With `longer body: 1` added to the end of
   bella.txt, the belly moves, but the body stays at 6 mm. Should the card point that out?
6. **A remark that starts with "Layer" can hide a contradiction.** `clip body: #E` and `clip body: #10`
   are a mistake, but with `Layer the topknot by hand` between them, the body is cut to 1.5 mm.
7. **Marks of text direction are refused,** though README.md says that invisible characters in a name
   don't matter. A pasted U+200E after `missing #5` is reported as a control character. That's safe,
   since there's no card, but the groomer has to retype the line.

### What's called proved
Each rule in README.md's "What's proved" has claims behind it. One could mislead: it said that a
refusal "lists every such case". It's proved that every case is found, and the message shows only
those that need advice of their own.

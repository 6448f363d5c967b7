# Reviews

## 2027-01-06, at c55c674, after `missing` was added

**No bug found.**

### What I tried
- 12,000 random sets of layers on the built program, against a model of my own. They had every kind of
  line, tied lengths, guards declared again or late, moves and missing guards. All agreed: 6,383 cards,
  each followed pass by pass, 1,933 conflicts and 3,684 mistakes. Following each conflict's advice, by
  a random way for each area, always gave a card.
- `missing` in wrong forms, twice, after a step, on a protected area and on every guard. Odd lengths,
  from 0 mm to the largest that's read. Full-width letters, invisible characters and CR LF.
- Files cut short, joined, named twice, linked and piped, control characters in a file's name, a card
  fed back in, and output that's full or closed.
- 200,000 `missing` lines (0.2 s), 1,000 layers of moves on 50 regions (2.5 s), 100,000 regions and
  guards with half missing (42 s), and 2,000 nested protections that are all broken (780 MB). The last
  two are near what README.md says.

### For the owner to decide
README.md or NOTES.md allows each of these, but each could hurt. The files are those in examples/.
Lines go in a last file after salon.txt, poodle.txt and bella.txt, unless it says otherwise.

1. **A damaged file can lose a protection, and still give a card.** With only the first three lines of
   bella.txt, the scar is cut to 6 mm, though its minimum was 12 mm. And if a file that ends in
   `clip body: #10 // short`, with no line break, is joined to `protect body: 6 mm`, the comment swallows
   the protection, and the body is cut to 1.5 mm. Should a file need a closing line?
2. **A name that's nearly an old one makes a twin, and that now affects `missing`.** After
   `guard # 5: 6 mm` and `missing #5`, the card asks for "Guard # 5 (6 mm)". After `region ear in head`,
   `protect ear: 2 in` and `leave ear`, the ears are still cut to 1 in. Should near names be refused?
3. **A stand-in can be far shorter, with no warning.** `missing #5` takes the body from 6 mm to 1.5 mm.
   The only sign on the card is a second line number under "Chosen at". That's the ticket's rule. Should
   the card say which guard was replaced, or should there be a limit?
4. **A stand-in can stop the card though a safe guard is at hand.** `missing #1` gives the scar #5, which
   is a conflict, while #E would do. This is the open question in NOTES.md.
5. **`longer` silently loses to its own layer's `clip`.** With `longer body: 1` added to the end of
   bella.txt, the belly moves, but the body stays at 6 mm. Should the card point that out?
6. **A remark that starts with "Layer" can hide a contradiction.** `clip body: #E` and `clip body: #10`
   are a mistake, but with `Layer the topknot by hand` between them, the body is cut to 1.5 mm.
7. **Marks of text direction are refused,** though README.md says that invisible characters in a name
   don't matter. A pasted U+200E after `missing #5` is reported as a control character. That's safe,
   since there's no card, but the groomer has to retype the line.

### What's called proved
Each rule in README.md's "What's proved" has claims behind it. One could mislead: it said that a
refusal "lists every such case". It's proved that every case is found, and the message shows only
those that need advice of their own.

## 2027-01-06, at 300c018, a second look at the same code

**One bug found.** It's narrow, but it loses a protection.

### Bug: some curly quotes and ligatures make a twin, and the protected area is shaved
Run the program on salon.txt and poodle.txt from examples/, and then these two. rex.txt has:

    region "hot spot" in body
    clip "hot spot": #10

vet.txt has the curly quotes of German text, U+201E and U+201C:

    region „hot spot“ in body
    protect „hot spot“: 12 mm

- **The right answer** is a conflict that quotes rex.txt:2 and vet.txt:2, with no card and exit code 1.
  README.md says that "ligatures, full-width letters, curly quotes or another kind of dash" don't matter
  in a name, so this is one region, and not one of the near names that it warns of. With `“hot spot”` in
  vet.txt, the program does give that conflict.
- **The program** exits with 0 and prints a card. Its pass 7 is `Clip "hot spot"` at 1.5 mm, with no
  warning. The only sign is a second row in the table, for `„hot spot“`, which has the minimum.
- **The same happens** with `'hot spot'` and `‚hot spot‘` (U+201A), with the ligatures in `oeil` and `œil`
  or `vertebrae` and `vertebræ`, and with a rare dash, in `hot-spot` and `hot⸺spot` (U+2E3A).
- **Guards have it too.** After `guard "A": 8 mm`, `clip body: "A"`, `guard „A“: 8 mm` and `missing „A“`,
  the card asks for the missing guard.

Both spellings have to be declared. If the second is only used, it's refused as undeclared, which
README.md also rules out, but which is safe.

### What else I tried
I left random layers to the first review, and looked at names, lengths, the command line and the system.
- Names with each of Unicode's spaces, dashes and format characters, and 17,310 pairs of a letter and
  its other case or its decomposed form. Of those pairs, only Turkish `ı` and `I` didn't match.
- 4,000 guards against a minimum that's equal or a nanometer to either side, in mixed units, fractions
  and decimals. All were right. `1-1/2 in`, `1½ in`, `1,5 cm` and `1"` are refused.
- `-`, `--`, an empty argument, a folder, names that look like options or aren't UTF-8, `..` after a
  link, UTF-16 and UTF-32 files, lines that end in CR alone, and a card sent over its own input.
- Input that stalls for 35 s, signals while reading and writing, a slow reader on a nonblocking pipe,
  and a write that fails partway. No part of a card was ever given exit code 0.
- 5,000 files (0.1 s), 2,000 visits that each repeat the salon and move a guard (0.6 s), 500,000 lines of
  prose (1 s), a 50 MB comment, and a name with 200,000 accents.
- Memory grows with the square of the names on one line, even with no conflict, which README.md doesn't
  say. 5,000 regions take 821 MB that way, and 16 MB on separate lines. No real dog has so many.

### For the owner to decide
These add to the seven above. The rules allow each, but each could hurt. Lines go in a last file after
salon.txt, poodle.txt and bella.txt, unless it says otherwise.

8. **An earlier `keep` defeats a later `leave`.** `leave head` leaves the ears uncut. But if a layer
   before it says `keep ears`, the card clips them to 1 in, and "Chosen at" gives only poodle.txt:3,
   which doesn't name the ears. Should the card show the `keep` line?
9. **A file that's named twice moves its guards twice.** After salon.txt and poodle.txt, a file with
   `shorter left hip: 1` gives 6 mm. Named twice, as a wildcard could do, it gives 1.5 mm. Should a
   repeated file be refused?
10. **Joining files can change the card, even with their line breaks.** A file with `longer body: 1`
    takes the body to 1/2 in. Joined to bella.txt, it's part of her layer, and the body is cut to 6 mm, as
    in case 5. README.md's advice on joining doesn't say that each file needs a `layer` line. Should it?
11. **An editor's `½` makes a twin of a guard named `#1/2`.** After salon.txt and poodle.txt,
    `guard #1/2: 8 mm`, `clip body: #1/2`, `guard #½: 8 mm` and `missing #½` give a card that asks for
    #1/2. Should those be one name?
12. **A remark that starts with "Guard" can declare one.** With `Guard hairs: 8 mm`, about the coat, in
    an earlier layer, `longer body: 1` goes to "Guard hairs (8 mm)" instead of #1. Should README.md list
    that among the slips that aren't noticed?

# clipcard

clipcard is a command for dog groomers. It reads haircut instructions from text files, and prints a
card for the grooming table. The card lists the clipping passes in order, and the areas that each must
steer around. The passes are grouped by *guard*, which is the clip-on comb that sets how much hair the
clipper leaves.

Cut hair can't be put back, so you can *protect* an area by giving it a minimum length. If the
instructions would cut it shorter, clipcard shows the lines that conflict, and prints no card.

## Printing a card

Instructions come in *layers*, which go from the general to the particular. This example has three, in
the folder examples/. The first, salon.txt, gives each guard's length, and names the *regions* of a dog,
which nest inside each other:

```txt salon.txt
// The salon's guards, and its names for the parts of a dog.
guard #1: 1/2 in
guard #E: 1 in
guard #5: 6 mm
guard #10: 1.5 mm

region dog
region head, body, legs, tail in dog
region face, ears in head
region belly, left hip in body
region paws in legs
```

The second, poodle.txt, is a breed's style. It chooses guards, leaves the tail uncut and protects the
ears. A region that it doesn't name inherits the cut of the region around it:

```txt poodle.txt
layer Poodle lamb cut
clip dog: #1
clip head, legs: #E
clip face, paws, belly: #10
leave tail
protect ears: 20 mm
```

The third, bella.txt, has the notes for one dog:

```txt bella.txt
layer Bella
clip body: #5    // she mats easily
region scar in left hip
protect scar: 12 mm
clip scar: #1
```

From the top of this project, build the program, which is written to tmp/main. Then run it with the
general files first, and the dog's own notes last:

    stet build
    cd examples
    ../tmp/main salon.txt poodle.txt bella.txt

It prints this card:

```text
CLIP CARD
Layers: salon.txt, Poodle lamb cut, Bella

Guard #E (1 in)
  [ ] 1. Clip head
  [ ] 2. Clip legs

Guard #1 (1/2 in)
  [ ] 3. Clip dog
           steer around head (has a PROTECTED part)
           steer around legs
           steer around tail
  [ ] 4. Clip scar

Guard #5 (6 mm)
  [ ] 5. Clip body
           steer around scar (PROTECTED, at least 12 mm)

Guard #10 (1.5 mm)
  [ ] 6. Clip face
  [ ] 7. Clip belly
  [ ] 8. Clip paws

Region        Ends at  Pass  Minimum  Chosen at
dog           1/2 in   3     -        poodle.txt:2
  head        1 in     1     -        poodle.txt:3
    face      1.5 mm   6     -        poodle.txt:4
    ears      1 in     1     20 mm    poodle.txt:3
  body        6 mm     5     -        bella.txt:2
    belly     1.5 mm   7     -        poodle.txt:4
    left hip  6 mm     5     -        bella.txt:2
      scar    1/2 in   4     12 mm    bella.txt:5
  legs        1 in     2     -        poodle.txt:3
    paws      1.5 mm   8     -        poodle.txt:4
  tail        uncut    -     -        poodle.txt:5
```

Work from the top, so that the longest guard goes first. A pass covers its region and all its parts,
except the areas to steer around and everything inside them. It may run over a part that a later pass
cuts shorter. The table shows how each region ends up, and which line chose that.

## When there's no card

The layer in summer.txt clips the head short, and the protected ears would inherit that guard:

```txt summer.txt
// This conflicts with the breed's protection of the ears.
layer Summer
clip head: #5
```

So with that as the last file, the program shows a conflict:

    ../tmp/main salon.txt poodle.txt bella.txt summer.txt

```text
Conflict: "ears" must keep at least 20 mm, but guard #5 leaves 6 mm
  summer.txt:3: clip head: #5
  poodle.txt:6: protect ears: 20 mm
  Give "ears" a guard of 20 mm or more, or write "leave ears".

No card was printed.
```

Follow each conflict's advice in the last layer, by either way, and the next run gives a card. If that
layer already clips the area by name, the advice ends with "in place of its cut in that layer": take
the area out of the layer's `clip` lines, and write the new cut instead. If the last file is also
named earlier by another path, editing it changes that layer too, so follow the advice in a new last
file.

A line that the program can't use is called a *mistake*. It's shown with the reason, and it stops the
card too.

The program exits with 0 for a card, 1 for a conflict or a mistake, 2 for a wrong command line or a
file that can't be read as UTF-8 text, and 3 if the card couldn't be written.

Naming a file twice, as a wildcard may do, is a wrong command line. Before any file is read, the first
repeat is refused with `clipcard: today.txt is named twice`.

## Writing instructions

| Line | Meaning |
|-|-|
| `guard #1: 1/2 in` | Declare a guard, and the length of hair that it leaves. |
| `region dog` | Declare the first region, which contains all the others. |
| `region face, ears in head` | Declare regions inside another. |
| `clip head, legs: #1` | Use this guard on these regions and their parts. |
| `leave tail` | Don't clip these regions or their parts. |
| `protect ears: 20 mm` | Never cut these regions, or any part of them, shorter than this. |
| `reset legs, tail` | Withdraw the earlier layers' cuts here, `leave` included, so these regions inherit. |
| `longer head, legs: 1` | Move each of the earlier layers' guards here that many steps longer. |
| `shorter head, legs: 2` | Move each of them that many steps shorter. |
| `keep head` | Keep the earlier layers' cuts here as they were. |
| `missing #1` | This guard is out of use, so the nearest one stands in for it. |
| `layer Bella` | Start a new layer, with a name for the card. A file's first instruction starts one too. |
| `// she mats easily` | This is a comment, to the end of the line. |

A file with no instructions is a mistake, since it may have been emptied by accident. For a new dog, a
`layer` line alone is enough.

Declare a guard or a region before you use it. Write lengths as `13 mm`, `1.5 cm`, `3/8 in` or
`1 1/4 in`. Byte-order marks at the start of a line are ignored.

### Which cut wins

A region's *cut* is a guard, from a `clip` line, or none, from a `leave` line.

- **The most specific `clip` or `leave` wins,** whichever layer it's in. The "Chosen at" column shows
  which line won. So a dog's `leave legs` doesn't cancel the breed's `clip paws`, but `reset legs`
  does. A region with neither isn't clipped.
- **For the same region, the later layer wins.** Two different cuts in one layer are a mistake.
- **Protections add up,** so no layer can lower one. A protection doesn't choose a guard: if the area
  inherits one that's too short, give it a longer one or `leave` it.

### Names

Names may have spaces, and their case doesn't matter. In a name, what pasted text can bring counts
as what you would have typed:

| Pasted | Counts as |
|-|-|
| ‘ ’ ‚ ‛ ‹ › ʼ | `'` |
| “ ” „ ‟ « » | `"` |
| Any Unicode dash, or a minus sign | `-` |
| œ and æ in either case, and ligatures such as ﬂ | `oe`, `ae`, `fl` |
| A fraction such as ½ | `1/2`, so `1½` is `11/2`, and `1 ½` is `1 1/2` |
| Full-width letters | The plain ones |
| Invisible characters, such as a zero-width space | Nothing |

That has limits. Marks of text direction, such as U+200E, are still refused as control characters, so
retype the line. Accents count, `'` isn't `"`, and other look-alikes, such as the prime ′, are
different characters. It's only for names, so a length can't be written `½ in`.

A new region is refused if its name differs from an earlier region's only by spaces and dashes, as
`hotspot` and `hot-spot` do from `hot spot`. So is a new guard, such as `# 5` after `#5`. Those aren't
other spellings of the name, so a line that only uses one is refused too, as undeclared.

## Changing a whole style

`reset`, `longer`, `shorter` and `keep` are changes. Each covers its regions and all their parts. "The
same, but one guard longer" is `longer dog: 1`, and matted.txt shaves Bella down, but for her head
and her scar:

```txt matted.txt
// A shave-down that spares the head, and leaves the scar a guard longer than usual.
layer Matted
reset dog
clip dog: #10
keep head
longer scar: 1
```

With that as the last file, she gets this card:

    ../tmp/main salon.txt poodle.txt bella.txt matted.txt

```text
CLIP CARD
Layers: salon.txt, Poodle lamb cut, Bella, Matted

Guard #E (1 in)
  [ ] 1. Clip head
  [ ] 2. Clip scar

Guard #10 (1.5 mm)
  [ ] 3. Clip dog
           steer around head (has a PROTECTED part)
           steer around scar (PROTECTED, at least 12 mm)
  [ ] 4. Clip face

Region        Ends at  Pass  Minimum  Chosen at
dog           1.5 mm   3     -        matted.txt:4
  head        1 in     1     -        poodle.txt:3
    face      1.5 mm   4     -        poodle.txt:4
    ears      1 in     1     20 mm    poodle.txt:3
  body        1.5 mm   3     -        matted.txt:4
    belly     1.5 mm   3     -        matted.txt:4
    left hip  1.5 mm   3     -        matted.txt:4
      scar    1 in     2     12 mm    bella.txt:5, matted.txt:6
  legs        1.5 mm   3     -        matted.txt:4
    paws      1.5 mm   3     -        matted.txt:4
  tail        1.5 mm   3     -        matted.txt:4
```

- **A layer's changes all work from the cuts as the earlier layers left them,** wherever they stand in
  the layer. Each region follows only the innermost change that covers it, and a later layer works from
  the result. Two different changes for a region in one layer are a mistake.
- **A layer's own `clip` and `leave` lines win** for the regions that they name, and protections all
  stay. A guard that ends up too short is a conflict.
- **A step goes to the next different length** among the guards that earlier layers declare, and to the
  first declared guard of that length. So adding a guard to the salon's file can change where a step
  goes. A line takes 1 to 99 steps, and what was uncut stays uncut.
- **A region that `longer`, `shorter` or `keep` names takes the cut that it had as its own choice,**
  even if it only inherited it. If it had none, the line counts as its `leave`. Parts that only
  inherited go on inheriting.
- **"Chosen at" gives the `clip` or `leave` line, and then each change that mattered,** once and in
  order: those that moved its guard, and those that made an inherited cut a region's own. A conflict
  quotes them all. Keeping a cut that was already the region's own adds no line.
- **A move is a mistake** if it names a region that the earlier layers left with no guard on any part,
  or if it would take a choice past the last guard and its layer doesn't `clip` or `leave` that region.

## When a guard is missing

`missing #E` names one guard, and holds for the whole card, whichever layer it's in. The layers are
worked out as if nothing were missing, steps included. Then each region that would end with a missing
guard gets a stand-in, which counts as the guard chosen for it.

- **The stand-in is the nearest in length that isn't missing,** of the guards that any layer declares.
  Of two that are equally near it's the longer, and of guards with one length, the first declared.
- **The card announces it,** directly under "Layers:", since it may be much shorter:
  `Missing #5 (6 mm): using #10 (1.5 mm), which is SHORTER`. If it isn't shorter, the line ends at its
  bracket. Each missing guard that a region would have ended with gets one line, in the order that
  they were first declared.
- **It shares its heading and its passes** with the regions that already had it.
- **"Chosen at" ends with the `missing` line,** or the later one if two name that guard.
- **If a region needs a stand-in and every guard is missing,** that's a mistake.

A stand-in that's too short for a protected area is a conflict, even if a longer guard is at hand. That
happens with cracked.txt:

```txt cracked.txt
// The longest guard is out of use, and the next is too short for the ears.
missing #E
```

    ../tmp/main salon.txt poodle.txt bella.txt cracked.txt

```text
Conflict: "ears" must keep at least 20 mm, but guard #1 leaves 1/2 in
  poodle.txt:3: clip head, legs: #E
  cracked.txt:2: missing #E
  poodle.txt:6: protect ears: 20 mm
  Give "ears" a guard of 20 mm or more, or write "leave ears".

Choose guards that aren't missing, and declare a new one only if none of those is long enough.

No card was printed.
```

The conflicts end with that last advice whenever any guard is missing. That's because a missing guard
would get a stand-in again, and a new guard may become another area's stand-in.

## Slips that aren't noticed

These still give a card, so look over its "Layers" line and its table:

- **A remark that starts with any keyword can be read as an instruction.** `Guard hairs: 8 mm` declares
  a guard, and `Layer the topknot by hand` starts a layer. So begin each remark with `//`.
- **A change that's added to the end of a dog's file, or joined to it, needs a `layer` line before it.**
  Otherwise it's part of the dog's layer, and loses to that layer's own `clip`. With `longer body: 1` at
  the end of bella.txt, her body stays at 6 mm.
- **Files that are joined must each end with a line break,** or a comment at the end of one swallows the
  first line of the next.
- **A file that's cut short, but still has an instruction, is read as it is.** No closing line is
  required, so the card goes without any protections that were lost.
- **A name that's nearly an old one declares a separate region,** unless only spaces and dashes differ.
  That goes for `ear` beside `ears`, or a name with a look-alike letter from another alphabet.
  Protecting one doesn't protect the other.
- **Another path to the same file counts as another file,** since names are compared exactly as given.
  So `today.txt ./today.txt` reads it twice, and moves its guards twice.

## What's proved

The rules below are proved for any files. They're about the passes that the program works out. Reading
the words of each line, and writing the text of the card and the messages, are only tested, as the next
section says.

- **No pass cuts a protected area, or any part of it, shorter than its minimum.** That holds for every
  `protect` line in every file that you name, and for a pass over a region that contains the area.
- **There's a conflict exactly when a region's guard is shorter than a minimum that covers it.** Each
  one that's picked to be shown is real, with the lines that led to the guard and the `protect` line. If
  you leave each of their areas, or give it a guard as long as advised, no conflict remains. That last
  part is proved only if the new guard isn't missing, and no other region's stand-in changes.
- **Each region gets the cut that was chosen for it.** Its own cut beats an inherited one, and the layers
  and their changes are applied in order, as "Which cut wins" and "Changing a whole style" say.
- **If you follow the passes, each region ends at that length.** It gets a pass with its guard, and any
  other guard that touches it is longer. No pass touches a region that has no guard.
- **Passes go from the longest guard to the shortest,** and by name among guards of one length. No two
  start at the same region. A pass steers around only its own parts, and only those with no guard or a
  different one that's at least as long.
- **No pass needs a missing guard.** A region that would have had one gets the nearest that isn't
  missing, with ties settled as "When a guard is missing" says. Every other region keeps its cut.
- **A layer of only `longer` and `keep` lines leaves no region shorter,** and clips none that was uncut.
  That's before any stand-ins, but a guard that's at least as long as another still is after them.
- **No instruction is skipped.** Each line that isn't blank or a comment is used, or there's no card.
  Nor is there one if a file has no instructions or is named twice, or if two regions, or two guards,
  have names that differ only by spaces and dashes.
- **Sound instructions get a card.** If the files are named once, can be read, and have no mistake or
  conflict, one card is written. Once they're read, the exit code is 0 exactly when that write succeeds.

The facts behind the card's notes are proved too. For each region, those are the lines for "Chosen at",
the highest minimum that covers it, and whether it has a protected part. The list of stand-ins has every
one that a region ends with, and no other.

It's also proved that there's a mistake in just these cases:

- A line isn't understood, uses a name that no earlier line declares, or contradicts its own layer.
- A declaration changes an earlier one, has a name that's too like an earlier one, or leaves a second
  region standing alone.
- A file has no instructions, or there are no regions at all.
- A move can't be made, or a region needs a stand-in and every guard is missing.

## What's only tested

- **Reading a line is only tested.** The proofs take the parser's word for its keyword, its names and its
  length or steps, for which names count as the same, and for which characters are spaces or dashes.
  Turning a fraction into nanometers is proved exact, but reading its digits, adding its whole part and
  the size of each unit aren't.
- **So is the card's text.** Tests check that it shows each pass and each area to steer around under the
  right guard, the PROTECTED warnings, and the table with its pass numbers and its "Chosen at" column.
  They also check that it announces each stand-in once and in order, and when it says SHORTER.
- **So are the messages.** Tests check that each line or file that can't be used is reported, and which
  lines and regions are named when a move can't be made or every guard is missing. They check that the
  advice is printed as it was worked out, that it leaves out repeats, when it says to replace a cut or to
  avoid missing guards, and that files which are edited as it says then give a card.
- **So is the choice of exit code,** 1, 2 or 3, when there's no card. The exception is a repeated name,
  which is proved to give 2 before any file is read. Which of several repeats is reported is only tested.

Six tests run the program on generated regions, files, layers, changes, missing guards and mistakes,
against a separate model of the rules. They groom a model dog by following the printed card, and check
each line of the card and each conflict's wording. Three more follow the printed advice and expect a
card, and another checks that byte-order marks before lines change nothing. Two count the copies that a
layer makes of the regions' cuts, since those take most of its time.

Some indexes and sums are checked at run time, and not proved. If one failed, the program would stop
with exit code 101 before it printed a card.

## Speed and memory

A real dog's card is printed at once. Only instructions that are far larger take noticeable time or
memory:

- **Time grows with the square of the number of regions.** It's about a second for 20,000 regions that
  each have a pass, and 25 seconds for 100,000.
- **Memory grows with the square of the number of names on one line.** A `clip` line that names 5,000
  regions takes about 330 MB, and separate lines take under 20 MB.
- **Conflicts can grow that way too.** If 2,000 regions are each inside the last, and each has a
  protection that's broken, they take about 800 MB. If one `clip` line names 2,000 protected regions,
  each conflict quotes it, which makes 26 MB of text.
- **Each layer that has changes goes over every region,** and copies the lines in its "Chosen at" if it
  has a cut of its own. So 1,000 layers of `keep` on 20,000 such regions take about 5 seconds. Moving all
  those regions' guards in each of 100 layers takes about 12 seconds and 470 MB. With 1,000 regions that
  are each inside the last, and are each kept in a layer of their own, a card takes about 10 seconds.
- **Each cut that needs a stand-in goes over every guard.** With 100,000 regions that each have a guard
  of their own, and half of those missing, a card takes about 35 seconds.

## Working on the code

`stet prove` proves the claims, and `stet test --scripts` runs the tests. NOTES.md has the rules that must
always hold, and the finer ones that this page leaves out. The modules in src/ work in this order:

| Modules | What they do |
|-|-|
| main | It reads the command line and the files, and prints the result. |
| notation, length, names | They read one line, and say which names are the same. |
| reader, dog | They gather the lines into the dog's regions and the layers. |
| layers, changes, moves | They apply the layers, which gives each region its choice of cut. |
| stand_ins | It replaces the guards that are missing. |
| conflicts, passes | They find the conflicts, or else plan the passes. |
| card, advice, problems, messages | They write the card, or say why there's none. |

src/instructions.stet runs the steps from the reader to the stand-ins. src/meaning.stet says what the
lines mean, for the proofs, and the spec functions in each module describe its own step. They're worth
reading beside NOTES.md, since a proof is only as right as that description.

The tests' model of the rules is src/model.tests. src/drafts.tests writes the generated files, and
src/grooming.tests compares the program's answers with the model's. The model and the spec functions are
kept apart from the code that they check, even where they look like copies of it.

// These tests run the real main on notes that change a style, which is mostly the teddy cut below.
import server/scenarios { CommandResult }
import ./bella
import ./runs { TextFile, card, refusal, run_on, visit }

const salon_text = """
  guard #E: 1 in
  guard #A: 3/4 in
  guard #1: 1/2 in
  guard steel: 12.7 mm
  guard #4: 1/4 in
  guard #7F: 3.2 mm
  guard #10: 1.5 mm
  region dog
  region head, legs, tail in dog
  region ears in head
  region paws in legs
  """

const teddy_text = """
  layer Teddy
  clip dog: #4
  clip head, legs: #A
  clip paws: #10
  leave tail
  protect ears: 1/2 in
  """

const salon: List<TextFile> = [("salon.txt", salon_text)]
const teddy: List<TextFile> = salon + [("teddy.txt", teddy_text)]

// A region's row in the card's table, without its pass and its minimum.
fn ending(result: CommandResult, region: Str) -> Text {
  expect result is CommandResult { exit_code: 0, stderr: "", .. }
  rows = result.stdout.lines()
    .map(line => line.split_text("  ").map(cell => copy cell.trim()).filter(cell => cell != ""))
  row = rows.first_where(cells => cells.size == 5 and cells[0] == region) else panic("no such row")
  "{row[1]} at {row[4]}"
}

test "a shave-down spares the head" with scenarios {
  expected = """
    CLIP CARD
    Layers: salon.txt, Teddy, rex.txt

    Guard #A (3/4 in)
      [ ] 1. Clip head

    Guard #7F (3.2 mm)
      [ ] 2. Clip dog
               steer around head (has a PROTECTED part)

    Region    Ends at  Pass  Minimum  Chosen at
    dog       3.2 mm   2     -        rex.txt:1
      head    3/4 in   1     -        teddy.txt:3
        ears  3/4 in   1     1/2 in   teddy.txt:3
      legs    3.2 mm   2     -        rex.txt:1
        paws  3.2 mm   2     -        rex.txt:1
      tail    3.2 mm   2     -        rex.txt:1

    """
  expect visit(teddy, "clip dog: #7F\nreset dog\nkeep head\n") == card(expected)
}

test "a reset withdraws no protection" with scenarios {
  expected = """
    Conflict: "ears" must keep at least 1/2 in, but guard #7F leaves 3.2 mm
      rex.txt:2: clip dog: #7F
      teddy.txt:6: protect ears: 1/2 in
      Give "ears" a guard of 1/2 in or more, or write "leave ears".
    """
  expect visit(teddy, "reset dog\nclip dog: #7F\n") == refusal(expected)
}

test "a region that's reset inherits, and its own layer's cuts stay" with scenarios {
  expect ending(visit(teddy, "reset legs, tail"), each("paws", "tail")) == "1/4 in at teddy.txt:2"
  expect ending(visit(teddy, "leave legs\nreset legs"), "paws") == "uncut at rex.txt:1"
  expect ending(visit(teddy, "clip paws: #E\nreset dog"), "paws") == "1 in at rex.txt:1"
  expect ending(visit(teddy, "reset dog"), "paws") == "uncut at -"
}

test "a region that's kept takes the cut that it had, and its parts go on inheriting"
    with scenarios {
  expect ending(visit(teddy, "reset head\nkeep ears"), "ears") == "3/4 in at teddy.txt:3, rex.txt:2"
  expect ending(visit(teddy, "keep ears\nlayer Next\nclip head: #E"), "ears")
    == "3/4 in at teddy.txt:3, rex.txt:1"
  expect ending(visit(teddy, "keep head\nlayer Next\nclip head: #E"), "ears") == "1 in at rex.txt:3"
  expect ending(visit(teddy, "keep head\nclip head: #E"), "ears") == "1 in at rex.txt:2"
  expect ending(visit(teddy, "clip legs: #10\nregion scar in legs\nkeep scar"), "scar")
    == "3/4 in at teddy.txt:3, rex.txt:3"
}

test "keeping a region that had no cut leaves it" with scenarios {
  expect ending(visit(salon, "clip dog: #4\nkeep head"), "ears") == "uncut at rex.txt:2"
  expect ending(visit(salon, "keep head\nkeep HEAD"), "head") == "uncut at rex.txt:2"
  expect ending(visit(teddy, "region tip in tail\nkeep tip"), "tip")
    == "uncut at teddy.txt:5, rex.txt:2"
}

test "a layer has one change for a region, which has to be declared" with scenarios {
  expected = """
    Mistake: this layer already has a different change for "legs"
      rex.txt:1: longer legs: 1
      rex.txt:2: reset head, legs

    Mistake: no earlier line declares a region "fins"
      rex.txt:3: keep fins
    """
  expect visit(teddy, "longer legs: 1\nreset head, legs\nkeep fins\nlayer Next\nreset legs")
    == refusal(expected)
}

test "moves are the same change only if they go the same way and as far" with scenarios {
  other = each("longer legs: 2", "shorter legs: 1", "keep legs")
  expected = """
    Mistake: this layer already has a different change for "legs"
      rex.txt:1: longer legs: 1
      rex.txt:2: {other}
    """
  expect visit(teddy, "longer legs: 1\n{other}") == refusal(expected)
}

test "a move changes each guard in its regions, and what was uncut stays uncut" with scenarios {
  result = visit(teddy, "shorter dog: 1\nlonger paws: 2\nlonger PAWS: 2")
  expect ending(result, "dog") == "3.2 mm at teddy.txt:2, rex.txt:1"
  expect ending(result, "ears") == "1/2 in at teddy.txt:3, rex.txt:1"
  expect ending(result, "paws") == "1/4 in at teddy.txt:4, rex.txt:3"
  expect ending(result, "tail") == "uncut at teddy.txt:5"
}

test "a step ignores the guards that its own layer or a later one declares" with scenarios {
  expect ending(visit(teddy, "guard #5: 7 mm\nlonger dog: 1"), "dog")
    == "1/2 in at teddy.txt:2, rex.txt:2"
  expect ending(visit(teddy, "longer dog: 1\nlayer Next\nguard #5: 7 mm"), "dog")
    == "1/2 in at teddy.txt:2, rex.txt:1"
  expect ending(visit(teddy, "guard #5: 7 mm\nlayer Next\nlonger dog: 1"), "dog")
    == "7 mm at teddy.txt:2, rex.txt:3"
}

test "a move past the last guard is a mistake, unless the layer replaces that choice"
    with scenarios {
  expected = """
    Mistake: "legs" has guard #A, and no earlier layer declares one that's 2 longer
      rex.txt:1: longer dog: 2
    """
  expect visit(teddy, "longer dog: 2\nclip head: #E\n") == refusal(expected)
  expect ending(visit(teddy, "longer dog: 2\nclip head: #E\nleave legs"), "dog")
    == "3/4 in at teddy.txt:2, rex.txt:1"
}

test "the card shows a line that moved a guard, or kept an inherited one" with scenarios {
  expected = """
    CLIP CARD
    Layers: salon.txt, Teddy, rex.txt

    Guard #E (1 in)
      [ ] 1. Clip head
      [ ] 2. Clip legs

    Guard #A (3/4 in)
      [ ] 3. Clip ears

    Guard #1 (1/2 in)
      [ ] 4. Clip dog
               steer around head (has a PROTECTED part)
               steer around legs
               steer around tail

    Guard #10 (1.5 mm)
      [ ] 5. Clip paws

    Region    Ends at  Pass  Minimum  Chosen at
    dog       1/2 in   4     -        teddy.txt:2, rex.txt:2
      head    1 in     1     -        teddy.txt:3, rex.txt:2
        ears  3/4 in   3     1/2 in   teddy.txt:3, rex.txt:1
      legs    1 in     2     -        teddy.txt:3, rex.txt:2
        paws  1.5 mm   5     -        teddy.txt:4
      tail    uncut    -     -        teddy.txt:5

    """
  expect visit(teddy, "keep paws, ears\nlonger dog: 1\n") == card(expected)
}

test "a later layer works from the result of an earlier one's changes" with scenarios {
  notes = """
    region scar in legs
    protect scar: 1 in
    keep scar
    shorter legs: 2
    leave paws
    shorter dog: 1
    """
  expected = """
    CLIP CARD
    Layers: salon.txt, Teddy, Winter, rex.txt

    Guard #E (1 in)
      [ ] 1. Clip scar

    Guard #A (3/4 in)
      [ ] 2. Clip head

    Guard #1 (1/2 in)
      [ ] 3. Clip legs
               steer around paws
               steer around scar (PROTECTED, at least 1 in)

    Guard #4 (1/4 in)
      [ ] 4. Clip dog
               steer around head (has a PROTECTED part)
               steer around legs (has a PROTECTED part)
               steer around tail

    Region    Ends at  Pass  Minimum  Chosen at
    dog       1/4 in   4     -        teddy.txt:2, winter.txt:2, rex.txt:6
      head    3/4 in   2     -        teddy.txt:3, winter.txt:2, rex.txt:6
        ears  3/4 in   2     1/2 in   teddy.txt:3, winter.txt:2, rex.txt:6
      legs    1/2 in   3     -        teddy.txt:3, winter.txt:2, rex.txt:4
        paws  uncut    -     -        rex.txt:5
        scar  1 in     1     1 in     teddy.txt:3, winter.txt:2, rex.txt:3
      tail    uncut    -     -        teddy.txt:5

    """
  winter = teddy + [("winter.txt", "layer Winter\nlonger dog: 1\n")]
  expect visit(winter, notes) == card(expected)
}

test "a conflict quotes the lines that moved its guard, which needn't be replaced" with scenarios {
  expected = """
    Conflict: "ears" must keep at least 1/2 in, but guard #4 leaves 1/4 in
      teddy.txt:3: clip head, legs: #A
      rex.txt:1: shorter ears: 2
      teddy.txt:6: protect ears: 1/2 in
      Give "ears" a guard of 1/2 in or more, or write "leave ears".
    """
  expect visit(teddy, "shorter ears: 2\n") == refusal(expected)
  expect ending(visit(teddy, "shorter ears: 2\nclip ears: #1"), "ears") == "1/2 in at rex.txt:2"
}

test "a part that's kept gets its own conflict, since it won't inherit the remedy" with scenarios {
  expected = """
    Conflict: "head" must keep at least 1 in, but guard #A leaves 3/4 in
      teddy.txt:3: clip head, legs: #A
      rex.txt:1: protect head: 1 in
      Give "head" a guard of 1 in or more, or write "leave head".

    Conflict: "ears" must keep at least 1 in, but guard #A leaves 3/4 in
      teddy.txt:3: clip head, legs: #A
      rex.txt:2: keep ears
      rex.txt:1: protect head: 1 in
      Give "ears" a guard of 1 in or more, or write "leave ears".
    """
  expect visit(teddy, "protect head: 1 in\nkeep ears") == refusal(expected)
}

test "a move that names a region with no guard is a mistake, whatever its own layer cuts"
    with scenarios {
  expected = """
    Mistake: no earlier layer gives "tail" or any part of it a guard
      rex.txt:1: shorter tail: 1
    """
  expect visit(teddy, "shorter tail: 1\n" + each("", "clip tail: #4", "leave tail"))
    == refusal(expected)
}

test "a guard on any part is enough to move, and the region around it stays uncut" with scenarios {
  result = visit(salon, "clip paws: #10\nlayer Next\nlonger dog: 1")
  expect ending(result, "paws") == "3.2 mm at rex.txt:1, rex.txt:3"
  expect ending(result, each("dog", "legs")) == "uncut at rex.txt:3"
  expect ending(visit(salon, "clip paws: #10\nlayer Next\nlonger dog: 1\nkeep paws"), "paws")
    == "1.5 mm at rex.txt:1"
}

test "moves that can't be made are reported once a line, and for one layer" with scenarios {
  notes = """
    region tip in tail
    longer tail: 1
    shorter PAWS, EARS: 9
    longer head, TIP, TAIL: 1
    longer legs, dog: 3
    layer Next
    longer dog: 99
    """
  expected = """
    Mistake: "ears" has guard #A, and no earlier layer declares one that's 9 shorter
      rex.txt:3: shorter PAWS, EARS: 9

    Mistake: no earlier layer gives "tail" or any part of it a guard
      rex.txt:4: longer head, TIP, TAIL: 1

    Mistake: "legs" has guard #A, and no earlier layer declares one that's 3 longer
      rex.txt:5: longer legs, dog: 3
    """
  expect visit(teddy, notes) == refusal(expected)
}

test "a region with no guard is reported before one that goes past the last" with scenarios {
  expected = """
    Mistake: no earlier layer gives "tail" or any part of it a guard
      rex.txt:1: longer head, tail: 2
    """
  expect visit(teddy, "longer head, tail: 2") == refusal(expected)
}

test "moves aren't tried while there's another mistake, even a later one" with scenarios {
  expected = """
    Mistake: expected "longer REGION, REGION: STEPS"
      rex.txt:3: longer dog: 0
    """
  expect visit(teddy, "longer dog, tail: 9\nlayer Next\nlonger dog: 0") == refusal(expected)
}

test "a conflict quotes the line that kept a cut which has since been replaced" with scenarios {
  today = "clip head: #5\nlayer Last visit\nkeep ears\nlayer Today\nclip head: #E\n"
  expected = """
    Conflict: "ears" must keep at least 20 mm, but guard #5 leaves 6 mm
      today.txt:1: clip head: #5
      today.txt:3: keep ears
      poodle.txt:6: protect ears: 20 mm
      Give "ears" a guard of 20 mm or more, or write "leave ears".
    """
  expect run_on(bella.files + [("today.txt", today)]) == refusal(expected)
}

test "the card says which line made an inherited cut a region's own" with scenarios {
  visits = """
    region tip in tail
    keep ears, tip, left hip, legs
    layer June
    keep ears
    longer left hip: 1
    layer Today
    leave head
    clip tail: #1
    """
  expected = """
    CLIP CARD
    Layers: salon.txt, Poodle lamb cut, Bella, visits.txt, June, Today

    Guard #E (1 in)
      [ ] 1. Clip legs
      [ ] 2. Clip ears
      [ ] 3. Clip scar

    Guard #1 (1/2 in)
      [ ] 4. Clip dog
               steer around head (has a PROTECTED part)
               steer around legs
               steer around scar (PROTECTED, at least 12 mm)
               steer around tip
      [ ] 5. Clip left hip
               steer around scar (PROTECTED, at least 12 mm)

    Guard #5 (6 mm)
      [ ] 6. Clip body
               steer around left hip (has a PROTECTED part)

    Guard #10 (1.5 mm)
      [ ] 7. Clip face
      [ ] 8. Clip belly
      [ ] 9. Clip paws

    Region        Ends at  Pass  Minimum  Chosen at
    dog           1/2 in   4     -        poodle.txt:2
      head        uncut    -     -        visits.txt:7
        face      1.5 mm   7     -        poodle.txt:4
        ears      1 in     2     20 mm    poodle.txt:3, visits.txt:2
      body        6 mm     6     -        bella.txt:2
        belly     1.5 mm   8     -        poodle.txt:4
        left hip  1/2 in   5     -        bella.txt:2, visits.txt:2, visits.txt:5
          scar    1 in     3     12 mm    bella.txt:5, visits.txt:5
      legs        1 in     1     -        poodle.txt:3
        paws      1.5 mm   9     -        poodle.txt:4
      tail        1/2 in   4     -        visits.txt:8
        tip       uncut    -     -        poodle.txt:5, visits.txt:2

    """
  expect run_on(bella.files + [("visits.txt", visits)]) == card(expected)
}

test "a move is shown where it makes an inherited leave a region's own" with scenarios {
  notes = "reset legs\nleave dog\nclip paws: #10\nlayer Next\nlonger legs: 1\nclip dog: #4"
  expect ending(visit(teddy, notes), "legs") == "uncut at rex.txt:2, rex.txt:5"
  expect ending(visit(teddy, notes), "paws") == "3.2 mm at rex.txt:3, rex.txt:5"
}

test "a guard that's deep inside a region is enough to move" with scenarios {
  rex = "region pads in paws\nclip pads: #10\nlayer Winter\nlonger dog: 1\n"
  expected = """
    CLIP CARD
    Layers: salon.txt, rex.txt, Winter

    Guard #5 (6 mm)
      [ ] 1. Clip pads

    Region        Ends at  Pass  Minimum  Chosen at
    dog           uncut    -     -        rex.txt:4
      head        uncut    -     -        rex.txt:4
        face      uncut    -     -        rex.txt:4
        ears      uncut    -     -        rex.txt:4
      body        uncut    -     -        rex.txt:4
        belly     uncut    -     -        rex.txt:4
        left hip  uncut    -     -        rex.txt:4
      legs        uncut    -     -        rex.txt:4
        paws      uncut    -     -        rex.txt:4
          pads    6 mm     1     -        rex.txt:2, rex.txt:4
      tail        uncut    -     -        rex.txt:4

    """
  expect visit([bella.salon], rex) == card(expected)
}

test "a change that's added to the end of a layer loses to its clip line" with scenarios {
  expected = """
    CLIP CARD
    Layers: salon.txt, Poodle lamb cut, Bella

    Guard #E (1 in)
      [ ] 1. Clip head
      [ ] 2. Clip legs

    Guard #1 (1/2 in)
      [ ] 3. Clip dog
               steer around head (has a PROTECTED part)
               steer around legs
               steer around tail
      [ ] 4. Clip scar

    Guard #5 (6 mm)
      [ ] 5. Clip body
               steer around scar (PROTECTED, at least 12 mm)

    Guard #10 (1.5 mm)
      [ ] 6. Clip face
      [ ] 7. Clip paws

    Region        Ends at  Pass  Minimum  Chosen at
    dog           1/2 in   3     -        poodle.txt:2
      head        1 in     1     -        poodle.txt:3
        face      1.5 mm   6     -        poodle.txt:4
        ears      1 in     1     20 mm    poodle.txt:3
      body        6 mm     5     -        bella.txt:2
        belly     6 mm     5     -        poodle.txt:4, bella.txt:6
        left hip  6 mm     5     -        bella.txt:2
          scar    1/2 in   4     12 mm    bella.txt:5
      legs        1 in     2     -        poodle.txt:3
        paws      1.5 mm   7     -        poodle.txt:4
      tail        uncut    -     -        poodle.txt:5

    """
  (name, text) = bella.notes
  expect run_on([bella.salon, bella.poodle, (name, "{text}\nlonger body: 1\n")]) == card(expected)
}

const plain_text = """
  guard short: 3 mm
  guard long: 19 mm
  region dog
  region head, legs in dog
  region paws in legs
  clip dog: short
  clip head, paws: long
  """

fn after_visits(visits: Str) -> CommandResult {
  run_on([("style.txt", plain_text), ("visits.txt", visits)])
}

test "keeping the whole dog in layer after layer changes nothing" with scenarios {
  expected = """
    CLIP CARD
    Layers: style.txt, A, B, C

    Guard long (19 mm)
      [ ] 1. Clip head
      [ ] 2. Clip paws

    Guard short (3 mm)
      [ ] 3. Clip dog
               steer around head
               steer around paws

    Region    Ends at  Pass  Minimum  Chosen at
    dog       3 mm     3     -        style.txt:6
      head    19 mm    1     -        style.txt:7
      legs    3 mm     3     -        style.txt:6
        paws  19 mm    2     -        style.txt:7

    """
  visits = "layer A\nkeep dog\nlayer B\nkeep dog\nlayer C\nkeep dog\n"
  expect after_visits(visits) == card(expected)
}

test "a region may be reset in layer after layer" with scenarios {
  expected = """
    CLIP CARD
    Layers: style.txt, A, B

    Guard long (19 mm)
      [ ] 1. Clip paws

    Guard short (3 mm)
      [ ] 2. Clip dog
               steer around paws

    Region    Ends at  Pass  Minimum  Chosen at
    dog       3 mm     2     -        style.txt:6
      head    3 mm     2     -        style.txt:6
      legs    3 mm     2     -        style.txt:6
        paws  19 mm    1     -        style.txt:7

    """
  visits = "layer A\nreset head\nlayer B\nreset head\n"
  expect after_visits(visits) == card(expected)
}

test "a guard that moves and comes back shows both lines, and a repeated keep shows one"
    with scenarios {
  expected = """
    CLIP CARD
    Layers: style.txt, A, B, C, D

    Guard long (19 mm)
      [ ] 1. Clip head
      [ ] 2. Clip paws

    Guard short (3 mm)
      [ ] 3. Clip dog
               steer around head
               steer around paws

    Region    Ends at  Pass  Minimum  Chosen at
    dog       3 mm     3     -        style.txt:6
      head    19 mm    1     -        style.txt:7, visits.txt:2, visits.txt:4
      legs    3 mm     3     -        style.txt:6, visits.txt:6
        paws  19 mm    2     -        style.txt:7

    """
  visits =
    "layer A\nshorter head: 1\nlayer B\nlonger head: 1\nlayer C\nkeep legs\nlayer D\nkeep legs\n"
  expect after_visits(visits) == card(expected)
}

test "a region that was reset and left has no guard to move, even after a keep" with scenarios {
  expected = """
    Mistake: no earlier layer gives "legs" or any part of it a guard
      visits.txt:7: longer legs: 1
    """
  visits = "layer A\nreset legs\nleave legs\nlayer B\nkeep dog\nlayer C\nlonger legs: 1\n"
  expect after_visits(visits) == refusal(expected)
}

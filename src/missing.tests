// These tests run the real main on instructions that have `missing` lines.
import server/scenarios
import ./bella
import ./runs { TextFile, card, caution, refusal, run_on, visit }

const salon_text = """
  guard #E: 1 in
  guard #0: 5/8 in
  guard #1: 1/2 in
  guard #2: 3/8 in
  guard #10: 1.5 mm
  region dog
  region head, legs, tail in dog
  region paws in legs

  """

const salon: TextFile = ("salon.txt", salon_text)

test "a stand-in shares its heading and its passes with the regions that had it" with scenarios {
  full_salon = """
    guard #E: 1 in
    guard #A: 3/4 in
    guard #0: 5/8 in
    guard #1: 1/2 in
    guard #2: 3/8 in
    guard #4: 1/4 in
    guard #7F: 3.2 mm
    guard #10: 1.5 mm
    guard #30: 0.5 mm
    region dog
    region head, neck, body, legs, tail in dog
    region topknot, muzzle, cheeks, ears, eye corners in head
    region chest, back, belly, sanitary in body
    region left front, right front, left rear, right rear in legs
    region left front paw in left front
    region right front paw in right front
    region left rear paw in left rear
    region right rear paw in right rear
    """
  teddy = """
    layer Doodle teddy
    clip dog: #1
    clip legs: #E
    clip head: #A
    clip topknot: #E
    clip cheeks, chest: #0
    clip left front paw, right front paw, left rear paw, right rear paw: #A
    clip belly: #2
    clip sanitary, eye corners: #10
    leave tail, ears, muzzle
    protect ears: 1/2 in
    """
  files: List<TextFile> = [
    ("salon.txt", full_salon),
    ("teddy.txt", teddy),
    ("today.txt", "layer Today\nmissing #A\n"),
  ]
  expected = """
    CLIP CARD
    Layers: salon.txt, Doodle teddy, Today
    Missing #A (3/4 in): using #0 (5/8 in), which is SHORTER

    Guard #E (1 in)
      [ ] 1. Clip legs
      [ ] 2. Clip topknot

    Guard #0 (5/8 in)
      [ ] 3. Clip head
               steer around topknot
               steer around muzzle
               steer around ears (PROTECTED, at least 1/2 in)
      [ ] 4. Clip chest
      [ ] 5. Clip left front paw
      [ ] 6. Clip right front paw
      [ ] 7. Clip left rear paw
      [ ] 8. Clip right rear paw

    Guard #1 (1/2 in)
      [ ] 9. Clip dog
               steer around head (has a PROTECTED part)
               steer around legs
               steer around tail
               steer around chest

    Guard #2 (3/8 in)
      [ ] 10. Clip belly

    Guard #10 (1.5 mm)
      [ ] 11. Clip eye corners
      [ ] 12. Clip sanitary

    Region                 Ends at  Pass  Minimum  Chosen at
    dog                    1/2 in   9     -        teddy.txt:2
      head                 5/8 in   3     -        teddy.txt:4, today.txt:2
        topknot            1 in     2     -        teddy.txt:5
        muzzle             uncut    -     -        teddy.txt:10
        cheeks             5/8 in   3     -        teddy.txt:6
        ears               uncut    -     1/2 in   teddy.txt:10
        eye corners        1.5 mm   11    -        teddy.txt:9
      neck                 1/2 in   9     -        teddy.txt:2
      body                 1/2 in   9     -        teddy.txt:2
        chest              5/8 in   4     -        teddy.txt:6
        back               1/2 in   9     -        teddy.txt:2
        belly              3/8 in   10    -        teddy.txt:8
        sanitary           1.5 mm   12    -        teddy.txt:9
      legs                 1 in     1     -        teddy.txt:3
        left front         1 in     1     -        teddy.txt:3
          left front paw   5/8 in   5     -        teddy.txt:7, today.txt:2
        right front        1 in     1     -        teddy.txt:3
          right front paw  5/8 in   6     -        teddy.txt:7, today.txt:2
        left rear          1 in     1     -        teddy.txt:3
          left rear paw    5/8 in   7     -        teddy.txt:7, today.txt:2
        right rear         1 in     1     -        teddy.txt:3
          right rear paw   5/8 in   8     -        teddy.txt:7, today.txt:2
      tail                 uncut    -     -        teddy.txt:10

    """
  expect run_on(files) == card(expected)
}

test "of two guards that are equally near, the longer stands in" with scenarios {
  files: List<TextFile> = [
    salon,
    ("max.txt", "missing #1\nclip dog: #1\nclip head: #E\nclip paws: #2\nleave tail\n"),
  ]
  expected = """
    CLIP CARD
    Layers: salon.txt, max.txt
    Missing #1 (1/2 in): using #0 (5/8 in)

    Guard #E (1 in)
      [ ] 1. Clip head

    Guard #0 (5/8 in)
      [ ] 2. Clip dog
               steer around head
               steer around tail

    Guard #2 (3/8 in)
      [ ] 3. Clip paws

    Region    Ends at  Pass  Minimum  Chosen at
    dog       5/8 in   2     -        max.txt:2, max.txt:1
      head    1 in     1     -        max.txt:3
      legs    5/8 in   2     -        max.txt:2, max.txt:1
        paws  3/8 in   3     -        max.txt:4
      tail    uncut    -     -        max.txt:5

    """
  expect run_on(files) == card(expected)
}

test "a missing line holds in any layer, and the later of two for a guard is shown" with scenarios {
  files: List<TextFile> = [
    ("salon.txt", salon_text + "missing #e\n"),
    ("max.txt", "clip dog: #2\nclip head: #E\nclip legs: #0\n"),
    ("today.txt", "MISSING #0 // cracked\nmissing #E\n"),
  ]
  expected = """
    CLIP CARD
    Layers: salon.txt, max.txt, today.txt
    Missing #E (1 in): using #1 (1/2 in), which is SHORTER
    Missing #0 (5/8 in): using #1 (1/2 in), which is SHORTER

    Guard #1 (1/2 in)
      [ ] 1. Clip head
      [ ] 2. Clip legs

    Guard #2 (3/8 in)
      [ ] 3. Clip dog
               steer around head
               steer around legs

    Region    Ends at  Pass  Minimum  Chosen at
    dog       3/8 in   3     -        max.txt:1
      head    1/2 in   1     -        max.txt:2, today.txt:2
      legs    1/2 in   2     -        max.txt:3, today.txt:1
        paws  1/2 in   2     -        max.txt:3, today.txt:1
      tail    3/8 in   3     -        max.txt:1

    """
  expect run_on(files) == card(expected)
}

test "the stand-in may come from a later layer, and is the first declared of its length"
    with scenarios {
  files: List<TextFile> = [
    salon,
    ("max.txt", "clip dog: #1\nclip paws: #10\nmissing #1\n"),
    ("spare.txt", "guard red comb: 12.7 mm\nguard blue comb: 1/2 in\n"),
  ]
  expected = """
    CLIP CARD
    Layers: salon.txt, max.txt, spare.txt
    Missing #1 (1/2 in): using red comb (12.7 mm)

    Guard red comb (12.7 mm)
      [ ] 1. Clip dog

    Guard #10 (1.5 mm)
      [ ] 2. Clip paws

    Region    Ends at  Pass  Minimum  Chosen at
    dog       12.7 mm  1     -        max.txt:1, max.txt:3
      head    12.7 mm  1     -        max.txt:1, max.txt:3
      legs    12.7 mm  1     -        max.txt:1, max.txt:3
        paws  1.5 mm   2     -        max.txt:2
      tail    12.7 mm  1     -        max.txt:1, max.txt:3

    """
  expect run_on(files) == card(expected)
}

test "steps are taken as if nothing were missing" with scenarios {
  files: List<TextFile> = [
    salon,
    ("max.txt", "clip dog: #2\nclip legs: #1\nclip paws: #10\nleave tail\n"),
    ("winter.txt", "missing #1\nlonger dog: 1\nkeep paws\n"),
  ]
  expected = """
    CLIP CARD
    Layers: salon.txt, max.txt, winter.txt
    Missing #1 (1/2 in): using #0 (5/8 in)

    Guard #0 (5/8 in)
      [ ] 1. Clip dog
               steer around tail

    Guard #10 (1.5 mm)
      [ ] 2. Clip paws

    Region    Ends at  Pass  Minimum  Chosen at
    dog       5/8 in   1     -        max.txt:1, winter.txt:2, winter.txt:1
      head    5/8 in   1     -        max.txt:1, winter.txt:2, winter.txt:1
      legs    5/8 in   1     -        max.txt:2, winter.txt:2
        paws  1.5 mm   2     -        max.txt:3
      tail    uncut    -     -        max.txt:4

    """
  expect run_on(files) == card(expected)
}

test "every guard may be missing if nothing is clipped" with scenarios {
  files: List<TextFile> = [
    ("salon.txt", "guard #1: 1/2 in\nregion dog\nregion tail in dog\nclip dog: #1\n"),
    ("today.txt", "missing #1\nleave dog\n"),
  ]
  expected = """
    CLIP CARD
    Layers: salon.txt, today.txt

    Nothing to clip.

    Region  Ends at  Pass  Minimum  Chosen at
    dog     uncut    -     -        today.txt:2
      tail  uncut    -     -        today.txt:2

    """
  expect run_on(files) == card(expected)
}

test "a region that needs a stand-in when no guard is left is a mistake" with scenarios {
  files: List<TextFile> = [
    ("salon.txt", "guard #1: 1/2 in\nguard #10: 1.5 mm\nregion dog\nclip dog: #1\n"),
    ("today.txt", "missing #1\nmissing #10\n"),
  ]
  expected = """
    Mistake: every guard is missing
      today.txt:2: missing #10
    """
  expect run_on(files) == refusal(expected)
}

test "a missing line names one guard that an earlier line declares" with scenarios {
  files: List<TextFile> = [
    salon,
    ("today.txt", "clip dog: #1\nmissing\nmissing #4\nguard #4: 1/4 in\n"),
  ]
  expected = """
    Mistake: expected "missing GUARD"
      today.txt:2: missing

    Mistake: no earlier line declares a guard "#4"
      today.txt:3: missing #4
    """
  expect run_on(files) == refusal(expected)
}

test "a missing line doesn't make up for having no regions" with scenarios {
  expected = """
    Mistake: the instructions have no regions, so start with a line such as "region dog"
    """
  expect run_on([("salon.txt", "guard #1: 1/2 in\n"), ("rex.txt", "layer Rex\nmissing #1\n")])
    == refusal(expected)
}

test "a stand-in that's too short is a conflict, which quotes the missing line" with scenarios {
  notes = "missing #E\nclip legs: #0\nprotect paws: 1 in\nlayer Winter\nlonger legs: 1\n"
  expected = """
    Conflict: "paws" must keep at least 1 in, but guard #0 leaves 5/8 in
      max.txt:2: clip legs: #0
      max.txt:5: longer legs: 1
      max.txt:1: missing #E
      max.txt:3: protect paws: 1 in
      Give "paws" a guard of 1 in or more, or write "leave paws".

    {caution}
    """
  expect run_on([salon, ("max.txt", notes)]) == refusal(expected)
}

test "a conflict quotes its cut, then each change, and then the missing line" with scenarios {
  today = "missing #1\nkeep ears\nlayer Summer\nshorter head: 1\nkeep face\nleave scar\n"
  expected = """
    Conflict: "ears" must keep at least 20 mm, but guard #5 leaves 6 mm
      poodle.txt:3: clip head, legs: #E
      today.txt:2: keep ears
      today.txt:4: shorter head: 1
      today.txt:1: missing #1
      poodle.txt:6: protect ears: 20 mm
      Give "ears" a guard of 20 mm or more, or write "leave ears".

    {caution}
    """
  expect run_on(bella.files + [("today.txt", today)]) == refusal(expected)
}

test "a missing guard that's too short is no conflict if its stand-in is long enough"
    with scenarios {
  notes = "clip dog: #1\nprotect tail: 5/8 in\n"
  expect visit([salon], notes).stderr.starts_with(`Conflict: "tail"`)
  expect visit([salon], notes + "missing #1\n").stdout
    .contains("Guard #0 (5/8 in)\n  [ ] 1. Clip dog\n")
}

test "the advice warns against the guards that would bring another conflict" with scenarios {
  // The head's stand-in is #2, which is too short. That of the legs is #E, which is long enough.
  notes = """
    guard #A: 3/4 in
    missing #A
    missing #0
    missing #1
    clip head: #1
    clip legs: #A
    protect head: 1/2 in
    protect legs: 3/4 in
    layer Mended

    """
  expect visit([salon], notes).stderr
    .ends_with(`"leave head".` + "\n\n{caution}\n\nNo card was printed.\n")
  expect visit([salon], notes + "clip head: #0").stderr.starts_with(`Conflict: "head"`)
  expect visit([salon], notes + "guard new: 15 mm\nclip head: new").stderr
    .starts_with(`Conflict: "legs"`)
  expect visit([salon], notes + each("clip head: #E", "leave head")).exit_code == 0
}

test "that every guard is missing comes after other mistakes, and before conflicts" with scenarios {
  notes = "guard #1: 1/2 in\nmissing #1\nregion dog\nclip dog: #1\nprotect dog: 1 in\nmissing #1\n"
  (more, expected) = each(
    ("", "Mistake: every guard is missing\n  rex:6: missing #1"),
    ("leave fins", "Mistake: no earlier line declares a region \"fins\"\n  rex:7: leave fins"),
    (
      "layer Winter\nlonger dog: 1",
      "Mistake: \"dog\" has guard #1, and no earlier layer declares one that's 1 longer\n  rex:8: longer dog: 1",
    ),
  )
  expect run_on([("rex", notes + more)]) == refusal(expected)
}

test "a shorter stand-in is announced, but not one for a guard that no region has" with scenarios {
  expected = """
    CLIP CARD
    Layers: salon.txt, Poodle lamb cut, Bella, today.txt
    Missing #5 (6 mm): using #10 (1.5 mm), which is SHORTER

    Guard #E (1 in)
      [ ] 1. Clip head
      [ ] 2. Clip legs

    Guard #1 (1/2 in)
      [ ] 3. Clip dog
               steer around head (has a PROTECTED part)
               steer around legs
               steer around tail
      [ ] 4. Clip scar

    Guard #10 (1.5 mm)
      [ ] 5. Clip body
               steer around scar (PROTECTED, at least 12 mm)
      [ ] 6. Clip face
      [ ] 7. Clip paws

    Region        Ends at  Pass  Minimum  Chosen at
    dog           1/2 in   3     -        poodle.txt:2
      head        1 in     1     -        poodle.txt:3
        face      1.5 mm   6     -        poodle.txt:4
        ears      1 in     1     20 mm    poodle.txt:3
      body        1.5 mm   5     -        bella.txt:2, today.txt:3
        belly     1.5 mm   5     -        poodle.txt:4
        left hip  1.5 mm   5     -        bella.txt:2, today.txt:3
          scar    1/2 in   4     12 mm    bella.txt:5
      legs        1 in     2     -        poodle.txt:3
        paws      1.5 mm   7     -        poodle.txt:4
      tail        uncut    -     -        poodle.txt:5

    """
  today = "guard #30: 0.5 mm\nmissing #30\nmissing #5\n"
  expect run_on(bella.files + [("today.txt", today)]) == card(expected)
}

test "stand-ins are announced in the order and the spelling of their first declarations"
    with scenarios {
  today = """
    guard #1/2: 3/4 in
    guard "A": 7/8 in
    guard red comb: 12.7 mm
    clip legs: "A"
    clip tail: #1/2
    guard «A»: 7/8 in
    missing „A“
    missing #½
    missing #1
    """
  expected = """
    CLIP CARD
    Layers: salon.txt, Poodle lamb cut, Bella, today.txt
    Missing #1 (1/2 in): using red comb (12.7 mm)
    Missing #1/2 (3/4 in): using #E (1 in)
    Missing "A" (7/8 in): using #E (1 in)

    Guard #E (1 in)
      [ ] 1. Clip head
      [ ] 2. Clip legs
      [ ] 3. Clip tail

    Guard red comb (12.7 mm)
      [ ] 4. Clip dog
               steer around head (has a PROTECTED part)
               steer around legs
               steer around tail
      [ ] 5. Clip scar

    Guard #5 (6 mm)
      [ ] 6. Clip body
               steer around scar (PROTECTED, at least 12 mm)

    Guard #10 (1.5 mm)
      [ ] 7. Clip face
      [ ] 8. Clip belly
      [ ] 9. Clip paws

    Region        Ends at  Pass  Minimum  Chosen at
    dog           12.7 mm  4     -        poodle.txt:2, today.txt:9
      head        1 in     1     -        poodle.txt:3
        face      1.5 mm   7     -        poodle.txt:4
        ears      1 in     1     20 mm    poodle.txt:3
      body        6 mm     6     -        bella.txt:2
        belly     1.5 mm   8     -        poodle.txt:4
        left hip  6 mm     6     -        bella.txt:2
          scar    12.7 mm  5     12 mm    bella.txt:5, today.txt:9
      legs        1 in     2     -        today.txt:4, today.txt:7
        paws      1.5 mm   9     -        poodle.txt:4
      tail        1 in     3     -        today.txt:5, today.txt:8

    """
  expect run_on(bella.files + [("today.txt", today)]) == card(expected)
}

test "a stand-in is announced once, and only for a guard that a region ends with" with scenarios {
  notes = """
    clip dog: #E
    clip head, legs: #2
    layer Today
    guard #2: 9.525 mm
    guard #2: 3/8 in
    guard #1: 12.7 mm
    leave dog
    missing #e
    missing #2
    missing #2
    """
  expect visit([salon], notes).stdout.lines()[2..4]
    == ["Missing #2 (3/8 in): using #1 (1/2 in)", ""]
}

// These tests run the real main on names that are the same, or nearly so.
import server/scenarios
import ./bella
import ./runs { card, refusal, run_on }

test "pasted quotes, ligatures and dashes still protect their regions" with scenarios {
  rex = """
    region "hot spot", oeil, stitch-line, 'lump' in body
    clip "hot spot", oeil, stitch-line, 'lump': #10
    """
  vet = """
    region „hot spot“, Œil, stitch⸺line, ‚lump‘ in body
    protect „hot spot“: 12 mm
    protect Œil: 3 mm
    protect stitch⸺line: 4 mm
    protect ‚lump‘: 5 mm
    """
  expected = """
    Conflict: ""hot spot"" must keep at least 12 mm, but guard #10 leaves 1.5 mm
      rex.txt:2: clip "hot spot", oeil, stitch-line, 'lump': #10
      vet.txt:2: protect „hot spot“: 12 mm
      Give ""hot spot"" a guard of 12 mm or more, or write "leave "hot spot"".

    Conflict: "oeil" must keep at least 3 mm, but guard #10 leaves 1.5 mm
      rex.txt:2: clip "hot spot", oeil, stitch-line, 'lump': #10
      vet.txt:3: protect Œil: 3 mm
      Give "oeil" a guard of 3 mm or more, or write "leave oeil".

    Conflict: "stitch-line" must keep at least 4 mm, but guard #10 leaves 1.5 mm
      rex.txt:2: clip "hot spot", oeil, stitch-line, 'lump': #10
      vet.txt:4: protect stitch⸺line: 4 mm
      Give "stitch-line" a guard of 4 mm or more, or write "leave stitch-line".

    Conflict: "'lump'" must keep at least 5 mm, but guard #10 leaves 1.5 mm
      rex.txt:2: clip "hot spot", oeil, stitch-line, 'lump': #10
      vet.txt:5: protect ‚lump‘: 5 mm
      Give "'lump'" a guard of 5 mm or more, or write "leave 'lump'".
    """
  expect run_on(bella.files + [("rex.txt", rex), ("vet.txt", vet)]) == refusal(expected)
}

test "a spot isn't shaved because its protection has a ligature" with scenarios {
  today = "region oeil in body\nclip oeil: #10\nregion œil in body\nprotect œil: 6 mm\n"
  expected = """
    Conflict: "oeil" must keep at least 6 mm, but guard #10 leaves 1.5 mm
      today.txt:2: clip oeil: #10
      today.txt:4: protect œil: 6 mm
      Give "oeil" a guard of 6 mm or more, or write "leave oeil", in place of its cut in that layer.
    """
  expect run_on(bella.files + [("today.txt", today)]) == refusal(expected)
}

test "a guard that's pasted with a fraction is the one that's missing" with scenarios {
  today = "guard #1/2: 7/8 in\nclip ears: #1/2\nguard #½: 7/8 in\nmissing #½\nmissing #E\n"
  expected = """
    Conflict: "ears" must keep at least 20 mm, but guard #1 leaves 1/2 in
      today.txt:2: clip ears: #1/2
      today.txt:4: missing #½
      poodle.txt:6: protect ears: 20 mm
      Give "ears" a guard of 20 mm or more, or write "leave ears", in place of its cut in that layer.

    Choose guards that aren't missing, and declare a new one only if none of those is long enough.
    """
  expect run_on(bella.files + [("today.txt", today)]) == refusal(expected)
}

test "a new name can't differ from an old one by only a space" with scenarios {
  today = """
    region hot spot in body
    region hotspot in legs
    guard # 5: 6 mm
    missing #5
    clip lefthip: #1
    """
  expected = """
    Mistake: "hotspot" is too like "hot spot"
      today.txt:1: region hot spot in body
      today.txt:2: region hotspot in legs

    Mistake: "# 5" is too like "#5"
      salon.txt:4: guard #5: 6 mm
      today.txt:3: guard # 5: 6 mm

    Mistake: no earlier line declares a region "lefthip"
      today.txt:5: clip lefthip: #1
    """
  expect run_on(bella.files + [("today.txt", today)]) == refusal(expected)
}

test "a name that's too like another is refused on the same line, and with no parent"
    with scenarios {
  today = "region hot spot, HOT-SPOT in body\nregion left—hip\nleave hot-spot\n"
  expected = """
    Mistake: "HOT-SPOT" is too like "hot spot"
      today.txt:1: region hot spot, HOT-SPOT in body
      today.txt:1: region hot spot, HOT-SPOT in body

    Mistake: "left—hip" is too like "left hip"
      salon.txt:10: region belly, left hip in body
      today.txt:2: region left—hip

    Mistake: no earlier line declares a region "hot-spot"
      today.txt:3: leave hot-spot
    """
  expect run_on(bella.files + [("today.txt", today)]) == refusal(expected)
}

test "other near names stay separate, and a guard may be named like a region" with scenarios {
  rex = """
    guard #1.5: 7/16 in
    guard #15: 1.2 mm
    guard 1: 1/2 in
    guard 1": 1 in
    guard top-knot: 2 in
    region dog
    region ears, ear, topknot in dog
    region EARS in dog
    clip dog: #1.5
    clip ear: #15
    clip ears: 1"
    clip topknot: top-knot
    """
  expected = """
    CLIP CARD
    Layers: rex.txt

    Guard top-knot (2 in)
      [ ] 1. Clip topknot

    Guard 1" (1 in)
      [ ] 2. Clip ears

    Guard #1.5 (7/16 in)
      [ ] 3. Clip dog
               steer around ears
               steer around topknot

    Guard #15 (1.2 mm)
      [ ] 4. Clip ear

    Region     Ends at  Pass  Minimum  Chosen at
    dog        7/16 in  3     -        rex.txt:9
      ears     1 in     2     -        rex.txt:11
      ear      1.2 mm   4     -        rex.txt:10
      topknot  2 in     1     -        rex.txt:12

    """
  expect run_on([("rex.txt", rex)]) == card(expected)
}

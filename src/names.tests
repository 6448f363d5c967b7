// These tests run the real main on names that are the same, or nearly so.
import server/scenarios
import ./bella { refusal }

test "pasted quotes, ligatures and dashes still protect their regions" with scenarios {
  rex = """
    region "hot spot", oeil, stitch-line, 'lump' in body
    clip "hot spot", oeil, stitch-line, 'lump': #10
    """
  vet = """
    region „hot spot“, Œil, stitch⸺line, ‚lump‘ in body
    protect „hot spot“: 12 mm
    protect Œil: 3 mm
    protect stitch⸺line: 4 mm
    protect ‚lump‘: 5 mm
    """
  expected = """
    Conflict: ""hot spot"" must keep at least 12 mm, but guard #10 leaves 1.5 mm
      rex.txt:2: clip "hot spot", oeil, stitch-line, 'lump': #10
      vet.txt:2: protect „hot spot“: 12 mm
      Give ""hot spot"" a guard of 12 mm or more, or write "leave "hot spot"".

    Conflict: "oeil" must keep at least 3 mm, but guard #10 leaves 1.5 mm
      rex.txt:2: clip "hot spot", oeil, stitch-line, 'lump': #10
      vet.txt:3: protect Œil: 3 mm
      Give "oeil" a guard of 3 mm or more, or write "leave oeil".

    Conflict: "stitch-line" must keep at least 4 mm, but guard #10 leaves 1.5 mm
      rex.txt:2: clip "hot spot", oeil, stitch-line, 'lump': #10
      vet.txt:4: protect stitch⸺line: 4 mm
      Give "stitch-line" a guard of 4 mm or more, or write "leave stitch-line".

    Conflict: "'lump'" must keep at least 5 mm, but guard #10 leaves 1.5 mm
      rex.txt:2: clip "hot spot", oeil, stitch-line, 'lump': #10
      vet.txt:5: protect ‚lump‘: 5 mm
      Give "'lump'" a guard of 5 mm or more, or write "leave 'lump'".
    """
  bella.check([("rex.txt", rex), ("vet.txt", vet)], refusal(expected))
}

test "a spot isn't shaved because its protection has a ligature" with scenarios {
  today = "region oeil in body\nclip oeil: #10\nregion œil in body\nprotect œil: 6 mm\n"
  expected = """
    Conflict: "oeil" must keep at least 6 mm, but guard #10 leaves 1.5 mm
      today.txt:2: clip oeil: #10
      today.txt:4: protect œil: 6 mm
      Give "oeil" a guard of 6 mm or more, or write "leave oeil", in place of its cut in that layer.
    """
  bella.check([("today.txt", today)], refusal(expected))
}

test "a guard that's pasted with a fraction is the one that's missing" with scenarios {
  today = "guard #1/2: 7/8 in\nclip ears: #1/2\nguard #½: 7/8 in\nmissing #½\nmissing #E\n"
  expected = """
    Conflict: "ears" must keep at least 20 mm, but guard #1 leaves 1/2 in
      today.txt:2: clip ears: #1/2
      today.txt:4: missing #½
      poodle.txt:6: protect ears: 20 mm
      Give "ears" a guard of 20 mm or more, or write "leave ears", in place of its cut in that layer.

    Choose guards that aren't missing, and declare a new one only if none of those is long enough.
    """
  bella.check([("today.txt", today)], refusal(expected))
}

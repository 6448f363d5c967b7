// These tests run the real main on a simulated machine.
import server/scenarios { CommandResult, start_command }
import ./bella
import ./runs { TextFile, card, refusal, run_on, run_with, run_with_bytes }
import ./samples { breed }

// Runs the program on the breed's file, and on notes that may not be text.
fn run_on_bytes(notes: [u8]) -> CommandResult {
  run_with_bytes([(breed.0, breed.1.bytes), ("rex", notes)], "breed rex")
}

test "a dog's notes go on top of its breed's style" with scenarios {
  expected = """
    CLIP CARD
    Layers: breed, Rex

    Guard #1 (25 mm)
      [ ] 1. Clip ears

    Guard #7 (3 mm)
      [ ] 2. Clip dog
               steer around ears (PROTECTED, at least 2 cm)

    Region        Ends at  Pass  Minimum  Chosen at
    dog           3 mm     2     -        breed:6
      ears        25 mm    1     2 cm     rex:3
        ear tips  25 mm    1     2 cm     rex:3
      tail        3 mm     2     -        breed:6

    """
  notes = "layer Rex\nprotect ears: 2 cm\nclip ears: #1\n"
  expect run_on([breed, ("rex", notes)]) == card(expected)
}

test "a conflict points to both lines, once for each area, and prints no card" with scenarios {
  expected = """
    Conflict: "ears" must keep at least 2 cm, but guard #7 leaves 3 mm
      breed:6: clip dog: #7
      rex:2: protect ears, tail: 2 cm
      Give "ears" a guard of 2 cm or more, or write "leave ears".

    Conflict: "tail" must keep at least 2 cm, but guard #7 leaves 3 mm
      breed:6: clip dog: #7
      rex:2: protect ears, tail: 2 cm
      Give "tail" a guard of 2 cm or more, or write "leave tail".
    """
  expect run_on([breed, ("rex", "\nprotect ears, tail: 2 cm\n")]) == refusal(expected)
}

// Each conflict's first line and its advice, without the lines that it quotes.
fn conflicts_of(notes: Str) -> List<Text> {
  result = run_on([breed, ("rex", notes)])
  expect result is CommandResult { exit_code: 1, stdout: "", .. }
  result.stderr.lines()
    .filter(line => line.starts_with("Conflict") or line.starts_with("  Give"))
    .map(line => copy line.trim())
}

test "an area's cut in the last layer has to be replaced" with scenarios {
  expect conflicts_of("clip tail: #7\nprotect tail: 10 mm\n") == [
    `Conflict: "tail" must keep at least 10 mm, but guard #7 leaves 3 mm`,
    `Give "tail" a guard of 10 mm or more, or write "leave tail", in place of its cut in that layer.`,
  ]
}

test "a cut that's inherited, or in an earlier layer, needn't be replaced" with scenarios {
  notes = each(
    "clip dog: #7\nprotect tail: 10 mm\n",
    "clip tail: #7\nlayer Rex\nprotect tail: 10 mm\n",
    "clip tail: #7\nprotect tail: 10 mm\nlayer Rex\n",
  )
  expect conflicts_of(notes) == [
    `Conflict: "tail" must keep at least 10 mm, but guard #7 leaves 3 mm`,
    `Give "tail" a guard of 10 mm or more, or write "leave tail".`,
  ]
}

test "advice gives the highest minimum that covers the area" with scenarios {
  expect conflicts_of("protect dog: 30 mm\nprotect ears: 20 mm\n") == [
    `Conflict: "dog" must keep at least 30 mm, but guard #7 leaves 3 mm`,
    `Give "dog" a guard of 30 mm or more, or write "leave dog".`,
    `Conflict: "ears" must keep at least 20 mm, but guard #7 leaves 3 mm`,
    `Give "ears" a guard of 30 mm or more, or write "leave ears".`,
  ]
}

test "a part that the clip line names gets its own conflict, once" with scenarios {
  left = each("", "leave ears\n")
  protected = each("dog", "dog, ear tips, DOG")
  notes = "clip dog, ear tips: #7\n{left}layer Rex\nprotect {protected}: 2 cm\n"
  expect conflicts_of(notes) == [
    `Conflict: "dog" must keep at least 2 cm, but guard #7 leaves 3 mm`,
    `Give "dog" a guard of 2 cm or more, or write "leave dog".`,
    `Conflict: "ear tips" must keep at least 2 cm, but guard #7 leaves 3 mm`,
    `Give "ear tips" a guard of 2 cm or more, or write "leave ear tips".`,
  ]
}

test "files that were joined with their byte-order marks give the same card" with scenarios {
  notes = "layer Rex\nprotect ears: 2 cm\nclip ears: #1\n"
  expected = run_on([("rex", "{breed.1}\n{notes}")])
  expect expected.stdout.starts_with("CLIP CARD\nLayers: rex, Rex\n")
  expect run_on([("rex", "\u{feff}{breed.1}\n\u{feff}{notes}")]) == expected
}

test "a line is quoted without its byte-order marks" with scenarios {
  expected = """
    Mistake: no earlier line declares a region "fins"
      rex:2: leave fins
    """
  expect run_on([breed, ("rex", "layer Rex\n\u{feff}\u{feff}  leave fins\n")]) == refusal(expected)
}

test "mistakes are quoted safely, and print no card" with scenarios {
  expected = """
    Mistake: guard "#7" is already 3 mm long
      breed:2: guard #7: 3 mm
      rex:1: guard #7: 4 mm

    Mistake: this line has a control character, U+001B
      rex:2: leave \u{fffd}[8mtail
    """
  expect run_on([breed, ("rex", "guard #7:\t4 mm\nleave \u{1b}[8mtail\n")]) == refusal(expected)
}

test "instructions with no regions print no card" with scenarios {
  result = run_on([("rex", "layer Rex\n")])
  expect result is CommandResult { exit_code: 1, stdout: "", .. }
  expect result.stderr.starts_with("Mistake: the instructions have no regions")
}

test "emptied notes are a mistake, and print no card" with scenarios {
  expected = """
    Mistake: rex has no instructions (if that's meant, give it a "layer NAME" line)
    """
  notes = each("", "\u{feff}", " \t\r\n\n", "// protect ears: 2 cm\n")
  expect run_with([breed, ("rex", notes)], each("breed rex", "rex breed", "rex"))
    == refusal(expected)
}

test "empty files are named safely, in order among the other mistakes" with scenarios {
  expected = """
    Mistake: new has no instructions (if that's meant, give it a "layer NAME" line)

    Mistake: expected "leave REGION, REGION"
      rex:1: leave

    Mistake: odd\u{fffd}[8m has no instructions (if that's meant, give it a "layer NAME" line)
    """
  files: List<TextFile> = [
    breed,
    ("new", "// to be written\n\n"),
    ("rex", "leave\n"),
    ("odd\u{1b}[8m", ""),
  ]
  expect run_on(files) == refusal(expected)
}

test "the mistakes of every file are reported in one run" with scenarios {
  files: List<TextFile> = [
    ("old.txt", "guard #5: 7 mm\nregion paws in body\nregion scar\n"),
    ("new.txt", "// to be written\n"),
    ("vet.txt", "protect ears: 1/3 in\n"),
    ("rex.txt", "clip tail: #1\nleave tail\nshorter dog: 9\n"),
  ]
  expected = """
    Mistake: guard "#5" is already 6 mm long
      salon.txt:4: guard #5: 6 mm
      old.txt:1: guard #5: 7 mm

    Mistake: region "paws" is already somewhere else
      salon.txt:11: region paws in legs
      old.txt:2: region paws in body

    Mistake: only the first region stands alone, so say where this is, as in "region scar in dog"
      old.txt:3: region scar

    Mistake: new.txt has no instructions (if that's meant, give it a "layer NAME" line)

    Mistake: that length would have to be rounded, so write it as a short decimal
      vet.txt:1: protect ears: 1/3 in

    Mistake: this layer already has a different cut for "tail"
      rex.txt:1: clip tail: #1
      rex.txt:2: leave tail
    """
  expect run_on([bella.salon] + files) == refusal(expected)
}

test "a layer line is enough for a new dog" with scenarios {
  expected = run_on([breed]).stdout.replace("Layers: breed\n", "Layers: breed, Rex\n")
  expect run_on([breed, ("rex", "layer Rex\n")]) == card(expected)
}

test "a remark that starts with a keyword can be read as an instruction" with scenarios {
  today = "Guard hairs: 8 mm\nLayer the topknot by hand\nlonger body: 1\n"
  expected = """
    CLIP CARD
    Layers: salon.txt, Poodle lamb cut, Bella, today.txt, the topknot by hand

    Guard #E (1 in)
      [ ] 1. Clip head
      [ ] 2. Clip legs
      [ ] 3. Clip scar

    Guard #1 (1/2 in)
      [ ] 4. Clip dog
               steer around head (has a PROTECTED part)
               steer around legs
               steer around tail
               steer around scar (PROTECTED, at least 12 mm)

    Guard hairs (8 mm)
      [ ] 5. Clip body
               steer around scar (PROTECTED, at least 12 mm)

    Guard #5 (6 mm)
      [ ] 6. Clip belly

    Guard #10 (1.5 mm)
      [ ] 7. Clip face
      [ ] 8. Clip paws

    Region        Ends at  Pass  Minimum  Chosen at
    dog           1/2 in   4     -        poodle.txt:2
      head        1 in     1     -        poodle.txt:3
        face      1.5 mm   7     -        poodle.txt:4
        ears      1 in     1     20 mm    poodle.txt:3
      body        8 mm     5     -        bella.txt:2, today.txt:3
        belly     6 mm     6     -        poodle.txt:4, today.txt:3
        left hip  8 mm     5     -        bella.txt:2, today.txt:3
          scar    1 in     3     12 mm    bella.txt:5, today.txt:3
      legs        1 in     2     -        poodle.txt:3
        paws      1.5 mm   8     -        poodle.txt:4
      tail        uncut    -     -        poodle.txt:5

    """
  expect run_on(bella.files + [("today.txt", today)]) == card(expected)
}

test "a layer that can't be read prints no card" with scenarios {
  expect run_with([breed], "breed max")
    == CommandResult { exit_code: 2, stderr: "clipcard: \"max\": no such file or folder\n" }
  expect run_on_bytes([0xff, 0xfe]) is CommandResult { exit_code: 2, stdout: "", .. }
  expect run_with([breed], "") is CommandResult { exit_code: 2, stdout: "", .. }
}

fn named_twice(name: Str) -> CommandResult {
  CommandResult { exit_code: 2, stderr: "clipcard: {name} is named twice\n" }
}

test "a file that's named twice doesn't move its guards twice" with scenarios {
  files = bella.files + [("today.txt", "shorter left hip: 1\n")]
  expect run_with(files, "salon.txt poodle.txt today.txt today.txt") == named_twice("today.txt")
}

test "another path to the same file moves its guards again" with scenarios {
  expected = """
    CLIP CARD
    Layers: salon.txt, Poodle lamb cut, today.txt, ./today.txt

    Guard #E (1 in)
      [ ] 1. Clip head
      [ ] 2. Clip legs

    Guard #1 (1/2 in)
      [ ] 3. Clip dog
               steer around head (has a PROTECTED part)
               steer around legs
               steer around tail

    Guard #10 (1.5 mm)
      [ ] 4. Clip face
      [ ] 5. Clip belly
      [ ] 6. Clip left hip
      [ ] 7. Clip paws

    Region        Ends at  Pass  Minimum  Chosen at
    dog           1/2 in   3     -        poodle.txt:2
      head        1 in     1     -        poodle.txt:3
        face      1.5 mm   4     -        poodle.txt:4
        ears      1 in     1     20 mm    poodle.txt:3
      body        1/2 in   3     -        poodle.txt:2
        belly     1.5 mm   5     -        poodle.txt:4
        left hip  1.5 mm   6     -        poodle.txt:2, today.txt:1, ./today.txt:1
      legs        1 in     2     -        poodle.txt:3
        paws      1.5 mm   7     -        poodle.txt:4
      tail        uncut    -     -        poodle.txt:5

    """
  files = bella.files + [("today.txt", "shorter left hip: 1\n")]
  expect run_with(files, "salon.txt poodle.txt today.txt ./today.txt") == card(expected)
}

test "a repeated name is shown as it was given, but safely" with scenarios {
  expect run_with([breed], "breed 'Rex à 2.txt' 'Rex à 2.txt'") == named_twice("Rex à 2.txt")
  expect run_with([breed], "odd\u{1b}[8m odd\u{1b}[8m") == named_twice(`odd\x1b[8m`)
}

// The third is another path to the second, and the last two aren't there.
table Operand | spelling: Str {
  breed       | "breed"
  rex         | "rex"
  rex_by_path | "./rex"
  capital_rex | "Rex"
  max         | "max"
}

type Operands = List<Operand> where 1 <= it.size <= 6

test "the first name that's a repeat is refused, before any file is read" (operands: Operands)
    with scenarios {
  names = operands.map(operand => copy operand.spelling)
  repeats = List.filled_by(names.size, at => names[..at].has(names[at]))
  result = run_with([breed, ("rex", "layer Rex\n")], names.join(" "))
  if repeats.find(true) is some(at) {
    expect result == named_twice(names[at])
  } else if operands.first_where(operand => operand is :capital_rex | :max) is some(absent) {
    stderr = "clipcard: \"{absent.spelling}\": no such file or folder\n"
    expect result == CommandResult { exit_code: 2, stderr }
  } else {
    expect result.exit_code == if operands.has(:breed) { 0 } else { 1 }
  }
}

test "a card that can't be written isn't a success" with scenarios {
  scenarios.run(main, autostart: false, files: [(breed.0, breed.1.bytes)], () => {
    process = start_command("breed")
    process.close_output()
    expect process.wait_for_exit(1m) == 3
  })
}

// Changes one byte of instructions that have every kind of line, or cuts them off there.
test "damaged instructions give a card or a reason, never both" (position: u16, new_byte: u8?)
    with scenarios {
  var notes = copy """
    layer Rex // a poodle
    guard blue: 1 1/4 in
    region scar, mole in tail
    clip ears, tail: blue
    leave scar
    protect ear tips, scar: 2.5 cm
    reset mole
    layer Winter
    longer dog: 1
    shorter tail: 1
    keep ears
    missing blue
    """.bytes
  expect run_on_bytes(notes).exit_code == 0

  index = Int(position) % notes.size
  if new_byte is some(byte) { notes[index] = byte } else { notes.truncate(index) }
  result = run_on_bytes(notes)
  if notes.utf8() is none {
    expect result is CommandResult { exit_code: 2, stdout: "", .. }
  } else if notes.is_empty() {
    expect result is CommandResult { exit_code: 1, stdout: "", .. }
    expect result.stderr.starts_with("Mistake: rex has no instructions")
  } else if result.exit_code == 0 {
    expect result.stdout.starts_with("CLIP CARD\n") and result.stderr == ""
  } else {
    expect result is CommandResult { exit_code: 1, stdout: "", .. }
    expect result.stderr.contains("  rex:") and result.stderr.ends_with("No card was printed.\n")
  }
}

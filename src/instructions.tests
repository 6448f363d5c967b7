const salon = """
  guard #4: 13 mm
  guard #7: 3 mm
  region dog
  region legs, tail in dog
  """

fn read_notes(notes: Str) -> Instructions {
  read([File { name: "salon", text: salon }, File { name: "notes", text: notes }])
}

// Each problem's line, message and earlier line.
fn problems_in(notes: Str) -> List<(Int?, Text, Int?)> {
  _ = read_notes(notes) catch Unusable(unusable) {
    return unusable.problems.map(
      problem => (problem.source?.line_number, problem.message, problem.earlier?.line_number)
    )
  }

  []
}

fn guard_names(dog: Dog) -> List<Text> {
  dog.choices().map(choice => if choice?.cut is some(:clip(guard)) { guard.name } else { "-" })
}

test "a file is a layer, and a layer line starts another" {
  expect read_notes("layer Bella // nothing yet").layer_names == ["salon", "Bella"]
  expect read_notes("layer Bella\nleave tail").layer_names == ["salon", "Bella"]

  layered = read_notes("clip dog: #4\nlayer Summer\nclip dog: #7\nleave tail")
  expect layered.layer_names == ["salon", "notes", "Summer"]
  expect guard_names(layered.dog) == ["#7", "#7", "-"]
}

test "a file with no instructions is a mistake, but one with only mistakes isn't called empty" {
  expect problems_in("// nothing yet")
    == [(none, `notes has no instructions (if that's meant, give it a "layer NAME" line)`, none)]
  expect problems_in(each("protcet tail: 2 cm", "leave fins", "// \u{7}")) is [(some(1), _, none)]
}

test "a file with no layer line overrides the file before it" {
  breed = File { name: "breed", text: "{salon}\nclip dog: #7" }
  layered = read([breed, File { name: "rex", text: each("", "// Rex\n\n") + "clip dog: #4" }])
  expect layered.layer_names == ["breed", "rex"]
  expect guard_names(layered.dog) == ["#4", "#4", "#4"]
}

test "names match whatever their case, and however an accent was typed" {
  notes = "guard Blue: 6 mm\nregion Crête in DOG\nclip cre\u{302}te, Legs: blue"
  expect guard_names(read_notes(notes).dog) == ["-", "Blue", "-", "Blue"]
}

test "names that read differently stay apart, and keep their spelling" {
  // The last is Persian for "ears", which needs its non-joiner.
  names: List<Text> = [
    "côte",
    "côté",
    "ear tip",
    "ear tips",
    "ear_tip",
    "toe 1",
    "toe 2",
    "گوش\u{200c}ها",
  ]
  dog = read_notes("region {names.join(", ")} in dog").dog
  expect dog.regions[3..].map(region => region.name) == names
}

test "a file saved on Windows reads the same" {
  expect guard_names(read_notes("\u{feff}clip legs: #4\r\nclip tail: #7\r\n").dog)
    == ["-", "#4", "#7"]
}

test "a declaration may be repeated, but not changed" {
  expect read_notes("{salon}\nguard #4: 1.3 cm").dog.regions.size == 3
  expect problems_in("guard #7: {each("4", "3.000001", "2.999999", "2")} mm")
    == [(1, `guard "#7" is already 3 mm long`, 2)]
  expect problems_in(each("region tail in legs", "region tail"))
    == [(1, `region "tail" is already somewhere else`, 4)]
  expect problems_in("region dog in tail") == [(1, `region "dog" is already somewhere else`, 3)]
}

test "a region can't be left outside the dog" {
  expect problems_in("region scar") == [
    (
      1,
      `only the first region stands alone, so say where this is, as in "region scar in dog"`,
      none,
    ),
  ]
}

test "every line that can't be used is reported" {
  notes = """
    protect legs, tial: 20 mm
    clip legs: #5
    clip legs: #4
    leave legs
    region paws in paws
    protect legs
    """
  expect problems_in(notes) == [
    (1, `no earlier line declares a region "tial"`, none),
    (2, `no earlier line declares a guard "#5"`, none),
    (4, `this layer already has a different cut for "legs"`, 3),
    (5, `no earlier line declares a region "paws"`, none),
    (6, `expected "protect REGION, REGION: LENGTH"`, none),
  ]
}

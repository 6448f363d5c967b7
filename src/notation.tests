test "each kind of line" {
  expect parse("layer Bella: winter, short") == :layer("Bella: winter, short")
  expect parse("guard 1/2 in comb: 1/2 in") == :guard("1/2 in comb", length.parse("1/2 in"))
  expect parse("region dog") == :region(["dog"], none)
  expect parse("region front paws, knees in front legs")
    == :region(["front paws", "knees"], "front legs")
  expect parse("clip neck, back: #4") == :clip(["neck", "back"], "#4")
  expect parse("leave tail") == :leave(["tail"])
  expect parse("protect ears: 25 mm") == :protect(["ears"], length.parse("25 mm"))
  expect parse("reset legs, tail") == :change(["legs", "tail"], :reset)
  expect parse("longer legs, tail: 1")
    == :change(["legs", "tail"], :move(Move { direction: :longer, steps: 1 }))
  expect parse("shorter dog: 99")
    == :change(["dog"], :move(Move { direction: :shorter, steps: 99 }))
  expect parse("keep head") == :change(["head"], :keep)
  expect parse("missing 1/2 in comb, blue") == :missing("1/2 in comb, blue")
}

test "spacing, comments and a keyword's case don't matter" {
  expect parse("\tClip  front\u{a0}paws ,tail :#4// short") == :clip(["front paws", "tail"], "#4")
  expect parse(each("", " \t", "// clip tail: #4")) is none
}

test "a line in the wrong form is shown the right one" {
  expect parse(
    each("clip", "clip tail", "clip tail:", "clip : #4", "clip a,,b: #4", "clip a: b: c")
  ) fails Mistake { message: "expected \"clip REGION, REGION: GUARD\"" }
  expect parse(
    each("region in dog", "region paw in", "region a in b in c", "region a in b, c", "region a: b")
  ) fails Mistake { message: "expected \"region NAME, NAME in REGION\"" }
  expect parse("leave tail: 5 mm") fails Mistake { message: "expected \"leave REGION, REGION\"" }
  expect parse("reset tail: 1") fails Mistake { message: "expected \"reset REGION, REGION\"" }
  expect parse("keep") fails Mistake { message: "expected \"keep REGION, REGION\"" }
  expect parse(each("missing", "missing // #4", "missing #4: 6 mm", "missing :")) fails Mistake {
    message: "expected \"missing GUARD\"",
  }
}

test "steps are a whole number from 1 to 99" {
  keyword = each("longer", "shorter")
  expect parse("{keyword} dog: 07") == parse("{keyword} dog:7")

  steps = each("", "0", "100", "-1", "+1", "1.0", "1 2", "1: 2", "one", "#4", "9".repeat(30))
  expect parse(each("{keyword} dog: {steps}", "{keyword} dog 1", "{keyword} : 1")) fails Mistake {
    message: "expected \"{keyword} REGION, REGION: STEPS\"",
  }
}

test "a misspelled keyword or length is a mistake" {
  expect parse(each("protcet ears: 25 mm", "# ears")) fails Mistake {
    message: "a line starts with one of: layer, guard, region, clip, leave, protect, reset, longer, shorter, keep, missing",
  }

  expect parse("protect ears: 25") fails Mistake { message: LengthError.malformed.message }
}

test "a comment can't swallow a line that ends in an unusual way" {
  expect parse("// ears\rprotect ears: 25 mm") fails Mistake {
    message: "this line has a control character, U+000D",
  }

  expect parse("// ears\u{2028}protect ears: 25 mm") fails Mistake { .. }
}

// Some of these look like a keyword, a unit or the word "in".
table Word | text: Str {
  paw      | "paw"
  inner    | "inner"
  chin     | "Chin"
  clip     | "clip"
  number   | "#4"
  half     | "1/2"
  unit     | "mm"
  crest    | "crête"
}

type Name = List<Word> where 1 <= it.size <= 3
type Names = List<Name> where 1 <= it.size <= 8

fn spelled(name: Name, gap: Str = " ") -> Text { name.map(word => word.text).join(gap) }

test "every name on a line reads back" (names: Names, other: Name) {
  gap = each(" ", " \t\u{a0}")
  comment = each("", "// leave a, b: 1 in")
  written = names.map(name => spelled(name, gap)).join(each(",", " , "))
  wanted = names.map(name => spelled(name))
  last = spelled(other, gap) + comment
  expect parse("protect{gap}{written}:1 1/4{gap}in{comment}")
    == :protect(wanted, length.parse("1 1/4 in"))
  expect parse("clip{gap}{written}{gap}:{last}") == :clip(wanted, spelled(other))
  expect parse("leave{gap}{written}{comment}") == :leave(wanted)
  expect parse("region{gap}{written}{gap}IN{gap}{last}") == :region(wanted, spelled(other))
}

test "a guard's or a protection's length can't be left out, or have more after it" {
  start = each("guard blue", "protect ears")
  expect parse(
    start + each("", ":", " 5 mm", ": 5 mm: 9 mm", ": 5 mm, 9 mm", ": 5 mm tail")
  ) fails Mistake { .. }
}

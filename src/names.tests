// Most of these tests run the real main on names that are the same, or nearly so.
import server/scenarios { CommandResult }
import ./bella
import ./runs { card, refusal, run_on }
import ./samples { breed }

test "a name that was pasted with a zero-width space still protects its region" with scenarios {
  notes = "region ears\u{200b} in dog\nprotect ears\u{200b}: 2 cm\nleave dog\nclip ears: #7\n"
  expected = """
    Conflict: "ears" must keep at least 2 cm, but guard #7 leaves 3 mm
      rex:4: clip ears: #7
      rex:2: protect ears\u{200b}: 2 cm
      Give "ears" a guard of 2 cm or more, or write "leave ears", in place of its cut in that layer.
    """
  expect run_on([breed, ("rex", notes)]) == refusal(expected)
}

test "a name whose apostrophe an editor has curled still protects its region" with scenarios {
  typed = "region Rex's scar in dog\nleave dog\nclip Rex's scar: #7\n"
  notes = typed + "region Rex\u{2019}s scar in dog\nprotect Rex\u{2019}s scar: 2 cm\n"
  result = run_on([breed, ("rex", notes)])
  expect result is CommandResult { exit_code: 1, stdout: "", .. }
  expect result.stderr.starts_with(`Conflict: "Rex's scar" must keep at least 2 cm`)
}

test "pasted quotes, ligatures and dashes still protect their regions" with scenarios {
  rex = """
    region "hot spot", oeil, stitch-line, 'lump' in body
    clip "hot spot", oeil, stitch-line, 'lump': #10
    """
  vet = """
    region „hot spot“, Œil, stitch⸺line, ‚lump‘ in body
    protect „hot spot“: 12 mm
    protect Œil: 3 mm
    protect stitch⸺line: 4 mm
    protect ‚lump‘: 5 mm
    """
  expected = """
    Conflict: ""hot spot"" must keep at least 12 mm, but guard #10 leaves 1.5 mm
      rex.txt:2: clip "hot spot", oeil, stitch-line, 'lump': #10
      vet.txt:2: protect „hot spot“: 12 mm
      Give ""hot spot"" a guard of 12 mm or more, or write "leave "hot spot"".

    Conflict: "oeil" must keep at least 3 mm, but guard #10 leaves 1.5 mm
      rex.txt:2: clip "hot spot", oeil, stitch-line, 'lump': #10
      vet.txt:3: protect Œil: 3 mm
      Give "oeil" a guard of 3 mm or more, or write "leave oeil".

    Conflict: "stitch-line" must keep at least 4 mm, but guard #10 leaves 1.5 mm
      rex.txt:2: clip "hot spot", oeil, stitch-line, 'lump': #10
      vet.txt:4: protect stitch⸺line: 4 mm
      Give "stitch-line" a guard of 4 mm or more, or write "leave stitch-line".

    Conflict: "'lump'" must keep at least 5 mm, but guard #10 leaves 1.5 mm
      rex.txt:2: clip "hot spot", oeil, stitch-line, 'lump': #10
      vet.txt:5: protect ‚lump‘: 5 mm
      Give "'lump'" a guard of 5 mm or more, or write "leave 'lump'".
    """
  expect run_on(bella.files + [("rex.txt", rex), ("vet.txt", vet)]) == refusal(expected)
}

test "a spot isn't shaved because its protection has a ligature" with scenarios {
  today = "region oeil in body\nclip oeil: #10\nregion œil in body\nprotect œil: 6 mm\n"
  expected = """
    Conflict: "oeil" must keep at least 6 mm, but guard #10 leaves 1.5 mm
      today.txt:2: clip oeil: #10
      today.txt:4: protect œil: 6 mm
      Give "oeil" a guard of 6 mm or more, or write "leave oeil", in place of its cut in that layer.
    """
  expect run_on(bella.files + [("today.txt", today)]) == refusal(expected)
}

test "a guard that's pasted with a fraction is the one that's missing" with scenarios {
  today = "guard #1/2: 7/8 in\nclip ears: #1/2\nguard #½: 7/8 in\nmissing #½\nmissing #E\n"
  expected = """
    Conflict: "ears" must keep at least 20 mm, but guard #1 leaves 1/2 in
      today.txt:2: clip ears: #1/2
      today.txt:4: missing #½
      poodle.txt:6: protect ears: 20 mm
      Give "ears" a guard of 20 mm or more, or write "leave ears", in place of its cut in that layer.

    Choose guards that aren't missing, and declare a new one only if none of those is long enough.
    """
  expect run_on(bella.files + [("today.txt", today)]) == refusal(expected)
}

test "a new name can't differ from an old one by only a space" with scenarios {
  today = """
    region hot spot in body
    region hotspot in legs
    guard # 5: 6 mm
    missing #5
    clip lefthip: #1
    """
  expected = """
    Mistake: "hotspot" is too like "hot spot"
      today.txt:1: region hot spot in body
      today.txt:2: region hotspot in legs

    Mistake: "# 5" is too like "#5"
      salon.txt:4: guard #5: 6 mm
      today.txt:3: guard # 5: 6 mm

    Mistake: no earlier line declares a region "lefthip"
      today.txt:5: clip lefthip: #1
    """
  expect run_on(bella.files + [("today.txt", today)]) == refusal(expected)
}

test "a name that's too like another is refused on the same line, and with no parent"
    with scenarios {
  today = "region hot spot, HOT-SPOT in body\nregion left—hip\nleave hot-spot\n"
  expected = """
    Mistake: "HOT-SPOT" is too like "hot spot"
      today.txt:1: region hot spot, HOT-SPOT in body
      today.txt:1: region hot spot, HOT-SPOT in body

    Mistake: "left—hip" is too like "left hip"
      salon.txt:10: region belly, left hip in body
      today.txt:2: region left—hip

    Mistake: no earlier line declares a region "hot-spot"
      today.txt:3: leave hot-spot
    """
  expect run_on(bella.files + [("today.txt", today)]) == refusal(expected)
}

test "other near names stay separate, and a guard may be named like a region" with scenarios {
  rex = """
    guard #1.5: 7/16 in
    guard #15: 1.2 mm
    guard 1: 1/2 in
    guard 1": 1 in
    guard top-knot: 2 in
    region dog
    region ears, ear, topknot in dog
    region EARS in dog
    clip dog: #1.5
    clip ear: #15
    clip ears: 1"
    clip topknot: top-knot
    """
  expected = """
    CLIP CARD
    Layers: rex.txt

    Guard top-knot (2 in)
      [ ] 1. Clip topknot

    Guard 1" (1 in)
      [ ] 2. Clip ears

    Guard #1.5 (7/16 in)
      [ ] 3. Clip dog
               steer around ears
               steer around topknot

    Guard #15 (1.2 mm)
      [ ] 4. Clip ear

    Region     Ends at  Pass  Minimum  Chosen at
    dog        7/16 in  3     -        rex.txt:9
      ears     1 in     2     -        rex.txt:11
      ear      1.2 mm   4     -        rex.txt:10
      topknot  2 in     1     -        rex.txt:12

    """
  expect run_on([("rex.txt", rex)]) == card(expected)
}

// Characters that can't be seen, and that come along with text from a web page or a document.
table Unseen         | char: Char {
  soft_hyphen        | '\u{ad}'
  zero_width_space   | '\u{200b}'
  non_joiner         | '\u{200c}'
  joiner             | '\u{200d}'
  word_joiner        | '\u{2060}'
  variation_selector | '\u{fe0f}'
  byte_order_mark    | '\u{feff}'
  tag                | '\u{e0041}'
}

// Each character that Unicode calls a dash.
fn dashes() -> List<Char> {
  ranges = unicode.property_ranges("Dash") else panic("Unicode has dashes")
  var chars = List<Char>()
  for range in ranges.chunks(2) {
    for code in range[0]..=range[1] { chars.push(Char.of(u32(code)) else panic("a character")) }
  }

  chars
}

const single_quotes = "‘’‚‛‹›ʼ"
const double_quotes = "“”„\u{201f}«»"

// Replaces each `typed` with one of `pasted`, going on to the next each time.
fn paste(name: Str, typed: Char, pasted: [Char], first: u8) -> Text {
  var changed = "", at = Int(first)
  for char in name.chars {
    changed.push_char(if char == typed { pasted[at % pasted.size] } else { char })
    if char == typed { at += 1 }
  }

  changed
}

// A change to how a name is stored, after which it still reads the same.
type Disguise =
  | hidden(Unseen, position: u8)
  | hidden_between_spaces(Unseen)
  | ligature
  | full_width
  | split_accent
  | capitals
  | quotes(first: u8)
  | dashes(first: u8)
  | fraction

fn Disguise.applied_to(self, name: Str) -> Text {
  match self {
    :hidden(unseen, position) => {
      var chars = name.char_list(), changed = ""
      chars.insert(Int(position) % (chars.size + 1), unseen.char)
      for char in chars { changed.push_char(char) }
      changed
    }
    :hidden_between_spaces(unseen) => {
      (first, rest) = name.cut(' ')
      "{first} {unseen.char} {rest else ""}"
    }
    :ligature => name.replace("fl", "\u{fb02}").replace("oe", "œ").replace("ae", "æ")
    :full_width => name.replace("#1", "\u{ff03}\u{ff11}").replace("a", "\u{ff41}")
    :split_accent => name.replace("é", "e\u{301}")
    :capitals => unicode.upper(name)
    :quotes(first) => {
      singles = paste(name, '\'', single_quotes.char_list(), first)
      paste(singles, '"', double_quotes.char_list(), first)
    }
    :dashes(first) => paste(name, '-', dashes(), first)
    :fraction => name.replace("1/2", "½").replace("3/8", "⅜")
  }
}

const flank = `flanc "mi-rasé" d'Ugo à 1/2 oeil-de-caecum`
const odd_guard = `'3/8' #1-oe`

// The last layer declares each name again, so a name that isn't recognized would make a twin.
fn notes_naming(region: Str, guard: Str) -> Text {
  """
    region {flank} in dog
    clip {flank}: #7
    guard {odd_guard}: 25 mm
    layer Rex
    guard {guard}: 25 mm
    region {region} in dog
    region scar in {region}
    protect {region}: 2 cm
    clip {region}: {guard}
    """
}

test "names that read the same give the same card" (disguises: List<Disguise>) with scenarios {
  var region: Text = flank, guard: Text = each("#1", odd_guard)
  plain = notes_naming(region, guard)
  for disguise in disguises {
    region = disguise.applied_to(region)
    guard = disguise.applied_to(guard)
  }

  expected = run_on([breed, ("rex", plain)])
  expect expected.stdout.contains("steer around {flank} (PROTECTED, at least 2 cm)")
  expect run_on([breed, ("rex", notes_naming(region, guard))]) == expected
}

test "each quote, dash, ligature and fraction is the same as what it's typed as" {
  pairs = dashes().map(char => ("{char}", copy "-"))
    + single_quotes.char_list().map(char => ("{char}", copy "'"))
    + double_quotes.char_list().map(char => ("{char}", copy "\""))
    + [("œ", "oe"), ("Œ", "oe"), ("æ", "AE"), ("Æ", "ae"), ("ǽ", "aé"), ("Ǣ", "aē")]
    + [("¼", "1/4"), ("⅔", "2/3"), ("⅒", "1/10"), ("¹\u{2044}₁₆", "1/16")]
  for (pasted, typed) in pairs { expect name_key("a{pasted}b") == name_key("a{typed}b") }
}

test "an ASCII character has no typesetting to undo" {
  for code in 0..128 {
    name = "a{Char(u8(code))}b"
    expect as_typed(name) == name
  }
}

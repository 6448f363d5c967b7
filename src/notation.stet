// Reads one line of instructions. It knows the notation, but not which names have been declared.
import unicode
import ./changes { Action }
import ./length { Length, LengthError }
import ./moves { Direction, Move, Steps }

pub type Statement =
  | layer(name: Text)
  | guard(name: Text, length: Length)
  | region(names: List<Text>, parent: Text?)
  | clip(regions: List<Text>, guard: Text)
  | leave(regions: List<Text>)
  | protect(regions: List<Text>, minimum: Length)
  | change(regions: List<Text>, action: Action)
  | missing(guard: Text)

// What's wrong with a line, in words for the groomer.
pub data Mistake { message: Text }

table Keyword | form: Str {
  layer       | "layer NAME"
  guard       | "guard NAME: LENGTH"
  region      | "region NAME, NAME in REGION"
  clip        | "clip REGION, REGION: GUARD"
  leave       | "leave REGION, REGION"
  protect     | "protect REGION, REGION: LENGTH"
  reset       | "reset REGION, REGION"
  longer      | "longer REGION, REGION: STEPS"
  shorter     | "shorter REGION, REGION: STEPS"
  keep        | "keep REGION, REGION"
  missing     | "missing GUARD"
}

// Returns none for a line that's blank or only a comment.
pub fn parse(line: Str) -> Statement? {
  // Comments are tested too. An editor may show a stray carriage return as a line break, and the
  // instruction after it would be lost in the comment.
  for char in line.chars {
    if char != '\t' and char.is_unsafe_to_print() {
      fail Mistake {
        message: "this line has a control character, U+{Int(char).hex(4).upper_ascii()}",
      }
    }
  }

  // Comments don't start with #, since guards have names such as #4.
  (content, _) = without_marks(line).cut_text("//")
  words = unicode.words(content)
  first = try words.first()
  keyword = Keyword.from_name(first.lower_ascii()) else fail Mistake {
    message: "a line starts with one of: {Keyword.all.map(each => each.name).join(", ")}",
  }

  statement = parse_rest(keyword, words[1..]) catch LengthError(problem) {
    fail Mistake { message: problem.message }
  }

  statement else fail Mistake { message: "expected \"{keyword.form}\"" }
}

// A line with any word outside its comment is either a statement or a mistake.
pub proof fn only_blank_lines_are_skipped(line: Str) {
  claim if parse(line) returns parsed {
    (parsed is none) == unicode.words(without_marks(line).cut_text("//").0).is_empty()
  }
}

const byte_order_mark = "\u{feff}"

// Joining files leaves their byte-order marks at the start of a line, several if some were empty.
pub fn without_marks(line: Str) -> Str {
  // Nothing else is dropped.
  claim line.ends_with(result) and are_marks(line.bytes[..line.size - result.size])
  claim not result.starts_with(byte_order_mark)

  var rest: Str = line
  while rest.strip_prefix(byte_order_mark) is some(after) { rest = after }

  rest
}

spec fn are_marks(bytes: [u8]) -> Bool {
  bytes.is_empty()
    or (bytes.ends_with(byte_order_mark) and are_marks(bytes[..bytes.size - byte_order_mark.size]))
}

// Returns none if the words don't have the keyword's form.
fn parse_rest(keyword: Keyword, words: [Str]) -> Statement? {
  if words.is_empty() { return none }
  rest = words.join(" ")
  match keyword {
    :layer => :layer(rest)
    :guard => {
      (name, size) = try split_at_colon(rest)
      :guard(name, length.parse(size))
    }
    :region => parse_regions(words)
    :clip => {
      (regions, guard) = try split_at_colon(rest)
      :clip(try parse_names(regions), guard)
    }
    :leave => :leave(try parse_names(rest))
    :protect => {
      (regions, minimum) = try split_at_colon(rest)
      :protect(try parse_names(regions), length.parse(minimum))
    }
    :reset => :change(try parse_names(rest), :reset)
    :longer => parse_move(rest, :longer)
    :shorter => parse_move(rest, :shorter)
    :keep => :change(try parse_names(rest), :keep)
    :missing => if rest.has(':') { none } else { :missing(rest) }
  }
}

fn parse_regions(words: [Str]) -> Statement? {
  at = words.find_where(word => is_in(word))
    else return :region(try parse_names(words.join(" ")), none)
  parents = try parse_names(words[at + 1..].join(" "))
  [parent] = parents else return none
  :region(try parse_names(words[..at].join(" ")), parent)
}

fn parse_move(text: Str, direction: Direction) -> Statement? {
  (regions, digits) = try split_at_colon(text)
  steps = try Steps.of(try digits.parse_digits(10))
  :change(try parse_names(regions), :move(Move { direction, steps }))
}

fn split_at_colon(text: Str) -> (Str, Str)? {
  (before, some(after)) = text.cut(':') else return none
  if before.is_blank() or after.is_blank() or after.has(':') { return none }
  (before.trim(), after.trim())
}

// Reads the names of regions, with commas between them.
fn parse_names(text: Str) -> List<Text>? {
  var names = List<Text>()
  for name in text.split(',') {
    if name.is_blank() or name.has(':') or name.words().any(word => is_in(word)) { return none }
    names.push(name.trim())
  }

  names
}

fn is_in(word: Str) -> Bool { word.equals_no_case_ascii("in") }

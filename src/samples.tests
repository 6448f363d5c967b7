// A small dog, for the tests of several modules.
import ./dog { Choice, Cut, Dog, Guard, Protection, Source }
import ./length

// The paw is in the leg, and the leg and the tail are in the body.
pub const body: Size = 0
pub const leg: Size = 1
pub const paw: Size = 2
pub const tail: Size = 3

pub fn line(line_number: Int) -> Source { Source { file: "notes", line_number, text: "" } }

pub fn sample_dog() -> Dog {
  var dog = Dog.new()
  dog.add_region("body", none)
  dog.add_region("leg", body)
  dog.add_region("paw", leg)
  dog.add_region("tail", body)
  dog
}

pub fn comb(millimeters: Int, name: Str = "comb") -> Cut {
  :clip(Guard { name: "{name} {millimeters}", length: length.parse("{millimeters} mm") })
}

pub fn chosen(cut: Cut, layer: Int = 0, line_number: Int = 9) -> Choice {
  Choice { cut, layer, sources: [line(line_number)] }
}

pub fn at_least(millimeters: Int, line_number: Int = 8) -> Protection {
  Protection { minimum: length.parse("{millimeters} mm"), source: line(line_number) }
}

// The name and the text of a breed's file, for the tests that run main.
pub const breed: (Text, Text) = (
  "breed",
  """
    guard #1: 25 mm
    guard #7: 3 mm
    region dog
    region ears, tail in dog
    region ear tips in ears
    clip dog: #7
    """,
)

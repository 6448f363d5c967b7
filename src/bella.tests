// The first three files of README.md's examples, for the tests that run main.
import ./runs { TextFile }

pub const salon: TextFile = (
  "salon.txt",
  """
    // The salon's guards, and its names for the parts of a dog.
    guard #1: 1/2 in
    guard #E: 1 in
    guard #5: 6 mm
    guard #10: 1.5 mm

    region dog
    region head, body, legs, tail in dog
    region face, ears in head
    region belly, left hip in body
    region paws in legs
    """,
)

pub const poodle: TextFile = (
  "poodle.txt",
  """
    layer Poodle lamb cut
    clip dog: #1
    clip head, legs: #E
    clip face, paws, belly: #10
    leave tail
    protect ears: 20 mm
    """,
)

pub const notes: TextFile = (
  "bella.txt",
  """
    layer Bella
    clip body: #5    // she mats easily
    region scar in left hip
    protect scar: 12 mm
    clip scar: #1
    """,
)

pub const files: List<TextFile> = [salon, poodle, notes]

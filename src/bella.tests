// Runs the real main on the first three files of README.md's examples, and then on others.
import server/scenarios { CommandResult, run_command }
import ./main

const salon = """
  // The salon's guards, and its names for the parts of a dog.
  guard #1: 1/2 in
  guard #E: 1 in
  guard #5: 6 mm
  guard #10: 1.5 mm

  region dog
  region head, body, legs, tail in dog
  region face, ears in head
  region belly, left hip in body
  region paws in legs
  """

const poodle = """
  layer Poodle lamb cut
  clip dog: #1
  clip head, legs: #E
  clip face, paws, belly: #10
  leave tail
  protect ears: 20 mm
  """

pub const bella = """
  layer Bella
  clip body: #5    // she mats easily
  region scar in left hip
  protect scar: 12 mm
  clip scar: #1
  """

// Each of `later` is a file's name and its text.
pub fn with_files(later: [(Text, Text)], scene: fn()) {
  files = [("salon.txt", salon.bytes), ("poodle.txt", poodle.bytes), ("bella.txt", bella.bytes)]
  scenarios.run(main.main, autostart: false, files: files, () => {
    for (name, text) in later { scenarios.write_file("./{name}", text) }
    scene()
  })
}

pub fn check(later: [(Text, Text)], expected: CommandResult) {
  with_files(later, () => {
    names = later.map(file => file.0).join(" ")
    expect run_command("salon.txt poodle.txt bella.txt {names}") == expected
  })
}

pub fn refusal(message: Str) -> CommandResult {
  CommandResult { exit_code: 1, stderr: "{message}\n\nNo card was printed.\n" }
}

// Helpers for the tests that run the real main. Each run has a simulated machine of its own.
import server/scenarios { CommandResult, run_command }
import ./main

// A file's name and its text.
pub type TextFile = (Text, Text)

// Runs a command line, on a machine that has these files.
pub fn run_with(files: [TextFile], command: Str) -> CommandResult {
  run_with_bytes(files.map(file => (file.0[..], file.1.bytes)), command)
}

// The same, for files that needn't be text.
pub fn run_with_bytes(files: [(Str, [u8])], command: Str) -> CommandResult {
  var result: CommandResult? = none
  scenarios.run(main.main, autostart: false, files: files, () => { result = run_command(command) })
  result else panic("the command was run")
}

// Names each of these files on the command line, in order.
pub fn run_on(files: [TextFile]) -> CommandResult {
  run_with(files, files.map(file => file.0).join(" "))
}

// Runs the program on a style's files, and then on one visit's notes, in rex.txt.
pub fn visit(style: [TextFile], notes: Str) -> CommandResult {
  run_on(style + [("rex.txt", notes)])
}

pub fn card(text: Str) -> CommandResult { CommandResult { stdout: text } }

pub fn refusal(message: Str) -> CommandResult {
  CommandResult { exit_code: 1, stderr: "{message}\n\nNo card was printed.\n" }
}

// The conflicts end with this if any guard is missing.
pub const caution =
  "Choose guards that aren't missing, and declare a new one only if none of those is long enough."

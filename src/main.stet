// clipcard FILE...
//
// Reads layers of grooming instructions, and prints the card for the grooming table.
import cli
import io
import ./card
import ./instructions { File, NoRegions, Unusable }
import ./messages
import ./passes { Refused }

const exit_no_card: u8 = 1
const exit_unreadable: u8 = 2
const exit_output_lost: u8 = 3

// Prints a dog's clipping passes in order, grouped by guard.
//
// Each FILE is a layer of instructions. Name the general ones first, and the dog's own notes last.
// A file has lines like these:
//
//   guard #4: 13 mm            a guard, and its length in mm, cm or in
//   region dog                 the first region, which contains the rest
//   region legs, tail in dog   regions inside another
//   clip dog, legs: #4         choose a guard
//   leave tail                 don't clip it
//   protect tail: 1 1/2 in     never cut it shorter than this
//   layer Summer cut           start a new layer, with a name
data Options { files: Files }

type Files = List<cli.File> where it.size > 0

Options is cli.Cli { files as "FILE" }

fn read_files(files: [cli.File]) -> List<File> {
  files.map(file => File { name: file.text(), text: io.read_text(file.path()) })
}

fn refuse(explanation: Str) -> u8 {
  io.print_error(explanation)
  exit_no_card
}

fn print_card(files: [File]) -> u8 {
  // A card is only printed for instructions that were understood and have no conflict.
  claim before io.write_stdout(_) { instructions.read returned _ and passes.plan returned _ }

  read = instructions.read(files) catch failure {
    return refuse(match failure {
      Unusable(unusable) => messages.for_problems(unusable.problems)
      NoRegions(_) => messages.for_no_regions()
    })
  }

  plan = passes.plan(read.dog) catch Refused(refused) {
    return refuse(messages.for_conflicts(read.dog, refused.conflicts))
  }

  io.write_stdout(card.render(read, plan)) catch e {
    return io.report(exit_output_lost, "clipcard: the card is incomplete, so don't use it: {e}")
  }

  0
}

fn main() -> u8 {
  options = cli.read<Options>("clipcard") catch e { return cli.report(e) }
  files = read_files(options.files) catch e { return io.report(exit_unreadable, "clipcard: {e}") }
  print_card(files)
}

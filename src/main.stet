// clipcard FILE...
//
// Reads layers of grooming instructions, and prints the card for the grooming table.
import cli
import io
import system
import ./advice
import ./card
import ./dog { Region, is_within }
import ./instructions
import ./length { Length }
import ./messages
import ./names { key_of }
import ./notation
import ./passes { Pass, Refused, reaches }
import ./problems { Unusable }
import ./reader { File }

const exit_no_card: u8 = 1
const exit_wrong_files: u8 = 2
const exit_output_lost: u8 = 3

// Prints a dog's clipping passes in order, grouped by guard.
//
// Each FILE is a layer of instructions. Name the general ones first, and the dog's own notes last.
// A file has lines like these:
//
//   guard #4: 13 mm            a guard, and its length in mm, cm or in
//   region dog                 the first region, which contains the rest
//   region legs, tail in dog   regions inside another
//   clip dog, legs: #4         choose a guard
//   leave tail                 don't clip it
//   protect tail: 1 1/2 in     never cut it shorter than this
//   missing #4                 use the nearest guard in its place
//   layer Summer cut           start a new layer, with a name
//
// These lines change the cuts from earlier layers, in regions and all their parts:
//
//   reset legs, tail           withdraw them, so that those regions inherit
//   longer dog, head: 1        move each guard that many steps longer
//   shorter legs: 2            move each guard that many steps shorter
//   keep head                  keep them as they were
data Options { files: Files }

type Files = List<cli.File> where it.size > 0

Options is cli.Cli { files as "FILE" }

// The only card that's printed is the one for the plan of the files on the command line.
claim before io.write_stdout(text) {
  io.write_stdout never called and any cli.read<Options>(_, _, _, _, _) returned options {
    any read_files(named) returned files { named == options.files and is_card_for(files, text) }
  }
}

// Nothing else is printed there, except for --help.
claim never uses Stdout except [io.write_stdout, cli.read, cli.report]

// No file is read unless all the names differ.
claim before read_files(named) { are_named_once(named) }

spec fn is_card_for(files: [File], text: [u8]) -> Bool {
  any instructions.read(given) returned read {
    given == files and any passes.plan(dog) returned plan {
      dog == read.dog and any card.render(shown, listed) returned rendered {
        shown == read and listed == plan and text == rendered.bytes
      }
    }
  }
}

spec fn are_named_once(files: [cli.File]) -> Bool {
  every later in 0..files.size {
    every earlier in 0..later { files[earlier].text() != files[later].text() }
  }
}

fn first_repeat(files: [cli.File]) -> Text? {
  claim (result is none) == are_named_once(files)

  var names = Set<Text>()
  for file in files {
    if not names.add(file.text()) { return file.text() }
  }

  none
}

fn read_files(files: [cli.File]) -> List<File> {
  // Every file is read, and they keep their order.
  claim if succeeds {
    result.size == files.size and every at, file in result {
      file.name == files[at].text() and any io.read_text(path, _) returned text {
        path == files[at].path() and text == file.text
      }
    }
  }

  // It fails only if a read does.
  claim if fails { io.read_text failed _ }

  files.map(file => File { name: file.text(), text: io.read_text(file.path()) })
}

fn refuse(explanation: Str) -> u8 {
  io.print_error(explanation)
  exit_no_card
}

// Whether there's a region of this name, and no pass cuts it or any part of it below the minimum.
spec fn spares(regions: [Region], plan: [Pass], name: Text, minimum: Length) -> Bool {
  any outer, region in regions {
    key_of(region.name) == key_of(name) and every pass in plan {
      every at in 0..regions.size {
        if is_within(regions, at, outer) and reaches(regions, pass, at) {
          pass.guard.length.nanometers >= minimum.nanometers
        }
      }
    }
  }
}

fn print_card(files: [File]) -> u8 {
  // The passes that go on a card obey every `protect` line of every file.
  claim before card.render(shown, listed) {
    every file in files {
      every line in file.text.lines() {
        if notation.parse(line) returns some(:protect(names, minimum)) {
          every name in names { spares(shown.dog.regions, listed, name, minimum) }
        }
      }
    }
  }

  // None of them has a guard that a `missing` line names, in any file.
  claim before card.render(_, listed) {
    every file in files {
      every line in file.text.lines() {
        if notation.parse(line) returns some(:missing(name)) {
          every pass in listed { key_of(pass.guard.name) != key_of(name) }
        }
      }
    }
  }

  // There's no card if a file has no instructions, since it may have been emptied by accident.
  claim before io.write_stdout(_) {
    every file in files {
      any line in file.text.lines() { notation.parse(line) returns some(_) }
    }
  }

  // A card is only printed for instructions that were understood and have no conflict.
  claim before io.write_stdout(_) { instructions.read returned _ and passes.plan returned _ }

  // Such instructions always get one, and the exit code is 0 only if it was written.
  claim io.write_stdout called or instructions.read failed _ or passes.plan failed _
  claim (result == 0) == (io.write_stdout returned _)

  read = instructions.read(files) catch Unusable(unusable) {
    return refuse(messages.for_problems(unusable.problems))
  }

  plan = passes.plan(read.dog) catch Refused(refused) {
    given = advice.give(read.dog, read.layer_names.size, refused.conflicts)
    return refuse(messages.for_conflicts(read, given))
  }

  io.write_stdout(card.render(read, plan)) catch e {
    return io.report(exit_output_lost, "clipcard: the card is incomplete, so don't use it: {e}")
  }

  0
}

fn main() -> u8 {
  // Whether there's a card, and the exit code, are decided by the files on the command line.
  claim cli.read failed _
    or read_files failed _
    or any cli.read<Options>(_, _, _, _, _) returned options {
      if are_named_once(options.files) {
        any read_files(named) returned files {
          named == options.files
            and any print_card(given) returned code { given == files and code == result }
        }
      } else {
        result == 2
      }
    }

  options = cli.read<Options>("clipcard") catch e { return cli.report(e) }

  // A wildcard can name a file again, and its moves would then be made twice.
  if first_repeat(options.files) is some(name) {
    return io.report(exit_wrong_files, "clipcard: {system.unquoted_line(name)} is named twice")
  }

  files = read_files(options.files) catch e { return io.report(exit_wrong_files, "clipcard: {e}") }
  print_card(files)
}

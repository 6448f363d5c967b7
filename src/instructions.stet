// Works out what the files ask for: it reads them, applies their layers, and then gives stand-ins
// for the guards that are missing.
part proofs/instructions

import ./changes { Misfits }
import ./dog { Dog, Protection, Region, choice_for }
import ./layers
import ./length { Length }
import ./meaning {
  Item, are_as_written, are_layers_as_written, are_usable, guard_like, has_regions, is_declared,
  items_of, items_of_file, missing_lines, protections_for, region_like,
}
import ./names { bare_key_of, key_of }
import ./notation
import ./problems { Unusable }
import ./reader { File, has_instruction }
import ./stand_ins { Missing, NoGuardLeft, StandIn }

pub data Instructions {
  dog: Dog,
  layer_names: List<Text>,
  stand_ins: List<StandIn>,
  has_missing_guards: Bool,  // even if no region needs a stand-in
}

// Whether every line was understood, and each region that a `protect` line names has its minimum.
pub spec fn has_protect_lines_of(regions: [Region], file: File) -> Bool {
  every line in file.text.lines() {
    notation.parse(line) succeeds
      and if notation.parse(line) is some(:protect(names, minimum)) {
        every name in names { is_protected(regions, key_of(name), minimum) }
      }
  }
}

// Whether no region ends with a guard that one of a file's `missing` lines names.
pub spec fn heeds_missing_lines_of(regions: [Region], file: File) -> Bool {
  every line in file.text.lines() {
    if notation.parse(line) returns some(:missing(name)) { is_unused(regions, key_of(name)) }
  }
}

spec fn is_unused(regions: [Region], key: Text) -> Bool {
  every at in 0..regions.size {
    if choice_for(regions, at)?.cut is some(:clip(guard)) { key_of(guard.name) != key }
  }
}

spec fn is_protected(regions: [Region], key: Text, minimum: Length) -> Bool {
  any region in regions {
    key_of(region.name) == key
      and any protection in region.protections { protection.minimum == minimum }
  }
}

// Each stage runs only if those before it found no mistake, so this fails with the problems of one
// stage.
pub fn read(files: [File]) -> Instructions {
  spec items = items_of(files)
  claim succeeds
    == (are_usable(items)
      and has_regions(items)
      and layers.apply never failed
      and stand_ins.apply never failed)
  claim if succeeds {
    are_as_written(result.dog.regions, items) and result.layer_names == meaning.layer_names(items)
  }

  // The choices come from applying the layers as they're written, to a dog that has none.
  claim before layers.apply(dog, given) {
    are_as_written(dog.regions, items)
      and (every region in dog.regions { region.choice is none })
      and are_layers_as_written(dog.regions, given, items)
  }

  // That dog then gets its stand-ins, from every layer's guards and `missing` lines.
  claim before stand_ins.apply(dog, guards, missing) {
    missing == missing_lines(items) and any layers.apply(_, given) returned layered {
      dog == layered and guards == layers.guards_of(given)
    }
  }

  claim if succeeds {
    any stand_ins.apply(_, _, _) returned outcome {
      outcome.dog == result.dog and outcome.stand_ins == result.stand_ins
    }
  }

  // No protection is lost, whatever comes before or after it.
  claim if succeeds {
    every file in files { has_protect_lines_of(result.dog.regions, file) }
  }

  // Nor is any `missing` line.
  claim if succeeds {
    every file in files { heeds_missing_lines_of(result.dog.regions, file) }
  }

  // No line can reach a twin in place of the region or the guard that was meant.
  claim if succeeds {
    every first in items {
      every second in items { not meaning.are_twins(first, second) }
    }
  }

  // Each file has something to say.
  claim if succeeds {
    every file in files { has_instruction(file, file.text.lines().size) }
  }

  written = reader.read(files)
  layered = layers.apply(written.dog, written.layers) catch Misfits(misfits) {
    fail Unusable { problems: misfits.by_line.map(problems.impossible_move) }
  }

  guards = written.layers.flat_map(layer => layer.guards)
  outcome = stand_ins.apply(layered, guards, written.missing) catch NoGuardLeft(lack) {
    fail Unusable { problems: [problems.no_guard_left(lack.last_line)] }
  }

  proof no_protect_line_is_lost(outcome.dog.regions, files)
  proof no_missing_line_is_lost(outcome.dog.regions, files)
  proof usable_items_have_no_twins(items)
  Instructions {
    dog: outcome.dog,
    layer_names: written.layer_names,
    stand_ins: outcome.stand_ins,
    has_missing_guards: not written.missing.is_empty(),
  }
}

// Why a dog that's as written heeds every `protect` and `missing` line of its files, and has no
// more than they say, and why none of its names has a twin.
part of instructions

proof fn no_protect_line_is_lost(regions: [Region], files: [File]) {
  require are_usable(items_of(files)), are_as_written(regions, items_of(files))
  claim every file in files { has_protect_lines_of(regions, file) }

  files_have_their_items(files)
  prove every file in files { has_protect_lines_of(regions, file) } by {
    lines_have_their_items(file, file.text.lines().size)
    file_is_kept(regions, file, items_of(files))
  }
}

proof fn no_missing_line_is_lost(regions: [Region], files: [File]) {
  require every line in missing_lines(items_of(files)) { is_unused(regions, key_of(line.name)) }
  claim every file in files { heeds_missing_lines_of(regions, file) }

  files_have_their_items(files)
  missing_items_are_kept(items_of(files))
  prove every file in files { heeds_missing_lines_of(regions, file) } by {
    lines_have_their_items(file, file.text.lines().size)
    prove every index in 0..file.text.lines().size {
      has_items_of_line(items_of(files), file, index)
    }
  }
}

proof fn missing_items_are_kept(items: [Item]) {
  claim every item in items {
    if item is :missing(line) { missing_lines(items).has(line) }
  }

  if items.size > 0 { missing_items_are_kept(items[..items.size - 1]) }
}

proof fn file_is_kept(regions: [Region], file: File, items: [Item]) {
  require are_usable(items), are_as_written(regions, items)
  require every index in 0..file.text.lines().size { has_items_of_line(items, file, index) }
  claim has_protect_lines_of(regions, file)

  usable_items_are_kept(items)
}

proof fn usable_items_are_kept(items: [Item]) {
  claim if are_usable(items) {
    every item in items {
      item is not :mistake
        and if item is :protect(key, protection) {
          is_declared(items, key) and protections_for(items, key).has(protection)
        }
    }
  }

  if items.size > 0 { usable_items_are_kept(items[..items.size - 1]) }
}

proof fn files_have_their_items(files: [File]) {
  claim every file in files {
    every item in items_of_file(file, file.text.lines().size) { items_of(files).has(item) }
  }

  if files.size > 0 { files_have_their_items(files[..files.size - 1]) }
}

spec fn has_items_of_line(items: [Item], file: File, index: Int) -> Bool {
  line = file.text.lines().get(index) else return true
  parsed = notation.parse(line) catch _ { return items.has(:mistake) }
  if parsed is some(:protect(names, minimum)) {
    every name in names {
      items.has(:protect(key_of(name), Protection {
        minimum,
        source: meaning.source_of(file, index),
      }))
    }
  } else if parsed is some(:missing(name)) {
    items.has(:missing(Missing { name, source: meaning.source_of(file, index) }))
  } else {
    true
  }
}

proof fn lines_have_their_items(file: File, count: Int) {
  require 0 <= count <= file.text.lines().size
  decreases count
  claim every index in 0..count { has_items_of_line(items_of_file(file, count), file, index) }

  if count > 0 { lines_have_their_items(file, count - 1) }
}

proof fn usable_items_have_no_twins(items: [Item]) {
  require are_usable(items)
  claim every first in items {
    every second in items { not meaning.are_twins(first, second) }
  }

  usable_names_come_first(items)
}

proof fn usable_names_come_first(items: [Item]) {
  require are_usable(items)
  claim every item in items {
    (if item is :region(key, _) { region_like(items, bare_key_of(key)) == key })
      and if item is :guard(key, _) { guard_like(items, bare_key_of(key)) == key }
  }

  if items.size > 0 { usable_names_come_first(items[..items.size - 1]) }
}

// Reads the files line by line into regions and layers, and looks up the names in them.
part proofs/reader

import ./changes { Change }
import ./dog { Choice, Cut, Dog, Guard, Protection, Source }
import ./layers { Contradiction, Layer }
import ./length { Length }
import ./meaning {
  Item, are_as_written, are_layers_as_written, are_usable, guard_like, guard_named, has_regions,
  is_as_written, is_declared, items_of, items_of_file, items_of_statement, key_if_any, may_follow,
  missing_lines, order_for, protections_for, region_like,
}
import ./names { Declared, Names, bare_key_of, key_of, name_key }
import ./notation { Mistake, Statement }
import ./problems { Problem, Unusable }
import ./stand_ins { Missing }

pub data File { name: Text, text: Text }

// What the files say, before any layer is applied. So no region has a choice yet.
pub data Written { dog: Dog, layers: List<Layer>, layer_names: List<Text>, missing: List<Missing> }

type Reader {
  dog: Dog = Dog.new(),
  regions: Names<Size> = Names(),  // their positions in the dog
  guards: Names<Guard> = Names(),
  layers: List<Layer> = [],
  layer_names: List<Text> = [],
  missing: List<Missing> = [],
  used: ProofOnly<List<Item>> = proof_only([]),  // the items that weren't refused
}
  // Every field holds just what those items give it.
  claim are_usable(@used)
  claim @layer_names == meaning.layer_names(@used)
  claim @missing == missing_lines(@used)
  claim every key: Text { @guards.value_of(key) == guard_named(@used, key) }
  claim every bare: List<u8> { @regions.key_like(bare) == region_like(@used, bare) }
  claim every bare: List<u8> { @guards.key_like(bare) == guard_like(@used, bare) }

  // Each declared name leads to the one region that has it.
  claim every key: Text {
    (@regions.value_of(key) is not none) == is_declared(@used, key)
  }
  claim every key: Text {
    is_declared(@used, key) or protections_for(@used, key).is_empty()
  }
  claim has_regions(@used) == not @dog.regions.is_empty()
  claim every key: Text {
    if @regions.value_of(key) is some(at) {
      at < @dog.regions.size and key_of(@dog.regions[at].name) == key
    }
  }
  claim every at, region in @dog.regions { @regions.value_of(key_of(region.name)) == at }

  // Each region and each layer is as written.
  claim every region in @dog.regions {
    is_as_written(@dog.regions, region, @used) and region.choice is none
  }
  claim are_layers_as_written(@dog.regions, @layers, @used)

// Whether any of a file's first lines is an instruction.
pub spec fn has_instruction(file: File, count: Int) -> Bool {
  any index, line in file.text.lines() { index < count and notation.parse(line) returns some(_) }
}

// Fails with every line that can't be used and every file that's empty. Only if there are none is
// it a problem to have no regions.
pub fn read(files: [File]) -> Written {
  spec items = items_of(files)
  claim succeeds == (are_usable(items) and has_regions(items))
  claim if succeeds {
    are_as_written(result.dog.regions, items)
      and (every region in result.dog.regions { region.choice is none })
      and are_layers_as_written(result.dog.regions, result.layers, items)
      and result.layer_names == meaning.layer_names(items)
      and result.missing == missing_lines(items)
  }

  claim if succeeds {
    every file in files { has_instruction(file, file.text.lines().size) }
  }

  var reader = Reader {}, found = List<Problem>()
  for index, file in files {
    invariant found.is_empty() == are_usable(items_of(files[..index]))
    invariant if found.is_empty() { reader.used == items_of(files[..index]) }
    invariant if found.is_empty() {
      every earlier in files[..index] { has_instruction(earlier, earlier.text.lines().size) }
    }

    proof meaning.stays_unusable(
      items_of(files[..index]),
      items_of_file(file, file.text.lines().size),
    )
    found.append(reader.read_file(file))
  }

  if not found.is_empty() { fail Unusable { problems: found } }
  if reader.dog.regions.is_empty() { fail Unusable { problems: [problems.no_regions()] } }

  Reader { dog, layers, layer_names, missing, .. } = take reader
  Written { dog, layers, layer_names, missing }
}

// Uses each line that it can, and returns the file's problems in order.
fn Reader.read_file(edit self, file: File) -> List<Problem> {
  spec items = items_of_file(file, file.text.lines().size)
  claim result.is_empty() == (not items.is_empty() and are_usable(old @used + items))
  claim if result.is_empty() {
    @used == old @used + items and has_instruction(file, file.text.lines().size)
  }

  var found = List<Problem>(), has_statement = false
  for index, line in file.text.lines() {
    spec done = items_of_file(file, index)

    invariant found.is_empty() == are_usable(old @used + done)
    invariant if found.is_empty() {
      @used == old @used + done and has_statement == not done.is_empty()
    }

    invariant if has_statement { has_instruction(file, index) }

    text = notation.without_marks(line).trim()
    source = Source { file: file.name, line_number: index + 1, text }
    parsed = notation.parse(line) catch Mistake(mistake) {
      found.push(Problem { message: mistake.message, source })
      continue
    }

    statement = parsed else continue
    spec added = items_of_file(file, index + 1)[done.size..]
    prove old @used + items_of_file(file, index + 1) == old @used + done + added
    proof meaning.stays_unusable(old @used + done, added)

    // Each file starts a layer, which has the file's name unless a `layer` line comes first.
    if not has_statement and statement is not :layer(_) { @start_layer(file.name) }
    has_statement = true
    @apply(statement, source) catch problem { found.push(problem) }
  }

  // A line that wasn't understood was still meant as an instruction, so its file isn't empty.
  is_empty = not has_statement and found.is_empty()
  if is_empty { [problems.empty_file(file.name)] } else { found }
}

fn Reader.apply(edit self, statement: Statement, source: Source) {
  spec items = items_of_statement(statement, source)
  claim succeeds == are_usable(old @used + items)
  claim if succeeds { @used == old @used + items }

  proof meaning.each_may_follow(@used, items)
  match statement {
    :layer(name) => @start_layer(name)
    :guard(name, length) => @declare_guard(Guard { name, length }, source)
    :region(names, parent) => for at, name in names {
      invariant @used == old @used + items[..at]

      @declare_region(name, parent, source)
    }
    :clip(names, guard) => for at, name in names {
      invariant @used == old @used + items[..at]

      @choose(name, guard, source)
    }
    :leave(names) => for at, name in names {
      invariant @used == old @used + items[..at]

      @choose(name, none, source)
    }
    :protect(names, minimum) => for at, name in names {
      invariant @used == old @used + items[..at]

      @protect(name, minimum, source)
    }
    :change(names, action) => for at, name in names {
      invariant @used == old @used + items[..at]

      @change(name, Change { action, source })
    }
    :missing(guard) => @mark_missing(Missing { name: guard, source })
  }
}

// Whether a step was taken just if its item may follow those that were used before it.
spec fn is_step(before: [Item], item: Item, has_succeeded: Bool, after: [Item]) -> Bool {
  has_succeeded == may_follow(before, item)
    and after == if has_succeeded { before + [item] } else { before }
}

fn Reader.start_layer(edit self, name: Text) {
  claim @used == old @used + [:layer(name)]

  @layers.push(Layer { number: @layers.size + 1 })
  @layer_names.push(name)
  @used = proof_only(@used + [:layer(name)])
}

// A guard is a real comb, so no layer can change its length.
fn Reader.declare_guard(edit self, guard: Guard, source: Source) {
  spec item = Item.guard(key_of(guard.name), guard)
  claim is_step(old @used, item, succeeds, @used)

  declared = Declared { name: guard.name, key: name_key(guard.name), source, value: guard }
  if @guards.earlier(declared) is some(known) {
    if known.value.length.nanometers != guard.length.nanometers {
      fail Problem {
        message: "guard \"{known.name}\" is already {known.value.length.written} long",
        source,
        earlier: known.source,
      }
    }
  } else {
    @guards.add(declared)
  }

  @layers[@layers.size - 1].guards.push(guard)
  @used = proof_only(@used + [item])
}

fn Reader.declare_region(edit self, name: Text, parent_name: Text?, source: Source) {
  spec item = Item.region(key_of(name), key_if_any(parent_name))
  claim is_step(old @used, item, succeeds, @used)

  parent: Size? = if parent_name is some(outer) { @find_region(outer, source) } else { none }
  declared = Declared { name, key: name_key(name), source, value: Size(@dog.regions.size) }
  if @regions.earlier(declared) is some(known) {
    if @dog.regions[known.value].parent == parent {
      proof declared_bare_key_is_taken(@used, key_of(name))
      @used = proof_only(@used + [item])
      return
    }

    fail Problem {
      message: "region \"{known.name}\" is already somewhere else",
      source,
      earlier: known.source,
    }
  }

  // If a forgotten "in" made a region stand alone, no pass would know to steer around it.
  if parent is none and @dog.regions.first() is some(whole) {
    fail Problem {
      message: "only the first region stands alone, so say where this is, as in \"region {name} in {whole.name}\"",
      source,
    }
  }

  proof no_layer_names_undeclared(@used, key_of(name))
  @regions.add(declared)
  @dog.add_region(name, parent)
  @used = proof_only(@used + [item])
}

// With no guard, the region is left.
fn Reader.choose(edit self, name: Text, guard_name: Text?, source: Source) {
  spec item = Item.choose(key_of(name), key_if_any(guard_name), source)
  claim is_step(old @used, item, succeeds, @used)

  cut: Cut = if guard_name is some(guard) { :clip(@find_guard(guard, source)) } else { :leave }
  at = @find_region(name, source)
  edit layer = @layers[@layers.size - 1]
  choice = Choice { cut, layer: layer.number, sources: [source] }
  layer.choose(at, choice) catch Contradiction(contradiction) {
    fail Problem {
      message: "this layer already has a different cut for \"{name}\"",
      source,
      earlier: contradiction.earlier,
    }
  }

  @used = proof_only(@used + [item])
}

fn Reader.protect(edit self, name: Text, minimum: Length, source: Source) {
  spec item = Item.protect(key_of(name), Protection { minimum, source })
  claim is_step(old @used, item, succeeds, @used)

  at = @find_region(name, source)
  @dog.protect(at, Protection { minimum, source })
  @used = proof_only(@used + [item])
}

fn Reader.change(edit self, name: Text, change: Change) {
  spec item = Item.change(key_of(name), change)
  claim is_step(old @used, item, succeeds, @used)

  at = @find_region(name, change.source)
  @layers[@layers.size - 1].change(at, change) catch Contradiction(contradiction) {
    fail Problem {
      message: "this layer already has a different change for \"{name}\"",
      source: change.source,
      earlier: contradiction.earlier,
    }
  }

  @used = proof_only(@used + [item])
}

fn Reader.mark_missing(edit self, line: Missing) {
  spec item = Item.missing(line)
  claim is_step(old @used, item, succeeds, @used)

  _ = @find_guard(line.name, line.source)
  @missing.push(line)
  @used = proof_only(@used + [item])
}

fn Reader.find_region(self, name: Text, source: Source) -> Size {
  @regions.find(name)
    else fail Problem { message: "no earlier line declares a region \"{name}\"", source }
}

fn Reader.find_guard(self, name: Text, source: Source) -> Guard {
  @guards.find(name)
    else fail Problem { message: "no earlier line declares a guard \"{name}\"", source }
}

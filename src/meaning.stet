// What files of instructions mean, for the claims that tie a dog to its files. None of this runs.
// It takes the parser's word for each line, and for which names are the same.
import ./changes { Change }
import ./dog { Choice, Cut, Guard, Protection, Region, Source }
import ./layers { Layer }
import ./names { bare_key_of, key_of }
import ./notation { Statement }
import ./reader { File }
import ./stand_ins { Missing }

// One thing that a line says. A line that names three regions makes three items. Regions and guards
// are known by their keys.
pub spec type Item =
  | mistake
  | layer(name: Text)
  | guard(key: Text, guard: Guard)
  | region(key: Text, parent: Text?)
  | choose(key: Text, guard: Text?, source: Source)  // With no guard, it leaves the region.
  | protect(key: Text, protection: Protection)
  | change(key: Text, change: Change)
  | missing(Missing)

pub spec data Declaration { parent: Text? }
pub spec data Order { cut: Cut, layer: Int, source: Source }

pub spec fn key_if_any(name: Text?) -> Text? {
  if name is some(given) { key_of(given) } else { none }
}

pub spec fn items_of_statement(statement: Statement, source: Source) -> [Item] {
  match statement {
    :layer(name) => [:layer(name)]
    :guard(name, length) => [:guard(key_of(name), Guard { name, length })]
    :region(names, parent) => names.map(name => Item.region(key_of(name), key_if_any(parent)))
    :clip(names, guard) => names.map(name => Item.choose(key_of(name), key_of(guard), source))
    :leave(names) => names.map(name => Item.choose(key_of(name), none, source))
    :protect(names, minimum) =>
      names.map(name => Item.protect(key_of(name), Protection { minimum, source }))
    :change(names, action) =>
      names.map(name => Item.change(key_of(name), Change { action, source }))
    :missing(guard) => [:missing(Missing { name: guard, source })]
  }
}

pub spec fn source_of(file: File, index: Int) -> Source {
  text = notation.without_marks(file.text.lines()[index]).trim()
  Source { file: file.name, line_number: index + 1, text }
}

// The items of a file's first lines. Unless its first statement starts a layer, the file does.
pub spec fn items_of_file(file: File, count: Int) -> [Item] {
  decreases max(count, 0)

  line = file.text.lines().get(count - 1) else return []
  earlier = items_of_file(file, count - 1)
  parsed = notation.parse(line) catch _ { return earlier + [:mistake] }
  statement = parsed else return earlier
  items = items_of_statement(statement, source_of(file, count - 1))
  if earlier.is_empty() and statement is not :layer(_) {
    [Item.layer(file.name)] + items
  } else {
    earlier + items
  }
}

// A file with no items is a mistake.
pub spec fn items_of(files: [File]) -> [Item] {
  last = files.last() else return []
  items = items_of_file(last, last.text.lines().size)
  items_of(files[..files.size - 1]) + if items.is_empty() { [Item.mistake] } else { items }
}

pub spec fn layer_names(items: [Item]) -> [Text] {
  last = items.last() else return []
  earlier = layer_names(items[..items.size - 1])
  if last is :layer(name) { earlier + [name] } else { earlier }
}

// A guard's first declaration is the one that counts.
pub spec fn guard_named(items: [Item], key: Text) -> Guard? {
  last = try items.last()
  if guard_named(items[..items.size - 1], key) is some(earlier) { return earlier }
  if last is :guard(named, guard) and named == key { guard } else { none }
}

// What a layer's `guard` lines declare, in order.
pub spec fn guards_for(items: [Item], layer: Int) -> [Guard] {
  claim if layer > layer_names(items).size { result.is_empty() }

  last = items.last() else return []
  earlier = items[..items.size - 1]
  if last is :guard(_, guard) and layer_names(earlier).size == layer {
    guards_for(earlier, layer) + [guard]
  } else {
    guards_for(earlier, layer)
  }
}

pub spec fn declaration_of(items: [Item], key: Text) -> Declaration? {
  last = try items.last()
  if last is :region(named, parent) and named == key { return Declaration { parent } }
  declaration_of(items[..items.size - 1], key)
}

// The key of the first region that has this bare key.
pub spec fn region_like(items: [Item], bare: [u8]) -> Text? {
  last = try items.last()
  if region_like(items[..items.size - 1], bare) is some(earlier) { return earlier }
  if last is :region(key, _) and bare_key_of(key) == bare { key } else { none }
}

pub spec fn guard_like(items: [Item], bare: [u8]) -> Text? {
  last = try items.last()
  if guard_like(items[..items.size - 1], bare) is some(earlier) { return earlier }
  if last is :guard(key, _) and bare_key_of(key) == bare { key } else { none }
}

pub spec fn cut_with(items: [Item], guard: Text?) -> Cut? {
  key = guard else return Cut.leave
  Cut.clip(try guard_named(items, key))
}

// A layer's last `clip` or `leave` that names this very region. The first layer is 1.
pub spec fn order_for(items: [Item], layer: Int, key: Text) -> Order? {
  claim if result is not none { layer <= layer_names(items).size }

  last = try items.last()
  earlier = items[..items.size - 1]
  if last is :choose(named, guard, source) and named == key and layer_names(earlier).size == layer {
    Order { cut: try cut_with(earlier, guard), layer, source }
  } else {
    order_for(earlier, layer, key)
  }
}

// A layer's last change that names this very region.
pub spec fn change_for(items: [Item], layer: Int, key: Text) -> Change? {
  claim if result is not none { layer <= layer_names(items).size }

  last = try items.last()
  earlier = items[..items.size - 1]
  if last is :change(named, change) and named == key and layer_names(earlier).size == layer {
    change
  } else {
    change_for(earlier, layer, key)
  }
}

pub spec fn protections_for(items: [Item], key: Text) -> [Protection] {
  last = items.last() else return []
  earlier = protections_for(items[..items.size - 1], key)
  if last is :protect(named, protection) and named == key {
    earlier + [protection]
  } else {
    earlier
  }
}

// The `missing` lines of all the layers, in order.
pub spec fn missing_lines(items: [Item]) -> [Missing] {
  last = items.last() else return []
  earlier = missing_lines(items[..items.size - 1])
  if last is :missing(line) { earlier + [line] } else { earlier }
}

pub spec fn is_declared(items: [Item], key: Text) -> Bool { declaration_of(items, key) is not none }

// Whether an item can be used after the earlier ones. A name is declared before it's used, a
// declaration can't be changed, a new name isn't too like an old one, only the first region stands
// alone, and a layer has one cut and one change for a region.
pub spec fn may_follow(earlier: [Item], item: Item) -> Bool {
  match item {
    :mistake => false
    :layer(_) => true
    :guard(key, _) if guard_like(earlier, bare_key_of(key)) is some(other) and other != key => false
    :region(key, _) if region_like(earlier, bare_key_of(key)) is some(other) and other != key =>
      false
    :guard(key, guard) => if guard_named(earlier, key) is some(known) {
      known.length.nanometers == guard.length.nanometers
    } else {
      true
    }
    :region(key, parent) => if declaration_of(earlier, key) is some(known) {
      known.parent == parent
    } else if parent is some(outer) {
      is_declared(earlier, outer)
    } else {
      not has_regions(earlier)
    }
    :choose(key, guard, _) => is_declared(earlier, key)
      and cut_with(earlier, guard) is some(cut)
      and not (order_for(earlier, layer_names(earlier).size, key) is some(order)
        and order.cut != cut)
    :protect(key, _) => is_declared(earlier, key)
    :change(key, change) => is_declared(earlier, key)
      and not (change_for(earlier, layer_names(earlier).size, key) is some(known)
        and known.action != change.action)
    :missing(line) => guard_named(earlier, key_of(line.name)) is not none
  }
}

pub spec fn has_regions(items: [Item]) -> Bool {
  any item in items { item is :region(_, _) }
}

pub spec fn are_usable(items: [Item]) -> Bool {
  last = items.last() else return true
  are_usable(items[..items.size - 1]) and may_follow(items[..items.size - 1], last)
}

// Whether two items declare regions, or guards, whose names differ only by spaces and dashes.
pub spec fn are_twins(first: Item, second: Item) -> Bool {
  match (first, second) {
    (:region(a, _), :region(b, _)) => a != b and bare_key_of(a) == bare_key_of(b)
    (:guard(a, _), :guard(b, _)) => a != b and bare_key_of(a) == bare_key_of(b)
    else => false
  }
}

// Nothing that comes later makes up for an item that can't be used.
pub proof fn stays_unusable(earlier: [Item], later: [Item]) {
  claim if are_usable(earlier + later) { are_usable(earlier) }
}

pub proof fn each_may_follow(earlier: [Item], later: [Item]) {
  claim if are_usable(earlier + later) {
    every at in 0..later.size { may_follow(earlier + later[..at], later[at]) }
  }

  if later.size > 0 { each_may_follow(earlier, later[..later.size - 1]) }
}

// Whether a region has the place and the protections that the items give its name.
pub spec fn is_as_written(regions: [Region], region: Region, items: [Item]) -> Bool {
  key = key_of(region.name)
  is_placed = declaration_of(items, key) is some(declared)
    and if region.parent is some(parent) {
      regions.get(parent) is some(outer) and declared.parent == key_of(outer.name)
    } else {
      declared.parent is none
    }

  is_placed and region.protections == protections_for(items, key)
}

spec fn order_of(choice: Choice?) -> Order? {
  Choice { cut, layer, sources } = try choice
  Order { cut, layer, source: try sources.first() }
}

// Whether a layer has the guards, the cuts and the changes that the items give it, and no others.
pub spec fn is_layer_as_written(regions: [Region], layer: Layer, items: [Item]) -> Bool {
  layer.guards == guards_for(items, layer.number)
    and (every at, choice in layer.cuts { at < regions.size and choice.sources.size == 1 })
    and (every at, _ in layer.changes { at < regions.size })
    and every at, region in regions {
      order_of(layer.cuts.get(at)) == order_for(items, layer.number, key_of(region.name))
        and layer.changes.get(at) == change_for(items, layer.number, key_of(region.name))
    }
}

pub spec fn are_layers_as_written(regions: [Region], layers: [Layer], items: [Item]) -> Bool {
  layers.size == layer_names(items).size and every index, layer in layers {
    layer.number == index + 1 and is_layer_as_written(regions, layer, items)
  }
}

// Whether these are the regions that the items declare, each once and as written.
pub spec fn are_as_written(regions: [Region], items: [Item]) -> Bool {
  (every region in regions { is_as_written(regions, region, items) })
    and (every key: Text {
      if is_declared(items, key) {
        any region in regions { key_of(region.name) == key }
      }
    })
    and every later in 0..regions.size {
      every earlier in 0..later { key_of(regions[earlier].name) != key_of(regions[later].name) }
    }
}

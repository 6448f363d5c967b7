// Changes work on the cuts that the earlier layers chose, over whole regions and all their parts.
import ./dog { Choice, Cut, Dog, Guard, Region, Source, choice_for, is_within }
import ./layers { Layer }
import ./moves { Move, guard_after }

pub type Action = reset | move(Move) | keep
pub data Change { action: Action, source: Source }

// A `longer` or `shorter` line that can't be carried out in a region.
pub data Misfit { area: Text, reason: Reason, source: Source }
pub type Reason = no_guard | past_last_guard(Guard, Move)
pub data Misfits { by_line: List<Misfit> }

// The innermost change that covers a region.
pub spec fn change_over(regions: [Region], layer: Layer, at: Size) -> Change? {
  decreases at
  claim if result is some(change) {
    any _, named in layer.changes { named == change }
  }

  region = try regions.get(at)
  if layer.changes.has(at) { return layer.changes.get(at) }
  if region.parent is some(parent) and parent < at {
    change_over(regions, layer, parent)
  } else {
    none
  }
}

// The choice that a change keeps or moves. A region that it names takes the cut that it had as its
// own, or is left if it had none. Any other has only its own choice, so it may go on inheriting.
spec fn held_choice(regions: [Region], layer: Layer, at: Size) -> Choice? {
  change = layer.changes.get(at) else return (try regions.get(at)).choice
  choice_for(regions, at) else Choice { cut: :leave, layer: layer.number, sources: [change.source] }
}

// Whether this is a region's own choice after a layer. `guards` are those of the earlier layers.
pub spec fn is_choice_after(
  regions: [Region],
  layer: Layer,
  guards: [Guard],
  at: Size,
  after: Choice?,
) -> Bool {
  if layer.cuts.has(at) { return after == layer.cuts.get(at) }
  change = change_over(regions, layer, at) else return after == regions.get(at)?.choice
  held = held_choice(regions, layer, at) else return after is none
  match change.action {
    :reset => after is none
    :move(move) if held.cut is :clip(guard) => {
      next = guard_after(guards, move.direction, guard, move.steps) else return false
      is_changed(held, :clip(next), change.source, after)
    }
    _ if inherits(regions, at) => is_changed(held, held.cut, change.source, after)
    :move(_) | :keep => after == held
  }
}

spec fn inherits(regions: [Region], at: Size) -> Bool {
  regions.get(at)?.choice is none and choice_for(regions, at) is not none
}

// A choice remembers the line that moved its guard, or that made it a region's own.
spec fn is_changed(held: Choice, cut: Cut, source: Source, after: Choice?) -> Bool {
  after is some(changed)
    and changed == Choice { ..held, cut, sources: changed.sources }
    and changed.sources == held.sources + [source]
}

// Whether a layer would move a region's choice past the last guard, and doesn't replace it.
spec fn goes_too_far(regions: [Region], layer: Layer, guards: [Guard], at: Size) -> Bool {
  not layer.cuts.has(at)
    and change_over(regions, layer, at)?.action is some(:move(move))
    and held_choice(regions, layer, at)?.cut is some(:clip(guard))
    and guard_after(guards, move.direction, guard, move.steps) is none
}

// Whether a region or any part of it has a guard, even an inherited one.
spec fn has_guard_within(regions: [Region], outer: Int) -> Bool {
  any at in 0..regions.size {
    is_within(regions, at, outer) and choice_for(regions, at)?.cut is some(:clip(_))
  }
}

spec fn has_nothing_to_move(regions: [Region], layer: Layer, at: Size) -> Bool {
  layer.changes.get(at)?.action is some(:move(_)) and not has_guard_within(regions, at)
}

pub spec fn has_misfit(regions: [Region], layer: Layer, guards: [Guard]) -> Bool {
  any at in 0..regions.size {
    has_nothing_to_move(regions, layer, at) or goes_too_far(regions, layer, guards, at)
  }
}

// Advice is followed by adding or replacing cuts in the last layer. That leaves the choices of the
// other regions as they were, and can't make one of the layer's moves a mistake.
pub proof fn cuts_leave_changes_alone(
  regions: [Region],
  layer: Layer,
  guards: [Guard],
  edited: Layer,
) {
  require edited.number == layer.number, identical(edited.changes, layer.changes)
  require every at, _ in layer.cuts { edited.cuts.has(at) }
  claim if has_misfit(regions, edited, guards) { has_misfit(regions, layer, guards) }
  claim every at in 0..regions.size {
    every after: Choice? {
      if edited.cuts.get(at) == layer.cuts.get(at) {
        is_choice_after(regions, edited, guards, at, after)
          == is_choice_after(regions, layer, guards, at, after)
      }
    }
  }
}

// Returns each region's own choice after a layer. `guards` are those of the earlier layers.
pub fn choices_after(dog: Dog, layer: Layer, guards: [Guard]) -> List<Choice?> {
  claim fails == has_misfit(dog.regions, layer, guards)
  claim if succeeds {
    result.size == dog.regions.size
      and every at, choice in result { is_choice_after(dog.regions, layer, guards, at, choice) }
  }

  had = dog.choices()

  // Each line keeps the first misfit that's found for it.
  var misfits = Map<Int, Misfit>()
  for at, has_guard in guarded_regions(dog, had) {
    invariant misfits.is_empty()
      == every done in 0..at { not has_nothing_to_move(dog.regions, layer, done) }

    if not has_guard and layer.changes.get(at) is some(change) and change.action is :move(_) {
      misfit = Misfit { area: dog.regions[at].name, reason: :no_guard, source: change.source }
      _ = misfits.get_or_insert(change.source.line_number, misfit)
    }
  }

  var choices = List<Choice?>()
  for at, innermost in innermost_changes(dog, layer) {
    invariant if misfits.is_empty() {
      choices.size == at
        and every done in 0..dog.regions.size { not has_nothing_to_move(dog.regions, layer, done) }
    } else {
      has_misfit(dog.regions, layer, guards)
    }

    invariant if misfits.is_empty() {
      every done, choice in choices {
        is_choice_after(dog.regions, layer, guards, done, choice)
          and not goes_too_far(dog.regions, layer, guards, done)
      }
    }

    region = dog.regions[at]
    if layer.cuts.get(at) is some(own) {
      choices.push(own)
      continue
    }

    change = innermost else {
      choices.push(region.choice)
      continue
    }

    changed = choice_after(change, layer, at, region, had[at], guards) catch misfit {
      prove goes_too_far(dog.regions, layer, guards, at)
      _ = misfits.get_or_insert(misfit.source.line_number, misfit)
      continue
    }

    choices.push(changed)
  }

  if not misfits.is_empty() {
    fail Misfits { by_line: misfits.values().sorted_by(misfit => misfit.source.line_number) }
  }

  choices
}

// Returns a region's own choice after the innermost change that covers it. `had` is the choice that
// applied to it before, even if that was inherited.
fn choice_after(
  change: Change,
  layer: Layer,
  at: Size,
  region: Region,
  had: read Choice?,
  guards: [Guard],
) -> Choice? {
  if change.action == :reset { return none }

  // A choice that's already the region's own records the line only if its guard moves.
  if region.choice is some(own) {
    cut = change.moved(own.cut, region.name, guards) else return own
    return own.amended(cut, change.source)
  }

  // Any other region goes on inheriting, unless the line names it.
  if not layer.changes.has(at) { return none }

  inherited = had else return Choice { cut: :leave, layer: layer.number, sources: [change.source] }
  cut = change.moved(inherited.cut, region.name, guards) else inherited.cut
  inherited.amended(cut, change.source)
}

// Returns none if this isn't a move, or the cut has no guard.
fn Change.moved(self, cut: Cut, area: Str, guards: [Guard]) -> Cut? {
  :move(move) = @action else return none
  :clip(guard) = cut else return none
  next = move.applied_to(guard, guards)
    else fail Misfit { area, reason: :past_last_guard(guard, move), source: @source }
  :clip(next)
}

fn innermost_changes(dog: Dog, layer: Layer) -> List<Change?> {
  claim result.size == dog.regions.size
  claim every at, change in result { change == change_over(dog.regions, layer, at) }

  var innermost = List<Change?>()
  for at, region in dog.regions {
    if not layer.changes.has(at) and region.parent is some(parent) {
      innermost.push(innermost[parent])
    } else {
      innermost.push(layer.changes.get(at))
    }
  }

  innermost
}

// Returns whether each region, or any part of it, has a guard.
fn guarded_regions(dog: Dog, choices: [read Choice?]) -> List<Bool> {
  proved require choices.size == dog.regions.size
  proved require every at, choice in choices { choice == choice_for(dog.regions, at) }
  claim result.size == dog.regions.size
  claim every at, has_guard in result { has_guard == has_guard_within(dog.regions, at) }

  has_guard = choices.map(choice => choice?.cut is some(:clip(_)))
  has_guarded_part = dog.have_marked_parts(has_guard)
  List.filled_by(dog.regions.size, at => has_guard[at] or has_guarded_part[at])
}

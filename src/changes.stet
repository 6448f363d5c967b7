// Changes work on the cuts that the earlier layers chose, over whole regions and all their parts.
import ./dog { Choice, Dog, Region, Source, choice_for }
import ./layers { Layer }

pub type Action = reset | keep
pub data Change { action: Action, source: Source }

// The innermost change that covers a region.
pub spec fn change_over(regions: [Region], layer: Layer, at: Size) -> Change? {
  decreases at

  region = try regions.get(at)
  if layer.changes.has(at) { return layer.changes.get(at) }
  if region.parent is some(parent) and parent < at {
    change_over(regions, layer, parent)
  } else {
    none
  }
}

// The choice that a change keeps. A region that it names takes the cut that it had as its own, or
// is left if it had none. Any other has only its own choice, so it may go on inheriting.
spec fn held_choice(regions: [Region], layer: Layer, at: Size) -> Choice? {
  change = layer.changes.get(at) else return (try regions.get(at)).choice
  choice_for(regions, at) else Choice { cut: :leave, layer: layer.number, source: change.source }
}

// Whether this is a region's own choice after a layer.
pub spec fn is_choice_after(regions: [Region], layer: Layer, at: Size, after: Choice?) -> Bool {
  if layer.cuts.has(at) { return after == layer.cuts.get(at) }
  change = change_over(regions, layer, at) else return after == regions.get(at)?.choice
  match change.action {
    :reset => after is none
    :keep => after == held_choice(regions, layer, at)
  }
}

// Returns each region's own choice after a layer that has changes.
pub fn choices_after(dog: Dog, layer: Layer) -> List<Choice?> {
  claim result.size == dog.regions.size
  claim every at, choice in result { is_choice_after(dog.regions, layer, at, choice) }

  had = dog.choices()
  var choices = List<Choice?>()
  for at, change in innermost_changes(dog, layer) {
    choices.push(
      if layer.cuts.has(at) {
        layer.cuts.get(at)
      } else if change is some(followed) {
        held = if layer.changes.has(at) {
          had[at] else Choice { cut: :leave, layer: layer.number, source: followed.source }
        } else {
          dog.regions[at].choice
        }

        followed.applied_to(held)
      } else {
        dog.regions[at].choice
      }
    )
  }

  choices
}

fn Change.applied_to(self, held: Choice?) -> Choice? {
  match @action {
    :reset => none
    :keep => held
  }
}

fn innermost_changes(dog: Dog, layer: Layer) -> List<Change?> {
  claim result.size == dog.regions.size
  claim every at, change in result { change == change_over(dog.regions, layer, at) }

  var innermost = List<Change?>()
  for at, region in dog.regions {
    if not layer.changes.has(at) and region.parent is some(parent) {
      innermost.push(innermost[parent])
    } else {
      innermost.push(layer.changes.get(at))
    }
  }

  innermost
}

// What each layer says, and what the layers do to the dog's cuts, one after another.
import ./changes { Change, has_misfit, is_choice_after }
import ./dog { Choice, Dog, Guard, Region, Source }

// Regions are known by their positions in the dog.
pub data Layer {
  number: Int,                      // The first is 1.
  guards: List<Guard> = [],         // from its `guard` lines, even those that repeat one
  cuts: Map<Size, Choice> = Map(),  // from its own `clip` and `leave` lines
  changes: Map<Size, Change> = Map(),
}

// One layer says two different things about a region.
pub data Contradiction { earlier: Source }

// A layer may repeat itself, and then the later line counts.
pub fn Layer.choose(edit self, at: Size, choice: Choice) {
  claim fails == ((old @cuts).get(at) is some(earlier) and earlier.cut != choice.cut)
  claim if succeeds { @cuts.get(at) == choice } else { identical(self, old self) }

  if @cuts.get(at) is some(earlier) and earlier.cut != choice.cut {
    fail Contradiction { earlier: earlier.source }
  }

  @cuts[at] = choice
}

pub fn Layer.change(edit self, at: Size, change: Change) {
  claim fails == ((old @changes).get(at) is some(earlier) and earlier.action != change.action)
  claim if succeeds { @changes.get(at) == change } else { identical(self, old self) }

  if @changes.get(at) is some(earlier) and earlier.action != change.action {
    fail Contradiction { earlier: earlier.source }
  }

  @changes[at] = change
}

spec fn guards_of(layers: [Layer]) -> [Guard] { layers.flat_map(layer => layer.guards) }

// Whether a layer turns the regions' choices into those of `after`, and leaves the rest alone.
spec fn is_applied(before: [Region], layer: Layer, guards: [Guard], after: [Region]) -> Bool {
  not has_misfit(before, layer, guards)
    and after.size == before.size
    and every at, region in before {
      after[at] == Region { ..region, choice: after[at].choice }
        and is_choice_after(before, layer, guards, at, after[at].choice)
    }
}

// Each layer works from the result of those before it, and has only their guards to step along.
spec fn are_applied(start: [Region], layers: [Layer], end: [Region]) -> Bool {
  last = layers.last() else return end == start
  earlier = layers[..layers.size - 1]
  any before: List<Region> {
    are_applied(start, earlier, before) and is_applied(before, last, guards_of(earlier), end)
  }
}

// Gives the regions their choices. It stops at the first layer whose changes can't be made.
pub fn apply(take dog: Dog, layers: [Layer]) -> Dog {
  claim if succeeds { are_applied(old dog.regions, layers, result.regions) }
  claim if fails {
    any index, layer in layers {
      any before: List<Region> {
        are_applied(old dog.regions, layers[..index], before)
          and has_misfit(before, layer, guards_of(layers[..index]))
      }
    }
  }

  var guards = List<Guard>()
  for layer in layers {
    // Only a layer that has changes needs to look at every region.
    if layer.changes.is_empty() {
      for at, choice in layer.cuts { dog.choose(at, choice) }
    } else {
      for at, choice in changes.choices_after(dog, layer, guards) { dog.choose(at, choice) }
    }

    guards.extend(layer.guards)
  }

  dog
}

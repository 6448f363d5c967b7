// What each layer says, and what the layers do to the dog's cuts, one after another.
part proofs/layers

import ./changes { Change, has_misfit, is_choice_after }
import ./dog { Choice, Dog, Guard, Region, Source, choice_for }

// Regions are known by their positions in the dog.
pub data Layer {
  number: Int,                      // The first is 1.
  guards: List<Guard> = [],         // from its `guard` lines, even those that repeat one
  cuts: Map<Size, Choice> = Map(),  // from its own `clip` and `leave` lines
  changes: Map<Size, Change> = Map(),
}

// One layer says two different things about a region.
pub data Contradiction { earlier: Source }

// A layer may repeat itself, and then the later line counts.
pub fn Layer.choose(edit self, at: Size, choice: Choice) {
  claim fails == ((old @cuts).get(at) is some(earlier) and earlier.cut != choice.cut)
  claim if succeeds { @cuts.get(at) == choice } else { identical(self, old self) }

  if @cuts.get(at) is some(earlier) and earlier.cut != choice.cut {
    fail Contradiction { earlier: earlier.sources[0] }
  }

  @cuts[at] = choice
}

pub fn Layer.change(edit self, at: Size, change: Change) {
  claim fails == ((old @changes).get(at) is some(earlier) and earlier.action != change.action)
  claim if succeeds { @changes.get(at) == change } else { identical(self, old self) }

  if @changes.get(at) is some(earlier) and earlier.action != change.action {
    fail Contradiction { earlier: earlier.source }
  }

  @changes[at] = change
}

pub spec fn guards_of(layers: [Layer]) -> [Guard] { layers.flat_map(layer => layer.guards) }

// Whether a layer turns the regions' choices into those of `after`, and leaves the rest alone.
spec fn is_applied(before: [Region], layer: Layer, guards: [Guard], after: [Region]) -> Bool {
  not has_misfit(before, layer, guards)
    and after.size == before.size
    and every at, region in before {
      after[at] == Region { ..region, choice: after[at].choice }
        and is_choice_after(before, layer, guards, at, after[at].choice)
    }
}

// Each layer works from the result of those before it, and has only their guards to step along.
spec fn are_applied(start: [Region], layers: [Layer], end: [Region]) -> Bool {
  last = layers.last() else return end == start
  earlier = layers[..layers.size - 1]
  any before: List<Region> {
    are_applied(start, earlier, before) and is_applied(before, last, guards_of(earlier), end)
  }
}

pub spec fn differ_only_in_choices(before: [Region], after: [Region]) -> Bool {
  after.size == before.size
    and every at, region in before { after[at] == Region { ..region, choice: after[at].choice } }
}

// Gives the regions their choices. It stops at the first layer whose changes can't be made.
pub fn apply(take dog: Dog, layers: [Layer]) -> Dog {
  claim if succeeds { are_applied(old dog.regions, layers, result.regions) }
  claim if succeeds { differ_only_in_choices(old dog.regions, result.regions) }
  claim if fails {
    any index, layer in layers {
      any before: List<Region> {
        are_applied(old dog.regions, layers[..index], before)
          and has_misfit(before, layer, guards_of(layers[..index]))
      }
    }
  }

  var guards = List<Guard>()
  for index, layer in layers {
    invariant guards == guards_of(layers[..index])
    invariant are_applied(old dog.regions, layers[..index], dog.regions)

    apply_layer(edit dog, layer, guards)
    guards.extend(layer.guards)
  }

  dog
}

spec fn is_only_longer_and_keep(layer: Layer) -> Bool {
  layer.cuts.is_empty() and every _, change in layer.changes {
    change.action == :keep or (change.action is :move(move) and move.direction == :longer)
  }
}

// Whether a region that's clipped now was clipped before, and at least as short.
pub spec fn is_no_shorter(now: Choice?, before: Choice?) -> Bool {
  if now?.cut is some(:clip(guard)) {
    before?.cut is some(:clip(earlier)) and guard.length.nanometers >= earlier.length.nanometers
  } else {
    true
  }
}

fn apply_layer(edit dog: Dog, layer: Layer, guards: [Guard]) {
  claim fails == has_misfit(old dog.regions, layer, guards)
  claim if succeeds { is_applied(old dog.regions, layer, guards, dog.regions) }

  // A layer of only `longer` and `keep` lines leaves no region shorter than it was, and clips none
  // that was uncut.
  claim if succeeds and is_only_longer_and_keep(layer) {
    every at in 0..dog.regions.size {
      is_no_shorter(choice_for(dog.regions, at), choice_for(old dog.regions, at))
    }
  }

  // A region that stops inheriting has a line of this layer, which names it, to show for that.
  claim if succeeds {
    every at, region in dog.regions {
      if (old dog.regions)[at].choice is none and region.choice is some(own) {
        layer.cuts.get(at) == own
          or (layer.changes.get(at) is some(change) and own.sources.last() == change.source)
      }
    }
  }

  spec before = dog.regions

  // Only a layer that has changes needs to look at every region.
  if layer.changes.is_empty() {
    for at, choice in layer.cuts {
      invariant dog.regions.size == before.size and every other, region in before {
        dog.regions[other]
          == if layer.cuts.has(other) and not _rest.has(other) {
            Region { ..region, choice: layer.cuts.get(other) }
          } else {
            region
          }
      }

      dog.choose(at, choice)
    }
  } else {
    choices = changes.choices_after(dog, layer, guards)
    for at, choice in choices {
      invariant dog.regions.size == before.size and every other, region in before {
        dog.regions[other]
          == if other < at { Region { ..region, choice: choices[other] } } else { region }
      }

      dog.choose(at, choice)
    }
  }

  prove is_applied(before, layer, guards, dog.regions)
  prove if is_only_longer_and_keep(layer) {
    every at in 0..before.size {
      is_no_shorter(choice_for(dog.regions, at), choice_for(before, at))
    }
  } by {
    prove every at in 0..before.size {
      is_no_shorter(choice_for(dog.regions, at), choice_for(before, at))
    } by {
      is_lengthened(before, layer, guards, dog.regions, at)
    }
  }
}

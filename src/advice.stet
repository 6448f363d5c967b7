// Decides which conflicts to show, and what the last layer has to say to settle them all at once.
import ./conflicts { Conflict }
import ./dog { Dog, Protection }
import ./length { Length }

pub data Advice {
  conflict: Conflict,
  minimum: Length,     // the highest that covers the area, which may not be the conflict's
  replaces_cut: Bool,  // The last layer has a cut for the area, and a second would be a mistake.
}

// A part is left out if it inherits its guard from a region that breaks the same protection, since
// it will inherit the remedy too. A part with a cut of its own won't.
pub fn give(dog: Dog, last_layer: Int, conflicts: [Conflict]) -> List<Advice> {
  minimums = dog.minimums()
  var given = List<Advice>(), areas_by_protection = Map<Protection, Set<Size>>()
  for conflict in conflicts {
    region = dog.regions[conflict.area]
    edit seen = areas_by_protection.get_or_insert(conflict.protection, Set())
    if not seen.add(conflict.area) { continue }
    if region.choice is none and region.parent is some(parent) and seen.has(parent) { continue }

    given.push(Advice {
      conflict,
      minimum: minimums[conflict.area] else panic("a conflict's area has a minimum"),
      replaces_cut: region.choice is some(own) and own.layer == last_layer,
    })
  }

  given
}

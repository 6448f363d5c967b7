// Decides which conflicts to show, and what the last layer has to say to settle them all at once.
part proofs/advice

import ./conflicts { Conflict, are_all_conflicts, forbids, has_conflict, is_allowed, is_real }
import ./dog { Dog, Protection, Region, choice_for, is_highest_minimum, is_within }
import ./length { Length }

pub data Advice {
  conflict: Conflict,
  minimum: Length,     // the highest that covers the area, which may not be the conflict's
  replaces_cut: Bool,  // The last layer has a cut for the area, and a second would be a mistake.
}

spec fn is_sound(regions: [Region], advice: Advice) -> Bool {
  is_real(regions, advice.conflict)
    and is_highest_minimum(regions, advice.conflict.area, advice.minimum)
}

// Whether `mended` is the same dog, but with each advised area left or given a long enough guard.
spec fn is_followed(regions: [Region], given: [Advice], mended: [Region]) -> Bool {
  mended.size == regions.size and every at, region in regions {
    mended[at].parent == region.parent
      and mended[at].protections == region.protections
      and if any advice in given { advice.conflict.area == at } {
        mended[at].choice is some(choice) and any advice in given {
          advice.conflict.area == at
            and if choice.cut is :clip(guard) {
              guard.length.nanometers >= advice.minimum.nanometers
            } else {
              true
            }
        }
      } else {
        mended[at].choice == region.choice
      }
  }
}

// A part is left out if it inherits its guard from a region that breaks the same protection, since
// it will inherit the remedy too. A part with a cut of its own won't.
pub fn give(dog: Dog, last_layer: Int, conflicts: [Conflict]) -> List<Advice> {
  proved require are_all_conflicts(dog.regions, conflicts)

  // Each one is about a real conflict, and asks for no more hair than a protection does.
  claim every advice in result { is_sound(dog.regions, advice) }

  // Following them all leaves no conflict, whichever way is chosen for each area.
  claim every mended: [Region] {
    if is_followed(dog.regions, result, mended) {
      every at in 0..mended.size { not has_conflict(mended, at) }
    }
  }

  minimums = dog.minimums()
  var given = List<Advice>(), areas_by_protection = Map<Protection, Set<Size>>()
  for index, conflict in conflicts {
    invariant every advice in given { is_sound(dog.regions, advice) }
    invariant every done in conflicts[..index] { is_answered(dog.regions, given, done) }
    invariant every protection, areas in areas_by_protection {
      every area in areas {
        any done in conflicts[..index] { done.area == area and done.protection == protection }
      }
    }

    region = dog.regions[conflict.area]
    edit seen = areas_by_protection.get_or_insert(conflict.protection, Set())
    if not seen.add(conflict.area) { continue }
    if region.choice is none and region.parent is some(parent) and seen.has(parent) { continue }

    given.push(Advice {
      conflict,
      minimum: minimums[conflict.area] else panic("a conflict's area has a minimum"),
      replaces_cut: region.choice is some(own) and own.layer == last_layer,
    })
  }

  prove every mended: [Region] {
    if is_followed(dog.regions, given, mended) {
      every at in 0..mended.size { not has_conflict(mended, at) }
    }
  } by {
    if is_followed(dog.regions, given, mended) { leaves_no_conflict(dog.regions, given, mended) }
  }

  given
}

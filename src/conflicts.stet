// Finds where the instructions demand a cut that a protection forbids.
import ./dog { Dog, Guard, Protection, Region, Source, choice_for, is_within }

pub data Conflict {
  area: Size,  // the region that would be too short
  guard: Guard,
  chosen_at: Source,
  protection: Protection,
}

// Whether a guard leaves all the hair that's required by the protections of a region, and of the
// regions around it.
pub spec fn is_allowed(regions: [Region], at: Int, guard: Guard) -> Bool {
  every outer, region in regions {
    if is_within(regions, at, outer) {
      every protection in region.protections {
        guard.length.nanometers >= protection.minimum.nanometers
      }
    }
  }
}

pub spec fn has_conflict(regions: [Region], at: Int) -> Bool {
  choice_for(regions, at) is some(choice)
    and choice.cut is :clip(guard)
    and not is_allowed(regions, at, guard)
}

// Returns a conflict for each region and each protection that its guard breaks. A region's
// conflicts come before those of its parts.
pub fn find(dog: Dog) -> List<Conflict> {
  claim result.is_empty() == every at in 0..dog.regions.size { not has_conflict(dog.regions, at) }

  var conflicts = List<Conflict>()
  for area, applied in dog.choices() {
    if applied is some(choice) and choice.cut is :clip(guard) {
      conflicts.append(broken_protections(dog, area, guard)
        .map(protection => Conflict { area, guard, chosen_at: choice.source, protection }))
    }
  }

  conflicts
}

// Returns the protections that forbid a guard on a region, innermost first.
fn broken_protections(dog: Dog, at: Size, guard: Guard) -> List<Protection> {
  require at < dog.regions.size
  claim result.is_empty() == is_allowed(dog.regions, at, guard)
  claim every protection in result { guard.length.nanometers < protection.minimum.nanometers }

  var broken = List<Protection>(), outer = at
  loop {
    invariant is_allowed(dog.regions, at, guard)
      == (broken.is_empty() and is_allowed(dog.regions, outer, guard))

    region = dog.regions[outer]
    broken.append(
      region.protections.filter(
        protection => guard.length.nanometers < protection.minimum.nanometers
      )
    )
    outer = region.parent else return broken
  }
}

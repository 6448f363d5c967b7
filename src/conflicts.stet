// Finds where the instructions demand a cut that a protection forbids.
import ./dog { Dog, Guard, Protection, Region, Source, choice_for, is_within }

pub data Conflict {
  area: Size,  // the region that would be too short
  guard: Guard,
  sources: List<Source>,  // those of the choice that gives it that guard
  protection: Protection,
}

// Whether a guard leaves all the hair that's required by the protections of a region, and of the
// regions around it.
pub spec fn is_allowed(regions: [Region], at: Int, guard: Guard) -> Bool {
  every outer, region in regions {
    if is_within(regions, at, outer) {
      every protection in region.protections {
        guard.length.nanometers >= protection.minimum.nanometers
      }
    }
  }
}

pub spec fn has_conflict(regions: [Region], at: Int) -> Bool {
  choice_for(regions, at) is some(choice)
    and choice.cut is :clip(guard)
    and not is_allowed(regions, at, guard)
}

// Whether a protection covers a region, and asks for more hair than a guard leaves.
pub spec fn forbids(regions: [Region], protection: Protection, at: Int, guard: Guard) -> Bool {
  guard.length.nanometers < protection.minimum.nanometers and any outer, region in regions {
    is_within(regions, at, outer) and region.protections.has(protection)
  }
}

// Whether a conflict names the lines that decide its area's guard, and a line that forbids it.
pub spec fn is_real(regions: [Region], conflict: Conflict) -> Bool {
  choice_for(regions, conflict.area) is some(choice)
    and choice.cut == :clip(conflict.guard)
    and choice.sources == conflict.sources
    and forbids(regions, conflict.protection, conflict.area, conflict.guard)
}

// Whether a list has just the real conflicts, with a region's before those of its parts.
pub spec fn are_all_conflicts(regions: [Region], conflicts: [Conflict]) -> Bool {
  (every conflict in conflicts { is_real(regions, conflict) })
    and (every conflict: Conflict {
      if is_real(regions, conflict) { conflicts.has(conflict) }
    })
    and every later in 0..conflicts.size {
      every earlier in 0..later { conflicts[earlier].area <= conflicts[later].area }
    }
}

// Returns a conflict for each region and each protection that its guard breaks.
pub fn find(dog: Dog) -> List<Conflict> {
  claim result.is_empty() == every at in 0..dog.regions.size { not has_conflict(dog.regions, at) }
  claim are_all_conflicts(dog.regions, result)

  var conflicts = List<Conflict>()
  for area, applied in dog.choices() {
    invariant every conflict in conflicts {
      conflict.area < area and is_real(dog.regions, conflict)
    }

    invariant every conflict: Conflict {
      if conflict.area < area and is_real(dog.regions, conflict) { conflicts.has(conflict) }
    }

    if applied is some(choice) and choice.cut is :clip(guard) {
      broken = broken_protections(dog, area, guard)
      spec earlier = conflicts
      spec added =
        broken.map(protection => Conflict { area, guard, sources: choice.sources, protection })
      for at, protection in take broken {
        invariant conflicts == earlier + added[..at]

        conflicts.push(Conflict { area, guard, sources: choice.sources, protection })
      }
    }
  }

  conflicts
}

// Returns the protections that forbid a guard on a region, innermost first.
fn broken_protections(dog: Dog, at: Size, guard: Guard) -> List<Protection> {
  require at < dog.regions.size
  claim result.is_empty() == is_allowed(dog.regions, at, guard)
  claim every protection: Protection {
    result.has(protection) == forbids(dog.regions, protection, at, guard)
  }

  var broken = List<Protection>(), outer = at
  loop {
    invariant every protection: Protection {
      forbids(dog.regions, protection, at, guard)
        == (broken.has(protection) or forbids(dog.regions, protection, outer, guard))
    }

    region = dog.regions[outer]
    broken.append(
      region.protections.filter(
        protection => guard.length.nanometers < protection.minimum.nanometers
      )
    )
    outer = region.parent else return broken
  }
}

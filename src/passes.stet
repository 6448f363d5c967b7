// Turns the choices into clipping passes.
//
// The longest guard goes first. It's harmless to run it over a part that will be cut shorter later,
// so a pass only steers around the parts that have to keep their hair.
import ./conflicts { Conflict, are_all_conflicts, has_conflict, is_allowed }
import ./dog { Choice, Dog, Guard, Region, choice_for, is_within }

// A pass clips a region with all its parts, except those in `avoid` and everything inside them.
pub data Pass { region: Size, guard: Guard, avoid: List<Size> }

pub data Refused { conflicts: List<Conflict> }

// Whether the clipper touches a region during a pass.
pub spec fn reaches(regions: [Region], pass: Pass, at: Int) -> Bool {
  is_within(regions, at, pass.region)
    and every avoided in pass.avoid { not is_within(regions, at, avoided) }
}

// Whether a region's guard is this one, or one that will cut it shorter.
spec fn ends_no_longer(regions: [Region], at: Int, guard: Guard) -> Bool {
  choice_for(regions, at) is some(choice)
    and choice.cut is :clip(own)
    and (own == guard or own.length.nanometers < guard.length.nanometers)
}

// A pass touches only what it may, and steers around only what it must.
spec fn is_well_steered(regions: [Region], pass: Pass) -> Bool {
  (every at in 0..regions.size {
    if reaches(regions, pass, at) { ends_no_longer(regions, at, pass.guard) }
  }) and every avoided in pass.avoid { not ends_no_longer(regions, avoided, pass.guard) }
}

// A pass starts at a region that ends with its guard, and that isn't in one with the same guard.
spec fn is_well_started(regions: [Region], pass: Pass) -> Bool {
  regions.get(pass.region) is some(top)
    and has_guard(regions, pass.region, pass.guard)
    and not (top.parent is some(parent) and has_guard(regions, parent, pass.guard))
}

spec fn has_guard(regions: [Region], at: Int, guard: Guard) -> Bool {
  choice_for(regions, at) is some(choice) and choice.cut == :clip(guard)
}

// Each area to steer around is listed once, and is directly in a region that the pass clips. So
// it's inside the pass, and not inside another of those areas.
spec fn avoids_only_its_parts(regions: [Region], pass: Pass) -> Bool {
  (every avoided in pass.avoid {
    regions.get(avoided) is some(part)
      and part.parent is some(parent)
      and reaches(regions, pass, parent)
  })
    and every later in 0..pass.avoid.size {
      every earlier in 0..later { pass.avoid[earlier] < pass.avoid[later] }
    }
}

// If a region has a guard, some pass clips it with that guard.
spec fn gets_its_guard(regions: [Region], passes: [Pass], at: Int) -> Bool {
  if choice_for(regions, at) is some(choice) and choice.cut is :clip(own) {
    any pass in passes { pass.guard == own and reaches(regions, pass, at) }
  } else {
    true
  }
}

// Longer guards go first, and guards of one length go by name, so each guard's passes are together.
spec fn may_precede(first: Guard, second: Guard) -> Bool {
  first.length.nanometers > second.length.nanometers
    or (first.length.nanometers == second.length.nanometers and first.name <= second.name)
}

// Returns the passes in the order to make them.
pub fn plan(dog: Dog) -> List<Pass> {
  claim fails == any at in 0..dog.regions.size { has_conflict(dog.regions, at) }
  claim if fails Refused(refused) { are_all_conflicts(dog.regions, refused.conflicts) }

  // No pass cuts a protected area, or any part of one, below its minimum.
  claim if succeeds {
    every pass in result {
      every at in 0..dog.regions.size {
        if reaches(dog.regions, pass, at) { is_allowed(dog.regions, at, pass.guard) }
      }
    }
  }

  // Together, these say that each region ends at its own guard's length, or isn't touched.
  claim if succeeds {
    every pass in result { is_well_steered(dog.regions, pass) }
  }

  claim if succeeds {
    every at in 0..dog.regions.size { gets_its_guard(dog.regions, result, at) }
  }

  claim if succeeds {
    every later in 0..result.size {
      every earlier in 0..later { may_precede(result[earlier].guard, result[later].guard) }
    }
  }

  // No pass is listed twice, and none names an area that has nothing to do with it.
  claim if succeeds {
    every later in 0..result.size {
      every earlier in 0..later { result[earlier].region != result[later].region }
    }
  }

  claim if succeeds {
    every pass in result {
      is_well_started(dog.regions, pass) and avoids_only_its_parts(dog.regions, pass)
    }
  }

  found = conflicts.find(dog)
  if not found.is_empty() { fail Refused { conflicts: found } }

  var passes = unordered_passes(dog)
  passes.sort_by(pass => (-pass.guard.length.nanometers, pass.guard.name[..]))
  passes
}

// A pass starts wherever a region's guard differs from that of the region around it.
fn unordered_passes(dog: Dog) -> List<Pass> {
  claim every pass in result { is_well_steered(dog.regions, pass) }
  claim every at in 0..dog.regions.size { gets_its_guard(dog.regions, result, at) }
  claim every pass in result {
    is_well_started(dog.regions, pass) and avoids_only_its_parts(dog.regions, pass)
  }

  claim every later in 0..result.size {
    every earlier in 0..later { result[earlier].region != result[later].region }
  }

  choices = dog.choices()
  var passes = List<Pass>()
  for at, region in dog.regions {
    invariant every pass in passes { is_well_steered(dog.regions, pass) }
    invariant every done in 0..at { gets_its_guard(dog.regions, passes, done) }
    invariant every pass in passes { pass.region < at }

    choice = choices[at] else continue
    :clip(guard) = choice.cut else continue
    if region.parent is some(parent)
        and choices[parent] is some(around)
        and around.cut == choice.cut {
      continue
    }

    passes.push(pass_over(dog, choices, at, guard))
  }

  passes
}

fn pass_over(dog: Dog, choices: [read Choice?], top: Size, guard: Guard) -> Pass {
  proved require choices.size == dog.regions.size and top < dog.regions.size
  proved require every at, choice in choices { choice == choice_for(dog.regions, at) }
  proved require ends_no_longer(dog.regions, top, guard)
  claim result.region == top and result.guard == guard and reaches(dog.regions, result, top)
  claim is_well_steered(dog.regions, result) and avoids_only_its_parts(dog.regions, result)

  var pass = Pass { region: top, guard, avoid: [] }
  var is_reached = List.filled(dog.regions.size, false)
  is_reached[top] = true
  for at in top + 1..dog.regions.size {
    invariant every avoided in pass.avoid {
      top < avoided < at and not ends_no_longer(dog.regions, avoided, guard)
    }

    invariant every done in 0..at { is_reached[done] == reaches(dog.regions, pass, done) }
    invariant every done in 0..at {
      if is_reached[done] { ends_no_longer(dog.regions, done, guard) }
    }

    is_in_the_way = dog.regions[at].parent is some(parent) and is_reached[parent]
    must_avoid = is_in_the_way and not may_run_over(guard, choices[at])
    if must_avoid { pass.avoid.push(at) }
    is_reached[at] = is_in_the_way and not must_avoid
  }

  pass
}

// A part that has another guard of the same length is avoided too, so that only its own guard
// finishes it.
fn may_run_over(guard: Guard, applied: read Choice?) -> Bool {
  applied is some(choice)
    and choice.cut is :clip(own)
    and (own == guard or own.length.nanometers < guard.length.nanometers)
}

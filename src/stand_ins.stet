// Gives a stand-in to each region that the layers have left with a missing guard.
part proofs/stand_ins

import ./dog { Choice, Cut, Dog, Guard, Region, Source, choice_for }
import ./layers { is_no_shorter }
import ./names { key_of, name_key }

// A `missing` line, with its guard's name as it's written there.
pub data Missing { name: Text, source: Source }
pub data NoGuardLeft { last_line: Source }

pub data StandIn { wanted: Guard, used: Guard }

// Each stand-in is listed once, in the order that the missing guards were first declared.
pub data Outcome { dog: Dog, stand_ins: List<StandIn> }

spec fn is_missing(missing: [Missing], guard: Guard) -> Bool {
  any line in missing { key_of(line.name) == key_of(guard.name) }
}

spec fn has_missing_guard(missing: [Missing], choice: Choice?) -> Bool {
  choice?.cut is some(:clip(guard)) and is_missing(missing, guard)
}

// Whether a guard is nearer to the wanted length than another, or is as near and longer.
spec fn is_better(guard: Guard, other: Guard, wanted: Guard) -> Bool {
  gap = guard.length.nanometers - wanted.length.nanometers
  other_gap = other.length.nanometers - wanted.length.nanometers
  max(gap, -gap) < max(other_gap, -other_gap) or (gap > 0 and gap == -other_gap)
}

// Whether this is the first of the guards that none is better than.
spec fn is_nearest(guards: [Guard], wanted: Guard, found: Guard) -> Bool {
  any at, guard in guards {
    guard == found
      and (every other in guards { not is_better(other, found, wanted) })
      and every earlier in 0..at { is_better(found, guards[earlier], wanted) }
  }
}

spec fn guards_at_hand(guards: [Guard], missing: [Missing]) -> [Guard] {
  guards.filter(guard => not is_missing(missing, guard))
}

spec fn last_line_for(missing: [Missing], key: Text) -> Source? {
  claim (result is not none) == any line in missing { key_of(line.name) == key }

  last = try missing.last()
  if key_of(last.name) == key {
    last.source
  } else {
    last_line_for(missing[..missing.size - 1], key)
  }
}

// A missing guard gives way to the nearest at hand, which remembers the last line that names it.
// Any other choice stays as it was.
spec fn is_choice_after(
  guards: [Guard],
  missing: [Missing],
  before: Choice?,
  after: Choice?,
) -> Bool {
  choice = before else return after is none
  :clip(guard) = choice.cut else return after == before
  line = last_line_for(missing, key_of(guard.name)) else return after == before
  after is some(replaced)
    and replaced.cut is :clip(stand_in)
    and is_nearest(guards_at_hand(guards, missing), guard, stand_in)
    and replaced == Choice { ..choice, cut: replaced.cut, sources: replaced.sources }
    and replaced.sources == choice.sources + [line]
}

spec fn is_applied(before: [Region], guards: [Guard], missing: [Missing], after: [Region]) -> Bool {
  after.size == before.size and every at, region in before {
    after[at] == Region { ..region, choice: after[at].choice }
      and is_choice_after(guards, missing, region.choice, after[at].choice)
  }
}

// Whether some region would have ended with the wanted guard, and ends with the other instead.
spec fn is_in_use(before: [Region], after: [Region], stand_in: StandIn) -> Bool {
  any at in 0..before.size {
    replaces(stand_in, choice_for(before, at), choice_for(after, at))
  }
}

spec fn replaces(stand_in: StandIn, before: Choice?, after: Choice?) -> Bool {
  stand_in.used != stand_in.wanted
    and before?.cut == Cut.clip(stand_in.wanted)
    and after?.cut == Cut.clip(stand_in.used)
}

// A choice that's no shorter than another is still no shorter once both have their stand-ins. So
// they can't turn a `longer` line into a shorter cut.
pub proof fn keep_their_order(guards: [Guard], missing: [Missing], short: Choice?, long: Choice?) {
  require every choice in [short, long] {
    if choice?.cut is some(:clip(guard)) { guards.has(guard) }
  }

  require is_no_shorter(long, short)
  claim every short_after: Choice? {
    every long_after: Choice? {
      if is_choice_after(guards, missing, short, short_after)
          and is_choice_after(guards, missing, long, long_after) {
        is_no_shorter(long_after, short_after)
      }
    }
  }
}

// `guards` are those of all the layers, and `missing` has all the lines, both in order. Only a
// region's own choice is replaced, so a part that inherited the guard inherits its stand-in.
pub fn apply(take dog: Dog, guards: [Guard], missing: [Missing]) -> Outcome {
  spec before = (old dog).regions
  claim fails
    == ((every guard in guards { is_missing(missing, guard) })
      and any at in 0..before.size { has_missing_guard(missing, choice_for(before, at)) })
  claim if fails NoGuardLeft(lack) { missing.last()?.source == lack.last_line }
  claim if succeeds { is_applied(before, guards, missing, result.dog.regions) }

  // No region ends with a missing guard.
  claim if succeeds {
    every at in 0..before.size {
      not has_missing_guard(missing, choice_for(result.dog.regions, at))
    }
  }

  // A region whose guard isn't missing keeps it, and one that's uncut stays uncut.
  claim if succeeds {
    every at in 0..before.size {
      has_missing_guard(missing, choice_for(before, at))
        or choice_for(result.dog.regions, at) == choice_for(before, at)
    }
  }

  // Every stand-in that a region ends with is listed, and no other.
  claim if succeeds {
    every stand_in: StandIn {
      result.stand_ins.has(stand_in) == is_in_use(before, result.dog.regions, stand_in)
    }
  }

  // With nothing missing, nothing changes.
  claim if missing.is_empty() { succeeds and result.dog.regions == before }

  last = missing.last() else return Outcome { dog, stand_ins: [] }
  lines = last_lines(missing)
  at_hand = guards.filter(guard => not lines.has(name_key(guard.name)))
  prove at_hand == guards_at_hand(guards, missing)
  var in_use = Set<StandIn>()
  for at in 0..dog.regions.size {
    invariant dog.regions.size == before.size and every other, region in before {
      if other < at {
        dog.regions[other] == Region { ..region, choice: dog.regions[other].choice }
          and is_choice_after(guards, missing, region.choice, dog.regions[other].choice)
      } else {
        dog.regions[other] == region
      }
    }

    invariant every listed: StandIn {
      in_use.has(listed) == any other in 0..at {
        replaces(listed, before[other].choice, dog.regions[other].choice)
      }
    }

    choice = dog.regions[at].choice else continue
    :clip(guard) = choice.cut else continue
    line = lines.get(name_key(guard.name)) else continue
    stand_in = nearest(at_hand, guard) else fail NoGuardLeft { last_line: last.source }
    dog.choose(at, choice.amended(:clip(stand_in), line))
    in_use.add(StandIn { wanted: guard, used: stand_in })
  }

  prove is_applied(before, guards, missing, dog.regions)
  prove every at in 0..before.size {
    is_choice_after(guards, missing, choice_for(before, at), choice_for(dog.regions, at))
  } by {
    parts_inherit_stand_ins(before, guards, missing, dog.regions, at)
  }

  proof own_choices_show_every_stand_in(before, guards, missing, dog.regions)
  Outcome { dog, stand_ins: in_declared_order(in_use, guards) }
}

fn in_declared_order(stand_ins: Set<StandIn>, guards: [Guard]) -> List<StandIn> {
  claim every stand_in: StandIn { result.has(stand_in) == stand_ins.has(stand_in) }

  var first_positions = Map<Guard, Int>()
  for at, guard in reverse guards { first_positions[guard] = at }

  stand_ins.keys().sorted_by(stand_in => first_positions[stand_in.wanted])
}

// Returns the last line that names each missing guard, by the key of its name.
fn last_lines(missing: [Missing]) -> Map<Text, Source> {
  claim every key: Text { result.get(key) == last_line_for(missing, key) }

  var lines = Map<Text, Source>()
  for at, line in missing {
    invariant every key: Text { lines.get(key) == last_line_for(missing[..at], key) }

    lines[name_key(line.name)] = line.source
  }

  lines
}

// Of two that are equally near, it's the longer, and of those with one length, the first.
fn nearest(guards: [Guard], wanted: Guard) -> Guard? {
  claim if result is some(found) { is_nearest(guards, wanted, found) } else { guards.is_empty() }

  guards.min_by(
    guard => ((guard.length.nanometers - wanted.length.nanometers).abs(), -guard.length.nanometers)
  )
}

// Gives a stand-in to each region that the layers have left with a missing guard.
import ./dog { Choice, Dog, Guard, Source }
import ./notation { name_key }

// A `missing` line, with the key of its guard's name.
pub data Missing { key: Text, source: Source }
pub data NoGuardLeft { last_line: Source }

// `guards` are those of all the layers, and `missing` has all the lines, both in order. Only a
// region's own choice is replaced, so a part that inherited the guard inherits its stand-in.
pub fn apply(take dog: Dog, guards: [Guard], missing: [Missing]) -> Dog {
  last = missing.last() else return dog
  lines = Map.of(missing, line => (line.key, line.source))
  at_hand = guards.filter(guard => not lines.has(name_key(guard.name)))
  for at in 0..dog.regions.size {
    choice = dog.regions[at].choice else continue
    :clip(guard) = choice.cut else continue
    line = lines.get(name_key(guard.name)) else continue
    stand_in = nearest(at_hand, guard) else fail NoGuardLeft { last_line: last.source }
    dog.choose(at, Choice { ..choice, cut: :clip(stand_in), moved_by: choice.moved_by + [line] })
  }

  dog
}

// Of two that are equally near, it's the longer, and of those with one length, the first.
fn nearest(guards: [Guard], wanted: Guard) -> Guard? {
  guards.min_by(
    guard => ((guard.length.nanometers - wanted.length.nanometers).abs(), -guard.length.nanometers)
  )
}

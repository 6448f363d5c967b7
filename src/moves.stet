// Moves a guard some steps longer or shorter, along the lengths of the guards that are declared.
import ./dog { Guard }

pub table Direction | sign: Int {
  longer            | 1
  shorter           | -1
}

pub type Steps = Int where 1 <= it <= 99
pub data Move { direction: Direction, steps: Steps }

pub spec fn is_beyond(direction: Direction, guard: Guard, from: Guard) -> Bool {
  match direction {
    :longer => guard.length.nanometers > from.length.nanometers
    :shorter => guard.length.nanometers < from.length.nanometers
  }
}

// A step goes to the first declared guard that's beyond this one, with no length between them.
spec fn guard_after_step(guards: [Guard], direction: Direction, from: Guard) -> Guard? {
  guards.first_where(
    next => is_beyond(direction, next, from) and not any between in guards {
      is_beyond(direction, between, from) and is_beyond(direction, next, between)
    }
  )
}

pub spec fn guard_after(guards: [Guard], direction: Direction, from: Guard, steps: Int) -> Guard? {
  decreases max(steps, 0)
  claim if steps > 0 and result is some(moved) {
    guards.has(moved) and is_beyond(direction, moved, from)
  }

  if steps <= 0 { return from }
  guard_after_step(guards, direction, try guard_after(guards, direction, from, steps - 1))
}

// Returns none if the move would go past the last guard.
pub fn Move.applied_to(self, from: Guard, guards: [Guard]) -> Guard? {
  claim result == guard_after(guards, @direction, from, @steps)

  var guard = from
  for _ in 0..@steps { guard = try step(guards, @direction, guard) }

  guard
}

fn step(guards: [Guard], direction: Direction, from: Guard) -> Guard? {
  claim result == guard_after_step(guards, direction, from)

  var nearest: Size? = none
  for at, guard in guards {
    if direction.rank(guard) <= direction.rank(from) { continue }
    if nearest is some(best) and direction.rank(guards[best]) <= direction.rank(guard) { continue }
    nearest = at
  }

  guards[try nearest]
}

// A guard that's further in this direction has a higher rank.
fn Direction.rank(self, guard: Guard) -> Int { @sign * guard.length.nanometers }

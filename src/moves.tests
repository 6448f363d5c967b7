import ./length

// These are out of order, and two have the same length.
fn declared() -> List<Guard> {
  [("blue", "1/2 in"), ("long", "1 in"), ("short", "3 mm"), ("steel", "12.7 mm")].map(
    ((name, written)) => Guard { name, length: length.parse(written) }
  )
}

fn moved(name: Str, direction: Direction, steps: Steps) -> Text? {
  guards = declared()
  from = guards.first_where(guard => guard.name == name) else panic("an unknown guard")
  Move { direction, steps }.applied_to(from, guards)?.name
}

test "a step goes to the first declared guard of the next different length" {
  expect moved("short", :longer, 1) == "blue"
  expect moved("long", :shorter, 1) == "blue"
  expect moved(each("blue", "steel"), :longer, 1) == "long"
  expect moved(each("blue", "steel"), :shorter, 1) == "short"
  expect moved("short", :longer, 2) == "long"
  expect moved("long", :shorter, 2) == "short"
}

test "a move doesn't stop at the last guard" {
  expect moved("short", :longer, each(3, 99)) is none
  expect moved("steel", :shorter, 2) is none
  expect moved("long", :longer, 1) is none
}

import ./samples { at_least, body, chosen, comb, leg, paw, sample_dog }

// Each conflict's area, the line that chose its guard, and the line that protects it.
fn found(dog: Dog) -> List<(Int, Int, Int)> {
  find(dog).map(
    conflict => (
      Int(conflict.area),
      conflict.sources[0].line_number,
      conflict.protection.source.line_number,
    )
  )
}

test "a guard may be exactly the minimum, but no shorter" {
  var dog = sample_dog()
  dog.protect(paw, at_least(10, line_number: 5))
  dog.choose(paw, chosen(comb(10)))
  expect found(dog) == []

  dog.choose(paw, chosen(comb(9), layer: 1, line_number: 6))
  expect found(dog) == [(paw, 6, 5)]
}

test "an inherited guard conflicts, until the area has a choice of its own" {
  var dog = sample_dog()
  dog.protect(paw, at_least(10, line_number: 5))
  dog.choose(body, chosen(comb(3), line_number: 6))
  expect found(dog) == [(paw, 6, 5)]

  dog.choose(paw, chosen(each(comb(13), :leave)))
  expect found(dog) == []
}

test "a protection covers the parts of its region" {
  var dog = sample_dog()
  dog.protect(body, at_least(10, line_number: 5))
  dog.choose(leg, chosen(comb(13)))
  dog.choose(paw, chosen(comb(3), line_number: 6))
  expect found(dog) == [(paw, 6, 5)]
}

test "a lower minimum doesn't replace a higher one, and every broken one is found" {
  var dog = sample_dog()
  dog.protect(paw, at_least(20, line_number: 5))
  dog.protect(paw, at_least(5, line_number: 6))
  dog.protect(leg, at_least(15, line_number: 7))
  dog.choose(paw, chosen(comb(10), line_number: 8))
  expect found(dog) == [(paw, 8, 5), (paw, 8, 7)]
}

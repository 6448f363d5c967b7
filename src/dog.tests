import ./samples { at_least, body, chosen, comb, leg, line, paw, sample_dog }

fn Dog.cuts(self) -> List<Cut?> { @choices().map(choice => choice?.cut) }

test "a region inherits from the nearest region that has a choice" {
  var dog = sample_dog()
  dog.choose(leg, chosen(comb(6)))
  expect dog.cuts() == [none, comb(6), comb(6), none]

  dog.choose(body, chosen(comb(13)))
  expect dog.cuts() == [comb(13), comb(6), comb(6), comb(13)]
}

test "a specific choice beats a broader one from a later layer" {
  var dog = sample_dog()
  dog.choose(paw, chosen(comb(3), layer: 0))
  dog.choose(body, chosen(:leave, layer: 1))
  expect dog.cuts() == [Cut.leave, Cut.leave, comb(3), Cut.leave]
}

test "a region has the highest minimum that covers it, in the innermost wording" {
  var dog = sample_dog()
  dog.protect(leg, Protection { minimum: length.parse("2 cm"), source: line(5) })
  dog.protect(paw, at_least(10))
  expect dog.minimums().map(minimum => minimum?.written else "-") == ["-", "2 cm", "2 cm", "-"]

  dog.protect(paw, at_least(20))
  expect dog.minimums().map(minimum => minimum?.written else "-") == ["-", "2 cm", "20 mm", "-"]
}

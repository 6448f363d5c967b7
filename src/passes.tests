import ./samples { at_least, body, chosen, comb, leg, paw, sample_dog, tail }

fn planned(dog: Dog) -> List<Text> {
  plan(dog).map(pass => {
    avoided = pass.avoid.map(at => " but not {dog.regions[at].name}").join("")
    "{pass.guard.name}: {dog.regions[pass.region].name}{avoided}"
  })
}

test "with no guards there are no passes" { expect planned(sample_dog()) == [] }

test "parts that share their region's guard share its pass" {
  var dog = sample_dog()
  dog.choose(body, chosen(comb(6)))
  dog.choose(paw, chosen(comb(6)))
  expect planned(dog) == ["comb 6: body"]
}

test "a pass steers around what stays longer or is left" {
  var dog = sample_dog()
  dog.choose(body, chosen(comb(6)))
  dog.choose(leg, chosen(comb(13)))
  dog.choose(tail, chosen(:leave))
  expect planned(dog) == ["comb 13: leg", "comb 6: body but not leg but not tail"]
}

test "a protected area is avoided even inside a part that the pass runs over" {
  var dog = sample_dog()
  dog.choose(body, chosen(comb(13)))
  dog.choose(leg, chosen(comb(3)))
  dog.choose(paw, chosen(comb(19)))
  dog.protect(paw, at_least(19))
  expect planned(dog) == ["comb 19: paw", "comb 13: body but not paw", "comb 3: leg but not paw"]
}

test "two guards of one length are kept apart, and each is put on once" {
  var dog = sample_dog()
  dog.choose(body, chosen(comb(6, "steel")))
  dog.choose(leg, chosen(comb(6, "blue")))
  dog.choose(paw, chosen(comb(6, "steel")))
  expect planned(dog) == ["blue 6: leg but not paw", "steel 6: body but not leg", "steel 6: paw"]
}

test "a conflict leaves no plan" {
  var dog = sample_dog()
  dog.choose(leg, chosen(comb(6)))
  dog.protect(paw, at_least(7))
  expect plan(dog) fails Refused { .. }
}

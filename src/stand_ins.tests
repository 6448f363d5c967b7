import ./length
import ./samples { body, chosen, leg, line, paw, sample_dog, tail }

// These are out of order. Two have the same length, and the last declares "blue" again.
fn declared() -> List<Guard> {
  [
    ("short", "4 mm"),
    ("blue", "1 cm"),
    ("long", "16 mm"),
    ("steel", "10 mm"),
    ("longest", "30 mm"),
    ("BLUE", "10 mm"),
  ].map(((name, written)) => Guard { name, length: length.parse(written) })
}

fn clip(name: Str) -> Choice {
  chosen(:clip(declared().first_where(guard => guard.name == name) else panic("an unknown guard")))
}

fn choices_of(dog: Dog) -> List<Choice?> { dog.choices().map(choice => copy choice) }

// The lines are numbered from 20.
fn without(names: [Text], dog: Dog) -> List<Choice?> {
  missing = List.filled_by(names.size, at => Missing { name: names[at], source: line(20 + at) })
  choices_of(apply(dog, declared(), missing).dog)
}

fn stand_in_for(name: Str, missing: [Text]) -> Text {
  var dog = sample_dog()
  dog.choose(body, clip(name))
  some(:clip(guard)) = without(missing, dog)[body]?.cut else panic("the body is uncut")
  guard.name
}

test "the stand-in is the nearest guard that isn't missing" {
  expect stand_in_for("longest", ["longest"]) == "long"
  expect stand_in_for("long", ["long", "blue"]) == "steel"
  expect stand_in_for("blue", ["blue"]) == "steel"
  expect stand_in_for("short", ["short", "blue", "steel", "long"]) == "longest"
}

test "of two that are equally near it's the longer, and of one length the first" {
  expect stand_in_for("blue", ["blue", "steel"]) == "long"
  expect stand_in_for(each("short", "long"), ["short", "long"]) == "blue"
}

test "a stand-in records the later missing line, and other choices stay as they were" {
  var dog = sample_dog()
  dog.choose(body, clip("steel"))
  dog.choose(leg, Choice { ..clip("longest"), sources: [line(9), line(10)] })
  dog.choose(tail, chosen(:leave))
  choices = without(["longest", "short", "longest"], dog)
  expect choices[each(leg, paw)]
    == Choice { ..clip("long"), sources: [line(9), line(10), line(22)] }
  expect choices[body] == clip("steel") and choices[tail] == chosen(:leave)
}

test "every guard may be missing, until a region needs one" {
  all: List<Text> = ["short", "blue", "long", "steel", "longest"]
  var dog = sample_dog()
  dog.choose(leg, chosen(:leave))
  expect without(all, dog) == choices_of(dog)

  dog.choose(paw, clip("short"))
  expect without(all, dog) fails NoGuardLeft { last_line: line(24) }
}

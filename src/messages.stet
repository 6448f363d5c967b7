// Explains why there's no card, by pointing to lines of the instructions.
import printf
import ./conflicts { Conflict }
import ./dog { Dog, Source }
import ./instructions { Problem }

const no_card = "No card was printed."

pub fn for_no_regions() -> Text {
  "Mistake: the instructions have no regions, so start with a line such as \"region dog\"\n\n{no_card}"
}

pub fn for_problems(problems: [Problem]) -> Text {
  var text = ""
  for problem in problems {
    text.add("Mistake: {printf.replace_control_chars(problem.message)}\n")
    if problem.earlier is some(earlier) { text.add(quote(earlier)) }
    if problem.source is some(source) { text.add(quote(source)) }
    text.add("\n")
  }

  "{text}{no_card}"
}

// A part isn't mentioned if it only repeats a conflict of a region around it.
pub fn for_conflicts(dog: Dog, conflicts: [Conflict]) -> Text {
  var text = "", areas_by_lines = Map<(Source, Source), Set<Size>>()
  for conflict in conflicts {
    Conflict { area, guard, chosen_at, protection } = conflict
    region = dog.regions[area]
    edit seen = areas_by_lines.get_or_insert((chosen_at, protection.source), Set())
    is_repeat = is_within_any(dog, area, seen)
    _ = seen.add(area)
    if is_repeat { continue }

    minimum = protection.minimum.written
    text.add("Conflict: \"{region.name}\" must keep at least {minimum}, ")
    text.add("but guard {guard.name} leaves {guard.length.written}\n")
    text.add(quote(chosen_at) + quote(protection.source))
    text.add(
      "  Give \"{region.name}\" a guard of {minimum} or more, or write \"leave {region.name}\".\n\n"
    )
  }

  "{text}{no_card}"
}

fn is_within_any(dog: Dog, area: Size, others: Set<Size>) -> Bool {
  if others.is_empty() { return false }

  var outer = area
  while not others.has(outer) { outer = dog.regions[outer].parent else return false }
  true
}

fn quote(source: Source) -> Text {
  shown = printf.replace_control_chars("{source.place()}: {source.text.replace("\t", " ")}")
  "  {shown}\n"
}

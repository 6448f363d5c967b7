// Explains why there's no card, by pointing to lines of the instructions.
import printf
import ./advice { Advice }
import ./conflicts { Conflict }
import ./dog { Source }
import ./instructions { Instructions }
import ./problems { Problem }

const no_card = "No card was printed."

pub fn for_problems(problems: [Problem]) -> Text {
  var text = ""
  for problem in problems {
    text.add("Mistake: {printf.replace_control_chars(problem.message)}\n")
    if problem.earlier is some(earlier) { text.add(quote(earlier)) }
    if problem.source is some(source) { text.add(quote(source)) }
    text.add("\n")
  }

  "{text}{no_card}"
}

pub fn for_conflicts(instructions: Instructions, given: [Advice]) -> Text {
  var text = ""
  for advice in given {
    Conflict { area, guard, sources, protection } = advice.conflict
    name = instructions.dog.regions[area].name
    text.add("Conflict: \"{name}\" must keep at least {protection.minimum.written}, ")
    text.add("but guard {guard.name} leaves {guard.length.written}\n")
    text.add(sources.map(quote).join("") + quote(protection.source))
    text.add("  Give \"{name}\" a guard of {advice.minimum.written} or more, ")
    text.add("or write \"leave {name}\"")
    if advice.replaces_cut { text.add(", in place of its cut in that layer") }
    text.add(".\n\n")
  }

  // A missing guard that's long enough may have a stand-in that isn't. And a new guard may become
  // another area's stand-in, which is only sure to be harmless if it's the longest at hand.
  if instructions.has_missing_guards {
    text.add("Choose guards that aren't missing, ")
    text.add("and declare a new one only if none of those is long enough.\n\n")
  }

  "{text}{no_card}"
}

fn quote(source: Source) -> Text {
  shown = printf.replace_control_chars("{source.place()}: {source.text.replace("\t", " ")}")
  "  {shown}\n"
}

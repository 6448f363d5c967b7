// Lays out the card: the passes under their guards, and then how each region ends up.
import printf
import unicode
import ./dog { Choice, Dog, Guard, Region, choice_for, is_highest_minimum, is_within }
import ./instructions { Instructions }
import ./length { Length }
import ./passes { Pass }
import ./stand_ins { StandIn }

// What the card says about a region.
data Summary {
  choice: Choice?,
  minimum: Length?,          // the highest that covers it
  pass_number: Int? = none,  // the pass that finishes it
  has_protected_part: Bool,
}

pub fn render(instructions: Instructions, plan: [Pass]) -> Text {
  layers = printf.replace_control_chars(instructions.layer_names.join(", "))
  summaries = summarize(instructions.dog, plan)
  sections = [
    "CLIP CARD\nLayers: {layers}\n" + instructions.stand_ins.map(announcement).join(""),
    pass_list(instructions.dog, plan, summaries),
    region_table(instructions.dog, summaries),
  ]

  sections.join("\n")
}

fn announcement(stand_in: StandIn) -> Text {
  StandIn { wanted, used } = stand_in
  ending = if used.length.nanometers < wanted.length.nanometers { ", which is SHORTER" } else { "" }
  "Missing {with_length(wanted)}: using {with_length(used)}{ending}\n"
}

fn with_length(guard: Guard) -> Text { "{guard.name} ({guard.length.written})" }

// Whether a region has a protected part at any depth.
spec fn has_protected_part(regions: [Region], at: Int) -> Bool {
  any inner, region in regions {
    inner != at and is_within(regions, inner, at) and not region.protections.is_empty()
  }
}

fn summarize(dog: Dog, plan: [Pass]) -> List<Summary> {
  claim result.size == dog.regions.size
  claim every at, summary in result {
    summary.choice == choice_for(dog.regions, at)
      and is_highest_minimum(dog.regions, at, summary.minimum)
      and summary.has_protected_part == has_protected_part(dog.regions, at)
  }

  choices = dog.choices()
  minimums = dog.minimums()
  is_protected = dog.regions.map(region => not region.protections.is_empty())
  have_protected_parts = dog.have_marked_parts(is_protected)
  var summaries = List.filled_by(dog.regions.size, at => Summary {
    choice: choices[at],
    minimum: minimums[at],
    has_protected_part: have_protected_parts[at],
  })

  for index, pass in plan { summaries[pass.region].pass_number = index + 1 }

  for at, region in dog.regions {
    parent = region.parent else continue
    if summaries[at].choice?.cut is some(:clip(_)) and summaries[at].pass_number is none {
      summaries[at].pass_number = summaries[parent].pass_number
    }
  }

  summaries
}

fn pass_list(dog: Dog, plan: [Pass], summaries: [Summary]) -> Text {
  if plan.is_empty() { return "Nothing to clip.\n" }

  var text = ""
  for index, pass in plan {
    if index == 0 or plan[index - 1].guard != pass.guard {
      if index > 0 { text.add("\n") }
      text.add("Guard {with_length(pass.guard)}\n")
    }

    label = "  [ ] {index + 1}. "
    text.add("{label}Clip {dog.regions[pass.region].name}\n")
    indent = " ".repeat(label.size + 2)
    for at in pass.avoid {
      text.add("{indent}steer around {dog.regions[at].name}{warning(summaries[at])}\n")
    }
  }

  text
}

fn warning(summary: Summary) -> Text {
  var notes = List<Text>()
  if summary.minimum is some(minimum) { notes.push("PROTECTED, at least {minimum.written}") }
  if summary.has_protected_part { notes.push("has a PROTECTED part") }
  if notes.is_empty() { "" } else { " ({notes.join("; ")})" }
}

fn region_table(dog: Dog, summaries: [Summary]) -> Text {
  var rows: List<List<Text>> = [["Region", "Ends at", "Pass", "Minimum", "Chosen at"]]
  for (at, depth) in outline(dog) {
    summary = summaries[at]
    rows.push([
      "  ".repeat(depth) + dog.regions[at].name,
      if summary.choice?.cut is some(:clip(guard)) { guard.length.written } else { "uncut" },
      if summary.pass_number is some(number) { "{number}" } else { "-" },
      summary.minimum?.written else "-",
      if summary.choice is some(choice) { chosen_at(choice) } else { "-" },
    ])
  }

  unicode.format_table(rows, [])
}

fn chosen_at(choice: Choice) -> Text { choice.sources.map(source => source.place()).join(", ") }

// Lists each region with its depth, followed by its parts.
fn outline(dog: Dog) -> List<(Size, Int)> {
  var parts = List.filled(dog.regions.size, List<Size>()), waiting = List<(Size, Int)>()
  for at, region in reverse dog.regions {
    if region.parent is some(parent) { parts[parent].push(at) } else { waiting.push((at, 0)) }
  }

  var listed = List<(Size, Int)>()
  while waiting.pop() is some((at, depth)) {
    listed.push((at, depth))
    for part in parts[at] { waiting.push((part, depth + 1)) }
  }

  listed
}

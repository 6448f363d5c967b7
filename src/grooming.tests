// Grooms a model dog by following the printed card, and compares its coat with what model.tests
// asks for. drafts.tests writes the files. These tests call nothing of the program's but main.
import server/scenarios { CommandResult }
import ./drafts { Draft, Mistake, Pick, Picks, Risk, Step }
import ./model { Action, Conflict, Guard, Line, Minimum, Model, Region, StandIn }
import ./runs { caution, refusal, run_on }

const full_coat = 1000

type Shape = List<Pick> where it.size <= 12

data Avoided { region: Region, warning: Text }
data Pass { guard: Guard, region: Region, avoided: List<Avoided> }

fn Pass.touches(self, region: Region) -> Bool {
  @region.contains(region) and not @avoided.any(avoided => avoided.region.contains(region))
}

fn region_named(said: Model, name: Str) -> Region {
  said.regions.first_where(region => region.name == name) else panic("an unknown region")
}

fn read_passes(said: Model, lines: [Str]) -> List<Pass> {
  var passes = List<Pass>(), guards = List<Guard>()
  for line in lines {
    text = line.trim()
    if text.strip_prefix("[ ] {passes.size + 1}. Clip ") is some(name) {
      region = region_named(said, name)
      passes.push(Pass { guard: guards[guards.size - 1], region, avoided: [] })
    } else if text.strip_prefix("steer around ") is some(rest) {
      (name, warning) = rest.cut_text(" (")
      avoided = Avoided {
        region: region_named(said, name),
        warning: (warning else "").trim_suffix(")"),
      }

      passes[passes.size - 1].avoided.push(avoided)
    } else if Guard.all.first_where(guard => text == "Guard {guard.name} ({guard.written})")
        is some(guard) {
      guards.push(guard)
    } else {
      expect text == "" or text == "Nothing to clip."
    }
  }

  expect lines.has("Nothing to clip.") == passes.is_empty()
  expect Set.of(guards).size == guards.size
  expect guards.map(guard => -guard.tenths).is_sorted()
  passes
}

// A pass is listed once, and steers around only the parts in its way that it mustn't touch.
fn check_pass(said: Model, passes: [Pass], pass: Pass) {
  expect said.guard_for(pass.region) == pass.guard and said.at_hand().has(pass.guard)
  expect passes.count(other => other.guard == pass.guard and other.region == pass.region) == 1
  for avoided in pass.avoided {
    region = avoided.region
    expect pass.region.contains(region) and region != pass.region
    expect pass.avoided.count(other => other.region.contains(region)) == 1
    expect said.guard_for(region) != pass.guard
    expect (said.guard_for(region)?.tenths else full_coat) >= pass.guard.tenths

    var warnings = List<Text>()
    if said.minimum_for(region) is some(minimum) {
      warnings.push("PROTECTED, at least {minimum.written}")
    }

    if said.protections.any(
      protection => region.contains(protection.region) and protection.region != region
    ) {
      warnings.push("has a PROTECTED part")
    }

    expect avoided.warning == warnings.join("; ")
  }
}

// Grooms one region, and checks that its row in the table says what happened to it.
fn check_coat(said: Model, passes: [Pass], region: Region, row: Str) {
  var coat = full_coat
  var last: (Int, Guard)? = none
  for at, pass in passes {
    if pass.touches(region) {
      coat = min(coat, pass.guard.tenths)
      last = (at + 1, pass.guard)
    }
  }

  wanted = said.guard_for(region)
  expect last.map(finish => finish.1) == wanted
  expect coat == (wanted?.tenths else full_coat)
  expect said.protections.all(
    protection => not protection.region.contains(region) or coat >= protection.minimum.tenths
  )

  ending = if last is some((number, guard)) { "{guard.written} {number}" } else { "uncut -" }
  minimum = said.minimum_for(region)?.written else "-"
  place = if said.deciding(region) is some(choice) {
    choice.sources.map(line => line.place).join(", ")
  } else {
    "-"
  }

  expect row.starts_with("  ".repeat(region.path.size - 1) + region.name)
  expect row.words().list().join(" ") == "{region.name} {ending} {minimum} {place}"
}

fn announced(stand_in: StandIn) -> Text {
  StandIn { lost, used } = stand_in
  "Missing {lost.name} ({lost.written}): using {used.name} ({used.written})"
    + if used.tenths < lost.tenths { ", which is SHORTER" } else { "" }
}

fn check_card(said: Model, card: Str) {
  lines = card.lines()
  expect lines[0] == "CLIP CARD" and lines[1] == "Layers: {said.layer_names.join(", ")}"

  heading_size = lines.find("") else panic("a blank line ends the heading")
  expect lines[2..heading_size].map(line => copy line) == said.stand_ins().map(announced)

  first_row = lines.size - said.regions.size
  expect lines[first_row - 1].starts_with("Region ")
  passes = read_passes(said, lines[heading_size..first_row - 1])
  for pass in passes { check_pass(said, passes, pass) }
  for at, region in said.regions.sorted_by(region => region.path) {
    check_coat(said, passes, region, lines[first_row + at])
  }
}

fn quoted(line: Line) -> Text { "\n  {line.place}: {line.text}" }

fn explained(said: Model, conflict: Conflict) -> Text {
  name = conflict.region.name
  highest = said.minimum_for(conflict.region) else panic("a conflict has a protection")
  is_cut_in_last_layer = said.layer.choices.any(choice => choice.region == conflict.region)
  "Conflict: \"{name}\" must keep at least {conflict.protection.minimum.written}, "
    + "but guard {conflict.guard.name} leaves {conflict.guard.written}"
    + conflict.choice.sources.map(quoted).join("")
    + quoted(conflict.protection.line)
    + "\n  Give \"{name}\" a guard of {highest.written} or more, or write \"leave {name}\""
    + if is_cut_in_last_layer { ", in place of its cut in that layer." } else { "." }
}

// Two lines that conflict are shown once for each region that has that choice as its own, and for
// each other region unless they also conflict in a region around it.
fn check_conflicts(said: Model, conflicts: [Conflict], message: Str) {
  shown = conflicts.filter(
    conflict => conflict.choice.region == conflict.region
      or not conflicts.any(
        other => other.region != conflict.region
          and other.region.contains(conflict.region)
          and other.choice.sources[0] == conflict.choice.sources[0]
          and other.protection.line == conflict.protection.line
      )
  )
  var expected =
    Set.of(shown.map(conflict => explained(said, conflict))).keys() + ["No card was printed.\n"]
  if not said.missing_lines.is_empty() { expected.push(caution) }
  expect message.split_text("\n\n").map(part => copy part).sorted() == expected.sorted()
}

// Each mistake ends with its own line or names its empty file, and they come in the files' order.
fn check_mistakes(mistakes: [Mistake], message: Str) {
  parts = message.split_text("\n\n").list()
  expect parts.size == mistakes.size + 1 and parts.last() == "No card was printed.\n"
  for at, mistake in mistakes {
    match mistake {
      :line(line) => {
        expect parts[at].starts_with("Mistake: ") and parts[at].ends_with(quoted(line))
      }
      :twin(twin, first) => {
        expect parts[at]
          == "Mistake: \"{twin.name}\" is too like \"{first.name}\"{quoted(first.line)}{quoted(twin.line)}"
      }
      :empty_file(name) => {
        expect parts[at]
          == "Mistake: {name} has no instructions (if that's meant, give it a \"layer NAME\" line)"
      }
    }
  }
}

// Runs the program on the files that have these lines.
fn run_on_lines(files: [List<Text>]) -> CommandResult {
  run_on(List.filled_by(files.size, at => (drafts.file_name(at), files[at].join("\n"))))
}

fn groom(draft: Draft) {
  said = draft.model
  result = run_on_lines(draft.files)
  if not draft.mistakes.is_empty() {
    expect result.exit_code == 1 and result.stdout == ""
    check_mistakes(draft.mistakes, result.stderr)
  } else if not said.outcome.misfits.is_empty() {
    expected = said.outcome.misfits.map(misfit => "Mistake: {misfit.message}{quoted(misfit.line)}")
    expect result == refusal(expected.join("\n\n"))
  } else if said.lacks_stand_in() {
    last = said.missing_lines[said.missing_lines.size - 1].line
    expect result == refusal("Mistake: every guard is missing{quoted(last)}")
  } else if said.conflicts().is_empty() {
    expect result.exit_code == 0 and result.stderr == ""
    check_card(said, result.stdout)
  } else {
    expect result.exit_code == 1 and result.stdout == ""
    check_conflicts(said, said.conflicts(), result.stderr)
  }
}

test "any notes give the right coat, or the right conflicts" (shape: Shape, steps: List<Step>)
    with scenarios {
  groom(drafts.write(shape, steps))
}

test "notes with no conflict give the right coat" (shape: Shape, steps: List<Step>) with scenarios {
  groom(drafts.write_without_conflicts(shape, steps))
}

test "exactly the lines and files that can't be used are reported" (shape: Shape, risks: List<Risk>)
    with scenarios {
  var draft = drafts.write(shape, [])
  for risk in risks { draft.risk(risk) }
  draft.end_file()
  groom(draft)
}

// Plain lists of steps seldom move a guard twice, so these begin with a guard, and have many moves.
type Changes = List<(Picks, Action)> where it.size <= 4
data Visit { guard: Guard, nudged: Picks, is_longer: Bool, changes: Changes, step: Step }
type Visits = List<Visit> where it.size <= 6

fn visit_steps(visits: Visits) -> List<Step> {
  var steps: List<Step> = [:clip([0, 1], :blue), :clip([2, 3], :steel)]
  for visit in visits {
    steps.append([:next_layer, :declare(visit.guard)])
    steps.push(:change(visit.nudged, if visit.is_longer { :longer(1) } else { :shorter(1) }))
    for (picks, action) in visit.changes { steps.push(:change(picks, action)) }
    steps.push(visit.step)
  }

  steps
}

test "layers of changes give the right coat, or the right conflicts" (shape: Shape, visits: Visits)
    with scenarios {
  steps = visit_steps(visits)
  groom(
    drafts.write(shape, if each(false, true) { steps + [:protect([0, 2], :high)] } else { steps })
  )
}

test "exactly the moves that can't be made are reported" (
  shape: Shape,
  visits: Visits,
  changes: Changes,
) with scenarios {
  var draft = drafts.write(shape, visit_steps(visits) + [:next_layer])
  for (picks, action) in changes { draft.change_anyway(picks, action) }
  groom(draft)
}

// Either the few guards that are listed go missing, or all the others do.
type Few = List<Guard> where it.size <= 3
data Shortage { guards: Few, is_all_but: Bool }

fn Shortage.lost(self) -> List<Guard> {
  if @is_all_but { Guard.all.filter(guard => not @guards.has(guard)) } else { @guards }
}

// Every guard is declared and used, so that each can go missing and each can stand in.
fn steps_using_every_guard() -> List<Step> {
  List.filled_by(Guard.all.size, at => Step.clip([Pick(at)], Guard.all[at]))
}

test "missing guards give the right coat, the right conflicts or a mistake" (
  shape: Shape,
  visits: Visits,
  shortage: Shortage,
  protected: Picks?,
  respelled: Few,
) with scenarios {
  var steps = visit_steps(visits)
  if each(false, true) { steps.append(steps_using_every_guard()) }
  if protected is some(picks) { steps.push(:protect(picks, :exact)) }
  var draft = drafts.write(shape, steps)
  for guard in shortage.lost() { draft.mark_missing(guard) }
  for guard in respelled { draft.risk(:guard_again(guard, guard)) }
  groom(draft)
}

// Each of `marked` picks a line to put a mark before, so a line may get several.
test "byte-order marks before lines change nothing" (risks: List<Risk>, marked: List<u8>)
    with scenarios {
  var draft = drafts.write([], [])
  for risk in risks { draft.risk(risk) }

  // Each file's lines end with a blank one, which may get marks too.
  var files = draft.files.map(lines => lines + [""])
  expected = run_on_lines(files)
  for edit lines in files {
    for pick in marked {
      at = Int(pick) % lines.size
      lines[at].insert(0, "\u{feff}")
    }
  }

  expect run_on_lines(files) == expected
}

// The ways to follow a conflict's advice.
type Way = leave | guard_as_advised | longer_guard
type Ways = List<Way> where it.size > 0

// Takes a region out of the last layer's `clip` lines, and comments out any that has no others.
fn remove_cut(edit lines: List<Text>, name: Str) {
  start = lines.find_last_where(line => line.starts_with("layer ")) else 0
  for edit line in lines[start..] {
    (names, some(guard)) = (line.strip_prefix("clip ") else continue).cut(':') else continue
    others = names.split_text(", ").filter(other => other.lower_ascii() != name)
    line = if others.is_empty() { "// {line}" } else { "clip {others.join(", ")}:{guard}" }
  }
}

// Edits the last file as a groomer would who knows only what the message says, and the guards at
// hand.
fn follow_advice(edit lines: List<Text>, message: Str, ways: Ways, at_hand: [Guard]) {
  var settled = Set<Text>()
  for line in message.lines() {
    ["  Give ", name, advice, _, ending] = line.split('"').list() else continue
    if not settled.add(name) { continue }

    if ending == ", in place of its cut in that layer." { remove_cut(edit lines, name) }
    way = ways[(settled.size - 1) % ways.size]
    if way == :leave {
      lines.push("leave {name}")
      continue
    }

    (advised, _) = advice.trim_prefix(" a guard of ").cut_text(" or more")
    minimum =
      Minimum.all.first_where(known => known.written == advised) else panic("an unknown length")
    long_enough =
      at_hand.filter(guard => guard.tenths >= minimum.tenths).sorted_by(guard => guard.tenths)
    if message.contains(caution) and not long_enough.is_empty() {
      guard = long_enough[if way == :longer_guard { long_enough.size - 1 } else { 0 }]
      lines.push("clip {name}: {guard.name}")
    } else {
      lines.push("guard for {name}: {if way == :longer_guard { "2 in" } else { advised }}")
      lines.push("clip {name}: for {name}")
    }
  }
}

fn check_advice(draft: Draft, ways: Ways) {
  var files = draft.files
  message = run_on_lines(files).stderr
  last = files.size - 1
  follow_advice(edit files[last], message, ways, draft.model.at_hand())

  result = run_on_lines(files)
  expect result is CommandResult { exit_code: 0, stderr: "", .. }
  expect result.stdout.starts_with("CLIP CARD\n")
}

test "following every conflict's advice gives a card" (shape: Shape, steps: List<Step>, ways: Ways)
    with scenarios {
  check_advice(drafts.write(shape, steps), ways)
}

test "following the advice gives a card after layers of changes" (
  shape: Shape,
  visits: Visits,
  protected: Picks,
  ways: Ways,
) with scenarios {
  check_advice(drafts.write(shape, visit_steps(visits) + [:protect(protected, :high)]), ways)
}

test "following the advice gives a card when guards are missing" (
  shape: Shape,
  shortage: Shortage,
  protected: (Picks, Picks),
  ways: Ways,
) with scenarios {
  protections: List<Step> = [:protect(protected.0, :exact), :protect(protected.1, :high)]
  missing_lines = shortage.lost().map(guard => Step.missing(guard))
  check_advice(drafts.write(shape, steps_using_every_guard() + protections + missing_lines), ways)
}

// Grooms a model dog by following the printed card, and compares its coat with what the spec asks
// for. The model calls nothing of the program's but main.
import server/scenarios { CommandResult }
import ./notes {
  Area, Clash, Comb, Fault, Line, Minimum, Notes, Order, Pick, Picks, Risk, Step, Swap, Verb,
}
import ./runs { caution, refusal, run_on }

const full_coat = 1000

type Shape = List<Pick> where it.size <= 12

data Avoided { area: Area, warning: Text }
data Stroke { comb: Comb, area: Area, avoided: List<Avoided> }

fn Stroke.touches(self, area: Area) -> Bool {
  @area.contains(area) and not @avoided.any(avoided => avoided.area.contains(area))
}

fn area_named(said: Notes, name: Str) -> Area {
  said.areas.first_where(area => area.name == name) else panic("an unknown region")
}

fn read_strokes(said: Notes, lines: [Str]) -> List<Stroke> {
  var strokes = List<Stroke>(), combs = List<Comb>()
  for line in lines {
    text = line.trim()
    if text.strip_prefix("[ ] {strokes.size + 1}. Clip ") is some(name) {
      area = area_named(said, name)
      strokes.push(Stroke { comb: combs[combs.size - 1], area, avoided: [] })
    } else if text.strip_prefix("steer around ") is some(rest) {
      (name, warning) = rest.cut_text(" (")
      avoided = Avoided {
        area: area_named(said, name),
        warning: (warning else "").trim_suffix(")"),
      }

      strokes[strokes.size - 1].avoided.push(avoided)
    } else if Comb.all.first_where(comb => text == "Guard {comb.name} ({comb.written})")
        is some(comb) {
      combs.push(comb)
    } else {
      expect text == "" or text == "Nothing to clip."
    }
  }

  expect lines.has("Nothing to clip.") == strokes.is_empty()
  expect Set.of(combs).size == combs.size
  expect combs.map(comb => -comb.tenths).is_sorted()
  strokes
}

// A pass is listed once, and steers around only the parts in its way that it mustn't touch.
fn check_stroke(said: Notes, strokes: [Stroke], stroke: Stroke) {
  expect said.comb_for(stroke.area) == stroke.comb and said.at_hand().has(stroke.comb)
  expect strokes.count(other => other.comb == stroke.comb and other.area == stroke.area) == 1
  for avoided in stroke.avoided {
    area = avoided.area
    expect stroke.area.contains(area) and area != stroke.area
    expect stroke.avoided.count(other => other.area.contains(area)) == 1
    expect said.comb_for(area) != stroke.comb
    expect (said.comb_for(area)?.tenths else full_coat) >= stroke.comb.tenths

    var warnings = List<Text>()
    if said.minimum_for(area) is some(minimum) {
      warnings.push("PROTECTED, at least {minimum.written}")
    }

    if said.limits.any(limit => area.contains(limit.area) and limit.area != area) {
      warnings.push("has a PROTECTED part")
    }

    expect avoided.warning == warnings.join("; ")
  }
}

fn lines_of(order: Order) -> List<Line> { [order.line] + order.moves }

// Grooms one region, and checks that its row in the table says what happened to it.
fn check_coat(said: Notes, strokes: [Stroke], area: Area, row: Str) {
  var coat = full_coat
  var last: (Int, Comb)? = none
  for at, stroke in strokes {
    if stroke.touches(area) {
      coat = min(coat, stroke.comb.tenths)
      last = (at + 1, stroke.comb)
    }
  }

  wanted = said.comb_for(area)
  expect last.map(finish => finish.1) == wanted
  expect coat == (wanted?.tenths else full_coat)
  expect said.limits.all(limit => not limit.area.contains(area) or coat >= limit.minimum.tenths)

  ending = if last is some((number, comb)) { "{comb.written} {number}" } else { "uncut -" }
  minimum = said.minimum_for(area)?.written else "-"
  place = if said.deciding(area) is some(order) {
    lines_of(order).map(line => line.place).join(", ")
  } else {
    "-"
  }

  expect row.starts_with("  ".repeat(area.path.size - 1) + area.name)
  expect row.words().list().join(" ") == "{area.name} {ending} {minimum} {place}"
}

fn announced(swap: Swap) -> Text {
  Swap { lost, used } = swap
  "Missing {lost.name} ({lost.written}): using {used.name} ({used.written})"
    + if used.tenths < lost.tenths { ", which is SHORTER" } else { "" }
}

fn check_card(said: Notes, card: Str) {
  lines = card.lines()
  expect lines[0] == "CLIP CARD" and lines[1] == "Layers: {said.layers.join(", ")}"

  heading_size = lines.find("") else panic("a blank line ends the heading")
  expect lines[2..heading_size].map(line => copy line) == said.swaps().map(announced)

  first_row = lines.size - said.areas.size
  expect lines[first_row - 1].starts_with("Region ")
  strokes = read_strokes(said, lines[heading_size..first_row - 1])
  for stroke in strokes { check_stroke(said, strokes, stroke) }
  for at, area in said.areas.sorted_by(area => area.path) {
    check_coat(said, strokes, area, lines[first_row + at])
  }
}

fn quoted(line: Line) -> Text { "\n  {line.place}: {line.text}" }

fn explained(said: Notes, clash: Clash) -> Text {
  name = clash.area.name
  highest = said.minimum_for(clash.area) else panic("a clash has a limit")
  is_cut_in_last_layer =
    said.orders.any(order => order.area == clash.area and order.layer == said.layers.size)
  "Conflict: \"{name}\" must keep at least {clash.limit.minimum.written}, "
    + "but guard {clash.comb.name} leaves {clash.comb.written}"
    + lines_of(clash.order).map(quoted).join("")
    + quoted(clash.limit.line)
    + "\n  Give \"{name}\" a guard of {highest.written} or more, or write \"leave {name}\""
    + if is_cut_in_last_layer { ", in place of its cut in that layer." } else { "." }
}

// Two lines that conflict are shown once for each area that has that choice as its own, and for
// each other area unless they also conflict in a region around it.
fn check_conflicts(said: Notes, clashes: [Clash], message: Str) {
  shown = clashes.filter(
    clash => clash.order.area == clash.area
      or not clashes.any(
        other => other.area != clash.area
          and other.area.contains(clash.area)
          and other.order.line == clash.order.line
          and other.limit.line == clash.limit.line
      )
  )
  var expected =
    Set.of(shown.map(clash => explained(said, clash))).keys() + ["No card was printed.\n"]
  if not said.losses.is_empty() { expected.push(caution) }
  expect message.split_text("\n\n").map(part => copy part).sorted() == expected.sorted()
}

// Each mistake ends with its own line or names its empty file, and they come in the files' order.
fn check_mistakes(mistakes: [Fault], message: Str) {
  parts = message.split_text("\n\n").list()
  expect parts.size == mistakes.size + 1 and parts.last() == "No card was printed.\n"
  for at, mistake in mistakes {
    match mistake {
      :line(line) => {
        expect parts[at].starts_with("Mistake: ") and parts[at].ends_with(quoted(line))
      }
      :twin(twin, first) => {
        expect parts[at]
          == "Mistake: \"{twin.name}\" is too like \"{first.name}\"{quoted(first.line)}{quoted(twin.line)}"
      }
      :empty_file(name) => {
        expect parts[at]
          == "Mistake: {name} has no instructions (if that's meant, give it a \"layer NAME\" line)"
      }
    }
  }
}

// Runs the program on the files that have these lines.
fn run_on_lines(files: [List<Text>]) -> CommandResult {
  run_on(List.filled_by(files.size, at => (notes.file_name(at), files[at].join("\n"))))
}

fn groom(said: Notes) {
  result = run_on_lines(said.files)
  if not said.mistakes.is_empty() {
    expect result.exit_code == 1 and result.stdout == ""
    check_mistakes(said.mistakes, result.stderr)
  } else if not said.snags.is_empty() {
    expected = said.snags.map(snag => "Mistake: {snag.message}{quoted(snag.line)}")
    expect result == refusal(expected.join("\n\n"))
  } else if said.lacks_stand_in() {
    last = said.losses[said.losses.size - 1].line
    expect result == refusal("Mistake: every guard is missing{quoted(last)}")
  } else if said.clashes().is_empty() {
    expect result.exit_code == 0 and result.stderr == ""
    check_card(said, result.stdout)
  } else {
    expect result.exit_code == 1 and result.stdout == ""
    check_conflicts(said, said.clashes(), result.stderr)
  }
}

test "any notes give the right coat, or the right conflicts" (shape: Shape, steps: List<Step>)
    with scenarios {
  groom(notes.write(shape, steps))
}

test "notes with no conflict give the right coat" (shape: Shape, steps: List<Step>) with scenarios {
  groom(notes.write_without_clashes(shape, steps))
}

test "exactly the lines and files that can't be used are reported" (shape: Shape, risks: List<Risk>)
    with scenarios {
  var said = notes.write(shape, [])
  for risk in risks { said.risk(risk) }
  said.end_file()
  groom(said)
}

// Plain lists of steps seldom move a guard twice, so these begin with a guard, and have many moves.
type Changes = List<(Picks, Verb)> where it.size <= 4
data Visit { comb: Comb, nudged: Picks, is_longer: Bool, changes: Changes, step: Step }
type Visits = List<Visit> where it.size <= 6

fn visit_steps(visits: Visits) -> List<Step> {
  var steps: List<Step> = [:clip([0, 1], :blue), :clip([2, 3], :steel)]
  for visit in visits {
    steps.append([:next_layer, :declare(visit.comb)])
    steps.push(:change(visit.nudged, if visit.is_longer { :longer(1) } else { :shorter(1) }))
    for (picks, verb) in visit.changes { steps.push(:change(picks, verb)) }
    steps.push(visit.step)
  }

  steps
}

test "layers of changes give the right coat, or the right conflicts" (shape: Shape, visits: Visits)
    with scenarios {
  steps = visit_steps(visits)
  groom(
    notes.write(shape, if each(false, true) { steps + [:protect([0, 2], :high)] } else { steps })
  )
}

test "exactly the moves that can't be made are reported" (
  shape: Shape,
  visits: Visits,
  changes: Changes,
) with scenarios {
  var said = notes.write(shape, visit_steps(visits) + [:next_layer])
  for (picks, verb) in changes { said.change_anyway(picks, verb) }
  groom(said)
}

// Either the few combs that are listed go missing, or all the others do.
type Few = List<Comb> where it.size <= 3
data Shortage { combs: Few, is_all_but: Bool }

fn Shortage.lost(self) -> List<Comb> {
  if @is_all_but { Comb.all.filter(comb => not @combs.has(comb)) } else { @combs }
}

// Every comb is declared and used, so that each can go missing and each can stand in.
fn steps_using_every_comb() -> List<Step> {
  List.filled_by(Comb.all.size, at => Step.clip([Pick(at)], Comb.all[at]))
}

test "missing guards give the right coat, the right conflicts or a mistake" (
  shape: Shape,
  visits: Visits,
  shortage: Shortage,
  protected: Picks?,
  respelled: Few,
) with scenarios {
  var steps = visit_steps(visits)
  if each(false, true) { steps.append(steps_using_every_comb()) }
  if protected is some(picks) { steps.push(:protect(picks, :exact)) }
  var said = notes.write(shape, steps)
  for comb in shortage.lost() { said.lose(comb) }
  for comb in respelled { said.risk(:guard_again(comb, comb)) }
  groom(said)
}

// Each of `marked` picks a line to put a mark before, so a line may get several.
test "byte-order marks before lines change nothing" (risks: List<Risk>, marked: List<u8>)
    with scenarios {
  var said = notes.write([], [])
  for risk in risks { said.risk(risk) }

  // Each file's lines end with a blank one, which may get marks too.
  var files = said.files.map(lines => lines + [""])
  expected = run_on_lines(files)
  for edit lines in files {
    for pick in marked {
      at = Int(pick) % lines.size
      lines[at].insert(0, "\u{feff}")
    }
  }

  expect run_on_lines(files) == expected
}

// The ways to follow a conflict's advice.
type Way = leave | guard_as_advised | longer_guard
type Ways = List<Way> where it.size > 0

// Takes a region out of the last layer's `clip` lines, and comments out any that has no others.
fn remove_cut(edit lines: List<Text>, name: Str) {
  start = lines.find_last_where(line => line.starts_with("layer ")) else 0
  for edit line in lines[start..] {
    (names, some(guard)) = (line.strip_prefix("clip ") else continue).cut(':') else continue
    others = names.split_text(", ").filter(other => other.lower_ascii() != name)
    line = if others.is_empty() { "// {line}" } else { "clip {others.join(", ")}:{guard}" }
  }
}

// Edits the last file as a groomer would who knows only what the message says, and the combs at
// hand.
fn follow_advice(edit lines: List<Text>, message: Str, ways: Ways, at_hand: [Comb]) {
  var settled = Set<Text>()
  for line in message.lines() {
    ["  Give ", name, advice, _, ending] = line.split('"').list() else continue
    if not settled.add(name) { continue }

    if ending == ", in place of its cut in that layer." { remove_cut(edit lines, name) }
    way = ways[(settled.size - 1) % ways.size]
    if way == :leave {
      lines.push("leave {name}")
      continue
    }

    (advised, _) = advice.trim_prefix(" a guard of ").cut_text(" or more")
    minimum =
      Minimum.all.first_where(known => known.written == advised) else panic("an unknown length")
    long_enough =
      at_hand.filter(comb => comb.tenths >= minimum.tenths).sorted_by(comb => comb.tenths)
    if message.contains(caution) and not long_enough.is_empty() {
      comb = long_enough[if way == :longer_guard { long_enough.size - 1 } else { 0 }]
      lines.push("clip {name}: {comb.name}")
    } else {
      lines.push("guard for {name}: {if way == :longer_guard { "2 in" } else { advised }}")
      lines.push("clip {name}: for {name}")
    }
  }
}

fn check_advice(said: Notes, ways: Ways) {
  var files = said.files
  message = run_on_lines(files).stderr
  last = files.size - 1
  follow_advice(edit files[last], message, ways, said.at_hand())

  result = run_on_lines(files)
  expect result is CommandResult { exit_code: 0, stderr: "", .. }
  expect result.stdout.starts_with("CLIP CARD\n")
}

test "following every conflict's advice gives a card" (shape: Shape, steps: List<Step>, ways: Ways)
    with scenarios {
  check_advice(notes.write(shape, steps), ways)
}

test "following the advice gives a card after layers of changes" (
  shape: Shape,
  visits: Visits,
  protected: Picks,
  ways: Ways,
) with scenarios {
  check_advice(notes.write(shape, visit_steps(visits) + [:protect(protected, :high)]), ways)
}

test "following the advice gives a card when guards are missing" (
  shape: Shape,
  shortage: Shortage,
  protected: (Picks, Picks),
  ways: Ways,
) with scenarios {
  limits: List<Step> = [:protect(protected.0, :exact), :protect(protected.1, :high)]
  losses = shortage.lost().map(comb => Step.missing(comb))
  check_advice(notes.write(shape, steps_using_every_comb() + limits + losses), ways)
}

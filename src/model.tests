// A plain model of the rules, which works out what instructions ask for. drafts.tests fills it in,
// and grooming.tests compares the program with it. Its types are named like the program's, but it
// must use nothing of the program's, or one slip could change both.

// Lengths are in tenths of a millimeter. Two guards tie, and two minimums are exactly their length.
// The long one is halfway between its neighbors.
pub table Guard | written: Str | tenths: Int {
  short         | "3 mm"       | 30
  blue          | "1/2 in"     | 127
  steel         | "12.7 mm"    | 127
  long          | "2.5 cm"     | 250
  medium        | "6 mm"       | 60
  longest       | "3 cm"       | 300
  longish       | "2 cm"       | 200
}

pub table Minimum | written: Str | tenths: Int {
  low             | "2 mm"       | 20
  exact           | "1.27 cm"    | 127
  exact_in_inches | "1/2 in"     | 127
  high            | "12.8 mm"    | 128
}

pub type Distance = Int where 1 <= it <= 3
pub type Action = reset | longer(Distance) | shorter(Distance) | keep

// A region's path lists the regions around it, from the whole dog down to itself.
pub data Region { name: Text, path: List<Int> }

pub fn Region.contains(self, other: Region) -> Bool { other.path.first_items(@path.size) == @path }

pub data Line { place: Text, number: Int, text: Text }

// What a line says about one of its regions. A choice with no guard leaves its region alone.
pub data Choice { region: Region, guard: Guard?, sources: List<Line> }
pub data Change { region: Region, action: Action, line: Line }
pub data Protection { region: Region, minimum: Minimum, line: Line }
pub data Missing { guard: Guard, line: Line }
pub data StandIn { lost: Guard, used: Guard }
pub data Conflict { region: Region, guard: Guard, choice: Choice, protection: Protection }

// A `longer` or `shorter` line that can't be carried out.
pub data Misfit { message: Text, line: Line }

// The regions' own choices after some layers, and the misfits of the first layer that has any.
pub data Outcome { choices: List<Choice> = [], misfits: List<Misfit> = [] }

// What a layer works from, and what it has said so far.
pub data Layer {
  earlier: Outcome = Outcome {},
  earlier_guards: List<Guard> = [],
  choices: List<Choice> = [],  // as they're written
  changes: List<Change> = [],  // one for each region
}

// What the lines so far have said. The layers are worked out again after each cut or change.
pub data Model {
  layer_names: List<Text> = [],
  regions: List<Region> = [],
  guards: List<Guard> = [],  // in the order that they're first declared
  protections: List<Protection> = [],
  missing_lines: List<Missing> = [],
  layer: Layer = Layer {},        // the last one
  outcome: Outcome = Outcome {},  // of all the layers, before any stand-ins
}

pub fn Model.start_layer(edit self, name: Text) {
  @layer_names.push(name)
  @layer = Layer { earlier: @outcome, earlier_guards: @guards }
}

pub fn Model.choose(edit self, region: Region, guard: Guard?, line: Line) {
  @layer.choices.push(Choice { region, guard, sources: [line] })
  @outcome = @outcome_of_layer()
}

pub fn Model.change(edit self, change: Change) {
  @layer.changes.retain(other => other.region != change.region)
  @layer.changes.push(change)
  @outcome = @outcome_of_layer()
}

pub fn Model.has_other_cut(self, region: Region, guard: Guard?) -> Bool {
  @layer.choices.any(choice => choice.region == region and choice.guard != guard)
}

pub fn Model.has_other_change(self, region: Region, action: Action) -> Bool {
  @layer.changes.any(change => change.region == region and change.action != action)
}

// A layer's own cut beats its changes. Once a layer has misfits, those of later ones don't count.
fn Model.outcome_of_layer(self) -> Outcome {
  var choices = List<Choice>(), misfits = @regions.filter_map(region => @nothing_to_move(region))
  for region in @regions {
    own = @layer.choices.last_where(choice => choice.region == region)
    if (own else @changed_choice(region, edit misfits)) is some(choice) { choices.push(choice) }
  }

  if not @layer.earlier.misfits.is_empty() {
    return Outcome { choices, misfits: @layer.earlier.misfits }
  }

  misfits.sort_by(misfit => misfit.line.number)
  misfits.dedup_by(misfit => misfit.line.number)
  Outcome { choices, misfits }
}

// The misfit of a move that names this region, if the earlier layers left no guard anywhere in it.
fn Model.nothing_to_move(self, region: Region) -> Misfit? {
  change = try @layer.changes.first_where(other => other.region == region)
  has_guard = @regions.any(
    part => region.contains(part) and most_specific(@layer.earlier.choices, part)?.guard is not none
  )
  if has_guard or change.action is :reset | :keep { return none }

  Misfit {
    message: "no earlier layer gives \"{region.name}\" or any part of it a guard",
    line: change.line,
  }
}

// The innermost of the last layer's changes that covers a region.
fn Model.change_over(self, region: Region) -> Change? {
  @layer.changes
    .filter(change => change.region.contains(region))
    .max_by(change => change.region.path.size)
}

// What the last layer's changes make of a region's own choice.
fn Model.changed_choice(self, region: Region, edit misfits: List<Misfit>) -> Choice? {
  own: Choice? = @layer.earlier.choices.first_where(choice => choice.region == region)
  change = @change_over(region) else return own
  if change.action == :reset { return none }

  left = Choice { region, guard: none, sources: [change.line] }
  had = if change.region == region {
    most_specific(@layer.earlier.choices, region) else left
  } else {
    try own
  }

  was_inherited = had.region != region
  cut = Choice {
    ..had,
    region,
    sources: if was_inherited { had.sources + [change.line] } else { had.sources },
  }

  guard = cut.guard else return cut
  lengths = Set.of(@layer.earlier_guards.map(known => known.tenths)).keys().sorted()
  rung = lengths.find(guard.tenths) else panic("an earlier cut has an earlier guard")
  (wanted, way) = match change.action {
    :longer(steps) => (rung + steps, "{steps} longer")
    :shorter(steps) => (rung - steps, "{steps} shorter")
    :reset | :keep => return cut
  }

  moved = @layer.earlier_guards.first_where(known => known.tenths == lengths.get(wanted)) else {
    message =
      "\"{region.name}\" has guard {guard.name}, and no earlier layer declares one that's {way}"
    misfits.push(Misfit { message, line: change.line })
    return cut
  }

  Choice { ..cut, guard: moved, sources: had.sources + [change.line] }
}

fn most_specific(choices: [Choice], region: Region) -> Choice? {
  choices.filter(choice => choice.region.contains(region)).max_by(choice => choice.region.path.size)
}

pub fn Model.at_hand(self) -> List<Guard> {
  @guards.filter(guard => not @missing_lines.any(missing => missing.guard == guard))
}

// Looks further and further from a guard's length, on the longer side first.
fn Model.stand_in(self, guard: Guard) -> Guard? {
  guards = @at_hand()
  for gap in 0..=Guard.longest.tenths {
    for tenths in [guard.tenths + gap, guard.tenths - gap] {
      if guards.first_where(other => other.tenths == tenths) is some(found) { return found }
    }
  }

  none
}

pub fn Model.lacks_stand_in(self) -> Bool {
  @at_hand().is_empty()
    and @regions.any(region => most_specific(@outcome.choices, region)?.guard is not none)
}

// Of the cuts that remain, the most specific decides. If its guard is missing, another stands in.
pub fn Model.deciding(self, region: Region) -> Choice? {
  choice = try most_specific(@outcome.choices, region)
  missing = @missing_lines.last_where(missing => missing.guard == choice.guard) else return choice
  guard = @stand_in(missing.guard) else panic("a guard is left")
  Choice { ..choice, guard, sources: choice.sources + [missing.line] }
}

pub fn Model.guard_for(self, region: Region) -> Guard? { (try @deciding(region)).guard }

// Each guard that the layers chose for a region which ends with another, in the order declared.
pub fn Model.stand_ins(self) -> List<StandIn> {
  var stand_ins = List<StandIn>()
  for lost in @guards {
    for region in @regions {
      used = @guard_for(region) else continue
      if most_specific(@outcome.choices, region)?.guard == lost and used != lost {
        stand_ins.push_unique(StandIn { lost, used })
      }
    }
  }

  stand_ins
}

// Of equal minimums, it's the innermost region's first.
pub fn Model.minimum_for(self, region: Region) -> Minimum? {
  covering = @protections.filter(protection => protection.region.contains(region))
  covering.max_by(protection => (protection.minimum.tenths, protection.region.path.size))?.minimum
}

// Each region that would be too short, with each protection that it would break.
pub fn Model.conflicts(self) -> List<Conflict> {
  var conflicts = List<Conflict>()
  for region in @regions {
    choice = @deciding(region) else continue
    guard = choice.guard else continue
    for protection in @protections {
      if protection.region.contains(region) and guard.tenths < protection.minimum.tenths {
        conflicts.push(Conflict { region, guard, choice, protection })
      }
    }
  }

  conflicts
}

// Writes files of instructions from generated steps, and works out from the spec alone what they
// ask for. It calls nothing of the program's.

// Lengths are in tenths of a millimeter. Two guards tie, and two minimums are exactly their length.
// The long one is halfway between its neighbors.
pub table Guard | written: Str | tenths: Int {
  short         | "3 mm"       | 30
  blue          | "1/2 in"     | 127
  steel         | "12.7 mm"    | 127
  long          | "2.5 cm"     | 250
  medium        | "6 mm"       | 60
  longest       | "3 cm"       | 300
  longish       | "2 cm"       | 200
}

// The others are declared later, if at all, so that steps depend on the layer.
const first_guards: List<Guard> = [:short, :blue, :steel, :long]

pub table Minimum | written: Str | tenths: Int {
  low             | "2 mm"       | 20
  exact           | "1.27 cm"    | 127
  exact_in_inches | "1/2 in"     | 127
  high            | "12.8 mm"    | 128
}

// A pick counts back from the newest region, so small numbers make deep nests.
pub type Pick = Int where 0 <= it <= 11
pub type Picks = List<Pick> where 1 <= it.size <= 3

pub type Distance = Int where 1 <= it <= 3
pub type Action = reset | longer(Distance) | shorter(Distance) | keep

pub type Step =
  | next_file
  | next_layer
  | comment
  | add_regions(inside: Pick, is_pair: Bool)
  | clip(Picks, Guard)
  | leave(Picks)
  | protect(Picks, Minimum)
  | declare(Guard)
  | change(Picks, Action)
  | missing(Guard)

// A step that may make a line that can't be used.
pub type Risk =
  | safe(Step)
  | guard_again(Guard, as_long_as: Guard)
  | region_again(Pick, inside: Pick)
  | guard_twin(Guard, Gap, as_long_as: Guard)
  | region_twin(Pick, Gap, inside: Pick?)
  | choice_in_same_layer(Picks, Guard?)
  | change_in_same_layer(Picks, Action)
  | garble(Garble)
  | next_file_even_if_empty

pub table Filler | text: Str {
  space          | " "
  dash           | "-"
  both           | " - "
  em_dash        | "—"
}

// Where a twin has a space or a dash that its name doesn't. It loses the name's own spaces.
pub data Gap { position: u8, filler: Filler }

fn Gap.twin_of(self, name: Str) -> Text {
  var twin = name.replace(" ", "").upper_ascii()
  twin.insert(1 + Int(@position) % (twin.size - 1), @filler.text)
  if twin == name.upper_ascii() { twin + "-" } else { twin }
}

pub table Garble | text: Str {
  keyword        | "protcet dog: 2 mm"
  length         | "protect dog: 2"
  protected      | "protect dog, fins: 2 mm"
  clipped        | "clip fins: long"
  left           | "leave fins"
  changed        | "keep fins"
  steps          | "longer dog: 100"
  guard          | "clip dog: rake"
  missing        | "missing rake"
  parent         | "region gills in fins"
  no_parent      | "region gills"
}

// A region's path lists the regions around it, from the whole dog down to itself.
pub data Region { name: Text, path: List<Int> }

pub fn Region.contains(self, other: Region) -> Bool { other.path.first_items(@path.size) == @path }

pub data Line { place: Text, number: Int, text: Text }

// What a line says about one of its regions. A choice with no guard leaves its region alone.
pub data Choice { region: Region, guard: Guard?, layer: Int, sources: List<Line> }
pub data Change { region: Region, action: Action, line: Line }
pub data Protection { region: Region, minimum: Minimum, line: Line }
pub data Missing { guard: Guard, line: Line }
pub data StandIn { lost: Guard, used: Guard }
pub data Conflict { region: Region, guard: Guard, choice: Choice, protection: Protection }

// A `longer` or `shorter` line that can't be carried out.
pub data Misfit { message: Text, line: Line }

// A name as it was first declared, and the line that did so.
pub data Declared { name: Text, line: Line }

pub type Mistake = line(Line) | empty_file(name: Text) | twin(Declared, of: Declared)

pub data Notes {
  files: List<List<Text>> = [[]],  // each file's lines
  layers: List<Text> = [],
  file_has_layer: Bool = false,
  regions: List<Region> = [],
  guards: List<Guard> = [],    // in the order that they're first declared
  choices: List<Choice> = [],  // as they're written
  protections: List<Protection> = [],
  missing_lines: List<Missing> = [],
  declarations: List<Declared> = [],
  mistakes: List<Mistake> = [],

  // What the layers before the last one left.
  earlier_guards: List<Guard> = [],
  earlier_cuts: List<Choice> = [],
  earlier_misfits: List<Misfit> = [],

  // The last layer's changes, one for each region, and the result of that layer so far.
  changes: List<Change> = [],
  cuts: List<Choice> = [],
  misfits: List<Misfit> = [],
}

pub fn file_name(index: Int) -> Text { "notes{index}" }

// `shape` gives the regions that are declared before the steps begin.
pub fn write(shape: [Pick], steps: [Step]) -> Notes {
  var notes = Notes {}
  for guard in first_guards { notes.declare(guard) }
  line = notes.say("region dog")
  notes.declarations.push(Declared { name: "dog", line })
  notes.regions.push(Region { name: "dog", path: [0] })
  for inside in shape { notes.add_regions(notes.picked(inside), 1) }
  for step in steps { notes.follow(step) }
  notes.fill_file()
  notes
}

pub fn Notes.risk(edit self, risk: Risk) {
  match risk {
    :safe(step) => @follow(step)
    :guard_again(guard, other) => {
      if not @guards.has(guard) { @declare(guard) }
      line = @say("guard {guard.name.upper_ascii()}: {other.written}")
      if guard.tenths != other.tenths { @mistakes.push(:line(line)) }
    }
    :region_again(pick, inside) => {
      region = @picked(pick)
      around = @picked(inside)
      line = @say("region {region.name.upper_ascii()} in {around.name}")
      if region.path[..region.path.size - 1] != around.path { @mistakes.push(:line(line)) }
    }
    :guard_twin(guard, gap, other) => {
      if not @guards.has(guard) { @declare(guard) }
      twin = gap.twin_of(guard.name)
      line = @say("guard {twin}: {other.written}")
      @refuse_twin(Declared { name: twin, line }, guard.name)
    }
    :region_twin(pick, gap, inside) => {
      region = @picked(pick)
      twin = gap.twin_of(region.name)
      place = if inside is some(around) { " in {@picked(around).name}" } else { "" }
      line = @say("region {twin}{place}")
      @refuse_twin(Declared { name: twin, line }, region.name)
    }
    :choice_in_same_layer(picks, guard) => @choose_here(picks.map(pick => @picked(pick)), guard)
    :change_in_same_layer(picks, action) => @change_here(picks.map(pick => @picked(pick)), action)
    :garble(garble) => {
      // A line that isn't in the notation at all doesn't start its file's layer.
      line = if garble is :keyword | :length | :steps {
        @add_line(garble.text)
      } else {
        @say(garble.text)
      }

      @mistakes.push(:line(line))
    }
    :next_file_even_if_empty => @start_file()
  }
}

fn Notes.refuse_twin(edit self, twin: Declared, name: Str) {
  first = @declarations.first_where(known => known.name == name) else panic("it's declared")
  @mistakes.push(:twin(twin, first))
}

// A file that has nothing but comments is a mistake.
pub fn Notes.end_file(edit self) {
  last = @files.size - 1
  if @files[last].all(text => text.starts_with("//")) {
    @mistakes.push(:empty_file(file_name(last)))
  }
}

fn Notes.start_file(edit self) {
  @end_file()
  @files.push([])
  @file_has_layer = false
}

// A `layer` line is enough for a file that has nothing to say.
fn Notes.fill_file(edit self) {
  if not @file_has_layer { @start_layer() }
}

fn Notes.follow(edit self, step: Step) {
  match step {
    :next_file => {
      @fill_file()
      @start_file()
    }
    :next_layer => @start_layer()
    :comment => _ = @add_line("// clip dog: short")
    :add_regions(inside, is_pair) => @add_regions(@picked(inside), if is_pair { 2 } else { 1 })
    :clip(picks, guard) => @choose(picks.map(pick => @picked(pick)), guard)
    :leave(picks) => @choose(picks.map(pick => @picked(pick)), none)
    :protect(picks, minimum) => {
      regions = picks.map(pick => @picked(pick))
      line = @say("protect {listed(regions)}: {minimum.written}")
      for region in regions { @protections.push(Protection { region, minimum, line }) }
    }
    :declare(guard) => @declare(guard)
    :change(picks, action) => @change(picks.map(pick => @picked(pick)), action)
    // The last guard is spared, since losing it would hide the card.
    :missing(guard) => if @at_hand() != [guard] { @lose(guard) }
  }
}

fn Notes.picked(self, pick: Pick) -> Region { @regions[@regions.size - 1 - pick % @regions.size] }

// Every other name is in capitals, which mustn't matter.
fn listed(regions: [Region]) -> Text {
  List
    .filled_by(regions.size, at => if at % 2 == 0 {
      copy regions[at].name
    } else {
      regions[at].name.upper_ascii()
    })
    .join(", ")
}

fn Notes.add_line(edit self, text: Str) -> Line {
  last = @files.size - 1
  @files[last].push(text)
  Line { place: "{file_name(last)}:{@files[last].size}", number: @files[last].size, text }
}

// An instruction that comes before its file's first `layer` line is in a layer named for the file.
fn Notes.say(edit self, text: Str) -> Line {
  if not @file_has_layer { @add_layer(file_name(@files.size - 1)) }
  @add_line(text)
}

fn Notes.start_layer(edit self) {
  name = "Style {@layers.size}"
  _ = @add_line("layer {name}")
  @add_layer(name)
}

fn Notes.add_layer(edit self, name: Text) {
  @layers.push(name)
  @file_has_layer = true
  @earlier_guards = @guards
  @earlier_cuts = @cuts
  @earlier_misfits = @misfits
  @changes = []
}

fn Notes.declare(edit self, guard: Guard) {
  line = @say("guard {guard.name}: {guard.written}")
  @declarations.push(Declared { name: guard.name, line })
  @guards.push_unique(guard)
}

pub fn Notes.lose(edit self, guard: Guard) {
  if not @guards.has(guard) { @declare(guard) }
  name = if @missing_lines.size % 2 == 0 { copy guard.name } else { guard.name.upper_ascii() }
  line = @say("missing {name}")
  @missing_lines.push(Missing { guard, line })
}

pub fn Notes.at_hand(self) -> List<Guard> {
  @guards.filter(guard => not @missing_lines.any(missing => missing.guard == guard))
}

fn Notes.add_regions(edit self, around: Region, count: Size) {
  added = List.filled_by(count, n => Region {
    name: "part {@regions.size + n}",
    path: around.path + [@regions.size + n],
  })

  line = @say("region {added.map(region => region.name).join(", ")} in {around.name}")
  @declarations.append(added.map(region => Declared { name: region.name, line }))
  @regions.append(added)
}

// A layer can't contradict itself, so a choice that would starts a new one.
fn Notes.choose(edit self, regions: [Region], guard: Guard?) {
  if regions.any(region => @is_contradiction(region, guard)) { @start_layer() }
  @choose_here(regions, guard)
}

fn Notes.choose_here(edit self, regions: [Region], guard: Guard?) {
  if guard is some(needed) and not @guards.has(needed) { @declare(needed) }
  names = listed(regions)
  line = @say(if guard is some(chosen) { "clip {names}: {chosen.name}" } else { "leave {names}" })
  for region in regions {
    if @is_contradiction(region, guard) { return @mistakes.push(:line(line)) }
    @choices.push(Choice { region, guard, layer: @layers.size, sources: [line] })
  }

  @work_out_layer()
}

fn Notes.is_contradiction(self, region: Region, guard: Guard?) -> Bool {
  @file_has_layer
    and @choices.any(
      choice => choice.region == region and choice.layer == @layers.size and choice.guard != guard
    )
}

// A change that would contradict its layer starts a new one. A move that can't be made is left out,
// since it would hide the card.
fn Notes.change(edit self, regions: [Region], action: Action) {
  if regions.any(region => @has_other_change(region, action)) { @start_layer() }
  var tried = copy self
  tried.change_here(regions, action)
  if tried.misfits.is_empty() { self = tried }
}

pub fn Notes.change_anyway(edit self, picks: Picks, action: Action) {
  regions = picks.map(pick => @picked(pick))
  if regions.any(region => @has_other_change(region, action)) { @start_layer() }
  @change_here(regions, action)
}

fn Notes.change_here(edit self, regions: [Region], action: Action) {
  names = listed(regions)
  line = @say(match action {
    :reset => "reset {names}"
    :longer(steps) => "longer {names}: {steps}"
    :shorter(steps) => "shorter {names}: {steps}"
    :keep => "keep {names}"
  })

  for region in regions {
    if @has_other_change(region, action) { return @mistakes.push(:line(line)) }
    @changes.retain(change => change.region != region)
    @changes.push(Change { region, action, line })
  }

  @work_out_layer()
}

fn Notes.has_other_change(self, region: Region, action: Action) -> Bool {
  @file_has_layer and @changes.any(change => change.region == region and change.action != action)
}

fn Notes.work_out_layer(edit self) {
  var cuts = List<Choice>(), misfits = List<Misfit>()
  for region in @regions {
    if @changes.any(change => change.region == region and change.action is :longer(_) | :shorter(_))
        and not @regions.any(
          part => region.contains(part) and most_specific(@earlier_cuts, part)?.guard is not none
        ) {
      change = @change_over(region) else panic("it has a change")
      misfits.push(Misfit {
        message: "no earlier layer gives \"{region.name}\" or any part of it a guard",
        line: change.line,
      })
    }
  }

  for region in @regions {
    own = @choices.last_where(choice => choice.region == region and choice.layer == @layers.size)
    if (own else @changed_cut(region, edit misfits)) is some(cut) { cuts.push(cut) }
  }

  @cuts = cuts
  if @earlier_misfits.is_empty() {
    @misfits = misfits.sorted_by(misfit => misfit.line.number)
    @misfits.dedup_by(misfit => misfit.line.number)
  }
}

fn Notes.change_over(self, region: Region) -> Change? {
  @changes
    .filter(change => change.region.contains(region))
    .max_by(change => change.region.path.size)
}

// What the last layer's changes make of a region's own cut.
fn Notes.changed_cut(self, region: Region, edit misfits: List<Misfit>) -> Choice? {
  own: Choice? = @earlier_cuts.first_where(choice => choice.region == region)
  change = @change_over(region) else return own
  if change.action == :reset { return none }

  left = Choice { region, guard: none, layer: @layers.size, sources: [change.line] }
  had = if change.region == region {
    most_specific(@earlier_cuts, region) else left
  } else {
    try own
  }

  was_inherited = had.region != region
  cut = Choice {
    ..had,
    region,
    sources: if was_inherited { had.sources + [change.line] } else { had.sources },
  }

  guard = cut.guard else return cut
  lengths = Set.of(@earlier_guards.map(known => known.tenths)).keys().sorted()
  rung = lengths.find(guard.tenths) else panic("an earlier cut has an earlier guard")
  (wanted, way) = match change.action {
    :longer(steps) => (rung + steps, "{steps} longer")
    :shorter(steps) => (rung - steps, "{steps} shorter")
    :reset | :keep => return cut
  }

  moved = @earlier_guards.first_where(known => known.tenths == lengths.get(wanted)) else {
    message =
      "\"{region.name}\" has guard {guard.name}, and no earlier layer declares one that's {way}"
    misfits.push(Misfit { message, line: change.line })
    return cut
  }

  Choice { ..cut, guard: moved, sources: had.sources + [change.line] }
}

fn most_specific(cuts: [Choice], region: Region) -> Choice? {
  cuts.filter(choice => choice.region.contains(region)).max_by(choice => choice.region.path.size)
}

// Looks further and further from a guard's length, on the longer side first.
fn Notes.stand_in(self, guard: Guard) -> Guard? {
  guards = @at_hand()
  for gap in 0..=Guard.longest.tenths {
    for tenths in [guard.tenths + gap, guard.tenths - gap] {
      if guards.first_where(other => other.tenths == tenths) is some(found) { return found }
    }
  }

  none
}

pub fn Notes.lacks_stand_in(self) -> Bool {
  @at_hand().is_empty() and @regions.any(region => most_specific(@cuts, region)?.guard is not none)
}

// Of the cuts that remain, the most specific decides. If its guard is missing, another stands in.
pub fn Notes.deciding(self, region: Region) -> Choice? {
  choice = try most_specific(@cuts, region)
  missing = @missing_lines.last_where(missing => missing.guard == choice.guard) else return choice
  guard = @stand_in(missing.guard) else panic("a guard is left")
  Choice { ..choice, guard, sources: choice.sources + [missing.line] }
}

pub fn Notes.guard_for(self, region: Region) -> Guard? { (try @deciding(region)).guard }

// Each guard that the layers chose for a region which ends with another, in the order declared.
pub fn Notes.stand_ins(self) -> List<StandIn> {
  var stand_ins = List<StandIn>()
  for lost in @guards {
    for region in @regions {
      used = @guard_for(region) else continue
      if most_specific(@cuts, region)?.guard == lost and used != lost {
        stand_ins.push_unique(StandIn { lost, used })
      }
    }
  }

  stand_ins
}

// Of equal minimums, it's the innermost region's first.
pub fn Notes.minimum_for(self, region: Region) -> Minimum? {
  covering = @protections.filter(protection => protection.region.contains(region))
  covering.max_by(protection => (protection.minimum.tenths, protection.region.path.size))?.minimum
}

// Each region that would be too short, with each protection that it would break.
pub fn Notes.conflicts(self) -> List<Conflict> {
  var conflicts = List<Conflict>()
  for region in @regions {
    choice = @deciding(region) else continue
    guard = choice.guard else continue
    for protection in @protections {
      if protection.region.contains(region) and guard.tenths < protection.minimum.tenths {
        conflicts.push(Conflict { region, guard, choice, protection })
      }
    }
  }

  conflicts
}

// Long lists of steps nearly always conflict, so this lowers the protections that do.
pub fn write_without_conflicts(shape: [Pick], steps: [Step]) -> Notes {
  var calm =
    steps.map(step => if step is :protect(picks, _) { Step.protect(picks, :low) } else { step })
  for at, step in steps {
    if step is not :protect(_, _) { continue }
    lowered = replace(edit calm[at], step)
    if not write(shape, calm).conflicts().is_empty() { calm[at] = lowered }
  }

  write(shape, calm)
}

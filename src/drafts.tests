// Writes files of instructions from generated steps, for grooming.tests. It tells the model what
// each line says, and keeps a list of the mistakes that it has written.
import ./model { Action, Change, Guard, Line, Minimum, Missing, Model, Protection, Region }

// The others are declared later, if at all, so that steps depend on the layer.
const first_guards: List<Guard> = [:short, :blue, :steel, :long]

// A pick counts back from the newest region, so small numbers make deep nests.
pub type Pick = Int where 0 <= it <= 11
pub type Picks = List<Pick> where 1 <= it.size <= 3

pub type Step =
  | next_file
  | next_layer
  | comment
  | add_regions(inside: Pick, is_pair: Bool)
  | clip(Picks, Guard)
  | leave(Picks)
  | protect(Picks, Minimum)
  | declare(Guard)
  | change(Picks, Action)
  | missing(Guard)

// A step that may make a line that can't be used.
pub type Risk =
  | safe(Step)
  | guard_again(Guard, as_long_as: Guard)
  | region_again(Pick, inside: Pick)
  | guard_twin(Guard, Gap, as_long_as: Guard)
  | region_twin(Pick, Gap, inside: Pick?)
  | choice_in_same_layer(Picks, Guard?)
  | change_in_same_layer(Picks, Action)
  | garble(Garble)
  | next_file_even_if_empty

pub table Filler | text: Str {
  space          | " "
  dash           | "-"
  both           | " - "
  em_dash        | "—"
}

// Where a twin has a space or a dash that its name doesn't. It loses the name's own spaces.
pub data Gap { position: u8, filler: Filler }

fn Gap.twin_of(self, name: Str) -> Text {
  var twin = name.replace(" ", "").upper_ascii()
  twin.insert(1 + Int(@position) % (twin.size - 1), @filler.text)
  if twin == name.upper_ascii() { twin + "-" } else { twin }
}

pub table Garble | text: Str {
  keyword        | "protcet dog: 2 mm"
  length         | "protect dog: 2"
  protected      | "protect dog, fins: 2 mm"
  clipped        | "clip fins: long"
  left           | "leave fins"
  changed        | "keep fins"
  steps          | "longer dog: 100"
  guard          | "clip dog: rake"
  missing        | "missing rake"
  parent         | "region gills in fins"
  no_parent      | "region gills"
}

// A name as it was first declared, and the line that did so.
pub data Declared { name: Text, line: Line }

pub type Mistake = line(Line) | empty_file(name: Text) | twin(Declared, of: Declared)

// The files so far, what's wrong with them, and the model of what their other lines ask for.
pub data Draft {
  files: List<List<Text>> = [[]],  // each file's lines
  file_has_layer: Bool = false,
  declarations: List<Declared> = [],
  mistakes: List<Mistake> = [],
  model: Model = Model {},
}

pub fn file_name(index: Int) -> Text { "notes{index}" }

// `shape` gives the regions that are declared before the steps begin.
pub fn write(shape: [Pick], steps: [Step]) -> Draft {
  var draft = Draft {}
  for guard in first_guards { draft.declare(guard) }
  line = draft.say("region dog")
  draft.declarations.push(Declared { name: "dog", line })
  draft.model.regions.push(Region { name: "dog", path: [0] })
  for inside in shape { draft.add_regions(draft.picked(inside), 1) }
  for step in steps { draft.follow(step) }
  draft.fill_file()
  draft
}

pub fn Draft.risk(edit self, risk: Risk) {
  match risk {
    :safe(step) => @follow(step)
    :guard_again(guard, other) => {
      if not @model.guards.has(guard) { @declare(guard) }
      line = @say("guard {guard.name.upper_ascii()}: {other.written}")
      if guard.tenths != other.tenths { @mistakes.push(:line(line)) }
    }
    :region_again(pick, inside) => {
      region = @picked(pick)
      around = @picked(inside)
      line = @say("region {region.name.upper_ascii()} in {around.name}")
      if region.path[..region.path.size - 1] != around.path { @mistakes.push(:line(line)) }
    }
    :guard_twin(guard, gap, other) => {
      if not @model.guards.has(guard) { @declare(guard) }
      twin = gap.twin_of(guard.name)
      line = @say("guard {twin}: {other.written}")
      @refuse_twin(Declared { name: twin, line }, guard.name)
    }
    :region_twin(pick, gap, inside) => {
      region = @picked(pick)
      twin = gap.twin_of(region.name)
      place = if inside is some(around) { " in {@picked(around).name}" } else { "" }
      line = @say("region {twin}{place}")
      @refuse_twin(Declared { name: twin, line }, region.name)
    }
    :choice_in_same_layer(picks, guard) => @choose_here(picks.map(pick => @picked(pick)), guard)
    :change_in_same_layer(picks, action) => @change_here(picks.map(pick => @picked(pick)), action)
    :garble(garble) => {
      // A line that isn't in the notation at all doesn't start its file's layer.
      line = if garble is :keyword | :length | :steps {
        @add_line(garble.text)
      } else {
        @say(garble.text)
      }

      @mistakes.push(:line(line))
    }
    :next_file_even_if_empty => @start_file()
  }
}

fn Draft.refuse_twin(edit self, twin: Declared, name: Str) {
  first = @declarations.first_where(known => known.name == name) else panic("it's declared")
  @mistakes.push(:twin(twin, first))
}

// A file that has nothing but comments is a mistake.
pub fn Draft.end_file(edit self) {
  last = @files.size - 1
  if @files[last].all(text => text.starts_with("//")) {
    @mistakes.push(:empty_file(file_name(last)))
  }
}

fn Draft.start_file(edit self) {
  @end_file()
  @files.push([])
  @file_has_layer = false
}

// A `layer` line is enough for a file that has nothing to say.
fn Draft.fill_file(edit self) {
  if not @file_has_layer { @start_layer() }
}

fn Draft.follow(edit self, step: Step) {
  match step {
    :next_file => {
      @fill_file()
      @start_file()
    }
    :next_layer => @start_layer()
    :comment => _ = @add_line("// clip dog: short")
    :add_regions(inside, is_pair) => @add_regions(@picked(inside), if is_pair { 2 } else { 1 })
    :clip(picks, guard) => @choose(picks.map(pick => @picked(pick)), guard)
    :leave(picks) => @choose(picks.map(pick => @picked(pick)), none)
    :protect(picks, minimum) => {
      regions = picks.map(pick => @picked(pick))
      line = @say("protect {listed(regions)}: {minimum.written}")
      for region in regions {
        @model.protections.push(Protection { region, minimum, line })
      }
    }
    :declare(guard) => @declare(guard)
    :change(picks, action) => @change(picks.map(pick => @picked(pick)), action)
    // The last guard is spared, since losing it would hide the card.
    :missing(guard) => if @model.at_hand() != [guard] { @mark_missing(guard) }
  }
}

fn Draft.picked(self, pick: Pick) -> Region {
  regions = @model.regions
  regions[regions.size - 1 - pick % regions.size]
}

// Every other name is in capitals, which mustn't matter.
fn listed(regions: [Region]) -> Text {
  List
    .filled_by(regions.size, at => if at % 2 == 0 {
      copy regions[at].name
    } else {
      regions[at].name.upper_ascii()
    })
    .join(", ")
}

fn Draft.add_line(edit self, text: Str) -> Line {
  last = @files.size - 1
  @files[last].push(text)
  Line { place: "{file_name(last)}:{@files[last].size}", number: @files[last].size, text }
}

// An instruction that comes before its file's first `layer` line is in a layer named for the file.
fn Draft.say(edit self, text: Str) -> Line {
  if not @file_has_layer { @add_layer(file_name(@files.size - 1)) }
  @add_line(text)
}

fn Draft.start_layer(edit self) {
  name = "Style {@model.layer_names.size}"
  _ = @add_line("layer {name}")
  @add_layer(name)
}

fn Draft.add_layer(edit self, name: Text) {
  @model.start_layer(name)
  @file_has_layer = true
}

fn Draft.declare(edit self, guard: Guard) {
  line = @say("guard {guard.name}: {guard.written}")
  @declarations.push(Declared { name: guard.name, line })
  @model.guards.push_unique(guard)
}

pub fn Draft.mark_missing(edit self, guard: Guard) {
  if not @model.guards.has(guard) { @declare(guard) }
  name = if @model.missing_lines.size % 2 == 0 { copy guard.name } else { guard.name.upper_ascii() }
  line = @say("missing {name}")
  @model.missing_lines.push(Missing { guard, line })
}

fn Draft.add_regions(edit self, around: Region, count: Size) {
  added = List.filled_by(count, n => Region {
    name: "part {@model.regions.size + n}",
    path: around.path + [@model.regions.size + n],
  })

  line = @say("region {added.map(region => region.name).join(", ")} in {around.name}")
  @declarations.append(added.map(region => Declared { name: region.name, line }))
  @model.regions.append(added)
}

// A layer can't contradict itself, so a choice that would starts a new one.
fn Draft.choose(edit self, regions: [Region], guard: Guard?) {
  if regions.any(region => @has_other_cut(region, guard)) { @start_layer() }
  @choose_here(regions, guard)
}

fn Draft.choose_here(edit self, regions: [Region], guard: Guard?) {
  if guard is some(needed) and not @model.guards.has(needed) { @declare(needed) }
  names = listed(regions)
  line = @say(if guard is some(chosen) { "clip {names}: {chosen.name}" } else { "leave {names}" })
  for region in regions {
    if @has_other_cut(region, guard) { return @mistakes.push(:line(line)) }
    @model.choose(region, guard, line)
  }
}

// A file's first instruction starts a layer, so it contradicts nothing.
fn Draft.has_other_cut(self, region: Region, guard: Guard?) -> Bool {
  @file_has_layer and @model.has_other_cut(region, guard)
}

// A change that would contradict its layer starts a new one. A move that can't be made is left out,
// since it would hide the card.
fn Draft.change(edit self, regions: [Region], action: Action) {
  if regions.any(region => @has_other_change(region, action)) { @start_layer() }
  var tried = copy self
  tried.change_here(regions, action)
  if tried.model.outcome.misfits.is_empty() { self = tried }
}

pub fn Draft.change_anyway(edit self, picks: Picks, action: Action) {
  regions = picks.map(pick => @picked(pick))
  if regions.any(region => @has_other_change(region, action)) { @start_layer() }
  @change_here(regions, action)
}

fn Draft.change_here(edit self, regions: [Region], action: Action) {
  names = listed(regions)
  line = @say(match action {
    :reset => "reset {names}"
    :longer(steps) => "longer {names}: {steps}"
    :shorter(steps) => "shorter {names}: {steps}"
    :keep => "keep {names}"
  })

  for region in regions {
    if @has_other_change(region, action) { return @mistakes.push(:line(line)) }
    @model.change(Change { region, action, line })
  }
}

fn Draft.has_other_change(self, region: Region, action: Action) -> Bool {
  @file_has_layer and @model.has_other_change(region, action)
}

// Long lists of steps nearly always conflict, so this lowers the protections that do.
pub fn write_without_conflicts(shape: [Pick], steps: [Step]) -> Draft {
  var calm =
    steps.map(step => if step is :protect(picks, _) { Step.protect(picks, :low) } else { step })
  for at, step in steps {
    if step is not :protect(_, _) { continue }
    lowered = replace(edit calm[at], step)
    if not write(shape, calm).model.conflicts().is_empty() { calm[at] = lowered }
  }

  write(shape, calm)
}

// Writes files of instructions from generated steps, and works out from the spec alone what they
// ask for. It calls nothing of the program's.

// Lengths are in tenths of a millimeter. Two guards tie, and two minimums are exactly their length.
// The long one is halfway between its neighbors.
pub table Comb | written: Str | tenths: Int {
  short        | "3 mm"       | 30
  blue         | "1/2 in"     | 127
  steel        | "12.7 mm"    | 127
  long         | "2.5 cm"     | 250
  medium       | "6 mm"       | 60
  longest      | "3 cm"       | 300
  longish      | "2 cm"       | 200
}

// The others are declared later, if at all, so that steps depend on the layer.
const first_combs: List<Comb> = [:short, :blue, :steel, :long]

pub table Minimum | written: Str | tenths: Int {
  low             | "2 mm"       | 20
  exact           | "1.27 cm"    | 127
  exact_in_inches | "1/2 in"     | 127
  high            | "12.8 mm"    | 128
}

// A pick counts back from the newest region, so small numbers make deep nests.
pub type Pick = Int where 0 <= it <= 11
pub type Picks = List<Pick> where 1 <= it.size <= 3

pub type Distance = Int where 1 <= it <= 3
pub type Verb = reset | longer(Distance) | shorter(Distance) | keep

pub type Step =
  | next_file
  | next_layer
  | comment
  | add_regions(inside: Pick, is_pair: Bool)
  | clip(Picks, Comb)
  | leave(Picks)
  | protect(Picks, Minimum)
  | declare(Comb)
  | change(Picks, Verb)
  | missing(Comb)

// A step that may make a line that can't be used.
pub type Risk =
  | safe(Step)
  | guard_again(Comb, as_long_as: Comb)
  | region_again(Pick, inside: Pick)
  | guard_twin(Comb, Gap, as_long_as: Comb)
  | region_twin(Pick, Gap, inside: Pick?)
  | order_in_same_layer(Picks, Comb?)
  | change_in_same_layer(Picks, Verb)
  | garble(Garble)
  | next_file_even_if_empty

pub table Filler | text: Str {
  space          | " "
  dash           | "-"
  both           | " - "
  em_dash        | "—"
}

// Where a twin has a space or a dash that its name doesn't. It loses the name's own spaces.
pub data Gap { position: u8, filler: Filler }

fn Gap.twin_of(self, name: Str) -> Text {
  var twin = name.replace(" ", "").upper_ascii()
  twin.insert(1 + Int(@position) % (twin.size - 1), @filler.text)
  if twin == name.upper_ascii() { twin + "-" } else { twin }
}

pub table Garble | text: Str {
  keyword        | "protcet dog: 2 mm"
  length         | "protect dog: 2"
  protected      | "protect dog, fins: 2 mm"
  clipped        | "clip fins: long"
  left           | "leave fins"
  changed        | "keep fins"
  steps          | "longer dog: 100"
  guard          | "clip dog: rake"
  missing        | "missing rake"
  parent         | "region gills in fins"
  no_parent      | "region gills"
}

// A region's path lists the regions around it, from the whole dog down to itself.
pub data Area { name: Text, path: List<Int> }

pub fn Area.contains(self, other: Area) -> Bool { other.path.first_items(@path.size) == @path }

pub data Line { place: Text, number: Int, text: Text }

// What a line says about one of its regions. An order with no comb leaves its region alone.
pub data Order { area: Area, comb: Comb?, layer: Int, line: Line, moves: List<Line> = [] }
pub data Change { area: Area, verb: Verb, line: Line }
pub data Limit { area: Area, minimum: Minimum, line: Line }
pub data Loss { comb: Comb, line: Line }
pub data Swap { lost: Comb, used: Comb }
pub data Clash { area: Area, comb: Comb, order: Order, limit: Limit }

// A `longer` or `shorter` line that can't be carried out.
pub data Snag { message: Text, line: Line }

// A name as it was first declared, and the line that did so.
pub data Declared { name: Text, line: Line }

pub type Fault = line(Line) | empty_file(name: Text) | twin(Declared, of: Declared)

pub data Notes {
  files: List<List<Text>> = [[]],  // each file's lines
  layers: List<Text> = [],
  file_has_layer: Bool = false,
  areas: List<Area> = [],
  combs: List<Comb> = [],    // in the order that they're first declared
  orders: List<Order> = [],  // as they're written
  limits: List<Limit> = [],
  losses: List<Loss> = [],
  declarations: List<Declared> = [],
  mistakes: List<Fault> = [],

  // What the layers before the last one left.
  earlier_combs: List<Comb> = [],
  earlier_cuts: List<Order> = [],
  earlier_snags: List<Snag> = [],

  // The last layer's changes, one for each region, and the result of that layer so far.
  changes: List<Change> = [],
  cuts: List<Order> = [],
  snags: List<Snag> = [],
}

pub fn file_name(index: Int) -> Text { "notes{index}" }

// `shape` gives the regions that are declared before the steps begin.
pub fn write(shape: [Pick], steps: [Step]) -> Notes {
  var notes = Notes {}
  for comb in first_combs { notes.declare(comb) }
  line = notes.say("region dog")
  notes.declarations.push(Declared { name: "dog", line })
  notes.areas.push(Area { name: "dog", path: [0] })
  for inside in shape { notes.add_regions(notes.picked(inside), 1) }
  for step in steps { notes.follow(step) }
  notes.fill_file()
  notes
}

pub fn Notes.risk(edit self, risk: Risk) {
  match risk {
    :safe(step) => @follow(step)
    :guard_again(comb, other) => {
      if not @combs.has(comb) { @declare(comb) }
      line = @say("guard {comb.name.upper_ascii()}: {other.written}")
      if comb.tenths != other.tenths { @mistakes.push(:line(line)) }
    }
    :region_again(pick, inside) => {
      area = @picked(pick)
      around = @picked(inside)
      line = @say("region {area.name.upper_ascii()} in {around.name}")
      if area.path[..area.path.size - 1] != around.path { @mistakes.push(:line(line)) }
    }
    :guard_twin(comb, gap, other) => {
      if not @combs.has(comb) { @declare(comb) }
      twin = gap.twin_of(comb.name)
      line = @say("guard {twin}: {other.written}")
      @refuse_twin(Declared { name: twin, line }, comb.name)
    }
    :region_twin(pick, gap, inside) => {
      area = @picked(pick)
      twin = gap.twin_of(area.name)
      place = if inside is some(around) { " in {@picked(around).name}" } else { "" }
      line = @say("region {twin}{place}")
      @refuse_twin(Declared { name: twin, line }, area.name)
    }
    :order_in_same_layer(picks, comb) => @order_here(picks.map(pick => @picked(pick)), comb)
    :change_in_same_layer(picks, verb) => @change_here(picks.map(pick => @picked(pick)), verb)
    :garble(garble) => {
      // A line that isn't in the notation at all doesn't start its file's layer.
      line = if garble is :keyword | :length | :steps {
        @add_line(garble.text)
      } else {
        @say(garble.text)
      }

      @mistakes.push(:line(line))
    }
    :next_file_even_if_empty => @start_file()
  }
}

fn Notes.refuse_twin(edit self, twin: Declared, name: Str) {
  first = @declarations.first_where(known => known.name == name) else panic("it's declared")
  @mistakes.push(:twin(twin, first))
}

// A file that has nothing but comments is a mistake.
pub fn Notes.end_file(edit self) {
  last = @files.size - 1
  if @files[last].all(text => text.starts_with("//")) {
    @mistakes.push(:empty_file(file_name(last)))
  }
}

fn Notes.start_file(edit self) {
  @end_file()
  @files.push([])
  @file_has_layer = false
}

// A `layer` line is enough for a file that has nothing to say.
fn Notes.fill_file(edit self) {
  if not @file_has_layer { @start_layer() }
}

fn Notes.follow(edit self, step: Step) {
  match step {
    :next_file => {
      @fill_file()
      @start_file()
    }
    :next_layer => @start_layer()
    :comment => _ = @add_line("// clip dog: short")
    :add_regions(inside, is_pair) => @add_regions(@picked(inside), if is_pair { 2 } else { 1 })
    :clip(picks, comb) => @order(picks.map(pick => @picked(pick)), comb)
    :leave(picks) => @order(picks.map(pick => @picked(pick)), none)
    :protect(picks, minimum) => {
      areas = picks.map(pick => @picked(pick))
      line = @say("protect {listed(areas)}: {minimum.written}")
      for area in areas { @limits.push(Limit { area, minimum, line }) }
    }
    :declare(comb) => @declare(comb)
    :change(picks, verb) => @change(picks.map(pick => @picked(pick)), verb)
    // The last comb is spared, since losing it would hide the card.
    :missing(comb) => if @at_hand() != [comb] { @lose(comb) }
  }
}

fn Notes.picked(self, pick: Pick) -> Area { @areas[@areas.size - 1 - pick % @areas.size] }

// Every other name is in capitals, which mustn't matter.
fn listed(areas: [Area]) -> Text {
  List
    .filled_by(areas.size, at => if at % 2 == 0 {
      copy areas[at].name
    } else {
      areas[at].name.upper_ascii()
    })
    .join(", ")
}

fn Notes.add_line(edit self, text: Str) -> Line {
  last = @files.size - 1
  @files[last].push(text)
  Line { place: "{file_name(last)}:{@files[last].size}", number: @files[last].size, text }
}

// An instruction that comes before its file's first `layer` line is in a layer named for the file.
fn Notes.say(edit self, text: Str) -> Line {
  if not @file_has_layer { @add_layer(file_name(@files.size - 1)) }
  @add_line(text)
}

fn Notes.start_layer(edit self) {
  name = "Style {@layers.size}"
  _ = @add_line("layer {name}")
  @add_layer(name)
}

fn Notes.add_layer(edit self, name: Text) {
  @layers.push(name)
  @file_has_layer = true
  @earlier_combs = @combs
  @earlier_cuts = @cuts
  @earlier_snags = @snags
  @changes = []
}

fn Notes.declare(edit self, comb: Comb) {
  line = @say("guard {comb.name}: {comb.written}")
  @declarations.push(Declared { name: comb.name, line })
  @combs.push_unique(comb)
}

pub fn Notes.lose(edit self, comb: Comb) {
  if not @combs.has(comb) { @declare(comb) }
  name = if @losses.size % 2 == 0 { copy comb.name } else { comb.name.upper_ascii() }
  line = @say("missing {name}")
  @losses.push(Loss { comb, line })
}

pub fn Notes.at_hand(self) -> List<Comb> {
  @combs.filter(comb => not @losses.any(loss => loss.comb == comb))
}

fn Notes.add_regions(edit self, around: Area, count: Size) {
  added = List.filled_by(count, n => Area {
    name: "part {@areas.size + n}",
    path: around.path + [@areas.size + n],
  })

  line = @say("region {added.map(area => area.name).join(", ")} in {around.name}")
  @declarations.append(added.map(area => Declared { name: area.name, line }))
  @areas.append(added)
}

// A layer can't contradict itself, so an order that would starts a new one.
fn Notes.order(edit self, areas: [Area], comb: Comb?) {
  if areas.any(area => @is_contradiction(area, comb)) { @start_layer() }
  @order_here(areas, comb)
}

fn Notes.order_here(edit self, areas: [Area], comb: Comb?) {
  if comb is some(needed) and not @combs.has(needed) { @declare(needed) }
  names = listed(areas)
  line = @say(if comb is some(chosen) { "clip {names}: {chosen.name}" } else { "leave {names}" })
  for area in areas {
    if @is_contradiction(area, comb) { return @mistakes.push(:line(line)) }
    @orders.push(Order { area, comb, layer: @layers.size, line })
  }

  @work_out_layer()
}

fn Notes.is_contradiction(self, area: Area, comb: Comb?) -> Bool {
  @file_has_layer
    and @orders.any(
      order => order.area == area and order.layer == @layers.size and order.comb != comb
    )
}

// A change that would contradict its layer starts a new one. A move that can't be made is left out,
// since it would hide the card.
fn Notes.change(edit self, areas: [Area], verb: Verb) {
  if areas.any(area => @has_other_change(area, verb)) { @start_layer() }
  var tried = copy self
  tried.change_here(areas, verb)
  if tried.snags.is_empty() { self = tried }
}

pub fn Notes.change_anyway(edit self, picks: Picks, verb: Verb) {
  areas = picks.map(pick => @picked(pick))
  if areas.any(area => @has_other_change(area, verb)) { @start_layer() }
  @change_here(areas, verb)
}

fn Notes.change_here(edit self, areas: [Area], verb: Verb) {
  names = listed(areas)
  line = @say(match verb {
    :reset => "reset {names}"
    :longer(steps) => "longer {names}: {steps}"
    :shorter(steps) => "shorter {names}: {steps}"
    :keep => "keep {names}"
  })

  for area in areas {
    if @has_other_change(area, verb) { return @mistakes.push(:line(line)) }
    @changes.retain(change => change.area != area)
    @changes.push(Change { area, verb, line })
  }

  @work_out_layer()
}

fn Notes.has_other_change(self, area: Area, verb: Verb) -> Bool {
  @file_has_layer and @changes.any(change => change.area == area and change.verb != verb)
}

fn Notes.work_out_layer(edit self) {
  var cuts = List<Order>(), snags = List<Snag>()
  for area in @areas {
    if @changes.any(change => change.area == area and change.verb is :longer(_) | :shorter(_))
        and not @areas.any(
          part => area.contains(part) and most_specific(@earlier_cuts, part)?.comb is not none
        ) {
      change = @change_over(area) else panic("it has a change")
      snags.push(Snag {
        message: "no earlier layer gives \"{area.name}\" or any part of it a guard",
        line: change.line,
      })
    }
  }

  for area in @areas {
    own = @orders.last_where(order => order.area == area and order.layer == @layers.size)
    if (own else @changed_cut(area, edit snags)) is some(cut) { cuts.push(cut) }
  }

  @cuts = cuts
  if @earlier_snags.is_empty() {
    @snags = snags.sorted_by(snag => snag.line.number)
    @snags.dedup_by(snag => snag.line.number)
  }
}

fn Notes.change_over(self, area: Area) -> Change? {
  @changes.filter(change => change.area.contains(area)).max_by(change => change.area.path.size)
}

// What the last layer's changes make of a region's own cut.
fn Notes.changed_cut(self, area: Area, edit snags: List<Snag>) -> Order? {
  own: Order? = @earlier_cuts.first_where(order => order.area == area)
  change = @change_over(area) else return own
  if change.verb == :reset { return none }

  left = Order { area, comb: none, layer: @layers.size, line: change.line }
  had = if change.area == area { most_specific(@earlier_cuts, area) else left } else { try own }
  was_inherited = had.area != area
  cut = Order {
    ..had,
    area,
    moves: if was_inherited { had.moves + [change.line] } else { had.moves },
  }

  comb = cut.comb else return cut
  lengths = Set.of(@earlier_combs.map(known => known.tenths)).keys().sorted()
  rung = lengths.find(comb.tenths) else panic("an earlier cut has an earlier comb")
  (wanted, way) = match change.verb {
    :longer(steps) => (rung + steps, "{steps} longer")
    :shorter(steps) => (rung - steps, "{steps} shorter")
    :reset | :keep => return cut
  }

  moved = @earlier_combs.first_where(known => known.tenths == lengths.get(wanted)) else {
    message =
      "\"{area.name}\" has guard {comb.name}, and no earlier layer declares one that's {way}"
    snags.push(Snag { message, line: change.line })
    return cut
  }

  Order { ..cut, comb: moved, moves: had.moves + [change.line] }
}

fn most_specific(cuts: [Order], area: Area) -> Order? {
  cuts.filter(order => order.area.contains(area)).max_by(order => order.area.path.size)
}

// Looks further and further from a comb's length, on the longer side first.
fn Notes.stand_in(self, comb: Comb) -> Comb? {
  combs = @at_hand()
  for gap in 0..=Comb.longest.tenths {
    for tenths in [comb.tenths + gap, comb.tenths - gap] {
      if combs.first_where(other => other.tenths == tenths) is some(found) { return found }
    }
  }

  none
}

pub fn Notes.lacks_stand_in(self) -> Bool {
  @at_hand().is_empty() and @areas.any(area => most_specific(@cuts, area)?.comb is not none)
}

// Of the cuts that remain, the most specific decides. If its comb is missing, another stands in.
pub fn Notes.deciding(self, area: Area) -> Order? {
  order = try most_specific(@cuts, area)
  loss = @losses.last_where(loss => loss.comb == order.comb) else return order
  comb = @stand_in(loss.comb) else panic("a comb is left")
  Order { ..order, comb, moves: order.moves + [loss.line] }
}

pub fn Notes.comb_for(self, area: Area) -> Comb? { (try @deciding(area)).comb }

// Each comb that the layers chose for a region which ends with another, in the order declared.
pub fn Notes.swaps(self) -> List<Swap> {
  var swaps = List<Swap>()
  for lost in @combs {
    for area in @areas {
      used = @comb_for(area) else continue
      if most_specific(@cuts, area)?.comb == lost and used != lost {
        swaps.push_unique(Swap { lost, used })
      }
    }
  }

  swaps
}

// Of equal minimums, it's the innermost region's first.
pub fn Notes.minimum_for(self, area: Area) -> Minimum? {
  covering = @limits.filter(limit => limit.area.contains(area))
  covering.max_by(limit => (limit.minimum.tenths, limit.area.path.size))?.minimum
}

// Each region that would be too short, with each protection that it would break.
pub fn Notes.clashes(self) -> List<Clash> {
  var clashes = List<Clash>()
  for area in @areas {
    order = @deciding(area) else continue
    comb = order.comb else continue
    for limit in @limits {
      if limit.area.contains(area) and comb.tenths < limit.minimum.tenths {
        clashes.push(Clash { area, comb, order, limit })
      }
    }
  }

  clashes
}

// Long lists of steps nearly always conflict, so this lowers the protections that do.
pub fn write_without_clashes(shape: [Pick], steps: [Step]) -> Notes {
  var calm =
    steps.map(step => if step is :protect(picks, _) { Step.protect(picks, :low) } else { step })
  for at, step in steps {
    if step is not :protect(_, _) { continue }
    lowered = replace(edit calm[at], step)
    if not write(shape, calm).clashes().is_empty() { calm[at] = lowered }
  }

  write(shape, calm)
}

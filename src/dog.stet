// The dog's nested regions, the cut that the instructions choose for each, and its protections.
part proofs/dog

import ./length { Length }

// A line of the instructions, kept so that a message can point to it.
pub data Source { file: Text, line_number: Int, text: Text }

pub fn Source.place(self) -> Text { "{@file}:{@line_number}" }

pub data Guard { name: Text, length: Length }
pub type Cut = clip(Guard) | leave

// `sources` are the lines behind a choice, in the order that they took effect. The first chose its
// cut. Each of the others moved its guard, made it a region's own, or called for a stand-in.
pub data Choice {
  cut: Cut,
  layer: Int,  // that of its first source
  sources: List<Source>,
}

// Returns the choice as one more line leaves it.
pub fn Choice.amended(self, take cut: Cut, source: Source) -> Choice {
  Choice { cut, layer: @layer, sources: @sources + [source] }
}

// A protection covers its region and everything inside it.
pub data Protection { minimum: Length, source: Source }

pub data Region {
  name: Text,
  parent: Size?,
  choice: Choice? = none,  // the choice for this very region, and not one that it inherits
  protections: List<Protection> = [],
}

// A region is known by its position in `regions`.
pub type Dog { pub readonly regions: List<Region> = [] }
  // A region comes after the one that contains it, so none can be inside itself.
  claim every at, region in @regions {
    if region.parent is some(parent) { parent < at }
  }

pub fn Dog.new() -> Dog { Dog {} }

pub fn Dog.add_region(edit self, name: Str, parent: Size?) {
  require if parent is some(at) { at < @regions.size }
  claim @regions == old @regions + [Region { name, parent }]

  @regions.push(Region { name, parent })
}

// Replaces a region's own choice. With none, it inherits.
pub fn Dog.choose(edit self, at: Size, choice: Choice?) {
  require at < @regions.size
  claim @regions[at] == Region { ..old @regions[at], choice }
  claim @regions.size == old @regions.size
  claim every other, region in @regions { other == at or region == (old @regions)[other] }

  @regions[at].choice = choice
}

// Protections add up, so a later layer can't lower a minimum.
pub fn Dog.protect(edit self, at: Size, protection: Protection) {
  require at < @regions.size
  claim @regions[at]
    == Region { ..old @regions[at], protections: old @regions[at].protections + [protection] }
  claim @regions.size == old @regions.size
  claim every other, region in @regions { other == at or region == (old @regions)[other] }

  @regions[at].protections.push(protection)
}

// Whether a region is `outer` itself, or is inside it at any depth.
pub spec fn is_within(regions: [Region], at: Int, outer: Int) -> Bool {
  decreases max(at, 0)
  claim if result { outer <= at }

  if at == outer { return true }
  region = regions.get(at) else return false
  region.parent is some(parent) and parent < at and is_within(regions, parent, outer)
}

// Whether a region has a marked part at any depth. Its own mark doesn't count.
pub spec fn has_marked_part(regions: [Region], marks: [Bool], outer: Int) -> Bool {
  any at, is_marked in marks { is_marked and at != outer and is_within(regions, at, outer) }
}

// Takes whether each region is marked, and returns whether each has a marked part.
pub fn Dog.have_marked_parts(self, marks: [Bool]) -> List<Bool> {
  require marks.size == @regions.size
  claim result.size == @regions.size
  claim every at, has_part in result { has_part == has_marked_part(@regions, marks, at) }

  var found = List.filled(@regions.size, false)
  for at, region in reverse @regions {
    // Whatever has been found is right, and the next invariant shows that nothing is missed.
    invariant every outer, has_part in found {
      if has_part { has_marked_part(@regions, marks, outer) }
    }

    // Parts come after their regions, so each is finished before it's passed on to its parent.
    invariant every done in at..@regions.size {
      if (marks[done] or found[done]) and @regions[done].parent is some(parent) { found[parent] }
    }

    if (marks[at] or found[at]) and region.parent is some(parent) {
      proof parent_has_marked_part(@regions, marks, at, parent)
      found[parent] = true
    }
  }

  prove every at in 0..marks.size {
    if marks[at] {
      every outer in 0..found.size {
        if outer != at and is_within(@regions, at, outer) { found[outer] }
      }
    }
  } by {
    marks_reach_outward(@regions, marks, found, at)
  }

  found
}

// The choice that applies to a region is its own if it has one, and otherwise its parent's. Layers
// play no part in this.
pub spec fn choice_for(regions: [Region], at: Int) -> Choice? {
  decreases max(at, 0)

  region = try regions.get(at)
  if region.choice is not none { return region.choice }
  if region.parent is some(parent) and parent < at { choice_for(regions, parent) } else { none }
}

// Returns the choice that applies to each region. They're borrowed, since each layer that has
// changes asks for them all.
pub fn Dog.choices(self) -> List<read Choice?> {
  claim result.size == @regions.size
  claim every at, choice in result { choice == choice_for(@regions, at) }

  // A region's own choice is never beaten.
  claim every at, region in @regions { region.choice is none or result[at] == region.choice }

  var choices = List<read Choice?>()
  for region in @regions {
    if region.choice is none and region.parent is some(parent) {
      choices.push(choices[parent])
    } else {
      choices.push(region.choice)
    }
  }

  choices
}

// Whether this is the highest minimum that covers a region, or none if none does.
pub spec fn is_highest_minimum(regions: [Region], at: Int, shown: Length?) -> Bool {
  (every outer, region in regions {
    if is_within(regions, at, outer) {
      every protection in region.protections {
        shown is some(minimum) and minimum.nanometers >= protection.minimum.nanometers
      }
    }
  })
    and (shown is none or any outer, region in regions {
      is_within(regions, at, outer)
        and any protection in region.protections { shown == protection.minimum }
    })
}

// Returns the highest minimum that covers each region. Equal ones may be written differently, and
// then it's the innermost region's first.
pub fn Dog.minimums(self) -> List<Length?> {
  claim result.size == @regions.size
  claim every at, minimum in result { is_highest_minimum(@regions, at, minimum) }

  var minimums = List<Length?>()
  for region in @regions {
    var covering = region.protections.map(protection => protection.minimum)
    if region.parent is some(parent) and minimums[parent] is some(around) { covering.push(around) }
    minimums.push(covering.max_by(minimum => minimum.nanometers))
  }

  minimums
}

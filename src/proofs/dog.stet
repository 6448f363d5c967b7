// Why passing marks on to parents, from the last region to the first, finds every marked part.
part of dog

proof fn parent_has_marked_part(regions: [Region], marks: [Bool], part: Int, outer: Int) {
  require marks.size == regions.size, 0 <= outer < part < regions.size
  require regions[part].parent is some(parent) and parent == outer
  require marks[part] or has_marked_part(regions, marks, part)
  claim has_marked_part(regions, marks, outer)

  prove every inner in 0..regions.size {
    if is_within(regions, inner, part) { is_within(regions, inner, outer) }
  }
}

proof fn marks_reach_outward(regions: [Region], marks: [Bool], found: [Bool], at: Int) {
  require marks.size == regions.size, found.size == regions.size, 0 <= at < regions.size
  require marks[at] or found[at]
  require every part, region in regions {
    if (marks[part] or found[part]) and region.parent is some(parent) {
      parent < part and found[parent]
    }
  }

  decreases at
  claim every outer in 0..regions.size {
    if outer != at and is_within(regions, at, outer) { found[outer] }
  }

  if regions[at].parent is some(parent) { marks_reach_outward(regions, marks, found, parent) }
}

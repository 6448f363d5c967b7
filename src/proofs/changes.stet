// Why marking each guarded region's parent, from the last region to the first, finds every guard.
part of changes

proof fn guard_within_parent(regions: [Region], part: Int, outer: Int) {
  require regions.get(part) is some(piece)
    and piece.parent is some(parent)
    and parent == outer
    and outer < part
  claim if has_guard_within(regions, part) { has_guard_within(regions, outer) }

  prove every inner in 0..regions.size {
    if is_within(regions, inner, part) { is_within(regions, inner, outer) }
  }
}

proof fn marks_reach_outward(regions: [Region], marked: [Bool], at: Int) {
  require marked.size == regions.size, 0 <= at < regions.size, marked[at]
  require every part, region in regions {
    if marked[part] and region.parent is some(parent) { parent < part and marked[parent] }
  }

  decreases at
  claim every outer in 0..regions.size {
    if is_within(regions, at, outer) { marked[outer] }
  }

  if regions[at].parent is some(parent) { marks_reach_outward(regions, marked, parent) }
}

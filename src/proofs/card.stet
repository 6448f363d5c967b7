// Why marking each region's parent, from the last region to the first, finds every protected part.
part of card

// Whether a region directly in `outer`, from `first` on, is protected or has a protected part.
spec fn is_protected_through(regions: [Region], outer: Int, first: Int) -> Bool {
  decreases max(regions.size - first, 0)

  region = regions.get(first) else return false
  is_protected_through(regions, outer, first + 1)
    or (region.parent is some(parent) and parent == outer and leads_to_protection(regions, first))
}

spec fn leads_to_protection(regions: [Region], at: Int) -> Bool {
  regions.get(at) is some(region)
    and (not region.protections.is_empty() or has_protected_part(regions, at))
}

spec fn is_nested(regions: [Region]) -> Bool {
  every at, region in regions {
    if region.parent is some(parent) { parent < at }
  }
}

proof fn protected_through_some_part(regions: [Region], outer: Int) {
  require is_nested(regions), outer >= 0
  claim has_protected_part(regions, outer) == is_protected_through(regions, outer, 0)
  claim has_protected_part(regions, outer) == is_protected_through(regions, outer, outer + 1)

  prove every inner, region in regions {
    if inner != outer and is_within(regions, inner, outer) and not region.protections.is_empty() {
      any part, piece in regions {
        piece.parent is some(parent) and parent == outer and leads_to_protection(regions, part)
      }
    }
  } by {
    prove leads_to_protection(regions, part_toward(regions, inner, outer))
  }

  prove every part, piece in regions {
    if piece.parent is some(parent) and parent == outer and leads_to_protection(regions, part) {
      has_protected_part(regions, outer)
    }
  } by {
    within_parent(regions, part, outer)
  }
}

proof fn within_parent(regions: [Region], part: Int, outer: Int) {
  require is_nested(regions),
    regions.get(part) is some(piece) and piece.parent is some(parent) and parent == outer
  claim every inner in 0..regions.size {
    if is_within(regions, inner, part) { is_within(regions, inner, outer) }
  }
}

// The region directly in `outer` that holds `inner`.
spec fn part_toward(regions: [Region], inner: Int, outer: Int) -> Int {
  decreases max(inner, 0)
  claim if inner != outer and is_within(regions, inner, outer) {
    is_within(regions, inner, result)
      and regions.get(result) is some(part)
      and part.parent is some(parent)
      and parent == outer
  }

  region = regions.get(inner) else return inner
  if region.parent is some(parent) and parent < inner and parent != outer {
    part_toward(regions, parent, outer)
  } else {
    inner
  }
}

// Why the advice also settles the conflicts that aren't shown, and makes no new ones.
part of advice

// Whether a conflict's area has advice, or inherits a guard that its parent may not have either.
spec fn is_answered(regions: [Region], given: [Advice], conflict: Conflict) -> Bool {
  (any advice in given { advice.conflict.area == conflict.area })
    or (regions.get(conflict.area) is some(region)
      and region.choice is none
      and region.parent is some(parent)
      and parent < conflict.area
      and forbids(regions, conflict.protection, parent, conflict.guard))
}

spec fn is_complete(regions: [Region], given: [Advice]) -> Bool {
  (every advice in given { is_sound(regions, advice) }) and every conflict: Conflict {
    if is_real(regions, conflict) { is_answered(regions, given, conflict) }
  }
}

proof fn leaves_no_conflict(regions: [Region], given: [Advice], mended: [Region]) {
  require is_complete(regions, given), is_followed(regions, given, mended)
  claim every at in 0..mended.size { not has_conflict(mended, at) }

  prove every at in 0..mended.size { not has_conflict(mended, at) } by {
    is_settled(regions, given, mended, at)
    keeps_its_place(regions, mended, at)
  }
}

// A region's new guard is allowed, and is no shorter than its old one.
proof fn is_settled(regions: [Region], given: [Advice], mended: [Region], at: Int) {
  require is_complete(regions, given), is_followed(regions, given, mended), 0 <= at < regions.size
  decreases at
  claim if choice_for(mended, at) is some(new) and new.cut is :clip(guard) {
    is_allowed(regions, at, guard)
      and choice_for(regions, at) is some(earlier)
      and earlier.cut is :clip(earlier_guard)
      and guard.length.nanometers >= earlier_guard.length.nanometers
  }

  if regions[at].parent is some(parent) and parent < at {
    is_settled(regions, given, mended, parent)
  }

  if choice_for(regions, at) is some(earlier) and earlier.cut is :clip(guard) {
    prove every protection: Protection {
      if forbids(regions, protection, at, guard) {
        is_answered(regions, given, Conflict {
          area: at,
          guard,
          sources: earlier.sources,
          protection,
        })
      }
    }
  }
}

proof fn keeps_its_place(regions: [Region], mended: [Region], at: Int) {
  require mended.size == regions.size, 0 <= at < regions.size
  require every other, region in regions { mended[other].parent == region.parent }
  decreases at
  claim every outer in 0..regions.size {
    is_within(mended, at, outer) == is_within(regions, at, outer)
  }

  if regions[at].parent is some(parent) and parent < at { keeps_its_place(regions, mended, parent) }
}

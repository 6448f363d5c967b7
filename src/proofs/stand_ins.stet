// Why giving stand-ins to the regions' own choices also gives them to those that are inherited.
part of stand_ins

proof fn parts_inherit_stand_ins(
  before: [Region],
  guards: [Guard],
  missing: [Missing],
  after: [Region],
  at: Size,
) {
  require is_applied(before, guards, missing, after), at < before.size
  decreases at
  claim is_choice_after(guards, missing, choice_for(before, at), choice_for(after, at))

  if before[at].parent is some(parent) and parent < at {
    parts_inherit_stand_ins(before, guards, missing, after, parent)
  }
}

proof fn own_choices_show_every_stand_in(
  before: [Region],
  guards: [Guard],
  missing: [Missing],
  after: [Region],
) {
  require is_applied(before, guards, missing, after)
  claim every stand_in: StandIn {
    is_in_use(before, after, stand_in)
      == any at in 0..before.size { replaces(stand_in, before[at].choice, after[at].choice) }
  }

  prove every at in 0..before.size { follows_one_region(before, after, at) } by {
    parts_follow_the_same_region(before, guards, missing, after, at)
  }
}

spec fn follows_one_region(before: [Region], after: [Region], at: Int) -> Bool {
  after.size == before.size and any outer in 0..before.size {
    before[outer].choice == choice_for(before, at) and after[outer].choice == choice_for(after, at)
  }
}

proof fn parts_follow_the_same_region(
  before: [Region],
  guards: [Guard],
  missing: [Missing],
  after: [Region],
  at: Size,
) {
  require is_applied(before, guards, missing, after), at < before.size
  decreases at
  claim follows_one_region(before, after, at)

  if before[at].parent is some(parent) and parent < at {
    parts_follow_the_same_region(before, guards, missing, after, parent)
  }
}

// Why giving stand-ins to the regions' own choices also gives them to those that are inherited.
part of stand_ins

proof fn parts_inherit_stand_ins(
  before: [Region],
  guards: [Guard],
  missing: [Missing],
  after: [Region],
  at: Size,
) {
  require is_applied(before, guards, missing, after), at < before.size
  decreases at
  claim is_choice_after(guards, missing, choice_for(before, at), choice_for(after, at))

  if before[at].parent is some(parent) and parent < at {
    parts_inherit_stand_ins(before, guards, missing, after, parent)
  }
}

// Why a layer that only lengthens each region's own choice also lengthens those that are inherited.
part of layers

proof fn is_lengthened(before: [Region], layer: Layer, guards: [Guard], after: [Region], at: Size) {
  require is_applied(before, layer, guards, after), is_only_longer_and_keep(layer), at < before.size
  decreases at
  claim is_no_shorter(choice_for(after, at), choice_for(before, at))

  if before[at].parent is some(parent) and parent < at {
    is_lengthened(before, layer, guards, after, parent)
  }
}

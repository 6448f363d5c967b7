// Why declaring a region, for the first time or again, keeps the reader's claims true.
part of reader

proof fn no_layer_names_undeclared(items: [Item], key: Text) {
  require are_usable(items), not is_declared(items, key)
  claim every layer: Int {
    order_for(items, layer, key) is none and meaning.change_for(items, layer, key) is none
  }

  if items.size > 0 { no_layer_names_undeclared(items[..items.size - 1], key) }
}

proof fn declared_bare_key_is_taken(items: [Item], key: Text) {
  claim if is_declared(items, key) { region_like(items, bare_key_of(key)) is not none }

  if items.size > 0 { declared_bare_key_is_taken(items[..items.size - 1], key) }
}

// Why an urn always has just the fields that are still eligible.
part of draws

// The class's last member has moved into the place.
spec fn Urn.follows(self, before: Urn, place: Place, weight: Whole) -> Bool {
  (every class in 0..class_count {
    @totals[class] == before.totals[class] - (if class == place.class { weight } else { 0 })
      and @counts[class] == before.counts[class] - (if class == place.class { 1 } else { 0 })
  })
    and @totals.sum() == before.totals.sum() - weight
    and @slot_in_list(place)
      == before.slot_in_list(Place { class: place.class, slot: @counts[place.class] })
    and every other: Place {
      other == place or @slot_in_list(other) == before.slot_in_list(other)
    }
}

proof fn starts_full(urn: Urn, list: PlainTables) {
  require list.is_sound(), urn.totals == list.totals, urn.fillers.is_empty(), urn.counts[0] == 0
  require every class in 1..class_count { urn.counts[class] == list.members[class].size }
  claim urn.is_list_without(list, [])

  prove every class in 0..class_count { urn.has_class_without(list, class, []) } by {
    if class > 0 { prove urn.left(list, class) == list.members[class] }
  }
}

proof fn draw_is_fair(urn: Urn, list: PlainTables, taken: [Field], place: Place, pick: Pick) {
  require list.is_sound(), urn.is_list_without(list, taken), pick.total == urn.totals.sum()
  require urn.left(list, place.class).get(place.slot) == pick.field
  require every other in taken { list.listed_weight(other.id) == other.weight }
  claim pick.is_fair(list, taken)
}

proof fn loses_one(
  before: Urn,
  urn: Urn,
  list: PlainTables,
  taken: [Field],
  place: Place,
  field: Field,
) {
  require list.is_sound(), before.is_list_without(list, taken)
  require before.left(list, place.class).get(place.slot) == field
  require urn.follows(before, place, field.weight)
  claim urn.is_list_without(list, taken + [field])

  prove every class in 0..class_count { urn.has_class_without(list, class, taken + [field]) } by {
    prove before.has_class_without(list, class, taken)
    if class == place.class {
      prove urn.left(list, class) == before.left(list, class).swap_removed(place.slot)
    } else {
      prove urn.left(list, class) == before.left(list, class)
    }
  }
}

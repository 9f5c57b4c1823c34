// Why an urn always has just the fields that are still eligible.
part of draws

// The class's last member has moved into the place.
spec fn Urn.follows(self, before: Urn, place: Place, weight: Whole) -> Bool {
  (every class in 0..class_count {
    @totals[class] == before.totals[class] - (if class == place.class { weight } else { 0 })
      and @counts[class] == before.counts[class] - (if class == place.class { 1 } else { 0 })
  })
    and @totals.sum() == before.totals.sum() - weight
    and @slot_in_list(place)
      == before.slot_in_list(Place { class: place.class, slot: @counts[place.class] })
    and every other: Place {
      other == place or @slot_in_list(other) == before.slot_in_list(other)
    }
}

proof fn starts_full(urn: Urn, list: PlainTables) {
  require list.is_sound(), urn.totals == list.totals, urn.fillers.is_empty(), urn.counts[0] == 0
  require every class in 1..class_count { urn.counts[class] == list.members[class].size }
  claim urn.is_list_without(list, [])

  prove every class in 0..class_count { urn.has_class_without(list, class, []) } by {
    if class > 0 { prove urn.left(list, class) == list.members[class] }
  }
}

proof fn draw_is_fair(urn: Urn, list: PlainTables, taken: [Field], place: Place, pick: Pick) {
  require list.is_sound(), urn.is_list_without(list, taken), pick.total == urn.totals.sum()
  require urn.left(list, place.class).get(place.slot) == pick.field
  require every other in taken { list.listed_weight(other.id) == other.weight }
  claim pick.is_fair(list, taken)
}

proof fn loses_one(
  before: Urn,
  urn: Urn,
  list: PlainTables,
  taken: [Field],
  place: Place,
  field: Field,
) {
  require list.is_sound(), before.is_list_without(list, taken)
  require before.left(list, place.class).get(place.slot) == field
  require urn.follows(before, place, field.weight)
  claim urn.is_list_without(list, taken + [field])

  prove every class in 0..class_count { urn.has_class_without(list, class, taken + [field]) } by {
    prove before.has_class_without(list, class, taken)
    if class == place.class {
      prove urn.left(list, class) == before.left(list, class).swap_removed(place.slot)
    } else {
      prove urn.left(list, class) == before.left(list, class)
    }
  }
}

spec fn Urn.lacks_just(self, list: PlainTables, taken: [Field]) -> Bool {
  @is_list_without(list, taken) and @counts.sum() == eligible_count(list) - taken.size
}

// `moved` undoes `slot_in_list`, for each member that the urn has.
spec fn Urn.is_tracked_by(self, moved: Map<Place, Whole>) -> Bool {
  every place: Place {
    if place.slot < @counts[place.class] {
      in_list = @slot_in_list(place)
      (moved.get(Place { class: place.class, slot: in_list }) else in_list) == place.slot
    }
  }
}

proof fn lists_its_eligible(list: PlainTables, ids: [Whole]) {
  claim every field in eligible_among(list, ids) {
    ids.has(field.id) and list.listed_weight(field.id) == field.weight
  }

  claim every id in ids {
    weight = list.listed_weight(id) else 0
    weight == 0 or eligible_among(list, ids).has(Field { id, weight })
  }
}

proof fn adds_one(list: PlainTables, ids: [Whole], at: Int) {
  require 0 <= at < ids.size

  spec field = Field { id: ids[at], weight: list.listed_weight(ids[at]) else 0 }
  claim eligible_among(list, ids[..at + 1])
    == eligible_among(list, ids[..at]) + if field.weight > 0 { [field] } else { [] }
}

// A field that the urn still has is in the slot that `moved` gives.
proof fn finds_slot(
  urn: Urn,
  moved: Map<Place, Whole>,
  list: PlainTables,
  taken: [Field],
  id: Whole,
  listed: Place,
) {
  require list.is_sound(),
    urn.has_class_without(list, listed.class, taken),
    urn.is_tracked_by(moved)
  require list.places.get(id) == listed, listed.class > 0, every other in taken { other.id != id }
  claim urn.left(list, listed.class).get(moved.get(listed) else listed.slot)
    == list.members[listed.class][listed.slot]
}

proof fn bars_one(
  before: Urn,
  urn: Urn,
  was_moved: Map<Place, Whole>,
  moved: Map<Place, Whole>,
  list: PlainTables,
  ids: [Whole],
  at: Int,
  place: Place,
  field: Field,
) {
  require list.is_sound(), 0 <= at < ids.size, not ids[..at].has(ids[at])
  require before.lacks_just(list, eligible_among(list, ids[..at])), before.is_tracked_by(was_moved)
  require list.places.get(ids[at]) is some(listed)
    and listed.class > 0
    and place == Place { class: listed.class, slot: was_moved.get(listed) else listed.slot }
  require list.members[place.class].get(before.slot_in_list(place)) == field
  require urn.follows(before, place, field.weight)
  require every other: Place {
    moved.get(other)
      == if other == Place { class: place.class, slot: urn.slot_in_list(place) } {
        place.slot
      } else {
        was_moved.get(other)
      }
  }

  claim urn.lacks_just(list, eligible_among(list, ids[..at + 1])) and urn.is_tracked_by(moved)

  spec taken = eligible_among(list, ids[..at])
  lists_its_eligible(list, ids[..at])
  adds_one(list, ids, at)
  if list.places.get(ids[at]) is some(listed) {
    finds_slot(before, was_moved, list, taken, ids[at], listed)
  }

  prove field.id == ids[at] and field.weight > 0 and list.listed_weight(field.id) == field.weight
  loses_one(before, urn, list, taken, place, field)
  prove urn.counts.sum() == before.counts.sum() - 1
}

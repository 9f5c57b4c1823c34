// How a survey's pages stand for a plain list, and what each operation does to that list.
part of survey

// The most that a Map can hold.
pub const max_plain_size = (1 << 32) - 1

spec fn holds_plain(catalog: Catalog, plain: PlainTables) -> Bool {
  catalog.totals == plain.totals
    and (every class in 0..class_count {
      rows = catalog.members[class]
      rows.count == plain.members[class].size
        and rows.items.size == rows.count
        and every slot, field in plain.members[class] {
          rows.items[slot] == [field.id, field.weight]
        }
    })
    and every id: Whole {
      match plain.places.get(id) {
        some(place) => catalog.index.values.get(id) == place.slot * class_count + place.class
        none => not catalog.index.values.has(id)
      }
    }
}

pub spec fn with_total(plain: PlainTables, class: Class, total: Whole) -> PlainTables {
  var next = plain
  next.totals[class] = total
  next
}

pub spec fn with_member(plain: PlainTables, place: Place, field: Field) -> PlainTables {
  var next = plain
  if place.slot < plain.members[place.class].size { next.members[place.class][place.slot] = field }
  next
}

pub spec fn with_last(plain: PlainTables, class: Class, field: Field) -> PlainTables {
  var next = plain
  if plain.members[class].size < max_plain_size { next.members[class].push(field) }
  next
}

pub spec fn without_last(plain: PlainTables, class: Class) -> PlainTables {
  var next = plain
  _ = next.members[class].pop()
  next
}

pub spec fn with_place(plain: PlainTables, id: Whole, place: Place) -> PlainTables {
  var next = plain
  if plain.places.size < max_plain_size { _ = next.places.put(id, place) }
  next
}

pub spec fn without_place(plain: PlainTables, id: Whole) -> PlainTables {
  var next = plain
  _ = next.places.swap_remove(id)
  next
}

pub proof fn changes_one(was: Survey, survey: Survey, part: Part) {
  require was.catalog.is_in(was.pages.used, was.pages.room), survey.pages.room == was.pages.room
  require survey.catalog.is_changed_in(
    survey.pages.used, was.catalog, was.pages.used, was.pages.room, part,
  )
  claim survey.catalog.is_in(survey.pages.used, survey.pages.room)

  catalog.others_stay_in(
    was.catalog, was.pages.used, survey.catalog, survey.pages.used, was.pages.room, part,
  )
}

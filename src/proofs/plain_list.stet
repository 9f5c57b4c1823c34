// How the stored list's pages stand for a plain list, and what each operation does to that.
part of stored_list

// The most that a Map can hold. The plain list's index is one, though the pages have no such limit.
pub const max_plain_size = (1 << 32) - 1

// The claims about corrections cover lists with fewer fields than this. It's the round number that
// README.md gives, and only has to leave a plain list room for one more field.
pub const proved_size_limit = 4_000_000_000

claim proved_size_limit <= max_plain_size

spec fn holds_plain(catalog: Catalog, plain: PlainTables) -> Bool {
  catalog.totals == plain.totals
    and (every class in 0..class_count {
      rows = catalog.members[class]
      rows.count == plain.members[class].size
        and rows.items.size == rows.count
        and every slot, field in plain.members[class] {
          rows.items[slot] == [field.id, field.weight]
        }
    })
    and every id: Whole {
      match plain.places.get(id) {
        some(place) => catalog.index.values.get(id) == place.slot * class_count + place.class
        none => not catalog.index.values.has(id)
      }
    }
}

pub spec fn with_total(plain: PlainTables, class: Class, total: Whole) -> PlainTables {
  var next = plain
  next.totals[class] = total
  next
}

pub spec fn with_member(plain: PlainTables, place: Place, field: Field) -> PlainTables {
  var next = plain
  if place.slot < plain.members[place.class].size { next.members[place.class][place.slot] = field }
  next
}

pub spec fn with_last(plain: PlainTables, class: Class, field: Field) -> PlainTables {
  var next = plain
  if plain.members[class].size < max_plain_size { next.members[class].push(field) }
  next
}

pub spec fn without_last(plain: PlainTables, class: Class) -> PlainTables {
  var next = plain
  _ = next.members[class].pop()
  next
}

pub spec fn with_place(plain: PlainTables, id: Whole, place: Place) -> PlainTables {
  var next = plain
  if plain.places.size < max_plain_size { _ = next.places.put(id, place) }
  next
}

pub spec fn without_place(plain: PlainTables, id: Whole) -> PlainTables {
  var next = plain
  _ = next.places.swap_remove(id)
  next
}

// After a change to one structure, all the others are still laid out in pages of their own.
pub proof fn spares_other_parts(was: StoredList, list: StoredList, part: Part) {
  require was.catalog.is_in(was.pages.used, was.pages.room), list.pages.room == was.pages.room
  require list.catalog.is_changed_in(
    list.pages.used, was.catalog, was.pages.used, was.pages.room, part,
  )
  claim list.catalog.is_in(list.pages.used, list.pages.room)

  catalog.others_stay_in(
    was.catalog, was.pages.used, list.catalog, list.pages.used, was.pages.room, part,
  )
}

// How the districts' trees stand for a plain list of each district.
part of districts

type Entries = SpecMap<Int, Int>
type Plains = SpecMap<Int, PlainTables>

spec fn cell_in(cells: Entries, ordinal: Ordinal, cell: Cell) -> Int? {
  opaque

  cells.get(key_of(ordinal, cell))
}

spec fn home_in(homes: Entries, id: Whole) -> Home? {
  opaque

  unpacked(try PackedHome.of(try homes.get(id)))
}

spec fn plain_in(plains: Plains, ordinal: Ordinal) -> PlainTables {
  opaque

  plains.get(ordinal) else PlainTables.new()
}

spec fn has_members(cells: Entries, ordinal: Ordinal, plain: PlainTables) -> Bool {
  every class in 0..class_count {
    plain.members[class].size <= slot_count
      and (cell_in(cells, ordinal, :count(class)) else 0) == plain.members[class].size
      and (cell_in(cells, ordinal, :total(class)) else 0) == plain.totals[class]
      and every slot, field in plain.members[class] {
        cell_in(cells, ordinal, :id(class, slot)) == field.id
          and cell_in(cells, ordinal, :weight(class, slot)) == field.weight
      }
  }
}

spec fn place_in(homes: Entries, ordinal: Ordinal, id: Whole) -> Place? {
  home = try home_in(homes, id)
  if home.ordinal == ordinal { Place { class: home.class, slot: home.slot } } else { none }
}

spec fn has_places(homes: Entries, ordinal: Ordinal, plain: PlainTables) -> Bool {
  every id: Whole { plain.places.get(id) == place_in(homes, ordinal, id) }
}

spec fn holds_others(cells: Entries, homes: Entries, plains: Plains, current: Ordinal) -> Bool {
  opaque

  every ordinal: Ordinal {
    ordinal == current
      or (has_members(cells, ordinal, plain_in(plains, ordinal))
        and has_places(homes, ordinal, plain_in(plains, ordinal)))
  }
}

spec fn Districts.has_others(self) -> Bool {
  holds_others(@list.held(:cells), @list.held(:homes), @other_plains, @current)
}

// The trees hold just `current_plain` for the current district, and `other_plains` for the others.
pub spec fn Districts.is_stored(self) -> Bool {
  opaque

  @list.is_stored()
    and has_members(@list.held(:cells), @current, @current_plain)
    and has_places(@list.held(:homes), @current, @current_plain)
    and @has_others()
}

// No district but the current one has the field.
spec fn is_in_no_other(plains: Plains, current: Ordinal, id: Whole) -> Bool {
  opaque

  every ordinal: Ordinal {
    ordinal == current or not plain_in(plains, ordinal).places.has(id)
  }
}

spec fn Districts.cell_at(self, cell: Cell) -> Int? { cell_in(@list.held(:cells), @current, cell) }

spec fn Districts.home_at(self, id: Whole) -> Home? { home_in(@list.held(:homes), id) }
spec fn Districts.ordinal_at(self, id: Whole) -> Ordinal? { (try @home_at(id)).ordinal }

spec fn Districts.plain_of(self, ordinal: Ordinal) -> PlainTables {
  if ordinal == @current { @current_plain } else { plain_in(@other_plains, ordinal) }
}

spec fn Districts.is_only_read(self, was: Districts) -> Bool {
  @list.is_only_read(was.list)
    and identical(@current_plain, was.current_plain)
    and identical(@other_plains, was.other_plains)
    and @current == was.current
}

// A step has left the whole list and the ordinals alone.
spec fn Districts.keeps_list(self, was: Districts) -> Bool {
  identical(@list.plain, was.list.plain)
    and @keeps_samples(was)
    and @list.catalog.district_count == was.list.catalog.district_count
    and identical(@list.held(:ordinals), was.list.held(:ordinals))
    and identical(@list.held(:districts), was.list.held(:districts))
}

spec fn Districts.follows(self, was: Districts) -> Bool { @is_stored() and @keeps_list(was) }

spec fn Districts.weight_in(self, ordinal: Ordinal, id: Whole) -> Whole? {
  @plain_of(ordinal).listed_weight(id)
}

spec fn Districts.can_change(self, ordinal: Ordinal) -> Bool {
  @is_stored()
    and @plain_of(ordinal).is_arranged()
    and @plain_of(ordinal).places.size < proved_size_limit
}

proof fn has_own_fields(districts: Districts) {
  require districts.is_stored()
  claim every id: Whole {
    if (districts.ordinal_at(id) else districts.current) == districts.current {
      is_in_no_other(districts.other_plains, districts.current, id)
    }
  }

  claim every id: Whole {
    if districts.current_plain.places.has(id) {
      is_in_no_other(districts.other_plains, districts.current, id)
    }
  }
}

// The steps of fields.put, on a plain list. It's too long to follow on the trees all at once.
spec fn plus(plain: PlainTables, class: Class, change: Int) -> PlainTables {
  with_total(plain, class, Whole.of(plain.totals[class] + change) else 0)
}

spec fn member_at(plain: PlainTables, place: Place) -> Field {
  plain.members[place.class].get(place.slot) else Field { id: 0, weight: 0 }
}

spec fn after_vacating(plain: PlainTables, hole: Place) -> PlainTables {
  var next = plus(plain, hole.class, -member_at(plain, hole).weight)
  last = Place { class: hole.class, slot: Whole.of(plain.members[hole.class].size - 1) else 0 }
  if hole != last {
    moved = member_at(plain, last)
    next = with_place(with_member(next, hole, moved), moved.id, hole)
  }

  without_last(next, hole.class)
}

spec fn after_put(plain: PlainTables, field: Field) -> PlainTables {
  class = classes.class_of(field.weight)
  var next = plain
  if plain.places.get(field.id) is some(at) {
    if at.class == class {
      return plus(with_member(plain, at, field), class, field.weight - member_at(plain, at).weight)
    }

    next = after_vacating(plain, at)
  }

  next = with_place(next, field.id, Place { class, slot: next.members[class].size })
  plus(with_last(next, class, field), class, field.weight)
}

spec fn has_room_for(plain: PlainTables, field: Field) -> Bool {
  class = classes.class_of(field.weight)
  freed = if plain.places.get(field.id) is some(at) and at.class == class {
    member_at(plain, at).weight
  } else {
    0
  }

  plain.totals[class] - freed + field.weight <= Int.max_value()
    and plain.members[class].size <= slot_count
}

proof fn puts_one(plain: PlainTables, field: Field) {
  require plain.is_arranged(), plain.places.size < proved_size_limit, has_room_for(plain, field)

  spec next = after_put(plain, field)
  claim next.is_arranged()
  claim next.listed_weight(field.id) == field.weight
  claim every other: Whole {
    other == field.id or next.listed_weight(other) == plain.listed_weight(other)
  }
}

// One field has been given this weight in the district, or has left it. Nothing else has changed.
spec fn Districts.changes_one_field(
  self,
  was: Districts,
  ordinal: Ordinal,
  id: Whole,
  weight: Whole?,
) -> Bool {
  @is_stored()
    and @keeps_list(was)
    and @plain_of(ordinal).is_arranged()
    and @weight_in(ordinal, id) == weight
    and (every other: Whole {
      other == id or @weight_in(ordinal, other) == was.weight_in(ordinal, other)
    })
    and every other: Ordinal {
      other == ordinal or identical(@plain_of(other), was.plain_of(other))
    }
}

// The ordinals that have been handed out pair off with districts.
spec fn pair_off(ordinals: Entries, districts: Entries, count: Int) -> Bool {
  opaque

  (every district, ordinal in ordinals {
    0 <= ordinal < min(count, capacity) and districts.get(ordinal) == district
  })
    and every ordinal, district in districts { district >= 0 and ordinals.get(district) == ordinal }
}

spec fn has_ordinals(list: StoredList) -> Bool {
  pair_off(list.held(:ordinals), list.held(:districts), list.catalog.district_count)
}

spec fn Districts.only_adds_names(self, was: Districts) -> Bool {
  @list.is_stored()
    and has_ordinals(@list)
    and @keeps_fields(was)
    and identical(@list.plain, was.list.plain)
    and every ordinal, district in was.list.held(:districts) {
      @list.held(:districts).get(ordinal) == district
    }
}

// The districts' lists, the samples and the generator are as they were.
spec fn Districts.keeps_fields(self, was: Districts) -> Bool {
  identical(self, Districts { ..was, list: @list })
    and identical(@list.held(:cells), was.list.held(:cells))
    and identical(@list.held(:homes), was.list.held(:homes))
    and @keeps_samples(was)
}

spec fn Districts.keeps_samples(self, was: Districts) -> Bool {
  identical(@list.catalog.log, was.list.catalog.log)
    and identical(@list.catalog.sample_starts, was.list.catalog.sample_starts)
    and identical(@list.catalog.generator, was.list.catalog.generator)
}

// The field is in no district, or in one that has a name and gives it its listed weight.
spec fn Districts.agrees_on(self, id: Whole) -> Bool {
  ordinal = @ordinal_at(id) else return true
  @list.held(:districts).has(ordinal) and @weight_in(ordinal, id) == @list.plain.listed_weight(id)
}

spec fn Districts.is_arranged(self) -> Bool {
  @is_stored()
    and @list.plain.is_sound()
    and has_ordinals(@list)
    and every ordinal: Ordinal { @plain_of(ordinal).is_arranged() }
}

// Each list is in its classes, and has only fields of the whole list, with the same weights.
pub spec fn Districts.is_sound(self) -> Bool {
  opaque

  @is_arranged() and every id: Whole { @agrees_on(id) }
}

// A plain list has a limit that the trees don't, so the claims about corrections stop there.
pub spec fn Districts.is_correctable(self) -> Bool {
  @is_sound()
    and @list.is_correctable()
    and every ordinal: Ordinal { @plain_of(ordinal).places.size < proved_size_limit }
}

pub spec fn Districts.listed_district(self, id: Whole) -> Int? {
  @list.held(:districts).get(try @ordinal_at(id))
}

// Every other field has the weight and the district that it had, and the samples and the generator
// are as they were.
spec fn Districts.keeps_others(self, was: Districts, id: Whole) -> Bool {
  opaque

  @keeps_samples(was) and every other: Whole {
    other == id
      or (@list.plain.listed_weight(other) == was.list.plain.listed_weight(other)
        and @listed_district(other) == was.listed_district(other))
  }
}

// A field's home names the one list that has it.
proof fn has_one_home(districts: Districts) {
  require districts.is_stored()
  claim every ordinal: Ordinal {
    every id: Whole {
      districts.plain_of(ordinal).places.has(id) == (districts.ordinal_at(id) == ordinal)
    }
  }
}

// Partway through a correction, only its own field may be out of step.
spec fn Districts.is_midway(self, start: Districts, id: Whole) -> Bool {
  opaque

  @is_arranged()
    and @keeps_others(start, id)
    and every other: Whole { other == id or @agrees_on(other) }
}

// `is_midway` is opaque, to keep the proofs quick. This gives what the next step needs of it, and
// that everything is sound again once the corrected field agrees too.
proof fn recalls_midway(start: Districts, districts: Districts, id: Whole) {
  require districts.is_midway(start, id)
  claim districts.is_stored()
    and districts.list.is_stored()
    and has_ordinals(districts.list)
    and districts.keeps_others(start, id)
  claim every ordinal: Ordinal { districts.plain_of(ordinal).is_arranged() }
  claim if districts.agrees_on(id) { districts.is_sound() }
}

// Correcting the whole list leaves just that field out of step with the districts.
proof fn begins_change(start: Districts, districts: Districts, id: Whole) {
  require start.is_sound(), districts.list.follows(start.list), districts.list.plain.is_sound()
  require identical(districts, Districts { ..start, list: districts.list })
  require every other: Whole {
    other == id
      or districts.list.plain.listed_weight(other) == start.list.plain.listed_weight(other)
  }

  claim districts.is_midway(start, id) and districts.keeps_fields(start) and start.agrees_on(id)
}

// Giving a district its ordinal puts no other field out of step.
proof fn names_one(start: Districts, was: Districts, districts: Districts, id: Whole) {
  require was.is_midway(start, id), districts.only_adds_names(was)
  claim districts.is_midway(start, id)
}

// Nor does putting the field in a district or taking it out, and its home then says which it was.
proof fn goes_on(
  start: Districts,
  was: Districts,
  districts: Districts,
  ordinal: Ordinal,
  id: Whole,
  weight: Whole?,
) {
  require was.is_midway(start, id), districts.changes_one_field(was, ordinal, id, weight)
  require (was.ordinal_at(id) else ordinal) == ordinal
  claim districts.is_midway(start, id)
  claim districts.ordinal_at(id) == if weight is none { none } else { ordinal }

  has_one_home(was)
  has_one_home(districts)
  prove every other: Whole {
    was.plain_of(ordinal).places.has(other) == (was.weight_in(ordinal, other) is not none)
      and districts.plain_of(ordinal).places.has(other)
        == (districts.weight_in(ordinal, other) is not none)
  }

  prove every other: Whole {
    other == id or districts.ordinal_at(other) == was.ordinal_at(other)
  }

  prove every other: Whole { other == id or districts.agrees_on(other) }
}

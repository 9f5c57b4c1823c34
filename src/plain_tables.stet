// Tables as plain lists and a map. The rules in fields.stet are proved on these, and the tests
// check that the paged tables behave as these do. The program doesn't use them.
import ./classes { Class, Whole, class_count, class_of }
import ./fields { Field, NoSuchField, Place, Tables, TooHeavy, Totals }

pub data PlainTables {
  members: [List<Field>; class_count],
  totals: Totals,
  places: Map<Whole, Place>,
}

pub fn PlainTables.new() -> PlainTables {
  claim result.is_sound() and result.places.size == 0
  claim every class in 0..class_count {
    result.members[class].is_empty() and result.totals[class] == 0
  }

  PlainTables { members: [[]; class_count], totals: [0; class_count], places: Map() }
}

pub PlainTables is Tables {
  fn class_totals(self) -> Totals { @totals }
  fn total(self, class: Class) -> Whole { @totals[class] }
  fn put_total(edit self, class: Class, total: Whole) { @totals[class] = total }
  fn member_count(self, class: Class) -> Whole { @members[class].size }
  fn member(self, place: Place) -> Field { @members[place.class][place.slot] }
  fn put_member(edit self, place: Place, field: Field) { @members[place.class][place.slot] = field }
  fn push_member(edit self, class: Class, field: Field) { @members[class].push(field) }
  fn drop_last_member(edit self, class: Class) { _ = @members[class].pop() }
  fn place_of(self, id: Whole) -> Place? { @places.get(id) }
  fn put_place(edit self, id: Whole, place: Place) { @places[id] = place }
  fn remove_place(edit self, id: Whole) { _ = @places.swap_remove(id) }
}

// Every member is in the class that its weight calls for.
spec fn PlainTables.is_classed(self) -> Bool {
  every class in 0..class_count {
    every field in @members[class] { class_of(field.weight) == class }
  }
}

// The index has the place of every member, so no field is in two places.
spec fn PlainTables.is_indexed(self) -> Bool {
  every class in 0..class_count {
    every slot, field in @members[class] {
      @places.get(field.id) is some(place) and place.class == class and place.slot == slot
    }
  }
}

// Every entry of the index leads to its own field.
spec fn PlainTables.has_no_strays(self) -> Bool {
  every id, place in @places {
    place.slot < @members[place.class].size and @members[place.class][place.slot].id == id
  }
}

spec fn PlainTables.has_exact_totals(self) -> Bool {
  every class in 0..class_count { @totals[class] == @members[class].sum(field => field.weight) }
}

pub spec fn PlainTables.is_arranged(self) -> Bool {
  @is_classed() and @is_indexed() and @has_no_strays() and @has_exact_totals()
}

pub spec fn PlainTables.is_sound(self) -> Bool {
  @is_arranged() and @totals.sum() <= Int.max_value()
}

pub spec fn PlainTables.listed_weight(self, id: Whole) -> Whole? {
  place = try @places.get(id)
  (try @members[place.class].get(place.slot)).weight
}

pub fn weight_of(tables: PlainTables, id: Whole) -> Whole? {
  proved require tables.is_sound()
  claim succeeds and result == tables.listed_weight(id)

  var reading = copy tables
  with Tables = edit reading { fields.weight_of(id) }
}

pub fn set(edit tables: PlainTables, field: Field) {
  proved require tables.is_sound()
  claim tables.is_sound()
  claim fails
    == ((old tables).totals.sum() - ((old tables).listed_weight(field.id) else 0) + field.weight
      > Int.max_value())
  claim if fails { identical(tables, old tables) }
  claim if succeeds { tables.listed_weight(field.id) == field.weight }
  claim every other: Whole {
    if other != field.id {
      tables.listed_weight(other) == (old tables).listed_weight(other)
    }
  }

  with Tables = edit tables { fields.set(field) }
}

pub fn remove(edit tables: PlainTables, id: Whole) {
  proved require tables.is_sound()
  claim tables.is_sound()
  claim fails == ((old tables).listed_weight(id) is none)
  claim if fails { identical(tables, old tables) }
  claim tables.listed_weight(id) is none
  claim every other: Whole {
    if other != id {
      tables.listed_weight(other) == (old tables).listed_weight(other)
    }
  }

  with Tables = edit tables { fields.remove(id) }
}

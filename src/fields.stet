// The rules for correcting the list. They work on whatever provides Tables: the pages of a store in
// the program, and plain lists in the proofs.
import io
import ./classes { Class, Whole, class_count, class_of }
import ./page { Damaged }

pub data Field { id: Whole, weight: Whole }
pub data Place { class: Class, slot: Whole }
pub type Totals = [Whole; class_count]

// An array of members and a total for each class, and an index from a field's id to its place.
pub port Tables {
  class_totals() -> Totals fails Damaged | io.Error
  total(class: Class) -> Whole fails Damaged | io.Error
  put_total(class: Class, total: Whole) fails Damaged | io.Error

  member_count(class: Class) -> Whole fails Damaged | io.Error
  member(place: Place) -> Field fails Damaged | io.Error
  put_member(place: Place, field: Field) fails Damaged | io.Error
  push_member(class: Class, field: Field) fails Damaged | io.Error
  drop_last_member(class: Class) fails Damaged | io.Error

  place_of(id: Whole) -> Place? fails Damaged | io.Error
  put_place(id: Whole, place: Place) fails Damaged | io.Error
  remove_place(id: Whole) fails Damaged | io.Error
}

pub data NoSuchField { id: Whole }

// The list's total weight wouldn't fit in an Int.
pub data TooHeavy {}

pub fn weight_of(id: Whole) -> Whole? { Tables.member(try Tables.place_of(id)).weight }

// Adds a field, or changes its weight.
pub fn set(field: Field) {
  place = Tables.place_of(field.id)
  old_weight = if place is some(at) { Tables.member(at).weight } else { 0 }
  others = Tables.class_totals().sum() - old_weight
  if field.weight > Int.max_value() - others { fail TooHeavy {} }
  put(field, place)
}

// Sets a field whose weight is known to fit. `place` is where it is now.
pub fn put(field: Field, place: Place?) {
  class = class_of(field.weight)
  if place is some(at) {
    if at.class == class {
      old_weight = Tables.member(at).weight
      Tables.put_member(at, field)
      return add_to_total(class, field.weight - old_weight)
    }

    vacate(at)
  }

  Tables.put_place(field.id, Place { class, slot: Tables.member_count(class) })
  Tables.push_member(class, field)
  add_to_total(class, field.weight)
}

pub fn remove(id: Whole) {
  vacate(Tables.place_of(id) else fail NoSuchField { id })
  Tables.remove_place(id)
}

// Takes a member out of its class, and fills the hole with the class's last one. The caller has to
// mend the index's entry for the field that left.
fn vacate(hole: Place) {
  add_to_total(hole.class, -Tables.member(hole).weight)
  last = Place { class: hole.class, slot: Tables.member_count(hole.class) - 1 }
  if hole != last {
    moved = Tables.member(last)
    Tables.put_member(hole, moved)
    Tables.put_place(moved.id, hole)
  }

  Tables.drop_last_member(hole.class)
}

fn add_to_total(class: Class, change: Int) { Tables.put_total(class, Tables.total(class) + change) }

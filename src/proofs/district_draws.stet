// Why the list that a district lends to a draw is sound, and has just that district's fields.
part of districts

pub spec fn Districts.fields_in(self, district: District) -> PlainTables {
  number = @list.held(:ordinals).get(district) else return PlainTables.new()
  ordinal = Ordinal.of(number) else return PlainTables.new()
  @plain_of(ordinal)
}

// It has only been read, though another district may be the current one.
pub spec fn Districts.is_only_turned(self, was: Districts) -> Bool {
  @list.is_only_read(was.list)
    and (every ordinal: Ordinal { identical(@plain_of(ordinal), was.plain_of(ordinal)) })
    and if @list.pages.is_faithful and was.is_stored() { @is_stored() }
}

pub proof fn stays_sound(was: Districts, districts: Districts) {
  require was.is_sound(), districts.is_only_turned(was), districts.list.pages.is_faithful
  claim districts.is_sound() and districts.list.is_stored()
  claim every district: District {
    identical(districts.fields_in(district), was.fields_in(district))
  }
}

spec fn Sizes.are_of(self, plain: PlainTables) -> Bool {
  @totals == plain.totals
    and every class in 0..class_count { @counts[class] == plain.members[class].size }
}

pub proof fn has_just_its_fields(districts: Districts, district: District) {
  require districts.is_sound()

  spec own = districts.fields_in(district)
  claim every id: Whole {
    own.listed_weight(id)
      == if districts.listed_district(id) == district {
        districts.list.plain.listed_weight(id)
      } else {
        none
      }
  }

  claim own.is_sound()

  has_one_home(districts)
  prove every id: Whole {
    own.places.has(id) == (districts.listed_district(id) == district)
  }

  part_is_sound(own, districts.list.plain)
}

// No sum of a district's weights can overflow, since the whole list's doesn't.
proof fn part_is_sound(part: PlainTables, whole: PlainTables) {
  require part.is_arranged(), whole.is_sound()
  require every id: Whole {
    part.listed_weight(id) is none or part.listed_weight(id) == whole.listed_weight(id)
  }

  claim part.is_sound()

  prove every class in 0..class_count { part.totals[class] <= whole.totals[class] } by {
    prove every field in part.members[class] { whole.members[class].has(field) } by {
      prove part.listed_weight(field.id) == field.weight
    }

    weighs_no_more(part.members[class], whole.members[class])
  }
}

proof fn weighs_no_more(part: [Field], whole: [Field]) {
  require every field in part { whole.has(field) }
  require every later in 0..part.size {
    every earlier in 0..later { part[earlier] != part[later] }
  }

  claim part.sum(field => field.weight) <= whole.sum(field => field.weight)

  if part.last() is some(last) and whole.find(last) is some(at) {
    weighs_no_more(part[..part.size - 1], whole.without(at))
  }
}

// `found` is those of the fields that are in this district.
pub spec fn Districts.has_just(
  self,
  district: District,
  ids: Set<Whole>,
  found: Set<Whole>,
) -> Bool {
  opaque

  every id: Whole {
    found.has(id) == (ids.has(id) and @listed_district(id) == district)
  }
}

// `noted` has all of the fields that are in this district.
pub spec fn Districts.notes_all(
  self,
  district: District,
  ids: Set<Whole>,
  noted: Set<Whole>,
) -> Bool {
  every id in ids { noted.has(id) or @listed_district(id) != district }
}

// It has all of the fields that come before this slot of this class.
spec fn has_noted(
  plain: PlainTables,
  class: Int,
  slot: Int,
  ids: Set<Whole>,
  noted: Set<Whole>,
) -> Bool {
  every id in ids {
    if plain.places.get(id) is some(place)
        and (place.class < class or (place.class == class and place.slot < slot)) {
      noted.has(id)
    }
  }
}

pub spec fn Districts.groups(self, ids: [Whole], groups: Map<District, Set<Whole>>) -> Bool {
  every district: District {
    every id: Whole {
      (groups.get(district) is some(own) and own.has(id))
        == (ids.has(id) and @listed_district(id) == district)
    }
  }
}

proof fn knows_its_members(districts: Districts, district: District) {
  require districts.is_sound()
  claim every id: Whole {
    districts.fields_in(district).places.has(id) == (districts.listed_district(id) == district)
  }

  claim districts.is_stored() and districts.fields_in(district).is_arranged()
  claim districts.list.held(:ordinals).get(district) is none
    or Ordinal.of(districts.list.held(:ordinals).get(district) else 0) is not none

  has_one_home(districts)
}

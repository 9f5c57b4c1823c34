// Why the list that a district lends to a draw is sound, and has just that district's fields.
part of districts

pub spec fn Districts.fields_in(self, district: District) -> PlainTables {
  number = @survey.held(:ordinals).get(district) else return PlainTables.new()
  ordinal = Ordinal.of(number) else return PlainTables.new()
  @list_of(ordinal)
}

// It has only been read, though another district may be the current one.
pub spec fn Districts.is_only_turned(self, was: Districts) -> Bool {
  @survey.is_only_read(was.survey)
    and (every ordinal: Ordinal { identical(@list_of(ordinal), was.list_of(ordinal)) })
    and if @survey.pages.is_faithful and was.is_stored() { @is_stored() }
}

pub proof fn stays_sound(was: Districts, list: Districts) {
  require was.is_sound(), list.is_only_turned(was), list.survey.pages.is_faithful
  claim list.is_sound() and list.survey.is_stored()
  claim every district: District { identical(list.fields_in(district), was.fields_in(district)) }
}

spec fn Sizes.are_of(self, list: PlainTables) -> Bool {
  @totals == list.totals
    and every class in 0..class_count { @counts[class] == list.members[class].size }
}

pub proof fn has_just_its_fields(list: Districts, district: District) {
  require list.is_sound()

  spec own = list.fields_in(district)
  claim every id: Whole {
    own.listed_weight(id)
      == if list.listed_district(id) == district {
        list.survey.list.listed_weight(id)
      } else {
        none
      }
  }

  claim own.is_sound()

  has_one_home(list)
  prove every id: Whole { own.places.has(id) == (list.listed_district(id) == district) }
  part_is_sound(own, list.survey.list)
}

// No sum of a district's weights can overflow, since the whole list's doesn't.
proof fn part_is_sound(part: PlainTables, whole: PlainTables) {
  require part.is_arranged(), whole.is_sound()
  require every id: Whole {
    part.listed_weight(id) is none or part.listed_weight(id) == whole.listed_weight(id)
  }

  claim part.is_sound()

  prove every class in 0..class_count { part.totals[class] <= whole.totals[class] } by {
    prove every field in part.members[class] { whole.members[class].has(field) } by {
      prove part.listed_weight(field.id) == field.weight
    }

    weighs_no_more(part.members[class], whole.members[class])
  }
}

proof fn weighs_no_more(part: [Field], whole: [Field]) {
  require every field in part { whole.has(field) }
  require every later in 0..part.size {
    every earlier in 0..later { part[earlier] != part[later] }
  }

  claim part.sum(field => field.weight) <= whole.sum(field => field.weight)

  if part.last() is some(last) and whole.find(last) is some(at) {
    weighs_no_more(part[..part.size - 1], whole.without(at))
  }
}

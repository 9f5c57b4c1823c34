// How the districts' trees stand for a plain list of each district.
part of districts

spec fn Districts.cell_at(self, ordinal: Ordinal, cell: Cell) -> Int? {
  opaque

  @survey.held(:cells).get(key_of(ordinal, cell))
}

spec fn Districts.home_at(self, id: Whole) -> Home? {
  opaque

  unpacked(try PackedHome.of(try @survey.held(:homes).get(id)))
}

spec fn Districts.list_of(self, ordinal: Ordinal) -> PlainTables {
  @lists.get(ordinal) else PlainTables.new()
}

spec fn Districts.list(self) -> PlainTables { @list_of(@current) }

spec fn Districts.has_members(self, ordinal: Ordinal, list: PlainTables) -> Bool {
  every class in 0..class_count {
    list.members[class].size <= slot_count
      and (@cell_at(ordinal, :count(class)) else 0) == list.members[class].size
      and (@cell_at(ordinal, :total(class)) else 0) == list.totals[class]
      and every slot, field in list.members[class] {
        @cell_at(ordinal, :id(class, slot)) == field.id
          and @cell_at(ordinal, :weight(class, slot)) == field.weight
      }
  }
}

spec fn Districts.place_in(self, ordinal: Ordinal, id: Whole) -> Place? {
  home = try @home_at(id)
  if home.ordinal == ordinal { Place { class: home.class, slot: home.slot } } else { none }
}

// The trees hold just `lists`.
spec fn Districts.is_stored(self) -> Bool {
  opaque

  @survey.is_stored() and every ordinal: Ordinal {
    @has_members(ordinal, @list_of(ordinal))
      and every id: Whole { @list_of(ordinal).places.get(id) == @place_in(ordinal, id) }
  }
}

spec fn Districts.stays_faithful(self, was: Districts) -> Bool {
  was.survey.pages.is_faithful or not @survey.pages.is_faithful
}

spec fn Districts.is_only_read(self, was: Districts) -> Bool {
  @survey.is_only_read(was.survey) and identical(@lists, was.lists) and @current == was.current
}

// A step has left the whole list and the ordinals alone.
spec fn Districts.keeps_survey(self, was: Districts) -> Bool {
  @survey.is_stored()
    and @current == was.current
    and identical(@survey.list, was.survey.list)
    and identical(@survey.catalog.log, was.survey.catalog.log)
    and identical(@survey.catalog.sample_starts, was.survey.catalog.sample_starts)
    and identical(@survey.catalog.generator, was.survey.catalog.generator)
    and @survey.catalog.district_count == was.survey.catalog.district_count
    and identical(@survey.held(:ordinals), was.survey.held(:ordinals))
    and identical(@survey.held(:districts), was.survey.held(:districts))
}

// It's still stored after a step that has made `list` the current district's, and changed no other.
spec fn Districts.follows(self, was: Districts, list: PlainTables) -> Bool {
  @is_stored()
    and @keeps_survey(was)
    and identical(@list(), list)
    and (every other: Ordinal {
      other == @current or identical(@list_of(other), was.list_of(other))
    })
    and every id: Whole { @is_elsewhere(id) == was.is_elsewhere(id) }
}

// The field is in a district other than the current one.
spec fn Districts.is_elsewhere(self, id: Whole) -> Bool {
  @home_at(id) is some(home) and home.ordinal != @current
}

// Why a change to one of the structures in a store leaves the others as they were.
part of catalog

pub spec type Part = members(Class) | index | log | sample_starts | lookup(Lookup)

pub spec fn Catalog.owns(self, part: Part, number: Int) -> Bool {
  match part {
    :members(class) => @members[class].nodes.has(number)
    :index => @index.nodes.has(number)
    :log => @log.nodes.has(number)
    :sample_starts => @sample_starts.nodes.has(number)
    :lookup(lookup) => @lookups[Int(lookup)].nodes.has(number)
  }
}

pub spec fn Catalog.has_in(self, part: Part, pages: Pages, room: Int) -> Bool {
  match part {
    :members(class) => @members[class].is_in(pages, room)
    :index => @index.is_in(pages)
    :log => @log.is_in(pages, room)
    :sample_starts => @sample_starts.is_in(pages)
    :lookup(lookup) => @lookups[Int(lookup)].is_in(pages)
  }
}

pub spec fn Catalog.has_same(self, was: Catalog, part: Part) -> Bool {
  match part {
    :members(class) => identical(@members[class], was.members[class])
    :index => identical(@index, was.index)
    :log => identical(@log, was.log)
    :sample_starts => identical(@sample_starts, was.sample_starts)
    :lookup(lookup) => identical(@lookups[Int(lookup)], was.lookups[Int(lookup)])
  }
}

spec fn Catalog.shares_no_page(self) -> Bool {
  opaque

  every part: Part {
    every other: Part {
      every number: Int {
        other == part or not (@owns(part, number) and @owns(other, number))
      }
    }
  }
}

// Every structure is laid out in these pages, and no two of them share one.
pub spec fn Catalog.is_in(self, pages: Pages, room: Int) -> Bool {
  room >= 2
    and (every class in 0..class_count { @members[class].is_in(pages, room) })
    and @index.is_in(pages)
    and @log.is_in(pages, room)
    and @sample_starts.is_in(pages)
    and (every lookup: Lookup { @lookups[Int(lookup)].is_in(pages) })
    and @shares_no_page()
}

// An array or a tree depends on nothing but its own pages.
proof fn part_stays_in(catalog: Catalog, part: Part, before: Pages, after: Pages, room: Int) {
  require catalog.is_in(before, room)
  claim every number: Int { not catalog.owns(part, number) or before.has(number) }
  claim if every number: Int {
    not catalog.owns(part, number) or after.get(number) == before.get(number)
  } {
    catalog.has_in(part, after, room)
  }
}

pub spec fn Catalog.is_changed_in(
  self,
  after: Pages,
  was: Catalog,
  before: Pages,
  room: Int,
  part: Part,
) -> Bool {
  @has_in(part, after, room)
    and (every other: Part { other == part or @has_same(was, other) })
    and every number, words in before {
      was.owns(part, number) or (after.get(number) == words and not @owns(part, number))
    }
}

pub proof fn others_stay_in(
  was: Catalog,
  before: Pages,
  catalog: Catalog,
  after: Pages,
  room: Int,
  part: Part,
) {
  require was.is_in(before, room), catalog.is_changed_in(after, was, before, room, part)
  claim catalog.is_in(after, room)

  prove every other: Part {
    other == part
      or (catalog.has_in(other, after, room) and every number: Int {
        catalog.owns(other, number) == was.owns(other, number)
          and not (was.owns(other, number) and catalog.owns(part, number))
      })
  } by {
    part_stays_in(was, other, before, after, room)
  }

  prove every class in 0..class_count { catalog.has_in(:members(class), after, room) }
  prove every lookup: Lookup { catalog.has_in(:lookup(lookup), after, room) }
  prove catalog.has_in(:index, after, room)
    and catalog.has_in(:log, after, room)
    and catalog.has_in(:sample_starts, after, room)
}

// The fields that are only for proofs are as they begin.
pub spec fn Catalog.knows_no_pages(self) -> Bool {
  (every class in 0..class_count {
    @members[class].items.is_empty()
      and @members[class].nodes.is_empty()
      and @members[class].height == 0
  })
    and @log.items.is_empty()
    and @log.nodes.is_empty()
    and @log.height == 0
    and (every tree in [@index, @sample_starts] {
      tree.values.is_empty() and tree.nodes.is_empty()
    })
    and every tree in @lookups { tree.values.is_empty() and tree.nodes.is_empty() }
}

pub proof fn starts_in(catalog: Catalog, pages: Pages, room: Int) {
  require catalog.is_blank(), catalog.knows_no_pages(), room >= 3
  claim catalog.is_in(pages, room)
}

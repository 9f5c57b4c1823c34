// Everything that leads into the other pages. It's kept in page 0.
part proofs/catalog_parts

import random
import ./classes { Class, Whole, class_count }
import ./fields { Totals }
import ./page { Damaged, no_page }
import ./pager { Pages }
import ./rows { Rows }
import ./tree { Tree }

// The trees that hold the districts. districts.stet says what's in each.
pub type Lookup = ordinals | districts | homes | cells

pub const lookup_count = 4

pub data Catalog {
  // Each class's fields, as rows of an id and a weight.
  members: [Rows<2>; class_count] = [Rows<2> {}; class_count],
  totals: Totals = [0; class_count],
  // From a field's id to its place.
  index: Tree = Tree {},
  generator: random.Rng,
  log: Rows<3> = Rows<3> {},
  // From a sample's number to where its latest round begins in the log.
  sample_starts: Tree = Tree {},
  lookups: [Tree; lookup_count] = [Tree {}; lookup_count],
  // How many districts have ever been named.
  district_count: Whole = 0,
  // How many fields have a district and weigh more than 0.
  eligible_in_districts: Whole = 0,
}

// As it is in a new store.
pub spec fn Catalog.is_blank(self) -> Bool {
  (every class in 0..class_count { @members[class].count == 0 and @totals[class] == 0 })
    and @log.count == 0
    and @district_count == 0
    and (every tree in [@index, @sample_starts] { tree.root == no_page and tree.height == 0 })
    and every tree in @lookups { tree.root == no_page and tree.height == 0 }
}

pub fn Catalog.words(self) -> List<Int> {
  (a, b, c, d) = @generator.stand_in()
  var words = [a, b, c, d].map(bits => Int.wrap(bits))
  words.extend([@index.root, @index.height])
  words.extend([@log.root, @log.count])
  words.extend([@sample_starts.root, @sample_starts.height])
  for class, rows in @members { words.extend([rows.root, rows.count, @totals[class]]) }
  for tree in @lookups { words.extend([tree.root, tree.height]) }
  words.extend([@district_count, @eligible_in_districts])
  words
}

pub fn Catalog.from_words(words: [Int]) -> Catalog {
  claim if succeeds { result.knows_no_pages() }

  var reader = Reader { rest: words }
  state = (reader.bits(), reader.bits(), reader.bits(), reader.bits())
  var catalog = Catalog {
    generator: random.Rng.from_stand_in(state) else fail Damaged { what: "its generator is stuck" },
    index: Tree { root: reader.whole(), height: reader.whole() },
    log: Rows { root: reader.whole(), count: reader.whole() },
    sample_starts: Tree { root: reader.whole(), height: reader.whole() },
  }

  for class in 0..class_count {
    catalog.members[class] = Rows { root: reader.whole(), count: reader.whole() }
    catalog.totals[class] = reader.whole()
  }

  // The formats from before districts end here.
  if reader.rest.is_empty() { return catalog }

  for at in 0..lookup_count {
    catalog.lookups[at] = Tree { root: reader.whole(), height: reader.whole() }
  }

  catalog.district_count = reader.whole()
  catalog.eligible_in_districts = reader.whole()
  catalog
}

type Reader { rest: [Int] }

fn Reader.word(edit self) -> Int {
  word = @rest.first() else fail Damaged { what: "its catalog is cut short" }
  @rest = @rest[1..]
  word
}

fn Reader.bits(edit self) -> u64 { u64.wrap(@word()) }

fn Reader.whole(edit self) -> Whole {
  Whole.of(@word()) else fail Damaged { what: "its catalog has a negative number" }
}

test "a catalog reads back" (seed: Int) {
  var catalog = Catalog {
    generator: random.new(seed),
    index: Tree { root: 1, height: 2 },
    log: Rows { root: 5, count: 6 },
    sample_starts: Tree { root: 7, height: 8 },
    district_count: 9,
    eligible_in_districts: 10,
  }

  catalog.lookups[3] = Tree { root: 11, height: 12 }
  catalog.members[63] = Rows { root: 3, count: 4 }
  catalog.totals[63] = Int.max_value()
  back = Catalog.from_words(catalog.words())
  expect back.generator.stand_in() == catalog.generator.stand_in()
  for class, rows in catalog.members {
    expect back.members[class].root == rows.root and back.members[class].count == rows.count
  }

  expect back.totals == catalog.totals
  expect back.index.root == 1 and back.index.height == 2
  expect back.log.root == 5 and back.log.count == 6
  expect back.sample_starts.root == 7 and back.sample_starts.height == 8
  expect back.lookups[3].root == 11 and back.lookups[3].height == 12
  expect back.district_count == 9 and back.eligible_in_districts == 10
  expect Catalog.from_words(catalog.words()[..202]).district_count == 0
  expect Catalog.from_words(catalog.words()[..each(200, 203, 211)]) fails Damaged { .. }
}

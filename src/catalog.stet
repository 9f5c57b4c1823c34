// Everything that leads into the other pages. It's kept in page 0.
import ./classes { Whole, class_count }
import ./fields { Totals }
import ./page { Damaged }
import ./rows { Rows }
import ./tree { Tree }

pub data Catalog {
  // Each class's fields, as rows of an id and a weight.
  members: [Rows<2>; class_count] = [Rows<2> {}; class_count],
  totals: Totals = [0; class_count],
  // From a field's id to its place.
  index: Tree = Tree {},
}

pub fn Catalog.words(self) -> List<Int> {
  var words: List<Int> = [@index.root, @index.height]
  for class, rows in @members { words.extend([rows.root, rows.count, @totals[class]]) }
  words
}

pub fn Catalog.from_words(words: [Int]) -> Catalog {
  var reader = Reader { rest: words }
  var catalog = Catalog { index: Tree { root: reader.whole(), height: reader.whole() } }
  for class in 0..class_count {
    catalog.members[class] = Rows { root: reader.whole(), count: reader.whole() }
    catalog.totals[class] = reader.whole()
  }

  catalog
}

type Reader { rest: [Int] }

fn Reader.word(edit self) -> Int {
  word = @rest.first() else fail Damaged { what: "its catalog is cut short" }
  @rest = @rest[1..]
  word
}

fn Reader.whole(edit self) -> Whole {
  Whole.of(@word()) else fail Damaged { what: "its catalog has a negative number" }
}

test "a catalog reads back" {
  var catalog = Catalog { index: Tree { root: 1, height: 2 } }
  catalog.members[63] = Rows { root: 3, count: 4 }
  catalog.totals[63] = Int.max_value()
  expect Catalog.from_words(catalog.words()) == catalog
  expect Catalog.from_words(catalog.words()[1..]) fails Damaged { .. }
}

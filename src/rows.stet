// An array of rows that's packed into pages, and grows and shrinks at its end.
//
// The rows are in leaves, all full but the last. If there are several, directories above them list
// their children's page numbers. The count alone decides the shape, so a row's position gives the
// way to it.
import ./page { no_page }
import ./pager { Pager }

// Each row has `width` words.
pub data Rows<width> { root: Int = no_page, count: Int = 0 }

fn Rows.per_leaf(self, pages: Pager) -> Int { pages.room / width }

// How many rows there's room for below the root.
fn Rows.span(self, pages: Pager) -> Int {
  var span = @per_leaf(pages)
  while span < @count { span *= pages.room }
  span
}

// Returns the row's page, and where in that its words begin.
fn Rows.locate(self, edit pages: Pager, position: Int) -> (Int, Int) {
  require 0 <= position < @count

  (per_leaf, room) = (@per_leaf(pages), pages.room)
  var number = @root, span = @span(pages)
  while span > per_leaf {
    span /= room
    number = pages.read(number, children => children[position / span % room])
  }

  (number, position % per_leaf * width)
}

pub fn Rows.get(self, edit pages: Pager, position: Int) -> [Int; width] {
  (leaf, start) = @locate(edit pages, position)
  pages.read(leaf, words => {
    var row = [0; width]
    row.copy_from(words[start..start + width])
    row
  })
}

pub fn Rows.put(self, edit pages: Pager, position: Int, row: [Int; width]) {
  (leaf, start) = @locate(edit pages, position)
  pages.splice(leaf, start, start + width, row)
}

pub fn Rows.push(edit self, edit pages: Pager, row: [Int; width]) {
  position = @count
  if position == 0 {
    @root = pages.allocate([])
  } else if position == @span(pages) {
    @root = pages.allocate([@root])
  }

  @count += 1
  var number = @root, span = @span(pages)
  while span > @per_leaf(pages) {
    span /= pages.room
    if position % span == 0 {
      child = pages.allocate([])
      lengthen(edit pages, number, [child])
    }

    number = last_child(edit pages, number)
  }

  lengthen(edit pages, number, row)
}

// Removes the last row, and frees the pages that held nothing else.
pub fn Rows.drop_last(edit self, edit pages: Pager) {
  require @count > 0

  (position, old_span) = (@count - 1, @span(pages))
  var number = @root, span = old_span
  while span > @per_leaf(pages) {
    child = last_child(edit pages, number)
    if position % (span / pages.room) == 0 { shorten(edit pages, number, 1) }
    span /= pages.room
    number = child
  }

  shorten(edit pages, number, width)
  @count -= 1
  if @count == 0 {
    @root = no_page
  } else if @span(pages) < old_span {
    only_child = last_child(edit pages, @root)
    pages.free(@root)
    @root = only_child
  }
}

fn last_child(edit pages: Pager, directory: Int) -> Int {
  pages.read(directory, children => children[children.size - 1])
}

fn lengthen(edit pages: Pager, number: Int, words: [Int]) {
  size = pages.size_of(number)
  pages.splice(number, size, size, words)
}

// Cuts words off the end of a page, and frees it if they were all that it had.
fn shorten(edit pages: Pager, number: Int, word_count: Int) {
  size = pages.size_of(number)
  if size == word_count {
    pages.free(number)
  } else {
    pages.splice(number, size - word_count, size, [])
  }
}

// Returns the numbers of all the pages that it takes up.
pub fn Rows.page_numbers(self, edit pages: Pager) -> List<Int> {
  if @count == 0 { return [] }
  var level: List<Int> = [@root], numbers: List<Int> = [@root], span = @span(pages)
  while span > @per_leaf(pages) {
    span /= pages.room
    level = level.flat_map(directory => pages.copy_of(directory))
    numbers.extend(level)
  }

  numbers
}

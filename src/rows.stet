// An array of rows that's packed into pages, and grows and shrinks at its end.
//
// The rows are in leaves, all full but the last. If there are several, directories above them list
// their children's page numbers. The count alone decides the shape, so a row's position gives the
// way to it.
//
// The claims say that it acts as the plain list `items` does.
part proofs/rows_layout

import ./page { no_page }
import ./pager { Pager, Pages, differ_only_at, spares_others }

// Each row has `width` words.
pub data Rows<width> {
  root: Int = no_page,
  count: Int = 0,
  items: ProofOnly<List<[Int; width]>> = proof_only([]),
  // Where each of its pages belongs.
  nodes: ProofOnly<SpecMap<Int, Node>> = proof_only(SpecMap()),
  height: ProofOnly<Int> = proof_only(0),
}

// Leaves are at level 0, and each level's pages are numbered from 0.
pub spec data Node { level: Int, index: Int }

// The pages hold just its items, packed as the first comment says.
pub spec fn Rows.is_in(self, pages: Pages, room: Int) -> Bool {
  opaque

  has_room(room, width)
    and @count == @items.size
    and is_height(room, width, @count, @height)
    and (@count == 0 or @nodes.get(@root) == Node { level: @height, index: 0 })
    and @is_laid_out(pages, room, -1, @count, @count)
}

pub spec fn Rows.is_sound(self, pages: Pager) -> Bool {
  pages.is_sound() and @is_in(pages.used, pages.room)
}

// It's still sound after a change, which has spared every other structure's pages.
pub spec fn Rows.follows(self, pages: Pager, before: Rows<width>, pages_before: Pager) -> Bool {
  @is_sound(pages) and spares_others(pages.used, pages_before.used, @nodes, before.nodes)
}

fn Rows.per_leaf(self, pages: Pager) -> Int { pages.room / width }

// How many rows there's room for below the root.
fn Rows.span(self, pages: Pager) -> Int {
  claim every height: Int {
    if has_room(pages.room, width) and is_height(pages.room, width, @count, height) {
      result == span_at(pages.room, width, height)
    }
  }

  var span = @per_leaf(pages)
  spec var level = 0
  while span < @count {
    invariant if has_room(pages.room, width) {
      level >= 0
        and span == span_at(pages.room, width, level)
        and (level == 0 or span_at(pages.room, width, level - 1) < @count)
    }

    span *= pages.room
    spec level += 1
  }

  prove every height: Int {
    if has_room(pages.room, width) and is_height(pages.room, width, @count, height) {
      height == level
    }
  } by {
    if has_room(pages.room, width) and is_height(pages.room, width, @count, height) {
      has_one_height(pages.room, width, @count, height, level)
    }
  }

  span
}

// Returns the row's page, and where in that its words begin.
fn Rows.locate(self, edit pages: Pager, position: Int) -> (Int, Int) {
  require 0 <= position < @count
  claim identical(pages.used, old pages.used) and (old pages.is_faithful or not pages.is_faithful)
  claim if succeeds and pages.is_faithful and @is_sound(old pages) {
    pages.is_sound() and @has_row_at(pages.used, pages.room, position, result.0, result.1)
  }

  (per_leaf, room) = (@per_leaf(pages), pages.room)
  var number = @root, span = @span(pages)
  spec var level = @height
  proof if @is_sound(pages) { starts_at_root(self, pages.used, room, position) }
  while span > per_leaf {
    invariant identical(pages.used, old pages.used)
      and (old pages.is_faithful or not pages.is_faithful)
    invariant if pages.is_faithful and @is_sound(old pages) {
      pages.is_sound() and @is_on_way(room, position, number, level, span)
    }

    proof if pages.is_faithful and @is_sound(old pages) {
      leads_down(self, pages.used, room, position, number, level, span)
    }

    span /= room
    spec level -= 1
    number = pages.read(number, children => children[position / span % room])
  }

  proof if pages.is_faithful and @is_sound(old pages) {
    ends_at_row(self, pages.used, room, position, number, level, span)
  }

  (number, position % per_leaf * width)
}

pub fn Rows.get(self, edit pages: Pager, position: Int) -> [Int; width] {
  claim identical(pages.used, old pages.used) and (old pages.is_faithful or not pages.is_faithful)
  claim if succeeds and pages.is_faithful and @is_sound(old pages) {
    pages.is_sound() and @items.get(position) == result
  }

  (leaf, start) = @locate(edit pages, position)
  pages.read(leaf, words => {
    var row = [0; width]
    row.copy_from(words[start..start + width])
    row
  })
}

pub fn Rows.put(edit self, edit pages: Pager, position: Int, row: [Int; width]) {
  claim old pages.is_faithful or not pages.is_faithful
  claim if succeeds and pages.is_faithful and (old self).is_sound(old pages) {
    @follows(pages, old self, old pages)
      and 0 <= position < (old @items).size
      and @items == (old @items).with_item_at(position, row)
  }

  (leaf, start) = @locate(edit pages, position)
  pages.splice(leaf, start, start + width, row)
  @items =
    proof_only(if position < @items.size { @items.with_item_at(position, row) } else { @items })
  proof if pages.is_faithful and (old self).is_sound(old pages) {
    replaces_row(old self, old pages.used, self, pages.used, pages.room, position, leaf, start, row)
  }
}

pub fn Rows.push(edit self, edit pages: Pager, row: [Int; width]) {
  position = @count
  if position == 0 {
    @root = pages.allocate([])
  } else if position == @span(pages) {
    @root = pages.allocate([@root])
  }

  @count += 1
  var number = @root, span = @span(pages)
  while span > @per_leaf(pages) {
    span /= pages.room
    if position % span == 0 {
      child = pages.allocate([])
      lengthen(edit pages, number, [child])
    }

    number = last_child(edit pages, number)
  }

  lengthen(edit pages, number, row)
}

// Removes the last row, and frees the pages that held nothing else.
pub fn Rows.drop_last(edit self, edit pages: Pager) {
  require @count > 0

  (position, old_span) = (@count - 1, @span(pages))
  var number = @root, span = old_span
  while span > @per_leaf(pages) {
    child = last_child(edit pages, number)
    if position % (span / pages.room) == 0 { shorten(edit pages, number, 1) }
    span /= pages.room
    number = child
  }

  shorten(edit pages, number, width)
  @count -= 1
  if @count == 0 {
    @root = no_page
  } else if @span(pages) < old_span {
    only_child = last_child(edit pages, @root)
    pages.free(@root)
    @root = only_child
  }
}

fn last_child(edit pages: Pager, directory: Int) -> Int {
  pages.read(directory, children => children[children.size - 1])
}

fn lengthen(edit pages: Pager, number: Int, words: [Int]) {
  size = pages.size_of(number)
  pages.splice(number, size, size, words)
}

// Cuts words off the end of a page, and frees it if they were all that it had.
fn shorten(edit pages: Pager, number: Int, word_count: Int) {
  size = pages.size_of(number)
  if size == word_count {
    pages.free(number)
  } else {
    pages.splice(number, size - word_count, size, [])
  }
}

// Returns the numbers of all the pages that it takes up.
pub fn Rows.page_numbers(self, edit pages: Pager) -> List<Int> {
  if @count == 0 { return [] }
  var level: List<Int> = [@root], numbers: List<Int> = [@root], span = @span(pages)
  while span > @per_leaf(pages) {
    span /= pages.room
    level = level.flat_map(directory => pages.copy_of(directory))
    numbers.extend(level)
  }

  numbers
}

// An array of rows that's packed into pages, and grows and shrinks at its end.
//
// The rows are in leaves, all full but the last. If there are several, directories above them list
// their children's page numbers. The count alone decides the shape, so a row's position gives the
// way to it.
//
// The claims say that it acts as the plain list `items` does.
part proofs/rows_layout, proofs/rows_resizing

import ./page { Page, no_page }
import ./pager { Pager, Pages, differ_only_at, spares_others }

// Each row has `width` words.
pub data Rows<width> {
  root: Int = no_page,
  count: Int = 0,
  items: ProofOnly<List<[Int; width]>> = proof_only([]),
  // Where each of its pages belongs.
  nodes: ProofOnly<SpecMap<Int, Node>> = proof_only(SpecMap()),
  height: ProofOnly<Int> = proof_only(0),
}

// Leaves are at level 0, and each level's pages are numbered from 0.
pub spec data Node { level: Int, index: Int }

// The pages hold just its items, packed as the first comment says.
pub spec fn Rows.is_in(self, pages: Pages, room: Int) -> Bool {
  opaque

  has_room(room, width)
    and @count == @items.size
    and is_height(room, width, @count, @height)
    and (@count == 0 or @nodes.get(@root) == Node { level: @height, index: 0 })
    and @is_laid_out(pages, room, -1, @count, @count)
}

pub spec fn Rows.is_sound(self, pages: Pager) -> Bool {
  pages.is_sound() and @is_in(pages.used, pages.room)
}

// It's still sound after a change, which has spared every other structure's pages.
pub spec fn Rows.follows(self, pages: Pager, before: Rows<width>, pages_before: Pager) -> Bool {
  @is_sound(pages) and spares_others(pages.used, pages_before.used, @nodes, before.nodes)
}

fn Rows.per_leaf(self, pages: Pager) -> Int { pages.room / width }

// How many rows there's room for below the root.
fn Rows.span(self, pages: Pager) -> Int {
  claim every height: Int {
    if has_room(pages.room, width) and is_height(pages.room, width, @count, height) {
      result == span_at(pages.room, width, height)
    }
  }

  var span = @per_leaf(pages)
  spec var level = 0
  while span < @count {
    invariant if has_room(pages.room, width) {
      level >= 0
        and span == span_at(pages.room, width, level)
        and (level == 0 or span_at(pages.room, width, level - 1) < @count)
    }

    span *= pages.room
    spec level += 1
  }

  prove every height: Int {
    if has_room(pages.room, width) and is_height(pages.room, width, @count, height) {
      height == level
    }
  } by {
    if has_room(pages.room, width) and is_height(pages.room, width, @count, height) {
      has_one_height(pages.room, width, @count, height, level)
    }
  }

  span
}

// Returns the row's page, and where in that its words begin.
fn Rows.locate(self, edit pages: Pager, position: Int) -> (Int, Int) {
  require 0 <= position < @count
  claim identical(pages.used, old pages.used) and pages.remembers_misreads(old pages)
  claim if pages.is_faithful and @is_sound(old pages) {
    pages.is_sound()
      and if succeeds {
        @has_row_at(pages.used, pages.room, position, result.0, result.1)
      }
  }

  (per_leaf, room) = (@per_leaf(pages), pages.room)
  var number = @root, span = @span(pages)
  spec var level = @height
  proof if @is_sound(pages) { starts_at_root(self, pages.used, room, position) }
  while span > per_leaf {
    invariant if pages.is_faithful and @is_sound(old pages) {
      pages.is_sound() and @is_on_way(room, position, number, level, span)
    }

    proof if pages.is_faithful and @is_sound(old pages) {
      leads_down(self, pages.used, room, position, number, level, span)
    }

    span /= room
    spec level -= 1
    number = pages.read(number, children => children[position / span % room])
  }

  proof if pages.is_faithful and @is_sound(old pages) {
    ends_at_row(self, pages.used, room, position, number, level, span)
  }

  (number, position % per_leaf * width)
}

pub fn Rows.get(self, edit pages: Pager, position: Int) -> [Int; width] {
  claim identical(pages.used, old pages.used) and pages.remembers_misreads(old pages)
  claim if pages.is_faithful and @is_sound(old pages) {
    pages.is_sound() and if succeeds { @items.get(position) == result }
  }

  (leaf, start) = @locate(edit pages, position)
  pages.read(leaf, words => {
    var row = [0; width]
    row.copy_from(words[start..start + width])
    row
  })
}

pub fn Rows.put(edit self, edit pages: Pager, position: Int, row: [Int; width]) {
  claim pages.remembers_misreads(old pages)
  claim if succeeds and pages.is_faithful and (old self).is_sound(old pages) {
    @follows(pages, old self, old pages)
      and 0 <= position < (old @items).size
      and @items == (old @items).with_item_at(position, row)
  }

  (leaf, start) = @locate(edit pages, position)
  pages.splice(leaf, start, start + width, row)
  @items =
    proof_only(if position < @items.size { @items.with_item_at(position, row) } else { @items })
  proof if pages.is_faithful and (old self).is_sound(old pages) {
    replaces_row(old self, old pages.used, self, pages.used, pages.room, position, leaf, start, row)
  }
}

pub fn Rows.push(edit self, edit pages: Pager, row: [Int; width]) {
  claim pages.remembers_misreads(old pages)
  claim if succeeds and pages.is_faithful and (old self).is_sound(old pages) {
    @follows(pages, old self, old pages) and @items == old @items + [row]
  }

  position = @count
  @make_room(edit pages)
  var number = @root, span = @span(pages)
  while span > @per_leaf(pages) {
    invariant pages.remembers_misreads(old pages)
    invariant if pages.is_faithful and (old self).is_sound(old pages) {
      @is_growing(pages, position, number, span)
        and spares_others(pages.used, old pages.used, @nodes, old @nodes)
    }

    number = @grow_directory(edit pages, position, number, span)
    span /= pages.room
  }

  spec (was, before) = (self, pages)
  lengthen(edit pages, number, row)
  @items = proof_only(@items + [row])
  proof if pages.is_faithful and (old self).is_sound(old pages) {
    ends_growing(was, before, self, pages.used, position, number, span, row)
  }
}

// Counts one more row, and adds a level if the root has no room for it.
fn Rows.make_room(edit self, edit pages: Pager) {
  claim pages.remembers_misreads(old pages)
  claim if succeeds { @count == old @count + 1 and @items == old @items }
  claim if succeeds and pages.is_faithful and (old self).is_sound(old pages) {
    @is_growing(pages, old @count, @root, span_at(pages.room, width, @height))
      and spares_others(pages.used, old pages.used, @nodes, old @nodes)
  }

  if @count == 0 {
    @root = @add_page(edit pages, [], proof_only(Node { level: 0, index: 0 }))
  } else if @count == @span(pages) {
    @height = proof_only(min(@height, Int.max_value() - 1) + 1)
    @root = @add_page(edit pages, [@root], proof_only(Node { level: @height, index: 0 }))
  }

  @count += 1
  proof if pages.is_faithful and (old self).is_sound(old pages) {
    starts_growing(old self, old pages.used, self, pages.used, pages.room)
  }
}

// Returns the child that a new last row goes below, which may have to be added.
fn Rows.grow_directory(edit self, edit pages: Pager, position: Int, number: Int, span: Int) -> Int {
  claim pages.remembers_misreads(old pages)
  claim @count == old @count and @items == old @items
  claim if succeeds
      and pages.is_faithful
      and (old self).is_growing(old pages, position, number, span)
      and span > pages.room / width {
    @is_growing(pages, position, result, span / pages.room)
      and spares_others(pages.used, old pages.used, @nodes, old @nodes)
  }

  spec was_growing = @is_growing(pages, position, number, span) and span > pages.room / width
  spec level = @level_of(number)
  proof if was_growing {
    counts_children(self, pages.used, pages.room, position, number, span, position + 1, position)
  }

  if position % (span / pages.room) != 0 {
    child = last_child(edit pages, number)
    proof if was_growing {
      keeps_directory(self, pages.used, pages.room, position, number, span, position + 1, position)
    }

    return child
  }

  child = @add_page(
    edit pages,
    [],
    proof_only(Node { level: level - 1, index: index_at(pages.room, width, level - 1, position) }),
  )
  lengthen(edit pages, number, [child])
  proof if pages.is_faithful and was_growing {
    adds_child(
      old self,
      old pages.used,
      self,
      pages.used,
      pages.room,
      position,
      number,
      span,
      child,
    )
  }

  child
}

// Removes the last row, and frees the pages that held nothing else.
pub fn Rows.drop_last(edit self, edit pages: Pager) {
  require @count > 0
  claim pages.remembers_misreads(old pages)
  claim if succeeds and pages.is_faithful and (old self).is_sound(old pages) {
    @follows(pages, old self, old pages) and @items + [(old @items)[old @count - 1]] == old @items
  }

  (position, old_span) = (@count - 1, @span(pages))
  var number = @root, span = old_span
  proof if @is_sound(pages) { starts_shrinking(self, pages.used, pages.room) }
  while span > @per_leaf(pages) {
    invariant pages.remembers_misreads(old pages)
    invariant if pages.is_faithful and (old self).is_sound(old pages) {
      @is_shrinking(pages, position, number, span)
        and spares_others(pages.used, old pages.used, @nodes, old @nodes)
    }

    number = @shrink_directory(edit pages, position, number, span)
    span /= pages.room
  }

  spec (was, before) = (self, pages)
  @shorten(edit pages, number, width)
  @count -= 1
  @items = proof_only(@items[..min(@count, @items.size)])
  proof if pages.is_faithful and (old self).is_sound(old pages) {
    ends_shrinking(was, before, self, pages.used, position, number, span)
  }

  if @count == 0 { @root = no_page } else if @span(pages) < old_span { @drop_root(edit pages) }
}

// Replaces the root with its only child.
fn Rows.drop_root(edit self, edit pages: Pager) {
  spec applies = (old pages).is_sound()
    and (old self).is_shrunk(old pages.used, old pages.room)
    and is_height(old pages.room, width, old @count, old @height - 1)
    and old @count > 0
  claim pages.remembers_misreads(old pages)
  claim if succeeds and pages.is_faithful and applies { @follows(pages, old self, old pages) }

  only_child = last_child(edit pages, @root)
  @free_page(edit pages, @root)
  @root = only_child
  @height = proof_only(max(@height, 1) - 1)
  proof if pages.is_faithful and applies {
    loses_root(old self, old pages.used, self, pages.used, pages.room)
  }
}

// Returns the child that the last row is below, and forgets it if that's its only row.
fn Rows.shrink_directory(
  edit self,
  edit pages: Pager,
  position: Int,
  number: Int,
  span: Int,
) -> Int {
  claim pages.remembers_misreads(old pages)
  claim identical(self, Rows { ..old self, nodes: @nodes })
  claim if succeeds
      and pages.is_faithful
      and (old self).is_shrinking(old pages, position, number, span)
      and span > pages.room / width {
    @is_shrinking(pages, position, result, span / pages.room)
      and spares_others(pages.used, old pages.used, @nodes, old @nodes)
  }

  spec was_shrinking = @is_shrinking(pages, position, number, span) and span > pages.room / width
  child = last_child(edit pages, number)
  if position % (span / pages.room) == 0 {
    @shorten(edit pages, number, 1)
    proof if pages.is_faithful and was_shrinking {
      drops_child(old self, old pages.used, self, pages.used, pages.room, position, number, span)
    }
  } else {
    proof if was_shrinking {
      keeps_directory(self, pages.used, pages.room, position, number, span, position, position + 1)
    }
  }

  child
}

fn last_child(edit pages: Pager, directory: Int) -> Int {
  pages.read(directory, children => children[children.size - 1])
}

fn Rows.add_page(edit self, edit pages: Pager, take words: Page, node: ProofOnly<Node>) -> Int {
  number = pages.allocate(words)
  @nodes = proof_only(@nodes.with_entry(number, node))
  number
}

fn Rows.free_page(edit self, edit pages: Pager, number: Int) {
  pages.free(number)
  @nodes = proof_only(@nodes.without(number))
}

fn lengthen(edit pages: Pager, number: Int, words: [Int]) {
  claim pages.remembers_misreads(old pages)
  claim if succeeds
      and pages.is_faithful
      and (old pages).is_sound()
      and (old pages.used).get(number) is some(had) {
    pages.is_sound()
      and differ_only_at(pages.used, old pages.used, number)
      and pages.used.get(number) is some(has)
      and has == had + words
  }

  size = pages.size_of(number)
  pages.splice(number, size, size, words)
}

// Cuts words off the end of a page, and frees it if they were all that it had.
fn Rows.shorten(edit self, edit pages: Pager, number: Int, word_count: Int) {
  claim pages.remembers_misreads(old pages)
  claim identical(self, Rows { ..old self, nodes: @nodes })
  claim if succeeds
      and pages.is_faithful
      and (old pages).is_sound()
      and (old pages.used).has(number) {
    pages.is_sound() and @is_shortened(pages.used, old self, old pages.used, number, word_count)
  }

  size = pages.size_of(number)
  if size == word_count {
    @free_page(edit pages, number)
  } else {
    pages.splice(number, size - word_count, size, [])
  }
}

// Returns the numbers of all the pages that it takes up.
pub fn Rows.page_numbers(self, edit pages: Pager) -> List<Int> {
  if @count == 0 { return [] }
  var level: List<Int> = [@root], numbers: List<Int> = [@root], span = @span(pages)
  while span > @per_leaf(pages) {
    span /= pages.room
    level = level.flat_map(directory => pages.copy_of(directory))
    numbers.extend(level)
  }

  numbers
}

// Why adding or removing the last row keeps the layout. Both go from the root down, a level at a
// time. `position` is that row's.
part of rows

spec fn Rows.level_of(self, number: Int) -> Int { @nodes.get(number)?.level else 0 }

// The change has got as far as this page, which is still laid out for `lower` rows.
spec fn Rows.has_reached(
  self,
  pages: Pages,
  room: Int,
  position: Int,
  number: Int,
  span: Int,
  upper: Int,
  lower: Int,
) -> Bool {
  opaque

  has_room(room, width)
    and position >= 0
    and @count == position + 1
    and @items.size == lower
    and is_height(room, width, @count, @height)
    and (position == 0 or @nodes.get(@root) == Node { level: @height, index: 0 })
    and (position > 0 or number == @root)
    and @is_on_way(room, position, number, @level_of(number), span)
    and @is_laid_out(pages, room, @level_of(number), upper, lower)
}

spec fn Rows.is_growing(self, pages: Pager, position: Int, number: Int, span: Int) -> Bool {
  pages.is_sound()
    and has_room(pages.room, width)
    and is_height(pages.room, width, @count, @height)
    and @has_reached(pages.used, pages.room, position, number, span, position + 1, position)
}

spec fn Rows.is_shrinking(self, pages: Pager, position: Int, number: Int, span: Int) -> Bool {
  pages.is_sound()
    and has_room(pages.room, width)
    and @has_reached(pages.used, pages.room, position, number, span, position, position + 1)
}

spec fn Rows.is_shortened(
  self,
  after: Pages,
  was: Rows<width>,
  before: Pages,
  number: Int,
  word_count: Int,
) -> Bool {
  differ_only_at(after, before, number)
    and before.get(number) is some(had)
    and if had.size == word_count {
      not after.has(number) and identical(@nodes, was.nodes.without(number))
    } else {
      0 <= word_count < had.size
        and after.get(number) is some(has)
        and has == had[..had.size - word_count]
        and identical(@nodes, was.nodes)
    }
}

// The last row has a page of its own just when the rows before it fill theirs.
proof fn counts_pages(room: Int, width: Int, level: Int, position: Int) {
  require position >= 0

  spec index = index_at(room, width, level, position)
  claim index >= 0 and pages_at(room, width, level, position + 1) == index + 1
  claim pages_at(room, width, level, position)
    == if position % span_at(room, width, level) == 0 { index } else { index + 1 }
  claim (index == 0) == (position < span_at(room, width, level))
}

proof fn counts_children<width>(
  rows: Rows<width>,
  pages: Pages,
  room: Int,
  position: Int,
  number: Int,
  span: Int,
  upper: Int,
  lower: Int,
) {
  require rows.has_reached(pages, room, position, number, span, upper, lower),
    has_room(room, width),
    span > room / width
  require min(upper, lower) == position, max(upper, lower) == position + 1

  spec level = rows.level_of(number)
  claim level > 0
    and span / room == span_at(room, width, level - 1)
    and pages.has(number)
    and rows.nodes.has(number)
  claim if lower > position or position % (span / room) != 0 {
    pages.get(number) is some(children)
      and children.last() is some(child)
      and rows.level_of(child) == level - 1
      and rows.is_on_way(room, position, child, level - 1, span / room)
  }

  steps_down(room, width, level, position)
  counts_pages(room, width, level - 1, position)
}

proof fn keeps_directory<width>(
  rows: Rows<width>,
  pages: Pages,
  room: Int,
  position: Int,
  number: Int,
  span: Int,
  upper: Int,
  lower: Int,
) {
  require rows.has_reached(pages, room, position, number, span, upper, lower),
    has_room(room, width),
    span > room / width
  require min(upper, lower) == position, max(upper, lower) == position + 1
  require span / room >= 1, position % (span / room) != 0
  claim pages.get(number) is some(children)
    and children.last() is some(child)
    and rows.has_reached(pages, room, position, child, span / room, upper, lower)

  level = rows.level_of(number)
  counts_children(rows, pages, room, position, number, span, upper, lower)
  steps_down(room, width, level, position)
  counts_pages(room, width, level, position)
  counts_pages(room, width, level - 1, position)
}

proof fn starts_growing<width>(
  was: Rows<width>,
  before: Pages,
  rows: Rows<width>,
  after: Pages,
  room: Int,
) {
  require was.is_in(before, room), rows.count == was.count + 1, rows.items == was.items
  require if was.count == 0 or was.count == span_at(room, width, was.height) {
    rows.height == (if was.count == 0 { was.height } else { was.height + 1 })
      and not before.has(rows.root)
      and differ_only_at(after, before, rows.root)
      and after.get(rows.root) is some(words)
      and words == (if was.count == 0 { [] } else { [was.root] })
      and identical(rows.nodes, was.nodes.with_entry(rows.root, Node {
        level: rows.height,
        index: 0,
      }))
  } else {
    identical(after, before) and identical(rows, Rows { ..was, count: rows.count })
  }

  claim has_room(room, width) and is_height(room, width, rows.count, rows.height)
  claim rows.has_reached(
    after,
    room,
    was.count,
    rows.root,
    span_at(room, width, rows.height),
    was.count + 1,
    was.count,
  )

  spans_grow(room, width, was.height, was.height + 1)
  counts_pages(room, width, was.height, was.count)
  counts_pages(room, width, rows.height, was.count)
  if was.count > 0 { counts_pages(room, width, was.height, was.count - 1) }
  prove rows.is_laid_out(after, room, rows.height, was.count + 1, was.count)
}

proof fn adds_child<width>(
  was: Rows<width>,
  before: Pages,
  rows: Rows<width>,
  after: Pages,
  room: Int,
  position: Int,
  number: Int,
  span: Int,
  child: Int,
) {
  spec level = was.level_of(number)

  require was.has_reached(before, room, position, number, span, position + 1, position),
    has_room(room, width),
    span > room / width
  require span / room >= 1, position % (span / room) == 0, not before.has(child)
  require every other: Int {
    other == number or other == child or after.get(other) == before.get(other)
  }

  require after.get(child) is some(empty) and empty.is_empty()
  require before.get(number) is some(had)
    and after.get(number) is some(has)
    and has == had + [child]
  require identical(rows, Rows {
    ..was,
    nodes: was.nodes.with_entry(child, Node {
      level: level - 1,
      index: index_at(room, width, level - 1, position),
    }),
  })

  claim rows.has_reached(after, room, position, child, span / room, position + 1, position)

  steps_down(room, width, level, position)
  counts_pages(room, width, level, position)
  counts_pages(room, width, level - 1, position)
  if level > 1 {
    steps_down(room, width, level - 1, position)
    counts_pages(room, width, level - 2, position)
  } else {
    steps_down(room, width, 0, position)
  }

  added = rows.nodes[child]

  // No other page has the child's place.
  prove every _, node in was.nodes { node != added }

  // The new child is empty, as it should be before the row arrives.
  prove rows.fills([], room, added, position)

  // The directory is now laid out for one more row.
  prove rows.fills(after[number], room, was.nodes[number], position + 1)

  // No other page has to change.
  prove every other, node in was.nodes {
    other == number
      or rows.fills(
        before[other],
        room,
        node,
        if node.level >= level { position + 1 } else { position },
      )
  }

  prove rows.is_laid_out(after, room, level - 1, position + 1, position)
}

proof fn ends_growing<width>(
  was: Rows<width>,
  before: Pager,
  rows: Rows<width>,
  after: Pages,
  position: Int,
  leaf: Int,
  span: Int,
  row: [Int; width],
) {
  require was.is_growing(before, position, leaf, span), span <= before.room / width
  require differ_only_at(after, before.used, leaf)
  require before.used.get(leaf) is some(had) and after.get(leaf) is some(has) and has == had + row
  require identical(rows, Rows { ..was, items: rows.items }), rows.items == was.items + [row]
  claim rows.is_in(after, before.room)

  steps_down(before.room, width, was.level_of(leaf), position)
  counts_pages(before.room, width, 0, position)
  prove rows.is_laid_out(after, before.room, -1, position + 1, position + 1)
}

proof fn starts_shrinking<width>(rows: Rows<width>, pages: Pages, room: Int) {
  require rows.is_in(pages, room), rows.count > 0
  claim has_room(room, width) and is_height(room, width, rows.count, rows.height)
  claim rows.has_reached(
    pages,
    room,
    rows.count - 1,
    rows.root,
    span_at(room, width, rows.height),
    rows.count - 1,
    rows.count,
  )
}

proof fn drops_child<width>(
  was: Rows<width>,
  before: Pages,
  rows: Rows<width>,
  after: Pages,
  room: Int,
  position: Int,
  number: Int,
  span: Int,
) {
  require was.has_reached(before, room, position, number, span, position, position + 1),
    has_room(room, width),
    span > room / width
  require span / room >= 1, position % (span / room) == 0
  require rows.is_shortened(after, was, before, number, 1),
    identical(rows, Rows { ..was, nodes: rows.nodes })
  claim before.get(number) is some(children)
    and children.last() is some(child)
    and rows.has_reached(after, room, position, child, span / room, position, position + 1)

  level = was.level_of(number)
  counts_children(was, before, room, position, number, span, position, position + 1)
  steps_down(room, width, level, position)
  counts_pages(room, width, level, position)
  counts_pages(room, width, level - 1, position)
  prove rows.is_laid_out(after, room, level - 1, position, position + 1)
}

// The last row is gone, but the root may have just one child.
spec fn Rows.is_shrunk(self, pages: Pages, room: Int) -> Bool {
  has_room(room, width)
    and @count == @items.size
    and is_height(room, width, @count + 1, @height)
    and (@count == 0 or @nodes.get(@root) == Node { level: @height, index: 0 })
    and @is_laid_out(pages, room, -1, @count, @count)
}

proof fn ends_shrinking<width>(
  was: Rows<width>,
  before: Pager,
  rows: Rows<width>,
  after: Pages,
  position: Int,
  leaf: Int,
  span: Int,
) {
  require was.is_shrinking(before, position, leaf, span), span <= before.room / width
  require rows.is_shortened(after, was, before.used, leaf, width)
  require rows.count == position, rows.root == was.root, rows.height == was.height
  require 0 <= position <= was.items.size, rows.items == was.items[..position]
  claim rows.is_shrunk(after, before.room)
  claim rows.height == 0
    or is_height(before.room, width, rows.count, rows.height)
    or is_height(before.room, width, rows.count, rows.height - 1)
  claim rows.height == 0
    or span_at(before.room, width, rows.height - 1) < span_at(before.room, width, rows.height)

  steps_down(before.room, width, was.level_of(leaf), position)
  counts_pages(before.room, width, 0, position)
  if rows.height > 0 { spans_grow(before.room, width, rows.height - 1, rows.height) }
  if rows.height > 1 {
    spans_grow(before.room, width, rows.height - 2, rows.height - 1)
  }

  prove rows.is_laid_out(after, before.room, -1, position, position)
}

proof fn loses_root<width>(
  was: Rows<width>,
  before: Pages,
  rows: Rows<width>,
  after: Pages,
  room: Int,
) {
  require was.is_shrunk(before, room),
    is_height(room, width, was.count, was.height - 1),
    was.count > 0
  require differ_only_at(after, before, was.root), before.get(was.root)?.last() == rows.root
  require rows.count == was.count, rows.items == was.items, rows.height == was.height - 1
  require identical(rows.nodes, was.nodes.without(was.root))
  claim rows.is_in(after, room)

  counts_pages(room, width, was.height, was.count - 1)
  counts_pages(room, width, was.height - 1, was.count - 1)
}

// How rows are laid out in pages, and why each step of the code keeps them so.
part of rows

spec fn has_room(room: Int, width: Int) -> Bool { 1 <= width <= room and room >= 2 }

// How many rows there's room for below a page of this level.
spec fn span_at(room: Int, width: Int, level: Int) -> Int {
  opaque

  claim result >= 1 and (result > level or not has_room(room, width))

  if not has_room(room, width) { return 1 }
  if level <= 0 { room / width } else { span_at(room, width, level - 1) * room }
}

// No fewer levels would do.
spec fn is_height(room: Int, width: Int, count: Int, height: Int) -> Bool {
  height >= 0
    and count <= span_at(room, width, height)
    and (height == 0 or span_at(room, width, height - 1) < count)
}

// How many pages of this level it takes to hold that many rows.
spec fn pages_at(room: Int, width: Int, level: Int, count: Int) -> Int {
  opaque

  (count + span_at(room, width, level) - 1) / span_at(room, width, level)
}

// Which of them has this row.
spec fn index_at(room: Int, width: Int, level: Int, position: Int) -> Int {
  opaque

  position / span_at(room, width, level)
}

// The page is as it should be in an array of `count` rows.
spec fn Rows.fills(self, words: [Int], room: Int, node: Node, count: Int) -> Bool {
  if node.level == 0 {
    first = node.index * (room / width)
    row_count = min(room / width, count - first)
    words.size == row_count * width and every slot in 0..row_count {
      @items.get(first + slot) is some(row) and words[slot * width..slot * width + width] == row
    }
  } else {
    first = node.index * room
    words.size == min(room, pages_at(room, width, node.level - 1, count) - first)
      and every slot, child in words {
        @nodes.get(child) == Node { level: node.level - 1, index: first + slot }
      }
  }
}

// A change goes from the root down. Partway through it, the levels above `cut` are laid out for
// `upper` rows, and the others for `lower` rows.
spec fn Rows.is_laid_out(self, pages: Pages, room: Int, cut: Int, upper: Int, lower: Int) -> Bool {
  (every number, node in @nodes {
    count = if node.level > cut { upper } else { lower }
    0 <= node.level <= @height
      and 0
        <= node.index
        < pages_at(
          room,
          width,
          node.level,
          if node.level == cut { max(upper, lower) } else { count },
        )
      and pages.get(number) is some(words)
      and @fills(words, room, node, count)
  })
    and every number, node in @nodes {
      every other, twin in @nodes { other == number or twin != node }
    }
}

// This page, of this level and span, is on the way to the row.
spec fn Rows.is_on_way(self, room: Int, position: Int, number: Int, level: Int, span: Int) -> Bool {
  level >= 0
    and span == span_at(room, width, level)
    and @nodes.get(number) == Node { level, index: index_at(room, width, level, position) }
}

spec fn Rows.has_row_at(
  self,
  pages: Pages,
  room: Int,
  position: Int,
  leaf: Int,
  start: Int,
) -> Bool {
  has_room(room, width)
    and @nodes.get(leaf) == Node { level: 0, index: position / (room / width) }
    and start == position % (room / width) * width
    and pages.get(leaf) is some(words)
    and 0 <= start <= words.size - width
    and @items.get(position) is some(row)
    and words[start..start + width] == row
}

proof fn spans_grow(room: Int, width: Int, low: Int, high: Int) {
  require has_room(room, width), 0 <= low <= high
  decreases high
  claim if low < high { span_at(room, width, low) < span_at(room, width, high) }

  if low < high { spans_grow(room, width, low, high - 1) }
}

proof fn has_one_height(room: Int, width: Int, count: Int, one: Int, other: Int) {
  require has_room(room, width),
    is_height(room, width, count, one),
    is_height(room, width, count, other)
  claim one == other

  if one < other { spans_grow(room, width, one, other - 1) }
  if other < one { spans_grow(room, width, other, one - 1) }
}

proof fn divides_twice(position: Int, span: Int, room: Int) {
  require position >= 0, span >= 1, room >= 1
  claim position / (span * room) == position / span / room
  claim (position % (span * room) == 0) == (position % span == 0 and position / span % room == 0)
}

// How a row's place at one level follows from its place at the level above.
proof fn steps_down(room: Int, width: Int, level: Int, position: Int) {
  require has_room(room, width), level >= 0, position >= 0

  spec span = span_at(room, width, level)
  claim (span > room / width) == (level > 0) and span >= room / width
  claim if level > 0 {
    below = span_at(room, width, level - 1)
    span / room == below
      and index_at(room, width, level - 1, position)
        == index_at(room, width, level, position) * room + position / below % room
      and (position % span == 0) == (position % below == 0 and position / below % room == 0)
  }

  claim if level == 0 {
    index_at(room, width, 0, position) == position / (room / width)
  }

  if level > 0 {
    divides_twice(position, span_at(room, width, level - 1), room)
  }
}

proof fn has_page_for(room: Int, width: Int, level: Int, position: Int, count: Int) {
  require 0 <= position < count
  claim 0 <= index_at(room, width, level, position) < pages_at(room, width, level, count)
}

proof fn starts_at_root<width>(rows: Rows<width>, pages: Pages, room: Int, position: Int) {
  require rows.is_in(pages, room), 0 <= position < rows.count
  claim rows.is_on_way(room, position, rows.root, rows.height, span_at(room, width, rows.height))
  claim has_room(room, width) and is_height(room, width, rows.count, rows.height)
}

proof fn leads_down<width>(
  rows: Rows<width>,
  pages: Pages,
  room: Int,
  position: Int,
  number: Int,
  level: Int,
  span: Int,
) {
  require rows.is_in(pages, room), 0 <= position < rows.count
  require has_room(room, width),
    rows.is_on_way(room, position, number, level, span),
    span > room / width
  claim span / room >= 1
    and pages.get(number) is some(children)
    and children.get(position / (span / room) % room) is some(child)
    and rows.is_on_way(room, position, child, level - 1, span / room)

  steps_down(room, width, level, position)
  has_page_for(room, width, level - 1, position, rows.count)
}

proof fn ends_at_row<width>(
  rows: Rows<width>,
  pages: Pages,
  room: Int,
  position: Int,
  number: Int,
  level: Int,
  span: Int,
) {
  require rows.is_in(pages, room), 0 <= position < rows.count
  require has_room(room, width),
    rows.is_on_way(room, position, number, level, span),
    span <= room / width
  claim rows.has_row_at(pages, room, position, number, position % (room / width) * width)
}

proof fn replaces_row<width>(
  was: Rows<width>,
  before: Pages,
  rows: Rows<width>,
  after: Pages,
  room: Int,
  position: Int,
  leaf: Int,
  start: Int,
  row: [Int; width],
) {
  require was.is_in(before, room), was.has_row_at(before, room, position, leaf, start)
  require differ_only_at(after, before, leaf)
  require before.get(leaf) is some(had)
    and after.get(leaf) is some(has)
    and has == had[..start] + row + had[start + width..]
  require identical(rows, Rows { ..was, items: rows.items }),
    rows.items == was.items.with_item_at(position, row)
  claim rows.is_in(after, room)
}

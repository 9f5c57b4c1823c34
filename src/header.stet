// The layout of page 0, in each format. Its header is followed by the caller's catalog.
//
//   Format   The words of the header
//   1        mark, page count, first free page, digest of all the other pages
//   2        mark, page count, first free page, the ledger's root, its digest and its height
//   3        those of format 2, and the count of commits
//   4 to 6   those of format 3, and the parent: the digest of the page 0 before it
//
// A new list has a random number for its parent. So two versions of page 0 are the same only if
// they're of one list, and it had the same changes on the way to each.
import ./ledger { Stamp, Top }
import ./page { Damaged, Page }

// Format 5 added districts, since earlier builds would change a field and not its district's copy.
// Format 6 added top-ups, since earlier builds would take a top-up's link for a sample.
const latest_format = 6

// The bytes "FIELDS01" for format 1, and so on.
fn mark_of(format: Int) -> Int { 0x3030_5344_4c45_4946 + (format << 56) }

// What shows that the other pages are the latest.
pub type Seal = ledger(Top) | digest(Int)

// `digest` is of the whole page.
pub data Header {
  format: Int,
  page_count: Int,
  first_free: Int,
  seal: Seal,
  commit_count: Int,
  parent: Int?,
  catalog: List<Int>,
  digest: Int,
}

pub fn words(
  page_count: Int,
  first_free: Int,
  top: Top,
  commit_count: Int,
  parent: Int,
  catalog: [Int],
) -> Page {
  [mark_of(latest_format), page_count, first_free, top.root.number, top.root.digest, top.height]
    + [commit_count, parent]
    + catalog
}

pub fn read(page_0: [Int]) -> Header {
  var reader = Reader { rest: page_0 }
  format = format_of(reader.word())
  Header {
    format,
    page_count: reader.word(),
    first_free: reader.word(),
    seal: if format == 1 { :digest(reader.word()) } else { :ledger(reader.top()) },
    commit_count: if format >= 3 { reader.word() } else { 0 },
    parent: if format >= 4 { reader.word() } else { none },
    catalog: reader.rest,
    digest: Int.wrap(page.digest(0, page_0)),
  }
}

fn format_of(mark: Int) -> Int {
  for format in 1..=latest_format {
    if mark == mark_of(format) { return format }
  }

  fail unknown_format()
}

fn unknown_format() -> Damaged { Damaged { what: "its format is unknown" } }

type Reader { rest: [Int] }

fn Reader.word(edit self) -> Int {
  word = @rest.first() else fail unknown_format()
  @rest = @rest[1..]
  word
}

fn Reader.top(edit self) -> Top {
  Top { root: Stamp { number: @word(), digest: @word() }, height: @word() }
}

test "each format's header is read, and needs all of its words" {
  (format, size) = each((1, 4), (2, 6), (3, 7), (4, 8), (5, 8), (6, 8))
  page_0 = [Int.wrap("FIELDS0{format}".bytes.load_le64(0))] + List.filled_by(9, at => 11 + at)
  top = Top { root: Stamp { number: 13, digest: 14 }, height: 15 }
  expect read(page_0) == Header {
    format,
    page_count: 11,
    first_free: 12,
    seal: if format == 1 { :digest(13) } else { :ledger(top) },
    commit_count: if size > 6 { 16 } else { 0 },
    parent: if size > 7 { 17 } else { none },
    catalog: page_0[size..],
    digest: Int.wrap(page.digest(0, page_0)),
  }

  expect read(page_0[..size]).catalog == []
  expect read(page_0[..size - 1]) fails Damaged { what: "its format is unknown" }
}

expect words(1, 0, Top {}, 0, 0, [])[0] == Int.wrap("FIELDS06".bytes.load_le64(0))
expect read([mark_of(each(0, 7)), 1, 0, 0, 0, 0, 0, 0]) fails Damaged { .. }

// Page 0 holds the format's mark, the number of pages, the first free page, the top of the ledger,
// the number of commits, the digest of the page 0 before it, and then the caller's catalog.
//
// A new list has a random number in place of that digest. So two versions of page 0 are the same
// only if they're of one list, and it had the same changes on the way to each.
import ./ledger { Top }
import ./page { Damaged, Page }

const format_mark = 0x3630_5344_4c45_4946  // "FIELDS06"

// This format had no top-ups. Its builds would take a top-up's link for a sample.
const fifth_mark = 0x3530_5344_4c45_4946  // "FIELDS05"

// This one had no districts either. Its builds would change a field and not its district's copy.
const fourth_mark = 0x3430_5344_4c45_4946  // "FIELDS04"

// This one didn't name the page 0 before it either.
const third_mark = 0x3330_5344_4c45_4946  // "FIELDS03"

// This one didn't count its commits either.
const second_mark = 0x3230_5344_4c45_4946  // "FIELDS02"

// This one had no ledger either.
const first_mark = 0x3130_5344_4c45_4946  // "FIELDS01"

// `size` is how much of the page comes before the catalog, and `digest` is of the whole page.
pub data Header {
  format: Int,
  size: Int,
  page_count: Int,
  commit_count: Int = 0,
  parent: Int? = none,
  digest: Int,
}

pub fn words(
  page_count: Int,
  first_free: Int,
  top: Top,
  commit_count: Int,
  parent: Int,
  catalog: [Int],
) -> Page {
  [format_mark, page_count, first_free, top.root.number, top.root.digest, top.height]
    + [commit_count, parent]
    + catalog
}

pub fn read(page_0: [Int]) -> Header {
  digest = Int.wrap(page.digest(0, page_0))
  match page_0 {
    [mark, page_count, _, _, _, _, commit_count, parent, ..]
      if mark == format_mark or mark == fifth_mark or mark == fourth_mark => Header {
        format: if mark == format_mark { 6 } else if mark == fifth_mark { 5 } else { 4 },
        size: 8,
        page_count,
        commit_count,
        parent,
        digest,
      }
    [mark, page_count, _, _, _, _, commit_count, ..] if mark == third_mark => Header {
      format: 3,
      size: 7,
      page_count,
      commit_count,
      digest,
    }
    [mark, page_count, _, _, _, _, ..] if mark == second_mark => Header {
      format: 2,
      size: 6,
      page_count,
      digest,
    }
    [mark, page_count, _, _, ..] if mark == first_mark => Header {
      format: 1,
      size: 4,
      page_count,
      digest,
    }
    else => fail Damaged { what: "its format is unknown" }
  }
}

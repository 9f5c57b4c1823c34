import system { FakeDisk }

with Fs, Disk, FileInfo, FileControl = FakeDisk.new()

// A new store, for the tests of whatever is built of pages.
pub fn scratch(room: Int = page_words) -> Pager {
  create("list", [])
  open("list", :writing, room)
}

test "changes are seen at once, and kept only if they're committed" {
  var first = scratch()
  number = first.allocate([1, 2])
  first.splice(number, 2, 2, [3])
  expect first.copy_of(number) == [1, 2, 3]
  expect first.commit([number]) == Traffic { pages_read: 1, pages_written: 3 }

  var abandoned = open("list", :writing)
  expect abandoned.copy_of(number) == [1, 2, 3]
  abandoned.splice(number, 0, 3, [])
  expect abandoned.copy_of(number) == []
  _ = take abandoned

  var last = open("list", :reading)
  expect last.catalog == [number]
  expect last.copy_of(number) == [1, 2, 3]
}

test "free pages are used again before the file grows" {
  var first = scratch()
  for word in 1..=3 { expect first.allocate([word]) == word }
  first.free(1)
  first.free(3)
  _ = first.commit([])

  // The ledger has page 4.
  var second = open("list", :writing)
  expect List.filled_by(3, _ => second.allocate([9])) == [3, 1, 5]
  expect second.copy_of(2) == [2] and second.copy_of(3) == [9]
}

test "a file that has lost its last page is damaged" {
  var pages = scratch()
  _ = pages.allocate([1])
  _ = pages.commit([])
  Fs.files["list/pages"] = io.read("list/pages")[..2 * page.page_bytes]
  expect open("list", :reading) fails Damaged { what: "it has 2 pages, and should have 3" }
}

test "another format is refused" {
  store.create("list", [1, 1, 0, 0])
  expect open("list", :reading) fails Damaged { what: "its format is unknown" }
}

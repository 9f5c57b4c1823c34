import system { FakeDisk }

with Fs, Disk, FileInfo, FileControl = FakeDisk.new()

// A new store, for the tests of whatever is built of pages.
pub fn scratch(room: Int = page_words) -> Pager {
  create("list", [])
  open("list", :writing, room)
}

test "changes are seen at once, and kept only if they're committed" {
  var first = scratch()
  number = first.allocate([1, 2])
  first.splice(number, 2, 2, [3])
  expect first.copy_of(number) == [1, 2, 3]
  expect first.commit([number]) == Traffic { pages_read: 1, pages_written: 3 }

  var abandoned = open("list", :writing)
  expect abandoned.copy_of(number) == [1, 2, 3]
  abandoned.splice(number, 0, 3, [])
  expect abandoned.copy_of(number) == []
  _ = take abandoned

  var last = open("list", :reading)
  expect last.catalog == [number]
  expect last.copy_of(number) == [1, 2, 3]
}

test "free pages are used again before the file grows" {
  var first = scratch()
  for word in 1..=3 { expect first.allocate([word]) == word }
  first.free(1)
  first.free(3)
  _ = first.commit([])

  // The ledger has page 4.
  var second = open("list", :writing)
  expect List.filled_by(3, _ => second.allocate([9])) == [3, 1, 5]
  expect second.copy_of(2) == [2] and second.copy_of(3) == [9]
}

test "a file that has lost its last page is damaged" {
  var pages = scratch()
  _ = pages.allocate([1])
  _ = pages.commit([])
  Fs.files["list/pages"] = io.read("list/pages")[..2 * page.page_bytes]
  expect open("list", :reading) fails Damaged { what: "it has 2 pages, and should have 3" }
}

test "another format is refused" {
  store.create("list", [1, 1, 0, 0])
  expect open("list", :reading) fails Damaged { what: "its format is unknown" }
}

// How many pages' worth of bytes the disk has read, and written.
fn disk_traffic() -> Traffic {
  Traffic {
    pages_read: Disk.read_at.calls.sum(call => if call.result is :ok(size) { size } else { 0 })
      / page.page_bytes,
    pages_written: Disk.write_at.calls.sum(call => call.args.data.size) / page.page_bytes,
  }
}

type PageNumber = Int where 1 <= it <= 8

test "the counts of pages are the disk's" (
  is_journal_left: Bool,
  seen: List<PageNumber>,
  changed: List<PageNumber>,
) {
  var first = scratch()
  for word in 1..=8 { _ = first.allocate([word]) }
  if is_journal_left { Fs.free_bytes = 12 * page.page_bytes }
  _ = first.commit([])
  expect io.exists("list/journal") == is_journal_left
  Fs.free_bytes = 100 * page.page_bytes

  before = disk_traffic()
  var second = open("list", :writing)
  for number in seen { _ = second.copy_of(number) }
  for number in changed { second.splice(number, 0, 1, [0]) }
  counted = second.commit([])
  after = disk_traffic()
  expect after.pages_read - before.pages_read == counted.pages_read

  // Each page is written to the journal, after its heading, and then in place.
  expect after.pages_written - before.pages_written == 1 + 2 * counted.pages_written
}

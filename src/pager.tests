import system { FakeDisk }

with Fs, Disk, FileInfo, FileControl = FakeDisk.new()

// A new store, for the tests of whatever is built of pages.
pub fn scratch(room: Int = page_words) -> Pager {
  create("list", [])
  open("list", :writing, room)
}

test "changes are seen at once, and kept only if they're committed" {
  var first = scratch()
  number = first.allocate([1, 2])
  first.splice(number, 2, 2, [3])
  expect first.copy_of(number) == [1, 2, 3]
  expect first.commit([number]) == Traffic { pages_read: 1, pages_written: 3 }

  var abandoned = open("list", :writing)
  expect abandoned.copy_of(number) == [1, 2, 3]
  abandoned.splice(number, 0, 3, [])
  expect abandoned.copy_of(number) == []
  _ = take abandoned

  var last = open("list", :reading)
  expect last.catalog == [number]
  expect last.copy_of(number) == [1, 2, 3]
}

test "free pages are used again before the file grows" {
  var first = scratch()
  for word in 1..=3 { expect first.allocate([word]) == word }
  first.free(1)
  first.free(3)
  _ = first.commit([])

  // The ledger has page 4.
  var second = open("list", :writing)
  expect List.filled_by(3, _ => second.allocate([9])) == [3, 1, 5]
  expect second.copy_of(2) == [2] and second.copy_of(3) == [9]
}

test "a file that has lost its last page is damaged" {
  var pages = scratch()
  _ = pages.allocate([1])
  _ = pages.commit([])
  Fs.files["list/pages"] = io.read("list/pages")[..2 * page.page_bytes]
  expect open("list", :reading) fails Damaged { what: "it has 2 pages, and should have 3" }
}

test "another format is refused" {
  store.create("list", [1, 1, 0, 0])
  expect open("list", :reading) fails Damaged { what: "its format is unknown" }
}

// How many pages' worth of bytes the disk has read, and written.
fn disk_traffic() -> Traffic {
  Traffic {
    pages_read: Disk.read_at.calls.sum(call => if call.result is :ok(size) { size } else { 0 })
      / page.page_bytes,
    pages_written: Disk.write_at.calls.sum(call => call.args.data.size) / page.page_bytes,
  }
}

type PageNumber = Int where 1 <= it <= 8

test "the counts of pages are the disk's" (
  is_journal_left: Bool,
  seen: List<PageNumber>,
  changed: List<PageNumber>,
) {
  var first = scratch()
  for word in 1..=8 { _ = first.allocate([word]) }
  if is_journal_left { Fs.free_bytes = 12 * page.page_bytes }
  _ = first.commit([])
  expect io.exists("list/journal") == is_journal_left
  Fs.free_bytes = 100 * page.page_bytes

  before = disk_traffic()
  var second = open("list", :writing)
  for number in seen { _ = second.copy_of(number) }
  for number in changed { second.splice(number, 0, 1, [0]) }
  counted = second.commit([])
  after = disk_traffic()
  expect after.pages_read - before.pages_read == counted.pages_read

  // Each page is written to the journal, after its heading, and then in place.
  expect after.pages_written - before.pages_written == 1 + 2 * counted.pages_written
}

// Keeps a number in page 1 and adds a page, so that the file has to grow.
fn save_number(folder: Path, number: Int) {
  var pages = open(folder, :writing)
  _ = pages.allocate([number])
  pages.splice(1, 0, 1, [number])
  _ = pages.commit([])
}

fn saved_number(folder: Path) -> Int {
  var pages = open(folder, :reading)
  pages.verify()
  if pages.page_count == 1 { 0 } else { pages.copy_of(1)[0] }
}

type Few = Int where 0 <= it <= 14
type Mishap = kill(after: Few) | disk_error(after: Few) | full_disk(free_pages: Few)
type Mishaps = List<(Mishap, u8?)> where it.size <= 8

// Each mishap may be followed by a power cut, whose seed says what's lost.
test "a list's own journal is finished after any run of mishaps" (mishaps: Mishaps) {
  create("list", [])
  Disk.garbles_torn_writes = true
  var last = 0
  for at, (mishap, power_cut) in mishaps {
    match mishap {
      :kill(after) => Disk.failing_changes = [after] + List.filled(20, 0)
      :disk_error(after) => Disk.failing_changes = [after]
      :full_disk(free_pages) => Fs.free_bytes = free_pages * page.page_bytes
    }

    var is_saved = true
    save_number("list", 100 + at) catch io.Error(_) { is_saved = false }
    (Disk.failing_changes, Fs.free_bytes) = ([], 1000 * page.page_bytes)
    if power_cut is some(seed) { Disk.restart(seed) }
    found = saved_number("list")
    expect found == 100 + at or (found == last and not is_saved)
    last = found
  }

  save_number("list", 7)
  expect saved_number("list") == 7 and not io.exists("list/journal")
}

// Where a commit stops: at its end, or with its journal still there and the pages new or old.
type Stop = at_end | after_pages | before_pages
type Number = Int where 1 <= it <= 2
type Commits = List<(Number, Stop)> where it.size <= 3

// A model of a folder. `history` names the list, and then has each number that was saved. The file
// of pages has its first `written` items, and had `finished` of them when there last was no
// journal.
data Folder { history: List<Int>, written: Int = 1, finished: Int = 1 }

fn Folder.commit(edit self, name: Str, commits: [(Number, Stop)]) {
  for (number, stop) in commits {
    before = io.read("./{name}/pages")
    if stop is not :at_end { FileControl.remove_in.answer_next(:failed(:denied)) }
    save_number("./{name}", number)
    @history.push(number)
    match stop {
      :at_end => (@written, @finished) = (@history.size, @history.size)
      :after_pages => @written = @history.size
      :before_pages => Fs.files["{name}/pages"] = before
    }
  }
}

// Leaves north's journal in south, which is another list or a copy. Returns whether it was written
// for the pages there.
fn mix_folders(shared: Commits, only_north: Commits, only_south: [(Number, Stop)]) -> Bool {
  var north = Folder { history: [1] }, south = Folder { history: [2] }
  create("north", [])
  north.commit("north", shared)
  if each(false, true) {
    create("south", [])
    south.commit("south", shared)
  } else {
    for name in io.list_names("north") { Fs.files["south/{name}"] = io.read("north/{name}") }
    south = copy north
  }

  north.commit("north", only_north + [(1, each(Stop.after_pages, :before_pages))])
  south.commit("south", only_south)
  Fs.files["south/journal"] = io.read("north/journal")
  south.written >= north.finished and north.history.starts_with(south.history[..south.written])
}

fn expect_journal_finished() {
  expect saved_number("south") == 1
  save_number("south", 7)
  expect saved_number("south") == 7 and not io.exists("south/journal")
}

fn expect_journal_refused() {
  (pages, journal) = (io.read("south/pages"), io.read("south/journal"))
  var complaint = ""
  save_number("south", 7) catch Damaged(damage) { complaint = damage.what }
  expect complaint.starts_with("its journal doesn't belong with these pages")
  expect io.read("south/pages") == pages and io.read("south/journal") == journal
}

test "a journal is believed just beside the pages that it was written for" (
  shared: Commits,
  only_north: Commits,
  only_south: Commits,
) {
  belongs = mix_folders(shared, only_north, only_south)
  if belongs { expect_journal_finished() } else { expect_journal_refused() }
}

test "whatever page 0 holds, no journal leaves a list with fewer pages" (
  shared: Commits,
  only_north: Commits,
  only_south: Commits,
) {
  // Each commit adds a page, and generated ones seldom leave south the larger.
  belongs = mix_folders(shared, only_north, only_south + List.filled(each(2, 0), (2, Stop.at_end)))
  var pages = io.read("south/pages")
  is_torn = each(true, false)
  if is_torn {
    pages[100] ^= 1
  } else {
    pages[..page.page_bytes].copy_from(io.read("north/pages")[..page.page_bytes])
  }

  Fs.files["south/pages"] = pages
  if open("north", :reading).page_count < pages.size / page.page_bytes {
    expect_journal_refused()
  } else if belongs and is_torn {
    expect_journal_finished()
  } else {
    // Nothing need show that the journal is a stranger's.
    _ = open("south", :writing).commit([]) catch Damaged(_) { Traffic {} }
  }

  expect io.read("south/pages").size >= pages.size
}

test "a run of commits that outgrows the journal's heading still knows each of its own" {
  set_time_limit(120s)
  create("list", [])
  var versions: List<List<u8>> = [io.read("list/pages")]
  for _ in 0..520 {
    FileControl.remove_in.answer_next(:failed(:denied))
    _ = open("list", :writing).commit([])
    versions.push(io.read("list/pages"))
  }

  for pages in versions {
    Fs.files["list/pages"] = pages
    expect open("list", :reading).lineage.latest.commit_count == 520
  }
}

// Returns a file of pages or a journal as a build of format 2 to 6 would have written it.
pub fn in_format(format: Int, bytes: [u8]) -> List<u8> {
  if format == 6 { return bytes }
  mark = Int.wrap("FIELDS0{format}".bytes.load_le64(0))
  var file = List<u8>()
  for saved in bytes.chunks(page.page_bytes) {
    var (number, words) = page.decode(saved) else panic("the file is whole")
    if number == -1 and format < 4 { words.truncate(2) }
    if number == 0 { words = [mark] + words[1..4 + min(format, 4)] + words[8..] }
    file.extend(page.encode(number, words))
  }

  file
}

test "an earlier build's journal is finished, whichever of its versions the file goes back to" (
  finished: Commits,
  unfinished: List<Number>,
) {
  format = each(2, 3)
  var folder = Folder { history: [1] }, versions = List<List<u8>>()
  create("list", [])
  folder.commit("list", finished + [(1, :at_end)])
  for number in unfinished.first_items(3) + [2] {
    versions.push(in_format(format, io.read("list/pages")))
    folder.commit("list", [(number, :after_pages)])
  }

  versions.push(in_format(format, io.read("list/pages")))
  Fs.files["list/journal"] = in_format(format, io.read("list/journal"))
  var last = 2
  for number in [1, 2, 1] {
    for pages in versions {
      Fs.files["list/pages"] = pages
      expect saved_number("list") == last
    }

    folder.commit("list", [(number, :after_pages)])
    versions.push(io.read("list/pages"))
    last = number
  }
}

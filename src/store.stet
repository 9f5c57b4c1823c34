// Keeps numbered pages in a folder, and changes any number of them all at once or not at all.
//
// The file `pages` has the pages in order. A commit first saves the changed ones as the file
// `journal`, which appears whole or not at all, and that is the moment when it takes effect. It
// then copies them into `pages`, and removes the journal. If it's stopped on the way, readers
// prefer the journal's pages to the file's, and the next commit takes them into its own journal.
import file_details
import io
import ./page { Damaged, Page, page_bytes, page_words }

// The journal begins with a heading, which holds `settled_count`, the number of changed pages that
// follow, and the note. It takes pages of this number, up to the first that isn't full.
const heading_number = -1

pub type Access = reading | writing
pub type FolderError = has_no_list | has_list

// The file has another name, perhaps in a folder with a lock and a journal of its own.
pub data HardLinked { name: Text }

pub HardLinked is Shown {
  fn text(self) -> Text {
    "{@name} has more than one hard link, so a change would reach another folder too;"
      + " replace it with a copy"
  }
}

// How many pages were read from the files, and how many were committed.
pub data Traffic { pages_read: Int = 0, pages_written: Int = 0 }

pub type Store {
  folder: io.Folder,
  lock: io.Lock,
  file: io.File,
  // How many whole pages the file had when it was opened.
  pub readonly found_count: Int,
  // How many pages the file had when it was last synced.
  pub readonly settled_count: Int,
  // Pages that are committed, and may not have reached the file.
  journal: Map<Int, Page>,
  // Words that the last commit gave to be kept with its journal, for as long as that lasts.
  pub readonly note: List<Int> = [],
  pub readonly traffic: Traffic = Traffic {},
}

fn has_list(folder: io.Folder) -> Bool { folder.exists("pages") or folder.exists("journal") }

pub fn create(path: Path, first_page: [Int]) {
  folder = io.Folder.open_or_create(path)
  _lock = folder.lock()
  if has_list(folder) { fail FolderError.has_list }
  folder.save("pages", page.encode(0, first_page))
}

// Waits for its turn. Readers share the folder, and a writer has it alone until the Store is
// dropped.
pub fn open(path: Path, access: Access) -> Store {
  claim if succeeds {
    io.File.size returned _
      and every io.File.size(_) returned size { size / page_bytes == result.found_count }
  }

  folder = open_folder(path, access) catch io.Error { reason: :missing | :not_folder, .. } {
    fail FolderError.has_no_list
  }

  lock = folder.lock(shared: access is :reading)
  if not has_list(folder) { fail FolderError.has_no_list }
  if not folder.exists("pages") { fail Damaged { what: "its file of pages is missing" } }
  file = match access {
    :reading => folder.open("pages")
    :writing => folder.open_to_write("pages", create: false, durable: false)
  }

  if access is :writing { check_unshared(file) }
  found_count = file.size() / page_bytes
  var store = Store { folder, lock, file, found_count, settled_count: found_count, journal: Map() }
  if store.folder.exists("journal") { store.read_journal() }
  store
}

fn open_folder(path: Path, access: Access) -> io.Folder {
  match access {
    :reading => io.Folder.open_to_read(path)
    :writing => io.Folder.open_to_edit(path)
  }
}

// A link can be made without the lock, so each step of a change looks again.
fn check_unshared(file: io.File) {
  if file_details.metadata_of(file).links > 1 { fail HardLinked { name: file.name } }
}

fn Store.read_journal(edit self) {
  // Its writer may have been killed before the journal's name was durable, and nothing may be
  // announced from it until then.
  @folder.sync()

  journal = @folder.open("journal")
  var heading = List<Int>(), heading_pages = 0
  while heading.size == heading_pages * page_words {
    (number, words, _) = read_page(journal, heading_pages, edit @traffic)
    if number != heading_number { fail Damaged { what: "the journal has no heading" } }
    heading.extend(words)
    heading_pages += 1
  }

  [settled_count, count, ..] = heading else fail Damaged { what: "the journal has no heading" }
  @settled_count = settled_count
  @note = heading[2..]
  for position in heading_pages..heading_pages + count {
    (changed_number, words, _) = read_page(journal, position, edit @traffic)
    @journal[changed_number] = words
  }
}

pub fn Store.has_journal(self) -> Bool { not @journal.is_empty() }

// Fails if the file has fewer pages than the journal relies on.
pub fn Store.check_size(self) {
  if @found_count < @settled_count { fail Damaged { what: "the file of pages is cut short" } }
}

// Returns the page's number, its words and its checksum.
fn read_page(file: io.File, position: Int, edit traffic: Traffic) -> (Int, Page, Int) {
  traffic.pages_read += 1
  bytes = file.read_exact(position * page_bytes, page_bytes)
    else fail Damaged { what: "{file.name} ends before page {position}" }
  (number, words) = page.decode(bytes)
    else fail Damaged { what: "page {position} of {file.name} fails its checksum" }
  (number, words, page.checksum_in(bytes))
}

pub fn Store.page_count(self) -> Int {
  @settled_count + @journal.count((number, _) => number >= @settled_count)
}

pub fn Store.read(edit self, number: Int) -> Page { @read_with_checksum(number).0 }

pub fn Store.read_with_checksum(edit self, number: Int) -> (Page, Int) {
  if @journal.get(number) is some(words) { return (words, page.checksum(number, words)) }
  (found, words, checksum) = read_page(@file, number, edit @traffic)
  if found != number {
    fail Damaged { what: "page {found} is where page {number} should be" }
  }

  (words, checksum)
}

// Returns the file's version of a page that the journal replaces, if the file has one that's whole.
pub fn Store.read_replaced(edit self, number: Int) -> Page? {
  if not @journal.has(number) { return none }
  (_, words, _) = read_page(@file, number, edit @traffic) catch Damaged(_) { return none }
  words
}

// If this returns, the changes are durable. If it fails, all or none of them have been made.
pub fn Store.commit(edit self, take changes: Map<Int, Page>, note: [Int] = []) {
  // The journal has every change, and every other page that an earlier commit left in it.
  claim before Store.save_journal(saved) {
    every number: Int {
      saved.journal.get(number) == (changes.get(number) else (old @journal).get(number))
    }
  }

  claim if succeeds { Store.save_journal returned _ }

  // The file is only touched once a journal that can repair it is durable.
  claim before io.File.write_at(_, _, _) { Store.save_journal returned _ }
  claim before io.File.resize(_, _) { Store.save_journal returned _ }
  claim before Store.settle(store) {
    last Store.save_journal(saved) returned _ and identical(saved.journal, store.journal)
  }

  claim never uses files except [file_details.metadata_of, Store.save_journal, Store.settle]

  check_unshared(@file)
  for number, words in take changes { @journal[number] = words }
  @note = note
  @traffic.pages_written += @journal.size
  @save_journal()
  @settle() catch e {
    Log.line("the change is saved, but stays in the journal for now: {e}")
  }
}

fn Store.save_journal(self) {
  claim if succeeds { io.Folder.save_with returned _ }
  claim before io.Folder.save_with(_, _, _, durable) { durable }

  heading = [@settled_count, @journal.size] + @note
  @folder.save_with("journal", add => {
    for start in 0..=heading.size by page_words {
      add(page.encode(heading_number, heading[start..].first_items(page_words)))
    }

    for number, words in @journal { add(page.encode(number, words)) }
  })
}

spec fn is_written(number: Int) -> Bool {
  any io.File.write_at(_, at, _) returned _ { at == number * page_bytes }
}

// When it was last looked at, the file had no other name.
spec fn is_unshared(file: io.File) -> Bool {
  last file_details.metadata_of<io.File>(seen) returned found
    and seen.name == file.name
    and found.links <= 1
}

// Copies the journal's pages into the file.
fn Store.settle(edit self) {
  // Each write is of one of the journal's pages, to its own place in the file.
  claim before io.File.write_at(file, at, bytes) {
    file.name == (old @file).name and any number, words in old @journal {
      at == number * page_bytes and bytes == page.encode(number, words)
    }
  }

  // The journal stays until they have all been written, and the file has been synced after that.
  claim before io.Folder.remove(_, _, _) {
    io.File.sync returned _ and every number, _ in old @journal { is_written(number) }
  }

  claim before io.File.sync(file) { file.name == (old @file).name }
  claim before io.File.write_at(_, _, _) { io.File.sync never called }

  // No other folder's list is changed.
  claim before io.File.write_at(file, _, _) { is_unshared(file) }
  claim before io.File.resize(file, _) { is_unshared(file) }

  // Nothing that's been written or settled is cut off, and nothing else touches the file.
  claim before io.File.resize(_, size) {
    size == old @settled_count * page_bytes
      and io.File.write_at never called
      and io.File.sync never called
  }

  claim never uses files except [
    file_details.metadata_of,
    io.File.size,
    io.File.resize,
    io.File.write_at,
    io.File.sync,
    io.Folder.remove,
  ]

  check_unshared(@file)

  // Space that a file gained before a failed sync can stay lost until it's cut off.
  settled_bytes = @settled_count * page_bytes
  if @file.size() > settled_bytes { @file.resize(settled_bytes) }

  numbers = @journal.keys().sorted()
  for done, number in numbers {
    invariant every at in 0..done { is_written(numbers[at]) }

    words = @journal.get(number) else panic("a key of the journal has a page")
    @file.write_at(number * page_bytes, page.encode(number, words))
  }

  @file.sync()

  // A power cut may bring this journal back, which does no harm: the file can't change again until
  // another journal has durably replaced it.
  @folder.remove("journal", durable: false)
  @settled_count = @page_count()
  @journal.clear()
  @note.clear()
}

// One transaction on a store. It keeps changed pages in memory until the commit, and hands out
// pages and takes them back.
//
// Page 0 holds the format's mark, the number of pages, the first free page, a digest of the other
// pages, and then the caller's catalog. A free page holds the number of the next free one.
import io
import splitmix
import ./page { Damaged, Page, page_words }
import ./store { Store }

const format_mark = 0x3130_5344_4c45_4946  // "FIELDS01"

// Nothing refers to page 0, so its number can stand for none.
pub const no_page = 0

// 16 MB. Unchanged pages beyond this are read again when they're needed.
const max_cached_pages = 4096

// How many times a page was read from the store, and how many pages were committed.
pub data Traffic { pages_read: Int = 0, pages_written: Int = 0 }

pub type Pager {
  store: Store,
  // How many words a page may be filled with. Tests lower it, to get deep trees from little data.
  pub readonly room: Int,
  pub readonly catalog: List<Int>,
  pub readonly page_count: Int,
  pub readonly traffic: Traffic = Traffic { pages_read: 1 },
  first_free: Int,
  // The wrapping sum of the digests of all the pages that aren't in `changed`, apart from page 0.
  digest: u64,
  cached: Map<Int, Page> = Map(),
  changed: Map<Int, Page> = Map(),
}

fn header(page_count: Int, first_free: Int, digest: u64, catalog: [Int]) -> Page {
  [format_mark, page_count, first_free, Int.wrap(digest)] + catalog
}

fn digest_of(number: Int, words: [Int]) -> u64 {
  var digest = splitmix.mix(u64.wrap(number))
  for word in words {
    digest = splitmix.mix(digest +% splitmix.increment) ^ u64.wrap(word)
  }

  splitmix.mix(digest)
}

pub fn create(folder: Path, catalog: [Int]) { store.create(folder, header(1, no_page, 0, catalog)) }

pub fn open(folder: Path, access: store.Access, room: Int = page_words) -> Pager {
  opened = store.open(folder, access)
  words = opened.read(0)
  if words.size < 4 or words[0] != format_mark { fail Damaged { what: "its format is unknown" } }
  (page_count, first_free, digest) = (words[1], words[2], u64.wrap(words[3]))
  if page_count != opened.page_count() {
    fail Damaged { what: "it has {opened.page_count()} pages, and should have {page_count}" }
  }

  Pager { store: opened, room, catalog: words[4..], page_count, first_free, digest }
}

// Lends a page to `look`, and returns its answer.
pub fn Pager.read<R: Owned>(edit self, number: Int, look: fn([Int]) -> R) -> R {
  if @changed.get(number) is some(words) { return look(words) }
  if @cached.get(number) is some(words) { return look(words) }

  words = @fetch(number)
  answer = look(words)
  if @cached.size >= max_cached_pages { @cached.clear() }
  @cached[number] = words
  answer
}

pub fn Pager.copy_of(edit self, number: Int) -> Page { @read(number, words => copy words) }

// Returns the page to edit in place. It's written at the commit.
pub fn Pager.change(edit self, number: Int) -> edit Page fails Damaged | io.Error {
  if not @changed.has(number) {
    words = @cached.swap_remove(number) else @fetch(number)
    @digest = @digest -% digest_of(number, words)
    @changed[number] = words
  }

  @changed.get(number) else panic("the page has just been marked as changed")
}

fn Pager.fetch(edit self, number: Int) -> Page {
  @traffic.pages_read += 1
  @store.read(number)
}

// Puts the words in an unused page, and returns its number.
pub fn Pager.allocate(edit self, take words: Page) -> Int {
  var number = @first_free
  if number == no_page {
    number = @page_count
    @page_count += 1
  } else {
    @first_free = @change(number)[0]
  }

  @changed[number] = words
  number
}

pub fn Pager.free(edit self, number: Int) {
  next = replace(edit @first_free, number)
  @change(number) = [next]
}

// Returns the numbers of the free pages.
pub fn Pager.free_pages(edit self) -> List<Int> {
  var numbers = List<Int>(), number = @first_free
  while number != no_page {
    if numbers.size == @page_count { fail Damaged { what: "its free pages form a circle" } }
    numbers.push(number)
    number = @read(number, free => free[0])
  }

  numbers
}

// Reads every page. A checksum passes a page that's out of date, as after a write that the disk
// lost, but this doesn't.
pub fn Pager.verify(edit self) {
  require @changed.is_empty()

  var digest = u64(0)
  for number in 1..@page_count { digest = digest +% digest_of(number, @fetch(number)) }
  if digest != @digest {
    fail Damaged { what: "its pages aren't all from the same commit" }
  }
}

// Saves every change, and the catalog with them, all at once.
pub fn Pager.commit(take self, catalog: [Int]) -> Traffic {
  for number, words in @changed { @digest = @digest +% digest_of(number, words) }
  @changed[0] = header(@page_count, @first_free, @digest, catalog)
  traffic = Traffic { ..@traffic, pages_written: @changed.size }
  @store.commit(take @changed)
  traffic
}

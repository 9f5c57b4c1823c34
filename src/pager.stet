// One transaction on a store. It keeps changed pages in memory until the commit, and hands out
// pages and takes them back.
//
// Page 0 holds a header and then the caller's catalog. A free page holds the number of the next
// free one.
import io
import ./first_format
import ./header
import ./ledger { Ledger, Top }
import ./lineage { Lineage }
import ./page { Damaged, Page, no_page, page_words }
import ./store { Traffic }

// 16 MB. Unchanged pages beyond this are read again when they're needed.
const max_cached_pages = 4096

pub type Pager {
  ledger: Ledger,
  // How many words a page may be filled with. Tests lower it, to get deep trees from little data.
  pub readonly room: Int,
  pub readonly catalog: List<Int>,
  pub readonly page_count: Int,
  first_free: Int,
  pub readonly lineage: Lineage,
  cached: Map<Int, Page> = Map(),
  changed: Map<Int, Page> = Map(),

  // The rest is only for proofs, which hold whatever these begin as. `saved` stands for the store's
  // pages, and `is_faithful` says that every page that's been fetched has agreed with it.
  saved: ProofOnly<Pages> = proof_only(SpecMap()),
  pub readonly is_faithful: ProofOnly<Bool> = proof_only(true),
  // The pages that have been handed out, as this transaction sees them.
  pub readonly used: ProofOnly<Pages> = proof_only(SpecMap()),
  // The free pages. The last of them is the next to be used.
  unused: ProofOnly<List<Int>> = proof_only([]),
}

pub type Pages = SpecMap<Int, Page>

spec fn Pager.latest(self, number: Int) -> Page? { @changed.get(number) else @saved.get(number) }

// The pages in use hold what `used` says, and the free ones form a chain that has none of those.
pub spec fn Pager.is_sound(self) -> Bool {
  opaque

  @is_faithful
    and @page_count > 0
    and (every number, words in @cached { @saved.get(number) == words })
    and (every number, words in @used { 0 < number < @page_count and @latest(number) == words })
    and @first_free == (@unused.last() else no_page)
    and (every at, number in @unused {
      0 < number < @page_count
        and not @used.has(number)
        and @latest(number) is some(words)
        and words == [if at == 0 { no_page } else { @unused[at - 1] }]
    })
    and every later in 0..@unused.size {
      every earlier in 0..later { @unused[earlier] != @unused[later] }
    }
}

// Once a fetched page has disagreed with `saved`, `is_faithful` stays false. Nearly every claim
// about pages supposes that it's true when the call ends. So each step that may fetch a page claims
// this too, which lets its caller conclude that it was true after all the earlier steps.
pub spec fn Pager.remembers_misreads(self, was: Pager) -> Bool {
  was.is_faithful or not @is_faithful
}

pub spec fn differ_only_at(after: Pages, before: Pages, number: Int) -> Bool {
  every other: Int { other == number or after.get(other) == before.get(other) }
}

// A structure that had one set of pages now has another. Every other page that was in use is still
// in use, with the same words, and isn't one of its own.
pub spec fn spares_others<T>(
  after: Pages,
  before: Pages,
  has: SpecMap<Int, T>,
  had: SpecMap<Int, T>,
) -> Bool {
  every number, words in before {
    had.has(number) or (after.get(number) == words and not has.has(number))
  }
}

pub fn create(folder: Path, catalog: [Int]) {
  identity = Int.wrap(Random.bytes(8).load_le64(0))
  store.create(folder, header.words(1, no_page, Top {}, 0, identity, catalog))
}

pub spec fn Pager.is_blank(self) -> Bool { @page_count == 1 and @first_free == no_page }

pub fn open(folder: Path, access: store.Access, room: Int = page_words) -> Pager {
  claim if succeeds {
    result.room == room and if result.is_blank() { result.is_sound() }
  }

  // Whatever a journal says, the list has at least as many pages as its file.
  claim if succeeds {
    io.File.size returned _
      and every io.File.size(_) returned size { size / page.page_bytes <= result.page_count }
  }

  var opened = store.open(folder, access)
  versions = lineage.open(edit opened)
  latest = versions.latest

  // Another list's journal may expect a longer file, so that had to be ruled out first.
  opened.check_size()
  page_count = latest.page_count
  if page_count != opened.page_count() {
    fail Damaged { what: "it has {opened.page_count()} pages, and should have {page_count}" }
  }

  checked = match latest.seal {
    :ledger(top) => ledger.open(opened, room, top)
    :digest(digest) => first_format.open(opened, room, digest)
  }

  Pager {
    ledger: checked,
    room,
    catalog: latest.catalog,
    page_count,
    first_free: latest.first_free,
    lineage: versions,
  }
}

pub fn Pager.traffic(self) -> Traffic { @ledger.traffic() }

// Lends a page to `look`, and returns its answer.
pub fn Pager.read<R: Owned>(edit self, number: Int, look: fn([Int]) -> R) -> R {
  claim identical(@used, old @used) and @remembers_misreads(old self)
  claim if @is_faithful and (old self).is_sound() {
    @is_sound()
      and if succeeds and @used.get(number) is some(words) { identical(result, look(words)) }
  }

  if @changed.get(number) is some(words) { return look(words) }
  if @cached.get(number) is some(words) { return look(words) }

  words = @fetch(number)
  answer = look(words)
  if @cached.size >= max_cached_pages { @cached.clear() }
  @cached[number] = words
  answer
}

pub fn Pager.copy_of(edit self, number: Int) -> Page { @read(number, words => copy words) }

pub fn Pager.size_of(edit self, number: Int) -> Int { @read(number, words => words.size) }

// Replaces the page's words from `start` to `end`. It's written at the commit.
pub fn Pager.splice(edit self, number: Int, start: Int, end: Int, words: [Int]) {
  claim @remembers_misreads(old self)
  claim if succeeds
      and @is_faithful
      and (old self).is_sound()
      and (old @used).get(number) is some(had) {
    @is_sound()
      and differ_only_at(@used, old @used, number)
      and 0 <= start <= end <= had.size
      and @used.get(number) is some(has)
      and has == had[..start] + words + had[end..]
  }

  edit page = @change(number)
  if end - start == words.size {
    page[start..end].copy_from(words)
  } else {
    page.replace_range(start, end, words)
  }

  @used = proof_only(@used.with_entry(number, @changed[number]))
}

fn Pager.change(edit self, number: Int) -> edit Page fails Damaged | io.Error {
  if not @changed.has(number) {
    @changed[number] = @cached.swap_remove(number) else @fetch(number)
  }

  @changed.get(number) else panic("the page has just been marked as changed")
}

fn Pager.fetch(edit self, number: Int) -> Page {
  claim if fails { @is_faithful == old @is_faithful }
  claim if succeeds {
    @is_faithful == (old @is_faithful and @saved.get(number) == result)
  }

  words = @ledger.read(number)
  @is_faithful = proof_only(@is_faithful and @saved.get(number) == words)
  words
}

// Puts the words in an unused page, and returns its number.
pub fn Pager.allocate(edit self, take words: Page) -> Int {
  claim @remembers_misreads(old self)
  claim if succeeds and @is_faithful and (old self).is_sound() {
    @is_sound()
      and differ_only_at(@used, old @used, result)
      and result != no_page
      and not (old @used).has(result)
      and @used.get(result) == words
  }

  var number = @first_free
  if number == no_page {
    number = @page_count
    @page_count += 1
  } else {
    @first_free = @change(number)[0]
    @unused = proof_only(@unused[..max(@unused.size - 1, 0)])
  }

  @used = proof_only(@used.with_entry(number, words))
  @changed[number] = words
  number
}

pub fn Pager.free(edit self, number: Int) {
  claim @remembers_misreads(old self)
  claim if succeeds and @is_faithful and (old self).is_sound() and (old @used).has(number) {
    @is_sound() and differ_only_at(@used, old @used, number) and not @used.has(number)
  }

  next = replace(edit @first_free, number)
  @change(number) = [next]
  @used = proof_only(@used.without(number))
  @unused = proof_only(@unused + [number])
}

// Returns the numbers of the free pages.
pub fn Pager.free_pages(edit self) -> List<Int> {
  var numbers = List<Int>(), number = @first_free
  while number != no_page {
    if numbers.size == @page_count { fail Damaged { what: "its free pages form a circle" } }
    numbers.push(number)
    number = @read(number, free => free[0])
  }

  numbers
}

pub fn Pager.ledger_pages(edit self) -> List<Int> { @ledger.page_numbers() }

// Reads every page.
pub fn Pager.verify(edit self) {
  require @changed.is_empty()

  ledger_pages = Set.of(@ledger_pages())
  for number in 1..@page_count {
    if not ledger_pages.has(number) { _ = @fetch(number) }
  }
}

// Saves every change, and the catalog with them, all at once.
pub fn Pager.commit(take self, catalog: [Int]) -> Traffic {
  @ledger.enter(edit @changed, edit @page_count)
  (commit_count, parent) = (@lineage.latest.commit_count + 1, @lineage.latest.digest)
  @changed[0] = header.words(@page_count, @first_free, @ledger.top, commit_count, parent, catalog)
  @ledger.commit(take @changed, @lineage.note())
  @ledger.traffic()
}

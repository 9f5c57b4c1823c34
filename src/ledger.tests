import io
import random
import system { FakeDisk }
import ./page { page_bytes }
import ./pager { Pager }

with Fs, Disk, FileInfo, FileControl = FakeDisk.new()

// A leaf then covers four pages, and a branch has two children.
const small_room = 4

fn open_pages() -> Pager { pager.open("list", :writing, small_room) }

// Changes some pages and adds others. `latest` has the one word that each page holds.
fn commit_round(edit latest: Map<Int, Int>, edit rng: random.Rng, round: Int) {
  var pages = open_pages()
  for number, edit word in latest {
    if rng.below(4) > 0 { continue }
    pages.splice(number, 0, 1, [round])
    word = round
  }

  for _ in 0..rng.below(12) { latest[pages.allocate([round])] = round }
  _ = pages.commit([])
}

test "every page reads back as the ledger grows, and none is lost" (seed: u8) {
  pager.create("list", [])
  var rng = random.new(seed), latest = Map<Int, Int>()
  for round in 0..6 {
    commit_round(edit latest, edit rng, round)
    var pages = open_pages()
    for number, word in latest { expect pages.copy_of(number) == [word] }
    numbers = latest.keys() + pages.ledger_pages()
    expect numbers.sorted() == List.filled_by(pages.page_count - 1, at => at + 1)
  }
}

test "whichever writes are lost, no old page is read, unless page 0 is old too" {
  seed = each(0..256)
  pager.create("list", [])
  var rng = random.new(seed), latest = Map<Int, Int>()
  for round in 0..3 { commit_round(edit latest, edit rng, round) }
  before = io.read("list/pages")
  for round in 3..5 { commit_round(edit latest, edit rng, round) }
  now = io.read("list/pages")

  for one_in in [2, 4, 16] {
    var mixed = copy now
    for start in page_bytes..before.size by page_bytes {
      if rng.below(one_in) > 0 { continue }
      mixed[start..start + page_bytes].copy_from(before[start..start + page_bytes])
    }

    Fs.files["list/pages"] = mixed
    var refusals = 0
    for number, word in latest {
      words = read_afresh(number) catch Damaged(damage) {
        expect damage == mixed_commits()
        refusals += 1
        continue
      }

      expect words == [word]
    }

    expect (refusals == 0) == (mixed == now)
  }
}

fn read_afresh(number: Int) -> Page {
  var pages = open_pages()
  pages.copy_of(number)
}

test "a page 0 that's out of date is found before anything is read" {
  var first = pager.scratch(small_room)
  for word in 0..each(1, 30) { _ = first.allocate([word]) }
  _ = first.commit([])
  before = io.read("list/pages")

  var second = open_pages()
  second.splice(1, 0, 1, [99])
  _ = second.commit([])
  Fs.files["list/pages"] = concat([before[..page_bytes], io.read("list/pages")[page_bytes..]])
  expect open_pages() fails Damaged { what: "its pages aren't all from the same commit" }
}

// A tree of bare CRCs fails this: they're linear, so two equal changes can cancel on their way up.
test "the same change to any two pages changes the root" {
  var roots = Set<Int>()
  store.create("list", [])
  for second in 1..32 {
    for first in 0..second {
      var ledger = open(store.open("list", :reading), small_room, Top {}), page_count = 33
      var pages = Map<Int, Page>()
      for number in 1..32 {
        pages[number] = [if first > 0 and [first, second].has(number) { 4 } else { 1 }]
      }

      ledger.enter(edit pages, edit page_count)
      expect roots.add(ledger.top.root.digest) == (first > 0 or second == 1)
    }
  }
}

// Reads and commits a store's pages, and knows which version of each one is the latest.
//
// A page's own checksum passes a page that's out of date, as after a write that the disk lost. So
// the ledger keeps a digest of every checksum, in a tree of its own pages. A leaf lists the digests
// for a run of page numbers. A branch lists the page number and the digest of each of its
// children, and page 0 has the root's.
import splitmix
import ./page { Damaged, Page, no_page }
import ./store { Store, Traffic }

// One version of one page.
pub data Stamp { number: Int = no_page, digest: Int = 0 }

// A CRC is linear, so in a tree of bare checksums, changes to two pages could cancel each other.
fn digest_of(checksum: Int) -> Int { Int.wrap(splitmix.mix(u64.wrap(checksum))) }

// `height` is the number of branches on the way to a leaf.
pub data Top { root: Stamp = Stamp {}, height: Int = 0 }

pub type Ledger {
  store: Store,
  room: Int,
  pub readonly top: Top = Top {},
  // Its own pages, once they have been read and checked.
  nodes: Map<Int, Page> = Map(),
  // The digests that aren't in the tree yet.
  unfiled: Map<Int, Int> = Map(),
}

pub fn mixed_commits() -> Damaged {
  Damaged { what: "its pages aren't all from the same commit" }
}

pub fn open(take store: Store, room: Int, top: Top) -> Ledger {
  var ledger = Ledger { store, room, top }

  // The root changes whenever another page does, so this shows whether page 0 is out of date.
  if top.root.number != no_page { ledger.load(top.root) }
  ledger
}

// Opens a store that has no ledger yet, and takes its pages as they are. `look` sees each of them,
// apart from page 0.
pub fn adopt(take store: Store, room: Int, look: fn(Int, [Int])) -> Ledger {
  var unfiled = Map<Int, Int>()
  for number in 1..store.page_count() {
    (words, checksum) = store.read_with_checksum(number)
    look(number, words)
    unfiled[number] = digest_of(checksum)
  }

  Ledger { store, room, unfiled }
}

// Returns the page as it was last committed, or fails.
pub fn Ledger.read(edit self, number: Int) -> Page {
  digest = @unfiled.get(number) else @filed_digest(number)
  @read_version(Stamp { number, digest })
}

fn Ledger.read_version(edit self, stamp: Stamp) -> Page {
  (words, checksum) = @store.read_with_checksum(stamp.number)
  if digest_of(checksum) != stamp.digest { fail mixed_commits() }
  words
}

fn Ledger.load(edit self, node: Stamp) {
  if not @nodes.has(node.number) { @nodes[node.number] = @read_version(node) }
}

fn Ledger.fanout(self) -> Int { @room / 2 }

// How many page numbers a node of this height covers.
fn Ledger.span(self, height: Int) -> Int { @room * @fanout().pow(height) }

// Returns where the child that covers this page number is listed, in a branch of this height.
fn Ledger.way_to(self, number: Int, height: Int) -> Int {
  2 * (number / @span(height - 1) % @fanout())
}

fn child_at(branch: [Int], at: Int) -> Stamp {
  Stamp { number: branch[at], digest: branch[at + 1] }
}

fn Ledger.filed_digest(edit self, number: Int) -> Int {
  var node = @top.root
  for height in reverse 1..=@top.height {
    node = child_at(@nodes[node.number], @way_to(number, height))
    @load(node)
  }

  @nodes[node.number][number % @room]
}

// Enters the changed pages' digests, and adds the ledger's own changed pages to them. Any new
// ones go at the end of the store.
pub fn Ledger.enter(edit self, edit changes: Map<Int, Page>, edit page_count: Int) {
  for number, words in changes { @unfiled[number] = digest_of(page.checksum(number, words)) }
  stamps =
    @unfiled.map((number, digest) => Stamp { number, digest }).sorted_by(stamp => stamp.number)
  last = stamps.last() else return

  while last.number >= @span(@top.height) {
    below = @top.root
    root = @write_node(edit changes, edit page_count, no_page, [below.number, below.digest])
    @top = Top { root, height: @top.height + 1 }
  }

  @top.root = @file_below(edit changes, edit page_count, @top.root, @top.height, stamps)
  @unfiled.clear()
}

// Returns the node's new version. The stamps are in order, and the node covers them all.
fn Ledger.file_below(
  edit self,
  edit changes: Map<Int, Page>,
  edit page_count: Int,
  node: Stamp,
  height: Int,
  stamps: [Stamp],
) -> Stamp {
  var words = Page()
  if node.number != no_page {
    @load(node)
    words = copy @nodes[node.number]
  }

  if height == 0 {
    for stamp in stamps {
      words.grow_to(stamp.number % @room + 1, 0)
      words[stamp.number % @room] = stamp.digest
    }
  } else {
    for run in stamps.chunks_by(stamp => @way_to(stamp.number, height)) {
      at = @way_to(run[0].number, height)
      words.grow_to(at + 2, no_page)
      child = @file_below(edit changes, edit page_count, child_at(words, at), height - 1, run)
      (words[at], words[at + 1]) = (child.number, child.digest)
    }
  }

  @write_node(edit changes, edit page_count, node.number, words)
}

// A node that has no page yet is given one.
fn Ledger.write_node(
  edit self,
  edit changes: Map<Int, Page>,
  edit page_count: Int,
  had: Int,
  words: [Int],
) -> Stamp {
  number = if had == no_page { page_count } else { had }
  if had == no_page { page_count += 1 }
  @nodes[number] = words
  changes[number] = words
  Stamp { number, digest: digest_of(page.checksum(number, words)) }
}

pub fn Ledger.commit(edit self, take changes: Map<Int, Page>, note: [Int]) {
  @store.commit(changes, note)
}

pub fn Ledger.traffic(self) -> Traffic { @store.traffic }

// Reads all of its own pages, and returns their numbers.
pub fn Ledger.page_numbers(edit self) -> List<Int> {
  var numbers = List<Int>(), level: List<Stamp> = [@top.root]
  for height in reverse 0..=@top.height {
    for node in replace(edit level, []) {
      if node.number == no_page { continue }
      @load(node)
      numbers.push(node.number)
      if height > 0 {
        level.append(@nodes[node.number].chunks(2).map(pair => child_at(pair, 0)))
      }
    }
  }

  numbers
}

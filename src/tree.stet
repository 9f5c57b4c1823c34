// A B+ tree from numbers to numbers.
//
// Every node is a page of pairs, in the order of their keys. A leaf's pairs are a key and its
// value. A branch's are the least key that a child may hold and the child's page, except that its
// first key is ignored. Nodes aren't merged: one is freed when it becomes empty.
import ./page { Page, no_page }
import ./pager { Pager }

// `height` is the number of branches on the way to a leaf.
pub data Tree { root: Int = no_page, height: Int = 0 }

// The upper part of a node that was split.
data Sibling { least_key: Int, number: Int }

// Returns where the first pair with a greater key begins, looking at the pairs from `first_pair`
// on.
fn end_of(node: [Int], key: Int, first_pair: Int) -> Int {
  var low = first_pair, high = node.size / 2
  while low < high {
    middle = (low + high) / 2
    if node[2 * middle] <= key { low = middle + 1 } else { high = middle }
  }

  2 * low
}

// Returns where the key's pair begins.
fn find(leaf: [Int], key: Int) -> Int? {
  at = end_of(leaf, key, 0) - 2
  if at >= 0 and leaf[at] == key { at } else { none }
}

// The child of a branch that a key belongs under. Its pair begins at `at`.
data Way { at: Int, child: Int, is_last: Bool }

fn way_to(edit pages: Pager, branch: Int, key: Int) -> Way {
  pages.read(branch, node => {
    end = end_of(node, key, 1)
    Way { at: end - 2, child: node[end - 1], is_last: end == node.size }
  })
}

pub fn Tree.get(self, edit pages: Pager, key: Int) -> Int? {
  if @root == no_page { return none }
  var number = @root
  for _ in 0..@height { number = way_to(edit pages, number, key).child }
  pages.read(number, leaf => find(leaf, key).map(at => leaf[at + 1]))
}

pub fn Tree.put(edit self, edit pages: Pager, key: Int, value: Int) {
  if @root == no_page { @root = pages.allocate([]) }
  if put_below(edit pages, @root, @height, true, key, value) is some(sibling) {
    @root = pages.allocate([Int.min_value(), @root, sibling.least_key, sibling.number])
    @height += 1
  }
}

fn put_below(
  edit pages: Pager,
  number: Int,
  height: Int,
  is_rightmost: Bool,
  key: Int,
  value: Int,
) -> Sibling? {
  if height > 0 {
    way = way_to(edit pages, number, key)
    sibling =
      try put_below(edit pages, way.child, height - 1, is_rightmost and way.is_last, key, value)
    return insert(edit pages, number, is_rightmost, way.at + 2, sibling.least_key, sibling.number)
  }

  if pages.read(number, leaf => find(leaf, key)) is some(at) {
    pages.splice(number, at + 1, at + 2, [value])
    return none
  }

  at = pages.read(number, leaf => end_of(leaf, key, 0))
  insert(edit pages, number, is_rightmost, at, key, value)
}

// Adds a pair to a node, and splits the node if it's then too large.
fn insert(
  edit pages: Pager,
  number: Int,
  is_rightmost: Bool,
  at: Int,
  key: Int,
  value: Int,
) -> Sibling? {
  pages.splice(number, at, at, [key, value])
  size = pages.size_of(number)
  if size <= pages.room { return none }

  // Keys that arrive in rising order leave full nodes behind them, and not half-full ones.
  is_greatest = is_rightmost and at + 2 == size
  cut = if is_greatest { at } else { size / 4 * 2 }
  upper = pages.read(number, node => copy node[cut..])
  pages.splice(number, cut, size, [])
  least_key = upper[0]
  Sibling { least_key, number: pages.allocate(upper) }
}

// Does nothing if the key isn't there.
pub fn Tree.remove(edit self, edit pages: Pager, key: Int) {
  if @root == no_page { return }
  if remove_below(edit pages, @root, @height, key) { self = Tree {} }
  while @height > 0 and pages.read(@root, node => only_child(node)) is some(child) {
    pages.free(@root)
    self = Tree { root: child, height: @height - 1 }
  }
}

fn only_child(branch: [Int]) -> Int? {
  if branch.size == 2 { branch[1] } else { none }
}

// Returns true if the node became empty, and was freed.
fn remove_below(edit pages: Pager, number: Int, height: Int, key: Int) -> Bool {
  at = if height == 0 {
    pages.read(number, leaf => find(leaf, key)) else return false
  } else {
    way = way_to(edit pages, number, key)
    if not remove_below(edit pages, way.child, height - 1, key) { return false }
    way.at
  }

  is_last = pages.size_of(number) == 2
  if is_last { pages.free(number) } else { pages.splice(number, at, at + 2, []) }
  is_last
}

// Returns the numbers of its pages, a level at a time, from the root to the leaves.
fn Tree.levels(self, edit pages: Pager) -> List<List<Int>> {
  var levels = List<List<Int>>(), level: List<Int> = if @root == no_page { [] } else { [@root] }
  for _ in 0..@height {
    children = level.flat_map(branch => pairs(pages.copy_of(branch)).map(((_, child)) => child))
    levels.push(replace(edit level, children))
  }

  levels.push(level)
  levels
}

fn pairs(node: Page) -> List<(Int, Int)> {
  List.filled_by(node.size / 2, pair => (node[2 * pair], node[2 * pair + 1]))
}

pub fn Tree.page_numbers(self, edit pages: Pager) -> List<Int> {
  @levels(edit pages).flat_map(level => copy level)
}

// Returns every key with its value, in rising order.
pub fn Tree.entries(self, edit pages: Pager) -> List<(Int, Int)> {
  leaves = @levels(edit pages)[@height]
  leaves.flat_map(leaf => pairs(pages.copy_of(leaf)))
}

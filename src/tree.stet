// A B+ tree from numbers to numbers.
//
// Every node is a page of pairs, in the order of their keys. A leaf's pairs are a key and its
// value. A branch's are the least key that a child may hold and the child's page, except that its
// first key is ignored. Nodes aren't merged: one is freed when it becomes empty.
//
// The claims say that it acts as the plain map `values` does.
part proofs/tree_layout, proofs/tree_removal

import ./page { Page, no_page }
import ./pager { Pager, Pages, differ_only_at, spares_others }

// `height` is the number of branches on the way to a leaf.
pub data Tree {
  root: Int = no_page,
  height: Int = 0,
  values: ProofOnly<SpecMap<Int, Int>> = proof_only(SpecMap()),
  // Where each of its pages belongs.
  nodes: ProofOnly<SpecMap<Int, Node>> = proof_only(SpecMap()),
}

// A node is the one for the keys from `low` up to `high`, at its level. Leaves are at level 0.
pub spec data Node { level: Int, low: Int, high: Int }

// The pages hold just its values, in a tree such as the first comment describes.
pub spec fn Tree.is_in(self, pages: Pages) -> Bool {
  opaque

  if @root == no_page {
    @height == 0
      and (every number: Int { not @nodes.has(number) })
      and every key: Int { not @values.has(key) }
  } else {
    @nodes.get(@root) == root_at(@height)
      and (every _, node in @nodes { node.level <= @height })
      and @is_laid_out(pages, @height)
  }
}

pub spec fn Tree.is_sound(self, pages: Pager) -> Bool {
  pages.is_sound() and pages.room >= 2 and @is_in(pages.used)
}

// The upper part of a node that was split.
data Sibling { least_key: Int, number: Int }

// Returns where the first pair with a greater key begins, looking at the pairs from `first_pair`
// on.
fn end_of(node: [Int], key: Int, first_pair: Int) -> Int {
  claim if is_in_order(node, first_pair) { is_end_of(node, key, first_pair, result) }

  var low = first_pair, high = node.size / 2
  while low < high {
    middle = (low + high) / 2
    if node[2 * middle] <= key { low = middle + 1 } else { high = middle }
  }

  2 * low
}

// Returns where the key's pair begins.
fn find(leaf: [Int], key: Int) -> Int? {
  claim if is_in_order(leaf, 0) { is_place_of(leaf, key, result) }

  at = end_of(leaf, key, 0) - 2
  if at >= 0 and leaf[at] == key { at } else { none }
}

// The child of a branch that a key belongs under. Its pair begins at `at`.
data Way { at: Int, child: Int, is_last: Bool }

fn way_in(branch: [Int], key: Int) -> Way {
  end = end_of(branch, key, 1)
  Way { at: end - 2, child: branch[end - 1], is_last: end == branch.size }
}

fn Tree.way_to(self, edit pages: Pager, branch: Int, key: Int) -> Way {
  claim identical(pages.used, old pages.used) and pages.remembers_misreads(old pages)
  claim if succeeds
      and pages.is_faithful
      and @is_sound(old pages)
      and @covers(branch, key)
      and @level_of(branch) > 0 {
    pages.is_sound()
      and @leads_to(pages.used, branch, result)
      and @covers(result.child, key)
      and @level_of(result.child) == @level_of(branch) - 1
  }

  way = pages.read(branch, node => way_in(node, key))
  proof if pages.is_faithful
      and @is_sound(old pages)
      and @covers(branch, key)
      and @level_of(branch) > 0 {
    node_fits(self, pages.used, branch)
  }

  way
}

pub fn Tree.get(self, edit pages: Pager, key: Int) -> Int? {
  claim identical(pages.used, old pages.used) and pages.remembers_misreads(old pages)
  claim if pages.is_faithful and @is_sound(old pages) {
    pages.is_sound() and if succeeds { result == @values.get(key) }
  }

  if @root == no_page { return none }
  var number = @root
  for depth in 0..@height {
    invariant if pages.is_faithful and @is_sound(old pages) {
      pages.is_sound() and @covers(number, key) and @level_of(number) == @height - depth
    }

    number = @way_to(edit pages, number, key).child
  }

  pages.read(number, leaf => find(leaf, key).map(at => leaf[at + 1]))
}

pub fn Tree.put(edit self, edit pages: Pager, key: Int, value: Int) {
  claim pages.remembers_misreads(old pages)
  claim if succeeds and pages.is_faithful and (old self).is_sound(old pages) {
    @is_sound(pages)
      and spares_others(pages.used, old pages.used, @nodes, old @nodes)
      and identical(@values, (old @values).with_entry(key, value))
  }

  if @root == no_page { @root = @add_page(edit pages, [], proof_only(root_at(0))) }
  prove if pages.is_faithful and (old self).is_sound(old pages) {
    @is_in(pages.used) and @nodes.get(@root) == root_at(@height)
  }

  spec (was, before) = (self, pages.used)
  sibling = @put_below(edit pages, @root, @height, true, key, value)
  spec (below, middle) = (self, pages.used)
  if sibling is some(upper) {
    @height += 1
    @root = @add_page(
      edit pages,
      [Int.min_value(), @root, upper.least_key, upper.number],
      proof_only(root_at(@height)),
    )
  }

  proof if pages.is_faithful and (old self).is_sound(old pages) {
    ends_putting(was, before, below, middle, self, pages.used, sibling)
  }
}

fn Tree.put_below(
  edit self,
  edit pages: Pager,
  number: Int,
  height: Int,
  is_rightmost: Bool,
  key: Int,
  value: Int,
) -> Sibling? {
  spec was_sound = (old self).is_sound(old pages)
    and (old self).covers(number, key)
    and (old self).level_of(number) == height
  claim pages.remembers_misreads(old pages)
  claim @root == old @root and @height == old @height
  claim if succeeds and pages.is_faithful and was_sound {
    pages.is_sound()
      and @is_put_below(pages.used, old self, old pages.used, number, result)
      and spares_others(pages.used, old pages.used, @nodes, old @nodes)
      and identical(@values, (old @values).with_entry(key, value))
  }

  proof if was_sound { node_fits(self, pages.used, number) }
  added_at = if height > 0 {
    way = @way_to(edit pages, number, key)
    split = @put_below(edit pages, way.child, height - 1, is_rightmost and way.is_last, key, value)
    spec middle = pages.used
    proof if pages.is_faithful and was_sound {
      keeps_parent(old self, old pages.used, self, middle, number, way, split)
    }

    sibling = try split
    pages.splice(number, way.at + 2, way.at + 2, [sibling.least_key, sibling.number])
    proof if pages.is_faithful and was_sound {
      adopts_sibling(old self, old pages.used, self, middle, pages.used, number, way, sibling)
    }

    way.at + 2
  } else {
    try @put_in_leaf(edit pages, number, key, value)
  }

  spec (full, full_pages) = (self, pages.used)
  upper = @split_if_full(edit pages, number, is_rightmost, added_at)
  proof if pages.is_faithful and was_sound {
    puts_twice(old self, old pages.used, full, full_pages, self, pages.used, number, upper)
  }

  upper
}

// Returns where the pair was added, or none if the key was there already.
fn Tree.put_in_leaf(edit self, edit pages: Pager, number: Int, key: Int, value: Int) -> Int? {
  spec was_sound = (old self).is_sound(old pages)
    and (old self).covers(number, key)
    and (old self).level_of(number) == 0
  claim pages.remembers_misreads(old pages)
  claim identical(self, Tree { ..old self, values: (old @values).with_entry(key, value) })
  claim if succeeds and pages.is_faithful and was_sound {
    pages.is_sound()
      and @is_put_below(pages.used, old self, old pages.used, number, none)
      and differ_only_at(pages.used, old pages.used, number)
  }

  proof if was_sound { node_fits(self, pages.used, number) }
  @values = proof_only(@values.with_entry(key, value))
  if pages.read(number, leaf => find(leaf, key)) is some(at) {
    pages.splice(number, at + 1, at + 2, [value])
    proof if pages.is_faithful and was_sound {
      replaces_value(old self, old pages.used, self, pages.used, number, at, key, value)
    }

    return none
  }

  at = pages.read(number, leaf => end_of(leaf, key, 0))
  pages.splice(number, at, at, [key, value])
  proof if pages.is_faithful and was_sound {
    adds_value(old self, old pages.used, self, pages.used, number, at, key, value)
  }

  at
}

// Splits a node if the pair that was added at `at` has made it too large.
fn Tree.split_if_full(
  edit self,
  edit pages: Pager,
  number: Int,
  is_rightmost: Bool,
  at: Int,
) -> Sibling? {
  spec was_sound = (old pages).is_sound()
    and old pages.room >= 2
    and (old @nodes).has(number)
    and (old self).is_laid_out(old pages.used, (old self).level_of(number))
  claim pages.remembers_misreads(old pages)
  claim identical(self, Tree { ..old self, nodes: @nodes })
  claim if succeeds and pages.is_faithful and was_sound {
    pages.is_sound()
      and @is_put_below(pages.used, old self, old pages.used, number, result)
      and spares_others(pages.used, old pages.used, @nodes, old @nodes)
  }

  size = pages.size_of(number)
  if size <= pages.room { return none }

  // Keys that arrive in rising order leave full nodes behind them, and not half-full ones.
  is_greatest = is_rightmost and at + 2 == size
  cut = if is_greatest { at } else { size / 4 * 2 }
  upper = pages.read(number, node => copy node[cut..])
  pages.splice(number, cut, size, [])
  least_key = upper[0]
  spec node = @node_of(number)
  @nodes = proof_only(@nodes.with_entry(number, Node { ..node, high: least_key }))
  sibling = Sibling {
    least_key,
    number: @add_page(edit pages, upper, proof_only(Node { ..node, low: least_key })),
  }

  proof if pages.is_faithful and was_sound {
    splits(old self, old pages.used, self, pages.used, number, cut, sibling)
  }

  sibling
}

fn Tree.add_page(edit self, edit pages: Pager, take words: Page, node: ProofOnly<Node>) -> Int {
  number = pages.allocate(words)
  @nodes = proof_only(@nodes.with_entry(number, node))
  number
}

pub spec fn lacks_only(after: SpecMap<Int, Int>, before: SpecMap<Int, Int>, key: Int) -> Bool {
  not after.has(key) and every other: Int { other == key or after.get(other) == before.get(other) }
}

// Does nothing if the key isn't there.
pub fn Tree.remove(edit self, edit pages: Pager, key: Int) {
  claim pages.remembers_misreads(old pages)
  claim if succeeds and pages.is_faithful and (old self).is_sound(old pages) {
    @is_sound(pages)
      and spares_others(pages.used, old pages.used, @nodes, old @nodes)
      and lacks_only(@values, old @values, key)
  }

  if @root == no_page { return }
  is_empty = @remove_below(edit pages, @root, @height, key)
  if is_empty { (@root, @height) = (no_page, 0) }
  proof if pages.is_faithful and (old self).is_sound(old pages) {
    ends_removing(old self, old pages.used, self, pages.used, is_empty)
  }

  while @height > 0 {
    invariant if pages.is_faithful and (old self).is_sound(old pages) {
      @is_sound(pages)
        and spares_others(pages.used, old pages.used, @nodes, old @nodes)
        and lacks_only(@values, old @values, key)
    }

    spec (tall, tall_pages) = (self, pages.used)
    child = pages.read(@root, node => only_child(node)) else return
    @free_page(edit pages, @root)
    (@root, @height) = (child, @height - 1)
    proof if pages.is_faithful and (old self).is_sound(old pages) {
      loses_root(tall, tall_pages, self, pages.used)
    }
  }
}

fn only_child(branch: [Int]) -> Int? {
  if branch.size == 2 { branch[1] } else { none }
}

// Returns true if the node became empty, and was freed.
fn Tree.remove_below(edit self, edit pages: Pager, number: Int, height: Int, key: Int) -> Bool {
  spec was_sound = (old self).is_sound(old pages)
    and (old self).covers(number, key)
    and (old self).level_of(number) == height
  claim pages.remembers_misreads(old pages)
  claim @root == old @root and @height == old @height
  claim if succeeds and pages.is_faithful and was_sound {
    pages.is_sound()
      and @is_removed_below(pages.used, old self, old pages.used, number, result)
      and spares_others(pages.used, old pages.used, @nodes, old @nodes)
      and lacks_only(@values, old @values, key)
  }

  proof if was_sound { node_fits(self, pages.used, number) }
  if height == 0 {
    at = pages.read(number, leaf => find(leaf, key)) else return false
    @values = proof_only(@values.without(key))
    is_freed = @remove_pair(edit pages, number, at)
    proof if pages.is_faithful and was_sound {
      removes_value(old self, old pages.used, self, pages.used, number, at, key, is_freed)
    }

    return is_freed
  }

  way = @way_to(edit pages, number, key)
  is_child_freed = @remove_below(edit pages, way.child, height - 1, key)
  spec (below, middle) = (self, pages.used)
  proof if pages.is_faithful and was_sound {
    keeps_child(old self, old pages.used, self, middle, number, way, is_child_freed)
  }

  if not is_child_freed { return false }
  is_freed = @remove_pair(edit pages, number, way.at)
  spec gap = (old self).node_of(way.child)
  @nodes = proof_only(if is_freed { @nodes } else { all_widened(@nodes, gap, way.at == 0) })
  proof if pages.is_faithful and was_sound {
    if is_freed {
      frees_branch(old self, old pages.used, below, middle, self, pages.used, number, way)
    } else {
      closes_gap(old self, old pages.used, below, middle, self, pages.used, number, way)
    }
  }

  is_freed
}

// Frees the node if that's its only pair, and then returns true.
fn Tree.remove_pair(edit self, edit pages: Pager, number: Int, at: Int) -> Bool {
  claim pages.remembers_misreads(old pages)
  claim if succeeds {
    identical(self, Tree {
      ..old self,
      nodes: if result { (old @nodes).without(number) } else { old @nodes },
    })
  }

  claim @root == old @root and @height == old @height
  claim if succeeds
      and pages.is_faithful
      and (old pages).is_sound()
      and (old pages.used).has(number) {
    pages.is_sound() and lacks_pair(pages.used, old pages.used, number, at, result)
  }

  is_last = pages.size_of(number) == 2
  if is_last { @free_page(edit pages, number) } else { pages.splice(number, at, at + 2, []) }
  is_last
}

fn Tree.free_page(edit self, edit pages: Pager, number: Int) {
  pages.free(number)
  @nodes = proof_only(@nodes.without(number))
}

// Returns the numbers of its pages, a level at a time, from the root to the leaves.
fn Tree.levels(self, edit pages: Pager) -> List<List<Int>> {
  var levels = List<List<Int>>(), level: List<Int> = if @root == no_page { [] } else { [@root] }
  for _ in 0..@height {
    children = level.flat_map(branch => pairs(pages.copy_of(branch)).map(((_, child)) => child))
    levels.push(replace(edit level, children))
  }

  levels.push(level)
  levels
}

fn pairs(node: Page) -> List<(Int, Int)> {
  List.filled_by(node.size / 2, pair => (node[2 * pair], node[2 * pair + 1]))
}

pub fn Tree.page_numbers(self, edit pages: Pager) -> List<Int> {
  @levels(edit pages).flat_map(level => copy level)
}

// Returns every key with its value, in rising order.
pub fn Tree.entries(self, edit pages: Pager) -> List<(Int, Int)> {
  leaves = @levels(edit pages)[@height]
  leaves.flat_map(leaf => pairs(pages.copy_of(leaf)))
}

// How a tree is laid out in pages, and why putting a key in it keeps it so.
part of tree

spec fn root_at(level: Int) -> Node {
  Node { level, low: Int.min_value(), high: Int.max_value() + 1 }
}

spec fn Node.has(self, key: Int) -> Bool { @low <= key < @high }
spec fn Node.is_apart_from(self, other: Node) -> Bool { @high <= other.low or other.high <= @low }

spec fn Tree.node_of(self, number: Int) -> Node { @nodes.get(number) else root_at(0) }
spec fn Tree.level_of(self, number: Int) -> Int { @node_of(number).level }

spec fn Tree.covers(self, number: Int, key: Int) -> Bool {
  @nodes.has(number) and @node_of(number).has(key)
}

spec fn key_of(words: [Int], pair: Int) -> Int { words.get(2 * pair) else 0 }
spec fn value_of(words: [Int], pair: Int) -> Int { words.get(2 * pair + 1) else 0 }

spec fn is_in_order(words: [Int], first_pair: Int) -> Bool {
  words.size % 2 == 0
    and 0 <= first_pair <= words.size / 2
    and every later in first_pair..words.size / 2 {
      every earlier in first_pair..later { key_of(words, earlier) < key_of(words, later) }
    }
}

spec fn is_end_of(words: [Int], key: Int, first_pair: Int, end: Int) -> Bool {
  end % 2 == 0
    and 2 * first_pair <= end <= words.size
    and every pair in first_pair..words.size / 2 {
      (key_of(words, pair) <= key) == (2 * pair < end)
    }
}

spec fn is_place_of(leaf: [Int], key: Int, place: Int?) -> Bool {
  match place {
    some(at) => at % 2 == 0 and 0 <= at < leaf.size and key_of(leaf, at / 2) == key
    none => every pair in 0..leaf.size / 2 { key_of(leaf, pair) != key }
  }
}

// A leaf has just the values whose keys are in its range.
spec fn is_leaf(words: [Int], node: Node, values: SpecMap<Int, Int>) -> Bool {
  is_in_order(words, 0)
    and (every pair in 0..words.size / 2 {
      node.has(key_of(words, pair)) and values.get(key_of(words, pair)) == value_of(words, pair)
    })
    and every key, _ in values {
      not node.has(key) or any pair in 0..words.size / 2 { key_of(words, pair) == key }
    }
}

spec fn child_of(words: [Int], node: Node, pair: Int) -> Node {
  Node {
    level: node.level - 1,
    low: if pair == 0 { node.low } else { key_of(words, pair) },
    high: if pair + 1 == words.size / 2 { node.high } else { key_of(words, pair + 1) },
  }
}

// A branch's keys divide its range among its children.
spec fn is_branch(words: [Int], node: Node, nodes: SpecMap<Int, Node>) -> Bool {
  is_in_order(words, 1)
    and (every pair in 1..words.size / 2 { node.low < key_of(words, pair) < node.high })
    and every pair in 0..words.size / 2 {
      nodes.get(value_of(words, pair)) == child_of(words, node, pair)
    }
}

spec fn Tree.fits(self, words: [Int], node: Node) -> Bool {
  if node.level == 0 { is_leaf(words, node, @values) } else { is_branch(words, node, @nodes) }
}

// A change goes from a leaf up. Partway through it, the nodes are right as far as this level.
spec fn Tree.is_laid_out(self, pages: Pages, level: Int) -> Bool {
  (every number, node in @nodes {
    number != no_page
      and node.level >= 0
      and Int.min_value() <= node.low < node.high <= Int.max_value() + 1
      and pages.get(number) is some(words)
      and (node.level > level or @fits(words, node))
  })
    and every number, node in @nodes {
      every other, peer in @nodes {
        other == number or peer.level != node.level or peer.is_apart_from(node)
      }
    }
}

spec fn Tree.leads_to(self, pages: Pages, branch: Int, way: Way) -> Bool {
  pages.get(branch) is some(words)
    and way.at % 2 == 0
    and 0 <= way.at <= words.size - 2
    and way.child == value_of(words, way.at / 2)
    and @nodes.get(way.child) == child_of(words, @node_of(branch), way.at / 2)
}

// Nothing has changed above this node's level, and no other node has come or gone at it.
spec fn Tree.is_same_around(
  self,
  after: Pages,
  was: Tree,
  before: Pages,
  number: Int,
  added: Int?,
) -> Bool {
  level = was.level_of(number)
  (every other, node in was.nodes {
    other == number
      or node.level < level
      or (@nodes.get(other) == node
        and (node.level == level or after.get(other) == before.get(other)))
  })
    and every other, node in @nodes {
      node.level < level or other == number or other == added or was.nodes.get(other) == node
    }
}

// The tree is right up to this node's level. If the node was split, its parent doesn't know yet.
spec fn Tree.is_put_below(
  self,
  after: Pages,
  was: Tree,
  before: Pages,
  number: Int,
  split: Sibling?,
) -> Bool {
  opaque

  node = was.node_of(number)
  @is_laid_out(after, node.level)
    and @is_same_around(after, was, before, number, split?.number)
    and match split {
      none => @nodes.get(number) == node
      some(sibling) => @nodes.get(number) == Node { ..node, high: sibling.least_key }
        and @nodes.get(sibling.number) == Node { ..node, low: sibling.least_key }
    }
}

proof fn node_fits(tree: Tree, pages: Pages, number: Int) {
  require tree.is_in(pages), tree.nodes.has(number)
  claim tree.level_of(number) >= 0
    and pages.get(number) is some(words)
    and tree.fits(words, tree.node_of(number))
}

proof fn replaces_value(
  was: Tree,
  before: Pages,
  tree: Tree,
  after: Pages,
  leaf: Int,
  at: Int,
  key: Int,
  value: Int,
) {
  require was.is_in(before), was.covers(leaf, key), was.level_of(leaf) == 0
  require identical(tree.nodes, was.nodes),
    identical(tree.values, was.values.with_entry(key, value))
  require differ_only_at(after, before, leaf)
  require before.get(leaf) is some(had)
    and is_place_of(had, key, at)
    and at + 2 <= had.size
    and after.get(leaf) is some(has)
    and has == had[..at + 1] + [value] + had[at + 2..]
  claim tree.is_put_below(after, was, before, leaf, none)

  (had, has) = (before[leaf], after[leaf])
  prove every pair in 0..had.size / 2 { key_of(has, pair) == key_of(had, pair) }
  prove is_leaf(has, was.node_of(leaf), tree.values)
}

proof fn adds_value(
  was: Tree,
  before: Pages,
  tree: Tree,
  after: Pages,
  leaf: Int,
  at: Int,
  key: Int,
  value: Int,
) {
  require was.is_in(before), was.covers(leaf, key), was.level_of(leaf) == 0
  require identical(tree.nodes, was.nodes),
    identical(tree.values, was.values.with_entry(key, value))
  require differ_only_at(after, before, leaf)
  require before.get(leaf) is some(had)
    and is_place_of(had, key, none)
    and is_end_of(had, key, 0, at)
    and after.get(leaf) is some(has)
    and has == had[..at] + [key, value] + had[at..]
  claim tree.is_put_below(after, was, before, leaf, none) and tree.is_laid_out(after, 0)

  node_fits(was, before, leaf)
  inserts_pair(before[leaf], after[leaf], at, key, value)
  prove is_leaf(after[leaf], was.node_of(leaf), tree.values)
}

proof fn inserts_pair(had: [Int], has: [Int], at: Int, key: Int, value: Int) {
  require at % 2 == 0,
    had.size % 2 == 0,
    0 <= at <= had.size,
    has == had[..at] + [key, value] + had[at..]
  claim key_of(has, at / 2) == key and value_of(has, at / 2) == value
  claim every pair in 0..had.size / 2 {
    moved = if pair < at / 2 { pair } else { pair + 1 }
    key_of(has, moved) == key_of(had, pair) and value_of(has, moved) == value_of(had, pair)
  }
}

// No other branch of its level has this child.
proof fn has_one_parent(tree: Tree, pages: Pages, branch: Int, way: Way) {
  require tree.is_in(pages),
    tree.nodes.has(branch),
    tree.level_of(branch) > 0,
    tree.leads_to(pages, branch, way)
  claim every other, node in tree.nodes {
    if node.level == tree.level_of(branch) and pages.get(other) is some(words) {
      every pair in 0..words.size / 2 {
        value_of(words, pair) != way.child or (other == branch and pair == way.at / 2)
      }
    }
  }
}

proof fn keeps_parent(
  was: Tree,
  before: Pages,
  tree: Tree,
  after: Pages,
  branch: Int,
  way: Way,
  split: Sibling?,
) {
  require was.is_in(before),
    was.nodes.has(branch),
    was.level_of(branch) > 0,
    was.leads_to(before, branch, way)
  require tree.is_put_below(after, was, before, way.child, split)
  claim after.get(branch) == before.get(branch) and tree.nodes.get(branch) == was.nodes.get(branch)
  claim if split is none { tree.is_put_below(after, was, before, branch, none) }
}

proof fn adopts_sibling(
  was: Tree,
  before: Pages,
  tree: Tree,
  middle: Pages,
  after: Pages,
  branch: Int,
  way: Way,
  sibling: Sibling,
) {
  require was.is_in(before),
    was.nodes.has(branch),
    was.level_of(branch) > 0,
    was.leads_to(before, branch, way)
  require tree.is_put_below(middle, was, before, way.child, sibling)
  require differ_only_at(after, middle, branch)
  require before.get(branch) is some(had)
    and after.get(branch) is some(has)
    and has == had[..way.at + 2] + [sibling.least_key, sibling.number] + had[way.at + 2..]
  claim tree.is_put_below(after, was, before, branch, none)
    and tree.is_laid_out(after, was.level_of(branch))

  node_fits(was, before, branch)
  has_one_parent(was, before, branch, way)
  inserts_pair(before[branch], after[branch], way.at + 2, sibling.least_key, sibling.number)
  prove is_branch(after[branch], was.node_of(branch), tree.nodes)
  prove tree.is_laid_out(after, was.level_of(branch))
}

proof fn splits(
  was: Tree,
  before: Pages,
  tree: Tree,
  after: Pages,
  number: Int,
  cut: Int,
  sibling: Sibling,
) {
  spec node = was.node_of(number)

  require was.nodes.has(number),
    was.is_laid_out(before, node.level),
    not before.has(sibling.number),
    sibling.number != no_page
  require every other: Int {
    other == number or other == sibling.number or after.get(other) == before.get(other)
  }

  require before.get(number) is some(had)
    and cut % 2 == 0
    and 0 < cut < had.size
    and sibling.least_key == had[cut]
    and after.get(number) is some(lower)
    and lower == had[..cut]
    and after.get(sibling.number) is some(upper)
    and upper == had[cut..]
  require identical(tree.values, was.values)
  require identical(
    tree.nodes,
    was.nodes
      .with_entry(number, Node { ..node, high: sibling.least_key })
      .with_entry(sibling.number, Node { ..node, low: sibling.least_key }),
  )

  claim tree.is_put_below(after, was, before, number, sibling)

  (had, lower, upper) = (before[number], after[number], after[sibling.number])
  prove was.fits(had, node)
  prove every pair in 0..had.size / 2 {
    if pair < cut / 2 {
      key_of(lower, pair) == key_of(had, pair) and value_of(lower, pair) == value_of(had, pair)
    } else {
      key_of(upper, pair - cut / 2) == key_of(had, pair)
        and value_of(upper, pair - cut / 2) == value_of(had, pair)
    }
  }

  prove sibling.least_key == key_of(had, cut / 2)
    and key_of(had, cut / 2 - 1) == key_of(lower, cut / 2 - 1)
  prove node.low < sibling.least_key < node.high
  prove tree.fits(lower, Node { ..node, high: sibling.least_key })
  prove tree.fits(upper, Node { ..node, low: sibling.least_key })
  prove tree.is_laid_out(after, node.level)
}

proof fn puts_twice(
  was: Tree,
  before: Pages,
  full: Tree,
  middle: Pages,
  tree: Tree,
  after: Pages,
  number: Int,
  split: Sibling?,
) {
  require full.is_put_below(middle, was, before, number, none)
  require tree.is_put_below(after, full, middle, number, split)
  claim tree.is_put_below(after, was, before, number, split)
}

proof fn ends_putting(
  was: Tree,
  before: Pages,
  below: Tree,
  middle: Pages,
  tree: Tree,
  after: Pages,
  split: Sibling?,
) {
  require was.is_in(before),
    was.root != no_page,
    below.is_put_below(middle, was, before, was.root, split)
  require identical(tree.values, below.values)
  require match split {
    none => identical(tree.nodes, below.nodes)
      and identical(after, middle)
      and tree.root == was.root
      and tree.height == was.height
    some(sibling) => tree.height == was.height + 1
      and tree.root != no_page
      and not middle.has(tree.root)
      and differ_only_at(after, middle, tree.root)
      and after.get(tree.root) is some(words)
      and words == [Int.min_value(), was.root, sibling.least_key, sibling.number]
      and identical(tree.nodes, below.nodes.with_entry(tree.root, root_at(tree.height)))
  }

  claim tree.is_in(after)
}

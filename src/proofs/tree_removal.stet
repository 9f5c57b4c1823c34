// Why removing a key keeps the tree's layout. When a child is freed, its range becomes a gap, which
// the nodes beside it take over at every level.
part of tree

spec fn lacks_pair(after: Pages, before: Pages, number: Int, at: Int, is_freed: Bool) -> Bool {
  differ_only_at(after, before, number)
    and before.get(number) is some(had)
    and is_freed == (had.size == 2)
    and (is_freed
      or (0 <= at <= had.size - 2
        and after.get(number) is some(has)
        and has == had[..at] + had[at + 2..]))
}

// No key is in this range, and no node of its level or a lower one has any of it.
spec fn Tree.has_gap(self, gap: Node) -> Bool {
  (every key, _ in @values { not gap.has(key) })
    and every _, node in @nodes { node.level > gap.level or node.is_apart_from(gap) }
}

// The tree is right up to this node's level. If the node was freed, its parent doesn't know yet.
spec fn Tree.is_removed_below(
  self,
  after: Pages,
  was: Tree,
  before: Pages,
  number: Int,
  is_freed: Bool,
) -> Bool {
  node = was.node_of(number)
  @is_laid_out(after, node.level)
    and @is_same_around(after, was, before, number, none)
    and if is_freed {
      not @nodes.has(number) and @has_gap(node)
    } else {
      @nodes.get(number) == node
    }
}

// A first child's range goes to the nodes after it, and any other's to those before it.
spec fn widened(node: Node, gap: Node, is_first: Bool) -> Node {
  if node.level > gap.level { return node }
  if is_first and node.low == gap.high { return Node { ..node, low: gap.low } }
  if not is_first and node.high == gap.low { return Node { ..node, high: gap.high } }
  node
}

spec fn all_widened(nodes: SpecMap<Int, Node>, gap: Node, is_first: Bool) -> SpecMap<Int, Node> {
  opaque

  claim every number: Int {
    result.has(number) == nodes.has(number)
      and if nodes.get(number) is some(node) { result.get(number) == widened(node, gap, is_first) }
  }

  var all = SpecMap<Int, Node>()
  numbers = nodes.keys()
  for done, number in numbers {
    invariant every other: Int {
      all.has(other) == numbers[..done].has(other)
        and if all.get(other) is some(node) {
          nodes.get(other) is some(had) and node == widened(had, gap, is_first)
        }
    }

    if nodes.get(number) is some(node) {
      all = all.with_entry(number, widened(node, gap, is_first))
    }
  }

  all
}

proof fn removes_pair(had: [Int], has: [Int], at: Int) {
  require at % 2 == 0, had.size % 2 == 0, 0 <= at <= had.size - 2, has == had[..at] + had[at + 2..]
  claim every pair in 0..has.size / 2 {
    was_at = if pair < at / 2 { pair } else { pair + 1 }
    key_of(has, pair) == key_of(had, was_at) and value_of(has, pair) == value_of(had, was_at)
  }

  claim every pair in at / 2 + 1..had.size / 2 { key_of(has, pair - 1) == key_of(had, pair) }
}

proof fn removes_value(
  was: Tree,
  before: Pages,
  tree: Tree,
  after: Pages,
  leaf: Int,
  at: Int,
  key: Int,
  is_freed: Bool,
) {
  require was.is_in(before), was.covers(leaf, key), was.level_of(leaf) == 0
  require before.get(leaf) is some(had) and is_place_of(had, key, at)
  require lacks_pair(after, before, leaf, at, is_freed),
    identical(tree.values, was.values.without(key))
  require identical(tree.nodes, if is_freed { was.nodes.without(leaf) } else { was.nodes })
  claim tree.is_removed_below(after, was, before, leaf, is_freed)

  node_fits(was, before, leaf)
  if not is_freed {
    removes_pair(before[leaf], after[leaf], at)
    prove is_leaf(after[leaf], was.node_of(leaf), tree.values)
  }
}

proof fn keeps_child(
  was: Tree,
  before: Pages,
  tree: Tree,
  after: Pages,
  branch: Int,
  way: Way,
  is_freed: Bool,
) {
  require was.is_in(before),
    was.nodes.has(branch),
    was.level_of(branch) > 0,
    was.leads_to(before, branch, way)
  require tree.is_removed_below(after, was, before, way.child, is_freed)
  claim after.get(branch) == before.get(branch) and tree.nodes.get(branch) == was.nodes.get(branch)
  claim if not is_freed { tree.is_removed_below(after, was, before, branch, false) }
}

proof fn frees_branch(
  was: Tree,
  before: Pages,
  below: Tree,
  middle: Pages,
  tree: Tree,
  after: Pages,
  branch: Int,
  way: Way,
) {
  require was.is_in(before),
    was.nodes.has(branch),
    was.level_of(branch) > 0,
    was.leads_to(before, branch, way)
  require below.is_removed_below(middle, was, before, way.child, true),
    lacks_pair(after, middle, branch, way.at, true)
  require identical(tree.values, below.values), identical(tree.nodes, below.nodes.without(branch))
  claim tree.is_removed_below(after, was, before, branch, true)

  has_one_parent(was, before, branch, way)
  prove tree.is_laid_out(after, was.level_of(branch))
}

// A node's first or last child is widened along with it.
proof fn fits_widened(
  below: Tree,
  tree: Tree,
  words: [Int],
  node: Node,
  gap: Node,
  is_first: Bool,
) {
  require below.has_gap(gap),
    gap.low < gap.high,
    0 <= node.level <= gap.level,
    node.low < node.high,
    node.is_apart_from(gap)
  require below.fits(words, node), identical(tree.values, below.values)
  require identical(tree.nodes, all_widened(below.nodes, gap, is_first))
  claim tree.fits(words, widened(node, gap, is_first))
}

proof fn closes_gap(
  was: Tree,
  before: Pages,
  below: Tree,
  middle: Pages,
  tree: Tree,
  after: Pages,
  branch: Int,
  way: Way,
) {
  spec (gap, is_first, parent) = (was.node_of(way.child), way.at == 0, was.node_of(branch))

  require was.is_in(before),
    was.nodes.has(branch),
    parent.level > 0,
    was.leads_to(before, branch, way)
  require below.is_removed_below(middle, was, before, way.child, true),
    lacks_pair(after, middle, branch, way.at, false)
  require identical(tree.values, below.values),
    identical(tree.nodes, all_widened(below.nodes, gap, is_first))

  claim tree.is_removed_below(after, was, before, branch, false)

  node_fits(was, before, branch)
  has_one_parent(was, before, branch, way)
  prove middle[branch] == before[branch]
  removes_pair(before[branch], after[branch], way.at)
  prove parent.low <= gap.low < gap.high <= parent.high
    and if is_first { gap.high < parent.high } else { parent.low < gap.low }
  prove is_branch(after[branch], parent, tree.nodes)
  prove every number, node in below.nodes {
    if node.level <= parent.level and number != branch {
      tree.fits(middle[number], widened(node, gap, is_first))
    }
  } by {
    if node.level <= gap.level {
      fits_widened(below, tree, middle[number], node, gap, is_first)
    } else {
      node_fits(was, before, number)
      prove node.is_apart_from(parent)
    }
  }

  prove tree.is_laid_out(after, parent.level)
}

proof fn ends_removing(was: Tree, before: Pages, tree: Tree, after: Pages, is_empty: Bool) {
  require was.is_in(before),
    was.root != no_page,
    tree.is_removed_below(after, was, before, was.root, is_empty)
  require (tree.root, tree.height) == if is_empty { (no_page, 0) } else { (was.root, was.height) }
  claim tree.is_in(after)
}

proof fn loses_root(was: Tree, before: Pages, tree: Tree, after: Pages) {
  require was.is_in(before), was.height > 0, differ_only_at(after, before, was.root)
  require before.get(was.root) is some(words) and words.size == 2 and words[1] == tree.root
  require tree.height == was.height - 1,
    identical(tree.values, was.values),
    identical(tree.nodes, was.nodes.without(was.root))
  claim tree.is_in(after)

  node_fits(was, before, was.root)
  prove value_of(before[was.root], 0) == tree.root
}

import random
import system { FakeDisk }

with Fs, Disk, FileInfo, FileControl = FakeDisk.new()

// A node then holds three pairs.
const small_room = 6

fn expect_same(tree: Tree, edit pages: Pager, model: Map<Int, Int>, keys: Int) {
  expect tree.entries(edit pages) == model.map((key, value) => (key, value)).sorted()
  for key in -1..=keys { expect tree.get(edit pages, key) == model.get(key) }

  // No page is lost or used twice.
  numbers = tree.page_numbers(edit pages) + pages.free_pages()
  expect numbers.sorted() == List.filled_by(pages.page_count - 1, at => at + 1)
}

test "a tree agrees with a map as it fills and empties" (seed: u8) {
  var pages = pager.scratch(small_room), tree = Tree {}, model = Map<Int, Int>()
  var rng = random.new(seed)
  for step in 0..300 {
    key = rng.below(60)
    puts_in_ten = if step % 150 < 75 { 9 } else { 1 }
    if rng.below(10) < puts_in_ten {
      tree.put(edit pages, key, step)
      model[key] = step
    } else {
      tree.remove(edit pages, key)
      _ = model.swap_remove(key)
    }

    if step % 10 == 0 { expect_same(tree, edit pages, model, 60) }
  }

  for key in 0..60 { tree.remove(edit pages, key) }
  expect tree.root == no_page and tree.height == 0
  expect_same(tree, edit pages, Map(), 60)
}

test "keys may be put and removed from either end" {
  (puts_rise, removals_rise) = (each(true, false), each(true, false))
  var pages = pager.scratch(small_room), tree = Tree {}, model = Map<Int, Int>()
  for step in 0..81 {
    key = if puts_rise { step } else { 80 - step }
    tree.put(edit pages, key, -key)
    model[key] = -key
  }

  if puts_rise { expect tree.page_numbers(edit pages).size == 27 + 9 + 3 + 1 }
  for step in 0..81 {
    expect_same(tree, edit pages, model, 81)
    key = if removals_rise { step } else { 80 - step }
    tree.remove(edit pages, key)
    _ = model.swap_remove(key)
    if model.size == 1 { expect tree.height == 0 }
  }
}

test "keys that fall toward a full leaf don't get a page each" {
  var pages = pager.scratch(), tree = Tree {}
  for key in 0..255 { tree.put(edit pages, key, 0) }
  for key in reverse 1000..2000 { tree.put(edit pages, key, 0) }
  expect tree.page_numbers(edit pages).size <= 12
}

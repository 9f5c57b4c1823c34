import system { FakeDisk }

with Fs, Disk, FileInfo, FileControl = FakeDisk.new()

// A leaf then holds two rows, and a directory four children.
const small_room = 4

fn expect_same(rows: Rows<2>, edit pages: Pager, model: [[Int; 2]]) {
  expect List.filled_by(rows.count, position => rows.get(edit pages, position)) == model

  // No page is lost or used twice.
  numbers = rows.page_numbers(edit pages) + pages.free_pages()
  expect numbers.sorted() == List.filled_by(pages.page_count - 1, at => at + 1)
}

type Run = Int where 1 <= it <= 20
type Step = push(Run) | drop(Run) | put(position: u8, value: Int)

test "rows agree with a plain list" (steps: List<Step>) {
  var pages = pager.scratch(small_room), rows = Rows<2> {}, model = List<[Int; 2]>()
  for at, step in steps {
    match step {
      :push(run) => for value in 0..run {
        rows.push(edit pages, [at, value])
        model.push([at, value])
      }
      :drop(run) => for _ in 0..min(run, model.size) {
        rows.drop_last(edit pages)
        _ = model.pop()
      }
      :put(position, value) => if position < model.size {
        rows.put(edit pages, position, [value, at])
        model[position] = [value, at]
      }
    }

    expect_same(rows, edit pages, model)
  }
}

test "rows take the fewest pages, on the way up and on the way down" {
  var pages = pager.scratch(small_room), rows = Rows<2> {}, model = List<[Int; 2]>()
  var sizes = List<Int>()
  for value in 0..130 {
    sizes.push(rows.page_numbers(edit pages).size)
    rows.push(edit pages, [value, -value])
    model.push([value, -value])
    expect_same(rows, edit pages, model)
  }

  expect sizes[..10] == [0, 1, 1, 3, 3, 4, 4, 5, 5, 8] and sizes[128] == 64 + 16 + 4 + 1
  while model.pop() is not none {
    rows.drop_last(edit pages)
    expect_same(rows, edit pages, model)
    expect rows.page_numbers(edit pages).size == sizes[model.size]
  }
}

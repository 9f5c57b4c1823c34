import io
import system { FakeDisk }
import ./page { page_bytes }
import ./samples { Order }

with Fs, Disk, FileInfo, FileControl = FakeDisk.new()

const small_room = 6

fn open() -> StoredList { stored_list.open("list", :writing, small_room) }
fn open_districts() -> Districts { districts.open("list", :writing, small_room) }

fn audit() -> Summary {
  var opened = open_districts()
  check(edit opened)
}

// Field n weighs n, and sample 1 has four picks.
fn make_list() {
  stored_list.create("list", 1)
  var opened = open_districts()
  for id in 0..20 { opened.list.set(Field { id, weight: id }) }
  _ = samples.find_or_draw(opened, Order { number: 1, wanted: :count(4), allows_repeats: false })
}

test "a sound store passes" {
  make_list()
  expect audit() == Summary {
    fields: 20,
    total: 190,
    samples: 1,
    pages: io.read("list/pages").size / page_bytes,
  }
}

table Mistake | message: Str {
  wrong_class | "field 4 is in the wrong class"
  wrong_total | "class 3 has the wrong total"
  wrong_place | "the index is wrong about field 4"
  twin        | "the index is wrong about field 0"
  stray       | "the index has a field that no class has"
  lost_page   | "a page is lost, or used twice"
  lost_sample | "the index is wrong about sample 1"
}

test "each broken rule is found" {
  make_list()
  mistake = each(Mistake.all)
  var opened = open()
  match mistake {
    :wrong_class => with Tables = edit opened {
      Tables.put_member(Place { class: 3, slot: 0 }, Field { id: 4, weight: 8 })
    }
    :wrong_total => with Tables = edit opened { Tables.put_total(3, 21) }
    :wrong_place => with Tables = edit opened { Tables.put_place(4, Place { class: 3, slot: 1 }) }
    :twin => with Tables = edit opened { Tables.push_member(0, Field { id: 0, weight: 0 }) }
    :stray => with Tables = edit opened { Tables.put_place(99, Place { class: 3, slot: 1 }) }
    :lost_page => _ = opened.pages.allocate([])
    :lost_sample => opened.catalog.sample_starts.remove(edit opened.pages, 1)
  }

  _ = opened.commit()
  expect audit() fails Damaged { what: mistake.message }
}

table DistrictMistake | message: Str {
  wrong_class         | "field 4 is in the wrong class in district 50"
  wrong_total         | "class 3 has the wrong total in district 50"
  idle_total          | "class 9 has the wrong total in district 50"
  wrong_place         | "the districts' index is wrong about field 4"
  in_two              | "the districts' index is wrong about field 0"
  old_weight          | "field 4 isn't listed as its district has it"
  not_listed          | "field 4 isn't listed as its district has it"
  stray_home          | "the districts have a record that belongs to no field"
  stray_member        | "the districts have a record that belongs to no field"
  wrong_eligible      | "the districts have the wrong count of eligible fields"
  wrong_name          | "its lists of districts disagree"
  wrong_count         | "its lists of districts disagree"
}

test "each broken rule of the districts is found" {
  make_list()
  var districts = open_districts()
  for id in 0..10 { districts.set(Field { id, weight: id }, 50 - id % 2) }
  _ = districts.list.commit()
  expect audit().fields == 20

  mistake = each(DistrictMistake.all)
  var opened = open_districts()
  opened.turn_to(0)
  match mistake {
    :wrong_class => with Tables = edit opened {
      Tables.put_member(Place { class: 3, slot: 0 }, Field { id: 4, weight: 8 })
    }
    :wrong_total => with Tables = edit opened { Tables.put_total(3, 11) }
    :idle_total => with Tables = edit opened { Tables.put_total(9, 300) }
    :wrong_place => with Tables = edit opened { Tables.put_place(4, Place { class: 3, slot: 1 }) }
    :in_two => {
      opened.turn_to(1)
      with Tables = edit opened { Tables.push_member(0, Field { id: 0, weight: 0 }) }
    }
    :old_weight => opened.list.set(Field { id: 4, weight: 5 })
    :not_listed => opened.list.remove(4)
    :stray_home => with Tables = edit opened { Tables.put_place(15, Place { class: 3, slot: 1 }) }
    :stray_member => with Tables = edit opened {
      Tables.put_member(Place { class: 3, slot: 2 }, Field { id: 5, weight: 5 })
    }
    :wrong_eligible => opened.list.catalog.eligible_in_districts += 1
    :wrong_name => opened.list.enter(:districts, 0, 51)
    :wrong_count => opened.list.catalog.district_count -= 1
  }

  _ = opened.list.commit()
  expect audit() fails Damaged { what: mistake.message }
}

test "a page that's intact but out of date is found" {
  make_list()
  before = io.read("list/pages")
  var opened = open()
  for id in 0..10 { opened.remove(id) }
  for id in 30..34 { opened.set(Field { id, weight: id }) }
  _ = opened.commit()
  after = io.read("list/pages")
  expect audit().fields == 14

  for start in 0..before.size by page_bytes {
    end = start + page_bytes
    if before[start..end] == after[start..end] { continue }
    Fs.files["list/pages"] = concat([after[..start], before[start..end], after[end..]])
    expect audit() fails Damaged { what: "its pages aren't all from the same commit" }
  }
}

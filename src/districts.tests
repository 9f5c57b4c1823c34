import random
import system { FakeDisk }
import ./catalog { Lookup }
import ./plain_tables { PlainTables }

with Fs, Disk, FileInfo, FileControl = FakeDisk.new()

const small_room = 6

fn reopen() -> Districts { open("list", :writing, small_room) }

fn blank() -> Districts {
  stored_list.create("list", 0)
  reopen()
}

const some_districts: [District; 4] = [Int.max_value(), 0, 20, 5]
const id_count = 30

// `plain` has the list of each of `some_districts`.
fn expect_same(edit districts: Districts, plain: [PlainTables]) {
  for at, tables in plain {
    districts.turn_to(districts.ordinal_for(some_districts[at]))
    expect districts.class_totals() == tables.totals
    for class, members in tables.members {
      expect members
        == List.filled_by(districts.member_count(class), slot => districts.member(Place {
          class,
          slot,
        }))
    }

    for id in 0..id_count {
      expect districts.place_of(id) == tables.places.get(id)
      expect (districts.district_of(id) == some_districts[at]) == tables.places.has(id)
    }
  }

  expect districts.list.catalog.eligible_in_districts
    == plain.sum(tables => tables.places.size - tables.members[0].size)
}

test "each district matches a plain list, as fields come, move and go" (seed: u8) {
  stored_list.create("list", 0)
  var rng = random.new(seed), plain = List.filled_by(4, _ => PlainTables.new())
  for round in 0..3 {
    var districts = reopen()
    for _ in 0..60 {
      field = Field { id: rng.below(id_count), weight: rng.below(8) }
      had = plain.find_where(tables => tables.places.has(field.id))
      named = if rng.below(3) == 0 { none } else { some(rng.below(4)) }
      is_removed = districts.list.weight_of(field.id) is not none and rng.below(3) < round
      has = if is_removed { none } else { named else had }
      if had is some(at) and has != at { plain_tables.remove(edit plain[at], field.id) }
      if has is some(at) { plain_tables.set(edit plain[at], field) }
      if is_removed {
        districts.remove(field.id)
      } else {
        districts.set(field, named.map(at => some_districts[at]))
      }
    }

    expect_same(edit districts, plain)
    _ = districts.list.commit()
  }
}

test "fields are narrowed to small districts and grouped, and keep their order" {
  var districts = blank()
  for id in 0..id_count { districts.set(Field { id, weight: id }, id % 3) }
  districts.set(Field { id: 50, weight: 1 }, none)
  for id in 100..700 { districts.set(Field { id, weight: id }, 8) }
  ids = Set<Whole>.of([9, 50, 4, 0, 99, 200, 2, 27])
  expect districts.narrow(ids, [0, 2, 77]).keys() == [9, 0, 2, 27]

  // District 8 has too many members to be worth reading.
  expect districts.narrow(ids, [0, 8]).keys() == ids.keys()
  expect districts.group(ids).map((district, own) => (district, own.keys()))
    == [(0, [9, 0, 27]), (1, [4]), (8, [200]), (2, [2])]
}

test "a district that's emptied keeps nothing but its ordinal" {
  var districts = blank()
  for id in 0..id_count { districts.set(Field { id, weight: id }, id % 3) }
  for id in 0..id_count { districts.remove(id) }
  expect districts.list.entries(each(Lookup.homes, :cells)) == []
}

test "the last district that there's room for works, and one more is refused" {
  var districts = blank()
  districts.list.catalog.district_count = capacity - 1
  districts.set(Field { id: 1, weight: Int.max_value() }, 7)
  expect districts.district_of(1) == 7 and districts.total(63) == Int.max_value()
  expect districts.set(Field { id: 2, weight: 0 }, 8) fails OverCapacity {}
}

test "the last member that there's room for works, and one more is refused" {
  var districts = blank()
  districts.set(Field { id: 1, weight: 4 }, 7)
  districts.write_cell(:count(3), capacity - 1)
  for weight in [5, 6] { districts.set(Field { id: 2, weight }, 7) }
  expect districts.member(Place { class: 3, slot: capacity - 1 }) == Field { id: 2, weight: 6 }
  expect districts.set(Field { id: 3, weight: 4 }, 7) fails OverCapacity {}
}

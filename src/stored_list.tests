import random
import system { FakeDisk }
import ./plain_tables { PlainTables }

with Fs, Disk, FileInfo, FileControl = FakeDisk.new()

const small_room = 6

fn expect_same(edit list: StoredList, plain: PlainTables, ids: Int) {
  expect list.class_totals() == plain.totals
  for id in 0..ids { expect list.place_of(id) == plain.places.get(id) }
  for class, members in plain.members {
    stored = List.filled_by(list.member_count(class), slot => list.member(Place { class, slot }))
    expect stored == members
  }
}

test "the paged tables match the plain ones that the proofs are about" (seed: u8) {
  create("list", 0)
  var rng = random.new(seed), plain = PlainTables.new()
  for round in 0..4 {
    var list = open("list", :writing, small_room)
    expect_same(edit list, plain, 60)
    for _ in 0..80 {
      field = Field { id: rng.below(60), weight: rng.below(16) }
      if plain.places.has(field.id) and rng.below(4) < round {
        list.remove(field.id)
        plain_tables.remove(edit plain, field.id)
      } else {
        list.set(field)
        plain_tables.set(edit plain, field)
      }
    }

    expect_same(edit list, plain, 60)
    _ = list.commit()
  }
}

test "each lookup keeps its own entries from one transaction to the next" {
  create("list", 0)
  var first = open("list", :writing, small_room)
  for lookup in Lookup.all {
    for key in 0..9 { first.enter(lookup, key, 10 * key + Int(lookup)) }
    for key in 1..8 { first.erase(lookup, key) }
  }

  _ = first.commit()
  var second = open("list", :reading, small_room)
  for lookup in Lookup.all {
    expect second.entries(lookup) == [(0, Int(lookup)), (8, 80 + Int(lookup))]
    expect second.look_up(lookup, 0) == Int(lookup) and second.look_up(lookup, 1) is none
  }
}

import ./plain_tables { PlainTables }

with Tables = PlainTables.new()

fn ids_in(class: Class) -> List<Int> {
  List.filled_by(Tables.member_count(class), slot => Tables.member(Place { class, slot }).id)
}

test "a hole is filled by the class's last member" {
  for id in 1..=4 { set(Field { id, weight: 3 + id }) }
  remove(1)
  expect ids_in(3) == [4, 2, 3]
  expect Tables.place_of(4) == Place { class: 3, slot: 0 }

  set(Field { id: 2, weight: 8 })
  expect ids_in(3) == [4, 3] and ids_in(4) == [2]
  expect Tables.class_totals()[..5] == [0, 0, 0, 13, 8]
}

test "a change within a class moves nothing" {
  for id in 1..=3 { set(Field { id, weight: 4 }) }
  set(Field { id: 1, weight: 7 })
  expect ids_in(3) == [1, 2, 3] and weight_of(1) == 7 and Tables.class_totals()[3] == 15
}

test "put makes a change without the sum of the totals" {
  put(Field { id: 1, weight: 4 }, none)
  put(Field { id: 1, weight: each(7, 8) }, Tables.place_of(1))
  expect Tables.class_totals never called
  expect weight_of(1) == Tables.class_totals().sum()
}

test "the total may reach the largest Int, and not pass it" {
  set(Field { id: 1, weight: Int.max_value() - 1 })
  set(Field { id: 2, weight: 1 })
  expect set(Field { id: 3, weight: 1 }) fails TooHeavy {}
  expect set(Field { id: 2, weight: 2 }) fails TooHeavy {}
  set(Field { id: 2, weight: 0 })
  set(Field { id: 1, weight: Int.max_value() })
  expect weight_of(1) == Int.max_value() and weight_of(3) is none
}

test "only a listed field can be removed" { expect remove(9) fails NoSuchField { id: 9 } }

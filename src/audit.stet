// Reads the whole store, and fails with the first thing in it that breaks a rule.
import ./classes { class_count, class_of }
import ./districts { Districts, Ordinal }
import ./fields { Field, Place, Tables }
import ./page { Damaged }
import ./sample_log
import ./stored_list { StoredList }

pub data Summary { fields: Int, total: Int, samples: Int, pages: Int }

pub fn check(edit districts: Districts) -> Summary {
  districts.list.pages.verify()
  check_page_use(edit districts.list)
  fields = check_fields(edit districts.list)
  check_districts(edit districts)

  edit list = districts.list
  Summary {
    fields,
    total: list.catalog.totals.sum(),
    samples: check_samples(edit list),
    pages: list.pages.page_count,
  }
}

fn check_page_use(edit list: StoredList) {
  catalog = list.catalog
  edit pages = list.pages
  var numbers = pages.free_pages() + pages.ledger_pages()
  numbers.append(catalog.index.page_numbers(edit pages))
  numbers.append(catalog.log.page_numbers(edit pages))
  numbers.append(catalog.sample_starts.page_numbers(edit pages))
  for members in catalog.members { numbers.append(members.page_numbers(edit pages)) }
  for tree in catalog.lookups { numbers.append(tree.page_numbers(edit pages)) }
  if numbers.sorted() != List.filled_by(pages.page_count - 1, at => at + 1) {
    fail Damaged { what: "a page is lost, or used twice" }
  }
}

// Shows each member to `visit`. `within` ends a complaint.
fn check_classes(within: Str, visit: fn(Field, Place)) {
  for class in 0..class_count {
    var total: i128 = 0
    for slot in 0..Tables.member_count(class) {
      field = Tables.member(Place { class, slot })
      if class_of(field.weight) != class {
        fail Damaged { what: "field {field.id} is in the wrong class{within}" }
      }

      total += field.weight
      visit(field, Place { class, slot })
    }

    if total != Tables.total(class) {
      fail Damaged { what: "class {class} has the wrong total{within}" }
    }
  }
}

// Returns the number of fields.
fn check_fields(edit list: StoredList) -> Int {
  var places = List<(Int, Place)>()
  with Tables = edit list {
    check_classes("", (field, place) => places.push((field.id, place)))
  }

  // In this order, each page of the index is read only once.
  places.sort_by_int(((id, _)) => id)
  for (id, place) in places {
    indexed = with Tables = edit list { Tables.place_of(id) }
    if indexed != place { fail Damaged { what: "the index is wrong about field {id}" } }
  }

  if list.catalog.index.entries(edit list.pages).size != places.size {
    fail Damaged { what: "the index has a field that no class has" }
  }

  places.size
}

// Returns each ordinal with its district, in the order of the ordinals.
fn check_ordinals(edit list: StoredList) -> List<(Int, Int)> {
  named = list.entries(:districts)
  if named.map(((ordinal, _)) => ordinal) != List.filled_by(list.catalog.district_count, at => at)
      or named.map(((ordinal, district)) => (district, ordinal)).sorted()
        != list.entries(:ordinals) {
    fail Damaged { what: "its lists of districts disagree" }
  }

  named
}

fn check_districts(edit districts: Districts) {
  var members = List<(Field, Ordinal, Place)>(), cell_count = 0
  for (ordinal, district) in check_ordinals(edit districts.list) {
    districts.turn_to(ordinal)
    with Tables = edit districts {
      check_classes(" in district {district}", (field, place) => {
        members.push((field, ordinal, place))

        // A class that has members has a cell for its count, and one for a total that isn't 0.
        cell_count += 2 + if place.slot == 0 { 1 + Int(field.weight > 0) } else { 0 }
      })
    }
  }

  listed = if members.is_empty() { [] } else { districts.list.all_fields() }
  members.sort_by_int(((field, _, _)) => field.id)
  for (field, ordinal, place) in members {
    districts.turn_to(ordinal)
    indexed = with Tables = edit districts { Tables.place_of(field.id) }
    if indexed != place {
      fail Damaged { what: "the districts' index is wrong about field {field.id}" }
    }

    if listed.get(listed.partition_point(other => other.id < field.id)) != field {
      fail Damaged { what: "field {field.id} isn't listed as its district has it" }
    }
  }

  if districts.list.entries(:homes).size != members.size
      or districts.list.entries(:cells).size != cell_count {
    fail Damaged { what: "the districts have a record that belongs to no field" }
  }

  if districts.list.catalog.eligible_in_districts
      != members.count(((field, _, _)) => field.weight > 0) {
    fail Damaged { what: "the districts have the wrong count of eligible fields" }
  }
}

// Returns the number of samples.
fn check_samples(edit list: StoredList) -> Int {
  logged = sample_log.all(edit list)
  for sample in logged {
    if sample_log.find(edit list, sample.number) != sample {
      fail sample_log.misplaced(sample.number)
    }
  }

  logged.size
}

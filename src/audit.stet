// Reads the whole store, and fails with the first thing in it that breaks a rule.
import ./classes { class_count, class_of }
import ./fields { Place, Tables }
import ./page { Damaged }
import ./samples
import ./survey { Survey }

pub data Summary { fields: Int, total: Int, samples: Int, pages: Int }

pub fn check(edit survey: Survey) -> Summary {
  survey.pages.verify()
  check_page_use(edit survey)
  fields = with Tables = edit survey { check_classes() }
  if survey.catalog.index.entries(edit survey.pages).size != fields {
    fail Damaged { what: "the index has a field that no class has" }
  }

  Summary {
    fields,
    total: survey.catalog.totals.sum(),
    samples: check_samples(edit survey),
    pages: survey.pages.page_count,
  }
}

fn check_page_use(edit survey: Survey) {
  catalog = survey.catalog
  edit pages = survey.pages
  var numbers = pages.free_pages() + pages.ledger_pages()
  numbers.append(catalog.index.page_numbers(edit pages))
  numbers.append(catalog.log.page_numbers(edit pages))
  numbers.append(catalog.sample_starts.page_numbers(edit pages))
  for members in catalog.members { numbers.append(members.page_numbers(edit pages)) }
  for tree in catalog.lookups { numbers.append(tree.page_numbers(edit pages)) }
  if numbers.sorted() != List.filled_by(pages.page_count - 1, at => at + 1) {
    fail Damaged { what: "a page is lost, or used twice" }
  }
}

// Returns the number of fields.
fn check_classes() -> Int {
  var places = List<(Int, Place)>()
  for class in 0..class_count {
    var total: i128 = 0
    for slot in 0..Tables.member_count(class) {
      field = Tables.member(Place { class, slot })
      if class_of(field.weight) != class {
        fail Damaged { what: "field {field.id} is in the wrong class" }
      }

      total += field.weight
      places.push((field.id, Place { class, slot }))
    }

    if total != Tables.class_totals()[class] {
      fail Damaged { what: "class {class} has the wrong total" }
    }
  }

  // In this order, each page of the index is read only once.
  places.sort_by_int(((id, _)) => id)
  for (id, place) in places {
    if Tables.place_of(id) != place { fail Damaged { what: "the index is wrong about field {id}" } }
  }

  places.size
}

// Returns the number of samples.
fn check_samples(edit survey: Survey) -> Int {
  logged = samples.all(edit survey)
  for sample in logged {
    if samples.find(edit survey, sample.number) != sample {
      fail Damaged { what: "the index is wrong about sample {sample.number}" }
    }
  }

  logged.size
}

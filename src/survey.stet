// A survey's list, open for one transaction. It provides the tables that fields.stet works on.
import random
import ./catalog { Catalog }
import ./classes { Class, Whole, class_count }
import ./fields { Field, Place, Tables, Totals }
import ./page { page_words }
import ./pager { Pager, Traffic }
import ./store { Access }

pub data Survey { pages: Pager, catalog: Catalog }

pub fn create(folder: Path, seed: u64) {
  pager.create(folder, Catalog { generator: random.new(seed) }.words())
}

pub fn open(folder: Path, access: Access, room: Int = page_words) -> Survey {
  pages = pager.open(folder, access, room)
  Survey { catalog: Catalog.from_words(pages.catalog), pages }
}

pub fn Survey.commit(take self) -> Traffic { @pages.commit(@catalog.words()) }

// The index keeps a place as one number.
fn packed(place: Place) -> Int { place.slot * class_count + place.class }

fn unpacked(number: Int) -> Place {
  Place { class: number % class_count, slot: number / class_count }
}

pub Survey is Tables {
  fn class_totals(self) -> Totals { @catalog.totals }
  fn put_total(edit self, class: Class, total: Whole) { @catalog.totals[class] = total }
  fn member_count(self, class: Class) -> Whole { @catalog.members[class].count }

  fn member(edit self, place: Place) -> Field {
    row = @catalog.members[place.class].get(edit @pages, place.slot)
    Field { id: row[0], weight: row[1] }
  }

  fn put_member(edit self, place: Place, field: Field) {
    @catalog.members[place.class].put(edit @pages, place.slot, [field.id, field.weight])
  }

  fn push_member(edit self, class: Class, field: Field) {
    @catalog.members[class].push(edit @pages, [field.id, field.weight])
  }

  fn drop_last_member(edit self, class: Class) { @catalog.members[class].drop_last(edit @pages) }

  fn place_of(edit self, id: Whole) -> Place? { unpacked(try @catalog.index.get(edit @pages, id)) }

  fn put_place(edit self, id: Whole, place: Place) {
    @catalog.index.put(edit @pages, id, packed(place))
  }

  fn remove_place(edit self, id: Whole) { @catalog.index.remove(edit @pages, id) }
}

pub fn Survey.set(edit self, field: Field) {
  with Tables = edit self { fields.set(field) }
}

pub fn Survey.remove(edit self, id: Whole) {
  with Tables = edit self { fields.remove(id) }
}

pub fn Survey.weight_of(edit self, id: Whole) -> Whole? {
  with Tables = edit self { fields.weight_of(id) }
}

// Returns every field, in the order of their ids. It reads each class straight through, which is
// far fewer pages than following the index would be.
pub fn Survey.all_fields(edit self) -> List<Field> {
  var all = List<Field>()
  for class in 0..class_count {
    for slot in 0..@member_count(class) { all.push(@member(Place { class, slot })) }
  }

  all.sort_by_int(field => field.id)
  all
}

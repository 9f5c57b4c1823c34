// The whole list as its pages hold it, open for one transaction. It provides the tables that
// fields.stet works on.
part proofs/plain_list

import random
import ./catalog { Catalog, Lookup, Part }
import ./classes { Class, Whole, class_count }
import ./draws { Members }
import ./fields { Field, Place, Tables, Totals }
import ./page { page_words }
import ./pager { Pager }
import ./plain_tables { PlainTables }
import ./store { Access, Traffic }
import ./tree

pub data StoredList {
  pages: Pager,
  catalog: Catalog,
  // The plain list that the pages stand for, which only proofs see. They hold whatever it begins
  // as.
  plain: ProofOnly<PlainTables> = proof_only(PlainTables.new()),
}

pub fn create(folder: Path, seed: u64) {
  pager.create(folder, Catalog { generator: random.new(seed) }.words())
}

pub fn open(folder: Path, access: Access, room: Int = page_words) -> StoredList {
  // A new store is sound, and the claims below keep it so.
  claim if succeeds and room >= 3 and result.pages.is_blank() and result.catalog.is_blank() {
    result.is_sound()
      and result.plain.places.is_empty()
      and every lookup: Lookup { result.held(lookup).is_empty() }
  }

  pages = pager.open(folder, access, room)
  opened = StoredList { catalog: Catalog.from_words(pages.catalog), pages }
  opened.pages.lineage.check_catalog(opened.catalog)
  proof if room >= 3 and opened.catalog.is_blank() {
    catalog.starts_in(opened.catalog, opened.pages.used, room)
  }

  opened
}

pub fn StoredList.commit(take self) -> Traffic { @pages.commit(@catalog.words()) }

// The index keeps a place as one number.
fn packed(place: Place) -> Int { place.slot * class_count + place.class }

fn unpacked(number: Int) -> Place {
  Place { class: number % class_count, slot: number / class_count }
}

// Each structure is laid out in pages of its own, and the classes and the index hold just `plain`.
pub spec fn StoredList.is_stored(self) -> Bool {
  opaque

  @pages.is_sound() and @catalog.is_in(@pages.used, @pages.room) and holds_plain(@catalog, @plain)
}

pub spec fn StoredList.is_sound(self) -> Bool { @is_stored() and @plain.is_sound() }

// It's still stored after a step that has left the samples, the generator and the districts alone.
pub spec fn StoredList.follows(self, was: StoredList) -> Bool {
  @is_stored()
    and identical(@catalog.log, was.catalog.log)
    and identical(@catalog.sample_starts, was.catalog.sample_starts)
    and identical(@catalog.generator, was.catalog.generator)
    and identical(@catalog.lookups, was.catalog.lookups)
    and @catalog.district_count == was.catalog.district_count
}

pub spec fn StoredList.is_only_read(self, was: StoredList) -> Bool {
  identical(@plain, was.plain)
    and identical(@catalog, was.catalog)
    and @pages.remembers_misreads(was.pages)
}

// Each operation keeps the pages in step with `plain`.
pub StoredList is Tables {
  fn class_totals(self) -> Totals {
    claim if @is_stored() { result == @plain.totals }

    @catalog.totals
  }

  fn total(self, class: Class) -> Whole {
    claim if @is_stored() { result == @plain.totals[class] }

    @catalog.totals[class]
  }

  fn put_total(edit self, class: Class, total: Whole) {
    claim if (old self).is_stored() { @follows(old self) }
    claim identical(@plain, with_total(old @plain, class, total)) and identical(@pages, old @pages)

    @catalog.totals[class] = total
    @plain = proof_only(with_total(@plain, class, total))
  }

  fn member_count(self, class: Class) -> Whole {
    claim if @is_stored() { result == @plain.members[class].size }

    @catalog.members[class].count
  }

  fn member(edit self, place: Place) -> Field {
    claim @is_only_read(old self)
    claim if @pages.is_faithful and (old self).is_stored() {
      @is_stored() and if succeeds { @plain.members[place.class].get(place.slot) == result }
    }

    row = @catalog.members[place.class].get(edit @pages, place.slot)
    Field { id: row[0], weight: row[1] }
  }

  fn put_member(edit self, place: Place, field: Field) {
    claim @pages.remembers_misreads(old @pages)
    claim if succeeds and @pages.is_faithful and (old self).is_stored() {
      @follows(old self)
        and place.slot < (old @plain).members[place.class].size
        and identical(@plain, with_member(old @plain, place, field))
    }

    @catalog.members[place.class].put(edit @pages, place.slot, [field.id, field.weight])
    @plain = proof_only(with_member(@plain, place, field))
    proof if @pages.is_faithful and (old self).is_stored() {
      spares_other_parts(old self, self, :members(place.class))
    }
  }

  fn push_member(edit self, class: Class, field: Field) {
    claim @pages.remembers_misreads(old @pages)
    claim if succeeds
        and @pages.is_faithful
        and (old self).is_stored()
        and (old @plain).members[class].size < max_plain_size {
      @follows(old self) and identical(@plain, with_last(old @plain, class, field))
    }

    @catalog.members[class].push(edit @pages, [field.id, field.weight])
    @plain = proof_only(with_last(@plain, class, field))
    proof if @pages.is_faithful and (old self).is_stored() {
      spares_other_parts(old self, self, :members(class))
    }
  }

  fn drop_last_member(edit self, class: Class) {
    claim @pages.remembers_misreads(old @pages)
    claim if succeeds and @pages.is_faithful and (old self).is_stored() {
      @follows(old self) and identical(@plain, without_last(old @plain, class))
    }

    @catalog.members[class].drop_last(edit @pages)
    @plain = proof_only(without_last(@plain, class))
    proof if @pages.is_faithful and (old self).is_stored() {
      spares_other_parts(old self, self, :members(class))
    }
  }

  fn place_of(edit self, id: Whole) -> Place? {
    claim @is_only_read(old self)
    claim if succeeds and @pages.is_faithful and (old self).is_stored() {
      @is_stored() and result == @plain.places.get(id)
    }

    unpacked(try @catalog.index.get(edit @pages, id))
  }

  fn put_place(edit self, id: Whole, place: Place) {
    claim @pages.remembers_misreads(old @pages)
    claim if succeeds
        and @pages.is_faithful
        and (old self).is_stored()
        and (old @plain).places.size < max_plain_size {
      @follows(old self) and identical(@plain, with_place(old @plain, id, place))
    }

    @catalog.index.put(edit @pages, id, packed(place))
    @plain = proof_only(with_place(@plain, id, place))
    proof if @pages.is_faithful and (old self).is_stored() {
      spares_other_parts(old self, self, :index)
    }
  }

  fn remove_place(edit self, id: Whole) {
    claim @pages.remembers_misreads(old @pages)
    claim if succeeds and @pages.is_faithful and (old self).is_stored() {
      @follows(old self) and identical(@plain, without_place(old @plain, id))
    }

    @catalog.index.remove(edit @pages, id)
    @plain = proof_only(without_place(@plain, id))
    proof if @pages.is_faithful and (old self).is_stored() {
      spares_other_parts(old self, self, :index)
    }
  }
}

// A plain list has a limit that the pages don't, so the claims below stop there.
pub spec fn StoredList.is_correctable(self) -> Bool {
  @is_sound()
    and @plain.places.size < proved_size_limit
    and every class in 0..class_count { @plain.members[class].size < proved_size_limit }
}

pub fn StoredList.set(edit self, field: Field) {
  spec applies = (old self).is_correctable()
  claim @pages.remembers_misreads(old @pages)
  claim if succeeds and @pages.is_faithful and applies { @follows(old self) }
  claim if succeeds and @pages.is_faithful and applies { @plain.is_sound() }
  claim if succeeds and @pages.is_faithful and applies {
    @plain.listed_weight(field.id) == field.weight
  }

  claim if succeeds and @pages.is_faithful and applies {
    every other: Whole {
      other == field.id or @plain.listed_weight(other) == (old @plain).listed_weight(other)
    }
  }

  with Tables = edit self { fields.set(field) }
}

pub fn StoredList.remove(edit self, id: Whole) {
  spec applies = (old self).is_correctable()
  claim @pages.remembers_misreads(old @pages)
  claim if succeeds and @pages.is_faithful and applies { @follows(old self) }
  claim if succeeds and @pages.is_faithful and applies { @plain.is_sound() }
  claim if succeeds and @pages.is_faithful and applies { @plain.listed_weight(id) is none }
  claim if succeeds and @pages.is_faithful and applies {
    every other: Whole {
      other == id or @plain.listed_weight(other) == (old @plain).listed_weight(other)
    }
  }

  with Tables = edit self { fields.remove(id) }
}

pub fn StoredList.weight_of(edit self, id: Whole) -> Whole? {
  claim if succeeds and @pages.is_faithful and (old self).is_sound() {
    result == (old @plain).listed_weight(id)
  }

  with Tables = edit self { fields.weight_of(id) }
}

// The whole list, while it's lent to a draw. `was` is how it began.
pub type LentList { pub readonly list: StoredList, pub readonly was: ProofOnly<StoredList> }
  claim @list.is_only_read(@was)
  claim if @list.pages.is_faithful and @was.is_stored() { @list.is_stored() }

pub fn LentList.new(take list: StoredList) -> LentList {
  LentList { was: proof_only(list), list: list }
}

pub fn LentList.give_back(take self) -> StoredList { take @list }

// Each answer is the list's, as the claims about a draw's odds suppose.
pub LentList is Members {
  fn class_totals(self) -> Totals {
    claim if @list.is_stored() { result == @was.plain.totals }

    @list.class_totals()
  }

  fn member_count(self, class: Class) -> Whole {
    claim if @list.is_stored() { result == @was.plain.members[class].size }

    @list.member_count(class)
  }

  fn member(edit self, place: Place) -> Field {
    claim if succeeds and @list.pages.is_faithful and @was.is_stored() {
      @was.plain.members[place.class].get(place.slot) == result
    }

    @list.member(place)
  }

  fn place_of(edit self, id: Whole) -> Place? {
    claim if succeeds and @list.pages.is_faithful and @was.is_stored() {
      result == @was.plain.places.get(id)
    }

    @list.place_of(id)
  }
}

// Notes that the log's next row begins this sample's latest round.
pub fn StoredList.start_sample(edit self, number: Whole) {
  claim @pages.remembers_misreads(old @pages)
  claim if succeeds and @pages.is_faithful and (old self).is_stored() {
    @is_stored()
      and @catalog.log.items.size == @catalog.log.count
      and identical(
        @catalog.sample_starts.values,
        (old @catalog.sample_starts.values).with_entry(number, @catalog.log.count),
      )
  }

  @catalog.sample_starts.put(edit @pages, number, @catalog.log.count)
  proof if @pages.is_faithful and (old self).is_stored() {
    spares_other_parts(old self, self, :sample_starts)
  }
}

pub fn StoredList.log(edit self, row: [Int; 3]) {
  claim @pages.remembers_misreads(old @pages)
  claim if succeeds and @pages.is_faithful and (old self).is_stored() {
    @is_stored() and @catalog.log.items == old @catalog.log.items + [row]
  }

  @catalog.log.push(edit @pages, row)
  proof if @pages.is_faithful and (old self).is_stored() {
    spares_other_parts(old self, self, :log)
  }
}

pub spec fn StoredList.held(self, lookup: Lookup) -> SpecMap<Int, Int> {
  @catalog.lookups[Int(lookup)].values
}

// It's still stored after a step that has changed only this lookup.
pub spec fn StoredList.differs_only_in(self, was: StoredList, lookup: Lookup) -> Bool {
  @is_stored()
    and identical(@plain, was.plain)
    and identical(@catalog, Catalog { ..was.catalog, lookups: @catalog.lookups })
    and every other: Lookup { other == lookup or identical(@held(other), was.held(other)) }
}

pub fn StoredList.look_up(edit self, lookup: Lookup, key: Int) -> Int? {
  claim @is_only_read(old self)
  claim if @pages.is_faithful and (old self).is_stored() {
    @is_stored() and if succeeds { result == @held(lookup).get(key) }
  }

  @catalog.lookups[Int(lookup)].get(edit @pages, key)
}

pub fn StoredList.enter(edit self, lookup: Lookup, key: Int, value: Int) {
  claim @pages.remembers_misreads(old @pages)
  claim if succeeds and @pages.is_faithful and (old self).is_stored() {
    @differs_only_in(old self, lookup)
      and identical(@held(lookup), (old self).held(lookup).with_entry(key, value))
  }

  @catalog.lookups[Int(lookup)].put(edit @pages, key, value)
  proof if @pages.is_faithful and (old self).is_stored() {
    spares_other_parts(old self, self, :lookup(lookup))
  }
}

pub fn StoredList.erase(edit self, lookup: Lookup, key: Int) {
  claim @pages.remembers_misreads(old @pages)
  claim if succeeds and @pages.is_faithful and (old self).is_stored() {
    @differs_only_in(old self, lookup)
      and tree.lacks_only(@held(lookup), (old self).held(lookup), key)
  }

  @catalog.lookups[Int(lookup)].remove(edit @pages, key)
  proof if @pages.is_faithful and (old self).is_stored() {
    spares_other_parts(old self, self, :lookup(lookup))
  }
}

// Returns every key with its value, in rising order.
pub fn StoredList.entries(edit self, lookup: Lookup) -> List<(Int, Int)> {
  @catalog.lookups[Int(lookup)].entries(edit @pages)
}

// Returns every field, in the order of their ids. It reads each class straight through, which is
// far fewer pages than following the index would be.
pub fn StoredList.all_fields(edit self) -> List<Field> {
  var all = List<Field>()
  for class in 0..class_count {
    for slot in 0..@member_count(class) { all.push(@member(Place { class, slot })) }
  }

  all.sort_by_int(field => field.id)
  all
}

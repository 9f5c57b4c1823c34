// The stored list with its districts, open for one transaction.
//
// Each district has a list of its own, with a second copy of its fields. It's kept in classes by
// the rules in fields.stet, so it can be drawn from just as the whole list can. Most of those
// classes are far smaller than a page, so all the districts share four trees:
//
// - `ordinals` and `districts` turn a district into its ordinal and back. Ordinals count up from 0,
//   in the order that the districts were first named, and are never taken back.
// - `homes` has the ordinal and the place of each field that's in a district.
// - `cells` has a run of keys for each ordinal: each class's count and total, and then each
//   member's id and weight. A count or a total of 0 isn't stored.
part proofs/district_lists, proofs/district_draws

import ./classes { Class, Whole, class_count }
import ./draws { Members }
import ./fields { Field, Place, Tables, Totals }
import ./page { Damaged, page_words }
import ./plain_tables { PlainTables }
import ./store { Access }
import ./stored_list {
  StoredList, max_plain_size, proved_size_limit, with_last, with_member, with_place, with_total,
  without_last, without_place,
}

pub type District = Whole

// A key has to hold an ordinal, a class and a slot, so this limits both the districts and the
// members of one's class.
pub const capacity = 250_000_000
pub data OverCapacity {}

pub type Ordinal = Int where 0 <= it < capacity

// A class may have one member too many, until its correction is refused.
const slot_count = capacity + 1
type Slot = Int where 0 <= it < slot_count

type Cell = count(Class) | total(Class) | id(Class, Slot) | weight(Class, Slot)

const cells_per_district = 2 * class_count * (1 + slot_count)

fn key_of(ordinal: Ordinal, cell: Cell) -> Int {
  ordinal * cells_per_district + match cell {
    :count(class) => 2 * class
    :total(class) => 2 * class + 1
    :id(class, slot) => 2 * (class_count + class * slot_count + slot)
    :weight(class, slot) => 2 * (class_count + class * slot_count + slot) + 1
  }
}

// Where a field is among the districts.
data Home { ordinal: Ordinal, class: Class, slot: Slot }
type PackedHome = Int where 0 <= it < capacity * slot_count * class_count

fn packed(home: Home) -> PackedHome {
  claim unpacked(result) == home

  (home.ordinal * slot_count + home.slot) * class_count + home.class
}

fn unpacked(number: PackedHome) -> Home {
  Home {
    ordinal: number / class_count / slot_count,
    class: number % class_count,
    slot: number / class_count % slot_count,
  }
}

pub type Districts {
  pub list: StoredList,
  // The district whose tables it provides. Only `turn_to` changes it.
  current: Ordinal = 0,
  // The plain lists that the trees stand for: the current district's, and the others' by ordinal.
  // Only proofs see them, and they hold whatever these begin as.
  current_plain: ProofOnly<PlainTables> = proof_only(PlainTables.new()),
  other_plains: ProofOnly<SpecMap<Int, PlainTables>> = proof_only(SpecMap()),
}

pub fn open(folder: Path, access: Access, room: Int = page_words) -> Districts {
  // A new store is sound, and the claims below keep it so.
  claim if succeeds
      and room >= 3
      and result.list.pages.is_blank()
      and result.list.catalog.is_blank() {
    result.is_sound()
  }

  Districts { list: stored_list.open(folder, access, room) }
}

fn Districts.read_cell(edit self, cell: Cell) -> Int? {
  claim @is_only_read(old self)
  claim if @list.pages.is_faithful and (old @list).is_stored() {
    @list.is_stored() and if succeeds { result == (old self).cell_at(cell) }
  }

  @list.look_up(:cells, key_of(@current, cell))
}

fn Districts.write_cell(edit self, cell: Cell, value: Int?) {
  spec applies = (old @list).is_stored() and (old self).has_others()
  claim @list.pages.remembers_misreads(old @list.pages)
  claim if succeeds and @list.pages.is_faithful and applies {
    @list.is_stored()
      and @keeps_list(old self)
      and identical(@list.held(:homes), (old @list).held(:homes))
      and @has_others()
      and every other: Cell {
        @cell_at(other) == if other == cell { value } else { (old self).cell_at(other) }
      }
  }

  key = key_of(@current, cell)
  if value is some(number) { @list.enter(:cells, key, number) } else { @list.erase(:cells, key) }

  prove if @list.pages.is_faithful and applies {
    every ordinal: Ordinal {
      every other: Cell {
        cell_in(@list.held(:cells), ordinal, other)
          == if ordinal == @current and other == cell {
            value
          } else {
            cell_in((old @list).held(:cells), ordinal, other)
          }
      }
    }
  }
}

fn Districts.home_of(edit self, id: Whole) -> Home? {
  claim @is_only_read(old self)
  claim if succeeds and @list.pages.is_faithful and (old @list).is_stored() {
    @list.is_stored() and result == (old self).home_at(id)
  }

  unpacked(try @list.look_up(:homes, id))
}

fn Districts.write_home(edit self, id: Whole, place: Place?) {
  spec applies = (old @list).is_stored()
    and (old self).has_others()
    and is_in_no_other(old @other_plains, old @current, id)
  claim @list.pages.remembers_misreads(old @list.pages)
  claim if succeeds and @list.pages.is_faithful and applies {
    @list.is_stored()
      and @keeps_list(old self)
      and identical(@list.held(:cells), (old @list).held(:cells))
      and @has_others()
      and every other: Whole {
        place_in(@list.held(:homes), @current, other)
          == if other == id { place } else { place_in((old @list).held(:homes), @current, other) }
      }
  }

  if place is some(at) {
    @list.enter(:homes, id, packed(Home { ordinal: @current, class: at.class, slot: at.slot }))
  } else {
    @list.erase(:homes, id)
  }

  prove if @list.pages.is_faithful and applies {
    every other: Whole { other == id or @home_at(other) == (old self).home_at(other) }
  }

  prove if @list.pages.is_faithful and applies {
    place_in(@list.held(:homes), @current, id) == place
      and (@ordinal_at(id) else @current) == @current
  }
}

fn unless_zero(amount: Whole) -> Int? {
  if amount == 0 { none } else { amount }
}

// Each operation keeps the trees in step with the current district's list.
pub Districts is Tables {
  fn class_totals(edit self) -> Totals { @sizes_of(@current).totals }

  fn total(edit self, class: Class) -> Whole {
    claim @is_only_read(old self)
    claim if succeeds and @list.pages.is_faithful and (old self).is_stored() {
      @is_stored() and result == @current_plain.totals[class]
    }

    @read_cell(:total(class)) else 0
  }

  fn put_total(edit self, class: Class, total: Whole) {
    claim @list.pages.remembers_misreads(old @list.pages)
    claim if succeeds and @list.pages.is_faithful and (old self).is_stored() {
      @follows(old self)
        and identical(@current_plain, with_total((old @current_plain), class, total))
    }

    @write_cell(:total(class), unless_zero(total))
    @current_plain = proof_only(with_total(@current_plain, class, total))
  }

  fn member_count(edit self, class: Class) -> Whole {
    claim @is_only_read(old self)
    claim if succeeds and @list.pages.is_faithful and (old self).is_stored() {
      @is_stored() and result == @current_plain.members[class].size
    }

    @read_cell(:count(class)) else 0
  }

  fn member(edit self, place: Place) -> Field {
    claim @is_only_read(old self)
    claim if @list.pages.is_faithful and (old self).is_stored() { @is_stored() }
    claim if succeeds and @list.pages.is_faithful and (old self).is_stored() {
      @is_stored()
        and (place.slot >= @current_plain.members[place.class].size
          or @current_plain.members[place.class].get(place.slot) == result)
    }

    id = @read_cell(:id(place.class, place.slot))
    weight = @read_cell(:weight(place.class, place.slot))
    Field { id: id else fail lost_member(), weight: weight else fail lost_member() }
  }

  fn put_member(edit self, place: Place, field: Field) {
    claim @list.pages.remembers_misreads(old @list.pages)
    claim if succeeds and @list.pages.is_faithful and (old self).is_stored() {
      @follows(old self)
        and identical(@current_plain, with_member((old @current_plain), place, field))
    }

    @write_cell(:id(place.class, place.slot), field.id)
    @write_cell(:weight(place.class, place.slot), field.weight)
    @current_plain = proof_only(with_member(@current_plain, place, field))
  }

  fn push_member(edit self, class: Class, field: Field) {
    claim @list.pages.remembers_misreads(old @list.pages)
    claim if succeeds and @list.pages.is_faithful and (old self).is_stored() {
      @follows(old self)
        and identical(@current_plain, with_last((old @current_plain), class, field))
    }

    slot = @member_count(class)
    @write_cell(:id(class, slot), field.id)
    @write_cell(:weight(class, slot), field.weight)
    @write_cell(:count(class), slot + 1)
    if class > 0 { @list.catalog.eligible_in_districts += 1 }
    @current_plain = proof_only(with_last(@current_plain, class, field))
  }

  fn drop_last_member(edit self, class: Class) {
    claim @list.pages.remembers_misreads(old @list.pages)
    claim if succeeds and @list.pages.is_faithful and (old self).is_stored() {
      @follows(old self) and identical(@current_plain, without_last((old @current_plain), class))
    }

    slot = @member_count(class) - 1
    @write_cell(:id(class, slot), none)
    @write_cell(:weight(class, slot), none)
    @write_cell(:count(class), unless_zero(slot))
    if class > 0 { @list.catalog.eligible_in_districts -= 1 }
    @current_plain = proof_only(without_last(@current_plain, class))
  }

  fn place_of(edit self, id: Whole) -> Place? {
    claim @is_only_read(old self)
    claim if succeeds and @list.pages.is_faithful and (old self).is_stored() {
      @is_stored() and result == @current_plain.places.get(id)
    }

    home = try @home_of(id)
    if home.ordinal == @current { Place { class: home.class, slot: home.slot } } else { none }
  }

  fn put_place(edit self, id: Whole, place: Place) {
    claim @list.pages.remembers_misreads(old @list.pages)
    claim if succeeds
        and @list.pages.is_faithful
        and (old self).is_stored()
        and is_in_no_other(old @other_plains, old @current, id)
        and (old @current_plain).places.size < max_plain_size {
      @follows(old self) and identical(@current_plain, with_place((old @current_plain), id, place))
    }

    @write_home(id, place)
    @current_plain = proof_only(with_place(@current_plain, id, place))
  }

  fn remove_place(edit self, id: Whole) {
    claim @list.pages.remembers_misreads(old @list.pages)
    claim if succeeds
        and @list.pages.is_faithful
        and (old self).is_stored()
        and is_in_no_other(old @other_plains, old @current, id) {
      @follows(old self) and identical(@current_plain, without_place((old @current_plain), id))
    }

    @write_home(id, none)
    @current_plain = proof_only(without_place(@current_plain, id))
  }
}

fn lost_member() -> Damaged { Damaged { what: "a district has lost one of its fields" } }

// Adds a field, or changes its weight. With no district, it stays where it is. After a failure, the
// list mustn't be committed.
pub fn Districts.set(edit self, field: Field, district: District?) {
  spec applies = (old self).is_correctable()
  claim @list.pages.remembers_misreads(old @list.pages)
  claim if succeeds and @list.pages.is_faithful and applies { @is_sound() }
  claim if succeeds and @list.pages.is_faithful and applies { @keeps_others(old self, field.id) }
  claim if succeeds and @list.pages.is_faithful and applies {
    @list.plain.listed_weight(field.id) == field.weight
      and @listed_district(field.id)
        == if district is some(named) { named } else { (old self).listed_district(field.id) }
  }

  @list.set(field)
  home = @home_of(field.id)
  proof if @list.pages.is_faithful and applies {
    begins_change(old self, self, field.id)
    recalls_midway(old self, self, field.id)
  }

  spec listed = self
  ordinal = if district is some(named) { @ordinal_for(named) } else { (home else return).ordinal }
  proof if @list.pages.is_faithful and applies {
    names_one(old self, listed, self, field.id)
    recalls_midway(old self, self, field.id)
  }

  if home is some(had) and had.ordinal != ordinal {
    spec before = self
    @leave(had.ordinal, field.id)
    proof if @list.pages.is_faithful and applies {
      goes_on(old self, before, self, had.ordinal, field.id, none)
      recalls_midway(old self, self, field.id)
    }
  }

  spec apart = self
  @join(ordinal, field)
  proof if @list.pages.is_faithful and applies {
    goes_on(old self, apart, self, ordinal, field.id, field.weight)
    recalls_midway(old self, self, field.id)
  }
}

pub fn Districts.remove(edit self, id: Whole) {
  spec applies = (old self).is_correctable()
  claim @list.pages.remembers_misreads(old @list.pages)
  claim if succeeds and @list.pages.is_faithful and applies { @is_sound() }
  claim if succeeds and @list.pages.is_faithful and applies { @keeps_others(old self, id) }
  claim if succeeds and @list.pages.is_faithful and applies {
    @list.plain.listed_weight(id) is none and @listed_district(id) is none
  }

  @list.remove(id)
  home = @home_of(id)
  proof if @list.pages.is_faithful and applies { begins_change(old self, self, id) }

  spec before = self
  ordinal = (home else return).ordinal
  @leave(ordinal, id)
  proof if @list.pages.is_faithful and applies {
    goes_on(old self, before, self, ordinal, id, none)
  }
}

// Gives the district an ordinal, if it has none yet.
fn Districts.ordinal_for(edit self, district: District) -> Ordinal {
  claim @list.pages.remembers_misreads(old @list.pages)
  claim if succeeds
      and @list.pages.is_faithful
      and (old @list).is_stored()
      and has_ordinals(old @list) {
    @only_adds_names(old self) and @list.held(:districts).get(result) == district
  }

  if @list.look_up(:ordinals, district) is some(known) { return known }
  ordinal = Ordinal.of(@list.catalog.district_count) else fail OverCapacity {}
  @list.catalog.district_count += 1
  @list.enter(:ordinals, district, ordinal)
  @list.enter(:districts, ordinal, district)
  ordinal
}

// Makes it provide this district's tables, and keeps the proofs' plain lists in step.
pub fn Districts.turn_to(edit self, ordinal: Ordinal) {
  claim @current == ordinal and identical(@list, old @list)
  claim every other: Ordinal { identical(@plain_of(other), (old self).plain_of(other)) }
  claim if (old self).is_stored() { @is_stored() }

  @other_plains = proof_only(@other_plains.with_entry(@current, @current_plain))
  @current_plain = proof_only(plain_in(@other_plains, ordinal))
  @current = ordinal
}

// The field may be in this district already, but not in another.
fn Districts.join(edit self, ordinal: Ordinal, field: Field) {
  claim @list.pages.remembers_misreads(old @list.pages)
  claim if succeeds
      and @list.pages.is_faithful
      and (old self).can_change(ordinal)
      and ((old self).ordinal_at(field.id) else ordinal) == ordinal {
    @changes_one_field(old self, ordinal, field.id, field.weight)
  }

  @turn_to(ordinal)
  proof if @is_stored() { has_own_fields(self) }
  spec before = @current_plain
  @put_in_current(field)
  proof if before.is_arranged()
      and before.places.size < proved_size_limit
      and has_room_for(before, field) {
    puts_one(before, field)
  }

  if @member_count(classes.class_of(field.weight)) > capacity { fail OverCapacity {} }
}

fn Districts.put_in_current(edit self, field: Field) {
  spec applies = (old self).can_change(old @current)
    and is_in_no_other(old @other_plains, old @current, field.id)
  claim @list.pages.remembers_misreads(old @list.pages)
  claim if succeeds and @list.pages.is_faithful and applies { @follows(old self) }
  claim if succeeds and @list.pages.is_faithful and applies {
    identical(@current_plain, after_put(old @current_plain, field))
      and has_room_for(old @current_plain, field)
  }

  proof if applies { has_own_fields(self) }
  with Tables = edit self { fields.put(field, Tables.place_of(field.id)) }
}

fn Districts.leave(edit self, ordinal: Ordinal, id: Whole) {
  claim @list.pages.remembers_misreads(old @list.pages)
  claim if succeeds and @list.pages.is_faithful and (old self).can_change(ordinal) {
    @changes_one_field(old self, ordinal, id, none)
  }

  @turn_to(ordinal)
  @remove_from_current(id)
}

fn Districts.remove_from_current(edit self, id: Whole) {
  spec applies = (old self).can_change(old @current)
  claim @list.pages.remembers_misreads(old @list.pages)
  claim if succeeds and @list.pages.is_faithful and applies { @follows(old self) }
  claim if succeeds and @list.pages.is_faithful and applies { @current_plain.is_arranged() }
  claim if succeeds and @list.pages.is_faithful and applies { not @current_plain.places.has(id) }
  claim if succeeds and @list.pages.is_faithful and applies {
    every other: Whole {
      other == id
        or @current_plain.listed_weight(other) == (old @current_plain).listed_weight(other)
    }
  }

  proof if applies { has_own_fields(self) }
  with Tables = edit self { fields.remove(id) }
}

pub fn Districts.district_of(edit self, id: Whole) -> District? {
  claim @is_only_read(old self)
  claim if succeeds and @list.pages.is_faithful and (old self).is_stored() {
    @is_stored() and result == (old self).listed_district(id)
  }

  home = try @home_of(id)
  @list.look_up(:districts, home.ordinal)
    else fail Damaged { what: "the district of field {id} has no number" }
}

// Returns those of the fields that each wanted district has now, in their order. It may cover other
// districts too.
pub fn Districts.find_in(
  edit self,
  wanted: [District],
  ids: Set<Whole>,
) -> Map<District, Set<Whole>> {
  claim if succeeds { @is_only_turned(old self) }
  claim if succeeds and @list.pages.is_faithful and (old self).is_sound() {
    every district in wanted {
      (old self).has_just(district, ids, result.get(district) else Set())
    }
  }

  nearby = @narrow(ids, wanted)
  proof if @list.pages.is_faithful and (old self).is_sound() { stays_sound(old self, self) }
  @group(nearby)
}

// A member has two cells of two words each, and a page of them is at least about half full.
const members_per_page = page_words / 8

// Drops the fields that are in none of these districts, unless finding that out would take more
// pages than looking each field up. It keeps the order of the rest.
fn Districts.narrow(edit self, take ids: Set<Whole>, wanted: [District]) -> Set<Whole> {
  claim if succeeds {
    @is_only_turned(old self) and every id in result { ids.has(id) }
  }

  claim if succeeds and @list.pages.is_faithful and (old self).is_sound() {
    every district in wanted { (old self).notes_all(district, ids, result) }
  }

  spec was = self
  if wanted.size >= ids.size { return ids }

  var allowance = (ids.size - wanted.size) * members_per_page, inside = Set<Whole>()
  for done, district in wanted {
    invariant @is_only_turned(was)
    invariant if @list.pages.is_faithful and was.is_sound() {
      every earlier in wanted[..done] { was.notes_all(earlier, ids, inside) }
    }

    proof if @list.pages.is_faithful and was.is_sound() {
      stays_sound(was, self)
      knows_its_members(was, district)
    }

    ordinal = @list.look_up(:ordinals, district) else continue
    counts = @sizes_of(ordinal).counts
    allowance -= counts.sum()
    if allowance < 0 { return ids }
    @note_members(counts, ids, edit inside)
  }

  ids.filter(id => inside.has(id))
}

// Adds to `inside` those of the fields that the current district has. `counts` are its classes'.
fn Districts.note_members(edit self, counts: Totals, ids: Set<Whole>, edit inside: Set<Whole>) {
  spec applies = (old self).is_stored()
    and (old @current_plain).is_arranged()
    and every class in 0..class_count { counts[class] == (old @current_plain).members[class].size }
  claim @is_only_read(old self)
  claim if @list.pages.is_faithful and (old self).is_stored() { @is_stored() }
  claim every id in old inside { inside.has(id) }
  claim if succeeds and @list.pages.is_faithful and applies {
    every id in ids { inside.has(id) or not @current_plain.places.has(id) }
  }

  for class, count in counts {
    invariant if @list.pages.is_faithful and applies {
      has_noted(@current_plain, class, 0, ids, inside)
    }

    for slot in 0..count {
      invariant if @list.pages.is_faithful and (old self).is_stored() { @is_stored() }
      invariant if @list.pages.is_faithful and applies {
        has_noted(@current_plain, class, slot, ids, inside)
      }

      id = @member(Place { class, slot }).id
      if ids.has(id) { inside.add(id) }
    }
  }
}

// Sorts these fields by the districts that they're in now, and keeps their order within each.
fn Districts.group(edit self, ids: Set<Whole>) -> Map<District, Set<Whole>> {
  claim if succeeds { @is_only_turned(old self) }
  claim if succeeds and @list.pages.is_faithful and (old self).is_stored() {
    (old self).groups(ids.keys(), result)
  }

  var groups = Map<District, Set<Whole>>()
  keys = ids.keys()
  for done, id in keys {
    invariant if @list.pages.is_faithful and (old self).is_stored() {
      @is_stored() and (old self).groups(keys[..done], groups)
    }

    if @district_of(id) is some(district) { groups.get_or_insert(district, Set()).add(id) }
  }

  groups
}

// Returns every field with its district, in the order of their ids.
pub fn Districts.all_fields(edit self) -> List<(Field, District?)> {
  @list.all_fields().map(field => (field, @district_of(field.id)))
}

// Each class's count of members, and its total.
data Sizes { counts: Totals = [0; class_count], totals: Totals = [0; class_count] }

fn Districts.sizes_of(edit self, ordinal: Ordinal) -> Sizes {
  claim if succeeds { @is_only_turned(old self) and @current == ordinal }
  claim if succeeds
      and @list.pages.is_faithful
      and (old self).is_stored()
      and (old self).plain_of(ordinal).is_arranged() {
    result.are_of(@current_plain)
  }

  @turn_to(ordinal)
  spec turned = self
  var sizes = Sizes {}
  for class in 0..class_count {
    invariant if @list.pages.is_faithful and turned.is_stored() { @is_stored() }
    invariant if @list.pages.is_faithful and turned.is_stored() and @current_plain.is_arranged() {
      every done in 0..class {
        sizes.counts[done] == @current_plain.members[done].size
          and sizes.totals[done] == @current_plain.totals[done]
      }
    }

    sizes.counts[class] = @member_count(class)
    if sizes.counts[class] > 0 { sizes.totals[class] = @total(class) }
  }

  sizes
}

pub data Tally { district: District?, fields: Whole, eligible: Whole, total: Whole }

// Class 0 has the fields that weigh nothing.
fn Sizes.tally(self, district: District?) -> Tally {
  Tally { district, fields: @counts.sum(), eligible: @counts[1..].sum(), total: @totals.sum() }
}

// Returns a tally for each district in rising order, and then one of the fields that have none. It
// leaves out the empty ones.
pub fn Districts.tallies(edit self) -> List<Tally> {
  var tallies = List<Tally>()
  var rest = Sizes { totals: @list.catalog.totals }
  for class, rows in @list.catalog.members { rest.counts[class] = rows.count }
  for (district, ordinal) in @list.entries(:ordinals) {
    sizes = @sizes_of(ordinal)
    tallies.push(sizes.tally(district))
    for class in 0..class_count {
      rest.counts[class] -= sizes.counts[class]
      rest.totals[class] -= sizes.totals[class]
    }
  }

  tallies.push(rest.tally(none))
  tallies.filter(tally => tally.fields > 0)
}

// How many fields weigh more than 0 and have no district.
pub fn Districts.left_out(self) -> Whole {
  @list.catalog.members[1..].sum(rows => rows.count) - @list.catalog.eligible_in_districts
}

// One district that's lent to a draw. `was` is how they all began, and `plain` is this one's list.
pub type LentDistrict {
  pub readonly districts: Districts,
  is_named: Bool,
  sizes: Sizes,
  pub readonly was: ProofOnly<Districts>,
  pub readonly plain: ProofOnly<PlainTables>,
}
  claim @districts.is_only_turned(@was)
  claim if @districts.list.pages.is_faithful and @was.is_sound() {
    @sizes.are_of(@plain)
      and identical(@plain, if @is_named { @districts.current_plain } else { PlainTables.new() })
  }

// A district that was never named has no members.
pub fn LentDistrict.new(take districts: Districts, district: District) -> LentDistrict {
  claim if succeeds {
    identical(result.was, districts) and identical(result.plain, districts.fields_in(district))
  }

  spec was = districts
  named = districts.list.look_up(:ordinals, district)
  sizes = if named is some(ordinal) { districts.sizes_of(ordinal) } else { Sizes {} }
  LentDistrict {
    districts,
    is_named: named is not none,
    sizes,
    was: proof_only(was),
    plain: proof_only(was.fields_in(district)),
  }
}

pub fn LentDistrict.give_back(take self) -> Districts { take @districts }

// Each answer is the district's, as the claims about a draw's odds suppose.
pub LentDistrict is Members {
  fn class_totals(self) -> Totals {
    claim if @districts.list.pages.is_faithful and @was.is_sound() { result == @plain.totals }

    @sizes.totals
  }

  fn member_count(self, class: Class) -> Whole {
    claim if @districts.list.pages.is_faithful and @was.is_sound() {
      result == @plain.members[class].size
    }

    @sizes.counts[class]
  }

  fn member(edit self, place: Place) -> Field {
    claim if succeeds and @districts.list.pages.is_faithful and @was.is_sound() {
      @plain.members[place.class].get(place.slot) == result
    }

    if place.slot >= @sizes.counts[place.class] { panic("a draw only asks for a class's members") }
    @districts.member(place)
  }

  fn place_of(edit self, id: Whole) -> Place? {
    claim if succeeds and @districts.list.pages.is_faithful and @was.is_sound() {
      result == @plain.places.get(id)
    }

    if @is_named { @districts.place_of(id) } else { none }
  }
}

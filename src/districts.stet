// A survey's list with its districts, open for one transaction.
//
// Each district has a list of its own, with a second copy of its fields. It's kept in classes by
// the rules in fields.stet, so it can be drawn from just as the whole list can. Most of those
// classes are far smaller than a page, so all the districts share four trees:
//
// - `ordinals` and `districts` turn a district into its ordinal and back. Ordinals count up from 0,
//   in the order that the districts were first named, and are never taken back.
// - `homes` has the ordinal and the place of each field that's in a district.
// - `cells` has a run of keys for each ordinal: each class's count and total, and then each
//   member's id and weight. A count or a total of 0 isn't stored.
part proofs/district_lists

import arrays
import ./classes { Class, Whole, class_count }
import ./draws { Members }
import ./fields { Field, Place, Tables, Totals }
import ./page { Damaged }
import ./plain_tables { PlainTables }
import ./survey {
  Survey, max_plain_size, with_last, with_member, with_place, with_total, without_last,
  without_place,
}

pub type District = Whole

// A key has to hold an ordinal, a class and a slot, so this limits both the districts and the
// members of one's class.
pub const capacity = 250_000_000
pub data OverCapacity {}

pub type Ordinal = Int where 0 <= it < capacity

// A class may have one member too many, until its correction is refused.
const slot_count = capacity + 1
type Slot = Int where 0 <= it < slot_count

type Cell = count(Class) | total(Class) | id(Class, Slot) | weight(Class, Slot)

const cells_per_district = 2 * class_count * (1 + slot_count)

fn key_of(ordinal: Ordinal, cell: Cell) -> Int {
  ordinal * cells_per_district + match cell {
    :count(class) => 2 * class
    :total(class) => 2 * class + 1
    :id(class, slot) => 2 * (class_count + class * slot_count + slot)
    :weight(class, slot) => 2 * (class_count + class * slot_count + slot) + 1
  }
}

// Where a field is among the districts.
data Home { ordinal: Ordinal, class: Class, slot: Slot }
type PackedHome = Int where 0 <= it < capacity * slot_count * class_count

fn packed(home: Home) -> PackedHome {
  claim unpacked(result) == home

  (home.ordinal * slot_count + home.slot) * class_count + home.class
}

fn unpacked(number: PackedHome) -> Home {
  Home {
    ordinal: number / class_count / slot_count,
    class: number % class_count,
    slot: number / class_count % slot_count,
  }
}

pub data Districts {
  survey: Survey,
  // The district whose tables it provides.
  current: Ordinal = 0,
  // The list that the trees stand for, by ordinal. Proofs hold whatever these begin as.
  lists: ProofOnly<SpecMap<Int, PlainTables>> = proof_only(SpecMap()),
}

fn Districts.read_cell(edit self, cell: Cell) -> Int? {
  claim @is_only_read(old self)
  claim if succeeds and @survey.pages.is_faithful and (old @survey).is_stored() {
    @survey.is_stored() and result == (old self).cell_at(@current, cell)
  }

  @survey.look_up(:cells, key_of(@current, cell))
}

fn Districts.write_cell(edit self, cell: Cell, value: Int?) {
  claim @stays_faithful(old self)
  claim if succeeds and @survey.pages.is_faithful and (old @survey).is_stored() {
    @keeps_survey(old self)
      and (every id: Whole { @home_at(id) == (old self).home_at(id) })
      and every ordinal: Ordinal {
        every other: Cell {
          @cell_at(ordinal, other)
            == if ordinal == @current and other == cell {
              value
            } else {
              (old self).cell_at(ordinal, other)
            }
        }
      }
  }

  key = key_of(@current, cell)
  if value is some(number) {
    @survey.enter(:cells, key, number)
  } else {
    @survey.erase(:cells, key)
  }
}

fn Districts.home_of(edit self, id: Whole) -> Home? {
  claim @is_only_read(old self)
  claim if succeeds and @survey.pages.is_faithful and (old @survey).is_stored() {
    @survey.is_stored() and result == (old self).home_at(id)
  }

  unpacked(try @survey.look_up(:homes, id))
}

fn Districts.write_home(edit self, id: Whole, home: Home?) {
  claim @stays_faithful(old self)
  claim if succeeds and @survey.pages.is_faithful and (old @survey).is_stored() {
    @keeps_survey(old self)
      and (every ordinal: Ordinal {
        every cell: Cell { @cell_at(ordinal, cell) == (old self).cell_at(ordinal, cell) }
      })
      and every other: Whole {
        @home_at(other) == if other == id { home } else { (old self).home_at(other) }
      }
  }

  if home is some(at) { @survey.enter(:homes, id, packed(at)) } else { @survey.erase(:homes, id) }
}

fn Districts.note(edit self, list: ProofOnly<PlainTables>) {
  @lists = proof_only(@lists.with_entry(@current, list))
}

fn unless_zero(amount: Whole) -> Int? {
  if amount == 0 { none } else { amount }
}

// Each operation keeps the trees in step with the current district's list.
pub Districts is Tables {
  fn class_totals(edit self) -> Totals { @sizes_of(@current).totals }

  fn total(edit self, class: Class) -> Whole {
    claim @is_only_read(old self)
    claim if succeeds and @survey.pages.is_faithful and (old self).is_stored() {
      @is_stored() and result == @list().totals[class]
    }

    @read_cell(:total(class)) else 0
  }

  fn put_total(edit self, class: Class, total: Whole) {
    claim @stays_faithful(old self)
    claim if succeeds and @survey.pages.is_faithful and (old self).is_stored() {
      @follows(old self, with_total((old self).list(), class, total))
    }

    @write_cell(:total(class), unless_zero(total))
    @note(proof_only(with_total(@list(), class, total)))
  }

  fn member_count(edit self, class: Class) -> Whole {
    claim @is_only_read(old self)
    claim if succeeds and @survey.pages.is_faithful and (old self).is_stored() {
      @is_stored() and result == @list().members[class].size
    }

    @read_cell(:count(class)) else 0
  }

  fn member(edit self, place: Place) -> Field {
    claim @is_only_read(old self)
    claim if succeeds and @survey.pages.is_faithful and (old self).is_stored() {
      @is_stored()
        and if @list().members[place.class].get(place.slot) is some(field) { result == field }
    }

    id = @read_cell(:id(place.class, place.slot))
    weight = @read_cell(:weight(place.class, place.slot))
    Field { id: id else fail lost_member(), weight: weight else fail lost_member() }
  }

  fn put_member(edit self, place: Place, field: Field) {
    claim @stays_faithful(old self)
    claim if succeeds and @survey.pages.is_faithful and (old self).is_stored() {
      @follows(old self, with_member((old self).list(), place, field))
    }

    @write_cell(:id(place.class, place.slot), field.id)
    @write_cell(:weight(place.class, place.slot), field.weight)
    @note(proof_only(with_member(@list(), place, field)))
  }

  fn push_member(edit self, class: Class, field: Field) {
    claim @stays_faithful(old self)
    claim if succeeds and @survey.pages.is_faithful and (old self).is_stored() {
      @follows(old self, with_last((old self).list(), class, field))
    }

    slot = @member_count(class)
    @write_cell(:id(class, slot), field.id)
    @write_cell(:weight(class, slot), field.weight)
    @write_cell(:count(class), slot + 1)
    if class > 0 { @survey.catalog.eligible_in_districts += 1 }
    @note(proof_only(with_last(@list(), class, field)))
  }

  fn drop_last_member(edit self, class: Class) {
    claim @stays_faithful(old self)
    claim if succeeds and @survey.pages.is_faithful and (old self).is_stored() {
      @follows(old self, without_last((old self).list(), class))
    }

    slot = @member_count(class) - 1
    @write_cell(:id(class, slot), none)
    @write_cell(:weight(class, slot), none)
    @write_cell(:count(class), unless_zero(slot))
    if class > 0 { @survey.catalog.eligible_in_districts -= 1 }
    @note(proof_only(without_last(@list(), class)))
  }

  fn place_of(edit self, id: Whole) -> Place? {
    claim @is_only_read(old self)
    claim if succeeds and @survey.pages.is_faithful and (old self).is_stored() {
      @is_stored() and result == @list().places.get(id)
    }

    home = try @home_of(id)
    if home.ordinal == @current { Place { class: home.class, slot: home.slot } } else { none }
  }

  fn put_place(edit self, id: Whole, place: Place) {
    claim @stays_faithful(old self)
    claim if succeeds
        and @survey.pages.is_faithful
        and (old self).is_stored()
        and not (old self).is_elsewhere(id)
        and (old self).list().places.size < max_plain_size {
      @follows(old self, with_place((old self).list(), id, place))
    }

    @write_home(id, Home { ordinal: @current, class: place.class, slot: place.slot })
    @note(proof_only(with_place(@list(), id, place)))
  }

  fn remove_place(edit self, id: Whole) {
    claim @stays_faithful(old self)
    claim if succeeds
        and @survey.pages.is_faithful
        and (old self).is_stored()
        and not (old self).is_elsewhere(id) {
      @follows(old self, without_place((old self).list(), id))
    }

    @write_home(id, none)
    @note(proof_only(without_place(@list(), id)))
  }
}

fn lost_member() -> Damaged { Damaged { what: "a district has lost one of its fields" } }

// Adds a field, or changes its weight. With no district, it stays where it is. After a failure, the
// survey mustn't be committed.
pub fn Districts.set(edit self, field: Field, district: District?) {
  @survey.set(field)
  home = @home_of(field.id)
  ordinal = if district is some(named) { @ordinal_for(named) } else { (home else return).ordinal }
  if home is some(had) and had.ordinal != ordinal { @leave(had.ordinal, field.id) }
  @join(ordinal, field)
}

pub fn Districts.remove(edit self, id: Whole) {
  @survey.remove(id)
  if @home_of(id) is some(home) { @leave(home.ordinal, id) }
}

// Gives the district an ordinal, if it has none yet.
fn Districts.ordinal_for(edit self, district: District) -> Ordinal {
  if @survey.look_up(:ordinals, district) is some(known) { return known }
  ordinal = Ordinal.of(@survey.catalog.district_count) else fail OverCapacity {}
  @survey.catalog.district_count += 1
  @survey.enter(:ordinals, district, ordinal)
  @survey.enter(:districts, ordinal, district)
  ordinal
}

// The field may be in this district already, but not in another.
fn Districts.join(edit self, ordinal: Ordinal, field: Field) {
  @current = ordinal
  with Tables = edit self { fields.put(field, Tables.place_of(field.id)) }
  if @member_count(classes.class_of(field.weight)) > capacity { fail OverCapacity {} }
}

fn Districts.leave(edit self, ordinal: Ordinal, id: Whole) {
  @current = ordinal
  with Tables = edit self { fields.remove(id) }
}

pub fn Districts.district_of(edit self, id: Whole) -> District? {
  home = try @home_of(id)
  @survey.look_up(:districts, home.ordinal)
    else fail Damaged { what: "the district of field {id} has no number" }
}

// Returns every field with its district, in the order of their ids.
pub fn Districts.all_fields(edit self) -> List<(Field, District?)> {
  @survey.all_fields().map(field => (field, @district_of(field.id)))
}

// Each class's count of members, and its total.
data Sizes { counts: Totals = [0; class_count], totals: Totals = [0; class_count] }

fn Districts.sizes_of(edit self, ordinal: Ordinal) -> Sizes {
  @current = ordinal
  var sizes = Sizes {}
  for class in 0..class_count {
    sizes.counts[class] = @member_count(class)
    if sizes.counts[class] > 0 { sizes.totals[class] = @total(class) }
  }

  sizes
}

pub data Tally { district: District?, fields: Whole, eligible: Whole, total: Whole }

// Class 0 has the fields that weigh nothing.
fn Sizes.tally(self, district: District?) -> Tally {
  Tally { district, fields: @counts.sum(), eligible: @counts[1..].sum(), total: @totals.sum() }
}

// Returns a tally for each district in rising order, and then one of the fields that have none. It
// leaves out the empty ones.
pub fn Districts.tallies(edit self) -> List<Tally> {
  var tallies = List<Tally>()
  var rest = Sizes {
    counts: arrays.map(@survey.catalog.members, rows => rows.count),
    totals: @survey.catalog.totals,
  }

  for (district, ordinal) in @survey.entries(:ordinals) {
    sizes = @sizes_of(ordinal)
    tallies.push(sizes.tally(district))
    for class in 0..class_count {
      rest.counts[class] -= sizes.counts[class]
      rest.totals[class] -= sizes.totals[class]
    }
  }

  tallies.push(rest.tally(none))
  tallies.filter(tally => tally.fields > 0)
}

// How many fields weigh more than 0 and have no district.
pub fn Districts.left_out(self) -> Whole {
  @survey.catalog.members[1..].sum(rows => rows.count) - @survey.catalog.eligible_in_districts
}

// One district that's lent to a draw.
pub type Lent { list: Districts, sizes: Sizes }

// A district that was never named has no members.
pub fn Lent.new(take list: Districts, district: District) -> Lent {
  ordinal = list.survey.look_up(:ordinals, district) else return Lent { list, sizes: Sizes {} }
  sizes = list.sizes_of(ordinal)
  Lent { list, sizes }
}

pub fn Lent.give_back(take self) -> Districts { take @list }

pub Lent is Members {
  fn class_totals(self) -> Totals { @sizes.totals }
  fn member_count(self, class: Class) -> Whole { @sizes.counts[class] }
  fn member(edit self, place: Place) -> Field { @list.member(place) }
}

// Weighted draws. One roll picks a class by its total, and further rolls try random members of that
// class until one is accepted. odds.stet counts the rolls that lead to each field.
import ./classes { Class, Whole, class_count, class_of, heaviest }
import ./fields { Field, Place, Tables, Totals }
import ./page { Damaged }

pub port Dice {
  // Each number below `limit` has to be as likely as any other.
  below(limit: Int) -> Whole
    require limit >= 1
    guarded claim result < limit
}

// A field that was drawn. Its chance was `field.weight` in `total`.
pub data Pick { field: Field, total: Whole }

pub type Count = Int where it >= 1
pub data Request { count: Count, allows_repeats: Bool }
pub data TooFewFields { eligible: Whole }

// Each class owns a run of tickets that's as long as its total.
pub spec fn owns(totals: Totals, class: Class, ticket: Int) -> Bool {
  totals[..class].sum() <= ticket < totals[..class].sum() + totals[class]
}

pub fn class_for(totals: Totals, ticket: Whole) -> Class {
  require ticket < totals.sum()
  claim every class in 0..class_count { (class == result) == owns(totals, class, ticket) }

  var rest = ticket
  for class, total in totals {
    if rest < total { return class }
    rest -= total
  }

  panic("the ticket is below the sum of the totals")
}

pub fn accepts(weight: Whole, ticket: Int) -> Bool { ticket < weight }

// The fields that a sample can still pick. Taking one out leaves the list itself as it is.
type Urn {
  totals: Totals,
  counts: [Whole; class_count],
  // For each hole that a pick has left, the slot in the list of the member that fills it.
  fillers: Map<Place, Whole> = Map(),
}

fn full_urn() -> Urn {
  var counts: [Whole; class_count] = [0; class_count]
  for class in 1..class_count { counts[class] = Tables.member_count(class) }
  Urn { totals: Tables.class_totals(), counts }
}

fn Urn.slot_in_list(self, place: Place) -> Whole { @fillers.get(place) else place.slot }

fn Urn.member(self, place: Place) -> Field {
  claim if succeeds { class_of(result.weight) == place.class }

  field = Tables.member(Place { class: place.class, slot: @slot_in_list(place) })
  if class_of(field.weight) != place.class {
    fail Damaged { what: "field {field.id} is in the wrong class" }
  }

  field
}

fn Urn.take_out(edit self, place: Place, weight: Whole) {
  @totals[place.class] -= weight
  @counts[place.class] -= 1
  @fillers[place] = @slot_in_list(Place { class: place.class, slot: @counts[place.class] })
}

fn Urn.draw(self) -> (Place, Pick) {
  // The class is chosen once, by a roll below the total. Choosing it again after a refusal would
  // favor the classes whose members are accepted more often.
  claim class_for.calls.size <= 1
  claim before class_for(totals, ticket) {
    totals == @totals
      and last Dice.below(limit) returned roll
      and roll == ticket
      and limit == @totals.sum()
  }

  // Each try is of a member of that class, chosen by a roll below their count.
  claim before Urn.member(_, place) {
    last class_for returned class
      and class == place.class
      and last Dice.below(limit) returned roll
      and roll == place.slot
      and limit == @counts[place.class]
  }

  // That member is judged by a roll below the class's heaviest weight.
  claim before accepts(weight, ticket) {
    last Urn.member(_, place) returned field
      and field.weight == weight
      and last Dice.below(limit) returned roll
      and roll == ticket
      and limit == heaviest(place.class)
  }

  // No roll is used twice or thrown away, and the first member to be accepted is the pick.
  claim before accepts(_, _) { Dice.below.calls.size == 3 + 2 * accepts.calls.size }
  claim before Dice.below(_) { not accepts returned true }
  claim if succeeds {
    last accepts returned true
      and last Urn.member(_, place) returned field
      and place == result.0
      and field == result.1.field
      and result.1.total == @totals.sum()
  }

  total = @totals.sum()
  class = class_for(@totals, Dice.below(total))
  loop {
    place = Place { class, slot: Dice.below(@counts[class]) }
    field = @member(place)
    if accepts(field.weight, Dice.below(heaviest(class))) { return (place, Pick { field, total }) }
  }
}

pub fn draw_sample(request: Request) -> List<Pick> {
  claim never uses Tables except [Tables.class_totals, Tables.member_count, Tables.member]
  claim if succeeds { result.size == request.count }

  var urn = full_urn()
  eligible = urn.counts.sum()
  needed = if request.allows_repeats { 1 } else { request.count }
  if eligible < needed { fail TooFewFields { eligible } }

  var picks = List<Pick>()
  for _ in 0..request.count {
    (place, pick) = urn.draw()
    if not request.allows_repeats { urn.take_out(place, pick.field.weight) }
    picks.push(pick)
  }

  picks
}

// Weighted draws. One roll picks a class by its total, and further rolls try random members of that
// class until one is accepted. odds.stet counts the rolls that lead to each field.
part proofs/urn

import io
import ./classes { Class, Whole, class_count, class_of, heaviest }
import ./fields { Field, Place, Tables, Totals }
import ./page { Damaged }
import ./plain_tables { PlainTables }

pub port Dice {
  // Each number below `limit` has to be as likely as any other.
  below(limit: Int) -> Whole
    require limit >= 1
    guarded claim result < limit
}

// The part of Tables that a draw needs. It can only read.
pub port Members {
  class_totals() -> Totals
  member_count(class: Class) -> Whole
  member(place: Place) -> Field fails Damaged | io.Error
  place_of(id: Whole) -> Place? fails Damaged | io.Error
}

// A field that was drawn. Its chance was `field.weight` in `total`.
pub data Pick { field: Field, total: Whole }

pub type Count = Int where it >= 1
pub data Request { count: Count, allows_repeats: Bool }
pub data TooFewFields { eligible: Whole }

// Each class owns a run of tickets that's as long as its total.
pub spec fn owns(totals: Totals, class: Class, ticket: Int) -> Bool {
  totals[..class].sum() <= ticket < totals[..class].sum() + totals[class]
}

pub fn class_for(totals: Totals, ticket: Whole) -> Class {
  require ticket < totals.sum()
  claim every class in 0..class_count { (class == result) == owns(totals, class, ticket) }

  var rest = ticket
  for class, total in totals {
    if rest < total { return class }
    rest -= total
  }

  panic("the ticket is below the sum of the totals")
}

pub fn accepts(weight: Whole, ticket: Int) -> Bool { ticket < weight }

// The fields that a sample can still pick. Taking one out leaves the list itself as it is.
pub type Urn {
  pub readonly totals: Totals,
  counts: [Whole; class_count],
  // For each hole that a pick has left, the slot in the list of the member that fills it.
  fillers: Map<Place, Whole> = Map(),
}

// Every answer of Members so far has been what this list would give.
spec fn is_list_read(list: PlainTables) -> Bool {
  list.is_sound()
    and (every Members.class_totals() returned totals { totals == list.totals })
    and (every Members.member_count(class) returned count { count == list.members[class].size })
    and (every Members.place_of(id) returned place { place == list.places.get(id) })
    and every Members.member(place) returned field {
      list.members[place.class].get(place.slot) == field
    }
}

spec fn Urn.field_at(self, members: [Field], class: Class, slot: Int) -> Field {
  in_list = @slot_in_list(Place { class, slot: Whole.of(slot) else 0 })
  members.get(in_list) else Field { id: 0, weight: 0 }
}

// The fields that a try in this class chooses among, in the order of the rolls that choose them.
pub spec fn Urn.left(self, list: PlainTables, class: Class) -> [Field] {
  range_list(0, @counts[class]).map(slot => @field_at(list.members[class], class, slot))
}

// Apart from the taken fields, the class has each of the list's members once, and their total.
pub spec fn Urn.has_class_without(self, list: PlainTables, class: Class, taken: [Field]) -> Bool {
  left = @left(list, class)
  @totals[class] == left.sum(field => field.weight)
    and (every field in left {
      class > 0 and list.members[class].has(field) and not taken.has(field)
    })
    and (every field in list.members[class] { class == 0 or taken.has(field) or left.has(field) })
    and every later in 0..left.size {
      every earlier in 0..later { left[earlier] != left[later] }
    }
}

pub spec fn Urn.is_list_without(self, list: PlainTables, taken: [Field]) -> Bool {
  @totals.sum() == list.totals.sum() - taken.sum(field => field.weight)
    and every class in 0..class_count { @has_class_without(list, class, taken) }
}

// Class 0 has the fields that weigh nothing.
spec fn eligible_count(list: PlainTables) -> Int { list.members[1..].sum(members => members.size) }

fn full_urn() -> Urn {
  claim result.fillers.is_empty()
  claim every list: PlainTables {
    if is_list_read(list) { result.counts.sum() == eligible_count(list) }
  }

  claim every list: PlainTables {
    if is_list_read(list) { result.is_list_without(list, []) }
  }

  var counts: [Whole; class_count] = [0; class_count]
  for class in 1..class_count {
    invariant counts[0] == 0
    invariant every list: PlainTables {
      if is_list_read(list) {
        every done in 1..class { counts[done] == list.members[done].size }
      }
    }

    counts[class] = Members.member_count(class)
  }

  urn = Urn { totals: Members.class_totals(), counts }
  prove every list: PlainTables {
    if is_list_read(list) { urn.is_list_without(list, []) }
  } by {
    if is_list_read(list) { starts_full(urn, list) }
  }

  prove every list: PlainTables {
    if is_list_read(list) { counts.sum() == eligible_count(list) }
  } by {
    if is_list_read(list) {
      prove counts[1..] == list.members[1..].map(members => members.size)
    }
  }

  urn
}

fn Urn.slot_in_list(self, place: Place) -> Whole { @fillers.get(place) else place.slot }

fn Urn.member(self, place: Place) -> Field {
  claim if succeeds { class_of(result.weight) == place.class }

  field = Members.member(Place { class: place.class, slot: @slot_in_list(place) })
  if class_of(field.weight) != place.class {
    fail Damaged { what: "field {field.id} is in the wrong class" }
  }

  field
}

fn Urn.take_out(edit self, place: Place, weight: Whole) {
  claim @follows(old self, place, weight)

  @totals[place.class] -= weight
  @counts[place.class] -= 1
  @fillers[place] = @slot_in_list(Place { class: place.class, slot: @counts[place.class] })
}

// Those of the fields that are in the list and weigh something, with their listed weights.
spec fn eligible_among(list: PlainTables, ids: [Whole]) -> [Field] {
  ids
    .map(id => Field { id, weight: list.listed_weight(id) else 0 })
    .filter(field => field.weight > 0)
}

// Takes the fields out as if they had just been picked, in this order.
fn urn_without(barred: Set<Whole>) -> Urn {
  claim succeeds or not barred.is_empty()
  claim every list: PlainTables {
    if succeeds and is_list_read(list) {
      result.lacks_just(list, eligible_among(list, barred.keys()))
    }
  }

  var urn = full_urn()

  // For each member that has filled a hole, by its place in the list, its slot in the urn.
  var moved = Map<Place, Whole>()
  ids = barred.keys()
  for done, id in ids {
    invariant every list: PlainTables {
      if is_list_read(list) {
        urn.lacks_just(list, eligible_among(list, ids[..done])) and urn.is_tracked_by(moved)
      }
    }

    spec before = urn
    spec was_moved = moved
    found = Members.place_of(id)
    if found is some(listed) and listed.class > 0 {
      place = Place { class: listed.class, slot: moved.get(listed) else listed.slot }
      field = urn.member(place)
      urn.take_out(place, field.weight)
      moved[Place { class: place.class, slot: urn.slot_in_list(place) }] = place.slot
      prove every list: PlainTables {
        if is_list_read(list) {
          urn.lacks_just(list, eligible_among(list, ids[..done + 1])) and urn.is_tracked_by(moved)
        }
      } by {
        if is_list_read(list) {
          bars_one(before, urn, was_moved, moved, list, ids, done, place, field)
        }
      }
    } else {
      prove every list: PlainTables {
        if is_list_read(list) { urn.lacks_just(list, eligible_among(list, ids[..done + 1])) }
      } by {
        adds_one(list, ids, done)
      }
    }
  }

  urn
}

fn Urn.draw(self) -> (Place, Pick) {
  // The class is chosen once, by a roll below the total. Choosing it again after a refusal would
  // favor the classes whose members are accepted more often.
  claim class_for.calls.size <= 1
  claim before class_for(totals, ticket) {
    totals == @totals
      and last Dice.below(limit) returned roll
      and roll == ticket
      and limit == @totals.sum()
  }

  // Each try is of a member of that class, chosen by a roll below their count.
  claim before Urn.member(_, place) {
    last class_for returned class
      and class == place.class
      and last Dice.below(limit) returned roll
      and roll == place.slot
      and limit == @counts[place.class]
  }

  // That member is judged by a roll below the class's heaviest weight.
  claim before accepts(weight, ticket) {
    last Urn.member(_, place) returned field
      and field.weight == weight
      and last Dice.below(limit) returned roll
      and roll == ticket
      and limit == heaviest(place.class)
  }

  // No roll is used twice or thrown away, and the first member to be accepted is the pick.
  claim before accepts(_, _) { Dice.below.calls.size == 3 + 2 * accepts.calls.size }
  claim before Dice.below(_) { not accepts returned true }
  claim if succeeds {
    last accepts returned true
      and last Urn.member(_, place) returned field
      and place == result.0
      and field == result.1.field
      and result.1.total == @totals.sum()
  }

  claim every list: PlainTables {
    if succeeds and is_list_read(list) {
      @left(list, result.0.class).get(result.0.slot) == result.1.field
    }
  }

  total = @totals.sum()
  class = class_for(@totals, Dice.below(total))
  loop {
    place = Place { class, slot: Dice.below(@counts[class]) }
    field = @member(place)
    if accepts(field.weight, Dice.below(heaviest(class))) { return (place, Pick { field, total }) }
  }
}

// The fields that a sample can't pick again, after these picks.
spec fn taken_by(
  list: PlainTables,
  barred: Set<Whole>,
  picks: [Pick],
  request: Request,
) -> [Field] {
  eligible_among(list, barred.keys())
    + if request.allows_repeats { [] } else { picks.map(pick => pick.field) }
}

// The pick is of an eligible field, and its odds are out of all the eligible fields' weight.
spec fn Pick.is_fair(self, list: PlainTables, taken: [Field]) -> Bool {
  @field.weight > 0
    and list.listed_weight(@field.id) == @field.weight
    and (every other in taken { other.id != @field.id })
    and @total == list.totals.sum() - taken.sum(other => other.weight)
}

spec fn drawn_so_far() -> [Pick] { Urn.draw.calls.filter_map(call => call.result?.1) }

// The barred fields aren't eligible, and needn't be in the list.
pub fn draw_sample(request: Request, barred: Set<Whole>) -> List<Pick> {
  claim never uses Tables except [
    Tables.class_totals,
    Tables.member_count,
    Tables.member,
    Tables.place_of,
  ]
  claim if succeeds { result.size == request.count and result == drawn_so_far() }

  // Every draw is from just the eligible fields, which is what odds.stet needs.
  claim before Urn.draw(urn) {
    every list: PlainTables {
      if is_list_read(list) {
        urn.is_list_without(list, taken_by(list, barred, drawn_so_far(), request))
      }
    }
  }

  // It's refused just when too few fields are eligible, and then says how many are. Looking up the
  // barred ones may fail before that's known.
  claim every list: PlainTables {
    if is_list_read(list) and (succeeds or fails TooFewFields or barred.is_empty()) {
      left = eligible_count(list) - eligible_among(list, barred.keys()).size
      (fails TooFewFields) == (left < if request.allows_repeats { 1 } else { request.count })
        and if fails TooFewFields(few) { few.eligible == left }
    }
  }

  // Nobody who was barred is picked.
  claim every list: PlainTables {
    if succeeds and is_list_read(list) {
      every pick in result { not barred.has(pick.field.id) }
    }
  }

  claim every list: PlainTables {
    if succeeds and is_list_read(list) {
      every at, pick in result {
        pick.is_fair(list, taken_by(list, barred, result[..at], request))
      }
    }
  }

  var urn = urn_without(barred)
  eligible = urn.counts.sum()
  needed = if request.allows_repeats { 1 } else { request.count }
  if eligible < needed { fail TooFewFields { eligible } }

  var picks = List<Pick>()
  for _ in 0..request.count {
    invariant picks == drawn_so_far()
    invariant every list: PlainTables {
      if is_list_read(list) {
        urn.is_list_without(list, taken_by(list, barred, picks, request))
          and every at, pick in picks {
            pick.is_fair(list, taken_by(list, barred, picks[..at], request))
          }
      }
    }

    (place, pick) = urn.draw()
    spec before = urn
    if not request.allows_repeats { urn.take_out(place, pick.field.weight) }
    prove every list: PlainTables {
      if is_list_read(list) {
        pick.is_fair(list, taken_by(list, barred, picks, request))
          and urn.is_list_without(list, taken_by(list, barred, picks + [pick], request))
      }
    } by {
      if is_list_read(list) {
        spec taken = taken_by(list, barred, picks, request)
        lists_its_eligible(list, barred.keys())
        draw_is_fair(before, list, taken, place, pick)
        if not request.allows_repeats { loses_one(before, urn, list, taken, place, pick.field) }
      }
    }

    picks.push(pick)
  }

  prove every list: PlainTables {
    if is_list_read(list) {
      every pick in picks { not barred.has(pick.field.id) }
    }
  } by {
    lists_its_eligible(list, barred.keys())
  }

  picks
}

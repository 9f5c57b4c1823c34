// Why a draw's odds are exact, by counting the rolls that lead to each field.
//
// Every try in a class has the same equally likely outcomes: a slot and a ticket. A refused try is
// just made again. So a member's chance within its class is its share of the accepted outcomes, and
// its chance in the draw is that times its class's share of the first roll's tickets.
import ./classes { Class, Whole, class_count, class_of, heaviest }
import ./draws { Urn, accepts, owns }
import ./fields { Field, Totals }
import ./plain_tables { PlainTables }

spec fn class_tickets(totals: Totals, class: Class) -> Int {
  range_list(0, totals.sum()).count(ticket => owns(totals, class, ticket))
}

spec fn accepting_tickets(class: Class, field: Field) -> Int {
  range_list(0, heaviest(class)).count(ticket => accepts(field.weight, ticket))
}

// class_tickets / total × accepting_tickets / (the accepted outcomes) = weight / total
pub proof fn chance_is_weight_over_total(
  totals: Totals,
  class: Class,
  members: [Field],
  field: Field,
) {
  require every member in members { class_of(member.weight) == class }
  require totals[class] == members.sum(member => member.weight)
  require members.has(field)

  claim class_tickets(totals, class) * accepting_tickets(class, field)
    == field.weight * members.sum(member => accepting_tickets(class, member))

  class_has_its_total(totals, class)
  prove every member in members { accepting_tickets(class, member) == member.weight } by {
    member_has_its_weight(class, member)
  }
}

// The same holds of each draw of a sample, among the fields that it hasn't taken yet. An eligible
// field is one slot of its own class, and no other field has a slot at all.
pub proof fn odds_stay_exact(urn: Urn, list: PlainTables, taken: [Field], field: Field) {
  require list.is_sound(), urn.is_list_without(list, taken)

  spec class = class_of(field.weight)
  spec is_eligible =
    field.weight > 0 and list.listed_weight(field.id) == field.weight and not taken.has(field)
  claim every other in 0..class_count {
    urn.left(list, other).count_of(field) == if is_eligible and other == class { 1 } else { 0 }
  } by {
    has_one_slot(urn, list, taken, field, other)
  }

  claim if is_eligible {
    class_tickets(urn.totals, class) * accepting_tickets(class, field)
      == field.weight * urn.left(list, class).sum(member => accepting_tickets(class, member))
  }

  if is_eligible {
    chance_is_weight_over_total(urn.totals, class, urn.left(list, class), field)
  }
}

proof fn has_one_slot(urn: Urn, list: PlainTables, taken: [Field], field: Field, class: Class) {
  require list.is_sound(), urn.has_class_without(list, class, taken)
  claim urn.left(list, class).count_of(field)
    == if class > 0
        and class == class_of(field.weight)
        and list.listed_weight(field.id) == field.weight
        and not taken.has(field) {
          1
        } else {
          0
        }

  count_of_positive(urn.left(list, class), field)
}

proof fn class_has_its_total(totals: Totals, class: Class) {
  claim class_tickets(totals, class) == totals[class]

  start = totals[..class].sum()
  run_size(totals.sum(), start, start + totals[class])
  count_same(
    range_list(0, totals.sum()),
    ticket => owns(totals, class, ticket),
    ticket => start <= ticket < start + totals[class],
  )
}

proof fn member_has_its_weight(class: Class, field: Field) {
  require class_of(field.weight) == class
  claim accepting_tickets(class, field) == field.weight

  run_size(heaviest(class), 0, field.weight)
}

proof fn run_size(limit: Int, start: Int, end: Int) {
  require 0 <= limit, 0 <= start <= end
  claim range_list(0, limit).count(ticket => start <= ticket < end)
    == min(end, limit) - min(start, limit)
}

// How the samples are kept in the pages. samples.stet has the rules for drawing them.
//
// The rounds are kept in a log that only grows. A round is a row of its sample's number, its count
// of picks and its kind, and then a row for each pick: the field, its weight and the total. A
// survey then has a row for each district of the round's plan, with that district's count. The kind
// is twice the number of those rows, plus 1 if the sample allows repeats.
//
// The index leads to a sample's latest round. A top-up's round begins with one more row, a link:
// the sample's number, 0, and where the round before it begins.
part proofs/sample_links

import ./catalog { Catalog }
import ./classes { Whole }
import ./draws { Pick, Request }
import ./fields { Field }
import ./page { Damaged }
import ./plans { Plan, Quota }
import ./samples { Round, Sample }
import ./stored_list { StoredList }

fn kind_of(round: Round) -> Int { 2 * round.plan.size + Int(round.request.allows_repeats) }

// The log has the round's rows from `start` on.
spec fn is_at(log: [[Int; 3]], start: Int, number: Int, round: Round) -> Bool {
  round.request.count == round.picks.size
    and 0 <= start < log.size - round.picks.size
    and log[start] == [number, round.request.count, kind_of(round)]
    and (every at, pick in round.picks {
      log[start + 1 + at] == [pick.field.id, pick.field.weight, pick.total]
    })
    and is_plan_at(log, start + 1 + round.picks.size, round.plan)
}

spec fn is_plan_at(log: [[Int; 3]], start: Int, plan: [Quota]) -> Bool {
  0 <= start <= log.size - plan.size
    and every at, quota in plan { log[start + at] == [quota.district, quota.count, 0] }
}

// The last of the rounds begins at `start`, and its links lead back through just the others.
spec fn are_at(log: [[Int; 3]], start: Int, number: Int, rounds: [Round]) -> Bool {
  latest = rounds.last() else return false
  if rounds.size == 1 { return is_at(log, start, number, latest) }
  link = log.get(start) else return false
  link[1] == 0
    and is_at(log, start + 1, number, latest)
    and are_at(log, link[2], number, rounds[..rounds.size - 1])
}

spec fn has_rounds(catalog: Catalog, number: Int, rounds: [Round]) -> Bool {
  catalog.sample_starts.values.get(number) is some(start)
    and are_at(catalog.log.items, start, number, rounds)
}

// It depends only on the log and its index, which a correction is proved to leave alone.
pub spec fn is_saved(catalog: Catalog, sample: Sample) -> Bool {
  has_rounds(catalog, sample.number, sample.rounds)
}

pub fn find(edit list: StoredList, number: Whole) -> Sample? {
  claim list.is_only_read(old list)
  claim if succeeds and result is some(sample) {
    sample.number == number and not sample.rounds.is_empty()
  }

  claim if succeeds and list.pages.is_faithful and (old list).is_stored() {
    list.is_stored()
      and (result is none) == not list.catalog.sample_starts.values.has(number)
      and every sample: Sample {
        if sample.number == number and is_saved(list.catalog, sample) { result == sample }
      }
  }

  latest = try list.catalog.sample_starts.get(edit list.pages, number)
  spec log = list.catalog.log.items
  var start = latest, later = List<Round>()
  loop {
    invariant if list.pages.is_faithful and (old list).is_stored() {
      list.catalog.sample_starts.values.get(number) == latest
    }

    invariant if list.pages.is_faithful and (old list).is_stored() {
      list.is_stored() and every rounds: List<Round> {
        if are_at(log, latest, number, rounds) { is_partly_read(log, start, number, rounds, later) }
      }
    }

    earlier = read_link(edit list, start) else break
    later.push(read_round(edit list, start + 1, number))
    start = earlier
  }

  later.push(read_round(edit list, start, number))
  later.reverse()

  Sample { number, rounds: later }
}

// Returns every sample, in the order that they were first drawn.
pub fn all(edit list: StoredList) -> List<Sample> {
  var found = List<Sample>(), positions = Map<Whole, Int>(), start = 0
  while start < list.catalog.log.count {
    if read_link(edit list, start) is not none { start += 1 }
    [number, _, _] = list.catalog.log.get(edit list.pages, start)
    round = read_round(edit list, start, number)
    start += 1 + round.picks.size + round.plan.size
    at = positions.get_or_insert(number, found.size)
    if at == found.size { found.push(Sample { number }) }
    found[at].rounds.push(round)
  }

  found
}

// If a top-up's round begins here, returns where the round before it does.
fn read_link(edit list: StoredList, start: Int) -> Int? {
  claim list.is_only_read(old list)
  claim if succeeds and list.pages.is_faithful and (old list).is_stored() {
    list.is_stored()
      and list.catalog.log.items.get(start) is some(row)
      and result == if row[1] == 0 { some(row[2]) } else { none }
  }

  [number, count, earlier] = list.catalog.log.get(edit list.pages, start)
  if count != 0 { return none }
  if earlier >= start { fail misplaced(number) }
  earlier
}

pub fn misplaced(number: Int) -> Damaged {
  Damaged { what: "the index is wrong about sample {number}" }
}

fn read_round(edit list: StoredList, start: Int, number: Whole) -> Round {
  claim list.is_only_read(old list)
  claim if succeeds and list.pages.is_faithful and (old list).is_stored() {
    list.is_stored() and every round: Round {
      if is_at(list.catalog.log.items, start, number, round) { result == round }
    }
  }

  [owner, count, kind] = list.catalog.log.get(edit list.pages, start)
  if owner != number { fail misplaced(number) }

  var picks = List<Pick>()
  for position in start + 1..start + 1 + count {
    invariant if list.pages.is_faithful and (old list).is_stored() {
      list.is_stored()
        and list.catalog.log.items.get(start) == [number, count, kind]
        and every at, pick in picks {
          list.catalog.log.items.get(start + 1 + at)
            == [pick.field.id, pick.field.weight, pick.total]
        }
    }

    [id, weight, total] = list.catalog.log.get(edit list.pages, position)
    picks.push(Pick { field: Field { id, weight }, total })
  }

  plan = read_plan(edit list, start + 1 + count, kind / 2)
  Round { request: Request { count, allows_repeats: kind % 2 == 1 }, picks, plan }
}

fn read_plan(edit list: StoredList, start: Int, size: Int) -> Plan {
  claim list.is_only_read(old list)
  claim if succeeds and list.pages.is_faithful and (old list).is_stored() {
    list.is_stored() and every saved: Plan {
      if saved.size == size and is_plan_at(list.catalog.log.items, start, saved) { result == saved }
    }
  }

  var plan = Plan()
  for done in 0..size {
    invariant plan.size == done
    invariant if list.pages.is_faithful and (old list).is_stored() {
      list.is_stored() and every at, quota in plan {
        list.catalog.log.items.get(start + at) is some(row)
          and row[0] == quota.district
          and row[1] == quota.count
      }
    }

    [district, count, _] = list.catalog.log.get(edit list.pages, start + done)
    plan.push(Quota { district, count })
  }

  plan
}

// The sample of this number has one more round, after any that it had. Every other is as it was.
pub spec fn adds_round(catalog: Catalog, was: Catalog, number: Whole, round: Round) -> Bool {
  (was.sample_starts.values.has(number) or has_rounds(catalog, number, [round]))
    and every sample: Sample {
      if is_saved(was, sample) {
        has_rounds(
          catalog,
          sample.number,
          if sample.number == number { sample.rounds + [round] } else { sample.rounds },
        )
      }
    }
}

// Adds a round to the sample of this number, which may be new.
pub fn record(edit list: StoredList, number: Whole, round: Round) {
  spec was = old list.catalog
  spec applies = (old list).is_stored() and round.request.count == round.picks.size
  claim list.pages.remembers_misreads(old list.pages)
  claim identical(list.plain, old list.plain)
  claim identical(list.catalog.generator, old list.catalog.generator)
  claim if succeeds and list.pages.is_faithful and applies {
    list.is_stored() and adds_round(list.catalog, was, number, round)
  }

  earlier = list.catalog.sample_starts.get(edit list.pages, number)
  list.start_sample(number)
  if earlier is some(start) { list.log([number, 0, start]) }
  record_round(edit list, number, round)
  proof if list.pages.is_faithful and applies { links_round(list.catalog, was, number, round) }
}

fn record_round(edit list: StoredList, number: Whole, round: Round) {
  spec log = old list.catalog.log.items
  claim list.pages.remembers_misreads(old list.pages)
  claim if succeeds
      and list.pages.is_faithful
      and (old list).is_stored()
      and round.request.count == round.picks.size {
    list.is_stored()
      and log.is_prefix_of(list.catalog.log.items)
      and is_at(list.catalog.log.items, log.size, number, round)
  }

  list.log([number, round.picks.size, kind_of(round)])
  for done, pick in round.picks {
    invariant if list.pages.is_faithful and (old list).is_stored() {
      list.is_stored()
        and list.catalog.log.items
          == log
            + [[number, round.picks.size, kind_of(round)]]
            + round.picks[..done].map(made => [made.field.id, made.field.weight, made.total])
    }

    list.log([pick.field.id, pick.field.weight, pick.total])
  }

  record_plan(edit list, round.plan)
}

fn record_plan(edit list: StoredList, plan: Plan) {
  spec log = old list.catalog.log.items
  claim list.pages.remembers_misreads(old list.pages)
  claim if succeeds and list.pages.is_faithful and (old list).is_stored() {
    list.is_stored()
      and log.is_prefix_of(list.catalog.log.items)
      and is_plan_at(list.catalog.log.items, log.size, plan)
  }

  for done, quota in plan {
    invariant if list.pages.is_faithful and (old list).is_stored() {
      list.is_stored()
        and list.catalog.log.items == log + plan[..done].map(made => [made.district, made.count, 0])
    }

    list.log([quota.district, quota.count, 0])
  }
}

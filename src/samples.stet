// Numbered samples. Each is drawn once, and asking for it again gives the picks that were saved. A
// top-up adds another round of picks to it. sample_log.stet keeps them in the pages.
import random
import ./classes { Whole }
import ./districts { District, Districts, LentDistrict, stays_sound }
import ./draws { Dice, Members, Pick, Request, TooFewFields }
import ./plans { Plan, Quota, count_in }
import ./sample_log { adds_round, find, record }
import ./store { Traffic }
import ./stored_list { LentList, StoredList }

// The picks that one command drew. A survey's are in the order of its plan, which counts just
// these. A draw from the whole list has an empty plan.
pub data Round { request: Request, picks: List<Pick>, plan: Plan = [] }

// It has no rounds until it's drawn.
pub data Sample { number: Whole, rounds: List<Round> = [] }

fn Sample.count(self) -> Whole { @rounds.sum(round => round.picks.size) }
fn Sample.allows_repeats(self) -> Bool { @rounds.any(round => round.request.allows_repeats) }
fn Sample.is_survey(self) -> Bool { @rounds.any(round => not round.plan.is_empty()) }

fn Sample.quotas(self) -> List<Quota> { @rounds.flat_map(round => round.plan) }

// The fields that its next round mustn't pick, in the order that they were picked.
fn Sample.barred(self) -> Set<Whole> {
  claim every id: Whole {
    result.has(id) == (not @allows_repeats() and has_picked(self, id))
  }

  if @allows_repeats() { return Set() }
  Set.of(@rounds.flat_map(round => round.picks).map(pick => pick.field.id))
}

pub data NoSuchSample { number: Whole }

// The sample's number is taken, by one that was drawn for this other request.
pub data AlreadyDrawn { number: Whole, count: Whole, allows_repeats: Bool, is_survey: Bool }

fn Sample.already_drawn(self) -> AlreadyDrawn {
  AlreadyDrawn {
    number: @number,
    count: @count(),
    allows_repeats: @allows_repeats(),
    is_survey: @is_survey(),
  }
}

// A top-up asked for less than the `count` that the sample has, in all or in one district.
pub data WouldShrink { number: Whole, count: Whole, district: District? = none }

pub data TooFewInDistrict { district: District, eligible: Whole }

// This limits only new samples, and those that grow. An earlier build may have saved a larger one.
pub const max_picks_with_repeats = 1_000_000
pub data TooManyPicks {}

data Generator { state: random.Rng }

Generator is Dice {
  fn below(edit self, limit: Int) -> Whole { @state.below(limit) }
}

// Returns what a command carries on from: the sample that was found, or else one with no rounds.
fn so_far(
  take found: Sample?,
  number: Whole,
  is_survey: Bool,
  allows_repeats: Bool,
  is_top_up: Bool,
) -> Sample {
  if found is none and is_top_up { fail NoSuchSample { number } }
  sample = found else return Sample { number }
  if sample.is_survey() != is_survey or sample.allows_repeats() != allows_repeats {
    fail sample.already_drawn()
  }

  sample
}

// Returns the sample of this number. If there's none yet, it draws one and commits it. A top-up
// does that for the picks that a saved sample is missing.
pub fn find_or_draw(
  take list: StoredList,
  number: Whole,
  request: Request,
  is_top_up: Bool = false,
) -> (Sample, Traffic) {
  // A sample that has been saved is never drawn again. A top-up draws just what it's missing.
  claim before draws.draw_sample(missing, barred) {
    last find(_, sought) returned saved
      and sought == number
      and (saved is not none) == is_top_up
      and missing.count == request.count - count_of(saved)
      and missing.allows_repeats == request.allows_repeats
      and every id: Whole {
        barred.has(id) == (not request.allows_repeats and has_picked(saved, id))
      }
  }

  // However often it's run, the sample has just as many picks as were asked for.
  claim if succeeds { count_of(result.0) == request.count }

  // Just a sample that would grow to over a million repeats is refused for its count.
  claim (fails TooManyPicks)
    == (request.allows_repeats
      and request.count > 1_000_000
      and last find returned saved
      and if saved is some(sample) {
        is_top_up
          and sample.allows_repeats()
          and not sample.is_survey()
          and count_of(sample) < request.count
      } else {
        not is_top_up
      })

  claim if fails TooManyPicks(_) { draws.draw_sample never called }

  // No refusal saves anything, so none uses up the generator's numbers.
  claim if fails NoSuchSample
      or fails AlreadyDrawn
      or fails WouldShrink
      or fails TooManyPicks
      or fails TooFewFields {
    StoredList.commit never called
  }

  // The answer is what was found, with any picks that were drawn and then committed after it.
  claim StoredList.commit.calls.size <= 1
  claim if succeeds {
    last find returned saved
      and ((saved == result.0 and StoredList.commit never called)
        or (last record(_, _, round) returned _
          and result.0.number == number
          and result.0.rounds == rounds_of(saved) + [round]
          and StoredList.commit returned _))
  }

  claim before record(_, owner, round) {
    owner == number
      and last draws.draw_sample(missing, _) returned picks
      and round == Round { request: missing, picks }
  }

  // The commit saves that round. The list stays as it was, and so does every earlier pick.
  claim before StoredList.commit(committed) {
    last record(_, _, round) returned _
      and if committed.pages.is_faithful and list.is_stored() {
        committed.is_stored()
          and adds_round(committed.catalog, list.catalog, number, round)
          and identical(committed.plain, list.plain)
      }
  }

  found = find(edit list, number)
  may_grow = is_top_up or found is none
  var sample = so_far(found, number, is_survey: false, request.allows_repeats, is_top_up)
  had = sample.count()
  if had == request.count { return (sample, list.pages.traffic()) }
  if not may_grow { fail sample.already_drawn() }
  if had > request.count { fail WouldShrink { number, count: had } }
  if request.allows_repeats and request.count > max_picks_with_repeats { fail TooManyPicks {} }

  missing = Request { ..request, count: request.count - had }
  barred = sample.barred()
  var generator = Generator { state: list.catalog.generator }, lent = LentList(list)
  picks = with Members = edit lent, Dice = edit generator { draws.draw_sample(missing, barred) }
  round = Round { request: missing, picks }

  // The picks and the generator's next state go into the same transaction.
  var changed = lent.give_back()
  changed.catalog.generator = generator.state
  record(edit changed, number, round)
  sample.rounds.push(round)
  (sample, changed.commit())
}

spec fn rounds_of(sample: Sample?) -> [Round] {
  if sample is some(drawn) { drawn.rounds } else { [] }
}

spec fn count_of(sample: Sample?) -> Int { rounds_of(sample).sum(round => round.picks.size) }

spec fn quotas_of(sample: Sample?) -> [Quota] { rounds_of(sample).flat_map(round => round.plan) }

spec fn has_picked(sample: Sample?, id: Whole) -> Bool {
  any pick in rounds_of(sample).flat_map(round => round.picks) { pick.field.id == id }
}

spec fn drawn_so_far() -> [Pick] {
  draws.draw_sample.calls.flat_map(call => call.result else [])
}

// `left_out` counts the eligible fields that had no district. It's 0 unless picks were drawn.
pub data Surveyed { sample: Sample, traffic: Traffic, left_out: Whole = 0 }

// Returns the sample of this number. If there's none yet, it draws one by the plan and commits it.
// A top-up does that for the picks that a saved sample is missing.
pub fn find_or_survey(
  take districts: Districts,
  number: Whole,
  plan: Plan,
  allows_repeats: Bool,
  is_top_up: Bool = false,
) -> Surveyed {
  require not plan.is_empty()

  // A sample that has been saved is never drawn again, and only a top-up adds to it.
  claim before draws.draw_sample(_) {
    last find(_, sought) returned saved and sought == number and (saved is not none) == is_top_up
  }

  // However often it's run, the sample has just the plan's count from each district.
  claim if succeeds {
    every district: District {
      count_in(quotas_of(result.sample), district) == count_in(plan, district)
    }
  }

  // Just a survey that would grow to over a million repeats is refused for its counts.
  claim (fails TooManyPicks)
    == (allows_repeats
      and plan.sum(quota => quota.count) > 1_000_000
      and last find returned saved
      and (saved is not none) == is_top_up
      and last plans.missing_from returned missing
      and not missing.is_empty())
  claim if fails TooManyPicks(_) { draws.draw_sample never called }

  // No refusal saves anything, so none uses up the generator's numbers.
  claim if fails NoSuchSample
      or fails AlreadyDrawn
      or fails WouldShrink
      or fails TooManyPicks
      or fails TooFewInDistrict {
    StoredList.commit never called
  }

  // What's missing is drawn in the plan's order, each district for its own count and from its own
  // fields. For a new sample, that's the whole plan.
  claim before plans.missing_from(drawn, asked) {
    last find returned saved and drawn == quotas_of(saved) and asked == plan
  }

  claim before LentDistrict.new(lender, district) {
    last plans.missing_from returned missing
      and missing.get(draws.draw_sample.calls.size)?.district == district
      and if lender.list.pages.is_faithful and districts.is_sound() {
        lender.is_sound() and identical(lender.fields_in(district), districts.fields_in(district))
      }
  }

  claim before draws.draw_sample(request) {
    LentDistrict.new.calls.size == draws.draw_sample.calls.size + 1
      and last plans.missing_from returned missing
      and missing.get(draws.draw_sample.calls.size)?.count == request.count
      and request.allows_repeats == allows_repeats
  }

  // Without repeats, each district's draw is barred from just the earlier picks that it has now.
  claim before draws.draw_sample(_, barred) {
    last find returned saved
      and last LentDistrict.new(lender, district) returned _
      and if lender.list.pages.is_faithful and districts.is_sound() {
        every id: Whole {
          barred.has(id)
            == (not allows_repeats
              and has_picked(saved, id)
              and districts.listed_district(id) == district)
        }
      }
  }

  // Nothing is logged until every district has been drawn, and then just those picks are.
  claim before record(_, owner, round) {
    owner == number
      and last plans.missing_from returned missing
      and round.plan == missing
      and round.request.allows_repeats == allows_repeats
      and draws.draw_sample.calls.size == missing.size
      and round.picks == drawn_so_far()
  }

  // The answer is what was found, with any picks that were drawn and then committed after it.
  claim StoredList.commit.calls.size <= 1
  claim if succeeds {
    last find returned saved
      and ((saved == result.sample and StoredList.commit never called)
        or (last record(_, _, round) returned _
          and result.sample.number == number
          and result.sample.rounds == rounds_of(saved) + [round]
          and StoredList.commit returned _))
  }

  // The commit saves that round. The fields stay as they were, and so does every earlier pick.
  claim before StoredList.commit(committed) {
    last record(_, _, round) returned _
      and if committed.pages.is_faithful and districts.is_sound() {
        committed.is_stored()
          and adds_round(committed.catalog, districts.list.catalog, number, round)
          and identical(committed.plain, districts.list.plain)
          and identical(committed.catalog.lookups, districts.list.catalog.lookups)
      }
  }

  spec was = districts
  prove if was.is_sound() { was.list.is_stored() }

  found = find(edit districts.list, number)
  may_grow = is_top_up or found is none
  var sample = so_far(found, number, is_survey: true, allows_repeats, is_top_up)
  missing = plans.missing_from(sample.quotas(), plan) catch excess {
    if not may_grow { fail sample.already_drawn() }
    fail WouldShrink { number, count: excess.count, district: excess.district }
  }

  if missing.is_empty() {
    return Surveyed { sample, traffic: districts.list.pages.traffic() }
  }

  if not may_grow { fail sample.already_drawn() }
  if allows_repeats and plan.sum(quota => i128(quota.count)) > max_picks_with_repeats {
    fail TooManyPicks {}
  }

  // An earlier pick is barred where it is now, which may not be where it was drawn from.
  growing = missing.map(quota => quota.district)
  picked = sample.barred()
  proof if districts.list.pages.is_faithful and was.is_sound() { stays_sound(was, districts) }
  groups = districts.find_in(growing, picked)
  var generator = Generator { state: districts.list.catalog.generator }, picks = List<Pick>()
  for done, quota in missing {
    invariant districts.is_only_turned(was)
    invariant if districts.list.pages.is_faithful and was.is_sound() {
      every district in growing {
        was.has_just(district, picked, groups.get(district) else Set())
      }
    }

    invariant LentDistrict.new.calls.size == done
    invariant draws.draw_sample.calls.size == done and picks == drawn_so_far()

    proof if districts.list.pages.is_faithful and was.is_sound() { stays_sound(was, districts) }
    barred = groups.get(quota.district) else Set()
    prove if districts.list.pages.is_faithful and was.is_sound() {
      was.has_just(quota.district, picked, barred)
    } by {
      prove growing[done] == quota.district
    }

    var lent = LentDistrict(districts, quota.district)
    drawn = with Members = edit lent, Dice = edit generator {
      draws.draw_sample(
        Request { count: quota.count, allows_repeats },
        barred,
      ) catch TooFewFields(few) {
        fail TooFewInDistrict { district: quota.district, eligible: few.eligible }
      }
    }

    picks.append(drawn)
    districts = lent.give_back()
  }

  round = Round { request: Request { count: picks.size, allows_repeats }, picks, plan: missing }
  left_out = districts.left_out()
  proof if districts.list.pages.is_faithful and was.is_sound() { stays_sound(was, districts) }

  // Every district's picks and the generator's next state go into the same transaction.
  districts.list.catalog.generator = generator.state
  prove if districts.list.pages.is_faithful and was.is_sound() { districts.list.is_stored() }

  record(edit districts.list, number, round)
  sample.rounds.push(round)
  Surveyed { sample, traffic: districts.list.commit(), left_out }
}

// Numbered samples. Each is drawn once, and asking for it again gives the picks that were saved. A
// top-up adds another round of picks to it. sample_log.stet keeps them in the pages.
import random
import ./classes { Whole }
import ./districts { District, Districts, LentDistrict, stays_sound }
import ./draws { Count, Dice, Members, Pick, Request, TooFewFields }
import ./plans { Plan, Quota, count_in }
import ./sample_log { adds_round, find, record }
import ./store { Traffic }
import ./stored_list { LentList, StoredList }

// The picks that one command drew. A survey's are in the order of its plan, which counts just
// these. A draw from the whole list has an empty plan.
pub data Round { request: Request, picks: List<Pick>, plan: Plan = [] }

// It has no rounds until it's drawn.
pub data Sample { number: Whole, rounds: List<Round> = [] }

fn Sample.count(self) -> Whole { @rounds.sum(round => round.picks.size) }
fn Sample.allows_repeats(self) -> Bool { @rounds.any(round => round.request.allows_repeats) }
fn Sample.is_survey(self) -> Bool { @rounds.any(round => not round.plan.is_empty()) }

fn Sample.quotas(self) -> List<Quota> { @rounds.flat_map(round => round.plan) }

// The fields that its next round mustn't pick, in the order that they were picked.
fn Sample.barred(self) -> Set<Whole> {
  claim every id: Whole {
    result.has(id) == (not @allows_repeats() and has_picked(self, id))
  }

  if @allows_repeats() { return Set() }
  Set.of(@rounds.flat_map(round => round.picks).map(pick => pick.field.id))
}

pub data NoSuchSample { number: Whole }

// The sample's number is taken, by one that was drawn for this other request.
pub data AlreadyDrawn { number: Whole, count: Whole, allows_repeats: Bool, is_survey: Bool }

fn Sample.already_drawn(self) -> AlreadyDrawn {
  AlreadyDrawn {
    number: @number,
    count: @count(),
    allows_repeats: @allows_repeats(),
    is_survey: @is_survey(),
  }
}

// A top-up asked for less than the `count` that the sample has, in all or in one district.
pub data WouldShrink { number: Whole, count: Whole, district: District? = none }

pub data TooFewInDistrict { district: District, eligible: Whole }

// This limits only new samples, and those that grow. An earlier build may have saved a larger one.
pub const max_picks_with_repeats = 1_000_000
pub data TooManyPicks {}

data Generator { state: random.Rng }

Generator is Dice {
  fn below(edit self, limit: Int) -> Whole { @state.below(limit) }
}

// How many picks are wanted: a draw's count, or a survey's plan.
pub type Wanted = count(Count) | plan(Plan)

fn Wanted.total(self) -> i128 {
  match self {
    :count(count) => count
    :plan(plan) => plan.sum(quota => i128(quota.count))
  }
}

// What a `draw` or a `survey` asks for.
pub data Order { number: Whole, wanted: Wanted, allows_repeats: Bool, is_top_up: Bool = false }

// `left_out` counts the eligible fields that had no district. It's 0 unless a survey drew picks.
pub data Answer { sample: Sample, traffic: Traffic, left_out: Whole = 0 }

// Returns the sample of this number. If there's none yet, it draws one and commits it. A top-up
// does that for the picks that a saved sample is missing.
pub fn find_or_draw(take districts: Districts, order: Order) -> Answer {
  require not (order.wanted is :plan(plan) and plan.is_empty())

  // A sample that has been saved is never drawn again, and only a top-up adds to it.
  claim before draws.draw_sample(_) {
    last find(_, sought) returned saved
      and sought == order.number
      and (saved is not none) == order.is_top_up
  }

  // However often it's run, the sample has just the picks that were asked for.
  claim if succeeds { has_exactly(result.sample, order.wanted) }

  // Just a sample that would grow to over a million repeats is refused for its size.
  claim (fails TooManyPicks)
    == (order.allows_repeats
      and total_of(order.wanted) > 1_000_000
      and last find returned saved
      and (saved is not none) == order.is_top_up
      and would_grow(saved, order.wanted))
  claim if fails TooManyPicks(_) { draws.draw_sample never called }

  // No refusal saves anything, so none uses up the generator's numbers.
  claim if fails NoSuchSample
      or fails AlreadyDrawn
      or fails WouldShrink
      or fails TooManyPicks
      or fails TooFewFields
      or fails TooFewInDistrict {
    StoredList.commit never called
  }

  // A draw takes just what's missing. Without repeats, it's barred from just the earlier picks.
  claim before draws.draw_sample(missing, barred) {
    if order.wanted is :count(count) {
      last find returned saved
        and missing.count == count - count_of(saved)
        and missing.allows_repeats == order.allows_repeats
        and bars_just(barred, saved, order)
    }
  }

  // So does a survey, from the districts as they were. A new one is missing its whole plan.
  claim before plans.missing_from(drawn, asked) {
    last find returned saved and drawn == quotas_of(saved) and order.wanted == :plan(asked)
  }

  claim before draw_by_district(source, plan, allows_repeats, barred) {
    last find returned saved
      and last plans.missing_from returned missing
      and plan == missing
      and allows_repeats == order.allows_repeats
      and bars_just(barred, saved, order)
      and source.is_only_turned(districts)
      and if source.list.pages.is_faithful and districts.is_sound() { source.is_sound() }
  }

  // Nothing is logged until the whole round has been drawn, and then just its picks are.
  claim before record(_, owner, round) {
    owner == order.number
      and if order.wanted is :count(_) {
        last draws.draw_sample(missing, _) returned picks
          and round == Round { request: missing, picks }
      } else {
        draw_from_list never called
          and draw_by_district.calls.size == 1
          and any draw_by_district returned drawn { round == drawn.round }
      }
  }

  claim never uses draws.draw_sample except [draw_from_list, draw_by_district]

  // The answer is what was found, with any picks that were drawn and then committed after it.
  claim StoredList.commit.calls.size <= 1
  claim if succeeds {
    last find returned saved
      and ((saved == result.sample and StoredList.commit never called)
        or (last record(_, _, round) returned _
          and result.sample.number == order.number
          and result.sample.rounds == rounds_of(saved) + [round]
          and StoredList.commit returned _))
  }

  // The commit saves that round. The fields stay as they were, and so does every earlier pick.
  claim before StoredList.commit(committed) {
    last record(_, _, round) returned _
      and if committed.pages.is_faithful and is_ready(districts, order.wanted) {
        committed.is_stored()
          and adds_round(committed.catalog, districts.list.catalog, order.number, round)
          and identical(committed.plain, districts.list.plain)
          and identical(committed.catalog.lookups, districts.list.catalog.lookups)
      }
  }

  spec was = districts
  prove if was.is_sound() { was.list.is_stored() }

  var sample = order.resume_or_refuse(find(edit districts.list, order.number))
  missing = order.grow_or_refuse(sample)
    else return Answer { sample, traffic: districts.list.pages.traffic() }
  proof if districts.list.pages.is_faithful and was.is_sound() { stays_sound(was, districts) }

  (allows_repeats, barred) = (order.allows_repeats, sample.barred())
  var generator = Generator { state: districts.list.catalog.generator }
  var drawn = with Dice = edit generator {
    match take missing {
      :count(count) =>
        draw_from_list(take districts.list, Request { count, allows_repeats }, barred)
      :plan(plan) => draw_by_district(districts, plan, allows_repeats, barred)
    }
  }

  // The picks and the generator's next state go into the same transaction.
  drawn.list.catalog.generator = generator.state
  record(edit drawn.list, order.number, drawn.round)
  sample.rounds.push(take drawn.round)
  Answer { sample, traffic: drawn.list.commit(), left_out: drawn.left_out }
}

// Returns the sample that was found, or else one with no rounds. It refuses a top-up of nothing,
// and a sample that came from the other command or had `--repeats` the other way.
fn Order.resume_or_refuse(self, take found: Sample?) -> Sample {
  if found is none and @is_top_up { fail NoSuchSample { number: @number } }
  sample = found else return Sample { number: @number }
  if sample.is_survey() != (@wanted is :plan(_)) or sample.allows_repeats() != @allows_repeats {
    fail sample.already_drawn()
  }

  sample
}

// Returns the picks that the sample has to grow by, if any. It refuses to shrink one, to change a
// saved one except by a top-up, and to pass the limit on repeats.
fn Order.grow_or_refuse(self, sample: Sample) -> Wanted? {
  may_grow = @is_top_up or sample.rounds.is_empty()
  missing = sample.missing_from(@wanted) catch shrink {
    if not may_grow { fail sample.already_drawn() }
    fail shrink
  }

  if missing is none { return none }
  if not may_grow { fail sample.already_drawn() }
  if @allows_repeats and @wanted.total() > max_picks_with_repeats { fail TooManyPicks {} }
  missing
}

// Returns none if it has just what's wanted, and fails if it has more.
fn Sample.missing_from(self, wanted: Wanted) -> Wanted? {
  match wanted {
    :count(count) => {
      had = @count()
      if had > count { fail WouldShrink { number: @number, count: had } }
      if had == count { none } else { :count(count - had) }
    }
    :plan(plan) => {
      missing = plans.missing_from(@quotas(), plan) catch excess {
        fail WouldShrink { number: @number, count: excess.count, district: excess.district }
      }

      if missing.is_empty() { none } else { :plan(missing) }
    }
  }
}

// A round that isn't saved yet, and the list that was lent for it.
data Drawn { list: StoredList, round: Round, left_out: Whole = 0 }

fn draw_from_list(take list: StoredList, request: Request, barred: Set<Whole>) -> Drawn {
  var lent = LentList(list)
  picks = with Members = edit lent { draws.draw_sample(request, barred) }
  Drawn { list: lent.give_back(), round: Round { request, picks } }
}

fn draw_by_district(
  take districts: Districts,
  take plan: Plan,
  allows_repeats: Bool,
  barred: Set<Whole>,
) -> Drawn {
  // The districts are drawn in the plan's order, each for its own count and from its own fields.
  claim before LentDistrict.new(lender, district) {
    plan.get(draws.draw_sample.calls.size)?.district == district
      and lender.is_only_turned(districts)
      and if lender.list.pages.is_faithful and districts.is_sound() {
        lender.is_sound() and identical(lender.fields_in(district), districts.fields_in(district))
      }
  }

  claim before draws.draw_sample(request) {
    LentDistrict.new.calls.size == draws.draw_sample.calls.size + 1
      and plan.get(draws.draw_sample.calls.size)?.count == request.count
      and request.allows_repeats == allows_repeats
  }

  // Each district's draw is barred from just those of the barred fields that it has now.
  claim before draws.draw_sample(_, barred_here) {
    last LentDistrict.new(lender, district) returned _
      and if lender.list.pages.is_faithful and districts.is_sound() {
        every id: Whole {
          barred_here.has(id) == (barred.has(id) and districts.listed_district(id) == district)
        }
      }
  }

  // The round has every district's picks, and no others.
  claim if succeeds {
    draws.draw_sample.calls.size == plan.size
      and result.round.picks == drawn_so_far()
      and result.round.plan == plan
      and result.round.request.count == result.round.picks.size
      and result.round.request.allows_repeats == allows_repeats
  }

  claim if succeeds {
    result.list.is_only_read(districts.list)
      and if result.list.pages.is_faithful and districts.is_sound() { result.list.is_stored() }
  }

  // An earlier pick is barred where it is now, which may not be where it was drawn from.
  spec was = districts
  growing = plan.map(quota => quota.district)
  groups = districts.find_in(growing, barred)
  var picks = List<Pick>()
  for done, quota in plan {
    invariant districts.is_only_turned(was)
    invariant if districts.list.pages.is_faithful and was.is_sound() {
      every district in growing {
        was.has_just(district, barred, groups.get(district) else Set())
      }
    }

    invariant LentDistrict.new.calls.size == done
    invariant draws.draw_sample.calls.size == done and picks == drawn_so_far()

    proof if districts.list.pages.is_faithful and was.is_sound() { stays_sound(was, districts) }
    barred_here = groups.get(quota.district) else Set()
    prove if districts.list.pages.is_faithful and was.is_sound() {
      was.has_just(quota.district, barred, barred_here)
    } by {
      prove growing[done] == quota.district
    }

    var lent = LentDistrict(districts, quota.district)
    drawn = with Members = edit lent {
      draws.draw_sample(
        Request { count: quota.count, allows_repeats },
        barred_here,
      ) catch TooFewFields(few) {
        fail TooFewInDistrict { district: quota.district, eligible: few.eligible }
      }
    }

    picks.append(drawn)
    districts = lent.give_back()
  }

  proof if districts.list.pages.is_faithful and was.is_sound() { stays_sound(was, districts) }
  round = Round { request: Request { count: picks.size, allows_repeats }, picks, plan }
  Drawn { left_out: districts.left_out(), list: take districts.list, round }
}

// The rest are the words that the claims above use.
spec fn rounds_of(sample: Sample?) -> [Round] {
  if sample is some(drawn) { drawn.rounds } else { [] }
}

spec fn count_of(sample: Sample?) -> Int { rounds_of(sample).sum(round => round.picks.size) }

spec fn quotas_of(sample: Sample?) -> [Quota] { rounds_of(sample).flat_map(round => round.plan) }

spec fn has_picked(sample: Sample?, id: Whole) -> Bool {
  any pick in rounds_of(sample).flat_map(round => round.picks) { pick.field.id == id }
}

spec fn bars_just(barred: Set<Whole>, saved: Sample?, order: Order) -> Bool {
  every id: Whole {
    barred.has(id) == (not order.allows_repeats and has_picked(saved, id))
  }
}

spec fn total_of(wanted: Wanted) -> Int {
  match wanted {
    :count(count) => count
    :plan(plan) => plan.sum(quota => quota.count)
  }
}

spec fn has_exactly(sample: Sample, wanted: Wanted) -> Bool {
  match wanted {
    :count(count) => count_of(sample) == count
    :plan(plan) => every district: District {
      count_in(quotas_of(sample), district) == count_in(plan, district)
    }
  }
}

// An order with repeats fits what was saved, if anything was, and asks for more than that has.
spec fn would_grow(saved: Sample?, wanted: Wanted) -> Bool {
  if wanted is :count(count) {
    (if saved is some(sample) { sample.allows_repeats() and not sample.is_survey() } else { true })
      and count_of(saved) < count
  } else {
    last plans.missing_from returned missing and not missing.is_empty()
  }
}

// A draw relies only on the whole list, and a survey on the districts too.
spec fn is_ready(districts: Districts, wanted: Wanted) -> Bool {
  if wanted is :count(_) { districts.list.is_stored() } else { districts.is_sound() }
}

spec fn drawn_so_far() -> [Pick] {
  draws.draw_sample.calls.flat_map(call => call.result else [])
}

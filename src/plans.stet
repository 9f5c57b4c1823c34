// A plan says how many fields to draw from each district. Each of its lines is `DISTRICT COUNT`.
import ./classes { Whole }
import ./districts { District }
import ./draws { Count }
import ./lines { BadLine, whole }

pub data Quota { district: District, count: Count }

// Its districts are in rising order, so two plans are equal whatever the order of their lines.
pub type Plan = List<Quota>

pub data EmptyPlan {}

pub type PlanReader { counts: Map<District, Count> }

pub fn PlanReader.new() -> PlanReader { PlanReader { counts: Map() } }

fn parse(words: [[u8]]) -> Quota? {
  [district, count] = words else return none
  Quota { district: try whole(district), count: try Count.of(try whole(count)) }
}

pub fn PlanReader.add_line(edit self, number: Int, bytes: [u8], is_ended: Bool) {
  words = lines.words_of(number, bytes, is_ended) else return
  quota = parse(words) else fail BadLine { number, problem: :unreadable_quota }
  if @counts.has(quota.district) {
    fail BadLine { number, problem: :second_mention(quota.district) }
  }

  @counts[quota.district] = quota.count
}

pub fn PlanReader.plan(self) -> Plan {
  if @counts.is_empty() { fail EmptyPlan {} }
  @counts.map((district, count) => Quota { district, count }).sorted_by(quota => quota.district)
}

// A plan asks for fewer picks from this district than the `count` that have been drawn from it.
pub data Excess { district: District, count: Whole }

pub spec fn count_in(quotas: [Quota], district: District) -> Int {
  claim result >= 0

  quotas.sum(quota => if quota.district == district { quota.count } else { 0 })
}

// Returns what the plan asks for beyond what has been drawn, which may name a district many times.
pub fn missing_from(drawn: [Quota], plan: Plan) -> Plan {
  claim if fails Excess(excess) {
    excess.count == count_in(drawn, excess.district)
      and excess.count > count_in(plan, excess.district)
  }

  claim if succeeds {
    every district: District {
      count_in(drawn, district) + count_in(result, district) == count_in(plan, district)
    }
  }

  claim if succeeds {
    result.sum(quota => quota.count) <= plan.sum(quota => quota.count)
  }

  claim if drawn.is_empty() { succeeds and result == plan }

  // How many of each district's picks the plan hasn't asked for yet.
  var unmatched = Map<District, Whole>()
  for done, quota in drawn {
    invariant every district: District {
      (unmatched.get(district) else 0) == count_in(drawn[..done], district)
    }

    invariant every _, count in unmatched { count > 0 }
    invariant done > 0 or unmatched.is_empty()

    unmatched.get_or_insert(quota.district, 0) += quota.count
  }

  var missing = Plan()
  for done, quota in plan {
    invariant every district: District {
      beyond = count_in(drawn, district) - count_in(plan[..done], district)
      (unmatched.get(district) else 0) == max(beyond, 0)
        and count_in(missing, district) == max(-beyond, 0)
    }

    invariant every _, count in unmatched { count > 0 }
    invariant missing.sum(made => made.count) <= plan[..done].sum(made => made.count)
    invariant if drawn.is_empty() { unmatched.is_empty() and missing == plan[..done] }

    had = unmatched.swap_remove(quota.district) else 0
    if had > quota.count { unmatched[quota.district] = had - quota.count }
    if had < quota.count { missing.push(Quota { ..quota, count: quota.count - had }) }
  }

  district = unmatched.keys().min() else return missing
  fail Excess {
    district,
    count: drawn.sum(quota => if quota.district == district { quota.count } else { 0 }),
  }
}

// A plan says how many fields to draw from each district. Each of its lines is `DISTRICT COUNT`.
import ./districts { District }
import ./draws { Count }
import ./lines { BadLine, whole }

pub data Quota { district: District, count: Count }

// Its districts are in rising order, so two plans are equal whatever the order of their lines.
pub type Plan = List<Quota>

pub data EmptyPlan {}

pub type PlanReader { counts: Map<District, Count> }

pub fn PlanReader.new() -> PlanReader { PlanReader { counts: Map() } }

fn parse(words: [[u8]]) -> Quota? {
  [district, count] = words else return none
  Quota { district: try whole(district), count: try Count.of(try whole(count)) }
}

pub fn PlanReader.add_line(edit self, number: Int, bytes: [u8], is_ended: Bool) {
  words = lines.words_of(number, bytes, is_ended) else return
  quota = parse(words) else fail BadLine { number, problem: :unreadable_quota }
  if @counts.has(quota.district) {
    fail BadLine { number, problem: :second_mention(quota.district) }
  }

  @counts[quota.district] = quota.count
}

pub fn PlanReader.plan(self) -> Plan {
  if @counts.is_empty() { fail EmptyPlan {} }
  @counts.map((district, count) => Quota { district, count }).sorted_by(quota => quota.district)
}

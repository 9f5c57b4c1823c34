import system { FakeDisk }

// With 11 degrees of freedom, a fair tally is above this once in a thousand seeds.
const unlikely_chi_squared = 31.3

fn chi_squared(tally: [Int; 12]) -> F64 {
  expected = F64(tally.sum()) / 12.0
  tally.sum(seen => (F64(seen) - expected).powi(2) / expected)
}

// A field's frequency can't show a bias between neighboring tickets, such as comes from scaling a
// 64-bit number or a float to the limit. The remainders do.
test "rolls below a limit near 2^63 are even, in their high digits and in their low ones" {
  limit = each(3 << 61, Int.max_value() / 5 * 4, Int.max_value() / 3 * 2, Int.max_value())
  var generator = Generator { state: random.new(2027) }, high = [0; 12], low = [0; 12]
  for _ in 0..24_000 {
    roll = generator.below(limit)
    high[roll / limit.ceil_div(12)] += 1
    low[roll % 12] += 1
  }

  expect chi_squared(high) < unlikely_chi_squared and chi_squared(low) < unlikely_chi_squared
}

test "a larger sample that an earlier build saved is still found"
    with Fs, Disk, FileInfo, FileControl = FakeDisk.new() {
  set_time_limit(120s)
  request = Request { count: 1_000_001, allows_repeats: true }
  pick = Pick { field: Field { id: 7, weight: 40 }, total: 40 }
  round = Round { request, picks: List.filled(request.count, pick) }
  stored_list.create("list", 1)
  var opened = stored_list.open("list", :writing)
  record(edit opened, 50, round)
  _ = opened.commit()
  expect find_or_draw(
    stored_list.open("list", :writing),
    50,
    request,
    is_top_up: each(false, true),
  ).0 == Sample { number: 50, rounds: [round] }
}

type SmallNumber = Int where 0 <= it <= 2
type Picks = List<Pick> where 1 <= it.size <= 3
type SmallPlan = Plan where it.size <= 2

test "each sample reads back with its own rounds, in the place of its first" (
  rounds: List<(SmallNumber, Picks, SmallPlan, Bool)>,
) with Fs, Disk, FileInfo, FileControl = FakeDisk.new() {
  stored_list.create("list", 1)
  var opened = stored_list.open("list", :writing, 6), expected = List<Sample>()
  for (number, picks, plan, allows_repeats) in rounds {
    round = Round { request: Request { count: picks.size, allows_repeats }, picks, plan }
    record(edit opened, number, round)
    if expected.find_where(sample => sample.number == number) is some(at) {
      expected[at].rounds.push(round)
    } else {
      expected.push(Sample { number, rounds: [round] })
    }
  }

  _ = opened.commit()
  var reopened = stored_list.open("list", :reading, 6)
  expect all(edit reopened) == expected
  for number in 0..=2 {
    expect find(edit reopened, number) == expected.first_where(sample => sample.number == number)
  }
}

test "a link to itself, or to another sample's round, is damage"
    with Fs, Disk, FileInfo, FileControl = FakeDisk.new() {
  round = Round {
    request: Request { count: 1, allows_repeats: false },
    picks: [Pick { field: Field { id: 7, weight: 40 }, total: 40 }],
  }

  stored_list.create("list", 1)
  var opened = stored_list.open("list", :writing)
  record(edit opened, 1, round)
  opened.start_sample(2)
  opened.log([2, 0, each(0, 2)])
  record_round(edit opened, 2, round)
  expect find(edit opened, 2) fails Damaged { what: "the index is wrong about sample 2" }
}

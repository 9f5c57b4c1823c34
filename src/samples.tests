import system { FakeDisk }
import ./fields { Field }

// With 11 degrees of freedom, a fair tally is above this once in a thousand seeds.
const unlikely_chi_squared = 31.3

fn chi_squared(tally: [Int; 12]) -> F64 {
  expected = F64(tally.sum()) / 12.0
  tally.sum(seen => (F64(seen) - expected).powi(2) / expected)
}

// A field's frequency can't show a bias between neighboring tickets, such as comes from scaling a
// 64-bit number or a float to the limit. The remainders do.
test "rolls below a limit near 2^63 are even, in their high digits and in their low ones" {
  limit = each(3 << 61, Int.max_value() / 5 * 4, Int.max_value() / 3 * 2, Int.max_value())
  var generator = Generator { state: random.new(2027) }, high = [0; 12], low = [0; 12]
  for _ in 0..24_000 {
    roll = generator.below(limit)
    high[roll / limit.ceil_div(12)] += 1
    low[roll % 12] += 1
  }

  expect chi_squared(high) < unlikely_chi_squared and chi_squared(low) < unlikely_chi_squared
}

test "a larger sample that an earlier build saved is still found"
    with Fs, Disk, FileInfo, FileControl = FakeDisk.new() {
  set_time_limit(120s)
  request = Request { count: 1_000_001, allows_repeats: true }
  pick = Pick { field: Field { id: 7, weight: 40 }, total: 40 }
  round = Round { request, picks: List.filled(request.count, pick) }
  stored_list.create("list", 1)
  var opened = stored_list.open("list", :writing)
  record(edit opened, 50, round)
  _ = opened.commit()
  order = Order {
    number: 50,
    wanted: :count(request.count),
    allows_repeats: true,
    is_top_up: each(false, true),
  }

  expect find_or_draw(districts.open("list", :writing), order).sample
    == Sample { number: 50, rounds: [round] }
}

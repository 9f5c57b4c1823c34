import random
import ./plain_tables { PlainTables }

// Gives these rolls and then zeros, which any class accepts. It notes the limit of each roll.
type Script { rolls: List<Int>, limits: List<Int> = [] }

Script is Dice {
  fn below(edit self, limit: Int) -> Whole {
    @limits.push(limit)
    @rolls.get(@limits.size - 1) else 0
  }
}

type Seeded { rng: random.Rng }

Seeded is Dice {
  fn below(edit self, limit: Int) -> Whole { @rng.below(limit) }
}

type FromTables {}

FromTables is Members {
  fn class_totals(self) -> Totals {
    Tables.class_totals() catch _ { panic("plain lists can't fail") }
  }

  fn member_count(self, class: Class) -> Whole {
    Tables.member_count(class) catch _ { panic("plain lists can't fail") }
  }

  fn member(self, place: Place) -> Field { Tables.member(place) }
  fn place_of(self, id: Whole) -> Place? { Tables.place_of(id) }
}

with Tables = PlainTables.new()

// A field's id is its position.
fn list_fields(weights: [Int]) {
  for id, weight in weights { fields.set(Field { id, weight }) }
}

// Returns the last pick of a sample, and the limits of all the rolls that it took.
fn play(request: Request, rolls: [Int], barred: Set<Whole> = Set()) -> (Pick, List<Int>) {
  var script = Script { rolls }
  picks = with Dice = edit script, Members = FromTables {} { draw_sample(request, barred) }
  (picks[picks.size - 1], script.limits)
}

// Tries every way to roll a sample's last draw, after the rolls of its earlier ones, and expects
// each field's chance to be exactly its share of `weights`. Returns some rolls that lead to each
// field.
fn expect_exact_odds(
  request: Request,
  earlier: [Int],
  weights: [Int],
  barred: Set<Whole> = Set(),
) -> Map<Int, List<Int>> {
  total = play(request, earlier, barred).1[earlier.size]
  expect total == weights.sum()

  // For each first roll, how many of a try's outcomes pick each field.
  var tallies = List<List<Int>>(), ways = Map<Int, List<Int>>()
  for first in 0..total {
    var tally = List.filled(weights.size, 0)
    start = earlier + [first]
    (_, limits) = play(request, start, barred)
    for slot in 0..limits[start.size] {
      for ticket in 0..limits[start.size + 1] {
        rolls = start + [slot, ticket]
        (pick, used) = play(request, rolls, barred)
        if used.size == rolls.size {
          expect pick.field.weight == weights[pick.field.id] and pick.total == total
          tally[pick.field.id] += 1
          ways[pick.field.id] = rolls
        } else {
          // A refusal leads back to the same try.
          expect used == limits + limits[start.size..] and pick == play(request, start, barred).0
        }
      }
    }

    tallies.push(tally)
  }

  // The chances are added up over a common denominator.
  var common = 1
  for tally in tallies { common = common / common.gcd(tally.sum()) * tally.sum() }
  for id, weight in weights {
    expect tallies.sum(tally => tally[id] * (common / tally.sum())) == weight * common
  }

  ways
}

// Checks every draw of every order in which the fields can be picked.
fn expect_exact_samples(count: Int, earlier: [Int], weights: [Int], barred: Set<Whole> = Set()) {
  if weights.sum() == 0 { return }
  for id, rolls in expect_exact_odds(
    Request { count, allows_repeats: false },
    earlier,
    weights,
    barred,
  ) {
    var rest = copy weights
    rest[id] = 0
    expect_exact_samples(count + 1, rolls, rest, barred)
  }
}

type SmallWeight = Int where 0 <= it <= 9
type SmallList = List<SmallWeight> where it.size <= 6

test "every roll of a first draw adds up to exact odds" (small: SmallList) {
  weights = small.map(weight => Int(weight)) + [1]
  list_fields(weights)
  _ = expect_exact_odds(Request { count: 1, allows_repeats: false }, [], weights)
}

test "later draws have exact odds among the fields that are left" {
  weights: List<Int> = each([2, 3, 3, 2], [4, 0, 1, 7, 5])
  list_fields(weights)
  expect_exact_samples(1, [], weights)
}

// Three of the fields share a class, so they fill each other's holes. Field 5 isn't listed.
test "barred fields have no chance, and the others have exact odds" {
  var weights: List<Int> = [2, 3, 3, 0, 1]
  list_fields(weights)
  barred = Set<Whole>.of([each(0..=5), each(0..=5)])
  for id in barred {
    if id < weights.size { weights[id] = 0 }
  }

  expect_exact_samples(1, [], weights, barred)
}

test "barring a sample's picks carries on just as the sample would have" (seed: Int) {
  list_fields(List.filled_by(40, id => 1 + id * id % 13))
  whole = with Dice = Seeded { rng: random.new(seed) }, Members = FromTables {} {
    draw_sample(Request { count: 40, allows_repeats: false }, Set())
  }

  with Dice = Seeded { rng: random.new(seed) }, Members = FromTables {} {
    for done, pick in whole {
      barred = Set.of(whole[..done].map(earlier => earlier.field.id))
      expect draw_sample(Request { count: 1, allows_repeats: false }, barred) == [pick]
    }
  }
}

test "with repeats, an earlier pick changes nobody's odds" {
  list_fields([4, 0, 1, 7])
  _ = expect_exact_odds(Request { count: 2, allows_repeats: true }, [5, 1, 0], [4, 0, 1, 7])
}

test "the largest weights are drawn to their last ticket" {
  heavy = Int.max_value() - 1
  list_fields([heavy, 1])
  one = Request { count: 1, allows_repeats: false }
  expect play(one, [0]).0.field.id == 1
  expect play(one, [heavy, 0, heavy, 0, heavy - 1])
    == (
      Pick { field: Field { id: 0, weight: heavy }, total: heavy + 1 },
      [heavy + 1, 1, heavy + 1, 1, heavy + 1],
    )
}

test "a sample needs enough fields that weigh something" {
  list_fields([0])
  expect play(Request { count: 1, allows_repeats: each(true, false) }, []) fails TooFewFields {
    eligible: 0,
  }

  list_fields([0, 5, 9])
  expect play(Request { count: 3, allows_repeats: false }, []) fails TooFewFields { eligible: 2 }
  expect play(Request { count: 3, allows_repeats: true }, []).0.total == 14
  expect play(Request { count: 2, allows_repeats: false }, [], Set<Whole>.of([
    0, 2, 7,
  ])) fails TooFewFields { eligible: 1 }
}

test "a member in the wrong class is damage, and isn't tried forever" {
  list_fields([5])
  Tables.put_member(Place { class: 3, slot: 0 }, Field { id: 0, weight: 0 })
  expect play(Request { count: 1, allows_repeats: false }, []) fails Damaged { .. }
}

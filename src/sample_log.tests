import system { FakeDisk }

with Fs, Disk, FileInfo, FileControl = FakeDisk.new()

type SmallNumber = Int where 0 <= it <= 2
type Picks = List<Pick> where 1 <= it.size <= 3
type SmallPlan = Plan where it.size <= 2

test "each sample reads back with its own rounds, in the place of its first" (
  rounds: List<(SmallNumber, Picks, SmallPlan, Bool)>,
) {
  stored_list.create("list", 1)
  var opened = stored_list.open("list", :writing, 6), expected = List<Sample>()
  for (number, picks, plan, allows_repeats) in rounds {
    round = Round { request: Request { count: picks.size, allows_repeats }, picks, plan }
    record(edit opened, number, round)
    if expected.find_where(sample => sample.number == number) is some(at) {
      expected[at].rounds.push(round)
    } else {
      expected.push(Sample { number, rounds: [round] })
    }
  }

  _ = opened.commit()
  var reopened = stored_list.open("list", :reading, 6)
  expect all(edit reopened) == expected
  for number in 0..=2 {
    expect find(edit reopened, number) == expected.first_where(sample => sample.number == number)
  }
}

test "a link to itself, or to another sample's round, is damage" {
  round = Round {
    request: Request { count: 1, allows_repeats: false },
    picks: [Pick { field: Field { id: 7, weight: 40 }, total: 40 }],
  }

  stored_list.create("list", 1)
  var opened = stored_list.open("list", :writing)
  record(edit opened, 1, round)
  opened.start_sample(2)
  opened.log([2, 0, each(0, 2)])
  record_round(edit opened, 2, round)
  expect find(edit opened, 2) fails Damaged { what: "the index is wrong about sample 2" }
}

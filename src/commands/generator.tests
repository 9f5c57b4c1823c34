// Every sample and top-up carries on from the random numbers where the last one stopped.
import random
import server/scenarios { run_command }
import ./helpers/answers { failure, heading, picked_in }
import ./helpers/farms { farm, make_three_fields, with_farm, with_farm_of, with_twins }

test "the generator goes on from where the last sample left it" with scenarios {
  var together = "", apart = ""
  with_farm(() => {
    make_three_fields("twin")
    together = run_command("twin draw 1 20 --repeats").stdout
    apart = farm("draw 1 9 --repeats")

    // A refused draw uses up no random numbers.
    expect run_command("farm draw 2 4")
      == failure(1, "too few fields weigh more than 0: there are 3")
    expect run_command("farm picks 2") == failure(1, "there's no sample 2")
    expect run_command("farm draw 2 0").exit_code == 2
    apart += farm("draw 2 11 --repeats").trim_prefix(heading)
  })

  expect together.lines().size == 21 and apart.lines().size == 21
  expect picked_in(together).size == 20 and picked_in(together) == picked_in(apart)
}

test "surveys with one plan, and their top-ups, get fresh random numbers" with scenarios {
  with_twins("set 3 50 5\nset 7 40 5\nset 9 25 5\nset 12 10 5\n", () => {
    var apart = List<Int>()
    for number in 1..=3 {
      _ = farm("survey {number} --repeats", input: "5 3\n")
      apart += picked_in(farm("survey {number} --repeats --top-up", input: "5 8\n"))
    }

    expect apart.size == 24 and apart == picked_in(run_command("twin draw 1 24 --repeats").stdout)
  })
}

type OneOrTwo = Int where 1 <= it <= 2
type FewMore = Int where 0 <= it <= 2

// A command that draws a sample or tops it up, by so many picks from each of two districts.
data Growth { is_survey: Bool, repeats: Bool, number: OneOrTwo, more: [FewMore; 2] }

type Growths = List<Growth> where it.size <= 8

// Draws from fields that all weigh 7. So a pick takes three rolls: for the one class, for a member,
// and to accept it, which can't fail.
fn add_even_picks(
  edit picks: List<Int>,
  edit generator: random.Rng,
  urn: List<Int>,
  count: Int,
  repeats: Bool,
) {
  for _ in 0..count {
    var left = copy urn
    for id in picks {
      if not repeats and left.find(id) is some(at) { _ = left.swap_remove(at) }
    }

    _ = generator.below(7 * left.size)
    picks.push(left[generator.below(left.size)])
    _ = generator.below(7)
  }
}

test "all the samples and top-ups take their random numbers from one unbroken run" (
  growths: Growths,
) with scenarios {
  // Every kind of sample is drawn and then topped up, whatever is generated in between.
  every_kind = List.filled_by(4, at => Growth {
    is_survey: at < 2,
    repeats: at % 2 == 0,
    number: 1,
    more: [2, 1],
  })

  ids = List.filled_by(60, id => id)
  with_farm_of(ids.map(id => "set {id} 7 {id % 2}\n").join(""), () => {
    var generator = random.new(1), samples = Map<Int, List<Int>>()
    for Growth { is_survey, repeats, number, more } in every_kind
        + growths
        + every_kind
        + every_kind {
      sample = 4 * number + 2 * Int(is_survey) + Int(repeats)
      flags = "{if repeats { " --repeats" } else { "" }}"
        + if samples.has(sample) { " --top-up" } else { "" }
      var picks = samples.get(sample) else List<Int>(), plan = ""
      for district, count in more {
        urn = ids.filter(id => not is_survey or id % 2 == district)
        add_even_picks(edit picks, edit generator, urn, count, repeats)
        wanted = picks.count(id => id % 2 == district)
        if wanted > 0 { plan.add("{district} {wanted}\n") }
      }

      command = if is_survey { "survey {sample}" } else { "draw {sample} {picks.size}" }
      expect picked_in(run_command("farm {command}{flags}", input: plan).stdout) == picks
      if not picks.is_empty() { samples[sample] = picks }
    }
  })
}

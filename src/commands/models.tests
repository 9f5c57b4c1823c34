// Generated runs of commands, against plain maps of weights and districts.
import server/scenarios { CommandResult, run_command }
import ./helpers/actions { Action, Id, SampleNumber, SmallCount, Weight }
import ./helpers/answers {
  district_heading, failure, heading, left_out, picked_in, shrinks, survey_heading, too_few,
  too_few_left,
}
import ./helpers/farms { farm, with_farm, with_farm_of }

type Actions = List<Action> where it.size <= 16

// A sample as it has been announced. Only a survey has counts for its districts.
data Announced { repeats: Bool, output: Text, ids: List<Int> = [], counts: Map<Int, Int> = Map() }

// Returns those of the fields that the sample may still pick.
fn Announced.left_of(self, weights: Map<Int, Int>) -> Map<Int, Int> {
  var left = copy weights
  left.retain((id, weight) => weight > 0 and (@repeats or not @ids.has(id)))
  left
}

// Takes the next pick's field from the output. It has to be eligible, and its line is worked out.
fn Announced.add_pick(edit self, output: Str, number: Int, weights: Map<Int, Int>, ending: Str) {
  (eligible, draw) = (@left_of(weights), @ids.size + 1)
  id = picked_in(output).get(draw - 1) else panic("a pick has a field")
  weight = eligible.get(id) else panic("field {id} isn't eligible")
  @output.add("{number}\t{draw}\t{id}\t{weight}/{eligible.values().sum()}{ending}")
  @ids.push(id)
}

test "the tool agrees with a plain map of weights" (actions: Actions) with scenarios {
  with_farm(() => {
    var weights = Map<Int, Int>.of_pairs([(7, 40), (3, 50), (12, 10)])
    var drawn = Map<Int, Announced>()
    for action in actions {
      match action {
        :set(id, weight) => {
          _ = farm("set {id} {weight}")
          weights[id] = weight
        }
        :remove(id) => {
          is_listed = weights.swap_remove(id) is not none
          expect run_command("farm remove {id}").exit_code == if is_listed { 0 } else { 1 }
        }
        :draw(number, count, repeats) | :top_up(number, count, repeats) => {
          var sample = drawn.get(number) else Announced { repeats, output: heading }
          missing = count - sample.ids.size
          is_allowed = if action is :top_up(..) {
            drawn.has(number) and missing >= 0
          } else {
            not drawn.has(number) or missing == 0
          }

          needed = if repeats { min(missing, 1) } else { missing }
          if is_allowed and sample.repeats == repeats and needed <= sample.left_of(weights).size {
            output = farm(action.command())
            for _ in 0..missing { sample.add_pick(output, number, weights, "\n") }
            expect output == sample.output
            drawn[number] = sample
          } else {
            expect run_command("farm {action.command()}").exit_code == 1
          }
        }
      }
    }

    expect farm("list")
      == "field\tweight\n"
        + weights
          .map((id, weight) => (id, weight))
          .sorted()
          .map(((id, weight)) => "{id}\t{weight}\n")
          .join("")
    expect farm("picks")
      == heading + drawn.values().map(sample => sample.output.trim_prefix(heading)).join("")
    expect farm("check").contains("\n{weights.size}\t{weights.values().sum()}\t{drawn.size}\t")
  })
}

type SmallDistrict = Int where 0 <= it <= 2
type SmallPlan = List<(SmallDistrict, SmallCount)> where 1 <= it.size <= 3

type DistrictAction =
  | set(Id, Weight, SmallDistrict?)
  | remove(Id)
  | survey(SampleNumber, SmallPlan, repeats: Bool)
  | top_up(SampleNumber, SmallPlan, repeats: Bool)
  // Tops up every survey by one pick from this district, which a generated plan seldom does.
  | replace(SmallDistrict)

type DistrictActions = List<DistrictAction> where it.size <= 12

// Each field's weight and district, and each survey.
data Model { fields: Map<Int, (Int, Int?)> = Map(), surveys: Map<Int, Announced> = Map() }

// Returns the ids and weights of the district's fields that weigh something.
fn Model.eligible_in(self, district: Int?) -> Map<Int, Int> {
  Map.of_pairs(@fields.filter_map((id, (weight, home)) => {
    if home == district and weight > 0 { some((id, weight)) } else { none }
  }))
}

fn Model.district_table(self) -> Text {
  var text: Text = district_heading
  for district in [some(0), some(1), some(2), none] {
    count = @fields.count((_, (_, home)) => home == district)
    weights = @eligible_in(district).values()
    name = if district is some(number) { "{number}" } else { "none" }
    if count > 0 {
      text.add("{name}\t{count}\t{weights.size}\t{weights.sum()}\n")
    }
  }

  text
}

fn Model.expect_survey(edit self, number: Int, plan: [(Int, Int)], repeats: Bool, is_top_up: Bool) {
  result = run_command(
    "farm survey {number}{if repeats { " --repeats" } else { "" }}{if is_top_up { " --top-up" } else { "" }}",
    input: plan.map(((district, count)) => "{district} {count}\n").join(""),
  )
  asked = Map<Int, Int>.of_pairs(plan)
  if asked.size < plan.size {
    expect result.exit_code == 1 and result.stderr.contains("already in the plan")
    return
  }

  var sample = @surveys.get(number) else Announced { repeats, output: survey_heading }
  if is_top_up and not @surveys.has(number) {
    expect result == failure(1, "there's no sample {number}")
    return
  }

  if sample.repeats != repeats
      or (@surveys.has(number) and not is_top_up and sample.counts != asked) {
    expect result.exit_code == 1 and result.stderr.contains("already drawn")
    return
  }

  for district in sample.counts.keys().sorted() {
    if (asked.get(district) else 0) < sample.counts[district] {
      expect result == shrinks(number, sample.counts[district], district)
      return
    }
  }

  missing = plan.sorted()
    .map(((district, count)) => (district, count - (sample.counts.get(district) else 0)))
    .filter(((_, count)) => count > 0)
  for (district, count) in missing {
    has = sample.left_of(@eligible_in(district)).size
    if has < if repeats { 1 } else { count } {
      expect result == if is_top_up { too_few_left(district, has) } else { too_few(district, has) }
      return
    }
  }

  for (district, count) in missing {
    for _ in 0..count {
      sample.add_pick(result.stdout, number, @eligible_in(district), "\t{district}\n")
    }
  }

  missed = if missing.is_empty() { 0 } else { @eligible_in(none).size }
  expect result == CommandResult {
    stdout: sample.output,
    stderr: if missed > 0 { left_out(missed) } else { "" },
  }

  sample.counts = asked
  @surveys[number] = sample
}

test "surveys agree with a plain map of weights and districts" (actions: DistrictActions)
    with scenarios {
  with_farm_of(List.filled_by(9, id => "set {id} {1 + id} {id % 3}\n").join(""), () => {
    var model = Model {}
    for id in 0..9 { model.fields[id] = (1 + id, id % 3) }

    // This one has no generated number, so there's always a survey to replace a pick of.
    model.expect_survey(9, [(0, 1), (2, 2)], false, false)
    for action in actions {
      match action {
        :set(id, weight, some(district)) => {
          _ = farm("set {id} {weight} {district}")
          model.fields[id] = (weight, district)
        }
        :set(id, weight, none) => {
          _ = farm("set {id} {weight}")
          model.fields[id] =
            (weight, if model.fields.get(id) is some((_, home)) { home } else { none })
        }
        :remove(id) => {
          is_listed = model.fields.swap_remove(id) is not none
          expect run_command("farm remove {id}").exit_code == if is_listed { 0 } else { 1 }
        }
        :survey(number, plan, repeats) | :top_up(number, plan, repeats) => model.expect_survey(
          number,
          plan.map(((district, count)) => (Int(district), Int(count))),
          repeats,
          action is :top_up(..),
        )
        :replace(district) => for number, sample in copy model.surveys {
          var counts = copy sample.counts
          counts.increment(district)
          model.expect_survey(number, counts.into_list(), sample.repeats, true)
        }
      }
    }

    expect farm("districts") == model.district_table()
    expect farm("picks --districts")
      == survey_heading
        + model.surveys.values().map(sample => sample.output.trim_prefix(survey_heading)).join("")
    expect farm("check").contains("\n{model.fields.size}\t")
  })
}

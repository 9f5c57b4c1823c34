// Commands that run at the same time act as if they took turns.
import server/scenarios { check_concurrent }
import ./helpers/farms {
  district_state, state, top_ups, with_districted_farm, with_farm, with_machine,
  with_started_samples,
}

test "only one of two inits at once makes the list" with scenarios {
  with_machine(() => check_concurrent("farm init --seed 1", "farm init --seed 2"))
}

table Concurrent | arguments: Str {
  set            | "farm set 7 1000"
  remove         | "farm remove 3"
  draw           | "farm draw 1 2"
  other_draw     | "farm draw 2 2"
  picks          | "farm picks"
  check          | "farm check"
}

test "two commands at once act as if one ran after the other" (
  first: Concurrent,
  second: Concurrent,
) with scenarios {
  with_farm(() => check_concurrent(first.arguments, second.arguments, reads: state))
}

test "a survey at the same time as another command acts as if they took turns" with scenarios {
  other = each(
    "farm set 7 11 20",
    "farm remove 12",
    "farm survey 1 plan",
    "farm survey 2 plan",
    "farm draw 1 3",
  )
  with_districted_farm(() => check_concurrent("farm survey 1 plan", other, reads: district_state))
}

test "a top-up at the same time as another command acts as if they took turns" with scenarios {
  top_up = top_ups[each(0, 1)]
  other = each(top_ups[0], top_ups[1], "draw 1 2 --top-up", "set 12 11 5", "picks")
  with_started_samples(
    () => check_concurrent("farm {top_up}", "farm {other}", reads: district_state)
  )
}

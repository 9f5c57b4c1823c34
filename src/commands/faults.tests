// Kills, power cuts and disk errors: a change is whole or absent, and an announced pick stands.
import server/scenarios { check_all_or_nothing, run_command }
import ./helpers/farms {
  DistrictChange, district_state, farm, make_three_fields, state, top_ups, with_districted_farm,
  with_farm, with_machine, with_saved_farm, with_started_samples,
}

table Change | arguments: Str    | input: Str {
  reweigh    | "farm set 7 41"   | ""
  move       | "farm set 7 1000" | ""
  remove     | "farm remove 12"  | ""
  batch      | "farm apply"      | "set 1 1\nset 12 60\nset 2 2\n"
  draw       | "farm draw 1 2"   | ""
}

test "whatever fails, a change is made whole or not at all" with scenarios {
  change = each(Change.all)
  with_farm(() => check_all_or_nothing(change.arguments, input: change.input, reads: state))
}

test "whatever fails, an earlier build's folder gains its ledger whole or not at all"
    with scenarios {
  with_saved_farm(1, () => check_all_or_nothing("farm set 1 2", reads: [
    "farm get 1", "farm check",
  ]))
}

test "whatever fails, a list is made whole or not at all" with scenarios {
  with_machine(() => check_all_or_nothing("farm init --seed 1", reads: state))
}

test "whatever fails, the picks and the generator are saved together" with scenarios {
  with_farm(() => {
    make_three_fields("twin")
    undisturbed = ["1", "2"].map(number => run_command("twin draw {number} 12 --repeats").stdout)

    simulate(() => _ = run_command("farm draw 1 12 --repeats"))
    expect farm("draw 1 12 --repeats") == undisturbed[0]
    expect farm("draw 2 12 --repeats") == undisturbed[1]
  })
}

test "whatever fails, an announced pick stands" with scenarios {
  with_farm(() => {
    // The picks may be announced by the draw, or by a reader that comes after it was stopped.
    drawn = simulate(() => run_command("farm draw 1 2").stdout)
    announced = run_command("farm picks 1").stdout
    expect announced.starts_with(drawn)

    // No redraw from the corrected list could give the same picks.
    scenarios.power_loss()
    _ = farm("apply", input: "remove 3\nremove 7\nremove 12\nset 1 1\nset 2 1\n")
    if announced != "" { expect farm("draw 1 2") == announced }
    expect farm("check").starts_with("fields\ttotal\tsamples\tpages\n2\t2\t")
  })
}

test "whatever fails, a move or a survey is made whole or not at all" with scenarios {
  change = each(DistrictChange.all)
  with_districted_farm(() => check_all_or_nothing(change.arguments, reads: district_state))
}

test "whatever fails, every district's picks and the generator are saved together" with scenarios {
  with_districted_farm(() => {
    scenarios.write_file("plan", "20 9\n5 9\n")
    undisturbed =
      ["1", "2"].map(number => run_command("twin survey {number} plan --repeats").stdout)

    simulate(() => _ = run_command("farm survey 1 plan --repeats"))
    expect farm("survey 1 plan --repeats") == undisturbed[0]
    expect farm("survey 2 plan --repeats") == undisturbed[1]
  })
}

test "whatever fails, a survey's announced picks stand after their fields have moved"
    with scenarios {
  with_districted_farm(() => {
    drawn = simulate(() => run_command("farm survey 1 plan").stdout)
    announced = run_command("farm picks 1 --districts").stdout
    expect announced.starts_with(drawn)

    scenarios.power_loss()
    _ = farm("apply", input: "set 7 1 20\nset 3 1 20\nset 12 1 5\nset 15 1 5\n")
    if announced != "" { expect farm("survey 1 plan") == announced }
  })
}

test "whatever fails, a top-up is saved whole or not at all" with scenarios {
  top_up = top_ups[each(0, 1)]
  with_started_samples(() => check_all_or_nothing("farm {top_up}", reads: district_state))
}

test "whatever fails, a top-up that's run again adds its picks just once" with scenarios {
  top_up = top_ups[each(0, 1)]
  with_started_samples(() => {
    undisturbed = run_command("twin {top_up}").stdout
    announced = simulate(() => run_command("farm {top_up}").stdout)
    expect undisturbed.starts_with(announced) and undisturbed.lines().size == 4
    expect farm(top_up) == undisturbed
    for command in ["draw 3 12 --repeats", "picks --districts", "check"] {
      expect farm(command) == run_command("twin {command}").stdout
    }
  })
}

// These tests run the real main on a simulated machine.
import file_details
import io
import server/scenarios { CommandResult, check_all_or_nothing, check_concurrent, run_command }
import ./commands/helpers/answers { failure }
import ./commands/helpers/farms {
  DistrictChange, district_state, farm, make_three_fields, state, top_ups, with_blank_farm,
  with_districted_farm, with_farm, with_machine, with_saved_farm, with_started_samples,
}
import ./commands/helpers/files { journal_between, pages_of_farm }

test "a change says how many pages it touched" with scenarios {
  with_farm(() => {
    expect run_command("farm set 7 41 --stats")
      == CommandResult { stderr: "pages read: 4, written: 3\n" }
  })
}

test "even in a small list, districts don't treble the pages" with scenarios {
  with_districted_farm(() => {
    expect run_command("farm set 7 41 --stats").stderr == "pages read: 6, written: 4\n"
    expect run_command("farm set 7 41 6 --stats").stderr == "pages read: 8, written: 7\n"
    expect run_command("farm survey 1 --stats", input: "5 1\n").stderr
      == "pages read: 4, written: 4\n"
  })
}

test "a command counts the pages of a journal that was left" with scenarios {
  with_blank_farm(() => {
    blank = pages_of_farm()
    _ = farm("apply", input: "set 1 1\nset 2 2\nset 3 4\nset 4 8\nset 5 16\n")
    scenarios.write_file("farm/journal", journal_between(blank, pages_of_farm()))

    // It reads the journal's heading and eight pages, and the file's page 0.
    expect run_command("farm set 5 17 --stats").stderr == "pages read: 10, written: 8\n"
  })
}

table Change | arguments: Str    | input: Str {
  reweigh    | "farm set 7 41"   | ""
  move       | "farm set 7 1000" | ""
  remove     | "farm remove 12"  | ""
  batch      | "farm apply"      | "set 1 1\nset 12 60\nset 2 2\n"
  draw       | "farm draw 1 2"   | ""
}

test "whatever fails, a change is made whole or not at all" with scenarios {
  change = each(Change.all)
  with_farm(() => check_all_or_nothing(change.arguments, input: change.input, reads: state))
}

test "whatever fails, an earlier build's folder gains its ledger whole or not at all"
    with scenarios {
  with_saved_farm(1, () => check_all_or_nothing("farm set 1 2", reads: [
    "farm get 1", "farm check",
  ]))
}

test "whatever fails, a list is made whole or not at all" with scenarios {
  with_machine(() => check_all_or_nothing("farm init --seed 1", reads: state))
}

test "whatever fails, the picks and the generator are saved together" with scenarios {
  with_farm(() => {
    make_three_fields("twin")
    undisturbed = ["1", "2"].map(number => run_command("twin draw {number} 12 --repeats").stdout)

    simulate(() => _ = run_command("farm draw 1 12 --repeats"))
    expect farm("draw 1 12 --repeats") == undisturbed[0]
    expect farm("draw 2 12 --repeats") == undisturbed[1]
  })
}

test "whatever fails, an announced pick stands" with scenarios {
  with_farm(() => {
    // The picks may be announced by the draw, or by a reader that comes after it was stopped.
    drawn = simulate(() => run_command("farm draw 1 2").stdout)
    announced = run_command("farm picks 1").stdout
    expect announced.starts_with(drawn)

    // No redraw from the corrected list could give the same picks.
    scenarios.power_loss()
    _ = farm("apply", input: "remove 3\nremove 7\nremove 12\nset 1 1\nset 2 1\n")
    if announced != "" { expect farm("draw 1 2") == announced }
    expect farm("check").starts_with("fields\ttotal\tsamples\tpages\n2\t2\t")
  })
}

table Concurrent | arguments: Str {
  set            | "farm set 7 1000"
  remove         | "farm remove 3"
  draw           | "farm draw 1 2"
  other_draw     | "farm draw 2 2"
  picks          | "farm picks"
  check          | "farm check"
}

test "two commands at once act as if one ran after the other" (
  first: Concurrent,
  second: Concurrent,
) with scenarios {
  with_farm(() => check_concurrent(first.arguments, second.arguments, reads: state))
}

test "whatever fails, a move or a survey is made whole or not at all" with scenarios {
  change = each(DistrictChange.all)
  with_districted_farm(() => check_all_or_nothing(change.arguments, reads: district_state))
}

test "a survey at the same time as another command acts as if they took turns" with scenarios {
  other = each(
    "farm set 7 11 20",
    "farm remove 12",
    "farm survey 1 plan",
    "farm survey 2 plan",
    "farm draw 1 3",
  )
  with_districted_farm(() => check_concurrent("farm survey 1 plan", other, reads: district_state))
}

test "whatever fails, every district's picks and the generator are saved together" with scenarios {
  with_districted_farm(() => {
    scenarios.write_file("plan", "20 9\n5 9\n")
    undisturbed =
      ["1", "2"].map(number => run_command("twin survey {number} plan --repeats").stdout)

    simulate(() => _ = run_command("farm survey 1 plan --repeats"))
    expect farm("survey 1 plan --repeats") == undisturbed[0]
    expect farm("survey 2 plan --repeats") == undisturbed[1]
  })
}

test "whatever fails, a survey's announced picks stand after their fields have moved"
    with scenarios {
  with_districted_farm(() => {
    drawn = simulate(() => run_command("farm survey 1 plan").stdout)
    announced = run_command("farm picks 1 --districts").stdout
    expect announced.starts_with(drawn)

    scenarios.power_loss()
    _ = farm("apply", input: "set 7 1 20\nset 3 1 20\nset 12 1 5\nset 15 1 5\n")
    if announced != "" { expect farm("survey 1 plan") == announced }
  })
}

fn hard_linked(folder: Str) -> CommandResult {
  failure(
    3,
    "{folder}/pages has more than one hard link, so a change would reach another folder too;"
      + " replace it with a copy",
  )
}

test "a list whose pages have another hard link is only read, until they're parted" with scenarios {
  with_started_samples(() => {
    before = pages_of_farm()
    io.make_folders("backup")
    file_details.make_hard_link("farm/pages", "backup/pages")
    for folder in ["farm", "backup"] {
      for command in [
        "set 7 41",
        "remove 7",
        "remove 8",
        "apply",
        "draw 1 1",
        "draw 3 1",
        "survey 3 plan",
        top_ups[0],
        top_ups[1],
      ] {
        expect run_command("{folder} {command}") == hard_linked(folder)
      }

      for command in ["list", "get 7", "picks", "picks 1", "classes", "districts", "check"] {
        result = run_command("{folder} {command}")
        expect result.exit_code == 0 and result == run_command("twin {command}")
      }

      expect io.list_names("./{folder}") == ["pages"] and pages_of_farm() == before
    }

    io.copy_file("backup/pages", "backup/copy")
    io.rename("backup/copy", "backup/pages")
    expect farm("set 7 41") == "" and run_command("backup set 3 51") == CommandResult {}
    expect farm("get 3") == "50\n" and run_command("backup get 7").stdout == "40\n"
  })
}

test "whatever fails, a top-up is saved whole or not at all" with scenarios {
  top_up = top_ups[each(0, 1)]
  with_started_samples(() => check_all_or_nothing("farm {top_up}", reads: district_state))
}

test "whatever fails, a top-up that's run again adds its picks just once" with scenarios {
  top_up = top_ups[each(0, 1)]
  with_started_samples(() => {
    undisturbed = run_command("twin {top_up}").stdout
    announced = simulate(() => run_command("farm {top_up}").stdout)
    expect undisturbed.starts_with(announced) and undisturbed.lines().size == 4
    expect farm(top_up) == undisturbed
    for command in ["draw 3 12 --repeats", "picks --districts", "check"] {
      expect farm(command) == run_command("twin {command}").stdout
    }
  })
}

test "a top-up at the same time as another command acts as if they took turns" with scenarios {
  top_up = top_ups[each(0, 1)]
  other = each(top_ups[0], top_ups[1], "draw 1 2 --top-up", "set 12 11 5", "picks")
  with_started_samples(
    () => check_concurrent("farm {top_up}", "farm {other}", reads: district_state)
  )
}

test "only one of two inits at once makes the list" with scenarios {
  with_machine(() => check_concurrent("farm init --seed 1", "farm init --seed 2"))
}

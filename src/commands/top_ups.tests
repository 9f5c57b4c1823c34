// Adding picks to a draw or a survey.
import server/scenarios { CommandResult, run_command }
import ./helpers/answers {
  cut_short, failure, heading, left_out, shrinks, survey_heading, too_few_left,
}
import ./helpers/farms {
  farm, with_blank_farm, with_farm, with_farm_of, with_spring_farm, with_twins,
}
import ./helpers/files { pages_of_farm }

test "a top-up adds other fields, and the sample then answers only to its new count"
    with scenarios {
  with_farm(() => {
    first = farm("draw 5 1")
    expect first == heading + "5\t1\t3\t50/100\n"
    other = farm("draw 2 1").trim_prefix(heading)
    _ = farm("apply", input: "set 3 900\nset 7 0\n")
    second = farm("draw 5 2 --top-up")
    expect second == first + "5\t2\t12\t10/10\n"

    // A field that's removed and set again is still the one that was picked.
    _ = farm("apply", input: "remove 3\nremove 12\nset 12 70\nset 7 4\n")
    whole = farm("draw 5 3 --top-up")
    expect whole == second + "5\t3\t7\t4/4\n"

    before = pages_of_farm()
    for again in ["draw 5 3 --top-up", "draw 5 3", "picks 5"] { expect farm(again) == whole }
    for count in [1, 2, 4] {
      expect run_command("farm draw 5 {count}")
        == failure(1, "sample 5 was already drawn, with a count of 3 and without --repeats")
    }

    expect pages_of_farm() == before
    expect farm("picks") == whole + other
    expect farm("check").contains("\n2\t74\t2\t")
  })
}

test "a sample that's topped up at once is the one that a larger count would have given"
    with scenarios {
  flag = each("", " --repeats")
  batch = List.filled_by(30, id => "set {id} {1 + id * id % 13}\n").join("")
  with_twins(batch, () => {
    _ = farm("draw 1 5{flag}")
    for count in [6, 7, 20] { _ = farm("draw 1 {count} --top-up{flag}") }
    expect farm("draw 1 30 --top-up{flag}") == run_command("twin draw 1 30{flag}").stdout
    expect farm("draw 2 9") == run_command("twin draw 2 9").stdout
  })
}

test "a draw's top-up that's refused changes nothing" with scenarios {
  with_farm(() => {
    for command in ["draw 1 2", "draw 2 2 --repeats", "set 9 0"] { _ = farm(command) }
    before = pages_of_farm()
    for (request, message) in [
      ("3 1", "there's no sample 3"),
      ("1 1", "a top-up can't drop picks, and sample 1 has a count of 2"),
      ("1 2 --repeats", "sample 1 was already drawn, with a count of 2 and without --repeats"),
      ("2 3", "sample 2 was already drawn, with a count of 2 and with --repeats"),
      ("2 1000001 --repeats", "a sample with --repeats may have at most 1000000 picks"),
      ("1 4", "too few fields are left for the missing picks: there are 1"),
      ("1 {Int.max_value()}", "too few fields are left for the missing picks: there are 1"),
    ] {
      expect run_command("farm draw {request} --top-up") == failure(1, message)
    }

    expect pages_of_farm() == before

    // A sample that's missing nothing needs no fields.
    _ = farm("apply", input: "remove 3\nremove 7\nremove 12\n")
    expect farm("draw 2 2 --repeats --top-up") == farm("picks 2")
    expect run_command("farm draw 2 3 --repeats --top-up")
      == failure(1, "too few fields are left for the missing picks: there are 0")
  })
}

test "a survey and a draw are topped up, and keep their places among the samples" with scenarios {
  batch = "set 3 50 5\nset 7 40 5\nset 9 25 20\nset 15 8 20\nset 12 10 31\nset 21 0 31\n"
  with_farm_of(batch, () => {
    drawn = "8\t1\t7\t40/133\n8\t2\t9\t25/93\n8\t3\t12\t10/68\n8\t4\t3\t50/58\n"
    expect farm("draw 8 4") == heading + drawn
    expect farm("survey 2", input: "5 1\n") == survey_heading + "2\t1\t3\t50/90\t5\n"
    expect run_command("farm survey 2 --top-up", input: "5 2\n31 2\n") == too_few_left(31, 1)

    scenarios.write_file("plan", "31 1\n5 2\n")
    surveyed = "2\t1\t3\t50/90\t5\n2\t2\t7\t40/40\t5\n2\t3\t12\t10/10\t31\n"
    expect farm("survey 2 plan --top-up") == survey_heading + surveyed
    whole = drawn + "8\t5\t15\t8/8\n"
    expect farm("draw 8 5 --top-up") == heading + whole
    expect farm("picks --districts") == survey_heading + whole.replace("\n", "\tall\n") + surveyed
  })
}

test "a top-up renumbers no pick, and doesn't pick one again in its new district" with scenarios {
  with_spring_farm(() => {
    first = run_command("farm survey 1", input: "5 1\n20 1\n").stdout
    expect first == survey_heading + "1\t1\t7\t44/44\t5\n1\t2\t12\t11/11\t20\n"

    // The two picks move to lower districts, and leave district 20 with no eligible field.
    _ = farm("apply", input: "set 7 900 2\nset 12 800 5\nset 1 3 2\nset 2 4 5\n")
    expect run_command("farm survey 1 --top-up", input: "2 2\n5 2\n20 1\n") == too_few_left(2, 1)
    expect run_command("farm survey 1 --top-up", input: "2 1\n5 3\n20 1\n") == too_few_left(5, 1)
    plan = "2 1\n5 2\n20 1\n"
    whole = first + "1\t3\t1\t3/3\t2\n1\t4\t2\t4/4\t5\n"
    expect run_command("farm survey 1 --top-up", input: plan)
      == CommandResult { stdout: whole, stderr: left_out(1) }

    // With nothing missing there's no warning, and the sample answers only to its new plan.
    before = pages_of_farm()
    for again in ["survey 1 --top-up", "survey 1"] { expect farm(again, input: plan) == whole }
    for other in ["5 1\n20 1\n", "2 1\n5 1\n", "2 2\n5 2\n20 1\n"] {
      expect run_command("farm survey 1", input: other) == failure(
        1,
        "sample 1 was already drawn by a survey's plan, with a count of 4 and without --repeats",
      )
    }

    expect pages_of_farm() == before
  })
}

test "a list at the largest total is surveyed, corrected and topped up, but not by a draw"
    with scenarios {
  with_blank_farm(() => {
    batch = "set 1 1 5\nset 2 2 5\nset 3 3 20\nset 4 4\nset 5 0 5\nset 6 9223372036854775797 9\n"
    expect farm("apply", input: batch) == ""
    expect run_command("farm set 5 1")
      == failure(1, "the total weight would be above 9223372036854775807")
    expect farm("classes")
      == "weights\tfields\ttotal\n0-0\t1\t0\n1-1\t1\t1\n2-3\t2\t5\n4-7\t1\t4\n"
        + "4611686018427387904-9223372036854775807\t1\t9223372036854775797\n"

    first = survey_heading + "1\t1\t3\t3/3\t20\n"
    expect run_command("farm survey 1", input: "20 1\n")
      == CommandResult { stdout: first, stderr: left_out(1) }
    expect farm("apply", input: "remove 6\nset 3 900 5\nremove 2\n") == ""
    expect run_command("farm survey 1 --top-up", input: "5 1\n20 1\n")
      == CommandResult { stdout: first + "1\t2\t1\t1/1\t5\n", stderr: left_out(1) }
    expect run_command("farm draw 1 3 --top-up") == failure(
      1,
      "sample 1 was already drawn by a survey's plan, with a count of 2 and without --repeats",
    )
  })
}

test "a survey's top-up that's refused changes nothing" with scenarios {
  most = Int.max_value()
  too_many = failure(1, "a sample with --repeats may have at most 1000000 picks")
  taken = failure(
    1,
    "sample 1 was already drawn by a survey's plan, with a count of 3 and with --repeats",
  )
  with_spring_farm(() => {
    _ = farm("remove 15")
    _ = farm("survey 1 --repeats", input: "5 1\n20 2\n")
    _ = farm("survey 2", input: "5 1\n")
    _ = farm("draw 3 1")
    before = pages_of_farm()
    for (command, plan, refusal) in [
      ("survey 4", "5 1\n", failure(1, "there's no sample 4")),
      ("survey 1 --repeats", "5 9\n20 1\n", shrinks(1, 2, 20)),
      ("survey 1 --repeats", "20 9\n", shrinks(1, 1, 5)),
      ("survey 1", "5 1\n20 2\n", taken),
      ("draw 1 {each(3, 4)} --repeats", "", taken),
      (
        "survey 3",
        "5 1\n",
        failure(1, "sample 3 was already drawn, with a count of 1 and without --repeats"),
      ),
      ("survey 1 --repeats", "5 1\n20 1000000\n", too_many),
      ("survey 1 --repeats", "5 {most}\n20 {most}\n", too_many),
      ("survey 1 --repeats", "5 2\n20 2\n31 1\n32 1\n", too_few_left(31, 0)),
      ("survey 2", "5 {most}\n20 {most}\n", too_few_left(5, 0)),
      ("survey 2", "4 1\n5 2\n", too_few_left(4, 0)),
      ("survey 2", "5 1\n20 1", cut_short(2)),
    ] {
      expect run_command("farm {command} --top-up", input: plan) == refusal
    }

    expect pages_of_farm() == before
  })
}

// Samples that are drawn district by district, by a plan.
import server/scenarios { CommandResult, run_command }
import ./helpers/answers { bare_cr, cut_short, failure, heading, left_out, survey_heading, too_few }
import ./helpers/farms { farm, with_spring_farm }
import ./helpers/files { pages_of_farm }

const unreadable_quota =
  "expected `DISTRICT COUNT`, with whole numbers below 2^63 and a count of at least 1"

test "a survey draws district by district, and no later move changes it" with scenarios {
  with_spring_farm(() => {
    expect run_command("farm survey 1", input: "31 1\n5 1\n20 2\n") == too_few(20, 1)
    scenarios.write_file("plan", "# spring\n20 2\n\n5 1\n")
    table = survey_heading + "1\t1\t7\t44/44\t5\n1\t2\t12\t11/11\t20\n1\t3\t12\t11/11\t20\n"
    expect run_command("farm survey 1 plan --repeats")
      == CommandResult { stdout: table, stderr: left_out(1) }

    expect farm("set 7 30 20") == ""
    expect farm("survey 1 --repeats", input: "5 1\r\n20 2\r\n") == table
    expect farm("list --districts")
      == "field\tweight\tdistrict\n3\t0\t20\n7\t30\t20\n9\t0\t20\n12\t11\t20\n15\t6\tnone\n"

    // A draw still covers the whole list.
    expect farm("apply", input: "set 7 0\nremove 12\n") == ""
    expect farm("draw 2 1") == heading + "2\t1\t15\t6/6\n"
    expect farm("picks 1 --districts") == table
    expect farm("picks --districts") == table + "2\t1\t15\t6/6\tall\n"
    expect farm("picks")
      == heading + "1\t1\t7\t44/44\n1\t2\t12\t11/11\n1\t3\t12\t11/11\n2\t1\t15\t6/6\n"
    expect farm("check").contains("\n4\t6\t2\t")
  })
}

test "a survey warns only of eligible fields that have no district" with scenarios {
  with_spring_farm(() => {
    _ = farm("apply", input: "set 15 0\n")
    _ = farm("survey 1 -", input: "5 1\n")
    _ = farm("apply", input: "set 15 1\nset 16 1\nset 17 0\n")
    expect run_command("farm survey 2", input: "5 1\n").stderr == left_out(2)
  })
}

test "a survey that's refused changes nothing" with scenarios {
  most = Int.max_value()
  too_many = failure(1, "a sample with --repeats may have at most 1000000 picks")
  with_spring_farm(() => {
    _ = farm("apply", input: "set 1 0 8\nset 2 9 9\nremove 2\n")
    before = pages_of_farm()
    for (flag, plan, refusal) in [
      ("", "31 1\n5 1\n", too_few(31, 0)),
      ("", "20 {most}\n5 {most}\n", too_few(5, 1)),
      ("--repeats", "5 9\n8 1\n", too_few(8, 0)),
      ("--repeats", "5 9\n9 1\n", too_few(9, 0)),
      ("--repeats", "5 500000\n20 500001\n", too_many),
      ("--repeats", "5 {most}\n20 {most}\n31 3\n", too_many),
      ("", "", failure(1, "the plan is empty; each line should be `DISTRICT COUNT`")),
      ("", "5 1\n20 0\n", failure(1, "line 2: {unreadable_quota}")),
      ("", "5 1\n\n5 1\n", failure(1, "line 3: district 5 is already in the plan")),
      ("", "5 1\n20 1", cut_short(2)),
      ("", "5 1\n# the nor", cut_short(2)),
      ("", "# 5 1\r20 1\n", failure(1, "line 1: {bare_cr}")),
    ] {
      expect run_command("farm survey 1 {flag}".trim(), input: plan) == refusal
    }

    expect run_command("farm survey 1 fall") == failure(3, "fall: no such file or folder")
    expect pages_of_farm() == before
  })
}

test "a sample's number answers only to the request that drew it" with scenarios {
  with_spring_farm(() => {
    _ = farm("remove 15")
    _ = farm("survey 1 --repeats", input: "5 1\n20 2\n")
    _ = farm("draw 2 1")
    taken = failure(
      1,
      "sample 1 was already drawn by a survey's plan, with a count of 3 and with --repeats",
    )
    for plan in ["5 2\n20 1\n", "5 1\n21 2\n", "20 3\n", "5 1\n20 2\n21 1\n", "5 2000000\n"] {
      expect run_command("farm survey 1 --repeats", input: plan) == taken
    }

    expect run_command("farm survey 1", input: "5 1\n20 2\n") == taken
    expect run_command("farm draw 1 3 --repeats") == taken
    expect run_command("farm survey 2", input: "5 1\n")
      == failure(1, "sample 2 was already drawn, with a count of 1 and without --repeats")
  })
}

// Setting, removing and listing fields.
import server/scenarios { run_command }
import ./helpers/answers { district_heading, failure }
import ./helpers/farms { farm, spring_batch, with_blank_farm, with_farm }
import ./helpers/files { pages_of_farm }

test "fields are added, changed, removed and listed" with scenarios {
  with_farm(() => {
    expect farm("list") == "field\tweight\n3\t50\n7\t40\n12\t10\n"
    expect farm("classes") == "weights\tfields\ttotal\n8-15\t1\t10\n32-63\t2\t90\n"
    for command in ["set 7 0", "remove 12"] { expect farm(command) == "" }
    expect farm("get 3") == "50\n"
    expect farm("list") == "field\tweight\n3\t50\n7\t0\n"
    expect farm("classes") == "weights\tfields\ttotal\n0-0\t1\t0\n32-63\t1\t50\n"
  })
}

test "a field stays in its district until it's moved or removed" with scenarios {
  with_farm(() => {
    for command in ["set 7 40 5", "set 3 50 5", "set 9 0 9223372036854775807", "set 7 1000"] {
      expect farm(command) == ""
    }

    expect farm("get 7 --districts") == "1000\t5\n" and farm("get 7") == "1000\n"
    expect farm("get 12 --districts") == "10\tnone\n"
    expect run_command("farm get 4 --districts") == failure(1, "there's no field 4")
    expect farm("apply", input: "set 3 51 0\nremove 7\nset 7 44\n") == ""
    expect farm("list") == "field\tweight\n3\t51\n7\t44\n9\t0\n12\t10\n"
    expect farm("list --districts")
      == "field\tweight\tdistrict\n3\t51\t0\n7\t44\tnone\n9\t0\t9223372036854775807\n12\t10\tnone\n"
    expect farm("classes") == "weights\tfields\ttotal\n0-0\t1\t0\n8-15\t1\t10\n32-63\t2\t95\n"
  })
}

test "every field counts in one line of the districts" with scenarios {
  with_blank_farm(() => {
    expect farm("districts") == district_heading
    _ = farm("apply", input: spring_batch)
    expect farm("districts") == district_heading + "5\t1\t1\t44\n20\t3\t1\t11\nnone\t1\t1\t6\n"

    // A line with no field is left out, and one whose fields weigh nothing isn't.
    _ = farm("apply", input: "set 15 0 100\nset 7 9223372036854775796 20\n")
    expect farm("districts") == district_heading + "20\t4\t2\t9223372036854775807\n100\t1\t0\t0\n"
    expect run_command("farm set 15 1")
      == failure(1, "the total weight would be above 9223372036854775807")
  })
}

test "what can't be done is refused, and changes nothing" with scenarios {
  with_farm(() => {
    before = pages_of_farm()
    expect run_command("farm init") == failure(1, "farm already has a list")
    expect run_command("barn list") == failure(1, "barn has no list; make one with init")
    expect run_command("farm get 4") == failure(1, "there's no field 4")
    expect run_command("farm remove 4") == failure(1, "there's no field 4")
    expect run_command("farm set 4 9223372036854775708")
      == failure(1, "the total weight would be above 9223372036854775807")
    for wrong in [
      "set 4 -1",
      "set -4 1",
      "set 4 1.5",
      "set 4 9223372036854775808",
      "set 4",
      "set 4 1 -1",
      "set 4 1 none",
      "set 4 1 9223372036854775808",
      "sow",
    ] {
      expect run_command("farm {wrong}").exit_code == 2
    }

    expect pages_of_farm() == before
  })
}

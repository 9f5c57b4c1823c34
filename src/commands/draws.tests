// Samples from the whole list: their odds, their limit, and that they never change.
import server/scenarios { run_command }
import ./helpers/answers { failure, heading }
import ./helpers/farms { farm, make_list, spring_batch, with_farm, with_spring_farm }
import ./helpers/files { pages_of_farm }

test "a sample lists each draw's odds, among the fields that were still eligible" with scenarios {
  with_farm(() => {
    expect farm("set 9 0") == ""
    before = farm("list")
    expect farm("draw 5 3") == heading + "5\t1\t3\t50/100\n5\t2\t7\t40/50\n5\t3\t12\t10/10\n"
    expect farm("draw 2 4 --repeats")
      == heading + "2\t1\t7\t40/100\n2\t2\t12\t10/100\n2\t3\t3\t50/100\n2\t4\t7\t40/100\n"
    expect farm("list") == before
  })
}

test "a sample never changes, whatever happens to the list" with scenarios {
  with_farm(() => {
    first = farm("draw 5 2")
    second = farm("draw 2 1 --repeats")
    expect farm("apply", input: "remove 3\nremove 7\nset 12 999\n") == ""
    expect farm("draw 5 2") == first and farm("picks 5") == first
    expect farm("picks") == first + second.trim_prefix(heading)
    expect run_command("farm draw 5 2 --stats").stderr == "pages read: 4, written: 0\n"

    for other in ["draw 5 1", "draw 5 2 --repeats"] {
      expect run_command("farm {other}")
        == failure(1, "sample 5 was already drawn, with a count of 2 and without --repeats")
    }
  })
}

test "a sample of more than a million repeats is refused, and uses nothing up" with scenarios {
  with_farm(() => {
    before = pages_of_farm()
    expect run_command("farm draw 1 {each(1_000_001, 2_027_000_000, Int.max_value())} --repeats")
      == failure(1, "a sample with --repeats may have at most 1000000 picks")
    expect pages_of_farm() == before
    expect farm("apply", input: "set 7 4000\nset 3 0\nremove 12\n") == ""
    expect farm("draw 1 2 --repeats") == heading + "1\t1\t7\t4000/4000\n1\t2\t7\t4000/4000\n"

    // Without repeats, only the list limits a sample.
    expect run_command("farm draw 2 1000001")
      == failure(1, "too few fields weigh more than 0: there are 1")
  })
}

test "districts make no difference to a draw" with scenarios {
  with_spring_farm(() => {
    plain = spring_batch.lines().map(line => line.words().list().first_items(3).join(" ") + "\n")
    make_list("twin", plain.join(""))
    expect farm("draw 1 30 --repeats") == run_command("twin draw 1 30 --repeats").stdout
  })
}

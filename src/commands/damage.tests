// Pages that are corrupt, out of date or missing are reported, and never drawn from.
import server/scenarios { run_command }
import /src/page { page_bytes }
import ./helpers/answers { failure, out_of_date }
import ./helpers/farms { DistrictChange, farm, with_districted_farm, with_farm, with_farm_of }
import ./helpers/files { journal_between, pages_of_farm, with_old_page }

test "damage to any page is reported, and nothing is drawn from it" with scenarios {
  with_farm(() => {
    _ = farm("draw 1 1")
    expect farm("check") == "fields\ttotal\tsamples\tpages\n3\t100\t1\t7\n"
    good = pages_of_farm()
    for number in 0..7 {
      var bad = copy good
      bad[page_bytes * number + 8] ^= 1
      scenarios.write_file("farm/pages", bad)
      damage = failure(4, "farm is damaged: page {number} of farm/pages fails its checksum")
      expect run_command("farm check") == damage

      // Page 1 is the index of fields, which a draw doesn't need.
      if number != 1 { expect run_command("farm draw 2 3") == damage }
    }
  })
}

test "a removed field isn't drawn from a page that's out of date" with scenarios {
  with_farm_of("set 1 40\nset 2 50\nset 3 10\n", () => {
    before = pages_of_farm()
    _ = farm("remove 1")
    scenarios.write_file("farm/pages", with_old_page(pages_of_farm(), before, 2))
    expect run_command("farm draw 1 2") == failure(4, out_of_date)
  })
}

test "with any page out of date, a command reports damage or does just what it should"
    with scenarios {
  lost = each("remove 7", "set 7 41", "set 7 10", "set 5 33", "draw 1 2")
  with_farm(() => {
    _ = farm("draw 9 1")
    before = pages_of_farm()
    _ = farm(lost)
    now = pages_of_farm()
    for command in [
      "draw 1 2", "draw 2 9 --repeats", "picks", "list", "classes", "get 7", "remove 3",
    ] {
      scenarios.write_file("farm/pages", now)
      right = run_command("farm {command}")
      for number in 0..before.size / page_bytes {
        stale = with_old_page(now, before, number)
        if stale == now { continue }
        scenarios.write_file("farm/pages", stale)
        result = run_command("farm {command}")
        if result != right {
          expect result == failure(4, out_of_date) and pages_of_farm() == stale
        }

        // A command that didn't need the page hasn't hidden the damage.
        expect run_command("farm check") == failure(4, out_of_date)
      }
    }
  })
}

test "a survey reports a page that's out of date, or does just what it should" with scenarios {
  lost = each(DistrictChange.all)
  with_districted_farm(() => {
    before = pages_of_farm()
    _ = run_command(lost.arguments)
    now = pages_of_farm()
    right = run_command("farm survey 2 plan --repeats")
    expect right.exit_code == 0
    for number in 0..before.size / page_bytes {
      scenarios.write_file("farm/pages", with_old_page(now, before, number))
      result = run_command("farm survey 2 plan --repeats")
      if number == 0 and now.size > before.size {
        counts = "it has {now.size / page_bytes} pages, and should have {before.size / page_bytes}"
        expect result == failure(4, "farm is damaged: {counts}")
      } else if result != right {
        expect result == failure(4, out_of_date)
      }
    }
  })
}

test "a list that has lost its file of pages is damaged" with scenarios {
  with_farm(() => {
    before = pages_of_farm()
    _ = farm("set 7 41")
    scenarios.write_file("farm/journal", journal_between(before, pages_of_farm()))
    scenarios.remove_file("farm/pages")
    expect run_command("farm list") == failure(4, "farm is damaged: its file of pages is missing")
  })
}

test "a file of pages that's cut short beside its own journal is damaged" with scenarios {
  with_farm(() => {
    before = pages_of_farm()
    _ = farm("set 7 41")
    scenarios.write_file("farm/journal", journal_between(before, pages_of_farm()))
    scenarios.write_file("farm/pages", before[..before.size - page_bytes])
    expect run_command("farm list") == failure(4, "farm is damaged: the file of pages is cut short")
  })
}

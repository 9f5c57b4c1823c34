// These tests run the real main on a simulated machine.
import file_details
import io
import server/scenarios { CommandResult, check_all_or_nothing, check_concurrent, run_command }
import ./page { page_bytes }
import ./commands/helpers/actions { Action }
import ./commands/helpers/answers {
  district_heading, failure, heading, old_journal, other_journal, out_of_date, picked_in,
  survey_heading,
}
import ./commands/helpers/farms {
  DistrictChange, district_state, farm, make_list, make_three_fields, saved_file, state, top_ups,
  with_blank_farm, with_districted_farm, with_farm, with_farm_of, with_machine, with_saved_farm,
  with_started_samples,
}
import ./commands/helpers/files { journal_between, pages_of_farm, with_old_page }

test "damage to any page is reported, and nothing is drawn from it" with scenarios {
  with_farm(() => {
    _ = farm("draw 1 1")
    expect farm("check") == "fields\ttotal\tsamples\tpages\n3\t100\t1\t7\n"
    good = pages_of_farm()
    for number in 0..7 {
      var bad = copy good
      bad[page_bytes * number + 8] ^= 1
      scenarios.write_file("farm/pages", bad)
      damage = failure(4, "farm is damaged: page {number} of farm/pages fails its checksum")
      expect run_command("farm check") == damage

      // Page 1 is the index of fields, which a draw doesn't need.
      if number != 1 { expect run_command("farm draw 2 3") == damage }
    }
  })
}

test "a removed field isn't drawn from a page that's out of date" with scenarios {
  with_farm_of("set 1 40\nset 2 50\nset 3 10\n", () => {
    before = pages_of_farm()
    _ = farm("remove 1")
    scenarios.write_file("farm/pages", with_old_page(pages_of_farm(), before, 2))
    expect run_command("farm draw 1 2") == failure(4, out_of_date)
  })
}

test "with any page out of date, a command reports damage or does just what it should"
    with scenarios {
  lost = each("remove 7", "set 7 41", "set 7 10", "set 5 33", "draw 1 2")
  with_farm(() => {
    _ = farm("draw 9 1")
    before = pages_of_farm()
    _ = farm(lost)
    now = pages_of_farm()
    for command in [
      "draw 1 2", "draw 2 9 --repeats", "picks", "list", "classes", "get 7", "remove 3",
    ] {
      scenarios.write_file("farm/pages", now)
      right = run_command("farm {command}")
      for number in 0..before.size / page_bytes {
        stale = with_old_page(now, before, number)
        if stale == now { continue }
        scenarios.write_file("farm/pages", stale)
        result = run_command("farm {command}")
        if result != right {
          expect result == failure(4, out_of_date) and pages_of_farm() == stale
        }

        // A command that didn't need the page hasn't hidden the damage.
        expect run_command("farm check") == failure(4, out_of_date)
      }
    }
  })
}

// A backup comes to be like this if it's made while there's a journal, and is later copied over.
test "an old journal doesn't undo what was done after it" with scenarios {
  with_blank_farm(() => {
    blank = pages_of_farm()
    _ = farm("apply", input: "set 7 40\nset 3 50\nset 12 10\n")
    journal = journal_between(blank, pages_of_farm())
    _ = farm("remove 3")
    _ = farm("draw 1 2")
    now = pages_of_farm()

    scenarios.write_file("farm/journal", journal)
    for command in ["draw 1 2", "picks", "get 3", "check", "set 7 41"] {
      expect run_command("farm {command}") == failure(4, old_journal)
    }

    expect pages_of_farm() == now
  })
}

test "another list's journal doesn't replace this one's fields and picks" with scenarios {
  (journal_format, pages_format) = (each(2..=6), each(2..=6))
  with_blank_farm(() => {
    for command in ["set 3 50", "set 3 51"] { _ = farm(command) }
    before = pages_of_farm()
    _ = farm("set 3 52")
    journal = pager.in_format(journal_format, journal_between(before, pages_of_farm()))

    scenarios.remove_file("farm/pages")
    for command in ["init --seed 1", "set 7 40"] { _ = farm(command) }
    announced = farm("draw 1 1")
    pages = pager.in_format(pages_format, pages_of_farm())
    scenarios.write_file("farm/pages", pages)
    scenarios.write_file("farm/journal", journal)

    // Format 2 doesn't count its commits, so its journal looks older.
    message = if journal_format == 2 and pages_format > 2 { old_journal } else { other_journal }
    for command in [
      "list", "picks", "picks 1", "draw 1 1", "draw 2 1", "get 3", "classes", "check", "set 7 41",
      "remove 3", "apply",
    ] {
      expect run_command("farm {command}") == failure(4, message)
    }

    expect pages_of_farm() == pages and scenarios.read_file_bytes("farm/journal") == journal
    scenarios.remove_file("farm/journal")
    expect farm("list") == "field\tweight\n7\t40\n" and farm("draw 1 1") == announced
  })
}

// The counts of commits and pages are just as they would be for the list's own journal.
test "an earlier build's journal is refused if it would undo a draw, or change the generator"
    with scenarios {
  format = each(2, 3)
  (seed, last_change) = each((1, "draw 2 1"), (2, "set 3 51"))
  with_blank_farm(() => {
    for command in ["set 3 50", "draw 1 1", "set 3 51"] { _ = farm(command) }
    before = pages_of_farm()
    _ = farm("set 3 52")
    journal = journal_between(before, pages_of_farm())

    scenarios.remove_file("farm/pages")
    for command in ["init --seed {seed}", "set 3 50", "draw 1 1", last_change] { _ = farm(command) }
    scenarios.write_file("farm/pages", pager.in_format(format, pages_of_farm()))
    scenarios.write_file("farm/journal", pager.in_format(format, journal))
    expect run_command("farm draw 2 1") == failure(4, other_journal)
  })
}

test "a smaller list's journal is refused beside a damaged page 0, and the list's own mends it"
    with scenarios {
  with_blank_farm(() => {
    blank = pages_of_farm()
    _ = farm("apply", input: "set 8 100\n")
    stranger = journal_between(blank, pages_of_farm())

    scenarios.remove_file("farm/pages")
    make_list("farm", List.filled_by(3000, id => "set {id} {1 + id}\n").join(""))
    before = pages_of_farm()
    announced = farm("draw 1 1")
    var pages = pages_of_farm()
    own = journal_between(before, pages)
    pages[100] ^= 1
    scenarios.write_file("farm/pages", pages)

    scenarios.write_file("farm/journal", stranger)
    for command in ["check", "draw 1 1", "list", "picks", "set 7 41", "apply"] {
      expect run_command("farm {command}") == failure(4, other_journal)
    }

    expect pages_of_farm() == pages and scenarios.read_file_bytes("farm/journal") == stranger

    scenarios.write_file("farm/journal", own)
    expect farm("apply") == "" and scenarios.read_file_bytes("farm/journal") is none
    expect farm("draw 1 1") == announced and farm("check").contains("\n3000\t")
  })
}

test "a list that has lost its file of pages is damaged" with scenarios {
  with_farm(() => {
    before = pages_of_farm()
    _ = farm("set 7 41")
    scenarios.write_file("farm/journal", journal_between(before, pages_of_farm()))
    scenarios.remove_file("farm/pages")
    expect run_command("farm list") == failure(4, "farm is damaged: its file of pages is missing")
  })
}

test "a file of pages that's cut short beside its own journal is damaged" with scenarios {
  with_farm(() => {
    before = pages_of_farm()
    _ = farm("set 7 41")
    scenarios.write_file("farm/journal", journal_between(before, pages_of_farm()))
    scenarios.write_file("farm/pages", before[..before.size - page_bytes])
    expect run_command("farm list") == failure(4, "farm is damaged: the file of pages is cut short")
  })
}

test "a folder from an earlier build keeps its list, its picks and its generator" with scenarios {
  format = each(1..=6)
  sample_count = if format < 5 { 3 } else { 4 }
  with_saved_farm(format, () => {
    for report in ["list", "classes", "picks"] {
      expect farm(report).bytes == saved_file(format, "{report}.tsv")
    }

    expect farm("get 9223372036854775807") == "1000\n"
    if format < 5 {
      expect farm("districts") == district_heading + "none\t600\t500\t30995\n"
    } else {
      expect farm("districts").bytes == saved_file(format, "districts.tsv")
      expect farm("survey 9", input: "0 3\n2000 2\n").bytes == saved_file(format, "survey.tsv")
    }

    expect farm("check").contains("\n600\t30995\t{sample_count}\t")
    earlier = farm("picks")
    expect earlier.ends_with(farm("draw 5 3").trim_prefix(heading))
    expect run_command("farm draw 3 2").exit_code == 1

    next = farm("draw 8 10")
    expect next.bytes == saved_file(format, "next.tsv")
    expect farm("list").bytes == saved_file(format, "list.tsv")

    // This takes one of the free pages.
    expect farm("apply", input: "set 1 2\nremove 3\n") == ""
    expect farm("picks") == earlier + next.trim_prefix(heading)
    expect farm("check").contains("\n600\t30930\t{sample_count + 1}\t")

    expect farm("set 1 2 77") == ""
    expect run_command("farm survey 10", input: "77 1\n").stdout
      == survey_heading + "10\t1\t1\t2/2\t77\n"
  })
}

test "an earlier build's sample is topped up in its old place" with scenarios {
  with_saved_farm(each(1..=6), () => {
    (before, sample) = (farm("picks"), farm("picks 7"))
    whole = farm("draw 7 500 --top-up")
    expect whole.starts_with(sample) and farm("picks") == whole + before.trim_prefix(sample)

    ids = Set.of(picked_in(whole))
    expect ids.size == 500
    expect farm("check").contains("\n600\t30995\t")
  })
}

test "an earlier build's journal is out of date once this one has made a change" with scenarios {
  format = each(1..=6)
  with_saved_farm(format, () => {
    expect farm("set 1 2") == ""
    scenarios.write_file("farm/journal", saved_file(format, "journal"))
    expect run_command("farm get 1") == failure(4, old_journal)
  })
}

test "a folder from before the ledger is read whole only until its first change" with scenarios {
  with_saved_farm(1, () => {
    expect run_command("farm get 3 --stats").stderr == "pages read: 24, written: 0\n"
    expect farm("apply") == ""
    expect run_command("farm get 3 --stats").stderr == "pages read: 6, written: 0\n"
    expect farm("picks").bytes == saved_file(1, "picks.tsv")
  })
}

test "a page that was out of date before there was a ledger isn't entered in one" with scenarios {
  with_saved_farm(1, () => {
    // Only the journal has the latest version of page 15, which ends the log.
    journal = saved_file(1, "journal")
    (_, heading_words) = page.decode(journal[..page_bytes]) else panic("the journal has a heading")
    var kept = page.encode(-1, [heading_words[0], heading_words[1] - 1])
    for saved in journal[page_bytes..].chunks(page_bytes) {
      if page.decode(saved)?.0 != 15 { kept.extend(saved) }
    }

    scenarios.write_file("farm/journal", kept)
    expect run_command("farm {each("set 1 1", "draw 5 3", "picks")}") == failure(4, out_of_date)
  })
}

test "a change says how many pages it touched" with scenarios {
  with_farm(() => {
    expect run_command("farm set 7 41 --stats")
      == CommandResult { stderr: "pages read: 4, written: 3\n" }
  })
}

test "even in a small list, districts don't treble the pages" with scenarios {
  with_districted_farm(() => {
    expect run_command("farm set 7 41 --stats").stderr == "pages read: 6, written: 4\n"
    expect run_command("farm set 7 41 6 --stats").stderr == "pages read: 8, written: 7\n"
    expect run_command("farm survey 1 --stats", input: "5 1\n").stderr
      == "pages read: 4, written: 4\n"
  })
}

test "a command counts the pages of a journal that was left" with scenarios {
  with_blank_farm(() => {
    blank = pages_of_farm()
    _ = farm("apply", input: "set 1 1\nset 2 2\nset 3 4\nset 4 8\nset 5 16\n")
    scenarios.write_file("farm/journal", journal_between(blank, pages_of_farm()))

    // It reads the journal's heading and eight pages, and the file's page 0.
    expect run_command("farm set 5 17 --stats").stderr == "pages read: 10, written: 8\n"
  })
}

table Change | arguments: Str    | input: Str {
  reweigh    | "farm set 7 41"   | ""
  move       | "farm set 7 1000" | ""
  remove     | "farm remove 12"  | ""
  batch      | "farm apply"      | "set 1 1\nset 12 60\nset 2 2\n"
  draw       | "farm draw 1 2"   | ""
}

test "whatever fails, a change is made whole or not at all" with scenarios {
  change = each(Change.all)
  with_farm(() => check_all_or_nothing(change.arguments, input: change.input, reads: state))
}

test "whatever fails, an earlier build's folder gains its ledger whole or not at all"
    with scenarios {
  with_saved_farm(1, () => check_all_or_nothing("farm set 1 2", reads: [
    "farm get 1", "farm check",
  ]))
}

test "whatever fails, a list is made whole or not at all" with scenarios {
  with_machine(() => check_all_or_nothing("farm init --seed 1", reads: state))
}

test "whatever fails, the picks and the generator are saved together" with scenarios {
  with_farm(() => {
    make_three_fields("twin")
    undisturbed = ["1", "2"].map(number => run_command("twin draw {number} 12 --repeats").stdout)

    simulate(() => _ = run_command("farm draw 1 12 --repeats"))
    expect farm("draw 1 12 --repeats") == undisturbed[0]
    expect farm("draw 2 12 --repeats") == undisturbed[1]
  })
}

test "whatever fails, an announced pick stands" with scenarios {
  with_farm(() => {
    // The picks may be announced by the draw, or by a reader that comes after it was stopped.
    drawn = simulate(() => run_command("farm draw 1 2").stdout)
    announced = run_command("farm picks 1").stdout
    expect announced.starts_with(drawn)

    // No redraw from the corrected list could give the same picks.
    scenarios.power_loss()
    _ = farm("apply", input: "remove 3\nremove 7\nremove 12\nset 1 1\nset 2 1\n")
    if announced != "" { expect farm("draw 1 2") == announced }
    expect farm("check").starts_with("fields\ttotal\tsamples\tpages\n2\t2\t")
  })
}

table Concurrent | arguments: Str {
  set            | "farm set 7 1000"
  remove         | "farm remove 3"
  draw           | "farm draw 1 2"
  other_draw     | "farm draw 2 2"
  picks          | "farm picks"
  check          | "farm check"
}

test "two commands at once act as if one ran after the other" (
  first: Concurrent,
  second: Concurrent,
) with scenarios {
  with_farm(() => check_concurrent(first.arguments, second.arguments, reads: state))
}

test "whatever fails, a move or a survey is made whole or not at all" with scenarios {
  change = each(DistrictChange.all)
  with_districted_farm(() => check_all_or_nothing(change.arguments, reads: district_state))
}

test "a survey at the same time as another command acts as if they took turns" with scenarios {
  other = each(
    "farm set 7 11 20",
    "farm remove 12",
    "farm survey 1 plan",
    "farm survey 2 plan",
    "farm draw 1 3",
  )
  with_districted_farm(() => check_concurrent("farm survey 1 plan", other, reads: district_state))
}

test "whatever fails, every district's picks and the generator are saved together" with scenarios {
  with_districted_farm(() => {
    scenarios.write_file("plan", "20 9\n5 9\n")
    undisturbed =
      ["1", "2"].map(number => run_command("twin survey {number} plan --repeats").stdout)

    simulate(() => _ = run_command("farm survey 1 plan --repeats"))
    expect farm("survey 1 plan --repeats") == undisturbed[0]
    expect farm("survey 2 plan --repeats") == undisturbed[1]
  })
}

test "whatever fails, a survey's announced picks stand after their fields have moved"
    with scenarios {
  with_districted_farm(() => {
    drawn = simulate(() => run_command("farm survey 1 plan").stdout)
    announced = run_command("farm picks 1 --districts").stdout
    expect announced.starts_with(drawn)

    scenarios.power_loss()
    _ = farm("apply", input: "set 7 1 20\nset 3 1 20\nset 12 1 5\nset 15 1 5\n")
    if announced != "" { expect farm("survey 1 plan") == announced }
  })
}

fn hard_linked(folder: Str) -> CommandResult {
  failure(
    3,
    "{folder}/pages has more than one hard link, so a change would reach another folder too;"
      + " replace it with a copy",
  )
}

test "a list whose pages have another hard link is only read, until they're parted" with scenarios {
  with_started_samples(() => {
    before = pages_of_farm()
    io.make_folders("backup")
    file_details.make_hard_link("farm/pages", "backup/pages")
    for folder in ["farm", "backup"] {
      for command in [
        "set 7 41",
        "remove 7",
        "remove 8",
        "apply",
        "draw 1 1",
        "draw 3 1",
        "survey 3 plan",
        top_ups[0],
        top_ups[1],
      ] {
        expect run_command("{folder} {command}") == hard_linked(folder)
      }

      for command in ["list", "get 7", "picks", "picks 1", "classes", "districts", "check"] {
        result = run_command("{folder} {command}")
        expect result.exit_code == 0 and result == run_command("twin {command}")
      }

      expect io.list_names("./{folder}") == ["pages"] and pages_of_farm() == before
    }

    io.copy_file("backup/pages", "backup/copy")
    io.rename("backup/copy", "backup/pages")
    expect farm("set 7 41") == "" and run_command("backup set 3 51") == CommandResult {}
    expect farm("get 3") == "50\n" and run_command("backup get 7").stdout == "40\n"
  })
}

test "whatever fails, a top-up is saved whole or not at all" with scenarios {
  top_up = top_ups[each(0, 1)]
  with_started_samples(() => check_all_or_nothing("farm {top_up}", reads: district_state))
}

test "whatever fails, a top-up that's run again adds its picks just once" with scenarios {
  top_up = top_ups[each(0, 1)]
  with_started_samples(() => {
    undisturbed = run_command("twin {top_up}").stdout
    announced = simulate(() => run_command("farm {top_up}").stdout)
    expect undisturbed.starts_with(announced) and undisturbed.lines().size == 4
    expect farm(top_up) == undisturbed
    for command in ["draw 3 12 --repeats", "picks --districts", "check"] {
      expect farm(command) == run_command("twin {command}").stdout
    }
  })
}

test "a top-up at the same time as another command acts as if they took turns" with scenarios {
  top_up = top_ups[each(0, 1)]
  other = each(top_ups[0], top_ups[1], "draw 1 2 --top-up", "set 12 11 5", "picks")
  with_started_samples(
    () => check_concurrent("farm {top_up}", "farm {other}", reads: district_state)
  )
}

test "a survey reports a page that's out of date, or does just what it should" with scenarios {
  lost = each(DistrictChange.all)
  with_districted_farm(() => {
    before = pages_of_farm()
    _ = run_command(lost.arguments)
    now = pages_of_farm()
    right = run_command("farm survey 2 plan --repeats")
    expect right.exit_code == 0
    for number in 0..before.size / page_bytes {
      scenarios.write_file("farm/pages", with_old_page(now, before, number))
      result = run_command("farm survey 2 plan --repeats")
      if number == 0 and now.size > before.size {
        counts = "it has {now.size / page_bytes} pages, and should have {before.size / page_bytes}"
        expect result == failure(4, "farm is damaged: {counts}")
      } else if result != right {
        expect result == failure(4, out_of_date)
      }
    }
  })
}

test "only one of two inits at once makes the list" with scenarios {
  with_machine(() => check_concurrent("farm init --seed 1", "farm init --seed 2"))
}

type FewActions = List<Action> where it.size <= 4

// Returns the file of pages as it was at first, and after each commit that changed it.
fn history_of(actions: [Action]) -> List<List<u8>> {
  var history: List<List<u8>> = [pages_of_farm()]
  for command in ["set 1 9"] + actions.map(action => action.command()) {
    _ = run_command("farm {command}")
    history.push(pages_of_farm())
  }

  history.dedup()
  history
}

test "with files from two moments, a command reports damage or acts as at the later one" (
  actions: FewActions,
  next: Action,
) with scenarios {
  with_blank_farm(() => {
    history = history_of(actions)
    for command in ["list", "picks", next.command()] {
      right = history.map(pages => {
        scenarios.remove_file("farm/journal")
        scenarios.write_file("farm/pages", pages)
        run_command("farm {command}")
      })

      for commit in 1..history.size {
        for moment, pages in history {
          scenarios.write_file("farm/pages", pages)
          scenarios.write_file(
            "farm/journal",
            journal_between(history[commit - 1], history[commit]),
          )
          result = run_command("farm {command}")
          if result != right[max(commit, moment)] {
            // A kill leaves a journal beside the pages from just before or just after its commit.
            expect moment != commit - 1 and moment != commit
            expect result.exit_code == 4 and pages_of_farm() == pages
          }
        }
      }
    }
  })
}

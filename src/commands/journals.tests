// A journal never changes a list that it wasn't written for.
import server/scenarios { run_command }
import /src/pager
import ./helpers/actions { Action }
import ./helpers/answers { failure, old_journal, other_journal }
import ./helpers/farms { farm, make_list, with_blank_farm }
import ./helpers/files { journal_between, pages_of_farm }

// A backup comes to be like this if it's made while there's a journal, and is later copied over.
test "an old journal doesn't undo what was done after it" with scenarios {
  with_blank_farm(() => {
    blank = pages_of_farm()
    _ = farm("apply", input: "set 7 40\nset 3 50\nset 12 10\n")
    journal = journal_between(blank, pages_of_farm())
    _ = farm("remove 3")
    _ = farm("draw 1 2")
    now = pages_of_farm()

    scenarios.write_file("farm/journal", journal)
    for command in ["draw 1 2", "picks", "get 3", "check", "set 7 41"] {
      expect run_command("farm {command}") == failure(4, old_journal)
    }

    expect pages_of_farm() == now
  })
}

test "another list's journal doesn't replace this one's fields and picks" with scenarios {
  (journal_format, pages_format) = (each(2..=6), each(2..=6))
  with_blank_farm(() => {
    for command in ["set 3 50", "set 3 51"] { _ = farm(command) }
    before = pages_of_farm()
    _ = farm("set 3 52")
    journal = pager.in_format(journal_format, journal_between(before, pages_of_farm()))

    scenarios.remove_file("farm/pages")
    for command in ["init --seed 1", "set 7 40"] { _ = farm(command) }
    announced = farm("draw 1 1")
    pages = pager.in_format(pages_format, pages_of_farm())
    scenarios.write_file("farm/pages", pages)
    scenarios.write_file("farm/journal", journal)

    // Format 2 doesn't count its commits, so its journal looks older.
    message = if journal_format == 2 and pages_format > 2 { old_journal } else { other_journal }
    for command in [
      "list", "picks", "picks 1", "draw 1 1", "draw 2 1", "get 3", "classes", "check", "set 7 41",
      "remove 3", "apply",
    ] {
      expect run_command("farm {command}") == failure(4, message)
    }

    expect pages_of_farm() == pages and scenarios.read_file_bytes("farm/journal") == journal
    scenarios.remove_file("farm/journal")
    expect farm("list") == "field\tweight\n7\t40\n" and farm("draw 1 1") == announced
  })
}

// The counts of commits and pages are just as they would be for the list's own journal.
test "an earlier build's journal is refused if it would undo a draw, or change the generator"
    with scenarios {
  format = each(2, 3)
  (seed, last_change) = each((1, "draw 2 1"), (2, "set 3 51"))
  with_blank_farm(() => {
    for command in ["set 3 50", "draw 1 1", "set 3 51"] { _ = farm(command) }
    before = pages_of_farm()
    _ = farm("set 3 52")
    journal = journal_between(before, pages_of_farm())

    scenarios.remove_file("farm/pages")
    for command in ["init --seed {seed}", "set 3 50", "draw 1 1", last_change] { _ = farm(command) }
    scenarios.write_file("farm/pages", pager.in_format(format, pages_of_farm()))
    scenarios.write_file("farm/journal", pager.in_format(format, journal))
    expect run_command("farm draw 2 1") == failure(4, other_journal)
  })
}

test "a smaller list's journal is refused beside a damaged page 0, and the list's own mends it"
    with scenarios {
  with_blank_farm(() => {
    blank = pages_of_farm()
    _ = farm("apply", input: "set 8 100\n")
    stranger = journal_between(blank, pages_of_farm())

    scenarios.remove_file("farm/pages")
    make_list("farm", List.filled_by(3000, id => "set {id} {1 + id}\n").join(""))
    before = pages_of_farm()
    announced = farm("draw 1 1")
    var pages = pages_of_farm()
    own = journal_between(before, pages)
    pages[100] ^= 1
    scenarios.write_file("farm/pages", pages)

    scenarios.write_file("farm/journal", stranger)
    for command in ["check", "draw 1 1", "list", "picks", "set 7 41", "apply"] {
      expect run_command("farm {command}") == failure(4, other_journal)
    }

    expect pages_of_farm() == pages and scenarios.read_file_bytes("farm/journal") == stranger

    scenarios.write_file("farm/journal", own)
    expect farm("apply") == "" and scenarios.read_file_bytes("farm/journal") is none
    expect farm("draw 1 1") == announced and farm("check").contains("\n3000\t")
  })
}

type FewActions = List<Action> where it.size <= 4

// Returns the file of pages as it was at first, and after each commit that changed it.
fn history_of(actions: [Action]) -> List<List<u8>> {
  var history: List<List<u8>> = [pages_of_farm()]
  for command in ["set 1 9"] + actions.map(action => action.command()) {
    _ = run_command("farm {command}")
    history.push(pages_of_farm())
  }

  history.dedup()
  history
}

test "with files from two moments, a command reports damage or acts as at the later one" (
  actions: FewActions,
  next: Action,
) with scenarios {
  with_blank_farm(() => {
    history = history_of(actions)
    for command in ["list", "picks", next.command()] {
      right = history.map(pages => {
        scenarios.remove_file("farm/journal")
        scenarios.write_file("farm/pages", pages)
        run_command("farm {command}")
      })

      for commit in 1..history.size {
        for moment, pages in history {
          scenarios.write_file("farm/pages", pages)
          scenarios.write_file(
            "farm/journal",
            journal_between(history[commit - 1], history[commit]),
          )
          result = run_command("farm {command}")
          if result != right[max(commit, moment)] {
            // A kill leaves a journal beside the pages from just before or just after its commit.
            expect moment != commit - 1 and moment != commit
            expect result.exit_code == 4 and pages_of_farm() == pages
          }
        }
      }
    }
  })
}

// How many pages a command touches in a small list. The scripts in test/ try large ones.
import server/scenarios { CommandResult, run_command }
import ./helpers/farms { farm, with_blank_farm, with_districted_farm, with_farm }
import ./helpers/files { journal_between, pages_of_farm }

test "a change says how many pages it touched" with scenarios {
  with_farm(() => {
    expect run_command("farm set 7 41 --stats")
      == CommandResult { stderr: "pages read: 4, written: 3\n" }
  })
}

test "even in a small list, districts don't treble the pages" with scenarios {
  with_districted_farm(() => {
    expect run_command("farm set 7 41 --stats").stderr == "pages read: 6, written: 4\n"
    expect run_command("farm set 7 41 6 --stats").stderr == "pages read: 8, written: 7\n"
    expect run_command("farm survey 1 --stats", input: "5 1\n").stderr
      == "pages read: 4, written: 4\n"
  })
}

test "a command counts the pages of a journal that was left" with scenarios {
  with_blank_farm(() => {
    blank = pages_of_farm()
    _ = farm("apply", input: "set 1 1\nset 2 2\nset 3 4\nset 4 8\nset 5 16\n")
    scenarios.write_file("farm/journal", journal_between(blank, pages_of_farm()))

    // It reads the journal's heading and eight pages, and the file's page 0.
    expect run_command("farm set 5 17 --stats").stderr == "pages read: 10, written: 8\n"
  })
}

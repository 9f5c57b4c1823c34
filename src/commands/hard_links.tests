// No command changes the list in another folder.
import file_details
import io
import server/scenarios { CommandResult, run_command }
import ./helpers/answers { failure }
import ./helpers/farms { farm, top_ups, with_started_samples }
import ./helpers/files { pages_of_farm }

fn hard_linked(folder: Str) -> CommandResult {
  failure(
    3,
    "{folder}/pages has more than one hard link, so a change would reach another folder too;"
      + " replace it with a copy",
  )
}

test "a list whose pages have another hard link is only read, until they're parted" with scenarios {
  with_started_samples(() => {
    before = pages_of_farm()
    io.make_folders("backup")
    file_details.make_hard_link("farm/pages", "backup/pages")
    for folder in ["farm", "backup"] {
      for command in [
        "set 7 41",
        "remove 7",
        "remove 8",
        "apply",
        "draw 1 1",
        "draw 3 1",
        "survey 3 plan",
        top_ups[0],
        top_ups[1],
      ] {
        expect run_command("{folder} {command}") == hard_linked(folder)
      }

      for command in ["list", "get 7", "picks", "picks 1", "classes", "districts", "check"] {
        result = run_command("{folder} {command}")
        expect result.exit_code == 0 and result == run_command("twin {command}")
      }

      expect io.list_names("./{folder}") == ["pages"] and pages_of_farm() == before
    }

    io.copy_file("backup/pages", "backup/copy")
    io.rename("backup/copy", "backup/pages")
    expect farm("set 7 41") == "" and run_command("backup set 3 51") == CommandResult {}
    expect farm("get 3") == "50\n" and run_command("backup get 7").stdout == "40\n"
  })
}

// How folders and numbers are written on the command line, and how the program ends.
import server/scenarios { CommandResult, run_command, start_command }
import ./helpers/answers { failure }
import ./helpers/farms { farm, with_districted_farm, with_farm }
import ./helpers/files { pages_of_farm }

test "a folder can be named in any of the usual ways" with scenarios {
  with_farm(() => {
    for folder in ["farm/", "./farm", "farm/."] {
      expect run_command("{folder} set 7 41") == CommandResult {}
      expect run_command("{folder} get 7") == CommandResult { stdout: "41\n" }
    }

    expect run_command("barn/. init") == CommandResult {}
  })
}

test "a number with a sign is a wrong command line" with scenarios {
  with_farm(() => {
    before = pages_of_farm()
    for wrong in ["set 7 +40", "set 7 +4", "set 7 -0"] {
      expect run_command("farm {wrong}")
        == failure(2, "WEIGHT must be digits alone, for a whole number below 2^63 (see --help)")
    }

    expect run_command("farm draw 1 00") == failure(2, "COUNT: must be at least 1 (see --help)")
    expect pages_of_farm() == before
    expect farm("set 007 04000") == "" and farm("get 7") == "4000\n"
  })
}

// Each place on the command line that takes a number.
const number_places: List<Text> = [
  "init --seed N", "init --seed=N", "set N 1", "set 7 N", "set 7 1 N", "set -- 7 N", "remove N",
  "draw N 1", "draw 1 N", "survey N plan", "picks N", "get N",
]

table Mark | text: Str {
  nothing  | ""
  zero     | "0"
  plus     | "+"
  minus    | "-"
  point    | "."
  low_line | "_"
  hex      | "0x"
  exponent | "e"
}

type SmallDigit = Int where 0 <= it <= 3

test "every number on the command line is digits alone" (digit: SmallDigit, inner: Mark?)
    with scenarios {
  word = "{each(Mark.all).text}{digit}" + if inner is some(mark) { "{mark.text}1" } else { "" }
  with_districted_farm(() => {
    for place in number_places {
      result = run_command("farm {place.replace("N", word)}")
      if word.bytes.all(byte => byte.is_digit()) {
        plain = "{word.to_int() else panic("it's digits")}"
        twin = run_command("twin {place.replace("N", plain)}")
        expect result == CommandResult { ..twin, stderr: twin.stderr.replace("twin", "farm") }
      } else {
        expect result.exit_code == 2 and result.stdout == ""
      }
    }

    for report in ["list --districts", "picks"] {
      expect farm(report) == run_command("twin {report}").stdout
    }
  })
}

test "a reader that goes away ends the tool with 141" with scenarios {
  with_farm(() => {
    process = start_command("farm list")
    process.close_output()
    expect process.wait_for_exit(1m) == 141
  })
}

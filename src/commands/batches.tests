// How `apply` reads its lines, and that a batch is made whole or refused.
import server/scenarios { CommandResult, run_command }
import ./helpers/answers { bare_cr, cut_short, failure, survey_heading }
import ./helpers/farms { farm, with_blank_farm, with_districted_farm, with_farm }
import ./helpers/files { pages_of_farm }

const unreadable_line =
  "expected `set FIELD WEIGHT [DISTRICT]` or `remove FIELD`, with whole numbers below 2^63"

test "a batch is made in order, from a file or standard input" with scenarios {
  with_farm(() => {
    scenarios.write_file(
      "spring",
      "# Remeasured\r\nset 7 44\r\n\r\nset 5 1\r\nremove 5\r\nset 7 45\r\n",
    )
    expect farm("apply spring") == "" and farm("apply", input: "remove 3\n") == ""
    expect farm("apply -", input: "set 12 11\n") == ""
    expect farm("list") == "field\tweight\n7\t45\n12\t11\n"
    expect run_command("farm apply fall") == failure(3, "fall: no such file or folder")
  })
}

test "a batch with a bad line changes nothing" with scenarios {
  (line, message) = each(
    ("remove 4", "there's no field 4"),
    ("set 4 9223372036854775807", "the total weight would be above 9223372036854775807"),
    ("set 4", unreadable_line),
  )
  with_farm(() => {
    before = farm("list")
    expect run_command("farm apply", input: "remove 7\n\n{line}\n")
      == failure(1, "line 3: {message}")
    expect farm("list") == before
  })
}

test "a comment that ends with a bare CR doesn't hide the lines after it" with scenarios {
  with_farm(() => {
    batch = "# Remeasured\rset 7 44\rremove 3\r"
    expect run_command("farm apply", input: batch) == cut_short(1)
    expect run_command("farm apply", input: batch + "\n") == failure(1, "line 1: {bare_cr}")
  })
}

test "a batch that's cut short is refused" with scenarios {
  with_farm(() => {
    expect farm("apply", input: "set 7 4000\r\nset 3 0\n") == ""
    expect run_command("farm apply", input: "set 3 50\nset 7 4") == cut_short(2)
    scenarios.write_file("batch", "remove 7\n# the northern fie")
    expect run_command("farm apply batch") == cut_short(2)
    expect farm("apply", input: "") == ""
    expect farm("list") == "field\tweight\n3\t0\n7\t4000\n12\t10\n"
  })
}

test "an unreadable line is reported before a later one that's cut short" with scenarios {
  with_farm(() => {
    expect run_command("farm apply", input: "set 3\nset 7 4")
      == failure(1, "line 1: {unreadable_line}")
  })
}

table Ending | text: Str {
  lf         | "\n"
  cr_lf      | "\r\n"
  cr_cr_lf   | "\r\r\n"
  cr         | "\r"
}

type LineKind = correction | comment | blank
type Batch = List<(LineKind, Ending)> where it.size <= 6

test "however its lines end, a batch is made whole or refused" (batch: Batch) with scenarios {
  with_farm(() => {
    before = farm("list")
    var input = "", added = ""
    for at, (kind, ending) in batch {
      match kind {
        :correction => {
          input.add("set {100 + at} 1")
          added.add("{100 + at}\t1\n")
        }
        :comment => input.add("# set 7 0")
        :blank => {}
      }

      input.add(ending.text)
    }

    exit_code = run_command("farm apply", input: input).exit_code
    if exit_code == 0 {
      expect farm("list") == before + added
    } else {
      expect exit_code == 1 and farm("list") == before
      expect batch.any(((_, ending)) => ending is :cr)
    }
  })
}

test "wherever a batch stops, only whole lines are made, or else nothing is" with scenarios {
  mark = each("", "\u{feff}")
  ending = each("\n", "\r\n")
  source = each("-", "batch")
  lines = ["set 7 4000", "# set 7 0", "  ", "", "remove 12"].map(line => line + ending)
  batch = mark + lines.join("")
  with_farm(() => {
    before = pages_of_farm()
    for size in 0..=batch.size {
      scenarios.write_file("farm/pages", before)
      arrived = batch.bytes[..size]
      scenarios.write_file("batch", arrived)
      result = run_command("farm apply {source}", input: arrived)
      whole = arrived.count(byte => byte == '\n')
      if size == 0 or size == mark.size + lines[..whole].sum(line => line.size) {
        expect result == CommandResult {}
        expect farm("get 7") == if whole > 0 { "4000\n" } else { "40\n" }
        expect farm("list").contains("12\t") == (whole < lines.size)
      } else {
        expect result == cut_short(whole + 1) and pages_of_farm() == before
      }
    }
  })
}

fn empty_column(line: Int) -> CommandResult {
  failure(1, "line {line}: a column is empty, since there's more than one tab between two words")
}

test "an empty cell is refused, and tabs around a line's words aren't" with scenarios {
  with_blank_farm(() => {
    batch = "set\t3\t50\t5\nset 7\t40\t5\t\t\r\n\t\t\t\n#\t\tthe east\n\t\tset\t9 \t 25\t5\n"
      + "set  15  8  5\nset\t12\t10\t5\nset\t12\t10\t\n"
    expect farm("apply", input: batch) == ""

    before = pages_of_farm()
    expect run_command("farm apply", input: "set\t3\t51\t5\nset\t7\t\t5\n") == empty_column(2)
    scenarios.write_file("batch", "set\t \t4000\t5\n")
    expect run_command("farm apply batch") == empty_column(1)
    expect run_command("farm survey 1", input: "5\t\t2\n") == empty_column(1)
    expect pages_of_farm() == before

    expect farm("survey 1", input: "5\t3\t\n")
      == survey_heading + "1\t1\t7\t40/133\t5\n1\t2\t9\t25/93\t5\n1\t3\t12\t10/68\t5\n"
    expect farm("survey 002", input: "5 3\n")
      == survey_heading + "2\t1\t3\t50/133\t5\n2\t2\t15\t8/83\t5\n2\t3\t7\t40/75\t5\n"

    // Spaces can't show an empty column, or that one number was meant.
    expect farm("apply", input: "set 8 1 200\n") == "" and farm("get 8 --districts") == "1\t200\n"
  })
}

table Padding | text: Str {
  bare        | ""
  space       | " "
  form_feed   | " \u{c}"
}

// A spreadsheet's row. Each cell is filled or empty.
type Row = List<(Bool, Padding)> where it.size <= 6

test "a row's words are read in their own columns, or it's refused" (row: Row) with scenarios {
  (command, words) =
    each(("apply", "set 7 5 20 1 1"), ("apply", "remove 7 3 1 1 1"), ("survey 1", "5 2 1 1 1 1"))
  columns = List.filled_by(row.size, at => at).filter(at => row[at].0)
  filled = words.words().list()[..columns.size]
  var cells = row.map(((_, padding)) => "{padding.text}")
  for at, column in columns { cells[column].add(filled[at] + row[column].1.text) }

  with_districted_farm(() => {
    result = run_command("farm {command}", input: "#\t\t7\n" + cells.join("\t") + "\n")
    if columns.is_empty() or columns[columns.size - 1] - columns[0] < columns.size {
      expect result == run_command("twin {command}", input: "\n" + filled.join(" ") + "\n")
    } else {
      expect result == empty_column(2)
    }

    for report in ["list --districts", "picks"] {
      expect farm(report) == run_command("twin {report}").stdout
    }
  })
}

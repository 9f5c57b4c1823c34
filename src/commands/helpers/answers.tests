// What the commands print, for the tests of more than one subject.
import server/scenarios { CommandResult }

pub const heading = "sample\tdraw\tfield\todds\n"

pub const survey_heading = "sample\tdraw\tfield\todds\tdistrict\n"

pub const district_heading = "district\tfields\teligible\ttotal\n"

// Returns the field of each pick in a table.
pub fn picked_in(output: Str) -> List<Int> {
  output.lines().filter_map(line => line.split('\t').get(2)?.to_int())
}

pub fn failure(exit_code: Int, message: Str) -> CommandResult {
  CommandResult { exit_code, stderr: "fielddraw: {message}\n" }
}

pub const bare_cr = "a line has to end with LF or CR LF, and not with CR alone"

pub fn cut_short(line: Int) -> CommandResult {
  failure(1, "line {line}: it has no line ending (LF or CR LF), and may have been cut short")
}

pub fn left_out(count: Int) -> Text {
  "fielddraw: warning: eligible fields with no district were left out: {count}\n"
}

pub fn too_few(district: Int, eligible: Int) -> CommandResult {
  failure(1, "too few fields in district {district} weigh more than 0: there are {eligible}")
}

pub fn too_few_left(district: Int, left: Int) -> CommandResult {
  failure(
    1,
    "too few fields in district {district} are left for the missing picks: there are {left}",
  )
}

pub fn shrinks(number: Int, count: Int, district: Int) -> CommandResult {
  failure(
    1,
    "a top-up can't drop picks, and sample {number} has a count of {count} in district {district}",
  )
}

pub const out_of_date = "farm is damaged: its pages aren't all from the same commit"

pub const other_journal = "farm is damaged: its journal doesn't belong with these pages"

pub const old_journal =
  "{other_journal}: it's older than its file of pages, or from another list or copy"

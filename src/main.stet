// fielddraw DIR COMMAND
//
// Each run is one transaction. Its output is gathered first, and printed only once the transaction
// is committed and the lock is released, so a slow reader holds nobody up.
import cli
import file_details
import io
import system
import ./audit
import ./classes { Whole }
import ./corrections
import ./districts { District, Districts, OverCapacity }
import ./draws { TooFewFields }
import ./fields { Field, NoSuchField, TooHeavy }
import ./ledger
import ./lines { BadLine, Problem }
import ./page { Damaged }
import ./pager
import ./plans { EmptyPlan, Plan, PlanReader }
import ./reports
import ./sample_log
import ./samples {
  AlreadyDrawn, NoSuchSample, Order, TooFewInDistrict, TooManyPicks, Wanted, WouldShrink,
  max_picks_with_repeats,
}
import ./store { FolderError, HardLinked, Traffic }
import ./stored_list { StoredList }

// Keeps a list of fields, and draws from it with chances proportional to their weights.
data Options {
  folder: cli.File,  // where the list is kept
  stats: Bool,       // say how many pages were read and written
  command: Command,
}

type Command =
  | init(Init)  // make an empty list
  | set(field: Digits, weight: Digits, district: Digits?)  // add a field, reweigh it or move it
  | remove(field: Digits)  // take a field off the list
  | apply(file: cli.FileOrDash?)  // make all the corrections in a file or standard input, or none
  // draw a numbered sample, unless it has been drawn
  | draw(sample: Digits, count: CountDigits, Draw)
  // draw one by a plan of districts and counts
  | survey(sample: Digits, file: cli.FileOrDash?, Draw)
  | picks(sample: Digits?, Columns)  // print one sample's picks, or every sample's
  | get(field: Digits, Columns)  // print a field's weight
  | list(Columns)  // print every field
  | classes  // print each weight class's size and total
  | districts  // print each district's size and total
  | check  // read every page, and verify the classes, the districts, the totals and the indexes

data Init {
  seed: Digits?,  // start the generator from this number, and not from a random one
}

data Draw {
  repeats: Bool,  // let the sample pick a field more than once
  top_up: Bool,   // bring a sample that has been drawn up to this size
}

data Columns {
  districts: Bool,  // add a column for the district
}

Options is cli.Cli { folder as "DIR", command as "COMMAND" }
Init is cli.Cli { seed as "--seed N" }

// A number on the command line, which is read as one in a batch is. An Int would accept a sign.
data Digits { value: Whole }

type CountDigits = Digits where it.value >= 1, "must be at least 1"

Digits is Shown {
  fn text(self) -> Text { "{@value}" }
}

Digits is FromText {
  misfit = "must be digits alone, for a whole number below 2^63"

  fn read(text: Str) -> Digits? { Digits { value: try lines.whole(text) } }
}

// Nothing is printed until whatever was drawn is in a durable journal.
claim before io.with_stdout(_) {
  after draws.draw_sample returned _ { store.Store.save_journal returned _ }
}

// No count makes a draw run on: a sample is limited by the list's size, or else to a million picks.
claim before draws.draw_sample(request) { not request.allows_repeats or request.count <= 1_000_000 }

// The whole list is never corrected without its districts.
claim never uses StoredList.set except [Districts.set]
claim never uses StoredList.remove except [Districts.remove]

// A page is only read by way of the ledger, apart from page 0 and a store that has no ledger yet.
claim never uses store.Store.read_with_checksum except [
  ledger.Ledger.read_version,
  ledger.adopt,
  store.Store.read,
]

claim never uses store.Store.read except [pager.open]
claim never uses store.Store.read_replaced except [pager.open]

// A store's files are only reached through its open folder. Its path may come to name another one.
claim never uses files except [
  file_details.metadata_of,
  io.Folder.open_or_create,
  io.Folder.open_to_edit,
  io.Folder.open_to_read,
  io.Folder.exists,
  io.Folder.lock,
  io.Folder.open,
  io.Folder.open_to_write,
  io.Folder.remove,
  io.Folder.save,
  io.Folder.save_with,
  io.Folder.sync,
  io.File.read_exact,
  io.File.resize,
  io.File.size,
  io.File.sync,
  io.File.write_at,
  read_lines,
]

// Only these two change a file in place, and so in every folder that has a hard link to it.
claim never uses io.File.write_at except [store.Store.settle]
claim never uses io.File.resize except [store.Store.settle]

claim never uses Stdout except [io.with_stdout, cli.read, cli.report]

data Outcome { output: Text, traffic: Traffic, warning: Text? = none }

fn look<E>(folder: Path, work: fn(edit Districts) -> Text fails E) -> Outcome {
  var opened = districts.open(folder, :reading)
  output = work(edit opened)
  Outcome { output, traffic: opened.list.pages.traffic() }
}

fn change<E>(folder: Path, work: fn(edit Districts) fails E) -> Outcome {
  var opened = districts.open(folder, :writing)
  work(edit opened)
  Outcome { output: "", traffic: opened.list.commit() }
}

fn draw(folder: Path, number: Whole, take wanted: Wanted, how: Draw) -> Outcome {
  order = Order { number, wanted, allows_repeats: how.repeats, is_top_up: how.top_up }
  answer = samples.find_or_draw(districts.open(folder, :writing), order)
  Outcome {
    output: match order.wanted {
      :count(_) => reports.pick_table([answer.sample])
      :plan(_) => reports.pick_table_with_districts([answer.sample])
    },
    traffic: answer.traffic,
    warning: if answer.left_out == 0 {
      none
    } else {
      "eligible fields with no district were left out: {answer.left_out}"
    },
  }
}

// Gives `handle` each line's number, its bytes and whether it was ended.
fn read_lines<E>(path: Path?, handle: fn(Int, [u8], Bool) fails E) {
  var input = io.reader_or_stdin(path), number = 0
  loop {
    start = input.position()
    text = input.read_until('\n') else return
    number += 1

    // The LF is read but isn't returned, so only the position shows that there was one.
    handle(number, text, input.position() > start + text.size)
  }
}

fn read_corrections(path: Path?) -> List<corrections.Line> {
  var batch = List<corrections.Line>()
  read_lines(path, (number, text, is_ended) => {
    if corrections.parse_line(number, text, is_ended) is some(line) { batch.push(line) }
  })

  batch
}

fn read_plan(path: Path?) -> Plan {
  var reader = PlanReader()
  read_lines(path, (number, text, is_ended) => reader.add_line(number, text, is_ended))
  reader.plan()
}

fn run(folder: Path, command: Command) -> Outcome {
  match command {
    :init(Init { seed }) => {
      stored_list.create(
        folder,
        if seed is some(given) { u64(given.value) } else { Random.bytes(8).load_le64(0) },
      )
      Outcome { output: "", traffic: Traffic { pages_written: 1 } }
    }
    :set(id, weight, district) => change(folder, (edit districts) => {
      districts.set(Field { id: id.value, weight: weight.value }, district?.value)
    })
    :remove(id) => change(folder, (edit districts) => districts.remove(id.value))
    :apply(file) => {
      // The input is read before the lock is taken, since it may be piped from a reader of this
      // list.
      batch = read_corrections(file?.path())
      change(folder, (edit districts) => corrections.apply(edit districts, batch))
    }
    :draw(number, count, how) => draw(folder, number.value, :count(count.value), how)
    :survey(number, file, how) => draw(folder, number.value, :plan(read_plan(file?.path())), how)
    :picks(sought, columns) => look(folder, (edit districts) => {
      found: List<samples.Sample> = match sought?.value {
        some(number) => [
          sample_log.find(edit districts.list, number) else fail NoSuchSample { number },
        ]
        none => sample_log.all(edit districts.list)
      }

      if not columns.districts { return reports.pick_table(found) }
      reports.pick_table_with_districts(found)
    })
    :get(Digits { value: id }, columns) => look(folder, (edit districts) => {
      weight = districts.list.weight_of(id) else fail NoSuchField { id }
      if not columns.districts { return "{weight}\n" }
      "{weight}\t{reports.district_name(districts.district_of(id))}\n"
    })
    :list(columns) => look(folder, (edit districts) => {
      if not columns.districts { return reports.field_table(districts.list.all_fields()) }
      reports.field_table_with_districts(districts.all_fields())
    })
    :classes => look(folder, (edit districts) => reports.class_table(districts.list.catalog))
    :districts => look(folder, (edit districts) => reports.district_table(districts.tallies()))
    :check => look(folder, (edit districts) => reports.summary_table(audit.check(edit districts)))
  }
}

// Exit codes. A wrong command line gives 2.
const refused: u8 = 1
const io_failed: u8 = 3
const damaged: u8 = 4

fn complain(exit_code: u8, message: Str) -> u8 {
  io.report(exit_code, "fielddraw: {system.unquoted_line(message)}")
}

fn describe(problem: Problem) -> Text {
  match problem {
    :unreadable =>
      "expected `set FIELD WEIGHT [DISTRICT]` or `remove FIELD`, with whole numbers below 2^63"
    :bare_cr => "a line has to end with LF or CR LF, and not with CR alone"
    :no_ending => "it has no line ending (LF or CR LF), and may have been cut short"
    :empty_column => "a column is empty, since there's more than one tab between two words"
    :no_such_field(missing) => "there's no field {missing.id}"
    :too_heavy(_) => "the total weight would be above {Int.max_value()}"
    :over_capacity =>
      "there's room for {districts.capacity} districts, and for as many fields in each class of one"
    :unreadable_quota =>
      "expected `DISTRICT COUNT`, with whole numbers below 2^63 and a count of at least 1"
    :second_mention(district) => "district {district} is already in the plan"
  }
}

fn already_drawn(drawn: AlreadyDrawn) -> Text {
  repeats = if drawn.allows_repeats { "with" } else { "without" }
  how = if drawn.is_survey { " by a survey's plan" } else { "" }
  "sample {drawn.number} was already drawn{how}, with a count of {drawn.count} and {repeats} --repeats"
}

fn would_shrink(shrink: WouldShrink) -> Text {
  within = if shrink.district is some(district) { " in district {district}" } else { "" }
  "a top-up can't drop picks, and sample {shrink.number} has a count of {shrink.count}{within}"
}

// What a field has to do to count toward a command's picks.
fn Command.eligibility(self) -> Str {
  match self {
    :draw(_, _, how) | :survey(_, _, how) if how.top_up => "are left for the missing picks"
    else => "weigh more than 0"
  }
}

fn main() -> u8 {
  options = cli.read<Options>("fielddraw") catch e { return cli.report(e) }
  name = options.folder.text()
  outcome = run(options.folder.path(), options.command) catch e {
    return match e {
      FolderError(:has_no_list) => complain(refused, "{name} has no list; make one with init")
      FolderError(:has_list) => complain(refused, "{name} already has a list")
      NoSuchField(missing) => complain(refused, describe(:no_such_field(missing)))
      TooHeavy(heavy) => complain(refused, describe(:too_heavy(heavy)))
      OverCapacity(_) => complain(refused, describe(:over_capacity))
      BadLine(line) => complain(refused, "line {line.number}: {describe(line.problem)}")
      TooFewFields(few) => complain(
        refused,
        "too few fields {options.command.eligibility()}: there are {few.eligible}",
      )
      TooFewInDistrict(few) => complain(
        refused,
        "too few fields in district {few.district} {options.command.eligibility()}: there are {few.eligible}",
      )
      EmptyPlan(_) => complain(refused, "the plan is empty; each line should be `DISTRICT COUNT`")
      TooManyPicks(_) =>
        complain(refused, "a sample with --repeats may have at most {max_picks_with_repeats} picks")
      NoSuchSample(missing) => complain(refused, "there's no sample {missing.number}")
      AlreadyDrawn(drawn) => complain(refused, already_drawn(drawn))
      WouldShrink(shrink) => complain(refused, would_shrink(shrink))
      Damaged(damage) => complain(damaged, "{name} is damaged: {damage.what}")
      HardLinked(linked) => complain(io_failed, "{linked}")
      io.Error(error) => complain(io_failed, "{error.unquoted()}")
    }
  }

  if outcome.warning is some(warning) { io.print_error("fielddraw: warning: {warning}") }

  io.with_stdout(add => add(outcome.output)) catch e {
    return complain(io_failed, "the output is incomplete: {e.unquoted()}")
  }

  if options.stats {
    Log.line("pages read: {outcome.traffic.pages_read}, written: {outcome.traffic.pages_written}")
  }

  0
}

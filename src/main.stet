// fielddraw DIR COMMAND
//
// Each run is one transaction. Its output is gathered first, and printed only once the transaction
// is committed and the lock is released, so a slow reader holds nobody up.
import cli
import io
import system
import ./classes { Whole }
import ./fields { Field, NoSuchField, TooHeavy }
import ./page { Damaged }
import ./pager { Traffic }
import ./reports
import ./store { FolderError }
import ./survey { Survey }

// Keeps a list of fields, and draws from it with chances proportional to their weights.
data Options {
  folder: cli.File,  // where the list is kept
  stats: Bool,       // say how many pages were read and written
  command: Command,
}

type Command =
  | init                              // make an empty list
  | set(field: Whole, weight: Whole)  // add a field, or change its weight
  | remove(field: Whole)              // take a field off the list
  | get(field: Whole)                 // print a field's weight
  | list                              // print every field
  | classes                           // print each weight class's size and total

Options is cli.Cli { folder as "DIR", command as "COMMAND" }

data Outcome { output: Text, traffic: Traffic }

fn look<E>(folder: Path, work: fn(edit Survey) -> Text fails E) -> Outcome {
  var opened = survey.open(folder, :reading)
  output = work(edit opened)
  Outcome { output, traffic: opened.pages.traffic }
}

fn change<E>(folder: Path, work: fn(edit Survey) fails E) -> Outcome {
  var opened = survey.open(folder, :writing)
  work(edit opened)
  Outcome { output: "", traffic: opened.commit() }
}

fn run(folder: Path, command: Command) -> Outcome {
  match command {
    :init => {
      survey.create(folder)
      Outcome { output: "", traffic: Traffic { pages_written: 1 } }
    }
    :set(id, weight) => change(folder, (edit list) => list.set(Field { id, weight }))
    :remove(id) => change(folder, (edit list) => list.remove(id))
    :get(id) => look(folder, (edit list) => "{list.weight_of(id) else fail NoSuchField { id }}\n")
    :list => look(folder, (edit list) => reports.field_table(list.all_fields()))
    :classes => look(folder, (edit list) => reports.class_table(list.catalog))
  }
}

// Exit codes. A wrong command line gives 2.
const refused: u8 = 1
const io_failed: u8 = 3
const damaged: u8 = 4

fn complain(exit_code: u8, message: Str) -> u8 {
  io.report(exit_code, "fielddraw: {system.unquoted_line(message)}")
}

fn main() -> u8 {
  options = cli.read<Options>("fielddraw") catch e { return cli.report(e) }
  name = options.folder.text()
  outcome = run(options.folder.path(), options.command) catch e {
    return match e {
      FolderError(:has_no_list) => complain(refused, "{name} has no list; make one with init")
      FolderError(:has_list) => complain(refused, "{name} already has a list")
      NoSuchField(missing) => complain(refused, "there's no field {missing.id}")
      TooHeavy(_) => complain(refused, "the total weight would be above {Int.max_value()}")
      Damaged(damage) => complain(damaged, "{name} is damaged: {damage.what}")
      io.Error(error) => complain(io_failed, "{error.unquoted()}")
    }
  }

  io.with_stdout(add => add(outcome.output)) catch e {
    return complain(io_failed, "the output is incomplete: {e.unquoted()}")
  }

  if options.stats {
    Log.line("pages read: {outcome.traffic.pages_read}, written: {outcome.traffic.pages_written}")
  }

  0
}

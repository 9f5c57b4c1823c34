// A batch of corrections. Each line is `set FIELD WEIGHT [DISTRICT]` or `remove FIELD`, or else
// it's blank or begins with #. Every line ends with LF or CR LF, so that one that was cut short can
// be told.
import ./classes { Whole }
import ./districts { District, Districts, OverCapacity }
import ./fields { Field, NoSuchField, TooHeavy }

pub type Correction = set(Field, District?) | remove(id: Whole)
pub data Line { number: Int, correction: Correction }

pub type Problem =
  | unreadable
  | bare_cr
  | no_ending
  | no_such_field(NoSuchField)
  | too_heavy(TooHeavy)
  | over_capacity

pub data BadLine { number: Int, problem: Problem }

const byte_order_mark = "\u{feff}"

fn whole(word: [u8]) -> Whole? { Whole.of(try word.parse_digits(10)) }

fn parse(words: [[u8]]) -> Correction? {
  match words {
    [verb, id, weight] if verb == "set" =>
      :set(Field { id: try whole(id), weight: try whole(weight) }, none)
    [verb, id, weight, district] if verb == "set" =>
      :set(Field { id: try whole(id), weight: try whole(weight) }, try whole(district))
    [verb, id] if verb == "remove" => :remove(try whole(id))
    else => none
  }
}

// Returns none for a line that has nothing to do. `is_ended` says whether an LF came after the
// bytes.
pub fn parse_line(number: Int, bytes: [u8], is_ended: Bool) -> Line? {
  text = if number == 1 { bytes.strip_prefix(byte_order_mark) else bytes } else { bytes }
  if not is_ended and not text.is_empty() { fail BadLine { number, problem: :no_ending } }

  // It would be several lines to its author, and a comment would hide those after it.
  if text.trim().has('\r') { fail BadLine { number, problem: :bare_cr } }

  words = text.words().list()
  if words.is_empty() or words[0].starts_with("#") { return none }
  Line { number, correction: parse(words) else fail BadLine { number, problem: :unreadable } }
}

// Makes the corrections in order. After a failure, the survey mustn't be committed.
pub fn apply(edit list: Districts, lines: [Line]) {
  for line in lines {
    match line.correction {
      :set(field, district) => list.set(field, district) catch e {
        match e {
          TooHeavy(heavy) => fail BadLine { number: line.number, problem: :too_heavy(heavy) }
          OverCapacity(_) => fail BadLine { number: line.number, problem: :over_capacity }
          else => fail e
        }
      }
      :remove(id) => list.remove(id) catch NoSuchField(e) {
        fail BadLine { number: line.number, problem: :no_such_field(e) }
      }
    }
  }
}

test "lines are read" {
  expect parse_line(1, " set\t7  40 ", true)?.correction
    == Correction.set(Field { id: 7, weight: 40 }, none)
  expect parse_line(1, "set 7 40 0", true)?.correction
    == Correction.set(Field { id: 7, weight: 40 }, 0)
  expect parse_line(1, "remove 007", true)?.correction == Correction.remove(7)
  expect parse_line(1, each("", "  ", "# set 7 40"), true) is none
}

test "anything else is refused" {
  text = each(
    "set 7",
    "set 7 40 1 1",
    "set 7 40 -1",
    "set 7 40 none",
    "set 7 40 9223372036854775808",
    "set 7 -1",
    "set 7 4.5",
    "set 9223372036854775808 1",
    "remove",
    "7 40",
  )
  expect parse_line(5, text, true) fails BadLine { number: 5, problem: :unreadable }
}

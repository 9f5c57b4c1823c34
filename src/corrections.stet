// A batch of corrections. Each line is `set FIELD WEIGHT [DISTRICT]` or `remove FIELD`.
import ./classes { Whole }
import ./districts { District, Districts, OverCapacity }
import ./fields { Field, NoSuchField, TooHeavy }
import ./lines { BadLine, whole }

pub type Correction = set(Field, District?) | remove(id: Whole)
pub data Line { number: Int, correction: Correction }

fn parse(words: [[u8]]) -> Correction? {
  match words {
    [verb, id, weight] if verb == "set" =>
      :set(Field { id: try whole(id), weight: try whole(weight) }, none)
    [verb, id, weight, district] if verb == "set" =>
      :set(Field { id: try whole(id), weight: try whole(weight) }, try whole(district))
    [verb, id] if verb == "remove" => :remove(try whole(id))
    else => none
  }
}

// Returns none for a line that has nothing to do.
pub fn parse_line(number: Int, bytes: [u8], is_ended: Bool) -> Line? {
  words = try lines.words_of(number, bytes, is_ended)
  Line { number, correction: parse(words) else fail BadLine { number, problem: :unreadable } }
}

// Makes the corrections in order. After a failure, the list mustn't be committed.
pub fn apply(edit districts: Districts, batch: [Line]) {
  for line in batch {
    match line.correction {
      :set(field, district) => districts.set(field, district) catch e {
        match e {
          TooHeavy(heavy) => fail BadLine { number: line.number, problem: :too_heavy(heavy) }
          OverCapacity(_) => fail BadLine { number: line.number, problem: :over_capacity }
          else => fail e
        }
      }
      :remove(id) => districts.remove(id) catch NoSuchField(e) {
        fail BadLine { number: line.number, problem: :no_such_field(e) }
      }
    }
  }
}

test "lines are read" {
  expect parse_line(1, " set\t7  40 ", true)?.correction
    == Correction.set(Field { id: 7, weight: 40 }, none)
  expect parse_line(1, "set 7 40 0", true)?.correction
    == Correction.set(Field { id: 7, weight: 40 }, 0)
  expect parse_line(1, "remove 007", true)?.correction == Correction.remove(7)
  expect parse_line(1, each("", "  ", "# set 7 40"), true) is none
}

test "anything else is refused" {
  text = each(
    "set 7",
    "set 7 40 1 1",
    "set 7 40 -1",
    "set 7 40 none",
    "set 7 40 9223372036854775808",
    "set 7 -1",
    "set 7 4.5",
    "set 9223372036854775808 1",
    "remove",
    "7 40",
  )
  expect parse_line(5, text, true) fails BadLine { number: 5, problem: :unreadable }
}

// The lines of a batch or a plan. One that's blank or begins with # is skipped. Every line ends
// with LF or CR LF, so that one that was cut short can be told. Two words have at most one tab
// between them, so that a spreadsheet's empty cell can't shift the words after it.
import ./classes { Whole }
import ./districts { District }
import ./fields { NoSuchField, TooHeavy }

pub type Problem =
  | unreadable
  | bare_cr
  | no_ending
  | empty_column
  | no_such_field(NoSuchField)
  | too_heavy(TooHeavy)
  | over_capacity
  | unreadable_quota
  | second_mention(District)

pub data BadLine { number: Int, problem: Problem }

const byte_order_mark = "\u{feff}"

pub fn whole(word: [u8]) -> Whole? { Whole.of(try word.parse_digits(10)) }

// Returns none for a line that's skipped. `is_ended` says whether an LF came after the bytes.
pub fn words_of(number: Int, bytes: [u8], is_ended: Bool) -> List<[u8]>? {
  text = if number == 1 { bytes.strip_prefix(byte_order_mark) else bytes } else { bytes }
  if not is_ended and not text.is_empty() { fail BadLine { number, problem: :no_ending } }

  // It would be several lines to its author, and a comment would hide those after it.
  if text.trim().has('\r') { fail BadLine { number, problem: :bare_cr } }

  words = text.words().list()
  if words.is_empty() or words[0].starts_with("#") { return none }
  if text.trim().split('\t').any(column => column.trim().is_empty()) {
    fail BadLine { number, problem: :empty_column }
  }

  words
}

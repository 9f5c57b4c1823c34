// A page is a short list of numbers, called words. In a file it takes 4,096 bytes: the words,
// zeros, and a trailer with the page's number, its count of words and a checksum of all the rest.
import crc
import splitmix

pub const page_bytes = 4096
pub const page_words = 510

const number_at = 8 * page_words
const count_at = number_at + 8
const checksum_at = count_at + 4

pub type Page = List<Int>

// Nothing refers to page 0, so its number can stand for none.
pub const no_page = 0

// The files hold something that this program can't have written.
pub data Damaged { what: Text }

pub fn encode(number: Int, words: [Int]) -> List<u8> {
  require words.size <= page_words

  var bytes = List.filled(page_bytes, u8(0))
  for at, word in words { bytes.store_le64(8 * at, u64.wrap(word)) }
  bytes.store_le64(number_at, u64.wrap(number))
  bytes.store_le32(count_at, u32(words.size))
  bytes.store_le32(checksum_at, crc.crc32c(0, bytes[..checksum_at]))
  bytes
}

pub fn checksum_in(bytes: [u8]) -> Int { bytes.load_le32(checksum_at) }

pub fn checksum(number: Int, words: [Int]) -> Int { checksum_in(encode(number, words)) }

// This has 64 bits, where a checksum has 32. Saved folders depend on it.
pub fn digest(number: Int, words: [Int]) -> u64 {
  var mixed = splitmix.mix(u64.wrap(number))
  for word in words {
    mixed = splitmix.mix(mixed +% splitmix.increment) ^ u64.wrap(word)
  }

  splitmix.mix(mixed)
}

// Returns the page's number and its words, or none if the bytes are damaged.
pub fn decode(bytes: [u8]) -> (Int, Page)? {
  claim never panics

  if bytes.size != page_bytes { return none }
  if bytes.load_le32(checksum_at) != crc.crc32c(0, bytes[..checksum_at]) { return none }
  count = Int(bytes.load_le32(count_at))
  if count > page_words { return none }
  (Int.wrap(bytes.load_le64(number_at)), bytes[..8 * count].load_le64s(word => Int.wrap(word)))
}

test "a page reads back as it was written" (number: Int, words: List<Int>) {
  kept = words.first_items(page_words)
  expect decode(encode(number, kept)) == some((number, copy kept))
}

test "a full page reads back" {
  words = List.filled_by(page_words, at => -1 - at)
  expect decode(encode(7, words)) == some((7, words))
}

test "a change to any byte is noticed" {
  var bytes = encode(3, [1, 2, 3])
  for at in 0..page_bytes {
    bytes[at] ^= 1
    expect decode(bytes) is none
    bytes[at] ^= 1
  }
}

expect decode(List.filled(page_bytes, u8(0))) is none

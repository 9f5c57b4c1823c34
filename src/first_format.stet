// Opens a store that an earlier build wrote, before there was a ledger. Its page 0 has one digest
// of all the other pages instead, so they all have to be read. Its next commit saves a ledger.
import splitmix
import ./ledger { Ledger }
import ./store { Store }

pub const mark = 0x3130_5344_4c45_4946  // "FIELDS01"
const digest_at = 3

pub fn open(take store: Store, room: Int, header: [Int]) -> Ledger {
  var digest = u64(0)
  adopted = ledger.adopt(store, room, (number, words) => digest +%= digest_of(number, words))
  if digest != u64.wrap(header[digest_at]) { fail ledger.mixed_commits() }
  adopted
}

fn digest_of(number: Int, words: [Int]) -> u64 {
  var digest = splitmix.mix(u64.wrap(number))
  for word in words {
    digest = splitmix.mix(digest +% splitmix.increment) ^ u64.wrap(word)
  }

  splitmix.mix(digest)
}

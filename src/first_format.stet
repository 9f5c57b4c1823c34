// Opens a store that an earlier build wrote, before there was a ledger. Its page 0 has one digest
// of all the other pages instead, so they all have to be read. Its next commit saves a ledger.
import ./ledger { Ledger }
import ./page
import ./store { Store }

pub fn open(take store: Store, room: Int, saved_digest: Int) -> Ledger {
  var digest = u64(0)
  adopted = ledger.adopt(store, room, (number, words) => digest +%= page.digest(number, words))
  if digest != u64.wrap(saved_digest) { fail ledger.mixed_commits() }
  adopted
}

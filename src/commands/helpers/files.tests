// Reads a list's files, and makes the ones that a mishap would leave.
import server/scenarios
import /src/page { page_bytes }

pub fn pages_of_farm() -> List<u8> {
  scenarios.read_file_bytes("farm/pages") else panic("the list has a file")
}

// Returns the file as it would be if the disk had lost the writes to one page.
pub fn with_old_page(now: [u8], before: [u8], number: Int) -> List<u8> {
  (start, end) = (page_bytes * number, page_bytes * (number + 1))
  concat([now[..start], before[start..end], now[end..]])
}

// Returns the journal that a commit leaves, if it's stopped on its way from one file to the other.
pub fn journal_between(before: [u8], after: [u8]) -> List<u8> {
  var changed = List<u8>()
  for start in 0..after.size by page_bytes {
    bytes = after[start..start + page_bytes]
    if start == 0 or before.slice(start, start + page_bytes) != bytes { changed.extend(bytes) }
  }

  page.encode(-1, [before.size / page_bytes, changed.size / page_bytes]) + changed
}

// Says whether a journal was written for the file of pages beside it. It's refused unless all three
// of these hold:
//
// 1. The file's page 0 is one that the journal's own file could have (`Lineage.admits`).
// 2. The journal's list has at least as many pages as the file (`open`).
// 3. Its samples and its generator could have come after the file's (`Lineage.check_catalog`).
//
// The first is exact where it has digests to go by. The third is for an earlier build's journal,
// which has none. A power cut can tear the file's page 0, and then only the second can be tried.
//
// After a run of unfinished commits, the file's page 0 is the one from before the run, or that of
// any commit in it. Seeing a later one in the file doesn't rule out an earlier one, since a power
// cut may bring that back. So each journal hands all their digests on to the next, in its note,
// until one is finished.
import ./catalog { Catalog }
import ./header { Header }
import ./page { Damaged }
import ./store { Store }

// The versions of page 0 that the file may hold.
pub data Lineage {
  latest: Header,
  // The digests of those before the latest.
  earlier: List<Int> = [],
  // An earlier build kept no digests. If one began the run, its versions had fewer commits than
  // this.
  unlisted_below: Int = 0,
  // The one that the file does hold, if it's whole and a journal replaces it.
  in_file: Header? = none,
}

// Reads page 0, and refuses a journal that breaks the first rule or the second.
pub fn open(edit store: Store) -> Lineage {
  latest = header.read(store.read(0))
  var lineage = if store.has_journal() {
    of_journal(latest, store.note)
  } else {
    Lineage { latest }
  }

  if store.read_replaced(0) is some(words) {
    in_file = header.read(words)
    if not lineage.admits(in_file, store.settled_count) {
      fail stray_journal(is_older: in_file.commit_count > lineage.latest.commit_count)
    }

    lineage.in_file = in_file
  }

  // A list never shrinks, and its file only grows once a journal has the new pages.
  if store.page_count() < store.found_count { fail stray_journal() }
  lineage
}

// Refuses a journal that breaks the third rule. This is a step of its own because the pager doesn't
// know what a catalog holds, and any damage that it finds is reported first.
pub fn Lineage.check_catalog(self, latest: Catalog) {
  earlier = Catalog.from_words((@in_file else return).catalog)

  // The log only grows, and the generator only moves when it does.
  can_follow = latest.log.count > earlier.log.count
    or (latest.log.count == earlier.log.count
      and latest.generator.stand_in() == earlier.generator.stand_in())
  if not can_follow { fail stray_journal() }
}

fn stray_journal(is_older: Bool = false) -> Damaged {
  why = if is_older {
    ": it's older than its file of pages, or from another list or copy"
  } else {
    ""
  }

  Damaged { what: "its journal doesn't belong with these pages{why}" }
}

// `latest` is the journal's page 0.
fn of_journal(latest: Header, note: [Int]) -> Lineage {
  // The first two formats have a count of 0 whatever their age.
  parent = latest.parent else return Lineage { latest, unlisted_below: max(latest.commit_count, 1) }
  if note.is_empty() { return Lineage { latest, earlier: [parent] } }
  Lineage { latest, earlier: note[1..] + [parent], unlisted_below: note[0] }
}

// Returns the note for the next commit's journal. Its page 0 names the latest version itself.
pub fn Lineage.note(self) -> List<Int> {
  if @earlier.is_empty() and @unlisted_below == 0 { [] } else { [@unlisted_below] + @earlier }
}

// `settled_count` is how many pages there were before the run.
fn Lineage.admits(self, in_file: Header, settled_count: Int) -> Bool {
  if in_file.digest == @latest.digest or @earlier.has(in_file.digest) { return true }

  // With no digest to go by, this only rules out what no earlier build could have left.
  in_file.parent is none
    and in_file.format <= @latest.format
    and 0 <= in_file.commit_count < @unlisted_below
    and settled_count <= in_file.page_count <= @latest.page_count
}

// However long a run gets, its journal admits whatever the file could hold before, and the new page
// 0. It admits nothing else, unless an earlier build began the run.
pub proof fn follows_a_commit(before: Lineage, next: Header, in_file: Header, settled_count: Int) {
  require next.parent == before.latest.digest
  require next.format >= before.latest.format and next.page_count >= before.latest.page_count

  spec after = of_journal(next, before.note())
  spec is_own = before.admits(in_file, settled_count) or in_file.digest == next.digest
  claim if is_own { after.admits(in_file, settled_count) }
  claim if before.unlisted_below == 0 {
    after.unlisted_below == 0 and after.admits(in_file, settled_count) == is_own
  }
}

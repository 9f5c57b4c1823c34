// Says whether a journal was written for the file of pages beside it.
//
// A journal brings its own page 0 and ledger, so only the file's page 0 can show that. After a run
// of unfinished commits, it's the one from before the run, or that of any commit in it. Seeing a
// later one in the file doesn't rule out an earlier one, since a power cut may bring that back. So
// each journal hands all their digests on to the next, in its note, until one is finished.
import ./header { Header }

// The versions of page 0 that the file may hold.
pub data Lineage {
  latest: Header,
  // The digests of those before the latest.
  earlier: List<Int> = [],
  // An earlier build kept no digests. If one began the run, its versions had fewer commits than
  // this.
  unlisted_below: Int = 0,
}

// `latest` is the journal's page 0.
pub fn of_journal(latest: Header, note: [Int]) -> Lineage {
  // The first two formats have a count of 0 whatever their age.
  parent = latest.parent else return Lineage { latest, unlisted_below: max(latest.commit_count, 1) }
  if note.is_empty() { return Lineage { latest, earlier: [parent] } }
  Lineage { latest, earlier: note[1..] + [parent], unlisted_below: note[0] }
}

// Returns the note for the next commit's journal. Its page 0 names the latest version itself.
pub fn Lineage.note(self) -> List<Int> {
  if @earlier.is_empty() and @unlisted_below == 0 { [] } else { [@unlisted_below] + @earlier }
}

// `settled_count` is how many pages there were before the run.
pub fn Lineage.admits(self, in_file: Header, settled_count: Int) -> Bool {
  if in_file.digest == @latest.digest or @earlier.has(in_file.digest) { return true }

  // With no digest to go by, this only rules out what no earlier build could have left.
  in_file.parent is none
    and in_file.format <= @latest.format
    and 0 <= in_file.commit_count < @unlisted_below
    and settled_count <= in_file.page_count <= @latest.page_count
}

// However long a run gets, its journal admits whatever the file could hold before, and the new page
// 0. It admits nothing else, unless an earlier build began the run.
pub proof fn follows_a_commit(before: Lineage, next: Header, in_file: Header, settled_count: Int) {
  require next.parent == before.latest.digest
  require next.format >= before.latest.format and next.page_count >= before.latest.page_count

  spec after = of_journal(next, before.note())
  spec is_own = before.admits(in_file, settled_count) or in_file.digest == next.digest
  claim if is_own { after.admits(in_file, settled_count) }
  claim if before.unlisted_below == 0 {
    after.unlisted_below == 0 and after.admits(in_file, settled_count) == is_own
  }
}

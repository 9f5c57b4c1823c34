# Notes

## Open questions about the spec

None.

## Rules that must always hold

1. Given uniform random numbers, an eligible field's chance in a draw is exactly its weight over the
   total weight of the eligible fields, and those are the odds that are printed. A field is
   eligible if it weighs more than 0 and, without `--repeats`, this sample hasn't picked it. In a
   top-up that goes by the list as it is now, and covers every earlier pick, even one that has since
   been reweighed, moved to another district, or removed and set again.
2. A pick that has been announced is never redrawn or changed, whether by a kill, a power cut, a
   later correction or a top-up. It keeps its number in the `draw` column too.
3. A sample's picks and the generator's state are saved together or not at all.
4. Every field sits once in the one class that its weight calls for, with no holes, and the index
   says where. Each class's total is exact.
5. A correction is saved whole or not at all, changes no other field, and isn't lost once the
   command has succeeded.
6. A draw or a change of weight touches only a few pages, however long the list is. Today's counts
   are "a few", and mustn't rise: about 26 read and 12 written for a change among ten million
   fields. A list that has named a district may touch three times as many for a correction or a
   pick, however many fields and districts it has. The exception is a journal that's left: it grows
   by a page for every 510 changes in a row that are unfinished, since rule 10 comes first. A top-up
   writes only what it adds, however large the sample is, and may read a few pages for each earlier
   pick.
7. A page or a journal that fails its checksum, or is out of date, is reported and never drawn from.
   The exception is a disk that loses the writes to both page 0 and the ledger's root. A draw that
   reads no newer page then announces its pick with the old odds, and `check` is the way to find it.
   For a journal, rule 10's limit applies too.
8. A folder that an earlier build wrote keeps its list, its picks and its generator's state.
9. A batch that stops in the middle of a line changes nothing.
10. A journal never changes a list that it wasn't written for, within the limit that README.md
    gives. A list's own journal is never refused, after any run of kills, power cuts and full disks,
    in a folder that was moved or copied whole, or if an earlier build left it. An earlier build's
    journal is tried against the file's page 0 alone, and not against its ledger.
11. In a survey, an eligible field's chance is exactly its weight over its district's eligible
    total, as printed, and no field is picked for another district.
12. A survey's picks in all its districts and the generator are saved together or not at all, and no
    kill or later move changes an announced pick, or the district that it was drawn from.
13. Every field counts in exactly one line of `districts`, and those totals are exact.
14. A list that has never named a district gives the picks that earlier builds gave for its seed.
15. A top-up is saved whole or not at all. Running it again, even after a kill, never makes the
    sample larger than was asked.
16. A refused top-up changes nothing, and uses up no random numbers.
17. An empty column between tabs never lets a number slide into another's place.
18. No command leaves a list with fewer pages than it had.
19. No command changes the list in another folder, within the limit on hard links that README.md
    gives.
20. Every draw, survey and top-up carries on from the random numbers where the last one stopped.

## Other rules

- Fields are named by whole numbers, so a survey whose fields have names has to number them.
- A picked field stays in the list, and a later sample may pick it again.
- A sample's number can't be used again. It answers only to its latest count or plan, and to a
  top-up to at least that. Asking with `--repeats` changed, or by the other of `draw` and `survey`,
  is always refused.
- A survey is judged in this order: its plan's lines from the top, whether its number is taken, the
  limit on repeats, and then its districts from the lowest. So is a top-up, where the second step is
  whether the saved sample can grow to the plan. That names the lowest district that would shrink.
- A top-up's picks come after all the earlier ones, in rising order of their districts. So a survey
  that has been topped up may list a district in several places.
- A pick counts toward the district that it was drawn from, whatever has become of its field. A
  district that's missing no picks needs no eligible fields.
- With `--repeats`, a district has enough eligible fields if it has one.
- Only a new survey, or a top-up that adds picks, warns of the fields that were left out. That
  counts any that the sample picked while they had a district. Printing a survey again doesn't warn.
- `districts` leaves out a district that has no field, and `none` when every field has a district.
- A list can name 250000000 districts in its life, and a district can have that many fields in each
  weight class. A correction that would pass either is refused.
- Districts make no difference to the picks of a `draw`.
- A field leaves its district for none only by being removed and set again.
- A sample with too few eligible fields is refused whole, and uses up no random numbers.
- A sample that's refused for its count uses up neither its number nor any random numbers. One that
  an earlier build saved with more than 1000000 repeats is still printed by `draw` and `picks`, and
  by a top-up that adds nothing.
- `picks` lists the samples in the order that they were first drawn, with the odds that they had
  then.
- The same seed, and the same corrections and draws in the same order, give the same picks.
- Removing a field that isn't listed is refused, even in a batch. So a batch with removals that is
  run twice is refused the second time, unless it also adds those fields.
- A batch's lines take effect in order. Blank lines, and those that begin with `#`, are skipped.
  A batch with a CR in the middle of a line is refused. A byte-order mark at the start isn't part of
  a line, so a batch that has nothing else is empty.
- A batch is read to its end before it's tried, so a line that's unreadable, cut short or has an
  empty column is reported ahead of an earlier one that the list would refuse.
- Commands that change the list take turns, and wait for as long as that takes.
- A command keeps to the folder that it opened, even if that's renamed. The folder may be a link,
  but the files in it may not be symbolic links.
- A hard link to `pages` is reported after a wrong command line, batch line or plan, and ahead of
  anything that's wrong with the request, the pages or the journal. One that's made just after a
  change's journal is saved leaves the change there, with a warning, as a full disk does.
- A change has succeeded once its journal is saved. If the pages then can't be written, as on a full
  disk, the command warns and exits with 0, and the next change finishes the work. That needs room
  for a second copy of the journal, and until then every command reads the whole journal.
- The file `journal` is part of the list while it exists, so copy the whole folder, and to a new
  place. Remove a journal only if it's reported as not belonging with the pages, and run `check`.
- Beside a journal that doesn't belong, every command that opens the list exits with 4, prints
  nothing on standard output, and changes neither file.
- A journal doesn't take the permissions of `pages`. To keep a list private, protect its folder.
- Freed pages are used again.
- A command reports damage only in the pages that it needs. `check` reads them all.
- A folder from before the ledger is read whole by every command, until its first change or new
  sample saves a ledger.
- A change, a new sample or a top-up that adds picks brings a folder to the latest format, which
  earlier builds refuse.

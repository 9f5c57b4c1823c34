# Notes

## Rules that must always hold

1. Given uniform random numbers, an eligible field's chance in a draw is exactly its weight over the
   eligible total, and those are the odds that are printed. In a survey that's its district's total,
   and no field is picked for another district. A field is eligible if it weighs more than 0 and,
   without `--repeats`, this sample hasn't picked it. In a top-up that goes by the list as it is
   now, and covers every earlier pick, even one that has since been reweighed, moved, or removed and
   set again.
2. A pick that has been announced is never redrawn or changed, whether by a kill, a power cut, a
   later correction or a top-up. It keeps its number and the district that it was drawn from.
3. The picks of a draw, a survey or a top-up are saved together with the generator's state, or not
   at all. So each carries on from the random numbers where the last one stopped, and one that's
   refused changes nothing. Running one again, even after a kill, never makes the sample larger than
   was asked.
4. Every field sits once in the one class that its weight calls for, with no holes, and the index
   says where. It counts in exactly one line of `districts`. All their totals are exact.
5. A correction is saved whole or not at all, changes no other field, and isn't lost once the
   command has succeeded.
6. A batch that stops in the middle of a line changes nothing, and an empty column between tabs
   never lets a number slide into another's place.
7. A draw or a change of weight touches only a few pages, however long the list is. Today's counts
   are "a few", and mustn't rise: among ten million fields, about 26 read and 12 written for a
   change, and 16 and 6 for a sample of one. A list that has named a district may touch three times
   as many, however many fields and districts it has. A top-up writes only what it adds, and may
   read a few pages for each earlier pick. The exception is a journal that's left: it grows by a
   page for every 510 changes in a row that are unfinished, since rule 9 comes first.
8. A page or a journal that fails its checksum, or is out of date, is reported and never drawn from,
   within the limits on damage that README.md gives.
9. A journal never changes a list that it wasn't written for, within those same limits, and no
   command leaves a list with fewer pages than it had. A list's own journal is never refused, after
   any run of kills, power cuts and full disks, in a folder that was moved or copied whole, or if an
   earlier build left it.
10. No command changes the list in another folder, within README.md's limit on hard links.
11. A folder that an earlier build wrote keeps its list, its picks and its generator's state. The
    same seed, and the same corrections and draws in the same order, give the same picks. In a list
    that has never named a district, they're the ones that earlier builds gave.

## Other rules

### Fields, batches and plans

- Fields are named by whole numbers, so a survey whose fields have names has to number them. Any
  number may have leading zeros.
- A field leaves its district for none only by being removed and set again.
- Removing a field that isn't listed is refused, even in a batch. A batch's lines take effect in
  order.
- In a batch or a plan, blank lines are skipped, and even a last line that's a comment or only
  spaces needs its ending. A CR in the middle of a line is refused. A byte-order mark at the start
  isn't part of a line, so a batch that has nothing else is empty.
- More than one tab between two words is an empty column, even with spaces among them. Tabs before
  the first word or after the last are fine.
- A batch is read to its end before it's tried, so a line that's unreadable, cut short or has an
  empty column is reported ahead of an earlier one that the list would refuse.
- `districts` leaves out a district that has no field, and `none` when every field has a district.

### Samples

- A picked field stays in the list, and a later sample may pick it again.
- `draw` and `survey` share their sample numbers. A number answers only to its latest count or plan,
  whose lines may be in any order, and to a top-up to at least that. Asking with `--repeats`
  changed, or by the other command, is always refused, and so is a top-up of no sample.
- A sample or a top-up with too few eligible fields is refused whole. With `--repeats` one is
  enough, and a district that's missing no picks needs none.
- A survey is judged in this order: its plan's lines from the top, whether its number is taken, the
  limit on repeats, and then its districts from the lowest. So is a top-up, where the second step is
  whether the saved sample can grow to the plan. That names the lowest district that would shrink.
- Districts are drawn in rising order. A top-up's picks come after all the earlier ones, so a survey
  may list a district in several places.
- A pick counts toward the district that it was drawn from, whatever has become of its field.
  `picks --districts` shows that one, or `all` for a `draw`, whose picks don't depend on districts.
- Only a new survey, or a top-up that adds picks, warns of the fields that were left out. That
  counts any that the sample picked while they had a district.
- A sample that an earlier build saved with more than 1000000 repeats is still printed by `draw` and
  `picks`, and by a top-up that adds nothing.
- `picks` lists the samples in the order that they were first drawn, with the odds that they had
  then.

### The folder

- Commands that change the list take turns.
- A command keeps to the folder that it opened, even if that's renamed. The folder may be a link,
  but the files in it may not be symbolic links.
- A hard link to `pages` stops even a `draw` that would only print again, but not the commands that
  only read. It's reported after a wrong command line, batch line or plan, and ahead of anything
  that's wrong with the request, the pages or the journal. One that's made just after a change's
  journal is saved leaves the change there, with a warning, as a full disk does.
- A change has succeeded once its journal is saved. If the pages then can't be written, as on a full
  disk, the command warns and exits with 0, and the next change finishes the work. That needs room
  for a second copy of the journal, and until then every command reads the whole journal.
- Beside a journal that doesn't belong, every command that opens the list exits with 4, prints
  nothing on standard output, and changes neither file.
- An earlier build's journal is tried against the file's page 0, and not against its ledger of
  checksums. It's refused if the formats, the generators, or the counts of commits, pages or picks
  rule it out.
- A journal doesn't take the permissions of `pages`. To keep a list private, protect its folder.
- A command reports damage only in the pages that it needs.
- A change, a new sample or a top-up that adds picks brings a folder to the latest format, which
  earlier builds refuse. Even an empty `apply` does. Until then, every command reads the whole of a
  folder from before the ledger.

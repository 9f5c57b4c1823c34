# Reviews

## 2027-01-09, at b7c0a5b

**No bug was found.** All of this was tried on the built program:

- 300 random histories against a separate model, with ids, weights and districts up to 2^63 - 1.
  They had 9,700 top-ups and 9,000 refusals, with picked fields reweighed, moved and removed. Every
  pick's odds, table and warning matched, and no refusal changed the file.
- How often each order of three picks came up, in 10,000 topped-up draws and as many surveys.
- Kills, disk errors and full disks at each write, sync, rename and removal of a top-up, singly and
  twice in a row. Sixty top-ups and corrections at once.
- A flipped bit in each page, a cut in each page, and every mix of a top-up's old and new pages.
- Two million fields, in 1, 3000 and 200,000 districts, topped up until none was left, and then all
  removed and loaded again. No command took over 14 s.
- Top-ups in each earlier format, odd numbers and plans, a 100 MB comment, links, a list inside
  another's folder, closed and full outputs, the program piped into itself, and README's examples.

### For the owner to decide

README.md or NOTES.md names each of these limits, so they aren't counted as bugs. Each was seen, and
could hurt a user. The worst is first.

1. **A stranger's journal beside a damaged page 0 can replace the whole list, and `check` passes.**
   List A had 3000 fields and a sample. A new list B was killed in its first `apply`, of
   `set 8 100`, and its journal was copied into A. That's refused with 4, until one byte of A's
   page 0 is changed too. Then `check` exits with 0 and reports one field. `draw 1 1` announces
   field 8 in place of the saved pick, and cuts `pages` from 454,656 bytes to 24,576. Should a
   change go ahead without a word when page 0 is damaged?
2. **Hard links aren't refused, though NOTES.md says that a folder's files may not be links.** After
   `cp -al farm backup`, a `set` in either folder changes both, so it's no backup. Commands in the
   two don't take turns: with 200 `set`s in each at once, 392 succeeded, `list` showed 269 of those
   fields, and `check` exited with 4. A symbolic link is refused. Should a hard link be?
3. **A draw can save and announce the wrong odds if the disk lost two writes** (rule 7). With fields
   1 and 2 weighing 100 and 20, run `set 2 31`, and put back page 0 and the ledger's root. Then
   `draw 1 1` exits with 0 and prints `100/120`, where the odds are 100/131. `check` exits with 4.
4. **A restored backup draws an announced sample again.** `draw 1 1` gave field 2. In a copy from
   before that, after `set 4 500`, it gave field 4, with no warning.
5. **A plan that's cut between two lines is drawn as far as it goes,** as a batch is made. `1 1`,
   cut from a plan for districts 1 and 2, exits with 0 and doesn't mention district 2. A top-up with
   the whole plan mends it.

### Gaps in the checks

The program gets each of these right. They were found by making the slip in a scratch copy.

- **No claim or test notices if a survey doesn't save the generator's new state** (rules 3 and 12).
  Every survey would then use the same random numbers, and two with one plan would pick the same
  fields. With that line of `find_or_survey` removed, its claims were still proved, and
  `stet test --thorough` and the scripts passed. For a `draw`, tests catch it and claims don't.
- The claims of `find_or_survey` were also still proved when each district was drawn from the whole
  list, and when a refusal gave the wrong count of fields. Tests catch both.

## 2027-01-09, at 398771a

**No bug was found.** This review looked where the one above didn't, using the `stet release` build:

- 240 random upgrades through real builds of all six formats, with 9,300 commands, 4,100 kills, and
  disk errors, full disks and unsynced writes lost or torn. After each command, the list and the
  picks matched a twin that had no faults. An older build either refused the folder or kept it
  whole. Also 1100 unfinished commits in a row, and the files that a killed commit leaves behind.
- Rule 6 on ten million fields, and on five million in 3000 districts: new, after heavy turnover, and
  with 99% removed. A correction read at most 30 pages and wrote 14, or 59 and 30 with districts.
  A change of weight among the ten million averaged 27 and 11 at worst.
- Nine patterns of ids and districts, such as falling ones and multiples of 2^44, on 400,000 fields.
  No command took over 6 s. With 110 samples of a million picks, `picks` printed 4.7 GB in 37 s.
- That picks are independent between a survey's districts, between successive surveys, and between
  neighboring seeds, by their frequencies in pairs.
- Odd paths and orders of options, signals while a batch is read, read errors, terminals, sockets,
  non-blocking pipes and UTF-16. Six `init`s at once. `pages` replaced, cut or removed during a
  draw, which later commands reported as damage.

### For the owner to decide

Each of these was seen, and could hurt a user, but breaks no rule in SPEC.md, README.md or NOTES.md.
The worst is first.

1. **A batch line with a blank weight takes its district for its weight.** `set<TAB>7<TAB><TAB>5`,
   as a spreadsheet with an empty cell gives, exits with 0 and lists field 7 with weight 5 and no
   district. Likewise `set 8 1 200`, meant as 1200, gives weight 1 in district 200. Should an empty
   column between tabs be refused?
2. **A survey that's killed can lose its warning for good.** Apply `set 1 10 5` and `set 2 9000`, and
   kill `survey 1`, with the plan `5 1`, once its journal is saved. Run again, as README.md advises,
   it prints the pick and exits with 0, and never says that field 2 was left out. NOTES.md says that
   printing again doesn't warn. Should the count be saved with the sample?
3. **A backup that's taken while corrections run is damaged, and no document warns of it.** With a
   million fields and a `set` every 50 ms, `cp -r farm backup` exited with 0 in all 20 tries, and
   `check` on the copy with 4. All 20 were sound with `flock -s farm cp -r farm backup`. Should
   README.md give that command?
4. **Readers that overlap can keep a change out for as long as they go on.** With a million fields
   and three loops of `check`, or of `list --districts`, a `set` that takes 2 ms alone was still
   waiting after 180 s. Four loops of `list` held it for 95 s. Even a `draw` that only prints a saved
   sample waits. NOTES.md says that changes wait as long as it takes. Should they go ahead of
   readers that come later?
5. **A stranger's journal from an earlier build is drawn from** (README.md's third limit). With a
   build of format 2 or 3 and seed 1, give `north` `set 3 50`, `set 3 51`, and a `set 3 52` that's
   killed once its journal is saved. Give `south` `set 7 40`, and copy its `pages` into `north`.
   Today's `draw 1 1` there exits with 0 and announces field 3 at 52/52. `check` exits with 4.
6. **A damaged journal has no documented way out, and removing it can undo an announced pick.** On a
   full disk, `draw 1 1` announced field 2 and left its journal. With one byte of that changed,
   commands exit with 4. Once it's removed, which NOTES.md advises against, `check` passes and the
   sample is gone: after `set 4 500`, `draw 1 1` announced field 4. What should the user do?

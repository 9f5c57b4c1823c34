# Reviews

## 2027-01-09, at b7c0a5b

**No bug was found.** All of this was tried on the built program:

- 300 random histories against a separate model, with ids, weights and districts up to 2^63 - 1.
  They had 9,700 top-ups and 9,000 refusals, with picked fields reweighed, moved and removed. Every
  pick's odds, table and warning matched, and no refusal changed the file.
- How often each order of three picks came up, in 10,000 topped-up draws and as many surveys.
- Kills, disk errors and full disks at each write, sync, rename and removal of a top-up, singly and
  twice in a row. Sixty top-ups and corrections at once.
- A flipped bit in each page, a cut in each page, and every mix of a top-up's old and new pages.
- Two million fields, in 1, 3000 and 200,000 districts, topped up until none was left, and then all
  removed and loaded again. No command took over 14 s.
- Top-ups in each earlier format, odd numbers and plans, a 100 MB comment, links, a list inside
  another's folder, closed and full outputs, the program piped into itself, and README's examples.

### For the owner to decide

README.md or NOTES.md names each of these limits, so they aren't counted as bugs. Each was seen, and
could hurt a user. The worst is first.

1. **A stranger's journal beside a damaged page 0 can replace the whole list, and `check` passes.**
   List A had 3000 fields and a sample. A new list B was killed in its first `apply`, of
   `set 8 100`, and its journal was copied into A. That's refused with 4, until one byte of A's
   page 0 is changed too. Then `check` exits with 0 and reports one field. `draw 1 1` announces
   field 8 in place of the saved pick, and cuts `pages` from 454,656 bytes to 24,576. Should a
   change go ahead without a word when page 0 is damaged?
2. **Hard links aren't refused, though NOTES.md says that a folder's files may not be links.** After
   `cp -al farm backup`, a `set` in either folder changes both, so it's no backup. Commands in the
   two don't take turns: with 200 `set`s in each at once, 392 succeeded, `list` showed 269 of those
   fields, and `check` exited with 4. A symbolic link is refused. Should a hard link be?
3. **A draw can save and announce the wrong odds if the disk lost two writes** (rule 7). With fields
   1 and 2 weighing 100 and 20, run `set 2 31`, and put back page 0 and the ledger's root. Then
   `draw 1 1` exits with 0 and prints `100/120`, where the odds are 100/131. `check` exits with 4.
4. **A restored backup draws an announced sample again.** `draw 1 1` gave field 2. In a copy from
   before that, after `set 4 500`, it gave field 4, with no warning.
5. **A plan that's cut between two lines is drawn as far as it goes,** as a batch is made. `1 1`,
   cut from a plan for districts 1 and 2, exits with 0 and doesn't mention district 2. A top-up with
   the whole plan mends it.

### Gaps in the checks

The program gets each of these right. They were found by making the slip in a scratch copy.

- **No claim or test notices if a survey doesn't save the generator's new state** (rules 3 and 12).
  Every survey would then use the same random numbers, and two with one plan would pick the same
  fields. With that line of `find_or_survey` removed, its claims were still proved, and
  `stet test --thorough` and the scripts passed. For a `draw`, tests catch it and claims don't.
- The claims of `find_or_survey` were also still proved when each district was drawn from the whole
  list, and when a refusal gave the wrong count of fields. Tests catch both.

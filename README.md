# fielddraw

fielddraw chooses the fields that a crop survey visits. It keeps the list of fields in a folder,
where you can correct it at any time. Each field has a weight, such as its area, and is drawn with a
chance in proportion to that. Every pick is saved before it's printed with its odds, so a crash
can't change it. A draw or a correction touches only a few 4 KB pages, however long the list is.

Read [the limits](#limits-to-watch-for) before you rely on it.

## A first survey

Build it with `stet release -o out/fielddraw`, and put `out` on your PATH. Then, in an empty folder,
make a list called `farm` and load five fields. Each line gives a field's number, its weight and its
district. The seed makes your picks match these, so leave it out for a real survey.

    $ fielddraw farm init --seed 1
    $ printf 'set 3 50 5\nset 7 40 5\nset 21 30 5\nset 9 25 20\nset 15 8 20\n' > fields.txt
    $ fielddraw farm apply fields.txt
    $ fielddraw farm districts
    district	fields	eligible	total
    5	3	3	120
    20	2	2	33

A plan says how many fields to draw from each district. This one asks for two from district 5 and
one from district 20, and saves them as sample 2027. Running it again prints the same picks.

    $ printf '5 2\n20 1\n' | fielddraw farm survey 2027
    sample	draw	field	odds	district
    2027	1	7	40/120	5
    2027	2	3	50/80	5
    2027	3	15	8/33	20

The odds are the field's weight over the total of its district's eligible fields. Those are the ones
that weigh more than 0 and, unless you give `--repeats`, that this sample hasn't picked yet.

If a farmer in district 20 refuses the visit, ask for the same sample with a larger plan and
`--top-up`. The earlier picks stay, and just the missing one is drawn, from the list as it is now.

    $ printf '5 2\n20 2\n' | fielddraw farm survey 2027 --top-up
    sample	draw	field	odds	district
    2027	1	7	40/120	5
    2027	2	3	50/80	5
    2027	3	15	8/33	20
    2027	4	9	25/25	20

## The commands

| `fielddraw DIR …` | What it does |
|-|-|
| `init [--seed N]` | Makes an empty list. With no seed, the generator starts from a random one. |
| `set FIELD WEIGHT [DISTRICT]` | Adds or changes a field. With no district, a listed field stays where it is. |
| `remove FIELD` | Takes a field off the list. |
| `apply [FILE]` | Makes all the `set` and `remove` lines of a file or standard input, or none. |
| `survey SAMPLE [FILE] [--repeats] [--top-up]` | Draws a sample by the `DISTRICT COUNT` lines of a file or standard input. |
| `draw SAMPLE COUNT [--repeats] [--top-up]` | Draws a sample from the whole list, whatever the districts. |
| `picks [SAMPLE] [--districts]` | Prints one sample, or all of them. |
| `get FIELD [--districts]`, `list [--districts]` | Prints one field's weight, or every field's. |
| `classes`, `districts` | Prints the size and total of each weight class, or of each district. |
| `check` | Reads every page, and verifies the classes, the districts, the totals and the indexes. |

`--districts` adds a column for the district, and `--stats` says how many pages a command read and
wrote. Numbers are written as digits alone. In a batch of corrections or a plan, words are parted by
spaces or a tab, every line has to end with LF or CR LF, and `#` begins a comment line.

A survey warns if it left out eligible fields that have no district, and is refused whole if a
district has too few. A top-up's plan has to name every district that the sample has, with at least
its present count, and may add others. It's safe to run a top-up twice.

The exit code is 1 if the request was refused, 2 for a wrong command line, 3 if a file or the output
failed, and 4 if the list is damaged. After a kill or a 3, the change was made whole or not at all,
so run the `draw` or the `survey` again to get its picks.

To take a backup, copy the whole folder to a new place under the list's lock:

    flock -s farm cp -r farm backup

## Limits to watch for

**Samples**

- The odds are those of one draw, and not the chance of being somewhere in the sample.
- A survey that's killed can lose its warning, since printing it again doesn't warn. The `none` line
  of `districts` still shows the fields that have no district.
- Anyone who has the seed or the files can foresee the picks.

**Input**

- A batch or a plan that's cut in the middle of a line is refused. A cut exactly between two lines
  can't be noticed, and the lines before it are carried out.
- An empty column between tabs is refused, but spaces can't show a missing or a split number. So
  `set 8 1 200` is weight 1 in district 200, and never 1200.

**Size and waiting**

- Every number has to be below 2^63, and so does the total weight. A sample with `--repeats` may be
  drawn or topped up to at most 1000000 picks. A list can name 250000000 districts in its life, and
  a district can have that many fields in each weight class.
- Readers that overlap can keep a change waiting for as long as they go on. A `draw` or a `survey`
  waits too, even if it only prints a saved sample.
- A command holds its changes and its output in memory. Loading ten million fields takes about 17 s,
  800 MB of memory and 450 MB of disk, and about three times the disk with districts.
- `districts` and `check` take about 10 s for each million districts. A top-up reads its whole
  sample, and without `--repeats` takes about 5 s after a million picks.

**Backups**

- A restored backup draws a later sample afresh, and may give other picks than were announced.
  Nothing can tell that a whole folder is an old copy.
- A `cp -r` without the lock can catch a correction halfway, and give a damaged backup.
- A copy by hard links, as from `cp -al`, is no backup. While the file `pages` has another hard
  link, `set`, `remove`, `apply`, `draw` and `survey` exit with 3 and change nothing. But a link
  that's made while a change is writing `pages` shares the rest of those writes. Part the folders as
  below, and run `check` on both if an earlier build may have changed either.

      flock backup sh -c 'cp -p backup/pages backup/new && sync backup/new && mv backup/new backup/pages'

**Damage**

- After a kill or on a full disk, the folder may have a file `journal` with the latest changes. It's
  part of the list. Removing a damaged journal undoes what it held, even an announced pick.
- Remove a journal only if it's reported as not belonging with the pages, and then run `check`.
- Another list's journal isn't always noticed, if that list has at least as many pages. It's
  believed if the first page of `pages` is damaged, or is one that it was written for, as in a copy
  with no different changes of its own. Lists that earlier builds made with one seed and the same
  changes count as copies. It may also be believed if earlier builds wrote both that page and the
  journal, or one that the journal took over. The next change can then keep only the other list. So
  if folders may have been mixed, run `check` first, and see that its counts are your list's.
- If a disk loses the writes to both the first page and the root of the checksums, the list looks as
  it did before, and a draw can print the old odds. `check` finds that.
- The checksums have 32 bits, so they guard against accidents and not against tampering.

## What's proved

The proofs hold within one command. They suppose that the list begins sound, as a new one is proved
to be, and that each page that's read is the one that was saved. Unless a rule speaks of a refusal,
it says what's true when a step succeeds.

**Corrections,** in lists of under four billion fields:

- Setting or removing a field does what was asked, and changes no other field, no sample and not the
  generator. Every field stays in the one class that its weight calls for, with exact totals.
- A field ends up in the district that was named, or else stays where it was. Each district has just
  its own fields, each once, with their listed weights and exact totals.
- Leaving aside the limits on districts, a correction is refused only for a total that's too large
  or a field that isn't there. This is proved of the same code run on plain lists, and not on pages.
- The arrays and trees in the pages act as plain lists and maps do, and never share a page.

**Samples:**

- A saved sample is always found by its number, with just the picks, odds and plan that were saved.
  It's never drawn again, and only a top-up adds to it.
- The picks that were drawn are saved in one commit and returned, after any earlier ones. Saving
  them changes no earlier pick and no field. A refused draw, survey or top-up saves nothing.
- A sample ends with just the count that was asked for, in each district. Without `--repeats`, a
  top-up leaves out just the fields that the sample has picked, wherever they are now.
- No sample with `--repeats` grows past 1000000 picks, and no smaller one is refused for that.

**The odds,** given uniform random numbers. These are proved of a draw from any sound list, and the
whole list and each district are proved to be such lists.

- Each pick is an eligible field, and its odds are its weight over the eligible total. Without
  `--repeats` no field is picked twice.
- The random numbers that lead to a field are just its weight's share of them. The short step from
  that count to an exact chance is argued at the top of src/odds.stet.
- A draw is refused for too few fields just when there are too few, unless a read fails first.

**Saving:**

- No new pick is printed until a journal has been saved. The journal has every page that it was
  given, and any that an earlier one left. Only then are they written to `pages`, and the journal is
  removed only after they have all been synced.
- The rule for whose a journal is accepts every first page that its own file could have. It accepts
  no other, unless an earlier build began the run of unfinished commits. No journal makes a list
  open with fewer pages than its file has.
- `pages` is only changed in place after it has been seen to have no other hard link, and a list's
  files are only reached through its open folder.

## What's only tested

- It's only tested that steps do succeed, that a commit is given all of a command's changes and
  writes the right bytes, and that the next command reads them back.
- Reading commands, batches and plans is only tested, and so is all that's printed, including the
  reports, the warnings and the numbers in refusals. So is that a refused batch saves nothing.
- Tests check that a command hands the draw the right list, so that no field is picked for another
  district. They also check which requests a saved sample answers to and which top-ups are allowed,
  which the proved rules on repeats rely on.
- The generator, xoshiro256**, is tested by its frequencies. Tests also check that each sample and
  top-up carries on from the random numbers where the last one stopped.
- Kills, power cuts, disk errors and commands that run at once are tried on a simulated machine,
  where a change has to be whole or absent and an announced pick has to stand. A script also kills
  the real program.
- Each page is checked as it's read, for damage and for being out of date. That check is only
  tested. So is that commands follow the rules on journals and hard links, and never leave a list
  with fewer pages.
- Scripts count the pages that commands touch, on up to a million fields, and see that freed pages
  are used again. Tests open a folder of each earlier format.

## Finding your way in the code

Weights from 2^(k-1) to 2^k - 1 make up class k. A draw picks a class by its total, and then tries
random members of it until one is accepted. Most files in src/ begin by saying how they work.

| For | Read |
|-|-|
| The command line and its messages | main.stet |
| Correcting the list and its districts | fields.stet, stored_list.stet, districts.stet |
| Drawing samples, and keeping them | samples.stet, draws.stet, sample_log.stet |
| Arrays and trees in pages | rows.stet, tree.stet, pager.stet |
| Commits, checksums and whose a journal is | store.stet, ledger.stet, lineage.stet |
| The formats of the first page | header.stet, catalog.stet |

The longer proofs are in src/proofs/, and the tests of whole commands are in src/commands/, with a
file for each subject. A new format should add its own folder to src/saved_folders/. NOTES.md has
the rules that must always hold, and the finer ones that this page leaves out. To check a change,
run `stet prove --thorough` and `stet test --thorough --scripts`.

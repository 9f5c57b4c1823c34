# fielddraw

Keeps a crop survey's list of fields in a folder, and draws fields from it with chances proportional
to their weights. A draw or a correction touches only a few 4 KB pages, however long the list is.

## Running it

Build it with `stet release -o out/fielddraw`, and put `out` on your PATH.

    $ fielddraw farm init --seed 1
    $ fielddraw farm set 7 40
    $ printf 'set 3 50\nset 12 10\n' | fielddraw farm apply
    $ fielddraw farm draw 2027 2
    sample	draw	field	odds
    2027	1	3	50/100
    2027	2	7	40/50

| `fielddraw DIR …` | What it does |
|-|-|
| `init [--seed N]` | Makes an empty list. With no seed, the generator starts from a random one |
| `set FIELD WEIGHT [DISTRICT]` | Adds a field, or changes its weight or its district. A field of weight 0 is never drawn |
| `remove FIELD` | Takes a field off the list |
| `apply [FILE]` | Makes all the `set` and `remove` lines of a file or standard input, or none |
| `draw SAMPLE COUNT [--repeats] [--top-up]` | Draws the sample of that number. If it has been drawn, prints it again |
| `survey SAMPLE [FILE] [--repeats] [--top-up]` | The same, district by district, by the plan in a file or standard input |
| `picks [SAMPLE] [--districts]` | Prints one sample, or all of them |
| `get FIELD [--districts]`, `list [--districts]` | Prints a weight, or every field |
| `classes`, `districts` | Prints each class's size and total, or each district's |
| `check` | Reads every page, and verifies the classes, the districts, the totals and the indexes |

Fields, weights, districts and samples are whole numbers below 2^63, and so is the total weight.
Every number is written as digits alone, with no sign, and may have leading zeros.

A draw's odds are the field's weight over the total of the fields that were still eligible: without
`--repeats`, a sample doesn't pick a field twice. They are the odds of that one draw, and not the
chance of being somewhere in the sample. A sample with `--repeats` may be drawn or topped up to at
most 1000000 picks. `--stats` says how many pages a command read and wrote.

Every line of a batch has to end with LF or CR LF, even a last one that's a comment or only spaces.
Otherwise the batch may have been cut short, and is refused. There's no end marker, so a cut exactly
between two lines can't be noticed, and the lines before it are made.

A line's words are parted by spaces or tabs. A line with more than one tab between two words is
refused, even with spaces among the tabs, since that's a spreadsheet's empty cell. Tabs before the
first word or after the last are fine. Spaces can't show a missing or a split number, so
`set 8 1 200` is weight 1 in district 200, and never 1200.

The exit code is 1 if the request was refused, 2 for a wrong command line, 3 if a file or the output
failed, and 4 if the store is damaged. After a kill or a 3, the change was made whole or not at all,
so just run the `draw` or the `survey` again to get its picks.

### A survey

A field is in one district or in none. Without DISTRICT, `set` leaves a listed field where it is.

    $ printf 'set 3 50 5\nset 7 40 5\nset 9 25 20\nset 15 8 20\n' | fielddraw farm apply
    $ fielddraw farm districts
    district	fields	eligible	total
    5	2	2	90
    20	2	2	33
    none	1	1	10
    $ printf '20 1\n5 2\n' | fielddraw farm survey 2028
    fielddraw: warning: eligible fields with no district were left out: 1
    sample	draw	field	odds	district
    2028	1	7	40/90	5
    2028	2	3	50/50	5
    2028	3	15	8/33	20

Each line of a plan is `DISTRICT COUNT`, with tabs, comments, blank lines and endings as in a batch.
The districts are drawn in rising order, and a pick's odds are out of its own district's eligible
total. If a district has too few eligible fields, the whole survey is refused. `survey` and `draw`
share their sample numbers, and the same plan in any order prints the saved sample again.

`--districts` adds a last column with the district, or `none`. For `picks` it's the district that
the pick was drawn from at the time, or `all` for a `draw`, which still covers the whole list.

### A top-up

When a farmer refuses a visit, ask for the same sample with its new size and `--top-up`. Just the
missing picks are drawn, and without `--repeats` they're other fields.

    $ fielddraw farm draw 2027 3 --top-up
    sample	draw	field	odds
    2027	1	3	50/100
    2027	2	7	40/50
    2027	3	9	25/43
    $ fielddraw farm set 21 30 5
    $ printf '20 1\n5 3\n' | fielddraw farm survey 2028 --top-up
    fielddraw: warning: eligible fields with no district were left out: 1
    sample	draw	field	odds	district
    2028	1	7	40/90	5
    2028	2	3	50/50	5
    2028	3	15	8/33	20
    2028	4	21	30/30	5

The earlier picks keep their lines, and the new ones come after them, with odds from the list as it
is now. A plan has to name every district that the sample has, with at least its present count, and
may add others. If nothing is missing, the sample is only printed, so it's safe to run a top-up
again. From then on the sample answers to its new count or plan alone.

A top-up is refused if the sample hasn't been drawn, would shrink, came from the other command or
had `--repeats` the other way, or if too few fields are left for the missing picks.

### A backup

Copy the whole folder to a new place, under the list's lock. Corrections then wait for the copy,
where a plain `cp -r` can catch one halfway and give a damaged backup.

    $ flock -s farm cp -r farm backup

A copy by hard links, as from `cp -al`, is no backup, since both folders have the same file. While
`pages` has more than one hard link, `set`, `remove`, `apply`, `draw` and `survey` exit with 3 and
change nothing, even for a sample that has been drawn. `picks` and the other commands that only read
still work. To part the two folders, give one of them a file of its own:

    $ flock backup sh -c 'cp -p backup/pages backup/new && sync backup/new && mv backup/new backup/pages'

Then run `check` on both, if an earlier build may have changed either. A change looks for links up
to the moment when it starts to write `pages`, so a link that's made during those writes shares the
rest of them.

## How it works

Weights from 2^(k-1) to 2^k - 1 make up class k. Each class is an array of records with no holes
(src/rows.stet): when a field leaves, the class's last record takes its place (src/fields.stet). A
B+ tree says where each field is (src/tree.stet). A draw picks a class by its total, and then tries
random members of it, each of which is accepted more than half of the time (src/draws.stet). The
picks, the generator's state and any other changed pages are committed by one journal
(src/store.stet), and only then is anything printed.

Each district has a second copy of its fields, in classes of its own, which are corrected and drawn
from by the same code (src/districts.stet). All the districts share four trees, so a small one takes
no page of its own. The trees' keys have room for 250000000 districts in a list's life, and for as
many fields in each class of a district.

A top-up adds its picks to the end of the log of samples, with a link to the sample's earlier ones
(src/samples.stet). Without `--repeats` it first finds the fields that were picked, to leave them
out. A survey's does that by reading the districts that grow, if that takes fewer pages than looking
up each pick.

A ledger keeps a digest of every page's checksum, so that a page that's intact but out of date is
refused as damage (src/ledger.stet). A folder from before the ledger gains one at its next change,
and `fielddraw DIR apply < /dev/null` is enough for that.

Page 0 has a digest of the page 0 before it, going back to a random number that `init` chose. A
journal knows each page 0 that its own file could have, and beside any other it's refused as damage
(src/lineage.stet). That covers an old journal, another list's, and one from a copy that has had
different changes. A journal for a list with fewer pages than `pages` has is refused too, even if
page 0 is damaged. Remove it, and the list is as it was.

**The limit.** A journal for a list with at least as many pages as `pages` has is believed where the
file's page 0 can't show whose it is:

- That page is one that it was written for, as in a copy whose pages have had no changes of their
  own, or just the same ones. Two lists that earlier builds made with one seed and the same changes
  count as copies.
- The file's page 0 fails its checksum, as it may after a power cut.
- An earlier build wrote that page 0, and one also wrote the journal, or left a journal that this
  one took over. It's then refused only if the formats, the generators, or the counts of commits,
  pages or picks rule it out.

In the last two cases the ledger still refuses any page that's read and doesn't fit the journal, so
run `check` on a folder that may have been mixed, before you change it. See that its counts are your
list's, too: a journal that holds the whole of another list, with as many pages or more, passes, and
the next change keeps only that list.

Ten million fields with scattered ids take 450 MB, and about 17 s to load. A change of weight then
reads about 26 pages and writes 12, and a sample of one reads about 16 and writes 6, each once to
the journal and once in place. About half of those are the ledger's. A command holds its changes and
its output in memory, which was about 800 MB for that load.

Five million fields with scattered ids, in 3000 uneven districts, take 600 MB and about 45 s to
load. Without districts they take 200 MB and about 10 s. These are the pages that 100 commands of
each kind touched there:

| | Read, on average | At most | Written, on average | At most |
|-|-:|-:|-:|-:|
| A change of weight, in a list without districts | 22 | 24 | 10 | 11 |
| A change of weight | 45 | 53 | 23 | 28 |
| A move to another district, with a new weight | 51 | 57 | 25 | 30 |
| A removal | 39 | 43 | 20 | 23 |
| A draw of one, in a list without districts | 11 | 18 | 5 | 6 |
| A survey of one | 22 | 29 | 6 | 7 |

A survey of ten from each district reads about 14,600 pages and writes 200, in 0.1 s. With ten
million fields, half in one district and the rest in one each, a correction read at most 74 pages
and wrote 30. `districts` and `check` take about 10 s for each million districts.

Topping that survey up 3000 times, a field at a time, took 9 ms each and 300 KB in all. A top-up
read 335 pages on average, of which over 200 are the sample itself, and wrote 7. One of a `draw`
without `--repeats` reads about two pages for each earlier pick, and takes 5 s after a million.

## What's proved

The proofs cover the parts below, each within one command. They suppose that the store begins sound,
as a blank one is proved to be, and that each page that's read is the one that was saved
(`is_faithful` in src/pager.stet). Unless a rule speaks of a refusal, it says what's true when a
step succeeds. It's only tested that steps do succeed, that the next command reads back what this
one did, and that the answers are printed rightly. The longer proofs are in src/proofs/.

**The list.** The rules for corrections cover lists of under four billion fields.

- Each weight belongs to exactly one class.
- The arrays and trees in the pages act as plain lists and maps do. None is given a page that's in
  use, or changes another's pages.
- Setting or removing a field does what was asked, and changes no other field, no sample and not the
  generator. Every field stays in its one class, with the index right and the class totals exact.
- A correction leaves its field in the district that it names, or else where it was, and moves no
  other field. Each district has just its own fields, each once, with their listed weights and exact
  class totals.
- Leaving aside the limits on districts, a correction is refused only for a total that's too large
  or a field that isn't there. This is proved of the same code run on plain lists, and not on pages.

**The samples.**

- A saved sample is always found by its number, with just the picks, odds and plan that were saved,
  top-ups included. It's never drawn again, and only a top-up adds to it.
- The picks that were drawn are the ones that are saved and returned, after any earlier ones. Saving
  them changes no earlier pick and no field.
- A sample ends with just the count that was asked for, in each district, so a top-up that's run
  again adds nothing. A survey saves all its districts in one commit.
- A refused draw, survey or top-up saves nothing.
- Without `--repeats`, a top-up leaves out just the fields that the sample has picked, in whichever
  districts they are now.
- No sample with `--repeats` is drawn or topped up to more than 1000000 picks, in all its districts
  together. No smaller one is refused for that.

**The odds.** These are proved of a draw from any sound list, with uniform random numbers. The whole
list and each district are proved to be such lists. That a command hands the draw the right one is
only tested, and so is that a survey picks no field for another district.

- Each pick is an eligible field, and its odds are its weight over the total of the fields that are
  still eligible. Without `--repeats` no field is picked twice, even by a top-up.
- Those odds are its exact chance. What's proved is that the random numbers that lead to a field are
  just its weight's share of them. The short step from that count to a chance is argued at the top
  of src/odds.stet.
- A draw is refused for too few fields just when there are too few, unless a read fails first.

**The order of a commit.**

- No new pick is printed until a journal has been saved.
- The journal has every page that the store was given, and any that an earlier commit left. Only
  after it's saved are those pages written to `pages`, each in its own place. It's removed only
  after they have all been written and synced. The journal's bytes, and that the store is given all
  of a command's changes, are only tested.
- The rule for whose a journal is accepts every page 0 that its own file could have, however many
  commits in a row were unfinished. It accepts no other, unless an earlier build left the first of
  those. That commands follow this rule is only tested.
- Whatever its journal says, a list isn't opened with fewer pages than its file has. That a command
  then leaves it with no fewer is only tested.
- `pages` is only written or cut in place after it has been seen to have no other hard link. That a
  command is refused for one, and saves no journal, is only tested.
- A store's files are only reached through its open folder, and never by their paths.

## What's only tested, or checked at run time

- Kills, power cuts and disk errors at each file operation, and commands that run at once, on a
  simulated machine: a change is whole or absent, and an announced pick stands. That includes
  moves, surveys and top-ups. A script also kills the real program.
- That every draw, survey and top-up carries on from the random numbers where the last one stopped.
  Generated runs of them have to give just the picks that one unbroken generator does.
- Reading commands, batches and plans, that a batch that's refused or cut short saves nothing, the
  printed tables with their districts, `list`, `districts`, `check`, `--stats`, `picks` with no
  number, and the count in a survey's warning.
- That a sample's number answers only to its own request, and which top-ups are allowed. The proved
  rules on repeats rely on this, since a top-up mustn't change `--repeats`.
- The district and the count that a survey's refusal gives.
- The generator, xoshiro256**, only by its frequencies, with totals up to 2^63 - 1. The exact odds
  suppose uniform numbers. It isn't cryptographic, so anyone who has the seed or the files can
  foresee the picks.
- How few pages a command touches, on a million fields and on half a million in 50,000 districts,
  and that freed pages are used again.
- That a folder of each earlier format keeps its list, its picks and its generator. A new format
  should add its own folder to src/saved_folders/.
- Each page is checked whenever it's read, against its own checksum and against the ledger. The
  ledger itself is only tested, by putting old pages back, and so is how it finds room for its own
  pages. The checksums have 32 bits, so they guard against accidents, and not against tampering. If
  both page 0 and the ledger's root are put back, the store looks as it did then until a newer page
  is read, so a draw can print the old odds. Nothing can tell that a whole folder is an old copy.
- That a journal is believed just beside its own pages, by mixing the files of two lists, of a list
  and its copy, and of each two moments of a list's history. That a list's own is always finished,
  even beside a torn page 0, by generated runs of kills, power cuts, disk errors and full disks.

# fielddraw

Keeps a crop survey's list of fields in a folder, and draws fields from it with chances proportional
to their weights. A draw or a correction touches only a few 4 KB pages, however long the list is.

## Running it

Build it with `stet release -o out/fielddraw`, and put `out` on your PATH.

    $ fielddraw farm init --seed 1
    $ fielddraw farm set 7 40
    $ printf 'set 3 50\nset 12 10\n' | fielddraw farm apply
    $ fielddraw farm draw 2027 2
    sample	draw	field	odds
    2027	1	3	50/100
    2027	2	7	40/50

| `fielddraw DIR …` | What it does |
|-|-|
| `init [--seed N]` | Makes an empty list. With no seed, the generator starts from a random one |
| `set FIELD WEIGHT` | Adds a field, or changes its weight. A field of weight 0 is never drawn |
| `remove FIELD` | Takes a field off the list |
| `apply [FILE]` | Makes all the `set` and `remove` lines of a file or standard input, or none |
| `draw SAMPLE COUNT [--repeats]` | Draws the sample of that number. If it has been drawn, prints it again |
| `picks [SAMPLE]` | Prints one sample, or all of them |
| `get FIELD`, `list`, `classes` | Prints a weight, every field, or each class's size and total |
| `check` | Reads every page, and verifies the classes, the totals and the indexes |

Fields, weights and samples are whole numbers below 2^63, and so is the total weight. A draw's odds
are the field's weight over the total of the fields that were still eligible: without `--repeats`, a
sample doesn't pick a field twice. They are the odds of that one draw, and not the chance of being
somewhere in the sample. `--stats` says how many pages a command read and wrote.

The exit code is 1 if the request was refused, 2 for a wrong command line, 3 if a file or the output
failed, and 4 if the store is damaged. After a kill or a 3, the change was made whole or not at all,
so just run the `draw` again to get its picks.

## How it works

Weights from 2^(k-1) to 2^k - 1 make up class k. Each class is an array of records with no holes
(src/rows.stet): when a field leaves, the class's last record takes its place (src/fields.stet). A
B+ tree says where each field is (src/tree.stet). A draw picks a class by its total, and then tries
random members of it, each of which is accepted more than half of the time (src/draws.stet). The
picks, the generator's state and any other changed pages are committed by one journal
(src/store.stet), and only then is anything printed.

A ledger keeps a digest of every page's checksum, so that a page that's intact but out of date
is refused as damage (src/ledger.stet).

Ten million fields take 390 MB, and about 15 s to load. A change of weight then reads about 26 pages
and writes 12, and a sample of one reads about 16 and writes 6, each once to the journal and once in
place. About half of those are the ledger's. A command holds its changes and its output in memory, which was 600 MB for that load.

## What's proved

- Each weight belongs to exactly one class.
- Setting or removing a field keeps every field in its one class, the index right and the class
  totals exact. It has the effect that was asked for and changes no other field, and it's refused
  only for a total that's too large or a field that isn't there. This is proved of the program's own
  rules, run on plain lists. That the paged arrays and the tree behave as those lists do is only
  tested.
- A draw chooses its class once, and retries within it, with a fresh roll for each choice. If the
  class's members and total are right, the rolls that lead to a field are exactly its weight's share
  (src/odds.stet). That was proved by counting rolls, and the short step from those counts to a
  chance is argued in that file's first comment. Leaving out a sample's earlier picks is only tested.
- A sample is drawn only after a search for its number has found nothing, and nothing is printed
  after a draw until a journal has been saved. The search, and what's in the journal, are only tested.
- A commit writes to the file of pages only after its journal is saved, and removes the journal only
  after it has synced that file.

## What's only tested, or checked at run time

- Kills, power cuts and disk errors at each file operation, and commands that run at once, on a
  simulated machine: a change is whole or absent, the picks and the generator are saved together,
  and an announced pick stands. A script also kills the real program.
- The odds of every draw of whole samples, by trying every roll on small lists, and the printed odds
  of a million picks.
- The generator, xoshiro256**, only by its frequencies. The exact odds suppose uniform numbers. It
  isn't cryptographic, so anyone who has the seed or the files can foresee the picks.
- How few pages a command touches, on a million fields.
- Each page's checksum is checked whenever it's read, against its words and against the ledger.

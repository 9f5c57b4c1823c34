#!/bin/sh
# Usage: make.sh FIELDDRAW FOLDER
#
# Has a build write a folder for the tests of later builds, along with what it prints about it. Run
# it once for each new format, and never replace a folder that's here.
set -e
set -u
program=$1
folder=$2

# The index, one class and the log each need more than one page. The removals then free some pages.
"$program" "$folder" init --seed 2027
awk 'BEGIN {
  for (id = 1; id <= 600; id++) print "set", id, id % 2 ? 64 + id % 64 : id % 3 * 5
  print "set 9223372036854775807 1000"
}' | "$program" "$folder" apply
"$program" "$folder" draw 7 175 > /dev/null
printf 'set 700 4611686018427387904\nset 701 300\n' | "$program" "$folder" apply
"$program" "$folder" draw 3 2 --repeats > /dev/null
printf 'remove 700\nremove 701\nremove 1\n' | "$program" "$folder" apply

# These fields keep their weights, and the districts' cells need more than one page.
awk 'BEGIN { for (id = 3; id <= 300; id += 2) print "set", id, 64 + id % 64, id % 3 * 1000 }' \
  | "$program" "$folder" apply
printf '2000 2\n0 1\n' | "$program" "$folder" survey 9 > /dev/null 2>&1

# Another sample's round comes between this survey's two.
"$program" "$folder" draw 7 177 --top-up > /dev/null
printf '2000 2\n0 3\n' | "$program" "$folder" survey 9 --top-up > "$folder/survey.tsv" 2> /dev/null

# This sample is left in the journal, since the limit on a file's size keeps it out of `pages`.
(trap '' XFSZ; ulimit -f 64; "$program" "$folder" draw 5 3 > /dev/null)
[ -e "$folder/journal" ]

"$program" "$folder" list > "$folder/list.tsv"
"$program" "$folder" classes > "$folder/classes.tsv"
"$program" "$folder" districts > "$folder/districts.tsv"
"$program" "$folder" picks > "$folder/picks.tsv"

# The next sample shows the generator's state.
cp -R "$folder" "$folder.next"
"$program" "$folder.next" draw 8 10 > "$folder/next.tsv"
rm -r "$folder.next"

#!/bin/sh
# Runs every command on a list of a million fields, and counts the pages that each one touches.
set -e
set -u
. "$(dirname "$0")/helpers.sh"

# The ids come out of order, and the weights are spread over 20 classes.
awk 'BEGIN {
  for (i = 0; i < 1000000; i++) {
    lightest = 2 ^ (i % 20)
    printf "set %d %d\n", i * 7919 % 1000000, lightest + i * 31 % lightest
  }
}' > fields
"$PROGRAM" farm init --seed 1
"$PROGRAM" farm apply fields
awk '{ print $2 "\t" $3 }' fields | sort -n > expected
"$PROGRAM" farm list | sed 1d | cmp - expected

# About half of these pages are the ledger's: its root, and at most one leaf for each other page.
for n in $(seq 1 25); do
  expect_pages 11 0 get $((n * 39001))
  expect_pages 22 14 set $((n * 39001)) $((n * n * n * 17))
  expect_pages 22 14 remove $((n * 39002))
  expect_pages 22 14 set $((1000000 + n)) "$n"
  expect_pages 21 8 draw "$n" 1
done

# Each pick's odds are its listed weight over the total of the fields that hadn't been picked yet,
# all the way to the last field.
"$PROGRAM" farm list > listed
"$PROGRAM" farm draw 100 1000000 > drawn
expect_all_drawn listed drawn
"$PROGRAM" farm picks 100 | cmp - drawn

# A top-up writes no more than a draw of one does, and reads a few pages for each earlier pick.
"$PROGRAM" farm draw 101 1000 > out
for n in $(seq 1 25); do expect_pages 2500 8 draw 101 $((1000 + n)) --top-up; done
"$PROGRAM" farm draw 101 999999 --top-up > out
"$PROGRAM" farm draw 101 1000000 --top-up > drawn
expect_all_drawn listed drawn
"$PROGRAM" farm picks 101 | cmp - drawn

# With repeats it may reach a million picks, and it reads little more than the sample itself.
"$PROGRAM" farm draw 102 999999 --repeats > out
expect_pages 6000 8 draw 102 1000000 --repeats --top-up
"$PROGRAM" farm classes > out
"$PROGRAM" farm check > out

# A reader can feed a writer, and the pages that it frees are used again.
size=$(wc -c < farm/pages)
"$PROGRAM" farm list | awk 'NR > 1 { print "remove", $1 }' | "$PROGRAM" farm apply
[ "$("$PROGRAM" farm list | wc -l)" -eq 1 ] || die "fields are left"
sed 500000q fields | "$PROGRAM" farm apply
[ "$(wc -c < farm/pages)" -eq "$size" ] || die "the file grew"
"$PROGRAM" farm check > out

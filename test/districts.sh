#!/bin/sh
# Runs the commands for districts on half a million fields, and counts the pages that each touches.
set -e
set -u
. "$(dirname "$0")/helpers.sh"

# Half of the fields are in district 0, a tenth are alone in theirs, and the rest share 300.
awk 'BEGIN {
  for (i = 0; i < 500000; i++) {
    lightest = 2 ^ (i % 19)
    district = i % 2 ? 0 : i % 10 ? 1 + int(sqrt(i * 13 % 90000)) : 1000 + i
    printf "set %d %d %d\n", i * 7919 % 500000, lightest + i * 31 % lightest, district
  }
}' > fields
"$PROGRAM" farm init --seed 1
"$PROGRAM" farm apply fields
awk '{ print $2 "\t" $3 "\t" $4 }' fields | sort -n > expected
"$PROGRAM" farm list --districts | sed 1d | cmp - expected

# A small district doesn't take pages of its own.
[ "$(wc -c < farm/pages)" -le 80000000 ] || die "the file has $(wc -c < farm/pages) bytes"

# These limits are three times those of large.sh.
for n in $(seq 1 25); do
  expect_pages 66 42 set $((n * 19001)) $((n * n * n * 17))
  expect_pages 66 42 set $((n * 19002)) $((n * n * 29)) $((n % 2 * n))
  expect_pages 66 42 set $((n * 19003)) "$n" $((1001 + n * 10000))
  expect_pages 66 42 remove $((n * 19004))
  echo "$((n % 2 * n)) 1" > plan
  expect_pages 63 24 survey "$n" plan
done

# A top-up of one reads the sample and that district, and writes no more than a survey of one does.
"$PROGRAM" farm districts | awk 'NR > 1 && $1 >= 30 && $1 <= 300 { print $1, 10 }' > plan
"$PROGRAM" farm survey 50 plan > drawn
for n in $(seq 1 25); do
  awk -v district=$((30 + n * 10)) '{ print $1, $2 + ($1 == district) }' plan > larger
  mv larger plan
  expect_pages 130 8 survey 50 plan --top-up
  sed '$d' out | cmp - drawn
  mv out drawn
done

"$PROGRAM" farm list --districts > listed
awk 'NR > 1 { count[$3]++; total[$3] += $2 }
  END { for (d in count) printf "%d\t%d\t%d\t%.0f\n", d, count[d], count[d], total[d] }' listed \
  | sort -n > expected
"$PROGRAM" farm districts | sed 1d | cmp - expected

# Each pick is from its district, and its odds are out of what that district had left, all the way
# to the last field.
cut -f 1,3 expected | sort -r > plan
"$PROGRAM" farm survey 100 plan > drawn
expect_all_drawn listed drawn
sed 1d drawn | cut -f 5 | sort -n -c  # The districts come in rising order.
"$PROGRAM" farm picks 100 --districts | cmp - drawn

# So it is when a survey of half of the fields is topped up to all of them.
awk '{ print $1, int(($2 + 1) / 2) }' plan | "$PROGRAM" farm survey 101 > out
"$PROGRAM" farm survey 101 plan --top-up > drawn
head -c "$(wc -c < out)" drawn | cmp - out
expect_all_drawn listed drawn
"$PROGRAM" farm check > out

# The pages of districts that are emptied are used again.
size=$(wc -c < farm/pages)
awk 'NR > 1 { print "remove", $1 }' listed | "$PROGRAM" farm apply
[ "$("$PROGRAM" farm districts | wc -l)" -eq 1 ] || die "districts are left"
awk 'NR <= 250000 { print $1, $2, $3, $4 + 1000000 }' fields | "$PROGRAM" farm apply
[ "$(wc -c < farm/pages)" -eq "$size" ] || die "the file grew"
"$PROGRAM" farm check > out

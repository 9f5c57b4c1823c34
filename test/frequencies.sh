#!/bin/sh
# Compares how often the real generator picks each field with that field's weight.
set -e
set -u

# Draws a million times from fields of these weights. The first argument is the chi-squared that a
# fair draw is above once in a thousand seeds.
expect_fair() {
  limit=$1
  shift
  rm -rf farm
  "$PROGRAM" farm init --seed 2027
  printf '%s\n' "$@" | awk '{ print "set", NR, $1 }' > fields
  "$PROGRAM" farm apply fields
  "$PROGRAM" farm draw 1 1000000 --repeats | awk -v limit="$limit" '
    NR == FNR { weight[$2] = $3; total += $3; next }
    FNR > 1 { seen[$3]++; picks++ }
    END {
      for (id in weight) {
        expected = 1000000 * weight[id] / total
        chi += (seen[id] - expected) ^ 2 / expected
      }
      print "total " total ", chi-squared " chi
      exit !(picks == 1000000 && chi < limit)
    }
  ' fields -
}

# These are at both ends of their classes, where a member's chance of being accepted differs most.
expect_fair 33 1 2 3 4 7 8 8 9 15 31 32 64 127

# The total is about 2/5 of 2^64, so the remainder of a 64-bit number would favor the light classes.
expect_fair 22.5 $((1 << 58)) $(((1 << 59) - 1)) $((1 << 60)) $((3 << 59)) $(((1 << 61) - 1)) \
  $((1 << 55)) $((1289 << 50))

# The total is about 2/3 of 2^63, which does the same for a 63-bit number.
expect_fair 16.3 $((1 << 59)) $((1 << 61)) $((3 << 60)) $((1 << 57))

# The total is the largest that's allowed, and the heaviest class is in use.
expect_fair 16.3 $((1 << 62)) $((1 << 61)) $((1 << 60)) $(((1 << 60) - 1))

# Two districts have these weights in turn, so their fields share classes. This survey has as many
# picks as one may, and each field's are compared with its share of its own district.
rm -rf farm
"$PROGRAM" farm init --seed 2027
printf '%s\n' 1 2 3 4 7 8 8 9 15 31 32 64 127 | awk '{ print "set", NR, $1, NR % 2 }' > fields
"$PROGRAM" farm apply fields
printf '0 500000\n1 500000\n' | "$PROGRAM" farm survey 1 --repeats | awk '
  NR == FNR { weight[$2] = $3; home[$2] = $4; total[$4] += $3; next }
  FNR > 1 && $5 == home[$3] { seen[$3]++; picks++ }
  END {
    for (id in weight) {
      expected = 500000 * weight[id] / total[home[id]]
      chi += (seen[id] - expected) ^ 2 / expected
    }
    print "two districts, chi-squared " chi
    exit !(picks == 1000000 && chi < 31.3)
  }
' fields -

#!/bin/sh
# Compares how often the real generator picks each field with that field's weight.
set -e
set -u

# Usage: expect_fair LIMIT DISTRICTS WEIGHT...
# Makes a million picks from fields of these weights, and compares each field's with its share.
# LIMIT is the chi-squared that a fair draw is above once in a thousand seeds. If DISTRICTS is 0 it's
# a `draw`. Otherwise that many districts get the fields in turn, and a survey takes as many picks
# from each.
expect_fair() {
  limit=$1
  districts=$2
  shift 2
  rm -rf farm
  "$PROGRAM" farm init --seed 2027
  printf '%s\n' "$@" | awk -v n="$districts" '{ print "set", NR, $1, n ? NR % n : "" }' > fields
  "$PROGRAM" farm apply fields
  if [ "$districts" -eq 0 ]; then
    count=1000000
    "$PROGRAM" farm draw 1 $count --repeats > drawn
  else
    count=$((1000000 / districts))
    seq 0 $((districts - 1)) | sed "s/$/ $count/" | "$PROGRAM" farm survey 1 --repeats > drawn
  fi

  awk -v limit="$limit" -v count=$count '
    NR == FNR { weight[$2] = $3; home[$2] = $4; total[$4] += $3; next }
    FNR > 1 && $5 == home[$3] { seen[$3]++; picks++ }
    END {
      for (id in weight) {
        expected = count * weight[id] / total[home[id]]
        chi += (seen[id] - expected) ^ 2 / expected
      }
      print "chi-squared " chi ", limit " limit
      exit !(picks == 1000000 && chi < limit)
    }
  ' fields drawn
}

# These are at both ends of their classes, where a member's chance of being accepted differs most.
expect_fair 33 0 1 2 3 4 7 8 8 9 15 31 32 64 127

# The total is about 2/5 of 2^64, so the remainder of a 64-bit number would favor the light classes.
expect_fair 22.5 0 $((1 << 58)) $(((1 << 59) - 1)) $((1 << 60)) $((3 << 59)) $(((1 << 61) - 1)) \
  $((1 << 55)) $((1289 << 50))

# The total is about 2/3 of 2^63, which does the same for a 63-bit number.
expect_fair 16.3 0 $((1 << 59)) $((1 << 61)) $((3 << 60)) $((1 << 57))

# The total is the largest that's allowed, and the heaviest class is in use.
expect_fair 16.3 0 $((1 << 62)) $((1 << 61)) $((1 << 60)) $(((1 << 60) - 1))

# Two districts have these weights in turn, so their fields share classes. This survey has as many
# picks as one may, and each field's are compared with its share of its own district.
expect_fair 31.3 2 1 2 3 4 7 8 8 9 15 31 32 64 127

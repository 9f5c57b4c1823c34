#!/bin/sh
# Compares how often the real generator picks each field with that field's weight.
set -e
set -u

# These are at both ends of their classes, where a member's chance of being accepted differs most.
"$PROGRAM" farm init --seed 2027
for weight in 1 2 3 4 7 8 8 9 15 31 32 64 127; do
  id=$((${id:-0} + 1))
  echo "set $id $weight"
done | "$PROGRAM" farm apply

# With 12 degrees of freedom, a fair draw's chi-squared is above 33 once in a thousand seeds.
"$PROGRAM" farm draw 1 1000000 --repeats | awk -F '[\t/]' '
  NR > 1 { seen[$3]++; expected[$3] = 1000000 * $4 / $5 }
  END {
    for (id in seen) { fields++; chi += (seen[id] - expected[id]) ^ 2 / expected[id] }
    print fields " fields, chi-squared " chi
    exit !(fields == 13 && chi < 33)
  }
'

#!/bin/sh
# Kills real draws at many moments, and compares the samples with those of an undisturbed twin.
set -e
set -u

awk 'BEGIN { for (i = 1; i <= 50000; i++) print "set", i, 1 + i * 7919 % 5000 }' > fields
for list in farm twin; do
  "$PROGRAM" $list init --seed 7
  "$PROGRAM" $list apply fields
done

# Usage: kill_and_rerun MILLISECONDS 'REPRINT' COMMAND...
# Kills the command after that long, and runs it again. REPRINT is a command that prints the whole
# sample only if it has been saved.
kill_and_rerun() {
  delay=$(printf '0.%03d' "$1")
  reprint=$2
  shift 2
  "$PROGRAM" twin "$@" > expected
  : > announced
  "$PROGRAM" farm "$@" > announced &
  sleep "$delay"
  kill -9 $! 2> /dev/null || true  # It may have finished.
  wait $! 2> /dev/null || true

  # Whatever was announced is right, and has been saved.
  head -c "$(wc -c < announced)" expected | cmp - announced
  if [ -s announced ]; then "$PROGRAM" farm $reprint | cmp - expected; fi
  "$PROGRAM" farm "$@" | cmp - expected
}

for sample in $(seq 1 30); do
  kill_and_rerun "$sample" "picks $sample" draw "$sample" 20000
  for list in farm twin; do "$PROGRAM" $list set "$sample" 100000; done
done

# A survey is saved whole too, whichever district it had reached.
awk '{ print $0, $2 % 100 }' fields > districted
awk 'BEGIN { for (district = 0; district < 100; district++) print district, 200 }' > plan
for list in farm twin; do "$PROGRAM" $list apply districted; done
for sample in $(seq 31 50); do
  kill_and_rerun $((2 * (sample - 30))) "picks $sample --districts" survey "$sample" plan
  for list in farm twin; do "$PROGRAM" $list set "$sample" 100000 7; done
done

# A top-up that's killed and run again adds its picks just once.
for more in $(seq 1 20); do
  awk -v more="$more" '{ print $1, $2 + more }' plan > larger
  if [ $((more % 2)) -eq 0 ]; then set -- survey 31 larger; else set -- draw 1 $((20000 + more)); fi
  kill_and_rerun "$more" "$*" "$@" --top-up
done

"$PROGRAM" twin check > expected
"$PROGRAM" farm check | cmp - expected

# Several runs that ask for one sample at the same time all announce the same picks.
"$PROGRAM" twin draw 99 100 > expected
for run in 1 2 3 4; do "$PROGRAM" farm draw 99 100 > "run$run" & done
wait
for run in 1 2 3 4; do cmp "run$run" expected; done

# So do several that top it up.
"$PROGRAM" twin draw 99 101 --top-up > expected
for run in 1 2 3 4; do "$PROGRAM" farm draw 99 101 --top-up > "run$run" & done
wait
for run in 1 2 3 4; do cmp "run$run" expected; done

#!/bin/sh
# Tries README.md's ways to take a backup, and to part a folder from a copy by hard links.
set -e
set -u

awk 'BEGIN { for (i = 1; i <= 200000; i++) print "set", i, 1 + i * 7919 % 5000 }' > fields
"$PROGRAM" farm init --seed 7
"$PROGRAM" farm apply fields

run_size=40
new_weight=9999  # No field weighs this much at first.

# Usage: correct FOLDER FIRST
# Gives the new weight to a run of fields from FIRST up, one command each, and prints their exit
# codes and any output.
correct() {
  folder=$1
  first=$2
  for field in $(seq "$first" $((first + run_size - 1))); do
    code=0
    "$PROGRAM" "$folder" set "$field" $new_weight 2> /dev/null || code=$?
    echo $code
  done
}

# Usage: count_corrected FOLDER FIRST
# Prints how many fields of that run have the new weight.
count_corrected() {
  folder=$1
  first=$2
  "$PROGRAM" "$folder" list | awk -v first="$first" -v size=$run_size -v weight=$new_weight \
    '$2 == weight && $1 >= first && $1 < first + size' | wc -l
}

# Each copy that's taken under the lock is sound, while corrections run.
correct farm 1 > codes &
for copy in 1 2 3 4 5; do flock -s farm cp -r farm "copy$copy"; done
wait
[ "$(sort -u codes)" = 0 ]
for copy in 1 2 3 4 5; do "$PROGRAM" "copy$copy" check > /dev/null; done

# Corrections in two linked folders at once are all refused.
cp farm/pages before
cp -al farm backup
correct farm 100 > farm_codes &
correct backup 200 > backup_codes
wait
[ "$(sort -u farm_codes backup_codes)" = 3 ]
cmp before farm/pages
"$PROGRAM" backup check > /dev/null

# Once they're parted, each folder has just its own.
flock backup sh -c 'cp -p backup/pages backup/new && sync backup/new && mv backup/new backup/pages'
correct farm 100 > farm_codes &
correct backup 200 > backup_codes
wait
[ "$(sort -u farm_codes backup_codes)" = 0 ]
[ "$(count_corrected farm 100)" -eq $run_size ]
[ "$(count_corrected farm 200)" -eq 0 ]
[ "$(count_corrected backup 100)" -eq 0 ]
[ "$(count_corrected backup 200)" -eq $run_size ]
for list in farm backup; do "$PROGRAM" $list check > /dev/null; done

#!/bin/sh
# Tries README.md's ways to take a backup, and to part a folder from a copy by hard links.
set -e
set -u

awk 'BEGIN { for (i = 1; i <= 200000; i++) print "set", i, 1 + i * 7919 % 5000 }' > fields
"$PROGRAM" farm init --seed 7
"$PROGRAM" farm apply fields

# Sets 40 fields, and prints each command's exit code and any output.
correct() {
  for field in $(seq "$2" $(($2 + 39))); do
    code=0
    "$PROGRAM" "$1" set "$field" 9999 2> /dev/null || code=$?
    echo $code
  done
}

count_corrected() {
  "$PROGRAM" "$1" list | awk -v from="$2" '$2 == 9999 && $1 >= from && $1 < from + 40' | wc -l
}

# Each copy that's taken under the lock is sound, while corrections run.
correct farm 1 > codes &
for copy in 1 2 3 4 5; do flock -s farm cp -r farm "copy$copy"; done
wait
[ "$(sort -u codes)" = 0 ]
for copy in 1 2 3 4 5; do "$PROGRAM" "copy$copy" check > /dev/null; done

# Corrections in two linked folders at once are all refused.
cp farm/pages before
cp -al farm backup
correct farm 100 > farm_codes &
correct backup 200 > backup_codes
wait
[ "$(sort -u farm_codes backup_codes)" = 3 ]
cmp before farm/pages
"$PROGRAM" backup check > /dev/null

# Once they're parted, each folder has just its own.
flock backup sh -c 'cp -p backup/pages backup/new && sync backup/new && mv backup/new backup/pages'
correct farm 100 > farm_codes &
correct backup 200 > backup_codes
wait
[ "$(sort -u farm_codes backup_codes)" = 0 ]
[ "$(count_corrected farm 100)" -eq 40 ]
[ "$(count_corrected farm 200)" -eq 0 ]
[ "$(count_corrected backup 100)" -eq 0 ]
[ "$(count_corrected backup 200)" -eq 40 ]
for list in farm backup; do "$PROGRAM" $list check > /dev/null; done

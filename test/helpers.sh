# What several of the scripts share. Their list is in the folder `farm`.

die() { echo "$*"; exit 1; }

# Usage: expect_pages MOST_READ MOST_WRITTEN COMMAND...
# Runs the command, and leaves its output in the file `out`.
expect_pages() {
  most_read=$1
  most_written=$2
  shift 2
  "$PROGRAM" farm "$@" --stats > out 2> stats
  awk -F '[:,]' -v r="$most_read" -v w="$most_written" '{ exit !(NF == 4 && $2 <= r && $4 <= w) }' stats \
    || die "$*: $(cat stats)"
}

# Usage: expect_all_drawn LIST PICKS
# The files are tables from `list` and from a sample without repeats. Each pick has to be from its
# own district, with odds out of what that had left, all the way to the last field. Tables with no
# column for the district count as one district.
expect_all_drawn() {
  awk -F '[\t/]' '
    FNR == 1 { next }
    NR == FNR { weight[$1] = $2; home[$1] = $3; total[$3] += $2; next }
    $2 != FNR - 1 || $4 != weight[$3] || $6 != home[$3] || $5 != total[$6] {
      print "wrong pick: " $0
      exit 1
    }
    { total[$6] -= $4; delete weight[$3] }
    END { for (d in total) if (total[d] != 0) exit 1 }
  ' "$1" "$2"
}

#!/bin/sh
# Runs the built program, $PROGRAM, with --skip-rotations on the largest searches.
set -eu
. "$(dirname "$0")/helpers.sh"

# Between them, the touches that are listed stand for each of over a million. A calling has as many
# different rotations as the leads after which it repeats.
minor_with_singles list -l 240 --skip-rotations -n 2000000
expect_line '^Touches listed: [0-9]+ of 1143765$'
awk '
  $1 ~ /^[0-9]+$/ { touches += $2 % 12 ? 1 : index(substr($4 $4, 2), $4) }
  END { print touches }
' out > sum
mv sum out
expect_line '^1143765$'

# Far into a search that's cut short, a number that's listed shows the touch on its line.
minor_with_singles list -l 720 --learner 2 --skip-rotations --from 3000000 -n 1
expect_line '^Touches listed: 1 of at least'
set -- $(grep -E '^ *[0-9]' out)
minor_with_singles show "$1" -l 720 --learner 2
expect_line "^Calling: $5\$"

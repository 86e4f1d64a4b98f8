#!/bin/sh
# Takes coins back in the built program, at sizes and on a clock that the other tests don't have.
set -eu
. "$(dirname "$0")/helpers.sh"

# If the computer had to think again after each undo, these would take many minutes.
for _ in $(seq 1000); do printf '179\nundo\n172\nundo\n160\nundo\n'; done > answers
play 18 19 --computer first --think 1h < answers
{
  echo 'Computer mints 83.'
  for _ in $(seq 1000); do
    printf 'Computer mints %s.\nTaken back: %s %s\n' 115 179 115 105 172 105 89 160 89
  done
} | diff - out

# A win that's been taken back doesn't keep it thinking about a position that it can't solve.
printf '5\nundo\n99\n' > answers
play 100 101 --think 1s < answers
grep -qx 'Computer mints 34\.' out
tail -n 1 out | grep -q 'as a guess'

# The widest position comes back as it was.
printf '4294967293\n5\nundo\nundo\n' > answers
play 2 4294967295 --computer neither < answers
printf 'Taken back: 5\nTaken back: 4294967293\n' | diff - out
grep '^Unpayable' match > lists
[ "$(sed -n 1p lists)" = "$(sed -n 5p lists)" ]
[ "$(sed -n 2p lists)" = "$(sed -n 4p lists)" ]

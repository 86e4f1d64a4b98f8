#!/bin/sh
# Plays long, thin openings in the built program. Each time limit is many times what's needed, and
# far too short for a computer that works through a won game again at every turn.
set -eu
. "$(dirname "$0")/helpers.sh"

printf '%s\n' 19999 undo 19999 19995 undo 19993 7 quit > answers
play 4 6 20001 --computer first --think 1h < answers
diff - out <<END
Computer mints 20003.
Computer mints 19997.
Taken back: 19999 19997
Computer mints 19997.
Computer mints 19993.
Taken back: 19995 19993
Computer mints 19995.
Computer mints 5.
END

# It has to find its win once. Then it answers the same coin, and others, a hundred times in all.
{
  printf '99999\n99995\n99991\nundo\nundo\nundo\n'
  for _ in $(seq 25); do printf '%s\nundo\n' 99999 99999 7 99997; done
} > answers
play 4 6 100001 --computer first --think 1h < answers
grep '^Computer' out > minted
{
  printf 'Computer mints %s.\n' 100003 99997 99993 99989
  for _ in $(seq 25); do printf 'Computer mints %s.\n' 99997 99997 5 99999; done
} | diff - minted

timeout 10 "$PROGRAM" play 4 6 10001 --computer both > match ||
  { echo "the match was slow"; exit 1; }
[ "$(grep -c ' mints ' match)" = 5001 ]
[ "$(tail -n 1 match)" = 'Computer 1 wins.' ]

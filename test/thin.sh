#!/bin/sh
# Plays long, thin openings in the built program. Each time limit is many times what's needed, and
# far too short for a computer that works through a won game again at every turn.
set -eu

# It has to find its win once. Then it answers the same coin, and others, a hundred times in all.
{
  printf '99999\n99995\n99991\nundo\nundo\nundo\n'
  for _ in $(seq 25); do printf '%s\nundo\n' 99999 99999 7 99997; done
} > answers
code=0
timeout 100 "$PROGRAM" play 4 6 100001 --computer first --think 1h < answers > match 2> errors ||
  code=$?
[ "$code" = 3 ] || { echo "the replies exited with $code: $(cat errors)"; exit 1; }
grep '^Computer' match > out
{
  printf 'Computer mints %s.\n' 100003 99997 99993 99989
  for _ in $(seq 25); do printf 'Computer mints %s.\n' 99997 99997 5 99999; done
} | diff - out

timeout 10 "$PROGRAM" play 4 6 10001 --computer both > match || { echo "the match was slow"; exit 1; }
[ "$(grep -c ' mints ' match)" = 5001 ]
[ "$(tail -n 1 match)" = 'Computer 1 wins.' ]

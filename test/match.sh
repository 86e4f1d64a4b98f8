#!/bin/sh
# The computer keeps one search for a whole match, so this checks each of its coins against a new
# one. The winner has to mint its smallest winning coin, and to leave the loser with none.
set -eu

expect_best_play() {
  "$PROGRAM" play $1 --computer both --think 1h > match
  [ "$(tail -n 1 match)" = 'Computer 1 wins.' ] || { echo "$1 was lost: $(cat match)"; exit 1; }

  coins=$1
  sed -n 's/^Computer \([12]\) mints \([0-9]*\)\.$/\1 \2/p' match > turns
  [ -s turns ]
  while read -r seat coin; do
    if [ "$seat" = 1 ]; then expected=$coin; else expected=none; fi
    found=$("$PROGRAM" solve $coins | sed -n 's/^Winning moves: \([^ ]*\).*/\1/p')
    [ "$found" = "$expected" ] || { echo "after $coins: $expected, but solve says $found"; exit 1; }
    coins="$coins $coin"
  done < turns
}

for cores in 1 4; do
  export STET_CORES=$cores
  expect_best_play '14 15'
  expect_best_play '6 61'
done

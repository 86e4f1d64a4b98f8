#!/bin/sh
# Runs the built program on openings that are too large for the other tests.
set -eu

expect_text() {
  grep -qF -- "$1" out || { echo "expected '$1', but got: $(cat out)"; exit 1; }
}

# Millions of positions are held, in no more than 16 bytes each.
"$PROGRAM" solve 28 29 31 37 --stats > out
positions=$(sed -n 's/^Positions held: //p' out | tr -d ,)
bytes=$(sed -n 's/^Bytes that hold them: //p' out | tr -d ,)
echo "$positions positions in $bytes bytes"
[ "$positions" -ge 3000000 ]
[ "$bytes" -le $((16 * positions)) ]

# These answers were confirmed by a plain search, written separately in another language.
"$PROGRAM" solve 16 17 | grep -qx 'Winning moves: 90'
"$PROGRAM" solve 11 29 | grep -qx 'Winning moves: 144'

# These are the answers of the search before it was tuned, and don't depend on the number of cores.
expect_moves() {
  "$PROGRAM" solve $1 > out
  grep -qx "Winning moves: $2" out || { echo "$1 should give $2, but got: $(cat out)"; exit 1; }
}

expect_moves '16 19' 53
expect_moves '24 29 31 37' none
for cores in 1 3; do (
  export STET_CORES=$cores
  expect_moves '20 23 27' 24
  expect_moves '5 201' 202
  expect_moves '6 101' 61
  expect_moves '8 30 34 2001' '2007 2029'
  expect_moves '6 9 601' '599 602 604'
  expect_moves '4 10 5001' 4999
) done

# This is the widest position that can be held, and the next is refused.
"$PROGRAM" solve 2 4294967295 > out
expect_text '... 4294967293'
grep -qx 'Winning moves: 3' out

code=0
"$PROGRAM" solve 2 4294967297 2> out || code=$?
[ "$code" = 1 ]
expect_text 'too large to hold'

# On a real clock, the computer stops thinking about a position that it can't solve.
echo 1 | "$PROGRAM" play 1000 1001 --computer first --think 500ms > out
expect_text 'as a guess'
expect_text 'Computer wins.'

# When its time is up, it mints the winner that another core has found, says so, and keeps that
# win.
STET_CORES=4 "$PROGRAM" play 14 18 100001 --computer both --think 1s > out
expect_text 'Computer 1 runs out of thinking time, and mints 5.'
expect_text 'Computer 1 wins.'

#!/bin/sh
# Solves openings that are too large for the other tests, and whose answers are known.
set -eu

# These answers were confirmed by a plain search, written separately in another language.
"$PROGRAM" solve 16 17 | grep -qx 'Winning moves: 90'
"$PROGRAM" solve 11 29 | grep -qx 'Winning moves: 144'

# These are the answers of the search before it was tuned, and don't depend on the number of cores.
expect_moves() {
  "$PROGRAM" solve $1 > out
  grep -qx "Winning moves: $2" out || { echo "$1 should give $2, but got: $(cat out)"; exit 1; }
}

expect_moves '16 19' 53
expect_moves '24 29 31 37' none
for cores in 1 3; do (
  export STET_CORES=$cores
  expect_moves '20 23 27' 24
  expect_moves '5 201' 202
  expect_moves '6 101' 61
  expect_moves '8 30 34 2001' '2007 2029'
  expect_moves '6 9 601' '599 602 604'
  expect_moves '4 10 5001' 4999
) done

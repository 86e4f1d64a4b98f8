#!/bin/sh
# Runs the built program on openings that are too large for the other tests.
set -eu

expect_text() {
  grep -qF -- "$1" out || { echo "expected '$1', but got: $(cat out)"; exit 1; }
}

# Millions of positions are held, in no more than 16 bytes each.
"$PROGRAM" solve 28 29 31 37 --stats > out
positions=$(sed -n 's/^Positions held: //p' out | tr -d ,)
bytes=$(sed -n 's/^Bytes that hold them: //p' out | tr -d ,)
echo "$positions positions in $bytes bytes"
[ "$positions" -ge 3000000 ]
[ "$bytes" -le $((16 * positions)) ]

# These answers were confirmed by a plain search, written separately in another language.
"$PROGRAM" solve 16 17 | grep -qx 'Winning moves: 90'
"$PROGRAM" solve 11 29 | grep -qx 'Winning moves: 144'

# This is the widest position that can be held, and the next is refused.
"$PROGRAM" solve 2 4294967295 > out
expect_text '... 4294967293'
grep -qx 'Winning moves: 3' out

code=0
"$PROGRAM" solve 2 4294967297 2> out || code=$?
[ "$code" = 1 ]
expect_text 'too large to hold'

# On a real clock, the computer stops thinking about a position that it can't solve.
echo 1 | "$PROGRAM" play 1000 1001 --computer first --think 500ms > out
expect_text 'as a guess'
expect_text 'Computer wins.'

#!/bin/sh
# Checks that the built program holds millions of positions, in no more than 16 bytes each.
set -eu

"$PROGRAM" solve 28 29 31 37 --stats > out
positions=$(sed -n 's/^Positions held: //p' out | tr -d ,)
bytes=$(sed -n 's/^Bytes that hold them: //p' out | tr -d ,)
echo "$positions positions in $bytes bytes"
[ "$positions" -ge 3000000 ]
[ "$bytes" -le $((16 * positions)) ]

#!/bin/sh
# Gives the built program an opening on each side of the size limit.
set -eu
. "$(dirname "$0")/helpers.sh"

# This is the widest position that can be held, and the next is refused.
"$PROGRAM" solve 2 4294967295 > out
expect_text '... 4294967293'
grep -qx 'Winning moves: 3' out

run 1 solve 2 4294967297
[ ! -s out ]
grep -q 'too large to hold' errors

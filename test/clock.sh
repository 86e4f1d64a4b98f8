#!/bin/sh
# Lets the computer's thinking time run out, on a real clock.
set -eu
. "$(dirname "$0")/helpers.sh"

# The computer stops thinking about a position that it can't solve.
echo 1 | "$PROGRAM" play 1000 1001 --computer first --think 500ms > out
expect_text 'as a guess'
expect_text 'Computer wins.'

# When its time is up, it mints the winner that another core has found, says so, and keeps that
# win.
STET_CORES=4 "$PROGRAM" play 14 18 100001 --computer both --think 1s > out
expect_text 'Computer 1 runs out of thinking time, and mints 5.'
expect_text 'Computer 1 wins.'

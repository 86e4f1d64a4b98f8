#!/bin/sh
# Judges coins with the built program, at sizes and on a clock that the other tests don't have.
set -eu
. "$(dirname "$0")/helpers.sh"

expect_output() {
  cat > expected
  diff expected out
}

# Each line of --why is what a separate run of solve says.
"$PROGRAM" solve 14 15 --why | tail -n +5 > out
[ "$(wc -l < out)" = 90 ]
for coin in $(cut -d ' ' -f 1 out); do
  reply=$("$PROGRAM" solve 14 15 "$coin" | sed -n 's/^Winning moves: \([^ ]*\).*/\1/p')
  if [ "$reply" = none ]; then echo "$coin wins."; else echo "$coin loses to $reply."; fi
done | expect_output

# The widest position has billions of lines, and each is shown as it's judged.
timeout 60 "$PROGRAM" solve 2 4294967295 --why | head -n 6 | tail -n 3 > out
expect_output <<END
1 loses at once.
3 wins.
5 loses to 3.
END

# A review goes on past a position that's over the size limit, or that it has no time for.
"$PROGRAM" review 100000 100001 3 5 2 > out
expect_output <<END
Player 1: 100000 isn't judged: the coins share the factor 100000.
Player 2: 100001 is undecided.
Player 1: 3 loses to 2.
Player 2: 5 loses to 2. Mistake: 2 wins.
Player 1: 2 wins.
Player 2 is to move.
END

"$PROGRAM" review 1000 1001 3 3 2 1 --think 1s > out
expect_output <<END
Player 1: 1000 isn't judged: the coins share the factor 1000.
Player 2: 1001 is undecided.
Player 1: 3 loses to 2.
3 is rejected, since earlier coins pay it: 3 = 3
Player 2: 2 wins.
Player 1: 1 loses at once.
Player 2 wins.
END

# It's refused only if the whole list is over the limit.
run 1 review 2 4294967297
[ ! -s out ]
grep -q 'too large to hold' errors

# One core finds at once that 5 wins, while another is still on 4.
STET_CORES=4 "$PROGRAM" review 14 18 100001 5 --think 500ms | tail -n 3 > out
expect_output <<END
Player 1: 100001 loses to 5, and perhaps to less.
Player 2: 5 wins.
Player 1 is to move.
END

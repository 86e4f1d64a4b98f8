#!/bin/sh
# Judges coins with the built program, at sizes and on a clock that the other tests don't have.
set -eu

expect_output() {
  cat > expected
  diff expected out
}

# Each line of --why is what a separate run of solve says.
"$PROGRAM" solve 14 15 --why | tail -n +5 > out
[ "$(wc -l < out)" = 90 ]
for coin in $(cut -d ' ' -f 1 out); do
  reply=$("$PROGRAM" solve 14 15 "$coin" | sed -n 's/^Winning moves: \([^ ]*\).*/\1/p')
  if [ "$reply" = none ]; then echo "$coin wins."; else echo "$coin loses to $reply."; fi
done | expect_output

# The widest position has billions of lines, and each is shown as it's judged.
timeout 60 "$PROGRAM" solve 2 4294967295 --why | head -n 6 | tail -n 3 > out
expect_output <<END
1 loses at once.
3 wins.
5 loses to 3.
END

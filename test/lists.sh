#!/bin/sh
# Gives the built program long lists of coins. Each takes well under a second, and minutes if every
# coin needs a search through all those before it.
set -eu
. "$(dirname "$0")/helpers.sh"
time_limit=5

"$PROGRAM" solve 4 5 > solved
for first in 5000 10000; do
  run 0 solve $(seq $first $((2 * first - 1))) 4 5
  diff solved out
done

run 3 play $(seq 1000 5000) < /dev/null
sed -n 's/ is rejected.*//p' out > rejected
seq 2000 5000 | diff - rejected

# Rejected coins are printed in order, and each payment adds up from coins that came before.
expect_payments() {
  awk -v coins="$*" '
    BEGIN { for (i = split(coins, list); i > 0; i--) first[list[i]] = i }
    / is rejected/ {
      total = 0
      for (i = 11; i <= NF; i += 2) {
        n = split($i, term, "×")
        if (!(term[n] in first)) exit 1
        if (first[term[n]] > at) at = first[term[n]]
        total += term[n] * (n == 2 ? term[1] : 1)
      }
      do at++; while (at in list && list[at] != $1)
      if (!(at in list) || total != $1) exit 1
    }' out || { echo "a wrong payment for $1 $2 ..."; exit 1; }
}

draw() {
  awk "BEGIN { srand(1); for (i = 0; i < 5000; i++) print int($1 + rand() * $2) }" | sort -n
}

# Whatever its size, step and span, and whether its coins are rejected, a list is as quick.
for first in 1001 5003 100001 1000001; do
  for coins in \
    "$(seq $first 2 $((first + 12000)))" \
    "$(seq $first 7 $((first + 40000)))" \
    "$(seq $first $((first + 999)); seq $((10 * first)) $((10 * first + 4999)))" \
    "$(draw $first $((9 * first)))"
  do
    run 0 solve $coins 4 5
    tail -n 3 out | diff solved -
    expect_payments $coins
  done
done

run 0 solve $(seq 1000000000000 1000000009999) 4 5
diff solved out

# A match is as quick to reject a coin after a long opening.
seq 14000 14999 > answers
run 3 play $(seq 5000 9999) < answers
[ "$(grep -c ' is rejected' out)" = 1000 ]

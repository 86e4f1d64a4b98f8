#!/bin/sh
# Gives the built program long lists of coins. Each takes well under a second, and minutes if every
# coin needs a search through all those before it.
set -eu

# Runs until the input ends, and expects that exit code.
run() {
  expected=$1
  shift
  code=0
  timeout 5 "$PROGRAM" "$@" < /dev/null > out 2> errors || code=$?
  [ "$code" = "$expected" ] || { echo "$1 $2 $3 ... exited with $code: $(cat errors)"; exit 1; }
}

"$PROGRAM" solve 4 5 > solved
for first in 5000 10000; do
  run 0 solve $(seq $first $((2 * first - 1))) 4 5
  diff solved out
done

run 3 play $(seq 1000 5000)
sed -n 's/ is rejected.*//p' out > rejected
seq 2000 5000 | diff - rejected

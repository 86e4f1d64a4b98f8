# The scripts in this folder share these functions. It has no #! line, so it isn't run as a test.

# `run` gives the program this many seconds. A script may set it lower.
time_limit=100

# Takes the exit code to expect, and then the program's arguments. What the program prints is left
# in the files `out` and `errors`.
run() {
  expected_code=$1
  shift
  code=0
  timeout "$time_limit" "$PROGRAM" "$@" > out 2> errors || code=$?
  [ "$code" = "$expected_code" ] ||
    { echo "$(echo "$*" | cut -c 1-80) exited with $code: $(cat errors)"; exit 1; }
}

# Plays until the input ends. All that's printed is left in `match`, and `out` has just the
# computer's coins and those that were taken back.
play() {
  run 3 play "$@"
  mv out match
  sed -n 's/.*\(Taken back: .*\)/\1/p; /^Computer /p' match > out
}

# Expects the file `out` to have this text.
expect_text() {
  grep -qF -- "$1" out || { echo "expected '$1', but got: $(cat out)"; exit 1; }
}

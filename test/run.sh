#!/bin/sh
# Tests the output and exit codes of the built program, $PROGRAM.
set -eu

example="$(cd "$(dirname "$0")/.." && pwd)/examples/morning.json"
scratch="$(mktemp -d)"
trap 'rm -rf "$scratch"' EXIT
cd "$scratch"

# Runs a command, saves what it prints in the files out and err, and checks its exit code.
expect_exit() {
  expected_code=$1
  shift
  code=0
  "$@" > out 2> err || code=$?
  if [ "$code" != "$expected_code" ]; then
    echo "$*: expected exit code $expected_code, but got $code: $(cat err)"
    exit 1
  fi
}

expect_text() {
  grep -qF -- "$2" "$1" || { echo "expected '$2' in $1, but got: $(cat "$1")"; exit 1; }
}

expect_exit 0 "$PROGRAM" "$example"
diff "${example%.json}.txt" out

falling="$(dirname "$example")/falling"
expect_exit 0 "$PROGRAM" "$falling.json"
diff "$falling.txt" out

expect_exit 0 "$PROGRAM" --json "$example"
expect_text out '"cargo_forgone": 610'

echo '{}' > empty.json
expect_exit 1 "$PROGRAM" empty.json
expect_text err 'conditions'

expect_exit 2 "$PROGRAM" missing
expect_text err 'no such file or folder'

expect_exit 2 "$PROGRAM" --effort 0 "$example"
expect_text err 'effort'

# A plan that couldn't be written mustn't look like a success.
if [ -w /dev/full ]; then
  expect_exit 3 sh -c '"$PROGRAM" "$1" > /dev/full' sh "$example"
  expect_text err 'the output is incomplete'
fi

expect_exit 0 "$PROGRAM" --help
expect_text out usage

#!/bin/sh
# Tests the output and exit codes of the built program, $PROGRAM. It runs in an empty folder.
set -eu

# Runs a command, saves what it prints in the files out and err, and checks its exit code.
expect_exit() {
  expected_code=$1
  shift
  code=0
  "$@" > out 2> err || code=$?
  if [ "$code" != "$expected_code" ]; then
    echo "$*: expected exit code $expected_code, but got $code: $(cat err)"
    exit 1
  fi
}

expect_text() {
  grep -qF -- "$2" "$1" || { echo "expected '$2' in $1, but got: $(cat "$1")"; exit 1; }
}

examples=$(dirname "$0")/../examples
for example in "$examples"/*.tiles; do
  expect_exit 0 "$PROGRAM" "$example"
  expect_exit 0 "$PROGRAM" "$example" --room "$examples/kitchen.room"
done

expect_exit 0 "$PROGRAM" "$examples/octagons.tiles" --room "$examples/kitchen.room" --count
expect_text out 'total: 152 whole, 53 cut'
expect_exit 0 "$PROGRAM" "$examples/octagons.tiles" --room "$examples/flat.room" --count
expect_text out 'total: 362 whole, 122 cut'

sed 's/202,202/203,202/' "$examples/octagons.tiles" > moved.tiles
expect_exit 1 "$PROGRAM" moved.tiles
expect_text err 'overlap near'
expect_text err 'gap near'
expect_text err 'dot (line 10'

expect_exit 2 "$PROGRAM" missing
expect_text err 'no such file or folder'

expect_exit 0 "$PROGRAM" --help
expect_text out usage

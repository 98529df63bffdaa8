#!/bin/sh
# Tests the output and exit codes of the built program, $PROGRAM. It runs in an empty folder.
set -eu

# Runs a command, saves what it prints in the files out and err, and checks its exit code.
expect_exit() {
  expected_code=$1
  shift
  code=0
  "$@" > out 2> err || code=$?
  if [ "$code" != "$expected_code" ]; then
    echo "$*: expected exit code $expected_code, but got $code: $(cat err)"
    exit 1
  fi
}

expect_text() {
  grep -qF -- "$2" "$1" || { echo "expected '$2' in $1, but got: $(cat "$1")"; exit 1; }
}

# These are README.md's examples.
log="$(dirname "$0")/../examples/menu.lsp"

expect_exit 1 "$PROGRAM" summary "$log"
expect_text out 'columns count bytes, as the two sides agreed'

expect_exit 1 "$PROGRAM" warnings "$log" --compare
expect_text out 'covers "teh"'
expect_text out 'if counted in UTF-16 units: "and"'
expect_text out 'position 0:4 is inside the character "é"'

expect_exit 1 "$PROGRAM" misplaced "$log"
expect_text out 'belongs at 1:9-1:12'
expect_text out '1 misplaced, 0 in place, 1 unjudged'

printf 'Café\n🍰🍰 teh and honey\n' > expected
expect_exit 0 "$PROGRAM" show "$log" menu.txt 2
cmp expected out

cat "$log" | "$PROGRAM" show - menu.txt | cmp expected -

expect_exit 2 "$PROGRAM" summary missing
expect_text err 'no such file or folder'

if [ -c /dev/full ]; then
  expect_exit 3 sh -c '"$0" show "$1" menu.txt > /dev/full' "$PROGRAM" "$log"
  expect_text err 'the output is incomplete'
fi

#!/bin/sh
# Tests the output and exit codes of the built program, $PROGRAM. It runs in an empty folder.
set -eu

# Runs a command, saves what it prints in the files out and err, and checks its exit code.
expect_exit() {
  expected_code=$1
  shift
  code=0
  "$@" > out 2> err || code=$?
  if [ "$code" != "$expected_code" ]; then
    echo "$*: expected exit code $expected_code, but got $code: $(cat err)"
    exit 1
  fi
}

expect_text() {
  grep -qF -- "$2" "$1" || { echo "expected '$2' in $1, but got: $(cat "$1")"; exit 1; }
}

printf 'floors G 1 2 3\nnoise 30\nreplace *\nflicker 100\n' > install
expect_exit 0 "$PROGRAM" install
expect_text out 'every floor is in service'

printf 'floors G 1 2 3\ncut above G\ncut below 3\n' > breaks
expect_exit 1 "$PROGRAM" < breaks
expect_text out '1 to 2  ?      unreachable, condition unknown'

printf 'floors \377\n' > damaged
expect_exit 2 "$PROGRAM" damaged
expect_text err "isn't UTF-8"

expect_exit 0 "$PROGRAM" --help
expect_text out usage

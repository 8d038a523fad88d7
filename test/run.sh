#!/bin/sh
# Tests the output and exit codes of the built program, $PROGRAM. It runs in an empty folder.
set -eu

# Runs a command, saves what it prints in the files out and err, and checks its exit code.
expect_exit() {
  expected_code=$1
  shift
  code=0
  "$@" > out 2> err || code=$?
  if [ "$code" != "$expected_code" ]; then
    echo "$*: expected exit code $expected_code, but got $code: $(cat err)"
    exit 1
  fi
}

expect_text() {
  grep -qF -- "$2" "$1" || { echo "expected '$2' in $1, but got: $(cat "$1")"; exit 1; }
}

cat > log <<'END'
oil plain
machine tractor: holds 20 of plain
limit iron 100 change-oil
columns iron
2026-03-01 1000 sample 101
END
expect_exit 0 "$PROGRAM" log
expect_text out 'tractor: CHANGE OIL'
expect_text out 'iron reads 101 ppm, above its limit of 100'

printf '\377\376' > utf16
expect_exit 1 "$PROGRAM" utf16
expect_text err "isn't UTF-8"

expect_exit 2 "$PROGRAM" missing
expect_text err 'no such file or folder'

expect_exit 0 "$PROGRAM" --help
expect_text out usage

expect_exit 2 "$PROGRAM" --everything log
expect_text err --everything

expect_exit 3 sh -c '"$PROGRAM" log > /dev/full'
expect_text err 'the output is incomplete'

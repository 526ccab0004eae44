#!/bin/sh
# Tests the output and exit codes of the built program, $PROGRAM. It runs in an empty folder.
set -eu

# Runs a command, saves what it prints in the files out and err, and checks its exit code.
expect_exit() {
  expected_code=$1
  shift
  code=0
  "$@" > out 2> err || code=$?
  if [ "$code" != "$expected_code" ]; then
    echo "$*: expected exit code $expected_code, but got $code: $(cat err)"
    exit 1
  fi
}

expect_text() {
  grep -qF -- "$2" "$1" || { echo "expected '$2' in $1, but got: $(cat "$1")"; exit 1; }
}

cat > strip.json <<'END'
{"name": "Strip", "heading": 0, "line_spacing": 100, "point_spacing": 25, "cable_length": 100,
 "boundary": [[0, 0], [300, 0], [300, 1000], [0, 1000]]}
END

expect_exit 0 "$PROGRAM" strip.json plan
expect_text out 'Strip: 3 lines, 123 points'
expect_text plan/points/L1002_P1001.csv '1002,1041,150.000,1000.000'

expect_exit 3 "$PROGRAM" strip.json plan
expect_text err 'already holds a plan'
expect_exit 0 "$PROGRAM" --replace strip.json plan/
expect_exit 3 "$PROGRAM" strip.json . --replace
expect_text err "isn't part of a plan"

expect_exit 2 "$PROGRAM" missing.json other
expect_text err 'no such file or folder'

expect_exit 0 "$PROGRAM" --help
expect_text out usage

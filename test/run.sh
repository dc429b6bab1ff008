#!/bin/sh
# Tests the output and exit codes of the built program, $PROGRAM. It runs in an empty folder.
set -eu

# Runs the program, saves what it prints in the files out and err, and checks its exit code.
expect_exit() {
  expected_code=$1
  shift
  code=0
  "$PROGRAM" "$@" > out 2> err || code=$?
  if [ "$code" != "$expected_code" ]; then
    echo "$*: expected exit code $expected_code, but got $code: $(cat err)"
    exit 1
  fi
}

expect_text() {
  grep -qF -- "$2" "$1" || { echo "expected '$2' in $1, but got: $(cat "$1")"; exit 1; }
}

echo 'c: a = 1' > rules
echo 'a = 1' > form
expect_exit 0 rules form
expect_text out 'passes every check'

echo 'a = 2' > form
expect_exit 1 rules form
expect_text out 'a = 1  # was 2'

expect_exit 3 rules form --max-steps 1
expect_text out UNFINISHED

expect_exit 2 rules missing
expect_text err 'no such file or folder'

expect_exit 0 --help
expect_text out usage

# The old module's blaming would take minutes here, so the system kills its process partway.
seq 30000 | sed 's/.*/c&: b& >= 0/' > rules
seq 30000 | sed 's/.*/b& = -1/' > form
(ulimit -t 3 && expect_exit 4 rules form)
expect_text err 'which-box: the old checker crashed'

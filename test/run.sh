#!/bin/sh
# Tests the output and exit codes of the built program, $PROGRAM. It runs in an empty folder.
set -eu

# Runs a command, saves what it prints in the files out and err, and checks its exit code.
expect_exit() {
  expected_code=$1
  shift
  code=0
  "$@" > out 2> err || code=$?
  if [ "$code" != "$expected_code" ]; then
    echo "$*: expected exit code $expected_code, but got $code: $(cat err)"
    exit 1
  fi
}

expect_text() {
  grep -qF -- "$2" "$1" || { echo "expected '$2' in $1, but got: $(cat "$1")"; exit 1; }
}

printer='size 128 182\nbleed 3\nsafety 2\ngutter 10\nmultiple 2\n'

printf '%b' "$printer" 'insert Title\nblank\n' > sound.plan
expect_exit 0 "$PROGRAM" sound.plan
expect_text out 'No faults in 2 pages.'

printf '%b' "$printer" 'blank\n' > short.plan
expect_exit 1 "$PROGRAM" < short.plan
expect_text out '1 fault in 1 page.'

expect_exit 2 "$PROGRAM" missing
expect_text err 'no such file or folder'

expect_exit 2 "$PROGRAM" --lay-out sound.plan
expect_text err 'unknown option --lay-out'

# A report that's lost has its own code, whatever the verdict would have been.
without_output() { "$@" >&-; }
for plan in sound.plan short.plan; do
  expect_exit 3 without_output "$PROGRAM" "$plan"
  expect_text err 'the report is incomplete'

  expect_exit 3 without_output "$PROGRAM" --repair "$plan"
  expect_text err 'the repaired plan is incomplete'
  test "$(wc -l < err)" -eq 1
done

expect_exit 0 "$PROGRAM" --help
expect_text out usage

expect_exit 3 without_output "$PROGRAM" --help
expect_text err 'the help is incomplete'

# The message says why, where the system has a full disk to try.
to_full_disk() { "$@" > /dev/full; }
if [ -c /dev/full ]; then
  expect_exit 3 to_full_disk "$PROGRAM" --help
  expect_text err 'the help is incomplete: "standard output": the disk is full'

  expect_exit 3 to_full_disk "$PROGRAM" --repair short.plan
  expect_text err 'the repaired plan is incomplete: "standard output": the disk is full'
fi

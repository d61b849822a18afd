#!/bin/sh
# Tests the output and exit codes of the built program, $PROGRAM. It runs in an empty folder.
set -eu

# Runs a command, saves what it prints in the files out and err, and checks its exit code.
expect_exit() {
  expected_code=$1
  shift
  code=0
  "$@" > out 2> err || code=$?
  if [ "$code" != "$expected_code" ]; then
    echo "$*: expected exit code $expected_code, but got $code: $(cat err)"
    exit 1
  fi
}

expect_text() {
  grep -qF -- "$2" "$1" || { echo "expected '$2' in $1, but got: $(cat "$1")"; exit 1; }
}

mkdir run
expect_exit 0 "$PROGRAM" run $$
expect_text out '0 services'

: > run/lab.pid
expect_exit 1 "$PROGRAM" run $$
expect_text out 'lab: stale'
expect_exit 2 sh -c '"$PROGRAM" run $$ > /dev/full'
expect_exit 2 sh -c '"$PROGRAM" --stale-files run $$ > /dev/full'
expect_exit 2 sh -c '"$PROGRAM" --stale-files run $$ 2> /dev/full'
[ ! -s out ] || { echo "paths were printed, though the report was lost"; exit 1; }

expect_exit 2 "$PROGRAM" missing $$
expect_text err 'no such file or folder'

# A pipe in the folder's place would hang the survey if it were opened.
mkfifo pipe
expect_exit 2 timeout 20 "$PROGRAM" pipe $$
expect_text err "isn't a folder"

for pids in '' 0 -1 4194305 lab; do
  expect_exit 2 "$PROGRAM" run $pids
  expect_text err PID
done

expect_exit 0 "$PROGRAM" --help
expect_text out usage

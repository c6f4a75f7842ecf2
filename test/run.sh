#!/bin/sh
# Tests the output and exit codes of the built program, $PROGRAM. It runs in an empty folder.
set -eu

# Runs a command, saves what it prints in the files out and err, and checks its exit code.
expect_exit() {
  expected_code=$1
  shift
  code=0
  "$@" > out 2> err || code=$?
  if [ "$code" != "$expected_code" ]; then
    echo "$*: expected exit code $expected_code, but got $code: $(cat err)"
    exit 1
  fi
}

expect_text() {
  grep -qF -- "$2" "$1" || { echo "expected '$2' in $1, but got: $(cat "$1")"; exit 1; }
}

id=0000000000000000000000000000000000000000000000000000000000000001
mkdir held
expect_exit 0 "$PROGRAM" held --id $id --peer "$URL"
expect_text out 'the folder holds no files'

# Nothing listens at $URL.
echo hello > held/file
ln -s file held/link
mkfifo held/pipe
expect_exit 1 "$PROGRAM" held --id $id --peer "$URL"
expect_text out 'NOT SAFE  file: 0 of 3 copies'
expect_text out "NOT SAFE  link: isn't a regular file"
expect_text out "NOT SAFE  pipe: isn't a regular file"

expect_exit 2 "$PROGRAM" missing --id $id --peer "$URL"
expect_text err 'no such file or folder'

expect_exit 0 "$PROGRAM" --help
expect_text out usage

#!/bin/sh
# Tests the output and exit codes of the built program, $PROGRAM. It runs in an empty folder.
set -eu

# Runs a command, saves what it prints in the files out and err, and checks its exit code.
expect_exit() {
  expected_code=$1
  shift
  code=0
  "$@" > out 2> err || code=$?
  if [ "$code" != "$expected_code" ]; then
    echo "$*: expected exit code $expected_code, but got $code: $(cat err)"
    exit 1
  fi
}

expect_text() {
  grep -qF -- "$2" "$1" || { echo "expected '$2' in $1, but got: $(cat "$1")"; exit 1; }
}

echo 'output 6 * 7' > clean.sim
expect_exit 0 "$PROGRAM" clean.sim
expect_text out '6 * 7 = 42'

expect_exit 2 "$PROGRAM" missing
expect_text err 'no such file or folder'

# The codes 0 and 1 promise a whole report.
if [ -e /dev/full ]; then
  echo 'if nan > 0 {}' > nan.sim
  echo 'if inf > 0 {}' > inf.sim
  expect_exit 3 sh -c '"$PROGRAM" nan.sim 2> /dev/full'
  expect_exit 3 sh -c '"$PROGRAM" inf.sim 2> /dev/full'
fi

# A file's name can't send commands to the terminal.
odd_name=$(printf 'a\033[2Jb.sim')
echo 'output nan' > "$odd_name"
expect_exit 1 "$PROGRAM" "$odd_name"
expect_text err 'a�[2Jb.sim:1:8'

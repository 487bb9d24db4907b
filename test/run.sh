#!/bin/sh
# Tests the output and exit codes of the built program, $PROGRAM. It runs in an empty folder.
set -eu

# Runs a command, saves what it prints in the files out and err, and checks its exit code.
expect_exit() {
  expected_code=$1
  shift
  code=0
  "$@" > out 2> err || code=$?
  if [ "$code" != "$expected_code" ]; then
    echo "$*: expected exit code $expected_code, but got $code: $(cat err)"
    exit 1
  fi
}

expect_text() {
  grep -qF -- "$2" "$1" || { echo "expected '$2' in $1, but got: $(cat "$1")"; exit 1; }
}

printf '0: 0,0 103,0 103,103 0,103\n3000: 0,0 103,0 103,103 0,103\n' > log
printf 'thickness,width,min_length,price_per_meter\n50,50,1000,2\n' > prices
expect_exit 0 "$PROGRAM" log --prices prices --kerf 3
expect_text out 'Saw the log at full length, for 4 boards worth 24.00.'

# An input isn't replaced under another name either.
ln -s log soft.svg
ln prices hard.svg
cat log prices > before
expect_exit 2 "$PROGRAM" log --prices prices --kerf 3 --svg soft.svg
expect_text err '--svg would overwrite log'
expect_exit 2 "$PROGRAM" log --prices prices --kerf 3 --svg hard.svg
expect_text err '--svg would overwrite prices'
cat log prices | cmp - before

# Any other file is.
echo old > end.svg
expect_exit 0 "$PROGRAM" log --prices prices --kerf 3 --svg end.svg
expect_text end.svg '4: 50 × 50'

if [ -w /dev/full ]; then
  expect_exit 3 sh -c '"$PROGRAM" log --prices prices --kerf 3 > /dev/full'
  expect_text err 'the output is incomplete'
fi

expect_exit 2 "$PROGRAM" missing --prices prices --kerf 3
expect_text err 'no such file or folder'

expect_exit 0 "$PROGRAM" --help
expect_text out usage

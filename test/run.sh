#!/bin/sh
# Tests the output and exit codes of the built program, $PROGRAM. It runs in an empty folder.
set -eu

# Runs a command, saves what it prints in the files out and err, and checks its exit code.
expect_exit() {
  expected_code=$1
  shift
  code=0
  "$@" > out 2> err || code=$?
  if [ "$code" != "$expected_code" ]; then
    echo "$*: expected exit code $expected_code, but got $code: $(cat err)"
    exit 1
  fi
}

expect_text() {
  grep -qF -- "$2" "$1" || { echo "expected '$2' in $1, but got: $(cat "$1")"; exit 1; }
}

echo 'building Hall load 5 priority 1' > in
expect_exit 0 "$PROGRAM" in
expect_text out '(dark)'

expect_exit 2 "$PROGRAM" missing
expect_text err 'no such file or folder'

expect_exit 0 "$PROGRAM" --help
expect_text out usage

expect_exit 3 sh -c '"$PROGRAM" in >&-'
expect_text err 'the output is incomplete'

printf 'source S capacity 9\nbus B\ncable C from S to B rating 9\nswitch X on C at S closed\n' > line
mkdir saves
ln -s nowhere saves/link
for taken in line saves saves/link; do
  expect_exit 2 "$PROGRAM" line C --save "$taken"
  expect_text err 'already exists'
done
rm saves/link

for unwritable in missing/new line/new; do
  expect_exit 3 "$PROGRAM" line C --save "$unwritable"
  test ! -s out
done

expect_exit 3 sh -c '"$PROGRAM" line C --save saves/new >&-'
test -z "$(ls -A saves)"

expect_exit 0 "$PROGRAM" line C --save saves/new
expect_text saves/new 'open normally closed'
test "$(ls -A saves)" = new

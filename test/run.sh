#!/bin/sh
# Tests the output and exit codes of the built program, $PROGRAM. It runs in an empty folder.
set -eu

# Runs a command, saves what it prints in the files out and err, and checks its exit code.
expect_exit() {
  expected_code=$1
  shift
  code=0
  "$@" > out 2> err || code=$?
  if [ "$code" != "$expected_code" ]; then
    echo "$*: expected exit code $expected_code, but got $code: $(cat err)"
    exit 1
  fi
}

expect_text() {
  grep -qF -- "$2" "$1" || { echo "expected '$2' in $1, but got: $(cat "$1")"; exit 1; }
}

cat > cellar.txt <<'END'
start 2027-09-01
harvest 2027-09-03
room 0
min-fill 95%
pump 2000
washes 2
tank A 1000 holds 1000 Merlot
rack A loss 30
END
expect_exit 1 "$PROGRAM" cellar.txt
expect_text out 'No plan is possible.'

echo 'tank B 1000' >> cellar.txt
expect_exit 0 "$PROGRAM" - < cellar.txt
expect_text out 'Rack   A -> B  970 L  Merlot'

expect_exit 2 "$PROGRAM" missing
expect_text err 'no such file or folder'

expect_exit 0 "$PROGRAM" --help
expect_text out usage

# Orders that were cut short mustn't look like a whole plan.
if [ -w /dev/full ]; then
  expect_exit 3 sh -c '"$PROGRAM" cellar.txt > /dev/full'
  expect_text err 'the output is incomplete'
fi

# Nor must orders for a reader that has gone away.
mkfifo pipe
: < pipe &
exec 4> pipe
wait
expect_exit 3 sh -c '"$PROGRAM" cellar.txt >&4'
expect_text err 'the output is incomplete'

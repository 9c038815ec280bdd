#!/bin/sh
# Tests the output and exit codes of the built program, $PROGRAM. It runs in an empty folder.
set -eu

# Runs a command, saves what it prints in the files out and err, and checks its exit code.
expect_exit() {
  expected_code=$1
  shift
  code=0
  "$@" > out 2> err || code=$?
  if [ "$code" != "$expected_code" ]; then
    echo "$*: expected exit code $expected_code, but got $code: $(cat err)"
    exit 1
  fi
}

expect_line() {
  tr -s ' ' < "$1" | grep -qxF -- "$2" || { echo "expected '$2' in $1: $(tail "$1")"; exit 1; }
}

printf 'season 2023\nrow A spacing 4\ngap 1.5\ntree Gala on M9 planted 2015\n' > old
sed 's/2023/2024/; s/Gala/Fuji/' old > unnoted
sed '$s/$/ regrafted 2024/' unnoted > noted

expect_exit 0 "$PROGRAM" old noted
expect_line out 'A 1.5 m Fuji M9 2015 9 regrafted Gala 2015 > Fuji 2024'

expect_exit 1 "$PROGRAM" old unnoted
expect_line out 'A 1.5 m Gala on M9, 2015 Fuji on M9, 2015 unnoted:4:1'

if [ -w /dev/full ]; then
  expect_exit 3 sh -c '"$PROGRAM" old unnoted > /dev/full'
  grep -q '^graftmap: the output is incomplete' err
fi

echo '  tree' >> noted
expect_exit 2 "$PROGRAM" old noted
expect_line err 'noted:5:7: expected a variety, but found the end of the line'
[ ! -s out ]

#!/bin/sh
# Tests the output and exit codes of the built program, $PROGRAM. It runs in an empty folder.
set -eu

# Runs a command, saves what it prints in the files out and err, and checks its exit code.
expect_exit() {
  expected_code=$1
  shift
  code=0
  "$@" > out 2> err || code=$?
  if [ "$code" != "$expected_code" ]; then
    echo "$*: expected exit code $expected_code, but got $code: $(cat err)"
    exit 1
  fi
}

expect_text() {
  grep -qF -- "$2" "$1" || { echo "expected '$2' in $1, but got: $(cat "$1")"; exit 1; }
}

printf 'manuscript Letters\npage 1\nthe:0\nring:0 king:3\n' > letters.txt
expect_exit 0 "$PROGRAM" build letters.txt -o index
cat letters.txt | expect_exit 0 "$PROGRAM" build - -o piped
cmp index piped

expect_exit 0 "$PROGRAM" search index the king -a 3
printf '3\tLetters\t1 word 1\tthe [king|ring]\n' | diff - out
expect_exit 1 "$PROGRAM" search index the king -a 2
expect_exit 1 "$PROGRAM" search index ring king -a 99

expect_exit 2 "$PROGRAM" build missing -o index
expect_text err 'no such file or folder'

false | expect_exit 2 "$PROGRAM" build - -o index
expect_text err "handsearch: -: there's no manuscript in it"
cmp index piped

# These results are printed in many pieces, from several cores.
{ printf 'manuscript Long\npage 1\n'; yes 'the:0' | head -n 200000; } > long.txt
expect_exit 0 "$PROGRAM" build long.txt -o long
{ "$PROGRAM" search long the || echo $? > code; } | head -n 1 > out
expect_text code 141
if [ -w /dev/full ]; then
  expect_exit 2 sh -c '"$PROGRAM" search long the > /dev/full'
  expect_text err 'the disk is full'
fi

expect_exit 0 "$PROGRAM" --help
expect_text out usage

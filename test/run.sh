#!/bin/sh
# Tests the output and exit codes of the built program, $PROGRAM. It runs in an empty folder.
set -e

# Runs a command, saves what it prints in the files out and err, and checks its exit code.
expect_exit() {
  expected_code=$1
  shift
  code=0
  "$@" > out 2> err || code=$?
  if [ "$code" != "$expected_code" ]; then
    echo "$*: expected exit code $expected_code, but got $code: $(cat err)"
    exit 1
  fi
}

expect_text() {
  grep -qF -- "$2" "$1" || { echo "expected '$2' in $1, but got: $(cat "$1")"; exit 1; }
}

example=$(dirname "$0")/../example

expect_exit 0 "$PROGRAM" expand "$example"
expect_text out 'W2 | Winter Tides | Granit | 2026-10-09 | 2027-09-01..2035-08-31 | exclusive | da, fi, no, sv | WORLD | audio, ebook'

expect_exit 0 "$PROGRAM" compare "$example"
expect_text out 'S1: EU changed after signing. The old reader misses the countries GB and adds the countries HR.'

expect_exit 0 "$PROGRAM" available "$example" --on 2027-01-09
expect_text out '  es, pt | WORLD ex (LATAM ex (BR)) | ALL'
expect_text out 'The Glass Orchard'

expect_exit 1 "$PROGRAM" clashes "$example"
expect_text out 'S1 (Ashgrove) and S3 (Cedar Street) both hold en | GB | hardback on 2021-09-01'

expect_exit 1 "$PROGRAM" check "$example"
expect_text out '  unblocked if it starts on 2029-01-01'
expect_text out 'N3 (Sud) for Winter Tides: clear'

mkdir office
cp "$example"/*.txt office
ln -sf spring.txt office/books.txt
for command in available check; do
  expect_exit 2 "$PROGRAM" $command office
  expect_text err 'books.txt: it links to a missing file'
  test ! -s out
done

expect_exit 2 "$PROGRAM" expand missing
expect_text err 'no such file or folder'

expect_exit 0 "$PROGRAM" --help
expect_text out usage

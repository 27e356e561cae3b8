#!/bin/sh
# Runs the built program with its standard output on a full disk.
set -eu

if ! test -w /dev/full; then
  echo "there's no /dev/full" > "$SKIP_FILE"
  exit 0
fi

expect_full() {
  code=0
  "$PROGRAM" "$@" > /dev/full 2> err || code=$?
  test "$code" = 2 || { echo "$*: exited with $code" >&2; exit 1; }
  test "$(grep -c 'the disk is full' err)" = 1
}

printf '2026-01-03,novel,320,Emma\n2026-03-10,poetry,90,Ariel\n' > books.csv
expect_full books.csv

# Only the list of sheets is lost.
test -s posters/sheet-003.svg

# These are all of the other ways to print, and two lists that are longer than any buffer.
expect_full - < books.csv
expect_full books.csv --print 1
expect_full books.csv --list
yes 2026-01-03 | head -n 100000 > long.csv
expect_full long.csv --list
expect_full --print 1
expect_full --help
expect_full --invent goals
test -s posters/invented/invented.csv
expect_full books.csv --sheets 1200 --out long
test -s long/sheet-1200.svg

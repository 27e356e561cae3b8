#!/bin/sh
# Runs the built program, $PROGRAM, two months running. It starts in an empty folder.
set -eu

printf '2026-01-03,novel,320,Emma\n2026-01-30,comic,90,Tom & Jerry <3\n' > books.csv
"$PROGRAM" books.csv
cp posters/sheet-001.svg january.svg

printf '2026-02-01,poems,900,Odes\n' >> books.csv
"$PROGRAM" books.csv
cmp january.svg posters/sheet-001.svg
"$PROGRAM" - --print 2 < books.csv | cmp - posters/sheet-002.svg

code=0
"$PROGRAM" missing.csv 2> err || code=$?
test "$code" = 2
grep -q 'no such file or folder' err

yes '2026-01-10,cup,1,i' | head -n 6000 | "$PROGRAM" - --out crowded 2> err
test "$(cat err)" = 'volcano: sheet 1 has so many events that some flags cover each other'

#!/bin/sh
# Runs the built program, $PROGRAM, on an empty delivery with the largest span.
set -eu

mkdir box
printf 'Declared,First,Last,Volume\nspan,A0,A999999999999999999,\n' > declared.csv

code=0
"$PROGRAM" box declared.csv > out || code=$?
test "$code" = 1
grep -qxF '  1,000,000,000,000,000,000 missing' out

code=0
"$PROGRAM" box declared.csv > /dev/full 2> err || code=$?
test "$code" = 2
grep -qF 'the output is incomplete' err

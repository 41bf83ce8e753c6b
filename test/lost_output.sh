#!/bin/sh
# Checks that $PROGRAM exits with 2 and says why, if its report can't be written.
set -eu

mkdir box
printf 'Declared,First,Last,Volume\nspan,A0,A999999999999999999,\n' > declared.csv

code=0
"$PROGRAM" box declared.csv > /dev/full 2> err || code=$?
test "$code" = 2
grep -qF 'the output is incomplete' err

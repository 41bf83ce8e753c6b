#!/bin/sh
# Checks that $PROGRAM counts every number of the largest span, for an empty delivery.
set -eu

mkdir box
printf 'Declared,First,Last,Volume\nspan,A0,A999999999999999999,\n' > declared.csv

code=0
"$PROGRAM" box declared.csv > out || code=$?
test "$code" = 1
grep -qxF '  1,000,000,000,000,000,000 missing' out

#!/bin/sh
# Checks that README.md shows the sample's declarations, and the report that $PROGRAM prints for it.
set -eu
project=$(dirname "$0")/..

# Prints README.md's block in the language $1.
shown() { sed -n '/^```'"$1"'$/,/^```$/p' "$project/README.md" | grep -v '^```'; }

sh "$project/sample/make.sh" sample
code=0
"$PROGRAM" sample/delivery sample/declared.csv > out || code=$?
test "$code" = 1
shown csv | diff - sample/declared.csv
shown text | diff - out

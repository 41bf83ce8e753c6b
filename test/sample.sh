#!/bin/sh
# Checks that $PROGRAM prints the report that README.md shows for the sample delivery.
set -eu
project=$(dirname "$0")/..

sh "$project/sample/make.sh" sample
code=0
"$PROGRAM" sample/delivery sample/declared.csv > out || code=$?
test "$code" = 1
sed -n '/^```text$/,/^```$/p' "$project/README.md" | grep -v '^```' | diff - out

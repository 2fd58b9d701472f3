#!/bin/sh
# Runs the built program, $PROGRAM, on the samples. It starts in an empty folder.
set -eu

examples=$(dirname "$0")/../examples

"$PROGRAM" "$examples/setup.json" "$examples/comments.csv" > out
grep -qF '"reading_order":[2,4,3,1]' out

code=0
"$PROGRAM" "$examples/setup.json" missing.csv > out 2> err || code=$?
test "$code" = 2
test ! -s out
grep -qF 'no such file or folder' err

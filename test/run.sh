#!/bin/sh
# Runs the built program, $PROGRAM, on the samples. It starts in an empty folder.
set -eu

examples=$(dirname "$0")/../examples

"$PROGRAM" "$examples/setup.json" "$examples/comments.csv" > out
diff "$examples/report.txt" out

code=0
"$PROGRAM" "$examples/setup.json" missing.csv > out 2> err || code=$?
test "$code" = 2
test ! -s out
grep -qF 'no such file or folder' err

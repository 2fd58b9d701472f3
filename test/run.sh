#!/bin/sh
# Runs the built program, $PROGRAM, on the samples. It starts in an empty folder.
set -eu

examples=$(dirname "$0")/../examples

"$PROGRAM" "$examples/setup.json" "$examples/comments.csv" > out
diff "$examples/report.txt" out

code=0
"$PROGRAM" "$examples/setup.json" missing.csv > out 2> err || code=$?
test "$code" = 2
test ! -s out
grep -qF 'no such file or folder' err

# A report that couldn't be written mustn't pass for a whole one.
if [ -c /dev/full ]; then
  code=0
  "$PROGRAM" "$examples/setup.json" "$examples/comments.csv" > /dev/full 2> err || code=$?
  test "$code" = 3
  grep -qF 'the report is incomplete' err

  code=0
  "$PROGRAM" "$examples/setup.json" "$examples/comments.csv" --digest > /dev/full 2> err || code=$?
  test "$code" = 3
fi

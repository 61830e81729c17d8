#!/bin/sh
# Runs the built program, $PROGRAM, in an empty folder.
set -eu

"$PROGRAM" --help | grep -q usage

code=0
"$PROGRAM" overlap missing 2> err || code=$?
[ "$code" = 2 ]
grep -q 'no such file or folder' err

# A table that can't be written is an error.
"$PROGRAM" sample market --members 500 --slots 300
if [ -e /dev/full ]; then
  code=0
  "$PROGRAM" overlap market --csv > /dev/full 2> err || code=$?
  [ "$code" = 2 ]
  grep -q 'the disk is full' err
fi

# A pipe in place of a file is refused, and not waited on.
rm market/seen.csv
mkfifo market/seen.csv
code=0
"$PROGRAM" overlap market 2> err || code=$?
[ "$code" = 2 ]
grep -q "it's a pipe" err

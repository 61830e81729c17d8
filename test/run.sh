#!/bin/sh
# Runs the built program, $PROGRAM, in an empty folder.
set -eu

"$PROGRAM" --help | grep -q usage

code=0
"$PROGRAM" overlap missing 2> err || code=$?
[ "$code" = 2 ]
grep -q 'no such file or folder' err

# A table that can't be written is an error.
"$PROGRAM" sample market --members 500 --slots 300
if [ -e /dev/full ]; then
  code=0
  "$PROGRAM" overlap market --csv > /dev/full 2> err || code=$?
  [ "$code" = 2 ]
  grep -q 'the disk is full' err
fi

# A member may be in any number of groups. These take about a second to read.
"$PROGRAM" sample joiner --members 1 --slots 1
{ printf 'm2,1,'; seq 2000000 | tr '\n' ';'; } >> joiner/panel.csv
timeout 30 "$PROGRAM" overlap joiner > /dev/null

# A pipe in place of a file is refused, and not waited on.
rm market/seen.csv
mkfifo market/seen.csv
code=0
"$PROGRAM" overlap market 2> err || code=$?
[ "$code" = 2 ]
grep -q "it's a pipe" err

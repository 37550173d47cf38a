#!/bin/sh
# Tests the output and exit codes of the built program, $PROGRAM. It runs in an empty folder.
set -eu

"$PROGRAM" --help | grep -q usage

code=0
"$PROGRAM" draw missing.json -o heat 2> err || code=$?
[ "$code" = 2 ]
grep -q 'no such file or folder' err

# An answer that can't be printed is reported.
if [ -w /dev/full ]; then
  code=0
  "$PROGRAM" invent 7 > /dev/full 2> err || code=$?
  [ "$code" = 3 ]
fi

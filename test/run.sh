#!/bin/sh
# Tests the output and exit codes of the built program, $PROGRAM. It runs in an empty folder.
set -eu

"$PROGRAM" --help | grep -q usage

code=0
"$PROGRAM" draw missing.json -o heat 2> err || code=$?
[ "$code" = 2 ]
grep -q 'no such file or folder' err

# An answer that can't be printed is reported.
if [ -w /dev/full ]; then
  code=0
  "$PROGRAM" invent 7 > /dev/full 2> err || code=$?
  [ "$code" = 3 ]
fi

# A broken link doesn't end a key, which would leave its exercises out of the score.
mkdir key
"$PROGRAM" invent 7 > key/1.json
ln -s gone.json key/2.json
: > ann.txt
code=0
"$PROGRAM" mark key ann.txt > marks 2> err || code=$?
[ "$code" = 2 ]
[ ! -s marks ]
grep -q key/2.json err

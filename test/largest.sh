#!/bin/sh
# Draws the largest picture that the limits allow: 20 lanes of four-seaters, 2,000 rows and almost
# 30,000 columns, at the largest zoom. slow/longest.sh sets the two variables, to do so at the end of
# an hour.
set -eu

boats=
for lane in $(seq 1 20); do
  boats="$boats${boats:+,}{\"lane\":$lane,\"start\":${START_METERS:-1}.$((100 + 7 * lane)),
    \"speeds\":[{\"at\":0,\"speed\":5.08}],\"hull\":{\"length\":15,\"paddlers\":4},\"phase\":0.$lane}"
done
camera="{\"column_ms\":0.1,\"seconds\":${CAMERA_SECONDS:-10},\"rows\":2000}"
echo "{\"camera\":$camera,\"boats\":[$boats]}" > race.json

"$PROGRAM" draw race.json --zoom 8 --out heat > order
[ "$(grep -c '^[=0-9].* lane ' order)" = 20 ]
grep -q "<image id='photo' width='299[0-9][0-9]' height='2000'" heat/answer.svg
[ "$(grep -c "class='close-up'" heat/practice.svg)" = 20 ]

# Its marks, copied onto a sheet, get every point.
mkdir key
mv race.json key/1.json
{ echo "exercise 1"; awk '/^[=0-9].* lane / { print "lane " $3 ": " $1 }' order; } > copied.txt
"$PROGRAM" mark key copied.txt > marks
grep -qx 'copied.txt: 20 of 20' marks

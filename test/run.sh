#!/bin/sh
# Tries the built program, $PROGRAM, on input that it refuses before it sends anything.
set -eu

"$PROGRAM" --help | grep -q usage

echo 'School closes at noon.' > notice
echo '{"households": []}' > roster
code=0
"$PROGRAM" notice roster 2> err || code=$?
test "$code" = 2
grep -q 'roster: there are no households' err

#!/bin/sh
# Tries the built program, $PROGRAM. It runs in an empty folder.
set -eu

"$PROGRAM" 20:40 > out.svg 2> summary
grep -qF 'Drill the axles 120.00 mm apart.' summary
grep -qF '40-tooth gear' out.svg

code=0
"$PROGRAM" 6:6 > out.svg 2> summary || code=$?
test "$code" = 1
grep -qF 'let go' summary

"$PROGRAM" --help | grep -q 'ring48'

# A reader that stops early ends the program quietly. The drawing is more than a pipe can hold.
{ "$PROGRAM" 2000:4000 2> summary || echo "$?" > code; } | head -c 1 > /dev/null
test "$(cat code)" = 141
test ! -s summary

#!/bin/sh
# Draws the largest pair of each kind, and the most pages, with the built program, $PROGRAM.
set -eu

expect_drawn() {
  "$PROGRAM" "$1" --module 100 --spokes 100 --out big.svg 2> summary
  grep -qF "$2" summary
  test "$(tail -n 1 big.svg)" = '</svg>'
  rm big.svg
}

expect_drawn 10000:10000 'Drill the axles 1000000.00 mm apart.'
expect_drawn 9000:ring10000 "Drill the axle 50000.00 mm from the ring's center."
expect_drawn 10000:rack10000 'Each turn moves the rack 3141592.65 mm'

# The most teeth at the largest distance, on a sheet.
"$PROGRAM" 10000:9999,module=0.1,play=0,blade=0.05,spokes=100 --distance 1000 -o big.svg 2> summary
grep -qF 'The 10000-tooth gear is shifted out 0.05 mm to fit the distance.' summary
test "$(tail -n 1 big.svg)" = '</svg>'

# The longest names, on pages.
"$PROGRAM" 9999:9999,module=0.1,play=0,blade=0.05,axle=60 --distance 1000 --paper a4 -o big.html 2> summary
grep -qF "a seam crosses the second 9999-tooth gear's axle hole" summary
grep -qF 'Second 9999-tooth gear, row 4 of 4, column 6 of 6' big.html

# The longest search for a distance, which tries 20,001 and finds none.
code=0
"$PROGRAM" 5:5 --module 100 --distance 600 > out.svg 2> summary || code=$?
test "$code" = 1
grep -qF 'Use more teeth or less play' summary

# The most teeth on nearly the most pages, and a pair that's far over the limit.
"$PROGRAM" 10000:10000,module=0.21,play=0,blade=0.1,spokes=100 --paper a3 --out big.html 2> summary
grep -qF 'The 10000-tooth gear takes 48 pages, 8 across by 6 down.' summary
grep -qF 'Page 97 of 97' big.html

code=0
"$PROGRAM" 10000:rack10000 --module 100 --paper a4 > out.html 2> summary || code=$?
test "$code" = 1
grep -qF 'the 10000-tooth gear would take 22061290 pages' summary
test ! -s out.html

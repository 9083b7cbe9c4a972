#!/bin/sh
# Draws the largest pair of each kind with the built program, $PROGRAM.
set -eu

expect_drawn() {
  "$PROGRAM" "$1" --module 100 --spokes 100 --out big.svg 2> summary
  grep -qF "$2" summary
  test "$(tail -n 1 big.svg)" = '</svg>'
  rm big.svg
}

expect_drawn 10000:10000 'Drill the axles 1000000.00 mm apart.'
expect_drawn 9000:ring10000 "Drill the axle 50000.00 mm from the ring's center."
expect_drawn 10000:rack10000 'Each turn moves the rack 3141592.65 mm'

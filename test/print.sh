#!/bin/sh
# Has Chromium print the pages of the built program, $PROGRAM, and counts the sheets.
set -eu

print() {
  timeout 40 chromium --headless --no-sandbox --user-data-dir="$PWD/profile" \
    --print-to-pdf="$PWD/$1.pdf" "file://$PWD/$1.html" > /dev/null 2>&1 && test -s "$1.pdf"
}

echo '<p>Hello</p>' > trial.html
if ! print trial; then
  echo "Chromium can't print here" > "$SKIP_FILE"
  exit 0
fi

# A sheet's size is in whole points.
expect_printed() {
  "$PROGRAM" 8:90 14:rack20 --paper "$1" --out "$1.html" 2> summary
  print "$1"
  sheets=$(grep -ac '/MediaBox' "$1.pdf")
  grep -q "^Print $sheets pages" summary
  test "$(grep -acE "/MediaBox \[0 0 $2[.0-9]* $3[.0-9]*\]" "$1.pdf")" = "$sheets"
}

expect_printed a4 '59[45]' 841
expect_printed letter 612 792
expect_printed a3 841 '119[01]'
expect_printed tabloid 792 1224

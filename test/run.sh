#!/bin/sh
# Runs the built program, $PROGRAM, on its own example night. It starts in an empty folder.
set -eu

expect_text() {
  grep -qF -- "$2" "$1" || { echo "expected '$2' in $1, but got: $(cat "$1")"; exit 1; }
}

"$PROGRAM" --help > out
expect_text out usage

"$PROGRAM" example > friday.txt
"$PROGRAM" plan friday.txt > planned
expect_text planned 'dinner, 17:00-23:00: 641.35 in tips'
[ ! -e tips-ledger.json ]

"$PROGRAM" close friday.txt > closed
"$PROGRAM" show | diff closed -
"$PROGRAM" balances > out
expect_text out 'Total     0.05 short'

# A sheet that couldn't be printed is reported, and can be printed again.
"$PROGRAM" undo 2027-01-08 > out
if [ -w /dev/full ]; then
  code=0
  "$PROGRAM" close friday.txt > /dev/full 2> err || code=$?
  [ "$code" = 3 ]
  "$PROGRAM" show 2027-01-08 | diff closed -
fi

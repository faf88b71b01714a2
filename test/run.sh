#!/bin/sh
# Runs the built program, $PROGRAM, through the README's example. It starts in an empty folder.
set -eu

expect_text() {
  grep -qF -- "$2" "$1" || { echo "expected '$2' in $1, but got: $(cat "$1")"; exit 1; }
}

"$PROGRAM" --help > out
expect_text out usage

"$PROGRAM" example > friday.txt
"$PROGRAM" plan friday.txt > planned
expect_text planned 'dinner, 17:00-23:00: 641.35 in tips'

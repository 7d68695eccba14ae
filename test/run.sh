#!/bin/sh
# Runs the built program, $PROGRAM, in an empty folder.
set -eu

expect_text() {
  grep -qF -- "$1" out || { echo "expected '$1', but got: $(cat out)"; exit 1; }
}

"$PROGRAM" --sprouted 17 --seeds 250 --holes 100 --survival 70% > out
expect_text '>  1, then fill gaps           100   150       99.5%'

"$PROGRAM" --help > out
expect_text usage
expect_text '--late-survival CHANCE'
expect_text '--late-chance CHANCE'
expect_text '--plain  '

code=0
"$PROGRAM" --sprouted 21 --seeds 250 --holes 100 --survival 70% 2> out || code=$?
[ "$code" = 2 ]
expect_text '--sprouted is more than --tested'

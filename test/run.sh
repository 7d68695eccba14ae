#!/bin/sh
# Runs the built program, $PROGRAM, in an empty folder.
set -eu
. "$(dirname "$0")/helpers.sh"

run --sprouted 17 --seeds 250 --holes 100 --survival 70%
expect_line '>  1, then fill gaps           100   150       99\.5%'

run --help
expect_line usage
expect_line '--late-survival CHANCE'
expect_line '--late-chance CHANCE'
expect_line '--plain  '

code=0
run --sprouted 21 --seeds 250 --holes 100 --survival 70% 2> errors || code=$?
[ "$code" = 2 ]
grep -qF -- '--sprouted is more than --tested' errors || { cat errors; exit 1; }

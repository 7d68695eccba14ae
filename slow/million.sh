#!/bin/sh
# Runs the built program, $PROGRAM, on the largest field, with all the seed that it can take. That
# takes minutes, so it isn't in test/.
set -eu

report=$("$PROGRAM" --sprouted 1 --tested 1 --seeds 9000000 --holes 1000000 --survival 100%)

# After one seed of one has sprouted, the share q of the jar that fails has the density 2 - 2q. A
# hole that can have nine seeds stays empty with chance q^9, which averages 1/55. That's below 20%
# with a chance of 1 - (1 - 0.2^(1/9))^2. A tenth of the holes are gaps, on average.
expected='^>  3, then up to 6 per gap +3,000,000 +6,000,000 +97\.3% +981,818\.2 +3,600,000\.0$'
echo "$report" | grep -qE -- "$expected" || { echo "expected '$expected', but got: $report"; exit 1; }

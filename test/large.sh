#!/bin/sh
# Runs the built program, $PROGRAM, on a field of 100,000 holes and on the largest counts it takes.
set -eu
. "$(dirname "$0")/helpers.sh"

# After one seed of one has sprouted, the chance of k sprouts from n seeds is in proportion to
# k + 1. So the chance of at least 80% is almost exactly 1 - 0.8^2.
run --sprouted 1 --tested 1 --seeds 350000 --holes 100000 --survival 100%
expect_line '^   1 +100,000 +0 +36\.0% +66,666\.7 +100,000\.0$'
expect_line '3, then fill gaps +300,000 +50,000 '

# If a share q of the jar fails, a late seed fails with chance (1 + q) / 2. So after three seeds and
# then six, the share of holes that stay empty is q^3 ((1 + q) / 2)^6, or q^3 if the gaps go unsown.
# These figures come from averaging the two over q, which has the density 2 - 2q.
run --sprouted 1 --tested 1 --seeds 900000 --holes 100000 --survival 100% \
  --late-survival 50% --late-chance 50%
expect_line '^>  3, then up to 6 per gap +300,000 +600,000 +88\.4% +93,049\.4 +330,000\.0$'
expect_line '^If the gaps go unsown, the odds are 82\.8%, with 90,000\.0 holes filled on average\.$'
expect_line ' at least 1% of late sprouts survive\.$'

# Six seeds leave a hole empty with chance q^6, which averages 1/28. That's below 20% with a chance
# of 1 - (1 - 0.2^(1/6))^2.
run --sprouted 1 --tested 1 --seeds 900000 --holes 100000 --survival 100% --late-chance 0%
expect_line '^Sowing 600,000 seeds now, .* odds of 94\.5%, with 96,428\.6 holes filled'

# Half of the time, waiting does as well as one per hole did in the first field above.
run --sprouted 1 --tested 1 --seeds 100000 --holes 100000 --survival 1% \
  --late-survival 100% --late-chance 50%
expect_line '^Waiting to sow 100,000 seeds later, .* odds of 18\.0%, with 33,333\.3 holes filled'

largest_jar=72057594037927936
run --sprouted 1000 --tested 1000 --seeds $largest_jar --holes 100 --survival 1
expect_line '^Odds of at least 80 filled holes: over 99\.9%\.$'

run --sprouted 20 --seeds 21 --holes 1000000 --enough 21 --survival 1
expect_line '^Odds of at least 21 filled holes: 50\.0%\.$'

#!/bin/sh
# Runs the built program, $PROGRAM, on fields of every size with a figure that's exactly halfway
# between two tenths, or just short of that. The right figures come from whole numbers.
set -eu
. "$(dirname "$0")/helpers.sh"

run_without_commas() {
  run "$@"
  tr -d , < out > stripped
  mv stripped out
}

# Prints a fraction to one decimal place, with a half rounded up, as a pattern.
rounded() {
  tenths=$(((20 * $1 + $2) / (2 * $2)))
  echo "$((tenths / 10))\\.$((tenths % 10))"
}

# With one seed in each, a hole is filled with the chance that a seed sprouts, times the survival.
expect_filled() {
  sprouted=$1 tested=$2 percent=$3 holes=$4
  filled=$(rounded $((holes * (sprouted + 1) * percent)) $((100 * (tested + 2))))
  run_without_commas --sprouted "$sprouted" --tested "$tested" --seeds "$holes" --holes "$holes" \
    --survival "$percent%"
  expect_line "^>  1 .* $filled +$holes\\.0\$"
}

for hundreds in 1 5 31 207 613 1501 4003 9999; do
  expect_filled 10 20 70 $((100 * hundreds + 1))
  expect_filled 2 2 100 $((100 * hundreds + 3))
  expect_filled 0 998 50 $((100 * hundreds))
  expect_filled 998 998 50 $((100 * hundreds))
done

# At this survival there are always gaps for 11 held seeds, so they're used if the gaps are sown.
for holes in 101 5003 20011 60013 150001; do
  used=$(rounded $((100 * holes + 11 * 55)) 100)
  run_without_commas --sprouted 10 --seeds $((holes + 11)) --holes $holes --survival 10% \
    --late-chance 55%
  expect_line " 1 then .* $used\$"
done

# After a perfect test of t seeds, n more all sprout with a chance of (t + 1) / (t + 1 + n).
for holes in 15015 29799 79079 399399; do
  odds=$(rounded $((100 * 1001)) $((1001 + holes)))
  run_without_commas --sprouted 1000 --tested 1000 --seeds $holes --holes $holes --enough $holes \
    --survival 100%
  expect_line "^Odds of .*: $odds%"
done

# These fall short of a half by a trillionth of the field, which is too much to count as one.
for holes in 101 100003 999999; do
  filled=$(rounded $((holes * 35 - 1)) 100)
  run_without_commas --sprouted 10 --seeds $holes --holes $holes --survival 69.9999999998%
  expect_line "^>  1 .* $filled +$holes\\.0\$"
done

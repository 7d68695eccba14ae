# Reviews

## 2027-01-09, at f5ace25
One very small bug was found, and none that changes a plan or its odds.

### What was tried
- 3,000 random fields of up to 12 holes, with and without `--plain`, against a separately written
  model. Every row's figures and limit, the chosen plan, the list of gaps, the closing lines and
  the break-even agreed. So did a simulation of two rows for 10,000 holes.
- 3,000 fields of up to 2,000 holes, with chances from 5e-324 to 1, and 15,000 runs with tests of up
  to 1,000 seeds. None panicked or hung, and in the first set, higher late figures never gave a row
  worse odds.
- The range for the jar's true rate, against exact fractions, for every test of up to 100 seeds.
- About 1,000 averages that are exactly halfway between two tenths, in up to 100,000 holes.
- About 50 odd, wrong or repeated options, an empty jar and the largest one. A million holes with
  2,500,000 seeds took 52 seconds on four cores.

### Bug
**In a very large field, an average of exactly a half can be rounded down.**

    tmp/main --sprouted 10 --seeds 100003 --holes 100003 --survival 70%

The average of holes filled is 100,003 × 11/22 × 0.7, which is exactly 35,001.05. NOTES.md says
that averages are shown "with a half rounded up", so the right answer is 35,001.1. The table shows
35,001.0. Likewise, 50,021 seeds and holes at 90% show 22,509.4 for 22,509.45. Those were the only
two seen, and none was seen below 50,000 holes.

### For the owner to decide
Each of these follows NOTES.md, but could cost a household. All have 100 holes and a test of 20.

1. **A sliver of odds outweighs half the harvest.** `--sprouted 13 --seeds 300 --survival 35%
   --late-chance 10%` recommends "1, then fill gaps", with odds of 0.1% and 25.9 holes filled. "3" has
   odds under 0.1%, but fills 52.8. "2, then fill gaps" has the same 0.1% and fills 41.5, and loses
   for using more seed. There's no warning that enough is unlikely, and the report ends "This plan
   beats holding nothing back…". With `--plain`, any of the three would read "less than 1 in 10".
   Should the holes filled decide whenever all the odds are poor?
2. **Waiting is advised only at a survival of exactly 0.** `--sprouted 17 --seeds 100 --enough 60
   --survival 10% --late-survival 90%` says to sow the whole jar now, for 8.2 holes and odds under
   0.1%. Sowing it all later would fill 73.6, with odds of 93.9%. Should waiting be compared, or
   mentioned?
3. **Seed is called spare when it could save the field.** `--sprouted 17 --seeds 1000 --survival 40%
   --late-chance 0` gives odds of 4.2%, with "at least 700 seeds to spare". Six per hole would give
   98.3%, by the review's model. The spec stops at three. Should the report say that more would help?
4. **A split between one and two per hole, with the rest held back, isn't tried.** `--sprouted 17
   --seeds 190 --survival 70% --late-survival 35%` sows the whole jar, for 51.5%. Sowing 160 and
   holding 30 back would give 57.1%, by the review's model.
5. **The break-even can seem to contradict the plan.** `--sprouted 17 --seeds 250 --survival 70%
   --late-survival 20.7%` holds seed back, and then says that this wins if "at least 21%" survive.

Also, README.md says that with `--late-survival 35%` its first plan "falls to 80.3%". That's true
with the limit of three, but a reader who runs it won't find the figure. The row becomes "1, then
up to 4 per gap", at 83.0%.

## 2027-01-09, second review, at 38f0ad0
This looked where the review above didn't. It found one cosmetic bug, and none that changes a plan
or its odds.

### What was tried
- 2,000 random fields of 13 to 1,500 holes, with tests of up to 1,000 seeds and both late figures,
  against a separately written model: every row's figures and limit, the choice and the break-even.
  Three differed on a figure just below a half, and exact fractions showed the program to be right.
- 9,001 cases whose odds are exactly halfway between two tenths, in up to 200,000 holes. All were
  rounded up.
- 8,178 fields of up to 200,000 holes against a closed formula for the odds, including every result
  of a test of 20, and 0 or 1,000 of 1,000. All agreed, and none panicked or hung.
- 3,000 fields, changing one argument at a time. One more sprout, one more seed, a higher survival
  or a lower "enough" never made the recommended odds worse.
- The sprouting chance and its range, against exact fractions, for every test of up to 200 seeds,
  and of 250, 300, 400, 500 and 1,000.
- About 70 ways to type an option, such as `1,000`, `0,7`, `17/20` and `--plain=false`, and six
  options in every order. None was misread. An output that's full or closed gives a message and a
  failing exit code. One core, or an empty environment, gives the same report.
- README.md's timings: 60 varied fields of 10,000 holes took at most 1.7 seconds, and one of
  100,000 took 15.

### Bug
**The range for the jar's true rate can be rounded to the wrong tenth.**

    tmp/main --sprouted 3 --tested 182 --seeds 0 --holes 1 --survival 1

The lower end is the 5% point of Beta(4, 180), which is 0.74998%, so the right answer is 0.7%. The
report says "between 0.8% and 4.2%". Likewise, 57 of 181 shows an upper end of 37.5% for 37.449997%.
Those two and their mirror images, 179 of 182 and 124 of 181, were the only ones in 22,755 tests.

### For the owner to decide
These follow NOTES.md too, and are numbered on from the list above. All have 100 holes.

6. **Sowing gaps that aren't needed can double the seed that's spent.** `--sprouted 17 --seeds 400
   --survival 70% --enough 40` recommends "2", as the least seed for odds over 99.9%: 200 seeds.
   "1, then fill gaps" loses at 228.2, because its gaps are sown even when 40 holes are filled
   already. Sowing them only if the field is short has the same odds, and uses 102.8 on average,
   though it fills fewer holes. Where seed is scarce, should the later sowing depend on being short?
7. **A tie in the odds goes to the plan that leans hardest on the later sowing.** `--sprouted 19
   --seeds 400 --survival 80%` recommends "1, then fill gaps", which falls to 13.9% if the gaps go
   unsown. For 41 more seeds, "2, then fill gaps" is also over 99.9%, and falls only to 99.2%. It's
   chosen as soon as `--late-chance` is 99%. The closing lines give the risk, but not the safer row.
   Should they name it, or should the late chance be below 100% unless given?
8. **"Wait and sow later" is said however unlikely the later sowing is.** `--sprouted 17 --seeds 250
   --survival 0 --late-survival 70% --late-chance 1%` ends with that advice, and gives no odds. The
   ticket asked for it, and the seed isn't lost, but a household may count on a crop that it has one
   chance in a hundred of sowing. Should the sentence mention that chance?

# Notes

## Open questions about the spec
- **May a gap get more than three seeds?** Here it gets at most three, like a hole in the first
  sowing. With a full jar and poor growth, that costs a lot. For 14 of 20, 300 seeds, 50 holes and
  30% survival, the best plan has odds of 30% and leaves 74 seeds unused on average. Sharing all the
  held seed among the gaps would give about 80%.
- **How many filled holes are enough?** The spec doesn't list it among the inputs. It's 80% of the
  holes, rounded up, unless the adviser gives a number.
- **What's believed about the jar before the test?** Here every sprouting rate is equally likely.
  That's the same as adding one sprouted seed and one failed seed to the test.
- **Does the later sowing survive as well as the first?** The spec has one chance of survival, so
  both use it. Where a late sowing does worse, the odds of the plans that fill gaps are too high.
- **Is the weather shared too?** The spec shares only seed quality, so each sprout survives or dies
  by itself. A drought or a flood that takes the whole field isn't in the odds.
- **When are the gaps counted?** After the first sowing's losses, and just once. A hole that's
  filled by then stays filled.
- **Should every split of the jar be tried?** Seed is only held back after one, two or three in
  every hole, as the spec lists. A split in between can have slightly better odds. For 18 of 20, 200
  seeds, 50 holes and 30% survival, sowing 135 first would give 59.0% in place of 57.5%.
- **Should poor odds that tie go to the least seed, or the most holes?** Here it's the least seed,
  unless the odds round to nothing. For 9 of 20, 21 seeds, 20 holes and 75% survival, every plan
  shows 0.1%. The chosen one saves a seed, and fills 6.8 holes where another would fill 7.2.
- **Should a vast field be refused?** The spec gives no limit, so there's none. With tens of
  millions of both holes and seeds the command seems to hang, and the largest counts that it accepts
  take over 13 GB of memory. A limit, such as a million holes, would make that an error message.

## Rules that must always hold
1. No plan uses more seed than the jar holds, counting the later sowing, however many gaps there are.
2. A hole with several seedlings counts as one filled hole.
3. A perfect test is never taken as proof that every seed will sprout. No odds are shown as 100%.
4. The odds are exact for one unknown seed quality, which every hole and both sowings share.
5. No plan in the comparison shows better odds than the one that's recommended.
6. The row marked `>`, the steps and the closing odds all belong to the recommended plan.
7. The steps account for every seed in the jar and every hole in the field, each just once.

## Other rules
- A sowing is spread as evenly as it can be: no hole gets two seeds more than another.
- If the jar runs out partway through one, two or three per hole, that plan spreads the whole jar
  and holds nothing back.
- At most three seeds for each hole are held back. Any more are spare, and stay in the jar.
- The later sowing goes into the gaps even if enough holes are filled already.
- Odds and averages are compared as they're shown, to one decimal place, with a half rounded up. Of
  plans with equal odds, the one that uses the least seed on average wins, and then the one that's
  listed first.
- If every plan's odds round to nothing, the one that fills the most holes on average wins. A tie
  there is settled in the same way, and the report then says only that none fills noticeably more.
- Odds are shown as 0% only if enough can't happen: there are fewer seeds than that, or no sprout
  survives. Otherwise they run from "under 0.1%" to "over 99.9%".
- `--survival` is a percentage with its sign, or a fraction from 0 to 1. A bare 70 is refused. The
  report repeats it to ten decimal places, but never rounds it to 0% or 100%.
- With an empty jar, or a survival of 0, the report says so and gives no plan.

# Notes

## Open questions about the spec
None.

## Rules that must always hold
1. No plan uses more seed than the jar holds, counting the later sowing, whatever its limit for a
   gap and however many gaps there are.
2. A hole with several seedlings counts as one filled hole.
3. A perfect test is never taken as proof that every seed will sprout. No odds are shown as 100%.
4. The odds are exact for one unknown seed quality, which every hole and both sowings share.
5. No plan in the comparison shows better odds than the one that's recommended.
6. The row marked `>`, the steps and the closing odds all belong to the recommended plan.
7. The steps account for every seed in the jar and every hole in the field, each just once.
8. No row shows worse odds than it would with any other limit from three to six, and none has a
   higher limit than its figures call for.
9. A row's name, its figures and, if it's chosen, its list of gaps all belong to the same limit.

## Other rules
- Before the test, every sprouting rate is taken to be equally likely. That's the same as adding one
  sprouted seed and one failed seed to the test.
- Both sowings have the one chance of survival. Weather isn't shared, so each sprout survives or
  dies by itself.
- Unless it's given, enough is 80% of the holes, rounded up.
- The first sowing has three seeds per hole at most. Seed is held back only after one, two or three
  in every hole, and no split in between is tried.
- A sowing is spread as evenly as it can be: no hole gets two seeds more than another.
- If the jar runs out partway through one, two or three per hole, that plan spreads the whole jar
  and holds nothing back.
- Each plan that fills gaps has its own limit for a gap: three, four, five or six seeds. It holds
  back what's left in the jar, up to that limit for each hole of the field. Any more are spare.
- A row's limit is chosen among those four just as the recommended plan is chosen among the rows,
  and a full tie goes to the smallest. With a limit of three the row reads like "2, then fill gaps",
  and otherwise like "2, then up to 5 per gap".
- The gaps are counted just once, after the first sowing's losses. A hole that's filled by then
  stays filled.
- A line in the list of gaps offers a further seed only if one is left over for some number of gaps
  in its range.
- The later sowing goes into the gaps even if enough holes are filled already.
- Odds and averages are compared as they're shown, to one decimal place, with a half rounded up. Of
  plans with equal odds, even poor ones, the one that uses the least seed on average wins, and then
  the one that's listed first.
- If every plan's odds round to nothing, the one that fills the most holes on average wins. A tie
  there is settled in the same way, and the report then says only that none fills noticeably more.
  That sentence compares the table's rows, and not the limits that a row passed over.
- Odds are shown as 0% only if enough can't happen: there are fewer seeds than that, or no sprout
  survives. Otherwise they run from "under 0.1%" to "over 99.9%".
- `--survival` is a percentage with its sign, or a fraction from 0 to 1. A bare 70 is refused. The
  report repeats it to ten decimal places, but never rounds it to 0% or 100%.
- With an empty jar, or a survival of 0, the report says so and gives no plan.
- A repeated option takes its last value.

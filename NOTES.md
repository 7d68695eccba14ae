# Notes

## Open questions about the spec
None.

## Rules that must always hold
1. No plan uses more seed than the jar holds, counting the later sowing, whatever its limit for a
   gap, however many gaps there are, and whatever the late figures.
2. A hole with several seedlings counts as one filled hole.
3. A perfect test is never taken as proof that every seed will sprout. No odds are shown as 100%,
   whatever the late figures, and no chance is given as 10 in 10.
4. The odds are exact for one unknown seed quality, which every hole and both sowings share.
5. No row with odds of 5.0% or more shows better odds than the recommended plan. If all odds are
   poor, no row shows more holes filled.
6. The row marked `>`, the steps and the closing odds all belong to the recommended plan.
7. The steps account for every seed in the jar and every hole in the field, each just once.
8. No row shows worse odds than it would with any other limit from three to six, and none has a
   higher limit than its figures call for.
9. A row's name, its figures and, if it's chosen, its list of gaps all belong to the same limit.
10. The break-even is true: at that percent the plan beats every row that holds nothing back, and at
    one percent less it doesn't.
11. A lower late survival or late chance never gives any plan better odds, and never changes a row
    that holds nothing back.
12. `--plain` changes only the wording of three chances: that a seed sprouts, the odds of enough,
    and the odds if the gaps go unsown. The table, the recommended plan and its steps stay the same.
13. A chance given in ten always agrees with the percentage that it stands for, and better odds
    never read as worse.
14. A sowing that's said to do better does, by the figures shown, and never uses more seed than the
    jar holds.

## Other rules
- Before the test, every sprouting rate is taken to be equally likely. That's the same as adding one
  sprouted seed and one failed seed to the test.
- Each sowing has its own chance of survival, and the later one's may be the higher. Within a
  sowing, each sprout survives or dies by itself.
- Whether the gaps can be sown at all is one event for the whole field, independent of the seed's
  quality and of the number of gaps. If they can't, the held seed doesn't count as used.
- If the late survival or the late chance is 0, the rows that fill gaps are left out, and seed that
  isn't sown is spare.
- Unless it's given, enough is 80% of the holes, rounded up.
- In the table, the first sowing has three seeds per hole at most. Seed is held back only after one,
  two or three in every hole, and no split in between is tried.
- A sowing is spread as evenly as it can be: no hole gets two seeds more than another.
- If the jar runs out partway through one, two or three per hole, that plan spreads the whole jar
  and holds nothing back.
- Each plan that fills gaps has its own limit for a gap: three, four, five or six seeds. It holds
  back what's left in the jar, up to that limit for each hole of the field. Any more are spare.
- A row's limit is chosen among those four just as the recommended plan is chosen among the rows,
  and a full tie goes to the smallest. With a limit of three the row reads like "2, then fill gaps",
  and otherwise like "2, then up to 5 per gap".
- The gaps are counted just once, after the first sowing's losses. A hole that's filled by then
  stays filled.
- A line in the list of gaps offers a further seed only if one is left over for some number of gaps
  in its range.
- The later sowing goes into the gaps even if enough holes are filled already.
- "No plan here is likely to reach that" follows any poor odds except 0%, with or without `--plain`.
  If another row shows as many holes filled, it goes on to say only that none fills noticeably more.
  That sentence compares the table's rows, and not the limits that a row passed over.
- Just when the recommended plan holds seed back, two more lines follow its odds, after any sentence
  about poor odds. The first repeats the figures of the row with the same first sowing and nothing
  held back. The second is the break-even.
- A sowing that would do better is compared with the recommended plan at the late figures as given.
  The break-even takes no account of it, and seed that it would use may still be called spare.
- The break-even is the lowest whole percent of late survival at which the plan would be chosen over
  every row that holds nothing back, ties and the table's order included. The plan keeps its own
  limit, and the late chance stays as given. It's from 1% to 100%, and being a whole percent, it can
  be just above a late survival such as 20.5% at which the plan already wins.
- Odds are shown as 0% only if enough can't happen: there are fewer seeds than that, or no sprout
  survives. Otherwise they run from "under 0.1%" to "over 99.9%".
- With `--plain`, a chance is rounded from its percentage as that's shown, with a half rounded up.
  Only 0% reads as "none".
- `--survival`, `--late-survival` and `--late-chance` are each a percentage with its sign, or a
  fraction from 0 to 1. A bare 70 is refused. The report repeats each one that's given to ten
  decimal places, but never rounds it to 0% or 100%.
- With an empty jar, or else a survival of 0, the report says so and gives no plan. With a survival
  of 0 it says to wait and sow later if both late figures are above 0, and otherwise to keep the
  seed.
- A repeated option takes its last value.

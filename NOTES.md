# Notes

## Open questions about the spec
None.

## Rules that must always hold
1. No plan or suggested sowing uses more seed than the jar holds, counting the later sowing. The
   steps account for every seed in the jar and every hole in the field, each just once.
2. A hole with several seedlings counts as one filled hole.
3. A perfect test is never taken as proof that every seed will sprout. No odds are shown as 100%,
   and no chance is given as 10 in 10.
4. The odds are exact for one unknown seed quality, which every hole and both sowings share.
5. No row with odds of 5.0% or more shows better odds than the chosen plan. If all odds are poor, no
   row shows more holes filled.
6. No row shows worse odds than it would with any other limit for a gap from three to six, and none
   has a higher limit than its figures call for.
7. A row's name and figures belong to one plan, with one limit for a gap. The mark `>`, the steps,
   the list of gaps and the closing odds all belong to the chosen plan.
8. The closing lines are true, by the figures shown. At the break-even, the plan beats every row
   that holds nothing back, and at one percent less it doesn't. A sowing that's said to do better
   does.
9. A lower late survival or late chance never gives any plan better odds, and never changes a row
   that holds nothing back.
10. `--plain` changes only the wording of the three chances that are read aloud. Each agrees with
    the percentage that it stands for, and better odds never read as worse.

## Other rules
- Before the test, every sprouting rate is taken to be equally likely. That's the same as adding one
  sprouted seed and one failed seed to the test.
- Within a sowing, each sprout survives or dies by itself. Whether the gaps can be sown at all
  doesn't depend on the seed's quality or on the number of gaps.
- A sowing is spread as evenly as it can be: no hole gets two seeds more than another.
- Seed is held back only after one, two or three in every hole, and no split in between is tried. If
  the jar runs out partway through one of those, that plan spreads the whole jar.
- A plan that fills gaps holds back what's left in the jar, up to its limit for each hole of the
  field. Seed that a plan neither sows nor holds back is spare.
- The gaps are counted just once, after the first sowing's losses, and a hole that's filled by then
  stays filled. The gaps are sown even if enough holes are filled already.
- A line in the list of gaps offers a further seed only if one is left over for some number of gaps
  in its range.
- "No plan here is likely to reach that" comes straight after any poor odds except 0%. If another
  row shows as many holes filled, it goes on to say only that none fills noticeably more. That
  sentence compares the table's rows, and not the limits that a row passed over.
- Odds are shown as 0% only if the jar has fewer seeds than enough. Otherwise they run from
  "under 0.1%" to "over 99.9%".
- A chance that's entered as a bare 70 is refused. The report repeats each chance that's entered to
  ten decimal places, but never rounds it to 0% or 100%.
- With an empty jar, or else a survival of 0, the report says so and gives no plan. With a survival
  of 0 it says to wait and sow later if both late figures are above 0, and otherwise to keep the
  seed.
- A repeated option takes its last value.

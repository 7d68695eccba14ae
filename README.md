# Seeds for Each Hole

Turns a small sprouting test into odds for a planted field, and divides a jar of saved seed between
the first sowing and filling gaps. It compares one, two and three seeds per hole, each with and
without holding seed back, and prints the best of those as a plan. A gap gets up to three seeds, or
up to four, five or six where that does better. Such a row reads like "2, then up to 5 per gap".

## Running it
Build it with `stet build -o tmp/seeds`. Then, for a test in which 17 of 20 seeds sprouted:

    tmp/seeds --sprouted 17 --seeds 250 --holes 100 --survival 70%

```text
Test: 17 of 20 seeds sprouted.
The chance that a seed from the jar sprouts is 81.8%.
Nine times in ten, the jar's true rate is between 67.1% and 93.2%.

Field: 100 holes, where 70% of sprouts survive.
Jar: 250 seeds.
Enough: 80 filled holes.

                              Sown  Held     Odds of       Average    Average
   Seeds in each hole        first  back      enough  holes filled  seed used
   1                           100     0  under 0.1%          57.3      100.0
>  1, then fill gaps           100   150       99.5%          96.0      225.9
   2                           200     0       66.3%          81.4      200.0
   2, then fill gaps           200    50       99.4%          96.9      245.3
   3 in some, 2 in the rest    250     0       89.9%          86.6      250.0

Plan
- Sow 1 seed per hole in 100 holes.
- Hold back 150 seeds for the gaps.
- Once the seedlings are established, count the holes that have none, and sow those:
    1 to 50 gaps    3 seeds in each
    51 to 75 gaps   2 seeds in each, then a third while the seed lasts
    76 to 100 gaps  1 seed in each, then a second while the seed lasts

Odds of at least 80 filled holes: 99.5%.
If the gaps go unsown, the odds are under 0.1%, with 57.3 holes filled on average.
This plan beats holding nothing back as long as at least 41% of late sprouts survive.
```

| Option | What it is |
|-|-|
| `--sprouted N` | how many seeds sprouted in the test |
| `--tested N` | how many were tested, 20 unless given, and at most 1,000 |
| `--seeds N` | how many are left in the jar, not counting the tested ones |
| `--holes N` | how many planting holes there are, at most 1,000,000 |
| `--survival CHANCE` | the chance that a sprout survives outdoors, as `70%` or `0.7` |
| `--enough N` | how many filled holes are enough, 80% of the holes unless given |
| `--late-survival CHANCE` | the chance that a sprout from the later sowing survives, the same as `--survival` unless given. It may be higher |
| `--late-chance CHANCE` | the chance that the gaps can be sown at all, 100% unless given |
| `--plain` | gives the chances that are read aloud as so many in ten. It takes no value |

A wrong option exits with 2, and so do more than 1,000,000 holes or more than 1,000 seeds tested.

With a full jar, on four cores, a field of 10,000 holes takes about 2 seconds, one of 100,000 about
15 seconds, and one of a million about 2 minutes. A survival near 30% can take twice that. The
slowest million that was found took over 7 minutes, in 6 MB of memory. One core takes two or three
times as long.

## If the later sowing may do worse
Late seedlings are shaded, and the rains may end first. With `--late-survival 35%`, the plan above
falls to 80.3%, and "2, then fill gaps" is chosen, at 95.7%. `--late-chance` is one event for the
whole field: either the gaps are all sown, or the held seed stays in the jar and doesn't count as
used. Every row's odds and averages allow for both. If either is 0, no row fills gaps.

Those two figures are often guesses, so a plan that holds seed back always ends with what that
risks: its figures if the gaps go unsown, and its break-even. That's the lowest whole percent of
late survival at which it would still be chosen over every row that holds nothing back, with its own
limit for a gap and the same late chance. At that percent, another plan that fills gaps may be
better still.

## Reading it aloud
With `--plain`, three chances are given as so many in ten: that a seed sprouts, the odds of enough,
and the odds if the gaps go unsown. For the field above, with `--late-survival 35%`, they read:

```text
The chance that a seed from the jar sprouts is about 8 in 10.
Odds of at least 80 filled holes: more than 9 in 10.
If the gaps go unsown, the odds are about 7 in 10, with 81.4 holes filled on average.
```

Each comes from the percentage as it's shown without the flag, so the odds can be checked against
the table. A chance of 64.96% is shown as 65.0%, and so it's "about 7 in 10".

| Percentage | With `--plain` |
|-|-|
| 0%, when the jar has fewer seeds than enough | none |
| "under 0.1%" to 4.9% | less than 1 in 10 |
| 5.0% to 14.9% | about 1 in 10 |
| 15.0% to 24.9% | about 2 in 10, and so on |
| 85.0% to 94.9% | about 9 in 10 |
| 95.0% to "over 99.9%" | more than 9 in 10 |

Nothing reads as 10 in 10 or 0 in 10, which would sound certain. The rest of the report is the same,
and keeps its percentages: the range for the jar's true rate, the figures that were entered, the
table and the break-even. A report with no plan still gives the chance that a seed sprouts in ten.

## What the odds mean
The jar has one sprouting rate, which the test only hints at. The odds are worked out for the whole
season at each rate, and then averaged by how well that rate fits the test. So they include the risk
that the whole jar is worse than it looked. After 20 of 20, with every sprout surviving, the odds
that 21 more seeds all sprout are only 50%.

Nothing is simulated. The odds are exact apart from the rounding of floats, and are shown to a tenth
of a percent. They take the survival chances and the late chance as given, and leave out any other
weather that hits every hole at once. NOTES.md lists the assumptions.

## What's proved, and what's tested
Proved for every input that gets an answer:
- **The jar.** No plan uses more seed than the jar holds, counting the later sowing, whatever its
  limit for a gap, its number of gaps and the late figures. The printed steps account for each seed
  in the jar just once, as sown, held back or spare, and for each hole just once. Each step is
  worded with the numbers that were added up. The odds of filling gaps count on just the seed that
  was held back, up to the plan's limit in each gap.
- **The gaps.** Each possible number of gaps is in just one range of the list. What a range asks for
  outright never needs more seed than was held back, and anything more is worded "while the seed
  lasts". A range offers that further seed just when some number of its gaps would get one. Setting
  each range beside its words is only tested.
- **A hole counts once.** Wherever the odds of enough are worked out, the holes that are already
  filled and those that are still to be tried add up to the field. A hole is one try however many
  seeds it has. In a plan's last or only sowing, the chance given to it is that of at least one
  seedling, to 14 decimal places. That an earlier sowing uses that chance too is only tested, and so
  is adding the tries up into odds and averages.
- **A perfect test isn't proof.** Every forecast counts the test with one more failed seed and one
  more sprouted seed. No plan's odds are worded as 100%. They're 0% exactly when the jar has fewer
  seeds than enough, or no sprout survives.
- **The choice.** One, two and three per hole are all compared as far as the jar goes, and so is
  filling gaps after each if seed is left, unless a late figure is 0. Then no row holds seed back. A
  plan's odds and averages are its forecast's, rounded to one decimal place, and it's those that are
  compared. No plan has better odds than the chosen one. If they round to nothing, it fills the most
  holes of those with equal odds. After that it uses the least seed, and then it's listed first.
- **The limit for a gap.** A row that fills gaps is worked out with limits of three, four, five and
  six, each holding back what's left up to that limit for each hole. None of them shows better odds
  than the row does, or wins a tie by the rule above, and every smaller limit does worse. The row's
  figures, the end of its name and its list of gaps all come from the one plan with that limit.
- **The late figures.** Every row's forecast is given the late survival and the late chance that
  were read, or their defaults. At each sprouting rate, the first sowing has `--survival`, the later
  one has the late survival, and a plan that holds nothing back does the same whatever the late
  figures. That its average over the rates is unchanged too is only tested.
- **What holding back risks.** The two closing lines are there just when the chosen plan holds seed
  back. The first has the figures of the row with the same first sowing and nothing held back. At
  the break-even, the plan beats every row that holds nothing back, by the rule above. If that's 2%
  or more, at one percent less it doesn't. That it wins at every higher percent, and at no lower one
  down to 0%, is only tested.
- **The report.** Unless the options are refused, the command prints the advice for the numbers that
  were read. If it has a plan, just one row is marked `>`, and that row, the steps and the closing
  odds all belong to the chosen plan. The proof follows the table as far as each row's cells.
- **So many in ten.** Every chance in ten has the words that the table under "Reading it aloud"
  gives its percentage, and better odds never read as worse. The odds of enough, and the odds if the
  gaps go unsown, are given in ten just when `--plain` was read. The comparison, the chosen plan and
  its steps are the same either way.

Only tested:
- The odds and averages themselves, including that all holes share one seed quality. It's proved
  that both sowings use the same rate, and that as many rates are averaged as the method calls for,
  but not that the rates, their weights or the sums are right. The results are compared, to about 11
  digits, with a model that follows each seed in up to 4 holes, a second model for 40 holes, exact
  fractions for 100, and closed formulas for up to 5,000. Both models cover the late figures.
- How the late chance is counted, and that a lower late survival or late chance never gives a plan
  better odds.
- What the report says when it has no plan, such as to wait and sow later.
- That a figure of exactly a half is rounded up, so that equal plans tie.
- The report's opening lines: the numbers that it repeats, the chance that a seed sprouts, including
  after a perfect test, and the range for the jar's true rate.
- That `--plain` gives the chance that a seed sprouts in ten, and leaves the rest of the opening and
  closing lines alone. That a percentage is printed with its own digits is tested by trying each.
- The rest of each row's name, how its averages are written, the word for a further seed, such as
  "a fifth", and the sentence that follows hopeless odds.
- The reading of the options, the layout of the two tables, the order of the steps, and the rest of
  the wording. One test reads reports as a household would, and follows them for every number of
  gaps.
- That the command ends with an answer. test/large.sh runs a field of 100,000 holes in full, and
  slow/million.sh one of a million. Run that by hand, as `PROGRAM=tmp/seeds slow/million.sh`.

Checked on every run:
- The options are in range, or the command exits with 2.
- A chance that's about to be shown rounds to between 0% and 100%. If it didn't, the command would
  stop without printing a report, as it would at an overflow.
- A plan that holds seed back has a break-even of 100% or less, and a row with the same first sowing
  that holds nothing back. If it didn't, the command would stop in the same way.

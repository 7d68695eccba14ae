# Seeds for Each Hole

Turns a small sprouting test into odds for a planted field, and divides a jar of saved seed between
the first sowing and filling gaps. It compares one, two and three seeds per hole, each with and
without holding seed back, and prints the best of those as a plan. A gap gets up to three seeds, or
up to four, five or six where that does better. Such a row reads like "2, then up to 5 per gap".

## Running it
Build it with `stet build -o tmp/seeds`. Then, for a test in which 17 of 20 seeds sprouted:

    tmp/seeds --sprouted 17 --seeds 250 --holes 100 --survival 70%

```text
Test: 17 of 20 seeds sprouted.
The chance that a seed from the jar sprouts is 81.8%.
Nine times in ten, the jar's true rate is between 67.1% and 93.2%.

Field: 100 holes, where 70% of sprouts survive.
Jar: 250 seeds.
Enough: 80 filled holes.

                              Sown  Held     Odds of       Average    Average
   Seeds in each hole        first  back      enough  holes filled  seed used
   1                           100     0  under 0.1%          57.3      100.0
>  1, then fill gaps           100   150       99.5%          96.0      225.9
   2                           200     0       66.3%          81.4      200.0
   2, then fill gaps           200    50       99.4%          96.9      245.3
   3 in some, 2 in the rest    250     0       89.9%          86.6      250.0

Plan
- Sow 1 seed per hole in 100 holes.
- Hold back 150 seeds for the gaps.
- Once the seedlings are established, count the holes that have none, and sow those:
    1 to 50 gaps    3 seeds in each
    51 to 75 gaps   2 seeds in each, then a third while the seed lasts
    76 to 100 gaps  1 seed in each, then a second while the seed lasts

Odds of at least 80 filled holes: 99.5%.
If the gaps go unsown, the odds are under 0.1%, with 57.3 holes filled on average.
This plan beats holding nothing back as long as at least 41% of late sprouts survive.
```

| Option | What it is |
|-|-|
| `--sprouted N` | how many seeds sprouted in the test |
| `--tested N` | how many were tested, 20 unless given, and at most 1,000 |
| `--seeds N` | how many are left in the jar, not counting the tested ones |
| `--holes N` | how many planting holes there are, at most 1,000,000 |
| `--survival CHANCE` | the chance that a sprout survives outdoors, as `70%` or `0.7` |
| `--enough N` | how many filled holes are enough, 80% of the holes unless given |
| `--late-survival CHANCE` | the chance that a sprout from the later sowing survives, the same as `--survival` unless given. It may be higher |
| `--late-chance CHANCE` | the chance that the gaps can be sown at all, 100% unless given |
| `--plain` | gives the chances that are read aloud as so many in ten. It takes no value |

A wrong option exits with 2, and so do more than 1,000,000 holes or more than 1,000 seeds tested.

With a full jar, on four cores, a field of 10,000 holes takes about 2 seconds, one of 100,000 about
15 seconds, and one of a million about 2 minutes. A survival near 30% can take twice that. The
slowest million that was found took over 7 minutes, in 6 MB of memory. One core takes two or three
times as long.

## How a plan is chosen
Figures are compared as they're shown, to one decimal place, with a half rounded up. Odds below 5.0%
are *poor*.
- If any plan has odds of 5.0% or more, the best odds win. A tie goes to the least seed used, and
  then to the plan that's listed first.
- Between plans with poor odds, the most holes filled wins, then the better odds, then the least
  seed, and then the first listed. So a row can show better odds than the chosen one, but only if
  both are poor.

The same rule picks each row's limit for a gap, where a tie goes to the smallest, and the break-even
below.

## If the later sowing may do worse
Late seedlings are shaded, and the rains may end first. With `--late-survival 35%`, the row that
was chosen above falls to 83.0%, even with up to 4 per gap, and "2, then fill gaps" wins, at 95.7%.
`--late-chance` is one event for the whole field: either the gaps are all sown, or the held seed
stays in the jar and doesn't count as used. Every row's odds and averages allow for both. If either
is 0, no row fills gaps.

Those two figures are often guesses, so a plan that holds seed back always says what that risks:
its figures if the gaps go unsown, and its break-even. That's the lowest whole percent of late
survival at which it would still be chosen over every row that holds nothing back, with its own
limit for a gap and the same late chance. It's from 1% to 100%, and being a whole percent, it can be
just above a late survival such as 20.5% at which the plan already wins. At that percent, another
plan that fills gaps may be better still.

## Sowings that would do better
The report's last lines mention any sowing below that beats the chosen plan on odds and holes alone,
by the rule above. Using less seed doesn't count, and a tie gives no line. So from 5.0% up, it takes
better odds. These two are from different fields, but a report may have both, in this order:

```text
Sowing 600 seeds now, spread evenly, would do better: odds of 98.3%, with 90.4 holes filled on average.
Waiting to sow 100 seeds later, spread evenly, would do better: odds of 93.9%, with 73.6 holes filled on average.
```

- **Sowing** is tried if the jar has more than three seeds per hole. The whole jar goes into the
  first sowing, up to six per hole, with nothing held back.
- **Waiting** sows nothing now, and then the whole jar, up to three per hole, at the late survival.
  Both figures allow for the late chance: without the later sowing, no hole is filled.

These lines are for the adviser to weigh. They add no row, change neither the plan nor the
break-even, and keep their percentages with `--plain`. Seed that they would use may still be called
spare. A report with no plan has none.

## Reading it aloud
With `--plain`, three chances are given as so many in ten: that a seed sprouts, the odds of enough,
and the odds if the gaps go unsown. For the first field, with `--late-survival 35%`, they read:

```text
The chance that a seed from the jar sprouts is about 8 in 10.
Odds of at least 80 filled holes: more than 9 in 10.
If the gaps go unsown, the odds are about 7 in 10, with 81.4 holes filled on average.
```

Each comes from the percentage as it's shown without the flag, so the odds can be checked against
the table. A chance of 64.96% is shown as 65.0%, and so it's "about 7 in 10".

| Percentage | With `--plain` |
|-|-|
| 0%, when the jar has fewer seeds than enough | none |
| "under 0.1%" to 4.9% | less than 1 in 10 |
| 5.0% to 14.9% | about 1 in 10 |
| 15.0% to 24.9% | about 2 in 10, and so on |
| 85.0% to 94.9% | about 9 in 10 |
| 95.0% to "over 99.9%" | more than 9 in 10 |

Nothing reads as 10 in 10 or 0 in 10, which would sound certain. The rest of the report is the same,
and keeps its percentages: the range for the jar's true rate, the figures that were entered, the
table and the break-even. A report with no plan still gives the chance that a seed sprouts in ten.

## What the odds mean
The jar has one sprouting rate, which the test only hints at. The odds are worked out for the whole
season at each rate, and then averaged by how well that rate fits the test. So they include the risk
that the whole jar is worse than it looked. After 20 of 20, with every sprout surviving, the odds
that 21 more seeds all sprout are only 50%.

Nothing is simulated. The odds are exact apart from the rounding of floats, and are shown to a tenth
of a percent. They take the survival chances and the late chance as given, and leave out any other
weather that hits every hole at once. NOTES.md lists the assumptions.

A half is rounded up. Floats can leave an exact half a little short, so a figure that's very near
one counts as a half:
- An average may be short by a ten-trillionth of the most that it could be, or by 0.00000000005 if
  that's more. With a million holes, that's at most 0.0000001 of a hole, or 0.0000009 of a seed.
- A percentage may be short by 0.00000000005 of a percentage point.

## What's proved, and what's tested
The proofs cover how the seed is divided and how a plan is chosen. **That the odds and averages are
right is only tested**, so the rules below take them as the program works them out. They're compared
as they're shown, to one decimal place.

Proved for every input that gets an answer:
- **The jar.** No plan uses more seed than the jar holds, counting the later sowing, however many
  gaps there are. The printed steps account for each hole just once, and for each seed just once, as
  sown, held back or spare. The odds of filling gaps count on just the seed that was held back, up
  to the plan's limit in each gap.
- **The gaps.** Each possible number of gaps is in just one range of the list. There's always enough
  held seed for what a range asks, apart from what it offers "while the seed lasts". It makes that
  offer just when some number of gaps in the range would leave seed for it, within the limit.
- **A hole counts once.** In a plan's last or only sowing, each hole counts toward enough just once:
  as already filled, or with the chance that at least one of its seeds grows. That the earlier of
  two sowings fills holes by that same chance is only tested.
- **A perfect test isn't proof.** Every plan's odds start from the test with one more failed seed
  and one more sprouted seed. They're never given as 100% or 10 in 10. They're 0% just when the jar
  has fewer seeds than enough, or no sprout survives.
- **The choice.** The table has one, two and three per hole, as far as the jar goes. It also has
  filling gaps after each if seed is left, unless the late survival or the late chance is 0. No row
  with odds of 5.0% or more has better odds than the chosen one. If all odds are poor, no row fills
  more holes, and none that fills as many has better odds. A tie goes to the least seed used, and
  then to the first row.
- **The limit for a gap.** A row that fills gaps has the best limit from three to six, by the same
  rule, and a tie goes to the smallest. Its figures, the limit in its name and its list of gaps all
  belong to that limit.
- **The late figures.** Every row is worked out from the late survival and the late chance that were
  read, or their defaults. The first sowing has `--survival`, and the later one the late survival.
  For any one sprouting rate, the late figures don't change a row that holds nothing back.
- **What holding back risks.** The two lines about it are there just when the chosen plan holds seed
  back. The first has the figures of the row with the same first sowing and nothing held back. At
  the break-even, the plan beats every row that holds nothing back. If that's 2% or more, at one
  percent less it doesn't. That it wins at every higher percent, and at no lower one, is only
  tested.
- **Sowings that would do better.** Each of the two gets a line just when it beats the chosen plan
  on odds and holes alone, except that waiting isn't tried if a late figure is 0. The line has that
  sowing's own seed and figures, and the jar holds that much seed.
- **The report.** Unless the options are refused, the command prints the advice for the numbers that
  were read. If it has a plan, just one row is marked `>`, and that row, the steps and the closing
  odds all belong to the chosen plan.
- **So many in ten.** The odds of enough, and the odds if the gaps go unsown, are given in ten just
  when `--plain` was read. They have the words listed under "Reading it aloud", and better odds
  never read as worse. The table, the chosen plan and its steps are the same either way.

Only tested:
- The odds and averages themselves, including that all holes share one seed quality, that a perfect
  test leaves doubt in them, and how the late chance is counted. They're compared, to about 11
  digits, with a model that follows each seed in up to 4 holes, a second model for 40 holes, exact
  fractions for 100, and closed formulas for up to 5,000. Both models cover the late figures.
- That a lower late survival or late chance never gives a plan better odds, and never changes the
  final figures of a row that holds nothing back.
- That waiting never does better if a late figure is 0, and that its line follows the other. Both
  lines are compared with a model for up to 12 holes, and with closed formulas for 100,000.
- That a row with poor odds would have none better with another limit for a gap.
- That a figure of exactly a half is rounded up, so that equal plans tie. test/halves.sh tries
  fields of up to a million holes.
- Reading the options.
- The report's opening lines: the numbers that it repeats, the range for the jar's true rate, and
  the chance that a seed sprouts, including after a perfect test and with `--plain`.
  slow/ranges.stet checks the range after every allowed test. Run that by hand, as
  `stet build slow/ranges.stet -o tmp/ranges && tmp/ranges`.
- Putting the rest into print: the digits of each percentage and average, the layout of the table,
  which words stand beside each range of gaps, the order of the steps and the rest of the wording.
  One test reads reports as a household would, and follows them for every number of gaps.
- That `--plain` leaves the rest of the opening and closing lines alone.
- What the report says when the odds are poor, or when it has no plan, such as to sow later.
- That the command ends with an answer. test/large.sh runs a field of 100,000 holes in full, and
  slow/million.sh one of a million. Run that by hand, as `PROGRAM=tmp/seeds slow/million.sh`.

Checked on every run:
- The options are in range, or the command exits with 2.
- A chance that's about to be shown rounds to between 0% and 100%. If it didn't, the command would
  stop without printing a report, as it would at an overflow.
- A plan that holds seed back has a break-even of 100% or less, and a row with the same first sowing
  that holds nothing back. If it didn't, the command would stop in the same way.

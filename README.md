# Seeds for Each Hole

This program helps a farming household make the most of one jar of saved seed. The household sprouts
a few of the seeds on a damp cloth. An adviser then enters that result in a terminal, along with the
seeds left, the number of planting holes and the chance that a sprout survives outdoors. The program
prints a plan for sowing the field, and the odds that enough holes will be filled.

A hole is *filled* if at least one seedling survives in it. A hole that the first sowing leaves
empty is a *gap*. The household can sow one, two or three seeds per hole, and can also hold seed
back to sow in the gaps later. The program compares those plans in a table, with one *row* for each.

A plan that fills gaps has a *limit*, which is the most seeds that it puts in one gap. That's three
in a row such as "2, then fill gaps". It's four, five or six where that does better, and the row
then reads like "2, then up to 5 per gap".

## Running it
Build the program, and then run it. In this example, 17 of 20 seeds sprouted, 250 are left for 100
holes, and 70% of sprouts survive.

    stet build -o tmp/seeds
    tmp/seeds --sprouted 17 --seeds 250 --holes 100 --survival 70%

```text
Test: 17 of 20 seeds sprouted.
The chance that a seed from the jar sprouts is 81.8%.
Nine times in ten, the jar's true rate is between 67.1% and 93.2%.

Field: 100 holes, where 70% of sprouts survive.
Jar: 250 seeds.
Enough: 80 filled holes.

                              Sown  Held     Odds of       Average    Average
   Seeds in each hole        first  back      enough  holes filled  seed used
   1                           100     0  under 0.1%          57.3      100.0
>  1, then fill gaps           100   150       99.5%          96.0      225.9
   2                           200     0       66.3%          81.4      200.0
   2, then fill gaps           200    50       99.4%          96.9      245.3
   3 in some, 2 in the rest    250     0       89.9%          86.6      250.0

Plan
- Sow 1 seed per hole in 100 holes.
- Hold back 150 seeds for the gaps.
- Once the seedlings are established, count the holes that have none, and sow those:
    1 to 50 gaps    3 seeds in each
    51 to 75 gaps   2 seeds in each, then a third while the seed lasts
    76 to 100 gaps  1 seed in each, then a second while the seed lasts

Odds of at least 80 filled holes: 99.5%.
If the gaps go unsown, the odds are under 0.1%, with 57.3 holes filled on average.
This plan beats holding nothing back as long as at least 41% of late sprouts survive.
```

The row marked `>` is the chosen plan, and the steps below the table say how to follow it.

| Option | What it is |
|-|-|
| `--sprouted N` | how many seeds sprouted in the test |
| `--tested N` | how many were tested, 20 unless given, and at most 1,000 |
| `--seeds N` | how many are left in the jar, not counting the tested ones |
| `--holes N` | how many planting holes there are, at most 1,000,000 |
| `--survival CHANCE` | the chance that a sprout survives outdoors, as `70%` or `0.7` |
| `--enough N` | how many filled holes are enough, 80% of the holes unless given |
| `--late-survival CHANCE` | the chance that a sprout from the later sowing survives, the same as `--survival` unless given. It may be higher |
| `--late-chance CHANCE` | the chance that the gaps can be sown at all, 100% unless given |
| `--plain` | gives the chances that are read aloud as so many in ten. It takes no value |

A wrong option exits with 2, and so do more than 1,000,000 holes or more than 1,000 seeds tested.

With a full jar, on four cores, a field of 10,000 holes takes about 2 seconds, one of 100,000 about
15 seconds, and one of a million about 2 minutes. A survival near 30% can take twice that. The
slowest million that was found took over 7 minutes, in 6 MB of memory. One core takes two or three
times as long.

## How a plan is chosen
Figures are compared as they're shown, to one decimal place. Odds below 5.0% are *poor*.
- If any plan has odds of 5.0% or more, the best odds win. A tie goes to the least seed used, and
  then to the plan that's listed first.
- Between plans with poor odds, the most holes filled wins, then the better odds, then the least
  seed, and then the first listed. So a row can show better odds than the chosen one, but only if
  both are poor.

The same rule picks each row's limit for a gap, and there a full tie goes to the smallest limit.

## If the later sowing may do worse
Late seedlings are shaded, and the rains may end first. Two options allow for that, and every row's
odds and averages take account of both. If either is 0, no row fills gaps.
- `--late-survival` is the survival of sprouts in the gaps. At 35%, the row that was chosen above
  falls to 83.0%, even with up to 4 per gap, and "2, then fill gaps" wins, at 95.7%.
- `--late-chance` is one event for the whole field: either the gaps are all sown, or the held seed
  stays in the jar and doesn't count as used.

These two *late figures* are often guesses. So if the chosen plan holds seed back, two more lines
say what that risks, as at the end of the example:
- The first gives the plan's figures if the gaps go unsown. They're those of the row with the same
  first sowing and nothing held back.
- The second gives the *break-even*. That's the lowest whole percent of late survival, from 1% to
  100%, at which the plan would still be chosen over every row that holds nothing back. The plan
  keeps its limit for a gap, and the late chance stays as given.

At the break-even, another plan that fills gaps may be better still. And since it's a whole percent,
it can be just above a late survival such as 20.5% at which the plan already wins.

## Sowings that would do better
Two more sowings are tried, which get no row. The first is tried if the jar has more than three
seeds per hole. It sows the whole jar now, up to six per hole. This command's report ends with it:

    tmp/seeds --sprouted 17 --seeds 1000 --holes 100 --survival 40% --late-chance 0%

```text
Sowing 600 seeds now, spread evenly, would do better: odds of 98.3%, with 90.4 holes filled on average.
```

The second is to wait, and then sow the whole jar, up to three per hole, at the late survival. Both
of its figures allow for the late chance, since without the later sowing no hole is filled.

    tmp/seeds --sprouted 17 --seeds 100 --holes 100 --enough 60 --survival 10% --late-survival 90%

```text
Waiting to sow 100 seeds later, spread evenly, would do better: odds of 93.9%, with 73.6 holes filled on average.
```

Each is mentioned only if it beats the chosen plan on odds and holes alone, by the rule above. Using
less seed doesn't count, and neither does a tie. If both do better, they end the report in this
order. A report with no plan has neither.

These lines are for the adviser to weigh. They change neither the plan nor the break-even, so seed
that they would use may still be called spare.

## Reading it aloud
With `--plain`, three chances are given as so many in ten: that a seed sprouts, the odds of enough,
and the odds if the gaps go unsown. This command's report has these three lines:

    tmp/seeds --sprouted 17 --seeds 250 --holes 100 --survival 70% --late-survival 35% --plain

```text
The chance that a seed from the jar sprouts is about 8 in 10.
Odds of at least 80 filled holes: more than 9 in 10.
If the gaps go unsown, the odds are about 7 in 10, with 81.4 holes filled on average.
```

Each comes from the percentage as it's shown without the flag, so the odds can be checked against
the table. A chance of 64.96% is shown as 65.0%, and so it's "about 7 in 10".

| Percentage | With `--plain` |
|-|-|
| 0%, when the jar has fewer seeds than enough | none |
| "under 0.1%" to 4.9% | less than 1 in 10 |
| 5.0% to 14.9% | about 1 in 10 |
| 15.0% to 24.9% | about 2 in 10, and so on |
| 85.0% to 94.9% | about 9 in 10 |
| 95.0% to "over 99.9%" | more than 9 in 10 |

Nothing reads as 10 in 10 or 0 in 10, which would sound certain. The rest of the report keeps its
percentages. A report with no plan still gives the chance that a seed sprouts in ten.

## What the odds mean
The jar has one sprouting rate, which the test only hints at. The odds are worked out for the whole
season at each rate, and then averaged by how well that rate fits the test. So they include the risk
that the whole jar is worse than it looked. After 20 of 20, with every sprout surviving, the odds
that 21 more seeds all sprout are only 50%.

Nothing is simulated. The odds are exact apart from the rounding of floats, and are shown to a tenth
of a percent. They take the survival chances and the late chance as given, and leave out any other
weather that hits every hole at once. NOTES.md lists the assumptions.

A half is rounded up. Floats can leave an exact half a little short, so a figure that's very near
one counts as a half:
- An average may be short by a ten-trillionth of the most that it could be, or by 0.00000000005 if
  that's more. With a million holes, that's at most 0.0000001 of a hole, or 0.0000009 of a seed.
- A percentage may be short by 0.00000000005 of a percentage point.

## What's proved, and what's tested
The proofs cover how the seed is divided and how a plan is chosen. **That the odds and averages are
right is only tested**, so the rules below take them as the program shows them.

These rules are proved for every input that gets an answer:
- No plan or suggested sowing uses more seed than the jar holds, however many gaps there are.
- The steps account for each seed and each hole just once. Each number of gaps is in just one of
  their ranges, and the held seed covers what that range asks, apart from "while the seed lasts".
- In the last or only sowing, a hole counts toward enough just once, however many seedlings it has.
- The odds allow for one more failed seed than the test had, and never read as 100% or 10 in 10.
- The marked row is the best by the rule above, and the steps and the closing odds are its own. No
  row would be better with another limit for a gap.
- At the break-even, the plan beats every row that holds nothing back. If that's 2% or more, at one
  percent less it doesn't.
- A suggested sowing gets a line just when it does better, except that waiting isn't tried if a late
  figure is 0.
- With `--plain`, the odds have the words in the list above, and the table and the steps are the
  same as without it.

The rest is only tested, and it includes:
- The odds and averages. They're compared, to about 11 digits, with two slow models for up to 40
  holes, with exact fractions for 100 and with closed formulas for up to 5,000.
- That lower late figures never give better odds, and that a plan wins at every percent above its
  break-even and at none below.
- That a figure of exactly a half is rounded up, in fields of up to a million holes.
- Reading the options, the report's opening lines, its digits and layout, and what it says when the
  odds are poor or there's no plan.
- That the command ends with an answer. It checks on every run that a chance is from 0% to 100%, and
  that a plan which holds seed back has a break-even and a row to fall back on. If one of those
  failed, it would stop without printing a report.

## Working on it
Run `stet prove --thorough`, and then `stet test --thorough --scripts`. Two more checks take
minutes, so they're run by hand. They try a million holes, and the range after every allowed test.

    PROGRAM=tmp/seeds slow/million.sh
    stet build slow/ranges.stet -o tmp/ranges && tmp/ranges

In src/, main.stet reads the options, advice.stet works out the advice, and report.stet words it.
Start from those, since the other modules each open with a line on what they're for. A module's
tests are beside it, and src/command/ has the tests of the whole command, by subject. NOTES.md has
the rules that must always hold.

# Seeds for Each Hole

Turns a small sprouting test into odds for a planted field, and divides a jar of saved seed between
the first sowing and filling gaps. It compares one, two and three seeds per hole, each with and
without holding seed back, and prints the best of those as a plan.

## Running it
Build it with `stet build -o tmp/seeds`. Then, for a test in which 17 of 20 seeds sprouted:

    tmp/seeds --sprouted 17 --seeds 250 --holes 100 --survival 70%

```text
Test: 17 of 20 seeds sprouted.
The chance that a seed from the jar sprouts is 81.8%.
Nine times in ten, the jar's true rate is between 67.1% and 93.2%.

Field: 100 holes, where 70% of sprouts survive.
Jar: 250 seeds.
Enough: 80 filled holes.

                              Sown  Held     Odds of       Average    Average
   Seeds in each hole        first  back      enough  holes filled  seed used
   1                           100     0  under 0.1%          57.3      100.0
>  1, then fill gaps           100   150       99.5%          96.0      225.9
   2                           200     0       66.3%          81.4      200.0
   2, then fill gaps           200    50       99.4%          96.9      245.3
   3 in some, 2 in the rest    250     0       89.9%          86.6      250.0

Plan
- Sow 1 seed per hole in 100 holes.
- Hold back 150 seeds for the gaps.
- Once the seedlings are established, count the holes that have none, and sow those:
    1 to 50 gaps    3 seeds in each
    51 to 75 gaps   2 seeds in each, then a third while the seed lasts
    76 to 100 gaps  1 seed in each, then a second while the seed lasts

Odds of at least 80 filled holes: 99.5%.
```

| Option | What it is |
|-|-|
| `--sprouted N` | how many seeds sprouted in the test |
| `--tested N` | how many were tested, 20 unless given |
| `--seeds N` | how many are left in the jar, not counting the tested ones |
| `--holes N` | how many planting holes there are |
| `--survival CHANCE` | the chance that a sprout survives outdoors, as `70%` or `0.7` |
| `--enough N` | how many filled holes are enough, 80% of the holes unless given |

A wrong option exits with 2. A field of 10,000 holes takes about half a second, and one of a million
under a minute.

## What the odds mean
The jar has one sprouting rate, which the test only hints at. The odds are worked out for the whole
season at each rate, and then averaged by how well that rate fits the test. So they include the risk
that the whole jar is worse than it looked. After 20 of 20, with every sprout surviving, the odds
that 21 more seeds all sprout are only 50%.

Nothing is simulated. The odds are exact apart from the rounding of floats, and are shown to a tenth
of a percent. They take the survival chance as given, and leave out weather that hits every hole at
once. NOTES.md lists the assumptions.

## What's proved, and what's tested
Proved for every input:
- No plan uses more seed than the jar holds, counting the later sowing, however many gaps there are.
  There is at least one plan to compare unless the jar is empty.
- The list for filling gaps covers every possible number of gaps, and the number that it gives for
  every gap never needs more seed than was held back.
- No plan in the comparison has better rounded odds than the chosen one. Of those with equal odds,
  it uses the least seed on average, or fills the most holes if the odds round to nothing.
- Any test is counted with one more failed seed and one more sprouted seed, so a perfect one isn't
  taken as proof. No odds are ever worded as 100%.

Only tested:
- The odds and averages themselves, including that a hole with several seedlings counts once and
  that all holes share one seed quality. They're compared, to about 11 digits, with a model that
  follows each seed in small fields, with exact fractions for 100 holes, and with a closed formula
  for 5,000.
- That every plan that the jar allows is compared, the reading of the options, and the wording of
  the report.

// What --late-survival and --late-chance do to the plan.
import server/scenarios
import ../main { field, run, success }

with scenarios

test "a poor late survival moves the plan and the limits" {
  expect run("{field} --survival 70% --late-survival 35%") == success("""
    Test: 17 of 20 seeds sprouted.
    The chance that a seed from the jar sprouts is 81.8%.
    Nine times in ten, the jar's true rate is between 67.1% and 93.2%.

    Field: 100 holes, where 70% of sprouts survive.
    Late sprouts: 35% survive.
    Jar: 250 seeds.
    Enough: 80 filled holes.

                                  Sown  Held     Odds of       Average    Average
       Seeds in each hole        first  back      enough  holes filled  seed used
       1                           100     0  under 0.1%          57.3      100.0
       1, then up to 4 per gap     100   150       83.0%          85.9      246.1
       2                           200     0       66.3%          81.4      200.0
    >  2, then fill gaps           200    50       95.7%          91.5      245.3
       3 in some, 2 in the rest    250     0       89.9%          86.6      250.0

    Plan
    - Sow 2 seeds per hole in 100 holes.
    - Hold back 50 seeds for the gaps.
    - Once the seedlings are established, count the holes that have none, and sow those:
        1 to 16 gaps    3 seeds in each
        17 to 25 gaps   2 seeds in each, then a third while the seed lasts
        26 to 50 gaps   1 seed in each, then a second while the seed lasts
        51 to 100 gaps  1 seed in each while the seed lasts

    Odds of at least 80 filled holes: 95.7%.
    If the gaps go unsown, the odds are 66.3%, with 81.4 holes filled on average.
    This plan beats holding nothing back as long as at least 21% of late sprouts survive.
    """)
}

test "if late sprouts do badly enough, nothing is held back" {
  expect run("{field} --survival 70% --late-survival 20%") == success("""
    Test: 17 of 20 seeds sprouted.
    The chance that a seed from the jar sprouts is 81.8%.
    Nine times in ten, the jar's true rate is between 67.1% and 93.2%.

    Field: 100 holes, where 70% of sprouts survive.
    Late sprouts: 20% survive.
    Jar: 250 seeds.
    Enough: 80 filled holes.

                                  Sown  Held     Odds of       Average    Average
       Seeds in each hole        first  back      enough  holes filled  seed used
       1                           100     0  under 0.1%          57.3      100.0
       1, then up to 5 per gap     100   150       40.9%          76.8      249.6
       2                           200     0       66.3%          81.4      200.0
       2, then fill gaps           200    50       89.8%          87.8      245.3
    >  3 in some, 2 in the rest    250     0       89.9%          86.6      250.0

    Plan
    - Sow 3 seeds per hole in 50 holes.
    - Sow 2 seeds per hole in 50 holes.

    Odds of at least 80 filled holes: 89.9%.
    """)
}

test "late sprouts may do better than the first" {
  entered = "--sprouted 16 --seeds 100 --holes 20 --survival 20% --late-survival 80%"
  expect run(entered) == success("""
    Test: 16 of 20 seeds sprouted.
    The chance that a seed from the jar sprouts is 77.3%.
    Nine times in ten, the jar's true rate is between 61.6% and 90.1%.

    Field: 20 holes, where 20% of sprouts survive.
    Late sprouts: 80% survive.
    Jar: 100 seeds.
    Enough: 16 filled holes.

                                 Sown  Held     Odds of       Average    Average
       Seeds in each hole       first  back      enough  holes filled  seed used
       1                           20     0  under 0.1%           3.1       20.0
    >  1, then up to 5 per gap     20    80       99.9%          19.7       98.4
       2                           40     0  under 0.1%           5.7       40.0
       2, then up to 4 per gap     40    60       99.7%          19.5       95.2
       3                           60     0  under 0.1%           7.9       60.0
       3, then up to 4 per gap     60    40       98.6%          19.2       99.1

    Plan
    - Sow 1 seed per hole in 20 holes.
    - Hold back 80 seeds for the gaps.
    - Once the seedlings are established, count the holes that have none, and sow those:
        1 to 16 gaps   5 seeds in each
        17 to 20 gaps  4 seeds in each, then a fifth while the seed lasts

    Odds of at least 16 filled holes: 99.9%.
    If the gaps go unsown, the odds are under 0.1%, with 3.1 holes filled on average.
    This plan beats holding nothing back as long as at least 9% of late sprouts survive.
    """)
}

test "a later sowing that may not happen lowers the odds and the seed used" {
  expect run("{field} --survival 70% --late-chance 80%") == success("""
    Test: 17 of 20 seeds sprouted.
    The chance that a seed from the jar sprouts is 81.8%.
    Nine times in ten, the jar's true rate is between 67.1% and 93.2%.

    Field: 100 holes, where 70% of sprouts survive.
    Chance that the gaps can be sown: 80%.
    Jar: 250 seeds.
    Enough: 80 filled holes.

                                  Sown  Held     Odds of       Average    Average
       Seeds in each hole        first  back      enough  holes filled  seed used
       1                           100     0  under 0.1%          57.3      100.0
       1, then fill gaps           100   150       79.6%          88.3      200.8
       2                           200     0       66.3%          81.4      200.0
    >  2, then fill gaps           200    50       92.8%          93.8      236.2
       3 in some, 2 in the rest    250     0       89.9%          86.6      250.0

    Plan
    - Sow 2 seeds per hole in 100 holes.
    - Hold back 50 seeds for the gaps.
    - Once the seedlings are established, count the holes that have none, and sow those:
        1 to 16 gaps    3 seeds in each
        17 to 25 gaps   2 seeds in each, then a third while the seed lasts
        26 to 50 gaps   1 seed in each, then a second while the seed lasts
        51 to 100 gaps  1 seed in each while the seed lasts

    Odds of at least 80 filled holes: 92.8%.
    If the gaps go unsown, the odds are 66.3%, with 81.4 holes filled on average.
    This plan beats holding nothing back as long as at least 36% of late sprouts survive.
    """)
}

test "both late figures are repeated in order, and both count" {
  entered = "--sprouted 14 --seeds 90 --holes 20 --survival 60%"
  expect run("{entered} --late-chance 90% --late-survival 30%") == success("""
    Test: 14 of 20 seeds sprouted.
    The chance that a seed from the jar sprouts is 68.2%.
    Nine times in ten, the jar's true rate is between 51.3% and 83.2%.

    Field: 20 holes, where 60% of sprouts survive.
    Late sprouts: 30% survive.
    Chance that the gaps can be sown: 90%.
    Jar: 90 seeds.
    Enough: 16 filled holes.

                                 Sown  Held  Odds of       Average    Average
       Seeds in each hole       first  back   enough  holes filled  seed used
       1                           20     0     0.1%           8.2       20.0
       1, then up to 6 per gap     20    70    63.5%          15.6       78.0
       2                           40     0    15.8%          12.9       40.0
       2, then up to 6 per gap     40    50    82.1%          17.4       75.2
       3                           60     0    58.4%          15.8       60.0
    >  3, then up to 5 per gap     60    30    90.7%          18.2       77.7

    Plan
    - Sow 3 seeds per hole in 20 holes.
    - Hold back 30 seeds for the gaps.
    - Once the seedlings are established, count the holes that have none, and sow those:
        1 to 6 gaps    5 seeds in each
        7 gaps         4 seeds in each, then a fifth while the seed lasts
        8 to 10 gaps   3 seeds in each, then a fourth while the seed lasts
        11 to 15 gaps  2 seeds in each, then a third while the seed lasts
        16 to 20 gaps  1 seed in each, then a second while the seed lasts

    Odds of at least 16 filled holes: 90.7%.
    If the gaps go unsown, the odds are 58.4%, with 15.8 holes filled on average.
    This plan beats holding nothing back as long as at least 1% of late sprouts survive.
    Sowing 90 seeds now, spread evenly, would do better: odds of 91.6%, with 17.9 holes filled on average.
    """)
}

test "a late survival of 0 leaves out the rows that fill gaps" {
  entered = "--sprouted 15 --seeds 36 --holes 12 --survival 10% --survival 0.625 --late-survival 0"
  expect run(entered) == success("""
    Test: 15 of 20 seeds sprouted.
    The chance that a seed from the jar sprouts is 72.7%.
    Nine times in ten, the jar's true rate is between 56.3% and 86.8%.

    Field: 12 holes, where 62.5% of sprouts survive.
    Late sprouts: 0% survive.
    Jar: 36 seeds.
    Enough: 10 filled holes.

                            Sown  Held  Odds of       Average    Average
       Seeds in each hole  first  back   enough  holes filled  seed used
       1                      12     0     1.3%           5.5       12.0
       2                      24     0    27.9%           8.4       24.0
    >  3                      36     0    67.2%          10.0       36.0

    Plan
    - Sow 3 seeds per hole in 12 holes.

    Odds of at least 10 filled holes: 67.2%.
    """)
}

test "if the gaps can't be sown, no row fills them, and the rest of the jar is spare" {
  expect run("--sprouted 17 --seeds 70 --holes 20 --survival 70% --late-chance 0%") == success("""
    Test: 17 of 20 seeds sprouted.
    The chance that a seed from the jar sprouts is 81.8%.
    Nine times in ten, the jar's true rate is between 67.1% and 93.2%.

    Field: 20 holes, where 70% of sprouts survive.
    Chance that the gaps can be sown: 0%.
    Jar: 70 seeds.
    Enough: 16 filled holes.

                            Sown  Held  Odds of       Average    Average
       Seeds in each hole  first  back   enough  holes filled  seed used
       1                      20     0     4.5%          11.5       20.0
       2                      40     0    68.3%          16.3       40.0
    >  3                      60     0    96.1%          18.4       60.0

    Plan
    - Sow 3 seeds per hole in 20 holes.
    - That leaves at least 10 seeds to spare.

    Odds of at least 16 filled holes: 96.1%.
    Sowing 70 seeds now, spread evenly, would do better: odds of 98.5%, with 18.8 holes filled on average.
    """)
}

// The lines about sowings that would do better.
import server/scenarios
import ../main { run, success }

with scenarios

test "says so when spare seed could save the field" {
  entered = "--sprouted 17 --seeds 1000 --holes 100 --survival 40% --late-chance 0%"
  expect run(entered) == success("""
    Test: 17 of 20 seeds sprouted.
    The chance that a seed from the jar sprouts is 81.8%.
    Nine times in ten, the jar's true rate is between 67.1% and 93.2%.

    Field: 100 holes, where 40% of sprouts survive.
    Chance that the gaps can be sown: 0%.
    Jar: 1,000 seeds.
    Enough: 80 filled holes.

                            Sown  Held     Odds of       Average    Average
       Seeds in each hole  first  back      enough  holes filled  seed used
       1                     100     0  under 0.1%          32.7      100.0
       2                     200     0  under 0.1%          54.6      200.0
    >  3                     300     0        4.2%          69.3      300.0

    Plan
    - Sow 3 seeds per hole in 100 holes.
    - That leaves at least 700 seeds to spare.

    Odds of at least 80 filled holes: 4.2%.
    No plan here is likely to reach that, so this is the one that fills the most holes.
    Sowing 600 seeds now, spread evenly, would do better: odds of 98.3%, with 90.4 holes filled on average.
    """)
}

test "says so when waiting is far better than spending the jar now" {
  entered = "--sprouted 17 --seeds 100 --holes 100 --enough 60 --survival 10% --late-survival 90%"
  expect run(entered) == success("""
    Test: 17 of 20 seeds sprouted.
    The chance that a seed from the jar sprouts is 81.8%.
    Nine times in ten, the jar's true rate is between 67.1% and 93.2%.

    Field: 100 holes, where 10% of sprouts survive.
    Late sprouts: 90% survive.
    Jar: 100 seeds.
    Enough: 60 filled holes.

                            Sown  Held     Odds of       Average    Average
       Seeds in each hole  first  back      enough  holes filled  seed used
    >  1                     100     0  under 0.1%           8.2      100.0

    Plan
    - Sow 1 seed per hole in 100 holes.

    Odds of at least 60 filled holes: under 0.1%.
    No plan here is likely to reach that, so this is the one that fills the most holes.
    Waiting to sow 100 seeds later, spread evenly, would do better: odds of 93.9%, with 73.6 holes filled on average.
    """)
}

test "waiting allows for the late chance, comes last, and keeps its percentage with --plain" {
  entered = "--sprouted 11 --seeds 37 --holes 12 --survival 15%"
  expect run("{entered} --late-survival 75% --late-chance 80% --plain") == success("""
    Test: 11 of 20 seeds sprouted.
    The chance that a seed from the jar sprouts is about 5 in 10.
    Nine times in ten, the jar's true rate is between 37.2% and 71.4%.

    Field: 12 holes, where 15% of sprouts survive.
    Late sprouts: 75% survive.
    Chance that the gaps can be sown: 80%.
    Jar: 37 seeds.
    Enough: 10 filled holes.

                            Sown  Held     Odds of       Average    Average
       Seeds in each hole  first  back      enough  holes filled  seed used
       1                      12     0  under 0.1%           1.0       12.0
    >  1, then fill gaps      12    25       26.3%           7.0       32.0
       2                      24     0  under 0.1%           1.9       24.0
       2, then fill gaps      24    13        7.6%           5.7       34.4
       3                      36     0  under 0.1%           2.7       36.0
       3, then fill gaps      36     1  under 0.1%           3.0       36.8

    Plan
    - Sow 1 seed per hole in 12 holes.
    - Hold back 25 seeds for the gaps.
    - Once the seedlings are established, count the holes that have none, and sow those:
        1 to 8 gaps   3 seeds in each
        9 to 12 gaps  2 seeds in each, then a third while the seed lasts

    Odds of at least 10 filled holes: about 3 in 10.
    If the gaps go unsown, the odds are less than 1 in 10, with 1.0 holes filled on average.
    This plan beats holding nothing back as long as at least 17% of late sprouts survive.
    Waiting to sow 36 seeds later, spread evenly, would do better: odds of 42.0%, with 7.5 holes filled on average.
    """)
}

test "both suggested sowings follow the other closing lines" {
  entered = "--sprouted 17 --seeds 32 --holes 10 --enough 10 --survival 20%"
  expect run("{entered} --late-survival 90% --late-chance 6.5%") == success("""
    Test: 17 of 20 seeds sprouted.
    The chance that a seed from the jar sprouts is 81.8%.
    Nine times in ten, the jar's true rate is between 67.1% and 93.2%.

    Field: 10 holes, where 20% of sprouts survive.
    Late sprouts: 90% survive.
    Chance that the gaps can be sown: 6.5%.
    Jar: 32 seeds.
    Enough: 10 filled holes.

                            Sown  Held     Odds of       Average    Average
       Seeds in each hole  first  back      enough  holes filled  seed used
       1                      10     0  under 0.1%           1.6       10.0
       1, then fill gaps      10    22        4.6%           2.2       11.4
       2                      20     0  under 0.1%           3.0       20.0
       2, then fill gaps      20    12        2.8%           3.4       20.8
       3                      30     0  under 0.1%           4.1       30.0
    >  3, then fill gaps      30     2        0.1%           4.2       30.1

    Plan
    - Sow 3 seeds per hole in 10 holes.
    - Hold back 2 seeds for the gaps.
    - Once the seedlings are established, count the holes that have none, and sow those:
        1 gap         2 seeds in each
        2 gaps        1 seed in each
        3 to 10 gaps  1 seed in each while the seed lasts

    Odds of at least 10 filled holes: 0.1%.
    No plan here is likely to reach that, so this is the one that fills the most holes.
    If the gaps go unsown, the odds are under 0.1%, with 4.1 holes filled on average.
    This plan beats holding nothing back as long as at least 7% of late sprouts survive.
    Sowing 32 seeds now, spread evenly, would do better: odds of under 0.1%, with 4.3 holes filled on average.
    Waiting to sow 30 seeds later, spread evenly, would do better: odds of 5.3%, with 0.6 holes filled on average.
    """)
}

// What is chosen and said when the odds are below 5.0%.
import server/scenarios
import ../main { field, run, success }

with scenarios

test "says so when enough is impossible, or its odds are poor" {
  expect run("--sprouted 17 --seeds 79 --holes 100 --survival 70%").stdout
    .ends_with("80 filled holes: 0%. The jar has fewer seeds than that.\n")
  expect run("{field} --survival 10%").stdout
    .contains("80 filled holes: under 0.1%.\nNo plan here is likely to reach that")
}

test "a sliver of odds doesn't cost half the harvest" {
  entered = "--sprouted 13 --seeds 300 --holes 100 --survival 35% --late-chance 10%"
  expect run(entered) == success("""
    Test: 13 of 20 seeds sprouted.
    The chance that a seed from the jar sprouts is 63.6%.
    Nine times in ten, the jar's true rate is between 46.4% and 79.4%.

    Field: 100 holes, where 35% of sprouts survive.
    Chance that the gaps can be sown: 10%.
    Jar: 300 seeds.
    Enough: 80 filled holes.

                            Sown  Held     Odds of       Average    Average
       Seeds in each hole  first  back      enough  holes filled  seed used
       1                     100     0  under 0.1%          22.3      100.0
       1, then fill gaps     100   200        0.1%          25.9      120.0
       2                     200     0  under 0.1%          39.5      200.0
       2, then fill gaps     200   100        0.1%          41.5      210.0
    >  3                     300     0  under 0.1%          52.8      300.0

    Plan
    - Sow 3 seeds per hole in 100 holes.

    Odds of at least 80 filled holes: under 0.1%.
    No plan here is likely to reach that, so this is the one that fills the most holes.
    """)
}

test "odds of 4.9% are poor, and lose to more holes" {
  entered = "--sprouted 13 --seeds 60 --holes 20 --survival 35% --late-chance 40% --plain"
  expect run(entered) == success("""
    Test: 13 of 20 seeds sprouted.
    The chance that a seed from the jar sprouts is about 6 in 10.
    Nine times in ten, the jar's true rate is between 46.4% and 79.4%.

    Field: 20 holes, where 35% of sprouts survive.
    Chance that the gaps can be sown: 40%.
    Jar: 60 seeds.
    Enough: 16 filled holes.

                                 Sown  Held     Odds of       Average    Average
       Seeds in each hole       first  back      enough  holes filled  seed used
       1                           20     0  under 0.1%           4.5       20.0
       1, then up to 4 per gap     20    40        4.0%           7.4       36.0
       2                           40     0        0.1%           7.9       40.0
       2, then fill gaps           40    20        4.9%           9.5       48.0
    >  3                           60     0        2.2%          10.6       60.0

    Plan
    - Sow 3 seeds per hole in 20 holes.

    Odds of at least 16 filled holes: less than 1 in 10.
    No plan here is likely to reach that, so this is the one that fills the most holes.
    """)
}

test "odds of 5.0% win over more holes" {
  expect run("--sprouted 13 --seeds 60 --holes 20 --survival 35% --late-chance 41%") == success("""
    Test: 13 of 20 seeds sprouted.
    The chance that a seed from the jar sprouts is 63.6%.
    Nine times in ten, the jar's true rate is between 46.4% and 79.4%.

    Field: 20 holes, where 35% of sprouts survive.
    Chance that the gaps can be sown: 41%.
    Jar: 60 seeds.
    Enough: 16 filled holes.

                                 Sown  Held     Odds of       Average    Average
       Seeds in each hole       first  back      enough  holes filled  seed used
       1                           20     0  under 0.1%           4.5       20.0
       1, then up to 4 per gap     20    40        4.1%           7.4       36.4
       2                           40     0        0.1%           7.9       40.0
    >  2, then fill gaps           40    20        5.0%           9.5       48.2
       3                           60     0        2.2%          10.6       60.0

    Plan
    - Sow 2 seeds per hole in 20 holes.
    - Hold back 20 seeds for the gaps.
    - Once the seedlings are established, count the holes that have none, and sow those:
        1 to 6 gaps    3 seeds in each
        7 to 10 gaps   2 seeds in each, then a third while the seed lasts
        11 to 20 gaps  1 seed in each, then a second while the seed lasts

    Odds of at least 16 filled holes: 5.0%.
    If the gaps go unsown, the odds are 0.1%, with 7.9 holes filled on average.
    This plan beats holding nothing back as long as at least 35% of late sprouts survive.
    """)
}

test "when the odds are poor, the limit for a gap is the one that fills the most holes" {
  expect run("--sprouted 1 --seeds 100 --holes 10 --survival 10%") == success("""
    Test: 1 of 20 seeds sprouted.
    The chance that a seed from the jar sprouts is 9.1%.
    Nine times in ten, the jar's true rate is between 1.7% and 20.7%.

    Field: 10 holes, where 10% of sprouts survive.
    Jar: 100 seeds.
    Enough: 8 filled holes.

                                 Sown  Held     Odds of       Average    Average
       Seeds in each hole       first  back      enough  holes filled  seed used
       1                           10     0  under 0.1%           0.1       10.0
       1, then up to 6 per gap     10    60  under 0.1%           0.6       69.5
       2                           20     0  under 0.1%           0.2       20.0
       2, then up to 6 per gap     20    60  under 0.1%           0.7       78.9
       3                           30     0  under 0.1%           0.3       30.0
    >  3, then up to 6 per gap     30    60  under 0.1%           0.8       88.4

    Plan
    - Sow 3 seeds per hole in 10 holes.
    - Hold back 60 seeds for the gaps.
    - Once the seedlings are established, count the holes that have none, and sow those:
        1 to 10 gaps  6 seeds in each
    - That leaves at least 10 seeds to spare.

    Odds of at least 8 filled holes: under 0.1%.
    No plan here is likely to reach that, so this is the one that fills the most holes.
    If the gaps go unsown, the odds are under 0.1%, with 0.3 holes filled on average.
    This plan beats holding nothing back as long as at least 2% of late sprouts survive.
    """)
}

// Every row shows 0.0 holes here, and the chosen plan fills a sixth as many as the last one.
test "a plan that only ties for the most holes isn't said to fill the most" {
  printed = run("--sprouted 0 --seeds 100 --holes 10 --survival 1%").stdout
  expect printed.contains("- Sow 1 seed per hole in 10 holes.\n- That leaves at least 90 seeds")
  expect printed.ends_with(
    "\nNo plan here is likely to reach that, and none fills noticeably more holes than this one.\n"
  )
}

test "when every row shows the same odds and holes, the least seed wins" {
  expect run("--sprouted 0 --seeds 100 --holes 10 --survival 1%") == success("""
    Test: 0 of 20 seeds sprouted.
    The chance that a seed from the jar sprouts is 4.5%.
    Nine times in ten, the jar's true rate is between 0.2% and 13.3%.

    Field: 10 holes, where 1% of sprouts survive.
    Jar: 100 seeds.
    Enough: 8 filled holes.

                            Sown  Held     Odds of       Average    Average
       Seeds in each hole  first  back      enough  holes filled  seed used
    >  1                      10     0  under 0.1%           0.0       10.0
       1, then fill gaps      10    30  under 0.1%           0.0       40.0
       2                      20     0  under 0.1%           0.0       20.0
       2, then fill gaps      20    30  under 0.1%           0.0       50.0
       3                      30     0  under 0.1%           0.0       30.0
       3, then fill gaps      30    30  under 0.1%           0.0       60.0

    Plan
    - Sow 1 seed per hole in 10 holes.
    - That leaves at least 90 seeds to spare.

    Odds of at least 8 filled holes: under 0.1%.
    No plan here is likely to reach that, and none fills noticeably more holes than this one.
    """)
}

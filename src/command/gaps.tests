// Each row's limit for a gap, and the list of gaps.
import server/scenarios
import ../main { run, success }

with scenarios

test "a full jar and poor growth put up to six seeds in a gap" {
  expect run("--sprouted 14 --seeds 300 --holes 50 --survival 30%") == success("""
    Test: 14 of 20 seeds sprouted.
    The chance that a seed from the jar sprouts is 68.2%.
    Nine times in ten, the jar's true rate is between 51.3% and 83.2%.

    Field: 50 holes, where 30% of sprouts survive.
    Jar: 300 seeds.
    Enough: 40 filled holes.

                                 Sown  Held     Odds of       Average    Average
       Seeds in each hole       first  back      enough  holes filled  seed used
       1                           50     0  under 0.1%          10.2       50.0
       1, then up to 6 per gap     50   250       53.9%          39.4      285.5
       2                          100     0  under 0.1%          18.3      100.0
       2, then up to 6 per gap    100   200       71.8%          41.3      284.4
       3                          150     0  under 0.1%          24.7      150.0
    >  3, then up to 6 per gap    150   150       79.6%          42.5      290.0

    Plan
    - Sow 3 seeds per hole in 50 holes.
    - Hold back 150 seeds for the gaps.
    - Once the seedlings are established, count the holes that have none, and sow those:
        1 to 25 gaps   6 seeds in each
        26 to 30 gaps  5 seeds in each, then a sixth while the seed lasts
        31 to 37 gaps  4 seeds in each, then a fifth while the seed lasts
        38 to 50 gaps  3 seeds in each, then a fourth while the seed lasts

    Odds of at least 40 filled holes: 79.6%.
    If the gaps go unsown, the odds are under 0.1%, with 24.7 holes filled on average.
    This plan beats holding nothing back as long as at least 1% of late sprouts survive.
    """)
}

test "each row has its own limit, and the list of gaps has the chosen row's" {
  expect run("--sprouted 12 --seeds 80 --holes 20 --survival 50%") == success("""
    Test: 12 of 20 seeds sprouted.
    The chance that a seed from the jar sprouts is 59.1%.
    Nine times in ten, the jar's true rate is between 41.7% and 75.5%.

    Field: 20 holes, where 50% of sprouts survive.
    Jar: 80 seeds.
    Enough: 16 filled holes.

                                 Sown  Held     Odds of       Average    Average
       Seeds in each hole       first  back      enough  holes filled  seed used
       1                           20     0  under 0.1%           5.9       20.0
       1, then up to 6 per gap     20    60       69.3%          16.5       79.8
       2                           40     0        1.6%          10.0       40.0
    >  2, then up to 5 per gap     40    40       77.2%          17.1       78.3
       3                           60     0       16.2%          12.9       60.0
       3, then up to 4 per gap     60    20       74.7%          16.9       78.9

    Plan
    - Sow 2 seeds per hole in 20 holes.
    - Hold back 40 seeds for the gaps.
    - Once the seedlings are established, count the holes that have none, and sow those:
        1 to 8 gaps    5 seeds in each
        9 to 10 gaps   4 seeds in each, then a fifth while the seed lasts
        11 to 13 gaps  3 seeds in each, then a fourth while the seed lasts
        14 to 20 gaps  2 seeds in each, then a third while the seed lasts

    Odds of at least 16 filled holes: 77.2%.
    If the gaps go unsown, the odds are 1.6%, with 10.0 holes filled on average.
    This plan beats holding nothing back as long as at least 13% of late sprouts survive.
    """)
}

test "no more than three go in a gap where three do as well" {
  expect run("--sprouted 17 --seeds 200 --holes 20 --survival 70%") == success("""
    Test: 17 of 20 seeds sprouted.
    The chance that a seed from the jar sprouts is 81.8%.
    Nine times in ten, the jar's true rate is between 67.1% and 93.2%.

    Field: 20 holes, where 70% of sprouts survive.
    Jar: 200 seeds.
    Enough: 16 filled holes.

                                 Sown  Held     Odds of       Average    Average
       Seeds in each hole       first  back      enough  holes filled  seed used
       1                           20     0        4.5%          11.5       20.0
       1, then up to 4 per gap     20    80  over 99.9%          19.7       54.2
       2                           40     0       68.3%          16.3       40.0
    >  2, then fill gaps           40    60  over 99.9%          19.7       51.1
       3                           60     0       96.1%          18.4       60.0
       3, then fill gaps           60    60  over 99.9%          19.8       64.9

    Plan
    - Sow 2 seeds per hole in 20 holes.
    - Hold back 60 seeds for the gaps.
    - Once the seedlings are established, count the holes that have none, and sow those:
        1 to 20 gaps  3 seeds in each
    - That leaves at least 100 seeds to spare.

    Odds of at least 16 filled holes: over 99.9%.
    If the gaps go unsown, the odds are 68.3%, with 16.3 holes filled on average.
    This plan beats holding nothing back as long as at least 30% of late sprouts survive.
    """)
}

test "three gaps that take all six held seeds aren't offered a third" {
  expect run("--sprouted 17 --seeds 16 --holes 10 --survival 70%").stdout.ends_with("""
    - Hold back 6 seeds for the gaps.
    - Once the seedlings are established, count the holes that have none, and sow those:
        1 to 2 gaps   3 seeds in each
        3 gaps        2 seeds in each
        4 to 6 gaps   1 seed in each, then a second while the seed lasts
        7 to 10 gaps  1 seed in each while the seed lasts

    Odds of at least 8 filled holes: 76.3%.
    If the gaps go unsown, the odds are 14.2%, with 5.7 holes filled on average.
    This plan beats holding nothing back as long as at least 32% of late sprouts survive.

    """)
}

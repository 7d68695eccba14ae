// The chances that --plain gives as so many in ten.
import server/scenarios
import ../main { field, run, success, usual_report }

with scenarios

test "--plain gives the three chances in ten, with a half rounded up" {
  expected = """
    Test: 10 of 20 seeds sprouted.
    The chance that a seed from the jar sprouts is about 5 in 10.
    Nine times in ten, the jar's true rate is between 32.8% and 67.2%.

    Field: 16 holes, where 80% of sprouts survive.
    Jar: 46 seeds.
    Enough: 13 filled holes.

                                  Sown  Held  Odds of       Average    Average
       Seeds in each hole        first  back   enough  holes filled  seed used
       1                            16     0     0.5%           6.4       16.0
       1, then up to 4 per gap      16    30    72.7%          13.5       45.0
       2                            32     0    17.5%          10.1       32.0
    >  2, then up to 4 per gap      32    14    75.0%          13.8       45.2
       3 in some, 2 in the rest     46     0    46.7%          12.1       46.0

    Plan
    - Sow 2 seeds per hole in 16 holes.
    - Hold back 14 seeds for the gaps.
    - Once the seedlings are established, count the holes that have none, and sow those:
        1 to 3 gaps    4 seeds in each
        4 gaps         3 seeds in each, then a fourth while the seed lasts
        5 to 7 gaps    2 seeds in each, then a third while the seed lasts
        8 to 14 gaps   1 seed in each, then a second while the seed lasts
        15 to 16 gaps  1 seed in each while the seed lasts

    Odds of at least 13 filled holes: about 8 in 10.
    If the gaps go unsown, the odds are about 2 in 10, with 10.1 holes filled on average.
    This plan beats holding nothing back as long as at least 33% of late sprouts survive.
    """
  expect run("--plain --sprouted 10 --seeds 46 --holes 16 --survival 80%") == success(expected)

  in_percent = expected
    .replace("about 5 in 10", "50.0%")
    .replace("about 8 in 10", "75.0%")
    .replace("about 2 in 10", "17.5%")
  expect run("--sprouted 10 --seeds 46 --holes 16 --survival 80%") == success(in_percent)
}

test "--plain may come between options, and 84.9% is about 8 in 10" {
  expect run("--sprouted 14 --seeds 25 --plain --holes 15 --survival 90%") == success("""
    Test: 14 of 20 seeds sprouted.
    The chance that a seed from the jar sprouts is about 7 in 10.
    Nine times in ten, the jar's true rate is between 51.3% and 83.2%.

    Field: 15 holes, where 90% of sprouts survive.
    Jar: 25 seeds.
    Enough: 12 filled holes.

                                  Sown  Held  Odds of       Average    Average
       Seeds in each hole        first  back   enough  holes filled  seed used
       1                            15     0    15.9%           9.2       15.0
    >  1, then fill gaps            15    10    84.9%          13.4       24.6
       2 in some, 1 in the rest     25     0    53.9%          11.5       25.0

    Plan
    - Sow 1 seed per hole in 15 holes.
    - Hold back 10 seeds for the gaps.
    - Once the seedlings are established, count the holes that have none, and sow those:
        1 to 3 gaps    3 seeds in each
        4 to 5 gaps    2 seeds in each, then a third while the seed lasts
        6 to 10 gaps   1 seed in each, then a second while the seed lasts
        11 to 15 gaps  1 seed in each while the seed lasts

    Odds of at least 12 filled holes: about 8 in 10.
    If the gaps go unsown, the odds are about 2 in 10, with 9.2 holes filled on average.
    This plan beats holding nothing back as long as at least 41% of late sprouts survive.
    """)
}

test "--plain rounds the odds with the gaps unsown as the table shows them" {
  expect run("--sprouted 16 --seeds 42 --holes 15 --survival 60% --plain") == success("""
    Test: 16 of 20 seeds sprouted.
    The chance that a seed from the jar sprouts is about 8 in 10.
    Nine times in ten, the jar's true rate is between 61.6% and 90.1%.

    Field: 15 holes, where 60% of sprouts survive.
    Jar: 42 seeds.
    Enough: 12 filled holes.

                                  Sown  Held  Odds of       Average    Average
       Seeds in each hole        first  back   enough  holes filled  seed used
       1                            15     0     1.3%           7.0       15.0
       1, then up to 4 per gap      15    27    91.6%          13.7       40.6
       2                            30     0    35.0%          10.6       30.0
    >  2, then fill gaps            30    12    92.4%          13.8       40.2
       3 in some, 2 in the rest     42     0    69.8%          12.2       42.0

    Plan
    - Sow 2 seeds per hole in 15 holes.
    - Hold back 12 seeds for the gaps.
    - Once the seedlings are established, count the holes that have none, and sow those:
        1 to 4 gaps    3 seeds in each
        5 to 6 gaps    2 seeds in each, then a third while the seed lasts
        7 to 12 gaps   1 seed in each, then a second while the seed lasts
        13 to 15 gaps  1 seed in each while the seed lasts

    Odds of at least 12 filled holes: about 9 in 10.
    If the gaps go unsown, the odds are about 4 in 10, with 10.6 holes filled on average.
    This plan beats holding nothing back as long as at least 25% of late sprouts survive.
    """)
}

// The chance is 76 in 117, or 64.96%.
test "--plain works from a percentage that was itself rounded up" {
  entered = "--sprouted 75 --tested 115 --seeds 0 --holes 10 --survival 70%"
  expect run(entered).stdout.contains("a seed from the jar sprouts is 65.0%.")
  expect run("{entered} --plain").stdout.contains("the jar sprouts is about 7 in 10.")
}

test "--plain never makes a chance sound certain, either way" {
  expected = usual_report
    .replace("sprouts is 81.8%", "sprouts is about 8 in 10")
    .replace("holes: 99.5%", "holes: more than 9 in 10")
    .replace("odds are under 0.1%", "odds are less than 1 in 10")
  expect run("{field} --survival 70% --plain") == success(expected)
  expect run("{field} --survival 70% --sprouted 20 --plain").stdout
    .contains("a seed from the jar sprouts is more than 9 in 10.\n")
  expect run("{field} --survival 0% --sprouted 0 --plain").stdout
    .contains("a seed from the jar sprouts is less than 1 in 10.\n")
  expect run("{field} --survival 10% --plain").stdout
    .contains("80 filled holes: less than 1 in 10.\nNo plan here is likely to reach that")
}

test "--plain gives odds of none if the jar has too few seeds" {
  expect run("--sprouted 5 --seeds 10 --holes 15 --survival 70% --plain") == success("""
    Test: 5 of 20 seeds sprouted.
    The chance that a seed from the jar sprouts is about 3 in 10.
    Nine times in ten, the jar's true rate is between 13.2% and 43.7%.

    Field: 15 holes, where 70% of sprouts survive.
    Jar: 10 seeds.
    Enough: 12 filled holes.

                                  Sown  Held  Odds of       Average    Average
       Seeds in each hole        first  back   enough  holes filled  seed used
    >  1 in some, 0 in the rest     10     0       0%           1.9       10.0

    Plan
    - Sow 1 seed per hole in 10 holes.
    - Leave 5 holes unsown.

    Odds of at least 12 filled holes: none. The jar has fewer seeds than that.
    """)
}

test "--plain leaves the figures that were entered as percentages" {
  expect run("{field} --survival 70% --late-survival 35% --late-chance 80% --plain") == success("""
    Test: 17 of 20 seeds sprouted.
    The chance that a seed from the jar sprouts is about 8 in 10.
    Nine times in ten, the jar's true rate is between 67.1% and 93.2%.

    Field: 100 holes, where 70% of sprouts survive.
    Late sprouts: 35% survive.
    Chance that the gaps can be sown: 80%.
    Jar: 250 seeds.
    Enough: 80 filled holes.

                                  Sown  Held     Odds of       Average    Average
       Seeds in each hole        first  back      enough  holes filled  seed used
       1                           100     0  under 0.1%          57.3      100.0
       1, then up to 4 per gap     100   150       66.4%          80.2      216.9
       2                           200     0       66.3%          81.4      200.0
       2, then fill gaps           200    50       89.8%          89.5      236.2
    >  3 in some, 2 in the rest    250     0       89.9%          86.6      250.0

    Plan
    - Sow 3 seeds per hole in 50 holes.
    - Sow 2 seeds per hole in 50 holes.

    Odds of at least 80 filled holes: about 9 in 10.
    """)
}

test "--plain leaves the break-even as a percentage" {
  entered = "--sprouted 7 --tested 10 --seeds 70 --holes 24 --survival 65% --enough 18"
  expect run("{entered} --late-survival 50% --late-chance 90% --plain") == success("""
    Test: 7 of 10 seeds sprouted.
    The chance that a seed from the jar sprouts is about 7 in 10.
    Nine times in ten, the jar's true rate is between 43.6% and 86.5%.

    Field: 24 holes, where 65% of sprouts survive.
    Late sprouts: 50% survive.
    Chance that the gaps can be sown: 90%.
    Jar: 70 seeds.
    Enough: 18 filled holes.

                                  Sown  Held  Odds of       Average    Average
       Seeds in each hole        first  back   enough  holes filled  seed used
       1                            24     0     1.0%          10.4       24.0
       1, then up to 4 per gap      24    46    71.5%          18.9       63.7
       2                            48     0    36.7%          16.1       48.0
    >  2, then fill gaps            48    22    80.7%          20.2       65.0
       3 in some, 2 in the rest     70     0    74.0%          19.1       70.0

    Plan
    - Sow 2 seeds per hole in 24 holes.
    - Hold back 22 seeds for the gaps.
    - Once the seedlings are established, count the holes that have none, and sow those:
        1 to 7 gaps    3 seeds in each
        8 to 11 gaps   2 seeds in each, then a third while the seed lasts
        12 to 22 gaps  1 seed in each, then a second while the seed lasts
        23 to 24 gaps  1 seed in each while the seed lasts

    Odds of at least 18 filled holes: about 8 in 10.
    If the gaps go unsown, the odds are about 4 in 10, with 16.1 holes filled on average.
    This plan beats holding nothing back as long as at least 36% of late sprouts survive.
    """)
}

// These tests run the real main on a simulated machine. So do those in command/, which has a file
// for each subject, and uses the helpers here.
import server/scenarios { CommandResult, run_command }

pub const field = "--sprouted 17 --seeds 250 --holes 100"

fn with_tool(scene: fn()) { scenarios.run(main, autostart: false, scene) }

pub fn run(options: Str) -> CommandResult {
  var result = CommandResult {}
  scenarios.run(main, autostart: false, () => { result = run_command(options) })
  result
}

pub fn success(report: Str) -> CommandResult { CommandResult { stdout: "{report}\n" } }

pub fn refusal(message: Str) -> CommandResult {
  CommandResult { exit_code: 2, stderr: "seeds: {message} (see --help)\n" }
}

pub const usual_report = """
  Test: 17 of 20 seeds sprouted.
  The chance that a seed from the jar sprouts is 81.8%.
  Nine times in ten, the jar's true rate is between 67.1% and 93.2%.

  Field: 100 holes, where 70% of sprouts survive.
  Jar: 250 seeds.
  Enough: 80 filled holes.

                                Sown  Held     Odds of       Average    Average
     Seeds in each hole        first  back      enough  holes filled  seed used
     1                           100     0  under 0.1%          57.3      100.0
  >  1, then fill gaps           100   150       99.5%          96.0      225.9
     2                           200     0       66.3%          81.4      200.0
     2, then fill gaps           200    50       99.4%          96.9      245.3
     3 in some, 2 in the rest    250     0       89.9%          86.6      250.0

  Plan
  - Sow 1 seed per hole in 100 holes.
  - Hold back 150 seeds for the gaps.
  - Once the seedlings are established, count the holes that have none, and sow those:
      1 to 50 gaps    3 seeds in each
      51 to 75 gaps   2 seeds in each, then a third while the seed lasts
      76 to 100 gaps  1 seed in each, then a second while the seed lasts

  Odds of at least 80 filled holes: 99.5%.
  If the gaps go unsown, the odds are under 0.1%, with 57.3 holes filled on average.
  This plan beats holding nothing back as long as at least 41% of late sprouts survive.
  """

test "prints the whole report" with scenarios {
  with_tool(() => {
    expected = CommandResult { stdout: "{usual_report}\n" }
    expect run_command("{field} --survival 70%") == expected
    expect run_command("{field} --survival 0.7 --tested 20 --enough 80") == expected
  })
}

test "a perfect test leaves room for doubt" with scenarios {
  with_tool(() => {
    printed = run_command("--sprouted 20 --seeds 21 --holes 21 --enough 21 --survival 100%").stdout
    expect printed.contains("a seed from the jar sprouts is 95.5%.")
    expect printed.contains("  50.0%  ")
  })
}

test "--plain gives the three chances in ten, with a half rounded up" with scenarios {
  with_tool(() => {
    expected = """
      Test: 10 of 20 seeds sprouted.
      The chance that a seed from the jar sprouts is about 5 in 10.
      Nine times in ten, the jar's true rate is between 32.8% and 67.2%.

      Field: 16 holes, where 80% of sprouts survive.
      Jar: 46 seeds.
      Enough: 13 filled holes.

                                    Sown  Held  Odds of       Average    Average
         Seeds in each hole        first  back   enough  holes filled  seed used
         1                            16     0     0.5%           6.4       16.0
         1, then up to 4 per gap      16    30    72.7%          13.5       45.0
         2                            32     0    17.5%          10.1       32.0
      >  2, then up to 4 per gap      32    14    75.0%          13.8       45.2
         3 in some, 2 in the rest     46     0    46.7%          12.1       46.0

      Plan
      - Sow 2 seeds per hole in 16 holes.
      - Hold back 14 seeds for the gaps.
      - Once the seedlings are established, count the holes that have none, and sow those:
          1 to 3 gaps    4 seeds in each
          4 gaps         3 seeds in each, then a fourth while the seed lasts
          5 to 7 gaps    2 seeds in each, then a third while the seed lasts
          8 to 14 gaps   1 seed in each, then a second while the seed lasts
          15 to 16 gaps  1 seed in each while the seed lasts

      Odds of at least 13 filled holes: about 8 in 10.
      If the gaps go unsown, the odds are about 2 in 10, with 10.1 holes filled on average.
      This plan beats holding nothing back as long as at least 33% of late sprouts survive.

      """
    expect run_command("--plain --sprouted 10 --seeds 46 --holes 16 --survival 80%")
      == CommandResult { stdout: expected }

    in_percent = expected
      .replace("about 5 in 10", "50.0%")
      .replace("about 8 in 10", "75.0%")
      .replace("about 2 in 10", "17.5%")
    expect run_command("--sprouted 10 --seeds 46 --holes 16 --survival 80%")
      == CommandResult { stdout: in_percent }
  })
}

test "--plain may come between options, and 84.9% is about 8 in 10" with scenarios {
  with_tool(() => {
    expected = """
      Test: 14 of 20 seeds sprouted.
      The chance that a seed from the jar sprouts is about 7 in 10.
      Nine times in ten, the jar's true rate is between 51.3% and 83.2%.

      Field: 15 holes, where 90% of sprouts survive.
      Jar: 25 seeds.
      Enough: 12 filled holes.

                                    Sown  Held  Odds of       Average    Average
         Seeds in each hole        first  back   enough  holes filled  seed used
         1                            15     0    15.9%           9.2       15.0
      >  1, then fill gaps            15    10    84.9%          13.4       24.6
         2 in some, 1 in the rest     25     0    53.9%          11.5       25.0

      Plan
      - Sow 1 seed per hole in 15 holes.
      - Hold back 10 seeds for the gaps.
      - Once the seedlings are established, count the holes that have none, and sow those:
          1 to 3 gaps    3 seeds in each
          4 to 5 gaps    2 seeds in each, then a third while the seed lasts
          6 to 10 gaps   1 seed in each, then a second while the seed lasts
          11 to 15 gaps  1 seed in each while the seed lasts

      Odds of at least 12 filled holes: about 8 in 10.
      If the gaps go unsown, the odds are about 2 in 10, with 9.2 holes filled on average.
      This plan beats holding nothing back as long as at least 41% of late sprouts survive.

      """
    expect run_command("--sprouted 14 --seeds 25 --plain --holes 15 --survival 90%")
      == CommandResult { stdout: expected }
  })
}

test "--plain rounds the odds with the gaps unsown as the table shows them" with scenarios {
  with_tool(() => {
    expected = """
      Test: 16 of 20 seeds sprouted.
      The chance that a seed from the jar sprouts is about 8 in 10.
      Nine times in ten, the jar's true rate is between 61.6% and 90.1%.

      Field: 15 holes, where 60% of sprouts survive.
      Jar: 42 seeds.
      Enough: 12 filled holes.

                                    Sown  Held  Odds of       Average    Average
         Seeds in each hole        first  back   enough  holes filled  seed used
         1                            15     0     1.3%           7.0       15.0
         1, then up to 4 per gap      15    27    91.6%          13.7       40.6
         2                            30     0    35.0%          10.6       30.0
      >  2, then fill gaps            30    12    92.4%          13.8       40.2
         3 in some, 2 in the rest     42     0    69.8%          12.2       42.0

      Plan
      - Sow 2 seeds per hole in 15 holes.
      - Hold back 12 seeds for the gaps.
      - Once the seedlings are established, count the holes that have none, and sow those:
          1 to 4 gaps    3 seeds in each
          5 to 6 gaps    2 seeds in each, then a third while the seed lasts
          7 to 12 gaps   1 seed in each, then a second while the seed lasts
          13 to 15 gaps  1 seed in each while the seed lasts

      Odds of at least 12 filled holes: about 9 in 10.
      If the gaps go unsown, the odds are about 4 in 10, with 10.6 holes filled on average.
      This plan beats holding nothing back as long as at least 25% of late sprouts survive.

      """
    expect run_command("--sprouted 16 --seeds 42 --holes 15 --survival 60% --plain")
      == CommandResult { stdout: expected }
  })
}

test "--plain leaves the figures that were entered as percentages" with scenarios {
  with_tool(() => {
    expected = """
      Test: 17 of 20 seeds sprouted.
      The chance that a seed from the jar sprouts is about 8 in 10.
      Nine times in ten, the jar's true rate is between 67.1% and 93.2%.

      Field: 100 holes, where 70% of sprouts survive.
      Late sprouts: 35% survive.
      Chance that the gaps can be sown: 80%.
      Jar: 250 seeds.
      Enough: 80 filled holes.

                                    Sown  Held     Odds of       Average    Average
         Seeds in each hole        first  back      enough  holes filled  seed used
         1                           100     0  under 0.1%          57.3      100.0
         1, then up to 4 per gap     100   150       66.4%          80.2      216.9
         2                           200     0       66.3%          81.4      200.0
         2, then fill gaps           200    50       89.8%          89.5      236.2
      >  3 in some, 2 in the rest    250     0       89.9%          86.6      250.0

      Plan
      - Sow 3 seeds per hole in 50 holes.
      - Sow 2 seeds per hole in 50 holes.

      Odds of at least 80 filled holes: about 9 in 10.

      """
    expect run_command("{field} --survival 70% --late-survival 35% --late-chance 80% --plain")
      == CommandResult { stdout: expected }
  })
}

test "--plain leaves the break-even as a percentage" with scenarios {
  with_tool(() => {
    expected = """
      Test: 7 of 10 seeds sprouted.
      The chance that a seed from the jar sprouts is about 7 in 10.
      Nine times in ten, the jar's true rate is between 43.6% and 86.5%.

      Field: 24 holes, where 65% of sprouts survive.
      Late sprouts: 50% survive.
      Chance that the gaps can be sown: 90%.
      Jar: 70 seeds.
      Enough: 18 filled holes.

                                    Sown  Held  Odds of       Average    Average
         Seeds in each hole        first  back   enough  holes filled  seed used
         1                            24     0     1.0%          10.4       24.0
         1, then up to 4 per gap      24    46    71.5%          18.9       63.7
         2                            48     0    36.7%          16.1       48.0
      >  2, then fill gaps            48    22    80.7%          20.2       65.0
         3 in some, 2 in the rest     70     0    74.0%          19.1       70.0

      Plan
      - Sow 2 seeds per hole in 24 holes.
      - Hold back 22 seeds for the gaps.
      - Once the seedlings are established, count the holes that have none, and sow those:
          1 to 7 gaps    3 seeds in each
          8 to 11 gaps   2 seeds in each, then a third while the seed lasts
          12 to 22 gaps  1 seed in each, then a second while the seed lasts
          23 to 24 gaps  1 seed in each while the seed lasts

      Odds of at least 18 filled holes: about 8 in 10.
      If the gaps go unsown, the odds are about 4 in 10, with 16.1 holes filled on average.
      This plan beats holding nothing back as long as at least 36% of late sprouts survive.

      """
    entered = "--sprouted 7 --tested 10 --seeds 70 --holes 24 --survival 65% --enough 18"
    expect run_command("{entered} --late-survival 50% --late-chance 90% --plain")
      == CommandResult { stdout: expected }
  })
}

test "--plain gives odds of none if the jar has too few seeds" with scenarios {
  with_tool(() => {
    expected = """
      Test: 5 of 20 seeds sprouted.
      The chance that a seed from the jar sprouts is about 3 in 10.
      Nine times in ten, the jar's true rate is between 13.2% and 43.7%.

      Field: 15 holes, where 70% of sprouts survive.
      Jar: 10 seeds.
      Enough: 12 filled holes.

                                    Sown  Held  Odds of       Average    Average
         Seeds in each hole        first  back   enough  holes filled  seed used
      >  1 in some, 0 in the rest     10     0       0%           1.9       10.0

      Plan
      - Sow 1 seed per hole in 10 holes.
      - Leave 5 holes unsown.

      Odds of at least 12 filled holes: none. The jar has fewer seeds than that.

      """
    expect run_command("--sprouted 5 --seeds 10 --holes 15 --survival 70% --plain")
      == CommandResult { stdout: expected }
  })
}

test "--plain never makes a chance sound certain, either way" with scenarios {
  with_tool(() => {
    expected = usual_report
      .replace("sprouts is 81.8%", "sprouts is about 8 in 10")
      .replace("holes: 99.5%", "holes: more than 9 in 10")
      .replace("odds are under 0.1%", "odds are less than 1 in 10")
    expect run_command("{field} --survival 70% --plain") == CommandResult { stdout: "{expected}\n" }
    expect run_command("{field} --survival 70% --sprouted 20 --plain").stdout
      .contains("a seed from the jar sprouts is more than 9 in 10.\n")
    expect run_command("{field} --survival 0% --sprouted 0 --plain").stdout
      .contains("a seed from the jar sprouts is less than 1 in 10.\n")
    expect run_command("{field} --survival 10% --plain").stdout
      .contains("80 filled holes: less than 1 in 10.\nNo plan here is likely to reach that")
  })
}

// The chance is 76 in 117, or 64.96%.
test "--plain works from a percentage that was itself rounded up" with scenarios {
  with_tool(() => {
    entered = "--sprouted 75 --tested 115 --seeds 0 --holes 10 --survival 70%"
    expect run_command(entered).stdout.contains("a seed from the jar sprouts is 65.0%.")
    expect run_command("{entered} --plain").stdout.contains("the jar sprouts is about 7 in 10.")
  })
}

test "an average of exactly a half goes up in a large field" with scenarios {
  with_tool(() => {
    expected = """
      Test: 10 of 20 seeds sprouted.
      The chance that a seed from the jar sprouts is 50.0%.
      Nine times in ten, the jar's true rate is between 32.8% and 67.2%.

      Field: 100,003 holes, where 70% of sprouts survive.
      Jar: 100,003 seeds.
      Enough: 80,003 filled holes.

                                Sown  Held     Odds of       Average    Average
         Seeds in each hole    first  back      enough  holes filled  seed used
      >  1                   100,003     0  under 0.1%      35,001.1  100,003.0

      Plan
      - Sow 1 seed per hole in 100,003 holes.

      Odds of at least 80,003 filled holes: under 0.1%.
      No plan here is likely to reach that, so this is the one that fills the most holes.

      """
    expect run_command("--sprouted 10 --seeds 100003 --holes 100003 --survival 70%")
      == CommandResult { stdout: expected }
  })
}

test "an average of exactly 22,509.45 goes up" with scenarios {
  with_tool(() => {
    expect run_command("--sprouted 10 --seeds 50021 --holes 50021 --survival 90%").stdout
      .contains("  22,509.5  ")
  })
}

test "a rate of 0.74998% is shown as 0.7%" with scenarios {
  with_tool(() => {
    expected = """
      Test: 3 of 182 seeds sprouted.
      The chance that a seed from the jar sprouts is 2.2%.
      Nine times in ten, the jar's true rate is between 0.7% and 4.2%.

      Field: 1 hole, where 100% of sprouts survive.
      Jar: 0 seeds.
      Enough: 1 filled hole.

      The jar is empty, so there's nothing to sow.

      """
    expect run_command("--sprouted 3 --tested 182 --seeds 0 --holes 1 --survival 100%")
      == CommandResult { stdout: expected }
  })
}

test "a rate of 37.449997% is shown as 37.4%" with scenarios {
  with_tool(() => {
    expect run_command("--sprouted 57 --tested 181 --seeds 0 --holes 1 --survival 100%").stdout
      .contains(" and 37.4%.\n")
  })
}

test "of plans that all show over 99.9%, the one that uses the least seed wins" with scenarios {
  with_tool(() => {
    expected = """
      Test: 20 of 20 seeds sprouted.
      The chance that a seed from the jar sprouts is more than 9 in 10.
      Nine times in ten, the jar's true rate is between 86.7% and 99.8%.

      Field: 20 holes, where 80% of sprouts survive.
      Jar: 60 seeds.
      Enough: 16 filled holes.

                              Sown  Held     Odds of       Average    Average
         Seeds in each hole  first  back      enough  holes filled  seed used
         1                      20     0       48.1%          15.3       20.0
      >  1, then fill gaps      20    40  over 99.9%          19.9       34.2
         2                      40     0       99.1%          18.9       40.0
         2, then fill gaps      40    20  over 99.9%          20.0       43.4
         3                      60     0  over 99.9%          19.7       60.0

      Plan
      - Sow 1 seed per hole in 20 holes.
      - Hold back 40 seeds for the gaps.
      - Once the seedlings are established, count the holes that have none, and sow those:
          1 to 13 gaps   3 seeds in each
          14 to 20 gaps  2 seeds in each, then a third while the seed lasts

      Odds of at least 16 filled holes: more than 9 in 10.
      If the gaps go unsown, the odds are about 5 in 10, with 15.3 holes filled on average.
      This plan beats holding nothing back as long as at least 55% of late sprouts survive.

      """
    expect run_command("--sprouted 20 --seeds 60 --holes 20 --survival 80% --plain")
      == CommandResult { stdout: expected }
  })
}

test "a field of one hole is worded in the singular, and its break-even is rounded up"
    with scenarios {
  with_tool(() => {
    expected = """
      Test: 1 of 2 seeds sprouted.
      The chance that a seed from the jar sprouts is 50.0%.
      Nine times in ten, the jar's true rate is between 13.5% and 86.5%.

      Field: 1 hole, where 50.5% of sprouts survive.
      Jar: 2 seeds.
      Enough: 1 filled hole.

                              Sown  Held  Odds of       Average    Average
         Seeds in each hole  first  back   enough  holes filled  seed used
         1                       1     0    25.3%           0.3        1.0
      >  1, then fill gaps       1     1    42.8%           0.4        1.7
         2                       2     0    42.8%           0.4        2.0

      Plan
      - Sow 1 seed per hole in 1 hole.
      - Hold back 1 seed for the gaps.
      - Once the seedlings are established, count the holes that have none, and sow those:
          1 gap  1 seed in each

      Odds of at least 1 filled hole: 42.8%.
      If the gaps go unsown, the odds are 25.3%, with 0.3 holes filled on average.
      This plan beats holding nothing back as long as at least 51% of late sprouts survive.

      """
    expect run_command("--sprouted 1 --tested 2 --seeds 2 --holes 1 --survival 50.5%")
      == CommandResult { stdout: expected }
  })
}

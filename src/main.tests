// These tests run the real main on a simulated machine. So do those in command/, which has a file
// for each subject, and uses the helpers here.
import server/scenarios { CommandResult, run_command }

with scenarios

pub const field = "--sprouted 17 --seeds 250 --holes 100"

pub fn run(options: Str) -> CommandResult {
  var result = CommandResult {}
  scenarios.run(main, autostart: false, () => { result = run_command(options) })
  result
}

pub fn success(report: Str) -> CommandResult { CommandResult { stdout: "{report}\n" } }

pub fn refusal(message: Str) -> CommandResult {
  CommandResult { exit_code: 2, stderr: "seeds: {message} (see --help)\n" }
}

pub const usual_report = """
  Test: 17 of 20 seeds sprouted.
  The chance that a seed from the jar sprouts is 81.8%.
  Nine times in ten, the jar's true rate is between 67.1% and 93.2%.

  Field: 100 holes, where 70% of sprouts survive.
  Jar: 250 seeds.
  Enough: 80 filled holes.

                                Sown  Held     Odds of       Average    Average
     Seeds in each hole        first  back      enough  holes filled  seed used
     1                           100     0  under 0.1%          57.3      100.0
  >  1, then fill gaps           100   150       99.5%          96.0      225.9
     2                           200     0       66.3%          81.4      200.0
     2, then fill gaps           200    50       99.4%          96.9      245.3
     3 in some, 2 in the rest    250     0       89.9%          86.6      250.0

  Plan
  - Sow 1 seed per hole in 100 holes.
  - Hold back 150 seeds for the gaps.
  - Once the seedlings are established, count the holes that have none, and sow those:
      1 to 50 gaps    3 seeds in each
      51 to 75 gaps   2 seeds in each, then a third while the seed lasts
      76 to 100 gaps  1 seed in each, then a second while the seed lasts

  Odds of at least 80 filled holes: 99.5%.
  If the gaps go unsown, the odds are under 0.1%, with 57.3 holes filled on average.
  This plan beats holding nothing back as long as at least 41% of late sprouts survive.
  """

test "prints the whole report" {
  expected = success(usual_report)
  expect run("{field} --survival 70%") == expected
  expect run("{field} --survival 0.7 --tested 20 --enough 80") == expected
}

test "a perfect test leaves room for doubt" {
  printed = run("--sprouted 20 --seeds 21 --holes 21 --enough 21 --survival 100%").stdout
  expect printed.contains("a seed from the jar sprouts is 95.5%.")
  expect printed.contains("  50.0%  ")
}

test "of plans that all show over 99.9%, the one that uses the least seed wins" {
  expect run("--sprouted 20 --seeds 60 --holes 20 --survival 80% --plain") == success("""
    Test: 20 of 20 seeds sprouted.
    The chance that a seed from the jar sprouts is more than 9 in 10.
    Nine times in ten, the jar's true rate is between 86.7% and 99.8%.

    Field: 20 holes, where 80% of sprouts survive.
    Jar: 60 seeds.
    Enough: 16 filled holes.

                            Sown  Held     Odds of       Average    Average
       Seeds in each hole  first  back      enough  holes filled  seed used
       1                      20     0       48.1%          15.3       20.0
    >  1, then fill gaps      20    40  over 99.9%          19.9       34.2
       2                      40     0       99.1%          18.9       40.0
       2, then fill gaps      40    20  over 99.9%          20.0       43.4
       3                      60     0  over 99.9%          19.7       60.0

    Plan
    - Sow 1 seed per hole in 20 holes.
    - Hold back 40 seeds for the gaps.
    - Once the seedlings are established, count the holes that have none, and sow those:
        1 to 13 gaps   3 seeds in each
        14 to 20 gaps  2 seeds in each, then a third while the seed lasts

    Odds of at least 16 filled holes: more than 9 in 10.
    If the gaps go unsown, the odds are about 5 in 10, with 15.3 holes filled on average.
    This plan beats holding nothing back as long as at least 55% of late sprouts survive.
    """)
}

test "a field of one hole is worded in the singular, and its break-even is rounded up" {
  expect run("--sprouted 1 --tested 2 --seeds 2 --holes 1 --survival 50.5%") == success("""
    Test: 1 of 2 seeds sprouted.
    The chance that a seed from the jar sprouts is 50.0%.
    Nine times in ten, the jar's true rate is between 13.5% and 86.5%.

    Field: 1 hole, where 50.5% of sprouts survive.
    Jar: 2 seeds.
    Enough: 1 filled hole.

                            Sown  Held  Odds of       Average    Average
       Seeds in each hole  first  back   enough  holes filled  seed used
       1                       1     0    25.3%           0.3        1.0
    >  1, then fill gaps       1     1    42.8%           0.4        1.7
       2                       2     0    42.8%           0.4        2.0

    Plan
    - Sow 1 seed per hole in 1 hole.
    - Hold back 1 seed for the gaps.
    - Once the seedlings are established, count the holes that have none, and sow those:
        1 gap  1 seed in each

    Odds of at least 1 filled hole: 42.8%.
    If the gaps go unsown, the odds are 25.3%, with 0.3 holes filled on average.
    This plan beats holding nothing back as long as at least 51% of late sprouts survive.
    """)
}

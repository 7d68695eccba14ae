// Figures that are on or next to a half between two tenths.
import server/scenarios
import ../main { run, success }

with scenarios

test "an average of exactly a half goes up in a large field" {
  expect run("--sprouted 10 --seeds 100003 --holes 100003 --survival 70%") == success("""
    Test: 10 of 20 seeds sprouted.
    The chance that a seed from the jar sprouts is 50.0%.
    Nine times in ten, the jar's true rate is between 32.8% and 67.2%.

    Field: 100,003 holes, where 70% of sprouts survive.
    Jar: 100,003 seeds.
    Enough: 80,003 filled holes.

                              Sown  Held     Odds of       Average    Average
       Seeds in each hole    first  back      enough  holes filled  seed used
    >  1                   100,003     0  under 0.1%      35,001.1  100,003.0

    Plan
    - Sow 1 seed per hole in 100,003 holes.

    Odds of at least 80,003 filled holes: under 0.1%.
    No plan here is likely to reach that, so this is the one that fills the most holes.
    """)
}

test "an average of exactly 22,509.45 goes up" {
  expect run("--sprouted 10 --seeds 50021 --holes 50021 --survival 90%").stdout
    .contains("  22,509.5  ")
}

test "a rate of 0.74998% is shown as 0.7%" {
  expect run("--sprouted 3 --tested 182 --seeds 0 --holes 1 --survival 100%") == success("""
    Test: 3 of 182 seeds sprouted.
    The chance that a seed from the jar sprouts is 2.2%.
    Nine times in ten, the jar's true rate is between 0.7% and 4.2%.

    Field: 1 hole, where 100% of sprouts survive.
    Jar: 0 seeds.
    Enough: 1 filled hole.

    The jar is empty, so there's nothing to sow.
    """)
}

test "a rate of 37.449997% is shown as 37.4%" {
  expect run("--sprouted 57 --tested 181 --seeds 0 --holes 1 --survival 100%").stdout
    .contains(" and 37.4%.\n")
}

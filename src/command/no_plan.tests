// The reports that have no plan.
import server/scenarios
import ../main { field, run, success }

with scenarios

test "says so when there's nothing to plan" {
  expect run("--sprouted 17 --seeds 0 --holes 100 --survival 70%").stdout
    .ends_with("\n\nThe jar is empty, so there's nothing to sow.\n")
  expect run("{field} --survival 0%").stdout
    .ends_with("\n\nNo sprout would survive, so keep the seed in the jar.\n")
}

test "if only late sprouts would survive, the advice is to wait" {
  expect run("--sprouted 17 --seeds 50 --holes 20 --survival 0% --late-survival 60%") == success("""
    Test: 17 of 20 seeds sprouted.
    The chance that a seed from the jar sprouts is 81.8%.
    Nine times in ten, the jar's true rate is between 67.1% and 93.2%.

    Field: 20 holes, where 0% of sprouts survive.
    Late sprouts: 60% survive.
    Jar: 50 seeds.
    Enough: 16 filled holes.

    No sprout from the first sowing would survive, so wait and sow later.
    """)
}

test "the advice to wait stands however small the late chance is" {
  entered = "--sprouted 17 --seeds 50 --holes 20 --survival 0% --late-survival 70% --late-chance 1%"
  expect run(entered) == success("""
    Test: 17 of 20 seeds sprouted.
    The chance that a seed from the jar sprouts is 81.8%.
    Nine times in ten, the jar's true rate is between 67.1% and 93.2%.

    Field: 20 holes, where 0% of sprouts survive.
    Late sprouts: 70% survive.
    Chance that the gaps can be sown: 1%.
    Jar: 50 seeds.
    Enough: 16 filled holes.

    No sprout from the first sowing would survive, so wait and sow later.
    """)
}

test "the advice to wait needs both late figures above 0, and some seed" {
  for late in ["--late-survival 0", "--late-chance 80%", "--late-survival 60% --late-chance 0"] {
    expect run("{field} --survival 0% {late}").stdout
      .ends_with("\n\nNo sprout would survive, so keep the seed in the jar.\n")
  }

  expect run("{field} --seeds 0 --survival 0% --late-survival 60%").stdout
    .ends_with("\n\nThe jar is empty, so there's nothing to sow.\n")
}

test "with no survival and no later sowing, the seed stays in the jar" {
  entered = "--sprouted 0 --seeds 50 --holes 20 --survival 0%"
  expect run("{entered} --late-survival 70% --late-chance 0% --plain") == success("""
    Test: 0 of 20 seeds sprouted.
    The chance that a seed from the jar sprouts is less than 1 in 10.
    Nine times in ten, the jar's true rate is between 0.2% and 13.3%.

    Field: 20 holes, where 0% of sprouts survive.
    Late sprouts: 70% survive.
    Chance that the gaps can be sown: 0%.
    Jar: 50 seeds.
    Enough: 16 filled holes.

    No sprout would survive, so keep the seed in the jar.
    """)
}

test "--plain words the chance of sprouting in a report with no plan" {
  expect run("--sprouted 12 --tested 18 --seeds 0 --holes 30 --survival 70% --plain") == success("""
    Test: 12 of 18 seeds sprouted.
    The chance that a seed from the jar sprouts is about 7 in 10.
    Nine times in ten, the jar's true rate is between 47.0% and 81.2%.

    Field: 30 holes, where 70% of sprouts survive.
    Jar: 0 seeds.
    Enough: 24 filled holes.

    The jar is empty, so there's nothing to sow.
    """)
}

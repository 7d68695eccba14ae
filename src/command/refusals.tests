// The options that are refused, and the largest that are accepted.
import server/scenarios
import ../main { field, refusal, run, success }

with scenarios

test "refuses a survival that isn't a chance" {
  for survival in ["70", "35", "101%", "-1%", "1.01", "nan", "inf", "%", "70%%", "most"] {
    expect run("{field} --survival {survival}")
      == refusal("--survival must be from 0% to 100%, or from 0 to 1")
    for option in ["--late-survival", "--late-chance"] {
      expect run("{field} --survival 70% {option} {survival}")
        == refusal("{option} must be from 0% to 100%, or from 0 to 1")
    }
  }
}

test "refuses counts that can't be right" {
  for (options, message) in [
    ("--sprouted 21 --seeds 9 --holes 5", "--sprouted is more than --tested"),
    ("--sprouted 11 --tested 10 --seeds 9 --holes 5", "--sprouted is more than --tested"),
    (
      "--sprouted 9 --seeds 9 --holes 5 --enough 0",
      "--enough must be at least 1, and not too large",
    ),
    ("--sprouted 0 --tested 0 --seeds 9 --holes 5", "--tested must be 1 to 1000"),
    ("--sprouted 9 --seeds -1 --holes 5", "--seeds must be at least 0, and not too large"),
    ("--sprouted 9 --seeds 9 --holes 0", "--holes must be 1 to 1000000"),
    ("--sprouted 9 --seeds 9 --holes 5 --enough 6", "--enough is more than --holes"),
    ("--sprouted 17 --seeds 50 --holes 20 --enough 21", "--enough is more than --holes"),
    ("--sprouted 9 --seeds 9 --holes 5 --enough 2000000", "--enough is more than --holes"),
    ("--sprouted 9 --seeds 9 --holes 99999999999999999999", "--holes must be 1 to 1000000"),
    (
      "--sprouted 9 --tested 99999999999999999999 --seeds 9 --holes 5",
      "--tested must be 1 to 1000",
    ),
    ("--sprouted 9 --seeds 9 --holes ten", "--holes has to be an integer"),
    ("--sprouted 9 --seeds 9", "--holes is needed"),
  ] {
    expect run("{options} --survival 70%") == refusal(message)
  }
}

// The jar is empty, so that a field that's let through is answered at once.
test "refuses more than a million holes, or a thousand seeds tested" {
  expect run("--sprouted 17 --seeds 0 --holes 1000001 --survival 70%")
    == refusal("--holes must be 1 to 1000000")
  for tested in [1001, 10_000] {
    expect run("--sprouted 900 --tested {tested} --seeds 30 --holes 10 --survival 75%")
      == refusal("--tested must be 1 to 1000")
  }
}

test "accepts the largest field and the largest test" {
  expect run("--sprouted 1000 --tested 1000 --seeds 0 --holes 1000000 --survival 75%")
    == success("""
      Test: 1,000 of 1,000 seeds sprouted.
      The chance that a seed from the jar sprouts is 99.9%.
      Nine times in ten, the jar's true rate is between 99.7% and over 99.9%.

      Field: 1,000,000 holes, where 75% of sprouts survive.
      Jar: 0 seeds.
      Enough: 800,000 filled holes.

      The jar is empty, so there's nothing to sow.
      """)
}

test "--plain takes no value, and may be repeated" {
  entered = "{field} --survival 70%"
  expect run("{entered} --plain=yes") == refusal("--plain doesn't take a value")
  expect run("--plain {entered} --plain") == run("{entered} --plain")
}
